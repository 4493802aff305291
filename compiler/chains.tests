import ../as_zoned
import ./pairing

test "cells of each width hold their largest value, and don't disturb their neighbors" {
  value_count = each(1, 0x100, 0x101, 0x1_0000, 0x1_0001, 0x100_0000, 0x100_0001, 1 << 32)
  var bytes: List<u8> = [0xff]
  cells = Cells.starting_at(bytes.size, value_count)
  cells.write(edit bytes, value_count - 1, 2)
  cells.write(edit bytes, 0, 1)
  cells.write(edit bytes, value_count - 1, 1)
  bytes.grow_by(padding, 0xff)

  chain = Chain {
    bytes,
    used_count: field_count,
    leaves: [Cells {}; field_count],
    links: [Link {}; max_links],
    first_date_key: 0,
    last_date_key: 0,
  }

  expect List.filled_by(4, cell => Int(chain.read(cells, cell)))
    == [value_count - 1, value_count - 1, 0, value_count - 1]
}

test "the tables go by statuses and zones" {
  (chain, losers) =
    pairing.build(as_zoned.route_rules(), 1 << 20) else panic("these rules are small")
  expect losers == as_zoned.route_losers
  for (query, rule) in as_zoned.route_cases() { expect chain.walk(field_count, query) == rule }
}
