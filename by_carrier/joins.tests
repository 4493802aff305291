import ../as_zoned
import ../codes { Carrier }
import ../rules as given
import ../tests/plain
import ../tests/samples
import ../tests/small_world
import ../tests/workloads

// Small lists don't get this layout from layover.build, so these tests ask for it.
fn ample() -> Budget { Budget { bytes: 1 << 30, steps: 1 << 40 } }

fn expect_plain_answers(rules: [given.Rule], connections: [given.Connection]) {
  (tables, _) = build(as_zoned.rules(rules), ample())
  for connection in connections {
    expect tables.walk(as_zoned.connection(connection))
      == (plain.lookup(rules, connection)?.rule else rules.size)
  }
}

test "the tables give the answers that were worked out by hand" {
  (tables, losers) = build(as_zoned.rules(samples.rules()), ample())
  expect losers == []
  for (query, rule) in samples.cases() {
    expect tables.walk(as_zoned.connection(query)) == (rule else 4)
  }
}

test "the tables go by statuses and zones" {
  (tables, losers) = build(as_zoned.route_rules(), ample())
  expect losers == as_zoned.route_losers
  for (query, rule) in as_zoned.route_cases() { expect tables.walk(query) == rule }
}

test "every kind of connection gets the plain version's answer" (seed: u32, count: u8) {
  set_time_limit(120s)
  expect_plain_answers(small_world.random_rules(seed, count), small_world.every_connection())
}

test "so do connections near a hub's rules, and near tangled ones" (seed: u16) {
  set_time_limit(120s)
  for rules in [
    workloads.hub(seed, 200),
    workloads.booking_hub(seed, 200),
    workloads.booking_hub(seed, 200).reversed() + workloads.tangle(seed, 3),
    workloads.tangle(seed, 10) + workloads.hub(seed, 50),
  ] {
    expect_plain_answers(rules, workloads.connections(seed, rules, 500))
  }
}

test "the budget is charged for exactly the tables' size" {
  rules = as_zoned.rules(each(List<given.Rule>(), samples.rules(), workloads.booking_hub(1, 200)))
  size = build(rules, ample()).0.size()
  expect build(rules, Budget { ..ample(), bytes: size }).0.size() == size
  expect build(rules, Budget { ..ample(), bytes: size - 1 }) fails :too_large
}

test "a list with too many rules for a winner's two bytes is unsuited" {
  rules = List.filled(0x1_0000, Rule {})
  expect build(rules, ample()) fails :past(:rule_count)
  expect build(rules[1..], ample()).1.size == 0xfffe
}

// Few rules are needed for that, since carriers, runs of numbers and terminals multiply.
test "lists with more kinds of flight than two bytes can count get tables" (seed: u16, more: u8) {
  set_time_limit(120s)
  code_count = 500 + 3 * Int(more)
  range_count = 36_000 / code_count
  rules = if seed % 2 == 0 {
    workloads.carrier_defaults(code_count) + workloads.open_ranges(seed, range_count)
  } else {
    workloads.single_flights(range_count) + workloads.terminal_defaults(code_count).map(rule => {
      given.Rule { ..rule, arrival: given.Flights { carrier: Carrier("ZZ") } }
    })
  }

  expect_plain_answers(rules, workloads.connections(seed, rules, 100))
}
