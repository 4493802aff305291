import ./plain
import ./plain_losers

test "the tables agree with the plain version on a few hundred rules" (seed: u16) {
  set_time_limit(120s)
  for rules in [hub(seed, 300), booking_hub(seed, 200), tangle(seed, 20)] {
    table = layover.build(rules)
    for connection in connections(seed, rules, 500) {
      expect table.lookup(connection) == plain.lookup(rules, connection)
    }
  }
}

test "so do they, and their rules that never win, for a hub with statuses and places" (seed: u16) {
  set_time_limit(120s)
  (rules, airports) = (world_hub(seed, 150).sorted_by(rule => rule.minutes), world())
  table = layover.build(rules, airports: airports)
  expect table.never_winning == plain_losers.never_winning(rules, airports)
  for connection in connections(seed, rules, 200) {
    expect table.lookup(connection) == plain.lookup(rules, connection, airports)
  }
}

test "a batch gets the plain version's answers, however it falls into blocks" {
  rules = each(hub(1, 100), hub(1, 500), tangle(1, 40))
  table = layover.build(rules)
  for count in [0, 1, 15, 16, 127, 128, 129, 255, 256, 257, 512, 700] {
    batch = connections(count, rules, count)
    expect table.lookup_all(batch) == batch.map(connection => plain.lookup(rules, connection))
  }
}
