import ./plain

test "the tables agree with the plain version on a few hundred rules" (seed: u16) {
  set_time_limit(120s)
  for rules in [hub(seed, 300), tangle(seed, 20)] {
    table = layover.build(rules)
    for connection in connections(seed, rules, 500) {
      expect table.lookup(connection) == plain.lookup(rules, connection)
    }
  }
}
