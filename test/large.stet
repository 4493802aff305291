// Runs the built package on as many rules as a large hub has, and compares it with the plain
// version.

import layover
import /tests/plain
import /tests/workloads

fn main() {
  rules = workloads.hub(1, 5000)
  table = layover.build(rules, 16 << 20)
  losers = Set.of(table.never_winning)
  connections = workloads.connections(1, rules, 100_000)
  batch = table.lookup_all(connections)
  for at, connection in connections {
    expected = plain.lookup(rules, connection)
    if table.lookup(connection) != expected or batch[at] != expected {
      panic("the wrong answer for {connection}")
    }

    if expected is some(decision) and losers.has(decision.rule) {
      panic("rule {decision.rule} wins, but is listed")
    }
  }

  _ = layover.build(workloads.tangle(1, 5000)) catch :over_memory_limit(_) { return }
  panic("5,000 tangled rules were accepted")
}
