// Checks builds at full size, for the scripts in test/ and slow/.

import layover { ListedAirport, Rule }
import ./plain
import ./plain_losers
import ./workloads

// Compares the table with the plain versions.
pub fn check_answers(rules: [Rule], memory_limit: Size, airports: [ListedAirport] = []) {
  table = layover.build(rules, memory_limit, airports)
  if table.never_winning != plain_losers.never_winning(rules, airports) {
    panic("the wrong rules are listed as never winning")
  }

  losers = Set.of(table.never_winning)
  connections = workloads.connections(1, rules, 100_000)
  batch = table.lookup_all(connections)
  for at, connection in connections {
    expected = plain.lookup(rules, connection, airports)
    if table.lookup(connection) != expected or batch[at] != expected {
      panic("the wrong answer for {connection}")
    }

    if expected is some(decision) and losers.has(decision.rule) {
      panic("rule {decision.rule} wins, but is listed")
    }
  }
}

// Expects the rules to be refused at the default limit, in words that include these.
pub fn check_refusal(rules: [Rule], words: Str) {
  _ = layover.build(rules) catch e {
    if not "{e}".contains(words) { panic("the wrong reason: {e}") }
    return
  }

  panic("{rules.size} rules were accepted")
}
