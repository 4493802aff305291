// Checks builds at full size, for the scripts in test/ and slow/.

import layover { ListedAirport, Rule, Table }
import ./plain
import ./plain_losers
import ./workloads

pub fn check_answers(rules: [Rule], memory_limit: Size, airports: [ListedAirport] = []) {
  check_table(layover.build(rules, memory_limit, airports), rules, airports)
}

// Builds with the world's airports, and checks the tables' size and the build's time as well as the
// answers. It allows twice the time, since scripts run side by side and machines differ.
pub fn check_cost(rules: [Rule], memory_limit: Size, max_size: Size, about: Duration) {
  airports = workloads.world()
  start = Clock.monotonic()
  table = layover.build(rules, memory_limit, airports)
  taken = Clock.monotonic() - start
  Log.line("{rules.size} rules took {table.memory_size()} bytes and {taken.ms()} ms")
  if table.memory_size() > max_size { panic("the tables are too large") }
  if taken > about * 2 { panic("the build was slow") }

  check_table(table, rules, airports)
}

// Compares the table with the plain versions.
fn check_table(table: Table, rules: [Rule], airports: [ListedAirport]) {
  if table.never_winning != plain_losers.never_winning(rules, airports) {
    panic("the wrong rules are listed as never winning")
  }

  losers = Set.of(table.never_winning)
  connections = workloads.connections(1, rules, 100_000)
  batch = table.lookup_all(connections)
  for at, connection in connections {
    expected = plain.lookup(rules, connection, airports)
    if table.lookup(connection) != expected or batch[at] != expected {
      panic("the wrong answer for {connection}")
    }

    if expected is some(decision) and losers.has(decision.rule) {
      panic("rule {decision.rule} wins, but is listed")
    }
  }
}

// Expects the rules to be refused at the default limit, in words that include these.
pub fn check_refusal(rules: [Rule], words: Str) {
  _ = layover.build(rules) catch e {
    if not "{e}".contains(words) { panic("the wrong reason: {e}") }
    return
  }

  panic("{rules.size} rules were accepted")
}
