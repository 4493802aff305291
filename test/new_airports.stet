// Adds airports to the booking site's hub with statuses and places.

import layover { ListedAirport, Rule, Table }
import ../tests/plain
import ../tests/plain_losers
import ../tests/workloads { world, world_hub }

// Adds the airports from `first` on, and compares the table with the plain versions.
fn check_additions(edit table: Table, rules: [Rule], airports: [ListedAirport], first: Size) {
  (added, size) = (airports[first..], table.memory_size())
  start = Clock.monotonic()
  for entry in added { table.add_airport(entry.airport, entry.country) }
  taken = Clock.monotonic() - start
  Log.line("{added.size} additions took {taken}")
  if taken > 1s { panic("the additions were slow") }
  if table.memory_size() != size { panic("the table's size changed") }
  if table.never_winning != plain_losers.never_winning(rules, airports) {
    panic("the wrong rules are listed as never winning")
  }

  if table.airport_list() != plain.airport_list(rules, airports) { panic("the wrong airport list") }
  rebuilt = layover.build(rules, size, table.airport_list())

  // Each new airport has flights from it, to it, and to another new one.
  var connections = workloads.connections(1, rules, 60_000)
  for at, edit connection in connections {
    (one, other) = (added[at / 3 % added.size].airport, added[at % added.size].airport)
    if at % 3 != 1 { connection.arrival.far_airport = one }
    if at % 3 == 1 { connection.departure.far_airport = one }
    if at % 3 == 2 { connection.departure.far_airport = other }
  }

  batch = table.lookup_all(connections)
  if rebuilt.lookup_all(connections) != batch { panic("building again changed an answer") }
  for at, connection in connections {
    expected = plain.lookup(rules, connection, airports)
    if table.lookup(connection) != expected or batch[at] != expected {
      panic("the wrong answer for {connection}")
    }
  }
}

fn main() {
  rules = world_hub(1, 5000)
  var table = layover.build(rules, airports: world(10_000))

  // There are four more in each country, and then all the codes that are left.
  check_additions(edit table, rules, world(11_000), 10_000)
  check_additions(edit table, rules, world(26 * 26 * 26), 11_000)
}
