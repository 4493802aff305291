// Times the build and the queries at full size, beside the plain version.

import layover { Connection, Decision, Rule }
import /tests/plain
import /tests/workloads

// There are enough different queries that the tables' cells don't all stay in the cache.
const query_count = 200_000

// Returns the nanoseconds that a query takes in the best of several rounds, and a sum of the
// answers.
fn time_queries(connections: [Connection], lookup: fn(Connection) -> Decision?) -> (F64, Int) {
  var best = F64.infinity(), total = 0
  for _ in 0..10 {
    start = Clock.monotonic()
    for connection in connections { total += lookup(connection)?.minutes else 0 }
    best = min(best, (Clock.monotonic() - start).float_seconds())
  }

  (best * 1e9 / F64(connections.size), total)
}

fn measure(name: Str, rules: [Rule]) {
  start = Clock.monotonic()
  table = layover.build(rules) catch e {
    Console.print("{name}, {rules.size} rules: after {(Clock.monotonic() - start).ms()} ms, {e}")
    return
  }

  build_time = Clock.monotonic() - start
  connections = workloads.connections(1, rules, query_count)
  (fast, total) = time_queries(connections, connection => table.lookup(connection))
  (slow, plain_total) =
    time_queries(connections[..2000], connection => plain.lookup(rules, connection))
  Console.print(
    "{name}, {rules.size} rules: {table.memory_size().with_commas()} bytes in {build_time.ms()} ms,"
      + " {fast.to_fixed(1)} ns a query, against {slow.to_fixed(0)} ns (sums {total}, {plain_total})"
  )
}

fn main() {
  for count in [1000, 2000, 5000, 10_000, 20_000] { measure("hub", workloads.hub(1, count)) }
  for count in [100, 300, 1000, 5000] { measure("tangle", workloads.tangle(1, count)) }
}
