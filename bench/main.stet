// Times the build and the queries at full size, beside the plain version.

import layover { Connection, Decision, Rule }
import ../tests/plain
import ../tests/workloads

// There are enough different queries that the tables' cells don't all stay in the cache.
const query_count = 200_000

// About as many as one page of search results has.
const batch_size = 500

// Where the answers go, so that the compiler can't drop the work.
type Checksum { minutes: Int = 0 }

fn Checksum.add(edit self, decision: Decision?) {
  if decision is some(found) { @minutes += found.minutes }
}

// Prints the time for each query in the best of several rounds.
fn time_queries(name: Str, connections: [Connection], answer: fn([Connection], edit Checksum)) {
  var best = F64.infinity(), checksum = Checksum {}
  for _ in 0..10 {
    start = Clock.monotonic()
    for batch in connections.chunks(batch_size) { answer(batch, edit checksum) }
    best = min(best, (Clock.monotonic() - start).float_seconds())
  }

  nanoseconds = best * 1e9 / F64(connections.size)
  Console.print(
    "  {name.pad_end(12)} {nanoseconds.to_fixed(1).pad_start(8)} ns  (checksum {checksum.minutes})"
  )
}

fn measure(name: Str, rules: [Rule]) {
  start = Clock.monotonic()
  table = layover.build(rules) catch e {
    Console.print("{name}, {rules.size} rules: after {(Clock.monotonic() - start).ms()} ms, {e}")
    return
  }

  ms = (Clock.monotonic() - start).ms()
  Console.print("{name}, {rules.size} rules: {table.memory_size().with_commas()} bytes in {ms} ms")

  connections = workloads.connections(1, rules, query_count)
  time_queries("lookup", connections, (batch, edit checksum) => {
    for connection in batch { checksum.add(table.lookup(connection)) }
  })

  time_queries("lookup_all", connections, (batch, edit checksum) => {
    for decision in table.lookup_all(batch) { checksum.add(decision) }
  })

  time_queries("plain, 1%", connections[..query_count / 100], (batch, edit checksum) => {
    for connection in batch { checksum.add(plain.lookup(rules, connection)) }
  })
}

fn main() {
  for count in [1000, 2000, 5000, 10_000, 20_000] { measure("hub", workloads.hub(1, count)) }
  for count in [100, 300, 1000, 5000] { measure("tangle", workloads.tangle(1, count)) }
}
