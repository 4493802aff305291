// Times a booking site's use of one large hub: one build of 5,000 rules, and then 50 million
// queries, half of them checked one at a time and half looked up in batches.
//
// The optional arguments are a seed, how many ranges of flight numbers each carrier has, and 1 for
// rules that also name statuses and places, with a list of the world's airports.
// Answers go to standard output and times to standard error, so that `stet profile` can compare two
// builds.

import layover
import ../tests/workloads

const rule_count = 5000
const connection_count = 200_000
const batch_size = 500

// Each half of the queries goes round the connections this many times.
const rounds = 125

fn argument(position: Size, default: Int) -> Int {
  args = Env.args()
  word = args.get(position) else return default
  word.to_int() else panic("the arguments are numbers")
}

fn main() {
  seed = argument(0, 1)
  (rules, airports) = if argument(2, 0) == 1 {
    (workloads.world_hub(seed, rule_count, argument(1, 8)), workloads.world())
  } else {
    (workloads.booking_hub(seed, rule_count, argument(1, 8)), List<layover.ListedAirport>())
  }

  connections = workloads.connections(seed, rules, connection_count)

  start = Clock.monotonic()
  table = layover.build(rules, airports: airports)
  built = Clock.monotonic()

  var allowed = 0, deciding_rules = 0
  for round in 0..rounds {
    for connection in connections {
      match table.check(connection, 60 + round) {
        :allowed(_) => allowed += 1
        :too_short(needed) => deciding_rules += needed.rule
        :no_rule => {}
      }
    }
  }

  checked = Clock.monotonic()

  var minutes = 0
  for _ in 0..rounds {
    for batch in connections.chunks(batch_size) {
      for decision in table.lookup_all(batch) {
        if decision is some(found) { minutes += found.minutes }
      }
    }
  }

  end = Clock.monotonic()
  Console.print("{table.never_winning.size} never win; sums {allowed} {deciding_rules} {minutes}")
  Log.line("{table.memory_size()} bytes, build {(built - start).ms()} ms")
  Log.line("check {(checked - built).ms()} ms, lookup_all {(end - checked).ms()} ms")
}
