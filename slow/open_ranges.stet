// Builds large hubs with 300 ranges that name no carrier, which all fit by carrier.

import ../atlas { Atlas }
import ../by_carrier/budgets { Budget }
import ../by_carrier/joins
import ../layover { Rule }
import ../tests/full_size { check_answers }
import ../tests/workloads { booking_hub, carrier_defaults, hub, open_ranges, terminal_defaults }
import ../zoned

// Gives the rules just the limit that their tables by carrier need.
fn check_exact_fit(rules: [Rule]) {
  (list, zones) = zoned.convert(rules, Atlas([]))
  (tables, _) = joins.build(list, Budget { bytes: 1 << 30, steps: Int.max_value() })

  check_answers(rules, zones.size() + tables.size() + 8 * rules.size)
}

fn main() {
  check_answers(open_ranges(1, 300) + hub(1, 20_000), layover.default_memory_limit)

  // Each carrier and each terminal adds to the work, so that no number of steps suits them all.
  seed = Random.below(1 << 16)
  Log.line("seed {seed}")
  ranges = open_ranges(seed, 300)
  check_exact_fit(ranges + booking_hub(seed, 20_000, 40))
  check_exact_fit(ranges + booking_hub(seed, 5000) + terminal_defaults(30))
  check_exact_fit(ranges + booking_hub(seed, 5000) + carrier_defaults(600))
}
