// Builds a list with five rules for each airport, and a few for carriers.

import layover { Rule, default_memory_limit }
import ../tests/full_size { check_cost }
import ../tests/workloads { airport_defaults, carrier_defaults, for_each_terminal }

fn main() {
  by_airport = for_each_terminal(airport_defaults(10_000), 5)
  rules = by_airport + carrier_defaults(30) + [Rule { minutes: 60 }]
  check_cost(rules, default_memory_limit, 5_201_738, 1m)
}
