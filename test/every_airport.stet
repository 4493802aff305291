// Builds lists with a rule for each airport, and a few for carriers. slow/every_airport.stet has a
// longer one.

import layover { Rule, default_memory_limit }
import ../tests/full_size { check_cost }
import ../tests/workloads { airport_defaults, carrier_defaults, for_each_terminal }

fn check_with_carriers(rules: [Rule], carrier_count: Size, max_size: Size, about: Duration) {
  list = rules + carrier_defaults(carrier_count) + [Rule { minutes: 60 }]
  check_cost(list, default_memory_limit, max_size, about)
}

fn main() {
  by_airport = airport_defaults(10_000)
  check_with_carriers(by_airport, 30, 871_387, 10s)
  check_with_carriers(by_airport, 300, 6_275_923, 10s)
  check_with_carriers(for_each_terminal(by_airport[..4000], 5), 30, 2_171_738, 10s)
}
