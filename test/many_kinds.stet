// Builds hubs that fit their limits, but have more kinds of flight than two bytes can count.

import ../tests/full_size { check_answers }
import ../tests/workloads { carrier_defaults, open_ranges, single_flights, terminal_defaults }

fn main() {
  hub = workloads.booking_hub(1, 5000)
  check_answers(open_ranges(1, 60) + hub + carrier_defaults(600), 16 << 20)
  check_answers(single_flights(3000) + hub + terminal_defaults(5), 8 << 20)
}
