// Builds the hub of test/open_ranges.stet under a limit that the search's larger tables fit too.

import layover { default_memory_limit }
import ../tests/full_size { check_cost }
import ../tests/workloads { booking_hub, open_ranges }

fn main() {
  check_cost(open_ranges(1, 300) + booking_hub(1, 5000), default_memory_limit, 19_721_276, 1m)
}
