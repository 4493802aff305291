// Builds a hub with 300 ranges that name no carrier, under a limit that only its tables by carrier
// fit. slow/open_ranges.stet has larger ones.

import ../tests/full_size { check_cost }
import ../tests/workloads { booking_hub, open_ranges }

fn main() {
  check_cost(open_ranges(1, 300) + booking_hub(1, 5000), 20 << 20, 19_721_276, 1m)
}
