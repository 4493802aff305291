// Builds large hubs with 300 ranges that name no carrier.

import layover
import ../tests/full_size { check_answers }
import ../tests/workloads { hub, open_ranges }

fn main() {
  check_answers(open_ranges(1, 300) + hub(1, 20_000), layover.default_memory_limit)
}
