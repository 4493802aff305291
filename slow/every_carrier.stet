// A hub that builds with 1,295 carrier codes is refused with all 1,296, and is told so.

import layover
import ../tests/full_size { check_answers, check_refusal }
import ../tests/workloads { booking_hub, carrier_defaults }

fn main() {
  check_answers(booking_hub(1, 9000) + carrier_defaults(1295), layover.default_memory_limit)
  check_refusal(booking_hub(1, 9000) + carrier_defaults(1296), "all 1,296 carrier codes")
}
