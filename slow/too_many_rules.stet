// A hub whose tables would be small is refused for the number of its rules, and is told so.

import ../tests/full_size { check_refusal }
import ../tests/workloads { booking_hub }

fn main() {
  check_refusal(booking_hub(1, 66_000), "more than 65,535 rules")
}
