// Builds large lists that fit their limits, but take far more steps than a plain hub's rules do.

import ../tests/full_size { check_answers }
import ../tests/workloads

fn main() {
  check_answers(workloads.open_ranges(1, 100) + workloads.hub(1, 10_000), 12 << 20)

  // The first try by carrier gives up on these, and the search can't fit them.
  check_answers(workloads.tangle(1, 20) + workloads.hub(1, 2000), 5 << 20)
}
