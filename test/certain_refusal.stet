// Rules whose minutes alone are over the limit are refused at once.

import layover
import ../tests/workloads

fn main() {
  rules = workloads.single_days(100_000, 1)
  start = Clock.monotonic()
  _ = layover.build(rules, 799_999) catch :over_memory_limit(799_999) {
    if Clock.monotonic() - start > 500ms { panic("the refusal was slow") }
    return
  }

  panic("the rules were accepted")
}
