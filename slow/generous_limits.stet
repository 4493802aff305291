// Builds the hub of test/generous_limit.stet under other limits, and two more that are as large.

import unix { Process }

import ../tests/full_size { check_cost }
import ../tests/workloads { country_defaults, open_ranges, world_hub }

fn main() {
  hub = world_hub(1, 5000)
  rules = hub + country_defaults(130)
  for limit in [100 << 20, 256 << 20, 1 << 30] { check_cost(rules, limit, 103_847_174, 45s) }

  check_cost(hub + country_defaults(250), 1 << 30, 193_127_894, 45s)
  check_cost(open_ranges(1, 30) + hub, 1 << 30, 69_295_856, 45s)

  :ok(_, _, peak_bytes) = Process.resource_usage() else panic("the memory can't be measured")
  if peak_bytes > 1_000_000_000 { panic("a build took {peak_bytes} bytes of working memory") }
}
