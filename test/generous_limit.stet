// Builds a hub that's over the default limit, with forty times the room that it needs.

import unix { Process }

import ../tests/full_size { check_cost }
import ../tests/workloads { country_defaults, world_hub }

fn main() {
  check_cost(world_hub(1, 5000) + country_defaults(130), 4 << 30, 103_847_174, 45s)

  :ok(_, _, peak_bytes) = Process.resource_usage() else panic("the memory can't be measured")
  if peak_bytes > 1_000_000_000 { panic("the build took {peak_bytes} bytes of working memory") }
}
