// Room that the tables don't need mustn't multiply a build's time, whichever pairing suits them.

import random

import layover { Rule }
import ../tests/workloads { carrier_defaults, country_defaults, hub, tangle, world, world_hub }

// Compares a huge limit with one of this many times the tables' size.
fn check_spare_room(rules: [Rule], times: Int = 1) {
  airports = world()
  start = Clock.monotonic()
  size = layover.build(rules, 1 << 40, airports).memory_size()
  middle = Clock.monotonic()
  _ = layover.build(rules, times * size, airports)
  (generous, tight) = (middle - start, Clock.monotonic() - middle)
  Log.line("{size} bytes took {generous.ms()} ms, and {tight.ms()} ms under a tight limit")
  if generous > tight * 3 + 2s { panic("the spare room made the build slow") }
}

fn main() {
  for seed in 1..=3 {
    var rng = random.new(seed)
    check_spare_room(tangle(seed, rng.between(15, 25)) + hub(seed, rng.between(1000, 2500)))

    // The search estimates these at over twice their size, so it gives up under an exact limit.
    check_spare_room(
      tangle(seed, rng.between(80, 150)) + carrier_defaults(rng.between(100, 600)),
      2,
    )

    check_spare_room(
      world_hub(seed, rng.between(200, 600)) + country_defaults(rng.between(50, 250))
    )
  }
}
