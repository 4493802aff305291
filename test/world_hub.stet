// Builds hubs whose rules name statuses and places, with a list of 10,000 airports.

import layover { Flights, Rule }
import ../tests/full_size { check_answers }
import ../tests/workloads { carrier_defaults, tangle, world, world_hub }

fn check_hub(rules: [Rule]) {
  start = Clock.monotonic()
  _ = layover.build(rules, airports: world())
  if Clock.monotonic() - start > 10s { panic("the build was slow") }

  check_answers(rules, layover.default_memory_limit, world())
}

fn main() {
  check_hub(world_hub(1, 5000))
  check_hub(world_hub(2, 5000, 40).sorted_by(rule => rule.minutes))

  // A rule for each airport leaves nothing for those for their countries.
  by_airport =
    world().map(entry => Rule { arrival: Flights { place: :airport(entry.airport) }, minutes: 70 })
  by_country = world()[..250]
    .map(entry => Rule { arrival: Flights { place: :country(entry.country) }, minutes: 80 })
  check_answers(by_airport + by_country, 1 << 20, world())

  // Only the search can take a list with every carrier, and it suits a tangle better.
  check_answers(world_hub(3, 300) + carrier_defaults(1296), layover.default_memory_limit, world())
  check_answers(tangle(4, 60) + world_hub(4, 20), layover.default_memory_limit, world())
}
