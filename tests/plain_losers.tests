import ./small_routes
import ./small_world
import ./workloads

test "it lists the rules that decide none of the small world's connections" (seed: u32, count: u8) {
  set_time_limit(120s)
  rules = small_world.random_rules(seed, count)
  expect never_winning(rules) == small_world.never_winning(rules)
}

test "it does so for rules that name statuses and places too" (seed: u32, count: u8) {
  set_time_limit(120s)
  (rules, airports) = (small_routes.random_rules(seed, count), small_routes.airports(seed))
  expect never_winning(rules, airports) == small_routes.plain_results(rules, airports).1
}

test "a table lists the same rules, for hubs in any order and for tangles" (seed: u16) {
  set_time_limit(120s)
  for rules in [
    workloads.hub(seed, 400),
    workloads.hub(seed, 400).reversed(),
    workloads.booking_hub(seed, 400).sorted_by(rule => rule.minutes),
    workloads.tangle(seed, 25),
  ] {
    expect layover.build(rules).never_winning == never_winning(rules)
  }
}
