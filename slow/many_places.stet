// However a list mixes many airports with carriers, its build shouldn't take much longer than the
// search alone does.

import random { Rng }

import ../atlas { Atlas }
import ../compiler/pairing
import ../layover { Rule }
import ../tests/workloads { airport_defaults, carrier_defaults, for_each_terminal, world }
import ../zoned

fn random_rules(edit rng: Rng) -> List<Rule> {
  terminal_count = [1, 1, 3, 30][rng.below(4)]
  var rules = airport_defaults(rng.between(1000, 10_000) / terminal_count)
  if terminal_count > 1 { rules = for_each_terminal(rules, terminal_count) }
  if rng.chance(0.3) {
    for edit rule in rules { rule.arrival.numbers = (1, 4999) }
  }

  if rng.chance(0.5) {
    for edit rule in rules { swap(edit rule.arrival, edit rule.departure) }
  }

  rules += carrier_defaults([3, 10, 30, 100, 1000][rng.below(5)])
  if rng.chance(0.5) { rng.shuffle(edit rules) }
  rules
}

fn main() {
  airports = world()
  for seed in 0..20 {
    var rng = random.new(seed)
    rules = random_rules(edit rng)
    limit = [layover.default_memory_limit, 4 << 30][rng.below(2)]

    start = Clock.monotonic()
    _ = pairing.build(zoned.convert(rules, Atlas(airports)).0, limit)
    middle = Clock.monotonic()
    _ = layover.build(rules, limit, airports)
    (search, whole) = (middle - start, Clock.monotonic() - middle)
    Log.line("seed {seed} took {whole.ms()} ms, and the search alone {search.ms()} ms")
    if whole > search * 3 + 6s { panic("the build was slow") }
  }
}
