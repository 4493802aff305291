// These cover three words.
const rule_count = 192

type Position = Int where 0 <= it < rule_count

fn set_of(rules: [Position]) -> List<u64> {
  var set = empty(rule_count)
  for rule in Set.of(rules) { toggle(edit set, rule) }
  set
}

test "a set's rules are visited in order" (rules: List<Position>) {
  expect members(set_of(rules)) == List.filled_by(rule_count, i => i).filter(i => rules.has(i))
}

test "a cut ends at the first settled rule" (rules: List<Position>, settled: List<Position>) {
  var set = set_of(rules)
  before = members(set)
  cut_after_first(edit set, set_of(settled))
  last = before.first_where(rule => settled.has(rule)) else rule_count
  expect members(set) == before.filter(rule => rule <= last)
}
