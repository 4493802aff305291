// A set of rules is a slice of words, with a bit for each rule's position in the list.

pub fn empty(rule_count: Size) -> List<u64> { List.filled(rule_count.ceil_div(64), u64(0)) }

// Adds the rule if it's missing, and otherwise removes it.
pub fn toggle(edit set: [u64], rule: Size) { set[rule / 64] ^= u64(1) << (rule % 64) }

// Removes every rule after the first one that's also in `settled`.
pub fn cut_after_first(edit set: [u64], settled: [u64]) {
  require settled.size == set.size

  for at in 0..set.size {
    common = set[at] & settled[at]
    if common != 0 {
      set[at] &= common ^ (common - 1)
      set[at + 1..].fill(0)
      return
    }
  }
}

pub inline fn each_rule(set: [u64], visit: fn(Int)) {
  for at, word in set {
    var left = word
    while left != 0 {
      visit(at * 64 + left.trailing_zeros())
      left &= left - 1
    }
  }
}
