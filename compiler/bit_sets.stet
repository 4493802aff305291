// A set of positions, in the list of rules or among a table's columns, is a slice of words with a
// bit for each.

import splitmix

pub fn empty(capacity: Size) -> List<u64> { List.filled(capacity.ceil_div(64), u64(0)) }

// Adds the position if it's missing, and otherwise removes it.
pub fn toggle(edit set: [u64], at: Size) { set[at / 64] ^= u64(1) << (at % 64) }

pub fn first(set: [u64]) -> Int? {
  at = try set.find_where(word => word != 0)
  at * 64 + set[at].trailing_zeros()
}

pub fn intersect(edit set: [u64], other: [u64]) {
  require other.size == set.size

  for at in 0..set.size { set[at] &= other[at] }
}

pub fn unite(edit set: [u64], other: [u64]) {
  require other.size == set.size

  for at in 0..set.size { set[at] |= other[at] }
}

const salts = List.filled_by(256, at => splitmix.mix(u64(at + 1)))

// Multiplies the halves of each salted word, which takes one vector instruction for four words.
// Different sets can have the same hash, though they seldom do.
pub fn hash(set: [u64]) -> u64 {
  var sum = u64(0)
  for chunk in set.chunks(salts.size) {
    for at in 0..chunk.size {
      salted = chunk[at] ^ salts[at]
      sum +%= (salted & 0xffff_ffff) * (salted >> 32)
    }

    sum = splitmix.mix(sum)
  }

  sum
}

// Removes every member after the first one that's also in `settled`.
pub simd fn cut_after_first(edit set: [u64], settled: [u64]) {
  require settled.size == set.size

  for at in 0..set.size {
    common = set[at] & settled[at]
    if common != 0 {
      set[at] &= common ^ (common - 1)
      set[at + 1..].fill(0)
      return
    }
  }
}

pub inline fn each_member(set: [u64], visit: fn(Int)) {
  for at, word in set {
    var left = word
    while left != 0 {
      visit(at * 64 + left.trailing_zeros())
      left &= left - 1
    }
  }
}
