// A set of positions, in the list of rules or among a table's columns, is a slice of words with a
// bit for each.

part proofs/bit_sets

import splitmix

pub spec fn has(set: [u64], member: Int) -> Bool {
  opaque

  claim if result { 0 <= member < 64 * set.size }

  0 <= member < 64 * set.size and has_bit(set[member / 64], member % 64)
}

pub fn empty(capacity: Size) -> List<u64> {
  claim result.size == (capacity + 63) / 64 and every member: Int { not has(result, member) }

  List.filled(capacity.ceil_div(64), u64(0))
}

// Gives the set every member that it has room for.
pub fn fill(edit set: [u64]) {
  claim every member in 0..64 * set.size { has(set, member) }

  set.fill(u64.max_value())
}

// Adds the position if it's missing, and otherwise removes it.
pub fn toggle(edit set: [u64], at: Size) {
  claim every member: Int { has(set, member) == (has(old set, member) != (member == at)) }

  set[at / 64] ^= u64(1) << (at % 64)
}

pub fn first(set: [u64]) -> Int? {
  claim if result is some(least) { has(set, least) }
  claim every member: Int {
    if has(set, member) { result is some(least) and least <= member }
  }

  at = try set.find_where(word => word != 0)
  at * 64 + set[at].trailing_zeros()
}

pub fn intersect(edit set: [u64], other: [u64]) {
  require other.size == set.size
  claim every member: Int {
    has(set, member) == (has(old set, member) and has(other, member))
  }

  for at in 0..set.size { set[at] &= other[at] }
}

pub fn unite(edit set: [u64], other: [u64]) {
  require other.size == set.size
  claim every member: Int {
    has(set, member) == (has(old set, member) or has(other, member))
  }

  for at in 0..set.size { set[at] |= other[at] }
}

// Returns the members that only one of the two has.
pub fn differences(a: [u64], b: [u64]) -> List<u64> {
  require a.size == b.size
  claim every member: Int { has(result, member) == (has(a, member) != has(b, member)) }

  List.filled_by(a.size, at => a[at] ^ b[at])
}

const salts = List.filled_by(256, at => splitmix.mix(u64(at + 1)))

// Multiplies the halves of each salted word, which takes one vector instruction for four words.
// Different sets can have the same hash, though they seldom do.
pub fn hash(set: [u64]) -> u64 {
  var sum = u64(0)
  for chunk in set.chunks(salts.size) {
    for at in 0..chunk.size {
      salted = chunk[at] ^ salts[at]
      sum +%= (salted & 0xffff_ffff) * (salted >> 32)
    }

    sum = splitmix.mix(sum)
  }

  sum
}

// Removes every member after the first one that's also in `settled`.
pub simd fn cut_after_first(edit set: [u64], settled: [u64]) {
  require settled.size == set.size
  claim is_cut(set, old set, settled)

  for at in 0..set.size {
    common = set[at] & settled[at]
    if common != 0 {
      set[at] &= common ^ (common - 1)
      set[at + 1..].fill(0)
      proof cuts_at(set, old set, settled, at)
      return
    }
  }
}

pub spec fn is_cut(set: [u64], whole: [u64], settled: [u64]) -> Bool {
  every member: Int {
    has(set, member)
      == (has(whole, member)
        and not any earlier in 0..member { has(whole, earlier) and has(settled, earlier) })
  }
}

pub spec fn is_ascending(numbers: [Int]) -> Bool {
  every j in 0..numbers.size {
    every i in 0..j { numbers[i] < numbers[j] }
  }
}

// Returns the members in order.
pub fn members(set: [u64]) -> List<Int> {
  claim is_ascending(result) and every member: Int { result.has(member) == has(set, member) }

  var found = List<Int>()
  found.reserve_exact(set.sum(word => word.count_ones()))
  for at, word in set {
    invariant every member: Int { found.has(member) == (member < 64 * at and has(set, member)) }

    var left = word
    while left != 0 {
      invariant is_ascending(found)
        and every member in found { member < 64 * at + left.trailing_zeros() }
      invariant every bit in 0..64 {
        has_bit(left, bit) == (bit >= left.trailing_zeros() and has_bit(word, bit))
      }

      invariant every member: Int {
        found.has(member) == (member < 64 * at + left.trailing_zeros() and has(set, member))
      }

      proof lowest_bit(left)
      found.push(at * 64 + left.trailing_zeros())
      left &= left - 1
    }
  }

  found
}
