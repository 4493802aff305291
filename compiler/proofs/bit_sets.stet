// What the tricks with a word's lowest bit do.

part of bit_sets

spec fn has_bit(word: u64, bit: Int) -> Bool { 0 <= bit < 64 and (word >> bit) & 1 == 1 }

proof fn lowest_bit(word: u64) {
  require word != 0

  spec lowest = word.trailing_zeros()
  claim 0 <= lowest < 64 and has_bit(word, lowest) and lowest < (word & (word - 1)).trailing_zeros()
  claim every bit in 0..64 {
    if has_bit(word, bit) { lowest <= bit }
  }

  claim every bit in 0..64 {
    has_bit(word & (word - 1), bit) == (has_bit(word, bit) and bit != lowest)
  }

  claim every bit in 0..64 { has_bit(word ^ (word - 1), bit) == (bit <= lowest) }
}

proof fn cuts_at(set: [u64], whole: [u64], settled: [u64], at: Int) {
  require set.size == whole.size == settled.size, 0 <= at < set.size

  spec common = whole[at] & settled[at]

  require every done in 0..at {
    set[done] == whole[done] and whole[done] & settled[done] == 0
  }

  require common != 0, set[at] == whole[at] & (common ^ (common - 1))
  require every later in at + 1..set.size { set[later] == 0 }

  claim is_cut(set, whole, settled)

  lowest_bit(whole[at] & settled[at])
  last = 64 * at + (whole[at] & settled[at]).trailing_zeros()
  prove has(whole, last) and has(settled, last)
  prove every member: Int { has(set, member) == (has(whole, member) and member <= last) }
}
