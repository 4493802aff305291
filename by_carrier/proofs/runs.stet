// Flight numbers and dates are both cut into runs, which are given by a list of their first keys.

import ../../compiler/bit_sets { is_ascending }
import ../../compiler/fields { Span }

pub spec fn are_starts(starts: [Int], key_count: Int) -> Bool {
  starts.size > 0
    and starts[0] == 0
    and is_ascending(starts)
    and every start in starts { 0 <= start < key_count }
}

// Returns the run that holds the key.
pub spec fn run_of(starts: [Int], key: Int) -> Int {
  opaque

  claim -1 <= result < starts.size
  claim if is_ascending(starts) {
    every run, start in starts { (run <= result) == (start <= key) }
  }

  (starts.find_where(start => start > key) else starts.size) - 1
}

// No run is partly in the span.
pub spec fn is_cut_at(starts: [Int], span: Span, key_count: Int) -> Bool {
  starts.has(span.start) and (span.end == key_count or starts.has(span.end))
}

pub proof fn first_key_will_do(starts: [Int], span: Span, key_count: Int, key: Int) {
  about is_cut_at(starts, span, key_count), run_of(starts, key)

  require are_starts(starts, key_count), is_cut_at(starts, span, key_count), 0 <= key < key_count

  claim 0 <= run_of(starts, key) and span.has(key) == span.has(starts[run_of(starts, key)])
}
