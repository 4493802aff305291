// The joins of a flight's carrier with its number, and then with its terminal. Both sides of a
// connection share them, since a carrier's ranges are much the same whether it arrives or departs.
//
// The ranges that can apply to a carrier cut its flight numbers into runs. A run and a class of
// terminals make a *kind* of flight, and no rule tells two flights of one kind apart.

part proofs/flights

import ../codes
import ../compiler/fields { Span }
import ../rules { Flight, max_flight_number }
import ./budgets { Budget, Unsuited, narrow }
import ./patterns { FlightPattern, Pattern, Patterns, Sample, Side }

// Each sample's class, and one sample from each class.
pub data Classes { of: List<u16>, examples: List<Sample> }

// Groups the samples that none of these rules tells apart on this side. Classes are numbered as
// they first appear, so the same grouping always gives the same list.
pub fn classify(
  samples: [Sample],
  rules: Patterns,
  positions: [Int],
  side: Side,
  edit budget: Budget,
) -> Classes fails Unsuited {
  claim if succeeds { result.stand_in_for(samples, rules.list, positions, side) }
  claim budget.bytes == old budget.bytes

  _ = narrow(samples.size)
  budget.spend_steps(samples.size * (positions.size + 1))
  var of = List.filled(samples.size, u16(0)), count = 1, halves = List<Int>()
  for done, position in positions {
    invariant of.size == samples.size and appear_in_order(of)
    invariant every i in 0..of.size {
      every j in 0..of.size {
        if of[i] == of[j] {
          are_alike(samples[i], samples[j], rules.list, positions[..done], side)
        }
      }
    }

    flights = rules.list[position].on(side)
    if flights.is_every_flight() { continue }

    halves.clear()
    halves.grow_to(2 * count, -1)
    count = split_classes(edit of, samples, flights, edit halves)
  }

  var examples = List<Sample>()
  for at, class in of {
    invariant every done in 0..at { of[done] < examples.size }
    invariant every own, example in examples {
      any done in 0..at { of[done] == own and samples[done] == example }
    }

    if class == examples.size { examples.push(samples[at]) }
  }

  Classes { of, examples }
}

// Splits each class in two, and returns how many there are now. A half gets a number when a sample
// falls in it.
inline fn split_classes(
  edit of: [u16],
  samples: [Sample],
  flights: FlightPattern,
  edit halves: [Int],
) -> Int {
  proved require of.size == samples.size and every half in halves { half == -1 }
  claim appear_in_order(of)
  claim every i in 0..of.size {
    every j in 0..of.size {
      if of[i] == of[j] {
        (old of)[i] == (old of)[j] and flights.includes(samples[i]) == flights.includes(samples[j])
      }
    }
  }

  // For each new class, the half that it is, and the first sample that fell in it.
  spec var owners = List<Int>()
  spec var firsts = List<Int>()
  var count = 0
  for at, sample in samples {
    invariant every i in at..of.size { of[i] == (old of)[i] }
    invariant firsts.size == count
      and every class, first in firsts { 0 <= first < at and of[first] == class }
    invariant every i in 0..at { of[i] == 0 or (of[i] < count and firsts[of[i] - 1] < i) }
    invariant owners.size == count
      and every i, half in halves { half < 0 or (half < count and owners[half] == i) }
    invariant every i in 0..at {
      of[i] < count and owners[of[i]] == 2 * (old of)[i] + Int(flights.includes(samples[i]))
    }

    edit half = halves[2 * Int(of[at]) + Int(flights.includes(sample))]
    if half < 0 {
      spec owners = owners + [2 * (old of)[at] + Int(flights.includes(sample))]
      spec firsts = firsts + [at]
      half = count
      count += 1
    }

    of[at] = u16(half)
  }

  count
}

// The kinds of flight. They're numbered by terminal, then by carrier and then by run.
pub type Kinds {
  run_starts: List<List<Int>>,  // For each carrier, in order.
  run_count: u16,
  terminal_count: Size,
}

pub fn Kinds.new(rules: Patterns) -> Kinds fails Unsuited {
  var edges = List.filled(rules.carriers.count, List<Int>())
  edges[0].push(0)
  for rule in rules.list {
    for flights in rule.sides {
      Span { start, end } = flights.numbers
      if start > 0 { edges[flights.carrier].push(start) }
      if end < max_flight_number { edges[flights.carrier].push(end) }
    }
  }

  // The ranges of rules that name no carrier apply to them all.
  shared = in_order(edges[0])
  var run_starts = List<List<Int>>(), run_count = u16(0)
  for edit own in edges {
    own.extend(shared)
    starts = in_order(own)
    run_count = narrow(run_count + starts.size)
    run_starts.push(starts)
  }

  Kinds { run_starts, run_count, terminal_count: rules.terminals.count }
}

fn in_order(edges: [Int]) -> List<Int> {
  var sorted = edges.list()
  sorted.sort_by_int(edge => edge)
  sorted.dedup()
  sorted
}

pub fn Kinds.count(self) -> Size { @run_count * @terminal_count }

// Returns the number of kinds that a carrier has if no rule names it.
pub fn Kinds.open_count(self) -> Size { @run_starts[0].size * @terminal_count }

// Returns a flight of each of the carrier's kinds.
pub fn Kinds.samples(self, carrier: Int) -> List<Sample> {
  var samples = List<Sample>()
  for terminal in 0..@terminal_count {
    for number in @run_starts[carrier] { samples.push(Sample { number, terminal: u16(terminal) }) }
  }

  samples
}

// Returns an item for each kind. `item` is given the kind's carrier, and its position among the
// samples of that carrier and among those of carrier 0, which stands for any.
pub fn Kinds.map<T>(self, item: fn(Int, Int, Int) -> T) -> List<T> {
  open = @run_starts[0]
  var items = List<T>()
  items.reserve_exact(@count())
  for terminal in 0..@terminal_count {
    for carrier, starts in @run_starts {
      for run, start in starts {
        open_run = open.partition_point(open_start => open_start <= start) - 1
        items.push(item(carrier, terminal * starts.size + run, terminal * open.size + open_run))
      }
    }
  }

  items
}

// A carrier's flight numbers are taken 64 at a time. A stretch has the run that leads into it, and
// picks a word of `edges`, which has a bit for each of its numbers that starts another, highest
// first.
type Stretch { first_run: u16, edges: u16 }

const stretch_count = max_flight_number / 64 + 1
const stretch_bytes = 4

// These tables have a cell for every code, so they're read with no test.
type Leaves {
  carriers: [u16; codes.carrier_count] = [0; codes.carrier_count],

  // Each terminal's first kind.
  terminals: [u32; codes.terminal_count + 1] = [0; codes.terminal_count + 1],
}

const leaf_bytes = 2 * codes.carrier_count + 4 * (codes.terminal_count + 1)

pub type FlightTables {
  leaves: Box<Leaves>,
  stretches: List<Stretch>,
  edges: List<u64>,
  run_count: u16,
  internal readonly carrier_count: u16,
  internal readonly kind_limit: u32,  // This is a little more than the number of kinds.
}
  where leaves.carriers.all(class => class < carrier_count),
    leaves.terminals.all(kind => Int(kind) + run_count + 64 <= kind_limit),
    stretches.size == Int(carrier_count) * stretch_count,
    stretches.all(stretch => stretch.first_run < run_count and stretch.edges < edges.size)

pub fn FlightTables.new(rules: Patterns, kinds: Kinds, edit budget: Budget) -> FlightTables
    fails Unsuited {
  budget.spend_bytes(leaf_bytes + stretch_bytes * stretch_count * rules.carriers.count)
  var leaves = Box.of(Leaves {})
  leaves.carriers[..].copy_from(rules.carriers.of)
  for code, class in rules.terminals.of { leaves.terminals[code] = u32(class) * kinds.run_count }

  var stretches = List<Stretch>(), words = Map<u64, Bool>(), runs_before = 0
  stretches.reserve_exact(stretch_count * rules.carriers.count)
  for starts in kinds.run_starts {
    var run = 0
    for stretch in 0..stretch_count {
      first_run = u16(runs_before + run)
      var word = u64(0)

      // A number's key is one less than the number.
      while starts.get(run + 1) is some(key) and (key + 1) / 64 == stretch {
        word |= u64(1) << (63 - (key + 1) % 64)
        run += 1
      }

      stretches.push(Stretch { first_run, edges: u16(words.position_or_insert(word, true)) })
    }

    runs_before += starts.size
  }

  budget.spend_bytes(8 * words.size)

  // allow(slow-guard): it's one pass over the finished tables.
  FlightTables {
    leaves,
    stretches,
    edges: words.keys(),
    run_count: kinds.run_count,
    carrier_count: u16(rules.carriers.count),
    kind_limit: u32(kinds.count() + 64),
  }
}

// Returns the class of the flight's carrier, and the flight's kind.
pub inline fn FlightTables.find(self, flight: Flight) -> (Int, Int) {
  carrier = Int(@leaves.carriers[flight.carrier.number])
  stretch = @stretches[carrier * stretch_count + (flight.number >> 6)]
  edges_so_far = @edges[stretch.edges] >> (~flight.number & 63)
  first_kind = @leaves.terminals[flight.terminal?.number else codes.terminal_count]
  (carrier, Int(first_kind) + stretch.first_run + edges_so_far.count_ones())
}

pub fn FlightTables.size(self) -> Int {
  leaf_bytes + stretch_bytes * @stretches.size + 8 * @edges.size
}
