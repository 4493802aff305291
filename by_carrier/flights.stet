// The joins on one side of a connection, of a carrier with a flight number and then with a
// terminal.
//
// The ranges that can apply to a carrier cut its flight numbers into runs. A run and a class of
// terminals make a *kind* of flight, and no rule tells two flights of one kind apart.

import ../codes
import ../rules { Flight, max_flight_number }
import ./budgets { Budget, Unsuited }
import ./dates { narrow }
import ./patterns { FlightPattern, Patterns, Side }

// A flight of a known carrier: its number's key and its terminal's class.
pub data Sample { number: Int, terminal: u16 }

pub fn includes(flights: FlightPattern, sample: Sample) -> Bool {
  flights.numbers.has(sample.number)
    & ((flights.terminal == 0) | (flights.terminal == sample.terminal))
}

// Each sample's class, and one sample from each class.
pub data Classes { of: List<u16>, examples: List<Sample> }

// Groups the samples that none of these rules tells apart on this side. Classes are numbered as
// they first appear, so the same grouping always gives the same list.
pub fn classify(
  samples: [Sample],
  rules: Patterns,
  positions: [Int],
  side: Side,
  edit budget: Budget,
) -> Classes fails Unsuited {
  _ = narrow(samples.size)
  budget.spend_steps(samples.size * (positions.size + 1))
  var of = List.filled(samples.size, u16(0)), count = 1, halves = List<Int>()
  for position in positions {
    flights = rules.list[position].on(side)
    if flights.is_every_flight() { continue }

    // The rule splits each class in two, and a half gets a number when a sample falls in it.
    halves.clear()
    halves.grow_to(2 * count, -1)
    count = 0
    for at, sample in samples {
      edit half = halves[2 * Int(of[at]) + Int(includes(flights, sample))]
      if half < 0 {
        half = count
        count += 1
      }

      of[at] = u16(half)
    }
  }

  var examples = List<Sample>()
  for at, class in of {
    if class == examples.size { examples.push(samples[at]) }
  }

  Classes { of, examples }
}

// The kinds of flight on one side. They're numbered by carrier, then by run and then by terminal.
pub type Kinds {
  run_starts: List<List<Int>>,  // For each carrier, in order.
  terminal_count: Size,
}

pub fn Kinds.new(rules: Patterns, side: Side, edit budget: Budget) -> Kinds fails Unsuited {
  named = rules.codes[Int(side)]
  var edges = List.filled(named.carriers.count, List<Int>())
  edges[0].push(0)
  for rule in rules.list {
    flights = rule.on(side)
    if flights.numbers.start > 0 { edges[flights.carrier].push(flights.numbers.start) }
    if flights.numbers.end < max_flight_number { edges[flights.carrier].push(flights.numbers.end) }
  }

  // The ranges of rules that name no carrier apply to them all.
  shared = in_order(edges[0])
  var run_starts = List<List<Int>>(), count = 0
  for edit own in edges {
    own.extend(shared)
    starts = in_order(own)
    count += starts.size * named.terminals.count
    _ = narrow(count)
    run_starts.push(starts)
  }

  budget.spend_bytes(place_bytes * count)
  Kinds { run_starts, terminal_count: named.terminals.count }
}

fn in_order(edges: [Int]) -> List<Int> {
  var sorted = edges.sorted()
  sorted.dedup()
  sorted
}

// Returns a flight of each of the carrier's kinds.
pub fn Kinds.samples(self, carrier: Int) -> List<Sample> {
  var samples = List<Sample>()
  for number in @run_starts[carrier] {
    for terminal in 0..@terminal_count { samples.push(Sample { number, terminal: u16(terminal) }) }
  }

  samples
}

// Returns which of the kinds of carrier 0 the flight would be, if no rule named its carrier.
pub fn Kinds.without_carrier(self, sample: Sample) -> Int {
  run = @run_starts[0].partition_point(start => start <= sample.number) - 1
  run * @terminal_count + sample.terminal
}

// Where a kind of flight is in each of the three joins of an arrival with a departure.
pub data Place {
  pair_class: u16,  // Its class under the rules that name both carriers.
  column: u16,      // Its column for the rules that leave its carrier open.
  row: u32,         // Where its row starts, for those that leave the other carrier open.
}

const place_bytes = 8

// A carrier's class, and where its row of `runs` starts.
type CarrierCell { class: u32 = 0, row: u32 = 0 }

// These tables have a cell for every value of a field, so they're read with no test.
type Leaves {
  carriers: [CarrierCell; codes.carrier_count] = [CarrierCell {}; codes.carrier_count],
  numbers: [u16; max_flight_number] = [0; max_flight_number],
  terminals: [u16; codes.terminal_count + 1] = [0; codes.terminal_count + 1],
}

const leaf_bytes = 8 * codes.carrier_count + 2 * max_flight_number + 2 * (codes.terminal_count + 1)

pub type FlightTables {
  leaves: Box<Leaves>,
  runs: List<u16>,  // For a carrier and a class of numbers, its run's first kind.
  internal readonly places: List<Place>,  // For each kind.
  internal readonly carrier_count: u16,
  number_count: u16,
  terminal_count: u16,
}
  where leaves.carriers.all(
    carrier => carrier.class < carrier_count and Int(carrier.row) + number_count <= runs.size
  ),
    leaves.numbers.all(class => class < number_count),
    leaves.terminals.all(class => class < terminal_count),
    runs.all(kind => Int(kind) + terminal_count <= places.size)

pub fn FlightTables.new(
  rules: Patterns,
  side: Side,
  kinds: Kinds,
  take places: List<Place>,
  edit budget: Budget,
) -> FlightTables fails Unsuited {
  class_starts = in_order(kinds.run_starts.flatten())
  budget.spend_bytes(leaf_bytes + 2 * kinds.run_starts.size * class_starts.size)

  named = rules.codes[Int(side)]
  var leaves = Box.of(Leaves {})
  for code, class in named.carriers.of {
    leaves.carriers[code] = CarrierCell { class, row: u32(Int(class) * class_starts.size) }
  }

  leaves.terminals[..].copy_from(named.terminals.of)
  for class, start in class_starts {
    leaves.numbers[start..(class_starts.get(class + 1) else max_flight_number)].fill(u16(class))
  }

  var runs = List<u16>(), kind = 0
  runs.reserve_exact(kinds.run_starts.size * class_starts.size)
  for starts in kinds.run_starts {
    row = runs.size
    for run in 0..starts.size {
      end = if starts.get(run + 1) is some(next) {
        Int(leaves.numbers[next])
      } else {
        class_starts.size
      }

      runs.grow_to(row + end, u16(kind))
      kind += kinds.terminal_count
    }
  }

  places.shrink_to_fit()

  // allow(slow-guard): it's one pass over the finished tables.
  FlightTables {
    leaves,
    runs,
    places,
    carrier_count: u16(kinds.run_starts.size),
    number_count: u16(class_starts.size),
    terminal_count: u16(kinds.terminal_count),
  }
}

// Returns the class of the flight's carrier, and the place of its kind.
pub inline fn FlightTables.find(self, flight: Flight) -> (u32, Place) {
  carrier = @leaves.carriers[flight.carrier.number]
  run = @runs[Int(carrier.row) + @leaves.numbers[flight.number - 1]]
  terminal = @leaves.terminals[flight.terminal?.number else codes.terminal_count]
  (carrier.class, @places[Int(run) + terminal])
}

pub fn FlightTables.size(self) -> Int { leaf_bytes + 2 * @runs.size + place_bytes * @places.size }
