// The joins of a flight's carrier with its number, its route and its terminal. Both sides of a
// connection share them, since a carrier's ranges are much the same whether it arrives or departs.
//
// The ranges that can apply to a carrier cut its flight numbers into runs, and the statuses and
// places that can apply to it sort its routes into classes. A run and a class of routes make a
// *lane*, so a carrier has no lanes for the places that only other carriers' rules name. A lane and
// a class of terminals make a *kind* of flight, and no rule tells two flights of one kind apart.

part proofs/flights

import ../atlas { Zone }
import ../codes
import ../compiler/bit_sets { is_ascending }
import ../compiler/fields { Field, Span, status_count, status_key }
import ../rules { max_flight_number }
import ../zoned { Flight, every_zone }
import ./budgets { Budget, Unsuited, narrow }
import ./patterns { FlightPattern, Pattern, Patterns, Route, Routes, Sample, Side }
import ./proofs/runs { are_starts, first_key_will_do, is_cut_at, run_of }
import ./tables { place_bytes }

// Each sample's class, and one sample from each class.
pub data Classes { of: List<u16>, examples: List<Sample> }

// Groups the samples that none of these rules tells apart on this side.
pub fn classify(
  samples: [Sample],
  rules: Patterns,
  positions: [Int],
  side: Side,
  edit budget: Budget,
) -> Classes fails Unsuited {
  claim if succeeds { result.stand_in_for(samples, rules.list, positions, side) }
  claim budget.bytes == old budget.bytes

  group_by(samples, positions.map(position => rules.list[position].on(side)), edit budget)
}

// Classes are numbered as they first appear, so the same grouping always gives the same list.
fn group_by(samples: [Sample], patterns: [FlightPattern], edit budget: Budget) -> Classes
    fails Unsuited {
  claim if succeeds { result.are_for(samples, patterns) }
  claim budget.bytes == old budget.bytes

  budget.spend_steps(samples.size * (patterns.size + 1))
  var of = List.filled(samples.size, u16(0)), count = 1, halves = List<Int>()
  for done, flights in patterns {
    invariant of.size == samples.size and appear_in_order(of)
    invariant every i in 0..of.size {
      every j in 0..of.size {
        if of[i] == of[j] { agree_on(samples[i], samples[j], patterns[..done]) }
      }
    }

    if flights.is_every_flight() { continue }

    halves.clear()
    halves.grow_to(2 * count, -1)
    count = split_classes(edit of, samples, flights, edit halves)
  }

  var examples = List<Sample>()
  for at, class in of {
    invariant every done in 0..at { of[done] < examples.size }
    invariant every own, example in examples {
      any done in 0..at { of[done] == own and samples[done] == example }
    }

    if class == examples.size { examples.push(samples[at]) }
  }

  Classes { of, examples }
}

// Splits each class in two, and returns how many there are now. A half gets a number when a sample
// falls in it.
inline fn split_classes(
  edit of: [u16],
  samples: [Sample],
  flights: FlightPattern,
  edit halves: [Int],
) -> Int fails Unsuited {
  proved require of.size == samples.size and every half in halves { half == -1 }
  claim fails or appear_in_order(of)
  claim fails or every i in 0..of.size {
    every j in 0..of.size {
      if of[i] == of[j] {
        (old of)[i] == (old of)[j] and flights.includes(samples[i]) == flights.includes(samples[j])
      }
    }
  }

  // For each new class, the half that it is, and the first sample that fell in it.
  spec var owners = List<Int>()
  spec var firsts = List<Int>()
  var count = 0
  for at, sample in samples {
    invariant firsts.size == count
      and every class, first in firsts { 0 <= first < at and of[first] == class }
    invariant owners.size == count
      and every i, half in halves { half < 0 or (half < count and owners[half] == i) }
    invariant every i in 0..at {
      of[i] < count and owners[of[i]] == 2 * (old of)[i] + Int(flights.includes(samples[i]))
    }

    edit half = halves[2 * Int(of[at]) + Int(flights.includes(sample))]
    if half < 0 {
      spec owners = owners + [2 * (old of)[at] + Int(flights.includes(sample))]
      spec firsts = firsts + [at]
      half = count
      count = narrow(count + 1, :flight_classes)
    }

    of[at] = u16(half)
  }

  count
}

// One carrier's lanes. They're numbered by class of routes, and then by run.
type Lanes {
  starts: List<Int>,  // Each run's first key, in order.
  routes: Classes,    // For each route's key.
} where starts.size <= max_flight_number, 0 < routes.examples.size <= 0xffff
  claim are_starts(@starts, max_flight_number)
  claim every class in @routes.of { class < @routes.examples.size }

fn Lanes.count(self) -> Size {
  claim never panics
  claim 0 < result <= max_flight_number * 0xffff

  @starts.size * @routes.examples.size
}

fn Lanes.added_by_routes(self) -> Int { @count() - @starts.size }

// Returns a flight in the lane.
fn Lanes.sample(self, lane: Size, terminal: u16) -> Sample {
  claim result == Sample { ..@first_in(lane), terminal }

  Sample {
    number: @starts[lane % @starts.size],
    terminal,
    route: @routes.examples[lane / @starts.size].route,
  }
}

// Returns the sample's lane.
fn Lanes.find(self, sample: Sample, last_zone: Zone) -> Int {
  claim result == @lane_of(sample, last_zone)

  run = @starts.partition_point(start => start <= sample.number) - 1
  Int(@routes.of[route_key(sample.route, last_zone)]) * @starts.size + run
}

// The kinds of flight. They're numbered by terminal, then by carrier and then by lane.
pub type Kinds {
  lanes: List<Lanes>,  // For each carrier.
  lane_count: u32,
  terminal_count: Size,
  last_zone: Zone,  // No rule tells the later zones from this one.
}
  claim @lanes.size > 0 and @lane_count == @lanes.sum(lanes => lanes.count())
  claim every lanes in @lanes { lanes.routes.of.size == route_count(@last_zone) }

pub fn Kinds.new(rules: Patterns, edit budget: Budget) -> Kinds fails Unsuited {
  claim if succeeds { result.suit(rules) }
  claim budget.bytes == old budget.bytes

  edges = edges_by_carrier(rules)
  named = routes_by_carrier(rules)
  last_zone = last_zone_of(named)
  routes = List.filled_by(route_count(last_zone), route_sample)

  // The ranges and routes of rules that name no carrier apply to them all.
  shared = in_order(edges[0])
  var all = List<Lanes>(), lane_count = u32(0), added_lanes = 0
  for carrier, own in edges {
    invariant all.size == carrier and lane_count == all.sum(lanes => lanes.count())
    invariant every done, lanes in all {
      has_all(lanes.starts, edges[done])
        and has_all(lanes.starts, edges[0])
        and lanes.routes.of.size == route_count(last_zone)
        and lanes.sort_all(named[done], last_zone)
        and lanes.sort_all(named[0], last_zone)
    }

    var both = copy own
    both.extend(shared)
    patterns = named[carrier].union(named[0]).map(route_pattern)
    lanes = Lanes { starts: in_order(both), routes: group_by(routes, patterns, edit budget) }
    proof routes_are_sorted(lanes, routes, patterns, named[carrier], last_zone)
    proof routes_are_sorted(lanes, routes, patterns, named[0], last_zone)

    // Routes are slow to group when there are thousands, so this stops once they can't fit. They
    // add at least as many lanes to each carrier that's still to come as they did to carrier 0.
    added_lanes += lanes.added_by_routes()
    to_come = (edges.size - 1 - carrier) * (all.first() else lanes).added_by_routes()
    budget.expect_bytes(2 * place_bytes * rules.terminals.count * (added_lanes + to_come))
    lane_count = u32.of(lane_count + lanes.count()) else fail :past(:table_length)
    all.push(lanes)
  }

  Kinds { lanes: all, lane_count, terminal_count: rules.terminals.count, last_zone }
}

// Returns the routes that each carrier's own rules name.
fn routes_by_carrier(rules: Patterns) -> List<Set<Routes>> {
  claim result.size == rules.carriers.count
  claim every rule in rules.list {
    has_routes(result, rule.sides[0]) and has_routes(result, rule.sides[1])
  }

  var named = List.filled(rules.carriers.count, Set<Routes>())
  for rule in rules.list {
    add_routes(edit named, rule.sides[0])
    add_routes(edit named, rule.sides[1])
  }

  named
}

fn add_routes(edit named: [Set<Routes>], flights: FlightPattern) {
  claim flights.carrier >= named.size or has_routes(named, flights)
  claim every other: FlightPattern {
    if has_routes(old named, other) { has_routes(named, other) }
  }

  if flights.routes is some(routes) { named[flights.carrier].add(routes) }
}

// Returns the last zone at which some range of them starts or stops.
fn last_zone_of(named: [Set<Routes>]) -> Zone {
  claim every own in named { end_by(own, result) }

  var last_zone: Zone = 0
  for own in named {
    spec before = last_zone
    for routes in own {
      invariant before <= last_zone
        and every done in own { _rest.has(done) or ends_by(done, last_zone) }

      (first, last) = routes.zones
      last_zone = max(last_zone, if last == every_zone.1 { first } else { max(first, last + 1) })
    }
  }

  last_zone
}

fn route_count(last_zone: Zone) -> Size { status_count * (Int(last_zone) + 1) }

inline fn route_key(route: Route, last_zone: Zone) -> Int {
  status_count * Int(min(route.zone, last_zone)) + route.status
}

// These two let `group_by` sort routes alone, since every such pattern has such a sample's number
// and terminal.
fn route_sample(key: Int) -> Sample {
  route = Route { status: u8(key % status_count), zone: u16(key / status_count) }
  Sample { number: 0, terminal: 0, route }
}

fn route_pattern(routes: Routes) -> FlightPattern {
  FlightPattern { carrier: 0, terminal: 0, numbers: Field.arrival_number.whole(), routes }
}

// Returns the keys at which each carrier's own ranges start or stop.
fn edges_by_carrier(rules: Patterns) -> List<List<Int>> {
  claim result.size == rules.carriers.count and are_edges(result)
  claim every rule in rules.list {
    has_edges(result, rule.sides[0]) and has_edges(result, rule.sides[1])
  }

  var edges = List.filled(rules.carriers.count, List<Int>())
  edges[0].push(0)
  for rule in rules.list {
    add_edges(edit edges, rule.sides[0])
    add_edges(edit edges, rule.sides[1])
  }

  edges
}

fn add_edges(edit edges: [List<Int>], flights: FlightPattern) {
  proved require are_edges(edges) and flights.is_in_range(edges.size)
  claim are_edges(edges) and has_edges(edges, flights)
  claim every other: FlightPattern {
    if has_edges(old edges, other) { has_edges(edges, other) }
  }

  Span { start, end } = flights.numbers
  if start > 0 { edges[flights.carrier].push(start) }
  if end < max_flight_number { edges[flights.carrier].push(end) }
}

fn in_order(edges: [Int]) -> List<Int> {
  claim is_ascending(result) and has_all(result, edges) and has_all(edges, result)

  var sorted = edges.list()
  sorted.sort_by_int(edge => edge)
  sorted.dedup()
  sorted
}

pub fn Kinds.count(self) -> Size { @lane_count * @terminal_count }

// Returns the number of kinds on one route that a carrier has if no rule names it.
pub fn Kinds.open_count(self) -> Size { @lanes[0].starts.size * @terminal_count }

// Returns a flight of each of the carrier's kinds.
pub fn Kinds.samples(self, carrier: Int) -> List<Sample> {
  claim result == @samples_of(carrier)

  lanes = @lanes[carrier]
  var samples = List<Sample>()
  for terminal in 0..@terminal_count {
    for lane in 0..lanes.count() {
      invariant samples.size == terminal * lanes.count() + lane
      invariant every at, sample in samples { sample == sample_at(lanes, at) }

      samples.push(lanes.sample(lane, u16(terminal)))
    }
  }

  samples
}

// A kind's carrier, and its position among the samples of that carrier and among those of carrier
// 0, which stands for any.
pub data Kind { carrier: u16, sample: u32, open_sample: u32 }

// Returns the kinds in the order of their numbers.
pub fn Kinds.list(self) -> List<Kind> {
  claim @are_listed(result)

  open = @lanes[0]
  var kinds = List<Kind>()
  kinds.reserve_exact(@count())
  for terminal in 0..@terminal_count {
    spec earlier_terminals = kinds
    for carrier, lanes in @lanes {
      invariant kinds.size == @number(terminal, carrier, 0)
        and earlier_terminals.is_prefix_of(kinds)
      invariant @lists_carriers(kinds, terminal, carrier)

      spec earlier_carriers = kinds
      for lane in 0..lanes.count() {
        invariant kinds.size == @number(terminal, carrier, lane)
          and earlier_carriers.is_prefix_of(kinds)
        invariant @lists_lanes(kinds, terminal, carrier, lane)

        open_lane = open.find(lanes.sample(lane, 0), @last_zone)
        kinds.push(Kind {
          carrier: u16(carrier),
          sample: u32(terminal * lanes.count() + lane),
          open_sample: u32(terminal * open.count() + open_lane),
        })
      }
    }
  }

  kinds
}

// A carrier's flight numbers are taken 64 at a time. A stretch has the run that leads into it, and
// picks a word of `edges`, which has a bit for each of its numbers that starts another, highest
// first.
type Stretch { first_run: u32, edges: u32 }

const stretch_count = max_flight_number / 64 + 1
const stretch_bytes = 8

// These tables have a cell for every code, so they're read with no test.
type Leaves {
  carriers: [u16; codes.carrier_count] = [0; codes.carrier_count],

  // Each terminal's first kind.
  terminals: [u32; codes.terminal_count + 1] = [0; codes.terminal_count + 1],
}

const leaf_bytes = 2 * codes.carrier_count + 4 * (codes.terminal_count + 1)

pub type FlightTables {
  leaves: Box<Leaves>,
  stretches: List<Stretch>,
  edges: List<u64>,

  // For each carrier and each route's key, how many of the carrier's lanes come before its class.
  // It's empty if no carrier has a second class, and then a query doesn't look at routes.
  route_offsets: List<u32>,
  largest_offset: u32,
  last_zone: Zone,

  lane_count: u32,
  internal readonly carrier_count: u16,
  internal readonly kind_limit: u32,  // This is more than the number of kinds.
}
  where leaves.carriers.all(class => class < carrier_count),
    leaves.terminals.all(kind => Int(kind) + lane_count + largest_offset + 64 <= kind_limit),
    route_offsets.is_empty() or route_offsets.size == Int(carrier_count) * route_count(last_zone),
    route_offsets.all(offset => offset <= largest_offset),
    stretches.size == Int(carrier_count) * stretch_count,
    stretches.all(stretch => stretch.first_run < lane_count and stretch.edges < edges.size)

internal fn FlightTables.new(rules: Patterns, kinds: Kinds, edit budget: Budget) -> FlightTables
    fails Unsuited {
  proved require kinds.suit(rules)
  claim if succeeds { result.find_kinds(rules, kinds) }
  claim if succeeds {
    result.carrier_count == rules.carriers.count and result.kind_limit >= kinds.count()
  }

  claim if succeeds { budget.bytes == old budget.bytes - result.size() }

  budget.spend_bytes(leaf_bytes + stretch_bytes * stretch_count * rules.carriers.count)
  route_offsets = kinds.route_offsets(edit budget)
  largest_offset = route_offsets.max() else 0
  kind_limit = u32.of(kinds.count() + largest_offset + 64) else fail :past(:table_length)
  var leaves = Box.of(Leaves {})
  leaves.carriers[..].copy_from(rules.carriers.of)
  for code, class in rules.terminals.of { leaves.terminals[code] = u32(class) * kinds.lane_count }

  var stretches = List<Stretch>(), words = Map<u64, Bool>(), lanes_before = 0
  stretches.reserve_exact(stretch_count * rules.carriers.count)
  for carrier, lanes in kinds.lanes {
    invariant stretches.size == carrier * stretch_count
      and lanes_before == kinds.number(0, carrier, 0)
    invariant kinds.count_runs(stretches, words.keys())

    var run: Size = 0
    for stretch in 0..stretch_count {
      first_run = u32(lanes_before + run)
      word = edges_of(lanes.starts, stretch, edit run)
      stretches.push(Stretch { first_run, edges: u32(words.position_or_insert(word, true)) })
    }

    lanes_before += lanes.count()
  }

  budget.spend_bytes(8 * words.size)

  // allow(slow-guard): it's one pass over the finished tables.
  tables = FlightTables {
    leaves,
    stretches,
    edges: words.keys(),
    route_offsets,
    largest_offset,
    last_zone: kinds.last_zone,
    lane_count: kinds.lane_count,
    carrier_count: u16(rules.carriers.count),
    kind_limit,
  }

  prove every flight: Flight {
    tables.find(flight) == (rules.carrier_of(flight), kinds.of(rules, flight))
  } by {
    finds_kind(tables, rules, kinds, flight)
  }

  tables
}

fn Kinds.route_offsets(self, edit budget: Budget) -> List<u32> fails Unsuited {
  claim if succeeds {
    @are_offsets(result) and budget.bytes == old budget.bytes - 4 * result.size
  }

  if @lanes.all(lanes => lanes.routes.examples.size == 1) { return [] }

  budget.spend_bytes(4 * route_count(@last_zone) * @lanes.size)
  var offsets = List<u32>()
  offsets.reserve_exact(route_count(@last_zone) * @lanes.size)
  for carrier, lanes in @lanes {
    invariant offsets.size == carrier * route_count(@last_zone)
    invariant every at, offset in offsets { offset == @offset_at(at) }

    for key, class in lanes.routes.of {
      invariant offsets.size == carrier * route_count(@last_zone) + key
      invariant every at, offset in offsets { offset == @offset_at(at) }

      offsets.push(u32(Int(class) * lanes.starts.size))
    }
  }

  offsets
}

// Returns a stretch's word of edges, and moves `run` on to the one that leads into the next.
inline fn edges_of(starts: [Int], stretch: Size, edit run: Size) -> u64 {
  proved require are_starts(starts, max_flight_number) and leads_into(starts, run, stretch)
  claim leads_into(starts, run, stretch + 1)
  claim every at in 0..64 {
    old run + bits_through(result, at) == max(0, run_of(starts, 64 * stretch + at - 1))
  }

  var word = u64(0)

  // A number's key is one less than the number.
  while starts.get(run + 1) is some(key) and (key + 1) / 64 == stretch {
    invariant every at in 0..64 {
      old run + bits_through(word, at) == min(run, max(0, run_of(starts, 64 * stretch + at - 1)))
    }

    spec bit = (key + 1) % 64
    proof adds_a_bit(word, if run == old run { -1 } else { (starts[run] + 1) % 64 }, bit)
    word |= u64(1) << (63 - (key + 1) % 64)
    run += 1
  }

  word
}

// Returns the class of the flight's carrier, and the flight's kind.
pub inline fn FlightTables.find(self, flight: Flight) -> (Int, Int) {
  claim never panics

  carrier = Int(@leaves.carriers[flight.carrier.number])
  stretch = @stretches[carrier * stretch_count + (flight.number >> 6)]
  edges_so_far = @edges[stretch.edges] >> (~flight.number & 63)
  first_kind = @leaves.terminals[flight.terminal?.number else codes.terminal_count]
  offset = @route_offset(carrier, flight)
  (carrier, Int(first_kind) + offset + stretch.first_run + edges_so_far.count_ones())
}

pub inline fn FlightTables.go_by_routes(self) -> Bool { not @route_offsets.is_empty() }

inline fn FlightTables.route_offset(self, carrier: Int, flight: Flight) -> u32 {
  if not @go_by_routes() { return 0 }
  route = Route { status: status_key(flight.status), zone: flight.zone }
  @route_offsets[carrier * route_count(@last_zone) + route_key(route, @last_zone)]
}

pub fn FlightTables.size(self) -> Int {
  leaf_bytes + stretch_bytes * @stretches.size + 8 * @edges.size + 4 * @route_offsets.size
}
