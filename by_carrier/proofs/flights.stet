// Why one sample can stand in for a whole class or kind of flights.

part of flights

// None of the rules at these positions tells the two samples apart on this side.
pub spec fn are_alike(
  a: Sample,
  b: Sample,
  rules: [Pattern],
  positions: [Int],
  side: Side,
) -> Bool {
  every at in positions {
    if 0 <= at < rules.size {
      rules[at].on(side).includes(a) == rules[at].on(side).includes(b)
    }
  }
}

pub spec fn Classes.stand_in_for(
  self,
  samples: [Sample],
  rules: [Pattern],
  positions: [Int],
  side: Side,
) -> Bool {
  @of.size == samples.size and every at, class in @of {
    class < @examples.size and are_alike(samples[at], @examples[class], rules, positions, side)
  }
}

spec fn agree_on(a: Sample, b: Sample, patterns: [FlightPattern]) -> Bool {
  every flights in patterns { flights.includes(a) == flights.includes(b) }
}

spec fn Classes.are_for(self, samples: [Sample], patterns: [FlightPattern]) -> Bool {
  @of.size == samples.size and every at, class in @of {
    class < @examples.size and agree_on(samples[at], @examples[class], patterns)
  }
}

spec fn appear_in_order(classes: [u16]) -> Bool {
  every at, class in classes {
    class == 0 or any earlier in 0..at { classes[earlier] == class - 1 }
  }
}

spec fn has_all(list: [Int], items: [Int]) -> Bool {
  every item in items { list.has(item) }
}

spec fn are_edges(edges: [List<Int>]) -> Bool {
  edges.size > 0 and edges[0].has(0) and every own in edges {
    every edge in own { 0 <= edge < max_flight_number }
  }
}

spec fn has_edges(edges: [List<Int>], flights: FlightPattern) -> Bool {
  Span { start, end } = flights.numbers
  flights.carrier < edges.size
    and (start == 0 or edges[flights.carrier].has(start))
    and (end == max_flight_number or edges[flights.carrier].has(end))
}

spec fn has_routes(named: [Set<Routes>], flights: FlightPattern) -> Bool {
  flights.carrier < named.size
    and not (flights.routes is some(routes) and not named[flights.carrier].has(routes))
}

// The zones from this one on are all in the routes, or all outside them.
spec fn ends_by(routes: Routes, zone: Zone) -> Bool {
  routes.zones.0 <= zone and (routes.zones.1 < zone or routes.zones.1 == every_zone.1)
}

spec fn end_by(all: Set<Routes>, zone: Zone) -> Bool {
  every routes in all { ends_by(routes, zone) }
}

spec fn Lanes.class_of(self, route: Route, last_zone: Zone) -> Int {
  claim 0 <= result < @routes.examples.size

  @routes.of.get(route_key(route, last_zone)) else 0
}

// No class is partly in the routes.
spec fn Lanes.sort(self, routes: Routes, last_zone: Zone) -> Bool {
  opaque

  every route: Route {
    routes.has(route) == routes.has(@routes.examples[@class_of(route, last_zone)].route)
  }
}

spec fn Lanes.sort_all(self, all: Set<Routes>, last_zone: Zone) -> Bool {
  every routes in all { @sort(routes, last_zone) }
}

proof fn routes_are_sorted(
  lanes: Lanes,
  samples: [Sample],
  patterns: [FlightPattern],
  all: Set<Routes>,
  last_zone: Zone,
) {
  require samples.size == route_count(last_zone),
    every key, sample in samples { sample == route_sample(key) }
  require lanes.routes.are_for(samples, patterns), end_by(all, last_zone)
  require every routes in all { patterns.has(route_pattern(routes)) }
  claim lanes.sort_all(all, last_zone)
}

// No lane is partly in the pattern's numbers or routes.
spec fn Lanes.suit(self, flights: FlightPattern, last_zone: Zone) -> Bool {
  is_cut_at(@starts, flights.numbers, max_flight_number)
    and not (flights.routes is some(routes) and not @sort(routes, last_zone))
}

// Each carrier's lanes suit every pattern that can apply to it.
pub spec fn Kinds.suit(self, rules: Patterns) -> Bool {
  @lanes.size == rules.carriers.count
    and @terminal_count == rules.terminals.count
    and every carrier, lanes in @lanes {
      every rule in rules.list {
        every flights in rule.sides {
          if flights.carrier == 0 or flights.carrier == carrier { lanes.suit(flights, @last_zone) }
        }
      }
    }
}

spec fn Lanes.first_in(self, lane: Int) -> Sample {
  opaque

  Sample {
    number: @starts.get(lane % @starts.size) else 0,
    terminal: 0,
    route: @routes.examples.get(lane / @starts.size)?.route else Route {},
  }
}

spec fn Lanes.lane_of(self, sample: Sample, last_zone: Zone) -> Int {
  opaque

  claim 0 <= result < @count() and 0 <= run_of(@starts, sample.number)
  claim @first_in(result).number == @starts[run_of(@starts, sample.number)]
  claim @first_in(result).route == @routes.examples[@class_of(sample.route, last_zone)].route

  @class_of(sample.route, last_zone) * @starts.size + run_of(@starts, sample.number)
}

// Returns the flight that stands for the sample in its lane.
spec fn Lanes.stand_in(self, sample: Sample, last_zone: Zone) -> Sample {
  Sample { ..@first_in(@lane_of(sample, last_zone)), terminal: sample.terminal }
}

proof fn lane_will_do(kinds: Kinds, rules: Patterns, carrier: Int, sample: Sample) {
  require kinds.suit(rules), 0 <= carrier < kinds.lanes.size
  claim are_alike_for(
    sample,
    kinds.lanes[carrier].stand_in(sample, kinds.last_zone),
    rules.list,
    carrier,
  )
}

spec fn sample_at(lanes: Lanes, at: Int) -> Sample {
  opaque

  Sample {
    ..lanes.first_in(at % lanes.count()),
    terminal: u16((at / lanes.count()).clamp(0, 0xffff)),
  }
}

proof fn sample_is_at(lanes: Lanes, terminal: u16, lane: Int) {
  require 0 <= lane < lanes.count()
  claim sample_at(lanes, terminal * lanes.count() + lane)
    == Sample { ..lanes.first_in(lane), terminal }
}

pub spec fn Kinds.samples_of(self, carrier: Int) -> [Sample] {
  if not 0 <= carrier < @lanes.size { return [] }
  lanes = @lanes[carrier]
  range_list(0, @terminal_count * lanes.count()).map(at => sample_at(lanes, at))
}

spec fn Kinds.number(self, terminal: Int, carrier: Int, lane: Int) -> Int {
  require 0 <= carrier <= @lanes.size

  terminal * @lane_count + @lanes[..carrier].sum(lanes => lanes.count()) + lane
}

// The list has the first so many lanes of this terminal and carrier, each at its number.
spec fn Kinds.lists_lanes(self, kinds: [Kind], terminal: Int, carrier: Int, count: Int) -> Bool {
  require 0 <= carrier < @lanes.size, count <= @lanes[carrier].count()

  (own, open) = (@lanes[carrier], @lanes[0])
  first = @number(terminal, carrier, 0)
  0 <= first and first + count <= kinds.size and every at in first..first + count {
    kinds[at].carrier == carrier
      and kinds[at].sample == terminal * own.count() + at - first
      and kinds[at].open_sample
        == terminal * open.count() + open.lane_of(own.first_in(at - first), @last_zone)
  }
}

spec fn Kinds.lists_carriers(self, kinds: [Kind], terminal: Int, carrier_count: Int) -> Bool {
  require carrier_count <= @lanes.size

  every carrier in 0..carrier_count {
    @lists_lanes(kinds, terminal, carrier, @lanes[carrier].count())
  }
}

pub spec fn Kinds.are_listed(self, kinds: [Kind]) -> Bool {
  opaque

  every terminal in 0..@terminal_count { @lists_carriers(kinds, terminal, @lanes.size) }
}

// Returns the number of the flight's kind.
pub spec fn Kinds.of(self, rules: Patterns, flight: Flight) -> Int {
  carrier = rules.carrier_of(flight)
  if carrier >= @lanes.size { return 0 }
  sample = rules.sample_of(flight)
  @number(sample.terminal, carrier, @lanes[carrier].lane_of(sample, @last_zone))
}

// The two samples are alike to every rule that leaves this side's carrier open, or names this one.
pub spec fn are_alike_for(a: Sample, b: Sample, rules: [Pattern], carrier: Int) -> Bool {
  every rule in rules {
    every flights in rule.sides {
      if flights.carrier == 0 or flights.carrier == carrier {
        flights.includes(a) == flights.includes(b)
      }
    }
  }
}

pub spec fn Kind.stands_for(self, flight: Flight, kinds: Kinds, rules: Patterns) -> Bool {
  (own, open) = (kinds.samples_of(@carrier), kinds.samples_of(0))
  @carrier == rules.carrier_of(flight)
    and @sample < own.size
    and @open_sample < open.size
    and are_alike_for(rules.sample_of(flight), own[@sample], rules.list, @carrier)
    and are_alike_for(rules.sample_of(flight), open[@open_sample], rules.list, 0)
}

pub proof fn kind_stands_for_flight(kinds: Kinds, rules: Patterns, listed: [Kind], flight: Flight) {
  require kinds.suit(rules), kinds.are_listed(listed)

  spec number = kinds.of(rules, flight)
  claim 0 <= number < listed.size and listed[number].stands_for(flight, kinds, rules)

  (carrier, sample) = (rules.carrier_of(flight), rules.sample_of(flight))
  (own, open, terminal) = (kinds.lanes[carrier], kinds.lanes[0], sample.terminal)
  lane = own.lane_of(sample, kinds.last_zone)
  first = own.stand_in(sample, kinds.last_zone)
  open_lane = open.lane_of(own.first_in(lane), kinds.last_zone)
  prove open_lane == open.lane_of(first, kinds.last_zone)
  prove terminal < kinds.terminal_count
  prove kinds.lists_lanes(listed, terminal, carrier, own.count())
  sample_is_at(own, terminal, lane)
  sample_is_at(open, terminal, open_lane)
  prove terminal * own.count() + lane < kinds.terminal_count * own.count()
  prove terminal * open.count() + open_lane < kinds.terminal_count * open.count()
  lane_will_do(kinds, rules, carrier, sample)
  lane_will_do(kinds, rules, 0, first)
}

// How many bits are set, from the highest down to the one that's `at` places below it.
spec fn bits_through(word: u64, at: Int) -> Int {
  opaque

  require 0 <= at < 64
  claim if word == 0 { result == 0 }

  (word >> (63 - at)).count_ones()
}

// No bit is set that's more than `at` places below the highest.
spec fn ends_at(word: u64, at: Int) -> Bool {
  opaque

  require 0 <= at < 64

  word <<% 1 <<% at == 0
}

proof fn counts_a_bit(word: u64, bit: Int, at: Int) {
  require 0 <= bit < 64, 0 <= at < 64, word <<% bit == 0
  claim bits_through(word | (u64(1) << (63 - bit)), at) == bits_through(word, at) + Int(bit <= at)

  new = word | (u64(1) << (63 - bit))
  if bit <= at {
    prove new >> (63 - at) == (word >> (63 - at)) | (u64(1) << (at - bit)) by bits
    prove (word >> (63 - at)) & (u64(1) << (at - bit)) == 0 by bits
  } else {
    prove new >> (63 - at) == word >> (63 - at) by bits
  }
}

proof fn adds_a_bit(word: u64, last: Int, bit: Int) {
  require -1 <= last < bit < 64, if last < 0 { word == 0 } else { ends_at(word, last) }

  spec new = word | (u64(1) << (63 - bit))
  claim ends_at(new, bit)
  claim every at in 0..64 {
    bits_through(new, at) == bits_through(word, at) + Int(bit <= at)
  }

  prove word <<% bit == 0
  prove every at in 0..64 {
    bits_through(word | (u64(1) << (63 - bit)), at) == bits_through(word, at) + Int(bit <= at)
  } by {
    counts_a_bit(word, bit, at)
  }
}

// The run is the last one that starts before this stretch, or else the first of all.
spec fn leads_into(starts: [Int], run: Int, stretch: Int) -> Bool {
  run == max(0, run_of(starts, 64 * stretch - 2))
}

spec fn Kinds.counts_runs(self, first_run: Int, word: u64, at: Int) -> Bool {
  opaque

  (carrier, stretch) = (at / stretch_count, at % stretch_count)
  0 <= at and carrier < @lanes.size and every bit in 0..64 {
    first_run + bits_through(word, bit)
      == @number(0, carrier, max(0, run_of(@lanes[carrier].starts, 64 * stretch + bit - 1)))
  }
}

// Each stretch gives the right run for each of its numbers.
spec fn Kinds.count_runs(self, stretches: [Stretch], words: [u64]) -> Bool {
  every at, stretch in stretches {
    stretch.edges < words.size and @counts_runs(stretch.first_run, words[stretch.edges], at)
  }
}

spec fn Kinds.offset_at(self, at: Int) -> Int {
  opaque

  lanes = @lanes.get(at / route_count(@last_zone)) else return 0
  (lanes.routes.of.get(at % route_count(@last_zone)) else 0) * lanes.starts.size
}

proof fn offset_is_at(kinds: Kinds, carrier: Int, key: Int) {
  require 0 <= carrier < kinds.lanes.size, 0 <= key < route_count(kinds.last_zone)
  claim kinds.offset_at(carrier * route_count(kinds.last_zone) + key)
    == kinds.lanes[carrier].routes.of[key] * kinds.lanes[carrier].starts.size
}

spec fn Kinds.are_offsets(self, offsets: [u32]) -> Bool {
  if offsets.is_empty() {
    return every lanes in @lanes { lanes.routes.examples.size == 1 }
  }

  every at, offset in offsets { offset == @offset_at(at) }
}

pub spec fn FlightTables.find_kinds(self, rules: Patterns, kinds: Kinds) -> Bool {
  opaque

  every flight: Flight {
    @find(flight) == (rules.carrier_of(flight), kinds.of(rules, flight))
  }
}

proof fn finds_kind(tables: FlightTables, rules: Patterns, kinds: Kinds, flight: Flight) {
  require kinds.suit(rules), kinds.count_runs(tables.stretches, tables.edges)
  require tables.leaves.carriers == rules.carriers.of
  require tables.last_zone == kinds.last_zone, kinds.are_offsets(tables.route_offsets)
  require every code, class in rules.terminals.of {
    tables.leaves.terminals[code] == class * kinds.lane_count
  }

  claim tables.find(flight) == (rules.carrier_of(flight), kinds.of(rules, flight))

  carrier = rules.carrier_of(flight)
  (lanes, route) = (kinds.lanes[carrier], rules.sample_of(flight).route)
  offset_is_at(kinds, carrier, route_key(route, kinds.last_zone))
  prove tables.route_offset(carrier, flight)
    == lanes.class_of(route, kinds.last_zone) * lanes.starts.size
  prove flight.number >> 6 == flight.number / 64 and ~flight.number & 63 == 63 - flight.number % 64
  at = carrier * stretch_count + flight.number / 64
  stretch = tables.stretches[at]
  word = tables.edges[stretch.edges]
  prove stretch.first_run + bits_through(word, flight.number % 64)
    == kinds.number(0, carrier, run_of(kinds.lanes[carrier].starts, flight.number - 1))
}
