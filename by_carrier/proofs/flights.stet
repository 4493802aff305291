// Why one sample can stand in for a whole class or kind of flights.

part of flights

// None of the rules at these positions tells the two samples apart on this side.
pub spec fn are_alike(
  a: Sample,
  b: Sample,
  rules: [Pattern],
  positions: [Int],
  side: Side,
) -> Bool {
  every at in positions {
    if 0 <= at < rules.size {
      rules[at].on(side).includes(a) == rules[at].on(side).includes(b)
    }
  }
}

pub spec fn Classes.stand_in_for(
  self,
  samples: [Sample],
  rules: [Pattern],
  positions: [Int],
  side: Side,
) -> Bool {
  @of.size == samples.size and every at, class in @of {
    class < @examples.size and are_alike(samples[at], @examples[class], rules, positions, side)
  }
}

spec fn agree_on(a: Sample, b: Sample, patterns: [FlightPattern]) -> Bool {
  every flights in patterns { flights.includes(a) == flights.includes(b) }
}

spec fn Classes.are_for(self, samples: [Sample], patterns: [FlightPattern]) -> Bool {
  @of.size == samples.size and every at, class in @of {
    class < @examples.size and agree_on(samples[at], @examples[class], patterns)
  }
}

spec fn appear_in_order(classes: [u16]) -> Bool {
  every at, class in classes {
    class == 0 or any earlier in 0..at { classes[earlier] == class - 1 }
  }
}

spec fn has_all(list: [Int], items: [Int]) -> Bool {
  every item in items { list.has(item) }
}

spec fn are_edges(edges: [List<Int>]) -> Bool {
  edges.size > 0 and edges[0].has(0) and every own in edges {
    every edge in own { 0 <= edge < max_flight_number }
  }
}

spec fn has_edges(edges: [List<Int>], flights: FlightPattern) -> Bool {
  Span { start, end } = flights.numbers
  flights.carrier < edges.size
    and (start == 0 or edges[flights.carrier].has(start))
    and (end == max_flight_number or edges[flights.carrier].has(end))
}

// The routes' classes are those of the pattern too.
spec fn Lanes.sort_routes(self, routes: Routes?, last_zone: Zone) -> Bool {
  opaque

  every route: Route {
    @routes.of.get(route_key(route, last_zone)) is some(class)
      and class < @routes.examples.size
      and not (routes is some(own) and own.has(route) != own.has(@routes.examples[class].route))
  }
}

// Each carrier's lanes are cut by every range and every route that can apply to it.
pub spec fn Kinds.suit(self, rules: Patterns) -> Bool {
  @lanes.size == rules.carriers.count
    and @terminal_count == rules.terminals.count
    and every carrier, lanes in @lanes {
      every rule in rules.list {
        every flights in rule.sides {
          if flights.carrier == 0 or flights.carrier == carrier {
            is_cut_at(lanes.starts, flights.numbers, max_flight_number)
              and lanes.sort_routes(flights.routes, @last_zone)
          }
        }
      }
    }
}

spec fn sample_at(lanes: Lanes, at: Int) -> Sample {
  opaque

  require 0 <= at, lanes.count() > 0

  lanes.sample(at % lanes.count(), u16(min(at / lanes.count(), 0xffff)))
}

pub spec fn Kinds.samples_of(self, carrier: Int) -> [Sample] {
  if not 0 <= carrier < @lanes.size { return [] }
  lanes = @lanes[carrier]
  range_list(0, @terminal_count * lanes.count()).map(at => sample_at(lanes, at))
}

spec fn Lanes.lane_of(self, sample: Sample, last_zone: Zone) -> Int {
  class = @routes.of.get(route_key(sample.route, last_zone)) else 0
  class * @starts.size + run_of(@starts, sample.number)
}

spec fn Kinds.number(self, terminal: Int, carrier: Int, lane: Int) -> Int {
  require 0 <= carrier <= @lanes.size

  terminal * @lane_count + @lanes[..carrier].sum(lanes => lanes.count()) + lane
}

// The list has the first so many lanes of this terminal and carrier, each at its number.
spec fn Kinds.lists_lanes(self, kinds: [Kind], terminal: Int, carrier: Int, count: Int) -> Bool {
  require 0 <= carrier < @lanes.size, count <= @lanes[carrier].count()

  (own, open) = (@lanes[carrier], @lanes[0])
  first = @number(terminal, carrier, 0)
  0 <= first and first + count <= kinds.size and every at in first..first + count {
    kinds[at].carrier == carrier
      and kinds[at].sample == terminal * own.count() + at - first
      and kinds[at].open_sample
        == terminal * open.count() + open.lane_of(own.sample(at - first, 0), @last_zone)
  }
}

spec fn Kinds.lists_carriers(self, kinds: [Kind], terminal: Int, carrier_count: Int) -> Bool {
  require carrier_count <= @lanes.size

  every carrier in 0..carrier_count {
    @lists_lanes(kinds, terminal, carrier, @lanes[carrier].count())
  }
}

pub spec fn Kinds.are_listed(self, kinds: [Kind]) -> Bool {
  opaque

  every terminal in 0..@terminal_count { @lists_carriers(kinds, terminal, @lanes.size) }
}

// Returns the number of the flight's kind.
pub spec fn Kinds.of(self, rules: Patterns, flight: Flight) -> Int {
  carrier = rules.carrier_of(flight)
  if carrier >= @lanes.size { return 0 }
  sample = rules.sample_of(flight)
  @number(sample.terminal, carrier, @lanes[carrier].lane_of(sample, @last_zone))
}

// The two samples are alike to every rule that leaves this side's carrier open, or names this one.
pub spec fn are_alike_for(a: Sample, b: Sample, rules: [Pattern], carrier: Int) -> Bool {
  every rule in rules {
    every flights in rule.sides {
      if flights.carrier == 0 or flights.carrier == carrier {
        flights.includes(a) == flights.includes(b)
      }
    }
  }
}

pub spec fn Kind.stands_for(self, flight: Flight, kinds: Kinds, rules: Patterns) -> Bool {
  (own, open) = (kinds.samples_of(@carrier), kinds.samples_of(0))
  @carrier == rules.carrier_of(flight)
    and @sample < own.size
    and @open_sample < open.size
    and are_alike_for(rules.sample_of(flight), own[@sample], rules.list, @carrier)
    and are_alike_for(rules.sample_of(flight), open[@open_sample], rules.list, 0)
}

pub proof fn kind_stands_for_flight(kinds: Kinds, rules: Patterns, listed: [Kind], flight: Flight) {
  require kinds.suit(rules), kinds.are_listed(listed)

  spec number = kinds.of(rules, flight)
  claim 0 <= number < listed.size and listed[number].stands_for(flight, kinds, rules)
}

// How many bits are set, from the highest down to the one that's `at` places below it.
spec fn bits_through(word: u64, at: Int) -> Int {
  opaque

  require 0 <= at < 64
  claim if word == 0 { result == 0 }

  (word >> (63 - at)).count_ones()
}

// No bit is set that's more than `at` places below the highest.
spec fn ends_at(word: u64, at: Int) -> Bool {
  opaque

  require 0 <= at < 64

  word <<% 1 <<% at == 0
}

proof fn counts_a_bit(word: u64, bit: Int, at: Int) {
  require 0 <= bit < 64, 0 <= at < 64, word <<% bit == 0
  claim bits_through(word | (u64(1) << (63 - bit)), at) == bits_through(word, at) + Int(bit <= at)

  new = word | (u64(1) << (63 - bit))
  if bit <= at {
    prove new >> (63 - at) == (word >> (63 - at)) | (u64(1) << (at - bit)) by bits
    prove (word >> (63 - at)) & (u64(1) << (at - bit)) == 0 by bits
  } else {
    prove new >> (63 - at) == word >> (63 - at) by bits
  }
}

proof fn adds_a_bit(word: u64, last: Int, bit: Int) {
  require -1 <= last < bit < 64, if last < 0 { word == 0 } else { ends_at(word, last) }

  spec new = word | (u64(1) << (63 - bit))
  claim ends_at(new, bit)
  claim every at in 0..64 {
    bits_through(new, at) == bits_through(word, at) + Int(bit <= at)
  }

  prove word <<% bit == 0
  prove every at in 0..64 {
    bits_through(word | (u64(1) << (63 - bit)), at) == bits_through(word, at) + Int(bit <= at)
  } by {
    counts_a_bit(word, bit, at)
  }
}

// The run is the last one that starts before this stretch, or else the first of all.
spec fn leads_into(starts: [Int], run: Int, stretch: Int) -> Bool {
  run == max(0, run_of(starts, 64 * stretch - 2))
}

spec fn Kinds.counts_runs(self, first_run: Int, word: u64, at: Int) -> Bool {
  opaque

  (carrier, stretch) = (at / stretch_count, at % stretch_count)
  0 <= at and carrier < @lanes.size and every bit in 0..64 {
    first_run + bits_through(word, bit)
      == @number(0, carrier, max(0, run_of(@lanes[carrier].starts, 64 * stretch + bit - 1)))
  }
}

// Each stretch gives the right run for each of its numbers.
spec fn Kinds.count_runs(self, stretches: [Stretch], words: [u64]) -> Bool {
  every at, stretch in stretches {
    stretch.edges < words.size and @counts_runs(stretch.first_run, words[stretch.edges], at)
  }
}

pub spec fn FlightTables.find_kinds(self, rules: Patterns, kinds: Kinds) -> Bool {
  opaque

  every flight: Flight {
    @find(flight) == (rules.carrier_of(flight), kinds.of(rules, flight))
  }
}

proof fn finds_kind(tables: FlightTables, rules: Patterns, kinds: Kinds, flight: Flight) {
  require kinds.suit(rules), kinds.count_runs(tables.stretches, tables.edges)
  require tables.leaves.carriers == rules.carriers.of
  require every code, class in rules.terminals.of {
    tables.leaves.terminals[code] == class * kinds.lane_count
  }

  claim tables.find(flight) == (rules.carrier_of(flight), kinds.of(rules, flight))

  carrier = rules.carrier_of(flight)
  prove flight.number >> 6 == flight.number / 64 and ~flight.number & 63 == 63 - flight.number % 64
  at = carrier * stretch_count + flight.number / 64
  stretch = tables.stretches[at]
  word = tables.edges[stretch.edges]
  prove stretch.first_run + bits_through(word, flight.number % 64)
    == kinds.number(0, carrier, run_of(kinds.lanes[carrier].starts, flight.number - 1))
}
