// Why one sample can stand in for a whole class or kind of flights.

part of flights

// None of the rules at these positions tells the two samples apart on this side.
pub spec fn are_alike(
  a: Sample,
  b: Sample,
  rules: [Pattern],
  positions: [Int],
  side: Side,
) -> Bool {
  every at in positions {
    if 0 <= at < rules.size {
      rules[at].on(side).includes(a) == rules[at].on(side).includes(b)
    }
  }
}

pub spec fn Classes.stand_in_for(
  self,
  samples: [Sample],
  rules: [Pattern],
  positions: [Int],
  side: Side,
) -> Bool {
  @of.size == samples.size and every at, class in @of {
    class < @examples.size and are_alike(samples[at], @examples[class], rules, positions, side)
  }
}

spec fn appear_in_order(classes: [u16]) -> Bool {
  every at, class in classes {
    class == 0 or any earlier in 0..at { classes[earlier] == class - 1 }
  }
}

spec fn has_all(list: [Int], items: [Int]) -> Bool {
  every item in items { list.has(item) }
}

spec fn are_edges(edges: [List<Int>]) -> Bool {
  edges.size > 0 and edges[0].has(0) and every own in edges {
    every edge in own { 0 <= edge < max_flight_number }
  }
}

spec fn has_edges(edges: [List<Int>], flights: FlightPattern) -> Bool {
  Span { start, end } = flights.numbers
  flights.carrier < edges.size
    and (start == 0 or edges[flights.carrier].has(start))
    and (end == max_flight_number or edges[flights.carrier].has(end))
}

// Each carrier's runs are cut by every range that can apply to it.
pub spec fn Kinds.suit(self, rules: Patterns) -> Bool {
  @run_starts.size == rules.carriers.count
    and @terminal_count == rules.terminals.count
    and every carrier, starts in @run_starts {
      every rule in rules.list {
        every flights in rule.sides {
          if flights.carrier == 0 or flights.carrier == carrier {
            is_cut_at(starts, flights.numbers, max_flight_number)
          }
        }
      }
    }
}

spec fn sample_at(starts: [Int], at: Int) -> Sample {
  opaque

  require are_starts(starts, max_flight_number), 0 <= at

  Sample { number: starts[at % starts.size], terminal: u16(min(at / starts.size, 0xffff)) }
}

proof fn sample_is_at(starts: [Int], terminal: Int, run: Int) {
  require are_starts(starts, max_flight_number), 0 <= terminal, 0 <= run < starts.size

  spec sample = sample_at(starts, terminal * starts.size + run)
  claim sample.number == starts[run] and sample.terminal == min(terminal, 0xffff)
}

pub spec fn Kinds.samples_of(self, carrier: Int) -> [Sample] {
  if not 0 <= carrier < @run_starts.size { return [] }
  starts = @run_starts[carrier]
  range_list(0, @terminal_count * starts.size).map(at => sample_at(starts, at))
}

spec fn Kinds.number(self, terminal: Int, carrier: Int, run: Int) -> Int {
  require 0 <= carrier <= @run_starts.size

  terminal * @run_count + @run_starts[..carrier].sum(starts => starts.size) + run
}

// The list has the first so many runs of this terminal and carrier, each at its number.
spec fn Kinds.lists_runs(self, kinds: [Kind], terminal: Int, carrier: Int, run_count: Int) -> Bool {
  require 0 <= carrier < @run_starts.size, run_count <= @run_starts[carrier].size

  (starts, open) = (@run_starts[carrier], @run_starts[0])
  first = @number(terminal, carrier, 0)
  0 <= first and first + run_count <= kinds.size and every at in first..first + run_count {
    kinds[at].carrier == carrier
      and kinds[at].sample == terminal * starts.size + at - first
      and kinds[at].open_sample == terminal * open.size + run_of(open, starts[at - first])
  }
}

spec fn Kinds.lists_carriers(self, kinds: [Kind], terminal: Int, carrier_count: Int) -> Bool {
  require carrier_count <= @run_starts.size

  every carrier in 0..carrier_count {
    @lists_runs(kinds, terminal, carrier, @run_starts[carrier].size)
  }
}

pub spec fn Kinds.are_listed(self, kinds: [Kind]) -> Bool {
  opaque

  every terminal in 0..@terminal_count { @lists_carriers(kinds, terminal, @run_starts.size) }
}

// Returns the number of the flight's kind.
pub spec fn Kinds.of(self, rules: Patterns, flight: Flight) -> Int {
  carrier = rules.carrier_of(flight)
  if carrier >= @run_starts.size { return 0 }
  @number(
    rules.sample_of(flight).terminal,
    carrier,
    run_of(@run_starts[carrier], flight.number - 1),
  )
}

// The two samples are alike to every rule that leaves this side's carrier open, or names this one.
pub spec fn are_alike_for(a: Sample, b: Sample, rules: [Pattern], carrier: Int) -> Bool {
  every rule in rules {
    every flights in rule.sides {
      if flights.carrier == 0 or flights.carrier == carrier {
        flights.includes(a) == flights.includes(b)
      }
    }
  }
}

pub spec fn Kind.stands_for(self, flight: Flight, kinds: Kinds, rules: Patterns) -> Bool {
  (own, open) = (kinds.samples_of(@carrier), kinds.samples_of(0))
  @carrier == rules.carrier_of(flight)
    and @sample < own.size
    and @open_sample < open.size
    and are_alike_for(rules.sample_of(flight), own[@sample], rules.list, @carrier)
    and are_alike_for(rules.sample_of(flight), open[@open_sample], rules.list, 0)
}

pub proof fn kind_stands_for_flight(kinds: Kinds, rules: Patterns, listed: [Kind], flight: Flight) {
  require kinds.suit(rules), kinds.are_listed(listed)

  spec number = kinds.of(rules, flight)
  claim 0 <= number < listed.size and listed[number].stands_for(flight, kinds, rules)

  carrier = rules.carrier_of(flight)
  Sample { number: key, terminal } = rules.sample_of(flight)
  (starts, open) = (kinds.run_starts[carrier], kinds.run_starts[0])
  run = run_of(starts, key)
  prove 0 <= run and terminal < kinds.terminal_count
  open_run = run_of(open, starts[run])
  prove 0 <= open_run
  prove kinds.lists_runs(listed, terminal, carrier, starts.size)
  sample_is_at(starts, terminal, run)
  sample_is_at(open, terminal, open_run)
  prove terminal * starts.size + run < kinds.terminal_count * starts.size
  prove terminal * open.size + open_run < kinds.terminal_count * open.size
  prove are_alike_for(
    rules.sample_of(flight),
    sample_at(starts, terminal * starts.size + run),
    rules.list,
    carrier,
  )
  prove are_alike_for(
    rules.sample_of(flight),
    sample_at(open, terminal * open.size + open_run),
    rules.list,
    0,
  )
}

// How many bits are set, from the highest down to the one that's `at` places below it.
spec fn bits_through(word: u64, at: Int) -> Int {
  opaque

  require 0 <= at < 64
  claim if word == 0 { result == 0 }

  (word >> (63 - at)).count_ones()
}

// No bit is set that's more than `at` places below the highest.
spec fn ends_at(word: u64, at: Int) -> Bool {
  opaque

  require 0 <= at < 64

  word <<% 1 <<% at == 0
}

proof fn counts_a_bit(word: u64, bit: Int, at: Int) {
  require 0 <= bit < 64, 0 <= at < 64, word <<% bit == 0
  claim bits_through(word | (u64(1) << (63 - bit)), at) == bits_through(word, at) + Int(bit <= at)

  new = word | (u64(1) << (63 - bit))
  if bit <= at {
    prove new >> (63 - at) == (word >> (63 - at)) | (u64(1) << (at - bit)) by bits
    prove (word >> (63 - at)) & (u64(1) << (at - bit)) == 0 by bits
  } else {
    prove new >> (63 - at) == word >> (63 - at) by bits
  }
}

proof fn adds_a_bit(word: u64, last: Int, bit: Int) {
  require -1 <= last < bit < 64, if last < 0 { word == 0 } else { ends_at(word, last) }

  spec new = word | (u64(1) << (63 - bit))
  claim ends_at(new, bit)
  claim every at in 0..64 {
    bits_through(new, at) == bits_through(word, at) + Int(bit <= at)
  }

  prove word <<% bit == 0
  prove every at in 0..64 {
    bits_through(word | (u64(1) << (63 - bit)), at) == bits_through(word, at) + Int(bit <= at)
  } by {
    counts_a_bit(word, bit, at)
  }
}

// The run is the last one that starts before this stretch, or else the first of all.
spec fn leads_into(starts: [Int], run: Int, stretch: Int) -> Bool {
  run == max(0, run_of(starts, 64 * stretch - 2))
}

spec fn Kinds.counts_runs(self, first_run: Int, word: u64, at: Int) -> Bool {
  opaque

  (carrier, stretch) = (at / stretch_count, at % stretch_count)
  0 <= at and carrier < @run_starts.size and every bit in 0..64 {
    first_run + bits_through(word, bit)
      == @number(0, carrier, max(0, run_of(@run_starts[carrier], 64 * stretch + bit - 1)))
  }
}

// Each stretch gives the right run for each of its numbers.
spec fn Kinds.count_runs(self, stretches: [Stretch], words: [u64]) -> Bool {
  every at, stretch in stretches {
    stretch.edges < words.size and @counts_runs(stretch.first_run, words[stretch.edges], at)
  }
}

pub spec fn FlightTables.find_kinds(self, rules: Patterns, kinds: Kinds) -> Bool {
  opaque

  every flight: Flight {
    @find(flight) == (rules.carrier_of(flight), kinds.of(rules, flight))
  }
}

proof fn finds_kind(tables: FlightTables, rules: Patterns, kinds: Kinds, flight: Flight) {
  require kinds.suit(rules), kinds.count_runs(tables.stretches, tables.edges)
  require tables.leaves.carriers == rules.carriers.of
  require every code, class in rules.terminals.of {
    tables.leaves.terminals[code] == class * kinds.run_count
  }

  claim tables.find(flight) == (rules.carrier_of(flight), kinds.of(rules, flight))

  carrier = rules.carrier_of(flight)
  prove flight.number >> 6 == flight.number / 64 and ~flight.number & 63 == 63 - flight.number % 64
  at = carrier * stretch_count + flight.number / 64
  stretch = tables.stretches[at]
  word = tables.edges[stretch.edges]
  prove stretch.first_run + bits_through(word, flight.number % 64)
    == kinds.number(0, carrier, run_of(kinds.run_starts[carrier], flight.number - 1))
}
