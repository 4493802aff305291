// Why one sample can stand in for a whole class or kind of flights.

part of flights

// None of the rules at these positions tells the two samples apart on this side.
pub spec fn are_alike(
  a: Sample,
  b: Sample,
  rules: [Pattern],
  positions: [Int],
  side: Side,
) -> Bool {
  every at in positions {
    if 0 <= at < rules.size {
      rules[at].on(side).includes(a) == rules[at].on(side).includes(b)
    }
  }
}

pub spec fn Classes.stand_in_for(
  self,
  samples: [Sample],
  rules: [Pattern],
  positions: [Int],
  side: Side,
) -> Bool {
  @of.size == samples.size and every at, class in @of {
    class < @examples.size and are_alike(samples[at], @examples[class], rules, positions, side)
  }
}

spec fn appear_in_order(classes: [u16]) -> Bool {
  every at, class in classes {
    class == 0 or any earlier in 0..at { classes[earlier] == class - 1 }
  }
}

spec fn has_all(list: [Int], items: [Int]) -> Bool {
  every item in items { list.has(item) }
}

spec fn are_edges(edges: [List<Int>]) -> Bool {
  edges.size > 0 and edges[0].has(0) and every own in edges {
    every edge in own { 0 <= edge < max_flight_number }
  }
}

spec fn has_edges(edges: [List<Int>], flights: FlightPattern) -> Bool {
  Span { start, end } = flights.numbers
  flights.carrier < edges.size
    and (start == 0 or edges[flights.carrier].has(start))
    and (end == max_flight_number or edges[flights.carrier].has(end))
}

// Each carrier's runs are cut by every range that can apply to it.
pub spec fn Kinds.suit(self, rules: Patterns) -> Bool {
  @run_starts.size == rules.carriers.count
    and @terminal_count == rules.terminals.count
    and every carrier, starts in @run_starts {
      every rule in rules.list {
        every flights in rule.sides {
          if flights.carrier == 0 or flights.carrier == carrier {
            is_cut_at(starts, flights.numbers, max_flight_number)
          }
        }
      }
    }
}

spec fn sample_at(starts: [Int], at: Int) -> Sample {
  opaque

  require are_starts(starts, max_flight_number), 0 <= at

  Sample { number: starts[at % starts.size], terminal: u16(min(at / starts.size, 0xffff)) }
}

proof fn sample_is_at(starts: [Int], terminal: Int, run: Int) {
  require are_starts(starts, max_flight_number), 0 <= terminal, 0 <= run < starts.size

  spec sample = sample_at(starts, terminal * starts.size + run)
  claim sample.number == starts[run] and sample.terminal == min(terminal, 0xffff)
}

pub spec fn Kinds.samples_of(self, carrier: Int) -> [Sample] {
  if not 0 <= carrier < @run_starts.size { return [] }
  starts = @run_starts[carrier]
  range_list(0, @terminal_count * starts.size).map(at => sample_at(starts, at))
}

spec fn Kinds.number(self, terminal: Int, carrier: Int, run: Int) -> Int {
  require 0 <= carrier <= @run_starts.size

  terminal * @run_count + @run_starts[..carrier].sum(starts => starts.size) + run
}

// The list has the first so many runs of this terminal and carrier, each at its number.
spec fn Kinds.lists_runs(self, kinds: [Kind], terminal: Int, carrier: Int, run_count: Int) -> Bool {
  require 0 <= carrier < @run_starts.size, run_count <= @run_starts[carrier].size

  (starts, open) = (@run_starts[carrier], @run_starts[0])
  first = @number(terminal, carrier, 0)
  0 <= first and first + run_count <= kinds.size and every at in first..first + run_count {
    kinds[at].carrier == carrier
      and kinds[at].sample == terminal * starts.size + at - first
      and kinds[at].open_sample == terminal * open.size + run_of(open, starts[at - first])
  }
}

spec fn Kinds.lists_carriers(self, kinds: [Kind], terminal: Int, carrier_count: Int) -> Bool {
  require carrier_count <= @run_starts.size

  every carrier in 0..carrier_count {
    @lists_runs(kinds, terminal, carrier, @run_starts[carrier].size)
  }
}

pub spec fn Kinds.are_listed(self, kinds: [Kind]) -> Bool {
  opaque

  every terminal in 0..@terminal_count { @lists_carriers(kinds, terminal, @run_starts.size) }
}

// Returns the number of the flight's kind.
pub spec fn Kinds.of(self, rules: Patterns, flight: Flight) -> Int {
  carrier = rules.carrier_of(flight)
  if carrier >= @run_starts.size { return 0 }
  @number(
    rules.sample_of(flight).terminal,
    carrier,
    run_of(@run_starts[carrier], flight.number - 1),
  )
}

// The two samples are alike to every rule that leaves this side's carrier open, or names this one.
pub spec fn are_alike_for(a: Sample, b: Sample, rules: [Pattern], carrier: Int) -> Bool {
  every rule in rules {
    every flights in rule.sides {
      if flights.carrier == 0 or flights.carrier == carrier {
        flights.includes(a) == flights.includes(b)
      }
    }
  }
}

pub spec fn Kind.stands_for(self, flight: Flight, kinds: Kinds, rules: Patterns) -> Bool {
  (own, open) = (kinds.samples_of(@carrier), kinds.samples_of(0))
  @carrier == rules.carrier_of(flight)
    and @sample < own.size
    and @open_sample < open.size
    and are_alike_for(rules.sample_of(flight), own[@sample], rules.list, @carrier)
    and are_alike_for(rules.sample_of(flight), open[@open_sample], rules.list, 0)
}

pub proof fn kind_stands_for_flight(kinds: Kinds, rules: Patterns, listed: [Kind], flight: Flight) {
  require kinds.suit(rules), kinds.are_listed(listed)

  spec number = kinds.of(rules, flight)
  claim 0 <= number < listed.size and listed[number].stands_for(flight, kinds, rules)

  carrier = rules.carrier_of(flight)
  Sample { number: key, terminal } = rules.sample_of(flight)
  (starts, open) = (kinds.run_starts[carrier], kinds.run_starts[0])
  run = run_of(starts, key)
  prove 0 <= run and terminal < kinds.terminal_count
  open_run = run_of(open, starts[run])
  prove 0 <= open_run
  prove kinds.lists_runs(listed, terminal, carrier, starts.size)
  sample_is_at(starts, terminal, run)
  sample_is_at(open, terminal, open_run)
  prove terminal * starts.size + run < kinds.terminal_count * starts.size
  prove terminal * open.size + open_run < kinds.terminal_count * open.size
  prove are_alike_for(
    rules.sample_of(flight),
    sample_at(starts, terminal * starts.size + run),
    rules.list,
    carrier,
  )
  prove are_alike_for(
    rules.sample_of(flight),
    sample_at(open, terminal * open.size + open_run),
    rules.list,
    0,
  )
}
