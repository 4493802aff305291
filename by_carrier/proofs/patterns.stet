// Why patterns and buckets can be used in place of the rules.

part of patterns

// No two codes have the same class, unless it's 0.
spec fn are_distinct(classes: [u16]) -> Bool {
  every i in 0..classes.size {
    every j in 0..classes.size { i == j or classes[i] == 0 or classes[i] != classes[j] }
  }
}

// The class is what a pattern has where its rule has this code.
pub spec fn CodeClasses.names(self, named: u16?, class: u16) -> Bool {
  code = named else return class == 0
  code < @of.size and class != 0 and @of[code] == class
}

pub spec fn Pattern.is_in_range(self, carrier_count: Int) -> Bool {
  @sides[0].is_in_range(carrier_count)
    and @sides[1].is_in_range(carrier_count)
    and 0 <= @days.start < day_count
    and 0 < @days.end <= day_count
}

pub spec fn FlightPattern.is_in_range(self, carrier_count: Int) -> Bool {
  @carrier < carrier_count
    and 0 <= @numbers.start < max_flight_number
    and 0 < @numbers.end <= max_flight_number
}

pub spec fn FlightPattern.stands_for(
  self,
  flights: Flights,
  carriers: CodeClasses,
  terminals: CodeClasses,
) -> Bool {
  carriers.names(flights.carrier?.number, @carrier)
    and terminals.names(flights.terminal?.number, @terminal)
    and @numbers.start == flights.numbers.0 - 1
    and @numbers.end == flights.numbers.1
    and @routes == routes_of(flights)
}

pub spec fn Pattern.stands_for(
  self,
  rule: Rule,
  carriers: CodeClasses,
  terminals: CodeClasses,
) -> Bool {
  @sides[0].stands_for(rule.arrival, carriers, terminals)
    and @sides[1].stands_for(rule.departure, carriers, terminals)
    and @days == Field.date.span(rule)
}

pub spec fn stand_for(
  list: [Pattern],
  rules: [Rule],
  carriers: CodeClasses,
  terminals: CodeClasses,
) -> Bool {
  opaque

  list.size <= rules.size
    and every at, pattern in list { pattern.stands_for(rules[at], carriers, terminals) }
}

pub spec fn Patterns.carrier_of(self, flight: Flight) -> u16 { @carriers.of[flight.carrier.number] }

pub spec fn Patterns.sample_of(self, flight: Flight) -> Sample {
  Sample {
    number: flight.number - 1,
    terminal: @terminals.of[flight.terminal?.number else codes.terminal_count],
    route: Route { status: status_key(flight.status), zone: flight.zone },
  }
}

// The rule applies, if its carriers do, to a sample on this side and another on the other side.
pub spec fn Pattern.applies(self, side: Side, sample: Sample, other: Sample, day: Int) -> Bool {
  @on(side).includes(sample)
    and @on(side.other()).includes(other)
    and @days.start <= day < @days.end
}

pub spec fn Patterns.is_match(self, position: Int, connection: Connection) -> Bool {
  require 0 <= position < @list.size

  rule = @list[position]
  (from, to) = rule.carriers()
  (from == 0 or from == @carrier_of(connection.arrival))
    and (to == 0 or to == @carrier_of(connection.departure))
    and rule.applies(
      :arrival,
      @sample_of(connection.arrival),
      @sample_of(connection.departure),
      key_of_date(connection.date),
    )
}

pub proof fn matches_as_rule(rules: Patterns, position: Int, connection: Connection) {
  require 0 <= position < rules.list.size
  claim rules.is_match(position, connection) == matches(rules.source[position], connection)
}

// The positions are those of the rules with these carriers, up to the first catch-all.
pub spec fn is_bucket(positions: [Int], list: [Pattern], carriers: (u16, u16)) -> Bool {
  is_ascending(positions)
    and (every at in positions { 0 <= at < list.size and list[at].carriers() == carriers })
    and every at, rule in list {
      rule.carriers() != carriers
        or positions.has(at)
        or (positions.last() is some(last) and last < at and list[last].is_catch_all())
    }
}

pub spec fn are_buckets(buckets: Map<(u16, u16), List<Int>>, list: [Pattern]) -> Bool {
  opaque

  (every rule in list { buckets.has(rule.carriers()) })
    and every carriers, positions in buckets { is_bucket(positions, list, carriers) }
}

// Returns a rule of the same bucket that's no later than this one, and matches whatever it does.
pub spec fn Patterns.in_bucket(self, position: Int, connection: Connection) -> Int {
  opaque

  require 0 <= position < @list.size

  spec carriers = @list[position].carriers()
  claim 0 <= result <= position and @list[result].carriers() == carriers
  claim @bucket(carriers.0, carriers.1).has(result)
  claim if @is_match(position, connection) { @is_match(result, connection) }

  (from, to) = @list[position].carriers()
  bucket = @bucket(from, to)
  if bucket.has(position) { position } else { bucket[bucket.size - 1] }
}
