// What a caller gives the package, which is rules and connections, and what it gets back.

import time { Date, epoch_day }

import ./codes { Airport, Carrier, Country, Terminal }

pub const max_flight_number = 9999

pub type FlightNumber = Int where 1 <= it <= max_flight_number
pub type Minutes = Int where it >= 0

pub type Status = domestic | international

// Where a rule's flights come from, or go to.
pub type Place = airport(Airport) | country(Country)

// An entry in the list of airports.
pub data ListedAirport { airport: Airport, country: Country }

// A flight with no terminal only matches the rules that leave its terminal open. The same goes for
// its status, and for the place if its far airport is left out or isn't listed.
pub data Flight {
  carrier: Carrier,
  number: FlightNumber,
  terminal: Terminal? = none,
  status: Status? = none,
  far_airport: Airport? = none,  // Where an arrival comes from, or where a departure goes to.
}

// A change from one flight to another.
pub data Connection { arrival: Flight, departure: Flight, date: Date }

// The flights that one side of a rule applies to. A field that's left out is open.
pub data Flights {
  carrier: Carrier? = none,
  numbers: (FlightNumber, FlightNumber) = (1, max_flight_number),  // The first and the last.
  terminal: Terminal? = none,
  status: Status? = none,
  place: Place? = none,
}

// A connection that matches every field needs these minutes. Both dates are included.
pub data Rule {
  arrival: Flights = Flights {},
  departure: Flights = Flights {},
  first_date: Date? = none,
  last_date: Date? = none,
  minutes: Minutes,
}

// The minutes that a connection needs, and the deciding rule's position in the list, from 0.
pub data Decision { rule: Size, minutes: Minutes }

pub type Verdict = allowed(Decision) | too_short(Decision) | no_rule

pub fn has_backwards_range(rule: Rule) -> Bool {
  claim result == is_backwards(rule)

  [rule.arrival, rule.departure].any(flights => flights.numbers.0 > flights.numbers.1)
    or (rule.first_date is some(first) and rule.last_date is some(last) and first.is_after(last))
}

// Says whether the minutes between two flights are enough.
pub fn verdict(decision: Decision?, available_minutes: Int) -> Verdict {
  claim match decision {
    none => result == :no_rule
    some(needed) if available_minutes >= needed.minutes => result == :allowed(needed)
    some(needed) => result == :too_short(needed)
  }

  // Nobody is booked on a flight that leaves before they land.
  claim if result is :allowed(_) { available_minutes >= 0 }

  needed = decision else return :no_rule
  if available_minutes < needed.minutes { :too_short(needed) } else { :allowed(needed) }
}

// What a list of rules means. The package's claims are in these words.

// A rule matches if each of its fields is open or agrees with the connection.
pub spec fn matches(rule: Rule, airports: [ListedAirport], connection: Connection) -> Bool {
  takes_in(rule.arrival, airports, connection.arrival)
    and takes_in(rule.departure, airports, connection.departure)
    and not (rule.first_date is some(first) and epoch_day(connection.date) < epoch_day(first))
    and not (rule.last_date is some(last) and epoch_day(connection.date) > epoch_day(last))
}

pub spec fn takes_in(flights: Flights, airports: [ListedAirport], flight: Flight) -> Bool {
  (flights.carrier is none or flights.carrier == flight.carrier)
    and flights.numbers.0 <= flight.number <= flights.numbers.1
    and (flights.terminal is none or flights.terminal == flight.terminal)
    and (flights.status is none or flights.status == flight.status)
    and not (flights.place is some(place) and not is_within(flight.far_airport, place, airports))
}

// The place is the entry's airport, or its country.
pub spec fn is_place_of(place: Place, entry: ListedAirport) -> Bool {
  place == :airport(entry.airport) or place == :country(entry.country)
}

// There's an airport, and it's listed, and it's the place or is in it.
pub spec fn is_within(airport: Airport?, place: Place, airports: [ListedAirport]) -> Bool {
  any entry in airports { airport == entry.airport and is_place_of(place, entry) }
}

// The place is a listed airport, or a country that has one.
pub spec fn is_listed(place: Place, airports: [ListedAirport]) -> Bool {
  any entry in airports { is_place_of(place, entry) }
}

// Some rule names the place, on either side.
pub spec fn names(rules: [Rule], place: Place) -> Bool {
  any rule in rules { rule.arrival.place == place or rule.departure.place == place }
}

// The list has the entry's airport in another country.
pub spec fn is_listed_elsewhere(added: ListedAirport, airports: [ListedAirport]) -> Bool {
  any entry in airports {
    entry.airport == added.airport and entry.country != added.country
  }
}

// The airports are in the order of their codes, and none comes twice.
pub spec fn is_alphabetical(airports: [ListedAirport]) -> Bool {
  every later in 0..airports.size {
    every earlier in 0..later {
      airports[earlier].airport.number < airports[later].airport.number
    }
  }
}

// The entry at this position gives its airport another country than an earlier one did.
pub spec fn contradicts(airports: [ListedAirport], position: Int) -> Bool {
  0 <= position < airports.size and any earlier in 0..position {
    airports[earlier].airport == airports[position].airport
      and airports[earlier].country != airports[position].country
  }
}

// The airport is that of the first entry that contradicts an earlier one.
pub spec fn is_first_contradiction(airports: [ListedAirport], airport: Airport) -> Bool {
  any position in 0..airports.size {
    airports[position].airport == airport
      and contradicts(airports, position)
      and every earlier in 0..position { not contradicts(airports, earlier) }
  }
}

// The winner is the position of the first rule that matches, or the number of rules if none does.
pub spec fn is_winner(
  rules: [Rule],
  airports: [ListedAirport],
  connection: Connection,
  winner: Int,
) -> Bool {
  0 <= winner <= rules.size
    and (winner == rules.size or matches(rules[winner], airports, connection))
    and every earlier in 0..winner { not matches(rules[earlier], airports, connection) }
}

// What reading the list in order gives.
pub spec fn is_decision(
  rules: [Rule],
  airports: [ListedAirport],
  connection: Connection,
  decision: Decision?,
) -> Bool {
  found = decision else return is_winner(rules, airports, connection, rules.size)
  found.rule < rules.size
    and is_winner(rules, airports, connection, found.rule)
    and found.minutes == rules[found.rule].minutes
}

// Some possible connection is decided by the rule at this position.
pub spec fn can_win(rules: [Rule], airports: [ListedAirport], position: Int) -> Bool {
  opaque

  any connection: Connection { is_winner(rules, airports, connection, position) }
}

// The losers are the positions, in order, of exactly the rules that can't win.
pub spec fn are_losers(rules: [Rule], airports: [ListedAirport], losers: [Size]) -> Bool {
  (every at in 1..losers.size { losers[at - 1] < losers[at] })
    and (every loser in losers { loser < rules.size })
    and every position in 0..rules.size {
      losers.has(position) == not can_win(rules, airports, position)
    }
}

// Returns the rule's place that isn't listed, the arrival's if neither is.
pub spec fn unlisted_place(rule: Rule, airports: [ListedAirport]) -> Place? {
  if rule.arrival.place is some(place) and not is_listed(place, airports) { return place }
  if rule.departure.place is some(place) and not is_listed(place, airports) { return place }
  none
}

// One of the rule's ranges ends before it starts.
pub spec fn is_backwards(rule: Rule) -> Bool {
  rule.arrival.numbers.0 > rule.arrival.numbers.1
    or rule.departure.numbers.0 > rule.departure.numbers.1
    or (rule.first_date is some(first)
      and rule.last_date is some(last)
      and epoch_day(first) > epoch_day(last))
}
