// Made-up rules and connections at full size, for the tests and the benchmark.

import random { Rng }
import time { Date }

import layover {
  Airport, Carrier, Connection, Country, Flight, Flights, ListedAirport, Place, Rule, Status,
  Terminal,
}

const carrier_count = 120
const terminals = ["1", "2", "2E", "3", "4", "5"]
const first_day = Date { year: 2027, month: 1, day: 1 }.day_number()
const day_count = 730

// A large hub. A few carriers have most of the rules, flight numbers belong to a carrier and mostly
// come in blocks, and dates mostly follow the seasons. The most specific rules come first.
pub fn hub(seed: Int, count: Size) -> List<Rule> {
  var rng = random.new(seed)
  List
    .filled_by(count, _ => {
      var rule = Rule {
        arrival: hub_flights(edit rng),
        departure: hub_flights(edit rng),
        minutes: rng.between(20, 240),
      }

      if rng.chance(0.15) {
        step = if rng.chance(0.8) { 91 } else { 7 }
        start = rng.below(day_count / step) * step
        rule.first_date = day(start)
        if rng.chance(0.7) { rule.last_date = day(start + step * rng.between(1, 3) - 1) }
      }

      rule
    })
    .sorted_by(rule => -specificity(rule))
}

fn hub_flights(edit rng: Rng) -> Flights {
  var flights = Flights {}
  if rng.chance(0.25) { flights.terminal = terminal(edit rng) }
  if rng.chance(0.1) { return flights }

  flights.carrier = carrier(edit rng)
  if rng.chance(0.4) {
    first = rng.between(1, 89) * 100
    single = rng.between(1, 9999)
    flights.numbers = if rng.chance(0.8) {
      (first, first + rng.between(1, 10) * 100 - 1)
    } else {
      (single, single)
    }
  }

  flights
}

fn specificity(rule: Rule) -> Int {
  of_sides = [rule.arrival, rule.departure].sum(side => {
    8 * Int(side.carrier is not none)
      + 4 * Int(side.numbers != (1, 9999))
      + Int(side.terminal is not none)
  })

  of_sides + 2 * Int(rule.first_date is not none)
}

// A hub as a booking site sees it. Each carrier is at two terminals and has its own ranges of
// flight numbers, which start anywhere, and half of the first dates fall on any day of a year.
pub fn booking_hub(seed: Int, count: Size, ranges_per_carrier: Size = 8) -> List<Rule> {
  var rng = random.new(seed)
  airlines = List.filled_by(90, rank => airline(edit rng, rank, ranges_per_carrier))
  List
    .filled_by(count, _ => {
      var rule = Rule {
        arrival: booking_flights(edit rng, airlines),
        departure: booking_flights(edit rng, airlines),
        minutes: rng.between(20, 240),
      }

      if rng.chance(0.2) {
        start = if rng.chance(0.5) { [86, 303, 450][rng.below(3)] } else { rng.below(365) }
        rule.first_date = day(start)
        if rng.chance(0.5) { rule.last_date = day(start + rng.between(7, 210)) }
      }

      rule
    })
    .sorted_by(rule => -specificity(rule))
}

type Airline { carrier: Carrier, terminals: [Terminal; 2], ranges: List<(Int, Int)> }

fn airline(edit rng: Rng, rank: Int, range_count: Size) -> Airline {
  first = rng.below(terminals.size)
  second = (first + rng.between(1, terminals.size - 1)) % terminals.size
  Airline {
    carrier: carrier_of_rank(rank),
    terminals: [terminal_at(first), terminal_at(second)],
    ranges: List.filled_by(range_count, _ => {
      start = rng.between(1, 9999)
      (start, min(start + rng.below(1000), 9999))
    }),
  }
}

fn booking_flights(edit rng: Rng, airlines: [Airline]) -> Flights {
  var flights = Flights {}
  if rng.chance(0.1) {
    if rng.chance(0.4) { flights.terminal = terminal(edit rng) }
    return flights
  }

  // A carrier's share is about one over its rank.
  rank = F64(airlines.size + 1).pow(rng.float()).to_int_clamped(1, airlines.size) - 1
  own = airlines[rank]
  flights.carrier = own.carrier
  if rng.chance(0.4) { flights.terminal = own.terminals[rng.below(2)] }
  if rng.chance(0.44) { flights.numbers = own.ranges[rng.below(own.ranges.size)] }
  flights
}

// Airports that are dealt out in turn to 250 countries. Their codes are scattered.
pub fn world(count: Size = 10_000) -> List<ListedAirport> {
  List.filled_by(count, at => {
    ListedAirport { airport: airport_at(at), country: countries[at % 250] }
  })
}

const countries = List.filled_by(250, country_at)

// Those from 10,000 on aren't in the world's usual list.
fn airport_at(position: Int) -> Airport {
  Airport(letters(position * 7919, 3)) catch _ { panic("these are three letters") }
}

fn country_at(position: Int) -> Country {
  Country(letters(position * 7, 2)) catch _ { panic("these are two letters") }
}

fn letters(number: Int, count: Size) -> Text {
  List.filled_by(count, at => (10 + number / 26.pow(at) % 26).to_radix(36)).join("")
}

// The booking site's hub, for the world's airports. Four sides in five name a status, and a tenth
// of the rules name one of their carrier's five places. Ten more rules name a place and nothing
// else.
pub fn world_hub(seed: Int, count: Size, ranges_per_carrier: Size = 8) -> List<Rule> {
  var rng = random.new(seed), own_places = Map<Carrier, List<Place>>()

  // Twenty of the thirty airports are in one of the twenty countries.
  var places = List<Place>.filled_by(20, at => :country(countries[at]))
    + List<Place>.filled_by(30, at => :airport(airport_at(250 * at + at)))

  var rules = booking_hub(seed, count, ranges_per_carrier)
  for edit rule in rules {
    if rng.chance(0.8) { rule.arrival.status = Status.all[rng.below(2)] }
    if rng.chance(0.8) { rule.departure.status = Status.all[rng.below(2)] }
    edit flights = if rng.chance(0.5) { rule.arrival } else { rule.departure }
    if flights.carrier is some(named) and rng.chance(0.11) {
      rng.shuffle(edit places)
      flights.place = own_places.get_or_insert(named, places[..5].list())[rng.below(5)]
    }
  }

  for at, place in places[..10] {
    (flights, minutes) = (Flights { place }, rng.between(20, 240))
    rules.push(
      if at < 5 { Rule { arrival: flights, minutes } } else { Rule { departure: flights, minutes } }
    )
  }

  rules
}

// A bad case for the method. Every rule has its own wide ranges, and no carrier keeps them apart.
pub fn tangle(seed: Int, count: Size) -> List<Rule> {
  var rng = random.new(seed)
  List.filled_by(count, _ => {
    days = [rng.below(day_count), rng.below(day_count)].sorted()
    Rule {
      arrival: tangled_flights(edit rng),
      departure: tangled_flights(edit rng),
      first_date: day(days[0]),
      last_date: day(days[1]),
      minutes: rng.between(20, 240),
    }
  })
}

fn tangled_flights(edit rng: Rng) -> Flights {
  ends = [rng.between(1, 9999), rng.between(1, 9999)].sorted()
  Flights {
    numbers: (ends[0], ends[1]),
    terminal: if rng.chance(0.5) { terminal(edit rng) } else { none },
  }
}

// Rules for a short range of any carrier's flight numbers, on one side or the other.
pub fn open_ranges(seed: Int, count: Size) -> List<Rule> {
  var rng = random.new(seed)
  List.filled_by(count, _ => {
    first = rng.between(1, 9900)
    flights = Flights { numbers: (first, first + rng.below(100)) }
    minutes = rng.between(20, 240)
    if rng.chance(0.5) {
      Rule { arrival: flights, minutes }
    } else {
      Rule { departure: flights, minutes }
    }
  })
}

// Rules for the busiest carrier's arriving flights 2, 4, 6 and so on.
pub fn single_flights(count: Size) -> List<Rule> {
  List.filled_by(count, at => {
    number = 2 * (at + 1)
    arrival = Flights { carrier: carrier_of_rank(0), numbers: (number, number) }
    Rule { arrival, minutes: 35 }
  })
}

// A rule for the arrivals of each of this many carriers.
pub fn carrier_defaults(count: Size) -> List<Rule> {
  List.filled_by(count, at => {
    Rule { arrival: Flights { carrier: Carrier(at.to_radix(36, 2)) }, minutes: 60 }
  })
}

// A rule for the departures from each of this many terminals.
pub fn terminal_defaults(count: Size) -> List<Rule> {
  List.filled_by(count, at => {
    Rule { departure: Flights { terminal: Terminal(at.to_radix(36, 2)) }, minutes: 75 }
  })
}

// A rule for the arrivals from each of this many of the world's countries.
pub fn country_defaults(count: Size) -> List<Rule> {
  countries[..count].map(country => {
    Rule { arrival: Flights { place: :country(country) }, minutes: 90 }
  })
}

// A rule for the arrivals from each of this many of the world's airports.
pub fn airport_defaults(count: Size) -> List<Rule> {
  world(count).map(entry => {
    Rule { arrival: Flights { place: :airport(entry.airport) }, minutes: 60 }
  })
}

// Writes each rule out for the departure's terminals from 1 to this one.
pub fn for_each_terminal(rules: [Rule], last: Size) -> List<Rule> {
  rules.flat_map(rule => List.filled_by(last, at => {
    Rule { ..rule, departure: Flights { ..rule.departure, terminal: Terminal("{at + 1}") } }
  }))
}

// Rules for one day each and otherwise open, this many days apart from the start of the year 0.
pub fn single_days(count: Size, days_apart: Size) -> List<Rule> {
  List.filled_by(count, at => {
    date = Date.from_day_number(Date { year: 0, month: 1, day: 1 }.day_number() + at * days_apart)
    Rule { first_date: date, last_date: date, minutes: 50 }
  })
}

// Each connection is made to match one of the rules, and is often at the edge of a range or just
// past it. If any rule names a status or a place, which has to be the world's, most flights have a
// status and a far airport.
pub fn connections(seed: Int, rules: [Rule], count: Size) -> List<Connection> {
  var rng = random.new(seed)
  has_routes = rules.any(rule => {
    [rule.arrival, rule.departure].any(side => side.status is not none or side.place is not none)
  })

  List.filled_by(count, _ => {
    rule = rules[rng.below(rules.size)]
    first = rule.first_date?.day_number() else first_day
    last = rule.last_date?.day_number() else first_day + day_count
    Connection {
      arrival: flight_near(edit rng, rule.arrival, has_routes),
      departure: flight_near(edit rng, rule.departure, has_routes),
      date: Date.from_day_number(number_near(edit rng, first, last)),
    }
  })
}

fn flight_near(edit rng: Rng, flights: Flights, has_route: Bool) -> Flight {
  var flight = Flight {
    carrier: flights.carrier else carrier(edit rng),
    number: number_near(edit rng, flights.numbers.0, flights.numbers.1).clamp(1, 9999),
    terminal: flights.terminal else if rng.chance(0.9) { some(terminal(edit rng)) } else { none },
  }

  if not has_route { return flight }
  if rng.chance(0.9) { flight.status = flights.status else Status.all[rng.below(2)] }
  if rng.chance(0.9) { flight.far_airport = airport_near(edit rng, flights.place) }
  flight
}

// An airport that's drawn at random is often in a country that world_hub names, and may be
// unlisted.
fn airport_near(edit rng: Rng, place: Place?) -> Airport {
  if place is some(:airport(airport)) { return airport }
  named = countries.find_where(country => place == :country(country))
  country = named else rng.below(rng.below(250) + 1)
  airport_at(250 * rng.below(42) + country)
}

fn number_near(edit rng: Rng, first: Int, last: Int) -> Int {
  match rng.below(12) {
    0 => first - 1
    1 => first
    2 => last
    3 => last + 1
    else => rng.between(first, last)
  }
}

fn carrier(edit rng: Rng) -> Carrier {
  carrier_of_rank(rng.below(rng.below(rng.below(carrier_count) + 1) + 1))
}

fn carrier_of_rank(rank: Int) -> Carrier {
  Carrier((rank * 7 + 360).to_radix(36)) catch _ { panic("these numbers have two digits") }
}

fn terminal(edit rng: Rng) -> Terminal { terminal_at(rng.below(terminals.size)) }

fn terminal_at(position: Int) -> Terminal {
  Terminal(terminals[position]) catch _ { panic("these codes are valid") }
}

fn day(offset: Int) -> Date { Date.from_day_number(first_day + offset) }
