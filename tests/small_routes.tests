// Like small_world.tests, but for rules that name statuses and places. They name fewer of the other
// fields' values, so that every kind of connection can still be tried.

import random { Rng }

import layover {
  Airport, Carrier, Connection, Country, Flight, Flights, ListedAirport, Rule, Status, Terminal,
}
import ./plain
import ./samples { date, place }

// LAX is listed for some seeds, and then the United States has an airport that no rule names.
pub fn airports(seed: u32) -> List<ListedAirport> {
  var rng = random.new(seed)
  var list = samples.airports(if seed % 2 == 0 { ["LAX US"] } else { ["JFK US"] })
  rng.shuffle(edit list)
  list
}

fn random_flights(edit rng: Rng, narrowing: F64) -> Flights {
  var flights = Flights {}
  if rng.chance(narrowing / 2) { flights.carrier = Carrier("BA") }
  if rng.chance(narrowing / 4) { flights.terminal = Terminal("5") }
  if rng.chance(narrowing / 4) { flights.numbers = [(1, 1), (2, 9999)][rng.below(2)] }
  if rng.chance(narrowing) { flights.status = Status.all[rng.below(2)] }
  if rng.chance(narrowing) {
    flights.place = place(["JFK", "BOS", "US", "DUB", "IE"][rng.below(5)])
  }

  flights
}

pub fn random_rules(seed: u32, count: u8) -> List<Rule> {
  var rng = random.new(seed)
  narrowing = [0.5, 0.7, 0.9][rng.below(3)]
  List.filled_by(count / 4, _ => {
    Rule {
      arrival: random_flights(edit rng, narrowing),
      departure: random_flights(edit rng, narrowing),
      last_date: if rng.chance(narrowing / 4) { date("2027-02-28") } else { none },
      minutes: rng.below(200),
    }
  })
}

pub fn every_connection() -> List<Connection> {
  var flights = List<Flight>()
  for basic in ["BA 1", "BA 2", "BA 1 5", "BA 2 5", "AA 1", "AA 2", "AA 1 5", "AA 2 5"] {
    for status in ["", "domestic", "international"] {
      for airport in ["", "JFK", "BOS", "LAX", "DUB"] {
        flights.push(samples.flight("{basic} {status} {airport}"))
      }
    }
  }

  [date("2027-02-28"), date("2027-03-01")].flat_map(day => {
    flights.flat_map(arrival => flights.map(departure => Connection {
      arrival,
      departure,
      date: day,
    }))
  })
}

// Returns the plain version's winner for each of those, and the rules that it never chooses.
pub fn plain_results(rules: [Rule], listed: [ListedAirport]) -> (List<Size?>, List<Size>) {
  winners = every_connection().map(query => plain.lookup(rules, query, listed)?.rule)
  won = Set.of(winners)
  (winners, List<Size>.filled_by(rules.size, rule => rule).filter(rule => not won.has(rule)))
}

// The last three are in no list to begin with.
const addable = ["JFK", "BOS", "LAX", "DUB", "DEL", "ORK", "AAA", "ZZZ"]

pub fn random_addition(edit rng: Rng) -> ListedAirport {
  ListedAirport {
    airport: Airport(addable[rng.below(addable.size)]),
    country: Country(["US", "IE", "IN", "AA", "ZZ"][rng.below(5)]),
  }
}

// Returns one connection for each pair of those airports.
pub fn addable_connections(edit rng: Rng) -> List<Connection> {
  addable.flat_map(from => addable.map(to => Connection {
    arrival: random_flight(edit rng, from),
    departure: random_flight(edit rng, to),
    date: date(["2027-02-28", "2027-03-01"][rng.below(2)]),
  }))
}

fn random_flight(edit rng: Rng, airport: Str) -> Flight {
  basic = ["BA 1", "BA 2 5", "AA 1 5", "AA 2"][rng.below(4)]
  samples.flight("{basic} {Status.all[rng.below(2)].name} {airport}")
}

// Returns the flights once for each of their country's airports, or as they are if they name none.
fn written_out(flights: Flights, listed: [ListedAirport]) -> List<Flights> {
  some(:country(country)) = flights.place else return [flights]
  listed
    .filter(entry => entry.country == country)
    .map(entry => Flights { ..flights, place: :airport(entry.airport) })
}

test "a rule for a country gives the same minutes as one for each of its airports" (
  seed: u32,
  count: u8,
) {
  set_time_limit(120s)
  (rules, listed) = (random_rules(seed, count), airports(seed))
  long = rules.flat_map(rule => {
    written_out(rule.arrival, listed).flat_map(arrival => {
      written_out(rule.departure, listed).map(departure => Rule { ..rule, arrival, departure })
    })
  })

  queries = every_connection()
  minutes = [rules, long].map(list => {
    layover.build(list, airports: listed).lookup_all(queries).map(found => found?.minutes)
  })

  expect minutes[0] == minutes[1]
}
