// Compares the tables with the plain version, on rules that name so few values that every kind of
// connection can be tried.

import random { Rng }

import layover {
  Airport, Carrier, Connection, Country, Flight, Flights, ListedAirport, Rule, Terminal,
}
import ./plain
import ./samples { date }
import ./workloads

fn pick<T: Copy>(edit rng: Rng, choices: [T]) -> T { choices[rng.below(choices.size)] }

fn random_flights(edit rng: Rng, narrowing: F64) -> Flights {
  var flights = Flights {}
  if rng.chance(narrowing) { flights.carrier = Carrier(pick(edit rng, ["00", "ZZ"])) }
  if rng.chance(narrowing) { flights.terminal = Terminal(pick(edit rng, ["00", "Z"])) }
  if rng.chance(narrowing) {
    flights.numbers = pick(edit rng, [(1, 1), (1, 2), (2, 2), (2, 9998), (3, 9999), (9999, 9999)])
  }

  flights
}

pub fn random_rules(seed: u32, count: Size) -> List<Rule> {
  var rng = random.new(seed)
  narrowing = pick(edit rng, [0.3, 0.5, 0.7])
  days = [date("0000-01-01"), date("2027-02-28"), date("2027-03-01"), date("9999-12-31")]
  List.filled_by(count, _ => {
    ends = [pick(edit rng, days), pick(edit rng, days)].sorted_by(day => day.day_number())
    Rule {
      arrival: random_flights(edit rng, narrowing),
      departure: random_flights(edit rng, narrowing),
      first_date: if rng.chance(narrowing) { ends[0] } else { none },
      last_date: if rng.chance(narrowing) { ends[1] } else { none },
      minutes: rng.below(200),
    }
  })
}

// These have a value from each stretch that the random rules could tell apart.
pub fn every_connection() -> List<Connection> {
  var flights = List<Flight>(), connections = List<Connection>()
  for carrier in ["00", "BA", "ZZ"] {
    for terminal in [some(Terminal("00")), some(Terminal("Z")), none] {
      for number in [1, 2, 3, 9999] {
        flights.push(Flight { carrier: Carrier(carrier), number, terminal })
      }
    }
  }

  for day in ["0000-01-01", "2027-02-27", "2027-02-28", "2027-03-01", "2027-03-02", "9999-12-31"] {
    for arrival in flights {
      for departure in flights {
        connections.push(Connection { arrival, departure, date: date(day) })
      }
    }
  }

  connections
}

// Returns the random rules that the plain version never chooses.
pub fn never_winning(rules: [Rule]) -> List<Size> {
  winners = Set.of(every_connection().filter_map(query => plain.lookup(rules, query)?.rule))
  List<Size>.filled_by(rules.size, rule => rule).filter(rule => not winners.has(rule))
}

test "every answer, and the rules that never win, agree with the plain version" (
  seed: u32,
  count: u8,
) {
  set_time_limit(120s)
  rules = random_rules(seed, count)
  table = layover.build(rules)
  var winners = Set<Int>()
  for connection in every_connection() {
    expected = plain.lookup(rules, connection)
    expect table.lookup(connection) == expected
    if expected is some(decision) { winners.add(decision.rule) }
  }

  expect table.never_winning.map(rule => Int(rule))
    == List.filled_by(count, rule => rule).filter(rule => not winners.has(rule))
}

// Lists the places that the rules name, since drawn ones would hardly ever be in a drawn list.
fn airports_for(rules: [Rule]) -> List<ListedAirport> {
  places = rules.flat_map(rule => [rule.arrival.place, rule.departure.place].filter_map(p => p))
  var countries = Map<Airport, Country>(), spare = workloads.world().map(entry => entry.airport)
  spare.retain(airport => not places.has(:airport(airport)))
  for at, place in places {
    match place {
      :airport(airport) => countries[airport] = countries.values().last() else Country("US")
      :country(country) => countries[spare[at]] = country
    }
  }

  countries.map((airport, country) => ListedAirport { airport, country })
}

test "any rules are either refused for a backwards range, or agree with the plain version" (
  rules: List<Rule>,
  connections: List<Connection>,
) {
  airports = airports_for(rules)
  table = layover.build(rules, airports: airports) catch :backwards_range(position) {
    rule = rules[position]
    expect rule.arrival.numbers.0 > rule.arrival.numbers.1
      or rule.departure.numbers.0 > rule.departure.numbers.1
      or (rule.first_date is some(first) and rule.last_date is some(last) and first.is_after(last))
    return
  }

  for connection in connections {
    expect table.lookup(connection) == plain.lookup(rules, connection, airports)
  }
}

test "a limit that the tables fit in exactly is enough" (seed: u32, count: u8) {
  set_time_limit(120s)
  rules = random_rules(seed, count)
  size = layover.build(rules).memory_size()
  expect layover.build(rules, size).memory_size() <= size
}
