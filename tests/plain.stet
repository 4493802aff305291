// The plain version, which reads the list in order. It's written from the spec, and shares only its
// types with the package.

import layover { AddError, Connection, Decision, Flight, Flights, ListedAirport, Place, Rule }

pub fn lookup(rules: [Rule], connection: Connection, airports: [ListedAirport] = []) -> Decision? {
  from = entry_for(connection.arrival, airports)
  to = entry_for(connection.departure, airports)
  position = try rules.find_where(rule => {
    includes(rule.arrival, connection.arrival, from)
      and includes(rule.departure, connection.departure, to)
      and not (rule.first_date is some(first) and connection.date.is_before(first))
      and not (rule.last_date is some(last) and connection.date.is_after(last))
  })

  Decision { rule: position, minutes: rules[position].minutes }
}

fn entry_for(flight: Flight, airports: [ListedAirport]) -> ListedAirport? {
  far_airport = try flight.far_airport
  airports.first_where(entry => entry.airport == far_airport)
}

fn includes(flights: Flights, flight: Flight, entry: ListedAirport?) -> Bool {
  (flights.carrier is none or flights.carrier == flight.carrier)
    and flights.numbers.0 <= flight.number <= flights.numbers.1
    and (flights.terminal is none or flights.terminal == flight.terminal)
    and (flights.status is none or flights.status == flight.status)
    and match flights.place {
      none => true
      some(:airport(airport)) => entry?.airport == airport
      some(:country(country)) => entry?.country == country
    }
}

// Returns the airports that a table gives back.
pub fn airport_list(rules: [Rule], airports: [ListedAirport]) -> List<ListedAirport> {
  if rules.all(rule => rule.arrival.place is none and rule.departure.place is none) { return [] }
  Set.of(airports).keys().sorted_by(entry => "{entry.airport}")
}

// Adds an entry to the list of airports, or returns why it's refused.
pub fn add_airport(
  rules: [Rule],
  edit airports: List<ListedAirport>,
  added: ListedAirport,
) -> AddError? {
  places: List<Place?> =
    rules.map(rule => rule.arrival.place) + rules.map(rule => rule.departure.place)
  if places.all(place => place is none) or airports.has(added) { return none }
  if airports.first_where(entry => entry.airport == added.airport) is some(listed) {
    return :in_another_country(added.airport, listed.country)
  }

  others = airports.filter(entry => entry.country == added.country)
  if places.has(:country(added.country))
      and others.all(entry => places.has(:airport(entry.airport))) {
    return :needs_rebuild(added.airport, added.country)
  }

  airports.push(added)
  none
}
