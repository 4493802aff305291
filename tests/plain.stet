// The plain version, which reads the list in order. It's written from the spec, and shares only its
// types with the package.

import layover { Connection, Decision, Flight, Flights, Rule }

pub fn lookup(rules: [Rule], connection: Connection) -> Decision? {
  position = try rules.find_where(rule => matches(rule, connection))
  Decision { rule: position, minutes: rules[position].minutes }
}

pub fn matches(rule: Rule, connection: Connection) -> Bool {
  includes(rule.arrival, connection.arrival)
    and includes(rule.departure, connection.departure)
    and not (rule.first_date is some(first) and connection.date.is_before(first))
    and not (rule.last_date is some(last) and connection.date.is_after(last))
}

fn includes(flights: Flights, flight: Flight) -> Bool {
  (flights.carrier is none or flights.carrier == flight.carrier)
    and flights.numbers.0 <= flight.number <= flights.numbers.1
    and (flights.terminal is none or flights.terminal == flight.terminal)
}
