// Rules and connections as the two pairings see them. An airport has become its zone, and a place a
// range of zones, so that nothing from here on needs the list of airports.

part proofs/zoned

import time { Date, epoch_day }

import ./atlas { Atlas, Zone, ZoneTable, Zoning }
import ./codes { Carrier, Terminal }
import ./rules { FlightNumber, ListedAirport, Place, Status, max_flight_number }

pub const every_zone: (Zone, Zone) = (0, u16(codes.airport_count))

pub data Flight {
  carrier: Carrier,
  number: FlightNumber,
  terminal: Terminal? = none,
  status: Status? = none,
  zone: Zone = 0,
}

pub data Connection { arrival: Flight, departure: Flight, date: Date }

pub data Flights {
  carrier: Carrier? = none,
  numbers: (FlightNumber, FlightNumber) = (1, max_flight_number),
  terminal: Terminal? = none,
  status: Status? = none,
  zones: (Zone, Zone) = every_zone,  // The first and the last.
}

pub data Rule {
  arrival: Flights = Flights {},
  departure: Flights = Flights {},
  first_date: Date? = none,
  last_date: Date? = none,
}

// A flight's *route* is its status and its zone.
pub fn Flights.names_route(self) -> Bool { @status is not none or @zones != every_zone }

pub fn Rule.names_route(self) -> Bool { @arrival.names_route() or @departure.names_route() }

// Returns the zoned rules, and the table that zones a connection for them. The atlas has to have
// every place that they name.
pub fn convert(list: [rules.Rule], atlas: Atlas) -> (List<Rule>, ZoneTable) {
  require list.all(rule => atlas.missing_from(rule) is none)
  claim have_same_winners(result.0, result.1, list, atlas.source)
  claim are_zones_for(result.1, list, atlas.source)
  claim result.0.size == list.size and every position in 0..list.size {
    can_win(result.0, position) == rules.can_win(list, atlas.source, position)
  }

  var named = Set<Place>()
  for at, rule in list {
    invariant every done in list[..at] {
      is_named(done.arrival, named) and is_named(done.departure, named)
    }

    invariant every place in named { rules.names(list, place) }

    if rule.arrival.place is some(place) { named.add(place) }
    if rule.departure.place is some(place) { named.add(place) }
  }

  zoning = Zoning(atlas, named)
  (converted, zones) = (list.map(rule => Rule(rule, zoning)), zoning.table())
  proof same_rules_win(converted, zones, list, zoning)
  (converted, zones)
}

fn Rule.new(rule: rules.Rule, zoning: Zoning) -> Rule {
  proved require is_known(rule.arrival, zoning) and is_known(rule.departure, zoning)
  claim result.stands_for(rule, zoning)

  Rule {
    arrival: Flights(rule.arrival, zoning),
    departure: Flights(rule.departure, zoning),
    first_date: rule.first_date,
    last_date: rule.last_date,
  }
}

fn Flights.new(flights: rules.Flights, zoning: Zoning) -> Flights {
  proved require is_known(flights, zoning)
  claim result.stands_for(flights, zoning)

  Flights {
    carrier: flights.carrier,
    numbers: flights.numbers,
    terminal: flights.terminal,
    status: flights.status,
    zones: if flights.place is some(place) { zoning.zones_of(place) } else { every_zone },
  }
}

pub inline fn Connection.new(connection: rules.Connection, zones: ZoneTable) -> Connection {
  Connection {
    arrival: Flight(connection.arrival, zones),
    departure: Flight(connection.departure, zones),
    date: connection.date,
  }
}

inline fn Flight.new(flight: rules.Flight, zones: ZoneTable) -> Flight {
  Flight {
    carrier: flight.carrier,
    number: flight.number,
    terminal: flight.terminal,
    status: flight.status,
    zone: zones.zone(flight.far_airport),
  }
}

// The pairings' claims are in these words, which mean what those in rules.stet do.

pub spec fn matches(rule: Rule, connection: Connection) -> Bool {
  takes_in(rule.arrival, connection.arrival)
    and takes_in(rule.departure, connection.departure)
    and not (rule.first_date is some(first) and epoch_day(connection.date) < epoch_day(first))
    and not (rule.last_date is some(last) and epoch_day(connection.date) > epoch_day(last))
}

spec fn takes_in(flights: Flights, flight: Flight) -> Bool {
  (flights.carrier is none or flights.carrier == flight.carrier)
    and flights.numbers.0 <= flight.number <= flights.numbers.1
    and (flights.terminal is none or flights.terminal == flight.terminal)
    and (flights.status is none or flights.status == flight.status)
    and flights.zones.0 <= flight.zone <= flights.zones.1
}

pub spec fn is_winner(list: [Rule], connection: Connection, winner: Int) -> Bool {
  0 <= winner <= list.size
    and (winner == list.size or matches(list[winner], connection))
    and every earlier in 0..winner { not matches(list[earlier], connection) }
}

pub spec fn can_win(list: [Rule], position: Int) -> Bool {
  opaque

  any connection: Connection { is_winner(list, connection, position) }
}

pub spec fn are_losers(list: [Rule], losers: [Size]) -> Bool {
  (every at in 1..losers.size { losers[at - 1] < losers[at] })
    and (every loser in losers { loser < list.size })
    and every position in 0..list.size { losers.has(position) == not can_win(list, position) }
}

pub spec fn is_backwards(rule: Rule) -> Bool {
  rule.arrival.numbers.0 > rule.arrival.numbers.1
    or rule.departure.numbers.0 > rule.departure.numbers.1
    or rule.arrival.zones.0 > rule.arrival.zones.1
    or rule.departure.zones.0 > rule.departure.zones.1
    or (rule.first_date is some(first)
      and rule.last_date is some(last)
      and epoch_day(first) > epoch_day(last))
}
