// Why the zoned rules have the same winners as the caller's, and the same rules that can't win.

part of zoned

spec fn is_named(flights: rules.Flights, named: Set<Place>) -> Bool {
  not (flights.place is some(place) and not named.has(place))
}

spec fn is_known(flights: rules.Flights, zoning: Zoning) -> Bool {
  place = flights.place else return true
  zoning.named.has(place) and rules.is_listed(place, zoning.atlas.source)
}

spec fn Flights.stands_for(self, flights: rules.Flights, zoning: Zoning) -> Bool {
  @carrier == flights.carrier
    and @numbers == flights.numbers
    and @terminal == flights.terminal
    and @status == flights.status
    and if flights.place is some(place) {
      zoning.are_zones_of(place, @zones)
    } else {
      @zones == every_zone
    }
}

spec fn Rule.stands_for(self, rule: rules.Rule, zoning: Zoning) -> Bool {
  @arrival.stands_for(rule.arrival, zoning)
    and @departure.stands_for(rule.departure, zoning)
    and @first_date == rule.first_date
    and @last_date == rule.last_date
}

pub spec fn have_same_winners(
  converted: [Rule],
  zones: ZoneTable,
  list: [rules.Rule],
  airports: [ListedAirport],
) -> Bool {
  opaque

  every connection: rules.Connection {
    every winner: Int {
      is_winner(converted, Connection(connection, zones), winner)
        == rules.is_winner(list, airports, connection, winner)
    }
  }
}

spec fn real_flight(flight: Flight, zoning: Zoning) -> rules.Flight {
  rules.Flight {
    carrier: flight.carrier,
    number: flight.number,
    terminal: flight.terminal,
    status: flight.status,
    far_airport: zoning.example(flight.zone),
  }
}

// Returns a connection that a caller could ask about, and that matches the same rules.
spec fn real_connection(connection: Connection, zoning: Zoning) -> rules.Connection {
  rules.Connection {
    arrival: real_flight(connection.arrival, zoning),
    departure: real_flight(connection.departure, zoning),
    date: connection.date,
  }
}

proof fn same_rules_win(converted: [Rule], zones: ZoneTable, list: [rules.Rule], zoning: Zoning) {
  spec airports = zoning.atlas.source

  require converted.size == list.size,
    every at, rule in converted { rule.stands_for(list[at], zoning) }
  require every airport: codes.Airport? { zones.zone(airport) == zoning.zone_of(airport) }

  claim have_same_winners(converted, zones, list, airports)
  claim every position in 0..list.size {
    can_win(converted, position) == rules.can_win(list, airports, position)
  }

  prove every connection: rules.Connection {
    every at, rule in converted {
      matches(rule, Connection(connection, zones))
        == rules.matches(list[at], zoning.atlas.source, connection)
    }
  }

  prove every connection: Connection {
    every at, rule in converted {
      matches(rule, connection)
        == rules.matches(list[at], zoning.atlas.source, real_connection(connection, zoning))
    }
  }
}

// The table is for these airports, and for the places that these rules name, which are all listed.
pub spec fn are_zones_for(zones: ZoneTable, list: [rules.Rule], airports: [ListedAirport]) -> Bool {
  opaque

  zones.source == airports
    and (every place: Place { zones.named.has(place) == rules.names(list, place) })
    and every place in zones.named { rules.is_listed(place, airports) }
}

// Returns the connection with another far airport, or none, wherever it had this one.
spec fn rerouted(
  connection: rules.Connection,
  from: codes.Airport,
  to: codes.Airport?,
) -> rules.Connection {
  rules.Connection {
    ..connection,
    arrival: rerouted_flight(connection.arrival, from, to),
    departure: rerouted_flight(connection.departure, from, to),
  }
}

spec fn rerouted_flight(
  flight: rules.Flight,
  from: codes.Airport,
  to: codes.Airport?,
) -> rules.Flight {
  rules.Flight {
    ..flight,
    far_airport: if flight.far_airport == from { to } else { flight.far_airport },
  }
}

// An added airport's flights now match what its twin's did, and used to match what flights with no
// airport still do. So no rule gains its first connection, or loses its last.
pub proof fn same_rules_win_with(
  added: ListedAirport,
  converted: [Rule],
  before: ZoneTable,
  after: ZoneTable,
  list: [rules.Rule],
) {
  require after.extends(before, added), are_zones_for(before, list, before.source)
  require have_same_winners(converted, before, list, before.source)
  claim have_same_winners(converted, after, list, after.source)
  claim are_zones_for(after, list, after.source)
  claim every position in 0..list.size {
    rules.can_win(list, after.source, position) == rules.can_win(list, before.source, position)
  }

  twin = before.twin(added.country)
  prove every place in before.named {
    rules.is_within(added.airport, place, after.source)
      == rules.is_within(twin, place, before.source)
  }

  prove every connection: rules.Connection {
    Connection(connection, after) == Connection(rerouted(connection, added.airport, twin), before)
  }

  prove every connection: rules.Connection {
    every rule in list {
      rules.matches(rule, after.source, connection)
        == rules.matches(rule, before.source, rerouted(connection, added.airport, twin))
    }
  }

  prove every connection: rules.Connection {
    every rule in list {
      rules.matches(rule, before.source, connection)
        == rules.matches(rule, after.source, rerouted(connection, added.airport, none))
    }
  }
}
