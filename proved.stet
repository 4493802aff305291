// Claims that compare two tables.

import ./layover { Connection, Flights, ListedAirport, Rule, Table }
import ./rules { matches }

// A rule for a country gives every connection the same minutes as that rule written out, in its
// position, once for each of the country's listed airports.
pub proof fn country_is_its_airports(
  short: Table,
  long: Table,
  position: Int,
  copies: [Rule],
  connection: Connection,
) {
  require 0 <= position < short.source.size, long.airports == short.airports
  require long.source == short.source[..position] + copies + short.source[position + 1..]
  require is_written_out(short.source[position], copies, short.airports, :arrival)
    or is_written_out(short.source[position], copies, short.airports, :departure)
  claim short.lookup(connection)?.minutes == long.lookup(connection)?.minutes

  // The copies match what the rule did, and every other rule keeps its place in the order.
  (rule, airports) = (short.source[position], short.airports)
  prove matches(rule, airports, connection)
    == any one in copies { matches(one, airports, connection) }
}

type Side = arrival | departure

// This side of the rule names a country, and the copies name each of its airports instead.
spec fn is_written_out(rule: Rule, copies: [Rule], airports: [ListedAirport], side: Side) -> Bool {
  flights = if side is :arrival { rule.arrival } else { rule.departure }
  some(:country(country)) = flights.place else return false
  copies == airports.filter(entry => entry.country == country).map(entry => {
    narrowed = Flights { ..flights, place: :airport(entry.airport) }
    if side is :arrival {
      Rule { ..rule, arrival: narrowed }
    } else {
      Rule { ..rule, departure: narrowed }
    }
  })
}

// The order of the airport list changes no answer, and nor does repeating an entry.
pub proof fn order_of_airports_is_ignored(one: Table, other: Table, connection: Connection) {
  require one.source == other.source
  require every entry: ListedAirport { one.airports.has(entry) == other.airports.has(entry) }
  claim one.lookup(connection) == other.lookup(connection)

  prove every rule in one.source {
    matches(rule, one.airports, connection) == matches(rule, other.airports, connection)
  }
}

// A table that's built from the same rules and another's airport list gives the same answers,
// whatever was added to the other.
pub proof fn rebuild_keeps_answers(table: Table, rebuilt: Table, connection: Connection) {
  require rebuilt.source == table.source, rebuilt.airports == table.airport_list()
  claim rebuilt.lookup(connection) == table.lookup(connection)

  rebuild_keeps_other_answers(table, [], rebuilt, connection)
}

// If that build lists more airports, only those who fly from or to them can get another answer.
pub proof fn rebuild_keeps_other_answers(
  table: Table,
  more: [ListedAirport],
  rebuilt: Table,
  connection: Connection,
) {
  require rebuilt.source == table.source, rebuilt.airports == table.airport_list() + more
  require every entry in more {
    connection.arrival.far_airport != entry.airport
      and connection.departure.far_airport != entry.airport
  }

  claim rebuilt.lookup(connection) == table.lookup(connection)

  prove every rule in table.source {
    matches(rule, rebuilt.airports, connection) == matches(rule, table.airports, connection)
  }
}
