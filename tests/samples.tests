// A short list of rules that can be checked by hand, and helpers for writing connections.

import time { Date }

import layover {
  Airport, Carrier, Connection, Country, Flight, Flights, ListedAirport, Place, Rule, Status,
  Terminal,
}

pub fn date(text: Str) -> Date { Date.parse(text) else panic("not a date") }

// Reads a flight such as "BA 117", which may go on with a terminal, an airport and a status, as in
// "BA 117 5 JFK international".
pub fn flight(text: Str) -> Flight {
  words = text.words().list()
  number = words[1].to_int() else panic("not a flight number")
  var made = Flight { carrier: Carrier(words[0]), number }
  for word in words[2..] {
    match word.size {
      1 | 2 => made.terminal = Terminal(word)
      3 => made.far_airport = Airport(word)
      else => made.status = Status.from_name(word) else panic("not a status")
    }
  }

  made
}

pub fn connection(arrival: Str, departure: Str, day: Str = "2027-03-01") -> Connection {
  Connection { arrival: flight(arrival), departure: flight(departure), date: date(day) }
}

// Reads a code of three letters as an airport's, and any other as a country's.
pub fn place(code: Str) -> Place {
  if code.size == 3 { :airport(Airport(code)) } else { :country(Country(code)) }
}

// Reads airports that are written like "LAX US".
pub fn listed(entries: [Text]) -> List<ListedAirport> {
  entries.map(entry => ListedAirport { airport: Airport(entry[..3]), country: Country(entry[4..]) })
}

// Returns five airports, and then any more.
pub fn airports(more: [Text] = []) -> List<ListedAirport> {
  listed(["JFK US", "BOS US", "DUB IE", "DEL IN", "EDI GB"] + more)
}

pub fn rules() -> List<Rule> {
  [
    Rule {
      arrival: Flights { carrier: Carrier("BA"), numbers: (100, 199) },
      departure: Flights { carrier: Carrier("AA") },
      first_date: date("2027-06-01"),
      last_date: date("2027-08-31"),
      minutes: 120,
    },
    Rule { departure: Flights { numbers: (7000, 7000) }, minutes: 30 },
    Rule {
      arrival: Flights { terminal: Terminal("5") },
      departure: Flights { terminal: Terminal("3") },
      minutes: 90,
    },
    Rule { arrival: Flights { carrier: Carrier("BA") }, minutes: 60 },
  ]
}

// Connections, each with the position of the rule that decides it.
pub fn cases() -> List<(Connection, Int?)> {
  [
    (connection("BA 100 5", "AA 7000 3", "2027-06-01"), 0),
    (connection("BA 199", "AA 1", "2027-08-31"), 0),
    (connection("BA 99", "AA 1", "2027-07-01"), 3),
    (connection("BA 200", "AA 1", "2027-07-01"), 3),
    (connection("BA 150", "AA 1", "2027-05-31"), 3),
    (connection("BA 150", "AA 1", "2027-09-01"), 3),
    (connection("BA 150", "AA 1", "0000-01-01"), 3),
    (connection("BA 150", "AA 1", "9999-12-31"), 3),
    (connection("AA 150", "BA 1", "2027-07-01"), none),
    (connection("BA 150 5", "AA 7000 3"), 1),
    (connection("BA 150 5", "AA 7001 3"), 2),
    (connection("BA 150 3", "AA 7001 5"), 3),
    (connection("ZZ 9999 5", "00 9999"), none),
    (connection("ZZ 7000 5A", "00 6999 3"), none),
  ]
}
