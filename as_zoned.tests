// Turns a caller's rules and connections into those that the pairings take, for the pairings'
// tests.

import ./atlas { Atlas }
import ./codes { Carrier }
import ./rules { Connection, Flight, Rule }
import ./tests/samples
import ./zoned

// These three are for rules that name no place.
pub fn rules(list: [Rule]) -> List<zoned.Rule> { zoned.convert(list, Atlas([])).0 }

pub fn connection(given: Connection) -> zoned.Connection {
  zoned.Connection(given, zoned.convert([], Atlas([])).1)
}

pub fn flight(given: Flight) -> zoned.Flight {
  connection(Connection { ..samples.connection("BA 1", "AA 2"), arrival: given }).arrival
}

// Rules that name routes, which are few enough to check by hand.
pub fn route_rules() -> List<zoned.Rule> {
  [
    zoned.Rule { arrival: zoned.Flights { carrier: Carrier("BA"), zones: (2, 2) } },
    zoned.Rule { arrival: zoned.Flights { zones: (1, 1) } },
    zoned.Rule { arrival: zoned.Flights { carrier: Carrier("BA"), zones: (1, 2) } },
    zoned.Rule {
      arrival: zoned.Flights { status: :domestic },
      departure: zoned.Flights { zones: (1, 2) },
    },
    zoned.Rule { departure: zoned.Flights { status: :domestic } },
    zoned.Rule { departure: zoned.Flights { status: :international } },
    zoned.Rule { departure: zoned.Flights { status: :domestic, zones: (3, 3) } },
    zoned.Rule {},
  ]
}

pub const route_losers: List<Size> = [2, 6]

// Connections, each with the position of the one of those rules that decides it.
pub fn route_cases() -> List<(zoned.Connection, Int)> {
  base = connection(samples.connection("BA 1", "AA 2"))
  (ba, aa) = (base.arrival, base.departure)
  [
    (zoned.Flight { ..ba, zone: 2 }, aa, 0),
    (zoned.Flight { ..aa, zone: 2 }, ba, 7),
    (zoned.Flight { ..ba, zone: 1, status: :international }, aa, 1),
    (zoned.Flight { ..ba, zone: 3, status: :domestic }, zoned.Flight { ..aa, zone: 2 }, 3),
    (zoned.Flight { ..ba, status: :domestic }, zoned.Flight { ..aa, zone: 3 }, 7),
    (ba, zoned.Flight { ..aa, zone: 3, status: :domestic }, 4),
    (ba, zoned.Flight { ..ba, zone: 17_576, status: :international }, 5),
    (ba, zoned.Flight { ..aa, zone: 1 }, 7),
  ].map(((arrival, departure, rule)) => (zoned.Connection { ..base, arrival, departure }, rule))
}
