// Turns a caller's rules and connections into those that the pairings take, for the pairings'
// tests.

import ./rules { Connection, Flight, Rule }
import ./zoned

pub fn rules(list: [Rule]) -> List<zoned.Rule> { list.map(rule => zoned.Rule(rule)) }

pub fn connection(given: Connection) -> zoned.Connection { zoned.Connection(given) }

pub fn flight(given: Flight) -> zoned.Flight { zoned.Flight(given) }
