// Looks up how long a passenger needs to change planes at one airport.

pub module

import ./codes
import ./rules

pub type Carrier = codes.Carrier
pub type Terminal = codes.Terminal
pub type BadCode = codes.BadCode
pub type FlightNumber = rules.FlightNumber
pub type Minutes = rules.Minutes
pub type Flight = rules.Flight
pub type Connection = rules.Connection
pub type Flights = rules.Flights
pub type Rule = rules.Rule
pub type Decision = rules.Decision
pub type Verdict = rules.Verdict
