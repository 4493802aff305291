// Looks up how long a passenger needs to change planes at one airport.

pub module

import ./codes

pub type Carrier = codes.Carrier
pub type Terminal = codes.Terminal
pub type BadCode = codes.BadCode
