// Splitting the tables by carrier only suits some lists of rules. A budget ends the attempt early
// on the others, which are then left to the search for a pairing.

// The rules don't suit this layout. A caller of the package never sees this.
pub data Unsuited {}

// What's left to spend. A step is about one test of a rule.
pub data Budget { bytes: Int, steps: Int }

pub fn Budget.expect_bytes(self, count: Size) fails Unsuited {
  if count > @bytes { fail Unsuited {} }
}

pub fn Budget.spend_bytes(edit self, count: Size) fails Unsuited {
  @expect_bytes(count)
  @bytes -= count
}

pub fn Budget.spend_steps(edit self, count: Size) fails Unsuited {
  if count > @steps { fail Unsuited {} }
  @steps -= count
}

// Most of the tables have two bytes for a number.
pub fn narrow(number: Int) -> u16 fails Unsuited { u16.of(number) else fail Unsuited {} }
