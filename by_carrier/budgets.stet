// Splitting the tables by carrier only suits some lists of rules. A budget ends the attempt early
// on the others, which are then left to the search for a pairing.

// What can stop the attempt, other than the tables' size. README.md gives the numbers.
pub type Bound = rule_count | carrier_codes | flight_classes | years | table_length | work

pub Bound is Shown {
  fn text(self) -> Text {
    match self {
      :rule_count => "there are more than 65,535 rules"
      :carrier_codes => "they name all 1,296 carrier codes"
      :flight_classes => "they tell apart more than 65,535 groups of one carrier's flights"
      :years => "they start or stop applying in more than 2,730 different years"
      :table_length => "one of their tables would have more than 4 billion entries"
      :work => "they take too much work, though a higher memory_limit, above 64 MiB, allows more"
    }
  }
}

// Why the rules don't suit this layout.
pub type Unsuited =
  // The finished tables are certain to need more bytes than the budget has.
  | too_large
  // Nothing is known about their size.
  | past(Bound)

// What's left to spend. A step is about one test of a rule.
pub data Budget { bytes: Int, steps: Int }

pub fn Budget.expect_bytes(self, count: Size) fails Unsuited {
  if count > @bytes { fail :too_large }
}

pub fn Budget.spend_bytes(edit self, count: Size) fails Unsuited {
  @expect_bytes(count)
  @bytes -= count
}

pub fn Budget.spend_steps(edit self, count: Size) fails Unsuited {
  if count > @steps { fail :past(:work) }
  @steps -= count
}

// Most of the tables have two bytes for a number.
pub fn narrow(number: Int, bound: Bound) -> u16 fails Unsuited {
  u16.of(number) else fail :past(bound)
}
