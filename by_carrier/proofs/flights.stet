// Why one sample can stand in for a whole class or kind of flights.

part of flights

// None of the rules at these positions tells the two samples apart on this side.
pub spec fn are_alike(
  a: Sample,
  b: Sample,
  rules: [Pattern],
  positions: [Int],
  side: Side,
) -> Bool {
  every at in positions {
    if 0 <= at < rules.size {
      rules[at].on(side).includes(a) == rules[at].on(side).includes(b)
    }
  }
}

pub spec fn Classes.stand_in_for(
  self,
  samples: [Sample],
  rules: [Pattern],
  positions: [Int],
  side: Side,
) -> Bool {
  @of.size == samples.size and every at, class in @of {
    class < @examples.size and are_alike(samples[at], @examples[class], rules, positions, side)
  }
}

spec fn appear_in_order(classes: [u16]) -> Bool {
  every at, class in classes {
    class == 0 or any earlier in 0..at { classes[earlier] == class - 1 }
  }
}
