import ../as_zoned
import ../codes { Carrier }
import ../rules as given { Rule }
import ../tests/samples { date }
import ../tests/small_world

fn losers(rules: [Rule], steps: Int = 1 << 40) -> List<Size> {
  var budget = Budget { bytes: 0, steps }
  never_winning(Patterns(as_zoned.rules(rules)), edit budget)
}

test "the rules that never win are those that decide no connection" (seed: u32, count: u8) {
  set_time_limit(120s)
  rules = small_world.random_rules(seed, count)
  expect losers(rules) == small_world.never_winning(rules)
}

test "one day is enough for a rule to win, and only if that day exists" {
  (year, expected) = each((2027, List<Size>.filled(1, 2)), (2028, List<Size>()))
  expect losers([
    Rule { last_date: date("{year}-02-28"), minutes: 40 },
    Rule { first_date: date("{year}-03-01"), minutes: 50 },
    Rule { minutes: 60 },
  ]) == expected
}

test "rules that name every carrier are left to the search" {
  rules = List.filled_by(codes.carrier_count, code => {
    Rule { departure: given.Flights { carrier: Carrier(code.to_radix(36, 2)) }, minutes: 30 }
  })

  expect losers(rules) fails :past(:carrier_codes)
  expect losers(rules[1..] + [Rule { minutes: 60 }]) == []
}

test "the work stops when the budget is spent" {
  expect losers(samples.rules() + samples.rules(), steps: 3) fails :past(:work)
}
