import random

import ../rules { Rule }
import ../tests/samples { date }
import ./patterns { Patterns }

// These are at the ends of months, of years and of the calendar, with long gaps between some.
fn awkward_dates() -> List<Date> {
  [
    "0000-01-01", "0000-01-02", "0000-01-31", "2026-12-31", "2027-01-01", "2027-01-30",
    "2027-01-31", "2027-02-28", "2027-03-01", "2027-05-15", "2028-02-28", "2028-02-29",
    "9999-12-30", "9999-12-31",
  ].map(text => date(text))
}

fn applies(rule: Rule, day: Date) -> Bool {
  not (rule.first_date is some(first) and day < first)
    and not (rule.last_date is some(last) and day > last)
}

test "each row gives the first of its rules that applies on a date" (seed: u32) {
  var rng = random.new(seed)
  dates = awkward_dates()
  rules = List.filled_by(rng.below(8), _ => {
    ends = [dates[rng.below(dates.size)], dates[rng.below(dates.size)]].sorted()
    Rule {
      first_date: if rng.chance(0.8) { ends[0] } else { none },
      last_date: if rng.chance(0.8) { ends[1] } else { none },
      minutes: 0,
    }
  })

  classes =
    List.filled_by(5, _ => List.filled_by(rules.size, at => at).filter(_ => rng.chance(0.6)))
  var budget = Budget { bytes: 1 << 30, steps: 1 << 30 }, writer = RowWriter(rules.size)
  rows = classes.map(matching => writer.row(Patterns(rules).list, matching, edit budget))
  table = writer.finish(edit budget)
  expect table.size() == (1 << 30) - budget.bytes

  for day in dates.flat_map(day => [-40, -1, 0, 1, 40].filter_map(days => day.plus_days(days))) {
    for at, matching in classes {
      expected = matching.first_where(rule => applies(rules[rule], day)) else rules.size
      expect table.winner(rows[at], table.day(day)) == expected
    }
  }
}

test "a list with too many rules for a winner's two bytes is unsuited" {
  _ = RowWriter(0xffff)
  expect RowWriter(0x1_0000) fails Unsuited {}
}
