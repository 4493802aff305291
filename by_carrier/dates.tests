import random

import ../tests/samples { date }
import ../zoned { Rule }
import ./patterns { Patterns }

// These are at the ends of months, of years and of the calendar, with long gaps between some.
fn awkward_dates() -> List<Date> {
  [
    "0000-01-01", "0000-01-02", "0000-01-31", "2026-12-31", "2027-01-01", "2027-01-30",
    "2027-01-31", "2027-02-28", "2027-03-01", "2027-05-15", "2028-02-28", "2028-02-29",
    "9999-12-30", "9999-12-31",
  ].map(text => date(text))
}

fn applies(rule: Rule, day: Date) -> Bool {
  not (rule.first_date is some(first) and day < first)
    and not (rule.last_date is some(last) and day > last)
}

test "a date's class is among a rule's classes exactly when the rule applies on it" (seed: u32) {
  var rng = random.new(seed)
  dates = awkward_dates()
  rules = List.filled_by(rng.below(8), _ => {
    ends = [dates[rng.below(dates.size)], dates[rng.below(dates.size)]].sorted()
    Rule {
      first_date: if rng.chance(0.8) { ends[0] } else { none },
      last_date: if rng.chance(0.8) { ends[1] } else { none },
    }
  })

  patterns = Patterns(rules).list
  groups = List.filled_by(5, _ => List.filled_by(rules.size, at => at).filter(_ => rng.chance(0.6)))
  var budget = Budget { bytes: 1 << 30, steps: 1 << 30 }, writer = CalendarWriter()
  written = groups.map(positions => writer.add(patterns, positions))
  calendars = writer.finish(edit budget)
  expect calendars.size() == (1 << 30) - budget.bytes

  for day in dates.flat_map(day => [-40, -1, 0, 1, 40].filter_map(days => day.plus_days(days))) {
    for at, calendar in written {
      class = calendars.class(calendar.number, calendars.day(day))
      expect class < calendar.starts.size
      for rule in groups[at] {
        expect calendar.classes_of(patterns[rule].days).has(class) == applies(rules[rule], day)
      }
    }
  }
}
