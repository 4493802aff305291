import ../as_zoned
import ../tests/samples
import ../zoned { Flights }

// Returns each run's first and last flight number, and its class.
fn number_runs(rules: [Rule]) -> List<(Int, Int, Int)> {
  Field.arrival_number.classify(rules).runs
    .map(run => (run.span.start + 1, run.span.end, run.class))
}

test "with no rules, a field has one class" { expect number_runs([]) == [(1, 9999, 0)] }

test "values that no rule tells apart share a class, even if they aren't neighbors" {
  expect number_runs(as_zoned.rules(samples.rules())) == [(1, 99, 0), (100, 199, 1), (200, 9999, 0)]
}

test "overlapping ranges make a class of their own, unless the first always wins there" {
  first = Rule { arrival: Flights { numbers: (1, 20) } }
  second = Rule { arrival: Flights { numbers: (10, 9999) } }
  seasonal = Rule { ..first, last_date: samples.date("2027-01-01") }
  expect number_runs([seasonal, second]) == [(1, 9, 0), (10, 20, 1), (21, 9999, 2)]
  expect number_runs([first, second]) == [(1, 20, 0), (21, 9999, 1)]
}

test "a key is one that its field has" (connection: Connection) {
  expect Field.all.size == field_count
  for field in Field.all { expect 0 <= field.key(connection) < field.key_count }
}

test "a date's key counts the days since the year 0 began" {
  for year in 0..=9999 {
    for month in 1..=12 {
      date = Date { year, month, day: 1 + year % 28 }
      expect date_key(date) == date.day_number() - first_day
    }
  }
}
