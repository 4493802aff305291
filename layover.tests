import ./tests/samples { connection, date }

test "the tables give the answers that were worked out by hand" {
  table = build(samples.rules())
  for (query, rule) in samples.cases() { expect table.lookup(query)?.rule == rule }
}

test "a connection of exactly the required minutes is allowed" {
  table = build(samples.rules())
  query = connection("BA 1", "LH 2")
  needed = Decision { rule: 3, minutes: 60 }
  expect table.check(query, 60) == :allowed(needed)
  expect table.check(query, 59) == :too_short(needed)
  expect table.check(connection("LH 2", "BA 1"), 600) == :no_rule
}

test "with no rules, nothing matches" (query: Connection) { expect build([]).lookup(query) is none }

test "a range that ends before it starts is refused" {
  bad = each(
    Rule { arrival: Flights { numbers: (2, 1) }, minutes: 5 },
    Rule { departure: Flights { numbers: (9999, 1) }, minutes: 5 },
    Rule { first_date: date("2027-01-02"), last_date: date("2027-01-01"), minutes: 5 },
  )

  expect build(samples.rules() + [bad]) fails :backwards_range(4)
}
