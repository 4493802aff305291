import ./tests/samples { connection, date }

test "the tables give the answers that were worked out by hand" {
  table = build(samples.rules())
  for (query, rule) in samples.cases() { expect table.lookup(query)?.rule == rule }
}

test "a connection of exactly the required minutes is allowed" {
  table = build(samples.rules())
  query = connection("BA 1", "LH 2")
  needed = Decision { rule: 3, minutes: 60 }
  expect table.check(query, 60) == :allowed(needed)
  expect table.check(query, 59) == :too_short(needed)
  expect table.check(connection("LH 2", "BA 1"), 600) == :no_rule
}

test "with no rules, nothing matches" (query: Connection) { expect build([]).lookup(query) is none }

test "a range that ends before it starts is refused" {
  bad = each(
    Rule { arrival: Flights { numbers: (2, 1) }, minutes: 5 },
    Rule { departure: Flights { numbers: (9999, 1) }, minutes: 5 },
    Rule { first_date: date("2027-01-02"), last_date: date("2027-01-01"), minutes: 5 },
  )

  expect build(samples.rules() + [bad]) fails :backwards_range(4)
}

test "a rule that several earlier ones cover between them never wins" {
  expect build([
    Rule { arrival: Flights { numbers: (1, 4999) }, minutes: 30 },
    Rule { arrival: Flights { numbers: (5000, 9999) }, last_date: date("2027-02-28"), minutes: 40 },
    Rule { first_date: date("2027-03-01"), minutes: 50 },
    Rule { minutes: 60 },
  ]).never_winning == [3]
}

test "a leap day is enough for a rule to win" {
  expect build([
    Rule { last_date: date("2028-02-28"), minutes: 40 },
    Rule { first_date: date("2028-03-01"), minutes: 50 },
    Rule { minutes: 60 },
  ]).never_winning == []
}

test "of two equal rules, the second never wins" {
  expect build(samples.rules()).never_winning == []
  expect build(samples.rules() + samples.rules()).never_winning == [4, 5, 6, 7]
}

test "naming every carrier leaves nothing for a default, but naming every terminal does" {
  characters = List.filled_by(36, digit => digit.to_radix(36))
  pairs = characters.flat_map(first => characters.map(second => first + second))
  default = Rule { minutes: 60 }
  by_carrier = pairs.map(code => Rule { arrival: Flights { carrier: Carrier(code) }, minutes: 30 })
  expect build(by_carrier + [default]).never_winning == [1296]

  by_terminal = (characters + pairs).map(code => {
    Rule { departure: Flights { terminal: Terminal(code) }, minutes: 30 }
  })

  table = build(by_terminal + [default])
  expect table.never_winning == []
  expect table.lookup(connection("BA 1 5", "BA 2")) == Decision { rule: 1332, minutes: 60 }
}
