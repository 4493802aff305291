import ../as_zoned
import ../codes { Carrier, Terminal }
import ../tests/samples { flight }
import ../tests/workloads
import ../zoned { Flights, Rule }

fn arrival_rules() -> Patterns {
  Patterns(
    [
      Flights { carrier: Carrier("BA"), numbers: (100, 199) },
      Flights { carrier: Carrier("BA"), terminal: Terminal("5") },
      Flights { numbers: (9999, 9999) },
    ].map(arrival => Rule { arrival })
  )
}

fn ample() -> Budget { Budget { bytes: 1 << 30, steps: 1 << 30 } }

fn kinds_of(rules: Patterns) -> Kinds {
  var budget = ample()
  Kinds(rules, edit budget)
}

test "flights share a class unless one of the given rules tells them apart" {
  var budget = ample()
  rules = arrival_rules()

  // BA has four runs, which start at 1, 100, 200 and 9999, for each of two classes of terminals.
  kinds = kinds_of(rules).samples(1)
  expect classify(kinds, rules, [], :arrival, edit budget).of == [0, 0, 0, 0, 0, 0, 0, 0]
  expect classify(kinds, rules, [0], :arrival, edit budget).of == [0, 1, 0, 0, 0, 1, 0, 0]

  both = classify(kinds, rules, [0, 1], :arrival, edit budget)
  expect both.of == [0, 1, 0, 0, 2, 3, 2, 2]
  expect both.examples == [kinds[0], kinds[1], kinds[4], kinds[5]]
}

test "the tables find a flight's carrier and its kind" {
  var budget = ample()
  rules = arrival_rules()
  tables = FlightTables(rules, kinds_of(rules), edit budget)
  expect tables.size() == ample().bytes - budget.bytes

  for (text, carrier, kind) in [
    ("AA 1", 0, 0),
    ("AA 150 5", 0, 6),
    ("ZZ 9999 4", 0, 1),
    ("BA 99", 1, 2),
    ("BA 100 5", 1, 9),
    ("BA 199 3", 1, 3),
    ("BA 200", 1, 4),
    ("BA 9999 5", 1, 11),
  ] {
    expect tables.find(as_zoned.flight(flight(text))) == (carrier, kind)
  }
}

test "a carrier only has lanes for the routes that its own rules, or everyone's, tell apart" {
  rules = Patterns(
    [
      Flights { carrier: Carrier("BA"), numbers: (1, 99), zones: (1, 3) },
      Flights { carrier: Carrier("BA"), zones: (2, 2) },
      Flights { carrier: Carrier("AA"), zones: (5, 5) },
      Flights { status: :domestic },
    ].map(arrival => Rule { arrival })
  )

  expect kinds_of(rules).lanes.map(lanes => lanes.count()) == [2, 2 * 3 * 2, 2 * 2]

  var budget = Budget { ..ample(), bytes: 200 }
  expect Kinds(rules, edit budget) fails :too_large
}

test "routes that can't fit for every carrier are given up after the first" {
  by_zone =
    List.filled_by(100, at => Rule { arrival: Flights { zones: (u16(at + 1), u16(at + 1)) } })
  rules = Patterns(by_zone + as_zoned.rules(workloads.carrier_defaults(9)))

  // They add 100 lanes to each of ten classes of carriers, and grouping them takes 30,906 steps.
  var budget = Budget { bytes: 16 * 100 * 10 - 1, steps: 31_000 }
  expect Kinds(rules, edit budget) fails :too_large
  budget = Budget { ..ample(), bytes: 16 * 100 * 10 }
  expect Kinds(rules, edit budget) succeeds
}

test "a run can start at any number of a stretch" {
  single = each(1, 2, 62, 63, 64, 65, 127, 128, 9983, 9984, 9998, 9999)
  var budget = ample()
  rules = Patterns([Rule { departure: Flights { numbers: (single, single) } }])
  tables = FlightTables(rules, kinds_of(rules), edit budget)
  for number in 1..=max_flight_number {
    run = Int(single > 1 and number >= single) + Int(number > single)
    expect tables.find(Flight { carrier: Carrier("BA"), number }) == (0, run)
  }
}

test "too many kinds for four bytes are unsuited" {
  set_time_limit(120s)
  var budget = ample()
  rules = Patterns(
    as_zoned.rules(
      workloads.open_ranges(1, 2000)
        + workloads.carrier_defaults(1200)
        + workloads.terminal_defaults(1200)
    )
  )

  expect FlightTables(rules, kinds_of(rules), edit budget) fails :past(:table_length)
}

test "a carrier can have as many classes as two bytes can count, and no more" {
  set_time_limit(120s)
  var budget = ample()
  number_count = each(255, 256)
  by_terminal = as_zoned.rules(workloads.terminal_defaults(511 - number_count))
    .map(rule => { Rule { arrival: rule.departure } })

  // The numbers and the terminals that no rule names have a class too.
  rules = Patterns(as_zoned.rules(workloads.single_flights(number_count - 1)) + by_terminal)
  samples = kinds_of(rules).samples(1)
  positions = List.filled_by(rules.list.size, at => at)
  if number_count == 255 {
    expect classify(samples, rules, positions, :arrival, edit budget).examples.size == 255 * 257
  } else {
    expect classify(samples, rules, positions, :arrival, edit budget) fails :past(:flight_classes)
  }
}
