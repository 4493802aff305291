import ../codes { Carrier, Terminal }
import ../rules { Flights, Rule }
import ../tests/samples { flight }

fn arrival_rules() -> Patterns {
  Patterns(
    [
      Flights { carrier: Carrier("BA"), numbers: (100, 199) },
      Flights { carrier: Carrier("BA"), terminal: Terminal("5") },
      Flights { numbers: (9999, 9999) },
    ].map(arrival => Rule { arrival, minutes: 60 })
  )
}

fn ample() -> Budget { Budget { bytes: 1 << 30, steps: 1 << 30 } }

test "flights share a class unless one of the given rules tells them apart" {
  var budget = ample()
  rules = arrival_rules()

  // BA has four runs, which start at 1, 100, 200 and 9999, and each has two classes of terminals.
  kinds = Kinds(rules, :arrival, edit budget).samples(1)
  expect classify(kinds, rules, [], :arrival, edit budget).of == [0, 0, 0, 0, 0, 0, 0, 0]
  expect classify(kinds, rules, [0], :arrival, edit budget).of == [0, 0, 1, 1, 0, 0, 0, 0]

  both = classify(kinds, rules, [0, 1], :arrival, edit budget)
  expect both.of == [0, 1, 2, 3, 0, 1, 0, 1]
  expect both.examples == kinds.first_items(4).list()
}

test "the tables find a flight's carrier and its kind" {
  var budget = ample()
  rules = arrival_rules()
  kinds = Kinds(rules, :arrival, edit budget)
  places = List.filled_by(12, kind => Place { pair_class: 0, column: 0, row: u32(kind) })
  tables = FlightTables(rules, :arrival, kinds, places, edit budget)
  expect tables.size() == ample().bytes - budget.bytes

  for (text, carrier, kind) in [
    ("AA 1", 0, 0),
    ("AA 150 5", 0, 1),
    ("ZZ 9999 4", 0, 2),
    ("BA 99", 1, 4),
    ("BA 100 5", 1, 7),
    ("BA 199 3", 1, 6),
    ("BA 200", 1, 8),
    ("BA 9999 5", 1, 11),
  ] {
    (class, place) = tables.find(flight(text))
    expect (Int(class), Int(place.row)) == (carrier, kind)
  }
}

test "too many kinds for two bytes are unsuited" {
  var budget = ample()
  rules = List.filled_by(300, at => {
    terminal = Terminal(at.to_radix(36))
    Rule { arrival: Flights { numbers: (at + 1, at + 1), terminal }, minutes: 60 }
  })

  expect Kinds(Patterns(rules), :arrival, edit budget) fails Unsuited {}
}
