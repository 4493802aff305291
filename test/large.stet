// Runs the built package at full size.

import time { Date }

import layover { Carrier, Connection, Decision, Flight, Flights, Rule }
import ../tests/full_size { check_answers, check_refusal }
import ../tests/workloads

// With a rule for each pair of 260 carriers, there are too many for cells of two bytes.
fn check_wide_cells() {
  carriers = List.filled_by(260, at => Carrier((36 + at).to_radix(36)))
  pairs = carriers.flat_map(from => carriers.map(to => (from, to)))
  table = layover.build(pairs.map(((from, to)) => {
    Rule { arrival: Flights { carrier: from }, departure: Flights { carrier: to }, minutes: 45 }
  }))

  for rule, (from, to) in pairs {
    connection = Connection {
      arrival: Flight { carrier: from, number: 1 },
      departure: Flight { carrier: to, number: 2 },
      date: Date { year: 2027, month: 3, day: 1 },
    }

    if table.lookup(connection) != Decision { rule, minutes: 45 } {
      panic("rule {rule} should win")
    }
  }

  if not table.never_winning.is_empty() { panic("every pair's rule wins") }
}

fn main() {
  check_answers(workloads.hub(1, 5000), 16 << 20)
  check_answers(workloads.hub(1, 20_000), 24 << 20)
  check_answers(workloads.booking_hub(1, 5000), 1 << 20)

  // In this order, rules for one carrier often come before those for a pair.
  check_answers(workloads.booking_hub(2, 5000, 40).sorted_by(rule => rule.minutes), 2 << 20)
  check_answers(workloads.tangle(1, 300), layover.default_memory_limit)
  check_refusal(workloads.tangle(1, 1000), "too much work")
  check_refusal(workloads.tangle(1, 5000), "too much work")
  check_wide_cells()
}
