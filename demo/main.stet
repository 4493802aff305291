// A booking page's check of some connections at a made-up airport.

import time { Date }

import layover { Carrier, Connection, Flight, Flights, Rule, Terminal }

// The first rule that matches decides, so exceptions come before defaults.
fn airport_rules() -> List<Rule> {
  [
    // In summer, BA's flights 100 to 199 need two hours to reach any of AA's.
    Rule {
      arrival: Flights { carrier: Carrier("BA"), numbers: (100, 199) },
      departure: Flights { carrier: Carrier("AA") },
      first_date: Date { year: 2027, month: 6, day: 1 },
      last_date: Date { year: 2027, month: 8, day: 31 },
      minutes: 120,
    },
    Rule {
      arrival: Flights { terminal: Terminal("5") },
      departure: Flights { terminal: Terminal("3") },
      minutes: 90,
    },

    // This exception is too far down the list, since the rule above takes all of its connections.
    Rule {
      arrival: Flights { carrier: Carrier("IB"), terminal: Terminal("5") },
      departure: Flights { terminal: Terminal("3") },
      minutes: 75,
    },
    Rule { minutes: 60 },
  ]
}

fn main() {
  table = layover.build(airport_rules(), memory_limit: 1 << 20)
  Console.print("The tables take {table.memory_size().with_commas()} bytes.")
  for rule in table.never_winning { Console.print("Rule {rule} can never win.") }

  arrival = Flight { carrier: Carrier("BA"), number: 117, terminal: Terminal("5") }
  departure = Flight { carrier: Carrier("AA"), number: 51, terminal: Terminal("3") }
  for (month, minutes) in [(5, 89), (5, 90), (7, 90), (7, 120)] {
    date = Date { year: 2027, month, day: 14 }
    answer = match table.check(Connection { arrival, departure, date }, minutes) {
      :allowed(needed) => "allowed by rule {needed.rule}"
      :too_short(needed) => "too short, as rule {needed.rule} needs {needed.minutes}"
      :no_rule => "not covered by any rule"
    }

    Console.print("BA 117 to AA 51 on {date}, with {minutes} minutes: {answer}.")
  }
}
