// Rules that go by a status, an airport or a country, in cases that were worked out by hand.

import layover { Airport, BuildError, Carrier, Decision, Flights, Rule, Status }
import ./samples { airports, connection, place }

pub fn from(code: Str, minutes: Int = 60) -> Rule {
  Rule { arrival: Flights { place: place(code) }, minutes }
}

pub fn to(code: Str) -> Rule {
  Rule { departure: Flights { place: place(code) }, minutes: 60 }
}

fn between(arrival: Status, departure: Status, minutes: Int) -> Rule {
  Rule { arrival: Flights { status: arrival }, departure: Flights { status: departure }, minutes }
}

pub fn ba_from(code: Str, first: Int = 1, last: Int = 9999) -> Rule {
  arrival = Flights { carrier: Carrier("BA"), numbers: (first, last), place: place(code) }
  Rule { arrival, minutes: 50 }
}

pub const anything = Rule { minutes: 60 }

test "a status is taken as given, with or without a list of airports" {
  table = layover.build(
    [
      between(:domestic, :domestic, 30),
      between(:domestic, :international, 60),
      between(:international, :domestic, 90),
      between(:international, :international, 75),
      Rule { minutes: 120 },
    ],
    airports: each(airports(), []),
  )

  onward = "BA 2 EDI domestic"
  needed = Decision { rule: 2, minutes: 90 }
  expect table.check(connection("BA 1 JFK international", onward), 90) == :allowed(needed)
  expect table.check(connection("BA 1 JFK international", onward), 89) == :too_short(needed)
  expect table.lookup(connection("BA 1 DUB domestic", onward))?.rule == 0
  expect table.lookup(connection("BA 1 EDI", onward))?.rule == 4
  expect table.never_winning == []
}

test "a place matches the flights whose far airport is listed there" {
  table = layover.build(
    [
      ba_from("JFK"),
      Rule { ..from("US", 150), departure: Flights { place: place("IN") } },
      from("US", 100),
      anything,
    ],
    airports: airports(),
  )

  cases = [
    (connection("BA 1 JFK", "BA 2 DEL"), Decision { rule: 0, minutes: 50 }),
    (connection("AA 1 JFK", "BA 2 DEL"), Decision { rule: 1, minutes: 150 }),
    (connection("BA 1 BOS", "BA 2 EDI"), Decision { rule: 2, minutes: 100 }),
    (connection("BA 1 DEL", "BA 2 JFK"), Decision { rule: 3, minutes: 60 }),
    (connection("BA 1 LAX", "BA 2 DEL"), Decision { rule: 3, minutes: 60 }),
    (connection("BA 1", "BA 2 DEL"), Decision { rule: 3, minutes: 60 }),
  ]

  for (query, decision) in cases { expect table.lookup(query) == decision }
  batch = table.lookup_all(List.filled_by(600, at => cases[at % 6].0))
  expect batch == List<Decision?>.filled_by(600, at => cases[at % 6].1)
}

test "a country covers its airports, and they cover it only if they're all named" {
  expect layover.build([from("US"), from("JFK")], airports: airports()).never_winning == [1]

  rules = [from("JFK"), from("BOS"), from("US")]
  expect layover.build(rules, airports: airports()).never_winning == [2]

  table = layover.build(rules, airports: airports(["LAX US"]))
  expect table.never_winning == []
  expect table.lookup(connection("BA 1 LAX", "BA 2"))?.rule == 2
}

test "naming every country leaves the flights with no listed airport" {
  rules = [from("US"), from("IE"), from("IN"), from("GB"), anything]
  expect layover.build(rules, airports: airports()).never_winning == []
}

test "places and flight numbers cover a rule between them" {
  table = layover.build(
    [
      ba_from("US", 1, 99),
      ba_from("JFK", 100, 199),
      ba_from("JFK", 50, 150),
      ba_from("US", 50, 150),
    ],
    airports: airports(),
  )

  expect table.never_winning == [2]
  expect table.lookup(connection("BA 120 BOS", "BA 2"))?.rule == 3
  expect table.lookup(connection("BA 151 BOS", "BA 2")) is none
}

test "mistakes fail the build in order, and before the memory limit does" {
  limit = each(0, layover.default_memory_limit)
  var rules = [anything, to("UK"), from("LAX")]
  expect layover.build(rules, limit, airports()) fails :unlisted_place(1, named)
    and named == place("UK")
  expect layover.build([anything, to("GB"), from("LAX")], limit, airports()) fails :unlisted_place(
    2,
    named,
  ) and named == place("LAX")

  contradictory = airports(["JFK US", "DUB GB", "BOS GB"])
  for list in [rules.list(), []] {
    expect layover.build(list, limit, contradictory) fails :two_countries(airport)
      and airport == Airport("DUB")
  }

  rules[2].arrival.numbers = (200, 100)
  expect layover.build(rules, limit, contradictory) fails :backwards_range(2)
}

test "if both of a rule's places are wrong, the error gives the arrival's" {
  rule = Rule { ..from("JFK"), departure: to("US").departure }
  expect layover.build([rule]) fails :unlisted_place(0, named) and named == place("JFK")
}

test "each mistake is told in a user's words" {
  expect "{BuildError.two_countries(Airport("dub"))}"
    == "the airport list gives DUB two different countries"
  expect "{BuildError.unlisted_place(2, place("LAX"))}"
    == "rule 2 names the airport LAX, which isn't in the airport list"
  expect "{BuildError.unlisted_place(1, place("UK"))}"
    == "rule 1 names the country UK, which has no airport in the airport list"
}
