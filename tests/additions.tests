// Adding airports to a table that's already built.

import layover { AddError, Airport, Country, Decision, Flights, Rule, Table }
import ./places { anything, ba_from, from, to }
import ./samples { airports, connection, listed }

fn sample_table() -> Table {
  us_to_india = Rule { ..from("US", 150), departure: to("IN").departure }
  layover.build([ba_from("JFK"), us_to_india, from("US", 100), anything], airports: airports())
}

// Adds an airport that's written like "LAX US".
fn add(edit table: Table, entry: Str) {
  table.add_airport(Airport(entry[..3]), Country(entry[4..]))
}

fn rule_for(table: Table, arrival: Str, onward: Str) -> Size? {
  table.lookup(connection(arrival, "BA 2 {onward}"))?.rule
}

test "an added airport gets its country's rules, and other flights keep theirs" {
  var table = sample_table()
  query = connection("BA 1 LAX", "BA 2 EDI")
  expect table.check(query, 60) == :allowed(Decision { rule: 3, minutes: 60 })

  add(edit table, "LAX US")
  needed = Decision { rule: 2, minutes: 100 }
  expect table.check(query, 100) == :allowed(needed)
  expect table.check(query, 99) == :too_short(needed)
  expect rule_for(table, "BA 1 JFK", "EDI") == 0
  expect rule_for(table, "BA 1 SFO", "EDI") == 3
  expect rule_for(table, "BA 1", "EDI") == 3
}

test "added airports count for arrivals and departures, alone and in batches" {
  var table = sample_table()
  expect rule_for(table, "AA 1 BOS", "BOM") == 2
  add(edit table, "BOM IN")
  expect rule_for(table, "AA 1 BOS", "BOM") == 1

  add(edit table, "LAX US")
  cases = [
    (connection("AA 1 LAX", "BA 2 BOM"), Decision { rule: 1, minutes: 150 }),
    (connection("AA 1 BOM", "BA 2 LAX"), Decision { rule: 3, minutes: 60 }),
    (connection("AA 1 LAX", "BA 2 DUB"), Decision { rule: 2, minutes: 100 }),
  ]

  for (query, decision) in cases { expect table.lookup(query) == decision }
  batch = table.lookup_all(List.filled_by(300, at => cases[at % 3].0))
  expect batch == List<Decision?>.filled_by(300, at => cases[at % 3].1)
}

test "an airport may be added again in the same country" {
  var table = sample_table()
  add(edit table, "JFK US")
  expect rule_for(table, "BA 1 JFK", "DEL") == 0

  add(edit table, "LAX US")
  add(edit table, "LAX US")
  expect rule_for(table, "BA 1 LAX", "DEL") == 1
}

test "an airport that's listed in another country is refused, and the table goes on as it was" {
  var table = sample_table()
  expect add(edit table, "BOS GB") fails :in_another_country(airport, country)
    and "{airport} {country}" == "BOS US"
  expect rule_for(table, "AA 1 BOS", "EDI") == 2
  expect add(edit table, "DUB US") fails :in_another_country(airport, country)
    and "{airport} {country}" == "DUB IE"
  expect rule_for(table, "AA 1 DUB", "EDI") == 3
  expect add(edit table, "LAX US") succeeds
}

test "an airport may be the first in its country, and then stays in it" {
  var table = sample_table()
  add(edit table, "CDG FR")
  expect rule_for(table, "AA 1 CDG", "DEL") == 3
  expect add(edit table, "CDG US") fails :in_another_country(airport, country)
    and "{airport} {country}" == "CDG FR"
  expect rule_for(table, "AA 1 CDG", "DEL") == 3
}

test "a refusal to move an airport says where it's listed, and what can move it" {
  var table = layover.build([from("GB", 100), anything], airports: listed(["EDI GB"]))
  add(edit table, "GLA UK")
  expect add(edit table, "GLA GB") fails :in_another_country(airport, country)
    and "{airport} {country}" == "GLA UK"
  expect add(edit table, "GLA GB") fails error
    and "{error}".contains("GLA is already listed in UK, and only a new build can move it")
  expect rule_for(table, "BA 1 GLA", "EDI") == 1
  expect add(edit table, "EDI IE") fails :in_another_country(airport, country)
    and "{airport} {country}" == "EDI GB"
  expect add(edit table, "EDI IE") fails error and "{error}".contains("EDI is already listed in GB")
}

test "a table whose rules name no place accepts every addition, and stays as it was" {
  international = Rule { arrival: Flights { status: :international }, minutes: 90 }
  var table = layover.build([international, anything], airports: each(airports(), []))
  size = table.memory_size()
  expect rule_for(table, "BA 1 LAX international", "EDI") == 0

  add(edit table, "LAX US")
  add(edit table, "JFK GB")
  expect rule_for(table, "BA 1 LAX international", "EDI") == 0
  expect table.memory_size() == size
}

test "a country whose listed airports are all named takes one more build, and only one" {
  rules = [ba_from("DUB"), from("IE", 100), anything]
  var table = layover.build(rules, airports: airports())
  expect add(edit table, "ORK IE") fails :needs_rebuild(airport, country)
    and airport == Airport("ORK")
    and country == Country("IE")
  expect rule_for(table, "AA 1 ORK", "EDI") == 2

  // The refused airport wasn't listed, and those that were need no build.
  expect add(edit table, "ORK IE") fails :needs_rebuild(_, _)
  expect add(edit table, "DUB IE") succeeds
  expect add(edit table, "EDI IE") fails :in_another_country(_, _)

  table = layover.build(rules, airports: airports(["ORK IE"]))
  add(edit table, "SNN IE")
  expect rule_for(table, "BA 1 SNN", "EDI") == 1
}

test "a build with the table's own airport list keeps what was added" {
  rules = [ba_from("DUB"), from("IE", 100), from("US", 120), anything]
  var table = layover.build(rules, airports: listed(["JFK US", "DUB IE"]))
  add(edit table, "LAX US")
  expect add(edit table, "ORK IE") fails :needs_rebuild(_, _)
  expect table.airport_list() == listed(["DUB IE", "JFK US", "LAX US"])

  table = layover.build(rules, airports: table.airport_list() + listed(["ORK IE"]))
  expect table.check(connection("AA 1 LAX", "BA 2"), 60)
    == :too_short(Decision { rule: 2, minutes: 120 })
  expect rule_for(table, "AA 1 ORK", "EDI") == 1
  expect rule_for(table, "BA 1 DUB", "EDI") == 0
}

const jumbled: List<Text> = ["JFK US", "ZZZ ZZ", "BOS US", "jfk us", "CDG FR"]

test "a table's airport list has each airport once, in alphabetical order" {
  var table = layover.build([from("US", 100), anything], airports: listed(jumbled))
  in_order = listed(["BOS US", "CDG FR", "JFK US", "ZZZ ZZ"])
  expect table.airport_list() == in_order

  add(edit table, "AAA AA")
  add(edit table, "JFK US")
  expect add(edit table, "BOS GB") fails :in_another_country(_, _)
  expect table.airport_list() == listed(["AAA AA"]) + in_order
}

test "a table whose rules name no place has an empty airport list" {
  var table = layover.build([anything], airports: listed(jumbled))
  expect table.airport_list() == []
  for entry in ["AAA AA", "JFK US", "BOS GB"] { add(edit table, entry) }
  expect table.airport_list() == []
}

test "a country that no rule names takes new airports, even if its others are all named" {
  var table = layover.build([from("DUB"), anything], airports: airports())
  add(edit table, "ORK IE")
  expect rule_for(table, "BA 1 ORK", "EDI") == 1
}

test "an addition can't make a rule win that's listed as never winning" {
  var table = layover.build([from("JFK"), from("BOS"), from("US")], airports: airports())
  expect add(edit table, "LAX US") fails :needs_rebuild(_, _)
  expect table.never_winning == [2] and rule_for(table, "BA 1 LAX", "EDI") is none
}

test "a refused addition is told in a user's words" {
  expect "{AddError.in_another_country(Airport("bos"), Country("us"))}"
    == "the airport BOS is already listed in US, and only a new build can move it, "
      + "so correct it in the table's own airport list and build with that"
  expect "{AddError.needs_rebuild(Airport("ORK"), Country("IE"))}"
    == "this table can't take a new airport in IE, "
      + "so build it again with the table's own airport list and ORK"
}
