import random
import time { Date }

import ./as_zoned
import ./tests/plain
import ./tests/plain_losers
import ./tests/samples { connection, date }
import ./tests/small_routes
import ./tests/small_world
import ./tests/workloads

test "the tables give the answers that were worked out by hand" {
  table = build(samples.rules())
  for (query, rule) in samples.cases() { expect table.lookup(query)?.rule == rule }
}

test "a connection of exactly the required minutes is allowed" {
  table = build(samples.rules())
  query = connection("BA 1", "LH 2")
  needed = Decision { rule: 3, minutes: 60 }
  expect table.check(query, 60) == :allowed(needed)
  expect table.check(query, 59) == :too_short(needed)
  expect table.check(connection("LH 2", "BA 1"), 600) == :no_rule
}

test "with no rules, nothing matches" (query: Connection) { expect build([]).lookup(query) is none }

test "a range that ends before it starts is refused" {
  bad = each(
    Rule { arrival: Flights { numbers: (2, 1) }, minutes: 5 },
    Rule { departure: Flights { numbers: (9999, 1) }, minutes: 5 },
    Rule { first_date: date("2027-01-02"), last_date: date("2027-01-01"), minutes: 5 },
  )

  expect build(samples.rules() + [bad]) fails :backwards_range(4)
}

test "a rule that several earlier ones cover between them never wins" {
  expect build([
    Rule { arrival: Flights { numbers: (1, 4999) }, minutes: 30 },
    Rule { arrival: Flights { numbers: (5000, 9999) }, last_date: date("2027-02-28"), minutes: 40 },
    Rule { first_date: date("2027-03-01"), minutes: 50 },
    Rule { minutes: 60 },
  ]).never_winning == [3]
}

test "a leap day is enough for a rule to win" {
  expect build([
    Rule { last_date: date("2028-02-28"), minutes: 40 },
    Rule { first_date: date("2028-03-01"), minutes: 50 },
    Rule { minutes: 60 },
  ]).never_winning == []
}

test "of two equal rules, the second never wins" {
  expect build(samples.rules()).never_winning == []
  expect build(samples.rules() + samples.rules()).never_winning == [4, 5, 6, 7]
}

test "naming every carrier leaves nothing for a default, but naming every terminal does" {
  characters = List.filled_by(36, digit => digit.to_radix(36))
  pairs = characters.flat_map(first => characters.map(second => first + second))
  default = Rule { minutes: 60 }
  by_carrier = pairs.map(code => Rule { arrival: Flights { carrier: Carrier(code) }, minutes: 30 })
  expect build(by_carrier + [default]).never_winning == [1296]

  by_terminal = (characters + pairs).map(code => {
    Rule { departure: Flights { terminal: Terminal(code) }, minutes: 30 }
  })

  table = build(by_terminal + [default])
  expect table.never_winning == []
  expect table.lookup(connection("BA 1 5", "BA 2")) == Decision { rule: 1332, minutes: 60 }
}

test "tables of exactly the memory limit are built, and larger ones are refused" {
  list = each(List<Rule>(), samples.rules(), workloads.hub(1, 300), workloads.tangle(1, 40))
  size = build(list).memory_size()
  expect build(list, size).memory_size() == size
  expect build(list, 0) fails :over_memory_limit(0)

  // Tables that are split by carrier are the faster kind, but aren't always the smaller.
  smallest = min(size, searched_table(list).memory_size())
  expect build(list, smallest).memory_size() == smallest
  expect build(list, smallest - 1) fails :over_memory_limit(_)
}

// Returns the memory_size of tables that are split by carrier, however poorly that suits the rules.
fn size_by_carrier(list: [Rule], airports: [ListedAirport] = []) -> Int {
  (zoned_list, zones) = zoned.convert(list, Atlas(airports))
  (split, _) = joins.build(zoned_list, Budget { bytes: 1 << 30, steps: 1 << 40 })
  zones.size() + split.size() + bytes_per_rule * list.size
}

test "rules that only fit if they're split by carrier are accepted, though that suits them poorly" {
  set_time_limit(120s)
  list = workloads.tangle(1, 20) + workloads.hub(1, 100)
  size = size_by_carrier(list)
  zoned_list = as_zoned.rules(list)
  expect split_by_carrier(zoned_list, first_budget(zoned_list, size)) fails _
  expect build(list, size).layout is :by_carrier(_)
}

test "no rules are refused if either pairing fits" (seed: u32, count: u8) {
  set_time_limit(120s)
  list = small_world.random_rules(seed, count)
  for limit in [size_by_carrier(list), searched_table(list).memory_size()] {
    expect build(list, limit) succeeds
  }
}

// The search's tables have a cell for each day of this rule, which makes them over 3.6 MB.
fn for_all_time() -> Rule {
  Rule { first_date: date("0001-01-01"), last_date: date("9999-01-01"), minutes: 45 }
}

// The work that's counted for these lists grows with the square of their ranges times terminals.
fn laborious_rules(seed: u16, range_count: Size) -> List<Rule> {
  own = Flights { carrier: Carrier("BA") }
  by_terminal = workloads.terminal_defaults(27_000 / range_count).map(rule => {
    Rule { ..rule, arrival: own, departure: Flights { ..own, terminal: rule.departure.terminal } }
  })

  workloads.open_ranges(seed, range_count) + by_terminal + [for_all_time()]
}

test "with up to 300 ranges that name no carrier, rules build if they fit by carrier" (
  seed: u16,
  fewer_ranges: u8,
) {
  set_time_limit(120s)
  list = laborious_rules(seed, 300 - Int(fewer_ranges))
  size = size_by_carrier(list)
  expect build(list, size).memory_size() == size
}

test "such rules get the smaller pairing even if the search's tables fit too" (
  seed: u16,
  fewer_ranges: u8,
  spare: u32,
) {
  set_time_limit(120s)
  list = laborious_rules(seed, 300 - Int(fewer_ranges))
  expect build(list, (8 << 20) + Int(spare)).memory_size() == size_by_carrier(list)
}

test "the build settles for the search's tables if smaller ones would take too much work" {
  set_time_limit(120s)
  list = workloads.open_ranges(2, 150) + laborious_rules(1, 150)
  smaller = size_by_carrier(list)
  expect build(list).memory_size() == searched_table(list).memory_size() > smaller
  expect build(list, smaller).memory_size() == smaller
}

test "a date far in the future doesn't turn a short list's tables into megabytes" {
  for_good = Rule { first_date: date("2027-01-01"), last_date: date("9999-01-01"), minutes: 45 }
  expect build([for_good] + samples.rules()).memory_size() < 50_000
}

test "a hub with a few tangled rules gets the smaller pairing, though the search's would fit" {
  set_time_limit(120s)
  list = workloads.tangle(1, 10) + workloads.hub(1, 150)
  expect build(list).memory_size() == size_by_carrier(list)
}

test "unless the tables are small already, they're the smaller of the two pairings" (
  seed: u16,
  count: u8,
) {
  set_time_limit(120s)
  for list in [
    small_world.random_rules(seed, count),
    workloads.tangle(seed, count % 16) + workloads.hub(seed, count / 2),
  ] {
    size = build(list).memory_size()
    if size > 2008 * list.size {
      expect size == min(size_by_carrier(list), searched_table(list).memory_size())
    }
  }
}

test "whatever the first stage, the smaller pairing is found if it fits" (seed: u16, count: u8) {
  set_time_limit(120s)
  list = as_zoned.rules(workloads.tangle(seed, count % 16) + workloads.hub(seed, count / 4))
  (split, _) = split_by_carrier(list, later_budget(1 << 30))
  (searched, _) = search_for_pairing(list, 1 << 30) else panic("too large")
  smaller = min(split.size(), searched.size())
  first_stage = 1 + Int(seed)
  for room in [smaller - 1, smaller, 1 << 56] {
    // If its first choice doesn't fit, the search can go on to find a smaller one.
    if room >= smaller or search_for_pairing(list, room) is not none {
      expect smaller_pairing(list, room, first_stage).0.size() <= min(smaller, room)
    } else {
      expect smaller_pairing(list, room, first_stage) fails :too_large
    }
  }
}

test "a hub's tables are split by carrier, and tiny or tangled lists are left to the search" {
  expect build(workloads.hub(1, 500)).layout is :by_carrier(_)
  expect build(workloads.booking_hub(1, 500)).layout is :by_carrier(_)
  expect build(workloads.world_hub(1, 500), airports: workloads.world()).layout is :by_carrier(_)
  expect build(samples.rules()).layout is :searched(_)
  expect build(workloads.tangle(1, 40)).layout is :searched(_)
}

test "the first try is skipped for a rule for each airport, but not for a hub with every country" {
  world = workloads.world()
  for (list, is_skipped) in [
    (workloads.airport_defaults(10_000) + workloads.carrier_defaults(1), true),
    (workloads.airport_defaults(2000) + workloads.carrier_defaults(30), true),
    (workloads.airport_defaults(10_000), false),
    (workloads.booking_hub(1, 5000) + workloads.country_defaults(250), false),
    (workloads.world_hub(1, 5000) + workloads.country_defaults(250), false),
  ] {
    expect repeats_many_places(zoned.convert(list, Atlas(world)).0) == is_skipped
  }
}

// Returns the table that the search makes, even if the rules suit being split by carrier.
fn searched_table(list: [Rule], airports: [ListedAirport] = []) -> Table {
  (zoned_list, zones) = zoned.convert(list, Atlas(airports))
  (layout, never_winning) =
    search_for_pairing(zoned_list, default_memory_limit) else panic("too large")
  Table {
    source: proof_only(list),
    airports: proof_only(airports),
    zoned_source: proof_only(zoned_list),
    zones,
    layout,
    minutes: list.map(rule => rule.minutes),
    never_winning,
  }
}

test "the search's tables agree with the plain version on any list" (seed: u32, count: u8) {
  set_time_limit(120s)
  list = small_world.random_rules(seed, count)
  expect searched_table(list).never_winning == small_world.never_winning(list)

  hub = workloads.hub(seed, 300)
  for (given, queries) in [
    (list, small_world.every_connection()),
    (hub, workloads.connections(seed, hub, 500)),
  ] {
    table = searched_table(given)
    for query in queries { expect table.lookup(query) == plain.lookup(given, query) }
  }
}

// Returns a table with each of the two pairings.
fn both_tables(list: [Rule], airports: [ListedAirport]) -> List<Table> {
  searched = searched_table(list, airports)
  (layout, never_winning) =
    split_by_carrier(zoned.convert(list, Atlas(airports)).0, later_budget(1 << 30))
  [Table { ..searched, layout, never_winning }, searched]
}

test "both pairings agree with the plain version on statuses and places" (seed: u32, count: u8) {
  set_time_limit(120s)
  (list, airports) = (small_routes.random_rules(seed, count), small_routes.airports(seed))
  (winners, losers) = small_routes.plain_results(list, airports)
  queries = small_routes.every_connection()
  for table in both_tables(list, airports) {
    expect table.never_winning == losers
    expect queries.map(query => table.lookup(query)?.rule) == winners
    expect table.lookup_all(queries).map(found => found?.rule) == winners
  }
}

test "both pairings agree with the plain versions after each addition" (seed: u32, count: u8) {
  set_time_limit(120s)

  // In a longer list, nearly every airport is named.
  list = small_routes.random_rules(seed, count / 4)
  var airports = small_routes.airports(seed), rng = random.new(seed)
  var both = both_tables(list, airports)
  sizes = both.map(table => table.memory_size())
  for _ in 0..12 {
    added = small_routes.random_addition(edit rng)
    refusal = plain.add_airport(list, edit airports, added)
    queries = small_routes.addable_connections(edit rng)
    decisions = queries.map(query => plain.lookup(list, query, airports))
    for edit table in both {
      if refusal is some(expected) {
        expect table.add_airport(added.airport, added.country) fails error and error == expected
      } else {
        table.add_airport(added.airport, added.country)
      }

      expect queries.map(query => table.lookup(query)) == decisions
      expect table.lookup_all(queries) == decisions
      expect table.never_winning == plain_losers.never_winning(list, airports)
    }
  }

  expect both.map(table => table.memory_size()) == sizes
}

test "a refusal to move an airport always names the country that it's in" (seed: u32) {
  var airports = small_routes.airports(seed), rng = random.new(seed)
  list = [Rule { arrival: Flights { place: samples.place("US") }, minutes: 100 }]
  var table = build(list, airports: airports)
  for _ in 0..12 {
    added = small_routes.random_addition(edit rng)
    table.add_airport(added.airport, added.country) catch refusal {
      expect airports.first_where(entry => entry.airport == added.airport) is some(listed)
        and "{refusal}".contains(" in {listed.country}")
      continue
    }

    airports.push(added)
  }
}

test "building again when an addition says so loses no airport" (seed: u32, count: u8) {
  set_time_limit(120s)
  list = small_routes.random_rules(seed, count / 4)
  var airports = small_routes.airports(seed), rng = random.new(seed)
  var table = build(list, airports: airports)
  for _ in 0..12 {
    added = small_routes.random_addition(edit rng)
    table.add_airport(added.airport, added.country) catch refusal {
      if refusal is not :needs_rebuild(_, _) { continue }
      table = build(list, airports: table.airport_list() + [added])
    }

    airports.push(added)
    expect table.airport_list() == plain.airport_list(list, airports)
  }

  rebuilt = build(list, table.memory_size(), table.airport_list())
  expect rebuilt.never_winning == table.never_winning
  for query in small_routes.addable_connections(edit rng) {
    expect rebuilt.lookup(query) == table.lookup(query) == plain.lookup(list, query, airports)
  }
}

test "rules with statuses and places fit their exact size, and no less" (seed: u32, count: u8) {
  set_time_limit(120s)
  (list, airports) = (small_routes.random_rules(seed, count), small_routes.airports(seed))
  sizes = [size_by_carrier(list, airports), searched_table(list, airports).memory_size()]
  for limit in sizes { expect build(list, limit, airports).memory_size() <= limit }
  expect build(list, min(sizes[0], sizes[1]) - 1, airports) fails :over_memory_limit(_)
}

test "the airports take four bytes for each code, but only if a rule names a place" {
  world = workloads.world()
  expect build(samples.rules(), airports: world).memory_size()
    == build(samples.rules()).memory_size()

  list = [Rule { arrival: Flights { place: :country(world[0].country) }, minutes: 100 }]
  table = build(list, airports: world)
  expect table.memory_size() == 4 * (26 * 26 * 26 + 26 * 26) + 2 + table.layout.size() + 8
}

test "the size counts every cell, the padding and the minutes" {
  // Each terminal, carrier and flight number has a cell, on both sides. The dates and the six joins
  // have one cell each.
  cells = 2 * (1333 + 1296 + 9999) + 1 + 6
  expect build([]).memory_size() == cells + 3
  expect build([Rule { minutes: 5 }]).memory_size() == cells + 3 + 8
}

test "rules that would need gigabytes are refused before their tables are made" {
  expect build(workloads.tangle(1, 1000), 200_000) fails :over_memory_limit(200_000)
}

fn is_told_over_limit(list: [Rule], limit: Size) -> Bool {
  _ = build(list, limit) catch e { return e is :over_memory_limit(_) }
  false
}

test "rules are only said to be over the limit if their tables by carrier are" (
  seed: u16,
  count: u8,
  shortfall: u16,
) {
  set_time_limit(120s)
  for list in [
    [for_all_time()] + small_world.random_rules(seed, count),
    [for_all_time()] + workloads.tangle(seed, count % 16) + workloads.hub(seed, count / 4),
  ] {
    size = size_by_carrier(list)
    expect not is_told_over_limit(list, size)
    expect is_told_over_limit(list, max(0, size - 1 - shortfall))
  }
}

// Returns rules that are past one of the bounds of the pairing by carrier.
fn rules_past(bound: Bound) -> List<Rule> {
  match bound {
    :rule_count => List.filled(65_536, for_all_time())
    :carrier_codes => workloads.carrier_defaults(1296)
    :flight_classes => workloads.single_flights(255)
      + workloads.terminal_defaults(255).map(rule => Rule {
        arrival: Flights { ..rule.departure, carrier: Carrier("A0") },
        minutes: 60,
      })
    :years => workloads.single_days(2800, 3 * 366)
    :work => workloads.open_ranges(1, 301) + workloads.terminal_defaults(100)
    :table_length => panic("that takes a limit of gigabytes, so flights.tests has it")
  }
}

// These lists would have room to spare by carrier. The search's tables don't fit, with two bytes
// for each day of 9,800 years.
test "rules that are past some other bound are told which, and not that they're over the limit" {
  set_time_limit(120s)
  bound = each(Bound.all.filter(bound => bound is not :table_length))
  list = workloads.single_days(300, 12_000) + rules_past(bound)
  expect build(list, 7_000_000) fails :too_complex(met) and met == bound
}

test "rules can start or stop in 2,730 different years, however far apart" {
  list = List.filled_by(2731, at => {
    Rule { last_date: Date { year: 3 * at + 2, month: 6, day: 30 }, minutes: 50 }
  })

  expect build(list[1..], 1 << 20) succeeds
  expect build(list, 1 << 20) fails :too_complex(:years)
}

test "a higher limit allows more work, once it's above the default" {
  list = as_zoned.rules(rules_past(:work))
  expect last_budget(list, 0).steps == last_budget(list, default_memory_limit).steps
  expect last_budget(list, 2 * default_memory_limit).steps == 2 * last_budget(list, 0).steps
}

test "a hub that's really over the limit is told so" {
  set_time_limit(120s)
  expect build(workloads.booking_hub(1, 5000), 500_000) fails :over_memory_limit(500_000)
}

test "a backwards range comes before the other errors" {
  var list = workloads.single_days(100_000, 1)
  list[7].last_date = list[6].first_date
  expect build(list, each(799_999, default_memory_limit)) fails :backwards_range(7)
}

test "a refusal says what to change" {
  expect "{BuildError.backwards_range(4)}" == "rule 4 has a range that ends before it starts"
  expect "{BuildError.over_memory_limit(2000)}"
    == "the tables don't fit in the memory_limit of 2,000 bytes"
  expect "{BuildError.too_complex(:rule_count)}"
    == "the rules are too complex: there are more than 65,535 rules"
  expect "{BuildError.too_complex(:work)}".contains("too much work, though a higher memory_limit")
}

// The rest is for test/costs.py, which runs these and compares their costs.

type Query = lookup | check | lookup_all

// Makes a table and 1,000 connections, and asks about the first `count`. Returns the layout's name.
fn ask(list: [Rule], airports: [ListedAirport], query: Query, count: Size) -> Text {
  table = build(list, airports: airports)
  connections = workloads.connections(1, list, 1000)
  match query {
    :lookup => for asked in connections[..count] { _ = table.lookup(asked) }
    :check => for asked in connections[..count] { _ = table.check(asked, 60) }
    :lookup_all => _ = table.lookup_all(connections[..count])
  }

  if table.layout is :by_carrier(_) { "by_carrier" } else { "searched" }
}

// This is more than those builds need, so the heap is at its fullest while it's held.
const ballast_bytes = 64 << 20

// Builds a table, and either keeps it or drops it while it fills the heap. Returns its memory_size.
fn hold(list: [Rule], airports: [ListedAirport], keeps: Bool) -> Int {
  var table: Table? = build(list, airports: airports)
  if edit table is some(built) { built.never_winning = [] }  // The limit leaves this list out.
  if not keeps { table = none }
  ballast = List.filled(ballast_bytes, u8(0))
  (table?.memory_size() else 0) + ballast[ballast_bytes - 1]
}
