// Looks up how long a passenger needs to change planes at one airport.

pub module

import ./atlas { Atlas, ZoneTable }
import ./by_carrier/budgets { Budget, Unsuited }
import ./by_carrier/joins
import ./by_carrier/tables
import ./codes
import ./compiler/chains { Chain }
import ./compiler/pairing
import ./rules {
  are_losers, has_backwards_range, is_backwards, is_decision, is_first_contradiction, is_winner,
  unlisted_place, contradicts, is_listed_elsewhere, names, is_alphabetical,
}
import ./zoned

pub type Carrier = codes.Carrier
pub type Terminal = codes.Terminal
pub type Airport = codes.Airport
pub type Country = codes.Country
pub type BadCode = codes.BadCode
pub type FlightNumber = rules.FlightNumber
pub type Minutes = rules.Minutes
pub type Status = rules.Status
pub type Place = rules.Place
pub type ListedAirport = rules.ListedAirport
pub type Flight = rules.Flight
pub type Connection = rules.Connection
pub type Flights = rules.Flights
pub type Rule = rules.Rule
pub type Decision = rules.Decision
pub type Verdict = rules.Verdict
pub type Bound = budgets.Bound
pub type AddError = atlas.AddError

pub const default_memory_limit = 64 << 20

// A table keeps each rule's minutes as an Int.
const bytes_per_rule = 8

pub type BuildError =
  // The rule at this position has a range that ends before it starts.
  | backwards_range(Size)
  // The list of airports gives this one two different countries.
  | two_countries(Airport)
  // The rule at this position names an airport that isn't listed, or a country with none that is.
  | unlisted_place(Size, Place)
  // The tables by carrier need more than this many bytes, and no other pairing was found to fit.
  | over_memory_limit(Size)
  // The search found no tables that fit, and the pairing by carrier gave up at this bound.
  | too_complex(Bound)

BuildError is Shown {
  fn text(self) -> Text {
    match self {
      :backwards_range(rule) => "rule {rule} has a range that ends before it starts"
      :two_countries(airport) => "the airport list gives {airport} two different countries"
      :unlisted_place(rule, :airport(airport)) =>
        "rule {rule} names the airport {airport}, which isn't in the airport list"
      :unlisted_place(rule, :country(country)) =>
        "rule {rule} names the country {country}, which has no airport in the airport list"
      :over_memory_limit(limit) =>
        "the tables don't fit in the memory_limit of {limit.with_commas()} bytes"
      :too_complex(bound) => "the rules are too complex: {bound}"
    }
  }
}

// How the fields are paired: by carrier first, or else as the search found best.
type Layout = by_carrier(tables.Tables) | searched(Chain)

fn Layout.size(self) -> Int {
  match self {
    :by_carrier(split) => split.size()
    :searched(chain) => chain.size()
  }
}

spec fn Layout.follows(self, list: [zoned.Rule]) -> Bool {
  match self {
    :by_carrier(split) => split.follow(list)
    :searched(chain) => chain.follows(list)
  }
}

// One airport's rules, compiled.
pub type Table {
  // What the table was built from, with the airports that were added since. Only claims read these,
  // and they take no memory.
  pub readonly source: ProofOnly<List<Rule>>,
  pub readonly airports: ProofOnly<List<ListedAirport>>,
  zoned_source: ProofOnly<List<zoned.Rule>>,

  zones: ZoneTable,
  layout: Layout,
  minutes: List<Minutes>,

  // The positions, in order, of the rules whose every connection is decided by some earlier rule.
  pub readonly never_winning: List<Size>,
}
  claim @layout.follows(@zoned_source) and @zoned_source.size == @source.size
  claim zoned.have_same_winners(@zoned_source, @zones, @source, @airports)
  claim zoned.are_zones_for(@zones, @source, @airports)
  claim @minutes.size == @source.size and every at, rule in @source { @minutes[at] == rule.minutes }
  claim are_losers(@source, @airports, @never_winning)

// Compiles the rules, which are in order of priority, with the highest first. The memory limit is
// in bytes, and is for the finished tables. The build needs more than that while it runs. Every
// airport or country that a rule names has to be among the airports.
pub fn build(
  list: [Rule],
  memory_limit: Size = default_memory_limit,
  airports: [ListedAirport] = [],
) -> Table fails BuildError {
  claim if succeeds { result.source == list and result.airports == airports }
  claim if succeeds { result.memory_size() <= memory_limit }

  // The first backwards range is refused, and no other list is refused for one.
  claim (fails :backwards_range(_)) == any rule in list { is_backwards(rule) }
  claim if fails :backwards_range(position) {
    position == list.find_where(rule => is_backwards(rule))
  }

  // Next comes an airport with two countries, and then the first rule with a place that isn't
  // listed.
  spec ranges_are_right = every rule in list { not is_backwards(rule) }
  spec airports_agree = every at in 0..airports.size { not contradicts(airports, at) }
  claim (fails :two_countries(_)) == (ranges_are_right and not airports_agree)
  claim if fails :two_countries(airport) { is_first_contradiction(airports, airport) }
  claim (fails :unlisted_place(_, _))
    == (ranges_are_right
      and airports_agree
      and any rule in list { unlisted_place(rule, airports) is not none })
  claim if fails :unlisted_place(position, place) {
    position == list.find_where(rule => unlisted_place(rule, airports) is not none)
      and place == unlisted_place(list[position], airports)
  }

  // If the minutes alone are over the limit, that's the next error, and no pairing is tried.
  claim if bytes_per_rule * list.size > memory_limit {
    (fails :backwards_range(_) | :two_countries(_) | :unlisted_place(_, _))
      or (fails :over_memory_limit(limit) and limit == memory_limit)
  }

  claim if bytes_per_rule * list.size > memory_limit {
    joins.build never called and pairing.build never called
  }

  // The search's cost grows with its room, so it only gets more than the default once it has found
  // nothing in a quarter as much.
  claim before pairing.build(_, given) {
    given <= default_memory_limit or any pairing.build(_, less) returned none { given <= 4 * less }
  }

  // These are typing mistakes, and to skip a rule could allow a connection that it should forbid.
  if list.find_where(has_backwards_range) is some(rule) { fail :backwards_range(rule) }
  known = Atlas(airports) catch contradiction { fail :two_countries(contradiction.airport) }
  for position, rule in list {
    invariant every done in list[..position] { unlisted_place(done, airports) is none }

    if known.missing_from(rule) is some(place) { fail :unlisted_place(position, place) }
  }

  (zoned_list, zones) = zoned.convert(list, known)
  room = memory_limit - bytes_per_rule * list.size - zones.size()
  if room < 0 { fail :over_memory_limit(memory_limit) }

  (layout, never_winning) = choose_pairing(zoned_list, room) catch unsuited {
    match unsuited {
      :too_large => fail :over_memory_limit(memory_limit)
      :past(bound) => fail :too_complex(bound)
    }
  }

  Table {
    source: proof_only(list),
    airports: proof_only(airports),
    zoned_source: proof_only(zoned_list),
    zones,
    layout,
    minutes: list.map(rule => rule.minutes),
    never_winning,
  }
}

// Tables that are split by carrier take about 140 bytes and 700 steps for each of a hub's rules. If
// they need far more, the rules have some other shape, and the search is likely to do better. The
// search is far slower on a long list, so that's worth more steps for each rule.
// Statuses and places make the same hub take over ten times the bytes and the steps.
fn first_budget(list: [zoned.Rule], room: Int) -> Budget {
  (bytes, steps) = if list.any(rule => rule.names_route()) {
    (20_000, 1_000_000)
  } else {
    (2000, (100 * list.size).clamp(100_000, 1_000_000))
  }

  Budget { bytes: min(room, bytes * list.size), steps: steps * list.size }
}

// A later try gets some ten seconds of steps for each 64 MiB of its room. Less room doesn't get
// fewer, or it could give up on tables that would fit.
fn later_budget(room: Int) -> Budget {
  Budget { bytes: room, steps: room.clamp(default_memory_limit, 1 << 48) * 512 }
}

// A hub may have this many rules with a range of flight numbers that has no carrier.
const max_open_ranges = 300

// When the search has found nothing, a slow build is better than none, so a hub gets all the steps
// that it needs. No one number would do for every list: some hubs need minutes, and a hopeless
// list shouldn't get that long.
fn last_budget(list: [zoned.Rule], room: Int) -> Budget {
  // No list is refused because its first try was skipped.
  claim result.bytes == room and result.steps >= first_budget(list, room).steps

  steps = if list.count(has_open_range) <= max_open_ranges {
    Int.max_value()
  } else {
    max(first_budget(list, room).steps, later_budget(room).steps)
  }

  Budget { bytes: room, steps }
}

// While the search's tables might do instead, even a hub's steps are bounded, so that smaller
// tables don't cost hours. A hub of 20,000 rules with 300 open ranges takes two thirds of these.
fn rival_budget(list: [zoned.Rule], room: Int) -> Budget {
  Budget { bytes: room, steps: min(last_budget(list, room).steps, 2 * later_budget(room).steps) }
}

fn has_open_range(rule: zoned.Rule) -> Bool {
  [rule.arrival, rule.departure].any(flights => {
    flights.carrier is none and flights.numbers != (1, rules.max_flight_number)
  })
}

// Either pairing is quick in this much room, so there's no need to start with less.
const least_first_stage = 1 << 20

// If neither pairing is found, this fails with the reason of the last try by carrier.
fn choose_pairing(list: [zoned.Rule], room: Int) -> (Layout, List<Size>) fails Unsuited {
  claim if succeeds { zoned.are_losers(list, result.1) }
  claim if succeeds { result.0.follows(list) and result.0.size() <= room }

  budget = first_budget(list, room)
  first_stage = budget.bytes.clamp(least_first_stage, default_memory_limit)
  if repeats_many_places(list) { return smaller_pairing(list, room, first_stage) }
  split_by_carrier(list, budget) catch _ { smaller_pairing(list, room, first_stage) }
}

// Grouping flights by their places takes about a second for this many steps.
const quick_place_steps = 300_000_000

// For each carrier, every rule for a place with no carrier is tried on all such places, once for
// each terminal and about four times more. This says whether that's slow, and slower than the
// search, whose time goes by the square of the rules.
fn repeats_many_places(list: [zoned.Rule]) -> Bool {
  if not list.any(rule => rule.names_route()) { return false }

  sides = list.map(rule => rule.arrival) + list.map(rule => rule.departure)
  places = sides
    .filter(flights => flights.carrier is none and flights.zones != zoned.every_zone)
    .map(flights => flights.zones)
  carriers = Set.of(sides.filter_map(flights => flights.carrier))
  terminals = Set.of(sides.map(flights => flights.terminal))
  steps = carriers.size * places.size * Set.of(places).size * (terminals.size + 4)
  steps > max(quick_place_steps, 2 * list.size * list.size)
}

// Either pairing can be many times the size of the other, and the larger will work until it has
// filled whatever room it's given. So the room is given out in stages, and once one pairing fits,
// the other only gets enough to beat it.
fn smaller_pairing(list: [zoned.Rule], room: Int, first_stage: Int) -> (Layout, List<Size>)
    fails Unsuited {
  require first_stage > 0
  claim if succeeds { zoned.are_losers(list, result.1) }
  claim if succeeds { result.0.follows(list) and result.0.size() <= room }

  // The stages are no reason to refuse a list.
  claim if fails { search_for_pairing(room: room) returned none }

  var stage = min(first_stage, room)
  if search_for_pairing(list, stage) is some(searched) {
    return split_by_carrier(list, rival_budget(list, searched.0.size())) catch _ { searched }
  }

  // Room costs the search far more than the other, so from here on it goes second.
  while stage < room {
    decreases room - stage

    searched_in = stage
    stage = min(4 * stage, room)
    budget = rival_budget(list, stage)
    split = split_by_carrier(list, budget) catch unsuited {
      if search_for_pairing(list, stage) is some(searched) { return searched }
      can_work_longer = unsuited is :past(:work) and last_budget(list, room).steps > budget.steps
      if stage == room and not can_work_longer { fail unsuited }
      continue
    }

    if split.0.size() <= searched_in { return split }
    return search_for_pairing(list, split.0.size() - 1) else split
  }

  split_by_carrier(list, last_budget(list, room))
}

fn split_by_carrier(list: [zoned.Rule], budget: Budget) -> (Layout, List<Size>) fails Unsuited {
  claim if succeeds { zoned.are_losers(list, result.1) }
  claim if succeeds { result.0.follows(list) and result.0.size() <= budget.bytes }

  (split, never_winning) = joins.build(list, budget)
  (:by_carrier(split), never_winning)
}

fn search_for_pairing(list: [zoned.Rule], room: Int) -> (Layout, List<Size>)? {
  claim if result is some((_, never_winning)) { zoned.are_losers(list, never_winning) }
  claim if result is some((layout, _)) { layout.follows(list) and layout.size() <= room }

  (chain, never_winning) = try pairing.build(list, room)
  (:searched(chain), never_winning)
}

// Returns the bytes that count against the memory limit, which are the cells, including those
// for airports, and the rules' minutes.
pub fn Table.memory_size(self) -> Int {
  @zones.size() + @layout.size() + bytes_per_rule * @minutes.size
}

// Lists one more airport, without building again. It does nothing if the airport is already listed
// in that country, or if no rule names a place.
pub fn Table.add_airport(edit self, airport: Airport, country: Country) fails AddError {
  spec added = ListedAirport { airport, country }
  spec listed = old @airports
  spec has_places = any place: Place { names(old @source, place) }
  spec is_new = every entry in listed { entry.airport != airport }

  // A new airport goes on the list, and otherwise the table stays just as it was.
  claim if succeeds and has_places and is_new {
    @airports == listed + [added]
  } else {
    identical(self, old self)
  }

  claim @source == old @source and @never_winning == old @never_winning
  claim @memory_size() == (old self).memory_size()

  // Nobody's answer changes unless they fly from or to this airport.
  claim every connection: Connection {
    if connection.arrival.far_airport != airport and connection.departure.far_airport != airport {
      @lookup(connection) == (old self).lookup(connection)
    }
  }

  // A repeat always succeeds, and these are the only two refusals.
  claim if listed.has(added) { succeeds }
  claim (fails :in_another_country(_, _)) == (has_places and is_listed_elsewhere(added, listed))
  claim (fails :needs_rebuild(_, _))
    == (is_new and names(@source, :country(country)) and every entry in listed {
      if entry.country == country { names(@source, :airport(entry.airport)) }
    })

  claim if fails :in_another_country(given, within) {
    given == airport and listed.has(ListedAirport { airport, country: within })
  }

  claim if fails :needs_rebuild(given, within) { given == airport and within == country }

  claim never panics
  claim never allocates
  claim terminates

  if @zones.add(airport, country) {
    proof zoned.same_rules_win_with(added, @zoned_source, old @zones, @zones, @source)
    @airports = proof_only(listed + [added])
  }
}

// Returns every airport that the build listed or that was added since, for building again. A table
// whose rules name no place keeps none.
pub fn Table.airport_list(self) -> List<ListedAirport> {
  spec has_places = any place: Place { names(@source, place) }
  claim every entry: ListedAirport { result.has(entry) == (has_places and @airports.has(entry)) }
  claim is_alphabetical(result)

  @zones.airport_list()
}

// Returns the first rule that matches the connection, and its minutes. This and `check` are inline
// because a caller's loop takes a third longer with a call in it.
pub inline fn Table.lookup(self, connection: Connection) -> Decision? {
  claim is_decision(@source, @airports, connection, result)
  claim never panics
  claim never allocates
  claim terminates

  spec query = zoned.Connection(connection, @zones)

  // Every read is inside the tables.
  prove match @layout {
    :by_carrier(split) => split.answer(query) is some(winner) and winner <= @minutes.size
    :searched(chain) => chain.can_read(query) and chain.answer(query) <= @minutes.size
  }

  @decision(match @layout {
    :by_carrier(split) => split.winner(connection, @zones)
    :searched(chain) => chain.winner(connection, @zones)
  })
}

// Returns what lookup would for each connection. That's faster when there are dozens or more.
pub fn Table.lookup_all(self, connections: [Connection]) -> List<Decision?> {
  claim result.size == connections.size
  claim every at, connection in connections {
    is_decision(@source, @airports, connection, result[at])
  }

  if connections.size < small_batch { return connections.map(connection => @lookup(connection)) }

  var decisions = List<Decision?>.filled(connections.size, none)
  decisions.parallel_chunks(part_size, (start, edit part) => {
    @decide(connections[start..start + part.size], edit part)
  })

  decisions
}

// Fewer connections than this don't repay the setting up of a batch.
const small_batch = 16

// A part of this many connections takes a few microseconds, which is worth handing to another core.
const part_size = chains.block_size

fn Table.decide(self, connections: [Connection], edit decisions: [Decision?]) {
  require decisions.size == connections.size <= part_size
  claim every at, connection in connections {
    is_decision(@source, @airports, connection, decisions[at])
  }

  var scratch = [u32(0); part_size]
  edit winners = scratch[..connections.size]
  match @layout {
    :by_carrier(split) => split.find_winners(connections, @zones, edit winners)
    :searched(chain) => chain.find_winners(connections, @zones, edit winners)
  }

  prove every at, connection in connections {
    is_winner(@source, @airports, connection, winners[at])
  }

  for at, winner in winners { decisions[at] = @decision(winner) }
}

fn Table.decision(self, rule: u32) -> Decision? {
  if rule == @minutes.size { return none }
  Decision { rule, minutes: @minutes[rule] }
}

// Says whether the minutes between the arrival and the departure are enough.
pub inline fn Table.check(self, connection: Connection, available_minutes: Int) -> Verdict {
  // Nobody is booked with less time than the first matching rule asks for.
  claim every at, rule in @source {
    if is_winner(@source, @airports, connection, at) {
      (result is :allowed(_)) == (available_minutes >= rule.minutes)
    }
  }

  claim (result is :no_rule) == (@lookup(connection) is none)
  claim if @lookup(connection) is some(needed) {
    if available_minutes >= needed.minutes {
      result == :allowed(needed)
    } else {
      result == :too_short(needed)
    }
  }

  claim never panics

  rules.verdict(@lookup(connection), available_minutes)
}
