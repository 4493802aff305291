// The eleven fields of a connection, and the first phase of the build, which sorts each field's
// values into classes.
//
// A field's values are numbered from 0 with no gaps, and those numbers are its *keys*. So each rule
// matches one span of keys, and each class holds a value that a connection could really have.

part proofs/fields

import time { Date, epoch_day }

import ../codes { Carrier, Terminal }
import ../rules { Status, max_flight_number }
import ../zoned { Connection, Flight, Flights, Rule, is_backwards, matches }
import ./bit_sets { has }

const first_day = Date { year: 0, month: 1, day: 1 }.day_number()
pub const day_count = Date { year: 9999, month: 12, day: 31 }.day_number() - first_day + 1

pub const status_count = 3
pub const zone_count = codes.airport_count + 1

// A terminal has one more key than there are codes, for a flight that has none. So does a status.
pub table Field      | key_count: Int {
  arrival_terminal   | codes.terminal_count + 1
  arrival_carrier    | codes.carrier_count
  arrival_number     | max_flight_number
  departure_terminal | codes.terminal_count + 1
  departure_carrier  | codes.carrier_count
  departure_number   | max_flight_number
  date               | day_count
  arrival_status     | status_count
  arrival_zone       | zone_count
  departure_status   | status_count
  departure_zone     | zone_count
}

pub const field_count = 11

// The last four fields get no tables unless some rule names a route, so that other lists don't pay
// for them.
pub const basic_count = 7

// How many of the fields are in use, counting from the first.
pub type UsedCount = Int where it == basic_count or it == field_count

pub fn count_used(rules: [Rule]) -> UsedCount {
  claim every rule in rules { is_settled(rule, first_fields(result)) }

  if rules.any(rule => rule.names_route()) { field_count } else { basic_count }
}

// A set of fields, with a bit for each.
pub type FieldSet = Int where 0 <= it < 1 << field_count

pub fn first_fields(count: UsedCount) -> FieldSet { (1 << count) - 1 }

pub fn Field.alone(self) -> FieldSet { 1 << Int(self) }

fn outside(fields: FieldSet) -> List<Field> {
  Field.all.filter(field => fields & field.alone() == 0)
}

pub inline fn Field.key(self, connection: Connection) -> Int {
  claim never panics
  claim 0 <= result < @key_count

  match self {
    :arrival_terminal => terminal_key(connection.arrival.terminal)
    :arrival_carrier => connection.arrival.carrier.number
    :arrival_number => connection.arrival.number - 1
    :departure_terminal => terminal_key(connection.departure.terminal)
    :departure_carrier => connection.departure.carrier.number
    :departure_number => connection.departure.number - 1
    :date => date_key(connection.date)
    :arrival_status => status_key(connection.arrival.status)
    :arrival_zone => connection.arrival.zone
    :departure_status => status_key(connection.departure.status)
    :departure_zone => connection.departure.zone
  }
}

fn terminal_key(terminal: Terminal?) -> Int { terminal?.number else codes.terminal_count }

pub type StatusKey = u8 where it < status_count

pub table status_key(status: Status?) -> StatusKey {
  none                 => 0
  some(:domestic)      => 1
  some(:international) => 2
}

// For each month, the days since the 1st of March.
const days_since_march: [u16; 12] = [306, 337, 0, 31, 61, 92, 122, 153, 184, 214, 245, 275]

// A date's key is the number of days since the year 0 began.
pub spec fn key_of_date(date: Date) -> Int {
  opaque

  claim result == epoch_day(date) - first_day
  claim 0 <= result < day_count by { time.epoch_day_round_trip(date) }

  epoch_day(date) - first_day
}

// This takes a third of the instructions that day_number does. Its years start in March, so that a
// leap day comes last, and 400 years early, so that none is negative.
inline fn date_key(date: Date) -> Int {
  claim never panics
  claim result == key_of_date(date)

  years = u32(date.year + 400 - Int(date.month < 3))
  leap_days = years / 4 - years / 100 + years / 400
  Int(years) * 365 + leap_days + days_since_march[date.month - 1] + date.day - 146_038
}

pub fn date_of_key(key: Int) -> Date {
  require 0 <= key < day_count
  claim never panics
  claim key_of_date(result) == key

  Date.from_day_number(first_day + key)
}

// The keys from start up to end, which is left out.
pub data Span { start: Int, end: Int }

pub fn Span.has(self, key: Int) -> Bool { (@start <= key) & (key < @end) }

// Returns the keys that the rule matches.
pub fn Field.span(self, rule: Rule) -> Span {
  claim never panics
  claim 0 <= result.start < @key_count and 0 < result.end <= @key_count

  match self {
    :arrival_terminal => @code_span(rule.arrival.terminal?.number)
    :arrival_carrier => @code_span(rule.arrival.carrier?.number)
    :arrival_number => Span { start: rule.arrival.numbers.0 - 1, end: rule.arrival.numbers.1 }
    :departure_terminal => @code_span(rule.departure.terminal?.number)
    :departure_carrier => @code_span(rule.departure.carrier?.number)
    :departure_number => Span { start: rule.departure.numbers.0 - 1, end: rule.departure.numbers.1 }
    :date => Span {
      start: if rule.first_date is some(first) { date_key(first) } else { 0 },
      end: if rule.last_date is some(last) { date_key(last) + 1 } else { day_count },
    }
    :arrival_status => @code_span(rule.arrival.status.map(status => u16(status_key(status))))
    :arrival_zone => zone_span(rule.arrival)
    :departure_status => @code_span(rule.departure.status.map(status => u16(status_key(status))))
    :departure_zone => zone_span(rule.departure)
  }
}

fn zone_span(flights: Flights) -> Span {
  Span { start: flights.zones.0, end: Int(flights.zones.1) + 1 }
}

fn Field.code_span(self, code: u16?) -> Span {
  if code is some(key) { Span { start: key, end: key + 1 } } else { @whole() }
}

pub fn Field.whole(self) -> Span { Span { start: 0, end: @key_count } }

pub fn has_backwards_range(rule: Rule) -> Bool {
  claim result == is_backwards(rule)

  Field.all.any(field => field.span(rule).start >= field.span(rule).end)
}

// Keys and spans say the same as the rules do.
pub proof fn spans_match(rule: Rule, connection: Connection) {
  claim matches(rule, connection)
    == every field in Field.all { field.span(rule).has(field.key(connection)) }
}

// Returns the rules that leave every other field open. Once such a rule has matched on these
// fields, no later rule can win, so a class can forget them. That merges many classes.
pub fn settled_by(fields: FieldSet, rules: [Rule]) -> List<u64> {
  claim are_settled(result, fields, rules)

  others = outside(fields)
  var settled = bit_sets.empty(rules.size)
  for position, rule in rules {
    invariant are_settled(settled, fields, rules[..position])

    if others.all(field => field.span(rule) == field.whole()) {
      bit_sets.toggle(edit settled, position)
    }
  }

  settled
}

// Neighboring keys, or columns of a table, that are in the same class.
pub data Run { span: Span, class: Size }

// Two keys are in the same class if they leave the same rules with a chance of winning.
pub data FieldClasses {
  rule_sets: List<List<u64>>,  // Each class's rules.
  runs: List<Run>,             // These cover all of the keys, in order.
}

// Sweeps through the keys, and stops only where a rule's span starts or ends.
pub fn Field.classify(self, rules: [Rule]) -> FieldClasses {
  require rules.all(rule => @span(rule).start < @span(rule).end)
  claim result.are_right(self, rules)

  edges = @edges(rules)
  settled = settled_by(@alone(), rules)
  var classes = Map<List<u64>, Bool>(), runs = List<Run>()
  var matching = bit_sets.empty(rules.size), start = 0, next_edge: Size = 0
  while start < @key_count {
    invariant 0 <= start <= @key_count and @has_swept(rules, edges, next_edge, start, matching)
    invariant cover(runs, start) and @classifies(rules, runs, classes.keys())

    while edges.get(next_edge) is some((key, rule)) and key == start {
      invariant every at, edge in edges {
        if at < next_edge { edge.0 <= start } else { edge.0 >= start }
      }

      bit_sets.toggle(edit matching, rule)
      next_edge += 1
    }

    var contenders = copy matching
    bit_sets.cut_after_first(edit contenders, settled)
    end = if edges.get(next_edge) is some((key, _)) { key } else { @key_count }
    proof contend_in_run(
      self,
      rules,
      edges,
      next_edge,
      Span { start, end },
      matching,
      settled,
      contenders,
    )
    class = classes.position_or_insert(contenders, true)
    if edit runs.last() is some(last) and last.class == class {
      last.span.end = end
    } else {
      runs.push(Run { span: Span { start, end }, class })
    }

    start = end
  }

  FieldClasses { rule_sets: classes.keys(), runs }
}

// Returns the keys at which a rule's span starts or ends, in order, each with the rule's position.
fn Field.edges(self, rules: [Rule]) -> List<(Int, Int)> {
  proved require every rule in rules { @span(rule).start < @span(rule).end }
  claim @are_edges(rules, result)

  var edges = List<(Int, Int)>()
  for position, rule in rules {
    invariant every at, edge in edges { edge == @edge(rules[at / 2], at / 2, at % 2 == 1) }

    span = @span(rule)
    edges.extend([(span.start, position), (span.end, position)])
  }

  spec unsorted = edges
  prove every position, rule in rules {
    unsorted[2 * position] == (@span(rule).start, position)
      and unsorted[2 * position + 1] == (@span(rule).end, position)
  }

  edges.sort_by_int(((key, _)) => key)
  edges
}
