// A plain way to find the rules that never win, which is quick enough for a hub's list. Like
// plain.stet, it shares only its types with the package.
//
// Each field's values are numbered with no gaps, so a rule is a box with eleven sides. It can win
// if its box has a point that's in no earlier one.

import time { Date }

import layover { Carrier, Flights, ListedAirport, Place, Rule, Status, Terminal }

type Range { first: Int, last: Int }

const field_count = 11

type Sides = [Range; field_count]

pub fn never_winning(rules: [Rule], airports: [ListedAirport] = []) -> List<Size> {
  var in_order = airports.sorted_by(entry => "{entry.country} {entry.airport}")
  in_order.dedup()
  boxes = rules.map(rule => box_of(rule, in_order))
  List<Size>.filled_by(rules.size, rule => rule).filter(rule => {
    not has_free_point(boxes[rule], boxes[..rule].filter(other => meet(other, boxes[rule])), 0)
  })
}

// Tries values for this field and those after it. The rivals hold the values chosen so far.
// allow(may-not-terminate): each call is for the next of eleven fields.
fn has_free_point(box: Sides, rivals: [Sides], field: Int) -> Bool {
  if rivals.is_empty() { return true }
  if rivals.any(rival => holds_rest(rival, box, field)) { return false }

  // A free point stays free as it moves down, until it's at the box's side or just past a rival.
  values = Set.of(rivals.map(rival => rival[field].last + 1) + [box[field].first])
  choices = values
    .filter(value => box[field].has(value))
    .map(value => { rivals.filter(rival => rival[field].has(value)) })

  // A value has no chance if it has all the rivals of one that has failed.
  var failed = List<List<Sides>>()
  for choice in choices.sorted_by(choice => choice.size) {
    if failed.any(fewer => fewer.all(rival => choice.has(rival))) { continue }
    if has_free_point(box, choice, field + 1) { return true }
    failed.push(choice)
  }

  false
}

fn Range.has(self, value: Int) -> Bool { @first <= value <= @last }

fn meet(a: Sides, b: Sides) -> Bool {
  every field in 0..field_count {
    a[field].first <= b[field].last and b[field].first <= a[field].last
  }
}

fn holds_rest(rival: Sides, box: Sides, from: Int) -> Bool {
  every field in from..field_count {
    rival[field].has(box[field].first) and rival[field].has(box[field].last)
  }
}

fn box_of(rule: Rule, airports: [ListedAirport]) -> Sides {
  first = rule.first_date else Date { year: 0, month: 1, day: 1 }
  last = rule.last_date else Date { year: 9999, month: 12, day: 31 }
  [
    carriers(rule.arrival.carrier),
    carriers(rule.departure.carrier),
    terminals(rule.arrival.terminal),
    terminals(rule.departure.terminal),
    statuses(rule.arrival.status),
    statuses(rule.departure.status),
    far_airports(rule.arrival.place, airports),
    far_airports(rule.departure.place, airports),
    numbers(rule.arrival),
    numbers(rule.departure),
    Range { first: first.day_number(), last: last.day_number() },
  ]
}

fn numbers(flights: Flights) -> Range {
  Range { first: flights.numbers.0, last: flights.numbers.1 }
}

fn carriers(named: Carrier?) -> Range {
  carrier = named else return Range { first: 0, last: 36 * 36 - 1 }
  only("{carrier}", 0)
}

// A flight with no terminal is -1, and codes of one character come before those of two.
fn terminals(named: Terminal?) -> Range {
  terminal = named else return Range { first: -1, last: 36 + 36 * 36 - 1 }
  code = "{terminal}"
  only(code, if code.size == 1 { 0 } else { 36 })
}

// A flight with no status is -1.
fn statuses(named: Status?) -> Range {
  status = named else return Range { first: -1, last: 1 }
  Range { first: Int(status), last: Int(status) }
}

// The airports are in order of country, and a flight with no listed airport is -1.
fn far_airports(named: Place?, airports: [ListedAirport]) -> Range {
  place = named else return Range { first: -1, last: airports.size - 1 }
  Range {
    first: airports.find_where(entry => is_in(entry, place)) else panic("it isn't listed"),
    last: airports.find_last_where(entry => is_in(entry, place)) else panic("it isn't listed"),
  }
}

fn is_in(entry: ListedAirport, place: Place) -> Bool {
  match place {
    :airport(airport) => entry.airport == airport
    :country(country) => entry.country == country
  }
}

fn only(code: Str, offset: Int) -> Range {
  number = offset + Int(code.parse_digits(36) else panic("a code is letters and digits"))
  Range { first: number, last: number }
}
