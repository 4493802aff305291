// The last join, which takes a class of two flights and a date to the winning rule.
//
// A row of this table changes on only a few days, so it keeps one winner for each stretch between
// them. Its *shape* marks those days with a bit each, and counting the bits up to a date finds the
// stretch. Rows that change on the same days share a shape.

import time { Date }

import ../compiler/fields { Field }
import ./budgets { Budget, Unsuited }
import ./patterns { Pattern }

// A row's shape, and where its winners start.
pub data Row { shape: u16, first: u16 }

// One month of a shape: the days when the winner changes, and how often it has changed before.
type Month { changes: u32 = 0, earlier_changes: u32 = 0 }

const month_bytes = 8

const year_count = 10_000

// The `where` is checked once in a build, and saves every query the tests of its indexes.
pub type DateRows {
  year_starts: Box<[u16; year_count]>,  // Where each year's 12 months are in month_starts.
  // Where each month is in `months`, which has it for every shape in turn.
  month_starts: List<u32>,
  months: List<Month>,
  winners: List<u16>,
  shape_count: u32,
  reach: u32,  // No row is read further than this past its first winner.
}
  where year_starts.value.all(start => Int(start) + 12 <= month_starts.size),
    month_starts.all(start => Int(start) + shape_count <= months.size),
    months.all(month => Int(month.earlier_changes) + 32 <= reach)

pub fn DateRows.has(self, row: Row) -> Bool {
  row.shape < @shape_count and Int(row.first) + @reach < @winners.size
}

// A date, in the form that reads any row.
pub data Day { month_start: u32, days_so_far: u32 }

const days_through = List.filled_by(32, day => (u32(1) << day) - 1)

pub inline fn DateRows.day(self, date: Date) -> Day {
  Day {
    month_start: @month_starts[Int(@year_starts.value[date.year]) + date.month - 1],
    days_so_far: days_through[date.day],
  }
}

// Returns the position of the winning rule, or the number of rules if none matches.
pub inline fn DateRows.winner(self, row: Row, day: Day) -> u16 {
  month = @months[Int(day.month_start) + row.shape]
  @winners[Int(row.first) + month.earlier_changes + (month.changes & day.days_so_far).count_ones()]
}

pub fn DateRows.size(self) -> Int {
  2 * year_count + 4 * @month_starts.size + month_bytes * @months.size + 2 * @winners.size
}

// The rows so far. A shape is a list of days, and its number is its position in the map.
pub type RowWriter { shapes: Map<List<Int>, Bool>, firsts: Map<List<u16>, u16>, winners: List<u16> }

// Shape 0 never changes, and the winners start with each rule by itself, for the rows that have it.
pub fn RowWriter.new(rule_count: Size) -> RowWriter fails Unsuited {
  no_rule = narrow(rule_count)
  RowWriter {
    shapes: Map.of_pairs([(List<Int>(), true)]),
    firsts: Map(),
    winners: List.filled_by(Int(no_rule) + 1, rule => u16(rule)),
  }
}

pub fn narrow(number: Int) -> u16 fails Unsuited { u16.of(number) else fail Unsuited {} }

// Returns the row for a class of two flights, given the positions, in order, of its rules.
pub fn RowWriter.row(edit self, rules: [Pattern], matching: [Int], edit budget: Budget) -> Row
    fails Unsuited {
  first = matching.first() else return Row { shape: 0, first: u16(rules.size) }
  if rules[first].days == Field.date.whole() { return Row { shape: 0, first: u16(first) } }

  budget.spend_steps(2 * matching.size * matching.size)
  var edges: List<Int> = [0]
  for rule in matching { edges.extend([rules[rule].days.start, rules[rule].days.end]) }
  edges.sort()

  var changes = List<Int>(), winners = List<u16>()
  for day in edges {
    if day == Field.date.key_count { break }
    winner = matching.first_where(rule => rules[rule].days.has(day)) else rules.size
    if winners.last() == u16(winner) { continue }
    if day > 0 { changes.push(day) }
    winners.push(u16(winner))
  }

  if not @firsts.has(winners) {
    @firsts[winners] = narrow(@winners.size)
    @winners.extend(winners)
  }

  Row { shape: narrow(@shapes.position_or_insert(changes, true)), first: @firsts[winners] }
}

pub fn RowWriter.finish(take self, edit budget: Budget) -> DateRows fails Unsuited {
  shapes = @shapes.map((days, _) => days.map(fields.date_of_key))
  var busy = Set<Int>()
  for dates in shapes {
    for date in dates { busy.add(month_number(date)) }
  }

  // A run of months in which nothing changes is stored once, and so is a run of such years.
  busy_years = Set.of(busy.keys().map(number => number / 12))
  var year_starts = Box.of([u16(0); year_count]), month_starts = List<u32>(), months = List<Month>()
  var so_far = List.filled(shapes.size, u32(0))
  for year in 0..year_count {
    if needs_own_entry(year, busy_years) {
      budget.spend_bytes(4 * 12)
      for number in 12 * year..12 * (year + 1) {
        if needs_own_entry(number, busy) {
          budget.spend_bytes(month_bytes * shapes.size)
          for shape, dates in shapes { months.push(month_of(dates, number, edit so_far[shape])) }
        }

        month_starts.push(u32(months.size - shapes.size))
      }
    }

    year_starts.value[year] = narrow(month_starts.size - 12)
  }

  reach = (so_far.max() else 0) + 32
  var winners = take @winners
  winners.grow_by(reach, 0)
  budget.spend_bytes(2 * year_count + 2 * winners.size)
  winners.shrink_to_fit()
  months.shrink_to_fit()
  month_starts.shrink_to_fit()

  // allow(slow-guard): it's one pass over the finished tables.
  DateRows { year_starts, month_starts, months, winners, shape_count: u32(shapes.size), reach }
}

// Says whether a year or a month can differ from the one before it.
fn needs_own_entry(number: Int, busy: Set<Int>) -> Bool {
  number == 0 or busy.has(number) or busy.has(number - 1)
}

fn month_number(date: Date) -> Int { date.year * 12 + date.month - 1 }

// Marks the month's dates, which come next after the first `so_far` of them, and counts them in.
fn month_of(dates: [Date], number: Int, edit so_far: u32) -> Month {
  var month = Month { earlier_changes: so_far }
  while dates.get(so_far) is some(date) and month_number(date) == number {
    month.changes |= u32(1) << (date.day - 1)
    so_far += 1
  }

  month
}
