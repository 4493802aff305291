// Sorts dates into classes. Each group of rules has its own *calendar*, whose classes are the
// stretches between the days on which one of those rules starts or stops. A calendar has a bit for
// each such day, and counting the bits up to a date gives its class.

import time { Date }

import ../compiler/fields { Field, Span }
import ./budgets { Budget, Unsuited, narrow }
import ./patterns { Pattern }

// One month of a calendar: the days that start a class, and how many earlier days have.
type Month { changes: u32 = 0, earlier_changes: u32 = 0 }

const month_bytes = 8

const year_count = 10_000

pub type Calendars {
  year_starts: Box<[u16; year_count]>,  // Where each year's 12 months are in month_starts.
  month_starts: List<u32>,  // Where each month is in `months`, which has it for every calendar.
  months: List<Month>,
  internal readonly count: u32,
  internal readonly class_limit: u32,  // This is a little more than any calendar's classes.
}
  where year_starts.value.all(start => Int(start) + 12 <= month_starts.size),
    month_starts.all(start => Int(start) + count <= months.size),
    months.all(month => Int(month.earlier_changes) + 32 < class_limit)

// A date, in the form that reads any calendar.
pub data Day { month_start: u32, days_so_far: u32 }

const days_through = List.filled_by(32, day => (u32(1) << day) - 1)

pub inline fn Calendars.day(self, date: Date) -> Day {
  Day {
    month_start: @month_starts[Int(@year_starts.value[date.year]) + date.month - 1],
    days_so_far: days_through[date.day],
  }
}

pub inline fn Calendars.class(self, calendar: u16, day: Day) -> Int {
  month = @months[Int(day.month_start) + calendar]
  Int(month.earlier_changes) + (month.changes & day.days_so_far).count_ones()
}

pub fn Calendars.size(self) -> Int {
  2 * year_count + 4 * @month_starts.size + month_bytes * @months.size
}

// A calendar's number, and the first day of each of its classes.
pub data Calendar { number: u16, starts: List<Int> }

// Returns the classes that make up the days of one of the calendar's own rules.
pub fn Calendar.classes_of(self, days: Span) -> Span {
  Span {
    start: @starts.partition_point(start => start < days.start),
    end: @starts.partition_point(start => start < days.end),
  }
}

// The calendars so far. One's number is its position in the map, and calendar 0 has one class.
pub type CalendarWriter { known: Map<List<Int>, Bool> }

pub fn CalendarWriter.new() -> CalendarWriter {
  CalendarWriter { known: Map.of_pairs([(List.filled(1, 0), true)]) }
}

// Returns the calendar for the rules at these positions.
pub fn CalendarWriter.add(edit self, rules: [Pattern], positions: [Int]) -> Calendar
    fails Unsuited {
  var starts: List<Int> = [0]
  for position in positions {
    days = rules[position].days
    if days.start > 0 { starts.push(days.start) }
    if days.end < Field.date.key_count { starts.push(days.end) }
  }

  starts.sort()
  starts.dedup()
  Calendar { number: narrow(@known.position_or_insert(starts, true)), starts }
}

pub fn CalendarWriter.finish(self, edit budget: Budget) -> Calendars fails Unsuited {
  calendars = @known.map((starts, _) => starts[1..].map(fields.date_of_key))
  var busy = Set<Int>()
  for dates in calendars {
    for date in dates { busy.add(month_number(date)) }
  }

  // A run of months in which nothing changes is stored once, and so is a run of such years.
  busy_years = Set.of(busy.keys().map(number => number / 12))
  var year_starts = Box.of([u16(0); year_count]), month_starts = List<u32>(), months = List<Month>()
  var so_far = List.filled(calendars.size, u32(0))
  for year in 0..year_count {
    if needs_own_entry(year, busy_years) {
      budget.spend_bytes(4 * 12)
      for number in 12 * year..12 * (year + 1) {
        if needs_own_entry(number, busy) {
          budget.spend_bytes(month_bytes * calendars.size)
          for calendar, dates in calendars {
            months.push(month_of(dates, number, edit so_far[calendar]))
          }
        }

        month_starts.push(u32(months.size - calendars.size))
      }
    }

    year_starts.value[year] = narrow(month_starts.size - 12)
  }

  budget.spend_bytes(2 * year_count)
  months.shrink_to_fit()
  month_starts.shrink_to_fit()
  class_limit = (so_far.max() else 0) + 33

  // allow(slow-guard): it's one pass over the finished tables.
  Calendars { year_starts, month_starts, months, count: u32(calendars.size), class_limit }
}

// Says whether a year or a month can differ from the one before it.
fn needs_own_entry(number: Int, busy: Set<Int>) -> Bool {
  number == 0 or busy.has(number) or busy.has(number - 1)
}

fn month_number(date: Date) -> Int { date.year * 12 + date.month - 1 }

// Marks the month's dates, which come next after the first `so_far` of them, and counts them in.
fn month_of(dates: [Date], number: Int, edit so_far: u32) -> Month {
  var month = Month { earlier_changes: so_far }
  while dates.get(so_far) is some(date) and month_number(date) == number {
    month.changes |= u32(1) << (date.day - 1)
    so_far += 1
  }

  month
}
