// Sorts dates into classes. Each group of rules has its own *calendar*, whose classes are the
// stretches between the days on which one of those rules starts or stops. A calendar has a bit for
// each such day, and counting the bits up to a date gives its class.

part proofs/dates

import time { Date }

import ../compiler/bit_sets { is_ascending }
import ../compiler/fields { Field, Span, day_count, key_of_date }
import ./budgets { Budget, Unsuited, narrow }
import ./patterns { Pattern }
import ./proofs/runs { are_starts, is_cut_at, run_of }

// One month of a calendar: the days that start a class, and how many earlier days have.
type Month { changes: u32 = 0, earlier_changes: u32 = 0 }

const month_bytes = 8

const year_count = 10_000

pub type Calendars {
  year_starts: Box<[u16; year_count]>,  // Where each year's 12 months are in month_starts.
  month_starts: List<u32>,  // Where each month is in `months`, which has it for every calendar.
  months: List<Month>,
  internal readonly count: u32,
  internal readonly class_limit: u32,  // This is a little more than any calendar's classes.
}
  where year_starts.value.all(start => Int(start) + 12 <= month_starts.size),
    month_starts.all(start => Int(start) + count <= months.size),
    months.all(month => Int(month.earlier_changes) + 32 < class_limit)

// A date, in the form that reads any calendar.
pub data Day { month_start: u32, days_so_far: u32 }

const days_through = List.filled_by(32, day => (u32(1) << day) - 1)

pub inline fn Calendars.day(self, date: Date) -> Day {
  claim never panics
  claim result.month_start + @count <= @months.size

  Day {
    month_start: @month_starts[Int(@year_starts.value[date.year]) + date.month - 1],
    days_so_far: days_through[date.day],
  }
}

internal inline fn Calendars.class(self, calendar: u16, day: Day) -> Int {
  proved require day.month_start + calendar < @months.size
  claim never panics

  month = @months[Int(day.month_start) + calendar]
  Int(month.earlier_changes) + (month.changes & day.days_so_far).count_ones()
}

pub fn Calendars.size(self) -> Int {
  2 * year_count + 4 * @month_starts.size + month_bytes * @months.size
}

// A calendar's number, and the first day of each of its classes.
pub data Calendar { number: u16, starts: List<Int> }

// Returns the classes that make up the days of one of the calendar's own rules.
pub fn Calendar.classes_of(self, days: Span) -> Span {
  claim if is_ascending(@starts) {
    every class, start in @starts { result.has(class) == days.has(start) }
  }

  Span {
    start: @starts.partition_point(start => start < days.start),
    end: @starts.partition_point(start => start < days.end),
  }
}

// The calendars so far. One's number is its position in the map, and calendar 0 has one class.
pub type CalendarWriter { known: Map<List<Int>, Bool> }
  claim @known.size > 0 and @all()[0] == [0]
  claim every starts in @all() { are_starts(starts, day_count) }

pub fn CalendarWriter.new() -> CalendarWriter {
  CalendarWriter { known: Map.of_pairs([(List.filled(1, 0), true)]) }
}

// Returns the calendar for the rules at these positions.
internal fn CalendarWriter.add(edit self, rules: [Pattern], positions: [Int]) -> Calendar
    fails Unsuited {
  proved require every rule in rules {
    0 <= rule.days.start < day_count and 0 < rule.days.end <= day_count
  }

  claim (old self).all().is_prefix_of(@all())
  claim if succeeds { result.is_in(@all()) and result.suits(rules, positions) }

  var starts: List<Int> = [0]
  for at, position in positions {
    invariant starts.has(0) and every start in starts { 0 <= start < day_count }
    invariant every done in positions[..at] {
      0 <= done < rules.size and is_cut_at(starts, rules[done].days, day_count)
    }

    days = rules[position].days
    if days.start > 0 { starts.push(days.start) }
    if days.end < Field.date.key_count { starts.push(days.end) }
  }

  starts.sort()
  starts.dedup()

  // There can't be more calendars than rules, apart from calendar 0.
  Calendar { number: narrow(@known.position_or_insert(starts, true), :rule_count), starts }
}

pub fn CalendarWriter.finish(self, edit budget: Budget) -> Calendars fails Unsuited {
  claim if succeeds { result.count == @all().size and result.find_classes(@all()) }
  claim if succeeds { budget.bytes == old budget.bytes - result.size() }

  calendars = @changes()
  busy = busy_months(calendars)

  // A run of months in which nothing changes is stored once, and so is a run of such years.
  busy_years = Set.of(busy.keys().map(number => number / 12))
  var year_starts = Box.of([u16(0); year_count]), month_starts = List<u32>(), months = List<Month>()
  var so_far = List.filled(calendars.size, u32(0))
  prove every number in busy { busy_years.has(number / 12) }
  for year in 0..year_count {
    invariant budget.bytes == old budget.bytes - 4 * month_starts.size - month_bytes * months.size
    invariant are_written(months, so_far, calendars, 12 * year)
    invariant year == 0
      or is_year(month_starts, month_starts.size - 12, months, calendars, year - 1)
    invariant every done in 0..year {
      is_year(month_starts, year_starts.value[done], months, calendars, done)
    }

    if needs_own_entry(year, busy_years) {
      write_year(calendars, busy, year, edit so_far, edit months, edit month_starts, edit budget)
    } else {
      prove are_quiet(calendars, 12 * year - 12, 12 * year + 12)
      proof year_repeats(month_starts, months, so_far, calendars, year)
    }

    year_starts.value[year] = narrow(month_starts.size - 12, :years)
  }

  budget.spend_bytes(2 * year_count)
  months.shrink_to_fit()
  month_starts.shrink_to_fit()
  class_limit = (so_far.max() else 0) + 33

  // allow(slow-guard): it's one pass over the finished tables.
  tables = Calendars { year_starts, month_starts, months, count: u32(calendars.size), class_limit }
  proof finds_classes(tables, calendars, @all())
  tables
}

// Returns, for each calendar, the days on which a new class starts.
fn CalendarWriter.changes(self) -> List<List<Date>> {
  claim result.size == @all().size and every at, dates in result { are_changes(dates, @all()[at]) }
  claim are_in_order(result)

  calendars = @known.keys().map(starts => starts[1..].map(fields.date_of_key))

  calendars
}

fn busy_months(calendars: [List<Date>]) -> Set<Int> {
  claim has_months(result, calendars)

  var busy = Set<Int>()
  for at, dates in calendars {
    for next, date in dates {
      invariant has_months(busy, calendars[..at])
        and every done in dates[..next] { busy.has(month_number(done)) }

      busy.add(month_number(date))
    }
  }

  busy
}

// Adds the year's 12 items to month_starts, and its months that differ from the one before.
fn write_year(
  calendars: [List<Date>],
  busy: Set<Int>,
  year: Size,
  edit so_far: [u32],
  edit months: List<Month>,
  edit month_starts: List<u32>,
  edit budget: Budget,
) fails Unsuited {
  proved require are_in_order(calendars) and has_months(busy, calendars)
  proved require are_written(months, so_far, calendars, 12 * year)
  claim (old months).is_prefix_of(months) and (old month_starts).is_prefix_of(month_starts)
  claim if succeeds {
    are_written(months, so_far, calendars, 12 * year + 12)
      and is_year(month_starts, month_starts.size - 12, months, calendars, year)
      and month_starts.size == old month_starts.size + 12
      and budget.bytes == old budget.bytes - 4 * 12 - month_bytes * (months.size - old months.size)
  }

  budget.spend_bytes(4 * 12)
  for month in 0..12 {
    invariant month_starts.size == old month_starts.size + month
    invariant every done in 0..month {
      is_month(months, month_starts[old month_starts.size + done], calendars, 12 * year + done)
    }

    number = 12 * year + month
    if needs_own_entry(number, busy) {
      budget.spend_bytes(month_bytes * calendars.size)
      write_month(calendars, number, edit so_far, edit months)
    } else {
      proof months_repeat(months, so_far, calendars, number, number + 1)
    }

    month_starts.push(u32(months.size - calendars.size))
  }
}

// Adds this month of every calendar.
fn write_month(
  calendars: [List<Date>],
  number: Size,
  edit so_far: [u32],
  edit months: List<Month>,
) {
  proved require are_in_order(calendars) and are_written(months, so_far, calendars, number)
  claim (old months).is_prefix_of(months) and months.size == old months.size + calendars.size
  claim are_written(months, so_far, calendars, number + 1)

  for calendar, dates in calendars {
    invariant (old months).is_prefix_of(months) and months.size == old months.size + calendar

    months.push(month_of(dates, number, edit so_far[calendar]))
  }
}

// Says whether a year or a month can differ from the one before it.
fn needs_own_entry(number: Int, busy: Set<Int>) -> Bool {
  number == 0 or busy.has(number) or busy.has(number - 1)
}

fn month_number(date: Date) -> Int { date.year * 12 + date.month - 1 }

// Marks the month's dates, which come next after the first `so_far` of them, and counts them in.
fn month_of(dates: [Date], number: Int, edit so_far: u32) -> Month {
  proved require is_ascending(ranks(dates)) and so_far == count_through(dates, 32 * number)
  claim result.counts(dates, number) and so_far == count_through(dates, 32 * number + 32)

  var month = Month { earlier_changes: so_far }
  while dates.get(so_far) is some(date) and month_number(date) == number {
    invariant every day in 0..32 {
      old so_far + bits_through(month.changes, day)
        == min(so_far, count_through(dates, 32 * number + day))
    }

    proof adds_a_bit(
      month.changes,
      if so_far == old so_far { 0 } else { dates[so_far - 1].day },
      date.day,
    )
    month.changes |= u32(1) << (date.day - 1)
    so_far += 1
  }

  month
}
