// Why counting a calendar's bits up to a date gives that date's class.

part of dates

// Each calendar so far, as the first days of its classes.
pub spec fn CalendarWriter.all(self) -> [List<Int>] { @known.keys() }

pub spec fn Calendar.is_in(self, all: [List<Int>]) -> Bool {
  @number < all.size and all[@number] == @starts and are_starts(@starts, day_count)
}

pub spec fn Calendar.suits(self, rules: [Pattern], positions: [Int]) -> Bool {
  every at in positions {
    0 <= at < rules.size and is_cut_at(@starts, rules[at].days, day_count)
  }
}

pub spec fn Calendars.find_classes(self, all: [List<Int>]) -> Bool {
  opaque

  @count == all.size and every calendar: u16 {
    every date: Date {
      if calendar < @count {
        @class(calendar, @day(date)) == run_of(all[calendar], key_of_date(date))
      }
    }
  }
}

// This puts dates in the same order as their keys do, as if every month had 32 days.
spec fn rank(date: Date) -> Int { 32 * month_number(date) + date.day }

spec fn ranks(dates: [Date]) -> [Int] { dates.map(date => rank(date)) }

spec fn are_changes(dates: [Date], starts: [Int]) -> Bool {
  are_starts(starts, day_count)
    and dates.size == starts.size - 1
    and every at, date in dates { key_of_date(date) == starts[at + 1] }
}

spec fn are_in_order(calendars: [List<Date>]) -> Bool {
  every dates in calendars { is_ascending(ranks(dates)) }
}

// How many of the dates have at most this rank.
spec fn count_through(dates: [Date], limit: Int) -> Int {
  opaque

  claim 0 <= result <= dates.size
  claim if is_ascending(ranks(dates)) {
    every at, date in dates { (at < result) == (rank(date) <= limit) }
  }

  run_of(ranks(dates), limit) + 1
}

// How many of the month's first days are marked.
spec fn bits_through(changes: u32, day: Int) -> Int {
  opaque

  require 0 <= day < 32
  claim if changes == 0 { result == 0 }

  (changes & ((u32(1) << day) - 1)).count_ones()
}

// No day after this one is marked.
spec fn ends_at(changes: u32, day: Int) -> Bool { 0 <= day < 32 and changes >> day == 0 }

proof fn counts_a_bit(changes: u32, new: Int, day: Int) {
  require 1 <= new < 32, 0 <= day < 32, changes >> (new - 1) == 0
  claim bits_through(changes | (u32(1) << (new - 1)), day)
    == bits_through(changes, day) + Int(new <= day)

  bit = u32(1) << (new - 1)
  mask = (u32(1) << day) - 1
  if new <= day {
    prove (changes | bit) & mask == changes | bit
      and changes & mask == changes
      and changes & bit == 0 by bits
    prove (changes | bit).count_ones() == changes.count_ones() + 1
  } else {
    prove (changes | bit) & mask == changes & mask by bits
  }
}

proof fn adds_a_bit(changes: u32, last: Int, new: Int) {
  require ends_at(changes, last), last < new < 32

  spec marked = changes | (u32(1) << (new - 1))
  claim ends_at(marked, new)
  claim every day in 0..32 {
    bits_through(marked, day) == bits_through(changes, day) + Int(new <= day)
  }

  prove every day in 0..32 {
    bits_through(changes | (u32(1) << (new - 1)), day)
      == bits_through(changes, day) + Int(new <= day)
  } by {
    counts_a_bit(changes, new, day)
  }
}

spec fn Month.counts(self, dates: [Date], number: Int) -> Bool {
  opaque

  every day in 0..32 {
    @earlier_changes + bits_through(@changes, day) == count_through(dates, 32 * number + day)
  }
}

// The month with this number starts here, for every calendar.
spec fn is_month(months: [Month], start: Int, calendars: [List<Date>], number: Int) -> Bool {
  0 <= start
    and start + calendars.size <= months.size
    and every at, dates in calendars { months[start + at].counts(dates, number) }
}

spec fn is_year(
  month_starts: [u32],
  start: Int,
  months: [Month],
  calendars: [List<Date>],
  year: Int,
) -> Bool {
  0 <= start and start + 12 <= month_starts.size and every month in 0..12 {
    is_month(months, month_starts[start + month], calendars, 12 * year + month)
  }
}

// The dates before this month have been counted, and the list ends with the month before it.
spec fn are_written(months: [Month], so_far: [u32], calendars: [List<Date>], number: Int) -> Bool {
  so_far.size == calendars.size
    and (every at, dates in calendars { so_far[at] == count_through(dates, 32 * number) })
    and (number == 0 or is_month(months, months.size - calendars.size, calendars, number - 1))
}

spec fn has_months(busy: Set<Int>, calendars: [List<Date>]) -> Bool {
  every dates in calendars {
    every date in dates { busy.has(month_number(date)) }
  }
}

// No calendar changes in the months from `first` up to `end`.
spec fn are_quiet(calendars: [List<Date>], first: Int, end: Int) -> Bool {
  every dates in calendars {
    every date in dates { not first <= month_number(date) < end }
  }
}

proof fn month_repeats(
  months: [Month],
  start: Int,
  calendars: [List<Date>],
  number: Int,
  later: Int,
) {
  require are_in_order(calendars), is_month(months, start, calendars, number)
  require number <= later, are_quiet(calendars, number, later + 1)
  claim is_month(months, start, calendars, later)

  prove every at, dates in calendars { months[start + at].counts(dates, later) } by {
    prove months[start + at].counts(dates, number)
    prove every day in 0..32 {
      count_through(dates, 32 * later + day) == count_through(dates, 32 * number + day)
    }
  }
}

proof fn months_repeat(
  months: [Month],
  so_far: [u32],
  calendars: [List<Date>],
  number: Int,
  end: Int,
) {
  require are_in_order(calendars), are_written(months, so_far, calendars, number)
  require 0 < number <= end, are_quiet(calendars, number - 1, end)
  claim are_written(months, so_far, calendars, end)

  month_repeats(months, months.size - calendars.size, calendars, number - 1, end - 1)
}

proof fn year_repeats(
  month_starts: [u32],
  months: [Month],
  so_far: [u32],
  calendars: [List<Date>],
  year: Int,
) {
  spec start = month_starts.size - 12

  require are_in_order(calendars), are_written(months, so_far, calendars, 12 * year), 0 < year
  require is_year(month_starts, start, months, calendars, year - 1)
  require are_quiet(calendars, 12 * year - 12, 12 * year + 12)

  claim are_written(months, so_far, calendars, 12 * year + 12)
  claim is_year(month_starts, start, months, calendars, year)

  months_repeat(months, so_far, calendars, 12 * year, 12 * year + 12)
  last = month_starts.size - 12
  prove every month in 0..12 {
    is_month(months, month_starts[last + month], calendars, 12 * year + month)
  } by {
    month_repeats(
      months,
      month_starts[last + month],
      calendars,
      12 * (year - 1) + month,
      12 * year + month,
    )
  }
}

proof fn count_is_class(dates: [Date], starts: [Int], date: Date) {
  require are_changes(dates, starts)
  claim count_through(dates, rank(date)) == run_of(starts, key_of_date(date))
}

proof fn finds_classes(tables: Calendars, calendars: [List<Date>], all: [List<Int>]) {
  require tables.count == calendars.size == all.size
  require every at, dates in calendars { are_changes(dates, all[at]) }
  require every year, start in tables.year_starts.value {
    is_year(tables.month_starts, start, tables.months, calendars, year)
  }

  claim tables.find_classes(all)

  prove every calendar: u16 {
    every date: Date {
      if calendar < tables.count {
        tables.class(calendar, tables.day(date)) == run_of(all[calendar], key_of_date(date))
      }
    }
  } by {
    start = tables.month_starts[tables.year_starts.value[date.year] + date.month - 1]
    month = tables.months[start + calendar]
    prove month.counts(calendars[calendar], month_number(date))
    prove days_through[date.day] == (u32(1) << date.day) - 1
    count_is_class(calendars[calendar], all[calendar], date)
  }
}
