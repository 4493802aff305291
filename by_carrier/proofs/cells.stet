// Why a cell leads to the right winner on every day, and still does as the pools grow.

part of joins

spec fn Pool.has_at(self, start: Int, list: [T]) -> Bool { is_stored(@items, start, list) }

spec fn is_stored<T: Exact>(items: [T], start: Int, list: [T]) -> Bool {
  0 <= start
    and start + list.size <= items.size
    and every at, item in list { identical(items[start + at], item) }
}

// What's been written so far.
spec data Store { block_classes: [u16], cells: [u32], winners: [u16], calendars: [List<Int>] }

spec fn Store.leads_to(self, later: Store) -> Bool {
  @block_classes.is_prefix_of(later.block_classes)
    and @cells.is_prefix_of(later.cells)
    and @winners.is_prefix_of(later.winners)
    and @calendars.is_prefix_of(later.calendars)
}

spec fn Writer.store(self) -> Store {
  Store {
    block_classes: @block_classes.items,
    cells: @cells.items,
    winners: @winners.items,
    calendars: @calendars.all(),
  }
}

// The bytes that are left, and those that the pools have taken.
spec fn Writer.room(self) -> Int {
  @budget.bytes + 2 * @block_classes.items.size + 4 * @cells.items.size + 2 * @winners.items.size
}

// The writer has only added to what it had, and has paid for that.
spec fn Writer.follows(self, earlier: Writer) -> Bool {
  earlier.store().leads_to(@store()) and @room() == earlier.room()
}

// The rules that a part of a table is for, and the side that gives its rows.
spec data Scope { rules: [Pattern], positions: [Int], side: Side }

spec fn Writer.scope(self, positions: [Int], side: Side) -> Scope {
  Scope { rules: @rules.list, positions, side }
}

spec fn Scope.is_sorted(self) -> Bool {
  (every at in @positions { 0 <= at < @rules.size }) and every j in 0..@positions.size {
    every i in 0..j { @positions[i] <= @positions[j] }
  }
}

spec fn Scope.applies(self, rule: Int, sample: Sample, other: Sample, day: Int) -> Bool {
  @positions.has(rule)
    and 0 <= rule < @rules.size
    and @rules[rule].applies(@side, sample, other, day)
}

// The winner is the first of the scope's rules that applies, or the number of rules if none does.
spec fn Scope.is_first(self, winner: Int, sample: Sample, other: Sample, day: Int) -> Bool {
  opaque

  (winner == @rules.size or @applies(winner, sample, other, day)) and every rule in @positions {
    if @applies(rule, sample, other, day) { winner <= rule }
  }
}

spec fn is_first_on(day: Int, winner: Int, rules: [Pattern], positions: [Int]) -> Bool {
  (winner == rules.size
      or (positions.has(winner) and 0 <= winner < rules.size and rules[winner].days.has(day)))
    and every rule in positions {
      if 0 <= rule < rules.size and rules[rule].days.has(day) { winner <= rule }
    }
}

// A row of winners starts here, with the right one for the first day of each class.
spec fn is_row(
  winners: [u16],
  start: Int,
  days: [Int],
  scope: Scope,
  sample: Sample,
  other: Sample,
) -> Bool {
  0 <= start
    and start + days.size <= winners.size
    and every class, day in days { scope.is_first(winners[start + class], sample, other, day) }
}

proof fn row_is_right(
  winners: [u16],
  days: [Int],
  scope: Scope,
  sample: Sample,
  other: Sample,
  matching: [Int],
) {
  require are_starts(days, day_count), winners.size == days.size, scope.is_sorted()
  require every class, day in days { is_first_on(day, winners[class], scope.rules, matching) }
  require every rule in matching {
    scope.positions.has(rule) and scope.takes_in(rule, sample, other)
  }

  require every rule in scope.positions {
    if scope.takes_in(rule, sample, other) {
      matching.has(rule)
        or any first in matching { first <= rule and scope.rules[first].is_undated() }
    }
  }

  claim every class, day in days { scope.is_first(winners[class], sample, other, day) }
}

spec fn Scope.takes_in(self, rule: Int, sample: Sample, other: Sample) -> Bool {
  0 <= rule < @rules.size
    and @rules[rule].on(@side).includes(sample)
    and @rules[rule].on(@side.other()).includes(other)
}

// With this calendar, the cell leads to the right winner for the two samples on every day.
spec fn Store.answers(
  self,
  cell: Int,
  calendar: Int,
  scope: Scope,
  sample: Sample,
  other: Sample,
) -> Bool {
  opaque

  0 <= cell < @cells.size and 0 <= calendar < @calendars.size and every day in 0..day_count {
    at = @cells[cell] + run_of(@calendars[calendar], day)
    0 <= at < @winners.size and scope.is_first(@winners[at], sample, other, day)
  }
}

proof fn row_answers(
  store: Store,
  cell: Int,
  calendar: Calendar,
  scope: Scope,
  sample: Sample,
  other: Sample,
) {
  require 0 <= cell < store.cells.size,
    calendar.is_in(store.calendars),
    calendar.suits(scope.rules, scope.positions)
  require is_row(store.winners, store.cells[cell], calendar.starts, scope, sample, other)
  claim store.answers(cell, calendar.number, scope, sample, other)
}
