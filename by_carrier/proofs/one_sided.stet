// Why the two tables for the rules that leave a carrier open are right.

part of joins

// The rules for one carrier's rows.
spec fn own_scope(rules: Patterns, side: Side, carrier: Int) -> Scope {
  named = if not 0 < carrier <= 0xffff { [] } else { rules.naming_only(side, u16(carrier)) }
  shared = if side is :arrival { rules.bucket(0, 0) } else { [] }
  Scope { rules: rules.list, positions: named + shared, side }
}

spec fn hide_the_rest(kept: [Int], all: [Int], rules: [Pattern]) -> Bool {
  (every rule in kept { all.has(rule) and 0 <= rule < rules.size }) and every rule in all {
    kept.has(rule) or any first in kept { first <= rule and rules[first].is_catch_all() }
  }
}

spec fn Store.has_cells(
  self,
  start: Int,
  days: [Int],
  scope: Scope,
  sample: Sample,
  columns: [Sample],
) -> Bool {
  0 <= start and start + columns.size <= @cells.size and every column, other in columns {
    is_row(@winners, @cells[start + column], days, scope, sample, other)
  }
}

spec fn Store.has_rows(
  self,
  rows: [u32],
  calendar: Int,
  scope: Scope,
  samples: [Sample],
  columns: [Sample],
) -> Bool {
  opaque

  claim if result { rows.size == samples.size }

  rows.size == samples.size and every row, sample in samples {
    every column, other in columns { @answers(rows[row] + column, calendar, scope, sample, other) }
  }
}

proof fn rows_are_right(
  store: Store,
  starts: [u32],
  rows: [u32],
  calendar: Calendar,
  scope: Scope,
  classes: Classes,
  samples: [Sample],
  columns: [Sample],
) {
  require calendar.is_in(store.calendars), calendar.suits(scope.rules, scope.positions)
  require classes.stand_in_for(samples, scope.rules, scope.positions, scope.side)
  require starts.size == classes.examples.size, rows.size == samples.size
  require every class, start in starts {
    store.has_cells(start, calendar.starts, scope, classes.examples[class], columns)
  }

  require every row, start in rows { start == starts[classes.of[row]] }
  claim store.has_rows(rows, calendar.number, scope, samples, columns)

  prove every row, sample in samples {
    every column, other in columns {
      store.answers(rows[row] + column, calendar.number, scope, sample, other)
    }
  } by {
    example = classes.examples[classes.of[row]]
    row_answers(store, rows[row] + column, calendar, scope, example, other)
  }
}

proof fn rows_for_more_rules(
  store: Store,
  rows: [u32],
  calendar: Int,
  kept: Scope,
  all: Scope,
  samples: [Sample],
  columns: [Sample],
) {
  require kept.rules == all.rules,
    kept.side == all.side,
    hide_the_rest(kept.positions, all.positions, all.rules)
  require store.has_rows(rows, calendar, kept, samples, columns)
  claim store.has_rows(rows, calendar, all, samples, columns)

  prove every row, sample in samples {
    every column, other in columns {
      store.answers(rows[row] + column, calendar, all, sample, other)
    }
  } by {
    prove store.answers(rows[row] + column, calendar, kept, sample, other)
  }
}

spec fn Store.has_carriers(
  self,
  rows: [List<u32>],
  calendars: [u16],
  columns: [Sample],
  rules: Patterns,
  kinds: Kinds,
  side: Side,
) -> Bool {
  rows.size == calendars.size and every carrier, own in rows {
    @has_rows(
      own,
      calendars[carrier],
      own_scope(rules, side, carrier),
      kinds.samples_of(carrier),
      columns,
    )
  }
}

proof fn still_has_carriers(
  store: Store,
  later: Store,
  rows: [List<u32>],
  calendars: [u16],
  columns: [Sample],
  rules: Patterns,
  kinds: Kinds,
  side: Side,
) {
  require store.leads_to(later), store.has_carriers(rows, calendars, columns, rules, kinds, side)
  claim later.has_carriers(rows, calendars, columns, rules, kinds, side)

  prove every carrier, own in rows {
    later.has_rows(
      own,
      calendars[carrier],
      own_scope(rules, side, carrier),
      kinds.samples_of(carrier),
      columns,
    )
  }
}

spec fn Store.has_one_sided(
  self,
  table: OneSided,
  rules: Patterns,
  kinds: Kinds,
  side: Side,
) -> Bool {
  opaque

  claim if result {
    table.rows.size == table.calendars.size == rules.carriers.count
  }

  table.rows.size == rules.carriers.count
    and @has_carriers(table.rows, table.calendars, table.columns.examples, rules, kinds, side)
    and every carrier in 0..rules.carriers.count {
      table.columns.stand_in_for(
        kinds.samples_of(0),
        rules.list,
        own_scope(rules, side, carrier).positions,
        side.other(),
      )
    }
}
