// Why the table for the rules that name both carriers is right.

part of joins

// The rules of a pair's block.
spec fn pair_scope(rules: Patterns, pair: (u16, u16)) -> Scope {
  positions = if pair.0 == 0 or pair.1 == 0 { [] } else { rules.bucket(pair.0, pair.1) }
  Scope { rules: rules.list, positions, side: :arrival }
}

spec fn on_side(pair: (u16, u16), side: Side) -> u16 {
  if side is :arrival { pair.0 } else { pair.1 }
}

spec fn has_pair(by_carrier: [List<Int>], rules: Patterns, side: Side, pair: (u16, u16)) -> Bool {
  every rule in pair_scope(rules, pair).positions {
    on_side(pair, side) < by_carrier.size and by_carrier[on_side(pair, side)].has(rule)
  }
}

spec fn are_pair_classes(classes: [Classes], rules: Patterns, kinds: Kinds, side: Side) -> Bool {
  opaque

  claim if result { classes.size == rules.carriers.count }

  classes.size == rules.carriers.count and every pair: (u16, u16) {
    carrier = on_side(pair, side)
    if carrier < classes.size {
      classes[carrier].stand_in_for(
        kinds.samples_of(carrier),
        rules.list,
        pair_scope(rules, pair).positions,
        side,
      )
    }
  }
}

// Where a cell is in a grid that's stored a row at a time.
spec fn cell_at(row: Int, column: Int, column_count: Int) -> Int {
  opaque
  row * column_count + column
}

spec fn is_grid(
  winners: [u16],
  cells: [u32],
  days: [Int],
  scope: Scope,
  rows: [Sample],
  columns: [Sample],
) -> Bool {
  every row, sample in rows {
    every column, other in columns {
      at = cell_at(row, column, columns.size)
      0 <= at < cells.size and is_row(winners, cells[at], days, scope, sample, other)
    }
  }
}

proof fn grid_grows(
  winners: [u16],
  cells: [u32],
  more_winners: [u16],
  more_cells: [u32],
  days: [Int],
  scope: Scope,
  rows: [Sample],
  columns: [Sample],
) {
  spec last = rows.size - 1

  require 0 <= last,
    cells.size == last * columns.size,
    is_grid(winners, cells, days, scope, rows[..last], columns)
  require winners.is_prefix_of(more_winners),
    cells.is_prefix_of(more_cells),
    more_cells.size == cells.size + columns.size
  require every column, other in columns {
    is_row(more_winners, more_cells[cells.size + column], days, scope, rows[last], other)
  }

  claim is_grid(more_winners, more_cells, days, scope, rows, columns)
}

// Returns the block's cell for a pair class on each side.
spec fn Store.cell_of(self, block: Block, arrival: Int, departure: Int) -> Int {
  row = @block_classes.get(block.rows + arrival) else return -1
  column = @block_classes.get(block.columns + departure) else return -1
  block.first_cell + cell_at(row, column, block.column_count)
}

spec fn Store.has_block(
  self,
  block: Block,
  scope: Scope,
  arrivals: [Sample],
  departures: [Sample],
) -> Bool {
  opaque

  every i, arrival in arrivals {
    every j, departure in departures {
      0 <= @cell_of(block, i, j)
        and @answers(@cell_of(block, i, j), block.calendar, scope, arrival, departure)
    }
  }
}

proof fn block_is_right(
  store: Store,
  block: Block,
  cells: [u32],
  calendar: Calendar,
  scope: Scope,
  arrivals: [Sample],
  departures: [Sample],
  rows: Classes,
  columns: Classes,
) {
  require scope.side == :arrival,
    calendar.is_in(store.calendars),
    calendar.suits(scope.rules, scope.positions)
  require rows.stand_in_for(arrivals, scope.rules, scope.positions, :arrival)
  require columns.stand_in_for(departures, scope.rules, scope.positions, :departure)
  require is_grid(store.winners, cells, calendar.starts, scope, rows.examples, columns.examples)
  require is_stored(store.block_classes, block.rows, rows.of),
    is_stored(store.block_classes, block.columns, columns.of)
  require is_stored(store.cells, block.first_cell, cells)
  require block.column_count == columns.examples.size, block.calendar == calendar.number
  claim store.has_block(block, scope, arrivals, departures)

  prove every i, arrival in arrivals {
    every j, departure in departures {
      0 <= store.cell_of(block, i, j)
        and store.answers(store.cell_of(block, i, j), block.calendar, scope, arrival, departure)
    }
  } by {
    examples = (rows.examples[rows.of[i]], columns.examples[columns.of[j]])
    at = cell_at(rows.of[i], columns.of[j], columns.examples.size)
    prove 0 <= at < cells.size
      and is_row(store.winners, cells[at], calendar.starts, scope, examples.0, examples.1)
  }
}

spec fn Store.has_empty_block(self, rules: [Pattern], class_count: Int) -> Bool {
  class_count <= @block_classes.size
    and (every class in 0..class_count { @block_classes[class] == 0 })
    and @cells.size > 0
    and @cells[0] < @winners.size
    and @winners[@cells[0]] == rules.size
    and @calendars.size > 0
    and @calendars[0] == [0]
}

// The pair has its own block if it needs one and that's been written, and otherwise has block 0.
spec fn Store.has_block_for(
  self,
  pair: (u16, u16),
  is_written: Bool,
  pairs: [u16],
  blocks: [Block],
  rules: Patterns,
  arrivals: [Classes],
  departures: [Classes],
) -> Bool {
  if pair.0 >= arrivals.size or pair.1 >= departures.size { return true }
  number = pairs.get(cell_at(pair.0, pair.1, departures.size)) else return false
  if not is_written or pair.0 == 0 or pair.1 == 0 or not rules.buckets.has(pair) {
    return number == 0
  }

  number < blocks.size
    and @has_block(
      blocks[number],
      pair_scope(rules, pair),
      arrivals[pair.0].examples,
      departures[pair.1].examples,
    )
}

proof fn block_is_added(
  store: Store,
  later: Store,
  pairs: [u16],
  blocks: [Block],
  block: Block,
  new: (u16, u16),
  rules: Patterns,
  arrivals: [Classes],
  departures: [Classes],
) {
  require store.leads_to(later), blocks.size <= 0xffff, rules.buckets.has(new)
  require 0 < new.0 < arrivals.size,
    0 < new.1 < departures.size,
    new.0 * departures.size + new.1 < pairs.size
  require later.has_block(
    block,
    pair_scope(rules, new),
    arrivals[new.0].examples,
    departures[new.1].examples,
  )

  spec changed = pairs.with_item_at(new.0 * departures.size + new.1, u16(blocks.size))
  claim later.has_block_for(new, true, changed, blocks + [block], rules, arrivals, departures)
  claim every pair: (u16, u16) {
    every is_written: Bool {
      if pair != new
          and store.has_block_for(pair, is_written, pairs, blocks, rules, arrivals, departures) {
        later.has_block_for(
          pair,
          is_written,
          changed,
          blocks + [block],
          rules,
          arrivals,
          departures,
        )
      }
    }
  }
}

spec fn Store.has_blocks(
  self,
  pairs: [u16],
  blocks: [Block],
  rules: Patterns,
  arrivals: [Classes],
  departures: [Classes],
) -> Bool {
  opaque

  every pair: (u16, u16) {
    if pair.0 < arrivals.size and pair.1 < departures.size {
      pairs.get(cell_at(pair.0, pair.1, departures.size)) is some(number)
        and number < blocks.size
        and @has_block(
          blocks[number],
          pair_scope(rules, pair),
          arrivals[pair.0].examples,
          departures[pair.1].examples,
        )
    }
  }
}

proof fn blocks_are_done(
  first: Store,
  store: Store,
  pairs: [u16],
  blocks: [Block],
  rules: Patterns,
  arrivals: [Classes],
  departures: [Classes],
  class_count: Int,
) {
  require first.has_empty_block(rules.list, class_count),
    first.leads_to(store),
    blocks.size > 0,
    blocks[0] == Block {}
  require every classes in arrivals + departures { classes.examples.size <= class_count }
  require every pair: (u16, u16) {
    store.has_block_for(pair, true, pairs, blocks, rules, arrivals, departures)
  }

  claim store.has_blocks(pairs, blocks, rules, arrivals, departures)
}
