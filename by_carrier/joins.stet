// Joins the arrival with the departure, and then with the date, for the three tables that
// tables.stet describes.

part proofs/cells, proofs/blocks, proofs/one_sided, proofs/winners

import ../compiler/fields { day_count, has_backwards_range, key_of_date }
import ../zoned { Connection, Flight, Rule, are_losers, is_winner, matches }
import ./budgets { Budget, Unsuited, narrow }
import ./dates { Calendar, CalendarWriter }
import ./flights { Classes, FlightTables, Kind, Kinds, are_alike, classify, kind_stands_for_flight }
import ./patterns { Pattern, Patterns, Sample, Side, matches_as_rule }
import ./proofs/runs { are_starts, first_key_will_do, run_of }
import ./shadows
import ./tables { Block, OwnCalendars, Place, Tables, block_bytes, place_bytes }

// Looking a cell's winners up in their pool takes about this many steps.
const cell_steps = 16

// Returns the tables, and the rules that never win.
pub fn build(list: [Rule], take budget: Budget) -> (Tables, List<Size>) fails Unsuited {
  require not list.any(has_backwards_range)
  claim if succeeds { result.0.follow(list) and are_losers(list, result.1) }
  claim if succeeds { result.0.size() <= budget.bytes }

  no_rule = narrow(list.size, :rule_count)
  rules = Patterns(list)
  kinds = Kinds(rules, edit budget)

  // Ranges with no carrier meet each other in every carrier's rows, so many of them are hopeless.
  open_kinds = kinds.open_count()
  budget.spend_steps(cell_steps * open_kinds * open_kinds)

  flight_tables = FlightTables(rules, kinds, edit budget)
  carrier_count = rules.carriers.count
  budget.spend_bytes(2 * place_bytes * flight_tables.kind_limit)
  budget.spend_bytes(4 * carrier_count + 2 * carrier_count * carrier_count)

  var writer = Writer { rules, kinds, no_rule, budget }
  arrival_pairs = writer.pair_classes(:arrival)
  departure_pairs = writer.pair_classes(:departure)
  pair_class_count = max(most_classes(arrival_pairs), most_classes(departure_pairs))
  (pairs, blocks) = writer.write_blocks(arrival_pairs, departure_pairs, pair_class_count)
  spec after_blocks = writer.store()
  by_arrival = writer.write_one_sided(:arrival)
  spec after_arrivals = writer.store()
  by_departure = writer.write_one_sided(:departure)
  spec written = writer.store()
  calendars = writer.calendars.finish(edit writer.budget)
  never_winning = shadows.never_winning(rules, edit writer.budget)

  column_count = max(by_arrival.columns.examples.size, by_departure.columns.examples.size)
  listed = kinds.list()
  edit left = writer.budget

  // allow(slow-guard): it's one pass over the finished tables.
  tables = Tables {
    arrivals: places(listed, arrival_pairs, by_arrival, by_departure, flight_tables.kind_limit),
    departures: places(listed, departure_pairs, by_departure, by_arrival, flight_tables.kind_limit),
    own_calendars: List.filled_by(carrier_count, carrier => {
      OwnCalendars {
        arriving: by_arrival.calendars[carrier],
        departing: by_departure.calendars[carrier],
      }
    }),
    pairs,
    blocks,
    block_classes: (take writer.block_classes).finish(pair_class_count, edit left),
    cells: (take writer.cells).finish(column_count, edit left),
    winners: (take writer.winners).finish(calendars.class_limit, edit left),
    pair_class_count: u32(pair_class_count),
    column_count: u32(column_count),
    flights: flight_tables,
    dates: calendars,
  }

  proof {
    store = Store {
      ..written,
      block_classes: tables.block_classes,
      cells: tables.cells,
      winners: tables.winners,
    }

    still_has_blocks(
      after_blocks, store, tables.pairs, tables.blocks, rules, arrival_pairs, departure_pairs,
    )
    still_has_one_sided(after_arrivals, store, by_arrival, rules, kinds, :arrival)
    still_has_one_sided(written, store, by_departure, rules, kinds, :departure)
    follow_rules(tables, Parts {
      rules,
      kinds,
      listed,
      store,
      arrival_pairs,
      departure_pairs,
      by_arrival,
      by_departure,
    })
  }

  (tables, never_winning)
}

fn most_classes(carriers: [Classes]) -> Size {
  claim every classes in carriers { classes.examples.size <= result }

  carriers.map(classes => classes.examples.size).max() else 0
}

// Returns each kind's place on one side, which gives the rows of one table and the columns of
// another.
fn places(
  kinds: [Kind],
  pairs: [Classes],
  own: OneSided,
  other: OneSided,
  size: Size,
) -> List<Place> {
  claim are_places(result, kinds, pairs, own, other)

  var all = List<Place>()
  all.reserve_exact(size)
  for kind in kinds {
    all.push(Place {
      pair_class: pairs[kind.carrier].of[kind.sample],
      column: other.columns.of[kind.open_sample],
      row: own.rows[kind.carrier][kind.sample],
    })
  }

  all.grow_to(size, Place {})
  all
}

type Writer {
  rules: read Patterns,
  kinds: read Kinds,
  no_rule: u16,
  budget: Budget,
  calendars: CalendarWriter = CalendarWriter(),
  block_classes: Pool<u16> = Pool(2),
  cells: Pool<u32> = Pool(4),
  winners: Pool<u16> = Pool(2),
}
  claim @no_rule == @rules.list.size and @kinds.suit(@rules)
  claim @block_classes.item_bytes == 2 and @cells.item_bytes == 4 and @winners.item_bytes == 2

// Returns, for each carrier, the classes of its kinds under the rules that name both carriers.
fn Writer.pair_classes(edit self, side: Side) -> List<Classes> fails Unsuited {
  claim if succeeds {
    @follows(old self) and are_pair_classes(result, @rules, @kinds, side)
  }

  var classes = List<Classes>()
  by_carrier = pair_rules(@rules, side)
  for carrier, positions in by_carrier {
    invariant @follows(old self) and classes.size == carrier
    invariant every done, own in classes {
      own.stand_in_for(@kinds.samples_of(done), @rules.list, by_carrier[done], side)
    }

    classes.push(classify(@kinds.samples(carrier), @rules, positions, side, edit @budget))
  }

  classes
}

// Returns, for each carrier, the rules that name it on this side and any carrier on the other.
fn pair_rules(rules: Patterns, side: Side) -> List<List<Int>> {
  claim result.size == rules.carriers.count
  claim every pair: (u16, u16) { has_pair(result, rules, side, pair) }

  var positions = List.filled(rules.carriers.count, List<Int>())
  for (from, to), bucket in rules.buckets {
    invariant every pair: (u16, u16) { _rest.has(pair) or has_pair(positions, rules, side, pair) }

    if from == 0 or to == 0 { continue }
    positions[if side is :arrival { from } else { to }].extend(bucket)
  }

  positions
}

// Returns the number of each pair's block, and the blocks.
fn Writer.write_blocks(
  edit self,
  arrivals: [Classes],
  departures: [Classes],
  pair_class_count: Size,
) -> (List<u16>, List<Block>) fails Unsuited {
  proved require arrivals.size == departures.size
    and @block_classes.items.is_empty()
    and @cells.items.is_empty()
  proved require every classes in arrivals + departures {
    classes.examples.size <= pair_class_count
  }

  claim if succeeds {
    (old self).store().leads_to(@store())
      and @room() == (old self).room() - block_bytes * result.1.size
  }

  claim if succeeds {
    @store().has_blocks(result.0, result.1, @rules, arrivals, departures)
  }

  // The pairs that have no rules share block 0, which has the first item of each list.
  _ = @block_classes.add(List.filled(pair_class_count, u16(0)), edit @budget)
  _ = @cells.add([@winners.add([@no_rule], edit @budget)], edit @budget)
  spec first = @store()
  prove first.has_empty_block(@rules.list, pair_class_count)

  var pairs = List.filled(arrivals.size * departures.size, u16(0)), blocks: List<Block> = [Block {}]
  for (from, to), bucket in @rules.buckets {
    invariant @follows(old self) and first.leads_to(@store())
    invariant pairs.size == arrivals.size * departures.size
      and blocks.size > 0
      and blocks[0] == Block {}
    invariant every pair: (u16, u16) {
      @store().has_block_for(pair, not _rest.has(pair), pairs, blocks, @rules, arrivals, departures)
    }

    if from == 0 or to == 0 { continue }
    spec before = (@store(), pairs, blocks)
    number = narrow(blocks.size, :rule_count)  // Each block has a rule of its own.
    block = @write_block(bucket, arrivals[from], departures[to])
    pairs[Int(from) * departures.size + to] = number
    blocks.push(block)
    proof block_is_added(
      before.0,
      @store(),
      before.1,
      before.2,
      block,
      (from, to),
      @rules,
      arrivals,
      departures,
    )
  }

  proof blocks_are_done(
    first,
    @store(),
    pairs,
    blocks,
    @rules,
    arrivals,
    departures,
    pair_class_count,
  )
  @budget.spend_bytes(block_bytes * blocks.size)
  blocks.shrink_to_fit()
  (pairs, blocks)
}

fn Writer.write_block(edit self, positions: [Int], arrival: Classes, departure: Classes) -> Block
    fails Unsuited {
  spec scope = (old self).scope(positions, :arrival)
  proved require scope.is_sorted()
  claim if succeeds {
    @follows(old self) and @store().has_block(result, scope, arrival.examples, departure.examples)
  }

  rows = classify(arrival.examples, @rules, positions, :arrival, edit @budget)
  columns = classify(departure.examples, @rules, positions, :departure, edit @budget)
  calendar = @calendars.add(@rules.list, positions)
  first_winner = @winners.next_start()

  // No two blocks have the same cells, so one that won't fit can be given up before it's made.
  @budget.expect_bytes(4 * rows.examples.size * columns.examples.size)
  var cells = List<u32>()
  for row, sample in rows.examples {
    invariant @follows(old self)
      and calendar.is_in(@store().calendars)
      and cells.size == row * columns.examples.size

    spec before = (@winners.items, cells)
    @join_row(positions, :arrival, sample, columns.examples, calendar, edit cells)
    proof grid_grows(
      before.0,
      before.1,
      @winners.items,
      cells,
      calendar.starts,
      scope,
      rows.examples[..row + 1],
      columns.examples,
    )
  }

  block = Block {
    rows: @block_classes.add(rows.of, edit @budget),
    columns: @block_classes.add(columns.of, edit @budget),
    first_cell: @cells.add(cells, edit @budget),
    first_winner,
    column_count: u16(columns.examples.size),
    calendar: calendar.number,
  }

  proof block_is_right(
    @store(),
    block,
    cells,
    calendar,
    scope,
    arrival.examples,
    departure.examples,
    rows,
    columns,
  )
  block
}

// A table for rules that leave one side's carrier open, which is the side that gives the column.
type OneSided {
  rows: List<List<u32>>,  // For each carrier and each of its kinds, where its row starts.
  calendars: List<u16>,   // For each carrier.
  columns: Classes,       // Of the kinds of carrier 0.
}

// Writes the table whose rows are for the flights on this side.
fn Writer.write_one_sided(edit self, side: Side) -> OneSided fails Unsuited {
  claim if succeeds {
    @follows(old self) and @store().has_one_sided(result, @rules, @kinds, side)
  }

  // The rules that name neither carrier go with every arrival.
  shared = if side is :arrival { @rules.bucket(0, 0) } else { [] }
  own = List.filled_by(@rules.carriers.count, carrier => @rules.naming_only(side, u16(carrier)))
  everyone = own.flat_map(positions => positions.list()) + shared.list()
  prove every carrier, positions in own {
    own_scope(@rules, side, carrier).positions == positions + shared
  }

  prove every positions in own {
    every rule in positions + shared { everyone.has(rule) }
  }

  columns = classify(@kinds.samples(0), @rules, everyone, side.other(), edit @budget)

  var rows = List<List<u32>>(), calendars = List<u16>()
  for carrier in 0..own.size {
    invariant @follows(old self) and rows.size == calendars.size == carrier
    invariant @store().has_carriers(rows, calendars, columns.examples, @rules, @kinds, side)

    spec before = @store()
    @budget.spend_steps(shared.size)
    positions = through_catch_all(@rules.list, own[carrier].list() + shared.list())
    (starts, calendar) = @write_rows(positions, side, @kinds.samples(carrier), columns.examples)
    proof rows_for_more_rules(
      @store(),
      starts,
      calendar,
      @scope(positions, side),
      own_scope(@rules, side, carrier),
      @kinds.samples_of(carrier),
      columns.examples,
    )
    proof still_has_carriers(
      before,
      @store(),
      rows,
      calendars,
      columns.examples,
      @rules,
      @kinds,
      side,
    )
    rows.push(starts)
    calendars.push(calendar)
  }

  OneSided { rows, calendars, columns }
}

// Sorts the positions, and leaves out those that a catch-all hides.
fn through_catch_all(rules: [Pattern], positions: [Int]) -> List<Int> {
  proved require every rule in positions { 0 <= rule < rules.size }
  claim Scope { rules, positions: result, side: :arrival }.is_sorted()
  claim hide_the_rest(result, positions, rules)

  var sorted = positions.sorted()
  if sorted.find_where(rule => rules[rule].is_catch_all()) is some(last) {
    sorted.truncate(last + 1)
  }

  sorted
}

// Writes one carrier's rows. Returns where each sample's row starts, and the carrier's calendar.
fn Writer.write_rows(
  edit self,
  positions: [Int],
  side: Side,
  samples: [Sample],
  columns: [Sample],
) -> (List<u32>, u16) fails Unsuited {
  spec scope = (old self).scope(positions, side)
  proved require scope.is_sorted()
  claim if succeeds {
    @follows(old self) and @store().has_rows(result.0, result.1, scope, samples, columns)
  }

  classes = classify(samples, @rules, positions, side, edit @budget)
  calendar = @calendars.add(@rules.list, positions)
  var starts = List<u32>()
  for class, sample in classes.examples {
    invariant @follows(old self) and calendar.is_in(@store().calendars) and starts.size == class

    var cells = List<u32>()
    @join_row(positions, side, sample, columns, calendar, edit cells)
    starts.push(@cells.add(cells, edit @budget))
  }

  rows = classes.of.map(class => starts[class])
  proof rows_are_right(@store(), starts, rows, calendar, scope, classes, samples, columns)
  (rows, calendar.number)
}

// Adds a cell for the sample, which is on this side, with each of the other side's.
fn Writer.join_row(
  edit self,
  positions: [Int],
  side: Side,
  sample: Sample,
  columns: [Sample],
  calendar: Calendar,
  edit cells: List<u32>,
) fails Unsuited {
  spec scope = (old self).scope(positions, side)
  proved require scope.is_sorted() and are_starts(calendar.starts, day_count)
  claim if succeeds { @follows(old self) }
  claim if succeeds {
    (old cells).is_prefix_of(cells) and cells.size == old cells.size + columns.size
  }

  claim if succeeds {
    every at, column in columns {
      is_row(@winners.items, cells[old cells.size + at], calendar.starts, scope, sample, column)
    }
  }

  in_row = positions.filter(rule => @rules.list[rule].on(side).includes(sample))
  @budget.spend_steps(positions.size)
  var matching = List<Int>(), winners = List.filled(calendar.starts.size, @no_rule)
  for at, column in columns {
    invariant (old cells).is_prefix_of(cells) and cells.size == old cells.size + at
    invariant every done in 0..at {
      is_row(
        @winners.items,
        cells[old cells.size + done],
        calendar.starts,
        @scope(positions, side),
        sample,
        columns[done],
      )
    }

    find_matching(@rules.list, in_row, side.other(), column, edit matching)
    @budget.spend_steps(cell_steps + in_row.size + (matching.size + 1) * winners.size)
    fill_winners(edit winners, @rules.list, matching, calendar)
    proof row_is_right(winners, calendar.starts, @scope(positions, side), sample, column, matching)
    cells.push(@winners.add(winners, edit @budget))
  }
}

// Sets `matching` to the rules that include the sample, up to the first that has no dates.
inline fn find_matching(
  rules: [Pattern],
  positions: [Int],
  side: Side,
  sample: Sample,
  edit matching: List<Int>,
) {
  proved require Scope { rules, positions, side }.is_sorted()
  claim Scope { rules, positions: matching, side }.is_sorted()
  claim every rule in matching {
    positions.has(rule) and rules[rule].on(side).includes(sample)
  }

  claim every rule in positions {
    if rules[rule].on(side).includes(sample) {
      matching.has(rule) or any first in matching { first <= rule and rules[first].is_undated() }
    }
  }

  matching.clear()
  for position in positions {
    rule = rules[position]
    if not rule.on(side).includes(sample) { continue }
    matching.push(position)
    if rule.is_undated() { break }
  }
}

// Gives each class of dates the first of these rules that applies then.
inline fn fill_winners(
  edit winners: [u16],
  rules: [Pattern],
  positions: [Int],
  calendar: Calendar,
) {
  proved require winners.size == calendar.starts.size and are_starts(calendar.starts, day_count)
  proved require Scope { rules, positions, side: :arrival }.is_sorted()
  claim every class, day in calendar.starts { is_first_on(day, winners[class], rules, positions) }

  // Each rule is written over the later ones.
  winners.fill(u16(rules.size))
  for position in reverse positions {
    classes = calendar.classes_of(rules[position].days)
    winners[classes.start..classes.end].fill(u16(position))
  }
}

// Lists that are stored end to end. Many are the same, and each of those is stored once.
type Pool<T: Key + Plain> { item_bytes: Size, items: List<T>, starts: Map<List<T>, u32> }
  claim every list, start in @starts { @has_at(start, list) }

fn Pool.new(item_bytes: Size) -> Pool<T> { Pool { item_bytes, items: [], starts: Map() } }

fn Pool.next_start(self) -> u32 fails Unsuited {
  u32.of(@items.size) else fail :past(:table_length)
}

// Returns where the list starts.
fn Pool.add(edit self, list: [T], edit budget: Budget) -> u32 fails Unsuited {
  claim (old @items).is_prefix_of(@items) and @items.size <= old @items.size + list.size
  claim if succeeds { @has_at(result, list) }
  claim if succeeds {
    budget.bytes == old budget.bytes - @item_bytes * (@items.size - old @items.size)
  }

  if @starts.get(list) is some(start) { return start }
  budget.spend_bytes(@item_bytes * list.size)
  start = @next_start()
  @items.extend(list)
  @starts[list] = start
  start
}

// Returns the items, with this many spare ones after them.
fn Pool.finish(take self, spare: Size, edit budget: Budget) -> List<T> fails Unsuited {
  claim if succeeds {
    @items.is_prefix_of(result) and result.size == @items.size + spare
  }

  claim if succeeds { 0 <= budget.bytes == old budget.bytes - @item_bytes * spare }

  budget.spend_bytes(@item_bytes * spare)
  var items = take @items
  filler = items[0]
  items.grow_by(spare, filler)
  items.shrink_to_fit()
  items
}
