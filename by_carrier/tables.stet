// The tables for rules that mostly name their carriers, as a real hub's do, and the query that
// reads them.
//
// Each side's carrier is joined with its flight number and its terminal, the two sides with each
// other, and that with the date. One table for the two sides would be huge, since it would need a
// class for every mix of a rule for the arrival's carrier with one for the departure's. So there
// are three, for different rules, and the earliest of their three winners decides:
// - The rules that name both carriers. This table has a block for each pair of carriers, with only
//   the rows and columns that the pair's own rules tell apart.
// - The rules that leave the departure's carrier open.
// - The rules that name only the departure's carrier.

import ../compiler/fields { Field }
import ../rules { Connection, Rule }
import ./budgets { Budget, Unsuited }
import ./dates { DateRows, Row, RowWriter }
import ./flights { Classes, FlightTables, Kinds, Sample, classify }
import ./patterns { Patterns, Side }
import ./shadows

// The cells for one pair of carriers. `rows` and `columns` are where two lists start in
// `block_classes`, which take a flight's pair class to the block's own row or column.
type Block { start: u32 = 0, column_count: u32 = 0, rows: u32 = 0, columns: u32 = 0 }

// Where a kind of flight is in each of the three tables, when it's on one side.
type Place {
  pair_class: u16 = 0,  // Its class under the rules that name both carriers.
  column: u16 = 0,      // Its column for the rules that leave its carrier open.
  row: u32 = 0,         // Where its row starts, for those that leave the other carrier open.
}

const block_bytes = 16
const place_bytes = 8
const cell_bytes = 4

pub type Tables {
  flights: FlightTables,
  arrivals: List<Place>,
  departures: List<Place>,
  blocks: List<Block>,  // For each pair of carriers.
  block_classes: List<u16>,
  cells: List<Row>,  // Those of all three tables.
  dates: DateRows,
  pair_class_count: u32,
  column_count: u32,
}
  where blocks.size == Int(flights.carrier_count) * flights.carrier_count,
    arrivals.size == flights.kind_limit,
    departures.size == flights.kind_limit,
    arrivals.all(
      place => place.pair_class < pair_class_count
        and place.column < column_count
        and Int(place.row) + column_count <= cells.size
    ),
    departures.all(
      place => place.pair_class < pair_class_count
        and place.column < column_count
        and Int(place.row) + column_count <= cells.size
    ),
    blocks.all(
      block => Int(block.rows) + pair_class_count <= block_classes.size
        and Int(block.columns) + pair_class_count <= block_classes.size
    ),
    cells.all(row => dates.has(row))

// Returns the position of the first rule that matches, or the number of rules if none does.
pub inline fn Tables.winner(self, connection: Connection) -> u32 {
  (from, arrival_kind) = @flights.find(connection.arrival)
  (to, departure_kind) = @flights.find(connection.departure)
  arrival = @arrivals[arrival_kind]
  departure = @departures[departure_kind]
  day = @dates.day(connection.date)

  block = @blocks[from * @flights.carrier_count + to]
  row = @block_classes[Int(block.rows) + arrival.pair_class]
  column = @block_classes[Int(block.columns) + departure.pair_class]
  by_both = @dates.winner(@cells[Int(block.start) + Int(row) * block.column_count + column], day)
  by_arrival = @dates.winner(@cells[Int(arrival.row) + departure.column], day)
  by_departure = @dates.winner(@cells[Int(departure.row) + arrival.column], day)
  min(by_both, min(by_arrival, by_departure))
}

pub fn Tables.size(self) -> Int {
  @flights.size()
    + place_bytes * (@arrivals.size + @departures.size)
    + block_bytes * @blocks.size
    + 2 * @block_classes.size
    + cell_bytes * @cells.size
    + @dates.size()
}

// Returns the tables, and the rules that never win.
pub fn build(list: [Rule], take budget: Budget) -> (Tables, List<Size>) fails Unsuited {
  var writer = Writer { rules: Patterns(list), budget, dates: RowWriter(list.size) }
  kinds = Kinds(writer.rules)
  flight_tables = FlightTables(writer.rules, kinds, edit writer.budget)
  writer.budget.spend_bytes(2 * place_bytes * flight_tables.kind_limit)
  arrival_pairs = writer.pair_classes(:arrival, kinds)
  departure_pairs = writer.pair_classes(:departure, kinds)
  blocks = writer.write_blocks(arrival_pairs, departure_pairs)
  by_arrival = writer.write_one_sided(:arrival, kinds)
  by_departure = writer.write_one_sided(:departure, kinds)
  var arrival_places = places(kinds, arrival_pairs, by_arrival.rows, by_departure.columns)
  var departure_places = places(kinds, departure_pairs, by_departure.rows, by_arrival.columns)
  arrival_places.grow_to(flight_tables.kind_limit, Place {})
  departure_places.grow_to(flight_tables.kind_limit, Place {})

  // Two lists have spare items at the end, so that any start and any class add up to an index.
  pair_class_count =
    u32((arrival_places + departure_places).map(place => place.pair_class).max() else 0) + 1
  column_count =
    u32((arrival_places + departure_places).map(place => place.column).max() else 0) + 1
  _ = writer.write_cells(List.filled(column_count, Row { shape: 0, first: 0 }))
  writer.budget.spend_bytes(2 * pair_class_count)
  writer.block_classes.grow_by(pair_class_count, 0)
  edit left = writer.budget
  writer.cells.shrink_to_fit()
  writer.block_classes.shrink_to_fit()

  // allow(slow-guard): it's one pass over the finished tables.
  tables = Tables {
    flights: flight_tables,
    arrivals: arrival_places,
    departures: departure_places,
    pair_class_count,
    column_count,
    blocks,
    block_classes: take writer.block_classes,
    cells: take writer.cells,
    dates: (take writer.dates).finish(edit left),
  }

  (tables, shadows.never_winning(writer.rules, edit left))
}

fn places(kinds: Kinds, pairs: [Classes], rows: [List<u32>], columns: [u16]) -> List<Place> {
  kinds.map((carrier, own, open) => {
    Place { pair_class: pairs[carrier].of[own], column: columns[open], row: rows[carrier][own] }
  })
}

type Writer {
  rules: Patterns,
  budget: Budget,
  dates: RowWriter,
  cells: List<Row> = [],
  block_classes: List<u16> = [],
  written_classes: Map<List<u16>, u32> = Map(),  // Where each list starts in block_classes.
}

// Returns, for each carrier, the classes of its kinds under the rules that name both carriers.
fn Writer.pair_classes(edit self, side: Side, kinds: Kinds) -> List<Classes> fails Unsuited {
  var positions = List.filled(@rules.carriers.count, List<Int>())
  for position, rule in @rules.list {
    if rule.sides.all(flights => flights.carrier != 0) {
      positions[rule.on(side).carrier].push(position)
    }
  }

  List.filled_by(positions.size, carrier => {
    classify(kinds.samples(carrier), @rules, positions[carrier], side, edit @budget)
  })
}

fn Writer.write_blocks(edit self, arrivals: [Classes], departures: [Classes]) -> List<Block>
    fails Unsuited {
  @budget.spend_bytes(block_bytes * arrivals.size * departures.size)

  // The pairs that have no rules share the first cell, and a list of classes that are all 0.
  longest =
    [arrivals, departures].flat_map(side => side.map(pair => pair.examples.size)).max() else 0
  _ = @write_classes(List.filled(longest, u16(0)))
  _ = @write_cells([@dates.row(@rules.list, [], edit @budget)])

  var blocks = List.filled(arrivals.size * departures.size, Block {})
  for (from, to), positions in copy @rules.buckets {
    if from == 0 or to == 0 { continue }
    rows = classify(arrivals[from].examples, @rules, positions, :arrival, edit @budget)
    columns = classify(departures[to].examples, @rules, positions, :departure, edit @budget)
    blocks[Int(from) * departures.size + to] = Block {
      start: u32(@cells.size),
      column_count: u32(columns.examples.size),
      rows: @write_classes(rows.of),
      columns: @write_classes(columns.of),
    }

    for sample in rows.examples {
      _ = @write_cells(@join_row(positions, :arrival, sample, columns.examples))
    }
  }

  blocks
}

// A table for rules that leave one side's carrier open, which is the side that gives the column.
type OneSided {
  rows: List<List<u32>>,  // For each carrier and each of its kinds, where its row starts.
  columns: List<u16>,     // For each of the other side's kinds of carrier 0.
}

fn Writer.write_one_sided(edit self, side: Side, kinds: Kinds) -> OneSided fails Unsuited {
  // The rules that name neither carrier go with every arrival.
  shared = if side is :arrival { @rules.bucket(0, 0).list() } else { List<Int>() }
  own = List.filled_by(@rules.carriers.count, carrier => {
    if carrier == 0 { return List<Int>() }
    if side is :arrival {
      @rules.bucket(u16(carrier), 0).list()
    } else {
      @rules.bucket(0, u16(carrier)).list()
    }
  })

  everyone = own.flatten() + shared
  columns = classify(kinds.samples(0), @rules, everyone, side.other(), edit @budget)

  var starts = Map<List<Row>, u32>()
  rows = List.filled_by(own.size, carrier => {
    var positions = copy own[carrier]
    positions.extend(shared)
    positions.sort()
    classes = classify(kinds.samples(carrier), @rules, positions, side, edit @budget)
    class_starts = classes.examples.map(sample => {
      cells = @join_row(positions, side, sample, columns.examples)
      if not starts.has(cells) { starts[cells] = @write_cells(cells) }
      starts[cells]
    })

    classes.of.map(class => class_starts[class])
  })

  OneSided { rows, columns: columns.of }
}

// Returns a cell for the sample, which is on this side, with each of the other side's.
fn Writer.join_row(
  edit self,
  positions: [Int],
  side: Side,
  sample: Sample,
  columns: [Sample],
) -> List<Row> fails Unsuited {
  in_row = positions.filter(rule => flights.includes(@rules.list[rule].on(side), sample))
  @budget.spend_steps(positions.size + columns.size * (in_row.size + 1))
  var matching = List<Int>()
  columns.map(column => {
    matching.clear()
    for position in in_row {
      rule = @rules.list[position]
      if not flights.includes(rule.on(side.other()), column) { continue }
      matching.push(position)

      // No later rule can win, whatever the date.
      if rule.days == Field.date.whole() { break }
    }

    @dates.row(@rules.list, matching, edit @budget)
  })
}

// Returns where the cells start.
fn Writer.write_cells(edit self, cells: [Row]) -> u32 fails Unsuited {
  @budget.spend_bytes(cell_bytes * cells.size)
  start = u32.of(@cells.size) else fail Unsuited {}
  @cells.extend(cells)
  start
}

// Returns where the list starts. Many blocks have the same one.
fn Writer.write_classes(edit self, classes: [u16]) -> u32 fails Unsuited {
  if @written_classes.get(classes) is some(start) { return start }
  @budget.spend_bytes(2 * classes.size)
  start = u32.of(@block_classes.size) else fail Unsuited {}
  @block_classes.extend(classes)
  @written_classes[classes] = start
  start
}
