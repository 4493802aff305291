// The tables for rules that mostly name their carriers, as a real hub's do, and the query that
// reads them.
//
// Each side's carrier is joined with its flight number and its terminal, the two sides with each
// other, and that with the date. One table for the two sides would be huge, since it would need a
// class for every mix of a rule for the arrival's carrier with one for the departure's. So there
// are three, for different rules, and the earliest of their three winners decides:
// - The rules that name both carriers. This table has a block for each pair of carriers, with only
//   the rows, columns and dates that the pair's own rules tell apart.
// - The rules that leave the departure's carrier open.
// - The rules that name only the departure's carrier.
//
// A cell of any of the three says where a row of winners starts, which has one for each class of
// dates. A winner is a rule's position, or the number of rules if none matches.

import ../atlas { ZoneTable }
import ../rules as given
import ../zoned { Connection, Rule, is_winner }
import ./dates { Calendars }
import ./flights { FlightTables }

// Where a kind of flight is in each of the three tables, when it's on one side.
pub data Place {
  pair_class: u16 = 0,  // Its class under the rules that name both carriers.
  column: u16 = 0,      // Its column for the rules that leave its carrier open.
  row: u32 = 0,         // Where its row starts, for those that leave the other carrier open.
}

// The part of the first table that's for one pair of carriers.
pub data Block {
  // Where two lists start in block_classes, which take a pair class to a row and to a column.
  rows: u32 = 0,
  columns: u32 = 0,

  first_cell: u32 = 0,
  first_winner: u32 = 0,  // This is only used to prefetch.
  column_count: u16 = 0,
  calendar: u16 = 0,
}

// A carrier's calendars in the second and third tables.
pub data OwnCalendars { arriving: u16, departing: u16 }

pub const place_bytes = 8
pub const block_bytes = 20

// The `where` is checked once in a build, and saves every query the tests of its indexes. For that,
// some lists end with spare items, so that any start and any class add up to an index.
pub data Tables {
  flights: FlightTables,
  dates: Calendars,
  arrivals: List<Place>,  // For each kind of flight.
  departures: List<Place>,
  own_calendars: List<OwnCalendars>,  // For each carrier.
  pairs: List<u16>,                   // For each pair of carriers, its block.
  blocks: List<Block>,
  block_classes: List<u16>,
  cells: List<u32>,
  winners: List<u16>,
  pair_class_count: u32,
  column_count: u32,
}
  where arrivals.size == flights.kind_limit,
    departures.size == flights.kind_limit,
    arrivals.all(place => is_inside(place, pair_class_count, column_count, cells.size)),
    departures.all(place => is_inside(place, pair_class_count, column_count, cells.size)),
    own_calendars.size == flights.carrier_count,
    own_calendars.all(own => own.arriving < dates.count and own.departing < dates.count),
    pairs.size == Int(flights.carrier_count) * flights.carrier_count,
    pairs.all(block => block < blocks.size),
    blocks.all(block => Int(block.rows) + pair_class_count <= block_classes.size),
    blocks.all(block => Int(block.columns) + pair_class_count <= block_classes.size),
    blocks.all(block => block.calendar < dates.count),
    cells.all(cell => Int(cell) + dates.class_limit <= winners.size)

fn is_inside(place: Place, pair_class_count: u32, column_count: u32, cell_count: Size) -> Bool {
  place.pair_class < pair_class_count
    and place.column < column_count
    and Int(place.row) + column_count <= cell_count
}

pub fn Tables.size(self) -> Int {
  @flights.size()
    + @dates.size()
    + place_bytes * (@arrivals.size + @departures.size)
    + block_bytes * @blocks.size
    + 4 * (@own_calendars.size + @cells.size)
    + 2 * (@pairs.size + @block_classes.size + @winners.size)
}

// Every query reads inside the tables, and finds the first of these rules that matches.
pub spec fn Tables.follow(self, rules: [Rule]) -> Bool {
  opaque

  every connection: Connection {
    @answer(connection) is some(winner) and is_winner(rules, connection, winner)
  }
}

// What a query finds, or none if it would read outside the tables.
pub spec fn Tables.answer(self, connection: Connection) -> Int? {
  (from, arrival_kind) = @flights.find(connection.arrival)
  (to, departure_kind) = @flights.find(connection.departure)
  arrival = try @arrivals.get(arrival_kind)
  departure = try @departures.get(departure_kind)
  block = try @blocks.get(try @pairs.get(from * @flights.carrier_count + to))
  row = try @block_classes.get(block.rows + arrival.pair_class)
  column = try @block_classes.get(block.columns + departure.pair_class)
  by_both =
    try @winner_in(block.first_cell + row * block.column_count + column, block.calendar, connection)
  by_arrival = try @winner_in(
    arrival.row + departure.column,
    (try @own_calendars.get(from)).arriving,
    connection,
  )
  by_departure = try @winner_in(
    departure.row + arrival.column,
    (try @own_calendars.get(to)).departing,
    connection,
  )
  min(by_both, min(by_arrival, by_departure))
}

pub spec fn Tables.winner_in(self, cell: Int, calendar: u16, connection: Connection) -> u16? {
  if calendar >= @dates.count { return none }
  @winners.get((try @cells.get(cell)) + @dates.class(calendar, @dates.day(connection.date)))
}

// A number for each of the three tables.
type Triple { both: u32 = 0, arrival: u32 = 0, departure: u32 = 0 }

// What the first stage of a query finds.
type Keys {
  arrival_kind: u32 = 0,
  departure_kind: u32 = 0,
  block: u16 = 0,
  date_classes: Triple = Triple {},
}

spec fn Tables.are_keys(self, keys: Keys, connection: Connection) -> Bool {
  (from, arrival_kind) = @flights.find(connection.arrival)
  (to, departure_kind) = @flights.find(connection.departure)
  day = @dates.day(connection.date)
  keys.arrival_kind == arrival_kind
    and keys.departure_kind == departure_kind
    and @pairs.get(from * @flights.carrier_count + to) == keys.block
    and keys.date_classes.both == @dates.class(@blocks[keys.block].calendar, day)
    and keys.date_classes.arrival == @dates.class(@own_calendars[from].arriving, day)
    and keys.date_classes.departure == @dates.class(@own_calendars[to].departing, day)
}

// Returns the position of the first rule that matches, or the number of rules if none does.
pub inline fn Tables.winner(self, connection: given.Connection, zones: ZoneTable) -> u32 {
  claim if @answer(Connection(connection, zones)) is some(winner) { result == winner }

  // The code for routes is kept out of a caller's loop, where it would slow other tables' queries.
  if @flights.go_by_routes() { return @winner_by_routes(connection, zones) }
  @walk(Connection(connection, zones))
}

fn Tables.winner_by_routes(self, connection: given.Connection, zones: ZoneTable) -> u32 {
  claim if @answer(Connection(connection, zones)) is some(winner) { result == winner }

  @walk(Connection(connection, zones))
}

internal inline fn Tables.walk(self, connection: Connection) -> u32 {
  claim if @answer(connection) is some(winner) { result == winner }

  // The block is known well before the places are, and most blocks are only a few cache lines.
  keys = @keys(connection, block => {
    @block_classes.prefetch(block.rows)
    @block_classes.prefetch(block.columns)
    @cells.prefetch(block.first_cell)
    @winners.prefetch(block.first_winner)
  })

  @earliest(@winner_rows(keys), keys.date_classes)
}

inline fn Tables.keys(self, connection: Connection, on_block: fn(Block)) -> Keys {
  (from, arrival_kind) = @flights.find(connection.arrival)
  (to, departure_kind) = @flights.find(connection.departure)
  block = @pairs[from * @flights.carrier_count + to]
  on_block(@blocks[block])
  day = @dates.day(connection.date)
  Keys {
    arrival_kind: u32(arrival_kind),
    departure_kind: u32(departure_kind),
    block,
    date_classes: Triple {
      both: u32(@dates.class(@blocks[block].calendar, day)),
      arrival: u32(@dates.class(@own_calendars[from].arriving, day)),
      departure: u32(@dates.class(@own_calendars[to].departing, day)),
    },
  }
}

// Joins the two flights, and returns where their three rows of winners start.
inline fn Tables.winner_rows(self, keys: Keys) -> Triple {
  arrival = @arrivals[keys.arrival_kind]
  departure = @departures[keys.departure_kind]
  block = @blocks[keys.block]
  row = @block_classes[Int(block.rows) + arrival.pair_class]
  column = @block_classes[Int(block.columns) + departure.pair_class]
  Triple {
    both: @cells[Int(block.first_cell) + column + Int(row) * block.column_count],
    arrival: @cells[Int(arrival.row) + departure.column],
    departure: @cells[Int(departure.row) + arrival.column],
  }
}

inline fn Tables.earliest(self, rows: Triple, date_classes: Triple) -> u32 {
  by_both = @winners[Int(rows.both) + date_classes.both]
  by_arrival = @winners[Int(rows.arrival) + date_classes.arrival]
  by_departure = @winners[Int(rows.departure) + date_classes.departure]
  min(by_both, min(by_arrival, by_departure))
}

type Query { keys: Keys = Keys {}, rows: Triple = Triple {} }

// Writes each connection's winner. One query's reads wait for each other, so this takes them all
// through one stage at a time, and many reads are under way at once.
pub inline fn Tables.find_winners(
  self,
  connections: [given.Connection],
  zones: ZoneTable,
  edit winners: [u32],
) {
  require winners.size == connections.size
  claim every at, connection in connections {
    if @answer(Connection(connection, zones)) is some(winner) { winners[at] == winner }
  }

  var queries = List.filled(connections.size, Query {})
  @find_keys(connections, zones, edit queries)
  @find_rows(edit queries)
  for at, query in queries {
    invariant every done in 0..at {
      if @answer(Connection(connections[done], zones)) is some(winner) { winners[done] == winner }
    }

    winners[at] = @earliest(query.rows, query.keys.date_classes)
  }
}

// These two aren't vectorized, but `simd` gives each its own registers and the newer shifts.
simd fn Tables.find_keys(
  self,
  connections: [given.Connection],
  zones: ZoneTable,
  edit queries: [Query],
) {
  require queries.size == connections.size
  claim every at, connection in connections {
    @are_keys(queries[at].keys, Connection(connection, zones))
  }

  // These loops are the same, but the second is compiled without any code for routes.
  if @flights.go_by_routes() {
    for at, query in connections {
      queries[at].keys = @keys(Connection(query, zones), _ => {})
    }
  } else {
    for at, query in connections {
      queries[at].keys = @keys(Connection(query, zones), _ => {})
    }
  }
}

simd fn Tables.find_rows(self, edit queries: [Query]) {
  claim every at, query in old queries {
    @winner_rows(query.keys) returns _
      and queries[at] == Query { keys: query.keys, rows: @winner_rows(query.keys) }
  }

  for edit query in queries { query.rows = @winner_rows(query.keys) }
}
