// The finished tables, and the query that reads them.
//
// Seven tables take a field's key to its class. Five more take two classes to the class of their
// joined group, and the last takes two classes to the winning rule. If the rules name routes, there
// are four more fields and four more joins. The tables all share one list of bytes, and each uses
// the fewest bytes for a cell that its values allow.

part proofs/cells, proofs/joins, proofs/chains

import ../atlas { ZoneTable }
import ../rules as given
import ../zoned { Connection, Rule, can_win, is_winner }
import ./bit_sets
import ./fields { Field, FieldSet, Span, UsedCount, basic_count, field_count }
import ./groups {
  Grid, Groups, Row, Split, cell_stands_in, is_value, is_value_of, leaf_stands_in, value_stands_in,
}

const max_links = field_count - 1
const max_tables = field_count + max_links

// The most connections that find_winners takes at once.
pub const block_size = 128

// Every cell is read as four bytes and then masked, so the list has spare bytes at its end.
const padding = 3

type Width = Int where 1 <= it <= 4

// A table's number, in the order that a query reads them.
type Slot = Int where 0 <= it < max_tables

type Cells { start: Size = 0, width: Width = 1, mask: u32 = 0xff }
  claim @mask == largest_value(@width)

// Columns are a table's shorter side, and its cells fit in a Size. Saying so saves a query its
// tests for overflow.
type ColumnCount = Int where 0 <= it <= 1 << 28

// A join's table, and the tables that give its row and its column.
type Link {
  cells: Cells = Cells {},
  rows: Slot = 0,
  columns: Slot = 0,
  column_count: ColumnCount = 0,
}

pub type Chain {
  bytes: List<u8>,
  used_count: UsedCount,  // A query reads this many leaves, and one link fewer.
  leaves: [Cells; field_count],
  links: [Link; max_links],

  // The table of dates leaves out the keys before and after these, which are in the same classes
  // as these two are. Otherwise it would need millions of cells.
  first_date_key: u32,
  last_date_key: u32,
}

fn Chain.link_count(self) -> Int { @used_count - 1 }

fn Chain.last_slot(self) -> Slot { 2 * @used_count - 2 }

// Every query reads inside the tables, and finds the first of these rules that matches.
pub spec fn Chain.follows(self, rules: [Rule]) -> Bool {
  opaque

  every connection: Connection {
    @can_read(connection) and is_winner(rules, connection, @answer(connection))
  }
}

// Returns the position of the first rule that matches, or the number of rules if none does.
pub fn Chain.winner(self, connection: given.Connection, zones: ZoneTable) -> u32 {
  spec query = Connection(connection, zones)
  claim if @can_read(query) { result == @answer(query) }

  // Each length of chain gets its own unrolled code, which takes half the time.
  if @used_count == basic_count {
    @walk(basic_count, Connection(connection, zones))
  } else {
    @walk(field_count, Connection(connection, zones))
  }
}

inline fn Chain.walk(self, used_count: UsedCount, connection: Connection) -> u32 {
  proved require used_count == @used_count
  claim if @can_read(connection) { result == @answer(connection) }

  var found = [u32(0); max_tables]
  @read_leaves(used_count, connection, (slot, class) => { found[slot] = class })
  for step in 0..used_count - 1 {
    invariant if @can_read(connection) {
      every slot in 0..@used_count + step { found[slot] == @value_in(slot, connection) }
    }

    link = @links[step]
    prove if @can_read(connection) {
      @value_in(@used_count + step, connection) is not none
        and link.cells.get(
          @cell_bytes(),
          found[link.rows] * link.column_count + found[link.columns],
        ) is not none
    }

    found[used_count + step] = @read_link(link, found[link.rows], found[link.columns])
  }

  found[2 * used_count - 2]
}

// Writes each connection's winner. One query's reads wait for each other, so this takes them all
// through one table at a time, and their cache misses overlap.
pub inline fn Chain.find_winners(
  self,
  connections: [given.Connection],
  zones: ZoneTable,
  edit winners: [u32],
) {
  require winners.size == connections.size <= block_size
  spec queries = connections.map(connection => Connection(connection, zones))
  claim every at, connection in queries {
    if @can_read(connection) { winners[at] == @answer(connection) }
  }

  var found = [[u32(0); block_size]; max_tables]
  for at, connection in connections {
    invariant every slot in 0..@used_count { @are_values(found[slot], slot, queries[..at]) }

    @read_leaves(@used_count, Connection(connection, zones), (slot, class) => {
      found[slot][at] = class
    })
  }

  for step in 0..@link_count() {
    invariant every slot in 0..@used_count + step { @are_values(found[slot], slot, queries) }

    link = @links[step]
    for at in 0..connections.size {
      invariant every slot in 0..@used_count + step { @are_values(found[slot], slot, queries) }
      invariant @are_values(found[@used_count + step], @used_count + step, queries[..at])

      found[@used_count + step][at] =
        @read_link(link, found[link.rows][at], found[link.columns][at])
    }
  }

  winners.copy_from(found[@last_slot()][..connections.size])
}

// A loop over the fields would be shorter, but would choose each one's code by a jump.
inline fn Chain.read_leaves(
  self,
  used_count: UsedCount,
  connection: Connection,
  store: fn(Int, u32),
) {
  @read_leaf(:arrival_terminal, connection, store)
  @read_leaf(:arrival_carrier, connection, store)
  @read_leaf(:arrival_number, connection, store)
  @read_leaf(:departure_terminal, connection, store)
  @read_leaf(:departure_carrier, connection, store)
  @read_leaf(:departure_number, connection, store)
  @read_leaf(:date, connection, store)
  if used_count == field_count {
    @read_leaf(:arrival_status, connection, store)
    @read_leaf(:arrival_zone, connection, store)
    @read_leaf(:departure_status, connection, store)
    @read_leaf(:departure_zone, connection, store)
  }
}

inline fn Chain.read_leaf(self, field: Field, connection: Connection, store: fn(Int, u32)) {
  key = field.key(connection)
  cell = if field is :date {
    min(max(key, Int(@first_date_key)), Int(@last_date_key)) - @first_date_key
  } else {
    key
  }

  // The cell is inside the tables, which `lookup` needs for its claim that it never panics.
  prove if @can_read(connection) and Int(field) < @used_count {
    @value_in(Int(field), connection) is not none
      and @leaves[Int(field)].get(@cell_bytes(), cell) is not none
  }

  store(Int(field), @read(@leaves[Int(field)], cell))
}

inline fn Chain.read_link(self, link: Link, row: u32, column: u32) -> u32 {
  @read(link.cells, Int(row) * link.column_count + column)
}

pub fn Chain.size(self) -> Size { @bytes.size }

// Returns the rules that aren't in the last table. Every cell there stands for a real connection.
pub fn Chain.never_winning(self, rule_count: Size) -> List<Size> {
  claim every at in 1..result.size { result[at - 1] < result[at] }
  claim every loser in result { loser < rule_count }
  claim every rule in 0..rule_count { result.has(rule) == not @names(rule) }

  last = @links[@link_count() - 1].cells
  var has_won = List.filled(rule_count + 1, false)
  cell_count = (@bytes.size - padding - last.start) / last.width

  for cell in 0..cell_count {
    invariant every rule, won in has_won {
      won == any done in 0..cell { last.get(@cell_bytes(), done) == rule }
    }

    has_won[@read(last, cell)] = true
  }

  var losers = List<Size>()
  for rule in 0..rule_count {
    invariant (every at in 1..losers.size { losers[at - 1] < losers[at] })
      and every loser in losers { loser < rule }

    if not has_won[rule] { losers.push(rule) }
  }

  losers
}

inline fn Chain.read(self, cells: Cells, cell: Int) -> u32 {
  claim if cells.get(@cell_bytes(), cell) is some(value) { result == value }

  proof masks_to_width(@bytes, cells.start + cell * cells.width, cells.width)
  @bytes.load_le32(cells.start + cell * cells.width) & cells.mask
}

// The joins to make, and the bytes that the chain will take. A group is made before it's used, and
// the last join has every field.
pub data Plan { splits: List<Split>, size: Int }

// Writes the tables.
internal fn Chain.new(groups: Groups, rules: [Rule], plan: Plan) -> Chain {
  require plan.splits.size == groups.used_count - 1
  require plan.splits.all(split => split.fields() <= groups.last())
  proved require groups.source == rules and plan.splits.last()?.fields() == groups.last()
  proved require plan.is_sized(groups)
  claim result.size() == plan.size
  claim result.follows(rules)
  claim every rule in 0..rules.size { result.names(rule) == can_win(rules, rule) }

  used_count = groups.used_count
  var bytes = List<u8>(), slots = Map<FieldSet, Slot>()
  var leaves = [Cells {}; field_count], links = [Link {}; max_links]
  bytes.reserve_exact(plan.size)
  for slot, field in Field.all[..used_count] {
    invariant bytes.size == Field.all[..slot].sum(done => leaf_size(groups, done))
    invariant every done in 0..slot { leaves[done].are_leaf(bytes, groups, Field.all[done]) }

    spec before = bytes
    leaves[slot] = write_leaf(edit bytes, groups, field)
    slots[field.alone()] = slot
    proof leaves_stay(leaves[..slot], before, bytes, groups)
  }

  spec leaf_bytes = bytes
  for step, split in plan.splits {
    invariant bytes.size == leaf_bytes.size + joins_size(groups, plan.splits[..step])
    invariant step == 0
      or links[step - 1].cells.fill(bytes, cell_count(groups, plan.splits[step - 1]))
    invariant leaf_bytes.is_prefix_of(bytes) and plan.has_links(links[..step], bytes, groups)
    invariant every group, own in slots { own < used_count + step and plan.group_of(own) == group }

    spec before = bytes
    links[step] = Link {
      cells: write_join(edit bytes, groups, rules, split),
      rows: slots[split.rows],
      columns: slots[split.columns],
      column_count: groups.class_count(split.columns),
    }

    slots[split.fields()] = used_count + step
    proof links_stay(plan, links[..step], before, bytes, groups)
  }

  proof leaves_stay(leaves[..used_count], leaf_bytes, bytes, groups)
  spec written = bytes
  bytes.grow_by(padding, 0)
  dates = stored_keys(groups, :date)
  chain = Chain {
    bytes,
    used_count,
    leaves,
    links,
    first_date_key: u32(dates.start),
    last_date_key: u32(dates.end - 1),
  }

  prove chain.cell_bytes() == written
  proof follows_rules(chain, groups, plan)
  prove every rule in 0..rules.size { chain.names(rule) == can_win(rules, rule) } by {
    names_winners(chain, groups, plan, rule)
  }

  chain
}

fn write_leaf(edit bytes: List<u8>, groups: Groups, field: Field) -> Cells {
  claim (old bytes).is_prefix_of(bytes) and bytes.size == old bytes.size + leaf_size(groups, field)
  claim result.are_leaf(bytes, groups, field)

  keys = stored_keys(groups, field)
  cells = Cells.starting_at(bytes.size, groups.class_count(field.alone()))
  runs = groups.runs(field)
  for at, run in runs {
    invariant cells.hold_keys(bytes, groups, field, if at == 0 { 0 } else { runs[at - 1].span.end })

    spec before = bytes
    cells.write(
      edit bytes,
      run.class,
      min(run.span.end, keys.end) - max(run.span.start, keys.start),
    )
    proof run_is_written(cells, before, bytes, groups, field, at)
  }

  cells
}

// Returns the bytes that a chain has apart from its joins' tables.
pub fn fixed_size(groups: Groups) -> Int {
  claim result == size_without_joins(groups)

  padding + Field.all[..groups.used_count].sum(field => {
    keys = stored_keys(groups, field)
    (keys.end - keys.start) * width_for(groups.class_count(field.alone()))
  })
}

// Returns the keys that have a cell. Of the first and last runs of dates, only one key each does.
fn stored_keys(groups: Groups, field: Field) -> Span {
  claim result == keys_of(groups, field)

  if field is not :date { return field.whole() }

  runs = groups.runs(field)
  last = runs[runs.size - 1].span.start
  Span { start: min(runs[0].span.end - 1, last), end: last + 1 }
}

fn write_join(edit bytes: List<u8>, groups: Groups, rules: [Rule], split: Split) -> Cells {
  proved require groups.source == rules
  claim (old bytes).is_prefix_of(bytes) and bytes.size == old bytes.size + join_size(groups, split)
  claim result.start == old bytes.size and result.width == join_width(groups, split.fields())
  claim result.hold_rows(bytes, groups, split, groups.count_of(split.rows))

  is_last = split.fields() == groups.last()
  value_count = if is_last { rules.size + 1 } else { groups.class_count(split.fields()) }
  cells = Cells.starting_at(bytes.size, value_count)
  grid = Grid(groups, rules, split)
  for row in 0..groups.class_count(split.rows) {
    write_row(edit bytes, cells, groups, grid, rules.size, row)
  }

  cells
}

fn write_row(
  edit bytes: List<u8>,
  cells: Cells,
  groups: Groups,
  grid: Grid,
  rule_count: Size,
  number: Size,
) {
  spec column_count = groups.count_of(grid.split.columns)
  proved require grid.is_for(groups)
    and rule_count == groups.source.size
    and cells.fill(bytes, number * column_count)
  claim (old bytes).is_prefix_of(bytes) and cells.fill(bytes, (number + 1) * column_count)
  claim cells.hold_row(bytes, groups, grid.split, number, column_count)

  group = grid.split.fields()
  row = grid.row(groups, number)
  var set = bit_sets.empty(rule_count), scratch = bit_sets.empty(rule_count), start = 0
  for end in row.ends {
    invariant (old bytes).is_prefix_of(bytes) and cells.fill(bytes, number * column_count + start)
    invariant cells.hold_row(bytes, groups, grid.split, number, start)

    grid.load(edit set, row, start)
    value = if group == groups.last() {
      bit_sets.first(set) else rule_count
    } else {
      groups.class_of(group, set, edit scratch)
    }

    proof value_is_right(groups, grid, row, number, Span { start, end }, set, value)
    cells.write(edit bytes, value, end - start)
    start = end
  }
}

// Returns the bytes that a cell needs to hold any number below value_count.
pub fn width_for(value_count: Size) -> Width {
  require 1 <= value_count <= 1 << 32
  claim result == width_of(value_count)
  claim value_count <= 1 << (8 * result)
  claim result == 1 or value_count > 1 << (8 * (result - 1))

  match value_count {
    0..=0x100 => 1
    0x101..=0x1_0000 => 2
    0x1_0001..=0x100_0000 => 3
    else => 4
  }
}

fn Cells.starting_at(start: Size, value_count: Size) -> Cells {
  width = width_for(value_count)
  Cells { start, width, mask: u32((1 << (8 * width)) - 1) }
}

// Adds `count` cells that hold the value.
fn Cells.write(self, edit bytes: List<u8>, value: Int, count: Size) {
  require 0 <= value <= @mask
  claim (old bytes).is_prefix_of(bytes) and bytes.size == old bytes.size + count * @width
  claim every done: Size {
    if @fill(old bytes, done) {
      @fill(bytes, done + count) and every cell in done..done + count { @get(bytes, cell) == value }
    }
  }

  start = bytes.size
  end = start + count * @width
  bytes.grow_to(end + padding, 0)
  for cell in 0..count { bytes.store_le32(start + cell * @width, u32(value)) }

  bytes.truncate(end)
}
