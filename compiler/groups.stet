// The later phases of the build, which join two groups of fields into a larger one.
//
// A group's classes are the different sets of rules that can still win once its fields are known.
// A join has a row for each class of one group and a column for each class of the other, and each
// cell's rules are those that its row and its column share. A group gets the same sets of rules
// whichever way it's put together.

import ../rules { Rule }
import ./bit_sets
import ./fields { Field, FieldClasses, FieldSet, Run, Span, field_count }

// Two groups that have no field in common.
pub data Split { rows: FieldSet, columns: FieldSet }

pub fn Split.fields(self) -> FieldSet { @rows | @columns }

type Cell { row: u32, column: u32 }

type Group = single(FieldClasses) | joined(JoinedClasses)

// The groups whose classes are all known. Each field by itself is one from the start.
pub type Groups { rule_count: Size, known: List<Group?> }

pub fn Groups.new(rules: [Rule]) -> Groups {
  var known = List<Group?>.filled_by(1 << field_count, _ => none)
  for field in Field.all { known[field.alone()] = :single(field.classify(rules)) }
  Groups { rule_count: rules.size, known }
}

pub fn Groups.add(edit self, take join: Join) {
  require join.is_finished()

  @known[join.grid.split.fields()] = :joined(take join.classes)
}

pub fn Groups.has(self, group: FieldSet) -> Bool { @known[group] is not none }

pub fn Groups.class_count(self, group: FieldSet) -> Size {
  match @known[group] {
    some(:single(classes)) => classes.rule_sets.size
    some(:joined(classes)) => classes.examples.size
    none => panic("only known groups are joined")
  }
}

pub fn Groups.runs(self, field: Field) -> [Run] {
  if @known[field.alone()] is some(:single(classes)) { return classes.runs }
  panic("each field is known from the start")
}

// Returns the class that has these rules, which have to be those of a cell in one of the group's
// joins.
pub fn Groups.class_of(self, group: FieldSet, set: [u64], edit scratch: [u64]) -> Int {
  some(:joined(classes)) = @known[group] else panic("only known groups get a table")
  :found(class) = classes.search(self, set, bit_sets.hash(set), edit scratch)
    else panic("every join of a group has the same classes")
  class
}

// Removes from `set` the rules that fail on one of the class's fields.
// allow(may-not-terminate): a join's parts have fewer fields than it has, and there are seven.
fn Groups.narrow(self, edit set: [u64], group: FieldSet, class: Int) {
  match @known[group] {
    some(:single(classes)) => bit_sets.intersect(edit set, classes.rule_sets[class])
    some(:joined(classes)) =>
      @narrow_to_cell(edit set, classes.split, classes.examples.value_at(class))
    none => panic("only known groups are joined")
  }
}

fn Groups.narrow_to_cell(self, edit set: [u64], split: Split, cell: Cell) {
  @narrow(edit set, split.rows, cell.row)
  @narrow(edit set, split.columns, cell.column)
}

// Writes the class's rules to `set`.
fn Groups.load(self, edit set: [u64], group: FieldSet, class: Int) {
  bit_sets.fill(edit set)
  @narrow(edit set, group, class)
  if @known[group] is some(:joined(classes)) { bit_sets.cut_after_first(edit set, classes.settled) }
}

// There can be millions of classes, so they don't keep their sets of rules. Each keeps one cell
// that has its set, under the set's hash or else the next number that's free. A class's number is
// its position in the map.
type JoinedClasses { split: Split, settled: List<u64>, examples: Map<u64, Cell> }

type Search = found(Int) | free(u64)

// A hash alone is never trusted, since a collision would give a wrong answer.
fn JoinedClasses.search(
  self,
  groups: Groups,
  set: [u64],
  hash: u64,
  edit scratch: [u64],
) -> Search {
  var key = hash
  while @examples.position(key) is some(class) {
    bit_sets.fill(edit scratch)
    groups.narrow_to_cell(edit scratch, @split, @examples.value_at(class))
    bit_sets.cut_after_first(edit scratch, @settled)
    if scratch == set { return :found(class) }
    key +%= 1
  }

  :free(key)
}

// The cells of a join, which it works out a row at a time.
pub type Grid {
  split: Split,
  settled: List<u64>,
  column_rules: List<List<u64>>,

  // For each rule, the columns that differ from the column before in whether they have that rule.
  changes: List<List<u64>>,
}

pub fn Grid.new(groups: Groups, rules: [Rule], split: Split) -> Grid {
  column_count = groups.class_count(split.columns)
  var column_rules = List.filled(column_count, bit_sets.empty(rules.size))
  var changes = List.filled(rules.size, bit_sets.empty(column_count + 1))
  for column in 0..column_count {
    groups.load(edit column_rules[column], split.columns, column)
    if column == 0 { continue }
    changed = bit_sets.differences(column_rules[column - 1], column_rules[column])
    for rule in bit_sets.members(changed) { bit_sets.toggle(edit changes[rule], column) }
  }

  Grid { split, settled: fields.settled_by(split.fields(), rules), column_rules, changes }
}

// Calls visit with spans of columns that cover the row in order, and the rules of each span's
// cells. A row has few of the rules, so most columns look like the one before, and needn't be
// worked out.
pub fn Grid.each_run(self, groups: Groups, row: Int, visit: fn(Span, [u64])) {
  var row_rules = bit_sets.empty(groups.rule_count)
  groups.load(edit row_rules, @split.rows, row)

  column_count = @column_rules.size
  var ends = bit_sets.empty(column_count + 1)
  for rule in bit_sets.members(row_rules) { bit_sets.unite(edit ends, @changes[rule]) }

  bit_sets.toggle(edit ends, column_count)

  var cell_rules = bit_sets.empty(groups.rule_count), start = 0
  for end in bit_sets.members(ends) {
    cell_rules.copy_from(row_rules)
    bit_sets.intersect(edit cell_rules, @column_rules[start])
    bit_sets.cut_after_first(edit cell_rules, @settled)
    visit(Span { start, end }, cell_rules)
    start = end
  }
}

// A group whose classes are being found.
pub type Join { grid: Grid, classes: JoinedClasses, row_count: Size, rows_done: Size }

pub fn Join.new(groups: Groups, rules: [Rule], split: Split) -> Join {
  grid = Grid(groups, rules, split)
  classes = JoinedClasses { split, settled: grid.settled, examples: Map() }
  Join { grid, classes, row_count: groups.class_count(split.rows), rows_done: 0 }
}

pub fn Join.is_finished(self) -> Bool { @rows_done == @row_count }

pub fn Join.classes_found(self) -> Size { @classes.examples.size }

// Finds the new classes in the next row.
pub fn Join.advance(edit self, groups: Groups) {
  require not @is_finished()

  var scratch = bit_sets.empty(groups.rule_count)
  row = @rows_done
  @grid.each_run(groups, row, (span, set) => {
    if @classes.search(groups, set, bit_sets.hash(set), edit scratch) is :free(key) {
      @classes.examples[key] = Cell { row: u32(row), column: u32(span.start) }
    }
  })

  @rows_done += 1
}
