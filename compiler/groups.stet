// The later phases of the build, which join two groups of fields into a larger one.
//
// A group's classes are the different sets of rules that can still win once its fields are known.
// A join has a row for each class of one group and a column for each class of the other, and each
// cell's rules are those that its row and its column share. A group gets the same sets of rules
// whichever way it's put together.

part proofs/groups, proofs/contenders, proofs/examples

import ../zoned { Connection, Rule, is_winner, matches }
import ./bit_sets { has }
import ./fields {
  Field, FieldClasses, FieldSet, Run, Span, UsedCount, are_settled, connection_with, field_count,
  first_fields, is_in, is_settled, spans_match,
}

// Two groups that have no field in common.
pub data Split { rows: FieldSet, columns: FieldSet }
  where rows != 0, columns != 0, rows & columns == 0

pub fn Split.fields(self) -> FieldSet { @rows | @columns }

type Cell { row: u32, column: u32 }

type Group = single(FieldClasses) | joined(JoinedClasses)

// The groups whose classes are all known. Each field by itself is one from the start.
pub type Groups {
  pub readonly source: ProofOnly<List<Rule>>,
  pub readonly used_count: UsedCount,
  rule_count: Size,
  known: List<Group?>,
}
  claim @rule_count == @source.size and are_known(@known, @source)
  claim every rule in @source { is_settled(rule, first_fields(@used_count)) }

pub fn Groups.new(rules: [Rule]) -> Groups {
  claim result.source == rules

  var known = List<Group?>.filled_by(1 << field_count, _ => none)
  for field in Field.all {
    invariant known.size == 1 << field_count
      and every group in 0..known.size { is_right(known[group], group, rules) }

    known[field.alone()] = :single(field.classify(rules))
  }

  Groups {
    source: proof_only(rules),
    used_count: fields.count_used(rules),
    rule_count: rules.size,
    known,
  }
}

// Returns the group of all the fields that are in use, whose table gives the winner.
pub fn Groups.last(self) -> FieldSet { first_fields(@used_count) }

internal fn Groups.add(edit self, take join: Join) {
  require join.is_finished()
  proved require join.is_for(@source)
  claim @keep_fields_of(old self)

  @known[join.classes.split.fields()] = :joined(take join.classes)
}

pub fn Groups.has(self, group: FieldSet) -> Bool { @known[group] is not none }

pub fn Groups.class_count(self, group: FieldSet) -> Size {
  claim result == @count_of(group)

  match @known[group] {
    some(:single(classes)) => classes.rule_sets.size
    some(:joined(classes)) => classes.examples.size
    none => panic("only known groups are joined")
  }
}

pub fn Groups.runs(self, field: Field) -> [Run] {
  claim result == @classes_of(field).runs

  if @known[field.alone()] is some(:single(classes)) { return classes.runs }
  panic("each field is known from the start")
}

// Returns the class that has these rules, which have to be those of a cell in one of the group's
// joins.
pub fn Groups.class_of(self, group: FieldSet, set: [u64], edit scratch: [u64]) -> Int {
  claim 0 <= result < @count_of(group) and @is_loaded(set, group, result)

  some(:joined(classes)) = @known[group] else panic("only known groups get a table")
  :found(class) = classes.search(self, set, bit_sets.hash(set), edit scratch)
    else panic("every join of a group has the same classes")
  class
}

// Removes from `set` the rules that fail on one of the class's fields.
// allow(may-not-terminate): a join's parts have fewer fields than it has, and there are eleven.
fn Groups.narrow(self, edit set: [u64], group: FieldSet, class: Int) {
  claim @is_class(group, class)
  claim every rule: Int {
    has(set, rule) == (has(old set, rule) and @narrows(group, class, rule))
  }

  claim every rule: Int {
    if @narrows(group, class, rule) { 0 <= rule < 64 * set.size }
  }

  match @known[group] {
    some(:single(classes)) => bit_sets.intersect(edit set, classes.rule_sets[class])
    some(:joined(classes)) =>
      @narrow_to_cell(edit set, classes.split, classes.examples.value_at(class))
    none => panic("only known groups are joined")
  }
}

fn Groups.narrow_to_cell(self, edit set: [u64], split: Split, cell: Cell) {
  claim @is_class(split.rows, cell.row) and @is_class(split.columns, cell.column)
  claim every rule: Int {
    has(set, rule) == (has(old set, rule) and @cell_narrows(split, cell, rule))
  }

  claim every rule: Int {
    if @cell_narrows(split, cell, rule) { 0 <= rule < 64 * set.size }
  }

  @narrow(edit set, split.rows, cell.row)
  @narrow(edit set, split.columns, cell.column)
}

// Writes the class's rules to `set`.
fn Groups.load(self, edit set: [u64], group: FieldSet, class: Int) {
  claim @is_class(group, class) and @is_loaded(set, group, class)

  bit_sets.fill(edit set)
  @narrow(edit set, group, class)
  if @known[group] is some(:joined(classes)) { bit_sets.cut_after_first(edit set, classes.settled) }
}

// There can be millions of classes, so they don't keep their sets of rules. Each keeps one cell
// that has its set, under the set's hash or else the next number that's free. A class's number is
// its position in the map.
type JoinedClasses { split: Split, settled: List<u64>, examples: Map<u64, Cell> }

type Search = found(Int) | free(u64)

// A hash alone is never trusted, since a collision would give a wrong answer.
fn JoinedClasses.search(
  self,
  groups: Groups,
  set: [u64],
  hash: u64,
  edit scratch: [u64],
) -> Search {
  claim if result is :found(class) {
    0 <= class < @examples.size and every rule: Int { has(set, rule) == @hold(groups, class, rule) }
  }

  var key = hash
  while @examples.position(key) is some(class) {
    bit_sets.fill(edit scratch)
    groups.narrow_to_cell(edit scratch, @split, @examples.value_at(class))
    bit_sets.cut_after_first(edit scratch, @settled)
    if scratch == set { return :found(class) }
    key +%= 1
  }

  :free(key)
}

// The cells of a join, which it works out a row at a time.
pub type Grid {
  pub readonly split: Split,
  settled: List<u64>,
  column_rules: List<List<u64>>,

  // For each rule, the columns that differ from the column before in whether they have that rule.
  changes: List<List<u64>>,
}

internal fn Grid.new(groups: Groups, rules: [Rule], split: Split) -> Grid {
  proved require groups.source == rules
  claim result.split == split and result.is_for(groups)

  column_count = groups.class_count(split.columns)
  var column_rules = List.filled(column_count, bit_sets.empty(rules.size))
  var changes = List.filled(rules.size, bit_sets.empty(column_count + 1))
  for column in 0..column_count {
    invariant column_rules.size == column_count and are_changes(changes, column_rules[..column])
    invariant every done in 0..column {
      groups.is_class(split.columns, done)
        and groups.is_loaded(column_rules[done], split.columns, done)
    }

    groups.load(edit column_rules[column], split.columns, column)
    if column == 0 { continue }
    add_changes(edit changes, column_rules[..column + 1])
  }

  Grid { split, settled: fields.settled_by(split.fields(), rules), column_rules, changes }
}

// Marks the last column for each rule that it differs in from the one before.
fn add_changes(edit changes: [List<u64>], columns: [List<u64>]) {
  proved require columns.size >= 2 and are_changes(changes, columns[..columns.size - 1])
  claim are_changes(changes, columns)

  last = columns.size - 1
  changed = bit_sets.members(bit_sets.differences(columns[last - 1], columns[last]))
  for at, rule in changed {
    invariant every other, marks in changes {
      every column: Int {
        has(marks, column)
          == (has((old changes)[other], column) or (column == last and changed[..at].has(other)))
      }
    }

    bit_sets.toggle(edit changes[rule], last)
  }
}

// A row's rules, and the spans of columns in which its cells are the same, as where each ends.
pub data Row { rules: List<u64>, ends: List<Int> }

// A row has few of the rules, so most columns look like the one before, and needn't be worked out.
pub fn Grid.row(self, groups: Groups, row: Int) -> Row {
  claim groups.is_class(@split.rows, row)
  claim if @is_for(groups) { @is_row(result, groups, row) }

  var rules = bit_sets.empty(groups.rule_count)
  groups.load(edit rules, @split.rows, row)

  var ends = bit_sets.empty(@column_rules.size + 1)
  members = bit_sets.members(rules)
  for at, rule in members {
    invariant every column: Int {
      has(ends, column)
        == any done in members[..at] { 0 <= done < @changes.size and has(@changes[done], column) }
    }

    bit_sets.unite(edit ends, @changes[rule])
  }

  bit_sets.toggle(edit ends, @column_rules.size)
  Row { rules, ends: bit_sets.members(ends) }
}

// Writes a cell's rules to `set`.
pub inline fn Grid.load(self, edit set: [u64], row: Row, column: Int) {
  claim @is_cell(set, row, column)

  set.copy_from(row.rules)
  bit_sets.intersect(edit set, @column_rules[column])
  bit_sets.cut_after_first(edit set, @settled)
}

// Calls visit with spans of columns that cover the row in order, and the rules of each span's
// cells.
fn Grid.each_run(self, groups: Groups, number: Int, visit: fn(Span, [u64])) {
  row = @row(groups, number)
  var set = bit_sets.empty(groups.rule_count), start = 0
  for end in row.ends {
    @load(edit set, row, start)
    visit(Span { start, end }, set)
    start = end
  }
}

// A group whose classes are being found.
pub type Join { grid: Grid, classes: JoinedClasses, row_count: Size, rows_done: Size }

internal fn Join.new(groups: Groups, rules: [Rule], split: Split) -> Join {
  proved require groups.source == rules
  claim result.is_for(rules)

  grid = Grid(groups, rules, split)
  classes = JoinedClasses { split, settled: grid.settled, examples: Map() }
  Join { grid, classes, row_count: groups.class_count(split.rows), rows_done: 0 }
}

pub fn Join.is_finished(self) -> Bool { @rows_done == @row_count }

pub fn Join.classes_found(self) -> Size { @classes.examples.size }

// Finds the new classes in the next row.
pub fn Join.advance(edit self, groups: Groups) {
  require not @is_finished()
  claim @classes.split == old @classes.split and @classes.settled == old @classes.settled

  var scratch = bit_sets.empty(groups.rule_count)
  row = @rows_done
  @grid.each_run(groups, row, (span, set) => {
    if @classes.search(groups, set, bit_sets.hash(set), edit scratch) is :free(key) {
      @classes.examples[key] = Cell { row: u32(row), column: u32(span.start) }
    }
  })

  @rows_done += 1
}
