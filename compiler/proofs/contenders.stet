// Why a connection's class in any group has its winning rule, and no rule that fails on the group's
// fields. In the group of all the fields, the first such rule is therefore the winner.

part of groups

spec fn agrees(rule: Rule, group: FieldSet, connection: Connection) -> Bool {
  opaque

  every field in Field.all {
    if is_in(field, group) { field.span(rule).has(field.key(connection)) }
  }
}

pub spec fn set_stands_in(
  set: [u64],
  group: FieldSet,
  rules: [Rule],
  connection: Connection,
) -> Bool {
  (every rule: Int {
    if has(set, rule) { rule < rules.size and agrees(rules[rule], group, connection) }
  })
    and every rule in 0..rules.size {
      if is_winner(rules, connection, rule) { has(set, rule) }
    }
}

pub spec fn Groups.stands_in(self, group: FieldSet, class: Int, connection: Connection) -> Bool {
  opaque

  (every rule: Int {
    if @holds(group, class, rule) {
      0 <= rule < @source.size and agrees(@source[rule], group, connection)
    }
  })
    and every rule in 0..@source.size {
      if is_winner(@source, connection, rule) { @holds(group, class, rule) }
    }
}

proof fn agrees_alone(rule: Rule, field: Field, connection: Connection) {
  claim agrees(rule, field.alone(), connection) == field.span(rule).has(field.key(connection))
}

proof fn agrees_on_both(rule: Rule, split: Split, connection: Connection) {
  claim agrees(rule, split.fields(), connection)
    == (agrees(rule, split.rows, connection) and agrees(rule, split.columns, connection))
}

proof fn agrees_and_matches(rule: Rule, group: FieldSet, connection: Connection) {
  claim if matches(rule, connection) { agrees(rule, group, connection) }
  claim if agrees(rule, group, connection) and is_settled(rule, group) { matches(rule, connection) }

  spans_match(rule, connection)
}

pub proof fn leaf_stands_in(groups: Groups, field: Field, class: Int, connection: Connection) {
  spec sets = groups.classes_of(field).rule_sets

  require 0 <= class < sets.size,
    field.are_contenders(groups.source, field.key(connection), sets[class])

  claim groups.stands_in(field.alone(), class, connection)

  prove every rule in groups.source {
    agrees(rule, field.alone(), connection) == field.span(rule).has(field.key(connection))
      and (not matches(rule, connection) or agrees(rule, field.alone(), connection))
      and (matches(rule, connection)
        or not agrees(rule, field.alone(), connection)
        or not is_settled(rule, field.alone()))
  } by {
    agrees_alone(rule, field, connection)
    agrees_and_matches(rule, field.alone(), connection)
  }
}

// No rule comes or goes between the two columns.
proof fn same_in_span(grid: Grid, groups: Groups, row: Row, number: Int, start: Int, column: Int) {
  require grid.is_row(row, groups, number), 0 <= start <= column < grid.column_rules.size
  require every end in row.ends { end <= start or column < end }
  decreases column
  claim every rule: Int {
    grid.shares(row, column, rule) == grid.shares(row, start, rule)
  }

  if start < column { same_in_span(grid, groups, row, number, start, column - 1) }
}

pub proof fn cell_stands_in(
  groups: Groups,
  grid: Grid,
  row: Row,
  number: Int,
  start: Int,
  column: Int,
  set: [u64],
  connection: Connection,
) {
  require grid.is_for(groups), grid.is_row(row, groups, number), grid.is_cell(set, row, start)
  require 0 <= start <= column < groups.count_of(grid.split.columns),
    every end in row.ends { end <= start or column < end }
  require groups.stands_in(grid.split.rows, number, connection),
    groups.stands_in(grid.split.columns, column, connection)
  claim set_stands_in(set, grid.split.fields(), groups.source, connection)

  (rules, group) = (groups.source, grid.split.fields())
  same_in_span(grid, groups, row, number, start, column)

  prove every rule: Int {
    if grid.shares(row, start, rule) {
      0 <= rule < rules.size and agrees(rules[rule], group, connection)
    }
  } by {
    agrees_on_both(rules[rule], grid.split, connection)
  }

  prove every rule: Int {
    if grid.shares(row, start, rule) and has(grid.settled, rule) {
      matches(rules[rule], connection)
    }
  } by {
    agrees_and_matches(rules[rule], group, connection)
  }
}

// The value is what the group's table should give this connection.
pub spec fn is_value(groups: Groups, group: FieldSet, value: Int, connection: Connection) -> Bool {
  if group == groups.last() { return is_winner(groups.source, connection, value) }
  0 <= value < groups.count_of(group) and groups.stands_in(group, value, connection)
}

// The value is the set's first rule in the last table, and its class in any other.
pub spec fn is_value_of(set: [u64], groups: Groups, group: FieldSet, value: Int) -> Bool {
  if group != groups.last() {
    return 0 <= value < groups.count_of(group) and groups.is_loaded(set, group, value)
  }

  0 <= value <= Int.max_value()
    and (has(set, value) or value == groups.source.size)
    and every rule: Int {
      if has(set, rule) { value <= rule }
    }
}

pub proof fn value_stands_in(
  set: [u64],
  groups: Groups,
  group: FieldSet,
  value: Int,
  connection: Connection,
) {
  require is_value_of(set, groups, group, value),
    set_stands_in(set, group, groups.source, connection)
  claim is_value(groups, group, value, connection)

  if group == groups.last() {
    prove every earlier in 0..value { not matches(groups.source[earlier], connection) } by {
      prove is_winner(groups.source, connection, earlier)
    }

    if value < groups.source.size {
      agrees_and_matches(groups.source[value], groups.last(), connection)
    }
  }
}
