// Why every class, and so every cell, stands for some real connection.

part of groups

// Returns this field's key in one of the class's connections.
spec fn Groups.example_key(self, group: FieldSet, class: Int, field: Field) -> Int {
  decreases group
  claim 0 <= result < field.key_count

  if @origin(group, class) is some((split, cell)) {
    if is_in(field, split.rows) { return @example_key(split.rows, cell.row, field) }
    return @example_key(split.columns, cell.column, field)
  }

  if @classes_of(field).runs.first_where(run => run.class == class) is some(run) {
    run.span.start
  } else {
    0
  }
}

spec fn Groups.is_example(self, group: FieldSet, class: Int, connection: Connection) -> Bool {
  every field in Field.all {
    if is_in(field, group) { field.key(connection) == @example_key(group, class, field) }
  }
}

// This is stands_in for a class's rules before they're cut.
spec fn Groups.narrows_to(self, group: FieldSet, class: Int, connection: Connection) -> Bool {
  (every rule: Int {
    if @narrows(group, class, rule) {
      0 <= rule < @source.size and agrees(@source[rule], group, connection)
    }
  })
    and every rule in 0..@source.size {
      if is_winner(@source, connection, rule) { @narrows(group, class, rule) }
    }
}

proof fn leaf_narrows_to(groups: Groups, field: Field, class: Int, connection: Connection) {
  require groups.is_class(field.alone(), class), groups.is_example(field.alone(), class, connection)
  claim groups.narrows_to(field.alone(), class, connection)

  classes = groups.classes_of(field)
  prove 0 <= class < classes.rule_sets.size
  prove any each in classes.runs { each.class == class }
  run = classes.runs.first_where(each => each.class == class) else never
  prove is_in(field, field.alone()) and field.key(connection) == run.span.start
  leaf_stands_in(groups, field, class, connection)
}

proof fn example_narrows_to(groups: Groups, group: FieldSet, class: Int, connection: Connection) {
  require groups.is_class(group, class), groups.is_example(group, class, connection)
  decreases group
  claim groups.narrows_to(group, class, connection)

  if groups.origin(group, class) is some((split, cell)) {
    prove every field in Field.all {
      is_in(field, group) == (is_in(field, split.rows) or is_in(field, split.columns))
        and not (is_in(field, split.rows) and is_in(field, split.columns))
    }

    example_narrows_to(groups, split.rows, cell.row, connection)
    example_narrows_to(groups, split.columns, cell.column, connection)

    prove every rule in groups.source {
      agrees(rule, group, connection)
        == (agrees(rule, split.rows, connection) and agrees(rule, split.columns, connection))
    }
  } else {
    leaf_narrows_to(
      groups,
      Field.all.first_where(field => field.alone() == group) else never,
      class,
      connection,
    )
  }
}

proof fn example_stands_in(groups: Groups, group: FieldSet, class: Int, connection: Connection) {
  require groups.is_class(group, class), groups.is_example(group, class, connection)
  claim groups.stands_in(group, class, connection)

  example_narrows_to(groups, group, class, connection)
  if groups.known[group] is some(:joined(classes)) {
    prove every rule: Int {
      groups.narrows(group, class, rule)
        == groups.cell_narrows(classes.split, classes.examples.value_at(class), rule)
    }

    prove every rule: Int {
      if groups.narrows(group, class, rule) and has(classes.settled, rule) {
        matches(groups.source[rule], connection)
      }
    } by {
      agrees_and_matches(groups.source[rule], group, connection)
    }
  }
}

spec fn Groups.cell_key(self, split: Split, row: Int, column: Int, field: Field) -> Int {
  if is_in(field, split.rows) {
    @example_key(split.rows, row, field)
  } else {
    @example_key(split.columns, column, field)
  }
}

// Returns a connection that reads this cell of the join.
pub spec fn Groups.example_of(self, split: Split, row: Int, column: Int) -> Connection {
  opaque

  require @is_class(split.rows, row), @is_class(split.columns, column)
  claim @stands_in(split.rows, row, result) and @stands_in(split.columns, column, result)

  connection = connection_with(Field.all.map(field => @cell_key(split, row, column, field)))
  prove every field in Field.all {
    field.key(connection) == @cell_key(split, row, column, field)
      and not (is_in(field, split.rows) and is_in(field, split.columns))
  }

  proof example_stands_in(self, split.rows, row, connection)
  proof example_stands_in(self, split.columns, column, connection)
  connection
}
