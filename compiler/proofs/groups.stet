// Which rules each class has, and each cell of a join.

part of groups

spec fn is_right(known: Group?, group: Int, rules: [Rule]) -> Bool {
  match known {
    none => true
    some(:single(classes)) => any field in Field.all {
      field.alone() == group and classes.are_right(field, rules)
    }
    some(:joined(classes)) => classes.split.fields() == group and classes.are_for(rules)
  }
}

spec fn are_known(known: [Group?], rules: [Rule]) -> Bool {
  opaque

  claim if result { known.size == 1 << field_count }

  known.size == 1 << field_count
    and (every field in Field.all { known[field.alone()] is some(:single(_)) })
    and every group in 0..known.size { is_right(known[group], group, rules) }
}

spec fn JoinedClasses.are_for(self, rules: [Rule]) -> Bool {
  are_settled(@settled, @split.fields(), rules)
}

pub spec fn Join.is_for(self, rules: [Rule]) -> Bool { @classes.are_for(rules) }

pub spec fn Groups.classes_of(self, field: Field) -> FieldClasses {
  opaque

  claim @known[field.alone()] is some(:single(classes)) and identical(classes, result)
  claim result.are_right(field, @source) and @count_of(field.alone()) == result.rule_sets.size

  some(:single(classes)) = @known[field.alone()] else never
  classes
}

pub spec fn Groups.keep_fields_of(self, earlier: Groups) -> Bool {
  @source == earlier.source
    and @used_count == earlier.used_count
    and every field in Field.all { identical(@classes_of(field), earlier.classes_of(field)) }
}

pub spec fn Groups.count_of(self, group: FieldSet) -> Int {
  match @known[group] {
    some(:single(classes)) => classes.rule_sets.size
    some(:joined(classes)) => classes.examples.size
    none => 0
  }
}

// Returns the split and the cell that a joined group's class is worked out from.
spec fn Groups.origin(self, group: FieldSet, class: Int) -> (Split, Cell)? {
  claim if result is some((split, _)) {
    split.fields() == group and split.rows < group and split.columns < group
  }

  some(:joined(classes)) = @known[group] else return none
  if not 0 <= class < classes.examples.size { return none }
  (classes.split, classes.examples.value_at(class))
}

// The class exists, and so does each that it's worked out from.
pub spec fn Groups.is_class(self, group: FieldSet, class: Int) -> Bool {
  decreases group

  if @known[group] is some(:single(classes)) { return 0 <= class < classes.rule_sets.size }
  (split, cell) = @origin(group, class) else return false
  @is_class(split.rows, cell.row) and @is_class(split.columns, cell.column)
}

// The rule is in each of the single fields' classes that this one is worked out from.
spec fn Groups.narrows(self, group: FieldSet, class: Int, rule: Int) -> Bool {
  decreases group

  if @known[group] is some(:single(classes)) {
    return 0 <= class < classes.rule_sets.size and has(classes.rule_sets[class], rule)
  }

  (split, cell) = @origin(group, class) else return false
  @narrows(split.rows, cell.row, rule) and @narrows(split.columns, cell.column, rule)
}

spec fn Groups.cell_narrows(self, split: Split, cell: Cell, rule: Int) -> Bool {
  @narrows(split.rows, cell.row, rule) and @narrows(split.columns, cell.column, rule)
}

spec fn JoinedClasses.hold(self, groups: Groups, class: Int, rule: Int) -> Bool {
  if not 0 <= class < @examples.size { return false }
  cell = @examples.value_at(class)
  groups.cell_narrows(@split, cell, rule) and not any earlier in 0..rule {
    groups.cell_narrows(@split, cell, earlier) and has(@settled, earlier)
  }
}

// The rule is one of the class's.
pub spec fn Groups.holds(self, group: FieldSet, class: Int, rule: Int) -> Bool {
  opaque

  if @known[group] is some(:joined(classes)) {
    classes.hold(self, class, rule)
  } else {
    @narrows(group, class, rule)
  }
}

pub spec fn Groups.is_loaded(self, set: [u64], group: FieldSet, class: Int) -> Bool {
  every rule: Int { has(set, rule) == @holds(group, class, rule) }
}

spec fn are_changes(changes: [List<u64>], columns: [List<u64>]) -> Bool {
  (every marks in changes {
    every column: Int {
      if has(marks, column) { 0 < column < columns.size }
    }
  })
    and every column in 1..columns.size {
      every rule: Int {
        if has(columns[column], rule) != has(columns[column - 1], rule) {
          0 <= rule < changes.size and has(changes[rule], column)
        }
      }
    }
}

pub spec fn Grid.is_for(self, groups: Groups) -> Bool {
  @column_rules.size == groups.count_of(@split.columns)
    and are_settled(@settled, @split.fields(), groups.source)
    and are_changes(@changes, @column_rules)
    and every column, set in @column_rules {
      groups.is_class(@split.columns, column) and groups.is_loaded(set, @split.columns, column)
    }
}

pub spec fn Grid.is_row(self, row: Row, groups: Groups, number: Int) -> Bool {
  groups.is_loaded(row.rules, @split.rows, number)
    and bit_sets.is_ascending(row.ends)
    and row.ends.last() == @column_rules.size
    and (every end in row.ends { 0 <= end })
    and every column in 1..@column_rules.size {
      row.ends.has(column)
        or every rule: Int { @shares(row, column, rule) == @shares(row, column - 1, rule) }
    }
}

spec fn Grid.shares(self, row: Row, column: Int, rule: Int) -> Bool {
  0 <= column < @column_rules.size and has(row.rules, rule) and has(@column_rules[column], rule)
}

pub spec fn Grid.is_cell(self, set: [u64], row: Row, column: Int) -> Bool {
  opaque

  every rule: Int {
    has(set, rule)
      == (@shares(row, column, rule)
        and not any earlier in 0..rule { @shares(row, column, earlier) and has(@settled, earlier) })
  }
}
