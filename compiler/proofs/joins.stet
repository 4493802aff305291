// Why a join's table takes a connection's two classes to its class in the joined group.

part of chains

pub spec fn join_width(groups: Groups, group: FieldSet) -> Width {
  width_of(if group == groups.last() { groups.source.size + 1 } else { groups.count_of(group) })
}

pub spec fn join_size(groups: Groups, split: Split) -> Int {
  groups.count_of(split.rows) * groups.count_of(split.columns) * join_width(groups, split.fields())
}

spec fn is_cell(groups: Groups, split: Split, row: Int, column: Int, value: Int) -> Bool {
  opaque

  groups.is_class(split.rows, row)
    and groups.is_class(split.columns, column)
    and every connection: Connection {
      if groups.stands_in(split.rows, row, connection)
          and groups.stands_in(split.columns, column, connection) {
        is_value(groups, split.fields(), value, connection)
      }
    }
}

proof fn value_is_right(
  groups: Groups,
  grid: Grid,
  row: Row,
  number: Int,
  span: Span,
  set: [u64],
  value: Int,
) {
  spec group = grid.split.fields()

  require grid.is_for(groups),
    grid.is_row(row, groups, number),
    grid.is_cell(set, row, span.start),
    groups.is_class(grid.split.rows, number)
  require 0 <= span.start,
    span.end <= groups.count_of(grid.split.columns),
    every end in row.ends { end <= span.start or span.end <= end }
  require is_value_of(set, groups, group, value)

  claim every column in span.start..span.end { is_cell(groups, grid.split, number, column, value) }

  prove every column in span.start..span.end {
    every connection: Connection {
      if groups.stands_in(grid.split.rows, number, connection)
          and groups.stands_in(grid.split.columns, column, connection) {
        is_value(groups, grid.split.fields(), value, connection)
      }
    }
  } by {
    cell_stands_in(groups, grid, row, number, span.start, column, set, connection)
    value_stands_in(set, groups, grid.split.fields(), value, connection)
  }
}

// The row's cells are right, up to this column.
spec fn Cells.hold_row(
  self,
  bytes: [u8],
  groups: Groups,
  split: Split,
  row: Int,
  end: Int,
) -> Bool {
  every column in 0..end {
    @get(bytes, row * groups.count_of(split.columns) + column) is some(value)
      and is_cell(groups, split, row, column, value)
  }
}

spec fn Cells.hold_rows(self, bytes: [u8], groups: Groups, split: Split, end: Int) -> Bool {
  every row in 0..end {
    @hold_row(bytes, groups, split, row, groups.count_of(split.columns))
  }
}
