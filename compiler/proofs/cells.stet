// What a table's cells hold, and why a field's table gives each key its class.

part of chains

spec fn largest_value(width: Width) -> Int {
  match width {
    1 => 0xff
    2 => 0xffff
    3 => 0xff_ffff
    else => 0xffff_ffff
  }
}

// The number in these bytes, with the lowest first.
spec fn value_at(bytes: [u8], at: Int, width: Width) -> Int? {
  if at < 0 or at + width > bytes.size { return none }
  bytes[at]
    + (if width > 1 { 0x100 * bytes[at + 1] } else { 0 })
    + (if width > 2 { 0x1_0000 * bytes[at + 2] } else { 0 })
    + (if width > 3 { 0x100_0000 * bytes[at + 3] } else { 0 })
}

proof fn masks_to_width(bytes: [u8], at: Int, width: Width) {
  claim if 0 <= at and at + 4 <= bytes.size <= 1 << 48 {
    value_at(bytes, at, width) == bytes.load_le32(at) & u32(largest_value(width))
  }
}

// Returns a cell's value, or none if it hasn't been written.
spec fn Cells.get(self, bytes: [u8], cell: Int) -> Int? {
  opaque

  claim if result is some(value) {
    0 <= value <= 0xffff_ffff and 0 <= cell and @start + cell * @width + @width <= bytes.size
  }

  if cell < 0 { none } else { value_at(bytes, @start + cell * @width, @width) }
}

proof fn cell_stays(cells: Cells, bytes: [u8], more: [u8], cell: Int) {
  about cells.get(more, cell), bytes.is_prefix_of(more)
  claim if bytes.is_prefix_of(more) and cells.get(bytes, cell) is some(value) {
    cells.get(more, cell) == value
  }
}

// The bytes end with this many of the table's cells.
spec fn Cells.fill(self, bytes: [u8], count: Int) -> Bool { bytes.size == @start + count * @width }

spec fn keys_of(groups: Groups, field: Field) -> Span {
  opaque
  spec runs = groups.classes_of(field).runs
  claim runs.size > 0
    and 0 <= result.start < runs[0].span.end
    and runs[runs.size - 1].span.start < result.end <= field.key_count
  claim result.start < result.end and (field is :date or result == field.whole())

  if field is not :date { return field.whole() }
  own = groups.classes_of(field).runs
  last = own[own.size - 1].span.start
  Span { start: min(own[0].span.end - 1, last), end: last + 1 }
}

// Returns the cell that a key reads.
spec fn cell_for(keys: Span, key: Int) -> Int {
  min(max(key, keys.start), keys.end - 1) - keys.start
}

spec fn leaf_size(groups: Groups, field: Field) -> Int {
  keys = keys_of(groups, field)
  (keys.end - keys.start) * width_of(groups.count_of(field.alone()))
}

pub spec fn width_of(value_count: Int) -> Width {
  if value_count <= 0x100 {
    1
  } else if value_count <= 0x1_0000 {
    2
  } else if value_count <= 0x100_0000 {
    3
  } else {
    4
  }
}

spec fn Cells.hold_key(self, bytes: [u8], groups: Groups, field: Field, key: Int) -> Bool {
  sets = groups.classes_of(field).rule_sets
  @get(bytes, cell_for(keys_of(groups, field), key)) is some(class)
    and class < sets.size
    and field.are_contenders(groups.source, key, sets[class])
}

// The bytes end with the cells of the keys below `end`.
spec fn Cells.hold_keys(self, bytes: [u8], groups: Groups, field: Field, end: Int) -> Bool {
  keys = keys_of(groups, field)
  @fill(bytes, min(max(end, keys.start), keys.end) - keys.start)
    and every key in 0..end { @hold_key(bytes, groups, field, key) }
}

spec fn Cells.are_leaf(self, bytes: [u8], groups: Groups, field: Field) -> Bool {
  opaque

  every key in 0..field.key_count { @hold_key(bytes, groups, field, key) }
}

proof fn runs_are_in_order(runs: [fields.Run], end: Int, i: Int, j: Int) {
  require fields.cover(runs, end), 0 <= i <= j < runs.size
  decreases j
  claim runs[i].span.start <= runs[j].span.start and runs[i].span.end <= runs[j].span.end

  if i < j { runs_are_in_order(runs, end, i, j - 1) }
}

proof fn run_is_written(
  cells: Cells,
  bytes: [u8],
  more: [u8],
  groups: Groups,
  field: Field,
  at: Int,
) {
  spec runs = groups.classes_of(field).runs

  require 0 <= at < runs.size, bytes.is_prefix_of(more)

  spec keys = keys_of(groups, field)
  spec first = max(runs[at].span.start, keys.start) - keys.start
  spec end = min(runs[at].span.end, keys.end) - keys.start

  require cells.hold_keys(bytes, groups, field, runs[at].span.start)
  require if cells.fill(bytes, first) {
    cells.fill(more, end) and every cell in first..end { cells.get(more, cell) == runs[at].class }
  }

  claim cells.hold_keys(more, groups, field, runs[at].span.end)

  all = groups.classes_of(field).runs
  runs_are_in_order(all, field.key_count, 0, at)
}
