// Why reading the tables in turn ends at the first rule that matches.

part of chains

spec fn Chain.cell_bytes(self) -> [u8] { @bytes[..max(0, @bytes.size - padding)] }

// What a query finds in one of the tables, or none if it would read outside them.
spec fn Chain.value_in(self, slot: Slot, connection: Connection) -> Int? {
  decreases slot
  claim if result is some(value) { 0 <= value <= 0xffff_ffff }

  if slot > @last_slot() { return none }
  if slot < @used_count {
    field = Field.all[slot]
    keys = if field is :date {
      Span { start: @first_date_key, end: @last_date_key + 1 }
    } else {
      field.whole()
    }

    return @leaves[slot].get(@cell_bytes(), cell_for(keys, field.key(connection)))
  }

  link = @links[slot - @used_count]
  if link.rows >= slot or link.columns >= slot { return none }
  (row, column) = (try @value_in(link.rows, connection), try @value_in(link.columns, connection))
  link.cells.get(@cell_bytes(), row * link.column_count + column)
}

spec fn Chain.are_values(self, values: [u32], slot: Slot, connections: [Connection]) -> Bool {
  connections.size <= values.size and every at, connection in connections {
    if @value_in(slot, connection) is some(value) { values[at] == value }
  }
}

pub spec fn Chain.can_read(self, connection: Connection) -> Bool {
  every slot in 0..=@last_slot() { @value_in(slot, connection) is not none }
}

pub spec fn Chain.answer(self, connection: Connection) -> Int {
  @value_in(@last_slot(), connection) else -1
}

// Returns the group whose classes are in this table.
spec fn Plan.group_of(self, slot: Slot) -> FieldSet {
  if slot < min(@splits.size + 1, field_count) {
    Field.all[slot].alone()
  } else {
    @splits.get(slot - @splits.size - 1)?.fields() else 0
  }
}

spec fn Plan.has_links(self, links: [Link], bytes: [u8], groups: Groups) -> Bool {
  links.size <= @splits.size and every step, link in links {
    split = @splits[step]
    link.rows < groups.used_count + step
      and link.columns < groups.used_count + step
      and @group_of(link.rows) == split.rows
      and @group_of(link.columns) == split.columns
      and link.column_count == groups.count_of(split.columns)
      and link.cells.hold_rows(bytes, groups, split, groups.count_of(split.rows))
  }
}

proof fn leaves_stay(leaves: [Cells], bytes: [u8], more: [u8], groups: Groups) {
  require bytes.is_prefix_of(more), leaves.size <= field_count
  require every slot, cells in leaves { cells.are_leaf(bytes, groups, Field.all[slot]) }
  claim every slot, cells in leaves { cells.are_leaf(more, groups, Field.all[slot]) }
}

proof fn links_stay(plan: Plan, links: [Link], bytes: [u8], more: [u8], groups: Groups) {
  require bytes.is_prefix_of(more), plan.has_links(links, bytes, groups)
  claim plan.has_links(links, more, groups)
}

spec fn Chain.is_made(self, groups: Groups, plan: Plan) -> Bool {
  @used_count == groups.used_count
    and plan.splits.size == @link_count()
    and plan.splits[@link_count() - 1].fields() == groups.last()
    and (every split in plan.splits { split.fields() <= groups.last() })
    and @first_date_key == keys_of(groups, :date).start
    and @last_date_key == keys_of(groups, :date).end - 1
    and (every slot, cells in @leaves[..@used_count] {
      cells.are_leaf(@cell_bytes(), groups, Field.all[slot])
    })
    and plan.has_links(@links[..@link_count()], @cell_bytes(), groups)
}

proof fn finds_value(chain: Chain, groups: Groups, plan: Plan, slot: Slot, connection: Connection) {
  require chain.is_made(groups, plan), slot <= chain.last_slot()
  decreases slot
  claim chain.value_in(slot, connection) is some(value)
    and is_value(groups, plan.group_of(slot), value, connection)

  if slot < chain.used_count {
    field = Field.all[slot]
    prove chain.leaves[slot].hold_key(chain.cell_bytes(), groups, field, field.key(connection))
    leaf_stands_in(groups, field, chain.value_in(slot, connection) else never, connection)
  } else {
    (link, split) = (chain.links[slot - chain.used_count], plan.splits[slot - chain.used_count])
    finds_value(chain, groups, plan, link.rows, connection)
    finds_value(chain, groups, plan, link.columns, connection)
    prove split.rows != groups.last() and split.columns != groups.last()
    row = chain.value_in(link.rows, connection) else never
    prove link.cells.hold_row(chain.cell_bytes(), groups, split, row, link.column_count)
  }
}

proof fn follows_rules(chain: Chain, groups: Groups, plan: Plan) {
  require chain.is_made(groups, plan)
  claim chain.follows(groups.source)

  prove every connection: Connection {
    chain.can_read(connection) and is_winner(groups.source, connection, chain.answer(connection))
  } by {
    finds_value(chain, groups, plan, chain.last_slot(), connection)
  }
}

pub spec fn size_without_joins(groups: Groups) -> Int {
  padding + Field.all[..groups.used_count].sum(field => leaf_size(groups, field))
}

pub proof fn joins_leave_the_rest(groups: Groups, earlier: Groups) {
  require groups.keep_fields_of(earlier)
  claim size_without_joins(groups) == size_without_joins(earlier)

  prove every field in Field.all { leaf_size(groups, field) == leaf_size(earlier, field) }
}

pub spec fn joins_size(groups: Groups, splits: [Split]) -> Int {
  splits.sum(split => join_size(groups, split))
}

pub spec fn Plan.is_sized(self, groups: Groups) -> Bool {
  @size == size_without_joins(groups) + joins_size(groups, @splits)
}

// Some cell of the last table has this rule.
pub spec fn Chain.names(self, rule: Int) -> Bool {
  any cell in 0..@bytes.size {
    @links[@link_count() - 1].cells.get(@cell_bytes(), cell) == rule
  }
}

spec fn cell_count(groups: Groups, split: Split) -> Int {
  groups.count_of(split.rows) * groups.count_of(split.columns)
}

proof fn cell_can_win(
  groups: Groups,
  split: Split,
  cells: Cells,
  bytes: [u8],
  cell: Int,
  rule: Int,
) {
  require split.fields() == groups.last(),
    cells.hold_rows(bytes, groups, split, groups.count_of(split.rows))
  require cells.fill(bytes, cell_count(groups, split)), cells.get(bytes, cell) == rule
  claim can_win(groups.source, rule)

  column_count = groups.count_of(split.columns)
  (row, column) = (cell / column_count, cell % column_count)
  prove cells.hold_row(bytes, groups, split, row, column_count)
  prove is_winner(groups.source, groups.example_of(split, row, column), rule)
}

proof fn names_winners(chain: Chain, groups: Groups, plan: Plan, rule: Int) {
  require chain.is_made(groups, plan), chain.follows(groups.source)
  require chain.links[chain.link_count() - 1].cells.fill(
    chain.cell_bytes(),
    cell_count(groups, plan.splits[chain.link_count() - 1]),
  )
  claim chain.names(rule) == can_win(groups.source, rule)

  last = chain.links[chain.link_count() - 1].cells
  prove every cell in 0..chain.bytes.size {
    if last.get(chain.cell_bytes(), cell) == rule { can_win(groups.source, rule) }
  } by {
    cell_can_win(groups, plan.splits[chain.link_count() - 1], last, chain.cell_bytes(), cell, rule)
  }

  prove every connection: Connection {
    if is_winner(groups.source, connection, rule) { chain.names(rule) }
  } by {
    prove is_winner(groups.source, connection, chain.answer(connection))
  }
}
