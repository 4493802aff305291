// Why the earliest of the three tables' winners is the first rule that matches.

part of joins

// What the tables were made from.
spec data Parts {
  rules: Patterns,
  kinds: Kinds,
  listed: [Kind],
  store: Store,
  arrival_pairs: [Classes],
  departure_pairs: [Classes],
  by_arrival: OneSided,
  by_departure: OneSided,
}

spec fn are_places(
  places: [Place],
  kinds: [Kind],
  pairs: [Classes],
  own: OneSided,
  other: OneSided,
) -> Bool {
  kinds.size <= places.size and every at, kind in kinds {
    kind.carrier < pairs.size
      and kind.carrier < own.rows.size
      and pairs[kind.carrier].of.get(kind.sample) == places[at].pair_class
      and other.columns.of.get(kind.open_sample) == places[at].column
      and own.rows[kind.carrier].get(kind.sample) == places[at].row
  }
}

spec fn Parts.make(self, tables: Tables) -> Bool {
  @kinds.suit(@rules)
    and @kinds.are_listed(@listed)
    and tables.flights.find_kinds(@rules, @kinds)
    and tables.flights.carrier_count == @rules.carriers.count
    and tables.dates.find_classes(@store.calendars)
    and tables.block_classes == @store.block_classes
    and tables.cells == @store.cells
    and tables.winners == @store.winners
    and are_pair_classes(@arrival_pairs, @rules, @kinds, :arrival)
    and are_pair_classes(@departure_pairs, @rules, @kinds, :departure)
    and @store.has_blocks(tables.pairs, tables.blocks, @rules, @arrival_pairs, @departure_pairs)
    and @store.has_one_sided(@by_arrival, @rules, @kinds, :arrival)
    and @store.has_one_sided(@by_departure, @rules, @kinds, :departure)
    and are_places(tables.arrivals, @listed, @arrival_pairs, @by_arrival, @by_departure)
    and are_places(tables.departures, @listed, @departure_pairs, @by_departure, @by_arrival)
    and every carrier, own in tables.own_calendars {
      own.arriving == @by_arrival.calendars[carrier]
        and own.departing == @by_departure.calendars[carrier]
    }
}

proof fn still_has_blocks(
  store: Store,
  later: Store,
  pairs: [u16],
  blocks: [Block],
  rules: Patterns,
  arrivals: [Classes],
  departures: [Classes],
) {
  require store.leads_to(later), store.has_blocks(pairs, blocks, rules, arrivals, departures)
  claim later.has_blocks(pairs, blocks, rules, arrivals, departures)
}

proof fn still_has_one_sided(
  store: Store,
  later: Store,
  table: OneSided,
  rules: Patterns,
  kinds: Kinds,
  side: Side,
) {
  require store.leads_to(later), store.has_one_sided(table, rules, kinds, side)
  claim later.has_one_sided(table, rules, kinds, side)

  still_has_carriers(
    store, later, table.rows, table.calendars, table.columns.examples, rules, kinds, side,
  )
}

// The winner matches the connection unless it's no rule, and no earlier one at these positions
// does.
spec fn is_best(rules: Patterns, positions: [Int], connection: Connection, winner: Int) -> Bool {
  opaque

  0 <= winner <= rules.list.size
    and (winner == rules.list.size or rules.is_match(winner, connection))
    and every rule in positions {
      if 0 <= rule < rules.list.size and rules.is_match(rule, connection) { winner <= rule }
    }
}

spec fn flight_on(connection: Connection, side: Side) -> Flight {
  if side is :arrival { connection.arrival } else { connection.departure }
}

// Each of the scope's rules leaves this side's carrier open, or names this one.
spec fn Scope.is_for(self, side: Side, carrier: Int) -> Bool {
  every rule in @positions {
    0 <= rule < @rules.size
      and (@rules[rule].on(side).carrier == 0 or @rules[rule].on(side).carrier == carrier)
  }
}

proof fn cell_is_best(
  tables: Tables,
  store: Store,
  rules: Patterns,
  scope: Scope,
  cell: Int,
  calendar: u16,
  examples: (Sample, Sample),
  connection: Connection,
) {
  spec own = flight_on(connection, scope.side)
  spec other = flight_on(connection, scope.side.other())

  require tables.dates.find_classes(store.calendars),
    tables.cells == store.cells,
    tables.winners == store.winners
  require scope.rules == rules.list, store.answers(cell, calendar, scope, examples.0, examples.1)
  require scope.is_for(scope.side, rules.carrier_of(own)),
    scope.is_for(scope.side.other(), rules.carrier_of(other))
  require are_alike(rules.sample_of(own), examples.0, scope.rules, scope.positions, scope.side)
  require are_alike(
    rules.sample_of(other),
    examples.1,
    scope.rules,
    scope.positions,
    scope.side.other(),
  )

  claim tables.winner_in(cell, calendar, connection) is some(winner)
    and is_best(rules, scope.positions, connection, winner)

  sample = rules.sample_of(flight_on(connection, scope.side))
  second = rules.sample_of(flight_on(connection, scope.side.other()))
  day = key_of_date(connection.date)
  at = store.cells[cell] + run_of(store.calendars[calendar], day)
  prove 0 <= at < store.winners.size and scope.is_first(store.winners[at], sample, second, day)
  prove every rule in scope.positions {
    rules.is_match(rule, connection) == scope.applies(rule, sample, second, day)
  }
}

proof fn one_sided_is_best(
  tables: Tables,
  store: Store,
  rules: Patterns,
  kinds: Kinds,
  table: OneSided,
  side: Side,
  own: Kind,
  other: Kind,
  connection: Connection,
) {
  require tables.dates.find_classes(store.calendars),
    tables.cells == store.cells,
    tables.winners == store.winners
  require store.has_one_sided(table, rules, kinds, side)
  require own.stands_for(flight_on(connection, side), kinds, rules),
    other.stands_for(flight_on(connection, side.other()), kinds, rules)
  claim own.carrier < table.rows.size
    and own.sample < table.rows[own.carrier].size
    and other.open_sample < table.columns.of.size
  claim tables.winner_in(
    table.rows[own.carrier][own.sample] + table.columns.of[other.open_sample],
    table.calendars[own.carrier],
    connection,
  ) is some(winner)
    and is_best(rules, own_scope(rules, side, own.carrier).positions, connection, winner)

  scope = own_scope(rules, side, own.carrier)
  prove table.columns.stand_in_for(kinds.samples_of(0), rules.list, scope.positions, side.other())
  prove scope.is_for(side, own.carrier) and scope.is_for(side.other(), 0)
  column = table.columns.of[other.open_sample]
  examples = (kinds.samples_of(own.carrier)[own.sample], table.columns.examples[column])
  cell_is_best(
    tables,
    store,
    rules,
    scope,
    table.rows[own.carrier][own.sample] + column,
    table.calendars[own.carrier],
    examples,
    connection,
  )
}

proof fn block_is_best(
  tables: Tables,
  parts: Parts,
  block: Block,
  arrival: Kind,
  departure: Kind,
  connection: Connection,
) {
  spec pair = (arrival.carrier, departure.carrier)

  require parts.make(tables)
  require arrival.stands_for(connection.arrival, parts.kinds, parts.rules),
    departure.stands_for(connection.departure, parts.kinds, parts.rules)
  require pair.0 < parts.arrival_pairs.size, pair.1 < parts.departure_pairs.size

  spec rows = parts.arrival_pairs[pair.0]
  spec columns = parts.departure_pairs[pair.1]

  require arrival.sample < rows.of.size, departure.sample < columns.of.size
  require parts.store.has_block(
    block,
    pair_scope(parts.rules, pair),
    rows.examples,
    columns.examples,
  )

  spec cell = parts.store.cell_of(block, rows.of[arrival.sample], columns.of[departure.sample])
  claim tables.winner_in(cell, block.calendar, connection) is some(winner)
    and is_best(parts.rules, pair_scope(parts.rules, pair).positions, connection, winner)

  scope = pair_scope(parts.rules, (arrival.carrier, departure.carrier))
  (from, to) = (parts.arrival_pairs[arrival.carrier], parts.departure_pairs[departure.carrier])
  prove from.stand_in_for(
    parts.kinds.samples_of(arrival.carrier),
    scope.rules,
    scope.positions,
    :arrival,
  )
  prove to.stand_in_for(
    parts.kinds.samples_of(departure.carrier),
    scope.rules,
    scope.positions,
    :departure,
  )
  (row, column) = (from.of[arrival.sample], to.of[departure.sample])
  cell_is_best(
    tables,
    parts.store,
    parts.rules,
    scope,
    parts.store.cell_of(block, row, column),
    block.calendar,
    (from.examples[row], to.examples[column]),
    connection,
  )
}

proof fn earliest_wins(
  rules: Patterns,
  connection: Connection,
  by_both: Int,
  by_arrival: Int,
  by_departure: Int,
) {
  spec from = rules.carrier_of(connection.arrival)
  spec to = rules.carrier_of(connection.departure)

  require is_best(rules, pair_scope(rules, (from, to)).positions, connection, by_both)
  require is_best(rules, own_scope(rules, :arrival, from).positions, connection, by_arrival)
  require is_best(rules, own_scope(rules, :departure, to).positions, connection, by_departure)

  claim is_winner(rules.source, connection, min(by_both, min(by_arrival, by_departure)))

  winner = min(by_both, min(by_arrival, by_departure))
  prove every earlier in 0..winner { not matches(rules.source[earlier], connection) } by {
    matches_as_rule(rules, earlier, connection)

    // If an earlier rule matched, so would one that's in a bucket, and so in one of the tables.
    prove rules.is_match(rules.in_bucket(earlier, connection), connection)
  }
}

proof fn finds_winner(tables: Tables, parts: Parts, connection: Connection) {
  require parts.make(tables)
  claim tables.answer(connection) is some(winner)
    and is_winner(parts.rules.source, connection, winner)

  Parts { rules, kinds, listed, store, .. } = parts
  kind_stands_for_flight(kinds, rules, listed, connection.arrival)
  kind_stands_for_flight(kinds, rules, listed, connection.departure)
  (first, second) = (kinds.of(rules, connection.arrival), kinds.of(rules, connection.departure))
  (arrival, departure) = (listed[first], listed[second])
  (from, to) = (arrival.carrier, departure.carrier)
  prove tables.flights.find(connection.arrival) == (from, first)
    and tables.flights.find(connection.departure) == (to, second)
  prove from < rules.carriers.count and to < rules.carriers.count

  (arriving, departing) = (tables.arrivals[first], tables.departures[second])
  one_sided_is_best(
    tables, store, rules, kinds, parts.by_arrival, :arrival, arrival, departure, connection,
  )
  by_arrival = tables.winner_in(
    arriving.row + departing.column,
    tables.own_calendars[from].arriving,
    connection,
  ) else never
  one_sided_is_best(
    tables, store, rules, kinds, parts.by_departure, :departure, departure, arrival, connection,
  )
  by_departure = tables.winner_in(
    departing.row + arriving.column,
    tables.own_calendars[to].departing,
    connection,
  ) else never

  at = cell_at(from, to, rules.carriers.count)
  prove at == from * tables.flights.carrier_count + to
  prove 0 <= at < tables.pairs.size
    and tables.pairs[at] < tables.blocks.size
    and store.has_block(
      tables.blocks[tables.pairs[at]],
      pair_scope(rules, (from, to)),
      parts.arrival_pairs[from].examples,
      parts.departure_pairs[to].examples,
    )
  block = tables.blocks[tables.pairs[at]]
  block_is_best(tables, parts, block, arrival, departure, connection)
  by_both = tables.winner_in(
    store.cell_of(block, arriving.pair_class, departing.pair_class),
    block.calendar,
    connection,
  ) else never
  earliest_wins(rules, connection, by_both, by_arrival, by_departure)
  prove tables.answer(connection) == min(by_both, min(by_arrival, by_departure))
}

proof fn follow_rules(tables: Tables, parts: Parts) {
  require parts.make(tables)
  claim tables.follow(parts.rules.source)

  prove every connection: Connection {
    tables.answer(connection) is some(winner) and is_winner(parts.rules.source, connection, winner)
  } by {
    finds_winner(tables, parts, connection)
  }
}
