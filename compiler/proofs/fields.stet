// Why a field's classes keep every rule that could win.

part of fields

pub spec fn is_in(field: Field, group: FieldSet) -> Bool { group & field.alone() != 0 }

// The rule leaves open every field that's outside the group.
pub spec fn is_settled(rule: Rule, group: FieldSet) -> Bool {
  every field in Field.all { is_in(field, group) or field.span(rule) == field.whole() }
}

pub spec fn are_settled(set: [u64], group: FieldSet, rules: [Rule]) -> Bool {
  every rule: Int {
    has(set, rule) == (0 <= rule < rules.size and is_settled(rules[rule], group))
  }
}

spec fn Field.admits(self, rules: [Rule], rule: Int, key: Int) -> Bool {
  0 <= rule < rules.size and @span(rules[rule]).has(key)
}

// The set has the rules that match the key, apart from some that come after a settled one.
pub spec fn Field.are_contenders(self, rules: [Rule], key: Int, set: [u64]) -> Bool {
  opaque

  every rule: Int {
    if has(set, rule) {
      @admits(rules, rule, key)
    } else if @admits(rules, rule, key) {
      any earlier in 0..rule {
        @admits(rules, earlier, key) and is_settled(rules[earlier], @alone())
      }
    }
  }
}

// The runs are the keys below `end`, in order.
pub spec fn cover(runs: [Run], end: Int) -> Bool {
  (if runs.last() is some(last) { last.span.end == end } else { end == 0 })
    and every at, run in runs {
      0 <= run.span.start < run.span.end <= end
        and run.span.start == if at == 0 { 0 } else { runs[at - 1].span.end }
    }
}

pub spec fn Field.classifies(self, rules: [Rule], runs: [Run], rule_sets: [List<u64>]) -> Bool {
  every run in runs {
    run.class < rule_sets.size and every key in run.span.start..run.span.end {
      @are_contenders(rules, key, rule_sets[run.class])
    }
  }
}

pub spec fn FieldClasses.are_right(self, field: Field, rules: [Rule]) -> Bool {
  opaque

  cover(@runs, field.key_count)
    and field.classifies(rules, @runs, @rule_sets)
    and every class in 0..@rule_sets.size {
      any run in @runs { run.class == class }
    }
}

spec fn Field.edge(self, rule: Rule, position: Int, is_end: Bool) -> (Int, Int) {
  (if is_end { @span(rule).end } else { @span(rule).start }, position)
}

spec fn Field.are_edges(self, rules: [Rule], edges: [(Int, Int)]) -> Bool {
  (every j in 0..edges.size {
    every i in 0..j { edges[i].0 <= edges[j].0 and edges[i] != edges[j] }
  })
    and (every at, rule in rules {
      @span(rule).start < @span(rule).end
        and edges.has((@span(rule).start, at))
        and edges.has((@span(rule).end, at))
    })
    and every edge in edges {
      0 <= edge.1 < rules.size
        and (edge.0 == @span(rules[edge.1]).start or edge.0 == @span(rules[edge.1]).end)
    }
}

// The set has the rules with just one of their two edges among these.
spec fn Field.has_toggled(self, rules: [Rule], edges: [(Int, Int)], set: [u64]) -> Bool {
  every rule: Int {
    has(set, rule)
      == (0 <= rule < rules.size
        and edges.has((@span(rules[rule]).start, rule))
          != edges.has((@span(rules[rule]).end, rule)))
  }
}

// The first so many edges are those before the key, and have been toggled in the set.
spec fn Field.has_swept(
  self,
  rules: [Rule],
  edges: [(Int, Int)],
  count: Int,
  key: Int,
  set: [u64],
) -> Bool {
  0 <= count <= edges.size
    and (every at, edge in edges { (at < count) == (edge.0 < key) })
    and @has_toggled(rules, edges[..count], set)
}

proof fn contend_in_run(
  field: Field,
  rules: [Rule],
  edges: [(Int, Int)],
  count: Int,
  run: Span,
  matching: [u64],
  settled: [u64],
  contenders: [u64],
) {
  require field.are_edges(rules, edges),
    0 <= count <= edges.size,
    field.has_toggled(rules, edges[..count], matching)
  require every at, edge in edges {
    if at < count { edge.0 <= run.start } else { edge.0 >= run.end }
  }

  require are_settled(settled, field.alone(), rules), bit_sets.is_cut(contenders, matching, settled)
  claim every key in run.start..run.end { field.are_contenders(rules, key, contenders) } by {
    prove every rule: Int { has(matching, rule) == field.admits(rules, rule, key) }
  }
}

// Any key for each field makes a connection that could really be asked about.
pub spec fn connection_with(keys: [Int]) -> Connection {
  opaque

  require keys.size == field_count, every at, field in Field.all { 0 <= keys[at] < field.key_count }
  claim every at, field in Field.all { field.key(result) == keys[at] }

  Connection {
    arrival: flight_with(keys[0], keys[1], keys[2], keys[7], keys[8]),
    departure: flight_with(keys[3], keys[4], keys[5], keys[9], keys[10]),
    date: date_of_key(keys[6]),
  }
}

spec fn flight_with(terminal: Int, carrier: Int, number: Int, status: Int, zone: Int) -> Flight {
  require 0 <= terminal <= codes.terminal_count,
    0 <= carrier < codes.carrier_count,
    0 <= number < max_flight_number,
    0 <= status < status_count,
    0 <= zone < zone_count

  Flight {
    carrier: codes.numbered_carrier(carrier),
    number: number + 1,
    terminal: if terminal < codes.terminal_count {
      codes.numbered_terminal(terminal)
    } else {
      none
    },
    status: match status {
      0 => none
      1 => some(:domestic)
      else => some(:international)
    },
    zone: u16(zone),
  }
}
