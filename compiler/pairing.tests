import ../as_zoned
import ../tests/workloads

// Finishes every group, and then tries every tree of joins.
fn smallest_size(rules: [Rule]) -> Int {
  var known = Groups(rules)
  last = known.last()
  for group in 1..last {
    if known.has(group) { continue }
    lowest = group & -group
    var join = Join(known, rules, Split { rows: group - lowest, columns: lowest })
    while not join.is_finished() { join.advance(known) }
    known.add(join)
  }

  var least = List.filled(last + 1, 0)
  for group in 1..=last {
    values = if group == last { rules.size + 1 } else { known.class_count(group) }
    parts = List.filled_by(group, part => part).filter(part => part > 0 and part | group == group)
    sizes = parts.map(part => {
      cells = known.class_count(part) * known.class_count(group - part)
      least[part] + least[group - part] + cells * width_for(values)
    })

    least[group] = sizes.min() else 0
  }

  chains.fixed_size(known) + least[last]
}

fn plan_for(rules: [Rule]) -> Plan {
  var known = Groups(rules)
  choose(edit known, rules, 1 << 30) else panic("these rules are small")
}

test "the search finds the smallest pairing there is for these rules" {
  set_time_limit(120s)
  seed = each(1, 2, 3)
  for rules in [workloads.hub(seed, 100), workloads.tangle(seed, 25)].map(as_zoned.rules) {
    expect plan_for(rules).size == smallest_size(rules)
  }
}

test "a hub's flight numbers are joined with their carriers first" {
  joined = plan_for(as_zoned.rules(workloads.hub(1, 300))).splits.map(split => split.fields())
  expect joined.has(Field.arrival_carrier.alone() | Field.arrival_number.alone())
  expect joined.has(Field.departure_carrier.alone() | Field.departure_number.alone())
}

test "a status is joined with its terminal first, and a zone with its carrier" {
  joined = plan_for(as_zoned.route_rules()).splits.map(split => split.fields())
  expect joined.size == 10
  for (route, partner) in partners { expect joined.has(route.alone() | partner.alone()) }
}
