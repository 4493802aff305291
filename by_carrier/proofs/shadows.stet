// Why a rule never wins exactly if its rivals cover its region.

part of shadows

type Point = [Int; axis_count]

spec fn holds(region: Region, point: Point) -> Bool {
  region[0].has(point[0])
    and region[1].has(point[1])
    and region[2].has(point[2])
    and region[3].has(point[3])
    and region[4].has(point[4])
}

spec fn corner(region: Region) -> Point {
  [region[0].start, region[1].start, region[2].start, region[3].start, region[4].start]
}

spec fn has_points(region: Region) -> Bool { holds(region, corner(region)) }

spec fn meet(a: Region, b: Region) -> Bool {
  every axis in 0..axis_count { a[axis].start < b[axis].end and b[axis].start < a[axis].end }
}

spec fn is_inside(part: Region, whole: Region) -> Bool {
  every axis in 0..axis_count {
    whole[axis].start <= part[axis].start and part[axis].end <= whole[axis].end
  }
}

spec fn is_in(regions: [Region], point: Point) -> Bool {
  any region in regions { holds(region, point) }
}

spec fn cover(rivals: [Region], region: Region) -> Bool {
  every point: Point {
    if holds(region, point) { is_in(rivals, point) }
  }
}

spec fn is_part(part: Region, piece: Region, hole: Region) -> Bool {
  has_points(part) and is_inside(part, piece) and not meet(hole, part)
}

// The piece is a part of the region that the first `done` rivals don't touch.
spec fn is_left_of(region: Region, rivals: [Region], piece: Region, done: Int) -> Bool {
  has_points(piece)
    and is_inside(piece, region)
    and 0 <= done <= rivals.size
    and every at in 0..done { not meet(rivals[at], piece) }
}

// The other rule is earlier, takes in this one's carriers, terminals and statuses, and meets its
// region.
spec fn matters(rules: Patterns, other: Int, position: Int) -> Bool {
  0 <= other < position < rules.list.size
    and (rules.list[other].carriers().0 == 0
      or rules.list[other].carriers().0 == rules.list[position].carriers().0)
    and (rules.list[other].carriers().1 == 0
      or rules.list[other].carriers().1 == rules.list[position].carriers().1)
    and is_rival(rules.list[other], rules.list[position])
}

spec fn only_rivals(regions: [Region], rules: Patterns, position: Int) -> Bool {
  every region in regions {
    any other in 0..position {
      matters(rules, other, position) and region == region_of(rules.list[other])
    }
  }
}

spec fn has_rivals(regions: [Region], rules: Patterns, position: Int, others: [Int]) -> Bool {
  every other in others {
    if matters(rules, other, position) { regions.has(region_of(rules.list[other])) }
  }
}

spec fn are_rivals(regions: [Region], rules: Patterns, position: Int) -> Bool {
  require 0 <= position < rules.list.size

  (from, to) = rules.list[position].carriers()
  only_rivals(regions, rules, position)
    and has_rivals(regions, rules, position, rules.bucket(from, to))
    and has_rivals(regions, rules, position, rules.bucket(from, 0))
    and has_rivals(regions, rules, position, rules.bucket(0, to))
    and has_rivals(regions, rules, position, rules.bucket(0, 0))
}

proof fn regions_have_points(rules: Patterns) {
  require every rule in rules.source { not is_backwards(rule) }
  claim every rule in rules.list { has_points(region_of(rule)) }
}

spec fn point_of(connection: Connection) -> Point {
  [
    connection.arrival.number - 1,
    connection.departure.number - 1,
    key_of_date(connection.date),
    connection.arrival.zone,
    connection.departure.zone,
  ]
}

proof fn loses_if_covered(
  rules: Patterns,
  position: Int,
  rivals: [Region],
  connection: Connection,
) {
  require 0 <= position < rules.list.size, only_rivals(rivals, rules, position)
  require cover(rivals, region_of(rules.list[position]))
  claim not is_winner(rules.source, connection, position)

  matches_as_rule(rules, position, connection)
  if rules.is_match(position, connection) {
    prove holds(region_of(rules.list[position]), point_of(connection))
  }
}

// Returns a carrier that no rule names.
spec fn unnamed_carrier(rules: Patterns) -> codes.Carrier {
  opaque

  require rules.carriers.count <= codes.carrier_count
  claim rules.carriers.of[result.number] == 0

  codes.numbered_carrier(rules.carriers.of.find_where(class => class == 0) else 0)
}

// Returns the connection at this point that's the rule's best chance.
spec fn best_chance(rules: Patterns, position: Int, point: Point) -> Connection {
  opaque

  require 0 <= position < rules.list.size, rules.carriers.count <= codes.carrier_count
  require holds(region_of(rules.list[position]), point)
  claim rules.is_match(position, result) and point_of(result) == point
  claim every other in 0..position {
    if rules.is_match(other, result) { matters(rules, other, position) }
  }

  rule = rules.source[position]
  Connection {
    arrival: flight_of(rule.arrival, unnamed_carrier(rules), point[0] + 1, point[3]),
    departure: flight_of(rule.departure, unnamed_carrier(rules), point[1] + 1, point[4]),
    date: date_of_key(point[2]),
  }
}

spec fn flight_of(flights: Flights, unnamed: codes.Carrier, number: Int, zone: Int) -> Flight {
  require 1 <= number <= 9999, 0 <= zone <= codes.airport_count

  Flight {
    carrier: flights.carrier else unnamed,
    number,
    terminal: flights.terminal,
    status: flights.status,
    zone: u16(zone),
  }
}

proof fn wins_at_free_point(rules: Patterns, position: Int, rivals: [Region], point: Point) {
  require 0 <= position < rules.list.size, rules.carriers.count <= codes.carrier_count
  require are_rivals(rivals, rules, position)
  require holds(region_of(rules.list[position]), point), not is_in(rivals, point)
  claim can_win(rules.source, position)

  connection = best_chance(rules, position, point)
  prove every other in 0..position { not rules.is_match(other, connection) } by {
    rival = rules.in_bucket(other, connection)
    prove rivals.has(region_of(rules.list[rival]))
  }

  prove every other in 0..position { not matches(rules.source[other], connection) } by {
    matches_as_rule(rules, other, connection)
  }
}

proof fn wins_unless_covered(rules: Patterns, position: Int, rivals: [Region]) {
  require 0 <= position < rules.list.size, rules.carriers.count <= codes.carrier_count
  require are_rivals(rivals, rules, position)
  claim can_win(rules.source, position) == not cover(rivals, region_of(rules.list[position]))

  region = region_of(rules.list[position])
  if cover(rivals, region) {
    prove every connection: Connection { not is_winner(rules.source, connection, position) } by {
      loses_if_covered(rules, position, rivals, connection)
    }
  } else {
    prove every point: Point {
      if holds(region, point) and not is_in(rivals, point) { can_win(rules.source, position) }
    } by {
      wins_at_free_point(rules, position, rivals, point)
    }
  }
}
