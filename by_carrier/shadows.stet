// Finds the rules that can never win, without looking at any tables.
//
// If a rule leaves a carrier, a terminal or a status open, its best chance is with one that no rule
// names. So an earlier rule only matters if it takes in all of this one's carriers, terminals and
// statuses, and what's left to ask is whether such rules cover its flight numbers, dates and zones
// between them.

part proofs/shadows

import ../codes
import ../compiler/fields { Span, date_of_key, key_of_date }
import ../zoned {
  Connection, Flight, Flights, are_losers, can_win, every_zone, is_backwards, is_winner, matches,
}
import ./budgets { Budget, Unsuited }
import ./patterns { Pattern, Patterns, Routes, matches_as_rule }

// The arrival's flight numbers, the departure's, the dates, and then the two flights' zones.
const axis_count = 5

type Region = [Span; axis_count]

inline fn region_of(rule: Pattern) -> Region {
  (arrival, departure) = (rule.on(:arrival), rule.on(:departure))
  [
    arrival.numbers,
    departure.numbers,
    rule.days,
    zones_of(arrival.routes),
    zones_of(departure.routes),
  ]
}

fn zones_of(routes: Routes?) -> Span {
  (first, last) = routes?.zones else every_zone
  Span { start: first, end: Int(last) + 1 }
}

inline fn overlaps(a: Region, b: Region) -> Bool {
  claim result == meet(a, b)

  // Most rules leave the zones open, so those are only looked at if the rest overlap.
  (cross(a[0], b[0]) & cross(a[1], b[1]) & cross(a[2], b[2]))
    and cross(a[3], b[3])
    and cross(a[4], b[4])
}

fn cross(a: Span, b: Span) -> Bool { (a.start < b.end) & (b.start < a.end) }

internal fn never_winning(rules: Patterns, edit budget: Budget) -> List<Size> fails Unsuited {
  proved require every rule in rules.source { not is_backwards(rule) }
  claim if succeeds { are_losers(rules.source, result) }
  claim budget.bytes == old budget.bytes

  // A flight can have no terminal, but it has to have a carrier, and the rules could name them all.
  if rules.carriers.count > codes.carrier_count { fail :past(:carrier_codes) }

  proof regions_have_points(rules)
  var losers = List<Size>(), rivals = List<Region>()
  for position, rule in rules.list {
    invariant every loser in losers { loser < position }
    invariant every done in 0..position { losers.has(done) == not can_win(rules.source, done) }

    find_rivals(rules, position, edit rivals, edit budget)
    proof wins_unless_covered(rules, position, rivals)
    if is_covered(region_of(rule), rivals, edit budget) { losers.push(position) }
  }

  losers
}

// Sets `rivals` to the regions of the earlier rules that matter to this one.
fn find_rivals(rules: Patterns, position: Size, edit rivals: List<Region>, edit budget: Budget)
    fails Unsuited {
  require position < rules.list.size
  claim if succeeds { are_rivals(rivals, rules, position) }
  claim budget.bytes == old budget.bytes

  rule = rules.list[position]
  (arrival, departure) = rule.carriers()
  rivals.clear()
  for i, from in named_or_open(arrival) {
    invariant only_rivals(rivals, rules, position)
    invariant every done in named_or_open(arrival)[..i] {
      every to in named_or_open(departure) {
        has_rivals(rivals, rules, position, rules.bucket(done, to))
      }
    }

    spec before_from = rivals
    for j, to in named_or_open(departure) {
      invariant only_rivals(rivals, rules, position) and before_from.is_prefix_of(rivals)
      invariant every done in named_or_open(departure)[..j] {
        has_rivals(rivals, rules, position, rules.bucket(from, done))
      }

      spec before = rivals
      bucket = rules.bucket(from, to)
      earlier = bucket[..bucket.partition_point(other => other < position)]
      budget.spend_steps(earlier.size)
      for k, other in earlier {
        invariant only_rivals(rivals, rules, position) and before.is_prefix_of(rivals)
        invariant has_rivals(rivals, rules, position, earlier[..k])

        if is_rival(rules.list[other], rule) { rivals.push(region_of(rules.list[other])) }
      }
    }
  }
}

fn named_or_open(carrier: u16) -> List<u16> {
  if carrier == 0 { [0] } else { [carrier, 0] }
}

fn is_rival(earlier: Pattern, rule: Pattern) -> Bool {
  for side in 0..2 {
    terminal = earlier.sides[side].terminal
    if terminal != 0 and terminal != rule.sides[side].terminal { return false }
  }

  // The dates alone are a quick way to pass over many rules.
  cross(earlier.days, rule.days)
    and overlaps(region_of(earlier), region_of(rule))
    and every side in 0..2 {
      status = earlier.sides[side].routes?.status else 0
      status == 0 or status == rule.sides[side].routes?.status
    }
}

// Cuts each rival out of the region in turn, and stops at the first piece that none of them
// touches.
// allow(may-not-terminate): every pass spends some of the budget.
fn is_covered(region: Region, rivals: [Region], edit budget: Budget) -> Bool fails Unsuited {
  proved require has_points(region) and every rival in rivals { has_points(rival) }
  claim if succeeds { result == cover(rivals, region) }
  claim budget.bytes == old budget.bytes

  // Each piece comes with the number of rivals that have been cut out of it.
  var pieces: List<(Region, Int)> = [(region, 0)]
  while pieces.pop() is some((piece, done)) {
    invariant every left in pieces { is_left_of(region, rivals, left.0, left.1) }
    invariant every point: Point {
      if holds(region, point) {
        is_in(rivals, point) or any left in pieces { holds(left.0, point) }
      }
    }

    skipped = rivals[done..].find_where(rival => overlaps(rival, piece)) else {
      // The rivals that were cut out miss this piece too, so any point of it is free.
      prove holds(region, corner(piece)) and not is_in(rivals, corner(piece))
      return false
    }

    budget.spend_steps(skipped + 1)
    next = done + skipped
    add_parts_outside(piece, rivals[next], next + 1, edit pieces)
  }

  true
}

// Adds up to ten regions that make up what the hole leaves of the piece.
fn add_parts_outside(piece: Region, hole: Region, done: Int, edit pieces: List<(Region, Int)>) {
  proved require has_points(piece) and has_points(hole) and meet(piece, hole)
  claim (old pieces).is_prefix_of(pieces)
  claim every at in old pieces.size..pieces.size {
    pieces[at].1 == done and is_part(pieces[at].0, piece, hole)
  }

  claim every point: Point {
    if holds(piece, point) {
      holds(hole, point) or any part in pieces { holds(part.0, point) }
    }
  }

  var rest = piece
  for axis in 0..axis_count {
    invariant every point: Point {
      if holds(piece, point) {
        holds(rest, point) or any part in pieces { holds(part.0, point) }
      }
    }

    if rest[axis].start < hole[axis].start {
      var below = copy rest
      below[axis].end = hole[axis].start
      pieces.push((below, done))
      rest[axis].start = hole[axis].start
    }

    if hole[axis].end < rest[axis].end {
      var above = copy rest
      above[axis].start = hole[axis].end
      pieces.push((above, done))
      rest[axis].end = hole[axis].end
    }
  }
}
