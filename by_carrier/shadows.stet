// Finds the rules that can never win, without looking at any tables.
//
// If a rule leaves a carrier or a terminal open, its best chance is with one that no rule names. So
// an earlier rule only matters if it takes in all of this one's carriers and terminals, and what's
// left to ask is whether such rules cover its flight numbers and dates between them.

import ../codes
import ../compiler/fields { Span }
import ./budgets { Budget, Unsuited }
import ./patterns { Pattern, Patterns }

// The arrival's flight numbers, the departure's, and the dates.
type Region = [Span; 3]

fn region_of(rule: Pattern) -> Region {
  [rule.on(:arrival).numbers, rule.on(:departure).numbers, rule.days]
}

fn overlaps(a: Region, b: Region) -> Bool {
  var shared = true
  for axis in 0..3 {
    shared &= (a[axis].start < b[axis].end) & (b[axis].start < a[axis].end)
  }

  shared
}

pub fn never_winning(rules: Patterns, edit budget: Budget) -> List<Size> fails Unsuited {
  // A flight can have no terminal, but it has to have a carrier, and the rules could name them all.
  if rules.carriers.count > codes.carrier_count { fail Unsuited {} }

  var losers = List<Size>(), rivals = List<Region>()
  for position, rule in rules.list {
    (arrival, departure) = (rule.on(:arrival).carrier, rule.on(:departure).carrier)
    rivals.clear()
    for from in named_or_open(arrival) {
      for to in named_or_open(departure) {
        bucket = rules.bucket(from, to)
        earlier = bucket[..bucket.partition_point(other => other < position)]
        budget.spend_steps(earlier.size)
        for other in earlier {
          if is_rival(rules.list[other], rule) { rivals.push(region_of(rules.list[other])) }
        }
      }
    }

    if is_covered(region_of(rule), rivals, edit budget) { losers.push(position) }
  }

  losers
}

fn named_or_open(carrier: u16) -> List<u16> {
  if carrier == 0 { [0] } else { [carrier, 0] }
}

fn is_rival(earlier: Pattern, rule: Pattern) -> Bool {
  for side in 0..2 {
    terminal = earlier.sides[side].terminal
    if terminal != 0 and terminal != rule.sides[side].terminal { return false }
  }

  overlaps(region_of(earlier), region_of(rule))
}

// Cuts each rival out of the region in turn, and stops at the first piece that none of them
// touches.
// allow(may-not-terminate): every pass spends some of the budget.
fn is_covered(region: Region, rivals: [Region], edit budget: Budget) -> Bool fails Unsuited {
  // Each piece comes with the number of rivals that have been cut out of it.
  var pieces: List<(Region, Int)> = [(region, 0)]
  while pieces.pop() is some((piece, done)) {
    skipped = rivals[done..].find_where(rival => overlaps(rival, piece)) else return false
    budget.spend_steps(skipped + 1)
    next = done + skipped
    each_part_outside(piece, rivals[next], part => pieces.push((part, next + 1)))
  }

  true
}

// Calls visit with up to six regions that make up what the hole leaves of the piece.
fn each_part_outside(piece: Region, hole: Region, visit: fn(Region)) {
  var rest = piece
  for axis in 0..3 {
    if rest[axis].start < hole[axis].start {
      var below = copy rest
      below[axis].end = hole[axis].start
      visit(below)
      rest[axis].start = hole[axis].start
    }

    if hole[axis].end < rest[axis].end {
      var above = copy rest
      above[axis].start = hole[axis].end
      visit(above)
      rest[axis].end = hole[axis].end
    }
  }
}
