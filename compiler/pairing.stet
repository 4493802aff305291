// Chooses which groups of fields to join, so that the tables come out small.
//
// A table's size is the product of two groups' class counts, and the only way to learn a count is
// to find the classes. So this is a best-first search. It always works on the group whose chain
// looks smallest, and leaves it for another once it has found enough classes to look worse. Most
// groups are never finished.

part proofs/pairing

import ./bit_sets { is_ascending }
import ../zoned { Rule, are_losers }
import ./chains { Chain, Plan, join_size, joins_size, width_for }
import ./fields { Field, FieldSet }
import ./groups { Groups, Join, Split }

// The cheapest known way to make a group. Its bytes are for its own join and those below it.
type Recipe { split: Split?, bytes: Int }

// An unfinished group, with the bytes of its joins so far, and a guess at those of a whole chain's.
type Candidate { split: Split, bytes: Int, estimate: Int }

// An estimate can be too high, so a group is only given up when it's this many times the limit.
const estimate_margin = 2

type Search {
  rules: [Rule],
  allowed: List<FieldSet>,  // The groups that it may make, and the single fields, in order.
  started: Map<FieldSet, Join> = Map(),
  recipes: List<Recipe?> = [],  // Only known groups have one.
}
  claim every _, join in @started { join.is_for(@rules) }
  claim is_ascending(@allowed)

// Returns tables of at most max_size bytes and the rules that never win, or none if it finds no
// pairing that fits.
pub fn build(rules: [Rule], max_size: Int) -> (Chain, List<Size>)? {
  claim if result is some((chain, losers)) {
    chain.follows(rules) and chain.size() <= max_size and are_losers(rules, losers)
  }

  var known = Groups(rules)
  plan = try choose(edit known, rules, max_size)
  chain = Chain(known, rules, plan)
  losers = chain.never_winning(rules.size)
  (chain, losers)
}

// Returns a plan whose chain takes at most max_size bytes, or none if it can't find one. It adds
// the groups that the plan needs.
fn choose(edit groups: Groups, rules: [Rule], max_size: Int) -> Plan? {
  proved require groups.source == rules
  claim groups.keep_fields_of(old groups)
  claim if result is some(plan) { plan.is_sized(groups) }
  claim if result is some(plan) {
    plan.size <= max_size and plan.splits.last()?.fields() == groups.last()
  }

  fixed_size = chains.fixed_size(groups)
  room = max_size - fixed_size
  var search = Search { rules, allowed: allowed_groups(groups.last()) }
  loop {
    candidates = search.candidates(groups).filter(candidate => {
      candidate.bytes <= room and candidate.estimate / estimate_margin <= max_size
    })

    next = try candidates.min_by(candidate => candidate.estimate)
    if next.split.fields() == groups.last() {
      var splits = List<Split>()
      search.list_splits(proof_only(groups), next.split, edit splits)
      proof chains.joins_leave_the_rest(groups, old groups)
      return Plan { splits, size: fixed_size + next.bytes }
    }

    search.work_on(edit groups, next.split)
  }
}

// A status is always joined with its terminal first, and a zone with its carrier. That leaves as
// few groups to search as there are without routes, and not 16 times as many.
const partners: [(Field, Field); 4] = [
  (:arrival_status, :arrival_terminal),
  (:arrival_zone, :arrival_carrier),
  (:departure_status, :departure_terminal),
  (:departure_zone, :departure_carrier),
]

fn allowed_groups(last: FieldSet) -> List<FieldSet> {
  claim is_ascending(result)

  pairs = partners.map(((route, partner)) => (route.alone() | partner.alone()) & last)
  List<FieldSet>.filled_by(last, at => at + 1).filter(group => {
    group.count_ones() == 1 or pairs.all(pair => group & pair == 0 or group & pair == pair)
  })
}

// Lists the groups that could be worked on, and brings the recipes up to date on the way. A group's
// parts have lower numbers than it has, so their recipes are ready.
fn Search.candidates(edit self, groups: Groups) -> List<Candidate> {
  proved require groups.source == @rules
  claim are_priced(@recipes, groups)
  claim every candidate in result {
    is_price(@recipes, groups, candidate.split, candidate.bytes)
      or candidate.split.fields() != groups.last()
  }

  var candidates = List<Candidate>()
  @recipes = List.filled(groups.last() + 1, none)
  for field in Field.all[..groups.used_count] {
    @recipes[field.alone()] = Recipe { split: none, bytes: 0 }
  }

  for at, group in @allowed {
    invariant are_priced(@recipes, groups)
    invariant every later in at..@allowed.size {
      is_single(@allowed[later]) or @recipes.get(@allowed[later]) is not some(some(_))
    }

    (split, bytes) = @cheapest_split(groups, group) else continue
    if groups.has(group) {
      @recipes[group] = Recipe { split, bytes }
    } else {
      candidates.push(Candidate { split, bytes, estimate: bytes + @bytes_to_come(groups, group) })
    }
  }

  candidates
}

// Tries each way to make the group from two known ones.
fn Search.cheapest_split(self, groups: Groups, group: FieldSet) -> (Split, Int)? {
  proved require groups.source == @rules
  claim if result is some((split, bytes)) { @is_option(groups, group, split, bytes) }

  width = width_for(@value_count(groups, group))
  var options = List<(Split, Int)>()
  for rows in @allowed {
    invariant every option in options { @is_option(groups, group, option.0, option.1) }

    if rows >= group { break }
    if rows & ~group != 0 { continue }
    columns = group ^ rows
    row_recipe = @recipes[rows] else continue
    column_recipe = @recipes[columns] else continue
    (row_count, column_count) = (groups.class_count(rows), groups.class_count(columns))

    // A join holds all of its columns' rules in memory, so those should be the smaller side.
    if row_count < column_count { continue }
    bytes = row_recipe.bytes + column_recipe.bytes + row_count * column_count * width
    options.push((Split { rows, columns }, bytes))
  }

  options.min_by(((_, bytes)) => bytes)
}

// Returns how many different values the group's table has, as far as they've been found.
fn Search.value_count(self, groups: Groups, group: FieldSet) -> Size {
  if group == groups.last() { return @rules.size + 1 }
  if groups.has(group) { return groups.class_count(group) }
  if @started.get(group) is some(join) { join.classes_found() } else { 1 }
}

// The group still has to meet the largest field that it lacks, so this guesses at that one table.
// It's usually too low, but can be too high, because a join can have fewer classes than its parts.
fn Search.bytes_to_come(self, groups: Groups, group: FieldSet) -> Int {
  lacking = Field.all[..groups.used_count].filter_map(field => {
    if group & field.alone() == 0 { some(groups.class_count(field.alone())) } else { none }
  })

  largest = lacking.max() else return 0
  count = @value_count(groups, group)
  count * largest * width_for(min(count, @rules.size + 1))
}

// Goes on with the group until it's finished, or has grown by enough to change its estimate.
fn Search.work_on(edit self, edit groups: Groups, split: Split) {
  proved require groups.source == @rules
  claim groups.keep_fields_of(old groups)

  var join = @started.swap_remove(split.fields()) else Join(groups, @rules, split)
  enough = join.classes_found() * 9 / 8 + 64
  while not join.is_finished() and join.classes_found() < enough {
    invariant join.is_for(@rules)

    join.advance(groups)
  }

  if join.is_finished() { groups.add(join) } else { @started[split.fields()] = join }
}

// Lists the joins that the split's two parts need, and then the split itself.
// allow(may-not-terminate): a split's parts have fewer fields than it has, and there are eleven.
fn Search.list_splits(self, groups: ProofOnly<Groups>, split: Split, edit splits: List<Split>) {
  proved require are_priced(@recipes, groups)
  claim splits.last() == split
  claim joins_size(groups, splits)
    == joins_size(groups, old splits) + price(@recipes, groups, split)

  for at, part in [split.rows, split.columns] {
    invariant joins_size(groups, splits)
      == joins_size(groups, old splits)
        + [split.rows, split.columns][..at].sum(done => bytes_of(@recipes, done))

    if @recipes[part] is some(Recipe { split: some(inner), .. }) {
      @list_splits(groups, inner, edit splits)
    }
  }

  splits.push(split)
}
