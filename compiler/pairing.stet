// Chooses which groups of fields to join.

import /rules { Rule }
import ./fields { Field, all_fields }
import ./groups { Groups, Join, Split }

// Returns the joins in order, and adds the groups that they need. It takes the fields one by one.
pub fn choose(edit groups: Groups, rules: [Rule]) -> List<Split> {
  var plan = List<Split>(), so_far = Field.all[0].alone()
  for field in Field.all[1..] {
    split = Split { rows: so_far, columns: field.alone() }
    plan.push(split)
    so_far = split.fields()
    if so_far == all_fields { break }

    var join = Join(groups, rules, split)
    while not join.is_finished() { join.advance(groups) }
    groups.add(join)
  }

  plan
}
