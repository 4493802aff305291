// Why a plan's size is that of its joins.

part of pairing

spec fn bytes_of(recipes: [Recipe?], group: FieldSet) -> Int {
  if recipes.get(group) is some(some(recipe)) { recipe.bytes } else { 0 }
}

// The bytes of a join, and of those below it.
spec fn price(recipes: [Recipe?], groups: Groups, split: Split) -> Int {
  bytes_of(recipes, split.rows) + bytes_of(recipes, split.columns) + join_size(groups, split)
}

spec fn is_price(recipes: [Recipe?], groups: Groups, split: Split, bytes: Int) -> Bool {
  recipes.get(split.rows) is some(some(_))
    and recipes.get(split.columns) is some(some(_))
    and bytes == price(recipes, groups, split)
}

spec fn are_priced(recipes: [Recipe?], groups: Groups) -> Bool {
  recipes.size == groups.last() + 1 and every entry in recipes {
    if entry is some(recipe) {
      if recipe.split is some(split) {
        is_price(recipes, groups, split, recipe.bytes)
      } else {
        recipe.bytes == 0
      }
    }
  }
}

spec fn is_single(group: Int) -> Bool {
  any field in Field.all { field.alone() == group }
}

// The bytes are only a guess for a group whose classes aren't all known.
spec fn Search.is_option(self, groups: Groups, group: FieldSet, split: Split, bytes: Int) -> Bool {
  split.fields() == group
    and not is_single(group)
    and if group == groups.last() or groups.has(group) {
      is_price(@recipes, groups, split, bytes)
    } else {
      true
    }
}
