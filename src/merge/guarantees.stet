// What it means for a merge to lose nobody's change.
part of merge

// Whichever side changed the value has its way, and if neither did then it stays.
spec fn keeps_both<T: Exact + Equal>(base: T, main: T, edited: T, merged: T) -> Bool {
  (main == base or merged == main)
    and (edited == base or merged == edited)
    and (merged == main or merged == edited)
}

// This leaves out the order of the lists, which is only tested.
spec fn is_merged(recipes: Versions<Recipe>, merged: Recipe) -> Bool {
  Versions { base, main, edited } = recipes
  keeps_both(base.title, main.title, edited.title, merged.title)
    and is_list_merged(base.ingredients, main.ingredients, edited.ingredients, merged.ingredients)
    and is_list_merged(base.steps, main.steps, edited.steps, merged.steps)
    and has_no_rival_substitutes(recipes, merged.ingredients)
    and has_no_removed_extra(recipes, merged.steps)
}

// If both cooks did away with an ingredient, then one of them had everything that's in the pot.
spec fn has_no_rival_substitutes(recipes: Versions<Recipe>, merged: [Ingredient]) -> Bool {
  Versions { base, main, edited } = recipes
  every was in base.ingredients {
    has_ingredient(main, was.id)
      or has_ingredient(edited, was.id)
      or (every it in merged { has_ingredient(main, it.id) })
      or (every it in merged { has_ingredient(edited, it.id) })
  }
}

spec fn has_ingredient(recipe: Recipe, id: Id) -> Bool {
  with_key(recipe.ingredients, id) is not none
}

// An extra that either cook did away with isn't in any step.
spec fn has_no_removed_extra(recipes: Versions<Recipe>, merged: [Step]) -> Bool {
  Versions { base, main, edited } = recipes
  every step_id: Id {
    every id: Id {
      if has_extra(base.steps, id) and is_in_step(merged, step_id, id) {
        has_extra(main.steps, id) and has_extra(edited.steps, id)
      }
    }
  }
}

spec fn has_extra(steps: [Step], id: Id) -> Bool {
  any step in steps {
    any extra in step.also_makes { extra.id == id }
  }
}

spec fn is_in_step(steps: [Step], step_id: Id, id: Id) -> Bool {
  with_key(steps, step_id) is some(step) and with_key(step.also_makes, id) is not none
}

spec fn is_list_merged<T: Part>(base: [T], main: [T], edited: [T], merged: [T]) -> Bool {
  every id: Id {
    is_item_merged(
      with_key(base, id),
      with_key(main, id),
      with_key(edited, id),
      with_key(merged, id),
    )
  }
}

// What's in every version is merged field by field. What's added or removed is one change.
spec fn is_item_merged<T: Part>(base: T?, main: T?, edited: T?, merged: T?) -> Bool {
  if (base, main, edited) is (some(was), some(theirs), some(mine)) {
    merged is some(found) and T.is_merged(was, theirs, mine, found)
  } else {
    keeps_both(base, main, edited, merged)
  }
}

spec fn with_key<T: Part>(items: [T], key: Id) -> T? {
  claim if result is some(found) { items.has(found) and found.key() == key }
  claim (result is none) == every item in items { item.key() != key }

  last = items.last() else return none
  if last.key() == key { last } else { with_key(items[..items.size - 1], key) }
}
