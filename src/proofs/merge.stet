// Why a merge still has both cooks' changes once its steps are sorted, and no extra that was
// removed.
part of merge

// Sorting the steps doesn't change which one has an id.
proof fn same_in_any_order(a: [Step], b: [Step]) {
  require is_permutation(a, b)
  claim if b.all_distinct(it => it.id) {
    every id: Id { with_key(a, id) == with_key(b, id) }
  }
}

spec fn is_rearranged(a: Recipe, b: Recipe) -> Bool {
  a.title == b.title and a.ingredients == b.ingredients and is_permutation(a.steps, b.steps)
}

proof fn merged_in_any_order(recipes: Versions<Recipe>, merged: Recipe, sorted: Recipe) {
  require is_rearranged(merged, sorted)
  claim if sorted.steps.all_distinct(it => it.id) {
    merged.steps.all_distinct(it => it.id)
      and (is_merged(recipes, sorted) or not is_merged(recipes, merged))
  }

  same_in_any_order(merged.steps, sorted.steps)
}

proof fn edited_in_any_order(recipes: Versions<Recipe>, edited: Recipe, merged: Recipe) {
  require is_rearranged(edited, recipes.edited)
  claim if recipes.edited.steps.all_distinct(it => it.id)
      and is_merged(Versions { ..recipes, edited }, merged) {
    is_merged(recipes, merged)
  }

  same_in_any_order(edited.steps, recipes.edited.steps)
  prove every step in edited.steps { recipes.edited.steps.has(step) }
}

// Each extra that the mover has put in a different step is one that the remover still has.
spec fn moves_nothing_removed(base: [Step], mover: [Step], remover: [Step]) -> Bool {
  every step_id: Id {
    every id: Id {
      if is_in_step(mover, step_id, id) and has_extra(base, id) {
        is_in_step(base, step_id, id) or has_extra(remover, id)
      }
    }
  }
}

proof fn only_a_move_keeps_an_extra(recipes: Versions<Recipe>, merged: [Step]) {
  require is_list_merged(recipes.base.steps, recipes.main.steps, recipes.edited.steps, merged)
  require moves_nothing_removed(recipes.base.steps, recipes.main.steps, recipes.edited.steps)
  require moves_nothing_removed(recipes.base.steps, recipes.edited.steps, recipes.main.steps)
  claim has_no_removed_extra(recipes, merged)
}
