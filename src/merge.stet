// Combines an edit with what has happened to the main recipe since the edit began.
//
// Each of the first five parts builds on those that come after it. The last two never run: they
// say what a merge has to keep, and why it does.
part merge/step_order, merge/fields, merge/hidden_clashes, merge/lists, merge/versions
part merge/guarantees, proofs/merge

import unicode
import ./order
import ./problem { Problem }
import ./recipe { Extra, Id, Ingredient, Recipe, Step, Take }
import ./workable { Workable }

// Where the two sides clash, `recipe` has the edit's side. It may not balance, even with no
// clashes.
data Combination { recipe: Recipe, clashes: List<Problem> }

// The combination can't be the main recipe, for these reasons.
pub data Unmerged { combined: Recipe, problems: List<Problem> }

// Returns the next main recipe, or fails with Unmerged.
pub fn into_main(recipes: Versions<Recipe>) -> Workable {
  claim if succeeds and recipes.edited.steps.all_distinct(it => it.id) {
    is_merged(recipes, result.recipe)
  }

  Combination { recipe: combined, clashes } = combine_in_best_order(recipes)
  next = Workable.of(combined) catch e {
    fail Unmerged { combined, problems: clashes + e.problems }
  }

  if not clashes.is_empty() { fail Unmerged { combined, problems: clashes } }
  proof merged_in_any_order(recipes, combined, next.recipe)
  next
}
