// A step is put off until what it takes has been made, and that mustn't undo a cook's new order.
part of merge

// The main recipe's steps were sorted when it was saved, so the edit's are too, or a move that
// can't be cooked would count as a new order. But a step that's put off may make a new order that
// the cook never wrote, so theirs is used if that avoids a clash.
fn combine_in_either_order(recipes: Versions<Recipe>) -> Combination {
  claim if result.clashes.is_empty()
      and recipes.edited.steps.all_distinct(it => it.id)
      and result.recipe.steps.all_distinct(it => it.id) {
    is_merged(recipes, result.recipe)
  }

  combination = combine(recipes)
  freed = in_workable_order(without_removed(recipes.edited, combination.recipe))

  // Sorting would only send a circle's steps to the end, and no order is to blame for one.
  if has_circle(freed) { return combination }

  as_freed = combine_in_order_of(recipes, freed.steps)
  if as_freed.clashes.is_empty() { return as_freed }

  // A step that seemed free to move may now wait for the same thing by way of another.
  as_sorted = combine_in_order_of(recipes, order.sorted(recipes.edited.steps))
  as_written = keep_new_order(recipes, combination)
  fewer_clashes(fewer_clashes(as_freed, as_sorted), as_written)
}

fn fewer_clashes(take usual: Combination, take other: Combination) -> Combination {
  if other.clashes.size < usual.clashes.size { other } else { usual }
}

// Combines the edit as if it had listed its steps as `pattern` does.
fn combine_in_order_of(recipes: Versions<Recipe>, pattern: [Step]) -> Combination {
  claim if result.clashes.is_empty()
      and recipes.edited.steps.all_distinct(it => it.id)
      and result.recipe.steps.all_distinct(it => it.id) {
    is_merged(recipes, result.recipe)
  }

  ids = pattern.map(it => it.id)
  steps = recipes.edited.steps.sorted_by(it => place_of(it.id, ids))
  sorted = Versions { ..recipes, edited: Recipe { ..recipes.edited, steps } }
  combination = keep_new_order(sorted, combine(sorted))
  proof edited_in_any_order(recipes, sorted.edited, combination.recipe)
  combination
}

// The edit without the takes and extras that the main recipe has since removed, which no longer
// stand in the way of a move.
fn without_removed(edited: Recipe, combined: Recipe) -> Recipe {
  by_id = index(combined.steps)
  steps = edited.steps.map(step => {
    now = by_id.get(step.id) else return Step { ..step, takes: [], also_makes: [] }
    Step {
      ..step,
      takes: step.takes.filter(taken => now.takes.any(it => it.from == taken.from)),
      also_makes: step.also_makes.filter(extra => now.produces(extra.id)),
    }
  })

  Recipe { ..edited, steps }
}

fn in_workable_order(recipe: Recipe) -> Recipe {
  Recipe { ..recipe, steps: order.sorted(recipe.steps) }
}

fn has_circle(sorted: Recipe) -> Bool { order.problems(sorted).any(it => it.kind is :circular) }

// If either side has rearranged the steps that both kept, places the others so that the recipe can
// be cooked in that order, or else adds a clash.
fn keep_new_order(recipes: Versions<Recipe>, combination: Combination) -> Combination {
  claim result.clashes.size >= combination.clashes.size
  claim if result.recipe.steps.all_distinct(it => it.id)
      and is_merged(recipes, combination.recipe) {
    is_merged(recipes, result.recipe)
  } by {
    merged_in_any_order(recipes, combination.recipe, result.recipe)
  }

  Combination { recipe: combined, clashes } = combination
  ids = recipes.map(recipe => recipe.steps.map(it => it.id))
  kept = Set.of(ids.base).intersection(Set.of(ids.main)).intersection(Set.of(ids.edited))
  orders = recipes.map(it => order_of(kept, it.steps))
  wanted = order_of(kept, combined.steps)
  if wanted == orders.base or order_when_cooked(kept, combined) == wanted { return combination }

  placed = Recipe { ..combined, steps: order.sorted(with_needs_first(kept, combined.steps)) }
  if order_when_cooked(kept, placed) == wanted { return Combination { recipe: placed, clashes } }

  // The edit's order has replaced a new one of the main recipe's, which is a clash already.
  if orders.main != orders.base and orders.main != wanted { return combination }

  message = "With both the edit and the main recipe, the steps can't be cooked in their new order."
  edited_order = weave(ids.edited, ids.main)
  Combination {
    recipe: Recipe {
      ..combined,
      steps: combined.steps.sorted_by(it => place_of(it.id, edited_order)),
    },
    clashes: clashes + [Problem { kind: :clash, message }],
  }
}

fn order_of(kept: Set<Id>, steps: [Step]) -> List<Id> {
  steps.map(it => it.id).filter(id => kept.has(id))
}

// This is none if the recipe can't be cooked in any order.
fn order_when_cooked(kept: Set<Id>, recipe: Recipe) -> List<Id>? {
  sorted = in_workable_order(recipe)
  if has_circle(sorted) { none } else { order_of(kept, sorted.steps) }
}

// Brings forward whatever a kept step waits for, however indirectly, to just behind that step. So
// when it's put off, the next kept step doesn't overtake it.
fn with_needs_first(kept: Set<Id>, steps: [Step]) -> List<Step> {
  var needed_at = Map<Id, Int>()
  for at, step in steps {
    if not kept.has(step.id) { continue }
    var waiting: List<Step> = [step]
    while waiting.pop() is some(next) {
      for maker in steps {
        if not needed_at.has(maker.id) and next.takes.any(it => maker.produces(it.from)) {
          needed_at[maker.id] = at
          waiting.push(maker)
        }
      }
    }
  }

  ids = steps.map(it => it.id)
  steps.sorted_by(it => min(place_of(it.id, ids), needed_at.get(it.id) else steps.size))
}

fn place_of(id: Id, ids: [Id]) -> Int { ids.find(id) else panic("every step is listed") }
