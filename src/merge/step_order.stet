// Decides the order of a merge's steps. A step is put off until what it takes has been made, and
// that mustn't look like a move that a cook made, or undo one that they did make.
part of merge

// The main recipe's steps were sorted when it was saved, so the edit's are too, or a move that
// can't be cooked would count as a new order. But sorting can cause a clash of its own, so the edit
// is tried in up to three orders. The one with the fewest clashes wins, and in a tie, the earliest.
fn combine_in_best_order(recipes: Versions<Recipe>) -> Combination {
  claim if result.clashes.is_empty()
      and recipes.edited.steps.all_distinct(it => it.id)
      and result.recipe.steps.all_distinct(it => it.id) {
    is_merged(recipes, result.recipe)
  }

  unsorted = combine(recipes)

  // Sorting would only send a circle's steps to the end, and no order is to blame for one.
  steps = workable_order(without_removed(recipes.edited, unsorted.recipe)) else return unsorted

  // First, each step waits only for what it still takes after the main recipe's changes.
  by_remaining_takes = combine_in_order_of(recipes, steps)
  if by_remaining_takes.clashes.is_empty() { return by_remaining_takes }

  // Second, each waits for all that it takes in the edit. Where the main recipe has removed a take,
  // the step may now wait for the same thing by way of another.
  by_all_takes = combine_in_order_of(recipes, order.sorted(recipes.edited.steps))

  // Third, none waits, since putting one off may make a new order that the cook never wrote.
  as_written = keep_new_order(recipes, unsorted)
  fewer_clashes(fewer_clashes(by_remaining_takes, by_all_takes), as_written)
}

fn fewer_clashes(take earlier: Combination, take later: Combination) -> Combination {
  if later.clashes.size < earlier.clashes.size { later } else { earlier }
}

// Combines the edit as if it had listed its steps as `pattern` does.
fn combine_in_order_of(recipes: Versions<Recipe>, pattern: [Step]) -> Combination {
  claim if result.clashes.is_empty()
      and recipes.edited.steps.all_distinct(it => it.id)
      and result.recipe.steps.all_distinct(it => it.id) {
    is_merged(recipes, result.recipe)
  }

  ids = pattern.map(it => it.id)
  steps = recipes.edited.steps.sorted_by(it => place_of(it.id, ids))
  sorted = Versions { ..recipes, edited: Recipe { ..recipes.edited, steps } }
  combination = keep_new_order(sorted, combine(sorted))
  proof edited_in_any_order(recipes, sorted.edited, combination.recipe)
  combination
}

// The edit without the takes and extras that the main recipe has since removed, which no longer
// stand in the way of a move.
fn without_removed(edited: Recipe, combined: Recipe) -> Recipe {
  by_id = index(combined.steps)
  steps = edited.steps.map(step => {
    now = by_id.get(step.id) else return Step { ..step, takes: [], also_makes: [] }
    Step {
      ..step,
      takes: step.takes.filter(taken => now.takes.any(it => it.from == taken.from)),
      also_makes: step.also_makes.filter(extra => now.produces(extra.id)),
    }
  })

  Recipe { ..edited, steps }
}

// If either side has rearranged the steps that both kept, places the others so that the recipe can
// be cooked in that order, or else adds a clash.
fn keep_new_order(recipes: Versions<Recipe>, combination: Combination) -> Combination {
  claim result.clashes.size >= combination.clashes.size
  claim if result.recipe.steps.all_distinct(it => it.id)
      and is_merged(recipes, combination.recipe) {
    is_merged(recipes, result.recipe)
  } by {
    merged_in_any_order(recipes, combination.recipe, result.recipe)
  }

  Combination { recipe: combined, clashes } = combination
  ids = recipes.map(recipe => recipe.steps.map(it => it.id))
  kept = Set.of(ids.base).intersection(Set.of(ids.main)).intersection(Set.of(ids.edited))
  orders = recipes.map(it => order_of(kept, it.steps))
  wanted = order_of(kept, combined.steps)

  // Either there's no new order to keep, or sorting the steps won't disturb it.
  if wanted == orders.base or order_when_cooked(kept, combined) == wanted { return combination }

  // It may only be disturbed because a kept step waits for an added one, which can go earlier.
  placed = Recipe { ..combined, steps: order.sorted(with_needs_first(kept, combined.steps)) }
  if order_when_cooked(kept, placed) == wanted { return Combination { recipe: placed, clashes } }

  // The edit's order has replaced a new one of the main recipe's, which is a clash already.
  if orders.main != orders.base and orders.main != wanted { return combination }

  // No workable order will do. As in any clash, the combination has the edit's side.
  message = "With both the edit and the main recipe, the steps can't be cooked in their new order."
  edited_order = weave(ids.edited, ids.main)
  Combination {
    recipe: Recipe {
      ..combined,
      steps: combined.steps.sorted_by(it => place_of(it.id, edited_order)),
    },
    clashes: clashes + [Problem { kind: :clash, message }],
  }
}

// Brings forward whatever a kept step waits for, however indirectly, to just behind that step. So
// when it's put off, the next kept step doesn't overtake it.
fn with_needs_first(kept: Set<Id>, steps: [Step]) -> List<Step> {
  var needed_at = Map<Id, Int>()
  for at, step in steps {
    if not kept.has(step.id) { continue }
    var waiting: List<Step> = [step]
    while waiting.pop() is some(next) {
      for maker in steps {
        if not needed_at.has(maker.id) and next.takes.any(it => maker.produces(it.from)) {
          needed_at[maker.id] = at
          waiting.push(maker)
        }
      }
    }
  }

  ids = steps.map(it => it.id)
  steps.sorted_by(it => min(place_of(it.id, ids), needed_at.get(it.id) else steps.size))
}

// The steps as they'd be cooked, or none if some of them form a circle.
fn workable_order(recipe: Recipe) -> List<Step>? {
  sorted = Recipe { ..recipe, steps: order.sorted(recipe.steps) }
  if order.problems(sorted).any(it => it.kind is :circular) { none } else { sorted.steps }
}

fn order_when_cooked(kept: Set<Id>, recipe: Recipe) -> List<Id>? {
  order_of(kept, try workable_order(recipe))
}

fn order_of(kept: Set<Id>, steps: [Step]) -> List<Id> {
  steps.map(it => it.id).filter(id => kept.has(id))
}

fn place_of(id: Id, ids: [Id]) -> Int { ids.find(id) else panic("every step is listed") }
