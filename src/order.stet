// The rule that no step uses something that hasn't been made yet.
part proofs/order

import ./problem { Problem }
import ./recipe { Id, ids_are_apart, is_made_by, Recipe, Step }

pub spec fn is_in_order(recipe: Recipe) -> Bool {
  every at in 0..recipe.steps.size {
    every taken in recipe.steps[at].takes {
      (any ingredient in recipe.ingredients { ingredient.id == taken.from })
        or any earlier in 0..at { is_made_by(taken.from, recipe.steps[earlier]) }
    }
  }
}

// Whether all that this step takes from the `written` steps has been made by those that are `done`.
spec fn can_start(step: Step, written: [Step], done: [Step]) -> Bool {
  every taken in step.takes {
    done.any(it => is_made_by(taken.from, it)) or not written.any(it => is_made_by(taken.from, it))
  }
}

// No step that the cook wrote before this one is still to do, and could start now.
spec fn is_next(step: Step, written: [Step], done: [Step]) -> Bool {
  every earlier in written[..place_in(written, step)] {
    done.has(earlier) or not can_start(earlier, written, done)
  }
}

spec fn place_in(written: [Step], step: Step) -> Int { written.find(step) else 0 }

// No step comes before one that it takes from.
spec fn is_cookable(steps: [Step], written: [Step]) -> Bool {
  every at in 0..steps.size { can_start(steps[at], written, steps[..at]) }
}

// A step is only overtaken while it's waiting for something that hasn't been made.
pub spec fn keeps_order(steps: [Step], written: [Step]) -> Bool {
  every at in 0..steps.size { is_next(steps[at], written, steps[..at]) }
}

// Puts off each step until what it takes has been made, and otherwise keeps the cook's order. Steps
// that can never start come last, where `problems` finds them.
pub fn sorted(steps: [Step]) -> List<Step> {
  claim is_permutation(result, steps)
  claim every other: List<Step> {
    if steps.all_distinct(it => it.id)
        and is_permutation(other, steps)
        and is_cookable(other, steps) {
      is_cookable(result, steps) and keeps_order(result, steps)
    }
  }

  spec is_distinct = steps.all_distinct(it => it.id)
  var done = List<Step>(), waiting = copy steps, unmade = Set.of(steps.flat_map(ids_made_by))
  while waiting.find_where(step => not step.takes.any(it => unmade.has(it.from))) is some(ready) {
    invariant is_permutation(done + waiting, steps)
    invariant every step in steps { done.has(step) or waiting.has(step) }
    invariant every step in waiting { steps.has(step) }
    invariant every id: Id {
      unmade.has(id)
        == (steps.any(it => is_made_by(id, it)) and not done.any(it => is_made_by(id, it)))
    }

    invariant if is_distinct {
      every later in 0..waiting.size {
        every at in 0..later {
          place_in(steps, waiting[at]) < place_in(steps, waiting[later])
        }
      }
    }

    invariant is_cookable(done, steps)
    invariant if is_distinct { keeps_order(done, steps) }

    prove can_start(waiting[ready], steps, done)
    prove every at in 0..ready { not can_start(waiting[at], steps, done) }
    prove if is_distinct { is_next(waiting[ready], steps, done) }
    proof one_more(done, waiting[ready], steps)
    unmade.remove_all(Set.of(ids_made_by(waiting[ready])))
    done.push(waiting.remove(ready))
  }

  prove every step in waiting { not can_start(step, steps, done) }
  prove every other: List<Step> {
    if is_permutation(other, steps) and is_cookable(other, steps) { waiting.is_empty() }
  } by {
    prove every step in steps { other.has(step) }
    prove every step in other { steps.has(step) }
    nothing_is_stuck(other, steps, done, waiting)
  }

  done + waiting
}

fn ids_made_by(step: Step) -> List<Id> { [step.id] + step.also_makes.map(it => it.id) }

// If a recipe's steps have any workable order, then sorting finds one, and keeps to the cook's.
pub proof fn an_order_is_found(written: Recipe, workable: List<Step>) {
  require written.has_distinct_ids(), is_permutation(workable, written.steps)
  require is_in_order(Recipe { ..written, steps: workable })
  claim if sorted(written.steps) returns steps {
    is_in_order(Recipe { ..written, steps }) and keeps_order(steps, written.steps)
  }

  ids_are_apart(written)
  in_order_if_cookable(written, workable)
}

pub fn problems(recipe: Recipe) -> List<Problem> {
  claim result.is_empty() == is_in_order(recipe)

  var found = List<Problem>()
  for at, step in recipe.steps {
    found += step.takes.filter_map(it => not_at_hand(recipe, at, it.from))
  }

  found
}

fn not_at_hand(recipe: Recipe, at: Size, id: Id) -> Problem? {
  if recipe.ingredients.any(it => it.id == id) or recipe.steps[..at].any(it => it.produces(id)) {
    return none
  }

  about = recipe.steps[at].id
  if recipe.steps.any(it => it.produces(id)) {
    Problem {
      kind: :circular,
      about,
      message: "Step {about} takes {id}, which waits on a circle of steps.",
    }
  } else {
    Problem {
      kind: :missing,
      about,
      message: "Step {about} takes {id}, which isn't in the recipe.",
    }
  }
}
