// The rule that no step uses something that hasn't been made yet.
import ./problem { Problem }
import ./recipe { Id, Recipe, Step }

pub spec fn is_in_order(recipe: Recipe) -> Bool {
  every at in 0..recipe.steps.size {
    every taken in recipe.steps[at].takes {
      (any ingredient in recipe.ingredients { ingredient.id == taken.from })
        or any earlier in 0..at { recipe.steps[earlier].id == taken.from }
    }
  }
}

// Puts off each step until what it takes has been made, and otherwise keeps the cook's order. Steps
// that can never start come last, where `problems` finds them.
pub fn sorted(steps: [Step]) -> List<Step> {
  claim is_permutation(result, steps)

  var done = List<Step>(), waiting = copy steps, unmade = Set.of(steps.map(step => step.id))
  while waiting.find_where(step => not step.takes.any(it => unmade.has(it.from))) is some(ready) {
    invariant is_permutation(done + waiting, steps)

    _ = unmade.swap_remove(waiting[ready].id)
    done.push(waiting.remove(ready))
  }

  done + waiting
}

pub fn problems(recipe: Recipe) -> List<Problem> {
  claim result.is_empty() == is_in_order(recipe)

  var found = List<Problem>()
  for at, step in recipe.steps {
    found += step.takes.filter_map(it => not_at_hand(recipe, at, it.from))
  }

  found
}

fn not_at_hand(recipe: Recipe, at: Size, id: Id) -> Problem? {
  if recipe.ingredients.any(it => it.id == id) or recipe.steps[..at].any(it => it.id == id) {
    return none
  }

  about = recipe.steps[at].id
  if recipe.steps.any(it => it.id == id) {
    Problem {
      kind: :circular,
      about,
      message: "Step {about} takes {id}, which waits on a circle of steps.",
    }
  } else {
    Problem {
      kind: :missing,
      about,
      message: "Step {about} takes {id}, which isn't in the recipe.",
    }
  }
}
