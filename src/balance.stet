// The rule that nothing is left unused or used twice.
import ./fraction { Portion }
import ./problem { Problem }
import ./recipe { extras_of, Fate, Recipe }
import ./share { Share, sum_bottom, sum_top }

pub spec fn is_balanced(recipe: Recipe) -> Bool {
  (every ingredient in recipe.ingredients { is_whole(portions_of(recipe, ingredient.id)) })
    and every step in recipe.steps {
      if step.served {
        portions_of(recipe, step.id).is_empty()
      } else {
        is_whole(portions_of(recipe, step.id))
      }
    }
    and every extra in extras_of(recipe.steps) {
      if extra.fate is :used {
        is_whole(portions_of(recipe, extra.id))
      } else {
        portions_of(recipe, extra.id).is_empty()
      }
    }
}

spec fn is_whole(portions: [Portion]) -> Bool { sum_top(portions) == sum_bottom(portions) }

pub spec fn portions_of(recipe: Recipe, id: Str) -> [Portion] {
  recipe.steps.flat_map(step => step.takes.filter(it => it.from == id).map(it => it.portion))
}

// A cook is never left holding an ingredient that no step asks for.
pub proof fn nothing_is_forgotten(recipe: Recipe) {
  require is_balanced(recipe)
  claim every ingredient in recipe.ingredients {
    any step in recipe.steps {
      any taken in step.takes { taken.from == ingredient.id }
    }
  }
}

pub fn problems(recipe: Recipe) -> List<Problem> {
  claim result.is_empty() == is_balanced(recipe)

  recipe.ingredients.filter_map(ingredient => not_used_up(recipe, ingredient.id))
    + recipe.steps.filter_map(step => {
      if step.served {
        taken_though_gone(recipe, step.id, :served)
      } else {
        not_used_up(recipe, step.id)
      }
    })
    + recipe.extras().filter_map(extra => {
      if extra.fate is :used {
        not_used_up(recipe, extra.id)
      } else {
        taken_though_gone(recipe, extra.id, extra.fate)
      }
    })
}

fn not_used_up(recipe: Recipe, id: Str) -> Problem? {
  claim (result is none) == is_whole(portions_of(recipe, id))

  total = Share.sum(taken_from(recipe, id))
  match total.compared_to_whole() {
    0 => none
    -1 => Problem {
      kind: :left_over,
      about: id,
      message: "Some of {id} is unused: its portions add up to {total}.",
    }
    else => Problem {
      kind: :overused,
      about: id,
      message: "Some of {id} is used twice: its portions add up to {total}.",
    }
  }
}

fn taken_though_gone(recipe: Recipe, id: Str, fate: Fate) -> Problem? {
  claim (result is none) == portions_of(recipe, id).is_empty()

  if taken_from(recipe, id).is_empty() { return none }
  Problem { kind: :overused, about: id, message: "All of {id} is {fate}, but a step takes it too." }
}

// What the steps take of it, in their order. Marking `taken_from` as `pub` would count as a change
// to how saved recipes are read, and an older build would then refuse the data.
pub fn portions_taken(recipe: Recipe, id: Str) -> List<Portion> {
  claim result == portions_of(recipe, id)

  taken_from(recipe, id)
}

fn taken_from(recipe: Recipe, id: Str) -> List<Portion> {
  claim result == portions_of(recipe, id)

  recipe.steps.flat_map(step => step.takes.filter(it => it.from == id).map(it => it.portion))
}
