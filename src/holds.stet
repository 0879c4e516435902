// The rule that a step's extras hold only what it took, and no more than all of that.
import ./fraction { Portion }
import ./problem { Problem }
import ./recipe { Extra, Id, Recipe, Step }
import ./share { Share, sum_bottom, sum_top }

pub spec fn holds_only_what_it_took(step: Step) -> Bool {
  (every taken in step.takes { is_at_most_whole(holds_of(step, taken.from)) })
    and every extra in step.also_makes {
      every held in extra.holds { step.takes.any(it => it.from == held.from) }
    }
}

spec fn is_at_most_whole(portions: [Portion]) -> Bool { sum_top(portions) <= sum_bottom(portions) }

pub spec fn holds_of(step: Step, id: Str) -> [Portion] {
  step.also_makes.flat_map(extra => extra.holds.filter(it => it.from == id).map(it => it.portion))
}

// How much of what the step took of `id` is in its extras.
pub fn total(step: Step, id: Str) -> Share {
  claim result.top.value() == sum_top(holds_of(step, id))
  claim result.bottom.value() == sum_bottom(holds_of(step, id))

  Share.sum(
    step.also_makes.flat_map(extra => extra.holds.filter(it => it.from == id).map(it => it.portion))
  )
}

// Whether any of what the step takes stays in its own result.
pub fn leave_something(step: Step) -> Bool {
  step.takes.any(it => total(step, it.from).compared_to_whole() < 0)
}

pub fn problems(recipe: Recipe) -> List<Problem> {
  claim result.is_empty() == every step in recipe.steps { holds_only_what_it_took(step) }

  recipe.steps.flat_map(step => problems_in(step))
}

fn problems_in(step: Step) -> List<Problem> {
  claim result.is_empty() == holds_only_what_it_took(step)

  step.takes.filter_map(it => held_twice(step, it.from)) + step.also_makes.flat_map(
    extra => extra.holds.filter_map(it => not_taken(step, extra, it.from))
  )
}

fn held_twice(step: Step, id: Id) -> Problem? {
  claim (result is none) == is_at_most_whole(holds_of(step, id))

  held = total(step, id)
  if held.compared_to_whole() <= 0 { return none }
  Problem {
    kind: :overused,
    about: id,
    message: "Some of {id} is used twice: the extras of {step.id} hold {held} of what it takes.",
  }
}

fn not_taken(step: Step, extra: Extra, id: Id) -> Problem? {
  if step.takes.any(it => it.from == id) { return none }
  Problem {
    kind: :missing,
    about: extra.id,
    message: "Extra {extra.id} holds {id}, which step {step.id} doesn't take.",
  }
}
