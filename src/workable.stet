// A recipe that can be cooked as it's written. Only these are ever a main recipe.
import ./balance { is_balanced }
import ./holds { holds_only_what_it_took }
import ./order { is_in_order }
import ./problem { Problem }
import ./recipe { Recipe, Step }

pub type Workable { pub readonly recipe: Recipe }
  claim is_balanced(@recipe)
  claim every step in @recipe.steps { holds_only_what_it_took(step) }
  claim is_in_order(@recipe)
  claim @recipe.has_distinct_ids()

// It's saved as its Recipe, and checked again when it's read back. So a new kind of problem, or a
// lower limit, needs a migration.
pub Workable is StandIn {
  fn stand_in(self) -> Recipe { @recipe }
  fn from_stand_in(take saved: Recipe) -> Workable? {
    Workable.of(saved) catch _ { none }
  }
}

pub data Unworkable { problems: List<Problem> }

// Puts the steps in a workable order, or fails with all that's wrong.
pub fn Workable.of(written: Recipe) -> Workable {
  claim if succeeds {
    result.recipe.title == written.title
      and result.recipe.ingredients == written.ingredients
      and is_permutation(result.recipe.steps, written.steps)
      and order.keeps_order(result.recipe.steps, written.steps)
  }

  arranged = Recipe { ..written, steps: order.sorted(written.steps) }
  problems = shape_problems(arranged)
    + order.problems(arranged)
    + balance.problems(arranged)
    + holds.problems(arranged)
  if not problems.is_empty() { fail Unworkable { problems } }
  proof recipe.ids_in_any_order(written, arranged)
  proof order.an_order_is_found(written, arranged.steps)
  Workable { recipe: arranged }
}

// A Card is refused for its size or a repeated id, but two good ones can merge into either.
fn shape_problems(written: Recipe) -> List<Problem> {
  var found = List<Problem>()
  if written.is_too_large() {
    found.push(Problem { kind: :too_large, message: recipe.size_limit })
  }

  if written.steps.is_empty() {
    found.push(Problem { kind: :no_steps, message: "There are no steps." })
  }

  for id in written.repeated_ids() {
    found.push(Problem { kind: :repeated_id, about: id, message: "Two things have the id {id}." })
  }

  found + written.steps.flat_map(step => empty_results(step))
}

fn empty_results(step: Step) -> List<Problem> {
  var found = List<Problem>()
  if not holds.leave_something(step) {
    why = if step.takes.is_empty() { "takes nothing" } else { "has nothing left after its extras" }
    found.push(Problem { kind: :takes_nothing, about: step.id, message: "Step {step.id} {why}." })
  }

  for extra in step.also_makes.filter(it => it.holds.is_empty()) {
    message = "Extra {extra.id} holds nothing."
    found.push(Problem { kind: :takes_nothing, about: extra.id, message })
  }

  found
}
