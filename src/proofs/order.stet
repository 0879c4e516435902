// Why sorting the steps finds a workable order whenever there is one.
part of order

proof fn one_more(done: [Step], next: Step, written: [Step]) {
  claim if is_cookable(done, written) and can_start(next, written, done) {
    is_cookable(done + [next], written)
  }

  claim if keeps_order(done, written) and is_next(next, written, done) {
    keeps_order(done + [next], written)
  }
}

// If the steps can be cooked in some order, then the first of those that's waiting can start.
proof fn nothing_is_stuck(order: [Step], written: [Step], done: [Step], waiting: [Step]) {
  require is_cookable(order, written)
  require every step in order { done.has(step) or waiting.has(step) }
  require every step in waiting { order.has(step) and not can_start(step, written, done) }
  claim waiting.is_empty()

  if order.find_where(step => waiting.has(step)) is some(first) {
    prove can_start(order[first], written, done)
  }
}

// Every step takes only things that are in the recipe.
spec fn has_all_it_takes(written: Recipe) -> Bool {
  every step in written.steps {
    every taken in step.takes {
      written.ingredients.any(it => it.id == taken.from)
        or written.steps.any(it => is_made_by(taken.from, it))
    }
  }
}

proof fn in_order_if_cookable(written: Recipe, steps: List<Step>) {
  require written.has_distinct_ids(), is_permutation(steps, written.steps)
  claim if is_in_order(Recipe { ..written, steps }) { is_cookable(steps, written.steps) }
  claim if is_in_order(Recipe { ..written, steps }) { has_all_it_takes(written) }
  claim if is_cookable(steps, written.steps) and has_all_it_takes(written) {
    is_in_order(Recipe { ..written, steps })
  }
}
