// What follows from a recipe's ids being distinct. These proofs count how often an id is given.
part of recipe

spec fn times_made(step: Step, id: Id) -> Int {
  claim result >= 0 and (result > 0) == is_made_by(id, step)

  (if step.id == id { 1 } else { 0 }) + step.also_makes.count(it => it.id == id)
}

spec fn times_given(of: Recipe, id: Id) -> Int {
  of.ingredients.count(it => it.id == id) + of.steps.sum(it => times_made(it, id))
}

proof fn counted_by_step(steps: [Step], id: Id) {
  claim steps.sum(it => times_made(it, id))
    == steps.count(it => it.id == id) + extras_of(steps).count(it => it.id == id)

  if steps.size > 0 { counted_by_step(steps[..steps.size - 1], id) }
}

proof fn distinct_by_count(ids: [Id]) {
  claim are_distinct(ids) == every id: Id { ids.count_of(id) <= 1 }

  if ids.size > 0 { distinct_by_count(ids[..ids.size - 1]) }
}

proof fn each_given_once(of: Recipe) {
  claim of.has_distinct_ids() == every id: Id { times_given(of, id) <= 1 }

  ids = of.ingredients.map(it => it.id)
    + of.steps.map(it => it.id)
    + extras_of(of.steps).map(it => it.id)
  distinct_by_count(ids)
  prove every id: Id { ids.count_of(id) == times_given(of, id) } by {
    counted_by_step(of.steps, id)
  }
}

pub proof fn ids_in_any_order(a: Recipe, b: Recipe) {
  require a.ingredients == b.ingredients, is_permutation(a.steps, b.steps)
  claim a.has_distinct_ids() == b.has_distinct_ids()

  each_given_once(a)
  each_given_once(b)
}

// An id that's in the recipe belongs to just one ingredient, step or extra.
pub proof fn names_one_thing(of: Recipe, id: Id) {
  require of.has_distinct_ids()
  require of.ingredients.any(it => it.id == id) or of.steps.any(it => is_made_by(id, it))
  claim of.ingredients.count(it => it.id == id)
      + of.steps.count(it => it.id == id)
      + extras_of(of.steps).count(it => it.id == id)
    == 1

  each_given_once(of)
  counted_by_step(of.steps, id)
}

// What a step makes isn't an ingredient, and no earlier step has made it.
pub proof fn is_new(of: Recipe, at: Int, id: Id) {
  require of.has_distinct_ids(), 0 <= at < of.steps.size
  claim if is_made_by(id, of.steps[at]) {
    not of.ingredients.any(it => it.id == id) and not of.steps[..at].any(it => is_made_by(id, it))
  }

  each_given_once(of)
}
