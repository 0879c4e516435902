// Why all of an ingredient reaches the table. At any point, what the remaining steps will take and
// what's served add up to the whole, since each step passes on just what it took.
part of flow

// Each step splits things further, so the grains are made finer for each.
spec fn scale(steps: Int) -> Int {
  claim result > 0

  if steps <= 0 { 1 } else { grains.whole() * scale(steps - 1) }
}

// How much of `id` is in `source` once these steps are done, in parts of `scale(done.size)`.
spec fn grains_in(done: [Step], id: Id, source: Id) -> Int {
  decreases (done.size, 0)

  last = done.last() else return if source == id { 1 } else { 0 }
  earlier = done[..done.size - 1]
  grains.whole() * grains_in(earlier, id, source)
    + if source == last.id { taken_by(last.takes, earlier, id) } else { 0 }
}

// How much of `id` is in these portions, in parts of `scale(done.size + 1)`.
spec fn taken_by(takes: [Take], done: [Step], id: Id) -> Int {
  decreases (done.size, takes.size + 1)

  last = takes.last() else return 0
  taken_by(takes[..takes.size - 1], done, id)
    + grains_in(done, id, last.from) * grains.of(last.portion)
}

// Whether what's held is `count` parts in `per`.
spec fn counts(held: Share?, count: Int, per: Int) -> Bool {
  if held is some(share) { grains.measures(share, count, per) } else { count == 0 }
}

spec fn takes_of(steps: [Step]) -> [Take] { steps.flat_map(step => step.takes) }

// The grains of `source` that these portions ask for.
spec fn asked(takes: [Take], source: Id) -> Int {
  takes.sum(it => if it.from == source { grains.of(it.portion) } else { 0 })
}

spec fn served_grains(steps: [Step], held: fn(Id) -> Int) -> Int {
  steps.sum(step => if step.served { held(step.id) } else { 0 })
}

spec fn times_served(steps: [Step], source: Id) -> Int {
  steps.sum(step => if step.served and step.id == source { 1 } else { 0 })
}

proof fn taken_by_both(a: [Take], b: [Take], done: [Step], id: Id) {
  claim taken_by(a + b, done, id) == taken_by(a, done, id) + taken_by(b, done, id)

  if b.size > 0 { taken_by_both(a, b[..b.size - 1], done, id) }
}

proof fn taken_at_first(takes: [Take], id: Id) {
  claim taken_by(takes, [], id) == asked(takes, id)

  if takes.size > 0 { taken_at_first(takes[..takes.size - 1], id) }
}

// After one more step, portions of its result are worth their part of what it took.
proof fn taken_after(takes: [Take], done: [Step], step: Step, id: Id) {
  claim taken_by(takes, done + [step], id)
    == grains.whole() * taken_by(takes, done, id)
      + taken_by(step.takes, done, id) * asked(takes, step.id)

  if takes.last() is some(last) {
    earlier = takes[..takes.size - 1]
    taken_after(earlier, done, step, id)
  }
}

proof fn served_after(steps: [Step], done: [Step], step: Step, id: Id) {
  claim served_grains(steps, it => grains_in(done + [step], id, it))
    == grains.whole() * served_grains(steps, it => grains_in(done, id, it))
      + taken_by(step.takes, done, id) * times_served(steps, step.id)

  if steps.last() is some(last) {
    earlier = steps[..steps.size - 1]
    served_after(earlier, done, step, id)
  }
}

proof fn asked_in_portions(steps: [Step], source: Id) {
  claim asked(takes_of(steps), source)
    == steps
      .flat_map(step => step.takes.filter(it => it.from == source).map(it => it.portion))
      .sum(it => grains.of(it))

  if steps.size > 0 { asked_in_portions(steps[..steps.size - 1], source) }
}

proof fn served_once(steps: [Step], source: Id) {
  require steps.all_distinct(it => it.id)
  claim times_served(steps, source)
    == if steps.any(it => it.served and it.id == source) { 1 } else { 0 }

  if steps.size > 0 { served_once(steps[..steps.size - 1], source) }
}

// Each thing is either served or taken, and all of it.
proof fn all_goes_on(of: Recipe, source: Id) {
  require is_balanced(of), of.has_distinct_ids()
  require of.ingredients.any(it => it.id == source) or of.steps.any(it => it.id == source)
  claim asked(takes_of(of.steps), source) + grains.whole() * times_served(of.steps, source)
    == grains.whole()

  served_once(of.steps, source)
  asked_in_portions(of.steps, source)
  portions = portions_of(of, source)
  grains.add_up(portions)
  if not of.steps.any(it => it.served and it.id == source) {
    prove share.sum_top(portions) == share.sum_bottom(portions)
  }
}

// Nothing takes from a step until it's done.
proof fn only_taken_later(of: Recipe, at: Int) {
  require is_in_order(of), of.has_distinct_ids(), 0 <= at < of.steps.size
  claim asked(takes_of(of.steps[at + 1..]), of.steps[at].id)
    == asked(takes_of(of.steps), of.steps[at].id)

  prove every taken in takes_of(of.steps[..at + 1]) { taken.from != of.steps[at].id }
  prove takes_of(of.steps) == takes_of(of.steps[..at + 1]) + takes_of(of.steps[at + 1..])
}

// After `at` steps, what's still to be taken and what's served make up the whole.
proof fn nothing_is_lost(of: Recipe, id: Id, at: Int) {
  require is_balanced(of), is_in_order(of), of.has_distinct_ids(), 0 <= at <= of.steps.size
  require of.ingredients.any(it => it.id == id) or of.steps.any(it => it.id == id)
  claim taken_by(takes_of(of.steps[at..]), of.steps[..at], id)
      + grains.whole() * served_grains(of.steps, it => grains_in(of.steps[..at], id, it))
    == grains.whole() * scale(at)

  if at == 0 {
    all_goes_on(of, id)
    taken_at_first(takes_of(of.steps), id)
    prove served_grains(of.steps, it => grains_in(of.steps[..at], id, it))
      == times_served(of.steps, id)
  } else {
    (done, step, rest) = (of.steps[..at - 1], of.steps[at - 1], takes_of(of.steps[at..]))
    nothing_is_lost(of, id, at - 1)
    prove takes_of(of.steps[at - 1..]) == step.takes + rest
    taken_by_both(step.takes, rest, done, id)
    taken_after(rest, done, step, id)
    served_after(of.steps, done, step, id)

    // All that this step took is served, or is taken by the steps after it.
    all_goes_on(of, step.id)
    only_taken_later(of, at - 1)
    passes_on(
      grains.whole(),
      taken_by(step.takes, done, id),
      taken_by(rest, done, id),
      served_grains(of.steps, it => grains_in(done, id, it)),
      asked(rest, step.id),
      times_served(of.steps, step.id),
      scale(at - 1),
    )
  }
}

proof fn passes_on(
  whole: Int,
  taken: Int,
  rest: Int,
  served: Int,
  later: Int,
  times: Int,
  per: Int,
) {
  require taken + rest + whole * served == whole * per, later + whole * times == whole
  claim whole * rest + taken * later + whole * (whole * served + taken * times)
    == whole * (whole * per)
}

// Adding up the served shares gives the same as counting their grains.
proof fn served_adds_up(steps: [Step], held: Map<Id, Share>, count: fn(Id) -> Int, per: Int) {
  require every step in steps { counts(held.get(step.id), count(step.id), per) }
  claim total(served_from(steps, held)).1 > 0
  claim total(served_from(steps, held)).0 * per
    == served_grains(steps, count) * total(served_from(steps, held)).1

  if steps.last() is some(last) {
    earlier = steps[..steps.size - 1]
    served_adds_up(earlier, held, count, per)
    prove served_grains(steps, count)
      == served_grains(earlier, count) + if last.served { count(last.id) } else { 0 }
    if last.served and held.get(last.id) is some(part) {
      shares = served_from(earlier, held)
      prove (shares + [part])[..shares.size] == shares
      grains.sums(
        total(shares).0,
        total(shares).1,
        served_grains(earlier, count),
        part.top.value(),
        part.bottom.value(),
        count(last.id),
        per,
      )
    }
  }
}

// After the last step, nothing is left to be taken.
proof fn all_is_served(of: Recipe, id: Id, held: Map<Id, Share>) {
  require is_balanced(of), is_in_order(of), of.has_distinct_ids()
  require of.ingredients.any(it => it.id == id) or of.steps.any(it => it.id == id)
  require every source: Id {
    counts(held.get(source), grains_in(of.steps, id, source), scale(of.steps.size))
  }

  claim is_all_served(of.steps, held)

  (steps, per) = (of.steps, scale(of.steps.size))
  served = served_grains(steps, it => grains_in(steps, id, it))
  nothing_is_lost(of, id, steps.size)
  prove steps[..steps.size] == steps and takes_of(steps[steps.size..]).is_empty()
  grains.cancel(served, per, grains.whole())
  served_adds_up(steps, held, it => grains_in(steps, id, it), per)
}
