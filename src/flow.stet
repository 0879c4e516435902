// Works out how much of an ingredient, or of a step's result, each later step holds.
part proofs/flow

import ./balance { is_balanced, portions_of }
import ./fraction { Portion }
import ./proofs/grains
import ./order { is_in_order }
import ./recipe { Id, ids_are_apart, Recipe, Step, Take }
import ./share { Share }
import ./workable { Workable }

// The sum of some shares, as a top and a bottom.
spec fn total(shares: [Share]) -> (Int, Int) {
  last = shares.last() else return (0, 1)
  (top, bottom) = total(shares[..shares.size - 1])
  (top * last.bottom.value() + last.top.value() * bottom, bottom * last.bottom.value())
}

// Whether the served steps hold exactly the whole between them.
spec fn is_all_served(steps: [Step], held: Map<Id, Share>) -> Bool {
  (top, bottom) = total(served_from(steps, held))
  top == bottom and bottom > 0
}

spec fn served_from(steps: [Step], held: Map<Id, Share>) -> [Share] {
  last = steps.last() else return []
  earlier = served_from(steps[..steps.size - 1], held)
  if last.served and held.get(last.id) is some(share) { earlier + [share] } else { earlier }
}

// Returns the share of `id` that's in each thing that has any. The steps are in a workable order,
// so a source's share is complete before anything takes from it.
pub fn shares_of(main: Workable, id: Id) -> Map<Id, Share> {
  // All of it reaches the table.
  claim if main.recipe.ingredients.any(it => it.id == id)
      or main.recipe.steps.any(it => it.id == id) {
    is_all_served(main.recipe.steps, result)
  }

  steps = main.recipe.steps
  var held = Map<Id, Share>()
  held[id] = Share.of(fraction.one)
  for at, step in steps {
    // Each share so far is what the proof's own count of grains says.
    invariant every source: Id {
      counts(held.get(source), grains_in(steps[..at], id, source), scale(at))
    }

    spec before = held
    gathered = gather(step, held, proof_only(steps[..at]), id)
    if gathered is some(share) { held[step.id] = share }
    prove every source: Id {
      counts(held.get(source), grains_in(steps[..at + 1], id, source), scale(at + 1))
    } by {
      if before.get(source) is some(share) {
        grains.finer(share, grains_in(steps[..at], id, source), scale(at))
      }
    }
  }

  prove if main.recipe.ingredients.any(it => it.id == id) or steps.any(it => it.id == id) {
    is_all_served(steps, held)
  } by {
    all_is_served(main.recipe, id, held)
  }

  held
}

// Returns the share that the step has once it has taken its portions. `done` and `id` are only for
// the proof.
fn gather(step: Step, held: Map<Id, Share>, done: ProofOnly<List<Step>>, id: Id) -> Share? {
  proved require every source: Id {
    counts(held.get(source), grains_in(done, id, source), scale(done.size))
  }

  claim counts(
    result,
    grains.whole() * grains_in(done, id, step.id) + taken_by(step.takes, done, id),
    scale(done.size + 1),
  )
  claim if result is none { not held.has(step.id) }

  spec per = scale(done.size)
  spec var count = grains.whole() * grains_in(done, id, step.id)
  var found: Share? = copy held.get(step.id)

  for at, taken in step.takes {
    invariant count
      == grains.whole() * grains_in(done, id, step.id) + taken_by(step.takes[..at], done, id)
    invariant counts(found, count, grains.whole() * per)

    spec more = grains_in(done, id, taken.from) * grains.of(taken.portion)
    prove taken_by(step.takes[..at + 1], done, id) == taken_by(step.takes[..at], done, id) + more
    source = held.get(taken.from) else continue
    moved = source.times(Share.of(taken.portion))
    proof grains.portion_of(source, taken.portion, moved, grains_in(done, id, taken.from), per)
    if found is some(earlier) {
      sum = earlier.plus(moved)
      proof grains.sum_of(earlier, moved, sum, count, more, grains.whole() * per)
      lowest = sum.reduced()
      proof grains.same_share(sum, lowest, count + more, grains.whole() * per)
      found = lowest
    } else {
      found = moved
    }

    spec count += more
  }

  found
}
