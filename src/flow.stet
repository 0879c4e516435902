// Works out how much of an ingredient, a step's result or an extra is in each thing that's made.
part proofs/flow

import ./balance { is_balanced, portions_of }
import ./fraction
import ./links { carried, flows_forward, is_counted, Link, specks }
import ./proofs/grains
import ./recipe { extras_of, Id, is_made_by, Recipe, Step }
import ./share { Share }
import ./workable { Workable }

// The sum of some shares, as a top and a bottom.
spec fn total(shares: [Share]) -> (Int, Int) {
  last = shares.last() else return (0, 1)
  (top, bottom) = total(shares[..shares.size - 1])
  (top * last.bottom.value() + last.top.value() * bottom, bottom * last.bottom.value())
}

// Whether these things hold exactly the whole between them.
spec fn is_all_in(ids: [Id], held: Map<Id, Share>) -> Bool {
  (top, bottom) = total(shares_in(ids, held))
  top == bottom and bottom > 0
}

spec fn shares_in(ids: [Id], held: Map<Id, Share>) -> [Share] {
  last = ids.last() else return []
  earlier = shares_in(ids[..ids.size - 1], held)
  if held.get(last) is some(share) { earlier + [share] } else { earlier }
}

// The ids of all that's served or discarded.
spec fn endings(steps: [Step]) -> [Id] {
  steps.filter(it => it.served).map(it => it.id)
    + extras_of(steps).filter(it => it.fate is not :used).map(it => it.id)
}

spec fn is_in(recipe: Recipe, id: Id) -> Bool {
  recipe.ingredients.any(it => it.id == id) or recipe.steps.any(it => is_made_by(id, it))
}

// Returns the share of `id` that's in each thing that has any. The steps are in a workable order,
// so a source's share is complete before anything takes from it.
pub fn shares_of(main: Workable, id: Id) -> Map<Id, Share> {
  // All of it is served or discarded.
  claim if is_in(main.recipe, id) { is_all_in(endings(main.recipe.steps), result) }

  all = links.of(main)
  var held = Map<Id, Share>()
  held[id] = Share.of(fraction.one)
  for at, link in all {
    // Each share so far is what the proof's own count says.
    invariant every source: Id {
      counts(held.get(source), parts_in(all[..at], id, source), scale(at))
    }

    spec before = held
    if carry(link, held, proof_only(all[..at]), id) is some(share) { held[link.to] = share }
    prove every source: Id {
      counts(held.get(source), parts_in(all[..at + 1], id, source), scale(at + 1))
    } by {
      if before.get(source) is some(share) {
        grains.finer(share, parts_in(all[..at], id, source), scale(at), links.whole())
      }
    }
  }

  prove if is_in(main.recipe, id) { is_all_in(endings(main.recipe.steps), held) } by {
    all_ends(main.recipe, all, id, held)
  }

  held
}

// Returns the new share in `link.to`, or none if the link brings it nothing. `done` and `id` are
// only for the proof.
fn carry(link: Link, held: Map<Id, Share>, done: ProofOnly<List<Link>>, id: Id) -> Share? {
  proved require is_counted(link)
  proved require every source: Id {
    counts(held.get(source), parts_in(done, id, source), scale(done.size))
  }

  claim if result is some(share) {
    grains.measures(
      share,
      links.whole() * parts_in(done, id, link.to) + parts_in(done, id, link.from) * specks(link),
      scale(done.size + 1),
    )
  } else {
    parts_in(done, id, link.from) == 0
  }

  spec per = scale(done.size)
  spec had = links.whole() * parts_in(done, id, link.to)
  spec more = parts_in(done, id, link.from) * specks(link)
  source = try held.get(link.from)
  moved = source.times(link.portion)
  proof grains.product_of(
    source,
    link.portion,
    moved,
    parts_in(done, id, link.from),
    per,
    specks(link),
    links.whole(),
  )
  earlier = held.get(link.to) else return moved
  proof grains.finer(earlier, parts_in(done, id, link.to), per, links.whole())
  sum = earlier.plus(moved)
  proof grains.sum_of(earlier, moved, sum, had, more, links.whole() * per)
  sum.reduced()
}
