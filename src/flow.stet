// Works out how much of an ingredient, a step's result or an extra is in each thing that's made.
import ./links { Link }
import ./recipe { extras_of, Id, is_made_by, Recipe, Step }
import ./share { Share }
import ./workable { Workable }
import ./fraction

// The sum of some shares, as a top and a bottom.
spec fn total(shares: [Share]) -> (Int, Int) {
  last = shares.last() else return (0, 1)
  (top, bottom) = total(shares[..shares.size - 1])
  (top * last.bottom.value() + last.top.value() * bottom, bottom * last.bottom.value())
}

// Whether these things hold exactly the whole between them.
spec fn is_all_in(ids: [Id], held: Map<Id, Share>) -> Bool {
  (top, bottom) = total(shares_in(ids, held))
  top == bottom and bottom > 0
}

spec fn shares_in(ids: [Id], held: Map<Id, Share>) -> [Share] {
  last = ids.last() else return []
  earlier = shares_in(ids[..ids.size - 1], held)
  if held.get(last) is some(share) { earlier + [share] } else { earlier }
}

// The ids of all that's served or discarded.
spec fn endings(steps: [Step]) -> [Id] {
  steps.filter(it => it.served).map(it => it.id)
    + extras_of(steps).filter(it => it.fate is not :used).map(it => it.id)
}

spec fn is_in(recipe: Recipe, id: Id) -> Bool {
  recipe.ingredients.any(it => it.id == id) or recipe.steps.any(it => is_made_by(id, it))
}

// Returns the share of `id` that's in each thing that has any. The steps are in a workable order,
// so a source's share is complete before anything takes from it.
pub fn shares_of(main: Workable, id: Id) -> Map<Id, Share> {
  // All of it is served or discarded.
  claim if is_in(main.recipe, id) { is_all_in(endings(main.recipe.steps), result) }

  var held = Map<Id, Share>()
  held[id] = Share.of(fraction.one)
  for link in links.of(main.recipe.steps) {
    moved = (held.get(link.from) else continue).times(link.portion)
    held[link.to] = if held.get(link.to) is some(earlier) {
      earlier.plus(moved).reduced()
    } else {
      moved
    }
  }

  held
}
