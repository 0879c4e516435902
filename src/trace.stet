// Follows each portion of an ingredient, or of what a step makes, until it's served or discarded.
import json { Json }
import ./card { Card }
import ./flow
import ./fraction { Pot }
import ./links { Link }
import ./recipe { Id }
import ./share { Share }
import ./workable { Workable }

// This `portion` of `from` reaches `to`, which so gets this `share` of the thing that's traced.
// Only an ingredient's trace has amounts.
pub data Move { from: Id, to: Id, portion: Text, share: Text, amount: Text? }

// Something that leaves the kitchen. For an extra, `step` is the extra's own id.
pub data Ending { step: Id, dish: Text, share: Text, amount: Text? }

pub data Trace {
  id: Id,
  name: Text,
  unit: Text?,
  moves: List<Move>,
  served: List<Ending>,
  discarded: List<Ending>,
}

pub Trace is Json

// Returns none if the recipe has nothing with that id.
pub fn follow(main: Workable, id: Str, pot: Pot) -> Trace? {
  name = try main.recipe.name_of(id)
  scaled = Card.of(main.recipe, pot)
  ingredient = scaled.ingredients.first_where(it => it.id == id)
  whole = ingredient.map(it => Share.of(it.amount))
  var found = Trace { id, name, unit: ingredient?.unit, moves: [], served: [], discarded: [] }
  held = flow.shares_of(main, found.id)
  for Link { from, to, portion } in links.of(main) {
    moved = (held.get(from) else continue).times(portion)
    amount = whole.map(it => "{it.times(moved)}")
    found.moves.push(Move { from, to, portion: "{portion}", share: "{moved}", amount })
  }

  for step in scaled.steps {
    if step.served and held.get(step.id) is some(share) {
      found.served.push(ending(step.id, step.makes, share, whole))
    }

    for extra in step.also_makes {
      share = held.get(extra.id) else continue
      match extra.fate {
        :used => {}
        :served => found.served.push(ending(extra.id, extra.makes, share, whole))
        :discarded => found.discarded.push(ending(extra.id, extra.makes, share, whole))
      }
    }
  }

  found
}

fn ending(id: Id, dish: Str, share: Share, whole: Share?) -> Ending {
  Ending { step: id, dish, share: "{share}", amount: whole.map(it => "{it.times(share)}") }
}
