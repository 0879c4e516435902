// Follows each portion of an ingredient, or of what a step makes, all the way to the table.
import json { Json }
import ./card { Card }
import ./flow
import ./fraction { Portion, Pot }
import ./recipe { Id, Take }
import ./share { Share }
import ./workable { Workable }

// Step `to` takes this `portion` of `from`, and so gets this `share` of the thing that's traced.
// Only an ingredient's trace has amounts.
pub data Move { from: Id, to: Id, portion: Portion, share: Text, amount: Text? }
pub data Serving { step: Id, dish: Text, share: Text, amount: Text? }
pub data Trace { id: Id, name: Text, unit: Text?, moves: List<Move>, served: List<Serving> }
pub Trace is Json

// Returns none if the recipe has nothing with that id.
pub fn follow(main: Workable, id: Str, pot: Pot) -> Trace? {
  scaled = Card.of(main.recipe, pot)
  ingredient = scaled.ingredients.first_where(it => it.id == id)
  (key, name) = if ingredient is some(it) {
    (it.id, it.name)
  } else {
    step = try scaled.steps.first_where(it => it.id == id)
    (step.id, step.makes)
  }

  whole = ingredient.map(it => Share.of(it.amount))
  var found = Trace { id, name, unit: ingredient?.unit, moves: [], served: [] }
  held = flow.shares_of(main, key)
  for step in scaled.steps {
    for Take { from, portion } in step.takes {
      moved = (held.get(from) else continue).times(Share.of(portion))
      amount = whole.map(it => "{it.times(moved)}")
      found.moves.push(Move { from, to: step.id, portion, share: "{moved}", amount })
    }

    if step.served and held.get(step.id) is some(share) {
      amount = whole.map(it => "{it.times(share)}")
      found.served.push(Serving { step: step.id, dish: step.makes, share: "{share}", amount })
    }
  }

  found
}
