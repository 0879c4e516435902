// The routes for the household's recipes.
import error
import json { Json }
import server/http { Created, Reply, Request, Response, SignedIn }
import server/verbs { Verbs }
import ./card { Card }
import ./fraction { Pot }
import ./instructions
import ./problem
import ./state { Cook, database, Entry }
import ./trace { Trace }
import ./workable { Workable }

// Room for the largest recipe, even if its JSON escapes every letter that isn't ASCII.
const takes_a_card = http.Options { max_body: 1 << 20 }

pub fn add_routes(edit router: http.Router<Text>) {
  router.read("GET /recipes/:id", show)
  router.read("GET /recipes/:id/instructions", print)
  router.read("GET /recipes/:id/trace/:item", follow)
  router.with(takes_a_card, group => group.write("POST /recipes", create))
}

data RecipeView is Json { id: Text, keeper: Text, recipe: Card }

fn RecipeView.of(id: Str, entry: Entry, pot: Pot) -> RecipeView {
  RecipeView { id, keeper: entry.keeper.name, recipe: Card.of(entry.main.recipe, pot) }
}

fn create(caller: SignedIn<Text>, request: Request, sent: Card) -> Response {
  written = sent.to_recipe()
  main = Workable.of(written) catch e { return problem.refusal(422, e.problems) }
  database.write(request, caller, (state, tx) => {
    (id, entry) = (tx.new_id(), Entry { keeper: Cook.of(tx), main })
    state.recipes.insert(id, entry)
    Created(RecipeView.of(id, entry, sent.pot)).respond()
  })
}

data Wanted is http.Query { pot: Pot = fraction.one }

fn show(_: SignedIn<Text>, request: Request, id: Str, wanted: Wanted) -> RecipeView {
  database.read(request, state => RecipeView.of(id, error.found(state.recipes.get(id)), wanted.pot))
}

fn print(_: SignedIn<Text>, request: Request, id: Str, wanted: Wanted) -> Response {
  page = database.read(request, state => {
    instructions.print(error.found(state.recipes.get(id)).main, wanted.pot)
  })

  http.text(200, page)
}

fn follow(_: SignedIn<Text>, request: Request, id: Str, item: Str, wanted: Wanted) -> Trace {
  database.read(request, state => {
    error.found(trace.follow(error.found(state.recipes.get(id)).main, item, wanted.pot))
  })
}
