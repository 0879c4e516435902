// The routes for adding and reading the household's recipes.
import error
import json { Json }
import server/http { Created, Reply, Request, Response, SignedIn }
import server/verbs { Verbs }
import ./card { Card }
import ./fraction { Pot }
import ./instructions
import ./problem
import ./state { Cook, database, Entry, State }
import ./trace { Trace }
import ./workable { Workable }

// Room for the largest recipe, even if its JSON escapes every letter that isn't ASCII.
pub const takes_a_card = http.Options { max_body: 1 << 20 }

pub fn add_routes(edit router: http.Router<Text>) {
  router.read("GET /recipes", list)
  router.read("GET /recipes/:id", show)
  router.read("GET /recipes/:id/instructions", print)
  router.read("GET /recipes/:id/trace/:item", follow)
  router.read("GET /recipes/:id/revisions", history)
  router.with(takes_a_card, group => group.write("POST /recipes", create))
}

pub data RecipeView { id: Text, keeper: Text, revision: Int, recipe: Card }
pub RecipeView is Json

pub fn RecipeView.of(state: State, id: Str, pot: Pot, revision: Int? = none) -> RecipeView {
  RecipeView {
    id,
    keeper: error.found(state.recipes.get(id)).keeper.name,
    revision: revision else state.latest(id),
    recipe: Card.of(state.main(id, revision).recipe, pot),
  }
}

fn create(caller: SignedIn<Text>, request: Request, sent: Card) -> Response {
  written = sent.to_recipe(prefix: "")
  main = Workable.of(written) catch e { return problem.refusal(422, e.problems) }
  database.write(request, caller, (state, tx) => {
    id = tx.new_id()
    state.recipes.insert(id, Entry { keeper: Cook.of(tx) })
    state.revise(tx, id, main)
    Created(RecipeView.of(state, id, sent.pot)).respond()
  })
}

data Wanted is http.Query { pot: Pot = fraction.one, revision: Int? }

fn show(_: SignedIn<Text>, request: Request, id: Str, wanted: Wanted) -> RecipeView {
  database.read(request, state => RecipeView.of(state, id, wanted.pot, wanted.revision))
}

fn print(_: SignedIn<Text>, request: Request, id: Str, wanted: Wanted) -> Response {
  page =
    database.read(request, state => instructions.print(state.main(id, wanted.revision), wanted.pot))
  http.text(200, page)
}

fn follow(_: SignedIn<Text>, request: Request, id: Str, item: Str, wanted: Wanted) -> Trace {
  database.read(request, state => {
    error.found(trace.follow(state.main(id, wanted.revision), item, wanted.pot))
  })
}

pub const page_size = 50

// `from` is the `next` of the page before.
data Paging is http.Query { from: Text = "" }

data Listed { id: Text, title: Text, keeper: Text, revision: Int }
data RecipeList is Json { recipes: List<Listed>, next: Text? }

fn list(_: SignedIn<Text>, request: Request, paging: Paging) -> RecipeList {
  database.read(request, state => {
    page = state.recipes.all().page(paging.from, page_size, (id, entry) => {
      title = state.main(id).recipe.title
      Listed { id, title, keeper: entry.keeper.name, revision: state.latest(id) }
    })

    RecipeList { recipes: page.items, next: page.next }
  })
}

data Revised { revision: Int, by: Text, at: Moment }
data History is Json { revisions: List<Revised>, next: Text? }

fn history(_: SignedIn<Text>, request: Request, id: Str, paging: Paging) -> History {
  database.read(request, state => {
    if not state.recipes.has(id) { fail error.not_found() }
    newest_first = state.revisions.all().under(id).reversed()
    page = newest_first.page(paging.from, page_size, ((_, revision), saved) => {
      Revised { revision, by: saved.by.name, at: saved.at }
    })

    History { revisions: page.items, next: page.next }
  })
}
