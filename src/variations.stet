// The routes for reviewing the edits that couldn't be merged.
import error
import json { Json }
import server/http { Request, SignedIn }
import server/verbs { Verbs }
import ./card { Card }
import ./fraction { Pot }
import ./problem { Problem }
import ./recipes
import ./state { database, Draft, Variation }

pub fn add_routes(edit router: http.Router<Text>) {
  router.read("GET /recipes/:id/variations", list)
  router.read("GET /recipes/:id/variations/:variation", show)
}

pub data Edit { base: Int, recipe: Card }

pub data VariationView {
  id: Text,
  name: Text,
  by: Text,
  at: Moment,
  problems: List<Problem>,
  sent: Edit,
  combined: Edit,
}

pub VariationView is Json

pub fn VariationView.of(id: Str, saved: Variation, pot: Pot) -> VariationView {
  Variation { name, by, at, problems, sent, combined } = saved
  VariationView {
    id,
    name,
    by: by.name,
    at,
    problems,
    sent: as_edit(sent, pot),
    combined: as_edit(combined, pot),
  }
}

fn as_edit(draft: Draft, pot: Pot) -> Edit {
  Edit { base: draft.base, recipe: Card.of(draft.recipe, pot) }
}

data Wanted is http.Query { pot: Pot = fraction.one }

fn show(
  _: SignedIn<Text>,
  request: Request,
  id: Str,
  variation: Str,
  wanted: Wanted,
) -> VariationView {
  database.read(request, state => {
    VariationView.of(variation, error.found(state.variations.get((id, variation))), wanted.pot)
  })
}

data Search is http.Query { from: Text = "" }
data Listed { id: Text, name: Text, by: Text, at: Moment }
data VariationList is Json { variations: List<Listed>, next: Text? }

fn list(_: SignedIn<Text>, request: Request, id: Str, search: Search) -> VariationList {
  database.read(request, state => {
    if not state.recipes.has(id) { fail error.not_found() }
    oldest_first = state.variations.all().under(id)
    page = oldest_first.page(search.from, recipes.page_size, ((_, variation), saved) => {
      Listed { id: variation, name: saved.name, by: saved.by.name, at: saved.at }
    })

    VariationList { variations: page.items, next: page.next }
  })
}
