// The routes for reviewing the edits that couldn't be merged.
import error
import json { Json }
import server/http { Request, Response, SignedIn }
import server/saved_state { Tx }
import server/verbs { Verbs }
import ./card { Card }
import ./fraction { Pot }
import ./merge { Unmerged }
import ./problem { Problem }
import ./recipes { RecipeView }
import ./state { database, Decision, Draft, State, Variation }

pub fn add_routes(edit router: http.Router<Text>) {
  router.read("GET /recipes/:id/variations", list)
  router.read("GET /recipes/:id/variations/:variation", show)
  router.write("POST /recipes/:id/variations/:variation/reject", reject)
  router.with(recipes.takes_a_card, group => {
    group.write("POST /recipes/:id/variations/:variation/accept", accept)
  })
}

pub type Status = open | accepted | rejected

table status_of(decision: Decision?) -> Status {
  none               => :open
  some(:accepted(_)) => :accepted
  some(:rejected)    => :rejected
}

pub data Edit { base: Int, recipe: Card }

pub data VariationView {
  id: Text,
  name: Text,
  by: Text,
  at: Moment,
  status: Status,
  accepted_in: Int?,
  problems: List<Problem>,
  sent: Edit,
  combined: Edit,
}

pub VariationView is Json

pub fn VariationView.of(id: Str, saved: Variation, decision: Decision?, pot: Pot) -> VariationView {
  Variation { name, by, at, problems, sent, combined } = saved
  VariationView {
    id,
    name,
    by: by.name,
    at,
    status: status_of(decision),
    accepted_in: if decision is some(:accepted(revision)) { revision } else { none },
    problems,
    sent: as_edit(sent, pot),
    combined: as_edit(combined, pot),
  }
}

fn as_edit(draft: Draft, pot: Pot) -> Edit {
  Edit { base: draft.base, recipe: Card.of(draft.recipe, pot) }
}

data Wanted is http.Query { pot: Pot = fraction.one }

fn show(
  _: SignedIn<Text>,
  request: Request,
  id: Str,
  variation: Str,
  wanted: Wanted,
) -> VariationView {
  database.read(request, state => {
    saved = error.found(state.variations.get((id, variation)))
    VariationView.of(variation, saved, state.decisions.get((id, variation)), wanted.pot)
  })
}

data Search is http.Query { from: Text = "", status: Status? }
data Listed { id: Text, name: Text, by: Text, at: Moment, status: Status }
data VariationList is Json { variations: List<Listed>, next: Text? }

fn list(_: SignedIn<Text>, request: Request, id: Str, search: Search) -> VariationList {
  database.read(request, state => {
    if not state.recipes.has(id) { fail error.not_found() }
    oldest_first = state.variations.all().under(id)
    page = oldest_first.page<Listed>(search.from, recipes.page_size, ((_, variation), saved) => {
      status = status_of(state.decisions.get((id, variation)))
      if search.status is some(wanted) and status != wanted { return none }
      Listed { id: variation, name: saved.name, by: saved.by.name, at: saved.at, status }
    })

    VariationList { variations: page.items, next: page.next }
  })
}

// Without `mended`, the keeper accepts the combination as it was saved.
data Acceptance is Json { mended: Edit? }

// The main recipe may have moved on since the keeper looked, so this is merged as any edit is.
fn accept(
  caller: SignedIn<Text>,
  request: Request,
  id: Str,
  variation: Str,
  sent: Acceptance,
) -> Response {
  mended: Draft? = if sent.mended is some(it) {
    Draft { base: it.base, recipe: it.recipe.to_recipe(prefix: "mended.recipe.") }
  } else {
    none
  }

  pot = sent.mended?.recipe.pot else fraction.one
  database.write(request, caller, (state, tx) => {
    saved = to_decide(state, tx, id, variation)
    versions = state.versions(id, mended else saved.combined, "mended.base")
    next = merge.into_main(versions) catch Unmerged(unmerged) {
      return problem.refusal(409, unmerged.problems)
    }

    state.revise(tx, id, next)
    state.decisions.insert((id, variation), :accepted(state.latest(id)))
    http.json_of(200, RecipeView.of(state, id, pot))
  })
}

fn reject(caller: SignedIn<Text>, request: Request, id: Str, variation: Str) -> Response {
  database.write(request, caller, (state, tx) => {
    _ = to_decide(state, tx, id, variation)
    state.decisions.insert((id, variation), :rejected)
    http.empty(204)
  })
}

// Fails unless the variation is open, and the change is for its recipe's keeper.
fn to_decide(state: State, tx: Tx, id: Str, variation: Str) -> Variation {
  saved = error.found(state.variations.get((id, variation)))
  if state.recipes.get(id)?.keeper.id != tx.user_id {
    fail error.forbidden("Only the recipe's keeper decides on its variations.", code: "not_keeper")
  }

  if state.decisions.has((id, variation)) {
    fail error.conflict("That variation has been decided.", code: "decided")
  }

  saved
}
