// The stored data, and the rules that every change to it has to pass.
import error
import server/saved_state { Tx }
import server/store
import ./merge { Unmerged, Versions }
import ./problem { Problem }
import ./recipe { Name, Recipe }
import ./workable { Workable }

// A cook can't be renamed or removed, so a row can keep their name beside their id.
pub data Cook { id: Text, name: Text }

// The cook that a change is made for.
pub fn Cook.of(tx: Tx) -> Cook {
  member = tx.members.get(tx.user_id) else panic("only a member's request changes the book")
  Cook { id: tx.user_id, name: member.name }
}

pub data Entry { keeper: Cook }

// The main recipe at one time. Each is kept, since a phone may send an edit that began from any.
pub data Revision { main: Workable, by: Cook, at: Moment }

// A whole recipe that's meant to follow revision `base`. It may not be workable.
pub data Draft { base: Int, recipe: Recipe }

// An edit that couldn't be merged: what the cook `sent`, what that made when it was `combined` with
// the main recipe of the time, and the `problems` with that.
pub data Variation {
  name: Text,
  by: Cook,
  at: Moment,
  sent: Draft,
  combined: Draft,
  problems: List<Problem>,
}

// What the keeper made of a variation. An accepted one has the revision that it's part of.
pub type Decision = accepted(Int) | rejected

// The whole household shares every row. A recipe's revisions are numbered from 1, with no gaps.
pub type State {
  pub recipes: store.Table<Text, Entry> = store.Table(),
  pub revisions: store.Table<(Text, Int), Revision> = store.Table(),
  pub variations: store.Table<(Text, Text), Variation> = store.Table(),
  pub decisions: store.Table<(Text, Text), Decision> = store.Table(),  // under the variation's key
}

pub State is store.Tables

pub const database = saved_state.Database<State>.new()

// The number of the recipe's latest revision, which is 0 if there's no such recipe.
pub fn State.latest(self, id: Str) -> Int { @revisions.count_under(id) }

// The main recipe at that revision, or else now. Fails with 404 if there's none.
pub fn State.main(self, id: Str, revision: Int? = none) -> Workable {
  error.found(@revisions.get((id, revision else @latest(id)))).main
}

// What has to be merged for this draft to become the main recipe. If its base isn't a revision, the
// failure blames the request's `field`.
pub fn State.versions(self, id: Str, draft: Draft, field: Str) -> Versions<Recipe> {
  if not @recipes.has(id) { fail error.not_found() }
  main = @main(id)
  base = error.check_field(field, @revisions.get((id, draft.base)), "isn't one of its revisions")
  Versions { base: base.main.recipe, main: main.recipe, edited: draft.recipe }
}

// Makes this the main recipe. If it already is, there's no new revision.
pub fn State.revise(edit self, tx: Tx, id: Str, main: Workable) {
  latest = @latest(id)
  if @revisions.get((id, latest))?.main.recipe == main.recipe { return }
  @revisions.insert((id, latest + 1), Revision { main, by: Cook.of(tx), at: tx.now })
}

// Saves an edit as a variation, and returns that with its id.
pub fn State.set_aside(
  edit self,
  edit tx: Tx,
  id: Str,
  name: Name?,
  sent: Draft,
  unmerged: Unmerged,
) -> (Text, Variation) {
  (variation, by) = (tx.new_id(), Cook.of(tx))
  saved = Variation {
    name: name else "{by.name}'s variation {@variations.count_under(id) + 1}",
    by,
    at: tx.now,
    sent,
    combined: Draft { base: @latest(id), recipe: unmerged.combined },
    problems: unmerged.problems,
  }

  @variations.insert((id, variation), saved)
  (variation, saved)
}

pub State is saved_state.Stored {
  keeps_members = true

  fn rules(before: State, after: State, edit tx: Tx) {
    // A new table won't compile until it's listed here.
    State { recipes, revisions, variations, decisions } = after

    keeper_is_fixed = recipes.all_changes(before.recipes, (_, was, now) => {
      now is some(entry) and entry.keeper.id == (was?.keeper.id else tx.user_id)
    })

    kept_keeper = tx.keeps_rule("a recipe stays with the cook who added it", keeper_is_fixed)
    proved require kept_keeper

    only_grows = revisions.all_changes(before.revisions, ((id, number), was, _) => {
      was is none and recipes.has(id) and number == before.latest(id) + 1
    })

    kept_history = tx.keeps_rule("a recipe's history only grows, a revision at a time", only_grows)
    proved require kept_history

    is_kept = variations.all_changes(before.variations, ((id, _), was, now) => {
      was is none and recipes.has(id) and now?.by.id == tx.user_id
    })

    kept_variations = tx.keeps_rule("a variation is kept as its cook sent it", is_kept)
    proved require kept_variations

    // History only grows, so the same number of revisions means the same main recipe.
    main_stays = variations.all_changes(
      before.variations,
      ((id, _), _, _) => after.latest(id) == before.latest(id),
    )
      and decisions.all_changes(before.decisions, ((id, _), _, now) => {
        now is not some(:rejected) or after.latest(id) == before.latest(id)
      })

    kept_main =
      tx.keeps_rule("saving or rejecting a variation leaves the main recipe as it was", main_stays)
    proved require kept_main

    // With any other `combined.base`, accepting it could undo a change that was made in between.
    has_bases = variations.all_changes(before.variations, ((id, _), _, now) => {
      now is some(saved)
        and revisions.has((id, saved.sent.base))
        and saved.combined.base == after.latest(id)
    })

    kept_bases =
      tx.keeps_rule("a variation began from a revision, and is combined with the latest", has_bases)
    proved require kept_bases

    names_revision = decisions.all_changes(before.decisions, ((id, _), _, now) => {
      some(:accepted(number)) = now else return true
      revisions.has((id, number)) and number == after.latest(id)
    })

    kept_revision =
      tx.keeps_rule("an accepted variation names the revision that it's part of", names_revision)
    proved require kept_revision

    by_keeper = decisions.all_changes(before.decisions, ((id, variation), was, _) => {
      was is none and variations.has((id, variation)) and recipes.get(id)?.keeper.id == tx.user_id
    })

    kept_by_keeper =
      tx.keeps_rule("only the keeper decides on a variation, and only once", by_keeper)
    proved require kept_by_keeper
  }
}
