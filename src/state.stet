// The stored data, and the rules that every change to it has to pass.
import error
import server/saved_state { Tx }
import server/store
import ./workable { Workable }

// A cook can't be renamed or removed, so a row can keep their name beside their id.
pub data Cook { id: Text, name: Text }

// The cook that a change is made for.
pub fn Cook.of(tx: Tx) -> Cook {
  member = tx.members.get(tx.user_id) else panic("only a member's request changes the book")
  Cook { id: tx.user_id, name: member.name }
}

pub data Entry { keeper: Cook }

// The main recipe at one time. Each is kept, since a phone may send an edit that began from any.
pub data Revision { main: Workable, by: Cook, at: Moment }

// The whole household shares every row. A recipe's revisions are numbered from 1, with no gaps.
pub type State {
  pub recipes: store.Table<Text, Entry> = store.Table(),
  pub revisions: store.Table<(Text, Int), Revision> = store.Table(),
}

pub State is store.Tables

pub const database = saved_state.Database<State>.new()

// The number of the recipe's latest revision, which is 0 if there's no such recipe.
pub fn State.latest(self, id: Str) -> Int { @revisions.count_under(id) }

// The main recipe at that revision, or else now. Fails with 404 if there's none.
pub fn State.main(self, id: Str, revision: Int? = none) -> Workable {
  error.found(@revisions.get((id, revision else @latest(id)))).main
}

// Makes this the main recipe. If it already is, there's no new revision.
pub fn State.revise(edit self, tx: Tx, id: Str, main: Workable) {
  latest = @latest(id)
  if @revisions.get((id, latest))?.main.recipe == main.recipe { return }
  @revisions.insert((id, latest + 1), Revision { main, by: Cook.of(tx), at: tx.now })
}

pub State is saved_state.Stored {
  keeps_members = true

  fn rules(before: State, after: State, edit tx: Tx) {
    // A new table won't compile until it's listed here.
    State { recipes, revisions } = after

    keeper_is_fixed = recipes.all_changes(before.recipes, (_, was, now) => {
      now is some(entry) and entry.keeper.id == (was?.keeper.id else tx.user_id)
    })

    tx.guard_rule("a recipe stays with the cook who added it", keeper_is_fixed)

    only_grows = revisions.all_changes(before.revisions, ((id, number), was, _) => {
      was is none and recipes.has(id) and number == before.latest(id) + 1
    })

    tx.guard_rule("a recipe's history only grows, a revision at a time", only_grows)
  }
}
