// The stored data, and the rules that every change to it has to pass.
import server/saved_state { Tx }
import server/store
import ./workable { Workable }

// A cook can't be renamed or removed, so a row can keep their name beside their id.
pub data Cook { id: Text, name: Text }

// The cook that a change is made for.
pub fn Cook.of(tx: Tx) -> Cook {
  member = tx.members.get(tx.user_id) else panic("only a member's request changes the book")
  Cook { id: tx.user_id, name: member.name }
}

pub data Entry { keeper: Cook, main: Workable }

// The whole household shares every row.
pub type State { pub recipes: store.Table<Text, Entry> = store.Table() }
pub State is store.Tables

pub const database = saved_state.Database<State>.new()

pub State is saved_state.Stored {
  keeps_members = true

  fn rules(before: State, after: State, edit tx: Tx) {
    // A new table won't compile until it's listed here.
    State { recipes } = after

    keeper_is_fixed = recipes.all_changes(before.recipes, (_, was, now) => {
      now is some(entry) and entry.keeper.id == (was?.keeper.id else tx.user_id)
    })

    tx.guard_rule("a recipe stays with the cook who added it", keeper_is_fixed)
  }
}
