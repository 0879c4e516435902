// These tests break each rule in `State.rules` on purpose. The routes never do, so nothing else
// would notice if a rule were weakened or removed.
import ./recipe { Recipe }
import ./samples { egusi }

fn cook(name: Str) -> Cook { Cook { id: name, name } }

// Returns whether the rules let `user_id` make this edit, in a book where Ada keeps one recipe
// with two revisions, and Bola has an open variation of it and a rejected one.
fn is_allowed(user_id: Str, make_edit: fn(edit State)) -> Bool {
  var before = State {}
  add_recipe(edit before, "egusi", keeper: "ada")
  add_revision(edit before, "egusi", 2, title: "Thick soup")
  add_variation(edit before, "egusi", "spicy", by: "bola")
  add_variation(edit before, "egusi", "sweet", by: "bola")
  before.decisions.put(("egusi", "sweet"), :rejected)
  var after = copy before, tx = saved_state.fake_tx(user_id, Moment.epoch())
  make_edit(edit after)
  saved_state.run_rules(before, after, edit tx)
  tx.broken_rule is none
}

fn add_recipe(edit state: State, id: Str, keeper: Str) {
  state.recipes.put(id, Entry { keeper: cook(keeper) })
  add_revision(edit state, id, 1, title: "Soup")
}

fn add_revision(edit state: State, id: Str, number: Int, title: Str) {
  main = Workable.of(Recipe { ..egusi(), title })
  state.revisions.put((id, number), Revision { main, by: cook("ada"), at: Moment.epoch() })
}

test "a recipe stays with the cook who added it" {
  expect is_allowed("bola", state => add_recipe(edit state, "okra", keeper: "bola"))
  expect not is_allowed("bola", state => add_recipe(edit state, "okra", keeper: "ada"))
  expect not is_allowed("bola", state => add_recipe(edit state, "egusi", keeper: "bola"))
  expect not is_allowed("ada", state => state.recipes.remove("egusi"))
}

test "a recipe's history only grows, a revision at a time" {
  expect is_allowed("ada", state => add_revision(edit state, "egusi", 3, title: "Stew"))
  expect not is_allowed("ada", state => add_revision(edit state, "egusi", 1, title: "Stew"))
  expect not is_allowed("ada", state => add_revision(edit state, "egusi", 4, title: "Stew"))
  expect not is_allowed("ada", state => add_revision(edit state, "okra", 1, title: "Stew"))
  expect not is_allowed("ada", state => state.revisions.remove(("egusi", 1)))
}

fn add_variation(
  edit state: State,
  id: Str,
  variation: Str,
  by: Str,
  sent: Int = 1,
  combined: Int = 2,
) {
  state.variations.put((id, variation), Variation {
    name: "Spicy",
    by: cook(by),
    at: Moment.epoch(),
    sent: Draft { base: sent, recipe: egusi() },
    combined: Draft { base: combined, recipe: egusi() },
    problems: [],
  })
}

test "a variation is kept as its cook sent it" {
  expect is_allowed("chi", state => add_variation(edit state, "egusi", "new", by: "chi"))
  expect not is_allowed("chi", state => add_variation(edit state, "egusi", "new", by: "bola"))
  expect not is_allowed("chi", state => add_variation(edit state, "okra", "new", by: "chi"))
  expect not is_allowed("ada", state => add_variation(edit state, "egusi", "spicy", by: "ada"))
  expect not is_allowed("ada", state => state.variations.remove(("egusi", "spicy")))
}

test "a variation began from a revision, and is combined with the latest" {
  (sent, combined) = (each(0..=3), each(0..=3))
  expect is_allowed(
    "chi",
    state => add_variation(edit state, "egusi", "new", "chi", sent, combined),
  ) == (sent is 1 | 2 and combined == 2)
}

fn decide(edit state: State, variation: Str, decision: Decision = :accepted(2)) {
  state.decisions.put(("egusi", variation), decision)
}

test "saving or rejecting a variation leaves the main recipe as it was" {
  expect not is_allowed("chi", state => {
    add_revision(edit state, "egusi", 3, title: "Stew")
    add_variation(edit state, "egusi", "new", by: "chi", combined: 3)
  })

  expect is_allowed("ada", state => decide(edit state, "spicy", :rejected))
  expect not is_allowed("ada", state => {
    add_revision(edit state, "egusi", 3, title: "Stew")
    decide(edit state, "spicy", :rejected)
  })
}

test "an accepted variation names the revision that it's part of" {
  (number, revises) = (each(0..=4), each(false, true))
  is_accepted = is_allowed("ada", state => {
    if revises { add_revision(edit state, "egusi", 3, title: "Stew") }
    decide(edit state, "spicy", :accepted(number))
  })

  expect is_accepted == (number == if revises { 3 } else { 2 })
}

test "only the keeper decides on a variation, and only once" {
  expect is_allowed("ada", state => decide(edit state, "spicy"))
  expect not is_allowed("bola", state => decide(edit state, "spicy"))
  expect not is_allowed("ada", state => decide(edit state, "unknown"))
  expect not is_allowed("ada", state => decide(edit state, "sweet"))
  expect not is_allowed("ada", state => state.decisions.remove(("egusi", "sweet")))
}
