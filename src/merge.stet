// Combines an edit with what has happened to the main recipe since the edit began.
part hidden_clashes, merged, new_order, proofs/merge

import unicode
import ./order
import ./problem { Problem }
import ./recipe { Extra, Id, Ingredient, Recipe, Step, Take }
import ./workable { Workable }

// One thing as it was when the cook began, as the main recipe has it now, and as the cook left it.
pub data Versions<T> { base: T, main: T, edited: T }

// Where the two sides clash, `recipe` has the edit's side. It may not balance, even with no
// clashes.
data Combination { recipe: Recipe, clashes: List<Problem> }

// The combination can't be the main recipe, for these reasons.
pub data Unmerged { combined: Recipe, problems: List<Problem> }

// Returns the next main recipe, or fails with Unmerged.
pub fn into_main(recipes: Versions<Recipe>) -> Workable {
  claim if succeeds and recipes.edited.steps.all_distinct(it => it.id) {
    is_merged(recipes, result.recipe)
  }

  Combination { recipe: combined, clashes } = combine_in_either_order(recipes)
  next = Workable.of(combined) catch e {
    fail Unmerged { combined, problems: clashes + e.problems }
  }

  if not clashes.is_empty() { fail Unmerged { combined, problems: clashes } }
  proof merged_in_any_order(recipes, combined, next.recipe)
  next
}

// The main recipe's steps were sorted when it was saved, so the edit's are too, or a move that
// can't be cooked would count as a new order. But a step that's put off may make a new order that
// the cook never wrote, so theirs is used if that avoids a clash.
fn combine_in_either_order(recipes: Versions<Recipe>) -> Combination {
  claim if result.clashes.is_empty()
      and recipes.edited.steps.all_distinct(it => it.id)
      and result.recipe.steps.all_distinct(it => it.id) {
    is_merged(recipes, result.recipe)
  }

  combination = combine(recipes)
  freed = in_workable_order(without_removed(recipes.edited, combination.recipe))

  // Sorting would only send a circle's steps to the end, and no order is to blame for one.
  if has_circle(freed) { return combination }

  as_freed = combine_in_order_of(recipes, freed.steps)
  if as_freed.clashes.is_empty() { return as_freed }

  // A step that seemed free to move may now wait for the same thing by way of another.
  as_sorted = combine_in_order_of(recipes, order.sorted(recipes.edited.steps))
  as_written = keep_new_order(recipes, combination)
  fewer_clashes(fewer_clashes(as_freed, as_sorted), as_written)
}

fn fewer_clashes(take usual: Combination, take other: Combination) -> Combination {
  if other.clashes.size < usual.clashes.size { other } else { usual }
}

// Combines the edit as if it had listed its steps as `pattern` does.
fn combine_in_order_of(recipes: Versions<Recipe>, pattern: [Step]) -> Combination {
  claim if result.clashes.is_empty()
      and recipes.edited.steps.all_distinct(it => it.id)
      and result.recipe.steps.all_distinct(it => it.id) {
    is_merged(recipes, result.recipe)
  }

  ids = pattern.map(it => it.id)
  steps = recipes.edited.steps.sorted_by(it => place_of(it.id, ids))
  sorted = Versions { ..recipes, edited: Recipe { ..recipes.edited, steps } }
  combination = keep_new_order(sorted, combine(sorted))
  proof edited_in_any_order(recipes, sorted.edited, combination.recipe)
  combination
}

// The edit without the takes and extras that the main recipe has since removed, which no longer
// stand in the way of a move.
fn without_removed(edited: Recipe, combined: Recipe) -> Recipe {
  by_id = index(combined.steps)
  steps = edited.steps.map(step => {
    now = by_id.get(step.id) else return Step { ..step, takes: [], also_makes: [] }
    Step {
      ..step,
      takes: step.takes.filter(taken => now.takes.any(it => it.from == taken.from)),
      also_makes: step.also_makes.filter(extra => now.produces(extra.id)),
    }
  })

  Recipe { ..edited, steps }
}

fn in_workable_order(recipe: Recipe) -> Recipe {
  Recipe { ..recipe, steps: order.sorted(recipe.steps) }
}

fn has_circle(sorted: Recipe) -> Bool { order.problems(sorted).any(it => it.kind is :circular) }

fn combine(recipes: Versions<Recipe>) -> Combination {
  claim if result.clashes.is_empty() { is_merged(recipes, result.recipe) }

  var clashes = List<Problem>()
  title = settle(recipes.map(it => it.title), "the title", none, edit clashes)
  ingredients = combine_lists(recipes.map(it => it.ingredients), none, edit clashes)
  own = unshared(recipes.map(it => it.ingredients))
  clashes += rival_substitutes(own) + added_twice(own)
  var steps = combine_lists(recipes.map(it => it.steps), none, edit clashes)
  settle_moved_extras(recipes, edit steps, edit clashes)
  Combination { recipe: Recipe { title, ingredients, steps }, clashes }
}

fn Versions.map<T, R: Owned>(self, part: fn(T) -> R) -> Versions<R> {
  Versions { base: part(@base), main: part(@main), edited: part(@edited) }
}

// Keeps whichever side changed the value. `what` and `about` describe it, in case both did.
fn settle<T: Equal + Copy>(
  value: Versions<T>,
  what: Str,
  about: Str?,
  edit clashes: List<Problem>,
) -> T {
  // Unless a clash is reported, neither side's change is lost.
  claim if clashes.size == (old clashes).size {
    keeps_both(value.base, value.main, value.edited, result)
  }

  // One is only reported if the two have made different changes.
  claim (clashes.size > (old clashes).size)
    == (value.main != value.base and value.edited != value.base and value.main != value.edited)

  claim result == value.main or result == value.edited
  claim clashes.size >= (old clashes).size

  if value.edited == value.base { return value.main }
  if value.main != value.base and value.main != value.edited {
    message = "The edit and the main recipe have changed {what} in different ways."
    clashes.push(Problem { kind: :clash, about, message })
  }

  value.edited
}

// An item of a list, which is matched with its other versions by its key.
trait Part: Equal + Copy + Owned {
  const plural: Str

  // Whether the key is the part's own id. If not, a clash over it is about the list's owner.
  const has_id: Bool
  key(self) -> Id

  // Whether each field of `merged` has both sides' changes.
  spec is_merged(base: Self, main: Self, edited: Self, merged: Self) -> Bool

  combine(versions: Versions<Self>, owner: Str?, edit clashes: List<Problem>) -> Self
    claim clashes.size >= (old clashes).size
    claim if versions.main.key() == versions.base.key() == versions.edited.key() {
      result.key() == versions.base.key()
        and (clashes.size > (old clashes).size
          or Self.is_merged(versions.base, versions.main, versions.edited, result))
    }
}

Ingredient is Part {
  plural = "the ingredients"
  has_id = true
  fn key(self) -> Id { @id }

  spec fn is_merged(
    base: Ingredient,
    main: Ingredient,
    edited: Ingredient,
    merged: Ingredient,
  ) -> Bool {
    // It's all as one cook had it, since an amount is only right for what it was meant for.
    (merged == main or merged == edited)
      and keeps_both(base.name, main.name, edited.name, merged.name)
      and keeps_both(
        (base.amount, base.unit),
        (main.amount, main.unit),
        (edited.amount, edited.unit),
        (merged.amount, merged.unit),
      )
  }

  fn combine(
    versions: Versions<Ingredient>,
    _owner: Str?,
    edit clashes: List<Problem>,
  ) -> Ingredient {
    (id, clashes_before) = (versions.base.id, clashes.size)
    name = settle(versions.map(it => it.name), "the name of {id}", id, edit clashes)

    // These go together, or "500 g" could be edited to "600 g" and "1/2 kg", and become "600 kg".
    measure = versions.map(it => (it.amount, it.unit))
    (amount, unit) = settle(measure, "the amount of {id}", id, edit clashes)
    combined = Ingredient { id, name, amount, unit }
    if combined == versions.main or combined == versions.edited { return combined }

    if clashes.size == clashes_before {
      message = "One cook has changed the name of {id}, and another its amount or unit."
      clashes.push(Problem { kind: :clash, about: id, message })
    }

    versions.edited
  }
}

Step is Part {
  plural = "the steps"
  has_id = true
  fn key(self) -> Id { @id }

  spec fn is_merged(base: Step, main: Step, edited: Step, merged: Step) -> Bool {
    keeps_both(base.text, main.text, edited.text, merged.text)
      and keeps_both(base.makes, main.makes, edited.makes, merged.makes)
      and keeps_both(base.served, main.served, edited.served, merged.served)
      and is_list_merged(base.takes, main.takes, edited.takes, merged.takes)
      and is_list_merged(base.also_makes, main.also_makes, edited.also_makes, merged.also_makes)
  }

  fn combine(versions: Versions<Step>, _owner: Str?, edit clashes: List<Problem>) -> Step {
    id = versions.base.id
    Step {
      id,
      text: settle(versions.map(it => it.text), "the text of {id}", id, edit clashes),
      takes: combine_lists(versions.map(it => it.takes), id, edit clashes),
      makes: settle(versions.map(it => it.makes), "what {id} makes", id, edit clashes),
      served: settle(versions.map(it => it.served), "whether {id} is served", id, edit clashes),
      also_makes: combine_lists(versions.map(it => it.also_makes), id, edit clashes),
    }
  }
}

Extra is Part {
  plural = "the extras"
  has_id = true
  fn key(self) -> Id { @id }

  spec fn is_merged(base: Extra, main: Extra, edited: Extra, merged: Extra) -> Bool {
    keeps_both(base.makes, main.makes, edited.makes, merged.makes)
      and keeps_both(base.fate, main.fate, edited.fate, merged.fate)
      and is_list_merged(base.holds, main.holds, edited.holds, merged.holds)
  }

  fn combine(versions: Versions<Extra>, _owner: Str?, edit clashes: List<Problem>) -> Extra {
    id = versions.base.id
    Extra {
      id,
      makes: settle(versions.map(it => it.makes), "the name of {id}", id, edit clashes),
      fate: settle(versions.map(it => it.fate), "the fate of {id}", id, edit clashes),
      holds: combine_lists(versions.map(it => it.holds), id, edit clashes),
    }
  }
}

Take is Part {
  plural = "the portions"
  has_id = false
  fn key(self) -> Id { @from }

  spec fn is_merged(base: Take, main: Take, edited: Take, merged: Take) -> Bool {
    keeps_both(base.portion, main.portion, edited.portion, merged.portion)
  }

  fn combine(versions: Versions<Take>, owner: Str?, edit clashes: List<Problem>) -> Take {
    settle(versions, describe(versions.base.from, owner), owner, edit clashes)
  }
}

// `owner` is the step or extra that the list belongs to, or none for the recipe's own lists.
fn combine_lists<T: Part>(
  lists: Versions<List<T>>,
  owner: Str?,
  edit clashes: List<Problem>,
) -> List<T> {
  claim clashes.size >= (old clashes).size
  claim if clashes.size == (old clashes).size {
    is_list_merged(lists.base, lists.main, lists.edited, result)
  }

  keys = lists.map(list => list.map(it => it.key()))
  by_key = lists.map(list => index(list))
  var combined = List<T>()
  all_keys = combine_orders(keys, "the order of {describe(T.plural, owner)}", owner, edit clashes)
  for at, key in all_keys {
    invariant clashes.size >= (old clashes).size
    invariant every id: Id { all_keys[..at].has(id) or with_key(combined, id) is none }
    invariant if clashes.size == (old clashes).size {
      every id in all_keys[..at] {
        is_item_merged(
          with_key(lists.base, id),
          with_key(lists.main, id),
          with_key(lists.edited, id),
          with_key(combined, id),
        )
      }
    }

    item = by_key.map<T?>(it => it.get(key))
    about: Str? = if T.has_id { key } else { owner }
    if item is Versions { base: some(base), main: some(main), edited: some(edited) } {
      combined.push(T.combine(Versions { base, main, edited }, owner, edit clashes))
    } else if settle(item, describe(key, owner), about, edit clashes) is some(kept) {
      combined.push(kept)  // What's added or removed is settled whole.
    }
  }

  combined
}

fn index<T: Part>(items: [T]) -> Map<Id, T> {
  claim every key: Id { result.get(key) == with_key(items, key) }

  var found = Map<Id, T>()
  for item in items { found[item.key()] = item }

  found
}

fn describe(what: Str, owner: Str?) -> Text {
  if owner is some(id) { "{what} in {id}" } else { what }
}

// Returns every key of either side, in the order of the side that rearranged them.
fn combine_orders(
  keys: Versions<List<Id>>,
  what: Str,
  owner: Str?,
  edit clashes: List<Problem>,
) -> List<Id> {
  claim clashes.size >= (old clashes).size
  claim every key in keys.main + keys.edited { result.has(key) }

  compared = keys_to_compare(keys)
  orders = keys.map(list => list.filter(key => compared.has(key)))
  follows_main = settle(orders, what, owner, edit clashes) == orders.main
  if follows_main { weave(keys.main, keys.edited) } else { weave(keys.edited, keys.main) }
}

// Keeps the leader's order. What only the other side has goes after all that it follows there, and
// before the rest. If there's no such place, it goes after the last key that it follows there.
fn weave(leader: [Id], other: [Id]) -> List<Id> {
  claim every key in leader + other { result.has(key) }

  var combined = copy leader, to_come = Set.of(other)

  // These are the places after the latest of the other side's keys, and after all of them so far.
  var next = 0, past = 0
  for key in other {
    _ = to_come.swap_remove(key)
    if combined.find(key) is some(at) {
      next = at + 1
      past = max(past, next)
    } else {
      if not combined[..past].any(it => to_come.has(it)) { next = past }
      combined.insert(next, key)
      next += 1
      past += 1
    }
  }

  combined
}

// A list's order is that of what both sides have kept. What both have added only counts if they put
// it in different places, which makes three different orders, and so a clash.
fn keys_to_compare(keys: Versions<List<Id>>) -> Set<Id> {
  shared = Set.of(keys.main).intersection(Set.of(keys.edited))
  kept = shared.intersection(Set.of(keys.base))
  placed_apart = shared.difference(kept).any(key => {
    keys_before(key, keys.main, shared) != keys_before(key, keys.edited, shared)
  })

  if placed_apart { shared } else { kept }
}

fn keys_before(key: Id, list: [Id], among: Set<Id>) -> Set<Id> {
  Set.of(list[..list.find(key) else panic("both sides have it")]).intersection(among)
}
