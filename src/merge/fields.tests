// Tries `combine` on many pairs of edits, and compares most of them with fact_model.tests.
import ../recipe { Fate }
import ../samples { egusi, extra, ingredient, number, step }
import ./fact_model { check_against_model }

// There are few ids and values, so that the two sides often touch the same thing.
type Few = Int where 1 <= it <= 3
type Source = ingredient(Few) | step(Few)

fn Source.id(self) -> Text {
  match self {
    :ingredient(n) => "i{n}"
    :step(n) => "s{n}"
  }
}

type ExtraChange =
  | set_makes(Few)
  | set_fate(Fate)
  | set_hold(Source, Few)
  | drop_hold(Source)
  | move_hold(Source, Few)
  | move(Few)
  | drop

type Change =
  | retitle(Few)
  | rename(Few, Few)
  | measure(Few, Few)
  | set_unit(Few, Few)
  | drop_ingredient(Few)
  | reword(Few, Few)
  | set_makes(Few, Few)
  | serve(Few, Bool)
  | set_portion(Few, Source, Few)
  | drop_portion(Few, Source)
  | drop_step(Few)
  | move_ingredient(Few, Few)
  | move_step(Few, Few)
  | move_portion(Few, Source, Few)
  | extra(Few, Few, ExtraChange)

// Changing or moving something that isn't there adds it.
fn after(start: Recipe, changes: [Change]) -> Recipe {
  var result = copy start
  for change in changes {
    match change {
      :retitle(n) => result.title = "{n}"
      :rename(id, n) => result.with_ingredient(id, it => it.name = "{n}")
      :measure(id, n) => result.with_ingredient(id, it => it.amount = number("{n}"))
      :set_unit(id, n) => result.with_ingredient(id, it => it.unit = "{n}")
      :drop_ingredient(id) => result.ingredients.retain(it => it.id != "i{id}")
      :reword(id, n) => result.with_step(id, it => it.text = "{n}")
      :set_makes(id, n) => result.with_step(id, it => it.makes = "{n}")
      :serve(id, served) => result.with_step(id, it => it.served = served)
      :set_portion(id, from, n) => result.with_step(id, it => {
        at = place(edit it.takes, Take { from: from.id() })
        it.takes[at].portion = number("1/{n}")
      })
      :drop_portion(id, from) =>
        result.with_step(id, it => it.takes.retain(taken => taken.from != from.id()))
      :move_ingredient(id, to) => move(edit result.ingredients, ingredient("i{id}", "1"), to)
      :move_step(id, to) => move(edit result.steps, step("s{id}", "i1"), to)
      :move_portion(id, from, to) =>
        result.with_step(id, it => move(edit it.takes, Take { from: from.id() }, to))
      :drop_step(id) => result.steps.retain(it => it.id != "s{id}")
      :extra(id, which, how) => result.with_step(id, it => how.apply(edit it.also_makes, which))
    }
  }

  result
}

fn ExtraChange.apply(self, edit extras: List<Extra>, id: Few) {
  new = extra("e{id}", "i1")
  at = place(edit extras, new)
  match self {
    :set_makes(n) => extras[at].makes = "{n}"
    :set_fate(fate) => extras[at].fate = fate
    :set_hold(from, n) => {
      held = place(edit extras[at].holds, Take { from: from.id() })
      extras[at].holds[held].portion = number("1/{n}")
    }
    :drop_hold(from) => extras[at].holds.retain(it => it.from != from.id())
    :move_hold(from, to) => move(edit extras[at].holds, Take { from: from.id() }, to)
    :move(to) => move(edit extras, new, to)
    :drop => _ = extras.remove(at)
  }
}

// Returns where the item with this one's key is, and adds this one if there's none.
fn place<T: Part>(edit items: List<T>, new: T) -> Size {
  if items.find_where(it => it.key() == new.key()) is some(at) { return at }
  items.push(new)
  items.size - 1
}

fn move<T: Part>(edit items: List<T>, new: T, to: Few) {
  at = place(edit items, new)
  item = items.remove(at)
  items.insert(min(to - 1, items.size), item)
}

fn Recipe.with_ingredient(edit self, id: Few, change: fn(edit Ingredient)) {
  at = place(edit @ingredients, ingredient("i{id}", "1"))
  change(edit @ingredients[at])
}

fn Recipe.with_step(edit self, id: Few, change: fn(edit Step)) {
  at = place(edit @steps, step("s{id}", "i1"))
  change(edit @steps[at])
}

fn after_extras(start: Recipe, changes: [(Few, ExtraChange)]) -> Recipe {
  after(start, changes.map(((which, how)) => Change.extra(1, which, how)))
}

// Every list of some of these ids, in every order.
fn arrangements(ids: [Text]) -> List<List<Text>> {
  var found: List<List<Text>> = [[]]
  for first in ids {
    found += arrangements(ids.filter(id => id != first)).map(rest => [first] + rest)
  }

  found
}

// Each row is one thing, as phones may write it.
const spellings: List<List<Text>> = [
  ["salt", "Salt", "SALT "],
  ["sea salt", "Sea salt", "Sea Salt"],
  ["\u{1eb9}ja", "\u{1eb8}JA", "E\u{323}ja"],
  ["eja", "Eja", "EJA"],
]

type UpToFour = Int where 1 <= it <= 4
data Addition { id: UpToFour, thing: UpToFour, spelling: Few }

fn with_additions(start: Recipe, additions: [Addition]) -> Recipe {
  var result = copy start
  for Addition { id, thing, spelling } in additions.first_items(3) {
    name = spellings[thing - 1][spelling - 1]
    _ = place(edit result.ingredients, Ingredient { ..ingredient("i{id}", "1"), name })
  }

  result
}

fn ingredient_ids(of: Recipe) -> Set<Text> { Set.of(of.ingredients.map<Text>(it => it.id)) }

fn is_same_thing(a: Ingredient, b: Ingredient) -> Bool {
  spellings.any(row => row.has(a.name) and row.has(b.name))
}

fn check_combination(recipes: Versions<Recipe>) {
  Combination { recipe: combined, clashes } = combine(recipes)
  check_against_model(recipes, combined, clashes)
}

test "every change of both sides is kept, unless they clash" (
  history: [Change],
  theirs: [Change],
  mine: [Change],
) {
  start = after(Recipe { title: "1", ingredients: [], steps: [] }, history)
  check_combination(Versions {
    base: start,
    main: after(start, theirs.first_items(4)),
    edited: after(start, mine.first_items(4)),
  })
}

test "when both sides change one step's extras, every change is kept, unless they clash" (
  history: [(Few, ExtraChange)],
  theirs: [(Few, ExtraChange)],
  mine: [(Few, ExtraChange)],
) {
  start = after_extras(with_steps(["s1"]), history)
  check_combination(Versions {
    base: start,
    main: after_extras(start, theirs.first_items(4)),
    edited: after_extras(start, mine.first_items(4)),
  })
}

test "every way for two cooks to change one ingredient agrees with the model" {
  base = after(with_steps([]), [:rename(1, 1)])
  changes: List<Change> = [
    :rename(1, 2),
    :rename(1, 3),
    :measure(1, 2),
    :measure(1, 3),
    :set_unit(1, 1),
    :drop_ingredient(1),
  ]
  sides = changes.flat_map(first => changes.map(second => after(base, [first, second])))
  for main in sides {
    for edited in sides { check_combination(Versions { base, main, edited }) }
  }
}

test "every way for two cooks to add, remove and rearrange three ingredients agrees with the model" {
  ids: List<Text> = ["a", "b", "c"]
  base = with_ingredients(ids[..each(0..=3)])
  sides = arrangements(ids).map(it => with_ingredients(it))
  for main in sides {
    for edited in sides { check_combination(Versions { base, main, edited }) }
  }
}

test "every way for two cooks to add, remove and rearrange four steps agrees with the model" {
  set_time_limit(120s)
  ids: List<Text> = ["a", "b", "c", "d"]
  base = with_steps(ids[..each(0..=4)])
  sides = arrangements(ids).map(it => with_steps(it))
  for main in sides {
    for edited in sides { check_combination(Versions { base, main, edited }) }
  }
}

test "every way for two cooks to move or remove an extra and its step agrees with the model" {
  var sides = List<Recipe>()
  for ids in arrangements(["s1", "s2", "s3"]).filter(it => it.is_sorted()) {
    sides.push(with_steps(ids))
    for at in 0..ids.size {
      for fate in [Fate.served, Fate.discarded] {
        var side = with_steps(ids)
        side.steps[at].also_makes = [extra("e1", "i1", fate)]
        sides.push(side)
      }
    }
  }

  var base = with_steps(["s1", "s2"])
  base.steps[0].also_makes = [extra("e1", "i1", :served)]
  for main in sides {
    for edited in sides { check_combination(Versions { base, main, edited }) }
  }
}

test "if only one side changed, or both did the same, that's the result, in its order" (
  history: [Change],
  changes: [Change],
  is_reversed: Bool,
) {
  base = after(egusi(), history)
  var new = after(base, changes)
  if is_reversed { new.steps.reverse() }
  for (main, edited) in [(base, new), (new, base), (new, new)] {
    expect combine(Versions { base, main, edited }) == Combination { recipe: new, clashes: [] }
  }
}

test "a thing is in the pot twice with no clash just if one cook had it twice" (
  history: Addition?,
  theirs: [Addition],
  mine: [Addition],
) {
  base = with_additions(with_steps([]), if history is some(it) { [it] } else { [] })
  (main, edited) = (with_additions(base, theirs), with_additions(base, mine))
  Combination { recipe: combined, clashes } = combine(Versions { base, main, edited })
  cooks = [ingredient_ids(main), ingredient_ids(edited)]
  expect ingredient_ids(combined) == cooks[0].union(cooks[1])

  // An id that both have added may clash for another reason.
  for added in edited.ingredients.filter(it => not cooks[0].has(it.id)) {
    is_doubled = combined.ingredients.any(it => {
      is_same_thing(it, added) and not cooks.any(ids => ids.has(it.id) and ids.has(added.id))
    })

    expect clashes.count(it => it.about == added.id) == if is_doubled { 1 } else { 0 }
  }
}
