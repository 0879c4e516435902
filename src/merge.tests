import random
import ./recipe { Fate }
import ./samples {
  egusi, egusi_after, extra, ingredient, meat_soup, meat_soup_after, number, step, StepCount, takes,
  tangle,
}

fn both(main: fn(edit Recipe), edited: fn(edit Recipe)) -> Combination {
  combine(Versions { base: egusi(), main: egusi_after(main), edited: egusi_after(edited) })
}

fn Combination.clashes_on(self, what: Str) -> Bool {
  @clashes.map(it => it.message)
    == ["The edit and the main recipe have changed {what} in different ways."]
}

test "changes to different fields of one step are both kept" {
  combined = both(it => it.steps[0].text = "Boil.", it => it.steps[0].takes += takes("egusi"))
  expect combined.clashes.is_empty()
  expect combined.recipe == egusi_after(it => {
    it.steps[0].text = "Boil."
    it.steps[0].takes += takes("egusi")
  })
}

test "an amount isn't combined with another cook's unit" {
  combined =
    both(it => it.ingredients[0].unit = "kg", it => it.ingredients[0].amount = number("600"))
  expect combined.clashes_on("the amount of beef")
  expect combined.recipe.ingredients[0] == ingredient("beef", "600", "g")
}

test "a clash over an amount is the only one, and brings the edit's name with it" {
  combined = both(
    it => it.ingredients[0] = Ingredient { ..ingredient("beef", "1", "kg"), name: "goat" },
    it => it.ingredients[0].amount = number("600"),
  )

  expect combined.clashes_on("the amount of beef")
  expect combined.recipe.ingredients[0] == ingredient("beef", "600", "g")
}

test "removing what the other side changed is a clash, whichever came first" {
  expect both(it => it.steps[1].text = "Fry.", it => _ = it.steps.remove(1)).clashes_on("paste")
  expect both(it => _ = it.steps.remove(1), it => it.steps[1].text = "Fry.").clashes_on("paste")
  expect both(
    it => it.steps[0].takes = takes("beef"),
    it => it.steps[0].takes = takes("beef onions"),
  ).clashes_on("onions in stock")
}

// Both sides change the extras of the step that boils the meat.
fn both_extras(main: fn(edit List<Extra>), edited: fn(edit List<Extra>)) -> Combination {
  combine(Versions {
    base: meat_soup(),
    main: meat_soup_after(it => main(edit it.steps[0].also_makes)),
    edited: meat_soup_after(it => edited(edit it.steps[0].also_makes)),
  })
}

test "changes to different fields and holds of one extra are all kept" {
  combined = both_extras(
    it => it[0] = Extra { ..it[0], makes: "soft beef", holds: takes("beef:4/5 onions:1/4") },
    it => it[0] = Extra { ..it[0], fate: :served, holds: takes("beef:5/6 water:1/9") },
  )

  expect combined.clashes.is_empty()
  expect combined.recipe.steps[0].also_makes[0]
    == Extra { id: "meat", makes: "soft beef", fate: :served, holds: takes("beef:4/5 water:1/9") }
}

test "a clash over an extra is about that extra, and one over their order is about the step" {
  (skin, foam) = (extra("skin", "beef"), extra("foam", "water"))
  for (combined, what, about) in [
    (both_extras(it => it[0].makes = "a", it => it[0].makes = "b"), "the name of meat", "meat"),
    (
      both_extras(it => it[1].fate = :used, it => it[1].fate = :served),
      "the fate of bones",
      "bones",
    ),
    (
      both_extras(it => it[1].holds = takes("beef"), it => it[1].holds = []),
      "beef in bones",
      "bones",
    ),
    (both_extras(it => it[1].fate = :served, it => _ = it.remove(1)), "bones in boil", "bones"),
    (
      both_extras(it => it += [skin, foam], it => it += [foam, skin]),
      "the order of the extras in boil",
      "boil",
    ),
  ] {
    expect combined.clashes_on(what) and combined.clashes[0].about == about
  }
}

test "a change to an extra clashes with moving it to another step, or removing its step" {
  renamed = meat_soup_after(it => it.steps[0].also_makes[1].makes = "marrow bones")
  moved = meat_soup_after(it => it.steps[1].also_makes = it.steps[0].also_makes.split_off(1))
  (other, what) =
    each((moved, "bones in boil"), (meat_soup_after(it => _ = it.steps.remove(0)), "boil"))
  (main, edited) = each((renamed, other), (other, renamed))
  expect combine(Versions { base: meat_soup(), main, edited }).clashes_on(what)
}

test "one side's new order is kept, with the other's new step in its place" {
  rearranged = egusi_after(it => it.steps.reverse())
  longer = egusi_after(it => it.steps.insert(2, step("fish", "beef")))
  (main, edited) = each((rearranged, longer), (longer, rearranged))
  combined = combine(Versions { base: egusi(), main, edited })
  expect combined.clashes.is_empty()
  expect combined.recipe.steps.map(it => it.id) == ["soup", "paste", "fish", "stock"]
}

test "two new orders clash" {
  expect both(it => it.steps.swap(0, 1), it => it.steps.swap(1, 2))
    .clashes_on("the order of the steps")
}

test "adding the same step in different places is a clash" {
  fish = step("fish", "beef")
  expect both(it => it.steps.insert(1, fish), it => it.steps.insert(1, fish)).clashes.is_empty()

  combined = both(it => it.steps.push(fish), it => it.steps.insert(0, fish))
  expect combined.clashes_on("the order of the steps")
  expect combined.recipe.steps[0] == fish
}

test "the same change isn't a clash because the main recipe's steps have since been put in order" {
  sent = egusi_after(it => {
    it.ingredients.push(ingredient("fish", "1"))
    it.steps[2].takes += takes("fried")
    it.steps.push(step("fried", "fish"))
  })

  first = into_main(Versions { base: egusi(), main: egusi(), edited: sent }).recipe
  expect first.steps.map(it => it.id) == ["stock", "paste", "fried", "soup"]

  second = Versions { base: egusi(), main: first, edited: Recipe { ..sent, title: "With fish" } }
  expect into_main(second).recipe == Recipe { ..first, title: "With fish" }
}

test "an edit that's sent twice changes nothing the second time" (
  seed: u64,
  other_seed: u64,
  size: StepCount,
) {
  base = Workable.of(tangle(seed, size)).recipe
  for edited in [Recipe { ..base, steps: base.steps.reversed() }, tangle(other_seed, size)] {
    main = into_main(Versions { base, main: base, edited }).recipe
    expect main == Workable.of(edited).recipe
    expect into_main(Versions { base, main, edited }).recipe == main
  }
}

// The sample, and then a side dish that doesn't have to wait for anything.
fn with_eba() -> Recipe { with_dish(egusi(), "eba", 3) }

fn with_dish(start: Recipe, id: Str, at: Int) -> Recipe {
  var result = copy start
  result.ingredients.push(ingredient("raw-{id}", "1"))
  result.steps.insert(at, step(id, "raw-{id}", served: true))
  result
}

fn in_order(start: Recipe, ids: Str) -> Recipe {
  steps = ids.words().map<Step>(id => {
    start.steps.first_where(it => it.id == id) else panic("there's no such step")
  })

  Recipe { ..start, steps }
}

test "a move that can't be cooked doesn't carry off a step that another cook added" {
  (base, main) = (egusi(), with_eba())
  edited = in_order(base, "paste soup stock")
  expect into_main(Versions { base, main, edited }).recipe == main
}

test "a clash over the title doesn't make one over the order, or undo the main recipe's" {
  base = with_eba()
  main = Recipe { ..in_order(base, "eba stock paste soup"), title: "Monday's" }
  edited = Recipe { ..in_order(base, "paste stock soup eba"), title: "Friday's" }
  (combined, problems) = outcome(Versions { base, main, edited })
  expect problems.map(it => it.message)
    == ["The edit and the main recipe have changed the title in different ways."]
  expect combined == Recipe { ..main, title: "Friday's" }
}

test "putting off a step for a new one doesn't clash with the main recipe's new order" {
  base = with_dish(with_eba(), "dodo", 0)
  var edited = copy base
  edited.ingredients.push(ingredient("fish", "1"))
  edited.steps[3].takes += takes("fried")
  edited.steps.push(step("fried", "fish"))
  merged = into_main(Versions { base, main: in_order(base, "stock dodo paste soup eba"), edited })
  expect merged.recipe == in_order(edited, "stock dodo paste fried soup eba")
}

test "an edit with a circle of steps is set aside in its cook's order" {
  base = with_eba()
  var edited = copy base
  edited.steps[0].takes += takes("paste")
  expect outcome(Versions { base, main: base, edited }).0 == edited
}

test "a step that's added last stays last, though the one before it is moved to the front" {
  base = with_eba()
  (moved, longer) = (in_order(base, "eba stock paste soup"), with_dish(base, "dodo", 4))
  (main, edited) = each((moved, longer), (longer, moved))
  expect into_main(Versions { base, main, edited }).recipe.steps.map(it => it.id)
    == ["eba", "stock", "paste", "soup", "dodo"]
}

type SmallCount = Int where 1 <= it <= 8

// The recipe with one of its steps moved, in each way that there is.
fn with_a_step_moved(start: Recipe) -> List<Recipe> {
  var found = List<Recipe>()
  for from in 0..start.steps.size {
    for to in 0..start.steps.size {
      var steps = copy start.steps
      moved = steps.remove(from)
      steps.insert(to, moved)
      found.push(Recipe { ..start, steps })
    }
  }

  found
}

test "however an edit's steps are written, it does what it would in their workable order" (
  seed: u64,
  size: SmallCount,
  pick: u16,
  titles_clash: Bool,
) {
  base = Workable.of(tangle(seed, size)).recipe
  mains = with_a_step_moved(with_dish(base, "eba", size))
  var main = copy Workable.of(mains[Int(pick) % mains.size]).recipe
  if titles_clash { main.title = "Monday's" }

  for written in with_a_step_moved(Recipe { ..base, title: "Friday's" }) {
    saved = Workable.of(written).recipe
    (found, problems) = outcome(Versions { base, main, edited: written })
    (expected, allowed) = outcome(Versions { base, main, edited: saved })
    expect problems.all(it => allowed.has(it))
    if problems == allowed { expect found == expected }

    // A cook who has only changed the title has no say in anything else.
    if saved.steps == base.steps { expect found == Recipe { ..main, title: "Friday's" } }
  }
}

// Returns the next main recipe, or else the variation's combination and its problems.
fn outcome(recipes: Versions<Recipe>) -> (Recipe, List<Problem>) {
  next = into_main(recipes) catch e { return (e.combined, e.problems) }
  (next.recipe, [])
}

// The next tests compare `combine` with a model, in which a recipe is a flat set of facts. There
// are few ids and values, so that the two sides often touch the same thing.
type Few = Int where 1 <= it <= 3
type Source = ingredient(Few) | step(Few)

fn Source.id(self) -> Text {
  match self {
    :ingredient(n) => "i{n}"
    :step(n) => "s{n}"
  }
}

type ExtraChange =
  | set_makes(Few)
  | set_fate(Fate)
  | set_hold(Source, Few)
  | drop_hold(Source)
  | move_hold(Source, Few)
  | move(Few)
  | drop

type Change =
  | retitle(Few)
  | rename(Few, Few)
  | measure(Few, Few)
  | set_unit(Few, Few)
  | drop_ingredient(Few)
  | reword(Few, Few)
  | set_makes(Few, Few)
  | serve(Few, Bool)
  | set_portion(Few, Source, Few)
  | drop_portion(Few, Source)
  | drop_step(Few)
  | move_ingredient(Few, Few)
  | move_step(Few, Few)
  | move_portion(Few, Source, Few)
  | extra(Few, Few, ExtraChange)

// Changing or moving something that isn't there adds it.
fn after(start: Recipe, changes: [Change]) -> Recipe {
  var result = copy start
  for change in changes {
    match change {
      :retitle(n) => result.title = "{n}"
      :rename(id, n) => result.with_ingredient(id, it => it.name = "{n}")
      :measure(id, n) => result.with_ingredient(id, it => it.amount = number("{n}"))
      :set_unit(id, n) => result.with_ingredient(id, it => it.unit = "{n}")
      :drop_ingredient(id) => result.ingredients.retain(it => it.id != "i{id}")
      :reword(id, n) => result.with_step(id, it => it.text = "{n}")
      :set_makes(id, n) => result.with_step(id, it => it.makes = "{n}")
      :serve(id, served) => result.with_step(id, it => it.served = served)
      :set_portion(id, from, n) => result.with_step(id, it => {
        at = place(edit it.takes, Take { from: from.id() })
        it.takes[at].portion = number("1/{n}")
      })
      :drop_portion(id, from) =>
        result.with_step(id, it => it.takes.retain(taken => taken.from != from.id()))
      :move_ingredient(id, to) => move(edit result.ingredients, ingredient("i{id}", "1"), to)
      :move_step(id, to) => move(edit result.steps, step("s{id}", "i1"), to)
      :move_portion(id, from, to) =>
        result.with_step(id, it => move(edit it.takes, Take { from: from.id() }, to))
      :drop_step(id) => result.steps.retain(it => it.id != "s{id}")
      :extra(id, which, how) => result.with_step(id, it => how.apply(edit it.also_makes, which))
    }
  }

  result
}

fn ExtraChange.apply(self, edit extras: List<Extra>, id: Few) {
  new = extra("e{id}", "i1")
  at = place(edit extras, new)
  match self {
    :set_makes(n) => extras[at].makes = "{n}"
    :set_fate(fate) => extras[at].fate = fate
    :set_hold(from, n) => {
      held = place(edit extras[at].holds, Take { from: from.id() })
      extras[at].holds[held].portion = number("1/{n}")
    }
    :drop_hold(from) => extras[at].holds.retain(it => it.from != from.id())
    :move_hold(from, to) => move(edit extras[at].holds, Take { from: from.id() }, to)
    :move(to) => move(edit extras, new, to)
    :drop => _ = extras.remove(at)
  }
}

// Returns where the item with this one's key is, and adds this one if there's none.
fn place<T: Part>(edit items: List<T>, new: T) -> Size {
  if items.find_where(it => it.key() == new.key()) is some(at) { return at }
  items.push(new)
  items.size - 1
}

fn move<T: Part>(edit items: List<T>, new: T, to: Few) {
  at = place(edit items, new)
  item = items.remove(at)
  items.insert(min(to - 1, items.size), item)
}

fn Recipe.with_ingredient(edit self, id: Few, change: fn(edit Ingredient)) {
  at = place(edit @ingredients, ingredient("i{id}", "1"))
  change(edit @ingredients[at])
}

fn Recipe.with_step(edit self, id: Few, change: fn(edit Step)) {
  at = place(edit @steps, step("s{id}", "i1"))
  change(edit @steps[at])
}

// Each fact is kept under the path of what it's about, and its own name. A path is an id, or for an
// extra, its step's id and its own, as in "s1/e2".
fn facts(of: Recipe) -> Map<(Text, Text), Text> {
  var found = Map<(Text, Text), Text>()
  found[("recipe", "name")] = of.title
  for it in of.ingredients {
    found[(it.id, "name")] = it.name
    found[(it.id, "amount")] = "{it.amount} {it.unit}"
  }

  for it in of.steps {
    found[(it.id, "name")] = it.makes
    found[(it.id, "text")] = it.text
    found[(it.id, "served")] = "{it.served}"
    for taken in it.takes { found[(it.id, taken.from)] = "{taken.portion}" }
    for made in it.also_makes {
      path = "{it.id}/{made.id}"
      found[(path, "name")] = made.makes
      found[(path, "fate")] = "{made.fate}"
      for held in made.holds { found[(path, held.from)] = "{held.portion}" }
    }
  }

  found
}

// The ids in each of the recipe's lists. Portions are under their step's or extra's path.
fn orders(of: Recipe) -> Map<Text, List<Text>> {
  var found = Map<Text, List<Text>>()
  found["ingredients"] = of.ingredients.map<Text>(it => it.id)
  found["steps"] = of.steps.map<Text>(it => it.id)
  for it in of.steps {
    found[it.id] = it.takes.map<Text>(taken => taken.from)
    found["{it.id}/extras"] = it.also_makes.map<Text>(made => made.id)
    for made in it.also_makes {
      found["{it.id}/{made.id}"] = made.holds.map<Text>(held => held.from)
    }
  }

  found
}

fn is_within(path: Str, outer: Str) -> Bool { path == outer or path.cut('/').0 == outer }

// The outermost thing on this path that some version lacks, which is added or removed as a whole.
fn added_or_removed(path: Str, sides: [Map<(Text, Text), Text>]) -> Text? {
  outer_first: List<Text> = [path.cut('/').0, path]
  outer_first.first_where(it => not sides.all(side => side.has((it, "name"))))
}

// Says that one id comes somewhere before another.
fn pairs(ids: [Text]) -> List<(Text, Text)> {
  var found = List<(Text, Text)>()
  for at, later in ids { found += ids[..at].map(earlier => (earlier, later)) }
  found
}

// Whether this side has turned round two things that the other side still has too.
fn rearranges(side: [Text], base: [Text], other: [Text]) -> Bool {
  pairs(side).any(((a, b)) => pairs(base).has((b, a)) and other.has(a) and other.has(b))
}

// Where the sides disagree on which of two things is first, just one of them may have chosen that.
fn orders_clash(base: [Text], main: [Text], edited: [Text]) -> Bool {
  both_rearrange = rearranges(main, base, edited) and rearranges(edited, base, main)
  pairs(main).any(((a, b)) => {
    pairs(edited).has((b, a)) and (both_rearrange or not base.has(a) or not base.has(b))
  })
}

fn check_order(side: [Text], base: [Text], other: [Text], combined: [Text]) {
  (wanted, found) = (side.filter(id => combined.has(id)), combined.filter(id => side.has(id)))
  if rearranges(side, base, other) or not rearranges(other, base, side) { expect found == wanted }

  // What this side added comes after just the things that it did, or else next to the last of them.
  for at, id in wanted {
    if not base.has(id) and not other.has(id) {
      earlier = found[..found.find(id) else panic("it's in both")]
      expect earlier.sorted() == wanted[..at].sorted() or earlier.last() == wanted[..at].last()
    }
  }
}

// A side wants each pair as it has it, unless it left that pair alone and the other turned it
// round.
fn wishes(side: [Text], base: [Text], other: [Text]) -> List<(Text, Text)> {
  pairs(side).filter(((a, b)) => not (pairs(base).has((a, b)) and pairs(other).has((b, a))))
}

// Whether these ids have an order with all of these pairs.
fn can_grant(wanted: [(Text, Text)], ids: [Text]) -> Bool {
  first =
    ids.first_where(id => not ids.any(other => wanted.has((other, id)))) else return ids.is_empty()
  can_grant(wanted, ids.filter(id => id != first))
}

// If any order would please both cooks, then the combination's does.
fn check_both_orders(base: [Text], main: [Text], edited: [Text], combined: [Text]) {
  wanted = wishes(main, base, edited) + wishes(edited, base, main)
  if can_grant(wanted, combined) {
    expect not pairs(combined).any(((a, b)) => wanted.has((b, a)))
  }
}

// The ingredients that would get a name, amount and unit that neither side has together.
fn mixed_up(recipes: Versions<Recipe>) -> List<Text> {
  (base, main, edited) = (facts(recipes.base), facts(recipes.main), facts(recipes.edited))
  recipes.base.ingredients.map<Text>(it => it.id).filter(id => {
    keys: List<(Text, Text)> = [(id, "name"), (id, "amount")]
    merged = keys.map<Text?>(key => if differ(base, edited, [key]) {
      edited.get(key)
    } else {
      main.get(key)
    })

    added_or_removed(id, [base, main, edited]) is none
      and [main, edited].all(side => keys.map<Text?>(key => side.get(key)) != merged)
  })
}

fn ingredient_ids(of: Recipe) -> Set<Text> { Set.of(of.ingredients.map<Text>(it => it.id)) }

// The ingredients that both sides remove, if each adds one whose id the other doesn't have.
fn replaced_twice(recipes: Versions<Recipe>) -> List<Text> {
  Versions { base, main, edited } = recipes.map(it => ingredient_ids(it))
  each_adds = not base.union(edited).has_all(main) and not base.union(main).has_all(edited)
  if each_adds { base.difference(main.union(edited)).keys() } else { [] }
}

// What only the edit adds, if only the main recipe adds something of the same name.
fn named_twice(recipes: Versions<Recipe>) -> List<Text> {
  Versions { base, main, edited } = recipes.map(it => ingredient_ids(it))
  (theirs, mine) = (facts(recipes.main), facts(recipes.edited))
  names = main.difference(base.union(edited)).keys().map<Text?>(id => theirs.get((id, "name")))
  edited.difference(base.union(main)).keys().filter(id => names.has(mine.get((id, "name"))))
}

// The paths to which this side has moved an extra that the other has removed.
fn moved_from_under(side: Recipe, base: Recipe, other: Recipe) -> List<Text> {
  (was, theirs) = (extra_paths(base), extra_paths(other))
  extra_paths(side).filter(path => {
    ending = "/{path.cut('/').1 else panic("it's an extra's path")}"
    not was.has(path)
      and was.any(it => it.ends_with(ending))
      and not theirs.any(it => it.ends_with(ending))
  })
}

fn extra_paths(of: Recipe) -> List<Text> {
  facts(of).keys().filter(key => key.1 == "fate").map(key => key.0)
}

fn check_against_model(recipes: Versions<Recipe>) {
  (base, main, edited) = (facts(recipes.base), facts(recipes.main), facts(recipes.edited))
  (sides, keys) = ([base, main, edited], base.keys() + main.keys() + edited.keys())
  lists = (orders(recipes.base), orders(recipes.main), orders(recipes.edited))

  // Two sides clash if they give a fact different new values, or if one adds or removes a thing
  // that the other has also touched, and they don't end up agreeing about it.
  facts_clash = keys.any(key => {
    whole = added_or_removed(key.0, sides)
    compared =
      keys.filter(other => if whole is some(it) { is_within(other.0, it) } else { other == key })
    differ(base, main, compared)
      and differ(base, edited, compared)
      and differ(main, edited, compared)
  })

  lists_clash = (lists.1.keys() + lists.2.keys()).any(name => {
    match (lists.0.get(name), lists.1.get(name), lists.2.get(name)) {
      (some(was), some(theirs), some(mine)) => orders_clash(was, theirs, mine)
      (was, theirs, mine) => was != theirs and was != mine and theirs != mine
    }
  })

  // The combination has all of each of these as the edit has it.
  disputed = mixed_up(recipes)
    + replaced_twice(recipes)
    + named_twice(recipes)
    + moved_from_under(recipes.main, recipes.base, recipes.edited)
    + moved_from_under(recipes.edited, recipes.base, recipes.main)
  is_clash = facts_clash or lists_clash or not disputed.is_empty()
  combined = combine(recipes)
  expect combined.clashes.is_empty() != is_clash
  expect disputed.all(path => combined.clashes.any(it => it.about == (path.cut('/').1 else path)))

  // Even a variation's combination has nothing twice, so it can be merged in its turn.
  expect orders(combined.recipe).all((_, ids) => Set.of(ids).size == ids.size)

  // A keeper may accept a clash as it is, so it has all of the edit's changes, and the main
  // recipe's wherever the edit left things alone.
  found = facts(combined.recipe)
  for key in keys + found.keys() {
    is_edited = if disputed.has(key.0) {
      true
    } else if added_or_removed(key.0, sides) is some(whole) {
      differ(base, edited, keys.filter(other => is_within(other.0, whole)))
        or (lists.0.keys() + lists.2.keys()).any(
          it => is_within(it, whole) and lists.0.get(it) != lists.2.get(it)
        )
    } else {
      differ(base, edited, [key])
    }

    expect found.get(key) == if is_edited { edited.get(key) } else { main.get(key) }
  }

  if is_clash { return }

  for key in keys + found.keys() {
    expect found.get(key)
      == if differ(base, edited, [key]) { edited.get(key) } else { main.get(key) }
  }

  for name, ids in orders(combined.recipe) {
    (was, theirs, mine) = (ids_in(lists.0, name), ids_in(lists.1, name), ids_in(lists.2, name))
    check_order(theirs, was, mine, ids)
    check_order(mine, was, theirs, ids)
    check_both_orders(was, theirs, mine, ids)
  }
}

fn ids_in(lists: Map<Text, List<Text>>, name: Str) -> List<Text> { lists.get(name) else [] }

test "every change of both sides is kept, unless they clash" (
  history: [Change],
  theirs: [Change],
  mine: [Change],
) {
  start = after(Recipe { title: "1", ingredients: [], steps: [] }, history)
  check_against_model(Versions {
    base: start,
    main: after(start, theirs.first_items(4)),
    edited: after(start, mine.first_items(4)),
  })
}

test "every way for two cooks to change one ingredient agrees with the model" {
  base = after(with_steps([]), [:rename(1, 1)])
  changes: List<Change> = [
    :rename(1, 2),
    :rename(1, 3),
    :measure(1, 2),
    :measure(1, 3),
    :set_unit(1, 1),
    :drop_ingredient(1),
  ]
  sides = changes.flat_map(first => changes.map(second => after(base, [first, second])))
  for main in sides {
    for edited in sides { check_against_model(Versions { base, main, edited }) }
  }
}

fn with_ingredients(ids: [Text]) -> Recipe {
  Recipe { ..with_steps([]), ingredients: ids.map(id => ingredient(id, "1")) }
}

test "every way for two cooks to add, remove and rearrange three ingredients agrees with the model" {
  ids: List<Text> = ["a", "b", "c"]
  base = with_ingredients(ids[..each(0..=3)])
  sides = arrangements(ids).map(it => with_ingredients(it))
  for main in sides {
    for edited in sides { check_against_model(Versions { base, main, edited }) }
  }
}

test "a clash over a substitute names up to ten things that only each cook added" {
  var main = with_ingredients(["oil", "meat"])
  main.ingredients[1].name = "goat"
  edited = with_ingredients(["oil"] + List.filled_by<Text>(12, n => "{n}"))
  combined = combine(Versions { base: with_ingredients(["beef"]), main, edited })
  expect combined.clashes.map(it => it.message) == [
    "Both cooks have removed beef. The main recipe adds goat (meat), "
      + "and the edit adds 0, 1, 2, 3, 4, 5, 6, 7, 8, 9 and 2 more.",
  ]
}

// Each row is one thing, as phones may write it.
const spellings: List<List<Text>> = [
  ["salt", "Salt", "SALT "],
  ["sea salt", "Sea salt", "Sea Salt"],
  ["\u{1eb9}ja", "\u{1eb8}JA", "E\u{323}ja"],
  ["eja", "Eja", "EJA"],
]

type UpToFour = Int where 1 <= it <= 4
data Addition { id: UpToFour, thing: UpToFour, spelling: Few }

fn with_additions(start: Recipe, additions: [Addition]) -> Recipe {
  var result = copy start
  for Addition { id, thing, spelling } in additions.first_items(3) {
    name = spellings[thing - 1][spelling - 1]
    _ = place(edit result.ingredients, Ingredient { ..ingredient("i{id}", "1"), name })
  }

  result
}

fn is_same_thing(a: Ingredient, b: Ingredient) -> Bool {
  spellings.any(row => row.has(a.name) and row.has(b.name))
}

test "a thing is in the pot twice with no clash just if one cook had it twice" (
  history: Addition?,
  theirs: [Addition],
  mine: [Addition],
) {
  base = with_additions(with_steps([]), if history is some(it) { [it] } else { [] })
  (main, edited) = (with_additions(base, theirs), with_additions(base, mine))
  Combination { recipe: combined, clashes } = combine(Versions { base, main, edited })
  cooks = [ingredient_ids(main), ingredient_ids(edited)]
  expect ingredient_ids(combined) == cooks[0].union(cooks[1])

  // An id that both have added may clash for another reason.
  for added in edited.ingredients.filter(it => not cooks[0].has(it.id)) {
    is_doubled = combined.ingredients.any(it => {
      is_same_thing(it, added) and not cooks.any(ids => ids.has(it.id) and ids.has(added.id))
    })

    expect clashes.count(it => it.about == added.id) == if is_doubled { 1 } else { 0 }
  }
}

fn after_extras(start: Recipe, changes: [(Few, ExtraChange)]) -> Recipe {
  after(start, changes.map(((which, how)) => Change.extra(1, which, how)))
}

test "when both sides change one step's extras, every change is kept, unless they clash" (
  history: [(Few, ExtraChange)],
  theirs: [(Few, ExtraChange)],
  mine: [(Few, ExtraChange)],
) {
  start = after_extras(with_steps(["s1"]), history)
  check_against_model(Versions {
    base: start,
    main: after_extras(start, theirs.first_items(4)),
    edited: after_extras(start, mine.first_items(4)),
  })
}

test "every way for two cooks to move or remove an extra and its step agrees with the model" {
  var sides = List<Recipe>()
  for ids in arrangements(["s1", "s2", "s3"]).filter(it => it.is_sorted()) {
    sides.push(with_steps(ids))
    for at in 0..ids.size {
      for fate in [Fate.served, Fate.discarded] {
        var side = with_steps(ids)
        side.steps[at].also_makes = [extra("e1", "i1", fate)]
        sides.push(side)
      }
    }
  }

  var base = with_steps(["s1", "s2"])
  base.steps[0].also_makes = [extra("e1", "i1", :served)]
  for main in sides {
    for edited in sides { check_against_model(Versions { base, main, edited }) }
  }
}

// Every list of some of these ids, in every order.
fn arrangements(ids: [Text]) -> List<List<Text>> {
  var found: List<List<Text>> = [[]]
  for first in ids {
    found += arrangements(ids.filter(id => id != first)).map(rest => [first] + rest)
  }

  found
}

fn with_steps(ids: [Text]) -> Recipe {
  Recipe { title: "1", ingredients: [], steps: ids.map(id => step(id, "")) }
}

test "every way for two cooks to add, remove and rearrange four steps agrees with the model" {
  set_time_limit(120s)
  ids: List<Text> = ["a", "b", "c", "d"]
  base = with_steps(ids[..each(0..=4)])
  sides = arrangements(ids).map(it => with_steps(it))
  for main in sides {
    for edited in sides { check_against_model(Versions { base, main, edited }) }
  }
}

fn differ(a: Map<(Text, Text), Text>, b: Map<(Text, Text), Text>, keys: [(Text, Text)]) -> Bool {
  keys.any(key => a.get(key) != b.get(key))
}

test "if only one side changed, or both did the same, that's the result, in its order" (
  history: [Change],
  changes: [Change],
  is_reversed: Bool,
) {
  base = after(egusi(), history)
  var new = after(base, changes)
  if is_reversed { new.steps.reverse() }
  for (main, edited) in [(base, new), (new, base), (new, new)] {
    expect combine(Versions { base, main, edited }) == Combination { recipe: new, clashes: [] }
  }
}

// The rest draws two edits that always balance together, so only the order of steps is at stake.
// Every step is a dish of its own. One waits for another by taking an extra from it.
data Menu { ids: List<Text>, waits: List<(Text, Text)> = [] }

fn Menu.recipe(self) -> Recipe {
  steps = @ids.map(id => {
    var made = step(id, "raw-{id}", served: true)

    // Adding the same portions in different orders would be a clash of its own.
    for (earlier, later) in @waits.sorted() {
      if earlier == id {
        made.also_makes.push(extra("{id}-for-{later}", "raw-{id}:1/10"))
      }

      if later == id { made.takes += takes("{earlier}-for-{id}") }
    }

    made
  })

  Recipe { title: "Menu", ingredients: @ids.sorted().map(id => ingredient("raw-{id}", "1")), steps }
}

// A cook may rearrange the steps, adds up to two, and has some wait for earlier ones. No step waits
// for e, or e for any, so that it can be removed without a clash.
fn Menu.edited_by(self, cook: Str, edit rng: random.Rng) -> Menu {
  var ids = copy @ids
  if rng.below(2) == 0 { rng.shuffle(edit ids) }
  for n in 0..rng.below(3) { ids.insert(rng.below(ids.size + 1), "{cook}{n}") }
  waits = pairs(ids.filter(id => id != "e")).filter(_ => rng.below(5) == 0)
  Menu { ids, waits }
}

fn two_menus(edit rng: random.Rng) -> Versions<Menu> {
  base = Menu { ids: ["a", "b", "c", "d", "e"] }
  var bola = base.edited_by("x", edit rng), chidi = base.edited_by("y", edit rng)
  if rng.below(4) == 0 { bola.ids.retain(id => id != "e") }
  if rng.below(2) == 0 { swap(edit bola, edit chidi) }
  Versions { base, main: bola, edited: chidi }
}

fn step_ids(of: Recipe) -> List<Text> { of.steps.map<Text>(it => it.id) }

// Each pair of steps that both cooks kept, as this side has them, if it has rearranged those.
fn new_order(side: Menu, base: Menu, other: Menu) -> List<(Text, Text)> {
  if not rearranges(side.ids, base.ids, other.ids) { return [] }
  pairs(side.ids.filter(id => base.ids.has(id) and other.ids.has(id)))
}

fn has_order(merged: Recipe, wanted: [(Text, Text)]) -> Bool {
  found = pairs(step_ids(merged))
  wanted.all(it => found.has(it))
}

test "a cook's new order is in the main recipe, and it's a clash just if no order can have it" (
  seed: u64,
) {
  var rng = random.new(seed)
  for _ in 0..20 {
    menus = two_menus(edit rng)
    Versions { base, main, edited } = menus
    wanted = new_order(main, base, edited) + new_order(edited, base, main)
    can_cook = can_grant(wanted + main.waits + edited.waits, main.ids + edited.ids)
    var recipes = menus.map(it => it.recipe())
    (merged, problems) = outcome(recipes)
    expect problems.any(it => it.kind is :clash) != can_cook
    if not can_cook { continue }
    expect problems.is_empty() and has_order(merged, wanted)

    // If the edit has to wait as a variation, accepting it gives the same steps.
    recipes.main.title = "Monday's"
    recipes.edited.title = "Friday's"
    accepted = Versions { base: recipes.main, main: recipes.main, edited: outcome(recipes).0 }
    expect into_main(accepted).recipe.steps == merged.steps
  }
}

test "a variation's new order is kept, once the main recipe's steps no longer wait" (seed: u64) {
  var rng = random.new(seed)
  for _ in 0..20 {
    menus = two_menus(edit rng)
    recipes = menus.map(it => it.recipe())
    (combined, problems) = outcome(recipes)
    if problems.is_empty() { continue }

    since = Menu { ids: menus.main.ids }.recipe()
    accepted = into_main(Versions { base: recipes.main, main: since, edited: combined })
    expect has_order(accepted.recipe, new_order(menus.edited, menus.base, menus.main))
  }
}

fn menu(ids: Str, waits: List<(Text, Text)> = []) -> Recipe {
  Menu { ids: ids.words().map<Text>(id => id), waits }.recipe()
}

test "only what a moved step waits for is brought forward" {
  moved = menu("b x a c")
  longer = menu("a soak wash b c y", [("soak", "wash"), ("wash", "b")])
  (main, edited) = each((moved, longer), (longer, moved))
  merged = into_main(Versions { base: menu("a b c"), main, edited }).recipe
  expect step_ids(merged).join(" ") == "soak wash b x a c y"
}

test "a move that can't be cooked is no clash when another cook puts a step in between" {
  (base, edited) = (menu("a b", [("a", "b")]), menu("b a", [("a", "b")]))
  main = menu("a x b", [("a", "x"), ("x", "b")])
  expect into_main(Versions { base, main, edited }).recipe == main
}

test "a variation has its cook's move, if the main recipe has taken away what was in its way" {
  base = menu("a b c", [("a", "c")])
  main = Recipe { ..menu("a b c"), title: "Monday's" }
  edited = Recipe { ..menu("c b a", [("a", "c")]), title: "Friday's" }

  // Sorting by all that the edit takes would give "b a c", with no more clashes than this.
  (combined, problems) = outcome(Versions { base, main, edited })
  expect problems.size == 1 and step_ids(combined).join(" ") == "c b a"
}

test "two new orders are one clash, though neither can be cooked with the other's edit" {
  (main, edited) = (menu("b a c", [("b", "a")]), menu("a c b"))
  expect outcome(Versions { base: menu("a b c"), main, edited }).1.map(it => it.message)
    == ["The edit and the main recipe have changed the order of the steps in different ways."]
}

test "an edit's own circle isn't a clash, whoever has rearranged the steps" {
  (main_ids, edited_ids) = each(("a b c", "c a b"), ("c a b", "a b c"))
  edited = menu(edited_ids, [("a", "b"), ("b", "a")])
  (_, problems) = outcome(Versions { base: menu("a b c"), main: menu(main_ids), edited })
  expect problems.map(it => it.kind) == [:circular]
}

test "the main recipe's new order stays, even if an edit's steps aren't written in a workable one" (
  seed: u64,
) {
  var rng = random.new(seed)
  for _ in 0..20 {
    var menus = two_menus(edit rng)
    menus.edited.ids.sort_by(id => id.size)  // What's added goes last.
    (merged, problems) = outcome(menus.map(it => it.recipe()))
    if problems.is_empty() {
      expect has_order(merged, new_order(menus.main, menus.base, menus.edited))
    }
  }
}
