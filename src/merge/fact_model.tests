// A model of a merge, in which a recipe is a flat set of facts.
import ../merge { Versions }
import ../problem { Problem }
import ../recipe { Recipe }
import ./list_model { check_both_orders, check_order, orders_clash }

// The path of what a fact is about, and the fact's own name. A path is an id, or for an extra, its
// step's id and its own, as in "s1/e2".
type Fact = (Text, Text)

data Flat { facts: Map<Fact, Text>, lists: Map<Text, List<Text>> }
data Sides { base: Flat, main: Flat, edited: Flat }

// Checks what a merge made of these recipes, and the clashes that it reported.
pub fn check_against_model(recipes: Versions<Recipe>, combined: Recipe, clashes: [Problem]) {
  sides = Sides {
    base: Flat.of(recipes.base),
    main: Flat.of(recipes.main),
    edited: Flat.of(recipes.edited),
  }

  disputed = disputed_paths(sides)
  is_clash = facts_clash(sides) or lists_clash(sides) or not disputed.is_empty()
  expect clashes.is_empty() != is_clash
  expect disputed.all(path => clashes.any(it => it.about == (path.cut('/').1 else path)))

  found = Flat.of(combined)
  check_nothing_twice(found)
  check_edit_wins(sides, disputed, found)
  if is_clash { return }
  check_both_changes(sides, found)
  check_orders(sides, found)
}

// What clashes

// Two sides clash if they give a fact different new values, or if one adds or removes a thing that
// the other has also touched, and they don't end up agreeing about it.
fn facts_clash(sides: Sides) -> Bool {
  Sides { base, main, edited } = sides
  keys = sides.keys()
  keys.any(key => {
    whole = sides.added_or_removed(key.0)
    compared =
      keys.filter(other => if whole is some(it) { is_within(other.0, it) } else { other == key })
    differ(base, main, compared)
      and differ(base, edited, compared)
      and differ(main, edited, compared)
  })
}

fn lists_clash(sides: Sides) -> Bool {
  Sides { base, main, edited } = sides
  (main.lists.keys() + edited.lists.keys()).any(name => {
    match (base.lists.get(name), main.lists.get(name), edited.lists.get(name)) {
      (some(was), some(theirs), some(mine)) => orders_clash(was, theirs, mine)
      (was, theirs, mine) => was != theirs and was != mine and theirs != mine
    }
  })
}

// The things that clash though no one fact does.
fn disputed_paths(sides: Sides) -> List<Text> {
  mixed_up(sides)
    + replaced_twice(sides)
    + named_twice(sides)
    + moved_from_under(sides.main, sides.base, sides.edited)
    + moved_from_under(sides.edited, sides.base, sides.main)
}

// The ingredients that would get a name, amount and unit that neither side has together.
fn mixed_up(sides: Sides) -> List<Text> {
  sides.base.ids_in("ingredients").filter(id => {
    keys: List<Fact> = [(id, "name"), (id, "amount")]
    merged = keys.map<Text?>(key => sides.merged(key))
    sides.added_or_removed(id) is none
      and keys.map<Text?>(key => sides.main.facts.get(key)) != merged
      and keys.map<Text?>(key => sides.edited.facts.get(key)) != merged
  })
}

// The ingredients that both sides remove, if each adds one whose id the other doesn't have.
fn replaced_twice(sides: Sides) -> List<Text> {
  (base, main, edited) = sides.ingredient_ids()
  each_adds = not base.union(edited).has_all(main) and not base.union(main).has_all(edited)
  if each_adds { base.difference(main.union(edited)).keys() } else { [] }
}

// What only the edit adds, if only the main recipe adds something of the same name.
fn named_twice(sides: Sides) -> List<Text> {
  (base, main, edited) = sides.ingredient_ids()
  (theirs, mine) = (sides.main.facts, sides.edited.facts)
  names = main.difference(base.union(edited)).keys().map<Text?>(id => theirs.get((id, "name")))
  edited.difference(base.union(main)).keys().filter(id => names.has(mine.get((id, "name"))))
}

// The paths to which this side has moved an extra that the other has removed.
fn moved_from_under(side: Flat, base: Flat, other: Flat) -> List<Text> {
  (was, theirs) = (base.extra_paths(), other.extra_paths())
  side.extra_paths().filter(path => {
    ending = "/{path.cut('/').1 else panic("it's an extra's path")}"
    not was.has(path)
      and was.any(it => it.ends_with(ending))
      and not theirs.any(it => it.ends_with(ending))
  })
}

// What the combination has

// Even a variation's combination has nothing twice, so it can be merged in its turn.
fn check_nothing_twice(found: Flat) {
  expect found.lists.all((_, ids) => Set.of(ids).size == ids.size)
}

// A keeper may accept a clash as it is, so it has all of the edit's changes, and the main recipe's
// wherever the edit left things alone. It has all of a disputed thing as the edit has it.
fn check_edit_wins(sides: Sides, disputed: [Text], found: Flat) {
  Sides { base, main, edited } = sides
  keys = sides.keys()
  for key in keys + found.facts.keys() {
    is_edited = if disputed.has(key.0) {
      true
    } else if sides.added_or_removed(key.0) is some(whole) {
      differ(base, edited, keys.filter(other => is_within(other.0, whole)))
        or (base.lists.keys() + edited.lists.keys()).any(
          it => is_within(it, whole) and base.lists.get(it) != edited.lists.get(it)
        )
    } else {
      differ(base, edited, [key])
    }

    expect found.facts.get(key)
      == if is_edited { edited.facts.get(key) } else { main.facts.get(key) }
  }
}

// With no clash, each fact is as the side that changed it has it, even in what's added or removed.
fn check_both_changes(sides: Sides, found: Flat) {
  for key in sides.keys() + found.facts.keys() { expect found.facts.get(key) == sides.merged(key) }
}

fn check_orders(sides: Sides, found: Flat) {
  for name, ids in found.lists {
    (was, theirs, mine) =
      (sides.base.ids_in(name), sides.main.ids_in(name), sides.edited.ids_in(name))
    check_order(theirs, was, mine, ids)
    check_order(mine, was, theirs, ids)
    check_both_orders(was, theirs, mine, ids)
  }
}

// A recipe as facts

fn Flat.of(written: Recipe) -> Flat { Flat { facts: facts_of(written), lists: lists_of(written) } }

fn facts_of(of: Recipe) -> Map<Fact, Text> {
  var found = Map<Fact, Text>()
  found[("recipe", "name")] = of.title
  for it in of.ingredients {
    found[(it.id, "name")] = it.name
    found[(it.id, "amount")] = "{it.amount} {it.unit}"
  }

  for it in of.steps {
    found[(it.id, "name")] = it.makes
    found[(it.id, "text")] = it.text
    found[(it.id, "served")] = "{it.served}"
    for taken in it.takes { found[(it.id, taken.from)] = "{taken.portion}" }
    for made in it.also_makes {
      path = "{it.id}/{made.id}"
      found[(path, "name")] = made.makes
      found[(path, "fate")] = "{made.fate}"
      for held in made.holds { found[(path, held.from)] = "{held.portion}" }
    }
  }

  found
}

// The ids in each of the recipe's lists. Portions are under their step's or extra's path.
fn lists_of(of: Recipe) -> Map<Text, List<Text>> {
  var found = Map<Text, List<Text>>()
  found["ingredients"] = of.ingredients.map<Text>(it => it.id)
  found["steps"] = of.steps.map<Text>(it => it.id)
  for it in of.steps {
    found[it.id] = it.takes.map<Text>(taken => taken.from)
    found["{it.id}/extras"] = it.also_makes.map<Text>(made => made.id)
    for made in it.also_makes {
      found["{it.id}/{made.id}"] = made.holds.map<Text>(held => held.from)
    }
  }

  found
}

fn Flat.ids_in(self, list: Str) -> List<Text> { @lists.get(list) else [] }

fn Flat.extra_paths(self) -> List<Text> {
  @facts.keys().filter(key => key.1 == "fate").map(key => key.0)
}

fn differ(a: Flat, b: Flat, keys: [Fact]) -> Bool {
  keys.any(key => a.facts.get(key) != b.facts.get(key))
}

fn is_within(path: Str, outer: Str) -> Bool { path == outer or path.cut('/').0 == outer }

fn Sides.keys(self) -> List<Fact> {
  @base.facts.keys() + @main.facts.keys() + @edited.facts.keys()
}

// The fact as the edit has it, if that changed it, or else as the main recipe does.
fn Sides.merged(self, key: Fact) -> Text? {
  if differ(@base, @edited, [key]) { @edited.facts.get(key) } else { @main.facts.get(key) }
}

// The outermost thing on this path that some version lacks, which is added or removed as a whole.
fn Sides.added_or_removed(self, path: Str) -> Text? {
  outer_first: List<Text> = [path.cut('/').0, path]
  outer_first.first_where(it => {
    name: Fact = (it, "name")
    not (@base.facts.has(name) and @main.facts.has(name) and @edited.facts.has(name))
  })
}

fn Sides.ingredient_ids(self) -> (Set<Text>, Set<Text>, Set<Text>) {
  (
    Set.of(@base.ids_in("ingredients")),
    Set.of(@main.ids_in("ingredients")),
    Set.of(@edited.ids_in("ingredients")),
  )
}
