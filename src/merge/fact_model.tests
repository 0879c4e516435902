// A model of a merge, in which a recipe is a flat set of facts.
import ../merge { Versions }
import ../problem { Problem }
import ../recipe { Recipe }
import ./list_model { check_both_orders, check_order, orders_clash }

// Each fact is kept under the path of what it's about, and its own name. A path is an id, or for an
// extra, its step's id and its own, as in "s1/e2".
fn facts(of: Recipe) -> Map<(Text, Text), Text> {
  var found = Map<(Text, Text), Text>()
  found[("recipe", "name")] = of.title
  for it in of.ingredients {
    found[(it.id, "name")] = it.name
    found[(it.id, "amount")] = "{it.amount} {it.unit}"
  }

  for it in of.steps {
    found[(it.id, "name")] = it.makes
    found[(it.id, "text")] = it.text
    found[(it.id, "served")] = "{it.served}"
    for taken in it.takes { found[(it.id, taken.from)] = "{taken.portion}" }
    for made in it.also_makes {
      path = "{it.id}/{made.id}"
      found[(path, "name")] = made.makes
      found[(path, "fate")] = "{made.fate}"
      for held in made.holds { found[(path, held.from)] = "{held.portion}" }
    }
  }

  found
}

// The ids in each of the recipe's lists. Portions are under their step's or extra's path.
fn orders(of: Recipe) -> Map<Text, List<Text>> {
  var found = Map<Text, List<Text>>()
  found["ingredients"] = of.ingredients.map<Text>(it => it.id)
  found["steps"] = of.steps.map<Text>(it => it.id)
  for it in of.steps {
    found[it.id] = it.takes.map<Text>(taken => taken.from)
    found["{it.id}/extras"] = it.also_makes.map<Text>(made => made.id)
    for made in it.also_makes {
      found["{it.id}/{made.id}"] = made.holds.map<Text>(held => held.from)
    }
  }

  found
}

fn ids_in(lists: Map<Text, List<Text>>, name: Str) -> List<Text> { lists.get(name) else [] }

fn differ(a: Map<(Text, Text), Text>, b: Map<(Text, Text), Text>, keys: [(Text, Text)]) -> Bool {
  keys.any(key => a.get(key) != b.get(key))
}

fn is_within(path: Str, outer: Str) -> Bool { path == outer or path.cut('/').0 == outer }

// The outermost thing on this path that some version lacks, which is added or removed as a whole.
fn added_or_removed(path: Str, sides: [Map<(Text, Text), Text>]) -> Text? {
  outer_first: List<Text> = [path.cut('/').0, path]
  outer_first.first_where(it => not sides.all(side => side.has((it, "name"))))
}

// The ingredients that would get a name, amount and unit that neither side has together.
fn mixed_up(recipes: Versions<Recipe>) -> List<Text> {
  (base, main, edited) = (facts(recipes.base), facts(recipes.main), facts(recipes.edited))
  recipes.base.ingredients.map<Text>(it => it.id).filter(id => {
    keys: List<(Text, Text)> = [(id, "name"), (id, "amount")]
    merged = keys.map<Text?>(key => if differ(base, edited, [key]) {
      edited.get(key)
    } else {
      main.get(key)
    })

    added_or_removed(id, [base, main, edited]) is none
      and [main, edited].all(side => keys.map<Text?>(key => side.get(key)) != merged)
  })
}

pub fn ingredient_ids(of: Recipe) -> Set<Text> { Set.of(of.ingredients.map<Text>(it => it.id)) }

// The ingredients that both sides remove, if each adds one whose id the other doesn't have.
fn replaced_twice(recipes: Versions<Recipe>) -> List<Text> {
  (base, main, edited) =
    (ingredient_ids(recipes.base), ingredient_ids(recipes.main), ingredient_ids(recipes.edited))
  each_adds = not base.union(edited).has_all(main) and not base.union(main).has_all(edited)
  if each_adds { base.difference(main.union(edited)).keys() } else { [] }
}

// What only the edit adds, if only the main recipe adds something of the same name.
fn named_twice(recipes: Versions<Recipe>) -> List<Text> {
  (base, main, edited) =
    (ingredient_ids(recipes.base), ingredient_ids(recipes.main), ingredient_ids(recipes.edited))
  (theirs, mine) = (facts(recipes.main), facts(recipes.edited))
  names = main.difference(base.union(edited)).keys().map<Text?>(id => theirs.get((id, "name")))
  edited.difference(base.union(main)).keys().filter(id => names.has(mine.get((id, "name"))))
}

// The paths to which this side has moved an extra that the other has removed.
fn moved_from_under(side: Recipe, base: Recipe, other: Recipe) -> List<Text> {
  (was, theirs) = (extra_paths(base), extra_paths(other))
  extra_paths(side).filter(path => {
    ending = "/{path.cut('/').1 else panic("it's an extra's path")}"
    not was.has(path)
      and was.any(it => it.ends_with(ending))
      and not theirs.any(it => it.ends_with(ending))
  })
}

fn extra_paths(of: Recipe) -> List<Text> {
  facts(of).keys().filter(key => key.1 == "fate").map(key => key.0)
}

pub fn check_against_model(recipes: Versions<Recipe>, combined: Recipe, clashes: [Problem]) {
  (base, main, edited) = (facts(recipes.base), facts(recipes.main), facts(recipes.edited))
  (sides, keys) = ([base, main, edited], base.keys() + main.keys() + edited.keys())
  lists = (orders(recipes.base), orders(recipes.main), orders(recipes.edited))

  // Two sides clash if they give a fact different new values, or if one adds or removes a thing
  // that the other has also touched, and they don't end up agreeing about it.
  facts_clash = keys.any(key => {
    whole = added_or_removed(key.0, sides)
    compared =
      keys.filter(other => if whole is some(it) { is_within(other.0, it) } else { other == key })
    differ(base, main, compared)
      and differ(base, edited, compared)
      and differ(main, edited, compared)
  })

  lists_clash = (lists.1.keys() + lists.2.keys()).any(name => {
    match (lists.0.get(name), lists.1.get(name), lists.2.get(name)) {
      (some(was), some(theirs), some(mine)) => orders_clash(was, theirs, mine)
      (was, theirs, mine) => was != theirs and was != mine and theirs != mine
    }
  })

  // The combination has all of each of these as the edit has it.
  disputed = mixed_up(recipes)
    + replaced_twice(recipes)
    + named_twice(recipes)
    + moved_from_under(recipes.main, recipes.base, recipes.edited)
    + moved_from_under(recipes.edited, recipes.base, recipes.main)
  is_clash = facts_clash or lists_clash or not disputed.is_empty()
  expect clashes.is_empty() != is_clash
  expect disputed.all(path => clashes.any(it => it.about == (path.cut('/').1 else path)))

  // Even a variation's combination has nothing twice, so it can be merged in its turn.
  expect orders(combined).all((_, ids) => Set.of(ids).size == ids.size)

  // A keeper may accept a clash as it is, so it has all of the edit's changes, and the main
  // recipe's wherever the edit left things alone.
  found = facts(combined)
  for key in keys + found.keys() {
    is_edited = if disputed.has(key.0) {
      true
    } else if added_or_removed(key.0, sides) is some(whole) {
      differ(base, edited, keys.filter(other => is_within(other.0, whole)))
        or (lists.0.keys() + lists.2.keys()).any(
          it => is_within(it, whole) and lists.0.get(it) != lists.2.get(it)
        )
    } else {
      differ(base, edited, [key])
    }

    expect found.get(key) == if is_edited { edited.get(key) } else { main.get(key) }
  }

  if is_clash { return }

  for key in keys + found.keys() {
    expect found.get(key)
      == if differ(base, edited, [key]) { edited.get(key) } else { main.get(key) }
  }

  for name, ids in orders(combined) {
    (was, theirs, mine) = (ids_in(lists.0, name), ids_in(lists.1, name), ids_in(lists.2, name))
    check_order(theirs, was, mine, ids)
    check_order(mine, was, theirs, ids)
    check_both_orders(was, theirs, mine, ids)
  }
}
