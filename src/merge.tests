import ./samples { egusi, ingredient, number, step, takes }

fn changed(change: fn(edit Recipe)) -> Recipe {
  var result = egusi()
  change(edit result)
  result
}

fn both(main: fn(edit Recipe), edited: fn(edit Recipe)) -> Combination {
  combine(Versions { base: egusi(), main: changed(main), edited: changed(edited) })
}

fn Combination.clashes_on(self, what: Str) -> Bool {
  @clashes.map(it => it.message)
    == ["The edit and the main recipe have changed {what} in different ways."]
}

test "changes to different fields of one step are both kept" {
  combined = both(it => it.steps[0].text = "Boil.", it => it.steps[0].takes += takes("egusi"))
  expect combined.clashes.is_empty()
  expect combined.recipe == changed(it => {
    it.steps[0].text = "Boil."
    it.steps[0].takes += takes("egusi")
  })
}

test "an amount isn't combined with another cook's unit" {
  combined =
    both(it => it.ingredients[0].unit = "kg", it => it.ingredients[0].amount = number("600"))
  expect combined.clashes_on("the amount of beef")
  expect combined.recipe.ingredients[0] == ingredient("beef", "600", "g")
}

test "removing what the other side changed is a clash, whichever came first" {
  expect both(it => it.steps[1].text = "Fry.", it => _ = it.steps.remove(1)).clashes_on("paste")
  expect both(it => _ = it.steps.remove(1), it => it.steps[1].text = "Fry.").clashes_on("paste")
  expect both(
    it => it.steps[0].takes = takes("beef"),
    it => it.steps[0].takes = takes("beef onions"),
  ).clashes_on("onions in stock")
}

test "one side's new order is kept, with the other's new step in its place" {
  rearranged = changed(it => it.steps.reverse())
  longer = changed(it => it.steps.insert(2, step("fish", "beef")))
  (main, edited) = each((rearranged, longer), (longer, rearranged))
  combined = combine(Versions { base: egusi(), main, edited })
  expect combined.clashes.is_empty()
  expect combined.recipe.steps.map(it => it.id) == ["soup", "paste", "fish", "stock"]
}

test "two new orders clash" {
  expect both(it => it.steps.swap(0, 1), it => it.steps.swap(1, 2))
    .clashes_on("the order of the steps")
}

// The rest compares `combine` with a model, in which a recipe is a flat set of facts. There are few
// ids and values, so that the two sides often touch the same thing.
type Few = Int where 1 <= it <= 3

type Change =
  | retitle(Few)
  | rename(Few, Few)
  | measure(Few, Few)
  | set_unit(Few, Few)
  | drop_ingredient(Few)
  | reword(Few, Few)
  | set_makes(Few, Few)
  | serve(Few, Bool)
  | set_portion(Few, Few, Few)
  | drop_portion(Few, Few)
  | drop_step(Few)

// Changing something that isn't there adds it. The lists stay sorted, as the model has no order.
fn after(start: Recipe, changes: [Change]) -> Recipe {
  var result = copy start
  for change in changes {
    match change {
      :retitle(n) => result.title = "{n}"
      :rename(id, n) => result.with_ingredient(id, it => it.name = "{n}")
      :measure(id, n) => result.with_ingredient(id, it => it.amount = number("{n}"))
      :set_unit(id, n) => result.with_ingredient(id, it => it.unit = "{n}")
      :drop_ingredient(id) => result.ingredients.retain(it => it.id != "i{id}")
      :reword(id, n) => result.with_step(id, it => it.text = "{n}")
      :set_makes(id, n) => result.with_step(id, it => it.makes = "{n}")
      :serve(id, served) => result.with_step(id, it => it.served = served)
      :set_portion(id, from, n) => result.with_step(id, it => {
        it.takes.retain(taken => taken.from != "i{from}")
        it.takes += takes("i{from}:1/{n}")
        it.takes.sort_by(taken => taken.from[..])
      })
      :drop_portion(id, from) =>
        result.with_step(id, it => it.takes.retain(taken => taken.from != "i{from}"))
      :drop_step(id) => result.steps.retain(it => it.id != "s{id}")
    }
  }

  result
}

fn Recipe.with_ingredient(edit self, id: Few, change: fn(edit Ingredient)) {
  if not @ingredients.any(it => it.id == "i{id}") { @ingredients.push(ingredient("i{id}", "1")) }
  @ingredients.sort_by(it => it.id[..])
  for edit item in @ingredients {
    if item.id == "i{id}" { change(edit item) }
  }
}

fn Recipe.with_step(edit self, id: Few, change: fn(edit Step)) {
  if not @steps.any(it => it.id == "s{id}") { @steps.push(step("s{id}", "i1")) }
  @steps.sort_by(it => it.id[..])
  for edit item in @steps {
    if item.id == "s{id}" { change(edit item) }
  }
}

// Each fact is kept under the id of what it's about, and its own name.
fn facts(of: Recipe) -> Map<(Text, Text), Text> {
  var found = Map<(Text, Text), Text>()
  found[("recipe", "name")] = of.title
  for it in of.ingredients {
    found[(it.id, "name")] = it.name
    found[(it.id, "amount")] = "{it.amount} {it.unit}"
  }

  for it in of.steps {
    found[(it.id, "name")] = it.makes
    found[(it.id, "text")] = it.text
    found[(it.id, "served")] = "{it.served}"
    for taken in it.takes { found[(it.id, taken.from)] = "{taken.portion}" }
  }

  found
}

test "every change of both sides is kept, unless they clash" (
  history: [Change],
  theirs: [Change],
  mine: [Change],
) {
  start = after(Recipe { title: "1", ingredients: [], steps: [] }, history)
  recipes = Versions {
    base: start,
    main: after(start, theirs.first_items(4)),
    edited: after(start, mine.first_items(4)),
  }

  (base, main, edited) = (facts(recipes.base), facts(recipes.main), facts(recipes.edited))
  keys = base.keys() + main.keys() + edited.keys()

  // Two sides clash if they give a fact different new values, or if one adds or removes a thing
  // that the other has also touched, and they don't end up agreeing about it.
  do_clash = keys.any(key => {
    is_everywhere = [base, main, edited].all(side => side.has((key.0, "name")))
    compared = keys.filter(other => if is_everywhere { other == key } else { other.0 == key.0 })
    differ(base, main, compared)
      and differ(base, edited, compared)
      and differ(main, edited, compared)
  })

  combined = combine(recipes)
  expect combined.clashes.is_empty() != do_clash
  if do_clash { return }

  found = facts(combined.recipe)
  for key in keys + found.keys() {
    expect found.get(key)
      == if differ(base, edited, [key]) { edited.get(key) } else { main.get(key) }
  }
}

fn differ(a: Map<(Text, Text), Text>, b: Map<(Text, Text), Text>, keys: [(Text, Text)]) -> Bool {
  keys.any(key => a.get(key) != b.get(key))
}

test "if only one side changed, or both did the same, that's the result, in its order" (
  history: [Change],
  changes: [Change],
  is_reversed: Bool,
) {
  base = after(egusi(), history)
  var new = after(base, changes)
  if is_reversed { new.steps.reverse() }
  for (main, edited) in [(base, new), (new, base), (new, new)] {
    expect combine(Versions { base, main, edited }) == Combination { recipe: new, clashes: [] }
  }
}
