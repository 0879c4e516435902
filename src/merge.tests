// Examples of combining two edits, and the helpers that the tests in merge/ share.
import ./samples {
  egusi, egusi_after, extra, ingredient, meat_soup, meat_soup_after, number, step, takes,
}

// Returns the next main recipe, or else the variation's combination and its problems.
pub fn outcome(recipes: Versions<Recipe>) -> (Recipe, List<Problem>) {
  next = into_main(recipes) catch e { return (e.combined, e.problems) }
  (next.recipe, [])
}

pub fn step_ids(of: Recipe) -> List<Text> { of.steps.map<Text>(it => it.id) }

fn with_steps(ids: [Text]) -> Recipe {
  Recipe { title: "1", ingredients: [], steps: ids.map(id => step(id, "")) }
}

fn with_ingredients(ids: [Text]) -> Recipe {
  Recipe { ..with_steps([]), ingredients: ids.map(id => ingredient(id, "1")) }
}

fn both(main: fn(edit Recipe), edited: fn(edit Recipe)) -> Combination {
  combine(Versions { base: egusi(), main: egusi_after(main), edited: egusi_after(edited) })
}

// Both sides change the extras of the step that boils the meat.
fn both_extras(main: fn(edit List<Extra>), edited: fn(edit List<Extra>)) -> Combination {
  combine(Versions {
    base: meat_soup(),
    main: meat_soup_after(it => main(edit it.steps[0].also_makes)),
    edited: meat_soup_after(it => edited(edit it.steps[0].also_makes)),
  })
}

fn Combination.clashes_on(self, what: Str) -> Bool {
  @clashes.map(it => it.message)
    == ["The edit and the main recipe have changed {what} in different ways."]
}

test "changes to different fields of one step are both kept" {
  combined = both(it => it.steps[0].text = "Boil.", it => it.steps[0].takes += takes("egusi"))
  expect combined.clashes.is_empty()
  expect combined.recipe == egusi_after(it => {
    it.steps[0].text = "Boil."
    it.steps[0].takes += takes("egusi")
  })
}

test "an amount isn't combined with another cook's unit" {
  combined =
    both(it => it.ingredients[0].unit = "kg", it => it.ingredients[0].amount = number("600"))
  expect combined.clashes_on("the amount of beef")
  expect combined.recipe.ingredients[0] == ingredient("beef", "600", "g")
}

test "a clash over an amount is the only one, and brings the edit's name with it" {
  combined = both(
    it => it.ingredients[0] = Ingredient { ..ingredient("beef", "1", "kg"), name: "goat" },
    it => it.ingredients[0].amount = number("600"),
  )

  expect combined.clashes_on("the amount of beef")
  expect combined.recipe.ingredients[0] == ingredient("beef", "600", "g")
}

test "removing what the other side changed is a clash, whichever came first" {
  expect both(it => it.steps[1].text = "Fry.", it => _ = it.steps.remove(1)).clashes_on("paste")
  expect both(it => _ = it.steps.remove(1), it => it.steps[1].text = "Fry.").clashes_on("paste")
  expect both(
    it => it.steps[0].takes = takes("beef"),
    it => it.steps[0].takes = takes("beef onions"),
  ).clashes_on("onions in stock")
}

test "changes to different fields and holds of one extra are all kept" {
  combined = both_extras(
    it => it[0] = Extra { ..it[0], makes: "soft beef", holds: takes("beef:4/5 onions:1/4") },
    it => it[0] = Extra { ..it[0], fate: :served, holds: takes("beef:5/6 water:1/9") },
  )

  expect combined.clashes.is_empty()
  expect combined.recipe.steps[0].also_makes[0]
    == Extra { id: "meat", makes: "soft beef", fate: :served, holds: takes("beef:4/5 water:1/9") }
}

test "a clash over an extra is about that extra, and one over their order is about the step" {
  (skin, foam) = (extra("skin", "beef"), extra("foam", "water"))
  for (combined, what, about) in [
    (both_extras(it => it[0].makes = "a", it => it[0].makes = "b"), "the name of meat", "meat"),
    (
      both_extras(it => it[1].fate = :used, it => it[1].fate = :served),
      "the fate of bones",
      "bones",
    ),
    (
      both_extras(it => it[1].holds = takes("beef"), it => it[1].holds = []),
      "beef in bones",
      "bones",
    ),
    (both_extras(it => it[1].fate = :served, it => _ = it.remove(1)), "bones in boil", "bones"),
    (
      both_extras(it => it += [skin, foam], it => it += [foam, skin]),
      "the order of the extras in boil",
      "boil",
    ),
  ] {
    expect combined.clashes_on(what) and combined.clashes[0].about == about
  }
}

test "a change to an extra clashes with moving it to another step, or removing its step" {
  renamed = meat_soup_after(it => it.steps[0].also_makes[1].makes = "marrow bones")
  moved = meat_soup_after(it => it.steps[1].also_makes = it.steps[0].also_makes.split_off(1))
  (other, what) =
    each((moved, "bones in boil"), (meat_soup_after(it => _ = it.steps.remove(0)), "boil"))
  (main, edited) = each((renamed, other), (other, renamed))
  expect combine(Versions { base: meat_soup(), main, edited }).clashes_on(what)
}

test "one side's new order is kept, with the other's new step in its place" {
  rearranged = egusi_after(it => it.steps.reverse())
  longer = egusi_after(it => it.steps.insert(2, step("fish", "beef")))
  (main, edited) = each((rearranged, longer), (longer, rearranged))
  combined = combine(Versions { base: egusi(), main, edited })
  expect combined.clashes.is_empty()
  expect combined.recipe.steps.map(it => it.id) == ["soup", "paste", "fish", "stock"]
}

test "two new orders clash" {
  expect both(it => it.steps.swap(0, 1), it => it.steps.swap(1, 2))
    .clashes_on("the order of the steps")
}

test "adding the same step in different places is a clash" {
  fish = step("fish", "beef")
  expect both(it => it.steps.insert(1, fish), it => it.steps.insert(1, fish)).clashes.is_empty()

  combined = both(it => it.steps.push(fish), it => it.steps.insert(0, fish))
  expect combined.clashes_on("the order of the steps")
  expect combined.recipe.steps[0] == fish
}

test "a clash over a substitute names up to ten things that only each cook added" {
  var main = with_ingredients(["oil", "meat"])
  main.ingredients[1].name = "goat"
  edited = with_ingredients(["oil"] + List.filled_by<Text>(12, n => "{n}"))
  combined = combine(Versions { base: with_ingredients(["beef"]), main, edited })
  expect combined.clashes.map(it => it.message) == [
    "Both cooks have removed beef. The main recipe adds goat (meat), "
      + "and the edit adds 0, 1, 2, 3, 4, 5, 6, 7, 8, 9 and 2 more.",
  ]
}
