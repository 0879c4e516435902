import ./samples { egusi, ingredient, number, step, takes }

fn changed(change: fn(edit Recipe)) -> Recipe {
  var result = egusi()
  change(edit result)
  result
}

fn both(main: fn(edit Recipe), edited: fn(edit Recipe)) -> Combination {
  combine(Versions { base: egusi(), main: changed(main), edited: changed(edited) })
}

fn Combination.clashes_on(self, what: Str) -> Bool {
  @clashes.map(it => it.message)
    == ["The edit and the main recipe have changed {what} in different ways."]
}

test "changes to different fields of one step are both kept" {
  combined = both(it => it.steps[0].text = "Boil.", it => it.steps[0].takes += takes("egusi"))
  expect combined.clashes.is_empty()
  expect combined.recipe == changed(it => {
    it.steps[0].text = "Boil."
    it.steps[0].takes += takes("egusi")
  })
}

test "an amount isn't combined with another cook's unit" {
  combined =
    both(it => it.ingredients[0].unit = "kg", it => it.ingredients[0].amount = number("600"))
  expect combined.clashes_on("the amount of beef")
  expect combined.recipe.ingredients[0] == ingredient("beef", "600", "g")
}

test "removing what the other side changed is a clash, whichever came first" {
  expect both(it => it.steps[1].text = "Fry.", it => _ = it.steps.remove(1)).clashes_on("paste")
  expect both(it => _ = it.steps.remove(1), it => it.steps[1].text = "Fry.").clashes_on("paste")
  expect both(
    it => it.steps[0].takes = takes("beef"),
    it => it.steps[0].takes = takes("beef onions"),
  ).clashes_on("onions in stock")
}

test "one side's new order is kept, with the other's new step in its place" {
  rearranged = changed(it => it.steps.reverse())
  longer = changed(it => it.steps.insert(2, step("fish", "beef")))
  (main, edited) = each((rearranged, longer), (longer, rearranged))
  combined = combine(Versions { base: egusi(), main, edited })
  expect combined.clashes.is_empty()
  expect combined.recipe.steps.map(it => it.id) == ["soup", "paste", "fish", "stock"]
}

test "two new orders clash" {
  expect both(it => it.steps.swap(0, 1), it => it.steps.swap(1, 2))
    .clashes_on("the order of the steps")
}
