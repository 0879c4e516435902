import ./samples { egusi, egusi_after, extra, ingredient, step, takes }

fn found_after(change: fn(edit Recipe)) -> List<Text> {
  problems(egusi_after(change)).map(it => "{it.kind}: {it.message}")
}

test "the sample balances" { expect problems(egusi()).is_empty() }

test "what isn't all taken is left over" {
  expect found_after(it => it.ingredients.push(ingredient("salt", "1")))
    == ["left_over: Some of salt is unused: its portions add up to 0."]
  expect found_after(it => it.steps[2].takes = takes("paste stock:0.499"))
    == ["left_over: Some of stock is unused: its portions add up to 999/1000."]
  expect found_after(it => it.steps[2].served = false)
    == ["left_over: Some of soup is unused: its portions add up to 0."]
}

test "nothing can be used twice" {
  expect found_after(it => it.steps[2].takes += takes("onions:1/3"))
    == ["overused: Some of onions is used twice: its portions add up to 1 1/3."]
  expect found_after(it => it.steps.push(step("leftovers", "soup:1/2", served: true)))
    == ["overused: All of soup is served, but a step takes it too."]
}

test "taking what's thrown away is explained" {
  expect found_after(it => {
    it.steps[0].also_makes = [extra("bones", "beef:1/6", :discarded)]
    it.steps[2].takes += takes("bones")
  }) == ["overused: All of bones is discarded, but a step takes it too."]
}

type Twelfths = Int where 1 <= it <= 12

test "the portions of an ingredient balance just when they make twelve twelfths" (
  parts: [Twelfths],
) {
  var split = Recipe { title: "Oil", ingredients: [ingredient("oil", "1")], steps: [] }
  for at, part in parts {
    split.steps.push(step("s{at}", "oil:{part}/12", served: true))
  }

  expect problems(split).is_empty() == (parts.sum() == 12)
}
