import ./samples { egusi, egusi_after, extra, ingredient, meat_soup, number, step, takes }

test "a card has its pot's amounts, and the same portions" {
  card = Card.of(egusi(), number("2"))
  expect card.ingredients.map(it => "{it.amount}") == ["1000", "6", "3"]
  expect card.steps == egusi().steps
}

test "a card for any pot reads back as the same recipe" {
  sent = json.encode(Card.of(egusi(), number(each("1", "2", "1/3", "1 1/2", "999/1000"))))
  expect json.decode<Card>(sent).to_recipe("") == egusi()
}

test "a card with a bad field can't be read" {
  (good, bad) = each(
    (`"pot":"1",`, ""),
    (`"pot":"1"`, `"pot":0`),
    (`"pot":"1"`, `"pot":1001`),
    (`"portion":"1/2"`, `"portion":"3/2"`),
    (`"id":"beef"`, `"id":"Beef/goat"`),
    ("Egusi soup", " "),
    ("Make the soup.", `Stir.\n4. Add sugar.`),
  )

  sent = json.encode(Card.of(egusi(), fraction.one))
  expect json.decode<Card>(sent.replace(good, bad)) fails json.Error { .. }
}

fn refusal(change: fn(edit Recipe)) -> Text? {
  _ = Card.of(egusi_after(change), fraction.one).to_recipe("") catch e { return e.code }
  none
}

test "ids can't be repeated" {
  expect refusal(it => it.ingredients.push(ingredient("beef", "1"))) == "repeated_id"
  expect refusal(it => it.steps.push(step("beef", "soup"))) == "repeated_id"
  expect refusal(it => it.steps[0].takes = takes("beef:1/2 beef:1/2")) == "repeated_take"
}

test "an extra's fate and portions are filled in, and so is a step's empty list of them" {
  full = json.encode(Card.of(meat_soup(), fraction.one))
  var short = copy full
  for default in [`"fate":"used",`, `,"also_makes":[]`, `,"portion":"1"`] {
    expect full.contains(default)
    short = short.replace(default, "")
  }

  expect json.encode(json.decode<Card>(short)) == full
}

test "an extra with a bad field can't be read" {
  (good, bad) = each(
    (`"id":"bones"`, `"id":"Bones"`),
    (`"makes":"bones"`, `"makes":" "`),
    (`"makes":"bones"`, `"makes":"bones\nStep 2"`),
    (`"discarded"`, `"eaten"`),
    (`"1/6"`, `"7/6"`),
    (`"1/6"`, "0"),
    (`,"holds":[{"from":"beef","portion":"1/6"}]`, ""),
  )

  sent = json.encode(Card.of(meat_soup(), fraction.one))
  expect json.decode<Card>(sent.replace(good, bad)) fails json.Error { .. }
}

test "an extra can't share an id with anything, or hold a thing twice" {
  (id, expected) = each(
    ("beef", some("repeated_id")),
    ("stock", some("repeated_id")),
    ("soup", some("repeated_id")),
    ("foam", some("repeated_id")),
    ("meat", none),
  )
  expect refusal(it => {
    it.steps[0].also_makes = [extra(id, "beef")]
    it.steps[each(0, 1)].also_makes.push(extra("foam", "beef"))
  }) == expected

  expect refusal(it => it.steps[0].also_makes = [extra("meat", "beef:1/3 beef:1/3")])
    == "repeated_take"
}

test "a recipe has at most 100 extras, and their holds count as portions" {
  (over, expected) = each((0, none), (1, some("too_large")))
  expect refusal(
    it => for n in 0..100 + over { it.steps[n % 3].also_makes.push(extra("e{n}", "beef")) }
  ) == expected

  holds = List.filled_by(993 + over, n => "i{n}").join(" ")
  expect refusal(it => it.steps[0].also_makes = [extra("meat", holds)]) == expected
}

test "a recipe has at most 100 ingredients, 100 steps and 1000 portions" {
  (over, expected) = each((0, none), (1, some("too_large")))
  expect refusal(it => for n in 3..100 + over { it.ingredients.push(ingredient("i{n}", "1")) })
    == expected
  expect refusal(it => for n in 3..100 + over { it.steps.push(step("s{n}", "beef")) }) == expected
  expect refusal(it => for n in 7..1000 + over { it.steps[0].takes += takes("i{n}") }) == expected
}

test "an amount that can't be kept exactly is refused" {
  var card = Card.of(egusi(), number("1/1000"))
  card.ingredients[0].amount = number("1000001")
  expect card.to_recipe("") fails error.Error { status: 400, .. }
}
