import unicode
import ./exact { Ratio, ratio, total }
import ./recipe { Ingredient, Recipe, Step }
import ./samples {
  egusi, extra, meat_soup, meat_soup_after, number, StepCount, takes, tangle, tangle_with_extras,
}

test "steps are printed in a workable order, with each portion measured for the pot" {
  var written = egusi()
  written.steps.reverse()
  expect print(Workable.of(written), number("1 1/2")) == """
    Egusi soup
    Pot size: 1 1/2

    Ingredients
    - 750 g beef
    - 4 1/2 onions
    - 2 1/4 cups egusi

    Step 1
    - 750 g beef
    - 1 1/2 onions (1/3 of the total)
    Make the stock.
    Makes: stock

    Step 2
    - 2 1/4 cups egusi
    - 3 onions (2/3 of the total)
    - 1/2 of the stock from step 1
    Make the paste.
    Makes: paste

    Step 3
    - all the paste from step 2
    - 1/2 of the stock from step 1
    Make the soup.
    Serve: soup

    """
}

test "the largest amount is printed exactly in the largest pot" {
  var written = egusi()
  written.ingredients[1].amount = number("1000000000")
  expect print(Workable.of(written), number("1000")).contains("- 666666666666 2/3 onions (2/3")
}

test "each extra has a line after its step's, which is the same for any pot" {
  expect print(Workable.of(meat_soup()), number(each("1", "2", "1/3"))).contains("""
    Boil.
    Makes: stock
    Set aside: boiled beef (5/6 of the beef, 1/4 of the onions)
    Throw away: bones (1/6 of the beef)

    Step 2
    - all the boiled beef from step 1

    """)
}

test "an extra can hold all of something" {
  boneless = meat_soup_after(it => {
    _ = it.steps[0].also_makes.remove(1)
    it.steps[0].also_makes[0].holds = takes("beef onions:1/4")
  })

  expect print(Workable.of(boneless), fraction.one)
    .contains("Makes: stock\nSet aside: boiled beef (all the beef, 1/4 of the onions)\n\n")
}

test "what an extra holds goes by its name, whether it's an ingredient, a result or an extra" {
  written = meat_soup_after(it => {
    it.ingredients[3].name = "palm oil"
    it.steps[1].also_makes = [extra("snack", "oil:1/9 meat:1/5", :served)]
    it.steps[3].also_makes = [extra("broth", "boil:1/4", :served)]
  })

  page = print(Workable.of(written), fraction.one)
  expect page.contains("\nServe: snack (1/9 of the palm oil, 1/5 of the boiled beef)\n")
  expect page.ends_with("\nServe: egusi soup\nServe: broth (1/4 of the stock)\n")
}

// The lines of a part of the page that begin with a dash.
fn listed(part: Str) -> List<Text> { part.lines().filter_map<Text>(it => it.strip_prefix("- ")) }

// Returns the amount in a line such as "1 1/2 g salt (1/3 of the total)", if it's of this thing.
fn amount_in(line: Str, thing: Str) -> Ratio? {
  ratio(try line.cut_text(" (").0.strip_suffix(" {thing}"))
}

test "on any page, what the steps measure out adds up to the list of ingredients" (
  seed: u64,
  size: StepCount,
  pot: Pot,
) {
  check_amounts(Workable.of(each(tangle(seed, size), tangle_with_extras(seed, size))), pot)
}

// Reads each ingredient's amounts back from the page, and compares them with the exact ones.
fn check_amounts(main: Workable, pot: Pot) {
  page = print(main, pot)
  parts = page.split_text("\nStep ").map(part => listed(part))
  (shopping, steps) = (parts[0], parts[1..])
  expect shopping.size == main.recipe.ingredients.size
  expect steps.map(it => it.size) == main.recipe.steps.map(it => it.takes.size)

  for at, ingredient in main.recipe.ingredients {
    thing: Text = "{ingredient.unit} {ingredient.name}".trim()
    bought = amount_in(shopping[at], thing) else panic("the list has another thing there")
    expect total(steps.flat_map(lines => lines.filter_map(it => amount_in(it, thing))))
      .equals(bought)

    // Each step gets its own portion, and not another's.
    whole = ratio("{ingredient.amount}").times(ratio("{pot}"))
    var exact: List<Ratio> = [whole], printed: List<Ratio> = [bought]
    for place, step in main.recipe.steps {
      line = step.takes.find_where(it => it.from == ingredient.id) else continue
      measured = amount_in(steps[place][line], thing) else panic("the step has another thing there")
      printed.push(measured)
      exact.push(whole.times(ratio("{step.takes[line].portion}")))
    }

    for line, expected in plainly_rounded(exact, ingredient.unit) {
      expect printed[line].equals(expected) and printed[line].is_within_one_of(exact[line])
    }
  }
}

// A plain model of the page. The list's amount comes first, and then those of the steps.
fn plainly_rounded(exact: [Ratio], unit: Str) -> List<Ratio> {
  if not ["g", "ml"].has(unit) or exact.any(it => it.is_under(ratio("10"))) { return copy exact }
  nearest = exact.map(it => it.nearest())
  if total(nearest[1..]).equals(nearest[0]) { return nearest }

  // Round every step down, and hand what's left to those that lost the most.
  var given = exact[1..].map(it => it.rounded_down()), turns = List.filled_by(given.size, at => at)
  turns.sort_with((a, b) => {
    total([exact[b + 1], given[a]]).is_under(total([exact[a + 1], given[b]]))
  })

  for at in turns {
    if total(given).is_under(nearest[0]) { given[at] = total([given[at], ratio("1")]) }
  }

  [nearest[0]] + given
}

// One ingredient, of which each step takes one of these portions.
fn split_among(amount: Str, unit: Str, portions: Str) -> Workable {
  shares = portions.words().list()
  steps = List.filled_by(shares.size, at => samples.step("s{at}", "it:{shares[at]}", served: true))
  Workable.of(Recipe {
    title: "Soup",
    ingredients: [samples.ingredient("it", amount, unit)],
    steps,
  })
}

// The amounts on its page, beginning with the list's.
fn amounts(amount: Str, unit: Str, portions: Str, pot: Str = "1") -> List<Text> {
  listed(print(split_among(amount, unit, portions), number(pot))).map<Text>(
    line => line.cut_text(" {unit} it").0
  )
}

test "grams and millilitres are rounded after scaling, and a half rounds up" {
  unit = each("g", "ml")
  expect amounts("200", unit, "1/3 2/3") == ["200", "67", "133"]
  expect amounts("62 1/2", unit, "1") == ["63", "63"]
  expect amounts("62 499/1000", unit, "1") == ["62", "62"]
  expect amounts("10 1/4", unit, "1", pot: "4") == ["41", "41"]

  // A step's portion is of the exact amount. 3/4 of 42 would be rounded to 32.
  expect amounts("41 3/5", unit, "1/4 3/4") == ["42", "11", "31"]
}

test "no other unit is rounded" {
  unit = each("kg", "G", "mL", "grams", "mg", "l", "g ", " ml")
  expect amounts("200", unit, "1/3 2/3") == ["200", "66 2/3", "133 1/3"]
  expect listed(page_with("33 1/3", "", "g beef")) == ["33 1/3 g beef", "33 1/3 g beef"]
}

test "if one amount is under 10 before rounding, all of that ingredient's are exact" {
  expect amounts("9 999/1000", "g", "1") == ["9 999/1000", "9 999/1000"]
  expect amounts("99 1/2", "g", "9/10 1/10") == ["99 1/2", "89 11/20", "9 19/20"]
  expect amounts("33 1/3", "g", "3/10 7/10") == ["33", "10", "23"]
}

test "if the nearest numbers don't add up, the step that's nearest to a half gives way" {
  expect amounts("102", "g", "1/10 1/5 7/10") == ["102", "10", "21", "71"]
  expect amounts("101", "g", "1/5 7/20 9/20") == ["101", "20", "35", "46"]
  expect amounts("99", "g", "1/5 9/20 7/20") == ["99", "20", "44", "35"]
}

test "of steps that are as near to a half, the earlier gets more" {
  expect amounts("100", "g", "1/3 1/3 1/3") == ["100", "34", "33", "33"]
  expect amounts("200", "ml", "1/3 1/3 1/3") == ["200", "67", "67", "66"]
  expect amounts("101", "g", "1/2 1/2") == ["101", "51", "50"]
  expect amounts("42", "g", "1/4 1/4 1/4 1/4") == ["42", "11", "11", "10", "10"]
}

test "the largest and the finest amounts are rounded, however many steps share them" {
  amount = each("1000000000", "999999937/2", "999999937/999983", "999999937/999999929")
  portions: Text = each<Text>("1", "1/1000 999/1000", "1/997 996/997", "1/100 ".repeat(100))
  check_amounts(split_among(amount, "g", portions), number(each("1000", "999/1000", "997/991")))
}

type Weight = Int where 1 <= it <= 9
type Weights = List<Weight> where 1 <= it.size <= 12

test "however an amount is split, its steps add up to it, each within a gram" (
  weights: Weights,
  tenths: u16,
) {
  portions = weights.map(it => "{it}/{weights.sum()}").join(" ")
  check_amounts(split_among("{Int(tenths) + 1}/10", "g", portions), fraction.one)
}

test "on any page, later steps take all of a result, and name the step that made it" (
  seed: u64,
  size: StepCount,
) {
  main = Workable.of(tangle(seed, size))
  page = print(main, fraction.one)
  parts = page.split_text("\nStep ").list()
  for at, step in main.recipe.steps {
    expect parts[at + 1].starts_with("{at + 1}\n")
    expect parts[at + 1].ends_with(
      "\n{step.text}\n{if step.served { "Serve" } else { "Makes" }}: {step.makes}\n"
    )

    expect taken_later(parts, step.makes, at + 1).equals(ratio(if step.served { "0" } else { "1" }))
  }
}

// How much the steps after this one say to take of something that it made.
fn taken_later(parts: [Str], name: Str, step: Int) -> Ratio {
  total(parts[step + 1..].flat_map(part => listed(part)).filter_map(line => {
    part = try line.strip_suffix(" the {name} from step {step}")
    ratio(if part == "all" { "1" } else { try part.strip_suffix(" of") })
  }))
}

test "on any page, later steps take all that's set aside, and no other extra" (
  seed: u64,
  size: StepCount,
) {
  main = Workable.of(tangle_with_extras(seed, size))
  page = print(main, fraction.one)
  parts = page.split_text("\nStep ").list()
  for at, step in main.recipe.steps {
    for made in step.also_makes {
      expect parts[at + 1].count(": {made.makes} (") == 1
      is_set_aside = parts[at + 1].contains("\nSet aside: {made.makes} (")
      expect taken_later(parts, made.makes, at + 1)
        .equals(ratio(if is_set_aside { "1" } else { "0" }))
    }
  }
}

// A page with one ingredient, which its one step takes whole.
fn page_with(amount: Str, unit: Str, name: Str) -> Text {
  only = Ingredient { id: "it", name, amount: number(amount), unit }
  steps: List<Step> = [samples.step("soup", "it", served: true)]
  print(Workable.of(Recipe { title: "Soup", ingredients: [only], steps }), fraction.one)
}

test "an amount is kept apart from a name or a unit that begins with a number" {
  expect listed(page_with("2", "", "1/2-inch slices of ginger"))[0]
    == "2 × 1/2-inch slices of ginger"
  expect listed(page_with("2", "400 g tins", "tomatoes"))[1] == "2 × 400 g tins tomatoes"
}

type Piece = digit | fraction | glyph | decimal | slash | space | wide_space | letter
type Pieces = List<Piece> where it.size <= 4

table spelling(piece: Piece) -> Str {
  :digit      => "4"
  :fraction   => "1/2"
  :glyph      => "½"
  :decimal    => ".5"
  :slash      => "/"
  :space      => " "
  :wide_space => "\u{a0}"
  :letter     => "ẹ"
}

test "whatever a thing is called, the number that a cook reads on its line is its amount" (
  unit: Pieces,
  name: Pieces,
  is_whole: Bool,
) {
  amount = if is_whole { "2" } else { "2 1/3" }
  page = page_with(
    amount,
    unit.map(it => spelling(it)).join(""),
    "{name.map(it => spelling(it)).join("")}rodo",
  )

  expect listed(page).size == 2
  for line in listed(page) {
    chars = line.char_list()
    end = chars.find_where(it => not "0123456789/.½ \u{a0}".contains("{it}")) else chars.size
    expect unicode.trim(chars[..end].map(it => "{it}").join("")) == amount
  }
}
