import unicode
import ./exact { Ratio, ratio, total }
import ./recipe { Ingredient, Recipe, Step }
import ./samples {
  egusi, extra, meat_soup, meat_soup_after, number, StepCount, takes, tangle, tangle_with_extras,
}

test "steps are printed in a workable order, with each portion measured for the pot" {
  var written = egusi()
  written.steps.reverse()
  expect print(Workable.of(written), number("1 1/2")) == """
    Egusi soup
    Pot size: 1 1/2

    Ingredients
    - 750 g beef
    - 4 1/2 onions
    - 2 1/4 cups egusi

    Step 1
    - 750 g beef
    - 1 1/2 onions (1/3 of the total)
    Make the stock.
    Makes: stock

    Step 2
    - 2 1/4 cups egusi
    - 3 onions (2/3 of the total)
    - 1/2 of the stock from step 1
    Make the paste.
    Makes: paste

    Step 3
    - all the paste from step 2
    - 1/2 of the stock from step 1
    Make the soup.
    Serve: soup

    """
}

test "the largest amount is printed exactly in the largest pot" {
  var written = egusi()
  written.ingredients[1].amount = number("1000000000")
  expect print(Workable.of(written), number("1000")).contains("- 666666666666 2/3 onions (2/3")
}

test "each extra has a line after its step's, which is the same for any pot" {
  expect print(Workable.of(meat_soup()), number(each("1", "2", "1/3"))).contains("""
    Boil.
    Makes: stock
    Set aside: boiled beef (5/6 of the beef, 1/4 of the onions)
    Throw away: bones (1/6 of the beef)

    Step 2
    - all the boiled beef from step 1

    """)
}

test "an extra can hold all of something" {
  boneless = meat_soup_after(it => {
    _ = it.steps[0].also_makes.remove(1)
    it.steps[0].also_makes[0].holds = takes("beef onions:1/4")
  })

  expect print(Workable.of(boneless), fraction.one)
    .contains("Makes: stock\nSet aside: boiled beef (all the beef, 1/4 of the onions)\n\n")
}

test "what an extra holds goes by its name, whether it's an ingredient, a result or an extra" {
  written = meat_soup_after(it => {
    it.ingredients[3].name = "palm oil"
    it.steps[1].also_makes = [extra("snack", "oil:1/9 meat:1/5", :served)]
    it.steps[3].also_makes = [extra("broth", "boil:1/4", :served)]
  })

  page = print(Workable.of(written), fraction.one)
  expect page.contains("\nServe: snack (1/9 of the palm oil, 1/5 of the boiled beef)\n")
  expect page.ends_with("\nServe: egusi soup\nServe: broth (1/4 of the stock)\n")
}

// The lines of a part of the page that begin with a dash.
fn listed(part: Str) -> List<Text> { part.lines().filter_map<Text>(it => it.strip_prefix("- ")) }

// Returns the amount in a line such as "1 1/2 g salt (1/3 of the total)", if it's of this thing.
fn amount_in(line: Str, thing: Str) -> Ratio? {
  ratio(try line.cut_text(" (").0.strip_suffix(" {thing}"))
}

test "on any page, what the steps measure out adds up to the list of ingredients" (
  seed: u64,
  size: StepCount,
  pot: Pot,
) {
  main = Workable.of(each(tangle(seed, size), tangle_with_extras(seed, size)))
  page = print(main, pot)
  parts = page.split_text("\nStep ").map(part => listed(part))
  (shopping, steps) = (parts[0], parts[1..])
  expect shopping.size == main.recipe.ingredients.size
  expect steps.map(it => it.size) == main.recipe.steps.map(it => it.takes.size)

  for at, ingredient in main.recipe.ingredients {
    thing: Text = "{ingredient.unit} {ingredient.name}".trim()
    bought = amount_in(shopping[at], thing) else panic("the list has another thing there")
    expect bought.equals(ratio("{ingredient.amount}").times(ratio("{pot}")))
    expect total(steps.flat_map(lines => lines.filter_map(it => amount_in(it, thing))))
      .equals(bought)

    // Each step gets its own portion, and not another's.
    for place, step in main.recipe.steps {
      line = step.takes.find_where(it => it.from == ingredient.id) else continue
      measured = amount_in(steps[place][line], thing) else panic("the step has another thing there")
      expect measured.equals(bought.times(ratio("{step.takes[line].portion}")))
    }
  }
}

test "on any page, later steps take all of a result, and name the step that made it" (
  seed: u64,
  size: StepCount,
) {
  main = Workable.of(tangle(seed, size))
  page = print(main, fraction.one)
  parts = page.split_text("\nStep ").list()
  for at, step in main.recipe.steps {
    expect parts[at + 1].starts_with("{at + 1}\n")
    expect parts[at + 1].ends_with(
      "\n{step.text}\n{if step.served { "Serve" } else { "Makes" }}: {step.makes}\n"
    )

    expect taken_later(parts, step.makes, at + 1).equals(ratio(if step.served { "0" } else { "1" }))
  }
}

// How much the steps after this one say to take of something that it made.
fn taken_later(parts: [Str], name: Str, step: Int) -> Ratio {
  total(parts[step + 1..].flat_map(part => listed(part)).filter_map(line => {
    part = try line.strip_suffix(" the {name} from step {step}")
    ratio(if part == "all" { "1" } else { try part.strip_suffix(" of") })
  }))
}

test "on any page, later steps take all that's set aside, and no other extra" (
  seed: u64,
  size: StepCount,
) {
  main = Workable.of(tangle_with_extras(seed, size))
  page = print(main, fraction.one)
  parts = page.split_text("\nStep ").list()
  for at, step in main.recipe.steps {
    for made in step.also_makes {
      expect parts[at + 1].count(": {made.makes} (") == 1
      is_set_aside = parts[at + 1].contains("\nSet aside: {made.makes} (")
      expect taken_later(parts, made.makes, at + 1)
        .equals(ratio(if is_set_aside { "1" } else { "0" }))
    }
  }
}

// A page with one ingredient, which its one step takes whole.
fn page_with(amount: Str, unit: Str, name: Str) -> Text {
  only = Ingredient { id: "it", name, amount: number(amount), unit }
  steps: List<Step> = [samples.step("soup", "it", served: true)]
  print(Workable.of(Recipe { title: "Soup", ingredients: [only], steps }), fraction.one)
}

test "an amount is kept apart from a name or a unit that begins with a number" {
  expect listed(page_with("2", "", "1/2-inch slices of ginger"))[0]
    == "2 × 1/2-inch slices of ginger"
  expect listed(page_with("2", "400 g tins", "tomatoes"))[1] == "2 × 400 g tins tomatoes"
}

type Piece = digit | fraction | glyph | decimal | slash | space | wide_space | letter
type Pieces = List<Piece> where it.size <= 4

table spelling(piece: Piece) -> Str {
  :digit      => "4"
  :fraction   => "1/2"
  :glyph      => "½"
  :decimal    => ".5"
  :slash      => "/"
  :space      => " "
  :wide_space => "\u{a0}"
  :letter     => "ẹ"
}

test "whatever a thing is called, the number that a cook reads on its line is its amount" (
  unit: Pieces,
  name: Pieces,
  is_whole: Bool,
) {
  amount = if is_whole { "2" } else { "2 1/3" }
  page = page_with(
    amount,
    unit.map(it => spelling(it)).join(""),
    "{name.map(it => spelling(it)).join("")}rodo",
  )

  expect listed(page).size == 2
  for line in listed(page) {
    chars = line.char_list()
    end = chars.find_where(it => not "0123456789/.½ \u{a0}".contains("{it}")) else chars.size
    expect unicode.trim(chars[..end].map(it => "{it}").join("")) == amount
  }
}
