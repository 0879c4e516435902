// Prints a recipe to cook from.
import unicode
import ./card { Card, Measured }
import ./fraction { Pot }
import ./recipe { Fate, Recipe, Take }
import ./share { Share }
import ./workable { Workable }

pub fn print(main: Workable, pot: Pot) -> Text {
  scaled = Card.of(main.recipe, pot)
  var page = "{scaled.title}\nPot size: {pot}\n\nIngredients\n"
  for ingredient in scaled.ingredients {
    page.add("- {measure(Share.of(ingredient.amount), ingredient)}\n")
  }

  for at, step in scaled.steps {
    page.add("\nStep {at + 1}\n")
    for taken in step.takes { page.add("- {describe(taken, main.recipe, scaled)}\n") }
    page.add("{step.text}\n{if step.served { "Serve" } else { "Makes" }}: {step.makes}\n")
    for extra in step.also_makes {
      held = extra.holds.map(it => name_portion(it, main.recipe)).join(", ")
      page.add("{what_to_do(extra.fate)}: {extra.makes} ({held})\n")
    }
  }

  page
}

table what_to_do(fate: Fate) -> Str {
  :used      => "Set aside"
  :served    => "Serve"
  :discarded => "Throw away"
}

// An ingredient is measured out, so that the cook has no sums to do. A result has no amount.
fn describe(taken: Take, of: Recipe, scaled: Card) -> Text {
  is_all = taken.portion == fraction.one
  if scaled.ingredients.first_where(it => it.id == taken.from) is some(ingredient) {
    measured = measure(Share.of(ingredient.amount).times(Share.of(taken.portion)), ingredient)
    return if is_all { measured } else { "{measured} ({taken.portion} of the total)" }
  }

  at = scaled.steps.find_where(it => it.produces(taken.from))
    else panic("a workable recipe has all that it takes")
  "{name_portion(taken, of)} from step {at + 1}"
}

// Returns, for example, "all the stock" or "1/4 of the onions".
fn name_portion(taken: Take, of: Recipe) -> Text {
  name = of.name_of(taken.from) else panic("a workable recipe has all that it takes or holds")
  if taken.portion == fraction.one { "all the {name}" } else { "{taken.portion} of the {name}" }
}

fn measure(amount: Share, ingredient: Measured) -> Text {
  Measured { name, unit, .. } = ingredient
  thing: Text = if unit.is_empty() { name } else { "{unit} {name}" }

  // Without the sign, 2 of "1/2-inch slices" would read as two and a half.
  is_word = unicode.trim(thing).char_list().first() is some(char) and unicode.is_letter(char)
  if is_word { "{amount} {thing}" } else { "{amount} × {thing}" }
}
