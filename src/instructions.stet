// Prints a recipe to cook from.
import unicode
import ./card { Card, Measured }
import ./fraction { Pot }
import ./recipe { Take }
import ./share { Share }
import ./workable { Workable }

pub fn print(main: Workable, pot: Pot) -> Text {
  scaled = Card.of(main.recipe, pot)
  var page = "{scaled.title}\nPot size: {pot}\n\nIngredients\n"
  for ingredient in scaled.ingredients {
    page.add("- {measure(Share.of(ingredient.amount), ingredient)}\n")
  }

  for at, step in scaled.steps {
    page.add("\nStep {at + 1}\n")
    for taken in step.takes { page.add("- {describe(taken, scaled)}\n") }
    page.add("{step.text}\n{if step.served { "Serve" } else { "Makes" }}: {step.makes}\n")
  }

  page
}

// An ingredient is measured out, so that the cook has no sums to do. A result has no amount.
fn describe(taken: Take, scaled: Card) -> Text {
  is_all = taken.portion == fraction.one
  if scaled.ingredients.first_where(it => it.id == taken.from) is some(ingredient) {
    measured = measure(Share.of(ingredient.amount).times(Share.of(taken.portion)), ingredient)
    return if is_all { measured } else { "{measured} ({taken.portion} of the total)" }
  }

  at = scaled.steps.find_where(it => it.id == taken.from)
    else panic("a workable recipe has all that it takes")
  part = if is_all { "all" } else { "{taken.portion} of" }
  "{part} the {scaled.steps[at].makes} from step {at + 1}"
}

fn measure(amount: Share, ingredient: Measured) -> Text {
  Measured { name, unit, .. } = ingredient
  thing: Text = if unit.is_empty() { name } else { "{unit} {name}" }

  // Without the sign, 2 of "1/2-inch slices" would read as two and a half.
  is_word = unicode.trim(thing).char_list().first() is some(char) and unicode.is_letter(char)
  if is_word { "{amount} {thing}" } else { "{amount} × {thing}" }
}
