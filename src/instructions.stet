// Prints a recipe to cook from.
import unicode
import ./balance
import ./card { Card, Measured }
import ./fraction { Portion, Pot }
import ./recipe { Fate, Id, Recipe, Take }
import ./rounding
import ./share { Share }
import ./workable { Workable }

pub fn print(main: Workable, pot: Pot) -> Text {
  scaled = Card.of(main.recipe, pot)
  var page = "{scaled.title}\nPot size: {pot}\n\nIngredients\n"
  var to_measure = Map<Id, Deque<Text>>()
  for ingredient in scaled.ingredients {
    (listed, measured) = amounts_of(ingredient, main)
    page.add("- {measure(listed, ingredient)}\n")
    to_measure[ingredient.id] = Deque.of(measured)
  }

  for at, step in scaled.steps {
    page.add("\nStep {at + 1}\n")
    for taken in step.takes {
      page.add("- {describe(taken, main.recipe, scaled, edit to_measure)}\n")
    }

    page.add("{step.text}\n{if step.served { "Serve" } else { "Makes" }}: {step.makes}\n")
    for extra in step.also_makes {
      held = extra.holds.map(it => name_portion(it, main.recipe)).join(", ")
      page.add("{what_to_do(extra.fate)}: {extra.makes} ({held})\n")
    }
  }

  page
}

// Returns the amount for the list of ingredients, and those for the steps that take it, in order.
fn amounts_of(ingredient: Measured, main: Workable) -> (Text, List<Text>) {
  proved require main.recipe.ingredients.any(it => it.id == ingredient.id)

  portions = portions_taken(main.recipe, ingredient.id)
  if rounding.round(ingredient, portions) is some(rounded) {
    return ("{rounded.listed}", rounded.measured.map(it => "{it}"))
  }

  whole = Share.of(ingredient.amount)
  ("{whole}", portions.map(it => "{whole.times(Share.of(it))}"))
}

fn portions_taken(of: Recipe, id: Str) -> List<Portion> {
  claim result == balance.portions_of(of, id)

  of.steps.flat_map(step => step.takes.filter(it => it.from == id).map(it => it.portion))
}

table what_to_do(fate: Fate) -> Str {
  :used      => "Set aside"
  :served    => "Serve"
  :discarded => "Throw away"
}

// An ingredient is measured out, so that the cook has no sums to do. A result has no amount.
// `to_measure` has each ingredient's amounts that haven't been printed yet.
fn describe(taken: Take, of: Recipe, scaled: Card, edit to_measure: Map<Id, Deque<Text>>) -> Text {
  is_all = taken.portion == fraction.one
  if scaled.ingredients.first_where(it => it.id == taken.from) is some(ingredient) {
    amount = to_measure[taken.from].pop_front() else panic("each portion has an amount")
    measured = measure(amount, ingredient)
    return if is_all { measured } else { "{measured} ({taken.portion} of the total)" }
  }

  at = scaled.steps.find_where(it => it.produces(taken.from))
    else panic("a workable recipe has all that it takes")
  "{name_portion(taken, of)} from step {at + 1}"
}

// Returns, for example, "all the stock" or "1/4 of the onions".
fn name_portion(taken: Take, of: Recipe) -> Text {
  name = of.name_of(taken.from) else panic("a workable recipe has all that it takes or holds")
  if taken.portion == fraction.one { "all the {name}" } else { "{taken.portion} of the {name}" }
}

fn measure(amount: Str, ingredient: Measured) -> Text {
  Measured { name, unit, .. } = ingredient
  thing: Text = if unit.is_empty() { name } else { "{unit} {name}" }

  // Without the sign, 2 of "1/2-inch slices" would read as two and a half.
  is_word = unicode.trim(thing).char_list().first() is some(char) and unicode.is_letter(char)
  if is_word { "{amount} {thing}" } else { "{amount} × {thing}" }
}
