// Prints a recipe to cook from.
import unicode
import ./balance
import ./card { Card, Measured }
import ./fraction { Pot }
import ./recipe { Fate, Id, Recipe, Take }
import ./rounding
import ./share { Share }
import ./workable { Workable }

// Where a take is: the position of its step in the recipe, and its own in that step.
data Place { step: Int, line: Int }

pub fn print(main: Workable, pot: Pot) -> Text {
  scaled = Card.of(main.recipe, pot)
  var page = "{scaled.title}\nPot size: {pot}\n\nIngredients\n"
  places = places_of_takes(main.recipe)
  var measured = Map<Place, Text>()
  for ingredient in scaled.ingredients {
    (listed, in_steps) = amounts_of(ingredient, main)
    page.add("- {measure(listed, ingredient)}\n")
    for nth, place in places[ingredient.id] { measured[place] = measure(in_steps[nth], ingredient) }
  }

  for at, step in main.recipe.steps {
    page.add("\nStep {at + 1}\n")
    for line, taken in step.takes {
      page.add("- {describe(taken, measured.get(Place { step: at, line }), main.recipe)}\n")
    }

    page.add("{step.text}\n{if step.served { "Serve" } else { "Makes" }}: {step.makes}\n")
    for extra in step.also_makes {
      held = extra.holds.map(it => name_portion(it, main.recipe)).join(", ")
      page.add("{what_to_do(extra.fate)}: {extra.makes} ({held})\n")
    }
  }

  page
}

// Returns the amount for the list of ingredients, and those for the steps that take it, in order.
fn amounts_of(ingredient: Measured, main: Workable) -> (Text, List<Text>) {
  proved require main.recipe.ingredients.any(it => it.id == ingredient.id)

  portions = balance.portions_taken(main.recipe, ingredient.id)
  if rounding.round(ingredient, portions) is some(rounded) {
    return ("{rounded.listed}", rounded.measured.map(it => "{it}"))
  }

  whole = Share.of(ingredient.amount)
  ("{whole}", portions.map(it => "{whole.times(Share.of(it))}"))
}

// Where each thing is taken, in the order of the steps.
fn places_of_takes(of: Recipe) -> Map<Id, List<Place>> {
  var found = Map<Id, List<Place>>()
  for at, step in of.steps {
    for line, taken in step.takes {
      found.get_or_insert(taken.from, []).push(Place { step: at, line })
    }
  }

  found
}

table what_to_do(fate: Fate) -> Str {
  :used      => "Set aside"
  :served    => "Serve"
  :discarded => "Throw away"
}

// An ingredient is `measured` out, so that the cook has no sums to do. A result has no amount.
fn describe(taken: Take, measured: Str?, of: Recipe) -> Text {
  if measured is some(it) {
    return if taken.portion == fraction.one { it } else { "{it} ({taken.portion} of the total)" }
  }

  at = of.steps.find_where(it => it.produces(taken.from))
    else panic("a workable recipe has all that it takes")
  "{name_portion(taken, of)} from step {at + 1}"
}

// Returns, for example, "all the stock" or "1/4 of the onions".
fn name_portion(taken: Take, of: Recipe) -> Text {
  name = of.name_of(taken.from) else panic("a workable recipe has all that it takes or holds")
  if taken.portion == fraction.one { "all the {name}" } else { "{taken.portion} of the {name}" }
}

fn measure(amount: Str, ingredient: Measured) -> Text {
  Measured { name, unit, .. } = ingredient
  thing: Text = if unit.is_empty() { name } else { "{unit} {name}" }

  // Without the sign, 2 of "1/2-inch slices" would read as two and a half.
  is_word = unicode.trim(thing).char_list().first() is some(char) and unicode.is_letter(char)
  if is_word { "{amount} {thing}" } else { "{amount} × {thing}" }
}
