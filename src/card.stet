// A recipe as a cook reads and writes it, with its amounts measured for one size of pot.
import error
import json { Json }
import ./fraction { Fraction, is_scaled, Pot }
import ./recipe { Id, Ingredient, Name, Recipe, Step, Unit }

pub data Measured { id: Id, name: Name, amount: Fraction, unit: Unit = "" }

// `pot` has no default, or a double pot that left it out would double the recipe for everyone.
pub data Card { title: Name, pot: Pot, ingredients: List<Measured>, steps: List<Step> }
pub Card is Json

// Whether the card has the recipe's amounts times its pot, and is otherwise the same.
pub spec fn Card.shows(self, recipe: Recipe) -> Bool {
  @title == recipe.title
    and @steps == recipe.steps
    and @ingredients.size == recipe.ingredients.size
    and every i in 0..@ingredients.size { @ingredients[i].shows(recipe.ingredients[i], @pot) }
}

spec fn Measured.shows(self, ingredient: Ingredient, pot: Pot) -> Bool {
  (@id, @name, @unit) == (ingredient.id, ingredient.name, ingredient.unit)
    and is_scaled(@amount, ingredient.amount, pot)
}

pub fn Card.of(recipe: Recipe, pot: Pot) -> Card {
  claim result.pot == pot and result.shows(recipe)

  ingredients = recipe.ingredients.map(Ingredient { id, name, amount, unit } => {
    Measured { id, name, amount: fraction.for_pot(amount, pot), unit }
  })

  Card { title: recipe.title, pot, ingredients, steps: recipe.steps }
}

// Scales the card back to the single pot. Fails with 400 if it can't be read as a recipe at all.
// `prefix` is where it is in the request, such as "recipe.", so that the failure can name a field.
pub fn Card.to_recipe(self, prefix: Str) -> Recipe {
  claim if succeeds { @shows(result) and result.has_distinct_ids() }

  var ingredients = List<Ingredient>()
  for at, measured in @ingredients {
    amount = error.check_field(
      "{prefix}ingredients[{at}].amount",
      fraction.for_single_pot(measured.amount, @pot),
      "is too large or too fine for a single pot",
    )

    ingredients.push(Ingredient {
      id: measured.id,
      name: measured.name,
      amount,
      unit: measured.unit,
    })
  }

  read = Recipe { title: @title, ingredients, steps: @steps }
  check_shape(read)
  read
}

// A merge matches things by their ids, so it couldn't tell two with the same id apart.
fn check_shape(written: Recipe) {
  error.check(not written.is_too_large(), "{recipe.size_limit}", code: "too_large")
  error.check(
    written.repeated_ids().is_empty(),
    "Each ingredient, step and extra needs an id of its own.",
    code: "repeated_id",
  )

  error.check(
    not written.steps.any(step => step.repeats_a_take()),
    "A step lists each thing that it takes once.",
    code: "repeated_take",
  )

  error.check(
    not written.extras().any(extra => extra.repeats_a_hold()),
    "An extra lists each thing that it holds once.",
    code: "repeated_take",
  )
}
