// A recipe that the tests share, and short ways to write others.
import ./fraction { Fraction }
import ./recipe { Ingredient, Recipe, Step, Take }

pub fn number(text: Str) -> Fraction { Fraction.read(text) else panic("that isn't a number") }

pub fn ingredient(id: Str, amount: Str, unit: Str = "") -> Ingredient {
  Ingredient { id, name: id, amount: number(amount), unit }
}

// Reads a list such as "stock:1/2 oil", where the oil is taken whole.
pub fn takes(list: Str) -> List<Take> {
  list.words().map(word => {
    (from, portion) = word.cut(':')
    Take { from, portion: number(portion else "1") }
  })
}

pub fn step(id: Str, list: Str, served: Bool = false) -> Step {
  Step { id, text: "Make the {id}.", takes: takes(list), makes: id, served }
}

// The onions and the stock are each split between two steps.
pub fn egusi() -> Recipe {
  Recipe {
    title: "Egusi soup",
    ingredients: [
      ingredient("beef", "500", "g"),
      ingredient("onions", "3"),
      ingredient("egusi", "1 1/2", "cups"),
    ],
    steps: [
      step("stock", "beef onions:1/3"),
      step("paste", "egusi onions:2/3 stock:1/2"),
      step("soup", "paste stock:1/2", served: true),
    ],
  }
}
