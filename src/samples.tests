// The recipes that the tests share, and short ways to write others.
import random
import ./fraction { Fraction }
import ./recipe { Extra, Fate, Ingredient, Recipe, Step, Take }

pub fn number(text: Str) -> Fraction { Fraction.read(text) else panic("that isn't a number") }

pub fn ingredient(id: Str, amount: Str, unit: Str = "") -> Ingredient {
  Ingredient { id, name: id, amount: number(amount), unit }
}

// Reads a list such as "stock:1/2 oil", where the oil is taken whole.
pub fn takes(list: Str) -> List<Take> {
  list.words().map(word => {
    (from, portion) = word.cut(':')
    Take { from, portion: number(portion else "1") }
  })
}

pub fn step(id: Str, list: Str, served: Bool = false) -> Step {
  Step { id, text: "Make the {id}.", takes: takes(list), makes: id, served }
}

pub fn extra(id: Str, list: Str, fate: Fate = :used) -> Extra {
  Extra { id, makes: id, fate, holds: takes(list) }
}

fn changed(take start: Recipe, change: fn(edit Recipe)) -> Recipe {
  change(edit start)
  start
}

// The onions and the stock are each split between two steps.
pub fn egusi() -> Recipe {
  Recipe {
    title: "Egusi soup",
    ingredients: [
      ingredient("beef", "500", "g"),
      ingredient("onions", "3"),
      ingredient("egusi", "1 1/2", "cups"),
    ],
    steps: [
      step("stock", "beef onions:1/3"),
      step("paste", "egusi onions:2/3 stock:1/2"),
      step("soup", "paste stock:1/2", served: true),
    ],
  }
}

pub fn egusi_after(change: fn(edit Recipe)) -> Recipe { changed(egusi(), change) }

// Its first step makes three things: the stock, the meat and the bones.
pub fn meat_soup() -> Recipe {
  Recipe {
    title: "Egusi with fried beef",
    ingredients: [
      ingredient("beef", "600", "g"),
      ingredient("water", "2", "litres"),
      ingredient("onions", "2"),
      ingredient("oil", "200", "ml"),
      ingredient("egusi", "2", "cups"),
    ],
    steps: [
      Step {
        id: "boil",
        text: "Boil.",
        takes: takes("beef water onions:1/2"),
        makes: "stock",
        also_makes: [
          Extra { ..extra("meat", "beef:5/6 onions:1/4"), makes: "boiled beef" },
          extra("bones", "beef:1/6", :discarded),
        ],
      },
      Step { ..step("fry", "meat oil:1/2"), makes: "fried beef" },
      step("paste", "egusi oil:1/2 onions:1/2 boil:1/3"),
      Step { ..step("soup", "paste boil:2/3 fry", served: true), makes: "egusi soup" },
    ],
  }
}

pub fn meat_soup_after(change: fn(edit Recipe)) -> Recipe { changed(meat_soup(), change) }

// Frying and boiling can be done in either order.
pub fn pepper_soup() -> Recipe {
  Recipe {
    title: "Pepper soup",
    ingredients: [
      ingredient("onions", "2"),
      Ingredient { ..ingredient("pepper", "2"), name: "tatashe" },
      ingredient("beef", "500", "g"),
    ],
    steps: [
      step("fry", "onions pepper"),
      step("boil", "beef"),
      step("soup", "fry boil", served: true),
    ],
  }
}

pub fn pepper_soup_after(change: fn(edit Recipe)) -> Recipe { changed(pepper_soup(), change) }

// The same steps, with no pepper.
pub fn plain_soup(beef: Str = "500", onions: Str = "2") -> Recipe {
  Recipe {
    title: "Plain soup",
    ingredients: [ingredient("onions", onions), ingredient("beef", beef, "g")],
    steps: [step("fry", "onions"), step("boil", "beef"), step("soup", "fry boil", served: true)],
  }
}

pub fn plain_soup_after(change: fn(edit Recipe)) -> Recipe { changed(plain_soup(), change) }

// The next three change the steps of the pepper soup or the plain one.
pub fn boil_first(edit soup: Recipe) { soup.steps.swap(0, 1) }

pub fn wash_the_beef(edit soup: Recipe) {
  soup.steps[1].takes = takes("wash")
  soup.steps.insert(1, step("wash", "beef"))
}

pub fn boil_half_of_fry(edit soup: Recipe) {
  soup.steps[1].takes += takes("fry:1/2")
  soup.steps[2].takes = takes("fry:1/2 boil")
}

pub fn with_pepper(amount: Str, name: Str, unit: Str = "") -> Recipe {
  pepper_soup_after(it => it.ingredients[1] = Ingredient {
    id: "pepper",
    name,
    amount: number(amount),
    unit,
  })
}

pub fn with_meat(id: Str) -> Recipe {
  pepper_soup_after(it => {
    it.ingredients[2] = ingredient(id, "500", "g")
    it.steps[1].takes = takes(id)
  })
}

pub fn salted(start: Recipe, id: Str, name: Str) -> Recipe {
  var result = copy start
  result.ingredients.push(Ingredient { ..ingredient(id, "10", "g"), name })
  result.steps[2].takes += takes(id)
  result
}

// The step at this place skims off some of what it takes.
pub fn with_fat(at: Size, from: Str) -> Recipe {
  pepper_soup_after(it => it.steps[at].also_makes = [extra("fat", "{from}:1/10", :discarded)])
}

pub type StepCount = Int where 1 <= it <= 40

// A balanced recipe whose steps are shuffled. Each ingredient and each result that isn't served is
// split unevenly among up to four later steps, so that flows often part and meet again.
pub fn tangle(seed: u64, size: StepCount) -> Recipe {
  var rng = random.new(seed), ingredients = List<Ingredient>()
  var steps = List.filled_by(size, at => step("s{at}", "", served: true))
  for at in 0..size {
    if steps[at].takes.is_empty() or rng.below(3) == 0 {
      amount = "{1 + rng.below(999)}/{1 + rng.below(9)}"
      ingredients.push(ingredient("i{at}", amount, unit: if at % 2 == 0 { "g" } else { "" }))
      split("i{at}", edit steps[at..], edit rng)
    }

    if at + 1 < size and rng.below(5) > 0 {
      steps[at].served = false
      split("s{at}", edit steps[at + 1..], edit rng)
    }
  }

  rng.shuffle(edit steps)
  Recipe { title: "Tangle", ingredients, steps }
}

// The first of the steps always gets a portion.
fn split(id: Str, edit among: [Step], edit rng: random.Rng) {
  var weights = List.filled(among.size, 0)
  weights[0] = 1 + rng.below(9)
  for _ in 0..rng.below(4) { weights[rng.below(among.size)] += 1 + rng.below(9) }
  for at, weight in weights {
    if weight > 0 { among[at].takes += takes("{id}:{weight}/{weights.sum()}") }
  }
}

// A tangle in which a step has up to two extras, of any fate. Between them they may hold all, some
// or none of each thing that it takes.
pub fn tangle_with_extras(seed: u64, size: StepCount) -> Recipe {
  var rng = random.new(seed), written = tangle(seed, size)
  written.steps.sort_by_int(it => it.id[1..].to_int() else panic("a tangle's steps are numbered"))
  for at in 0..size {
    written.steps[at].also_makes = random_extras(written.steps[at], edit rng)
    for which in 0..written.steps[at].also_makes.size {
      if at + 1 < size and rng.below(2) == 0 {
        id = copy written.steps[at].also_makes[which].id
        split(id, edit written.steps[at + 1..], edit rng)
      } else {
        written.steps[at].also_makes[which].fate = if rng.below(2) == 0 {
          :served
        } else {
          :discarded
        }
      }
    }
  }

  rng.shuffle(edit written.steps)
  written
}

// The step's own result always gets some of the first thing that it takes.
fn random_extras(of: Step, edit rng: random.Rng) -> List<Extra> {
  var extras = List.filled_by(rng.below(3), at => Extra {
    ..extra("{of.id}e{at}", ""),
    makes: "part {at} of {of.id}",
  })

  for place, taken in of.takes {
    own = rng.below(3) + if place == 0 { 1 } else { 0 }
    weights = List.filled_by(extras.size, _ => rng.below(3))
    for at, weight in weights {
      if weight > 0 {
        extras[at].holds += takes("{taken.from}:{weight}/{own + weights.sum()}")
      }
    }
  }

  for edit made in extras { rng.shuffle(edit made.holds) }
  extras.filter(it => not it.holds.is_empty())
}
