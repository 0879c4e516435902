import ./samples {
  egusi_after, extra, ingredient, meat_soup_after, step, StepCount, takes, tangle,
  tangle_with_extras,
}

// Returns the steps' order, or else the problems.
fn verdict(written: Recipe) -> Text {
  workable = Workable.of(written) catch e {
    return e.problems.map(it => "{it.kind} {it.about else "recipe"}").join(", ")
  }

  workable.recipe.steps.map(it => it.id).join(" ")
}

fn verdict_after(change: fn(edit Recipe)) -> Text { verdict(egusi_after(change)) }

test "steps are put in a workable order, however they're written" {
  (a, b) = (each(0..3), each(0..3))
  expect verdict_after(it => {
    it.steps.swap(0, a)
    it.steps.swap(1, b)
  }) == "stock paste soup"
}

test "steps that don't depend on each other keep the cook's order" {
  at = each(0..=3)
  var expected: List<Text> = ["stock", "paste", "soup"]
  expected.insert(at, "eba")
  expect verdict_after(it => {
    it.ingredients.push(ingredient("garri", "2"))
    it.steps.insert(at, step("eba", "garri", served: true))
  }) == expected.join(" ")
}

test "any balanced flow is accepted, with each step the cook's first that can start" (
  seed: u64,
  size: StepCount,
) {
  written = each(tangle(seed, size), tangle_with_extras(seed, size))
  var at_hand = written.ingredients.map(it => it.id)
  found = Workable.of(written).recipe
  for next in found.steps {
    ready = written.steps.filter(step => {
      not at_hand.has(step.id) and step.takes.all(it => at_hand.has(it.from))
    })

    expect next == ready[0]
    at_hand += [next.id] + next.also_makes.map(it => it.id)
  }

  // A saved recipe is put in order again when it's loaded, which mustn't change it.
  expect Workable.of(found).recipe == found
}

test "the longest chain is put in order, and refused if its ends are joined" {
  var chain = Recipe { title: "Chain", ingredients: [ingredient("s0", "1")], steps: [] }
  for n in reverse 1..=100 { chain.steps.push(step("s{n}", "s{n - 1}", served: n == 100)) }
  expect Workable.of(chain).recipe.steps == chain.steps.reversed()

  chain.steps[0].served = false
  chain.steps[99].takes += takes("s100")
  expect verdict(chain).split(',').all(it => it.trim().starts_with("circular"))
}

test "a step can't take what's never made" {
  expect verdict_after(it => it.steps[2].takes += takes("ugu")) == "missing soup"
}

test "a circle is refused though it balances" {
  expect verdict_after(it => {
    it.steps[0].takes += takes("paste:1/2")
    it.steps[2].takes = takes("paste:1/2 stock:1/2")
  }) == "circular stock"

  expect verdict_after(it => it.steps.push(step("loop", "loop"))) == "circular loop"
}

test "a recipe has steps, and each takes something" {
  expect verdict(Recipe { title: "Air", ingredients: [], steps: [] }) == "no_steps recipe"
  expect verdict_after(it => it.steps.push(step("air", "", served: true))) == "takes_nothing air"
}

test "an ingredient and a step can't share an id, though each would seem used up" {
  expect verdict_after(it => it.ingredients.push(ingredient("stock", "1"))) == "repeated_id stock"
}

test "a recipe over the size limit isn't workable" {
  expect verdict_after(
    it => for n in 3..=100 {
      it.ingredients.push(ingredient("i{n}", "1"))
      it.steps[0].takes += takes("i{n}")
    }
  ) == "too_large recipe"
}

fn meat_verdict(change: fn(edit Recipe)) -> Text { verdict(meat_soup_after(change)) }

test "a step that takes an extra waits for the step that makes it" {
  expect meat_verdict(it => it.steps.swap(0, 1)) == "boil fry paste soup"
}

test "a step can't take its own extra, or what's made from it" {
  expect meat_verdict(it => {
    it.steps[0].takes += takes("meat:1/2")
    it.steps[1].takes = takes("meat:1/2 oil:1/2")
  }) == "circular boil"

  expect meat_verdict(it => {
    it.steps[1].also_makes = [extra("dripping", "oil:1/2")]
    it.steps[0].takes += takes("dripping")
  }) == "circular boil"
}

test "a used extra is used up exactly" {
  expect meat_verdict(it => it.steps[1].takes = takes("meat:1/2 oil:1/2")) == "left_over meat"
  expect meat_verdict(it => it.steps[0].also_makes[1].fate = :used) == "left_over bones"
  expect meat_verdict(it => it.steps[3].takes += takes("meat:1/9")) == "overused meat"
}

test "nothing is taken from a served or discarded extra" {
  expect meat_verdict(it => {
    it.steps[0].also_makes[1].fate = each(:served, :discarded)
    it.steps[3].takes += takes("bones")
  }) == "overused bones"
}

test "a served step's extra can still be used" {
  expect meat_verdict(it => {
    it.steps[3].also_makes = [extra("skimmed", "paste:1/9")]
    it.steps.insert(0, step("stew", "skimmed", served: true))
  }) == "boil fry paste soup stew"
}

test "two steps' extras can't share an id" {
  expect meat_verdict(it => it.steps[1].also_makes = [extra("bones", "meat:1/9", :discarded)])
    == "repeated_id bones"
}

test "an extra holds something that its step takes, and leaves something for the step" {
  (bones, expected) = each(
    ("beef:1/5", "overused beef"),
    ("beef:1/6 oil", "missing bones"),
    ("beef:1/6 meat:1/2", "missing bones"),
    ("", "takes_nothing bones"),
    ("beef:1/6 water onions:3/4", "takes_nothing boil"),
    ("beef:1/6 water onions", "takes_nothing boil, overused onions"),
    ("beef:1/6 water onions:749/1000", "boil fry paste soup"),
  )

  expect meat_verdict(it => it.steps[0].also_makes[1].holds = takes(bones)) == expected
}

test "an extra can't separate what an earlier step mixed" {
  (held, expected) = each(("beef:1/9", "missing taste"), ("meat:1/9", "boil fry paste soup"))
  expect meat_verdict(it => it.steps[1].also_makes = [extra("taste", held, :served)]) == expected
}
