import ./exact { Ratio, ratio, total }
import ./recipe { Extra, Fate, Recipe, Step }
import ./samples {
  egusi, extra, ingredient, meat_soup, meat_soup_after, number, step, StepCount, takes, tangle,
  tangle_with_extras,
}

fn traced(written: Recipe, id: Str, pot: Str = "1") -> Trace {
  follow(Workable.of(written), id, number(pot)) else panic("the recipe has that id")
}

fn Trace.lines(self) -> List<Text> {
  @moves.map(it => "{it.from} > {it.to}: {it.share} = {it.amount else "?"}")
    + @served.map(it => "{it.dish} served: {it.share} = {it.amount else "?"}")
    + @discarded.map(it => "{it.dish} discarded: {it.share} = {it.amount else "?"}")
}

test "an ingredient is followed as it splits and joins again" {
  expect traced(egusi(), "onions", pot: "2").lines() == [
    "onions > stock: 1/3 = 2",
    "onions > paste: 2/3 = 4",
    "stock > paste: 1/6 = 1",
    "paste > soup: 5/6 = 5",
    "stock > soup: 1/6 = 1",
    "soup served: 1 = 6",
  ]
}

test "a step's result is followed too, to each dish that it ends in" {
  var written = egusi()
  written.steps[2].takes = takes("paste stock:1/8")
  written.steps.push(step("spare", "stock:3/8", served: true))
  expect traced(written, "stock").lines().last_items(3)
    == ["stock > spare: 3/8 = ?", "soup served: 5/8 = ?", "spare served: 3/8 = ?"]
  expect traced(written, "soup").lines() == ["soup served: 1 = ?"]
}

test "what extras hold is followed through them, and not through the step's own result" {
  beef = traced(meat_soup(), "beef", pot: "2")
  expect beef.lines() == [
    "beef > meat: 5/6 = 1000",
    "beef > bones: 1/6 = 200",
    "meat > fry: 5/6 = 1000",
    "fry > soup: 5/6 = 1000",
    "egusi soup served: 5/6 = 1000",
    "bones discarded: 1/6 = 200",
  ]

  expect beef.moves.map(it => it.portion) == ["5/6", "1/6", "1", "1"]
}

test "a hold is a part of what its step took" {
  onions = traced(meat_soup(), "onions")
  expect onions.lines() == [
    "onions > boil: 3/8 = 3/4",
    "onions > meat: 1/8 = 1/4",
    "meat > fry: 1/8 = 1/4",
    "onions > paste: 1/2 = 1",
    "boil > paste: 1/8 = 1/4",
    "paste > soup: 5/8 = 1 1/4",
    "boil > soup: 1/4 = 1/2",
    "fry > soup: 1/8 = 1/4",
    "egusi soup served: 1 = 2",
  ]

  expect onions.moves[..2].map(it => it.portion) == ["3/8", "1/8"]
}

test "a step's id traces only its own result, and an extra's id traces that extra" {
  expect traced(meat_soup(), "boil").lines() == [
    "boil > paste: 1/3 = ?",
    "paste > soup: 1/3 = ?",
    "boil > soup: 2/3 = ?",
    "egusi soup served: 1 = ?",
  ]

  meat = traced(meat_soup(), "meat")
  expect meat.name == "boiled beef"
  expect meat.lines() == ["meat > fry: 1 = ?", "fry > soup: 1 = ?", "egusi soup served: 1 = ?"]
  expect traced(meat_soup(), "bones").lines() == ["bones discarded: 1 = ?"]
}

test "a served extra is listed after its step, and a move can be finer than any portion" {
  written = meat_soup_after(it => it.steps[3].also_makes = [extra("taste", "boil:1/997", :served)])
  water = traced(written, "water")
  expect water.served.map(it => "{it.step} {it.share}") == ["soup 2989/2991", "taste 2/2991"]
  expect water.moves.last_items(2).map(it => it.portion) == ["664/997", "2/2991"]
}

test "there's no trace of what the recipe doesn't have" {
  expect follow(Workable.of(egusi()), "Sugar!", fraction.one) is none
}

// How much of the traced thing the trace says is in `source`.
fn Trace.share_in(self, source: Str) -> Ratio {
  if source == @id { return ratio("1") }
  total(@moves.filter(it => it.to == source).map(it => ratio(it.share)))
}

fn is_amount(printed: Text?, share: Str, whole: Ratio?) -> Bool {
  some(all) = whole else return printed is none
  printed is some(amount) and ratio(amount).equals(all.times(ratio(share)))
}

// The step's own result, written as if it were an extra, and then its extras.
fn results_of(step: Step) -> List<Extra> {
  fate: Fate = if step.served { :served } else { :used }
  [Extra { id: step.id, makes: step.makes, fate, holds: [] }] + step.also_makes
}

// Each thing that gets some of what the step took of `source`, and how much.
fn parts_of(step: Step, source: Id) -> List<(Id, Ratio)> {
  parts = step.also_makes.filter_map<(Id, Ratio)>(made => {
    held = try made.holds.first_where(it => it.from == source)
    (made.id, ratio("{held.portion}"))
  })

  Ratio { top, bottom } = total(parts.map(it => it.1))
  if top == bottom { return parts }
  [(step.id, Ratio { top: bottom.checked_sub(top) else panic("too much is held"), bottom })] + parts
}

// `whole` is the amount that's traced, if it's an ingredient.
fn check_trace(main: Workable, id: Str, pot: Pot, whole: Ratio?) {
  found = follow(main, id, pot) else panic("the recipe has that id")
  endings = found.served + found.discarded
  expect total(endings.map(it => ratio(it.share))).equals(ratio("1"))

  // It lists just the portions and the dishes that have some of it.
  var reached: List<Text> = [id], moves = List<(Id, Id, Ratio)>()
  for step in main.recipe.steps {
    for taken in step.takes.filter(it => reached.has(it.from)) {
      for (to, part) in parts_of(step, taken.from) {
        moves.push((taken.from, to, part.times(ratio("{taken.portion}"))))
        reached.push(to)
      }
    }
  }

  expect found.moves.map(it => (it.from, it.to, it.portion))
    == moves.map(((from, to, part)) => (from, to, "{number("{part.top}/{part.bottom}")}"))

  made = main.recipe.steps.flat_map(results_of).filter(it => reached.has(it.id))
  for (listed, fate) in [(found.served, Fate.served), (found.discarded, Fate.discarded)] {
    expect listed.map(it => (it.step, it.dish))
      == made.filter(it => it.fate == fate).map<(Id, Text)>(it => (it.id, it.makes))
  }

  for move in found.moves {
    expect ratio(move.share).equals(found.share_in(move.from).times(ratio("{move.portion}")))
    expect is_amount(move.amount, move.share, whole)
  }

  for dish in endings {
    expect ratio(dish.share).equals(found.share_in(dish.step))
    expect is_amount(dish.amount, dish.share, whole)
  }
}

fn check_every_trace(written: Recipe, pot: Pot) {
  main = Workable.of(written)
  for it in main.recipe.ingredients {
    check_trace(main, it.id, pot, ratio("{it.amount}").times(ratio("{pot}")))
  }

  for it in main.recipe.steps.flat_map(results_of) { check_trace(main, it.id, pot, none) }
}

test "in any flow, with or without extras, everything is traced move by move to where it ends" (
  seed: u64,
  size: StepCount,
  pot: Pot,
) {
  set_time_limit(240s)
  check_every_trace(tangle(seed, size), pot)
  check_every_trace(tangle_with_extras(seed, size), pot)
}

type Weight = Int where 0 <= it <= 5

// Source 0 is the oil and the others are steps. Each is split among the later steps by its row of
// weights, and a step with nothing after it is served.
fn flow(weights: [[Weight; 4]; 4]) -> Recipe {
  var steps = List.filled_by(4, at => step("s{at + 1}", "water:1/4", served: true))
  for source, row in weights {
    total = row[source..].sum()
    for at in source..4 {
      if row[at] > 0 { steps[at].takes += takes("s{source}:{row[at]}/{total}") }
    }

    if source == 0 and total == 0 { steps[0].takes += takes("s0") }
    if source > 0 and total > 0 { steps[source - 1].served = false }
  }

  steps.reverse()
  Recipe { title: "Flow", ingredients: [ingredient("s0", "7"), ingredient("water", "1")], steps }
}

test "all of an ingredient reaches the table" (weights: [[Weight; 4]; 4]) {
  check_every_trace(flow(weights), number("2"))
}
