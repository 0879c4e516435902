import ./exact { Ratio, ratio, total }
import ./recipe { Recipe }
import ./samples { egusi, ingredient, number, step, StepCount, takes, tangle }

fn traced(written: Recipe, id: Str, pot: Str = "1") -> Trace {
  follow(Workable.of(written), id, number(pot)) else panic("the recipe has that id")
}

fn Trace.lines(self) -> List<Text> {
  @moves.map(it => "{it.from} > {it.to}: {it.share} = {it.amount else "?"}")
    + @served.map(it => "{it.dish} served: {it.share} = {it.amount else "?"}")
}

test "an ingredient is followed as it splits and joins again" {
  expect traced(egusi(), "onions", pot: "2").lines() == [
    "onions > stock: 1/3 = 2",
    "onions > paste: 2/3 = 4",
    "stock > paste: 1/6 = 1",
    "paste > soup: 5/6 = 5",
    "stock > soup: 1/6 = 1",
    "soup served: 1 = 6",
  ]
}

test "a step's result is followed too, to each dish that it ends in" {
  var written = egusi()
  written.steps[2].takes = takes("paste stock:1/8")
  written.steps.push(step("spare", "stock:3/8", served: true))
  expect traced(written, "stock").lines().last_items(3)
    == ["stock > spare: 3/8 = ?", "soup served: 5/8 = ?", "spare served: 3/8 = ?"]
  expect traced(written, "soup").lines() == ["soup served: 1 = ?"]
}

test "there's no trace of what the recipe doesn't have" {
  expect follow(Workable.of(egusi()), "Sugar!", fraction.one) is none
}

type Weight = Int where 0 <= it <= 5

// Source 0 is the oil and the others are steps. Each is split among the later steps by its row of
// weights, and a step with nothing after it is served.
fn flow(weights: [[Weight; 4]; 4]) -> Recipe {
  var steps = List.filled_by(4, at => step("s{at + 1}", "water:1/4", served: true))
  for source, row in weights {
    total = row[source..].sum()
    for at in source..4 {
      if row[at] > 0 { steps[at].takes += takes("s{source}:{row[at]}/{total}") }
    }

    if source == 0 and total == 0 { steps[0].takes += takes("s0") }
    if source > 0 and total > 0 { steps[source - 1].served = false }
  }

  steps.reverse()
  Recipe { title: "Flow", ingredients: [ingredient("s0", "7"), ingredient("water", "1")], steps }
}

test "all of an ingredient reaches the table" (weights: [[Weight; 4]; 4]) {
  for (id, amount) in [("s0", 14), ("water", 2)] {
    served = traced(flow(weights), id, pot: "2").served
    expect adds_up_to(served.map(it => it.share), 1)
    expect adds_up_to(served.map(it => it.amount else "none"), amount)
  }
}

fn adds_up_to(numbers: [Text], expected: Int) -> Bool {
  var top = 0, bottom = 1
  for text in numbers {
    next = number(text)
    top = top * next.bottom + next.top * bottom
    bottom *= next.bottom
    common = top.gcd(bottom)
    top /= common
    bottom /= common
  }

  top == expected * bottom
}

// How much of the traced thing the trace says is in `source`.
fn Trace.share_in(self, source: Str) -> Ratio {
  if source == @id { return ratio("1") }
  total(@moves.filter(it => it.to == source).map(it => ratio(it.share)))
}

fn is_amount(printed: Text?, share: Str, whole: Ratio?) -> Bool {
  some(all) = whole else return printed is none
  printed is some(amount) and ratio(amount).equals(all.times(ratio(share)))
}

// `whole` is the amount that's traced, if it's an ingredient.
fn check_trace(main: Workable, id: Str, pot: Pot, whole: Ratio?) {
  found = follow(main, id, pot) else panic("the recipe has that id")
  expect total(found.served.map(it => ratio(it.share))).equals(ratio("1"))

  // It lists just the portions and the dishes that have some of it.
  var reached: List<Text> = [id], moves = List<(Id, Id, Portion)>()
  for step in main.recipe.steps {
    for taken in step.takes.filter(it => reached.has(it.from)) {
      moves.push((taken.from, step.id, taken.portion))
      reached.push(step.id)
    }
  }

  expect found.moves.map(it => (it.from, it.to, it.portion)) == moves
  expect found.served.map(it => (it.step, it.dish))
    == main.recipe.steps
      .filter(it => it.served and reached.has(it.id)).map<(Id, Text)>(it => (it.id, it.makes))

  for move in found.moves {
    expect ratio(move.share).equals(found.share_in(move.from).times(ratio("{move.portion}")))
    expect is_amount(move.amount, move.share, whole)
  }

  for dish in found.served {
    expect ratio(dish.share).equals(found.share_in(dish.step))
    expect is_amount(dish.amount, dish.share, whole)
  }
}

test "in any flow, every ingredient and result is traced move by move, and all of it is served" (
  seed: u64,
  size: StepCount,
  pot: Pot,
) {
  set_time_limit(120s)
  main = Workable.of(tangle(seed, size))
  for it in main.recipe.ingredients {
    check_trace(main, it.id, pot, ratio("{it.amount}").times(ratio("{pot}")))
  }

  for it in main.recipe.steps { check_trace(main, it.id, pot, none) }
}
