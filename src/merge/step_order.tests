// How `into_main` orders the steps. menu_search.tests tries many more edits.
import ../samples { egusi, egusi_after, ingredient, step, StepCount, takes, tangle }
import ./menu_search { menu }

// The sample, and then a side dish that doesn't have to wait for anything.
fn with_eba() -> Recipe { with_dish(egusi(), "eba", 3) }

fn with_dish(start: Recipe, id: Str, at: Int) -> Recipe {
  var result = copy start
  result.ingredients.push(ingredient("raw-{id}", "1"))
  result.steps.insert(at, step(id, "raw-{id}", served: true))
  result
}

fn in_order(start: Recipe, ids: Str) -> Recipe {
  steps = ids.words().map<Step>(id => {
    start.steps.first_where(it => it.id == id) else panic("there's no such step")
  })

  Recipe { ..start, steps }
}

type SmallCount = Int where 1 <= it <= 8

// The recipe with one of its steps moved, in each way that there is.
fn with_a_step_moved(start: Recipe) -> List<Recipe> {
  var found = List<Recipe>()
  for from in 0..start.steps.size {
    for to in 0..start.steps.size {
      var steps = copy start.steps
      moved = steps.remove(from)
      steps.insert(to, moved)
      found.push(Recipe { ..start, steps })
    }
  }

  found
}

test "the same change isn't a clash because the main recipe's steps have since been put in order" {
  sent = egusi_after(it => {
    it.ingredients.push(ingredient("fish", "1"))
    it.steps[2].takes += takes("fried")
    it.steps.push(step("fried", "fish"))
  })

  first = into_main(Versions { base: egusi(), main: egusi(), edited: sent }).recipe
  expect first.steps.map(it => it.id) == ["stock", "paste", "fried", "soup"]

  second = Versions { base: egusi(), main: first, edited: Recipe { ..sent, title: "With fish" } }
  expect into_main(second).recipe == Recipe { ..first, title: "With fish" }
}

test "a move that can't be cooked doesn't carry off a step that another cook added" {
  (base, main) = (egusi(), with_eba())
  edited = in_order(base, "paste soup stock")
  expect into_main(Versions { base, main, edited }).recipe == main
}

test "a clash over the title doesn't make one over the order, or undo the main recipe's" {
  base = with_eba()
  main = Recipe { ..in_order(base, "eba stock paste soup"), title: "Monday's" }
  edited = Recipe { ..in_order(base, "paste stock soup eba"), title: "Friday's" }
  (combined, problems) = outcome(Versions { base, main, edited })
  expect problems.map(it => it.message)
    == ["The edit and the main recipe have changed the title in different ways."]
  expect combined == Recipe { ..main, title: "Friday's" }
}

test "putting off a step for a new one doesn't clash with the main recipe's new order" {
  base = with_dish(with_eba(), "dodo", 0)
  var edited = copy base
  edited.ingredients.push(ingredient("fish", "1"))
  edited.steps[3].takes += takes("fried")
  edited.steps.push(step("fried", "fish"))
  merged = into_main(Versions { base, main: in_order(base, "stock dodo paste soup eba"), edited })
  expect merged.recipe == in_order(edited, "stock dodo paste fried soup eba")
}

test "an edit with a circle of steps is set aside in its cook's order" {
  base = with_eba()
  var edited = copy base
  edited.steps[0].takes += takes("paste")
  expect outcome(Versions { base, main: base, edited }).0 == edited
}

test "a step that's added last stays last, though the one before it is moved to the front" {
  base = with_eba()
  (moved, longer) = (in_order(base, "eba stock paste soup"), with_dish(base, "dodo", 4))
  (main, edited) = each((moved, longer), (longer, moved))
  expect into_main(Versions { base, main, edited }).recipe.steps.map(it => it.id)
    == ["eba", "stock", "paste", "soup", "dodo"]
}

test "only what a moved step waits for is brought forward" {
  moved = menu("b x a c")
  longer = menu("a soak wash b c y", [("soak", "wash"), ("wash", "b")])
  (main, edited) = each((moved, longer), (longer, moved))
  merged = into_main(Versions { base: menu("a b c"), main, edited }).recipe
  expect step_ids(merged).join(" ") == "soak wash b x a c y"
}

test "a move that can't be cooked is no clash when another cook puts a step in between" {
  (base, edited) = (menu("a b", [("a", "b")]), menu("b a", [("a", "b")]))
  main = menu("a x b", [("a", "x"), ("x", "b")])
  expect into_main(Versions { base, main, edited }).recipe == main
}

test "a variation has its cook's move, if the main recipe has taken away what was in its way" {
  base = menu("a b c", [("a", "c")])
  main = Recipe { ..menu("a b c"), title: "Monday's" }
  edited = Recipe { ..menu("c b a", [("a", "c")]), title: "Friday's" }

  // Sorting by all that the edit takes would give "b a c", with no more clashes than this.
  (combined, problems) = outcome(Versions { base, main, edited })
  expect problems.size == 1 and step_ids(combined).join(" ") == "c b a"
}

test "two new orders are one clash, though neither can be cooked with the other's edit" {
  (main, edited) = (menu("b a c", [("b", "a")]), menu("a c b"))
  expect outcome(Versions { base: menu("a b c"), main, edited }).1.map(it => it.message)
    == ["The edit and the main recipe have changed the order of the steps in different ways."]
}

test "an edit's own circle isn't a clash, whoever has rearranged the steps" {
  (main_ids, edited_ids) = each(("a b c", "c a b"), ("c a b", "a b c"))
  edited = menu(edited_ids, [("a", "b"), ("b", "a")])
  (_, problems) = outcome(Versions { base: menu("a b c"), main: menu(main_ids), edited })
  expect problems.map(it => it.kind) == [:circular]
}

test "an edit that's sent twice changes nothing the second time" (
  seed: u64,
  other_seed: u64,
  size: StepCount,
) {
  base = Workable.of(tangle(seed, size)).recipe
  for edited in [Recipe { ..base, steps: base.steps.reversed() }, tangle(other_seed, size)] {
    main = into_main(Versions { base, main: base, edited }).recipe
    expect main == Workable.of(edited).recipe
    expect into_main(Versions { base, main, edited }).recipe == main
  }
}

test "however an edit's steps are written, it does what it would in their workable order" (
  seed: u64,
  size: SmallCount,
  pick: u16,
  titles_clash: Bool,
) {
  base = Workable.of(tangle(seed, size)).recipe
  mains = with_a_step_moved(with_dish(base, "eba", size))
  var main = copy Workable.of(mains[Int(pick) % mains.size]).recipe
  if titles_clash { main.title = "Monday's" }

  for written in with_a_step_moved(Recipe { ..base, title: "Friday's" }) {
    saved = Workable.of(written).recipe
    (found, problems) = outcome(Versions { base, main, edited: written })
    (expected, allowed) = outcome(Versions { base, main, edited: saved })
    expect problems.all(it => allowed.has(it))
    if problems == allowed { expect found == expected }

    // A cook who has only changed the title has no say in anything else.
    if saved.steps == base.steps { expect found == Recipe { ..main, title: "Friday's" } }
  }
}
