// Draws two edits that always balance together, so that only the order of steps is at stake, and
// compares their merge with a plain search for an order.
import random
import ../merge { into_main, outcome, step_ids, Versions }
import ../recipe { Recipe }
import ../samples { extra, ingredient, step, takes }
import ./list_model { can_grant, pairs, rearranges }

// Every step is a dish of its own. One waits for another by taking an extra from it.
data Menu { ids: List<Text>, waits: List<(Text, Text)> = [] }

fn Menu.recipe(self) -> Recipe {
  steps = @ids.map(id => {
    var made = step(id, "raw-{id}", served: true)

    // Adding the same portions in different orders would be a clash of its own.
    for (earlier, later) in @waits.sorted() {
      if earlier == id {
        made.also_makes.push(extra("{id}-for-{later}", "raw-{id}:1/10"))
      }

      if later == id { made.takes += takes("{earlier}-for-{id}") }
    }

    made
  })

  Recipe { title: "Menu", ingredients: @ids.sorted().map(id => ingredient("raw-{id}", "1")), steps }
}

pub fn menu(ids: Str, waits: List<(Text, Text)> = []) -> Recipe {
  Menu { ids: ids.words().map<Text>(id => id), waits }.recipe()
}

// A cook may rearrange the steps, adds up to two, and has some wait for earlier ones. No step waits
// for e, or e for any, so that it can be removed without a clash.
fn Menu.edited_by(self, cook: Str, edit rng: random.Rng) -> Menu {
  var ids = copy @ids
  if rng.below(2) == 0 { rng.shuffle(edit ids) }
  for n in 0..rng.below(3) { ids.insert(rng.below(ids.size + 1), "{cook}{n}") }
  waits = pairs(ids.filter(id => id != "e")).filter(_ => rng.below(5) == 0)
  Menu { ids, waits }
}

fn two_menus(edit rng: random.Rng) -> Versions<Menu> {
  base = Menu { ids: ["a", "b", "c", "d", "e"] }
  var bola = base.edited_by("x", edit rng), chidi = base.edited_by("y", edit rng)
  if rng.below(4) == 0 { bola.ids.retain(id => id != "e") }
  if rng.below(2) == 0 { swap(edit bola, edit chidi) }
  Versions { base, main: bola, edited: chidi }
}

fn recipes_of(menus: Versions<Menu>) -> Versions<Recipe> {
  Versions { base: menus.base.recipe(), main: menus.main.recipe(), edited: menus.edited.recipe() }
}

// Each pair of steps that both cooks kept, as this side has them, if it has rearranged those.
fn new_order(side: Menu, base: Menu, other: Menu) -> List<(Text, Text)> {
  if not rearranges(side.ids, base.ids, other.ids) { return [] }
  pairs(side.ids.filter(id => base.ids.has(id) and other.ids.has(id)))
}

fn has_order(merged: Recipe, wanted: [(Text, Text)]) -> Bool {
  found = pairs(step_ids(merged))
  wanted.all(it => found.has(it))
}

test "a cook's new order is in the main recipe, and it's a clash just if no order can have it" (
  seed: u64,
) {
  var rng = random.new(seed)
  for _ in 0..20 {
    menus = two_menus(edit rng)
    Versions { base, main, edited } = menus
    wanted = new_order(main, base, edited) + new_order(edited, base, main)
    can_cook = can_grant(wanted + main.waits + edited.waits, main.ids + edited.ids)
    var recipes = recipes_of(menus)
    (merged, problems) = outcome(recipes)
    expect problems.any(it => it.kind is :clash) != can_cook
    if not can_cook { continue }
    expect problems.is_empty() and has_order(merged, wanted)

    // If the edit has to wait as a variation, accepting it gives the same steps.
    recipes.main.title = "Monday's"
    recipes.edited.title = "Friday's"
    accepted = Versions { base: recipes.main, main: recipes.main, edited: outcome(recipes).0 }
    expect into_main(accepted).recipe.steps == merged.steps
  }
}

test "a variation's new order is kept, once the main recipe's steps no longer wait" (seed: u64) {
  var rng = random.new(seed)
  for _ in 0..20 {
    menus = two_menus(edit rng)
    recipes = recipes_of(menus)
    (combined, problems) = outcome(recipes)
    if problems.is_empty() { continue }

    since = Menu { ids: menus.main.ids }.recipe()
    accepted = into_main(Versions { base: recipes.main, main: since, edited: combined })
    expect has_order(accepted.recipe, new_order(menus.edited, menus.base, menus.main))
  }
}

test "the main recipe's new order stays, even if an edit's steps aren't written in a workable one" (
  seed: u64,
) {
  var rng = random.new(seed)
  for _ in 0..20 {
    var menus = two_menus(edit rng)
    menus.edited.ids.sort_by(id => id.size)  // What's added goes last.
    (merged, problems) = outcome(recipes_of(menus))
    if problems.is_empty() {
      expect has_order(merged, new_order(menus.main, menus.base, menus.edited))
    }
  }
}
