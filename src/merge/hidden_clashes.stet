// Clashes that don't show when things are matched one id at a time, each within its own list.
part of merge

// The ingredients whose ids are in just one version. So the base's are those that both cooks
// removed, and each cook's are those that only they added.
fn unshared(lists: Versions<List<Ingredient>>) -> Versions<List<Ingredient>> {
  Versions { base, main, edited } = lists
  Versions {
    base: not_in(main, edited, base),
    main: not_in(base, edited, main),
    edited: not_in(base, main, edited),
  }
}

fn not_in(one: [Ingredient], other: [Ingredient], among: [Ingredient]) -> List<Ingredient> {
  among.filter(
    it => not one.any(each => each.id == it.id) and not other.any(each => each.id == it.id)
  )
}

// There's no telling what a cook meant to replace an ingredient with, so anything they added
// counts.
fn rival_substitutes(own: Versions<List<Ingredient>>) -> List<Problem> {
  if own.main.is_empty() or own.edited.is_empty() { return [] }
  added = "The main recipe adds {list_names(own.main)}, and the edit adds {list_names(own.edited)}."
  own.base.map(it => Problem {
    kind: :clash,
    about: it.id,
    message: "Both cooks have removed {it.id}. {added}",
  })
}

fn added_twice(own: Versions<List<Ingredient>>) -> List<Problem> {
  by_name = own.main.group_by(it => unicode.name_key(it.name))
  own.edited.filter_map(it => {
    same = try by_name.get(unicode.name_key(it.name))
    message =
      "The edit adds {list_names([it])}, and the main recipe already adds {list_names(same)}."
    Problem { kind: :clash, about: it.id, message }
  })
}

// Each of 100 clashes could otherwise name 200 ingredients, which is megabytes.
fn list_names(ingredients: [Ingredient]) -> Text {
  named = ingredients.first_items(10).map<Text>(it => {
    if it.name == it.id { it.id } else { "{it.name} ({it.id})" }
  })

  rest = ingredients.size - named.size
  if rest == 0 { named.join(", ") } else { "{named.join(", ")} and {rest} more" }
}

// Adds a clash for each extra that one side has moved and the other removed. If the edit removed
// it, it's taken out of its new step.
fn settle_moved_extras(
  recipes: Versions<Recipe>,
  edit steps: List<Step>,
  edit clashes: List<Problem>,
) {
  claim clashes.size >= (old clashes).size
  claim if clashes.size == (old clashes).size { steps == old steps }
  claim if clashes.size == (old clashes).size
      and is_list_merged(recipes.base.steps, recipes.main.steps, recipes.edited.steps, steps) {
    has_no_removed_extra(recipes, steps)
  } by {
    only_a_move_keeps_an_extra(recipes, steps)
  }

  Versions { base, main, edited } = recipes
  removed_by_edit = moved_but_removed(base, mover: main, remover: edited)
  for id in removed_by_edit + moved_but_removed(base, mover: edited, remover: main) {
    message = "One cook has removed {id}, and another has moved it to a different step."
    clashes.push(Problem { kind: :clash, about: id, message })
  }

  if removed_by_edit.is_empty() { return }
  for edit step in steps { step.also_makes.retain(it => not removed_by_edit.has(it.id)) }
}

fn moved_but_removed(base: Recipe, mover: Recipe, remover: Recipe) -> List<Id> {
  claim if result.is_empty() {
    moves_nothing_removed(base.steps, mover.steps, remover.steps)
  }

  removed =
    Set.of(base.extras().map(it => it.id)).difference(Set.of(remover.extras().map(it => it.id)))
  was = index(base.steps)
  mover.steps.flat_map(step => {
    step.also_makes.map(it => it.id).filter(id => {
      removed.has(id)
        and not (was.get(step.id) is some(before) and before.also_makes.any(it => it.id == id))
    })
  })
}
