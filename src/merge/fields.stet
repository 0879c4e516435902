// Merges a recipe, and each kind of thing in it, field by field.
part of merge

fn combine(recipes: Versions<Recipe>) -> Combination {
  claim if result.clashes.is_empty() { is_merged(recipes, result.recipe) }

  var clashes = List<Problem>()
  title = settle(recipes.map(it => it.title), "the title", none, edit clashes)
  ingredients = combine_lists(recipes.map(it => it.ingredients), none, edit clashes)
  own = unshared(recipes.map(it => it.ingredients))
  clashes += rival_substitutes(own) + added_twice(own)
  var steps = combine_lists(recipes.map(it => it.steps), none, edit clashes)
  settle_moved_extras(recipes, edit steps, edit clashes)
  Combination { recipe: Recipe { title, ingredients, steps }, clashes }
}

Ingredient is Part {
  plural = "the ingredients"
  has_id = true
  fn key(self) -> Id { @id }

  spec fn is_merged(
    base: Ingredient,
    main: Ingredient,
    edited: Ingredient,
    merged: Ingredient,
  ) -> Bool {
    // It's all as one cook had it, since an amount is only right for what it was meant for.
    (merged == main or merged == edited)
      and keeps_both(base.name, main.name, edited.name, merged.name)
      and keeps_both(
        (base.amount, base.unit),
        (main.amount, main.unit),
        (edited.amount, edited.unit),
        (merged.amount, merged.unit),
      )
  }

  fn combine(
    versions: Versions<Ingredient>,
    _owner: Str?,
    edit clashes: List<Problem>,
  ) -> Ingredient {
    (id, clashes_before) = (versions.base.id, clashes.size)
    name = settle(versions.map(it => it.name), "the name of {id}", id, edit clashes)

    // These go together, or "500 g" could be edited to "600 g" and "1/2 kg", and become "600 kg".
    measure = versions.map(it => (it.amount, it.unit))
    (amount, unit) = settle(measure, "the amount of {id}", id, edit clashes)
    combined = Ingredient { id, name, amount, unit }
    if combined == versions.main or combined == versions.edited { return combined }

    if clashes.size == clashes_before {
      message = "One cook has changed the name of {id}, and another its amount or unit."
      clashes.push(Problem { kind: :clash, about: id, message })
    }

    versions.edited
  }
}

Step is Part {
  plural = "the steps"
  has_id = true
  fn key(self) -> Id { @id }

  spec fn is_merged(base: Step, main: Step, edited: Step, merged: Step) -> Bool {
    keeps_both(base.text, main.text, edited.text, merged.text)
      and keeps_both(base.makes, main.makes, edited.makes, merged.makes)
      and keeps_both(base.served, main.served, edited.served, merged.served)
      and is_list_merged(base.takes, main.takes, edited.takes, merged.takes)
      and is_list_merged(base.also_makes, main.also_makes, edited.also_makes, merged.also_makes)
  }

  fn combine(versions: Versions<Step>, _owner: Str?, edit clashes: List<Problem>) -> Step {
    id = versions.base.id
    Step {
      id,
      text: settle(versions.map(it => it.text), "the text of {id}", id, edit clashes),
      takes: combine_lists(versions.map(it => it.takes), id, edit clashes),
      makes: settle(versions.map(it => it.makes), "what {id} makes", id, edit clashes),
      served: settle(versions.map(it => it.served), "whether {id} is served", id, edit clashes),
      also_makes: combine_lists(versions.map(it => it.also_makes), id, edit clashes),
    }
  }
}

Extra is Part {
  plural = "the extras"
  has_id = true
  fn key(self) -> Id { @id }

  spec fn is_merged(base: Extra, main: Extra, edited: Extra, merged: Extra) -> Bool {
    keeps_both(base.makes, main.makes, edited.makes, merged.makes)
      and keeps_both(base.fate, main.fate, edited.fate, merged.fate)
      and is_list_merged(base.holds, main.holds, edited.holds, merged.holds)
  }

  fn combine(versions: Versions<Extra>, _owner: Str?, edit clashes: List<Problem>) -> Extra {
    id = versions.base.id
    Extra {
      id,
      makes: settle(versions.map(it => it.makes), "the name of {id}", id, edit clashes),
      fate: settle(versions.map(it => it.fate), "the fate of {id}", id, edit clashes),
      holds: combine_lists(versions.map(it => it.holds), id, edit clashes),
    }
  }
}

Take is Part {
  plural = "the portions"
  has_id = false
  fn key(self) -> Id { @from }

  spec fn is_merged(base: Take, main: Take, edited: Take, merged: Take) -> Bool {
    keeps_both(base.portion, main.portion, edited.portion, merged.portion)
  }

  fn combine(versions: Versions<Take>, owner: Str?, edit clashes: List<Problem>) -> Take {
    settle(versions, describe(versions.base.from, owner), owner, edit clashes)
  }
}
