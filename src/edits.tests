// Whether an edit is merged, through the server. src/variations.tests has what follows if it isn't.
import tasks
import server/scenarios { Reply, TestClient, kill, start }
import ./api {
  add_recipe, card_json, edit_of, ingredients_in, Kitchen, move_onions_to_paste,
  move_onions_to_soup, problems_in, send_edit, sign_up, steps_in, variation_path,
}
import ./main { with_server }
import ./recipe { Recipe }
import ./samples {
  boil_first, boil_half_of_fry, egusi, ingredient, meat_soup, meat_soup_after, number, pepper_soup,
  pepper_soup_after, plain_soup, plain_soup_after, salted, step, takes, wash_the_beef, with_fat,
  with_meat, with_pepper,
}

test "edits at different pot sizes are scaled, and then merged" with scenarios {
  with_server(() => {
    (ada, bola) = (sign_up("ada"), sign_up("bola"))
    path = add_recipe(ada, egusi())
    expect send_edit(ada, path, "1/3", it => it.ingredients[0].amount = number("200")).status()
      == 200

    merged = send_edit(bola, path, "2", it => it.ingredients[1].amount = number("9"))
    expect merged.status() == 200 and merged.int_at("revision") == 3
    expect merged.text_at("recipe.ingredients.0.amount") == "1200"
    expect ingredients_in(ada.get(path)) == ["beef 600", "onions 4 1/2", "egusi 1 1/2"]
    expect ada.get("{path}/revisions").text_at("revisions.0.by") == "bola"

    // The same change, made to another pot, is no clash and no new revision.
    same = send_edit(ada, path, "4", it => it.ingredients[1].amount = number("18"))
    expect same.status() == 200 and same.int_at("revision") == 3
  })
}

test "an edit needs a recipe and a revision that exist" with scenarios {
  with_server(() => {
    ada = sign_up("ada")
    path = add_recipe(ada, egusi())
    sent = edit_of(ada, path, 1, "1", it => it.title = "Stew")
    expect ada.post("/recipes/okra/edits", sent).status() == 404
    for base in [0, 2] {
      refused = ada.post("{path}/edits", sent.replace(`"base":1`, "\"base\":{base}"))
      expect refused.status() == 400 and refused.text_at("field") == "base"
    }
  })
}

test "an edit is refused if an extra repeats an id, or has an unknown fate" with scenarios {
  with_server(() => {
    ada = sign_up("ada")
    path = add_recipe(ada, meat_soup())
    repeated = send_edit(ada, path, "1", it => it.steps[0].also_makes[1].id = "oil")
    expect repeated.status() == 400 and repeated.text_at("error") == "repeated_id"

    eaten =
      ada.post("{path}/edits", edit_of(ada, path, 1, "1", _ => {}).replace("discarded", "eaten"))
    expect eaten.status() == 400 and eaten.text_at("field") == "recipe.steps[0].also_makes[1].fate"
  })
}

test "an edit that's unbalanced by itself is merged just if the combination balances"
    with scenarios {
  with_server(() => {
    (ada, bola) = (sign_up("ada"), sign_up("bola"))
    var with_ugu = egusi()
    with_ugu.ingredients.push(ingredient("ugu", "1"))
    with_ugu.steps[2].takes += takes("ugu")
    path = add_recipe(ada, with_ugu)
    no_portion = edit_of(bola, path, 1, "2", it => {
      it.steps[2].takes = takes("paste stock:1/2")
      it.title = "Plain egusi"
    })

    saved = bola.post("{path}/edits", no_portion)
    expect saved.status() == 202 and saved.text_at("problems.0.kind") == "left_over"
    expect saved.text_at("problems.0.about") == "ugu"
    expect ada.get(path).json_at("recipe") == card_json(with_ugu)

    // Once Ada has removed the ugu, the same edit leaves nothing over.
    expect send_edit(ada, path, "1", it => it = Card.of(egusi(), it.pot)).status() == 200
    expect bola.post("{path}/edits", no_portion).status() == 200
    expect ada.get(path).json_at("recipe") == card_json(Recipe { ..egusi(), title: "Plain egusi" })
    expect ada.get("{path}/variations").int_at("variations.size") == 1
  })
}

test "a clash becomes a variation though it balances, and none of its edit is merged"
    with scenarios {
  with_server(() => {
    (ada, bola) = (sign_up("ada"), sign_up("bola"))
    path = add_recipe(ada, egusi())
    _ = send_edit(ada, path, "1", it => it.ingredients[1].amount = number("4"))

    // Four onions in a double pot are two in a single one, so this isn't Ada's change.
    sent = edit_of(bola, path, 1, "2", name: "Ẹ̀gúsí for Sunday", it => {
      it.ingredients[0].amount = number("1500")
      it.ingredients[1].amount = number("4")
    })

    saved = bola.post("{path}/edits", sent)
    expect saved.status() == 202 and saved.text_at("problems.0.kind") == "clash"
    expect ingredients_in(ada.get(path)) == ["beef 500", "onions 4", "egusi 1 1/2"]
    expect ada.get("{path}/variations").text_at("variations.0.name") == "Ẹ̀gúsí for Sunday"
  })
}

test "of two edits at once that don't balance together, just one is merged" with scenarios {
  with_server(() => {
    cooks = [sign_up("ada"), sign_up("bola")]
    path = add_recipe(cooks[0], egusi())
    sent = [
      edit_of(cooks[0], path, 1, "1", move_onions_to_paste),
      edit_of(cooks[1], path, 1, "2", move_onions_to_soup),
    ]

    replies =
      simulate(only: [], () => tasks.map_index(2, i => cooks[i].post("{path}/edits", sent[i])))
    expect replies.map(it => it.status()).sorted() == [200, 202]
    expect cooks[0].get(path).int_at("revision") == 2
    expect cooks[0].get("{path}/variations").int_at("variations.size") == 1
  })
}

test "a retried edit undoes a later change just if it has no idempotency key" with scenarios {
  (has_key, revision, beef) = each((true, 3, "500"), (false, 4, "600"))
  with_server(() => {
    kitchen = Kitchen.of(plain_soup())
    phone = if has_key { kitchen.bola.with_header("idempotency-key", "k") } else { kitchen.bola }
    expect kitchen.send(phone, plain_soup("600")).status() == 200
    expect kitchen.send(kitchen.ada, plain_soup("500"), base: 2).status() == 200
    expect kitchen.send(phone, plain_soup("600")).status() == 200
    expect kitchen.is_at(revision, plain_soup(beef))
  })
}

fn send_with_key(cook: TestClient, path: Str, key: Int, body: Str) -> Reply {
  cook.with_header("idempotency-key", "key-{key}").post("{path}/edits", body)
}

// This runs many times, each with a different crash, power loss, disk fault or lost reply.
test "whatever fails, each edit ends up merged or as a variation, and only once" with scenarios {
  with_server(() => {
    ada = sign_up("ada")
    path = add_recipe(ada, egusi())
    sent = [
      edit_of(ada, path, 1, "2", it => it.ingredients[0].amount = number("1400")),
      edit_of(ada, path, 1, "1", move_onions_to_paste),
      edit_of(ada, path, 1, "3", move_onions_to_soup),
    ]

    replies = simulate(() => tasks.map_index(3, i => send_with_key(ada, path, i, sent[i])))

    // What was acknowledged is there before any retry.
    merged = replies.count(reply => reply.end is :status(200))
    expect ada.get(path).int_at("revision") >= 1 + merged
    for reply in replies {
      if reply.end is :status(202) { expect ada.get(variation_path(path, reply)).status() == 200 }
    }

    retries = tasks.map_index(3, i => send_with_key(ada, path, i, sent[i]))
    expect retries.map(it => it.status()).sorted() == [200, 200, 202]
    expect ada.get(path).int_at("revision") == 3
    expect ingredients_in(ada.get(path))[0] == "beef 700"
    expect ada.get("{path}/variations").int_at("variations.size") == 1
  })
}

// Ingredients

test "one cook's amount doesn't land on what another has renamed" with scenarios {
  (more, renamed) = (with_pepper("8", "tatashe"), with_pepper("2", "scotch bonnets"))
  (first, first_pot, later, later_pot) = each((more, "2", renamed, "1"), (renamed, "1", more, "2"))
  with_server(() => {
    kitchen = Kitchen.of(pepper_soup())
    expect kitchen.send(kitchen.bola, first, pot: first_pot).status() == 200
    saved = kitchen.send(kitchen.chidi, later, pot: later_pot)
    expect saved.status() == 202 and problems_in(saved) == ["clash pepper"]
    expect kitchen.is_at(2, first)

    shown = kitchen.ada.get("{variation_path(kitchen.path, saved)}?pot=1")
    expect shown.json_at("combined.recipe") == card_json(later)
  })
}

test "a new name is merged with a new amount that its cook has too" with scenarios {
  (more, both) = (with_pepper("8", "tatashe"), with_pepper("8", "scotch bonnets"))
  (first, later) = each((more, both), (both, more))
  with_server(() => {
    merged = Kitchen.of(pepper_soup()).send_both(first, later)
    expect merged.status() == 200 and merged.json_at("recipe") == card_json(both)
  })
}

test "the same substitute is no clash, though one cook adds something else too" with scenarios {
  (goat, with_salt) = (with_meat("goat"), salted(with_meat("goat"), "salt", "salt"))
  (first, later) = each((goat, with_salt), (with_salt, goat))
  with_server(() => {
    merged = Kitchen.of(pepper_soup()).send_both(first, later)
    expect merged.status() == 200 and merged.json_at("recipe") == card_json(with_salt)
  })
}

test "salt and sea salt both go in, and so does salt that one cook lists twice" with scenarios {
  twice = salted(salted(pepper_soup(), "salt", "salt"), "more", "salt")
  (salt, sea_salt) =
    (each(salted(pepper_soup(), "salt", "salt"), twice), salted(pepper_soup(), "iyo", "sea salt"))
  (first, later) = each((salt, sea_salt), (sea_salt, salt))
  with_server(() => {
    merged = Kitchen.of(pepper_soup()).send_both(first, later)
    expect merged.status() == 200
    expect merged.int_at("recipe.ingredients.size") == salt.ingredients.size + 1
  })
}

// Extras

test "two cooks' changes to one extra are both kept, and its holds aren't scaled" with scenarios {
  with_server(() => {
    cooks = [sign_up("ada"), sign_up("bola")]
    path = add_recipe(cooks[0], meat_soup())
    sent = [
      edit_of(cooks[0], path, 1, "1", it => it.steps[0].also_makes[0].makes = "soft beef"),
      edit_of(cooks[1], path, 1, "2", it => {
        it.ingredients[0].amount = number("1500")
        it.steps[0].also_makes[0].holds[0].portion = number("4/5")
        it.steps[0].also_makes[1].holds[0].portion = number("1/5")
      }),
    ]

    replies =
      simulate(only: [], () => tasks.map_index(2, i => cooks[i].post("{path}/edits", sent[i])))
    expect replies.map(it => it.status()) == [200, 200]

    kill()
    start([])
    expect cooks[0].get("{path}?revision=3").json_at("recipe") == card_json(meat_soup_after(it => {
      it.ingredients[0].amount = number("750")
      it.steps[0].also_makes[0].makes = "soft beef"
      it.steps[0].also_makes[0].holds = takes("beef:4/5 onions:1/4")
      it.steps[0].also_makes[1].holds = takes("beef:1/5")
    }))
  })
}

test "taking away what another cook's extra now holds becomes a variation" with scenarios {
  with_server(() => {
    (ada, bola) = (sign_up("ada"), sign_up("bola"))
    path = add_recipe(ada, meat_soup())
    first = send_edit(ada, path, "1", it => it.steps[0].also_makes[0].holds += takes("water:1/10"))
    saved = send_edit(bola, path, "1", it => {
      it.steps[0].takes = takes("beef onions:1/2")
      it.steps[3].takes += takes("water")
    })

    expect first.status() == 200 and saved.status() == 202
    expect problems_in(saved) == ["missing meat"]
  })
}

test "both cooks may remove the same extra" with scenarios {
  with_server(() => {
    kitchen = Kitchen.of(with_fat(1, "beef"))
    expect kitchen.send_both(pepper_soup(), pepper_soup()).status() == 200
    expect kitchen.is_at(2, pepper_soup())
  })
}

// The order of steps

test "a step that's moved stays there, and another cook's new step goes before it" with scenarios {
  (moved, washed) = (pepper_soup_after(boil_first), pepper_soup_after(wash_the_beef))
  (first, later) = each((moved, washed), (washed, moved))
  with_server(() => {
    merged = Kitchen.of(pepper_soup()).send_both(first, later)
    expect merged.status() == 200 and steps_in(merged) == "wash boil fry soup"
    expect merged.int_at("revision") == 3
  })
}

test "no step overtakes a moved one that waits for another cook's new step" with scenarios {
  base = pepper_soup_after(it => {
    it.steps[0].takes = takes("onions")
    it.steps[2].takes += takes("blend")
    it.steps.insert(2, step("blend", "pepper"))
  })

  var moved = copy base, washed = copy base
  moved.steps = [base.steps[1], base.steps[2], base.steps[0], base.steps[3]]
  wash_the_beef(edit washed)
  (first, later) = each((moved, washed), (washed, moved))
  with_server(() => {
    merged = Kitchen.of(base).send_both(first, later)
    expect merged.status() == 200 and steps_in(merged) == "wash boil blend fry soup"
  })
}

test "a move that can't be cooked is saved as the workable order that it gives" with scenarios {
  with_eba = plain_soup_after(it => {
    it.ingredients.push(ingredient("garri", "2", "cups"))
    it.steps.push(step("eba", "garri", served: true))
  })

  var dragged = copy with_eba
  boil = dragged.steps.remove(1)
  dragged.steps.push(boil)
  with_server(() => {
    kitchen = Kitchen.of(with_eba)
    merged = kitchen.send(kitchen.bola, dragged)
    expect merged.status() == 200 and merged.int_at("revision") == 2
    expect steps_in(merged) == "fry eba boil soup"
  })
}

test "a move that another cook's edit makes impossible is a clash" with scenarios {
  (moved, halved) = (pepper_soup_after(boil_first), pepper_soup_after(boil_half_of_fry))
  (first, later, its_order) =
    each((moved, halved, "fry boil soup"), (halved, moved, "boil fry soup"))
  with_server(() => {
    kitchen = Kitchen.of(pepper_soup())
    saved = kitchen.send_both(first, later)
    expect saved.status() == 202 and problems_in(saved) == ["clash"]
    expect steps_in(saved, "combined.recipe") == its_order
    expect kitchen.is_at(2, first)
  })
}
