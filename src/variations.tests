// Reading, accepting and rejecting variations, through the server.
import tasks
import server/scenarios { Reply }
import ./api {
  add_recipe, add_variation, card_in, card_json, edit_of, ingredients_in, Kitchen, mended,
  mended_body, move_onions_to_soup, problems_in, send_edit, sign_up, steps_in, variation_path,
}
import ./main { with_server }
import ./recipe { Recipe }
import ./samples {
  boil_first, boil_half_of_fry, egusi, ingredient, meat_soup, number, pepper_soup,
  pepper_soup_after, plain_soup, plain_soup_after, salted, step, takes, wash_the_beef, with_fat,
  with_meat, with_pepper,
}

fn listed_ids(page: Reply) -> List<Text> {
  List.filled_by(page.int_at("variations.size"), at => page.text_at("variations.{at}.id"))
}

// Reading

test "an unbalanced combination is saved as a named variation" with scenarios {
  with_server(() => {
    (ada, bola) = (sign_up("ada"), sign_up("bola"))
    path = add_recipe(ada, egusi())
    variation = ada.get(add_variation(bola, path))
    expect variation.text_at("name") == "bola's variation 1" and variation.text_at("by") == "bola"
    expect variation.int_at("problems.size") == 1
    expect variation.text_at("problems.0.message")
      == "Some of onions is used twice: its portions add up to 1 1/3."

    var expected = Card.of(egusi(), number("1"))
    move_onions_to_soup(edit expected)
    expect variation.int_at("sent.base") == 1
    expect variation.json_at("sent.recipe") == json.encode(expected)

    expected.steps[1].takes = takes("egusi onions stock:1/2")
    expect variation.int_at("combined.base") == 2
    expect variation.json_at("combined.recipe") == json.encode(expected)
    expect ada.get(path).int_at("revision") == 2
  })
}

test "a variation with no name is numbered among all of its recipe's" with scenarios {
  with_server(() => {
    kitchen = Kitchen.of(plain_soup())
    expect kitchen.send(kitchen.ada, plain_soup("600")).status() == 200
    named = kitchen.send(kitchen.chidi, plain_soup("700"), name: "Sunday")
    expect named.text_at("name") == "Sunday"
    expect kitchen.send(kitchen.bola, plain_soup("800")).text_at("name") == "bola's variation 2"
  })
}

test "the keeper finds each open variation, oldest first, and reads it for any pot" with scenarios {
  with_server(() => {
    ada = sign_up("ada")
    path = add_recipe(ada, egusi())
    sent = edit_of(ada, path, 1, "2", it => it.steps[0].takes = takes("beef"))
    ids = List.filled_by(53, _ => ada.post("{path}/edits", sent).text_at("id"))
    for at in [0, 50] {
      expect ada.post("{path}/variations/{ids[at]}/reject", "").status() == 204
    }

    first = ada.get("{path}/variations?status=open")
    rest = ada.get("{path}/variations?status=open&from={first.text_at("next")}")
    expect listed_ids(first) + listed_ids(rest) == ids[1..50] + ids[51..]
    expect listed_ids(ada.get("{path}/variations?status=rejected")) == [ids[0], ids[50]]

    shown = ada.get("{path}/variations/{ids[1]}?pot=3")
    for part in ["sent", "combined"] {
      expect shown.text_at("{part}.recipe.ingredients.0.amount") == "1500"
    }
  })
}

// Rejecting

test "only a recipe's own keeper rejects its variation, which can still be read" with scenarios {
  with_server(() => {
    (ada, bola) = (sign_up("ada"), sign_up("bola"))
    (path, bolas_path) = (add_recipe(ada, egusi()), add_recipe(bola, egusi()))
    variation = add_variation(bola, path)
    expect bola.post("{variation}/reject", "").status() == 403
    expect bola.post("{variation.replace(path, bolas_path)}/reject", "").status() == 404
    expect ada.post("{variation}/reject", "").status() == 204
    expect bola.get(variation).text_at("status") == "rejected"
    expect ada.post("{variation}/accept", mended(ada, variation)).text_at("error") == "decided"
    expect ada.get(path).int_at("revision") == 2
  })
}

test "when a variation is accepted and rejected at once, just one of those happens" with scenarios {
  with_server(() => {
    ada = sign_up("ada")
    path = add_recipe(ada, egusi())
    variation = add_variation(ada, path)
    calls = [("accept", mended(ada, variation)), ("reject", "")]
    statuses = simulate(only: [], () => {
      tasks.map_index(2, i => ada.post("{variation}/{calls[i].0}", calls[i].1).status())
    })

    outcome = (ada.get(variation).text_at("status"), ada.get(path).int_at("revision"))
    expect (statuses == [200, 409] and outcome == ("accepted", 3))
      or (statuses == [409, 204] and outcome == ("rejected", 2))
  })
}

// Accepting as it is

test "accepting a clash takes its cook's side, but doesn't undo a later change" with scenarios {
  with_server(() => {
    ada = sign_up("ada")
    path = add_recipe(ada, egusi())
    _ = send_edit(ada, path, "1", it => it.title = "Monday's")
    ids = ["Tuesday's", "Friday's"].map(
      title => send_edit(ada, path, "1", it => it.title = title).text_at("id")
    )
    expect ada.post("{path}/variations/{ids[0]}/accept", `{}`).text_at("recipe.title")
      == "Tuesday's"
    expect ada.post("{path}/variations/{ids[1]}/accept", `{}`).text_at("problems.0.kind") == "clash"
    expect ada.get(path).text_at("recipe.title") == "Tuesday's"
  })
}

test "a variation in which a step and an ingredient share an id is accepted once one has gone"
    with scenarios {
  with_server(() => {
    ada = sign_up("ada")
    path = add_recipe(ada, egusi())
    var bought = egusi(), ground = egusi()
    bought.ingredients.push(ingredient("pepper", "1"))
    bought.steps[2].takes += takes("pepper")
    ground.ingredients.push(ingredient("rodo", "4"))
    ground.steps.insert(0, step("pepper", "rodo"))
    ground.steps[1].takes += takes("pepper")

    expect send_edit(ada, path, "1", it => it = Card.of(bought, it.pot)).status() == 200
    saved = send_edit(ada, path, "2", it => it = Card.of(ground, it.pot))
    expect saved.text_at("problems.0.kind") == "repeated_id"
    accept = "{variation_path(path, saved)}/accept"
    expect ada.post(accept, `{}`).text_at("problems.0.kind") == "repeated_id"

    undone = edit_of(ada, path, 2, "1", it => it = Card.of(egusi(), it.pot))
    expect ada.post("{path}/edits", undone).status() == 200
    expect ada.post(accept, `{}`).json_at("recipe") == card_json(ground)
  })
}

test "two substitutes for one ingredient only both go in if the keeper accepts that"
    with scenarios {
  (first, later) = each(("goat", "chicken"), ("chicken", "goat"))
  with_server(() => {
    kitchen = Kitchen.of(pepper_soup())
    saved = kitchen.send_both(with_meat(first), with_meat(later))
    expect saved.status() == 202 and problems_in(saved) == ["clash beef"]
    message = saved.text_at("problems.0.message")
    expect message.contains("goat") and message.contains("chicken")
    expect kitchen.is_at(2, with_meat(first))

    accepted = kitchen.accept(saved)
    expect accepted.status() == 200
    expect ingredients_in(accepted).sorted() == ["chicken 500", "goat 500", "onions 2", "pepper 2"]
  })
}

test "the soup is only salted twice if the keeper accepts that" with scenarios {
  (salt, iyo) = (salted(pepper_soup(), "salt", "salt"), salted(pepper_soup(), "iyo", "Salt"))
  (first, later, its_id) = each((salt, iyo, "iyo"), (iyo, salt, "salt"))
  with_server(() => {
    kitchen = Kitchen.of(pepper_soup())
    saved = kitchen.send_both(first, later)
    expect saved.status() == 202 and problems_in(saved) == ["clash {its_id}"]
    message = saved.text_at("problems.0.message")
    expect message.contains("salt") and message.contains("Salt (iyo)")
    expect kitchen.is_at(2, first)
    expect ingredients_in(kitchen.accept(saved)).sorted()
      == ["beef 500", "iyo 10", "onions 2", "pepper 2", "salt 10"]
  })
}

test "removing an extra clashes with moving it, and the variation has its cook's side"
    with scenarios {
  (removed, moved) = (pepper_soup(), with_fat(2, "boil"))
  (first, later) = each((removed, moved), (moved, removed))
  with_server(() => {
    kitchen = Kitchen.of(with_fat(1, "beef"))
    saved = kitchen.send_both(first, later)
    expect saved.status() == 202 and problems_in(saved) == ["clash fat"]
    expect saved.json_at("combined.recipe") == card_json(later)
    expect kitchen.is_at(2, first)
    expect kitchen.accept(saved).status() == 200 and kitchen.is_at(3, later)
  })
}

test "accepting a variation keeps a move, whether that came before or after it was saved"
    with scenarios {
  is_moved_before = each(false, true)
  with_server(() => {
    kitchen = Kitchen.of(pepper_soup())
    var more_beef = pepper_soup(), washed = pepper_soup_after(wash_the_beef)
    more_beef.ingredients[2].amount = number("600")
    washed.ingredients[2].amount = number("700")
    expect kitchen.send(kitchen.ada, more_beef).status() == 200

    boil_first(edit more_beef)
    if is_moved_before {
      expect kitchen.send(kitchen.bola, more_beef, base: 2).status() == 200
    }

    saved = kitchen.send(kitchen.chidi, washed)
    expect saved.status() == 202 and problems_in(saved) == ["clash beef"]
    if not is_moved_before {
      expect kitchen.send(kitchen.bola, more_beef, base: 2).status() == 200
    }

    accepted = kitchen.accept(saved)
    expect accepted.status() == 200 and steps_in(accepted) == "wash boil fry soup"
    expect ingredients_in(kitchen.ada.get(kitchen.path)) == ["onions 2", "pepper 2", "beef 700"]
  })
}

test "a move that clashed is kept, if it's accepted once nothing is in its way" with scenarios {
  moved = pepper_soup_after(boil_first)
  with_server(() => {
    kitchen = Kitchen.of(pepper_soup())
    saved = kitchen.send_both(pepper_soup_after(boil_half_of_fry), moved)
    expect saved.status() == 202
      and kitchen.send(kitchen.ada, pepper_soup(), base: 2).status() == 200
    expect kitchen.accept(saved).status() == 200 and kitchen.is_at(4, moved)
  })
}

test "a keeper may accept a move that's still impossible, and its steps are sorted" with scenarios {
  halved = plain_soup_after(boil_half_of_fry)
  with_server(() => {
    kitchen = Kitchen.of(plain_soup())
    saved = kitchen.send_both(halved, plain_soup_after(boil_first))
    expect saved.status() == 202 and problems_in(saved) == ["clash"]

    accepted = kitchen.accept(saved)
    expect accepted.status() == 200 and steps_in(accepted) == "fry boil soup"
    expect kitchen.is_at(2, halved)
    expect kitchen.ada.get(variation_path(kitchen.path, saved)).int_at("accepted_in") == 2
  })
}

test "a circle that two edits make together is a clash too, and can't be accepted" with scenarios {
  halved = plain_soup_after(boil_half_of_fry)
  turned_round = plain_soup_after(it => {
    it.steps[0].takes += takes("boil:1/2")
    it.steps[2].takes = takes("fry boil:1/2")
    boil_first(edit it)
  })

  with_server(() => {
    kitchen = Kitchen.of(plain_soup())
    saved = kitchen.send_both(halved, turned_round)
    expect saved.status() == 202 and problems_in(saved) == ["clash", "circular boil"]
    expect steps_in(saved, "combined.recipe") == "boil fry soup"
    expect kitchen.accept(saved).status() == 409 and kitchen.is_at(2, halved)
  })
}

// Accepting a mended copy

test "the keeper mends and accepts a variation, and what was merged meanwhile stays"
    with scenarios {
  with_server(() => {
    (ada, bola) = (sign_up("ada"), sign_up("bola"))
    path = add_recipe(ada, egusi())
    variation = add_variation(bola, path)
    unmended = ada.post("{variation}/accept", `{}`)
    expect unmended.status() == 409 and unmended.text_at("problems.0.kind") == "overused"
    expect ada.get("{path}/variations?status=open").int_at("variations.size") == 1

    body = mended(ada, variation)
    _ = send_edit(bola, path, "1", it => it.ingredients[0].amount = number("700"))
    expect bola.post("{variation}/accept", body).status() == 403
    expect ada.post("{variation}/accept", body).int_at("revision") == 4
    expect ingredients_in(bola.get(path)) == ["beef 700", "onions 3", "egusi 1 1/2"]
    expect card_in(bola.get(path), "recipe").steps[2].takes == takes("paste stock:1/2 onions:1/3")

    decided = bola.get(variation)
    expect decided.text_at("status") == "accepted" and decided.int_at("accepted_in") == 4
    expect ada.get("{path}/variations?status=open").int_at("variations.size") == 0
    expect ada.post("{variation}/reject", "").text_at("error") == "decided"
  })
}

test "holds that are too much together become a variation, which the keeper mends" with scenarios {
  with_server(() => {
    (ada, bola) = (sign_up("ada"), sign_up("bola"))
    path = add_recipe(ada, meat_soup())
    first = send_edit(ada, path, "1", it => it.steps[0].also_makes[1].holds += takes("onions:1/2"))
    saved =
      send_edit(bola, path, "1", it => it.steps[0].also_makes[0].holds[1].portion = number("3/4"))
    expect first.status() == 200 and saved.status() == 202
    expect problems_in(saved) == ["overused onions"] and ada.get(path).int_at("revision") == 2

    var combined = card_in(saved, "combined.recipe")
    combined.steps[0].also_makes[0].holds[1].portion = number("1/2")
    expect ada.post("{variation_path(path, saved)}/accept", mended_body(2, combined)).status()
      == 200

    onions = ada.get("{path}/trace/onions")
    expect List.filled_by(onions.int_at("moves.size"), at => onions.text_at("moves.{at}.to"))
      == ["meat", "bones", "fry", "paste", "soup", "soup"]
  })
}

test "once the main recipe has moved on, the keeper mends a copy of the latest card"
    with scenarios {
  with_server(() => {
    kitchen = Kitchen.of(plain_soup())
    expect kitchen.send(kitchen.ada, plain_soup("600")).status() == 200
    saved = kitchen.send(kitchen.bola, plain_soup("700"))
    expect saved.status() == 202
    expect kitchen.send(kitchen.chidi, plain_soup("650", onions: "3"), base: 2).status() == 200

    refused = kitchen.accept(saved)
    expect refused.status() == 409 and problems_in(refused) == ["clash beef"]

    var latest = card_in(kitchen.ada.get(kitchen.path), "recipe")
    latest.ingredients[1].amount = number("700")
    expect kitchen.accept(saved, mended_body(3, latest)).status() == 200
    expect kitchen.is_at(4, plain_soup("700", onions: "3"))
  })
}

// Accepting what clashes with a later change

// One cook's edit waits as a variation, over its title, while the other's is merged. The two clash,
// so the keeper can't accept it. Returns her refusal.
fn refused_after(base: Recipe, waiting: Recipe, since: Recipe) -> Reply {
  kitchen = Kitchen.of(base)
  saved =
    kitchen.send_both(Recipe { ..base, title: "Monday's" }, Recipe { ..waiting, title: "Friday's" })
  expect saved.status() == 202 and kitchen.send(kitchen.bola, since).status() == 200

  refused = kitchen.accept(saved)
  expect refused.status() == 409 and kitchen.is_at(3, Recipe { ..since, title: "Monday's" })
  expect listed_ids(kitchen.ada.get("{kitchen.path}/variations?status=open"))
    == [saved.text_at("id")]
  refused
}

test "a variation stays open if accepting it would undo a move" with scenarios {
  (moved, halved) = (pepper_soup_after(boil_first), pepper_soup_after(boil_half_of_fry))
  (waiting, since) = each((moved, halved), (halved, moved))
  with_server(() => {
    expect problems_in(refused_after(pepper_soup(), waiting, since)) == ["clash"]
  })
}

test "a variation stays open if accepting it would put a unit on a corrected name" with scenarios {
  (measured, corrected) = (with_pepper("2", "tatashe", "cups"), with_pepper("2", "tatase"))
  (waiting, since) = each((measured, corrected), (corrected, measured))
  with_server(() => {
    expect problems_in(refused_after(pepper_soup(), waiting, since)) == ["clash pepper"]
  })
}

test "a variation stays open if another substitute has gone in since" with scenarios {
  with_server(() => {
    refused = refused_after(pepper_soup(), with_meat("chicken"), with_meat("goat"))
    expect problems_in(refused) == ["clash beef"]
  })
}

test "a variation stays open if its salt has gone in since, under another id" with scenarios {
  (salt, iyo) = (salted(pepper_soup(), "salt", "salt"), salted(pepper_soup(), "iyo", "Salt"))
  with_server(() => {
    expect problems_in(refused_after(pepper_soup(), iyo, salt)) == ["clash iyo"]
  })
}

test "a variation stays open if accepting it would undo the removal of an extra" with scenarios {
  (removed, moved) = (pepper_soup(), with_fat(2, "boil"))
  (waiting, since) = each((removed, moved), (moved, removed))
  with_server(() => {
    expect problems_in(refused_after(with_fat(1, "beef"), waiting, since)) == ["clash fat"]
  })
}
