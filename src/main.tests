// These tests run the real server on a simulated network, disk and clock.
import json
import tasks
import server/access_test { Customer }
import server/request_search
import server/scenarios { Reply, TestClient, anonymous, as_user, kill, start }
import ./card { Card }
import ./api {
  add_recipe, add_variation, card_json, card_in, edit_body, edit_of, ingredients_in, join, Kitchen,
  log_in, mended, mended_body, move_onions_to_paste, move_onions_to_soup, problems_in, send_edit,
  sign_up, steps_in, variation_path,
}
import ./recipe { Ingredient, Recipe, Step }
import ./samples {
  changed, egusi, extra, ingredient, meat_soup, meat_soup_after, number, pepper_soup,
  pepper_soup_after, plain_soup, step, takes,
}

fn with_server(scenario: fn()) {
  scenarios.run(main, settings: ["HOUSEHOLD_CODE=pepper-and-crayfish"], scenario)
}

test "only someone with the household's code can join, and guessing is limited" with scenarios {
  with_server(() => {
    expect join("ada", "pepper-and-crayfish").status() == 201
    expect join("ada", "pepper-and-crayfish").status() == 409

    // A stranger doesn't learn that a name is taken.
    for code in ["", "pepper", "pepper-and-crayfish "] { expect join("ada", code).status() == 403 }
    for guess in 0..30 { _ = join("eve", "guess {guess}") }
    expect join("eve", "pepper-and-crayfish").status() == 429
  })
}

test "behind a proxy, a stranger's guesses don't keep a cook from joining" with scenarios {
  settings: List<Text> = [
    "HOUSEHOLD_CODE=pepper-and-crayfish", "HOSTS=soup.example", "STET_BEHIND_PROXY=https",
  ]
  scenarios.run(main, settings: settings, () => {
    phone = anonymous().with_header("x-forwarded-for", "198.51.100.1")
    stranger = anonymous().with_header("x-forwarded-for", "203.0.113.1")
    for guess in 0..30 {
      expect join("eve", "guess {guess}", stranger).status() == 403
    }

    expect join("eve", "pepper-and-crayfish", stranger).status() == 429
    expect join("ada", "pepper-and-crayfish", phone).status() == 201
  })
}

test "a recipe is saved once for each idempotency key, and survives a crash" with scenarios {
  with_server(() => {
    ada = sign_up("ada").with_header("idempotency-key", "k")
    path = add_recipe(ada, egusi())

    kill()
    start([])
    expect add_recipe(ada, egusi()) == path
    expect ada.get(path).text_at("keeper") == "ada"
    expect ada.get(path).json_at("recipe") == card_json(egusi())
    expect ada.get("/recipes/okra").status() == 404
  })
}

test "a recipe that's written for one pot is read for any other" with scenarios {
  with_server(() => {
    (ada, bola) = (sign_up("ada"), sign_up("bola"))
    added = ada.post("/recipes", card_json(egusi(), pot: "2"))
    expect added.status() == 201 and added.text_at("recipe.ingredients.0.amount") == "1000"

    path = "/recipes/{added.text_at("id")}"
    expect bola.get(path).text_at("recipe.ingredients.0.amount") == "500"
    expect bola.get("{path}?pot=1/3").text_at("recipe.ingredients.0.amount") == "166 2/3"
    expect bola.get("{path}/instructions?pot=3").body.contains("- 1500 g beef\n")
    expect bola.get("{path}?pot=0").status() == 400
  })
}

test "a new recipe is put in order, and refused if it doesn't balance" with scenarios {
  with_server(() => {
    ada = sign_up("ada")
    var written = egusi()
    written.steps.reverse()
    expect ada.post("/recipes", card_json(written)).json_at("recipe") == card_json(egusi())

    written.ingredients.push(ingredient("salt", "1"))
    refused = ada.post("/recipes", card_json(written))
    expect refused.status() == 422 and refused.text_at("error") == "unworkable"
    expect refused.text_at("problems.0.kind") == "left_over"
    expect refused.text_at("problems.0.about") == "salt"
  })
}

test "a trace says where each portion goes" with scenarios {
  with_server(() => {
    ada = sign_up("ada")
    path = add_recipe(ada, egusi())
    beef = ada.get("{path}/trace/beef?pot=2")
    expect beef.json_at("moves.1")
      == `{"from":"stock","to":"paste","portion":"1/2","share":"1/2","amount":"500"}`
    expect beef.text_at("served.0.amount") == "1000" and beef.text_at("unit") == "g"
    expect ada.get("{path}/trace/sugar").status() == 404
  })
}

test "recipes are listed in pages, and each has its history" with scenarios {
  with_server(() => {
    ada = sign_up("ada")
    paths = List.filled_by(51, _ => add_recipe(ada, egusi()))
    first = ada.get("/recipes")
    expect first.int_at("recipes.size") == 50 and first.text_at("recipes.0.title") == "Egusi soup"
    expect ada.get("/recipes?from={first.text_at("next")}").int_at("recipes.size") == 1

    history = ada.get("{paths[0]}/revisions")
    expect history.int_at("revisions.size") == 1 and history.text_at("revisions.0.by") == "ada"
    expect ada.get("{paths[0]}?revision=1").int_at("revision") == 1
    expect ada.get("{paths[0]}?revision=2").status() == 404
    expect ada.get("/recipes/okra/revisions").status() == 404
  })
}

test "edits at different pot sizes are scaled, and then merged" with scenarios {
  with_server(() => {
    (ada, bola) = (sign_up("ada"), sign_up("bola"))
    path = add_recipe(ada, egusi())
    expect send_edit(ada, path, "1/3", it => it.ingredients[0].amount = number("200")).status()
      == 200

    merged = send_edit(bola, path, "2", it => it.ingredients[1].amount = number("9"))
    expect merged.status() == 200 and merged.int_at("revision") == 3
    expect merged.text_at("recipe.ingredients.0.amount") == "1200"
    expect ingredients_in(ada.get(path)) == ["beef 600", "onions 4 1/2", "egusi 1 1/2"]
    expect ada.get("{path}/revisions").text_at("revisions.0.by") == "bola"

    // The same change, made to another pot, is no clash and no new revision.
    same = send_edit(ada, path, "4", it => it.ingredients[1].amount = number("18"))
    expect same.status() == 200 and same.int_at("revision") == 3
  })
}

test "instructions and traces are of the revision that's asked for, or else the latest"
    with scenarios {
  with_server(() => {
    ada = sign_up("ada")
    path = add_recipe(ada, egusi())
    _ = send_edit(ada, path, "1", it => it.ingredients[0].amount = number("700"))
    for (query, grams) in [("pot=2", "1400"), ("pot=2&revision=1", "1000")] {
      expect ada.get("{path}/instructions?{query}").body.contains("- {grams} g beef\n")
      expect ada.get("{path}/trace/beef?{query}").text_at("served.0.amount") == grams
    }
  })
}

test "an edit needs a recipe and a revision that exist" with scenarios {
  with_server(() => {
    ada = sign_up("ada")
    path = add_recipe(ada, egusi())
    sent = edit_of(ada, path, 1, "1", it => it.title = "Stew")
    expect ada.post("/recipes/okra/edits", sent).status() == 404
    for base in [0, 2] {
      refused = ada.post("{path}/edits", sent.replace(`"base":1`, "\"base\":{base}"))
      expect refused.status() == 400 and refused.text_at("field") == "base"
    }
  })
}

test "of two edits at once that don't balance together, just one is merged" with scenarios {
  with_server(() => {
    cooks = [sign_up("ada"), sign_up("bola")]
    path = add_recipe(cooks[0], egusi())
    sent = [
      edit_of(cooks[0], path, 1, "1", move_onions_to_paste),
      edit_of(cooks[1], path, 1, "2", move_onions_to_soup),
    ]

    replies =
      simulate(only: [], () => tasks.map_index(2, i => cooks[i].post("{path}/edits", sent[i])))
    expect replies.map(it => it.status()).sorted() == [200, 202]
    expect cooks[0].get(path).int_at("revision") == 2
    expect cooks[0].get("{path}/variations").int_at("variations.size") == 1
  })
}

test "an unbalanced combination is saved as a named variation" with scenarios {
  with_server(() => {
    (ada, bola) = (sign_up("ada"), sign_up("bola"))
    path = add_recipe(ada, egusi())
    variation = ada.get(add_variation(bola, path))
    expect variation.text_at("name") == "bola's variation 1" and variation.text_at("by") == "bola"
    expect variation.int_at("problems.size") == 1
    expect variation.text_at("problems.0.message")
      == "Some of onions is used twice: its portions add up to 1 1/3."

    var expected = Card.of(egusi(), number("1"))
    move_onions_to_soup(edit expected)
    expect variation.int_at("sent.base") == 1
    expect variation.json_at("sent.recipe") == json.encode(expected)

    expected.steps[1].takes = takes("egusi onions stock:1/2")
    expect variation.int_at("combined.base") == 2
    expect variation.json_at("combined.recipe") == json.encode(expected)
    expect ada.get(path).int_at("revision") == 2
  })
}

test "an edit that's unbalanced by itself is merged just if the combination balances"
    with scenarios {
  with_server(() => {
    (ada, bola) = (sign_up("ada"), sign_up("bola"))
    var with_ugu = egusi()
    with_ugu.ingredients.push(ingredient("ugu", "1"))
    with_ugu.steps[2].takes += takes("ugu")
    path = add_recipe(ada, with_ugu)
    no_portion = edit_of(bola, path, 1, "2", it => {
      it.steps[2].takes = takes("paste stock:1/2")
      it.title = "Plain egusi"
    })

    saved = bola.post("{path}/edits", no_portion)
    expect saved.status() == 202 and saved.text_at("problems.0.kind") == "left_over"
    expect saved.text_at("problems.0.about") == "ugu"
    expect ada.get(path).json_at("recipe") == card_json(with_ugu)

    // Once Ada has removed the ugu, the same edit leaves nothing over.
    expect send_edit(ada, path, "1", it => it = Card.of(egusi(), it.pot)).status() == 200
    expect bola.post("{path}/edits", no_portion).status() == 200
    expect ada.get(path).json_at("recipe") == card_json(Recipe { ..egusi(), title: "Plain egusi" })
    expect ada.get("{path}/variations").int_at("variations.size") == 1
  })
}

test "a clash becomes a variation though it balances, and none of its edit is merged"
    with scenarios {
  with_server(() => {
    (ada, bola) = (sign_up("ada"), sign_up("bola"))
    path = add_recipe(ada, egusi())
    _ = send_edit(ada, path, "1", it => it.ingredients[1].amount = number("4"))

    // Four onions in a double pot are two in a single one, so this isn't Ada's change.
    sent = edit_of(bola, path, 1, "2", name: "Ẹ̀gúsí for Sunday", it => {
      it.ingredients[0].amount = number("1500")
      it.ingredients[1].amount = number("4")
    })

    saved = bola.post("{path}/edits", sent)
    expect saved.status() == 202 and saved.text_at("problems.0.kind") == "clash"
    expect ingredients_in(ada.get(path)) == ["beef 500", "onions 4", "egusi 1 1/2"]
    expect ada.get("{path}/variations").text_at("variations.0.name") == "Ẹ̀gúsí for Sunday"
  })
}

test "the keeper mends and accepts a variation, and what was merged meanwhile stays"
    with scenarios {
  with_server(() => {
    (ada, bola) = (sign_up("ada"), sign_up("bola"))
    path = add_recipe(ada, egusi())
    variation = add_variation(bola, path)
    unmended = ada.post("{variation}/accept", `{}`)
    expect unmended.status() == 409 and unmended.text_at("problems.0.kind") == "overused"
    expect ada.get("{path}/variations?status=open").int_at("variations.size") == 1

    body = mended(ada, variation)
    _ = send_edit(bola, path, "1", it => it.ingredients[0].amount = number("700"))
    expect bola.post("{variation}/accept", body).status() == 403
    expect ada.post("{variation}/accept", body).int_at("revision") == 4
    expect ingredients_in(bola.get(path)) == ["beef 700", "onions 3", "egusi 1 1/2"]
    expect card_in(bola.get(path), "recipe").steps[2].takes == takes("paste stock:1/2 onions:1/3")

    decided = bola.get(variation)
    expect decided.text_at("status") == "accepted" and decided.int_at("accepted_in") == 4
    expect ada.get("{path}/variations?status=open").int_at("variations.size") == 0
    expect ada.post("{variation}/reject", "").text_at("error") == "decided"
  })
}

test "a refusal names the field as it is in the request" with scenarios {
  with_server(() => {
    ada = sign_up("ada")
    path = add_recipe(ada, egusi())
    huge = send_edit(ada, path, "1", it => it.ingredients[0].amount = number("2000000000"))
    expect huge.text_at("field") == "recipe.ingredients[0].amount"

    variation = add_variation(ada, path)
    stale = mended(ada, variation).replace(`"base":2`, `"base":9`)
    expect ada.post("{variation}/accept", stale).text_at("field") == "mended.base"
  })
}

// Returns the JSON at a path such as "recipe.steps[0].id".
fn value_at(body: Str, field: Str) -> Text {
  doc = json.parse(body)
  dotted = field.replace("[", ".").replace("]", "")
  var node = doc.root()
  for part in dotted.split('.') {
    node = if part.to_int() is some(at) { node.item(at) } else { node.at(part) }
  }

  node.json()
}

test "on each route that takes a card, a refusal's field leads to the bad value" with scenarios {
  with_server(() => {
    ada = sign_up("ada")
    path = add_recipe(ada, egusi())
    variation = add_variation(ada, path)
    requests: List<(Text, Text)> = [
      ("/recipes", card_json(egusi(), pot: "2")),
      ("{path}/edits", edit_of(ada, path, 2, "2", _ => {})),
      ("{variation}/accept", mended(ada, variation)),
    ]

    // Some of these are refused as they're read, and some only once they're scaled or looked up.
    for (name, good, bad) in [
      ("base", "2", "9"),
      ("base", "2", `"two"`),
      ("pot", `"2"`, "1001"),
      ("amount", `"6"`, "0"),
      ("amount", `"6"`, "9000000000"),
      ("amount", `"3"`, `"1/999999999"`),
      ("portion", `"1/2"`, "2"),
      ("from", `"egusi"`, `"Egusi"`),
    ] {
      for (route, body) in requests {
        if (route, name) == ("/recipes", "base") { continue }
        spoiled = body.replace("\"{name}\":{good}", "\"{name}\":{bad}")
        refused = ada.post(route, spoiled)
        expect refused.status() == 400 and value_at(spoiled, refused.text_at("field")) == bad
      }
    }
  })
}

test "accepting a clash takes its cook's side, but doesn't undo a later change" with scenarios {
  with_server(() => {
    ada = sign_up("ada")
    path = add_recipe(ada, egusi())
    _ = send_edit(ada, path, "1", it => it.title = "Monday's")
    ids = ["Tuesday's", "Friday's"].map(
      title => send_edit(ada, path, "1", it => it.title = title).text_at("id")
    )
    expect ada.post("{path}/variations/{ids[0]}/accept", `{}`).text_at("recipe.title")
      == "Tuesday's"
    expect ada.post("{path}/variations/{ids[1]}/accept", `{}`).text_at("problems.0.kind") == "clash"
    expect ada.get(path).text_at("recipe.title") == "Tuesday's"
  })
}

test "a variation in which a step and an ingredient share an id is accepted once one has gone"
    with scenarios {
  with_server(() => {
    ada = sign_up("ada")
    path = add_recipe(ada, egusi())
    var bought = egusi(), ground = egusi()
    bought.ingredients.push(ingredient("pepper", "1"))
    bought.steps[2].takes += takes("pepper")
    ground.ingredients.push(ingredient("rodo", "4"))
    ground.steps.insert(0, step("pepper", "rodo"))
    ground.steps[1].takes += takes("pepper")

    expect send_edit(ada, path, "1", it => it = Card.of(bought, it.pot)).status() == 200
    saved = send_edit(ada, path, "2", it => it = Card.of(ground, it.pot))
    expect saved.text_at("problems.0.kind") == "repeated_id"
    accept = "{variation_path(path, saved)}/accept"
    expect ada.post(accept, `{}`).text_at("problems.0.kind") == "repeated_id"

    undone = edit_of(ada, path, 2, "1", it => it = Card.of(egusi(), it.pot))
    expect ada.post("{path}/edits", undone).status() == 200
    expect ada.post(accept, `{}`).json_at("recipe") == card_json(ground)
  })
}

test "only a recipe's own keeper rejects its variation, which can still be read" with scenarios {
  with_server(() => {
    (ada, bola) = (sign_up("ada"), sign_up("bola"))
    (path, bolas_path) = (add_recipe(ada, egusi()), add_recipe(bola, egusi()))
    variation = add_variation(bola, path)
    expect bola.post("{variation}/reject", "").status() == 403
    expect bola.post("{variation.replace(path, bolas_path)}/reject", "").status() == 404
    expect ada.post("{variation}/reject", "").status() == 204
    expect bola.get(variation).text_at("status") == "rejected"
    expect ada.post("{variation}/accept", mended(ada, variation)).text_at("error") == "decided"
    expect ada.get(path).int_at("revision") == 2
  })
}

test "the keeper finds each open variation, oldest first, and reads it for any pot" with scenarios {
  with_server(() => {
    ada = sign_up("ada")
    path = add_recipe(ada, egusi())
    sent = edit_of(ada, path, 1, "2", it => it.steps[0].takes = takes("beef"))
    ids = List.filled_by(53, _ => ada.post("{path}/edits", sent).text_at("id"))
    for at in [0, 50] {
      expect ada.post("{path}/variations/{ids[at]}/reject", "").status() == 204
    }

    first = ada.get("{path}/variations?status=open")
    rest = ada.get("{path}/variations?status=open&from={first.text_at("next")}")
    expect listed_ids(first) + listed_ids(rest) == ids[1..50] + ids[51..]
    expect listed_ids(ada.get("{path}/variations?status=rejected")) == [ids[0], ids[50]]

    shown = ada.get("{path}/variations/{ids[1]}?pot=3")
    for part in ["sent", "combined"] {
      expect shown.text_at("{part}.recipe.ingredients.0.amount") == "1500"
    }
  })
}

fn listed_ids(page: Reply) -> List<Text> {
  List.filled_by(page.int_at("variations.size"), at => page.text_at("variations.{at}.id"))
}

test "when a variation is accepted and rejected at once, just one of those happens" with scenarios {
  with_server(() => {
    ada = sign_up("ada")
    path = add_recipe(ada, egusi())
    variation = add_variation(ada, path)
    calls = [("accept", mended(ada, variation)), ("reject", "")]
    statuses = simulate(only: [], () => {
      tasks.map_index(2, i => ada.post("{variation}/{calls[i].0}", calls[i].1).status())
    })

    outcome = (ada.get(variation).text_at("status"), ada.get(path).int_at("revision"))
    expect (statuses == [200, 409] and outcome == ("accepted", 3))
      or (statuses == [409, 204] and outcome == ("rejected", 2))
  })
}

test "a new recipe with extras is put in order, or refused with its one problem" with scenarios {
  with_server(() => {
    ada = sign_up("ada")
    added = ada.post("/recipes", card_json(meat_soup_after(it => it.steps.swap(0, 1))))
    expect added.status() == 201 and added.json_at("recipe") == card_json(meat_soup())

    for (written, problem) in [
      (meat_soup_after(it => it.steps[1].takes[0].portion = number("1/2")), "left_over meat"),
      (meat_soup_after(it => it.steps[3].takes += takes("bones")), "overused bones"),
      (meat_soup_after(it => it.steps[0].also_makes[1].holds += takes("oil")), "missing bones"),
      (
        meat_soup_after(it => it.steps[0].also_makes[1].holds += takes("water onions:3/4")),
        "takes_nothing boil",
      ),
    ] {
      refused = ada.post("/recipes", card_json(written))
      expect refused.status() == 422 and problems_in(refused) == [problem]
    }
  })
}

test "every trace lists what's discarded" with scenarios {
  with_server(() => {
    ada = sign_up("ada")
    path = add_recipe(ada, meat_soup())
    beef = ada.get("{path}/trace/beef?pot=2")
    expect beef.json_at("moves.0")
      == `{"from":"beef","to":"meat","portion":"5/6","share":"5/6","amount":"1000"}`
    expect beef.json_at("discarded")
      == `[{"step":"bones","dish":"bones","share":"1/6","amount":"200"}]`
    expect ada.get("{path}/trace/meat").json_at("discarded") == "[]"
    expect ada.get("{add_recipe(ada, egusi())}/trace/beef").json_at("discarded") == "[]"
  })
}

test "an edit is refused if an extra repeats an id, or has an unknown fate" with scenarios {
  with_server(() => {
    ada = sign_up("ada")
    path = add_recipe(ada, meat_soup())
    repeated = send_edit(ada, path, "1", it => it.steps[0].also_makes[1].id = "oil")
    expect repeated.status() == 400 and repeated.text_at("error") == "repeated_id"

    eaten =
      ada.post("{path}/edits", edit_of(ada, path, 1, "1", _ => {}).replace("discarded", "eaten"))
    expect eaten.status() == 400 and eaten.text_at("field") == "recipe.steps[0].also_makes[1].fate"
  })
}

test "two cooks' changes to one extra are both kept, and its holds aren't scaled" with scenarios {
  with_server(() => {
    cooks = [sign_up("ada"), sign_up("bola")]
    path = add_recipe(cooks[0], meat_soup())
    sent = [
      edit_of(cooks[0], path, 1, "1", it => it.steps[0].also_makes[0].makes = "soft beef"),
      edit_of(cooks[1], path, 1, "2", it => {
        it.ingredients[0].amount = number("1500")
        it.steps[0].also_makes[0].holds[0].portion = number("4/5")
        it.steps[0].also_makes[1].holds[0].portion = number("1/5")
      }),
    ]

    replies =
      simulate(only: [], () => tasks.map_index(2, i => cooks[i].post("{path}/edits", sent[i])))
    expect replies.map(it => it.status()) == [200, 200]

    kill()
    start([])
    expect cooks[0].get("{path}?revision=3").json_at("recipe") == card_json(meat_soup_after(it => {
      it.ingredients[0].amount = number("750")
      it.steps[0].also_makes[0].makes = "soft beef"
      it.steps[0].also_makes[0].holds = takes("beef:4/5 onions:1/4")
      it.steps[0].also_makes[1].holds = takes("beef:1/5")
    }))
  })
}

test "holds that are too much together become a variation, which the keeper mends" with scenarios {
  with_server(() => {
    (ada, bola) = (sign_up("ada"), sign_up("bola"))
    path = add_recipe(ada, meat_soup())
    first = send_edit(ada, path, "1", it => it.steps[0].also_makes[1].holds += takes("onions:1/2"))
    saved =
      send_edit(bola, path, "1", it => it.steps[0].also_makes[0].holds[1].portion = number("3/4"))
    expect first.status() == 200 and saved.status() == 202
    expect problems_in(saved) == ["overused onions"] and ada.get(path).int_at("revision") == 2

    var combined = card_in(saved, "combined.recipe")
    combined.steps[0].also_makes[0].holds[1].portion = number("1/2")
    expect ada.post("{variation_path(path, saved)}/accept", mended_body(2, combined)).status()
      == 200

    onions = ada.get("{path}/trace/onions")
    expect List.filled_by(onions.int_at("moves.size"), at => onions.text_at("moves.{at}.to"))
      == ["meat", "bones", "fry", "paste", "soup", "soup"]
  })
}

test "taking away what another cook's extra now holds becomes a variation" with scenarios {
  with_server(() => {
    (ada, bola) = (sign_up("ada"), sign_up("bola"))
    path = add_recipe(ada, meat_soup())
    first = send_edit(ada, path, "1", it => it.steps[0].also_makes[0].holds += takes("water:1/10"))
    saved = send_edit(bola, path, "1", it => {
      it.steps[0].takes = takes("beef onions:1/2")
      it.steps[3].takes += takes("water")
    })

    expect first.status() == 200 and saved.status() == 202
    expect problems_in(saved) == ["missing meat"]
  })
}

// Its amounts don't divide evenly.
fn fried_beef() -> Recipe {
  Recipe {
    title: "Egusi soup",
    ingredients: [
      ingredient("beef", "500", "g"),
      ingredient("oil", "200", "ml"),
      ingredient("salt", "10", "g"),
      ingredient("egusi", "2", "cups"),
    ],
    steps: [
      Step { ..step("fry", "beef oil:1/3 salt:1/3"), text: "Fry.", makes: "fried beef" },
      Step {
        ..step("soup", "fry egusi oil:2/3 salt:2/3", served: true),
        text: "Simmer.",
        makes: "egusi soup",
      },
    ],
  }
}

const two_thirds_page = """
  Egusi soup
  Pot size: 2/3

  Ingredients
  - 333 g beef
  - 133 ml oil
  - 6 2/3 g salt
  - 1 1/3 cups egusi

  Step 1
  - 333 g beef
  - 44 ml oil (1/3 of the total)
  - 2 2/9 g salt (1/3 of the total)
  Fry.
  Makes: fried beef

  Step 2
  - all the fried beef from step 1
  - 1 1/3 cups egusi
  - 89 ml oil (2/3 of the total)
  - 4 4/9 g salt (2/3 of the total)
  Simmer.
  Serve: egusi soup

  """

// What's printed before an ingredient's name, in the list and then in each step that takes it.
fn printed(cook: TestClient, path: Str, pot: Str, name: Str) -> List<Text> {
  page = cook.get("{path}/instructions?pot={pot}").body
  page.lines().filter_map<Text>(line => {
    (try line.cut_text(" (").0.strip_prefix("- ")).strip_suffix(" {name}")
  })
}

test "grams and millilitres are printed whole, unless one of them is small" with scenarios {
  with_server(() => {
    ada = sign_up("ada")
    path = add_recipe(ada, fried_beef())
    expect ada.get("{path}/instructions?pot=2/3").body == two_thirds_page
    expect printed(ada, path, "1", "oil") == ["200 ml", "67 ml", "133 ml"]
    expect printed(ada, path, "1", "salt") == ["10 g", "3 1/3 g", "6 2/3 g"]
    expect printed(ada, path, "4", "salt") == ["40 g", "13 g", "27 g"]
    expect printed(ada, path, "1/8", "beef") == ["63 g", "63 g"]
    expect printed(ada, path, "1/8", "oil") == ["25 ml", "8 1/3 ml", "16 2/3 ml"]
  })
}

test "each revision's page is rounded by its own amounts" with scenarios {
  with_server(() => {
    ada = sign_up("ada")
    path = add_recipe(ada, fried_beef())
    for (base, amount, shown) in [(1, "9 3/4", "9 3/4 g"), (2, "10 1/4", "10 g")] {
      sent = edit_of(ada, path, base, "1", it => it.ingredients[0].amount = number(amount))
      expect ada.post("{path}/edits", sent).status() == 200
      expect printed(ada, path, "1", "beef") == [shown, shown]
    }

    expect ada.get("{path}/instructions?revision=1&pot=2/3").body == two_thirds_page
  })
}

test "a unit that isn't exactly g or ml is printed exactly" with scenarios {
  with_server(() => {
    ada = sign_up("ada")
    for unit in ["grams", "kg", "G"] {
      path = add_recipe(ada, fried_beef())
      expect send_edit(ada, path, "1", it => it.ingredients[0].unit = unit).status() == 200
      expect printed(ada, path, "2/3", "beef") == ["333 1/3 {unit}", "333 1/3 {unit}"]
    }
  })
}

test "cards, traces and variations aren't rounded" with scenarios {
  with_server(() => {
    ada = sign_up("ada")
    path = add_recipe(ada, fried_beef())
    expect ada.get("{path}?pot=2/3").text_at("recipe.ingredients.0.amount") == "333 1/3"
    same = send_edit(ada, path, "2/3", _ => {})
    expect same.status() == 200 and same.int_at("revision") == 1

    oil = ada.get("{path}/trace/oil?pot=2/3")
    expect oil.text_at("moves.0.to") == "fry" and oil.text_at("moves.0.amount") == "44 4/9"
    expect oil.text_at("served.0.amount") == "133 1/3"

    saved = send_edit(ada, path, "2/3", it => it.steps[0].takes[1].portion = number("1/4"))
    variation = ada.get("{variation_path(path, saved)}?pot=2/3")
    for side in ["sent", "combined"] {
      expect variation.text_at("{side}.recipe.ingredients.0.amount") == "333 1/3"
    }
  })
}

fn boil_first(edit soup: Recipe) { soup.steps.swap(0, 1) }

fn wash_the_beef(edit soup: Recipe) {
  soup.steps[1].takes = takes("wash")
  soup.steps.insert(1, step("wash", "beef"))
}

fn boil_half_of_fry(edit soup: Recipe) {
  soup.steps[1].takes += takes("fry:1/2")
  soup.steps[2].takes = takes("fry:1/2 boil")
}

test "a step that's moved stays there, and another cook's new step goes before it" with scenarios {
  (moved, washed) = (pepper_soup_after(boil_first), pepper_soup_after(wash_the_beef))
  (first, later) = each((moved, washed), (washed, moved))
  with_server(() => {
    merged = Kitchen.of(pepper_soup()).send_both(first, later)
    expect merged.status() == 200 and steps_in(merged) == "wash boil fry soup"
    expect merged.int_at("revision") == 3
  })
}

test "no step overtakes a moved one that waits for another cook's new step" with scenarios {
  base = pepper_soup_after(it => {
    it.steps[0].takes = takes("onions")
    it.steps[2].takes += takes("blend")
    it.steps.insert(2, step("blend", "pepper"))
  })

  var moved = copy base, washed = copy base
  moved.steps = [base.steps[1], base.steps[2], base.steps[0], base.steps[3]]
  wash_the_beef(edit washed)
  (first, later) = each((moved, washed), (washed, moved))
  with_server(() => {
    merged = Kitchen.of(base).send_both(first, later)
    expect merged.status() == 200 and steps_in(merged) == "wash boil blend fry soup"
  })
}

test "a move that another cook's edit makes impossible is a clash" with scenarios {
  (moved, halved) = (pepper_soup_after(boil_first), pepper_soup_after(boil_half_of_fry))
  (first, later, its_order) =
    each((moved, halved, "fry boil soup"), (halved, moved, "boil fry soup"))
  with_server(() => {
    kitchen = Kitchen.of(pepper_soup())
    saved = kitchen.send_both(first, later)
    expect saved.status() == 202 and problems_in(saved) == ["clash"]
    expect steps_in(saved, "combined.recipe") == its_order
    expect kitchen.is_at(2, first)
  })
}

test "accepting a variation keeps a move, whether that came before or after it was saved"
    with scenarios {
  is_moved_before = each(false, true)
  with_server(() => {
    kitchen = Kitchen.of(pepper_soup())
    var more_beef = pepper_soup(), washed = pepper_soup_after(wash_the_beef)
    more_beef.ingredients[2].amount = number("600")
    washed.ingredients[2].amount = number("700")
    expect kitchen.send(kitchen.ada, more_beef).status() == 200

    boil_first(edit more_beef)
    if is_moved_before {
      expect kitchen.send(kitchen.bola, more_beef, base: 2).status() == 200
    }

    saved = kitchen.send(kitchen.chidi, washed)
    expect saved.status() == 202 and problems_in(saved) == ["clash beef"]
    if not is_moved_before {
      expect kitchen.send(kitchen.bola, more_beef, base: 2).status() == 200
    }

    accepted = kitchen.accept(saved)
    expect accepted.status() == 200 and steps_in(accepted) == "wash boil fry soup"
    expect ingredients_in(kitchen.ada.get(kitchen.path)) == ["onions 2", "pepper 2", "beef 700"]
  })
}

// One cook's edit waits as a variation, over its title, while the other's is merged. The two clash,
// so the keeper can't accept it. Returns her refusal.
fn refused_after(base: Recipe, waiting: Recipe, since: Recipe) -> Reply {
  kitchen = Kitchen.of(base)
  saved =
    kitchen.send_both(Recipe { ..base, title: "Monday's" }, Recipe { ..waiting, title: "Friday's" })
  expect saved.status() == 202 and kitchen.send(kitchen.bola, since).status() == 200

  refused = kitchen.accept(saved)
  expect refused.status() == 409 and kitchen.is_at(3, Recipe { ..since, title: "Monday's" })
  expect listed_ids(kitchen.ada.get("{kitchen.path}/variations?status=open"))
    == [saved.text_at("id")]
  refused
}

test "a variation stays open if accepting it would undo a move" with scenarios {
  (moved, halved) = (pepper_soup_after(boil_first), pepper_soup_after(boil_half_of_fry))
  (waiting, since) = each((moved, halved), (halved, moved))
  with_server(() => {
    expect problems_in(refused_after(pepper_soup(), waiting, since)) == ["clash"]
  })
}

test "a move that clashed is kept, if it's accepted once nothing is in its way" with scenarios {
  moved = pepper_soup_after(boil_first)
  with_server(() => {
    kitchen = Kitchen.of(pepper_soup())
    saved = kitchen.send_both(pepper_soup_after(boil_half_of_fry), moved)
    expect saved.status() == 202
      and kitchen.send(kitchen.ada, pepper_soup(), base: 2).status() == 200
    expect kitchen.accept(saved).status() == 200 and kitchen.is_at(4, moved)
  })
}

fn with_pepper(amount: Str, name: Str, unit: Str = "") -> Recipe {
  pepper_soup_after(it => it.ingredients[1] = Ingredient {
    id: "pepper",
    name,
    amount: number(amount),
    unit,
  })
}

test "one cook's amount doesn't land on what another has renamed" with scenarios {
  (more, renamed) = (with_pepper("8", "tatashe"), with_pepper("2", "scotch bonnets"))
  (first, first_pot, later, later_pot) = each((more, "2", renamed, "1"), (renamed, "1", more, "2"))
  with_server(() => {
    kitchen = Kitchen.of(pepper_soup())
    expect kitchen.send(kitchen.bola, first, pot: first_pot).status() == 200
    saved = kitchen.send(kitchen.chidi, later, pot: later_pot)
    expect saved.status() == 202 and problems_in(saved) == ["clash pepper"]
    expect kitchen.is_at(2, first)

    shown = kitchen.ada.get("{variation_path(kitchen.path, saved)}?pot=1")
    expect shown.json_at("combined.recipe") == card_json(later)
  })
}

test "a new name is merged with a new amount that its cook has too" with scenarios {
  (more, both) = (with_pepper("8", "tatashe"), with_pepper("8", "scotch bonnets"))
  (first, later) = each((more, both), (both, more))
  with_server(() => {
    merged = Kitchen.of(pepper_soup()).send_both(first, later)
    expect merged.status() == 200 and merged.json_at("recipe") == card_json(both)
  })
}

test "a variation stays open if accepting it would put a unit on a corrected name" with scenarios {
  (measured, corrected) = (with_pepper("2", "tatashe", "cups"), with_pepper("2", "tatase"))
  (waiting, since) = each((measured, corrected), (corrected, measured))
  with_server(() => {
    expect problems_in(refused_after(pepper_soup(), waiting, since)) == ["clash pepper"]
  })
}

fn with_meat(id: Str) -> Recipe {
  pepper_soup_after(it => {
    it.ingredients[2] = ingredient(id, "500", "g")
    it.steps[1].takes = takes(id)
  })
}

fn salted(start: Recipe, id: Str, name: Str) -> Recipe {
  var result = copy start
  result.ingredients.push(Ingredient { ..ingredient(id, "10", "g"), name })
  result.steps[2].takes += takes(id)
  result
}

test "two substitutes for one ingredient only both go in if the keeper accepts that"
    with scenarios {
  (first, later) = each(("goat", "chicken"), ("chicken", "goat"))
  with_server(() => {
    kitchen = Kitchen.of(pepper_soup())
    saved = kitchen.send_both(with_meat(first), with_meat(later))
    expect saved.status() == 202 and problems_in(saved) == ["clash beef"]
    message = saved.text_at("problems.0.message")
    expect message.contains("goat") and message.contains("chicken")
    expect kitchen.is_at(2, with_meat(first))

    accepted = kitchen.accept(saved)
    expect accepted.status() == 200
    expect ingredients_in(accepted).sorted() == ["chicken 500", "goat 500", "onions 2", "pepper 2"]
  })
}

test "the same substitute is no clash, though one cook adds something else too" with scenarios {
  (goat, with_salt) = (with_meat("goat"), salted(with_meat("goat"), "salt", "salt"))
  (first, later) = each((goat, with_salt), (with_salt, goat))
  with_server(() => {
    merged = Kitchen.of(pepper_soup()).send_both(first, later)
    expect merged.status() == 200 and merged.json_at("recipe") == card_json(with_salt)
  })
}

test "a variation stays open if another substitute has gone in since" with scenarios {
  with_server(() => {
    refused = refused_after(pepper_soup(), with_meat("chicken"), with_meat("goat"))
    expect problems_in(refused) == ["clash beef"]
  })
}

test "the soup is only salted twice if the keeper accepts that" with scenarios {
  (salt, iyo) = (salted(pepper_soup(), "salt", "salt"), salted(pepper_soup(), "iyo", "Salt"))
  (first, later, its_id) = each((salt, iyo, "iyo"), (iyo, salt, "salt"))
  with_server(() => {
    kitchen = Kitchen.of(pepper_soup())
    saved = kitchen.send_both(first, later)
    expect saved.status() == 202 and problems_in(saved) == ["clash {its_id}"]
    message = saved.text_at("problems.0.message")
    expect message.contains("salt") and message.contains("Salt (iyo)")
    expect kitchen.is_at(2, first)
    expect ingredients_in(kitchen.accept(saved)).sorted()
      == ["beef 500", "iyo 10", "onions 2", "pepper 2", "salt 10"]
  })
}

test "salt and sea salt both go in, and so does salt that one cook lists twice" with scenarios {
  twice = salted(salted(pepper_soup(), "salt", "salt"), "more", "salt")
  (salt, sea_salt) =
    (each(salted(pepper_soup(), "salt", "salt"), twice), salted(pepper_soup(), "iyo", "sea salt"))
  (first, later) = each((salt, sea_salt), (sea_salt, salt))
  with_server(() => {
    merged = Kitchen.of(pepper_soup()).send_both(first, later)
    expect merged.status() == 200
    expect merged.int_at("recipe.ingredients.size") == salt.ingredients.size + 1
  })
}

test "a variation stays open if its salt has gone in since, under another id" with scenarios {
  (salt, iyo) = (salted(pepper_soup(), "salt", "salt"), salted(pepper_soup(), "iyo", "Salt"))
  with_server(() => {
    expect problems_in(refused_after(pepper_soup(), iyo, salt)) == ["clash iyo"]
  })
}

// The step at this place skims off some of what it takes.
fn with_fat(at: Size, from: Str) -> Recipe {
  pepper_soup_after(it => it.steps[at].also_makes = [extra("fat", "{from}:1/10", :discarded)])
}

test "removing an extra clashes with moving it, and the variation has its cook's side"
    with scenarios {
  (removed, moved) = (pepper_soup(), with_fat(2, "boil"))
  (first, later) = each((removed, moved), (moved, removed))
  with_server(() => {
    kitchen = Kitchen.of(with_fat(1, "beef"))
    saved = kitchen.send_both(first, later)
    expect saved.status() == 202 and problems_in(saved) == ["clash fat"]
    expect saved.json_at("combined.recipe") == card_json(later)
    expect kitchen.is_at(2, first)
    expect kitchen.accept(saved).status() == 200 and kitchen.is_at(3, later)
  })
}

test "both cooks may remove the same extra" with scenarios {
  with_server(() => {
    kitchen = Kitchen.of(with_fat(1, "beef"))
    expect kitchen.send_both(pepper_soup(), pepper_soup()).status() == 200
    expect kitchen.is_at(2, pepper_soup())
  })
}

test "a variation stays open if accepting it would undo the removal of an extra" with scenarios {
  (removed, moved) = (pepper_soup(), with_fat(2, "boil"))
  (waiting, since) = each((removed, moved), (moved, removed))
  with_server(() => {
    expect problems_in(refused_after(with_fat(1, "beef"), waiting, since)) == ["clash fat"]
  })
}

test "a keeper may accept a move that's still impossible, and its steps are sorted" with scenarios {
  halved = changed(plain_soup(), boil_half_of_fry)
  with_server(() => {
    kitchen = Kitchen.of(plain_soup())
    saved = kitchen.send_both(halved, changed(plain_soup(), boil_first))
    expect saved.status() == 202 and problems_in(saved) == ["clash"]

    accepted = kitchen.accept(saved)
    expect accepted.status() == 200 and steps_in(accepted) == "fry boil soup"
    expect kitchen.is_at(2, halved)
    expect kitchen.ada.get(variation_path(kitchen.path, saved)).int_at("accepted_in") == 2
  })
}

test "a move that can't be cooked is saved as the workable order that it gives" with scenarios {
  with_eba = changed(plain_soup(), it => {
    it.ingredients.push(ingredient("garri", "2", "cups"))
    it.steps.push(step("eba", "garri", served: true))
  })

  var dragged = copy with_eba
  boil = dragged.steps.remove(1)
  dragged.steps.push(boil)
  with_server(() => {
    kitchen = Kitchen.of(with_eba)
    merged = kitchen.send(kitchen.bola, dragged)
    expect merged.status() == 200 and merged.int_at("revision") == 2
    expect steps_in(merged) == "fry eba boil soup"
  })
}

test "a circle that two edits make together is a clash too, and can't be accepted" with scenarios {
  halved = changed(plain_soup(), boil_half_of_fry)
  turned_round = changed(plain_soup(), it => {
    it.steps[0].takes += takes("boil:1/2")
    it.steps[2].takes = takes("fry boil:1/2")
    boil_first(edit it)
  })

  with_server(() => {
    kitchen = Kitchen.of(plain_soup())
    saved = kitchen.send_both(halved, turned_round)
    expect saved.status() == 202 and problems_in(saved) == ["clash", "circular boil"]
    expect steps_in(saved, "combined.recipe") == "boil fry soup"
    expect kitchen.accept(saved).status() == 409 and kitchen.is_at(2, halved)
  })
}

test "once the main recipe has moved on, the keeper mends a copy of the latest card"
    with scenarios {
  with_server(() => {
    kitchen = Kitchen.of(plain_soup())
    expect kitchen.send(kitchen.ada, plain_soup("600")).status() == 200
    saved = kitchen.send(kitchen.bola, plain_soup("700"))
    expect saved.status() == 202
    expect kitchen.send(kitchen.chidi, plain_soup("650", onions: "3"), base: 2).status() == 200

    refused = kitchen.accept(saved)
    expect refused.status() == 409 and problems_in(refused) == ["clash beef"]

    var latest = card_in(kitchen.ada.get(kitchen.path), "recipe")
    latest.ingredients[1].amount = number("700")
    expect kitchen.accept(saved, mended_body(3, latest)).status() == 200
    expect kitchen.is_at(4, plain_soup("700", onions: "3"))
  })
}

test "a retried edit undoes a later change just if it has no idempotency key" with scenarios {
  (has_key, revision, beef) = each((true, 3, "500"), (false, 4, "600"))
  with_server(() => {
    kitchen = Kitchen.of(plain_soup())
    phone = if has_key { kitchen.bola.with_header("idempotency-key", "k") } else { kitchen.bola }
    expect kitchen.send(phone, plain_soup("600")).status() == 200
    expect kitchen.send(kitchen.ada, plain_soup("500"), base: 2).status() == 200
    expect kitchen.send(phone, plain_soup("600")).status() == 200
    expect kitchen.is_at(revision, plain_soup(beef))
  })
}

test "a variation with no name is numbered among all of its recipe's" with scenarios {
  with_server(() => {
    kitchen = Kitchen.of(plain_soup())
    expect kitchen.send(kitchen.ada, plain_soup("600")).status() == 200
    named = kitchen.send(kitchen.chidi, plain_soup("700"), name: "Sunday")
    expect named.text_at("name") == "Sunday"
    expect kitchen.send(kitchen.bola, plain_soup("800")).text_at("name") == "bola's variation 2"
  })
}

fn revisions_in(page: Reply) -> List<(Int, Text)> {
  List.filled_by(page.int_at("revisions.size"), at => {
    (page.int_at("revisions.{at}.revision"), page.text_at("revisions.{at}.by"))
  })
}

test "a long history is listed in pages, newest first" with scenarios {
  with_server(() => {
    kitchen = Kitchen.of(plain_soup())
    for base in 1..=51 {
      expect kitchen.send(kitchen.bola, plain_soup("{500 + base}"), base).status() == 200
    }

    first = kitchen.ada.get("{kitchen.path}/revisions")
    expect revisions_in(first) == List.filled_by<(Int, Text)>(50, at => (52 - at, "bola"))

    rest = kitchen.ada.get("{kitchen.path}/revisions?from={first.text_at("next")}")
    expect revisions_in(rest) == [(2, "bola"), (1, "ada")]
    expect json.parse(rest.body).at("next").opt_text() is none
  })
}

// In this model a recipe is four numbers: the amounts of beef and egusi, and the quarters of the
// onions that go to the stock and to the paste.
type Few = Int where 1 <= it <= 3
type Numbers = [Few; 4]
type Change = beef(Few) | egusi(Few) | split(Few) | only_stock(Few)

// Cook 1 is the keeper. `age` and `which` count back from the newest revision or variation.
type Action =
  | send(cook: Few, age: Few, pot: Few, change: Change, other_change: Change?)
  | accept(is_keeper: Bool, which: Few)
  | reject(is_keeper: Bool, which: Few)
  | crash

type Actions = List<Action> where it.size <= 20

data ModelVariation { path: Text, base: Int, combined: Numbers, status: Text = "open" }
data Book { path: Text, revisions: List<Numbers>, variations: List<ModelVariation> = [] }

fn recipe_of(numbers: Numbers) -> Recipe {
  var written = egusi()
  written.ingredients[0].amount = number("{numbers[0]}")
  written.ingredients[2].amount = number("{numbers[1]}")
  written.steps[0].takes[1].portion = number("{numbers[2]}/4")
  written.steps[1].takes[1].portion = number("{numbers[3]}/4")
  written
}

fn Change.apply(self, edit numbers: Numbers) {
  match self {
    :beef(n) => numbers[0] = n
    :egusi(n) => numbers[1] = n
    :split(n) => (numbers[2], numbers[3]) = (n, 4 - n)
    :only_stock(n) => numbers[2] = n
  }
}

// Returns the combination, and whether that's now the main recipe.
fn Book.merge(edit self, base: Int, edited: Numbers) -> (Numbers, Bool) {
  (was, latest) = (@revisions[base - 1], @revisions[@revisions.size - 1])
  var combined = latest, clashes = false
  for at in 0..4 {
    if edited[at] == was[at] { continue }
    if latest[at] != was[at] and latest[at] != edited[at] { clashes = true }
    combined[at] = edited[at]
  }

  is_merged = not clashes and combined[2] + combined[3] == 4
  if is_merged and combined != latest { @revisions.push(combined) }
  (combined, is_merged)
}

fn Book.send(edit self, cook: TestClient, base: Int, pot: Few, edited: Numbers) {
  sent = Card.of(recipe_of(edited), number("{pot}"))
  reply = cook.post("{@path}/edits", edit_body(base, sent))
  (combined, is_merged) = @merge(base, edited)
  expect reply.status() == if is_merged { 200 } else { 202 }
  if is_merged { return }

  expect card_in(reply, "sent.recipe") == sent
  path = variation_path(@path, reply)
  @variations.push(ModelVariation { path, base: @revisions.size, combined })
}

fn Book.decide(edit self, cooks: [TestClient], is_keeper: Bool, which: Few, verb: Str) {
  if @variations.is_empty() { return }
  at = max(@variations.size - which, 0)
  ModelVariation { path, base, combined, status } = @variations[at]
  found = cooks[if is_keeper { 0 } else { 1 }].post("{path}/{verb}", `{}`).status()
  expected = if not is_keeper {
    403
  } else if status != "open" {
    409
  } else if verb == "reject" {
    204
  } else if @merge(base, combined).1 {
    200
  } else {
    409
  }

  expect found == expected
  if found < 300 { @variations[at].status = "{verb}ed" }
}

test "after any edits and decisions, the server agrees with a plain book" (actions: Actions)
    with scenarios {
  set_time_limit(5m)
  with_server(() => {
    cooks = [sign_up("ada"), sign_up("bola"), sign_up("chi")]
    first: Numbers = [1, 1, 2, 2]
    var book = Book { path: add_recipe(cooks[0], recipe_of(first)), revisions: [first] }

    // The last of these clashes, so there's always a variation to decide on.
    book.send(cooks[1], 1, 2, [2, 1, 2, 2])
    book.send(cooks[2], 1, 3, [3, 2, 2, 2])
    for action in actions {
      match action {
        :send(cook, age, pot, change, other_change) => {
          base = max(book.revisions.size + 1 - age, 1)
          var edited = copy book.revisions[base - 1]
          change.apply(edit edited)
          if other_change is some(it) { it.apply(edit edited) }
          book.send(cooks[cook - 1], base, pot, edited)
        }
        :accept(is_keeper, which) => book.decide(cooks, is_keeper, which, "accept")
        :reject(is_keeper, which) => book.decide(cooks, is_keeper, which, "reject")
        :crash => {
          kill()
          start([])
        }
      }

      expect cooks[1].get(book.path).int_at("revision") == book.revisions.size
    }

    for at, numbers in book.revisions {
      expect cooks[1].get("{book.path}?revision={at + 1}").json_at("recipe")
        == card_json(recipe_of(numbers))
    }

    for variation in book.variations {
      shown = cooks[1].get(variation.path)
      expect shown.text_at("status") == variation.status
      expect shown.json_at("combined.recipe") == card_json(recipe_of(variation.combined))
    }
  })
}

// This runs many times, each with a different crash, power loss, disk fault or lost reply.
test "whatever fails, each edit ends up merged or as a variation, and only once" with scenarios {
  with_server(() => {
    ada = sign_up("ada")
    path = add_recipe(ada, egusi())
    sent = [
      edit_of(ada, path, 1, "2", it => it.ingredients[0].amount = number("1400")),
      edit_of(ada, path, 1, "1", move_onions_to_paste),
      edit_of(ada, path, 1, "3", move_onions_to_soup),
    ]

    replies = simulate(() => tasks.map_index(3, i => send_with_key(ada, path, i, sent[i])))

    // What was acknowledged is there before any retry.
    merged = replies.count(reply => reply.end is :status(200))
    expect ada.get(path).int_at("revision") >= 1 + merged
    for reply in replies {
      if reply.end is :status(202) { expect ada.get(variation_path(path, reply)).status() == 200 }
    }

    retries = tasks.map_index(3, i => send_with_key(ada, path, i, sent[i]))
    expect retries.map(it => it.status()).sorted() == [200, 200, 202]
    expect ada.get(path).int_at("revision") == 3
    expect ingredients_in(ada.get(path))[0] == "beef 700"
    expect ada.get("{path}/variations").int_at("variations.size") == 1
  })
}

fn send_with_key(cook: TestClient, path: Str, key: Int, body: Str) -> Reply {
  cook.with_header("idempotency-key", "key-{key}").post("{path}/edits", body)
}

test "a stranger, or a phone that has logged out, can't read or edit a recipe" with scenarios {
  with_server(() => {
    (ada, old_phone) = (sign_up("ada"), log_in("ada"))
    path = add_recipe(ada, egusi())
    sent = edit_of(old_phone, path, 1, "1", it => it.title = "Stew")
    expect old_phone.post("/logout", "").status() == 204
    for outsider in [anonymous(), old_phone] {
      expect outsider.get(path).status() == 401
      expect outsider.post("{path}/edits", sent).status() == 401
    }
  })
}

// The next two tests find each route by themselves, and copy the requests that are sent here.
fn set_up_cook(name: Str) -> Customer {
  (cook, spare) = (sign_up(name), log_in(name))
  path = add_recipe(cook, egusi())
  expect cook.get("{path}/trace/beef").status() == 200
  (accepted, rejected) = (add_variation(cook, path), add_variation(cook, path))
  _ = add_variation(cook, path)
  expect cook.post("{accepted}/accept", mended(cook, accepted)).status() == 200
  expect cook.post("{rejected}/reject", "").status() == 204
  expect spare.post("/logout", "").status() == 204
  Customer { people: [cook], refused: [(spare, "/recipes/*")] }
}

test "no route lets a stranger in" with scenarios {
  set_time_limit(5m)
  access_test.run(with_server, set_up_cook, [:shared("/*")])
}

test "no sequence of requests breaks a rule" (seed: request_search.Seed) with scenarios {
  request_search.run(with_server, seed, set_up_cook)
}
