// Adding and reading recipes, through the server.
import server/scenarios { TestClient, kill, start }
import ./api {
  add_recipe, card_json, edit_of, Kitchen, problems_in, send_edit, sign_up, variation_path,
}
import ./main { with_server }
import ./recipe { Recipe, Step }
import ./samples { egusi, ingredient, meat_soup, meat_soup_after, number, plain_soup, step, takes }

test "a recipe is saved once for each idempotency key, and survives a crash" with scenarios {
  with_server(() => {
    ada = sign_up("ada").with_header("idempotency-key", "k")
    path = add_recipe(ada, egusi())

    kill()
    start([])
    expect add_recipe(ada, egusi()) == path
    expect ada.get(path).text_at("keeper") == "ada"
    expect ada.get(path).json_at("recipe") == card_json(egusi())
    expect ada.get("/recipes/okra").status() == 404
  })
}

test "a new recipe is put in order, and refused if it doesn't balance" with scenarios {
  with_server(() => {
    ada = sign_up("ada")
    var written = egusi()
    written.steps.reverse()
    expect ada.post("/recipes", card_json(written)).json_at("recipe") == card_json(egusi())

    written.ingredients.push(ingredient("salt", "1"))
    refused = ada.post("/recipes", card_json(written))
    expect refused.status() == 422 and refused.text_at("error") == "unworkable"
    expect refused.text_at("problems.0.kind") == "left_over"
    expect refused.text_at("problems.0.about") == "salt"
  })
}

test "a new recipe with extras is put in order, or refused with its one problem" with scenarios {
  with_server(() => {
    ada = sign_up("ada")
    added = ada.post("/recipes", card_json(meat_soup_after(it => it.steps.swap(0, 1))))
    expect added.status() == 201 and added.json_at("recipe") == card_json(meat_soup())

    for (written, problem) in [
      (meat_soup_after(it => it.steps[1].takes[0].portion = number("1/2")), "left_over meat"),
      (meat_soup_after(it => it.steps[3].takes += takes("bones")), "overused bones"),
      (meat_soup_after(it => it.steps[0].also_makes[1].holds += takes("oil")), "missing bones"),
      (
        meat_soup_after(it => it.steps[0].also_makes[1].holds += takes("water onions:3/4")),
        "takes_nothing boil",
      ),
    ] {
      refused = ada.post("/recipes", card_json(written))
      expect refused.status() == 422 and problems_in(refused) == [problem]
    }
  })
}

test "a recipe that's written for one pot is read for any other" with scenarios {
  with_server(() => {
    (ada, bola) = (sign_up("ada"), sign_up("bola"))
    added = ada.post("/recipes", card_json(egusi(), pot: "2"))
    expect added.status() == 201 and added.text_at("recipe.ingredients.0.amount") == "1000"

    path = "/recipes/{added.text_at("id")}"
    expect bola.get(path).text_at("recipe.ingredients.0.amount") == "500"
    expect bola.get("{path}?pot=1/3").text_at("recipe.ingredients.0.amount") == "166 2/3"
    expect bola.get("{path}/instructions?pot=3").body.contains("- 1500 g beef\n")
    expect bola.get("{path}?pot=0").status() == 400
  })
}

test "recipes are listed in pages, and each has its history" with scenarios {
  with_server(() => {
    ada = sign_up("ada")
    paths = List.filled_by(51, _ => add_recipe(ada, egusi()))
    first = ada.get("/recipes")
    expect first.int_at("recipes.size") == 50 and first.text_at("recipes.0.title") == "Egusi soup"
    expect ada.get("/recipes?from={first.text_at("next")}").int_at("recipes.size") == 1

    history = ada.get("{paths[0]}/revisions")
    expect history.int_at("revisions.size") == 1 and history.text_at("revisions.0.by") == "ada"
    expect ada.get("{paths[0]}?revision=1").int_at("revision") == 1
    expect ada.get("{paths[0]}?revision=2").status() == 404
    expect ada.get("/recipes/okra/revisions").status() == 404
  })
}

fn revisions_in(page: scenarios.Reply) -> List<(Int, Text)> {
  List.filled_by(page.int_at("revisions.size"), at => {
    (page.int_at("revisions.{at}.revision"), page.text_at("revisions.{at}.by"))
  })
}

test "a long history is listed in pages, newest first" with scenarios {
  with_server(() => {
    kitchen = Kitchen.of(plain_soup())
    for base in 1..=51 {
      expect kitchen.send(kitchen.bola, plain_soup("{500 + base}"), base).status() == 200
    }

    first = kitchen.ada.get("{kitchen.path}/revisions")
    expect revisions_in(first) == List.filled_by<(Int, Text)>(50, at => (52 - at, "bola"))

    rest = kitchen.ada.get("{kitchen.path}/revisions?from={first.text_at("next")}")
    expect revisions_in(rest) == [(2, "bola"), (1, "ada")]
    expect json.parse(rest.body).at("next").opt_text() is none
  })
}

test "instructions and traces are of the revision that's asked for, or else the latest"
    with scenarios {
  with_server(() => {
    ada = sign_up("ada")
    path = add_recipe(ada, egusi())
    _ = send_edit(ada, path, "1", it => it.ingredients[0].amount = number("700"))
    for (query, grams) in [("pot=2", "1400"), ("pot=2&revision=1", "1000")] {
      expect ada.get("{path}/instructions?{query}").body.contains("- {grams} g beef\n")
      expect ada.get("{path}/trace/beef?{query}").text_at("served.0.amount") == grams
    }
  })
}

test "a trace says where each portion goes" with scenarios {
  with_server(() => {
    ada = sign_up("ada")
    path = add_recipe(ada, egusi())
    beef = ada.get("{path}/trace/beef?pot=2")
    expect beef.json_at("moves.1")
      == `{"from":"stock","to":"paste","portion":"1/2","share":"1/2","amount":"500"}`
    expect beef.text_at("served.0.amount") == "1000" and beef.text_at("unit") == "g"
    expect ada.get("{path}/trace/sugar").status() == 404
  })
}

test "every trace lists what's discarded" with scenarios {
  with_server(() => {
    ada = sign_up("ada")
    path = add_recipe(ada, meat_soup())
    beef = ada.get("{path}/trace/beef?pot=2")
    expect beef.json_at("moves.0")
      == `{"from":"beef","to":"meat","portion":"5/6","share":"5/6","amount":"1000"}`
    expect beef.json_at("discarded")
      == `[{"step":"bones","dish":"bones","share":"1/6","amount":"200"}]`
    expect ada.get("{path}/trace/meat").json_at("discarded") == "[]"
    expect ada.get("{add_recipe(ada, egusi())}/trace/beef").json_at("discarded") == "[]"
  })
}

// Its amounts don't divide evenly.
fn fried_beef() -> Recipe {
  Recipe {
    title: "Egusi soup",
    ingredients: [
      ingredient("beef", "500", "g"),
      ingredient("oil", "200", "ml"),
      ingredient("salt", "10", "g"),
      ingredient("egusi", "2", "cups"),
    ],
    steps: [
      Step { ..step("fry", "beef oil:1/3 salt:1/3"), text: "Fry.", makes: "fried beef" },
      Step {
        ..step("soup", "fry egusi oil:2/3 salt:2/3", served: true),
        text: "Simmer.",
        makes: "egusi soup",
      },
    ],
  }
}

const two_thirds_page = """
  Egusi soup
  Pot size: 2/3

  Ingredients
  - 333 g beef
  - 133 ml oil
  - 6 2/3 g salt
  - 1 1/3 cups egusi

  Step 1
  - 333 g beef
  - 44 ml oil (1/3 of the total)
  - 2 2/9 g salt (1/3 of the total)
  Fry.
  Makes: fried beef

  Step 2
  - all the fried beef from step 1
  - 1 1/3 cups egusi
  - 89 ml oil (2/3 of the total)
  - 4 4/9 g salt (2/3 of the total)
  Simmer.
  Serve: egusi soup

  """

// What's printed before an ingredient's name, in the list and then in each step that takes it.
fn printed(cook: TestClient, path: Str, pot: Str, name: Str) -> List<Text> {
  page = cook.get("{path}/instructions?pot={pot}").body
  page.lines().filter_map<Text>(line => {
    (try line.cut_text(" (").0.strip_prefix("- ")).strip_suffix(" {name}")
  })
}

test "grams and millilitres are printed whole, unless one of them is small" with scenarios {
  with_server(() => {
    ada = sign_up("ada")
    path = add_recipe(ada, fried_beef())
    expect ada.get("{path}/instructions?pot=2/3").body == two_thirds_page
    expect printed(ada, path, "1", "oil") == ["200 ml", "67 ml", "133 ml"]
    expect printed(ada, path, "1", "salt") == ["10 g", "3 1/3 g", "6 2/3 g"]
    expect printed(ada, path, "4", "salt") == ["40 g", "13 g", "27 g"]
    expect printed(ada, path, "1/8", "beef") == ["63 g", "63 g"]
    expect printed(ada, path, "1/8", "oil") == ["25 ml", "8 1/3 ml", "16 2/3 ml"]
  })
}

test "each revision's page is rounded by its own amounts" with scenarios {
  with_server(() => {
    ada = sign_up("ada")
    path = add_recipe(ada, fried_beef())
    for (base, amount, shown) in [(1, "9 3/4", "9 3/4 g"), (2, "10 1/4", "10 g")] {
      sent = edit_of(ada, path, base, "1", it => it.ingredients[0].amount = number(amount))
      expect ada.post("{path}/edits", sent).status() == 200
      expect printed(ada, path, "1", "beef") == [shown, shown]
    }

    expect ada.get("{path}/instructions?revision=1&pot=2/3").body == two_thirds_page
  })
}

test "a unit that isn't exactly g or ml is printed exactly" with scenarios {
  with_server(() => {
    ada = sign_up("ada")
    for unit in ["grams", "kg", "G"] {
      path = add_recipe(ada, fried_beef())
      expect send_edit(ada, path, "1", it => it.ingredients[0].unit = unit).status() == 200
      expect printed(ada, path, "2/3", "beef") == ["333 1/3 {unit}", "333 1/3 {unit}"]
    }
  })
}

test "cards, traces and variations aren't rounded" with scenarios {
  with_server(() => {
    ada = sign_up("ada")
    path = add_recipe(ada, fried_beef())
    expect ada.get("{path}?pot=2/3").text_at("recipe.ingredients.0.amount") == "333 1/3"
    same = send_edit(ada, path, "2/3", _ => {})
    expect same.status() == 200 and same.int_at("revision") == 1

    oil = ada.get("{path}/trace/oil?pot=2/3")
    expect oil.text_at("moves.0.to") == "fry" and oil.text_at("moves.0.amount") == "44 4/9"
    expect oil.text_at("served.0.amount") == "133 1/3"

    saved = send_edit(ada, path, "2/3", it => it.steps[0].takes[1].portion = number("1/4"))
    variation = ada.get("{variation_path(path, saved)}?pot=2/3")
    for side in ["sent", "combined"] {
      expect variation.text_at("{side}.recipe.ingredients.0.amount") == "333 1/3"
    }
  })
}
