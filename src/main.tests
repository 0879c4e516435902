// Tests that span the routes. Those of one route are beside its handler, and src/api.tests has the
// helpers that they share.
import json
import server/access_test { Customer }
import server/request_search
import server/scenarios
import ./api { add_recipe, add_variation, card_json, edit_of, log_in, mended, send_edit, sign_up }
import ./samples { egusi, number }

// Runs the real server on a simulated network, disk and clock.
pub fn with_server(scenario: fn()) { with_server_set_to([], scenario) }

pub fn with_server_set_to(more: List<Text>, scenario: fn()) {
  scenarios.run(main, settings: ["HOUSEHOLD_CODE=pepper-and-crayfish"] + more, scenario)
}

test "a refusal names the field as it is in the request" with scenarios {
  with_server(() => {
    ada = sign_up("ada")
    path = add_recipe(ada, egusi())
    huge = send_edit(ada, path, "1", it => it.ingredients[0].amount = number("2000000000"))
    expect huge.text_at("field") == "recipe.ingredients[0].amount"

    variation = add_variation(ada, path)
    stale = mended(ada, variation).replace(`"base":2`, `"base":9`)
    expect ada.post("{variation}/accept", stale).text_at("field") == "mended.base"
  })
}

// Returns the JSON at a path such as "recipe.steps[0].id".
fn value_at(body: Str, field: Str) -> Text {
  doc = json.parse(body)
  dotted = field.replace("[", ".").replace("]", "")
  var node = doc.root()
  for part in dotted.split('.') {
    node = if part.to_int() is some(at) { node.item(at) } else { node.at(part) }
  }

  node.json()
}

test "on each route that takes a card, a refusal's field leads to the bad value" with scenarios {
  with_server(() => {
    ada = sign_up("ada")
    path = add_recipe(ada, egusi())
    variation = add_variation(ada, path)
    requests: List<(Text, Text)> = [
      ("/recipes", card_json(egusi(), pot: "2")),
      ("{path}/edits", edit_of(ada, path, 2, "2", _ => {})),
      ("{variation}/accept", mended(ada, variation)),
    ]

    // Some of these are refused as they're read, and some only once they're scaled or looked up.
    for (name, good, bad) in [
      ("base", "2", "9"),
      ("base", "2", `"two"`),
      ("pot", `"2"`, "1001"),
      ("amount", `"6"`, "0"),
      ("amount", `"6"`, "9000000000"),
      ("amount", `"3"`, `"1/999999999"`),
      ("portion", `"1/2"`, "2"),
      ("from", `"egusi"`, `"Egusi"`),
    ] {
      for (route, body) in requests {
        if (route, name) == ("/recipes", "base") { continue }
        spoiled = body.replace("\"{name}\":{good}", "\"{name}\":{bad}")
        refused = ada.post(route, spoiled)
        expect refused.status() == 400 and value_at(spoiled, refused.text_at("field")) == bad
      }
    }
  })
}

// The next two tests find each route by themselves, and copy the requests that are sent here.
fn set_up_cook(name: Str) -> Customer {
  (cook, spare) = (sign_up(name), log_in(name))
  path = add_recipe(cook, egusi())
  expect cook.get("{path}/trace/beef").status() == 200
  (accepted, rejected) = (add_variation(cook, path), add_variation(cook, path))
  _ = add_variation(cook, path)
  expect cook.post("{accepted}/accept", mended(cook, accepted)).status() == 200
  expect cook.post("{rejected}/reject", "").status() == 204
  expect spare.post("/logout", "").status() == 204
  Customer { people: [cook], refused: [(spare, "/recipes/*")] }
}

test "no route lets a stranger in" with scenarios {
  set_time_limit(5m)
  access_test.run(with_server, set_up_cook, [:shared("/*")])
}

test "no sequence of requests breaks a rule" (seed: request_search.Seed) with scenarios {
  request_search.run(with_server, seed, set_up_cook)
}
