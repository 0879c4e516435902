// These tests run the real server on a simulated network, disk and clock.
import json
import server/access_test { Customer }
import server/request_search
import server/scenarios { Reply, TestClient, anonymous, as_user, kill, start }

fn with_server(scenario: fn()) {
  scenarios.run(main, settings: ["HOUSEHOLD_CODE=pepper-and-crayfish"], scenario)
}

fn join(name: Str, code: Str) -> Reply {
  body = json.object().put("name", name).put("password", "{name} password").put("code", code)
  anonymous().post("/join", body.finish())
}

fn sign_up(name: Str) -> TestClient { as_user(name).with_login(join(name, "pepper-and-crayfish")) }

fn log_in(name: Str) -> TestClient {
  as_user(name)
    .with_login(anonymous().post("/login", "name={name}&password={name}+password", :form))
}

test "only someone with the household's code can join, and guessing is limited" with scenarios {
  with_server(() => {
    expect join("ada", "pepper-and-crayfish").status() == 201
    expect join("ada", "pepper-and-crayfish").status() == 409

    // A stranger doesn't learn that a name is taken.
    for code in ["", "pepper", "pepper-and-crayfish "] { expect join("ada", code).status() == 403 }
    for guess in 0..30 { _ = join("eve", "guess {guess}") }
    expect join("eve", "pepper-and-crayfish").status() == 429
  })
}

test "a recipe is saved once for each idempotency key, even across a crash" with scenarios {
  with_server(() => {
    ada = sign_up("ada").with_header("idempotency-key", "k")
    first = ada.post("/recipes", `{"title":"Egusi soup"}`)
    expect first.status() == 201 and first.text_at("keeper") == "ada"

    kill()
    start([])
    expect ada.post("/recipes", `{"title":"Egusi soup"}`).text_at("id") == first.text_at("id")
  })
}

// The next two tests find each route by themselves, and copy the requests that are sent here.
fn set_up_cook(name: Str) -> Customer {
  (cook, spare) = (sign_up(name), log_in(name))
  Customer { people: [cook], leavers: [(spare, spare.new_request("POST", "/logout", ""))] }
}

test "no route lets a stranger in" with scenarios {
  set_time_limit(5m)
  access_test.run(with_server, set_up_cook, [:shared("/*")])
}

test "no sequence of requests breaks a rule" (seed: request_search.Seed) with scenarios {
  request_search.run(with_server, seed, set_up_cook)
}
