// The requests that the server's tests send, and ways to read the replies.
import json
import server/scenarios { Reply, TestClient, anonymous, as_user }
import ./card { Card }
import ./recipe { Recipe }
import ./samples { number, takes }

pub fn join(name: Str, code: Str, from: TestClient = TestClient {}) -> Reply {
  body = json.object().put("name", name).put("password", "{name} password").put("code", code)
  from.post("/join", body.finish())
}

pub fn sign_up(name: Str) -> TestClient {
  as_user(name).with_login(join(name, "pepper-and-crayfish"))
}

pub fn log_in(name: Str) -> TestClient {
  as_user(name)
    .with_login(anonymous().post("/login", "name={name}&password={name}+password", :form))
}

pub fn card_json(written: Recipe, pot: Str = "1") -> Text {
  json.encode(Card.of(written, number(pot)))
}

// Returns the new recipe's path.
pub fn add_recipe(keeper: TestClient, written: Recipe) -> Text {
  "/recipes/{keeper.post("/recipes", card_json(written)).text_at("id")}"
}

pub fn edit_body(base: Int, sent: Card, name: Str? = none) -> Text {
  body = json.object().put("base", base).put("recipe", sent)
  if name is some(it) { body.put("name", it).finish() } else { body.finish() }
}

pub fn mended_body(base: Int, sent: Card) -> Text { "\{\"mended\":{edit_body(base, sent)}\}" }

// What a phone sends after it reads revision `base` for this pot, and its cook changes the card.
pub fn edit_of(
  cook: TestClient,
  path: Str,
  base: Int,
  pot: Str,
  name: Str? = none,
  change: fn(edit Card),
) -> Text {
  var read = card_in(cook.get("{path}?revision={base}&pot={pot}"), "recipe")
  change(edit read)
  edit_body(base, read, name)
}

// Sends an edit that began from the first revision.
pub fn send_edit(cook: TestClient, path: Str, pot: Str, change: fn(edit Card)) -> Reply {
  cook.post("{path}/edits", edit_of(cook, path, 1, pot, change))
}

// The path of the variation that an edit became.
pub fn variation_path(path: Str, saved: Reply) -> Text { "{path}/variations/{saved.text_at("id")}" }

// Each of these edits to the egusi balances by itself. Together they use a third of the onions
// twice.
pub fn move_onions_to_paste(edit sent: Card) {
  sent.steps[0].takes = takes("beef")
  sent.steps[1].takes = takes("egusi onions stock:1/2")
}

pub fn move_onions_to_soup(edit sent: Card) {
  sent.steps[0].takes = takes("beef")
  sent.steps[2].takes += takes("onions:1/3")
}

// Sends both of those edits, and returns the path of the second's variation.
pub fn add_variation(cook: TestClient, path: Str) -> Text {
  expect send_edit(cook, path, "1", move_onions_to_paste).status() == 200
  saved = send_edit(cook, path, "2", move_onions_to_soup)
  expect saved.status() == 202
  variation_path(path, saved)
}

// The body with which a keeper accepts `add_variation`'s combination, after mending it.
pub fn mended(keeper: TestClient, variation: Str) -> Text {
  shown = keeper.get("{variation}?pot=2")
  var combined = card_in(shown, "combined.recipe")
  combined.steps[1].takes = takes("egusi onions:2/3 stock:1/2")
  mended_body(shown.int_at("combined.base"), combined)
}

// A recipe that Ada keeps, and that Bola and Chidi edit.
pub data Kitchen { ada: TestClient, bola: TestClient, chidi: TestClient, path: Text }

pub fn Kitchen.of(first: Recipe) -> Kitchen {
  ada = sign_up("ada")
  path = add_recipe(ada, first)
  Kitchen { ada, bola: sign_up("bola"), chidi: sign_up("chidi"), path }
}

pub fn Kitchen.send(
  self,
  cook: TestClient,
  edited: Recipe,
  base: Int = 1,
  pot: Str = "1",
  name: Str? = none,
) -> Reply {
  cook.post("{@path}/edits", edit_body(base, Card.of(edited, number(pot)), name))
}

// Both cooks edit revision 1, and the first is merged. Returns the reply to the later one.
pub fn Kitchen.send_both(self, first: Recipe, later: Recipe) -> Reply {
  expect @send(@bola, first).status() == 200
  @send(@chidi, later)
}

pub fn Kitchen.accept(self, saved: Reply, body: Str = `{}`) -> Reply {
  @ada.post("{variation_path(@path, saved)}/accept", body)
}

pub fn Kitchen.is_at(self, revision: Int, main: Recipe) -> Bool {
  shown = @ada.get(@path)
  shown.int_at("revision") == revision and shown.json_at("recipe") == card_json(main)
}

pub fn card_in(reply: Reply, field: Str) -> Card {
  json.try_decode<Card>(reply.json_at(field)) else panic("the server sent a bad card")
}

// Each ingredient's id and amount, as in "beef 500".
pub fn ingredients_in(reply: Reply) -> List<Text> {
  card_in(reply, "recipe").ingredients.map(it => "{it.id} {it.amount}")
}

pub fn steps_in(reply: Reply, field: Str = "recipe") -> Text {
  card_in(reply, field).steps.map<Text>(it => it.id).join(" ")
}

// Each problem's kind, and then the id that it's about, if it has one.
pub fn problems_in(reply: Reply) -> List<Text> {
  doc = json.parse(reply.body)
  var found = List<Text>()
  for problem in doc.at("problems").items() {
    kind = problem.at("kind").text()
    found.push(if problem.at("about").opt_text() is some(id) { "{kind} {id}" } else { kind })
  }

  found
}
