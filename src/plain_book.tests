// Compares the server with a plain model of a book, through edits, decisions and crashes.
import server/scenarios { TestClient, kill, start }
import ./api { add_recipe, card_in, card_json, edit_body, sign_up, variation_path }
import ./card { Card }
import ./main { with_server }
import ./recipe { Recipe }
import ./samples { egusi, number }

// In this model a recipe is four numbers: the amounts of beef and egusi, and the quarters of the
// onions that go to the stock and to the paste.
type Few = Int where 1 <= it <= 3
type Numbers = [Few; 4]
type Change = beef(Few) | egusi(Few) | split(Few) | only_stock(Few)

// Cook 1 is the keeper. `age` and `which` count back from the newest revision or variation.
type Action =
  | send(cook: Few, age: Few, pot: Few, change: Change, other_change: Change?)
  | accept(is_keeper: Bool, which: Few)
  | reject(is_keeper: Bool, which: Few)
  | crash

type Actions = List<Action> where it.size <= 20

data ModelVariation { path: Text, base: Int, combined: Numbers, status: Text = "open" }
data Book { path: Text, revisions: List<Numbers>, variations: List<ModelVariation> = [] }

fn recipe_of(numbers: Numbers) -> Recipe {
  var written = egusi()
  written.ingredients[0].amount = number("{numbers[0]}")
  written.ingredients[2].amount = number("{numbers[1]}")
  written.steps[0].takes[1].portion = number("{numbers[2]}/4")
  written.steps[1].takes[1].portion = number("{numbers[3]}/4")
  written
}

fn Change.apply(self, edit numbers: Numbers) {
  match self {
    :beef(n) => numbers[0] = n
    :egusi(n) => numbers[1] = n
    :split(n) => (numbers[2], numbers[3]) = (n, 4 - n)
    :only_stock(n) => numbers[2] = n
  }
}

// Returns the combination, and whether that's now the main recipe.
fn Book.merge(edit self, base: Int, edited: Numbers) -> (Numbers, Bool) {
  (was, latest) = (@revisions[base - 1], @revisions[@revisions.size - 1])
  var combined = latest, clashes = false
  for at in 0..4 {
    if edited[at] == was[at] { continue }
    if latest[at] != was[at] and latest[at] != edited[at] { clashes = true }
    combined[at] = edited[at]
  }

  is_merged = not clashes and combined[2] + combined[3] == 4
  if is_merged and combined != latest { @revisions.push(combined) }
  (combined, is_merged)
}

fn Book.send(edit self, cook: TestClient, base: Int, pot: Few, edited: Numbers) {
  sent = Card.of(recipe_of(edited), number("{pot}"))
  reply = cook.post("{@path}/edits", edit_body(base, sent))
  (combined, is_merged) = @merge(base, edited)
  expect reply.status() == if is_merged { 200 } else { 202 }
  if is_merged { return }

  expect card_in(reply, "sent.recipe") == sent
  path = variation_path(@path, reply)
  @variations.push(ModelVariation { path, base: @revisions.size, combined })
}

fn Book.decide(edit self, cooks: [TestClient], is_keeper: Bool, which: Few, verb: Str) {
  if @variations.is_empty() { return }
  at = max(@variations.size - which, 0)
  ModelVariation { path, base, combined, status } = @variations[at]
  found = cooks[if is_keeper { 0 } else { 1 }].post("{path}/{verb}", `{}`).status()
  expected = if not is_keeper {
    403
  } else if status != "open" {
    409
  } else if verb == "reject" {
    204
  } else if @merge(base, combined).1 {
    200
  } else {
    409
  }

  expect found == expected
  if found < 300 { @variations[at].status = "{verb}ed" }
}

test "after any edits and decisions, the server agrees with a plain book" (actions: Actions)
    with scenarios {
  set_time_limit(5m)
  with_server(() => {
    cooks = [sign_up("ada"), sign_up("bola"), sign_up("chi")]
    first: Numbers = [1, 1, 2, 2]
    var book = Book { path: add_recipe(cooks[0], recipe_of(first)), revisions: [first] }

    // The last of these clashes, so there's always a variation to decide on.
    book.send(cooks[1], 1, 2, [2, 1, 2, 2])
    book.send(cooks[2], 1, 3, [3, 2, 2, 2])
    for action in actions {
      match action {
        :send(cook, age, pot, change, other_change) => {
          base = max(book.revisions.size + 1 - age, 1)
          var edited = copy book.revisions[base - 1]
          change.apply(edit edited)
          if other_change is some(it) { it.apply(edit edited) }
          book.send(cooks[cook - 1], base, pot, edited)
        }
        :accept(is_keeper, which) => book.decide(cooks, is_keeper, which, "accept")
        :reject(is_keeper, which) => book.decide(cooks, is_keeper, which, "reject")
        :crash => {
          kill()
          start([])
        }
      }

      expect cooks[1].get(book.path).int_at("revision") == book.revisions.size
    }

    for at, numbers in book.revisions {
      expect cooks[1].get("{book.path}?revision={at + 1}").json_at("recipe")
        == card_json(recipe_of(numbers))
    }

    for variation in book.variations {
      shown = cooks[1].get(variation.path)
      expect shown.text_at("status") == variation.status
      expect shown.json_at("combined.recipe") == card_json(recipe_of(variation.combined))
    }
  })
}
