# Family Soup Recipe Book

This is an HTTP service in which one household keeps its soup recipes, and several cooks revise them from their phones. A recipe is a flow: each step takes portions of ingredients or of earlier results, such as half the stock, and makes something for later steps.

The service merges edits that were made at different pot sizes, traces where every portion goes, and prints scaled instructions in an order that can be cooked. If an edit would leave something unused or used twice, or clashes with another cook's, it's saved as a named *variation*. The recipe's *keeper*, who is the cook that added it, then accepts or rejects it.

## A first soup
Build the server and start it. Whoever knows the household's code can join, so choose a long one of your own for real use.
```sh
stet build
HOUSEHOLD_CODE=pepper-and-crayfish tmp/main
```
In another terminal, join the household, add a recipe, and print it for a triple pot. You need curl and Python.
```sh
field() { python3 -c "import json, sys; print(json.load(sys.stdin)['$1'])"; }
api() { curl -s -H "authorization: Bearer $TOKEN" -H 'content-type: application/json' "127.0.0.1:8080$@"; }

TOKEN=$(curl -s 127.0.0.1:8080/join -H 'content-type: application/json' \
  -d '{"name": "ada", "password": "a long password", "code": "pepper-and-crayfish"}' | field token)

ID=$(api /recipes -d '{
  "title": "Egusi soup", "pot": 1,
  "ingredients": [
    {"id": "beef", "name": "beef", "amount": 500, "unit": "g"},
    {"id": "egusi", "name": "ground egusi", "amount": "1 1/2", "unit": "cups"}],
  "steps": [
    {"id": "stock", "text": "Boil until tender.", "makes": "stock", "takes": [{"from": "beef"}]},
    {"id": "paste", "text": "Fry, and loosen.", "makes": "paste",
     "takes": [{"from": "egusi"}, {"from": "stock", "portion": "1/2"}]},
    {"id": "soup", "text": "Simmer.", "makes": "egusi soup", "served": true,
     "takes": [{"from": "paste"}, {"from": "stock", "portion": "1/2"}]}]}' | field id)

api "/recipes/$ID/instructions?pot=3"
```
The page begins like this.
```text
Egusi soup
Pot size: 3

Ingredients
- 1500 g beef
- 4 1/2 cups ground egusi

Step 1
- 1500 g beef
Boil until tender.
Makes: stock
```
To edit, read the recipe for your pot, change it, and send all of it back with the revision that you read as `base`. Here 1200 g of beef in a double pot becomes 600 g in the main recipe, and the trace shows where that goes.
```sh
CARD=$(api "/recipes/$ID?pot=2" | python3 -c "import json, sys; print(json.dumps(json.load(sys.stdin)['recipe']))")
api "/recipes/$ID/edits" -H 'idempotency-key: more-beef' \
  -d "{\"base\": 1, \"recipe\": $(echo "$CARD" | sed 's/"1000"/"1200"/')}"
api "/recipes/$ID/trace/beef"
```
Taking a third of the stock twice leaves some unused, so the next edit becomes a variation, which the keeper reads and rejects.
```sh
THIN=$(api "/recipes/$ID/edits" -H 'idempotency-key: less-stock' \
  -d "{\"base\": 1, \"name\": \"Less stock\", \"recipe\": $(echo "$CARD" | sed 's|"1/2"|"1/3"|g')}" | field id)
api "/recipes/$ID/variations/$THIN"
api "/recipes/$ID/variations/$THIN/reject" -X POST
```

## Using the book
### Writing a recipe
A recipe is sent and read as a *card*, which has its amounts for one `pot`, as above. Numbers are exact. You can send them as `2`, `0.25`, `"1/3"` or `"1 1/2"`, and they come back as text.

A step that makes several things lists its *extras* in `also_makes`. Here the meat is lifted out, the bones are thrown away, and the rest is stock.
```json
{"id": "boil", "text": "Boil.", "makes": "stock",
 "takes": [{"from": "beef"}, {"from": "water"}, {"from": "onions", "portion": "1/2"}],
 "also_makes": [
   {"id": "meat", "makes": "boiled beef",
    "holds": [{"from": "beef", "portion": "5/6"}, {"from": "onions", "portion": "1/4"}]},
   {"id": "bones", "makes": "bones", "fate": "discarded",
    "holds": [{"from": "beef", "portion": "1/6"}]}]}
```
Each portion in `holds` is of what this step took, so the meat has 1/8 of all the onions. Whatever no extra holds is the step's own result, which is all that the step's id and `served` refer to. An extra's `fate` is `used` (the default), `served` or `discarded`. Later steps take a used one by its id, and have to use it up.

An extra can't separate what an earlier step mixed. A step that takes `meat` can set aside some of `meat`, onions and all, but not just the `beef` in it.

### Editing
**Send an `idempotency-key` header with every write, including an edit,** and use the same key when you retry it. A retry within a day then changes nothing. Without a key, it can add a second recipe or variation, or undo a later change. If Bola makes the beef 600 g, Ada puts it back to 500 g, and Bola's phone sends its edit again with no key, the beef is 600 g once more.

When two cooks edit at once, their edits are matched by id, and both cooks' changes are kept. Where they *clash*, the later edit gets 202 and becomes a variation with a `clash` problem, and the main recipe stays as it was. It's a clash when they change one thing in different ways, and in these cases too:
- **A new order of steps can't be kept.** The steps that both cooks kept stay in the order of the one who rearranged them, and added steps are placed so that the recipe can be cooked. It's a clash if no workable order does that.
- **An ingredient would get a name, amount and unit that neither cook has together,** even where the new name only corrects a spelling. The clash is about that ingredient.
- **Both cooks replace the same ingredient.** If both remove it, and each adds one whose id the other doesn't have, the clash is about the removed one.
- **Both cooks add the same thing.** If each adds an ingredient whose id the other doesn't have, and the two have the same name apart from capitals, the clash is about the later edit's one. Only the names are compared, so "salt" and "sea salt" both go in, and one cook may list a name twice.
- **One cook removes an extra that the other moves** to another step under the same id. The clash is about the extra.

### Deciding on a variation
A variation shows its `problems`, what its cook `sent`, and what that made when it was `combined` with the main recipe. Wherever there's a clash, `combined` has the side of the variation's cook, except that it keeps both cooks' added ingredients under their different ids.

The keeper can reject it, accept `combined` as it is by sending `{}`, or accept a corrected copy by sending `{"mended": {"base": …, "recipe": …}}`. Accepting merges it, like any edit, with whatever has changed since. Its steps are sorted as any edit's are too. So `{}` gets 200 even if the variation has a move that's still impossible, and to keep that move, the keeper has to mend what's in its way.

If the merge fails, the keeper gets 409 with the `problems`, and the variation stays open. **When that's because the main recipe has moved on, start the mended copy from the latest card,** make the variation's changes to it, and send its revision as `base`. Don't just raise the old copy's `base`, because that undoes other cooks' changes.

### Cooking from the page
The instructions list the ingredients, and then what each step takes. Each extra has a line that begins "Set aside:", "Serve:" or "Throw away:".

An ingredient whose unit is exactly `g` or `ml` is scaled to the pot and then rounded to the nearest whole number, and a half rounds up. So 500 g of beef prints as "333 g beef" at pot 2/3. But if any amount of an ingredient on the page is under 10 before rounding, all of its amounts on that page are exact. Other units and counted things always print exactly, and cards, variations and traces are never rounded.

The steps always add up to the list. Where their nearest numbers wouldn't, as few steps as possible are rounded the other way, beginning with those nearest to a half, and in a tie the earlier step gets more. So thirds of 100 g print as 34, 33 and 33.

## Routes
| Route | What it does |
|-|-|
| `POST /join`, `/login`, `/logout` | The first two take `name` and `password`, and return the `token` that the other routes need. Joining also takes `code`. |
| `POST /recipes` | Adds a card, or gives 422 with its `problems` if it can't be cooked. |
| `GET /recipes` | Lists the recipes. |
| `GET /recipes/:id` | Gives the main recipe's card, `revision` and `keeper`. |
| `GET /recipes/:id/instructions` | Gives plain text to cook from. |
| `GET /recipes/:id/trace/:item` | Gives the `moves` of an ingredient, a step's result or an extra, and where it's `served` or `discarded`. |
| `GET /recipes/:id/revisions` | Lists who changed it and when, newest first. |
| `POST /recipes/:id/edits` | Takes `base`, `recipe` and perhaps a `name`. Gives 200 with the merged recipe, or 202 with the variation that it became. |
| `GET /recipes/:id/variations` | Lists them, oldest first. `?status=` is `open`, `accepted` or `rejected`. |
| `GET /recipes/:id/variations/:variation` | Gives one variation. |
| `POST …/:variation/accept`, `…/reject` | Lets the keeper decide on it. |

- A recipe, its instructions and its traces take `?pot=` and `?revision=`, and a variation takes `?pot=`.
- In a trace, each take gives a move to the step's own result and then to each extra, leaving out any that gets none. A move's `portion` is the part of `from` that reaches `to`. A served or discarded extra has its own id as `step`.
- A card gets 400, on any route, if it's over the size limit, repeats an id or has a bad value. For a bad value, `field` is its path in the request.
- A list has 50 items to a page. Pass its `next` as `?from=`.
- A problem has a `kind`, a `message`, and usually the id that it's `about`. The kinds are `left_over`, `overused`, `missing`, `circular`, `takes_nothing`, `no_steps`, `repeated_id`, `too_large` and `clash`.

NOTES.md has the limits and the finer rules.

## Running it for a household
The server listens on `HOST` and `PORT` (127.0.0.1:8080), and keeps its data in `DATA` (data/). For phones to reach it, put it behind an HTTPS proxy that adds `x-forwarded-for`, and set `HOSTS` to its name and `STET_BEHIND_PROXY=https`. Without that setting every caller has the proxy's address, so one stranger's guesses stop everyone from joining.

Back up `DATA` before upgrading from a build that had no extras, since going back to it needs that backup.

**After a backup is restored, every phone must read its recipes afresh.** Revision numbers are used again, so the `base` that a phone remembers may now be a different revision, and an edit from it can quietly undo another cook's change.

## What's proved, and what's tested
`stet prove --thorough` checks the proofs, and `stet test --thorough --scripts` runs the tests.

**These rules are checked whenever a main recipe is saved or loaded.** The checks are proved to pass exactly the recipes that keep them, and no code can skip them.
- The portions taken from each ingredient, and from each result or extra that isn't served or discarded, add up to exactly the whole. So no ingredient is forgotten. Nothing is taken from what's served or discarded.
- A step's extras hold only things that it takes, and together no more than all that it took of each.
- Each step takes only ingredients and the results and extras of earlier steps, and no two things share an id.

**These are proved of the calculations,** whenever they give an answer. That each route hands them the right recipe and pot, and saves or shows their answer, is only tested.
- **Scaling is exact.** A card that's accepted has each amount divided by its pot, so a double pot's is halved. A card that's shown has each multiplied. Scaling changes nothing else.
- **If the steps have a workable order, one is found.** No step is lost, added or changed, and a step is only put off while it waits for something that it takes.
- **A merge keeps both cooks' changes, and makes up none.** That covers the title, each field of every ingredient, step, extra, portion and hold, and whatever was added or removed, but not the order of a list. For an accepted variation, this and the next three rely on its steps having different ids, which is only tested.
- **A merged ingredient has a name, amount and unit that one cook had together.** That a variation's `combined` does too is only tested.
- **Two cooks' substitutes aren't both merged in.** If both removed the same ingredient, then one of them had every ingredient of the merged recipe, going by ids.
- **An extra that either cook removed is in no step of the merged recipe.**
- **A trace loses nothing.** The shares that are served and discarded add up to exactly the whole. Which dish gets how much, and the moves and amounts that are shown, are only tested.
- **Rounded amounts are close, and add up.** An ingredient is rounded just when it's in `g` or `ml` and none of its amounts is under 10. The list gets the nearest whole number. The steps' numbers add up to it, and each is less than 1 from the exact amount. They're the nearest too, whenever those add up. Which step gives way when they don't, and putting each number on its line, are only tested.

**These are proved of every route, and checked on every write too.** The proofs trust sign-in and the store.
- A recipe's keeper, its past revisions and its variations never change.
- Saving or rejecting a variation leaves the main recipe as it was.
- A variation began from a revision that exists, and its `combined.base` was the latest when it was saved.
- Only the keeper decides on a variation, and only once. An accepted one names the revision that was the latest just after it was accepted. That this revision has the variation's changes is only tested.

**These are only tested.**
- A merge finds a clash only where there is one, and a clashing variation's combination has the main recipe's other changes. It's compared with a plain model, on generated edits.
- It's a clash when both cooks add the same name under different ids. This is tried on generated additions.
- A merge keeps both cooks' orders wherever one list can. This is tried on every way to add, remove and rearrange four steps, and looks at the order before any step is put off to wait for another.
- The saved recipe has a cook's new order of steps, and it's a clash just if no workable order does. It's compared with a plain search, on generated edits of up to 9 steps.
- A move that can't be cooked does what its workable order would. This is tried on generated recipes of up to 8 steps.
- The routes merge the right revisions and save the result, or else a variation. They're compared with a plain book through generated edits, decisions and crashes, and tried with retries, edits at the same time and disk faults.
- Good cards are accepted, each move of a trace is right, and what the printed steps measure out adds up to the list of ingredients. These are tried on generated recipes of up to 40 steps, with and without extras.
- Cards, variations and traces show exact amounts where the page rounds them. The compiler also lets only the code that prints the page call the rounding.
- An empty extra or result is refused, the size limits hold, and each problem is reported about the right thing.
- Data that was saved before there were extras opens, and its waiting variation can be accepted.
- Numbers are read and printed correctly, and a printed amount doesn't run into the name after it.
- Strangers are kept out.
