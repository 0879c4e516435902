# Family Soup Recipe Book

An HTTP service where a household edits recipes as flows of ingredients through steps. It merges edits made at different pot sizes, traces where every portion goes, and prints scaled instructions in a workable order. An edit that would leave something unused or used twice is saved as a named variation, for the recipe's keeper to review.

## Running it
    stet build
    HOUSEHOLD_CODE=pepper-and-crayfish tmp/main

Whoever knows the code can join, so choose a long one of your own. The server listens on `HOST` and `PORT` (127.0.0.1:8080), and keeps its data in `DATA` (data/). For phones to reach it, put it behind an HTTPS proxy that adds `x-forwarded-for`, and set `HOSTS` to its name and `STET_BEHIND_PROXY=https`. Without that setting every caller has the proxy's address, so one stranger's guesses stop everyone from joining.

Back up `DATA` before upgrading from a build that had no extras, since going back to it needs that backup.

## A first soup
Join, and add a recipe. That makes you its keeper.
```sh
field() { python3 -c "import json, sys; print(json.load(sys.stdin)['$1'])"; }
api() { curl -s -H "authorization: Bearer $TOKEN" -H 'content-type: application/json' "127.0.0.1:8080$@"; }

TOKEN=$(curl -s 127.0.0.1:8080/join -H 'content-type: application/json' \
  -d '{"name": "ada", "password": "a long password", "code": "pepper-and-crayfish"}' | field token)

ID=$(api /recipes -d '{
  "title": "Egusi soup", "pot": 1,
  "ingredients": [
    {"id": "beef", "name": "beef", "amount": 500, "unit": "g"},
    {"id": "egusi", "name": "ground egusi", "amount": "1 1/2", "unit": "cups"}],
  "steps": [
    {"id": "stock", "text": "Boil until tender.", "makes": "stock", "takes": [{"from": "beef"}]},
    {"id": "paste", "text": "Fry, and loosen.", "makes": "paste",
     "takes": [{"from": "egusi"}, {"from": "stock", "portion": "1/2"}]},
    {"id": "soup", "text": "Simmer.", "makes": "egusi soup", "served": true,
     "takes": [{"from": "paste"}, {"from": "stock", "portion": "1/2"}]}]}' | field id)

api "/recipes/$ID/instructions?pot=3"
api "/recipes/$ID/trace/beef"
```
To edit, read the recipe for your pot, change it, and send all of it back with the revision that you read. Here 1200 g of beef in a double pot becomes 600 g in the main recipe.
```sh
CARD=$(api "/recipes/$ID?pot=2" | python3 -c "import json, sys; print(json.dumps(json.load(sys.stdin)['recipe']))")
api "/recipes/$ID/edits" -d "{\"base\": 1, \"recipe\": $(echo "$CARD" | sed 's/"1000"/"1200"/')}"
```
Taking a third of the stock twice leaves some unused, so this one becomes a variation, which the keeper rejects.
```sh
THIN=$(api "/recipes/$ID/edits" -d "{\"base\": 1, \"name\": \"Less stock\", \"recipe\": $(echo "$CARD" | sed 's|"1/2"|"1/3"|g')}" | field id)
api "/recipes/$ID/variations/$THIN"
api "/recipes/$ID/variations/$THIN/reject" -X POST
```

## When two cooks edit at once
Edits are matched by id, and both cooks' changes are kept. Where they *clash*, the later edit gets 202 and becomes a variation with a `clash` problem, and the main recipe stays as it was. Changing one thing in different ways is a clash, and so are these:
- **A new order that can't be kept.** The steps that both cooks kept stay in the order of the one who rearranged them, and added steps are placed so that the recipe can be cooked. It's a clash if no workable order does that.
- **One cook's amount on another's ingredient.** It's a clash about an ingredient if it would get a name, amount and unit that neither cook has together, even where the new name only corrects a spelling. `combined` has all three from the variation's cook.
- **Two substitutes.** If both cooks remove the same ingredient, and each adds one whose id the other doesn't have, it's a clash about the removed one. `combined` keeps both, for the keeper to mend or accept as it is.
- **One thing added twice.** If each cook adds an ingredient whose id the other doesn't have, and the two have the same name apart from capitals, it's a clash about the later edit's one. `combined` keeps both here too. One cook may still list a name twice. **Only the names are compared, so "salt" and "sea salt" still both go in.**
- **Removing an extra that the other cook moves** to another step under the same id. The clash is about the extra, and `combined` has the side of the variation's cook.

Accepting a variation follows the same rules for whatever has changed since it was saved. If that clashes, it gets 409 and stays open. Its steps are put in a workable order as any edit's are, so to keep a move that's still impossible, the keeper has to mend what's in its way.

## A step that makes several things
List a step's *extras* in `also_makes`. Here the meat is lifted out, the bones are thrown away, and the rest is stock.
```json
{"id": "boil", "text": "Boil.", "makes": "stock",
 "takes": [{"from": "beef"}, {"from": "water"}, {"from": "onions", "portion": "1/2"}],
 "also_makes": [
   {"id": "meat", "makes": "boiled beef",
    "holds": [{"from": "beef", "portion": "5/6"}, {"from": "onions", "portion": "1/4"}]},
   {"id": "bones", "makes": "bones", "fate": "discarded",
    "holds": [{"from": "beef", "portion": "1/6"}]}]}
```
- Each portion in `holds` is of what this step took, so the meat has 1/8 of all the onions.
- Whatever no extra holds is the step's own result, which is all that the step's id and `served` refer to.
- An extra's `fate` is `used` (the default), `served` or `discarded`. Later steps take a used one by its id, and have to use it up.
- **An extra can't separate what an earlier step mixed.** It holds only what its own step takes. A step that takes `meat` can set aside some of `meat`, onions and all, but not just the `beef` in it.

The instructions give each extra a line, which begins "Set aside:", "Serve:" or "Throw away:".

## Whole grams and millilitres
The printed instructions round an ingredient whose unit is exactly `g` or `ml` to the nearest whole number, in the list and in the steps. It's scaled to the pot first, and a half rounds up. So 500 g of beef prints as "333 g beef" at pot 2/3.
- **Small amounts keep their fractions.** If any amount of an ingredient on the page is under 10 before rounding, all of its amounts on that page are exact.
- **The steps still add up to the list.** Where their nearest numbers wouldn't, the steps that are nearest to a half are rounded the other way, and in a tie the earlier step gets more. So thirds of 100 g print as 34, 33 and 33, and halves of 101 g as 51 and 50. No amount is as much as 1 g or 1 ml from the exact one.
- **Nothing else is rounded.** Other units and counted things print exactly, and cards, variations, traces and all that's saved keep their exact amounts.

## Routes
A *card* is a recipe for one `pot`, as above. Numbers are exact, and are sent as `2`, `0.25`, `"1/3"` or `"1 1/2"`. They come back as text.

| Route | Does |
|-|-|
| `POST /join`, `/login`, `/logout` | The first two take `name` and `password`, and return the `token` that the other routes need. Joining also takes `code` |
| `POST /recipes` | Adds a card, or gives 422 with its `problems` if it can't be cooked |
| `GET /recipes` | Lists the recipes |
| `GET /recipes/:id` | The main recipe's card, `revision` and `keeper` |
| `GET /recipes/:id/instructions` | Plain text to cook from |
| `GET /recipes/:id/trace/:item` | The `moves` of an ingredient, a step's result or an extra, and where it's `served` or `discarded` |
| `GET /recipes/:id/revisions` | Who changed it and when, newest first |
| `POST /recipes/:id/edits` | Takes `base`, `recipe` and perhaps a `name`. Gives 200 with the merged recipe, or 202 with the variation that it became |
| `GET /recipes/:id/variations` | Lists them, oldest first. `?status=` is `open`, `accepted` or `rejected` |
| `GET /recipes/:id/variations/:variation` | Its `problems`, what the cook `sent`, and what that made when `combined` with the main recipe |
| `POST …/:variation/accept` | For the keeper. Send `{}` to merge `combined` as it is, or `{"mended": …}` with a corrected copy of it. Gives 409 with `problems` if that can't be merged |
| `POST …/:variation/reject` | For the keeper |

- A recipe, its instructions and its traces take `?pot=` and `?revision=`, and a variation takes `?pot=`.
- In a trace, each take gives a move to the step's own result and then to each extra, leaving out any that gets none. A move's `portion` is the part of `from` that reaches `to`. A served or discarded extra has its own id as `step`.
- A card gets 400, on any route, if it's over the size limit, repeats an id or has a bad value. For a bad value, `field` is its path in the request.
- A list has 50 items to a page. Pass its `next` as `?from=`.
- A problem has a `kind`, a `message`, and usually the id that it's `about`. The kinds are `left_over`, `overused`, `missing`, `circular`, `takes_nothing`, `no_steps`, `repeated_id`, `too_large` and `clash`.
- Send an `idempotency-key` header with a write, so that a retry within a day doesn't add a second recipe or variation.

## What's proved, and what's tested
**Checked whenever a main recipe is saved or loaded,** by checks that are proved to pass exactly the recipes that keep these rules, and that no code can skip:
- The portions taken from each ingredient, and from each result or extra that isn't served or discarded, add up to exactly the whole. So no ingredient is forgotten. Nothing is taken from what's served or discarded.
- A step's extras hold only things that it takes, and together no more than all that it took of each.
- Each step takes only ingredients and the results and extras of earlier steps, and no two things share an id.

**Proved of the calculations,** whenever they give an answer. That each route hands them the right recipe and pot, and saves or shows their answer, is only tested.
- **Scaling is exact.** A card that's accepted has each amount divided by its pot, so a double pot's is halved. A card that's shown has each multiplied. Scaling changes nothing else.
- **If the steps have a workable order, one is found.** No step is lost, added or changed, and a step is only put off while it waits for something that it takes.
- **A merge keeps both cooks' changes, and makes up none.** That covers the title, each field of every ingredient, step, extra, portion and hold, and whatever was added or removed, but not the order of a list. For an accepted variation, this and the next three rely on its steps having different ids, which is only tested.
- **A merged ingredient has a name, amount and unit that one cook had together.** That a variation's `combined` does too is only tested.
- **Two cooks' substitutes aren't both merged in.** If both removed the same ingredient, then one of them had every ingredient of the merged recipe, going by ids.
- **An extra that either cook removed is in no step of the merged recipe.**
- **A trace loses nothing.** The shares that are served and discarded add up to exactly the whole. Which dish gets how much, and the moves and amounts that are shown, are only tested.
- **Rounded amounts are close, and add up.** An ingredient is rounded just when it's in `g` or `ml` and none of its amounts is under 10. The list gets the nearest whole number. The steps' numbers add up to it, and each is less than 1 from the exact amount. They're the nearest too, whenever those add up. Which step gives way when they don't, and putting each number on its line, are only tested.

**Proved of every route, and checked on every write too.** This trusts sign-in and the store.
- A recipe's keeper, its past revisions and its variations never change.
- Saving or rejecting a variation leaves the main recipe as it was.
- A variation began from a revision that exists, and its `combined.base` was the latest when it was saved.
- Only the keeper decides on a variation, and only once. An accepted one names the revision that was the latest just after it was accepted. That this revision has the variation's changes is only tested.

**Only tested:**
- That a merge finds a clash only where there is one, and that a clashing variation's combination has the main recipe's other changes. It's compared with a plain model, on generated edits.
- That it's a clash when both cooks add the same name under different ids, on generated additions.
- That a merge keeps both cooks' orders wherever one list can, on every way to add, remove and rearrange four steps. This looks at the order before any step is put off to wait for another.
- That the saved recipe has a cook's new order of steps, and that it's a clash just if no workable order does. It's compared with a plain search, on generated edits of up to 9 steps.
- That a move which can't be cooked does what its workable order would, on generated recipes of up to 8 steps.
- That the routes merge the right revisions and save the result, or else a variation. They're compared with a plain book through generated edits, decisions and crashes, and tried with edits at the same time and disk faults.
- That good cards are accepted, that each move of a trace is right, and that what the printed steps measure out adds up to the list of ingredients. These run on generated recipes of up to 40 steps, with and without extras.
- That cards, variations and traces show exact amounts where the page rounds them. The compiler also lets only the code that prints the page call the rounding.
- That an empty extra or result is refused, the size limits, and which problem is reported about what.
- That data which was saved before there were extras opens, and its waiting variation can be accepted.
- Reading and printing numbers, and that a printed amount doesn't run into the name after it.
- That strangers are kept out.
