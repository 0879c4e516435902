# Notes

## Rules that must always hold
1. In the main recipe, nothing is left unused or used twice: the portions taken from each ingredient, and from each result or extra that isn't served or discarded, add up to exactly the whole. Nothing takes from one that is. A step's extras hold only what it took, and no more than all of it. On the printed page too, what the steps measure out adds up to the list of ingredients.
2. No step in the main recipe uses something that hasn't been made yet, extras included.
3. An edit made to a double pot is halved before merging, and likewise for any other pot, with no rounding.
4. Nobody's edit, to an extra or anything else, is lost, or quietly undoes someone else's. It's merged whole, or else saved as a named variation and the main recipe stays as it was. So a merge never quietly undoes a cook's order of steps, or their removal of something.
5. Only a recipe's keeper accepts or rejects its variations, and each is decided once.
6. A trace accounts for all of what it follows: what it shows as served and as discarded adds up to exactly the whole.
7. Nobody outside the household reads or changes its recipes.
8. Nothing is rounded anywhere but on the printed page, and an amount there is always less than 1 g or 1 ml away from the exact one.
9. A merged ingredient always has a name, amount and unit that one cook had together.

## Other rules
### Cooks
- One server is one household, in which every cook can read and edit every recipe. Nobody can be removed, even by changing the code, and a forgotten password can't be reset.
- A recipe's keeper has their own edits merged like anyone's.
- Nothing is ever deleted, and cooks are trusted, so they have no quota.
- One address may try to join 30 times an hour.

### Recipes
- A step lists each thing that it takes once, and an extra each thing that it holds. A card that repeats one, or has a portion above 1, is refused with 400, and doesn't become a variation.
- Every step takes something and keeps some for its own result, and every extra holds something. A step whose extras hold too much of one thing, and all of the rest, has both problems: `overused` and `takes_nothing`.
- A recipe has at most 100 ingredients, 100 steps, 100 extras and 1000 portions, counting holds. A name has at most 200 bytes, a step's text 2000 and a unit 40, each on one line. An id is up to 40 lower-case letters, digits, hyphens or underscores.
- In lowest terms, a pot or a portion is a fraction of numbers up to 1000, and a single pot's amount is one of numbers up to a billion. Every amount is above zero.
- Only ingredients' amounts are scaled. Holds and a step's text aren't, and units aren't converted.
- If what follows a printed amount doesn't begin with a letter, a sign keeps them apart, as in "2 × 400 g tins".

### Merging
- Edits are merged field by field. An amount and its unit count as one field, and so does the order of a list. An edit that changes nothing adds no revision.
- Two cooks who make the same change don't clash. Removing something that the other changed does, and so does adding different things under one id, or the same thing in different places. Any clash needs the keeper, even if the result would balance or the clash is only about order.
- Only the combination has to balance. An edit that's unbalanced by itself is merged if the main recipe has since made up for it, as when it drops a portion of an ingredient that's been removed.
- Extras are matched within their step, so moving one removes it and adds a new one, and removing a step or leaving out its `also_makes` removes its extras. A clash over an extra or what it holds is about that extra, and one over the order of a step's extras is about the step.
- Where both cooks replace several of the same ingredients, there's a clash about each that was removed. Its message names up to ten of each cook's own additions, and counts the rest.
- Two added ingredients also count as having the same name if they differ only in spaces at either end, or in how a phone encodes an accent. The accents themselves count, so "ẹja" isn't "eja".
- Things keep their cook's order, except that a step waits until what it takes has been made. A merge does that in three stages:
  1. The edit's steps are put in a workable order, so a move that can't be cooked counts only as the order that this gives. A step doesn't wait for what the main recipe has since stopped it taking. But it does if that gives fewer clashes, and the steps are merged as written if that gives fewer still, or if some of them form a circle.
  2. What one cook adds to a list that the other has rearranged keeps its place between what came before it and what came after. If the new order has no such place, it follows the thing that was just before it. So an edit that added a step can become a variation if it's sent again, without its idempotency key, after being merged with another cook's new order.
  3. An added step is brought forward if a cook's new order needs it, and no further. If no workable order will do, the clash has no `about`. That's so for a circle that two edits make together too, but an edit's own circle is only `circular`.

### Variations
- A variation that its cook didn't name is called, for example, "bola's variation 2", if it's the recipe's second. Names needn't be unique.
- A variation's `problems` are those from when it was saved, and it can still be read once it's decided.
- The history names the keeper for an accepted variation, and its cook is named only on the variation. The keeper's mended copy can be any recipe, and isn't compared with what the cook sent.
