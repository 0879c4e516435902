# Notes

## Open questions
SPEC.md doesn't settle these. Each has the answer that the program gives today.

- **What if two cooks change the same thing in different ways, and the result still balances?** The later edit is saved as a variation, so that neither change is dropped.
- **Must a step's result be used up, as an ingredient must?** Yes, unless the step is marked `served`, and then nothing may take from it. Stock that's kept for tomorrow goes to a served step of its own.
- **Can a step make two things, such as meat and stock?** No. Nothing would say how much of each ingredient went into which, so it couldn't be traced. Later steps take portions of the one result.
- **May a step take the same thing twice, as with half of the oil now and half later?** No, that takes two steps. Such a card, or one with a portion above 1, is refused with 400, and doesn't become a variation.
- **Should a clash that's only about order need the keeper?** Yes. So an edit that added a step can become a variation if it's sent again, without its idempotency key, after being merged with another cook's new order.
- **Whose name does an accepted variation have in the history?** The keeper's. Its cook is named only on the variation. The keeper's mended copy can be any recipe, and isn't compared with what the cook sent.
- **Who is a recipe's keeper?** The cook who added it, for good. Their own edits are merged like anyone's.
- **Who is in the household?** One server is one household. Whoever knows its code can join, and every cook can read and edit every recipe. Nobody can be removed, even by changing the code, and a forgotten password can't be reset.

## Rules that must always hold
1. In the main recipe, nothing is left unused or used twice: the portions taken from each ingredient, and from each result that isn't served, add up to exactly the whole.
2. No step in the main recipe uses something that hasn't been made yet.
3. An edit made to a double pot is halved before merging, and likewise for any other pot, with no rounding.
4. Nobody's edit is lost, or quietly undoes someone else's. It's merged whole, or else saved as a named variation and the main recipe stays as it was.
5. Only a recipe's keeper accepts or rejects its variations, and each is decided once.
6. A trace accounts for all of an ingredient: what reaches the table adds up to the whole.
7. Nobody outside the household reads or changes its recipes.

## Other rules
- Edits are matched by id and merged field by field. An amount and its unit count as one field, and so does the order of a list.
- Two cooks who make the same change don't clash. Removing something that the other changed does, and so does adding different things under one id, or the same thing in different places.
- If one cook adds something to a list that the other has rearranged, it keeps its place between what came before it and what came after. If the new order has no such place, it follows the thing that was just before it.
- An edit's steps are put in a workable order before it's merged, so a move that can't be cooked changes nothing. They're merged as written if that avoids a clash, or if some of them form a circle.
- Only the combination has to balance. An edit that's unbalanced by itself is merged if the main recipe has since made up for it, as when it drops a portion of an ingredient that's been removed. Otherwise it becomes a variation.
- A new recipe that doesn't balance has no main recipe to vary, so it's refused.
- An edit that changes nothing adds no revision.
- A variation that its cook didn't name is called, for example, "bola's variation 2". Names needn't be unique.
- Where a variation clashes, `combined` has its cook's side. Its `problems` are those from when it was saved.
- Accepting a variation merges it with whatever has changed since. If that fails, it stays open. A decided variation can still be read.
- Steps keep the cook's order, except that each waits until what it takes has been made. Every step takes something.
- Only ingredients' amounts are scaled. A step's text isn't, units aren't converted, and nothing is rounded, so a third of 500 g prints as 166 2/3 g.
- If what follows a printed amount doesn't begin with a letter, a sign keeps them apart, as in "2 × 400 g tins".
- A recipe has at most 100 ingredients, 100 steps and 1000 portions. A name has at most 200 bytes, a step's text 2000 and a unit 40, each on one line. An id is up to 40 lower-case letters, digits, hyphens or underscores.
- In lowest terms, a pot or a portion is a fraction of numbers up to 1000, and a single pot's amount is one of numbers up to a billion. Every amount is above zero.
- Nothing is ever deleted, and cooks are trusted, so they have no quota.
- One address may try to join 30 times an hour.
