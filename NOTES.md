# Notes

## Open questions
SPEC.md doesn't settle these. Each has the answer that the program gives today.

- **What if two cooks change the same thing in different ways, and the result still balances?** The later edit is saved as a variation, so that neither change is dropped.
- **Must a step's result be used up, as an ingredient must?** Yes, unless the step is marked `served`, and then nothing may take from it. Stock that's kept for tomorrow goes to a served step of its own.
- **Can a step make two things, such as meat and stock?** No. Nothing would say how much of each ingredient went into which, so it couldn't be traced. Later steps take portions of the one result.
- **Who is a recipe's keeper?** The cook who added it, for good. Their own edits are merged like anyone's.
- **Who is in the household?** One server is one household. Whoever knows its code can join, and every cook can read and edit every recipe. Nobody can be removed.

## Rules that must always hold
1. In the main recipe, nothing is left unused or used twice: the portions taken from each ingredient, and from each result that isn't served, add up to exactly the whole.
2. No step in the main recipe uses something that hasn't been made yet.
3. An edit made to a double pot is halved before merging, and likewise for any other pot, with no rounding.
4. Nobody's edit is lost, or quietly undoes someone else's. It's merged whole, or else saved as a named variation and the main recipe stays as it was.
5. Only a recipe's keeper accepts or rejects its variations, and each is decided once.
6. A trace accounts for all of an ingredient: what reaches the table adds up to the whole.
7. Nobody outside the household reads or changes its recipes.
