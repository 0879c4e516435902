# Reviews

## 2027-01-07, of 4fcd61d
One bug. Everything below was seen in the built server, over HTTP.

### Bug: a step that one cook adds quietly undoes another cook's move
**Input.** Revision 1 has the ingredients `onions` and `beef`, and these steps. Every portion is 1.
- `fry` takes onions.
- `boil` takes beef.
- `soup` takes fry and boil, and is served.

Two cooks each send an edit with `"base": 1`:
- Bola moves the boiling first, and changes nothing else: `boil, fry, soup`.
- Chidi moves nothing. She adds `wash`, which takes beef, just before boil, and boil now takes wash: `fry, wash, boil, soup`.

**The right answer** is `wash, boil, fry, soup`, which has both changes, and which the server accepts if it's sent as an edit. Or else the later edit becomes a variation. Rule 4 in NOTES.md says that nobody's edit is lost or quietly undoes someone else's, and a list's order counts as a field. Bola's move can be cooked, both alone and with Chidi's step. The lines in NOTES.md on where an added thing goes, and on steps that wait, do describe what happens, but here they break rule 4, which must always hold.

**What the program did.** Both edits get 200, there's no variation, and the main recipe is `fry, wash, boil, soup`.
- If Bola is first, her move is in revision 2, and Chidi's edit undoes it in revision 3.
- If Chidi is first, Bola's edit adds no revision, so it's saved nowhere.
- If Chidi's edit is waiting as a variation, accepting it with `{}` undoes Bola's move too.
- The result can be an order that neither cook wrote. Add a step `blend` before soup, with an ingredient of its own, and let Bola send `boil, blend, fry, soup` and Chidi `fry, wash, boil, blend, soup`. Both boil before they blend, but the main recipe becomes `blend, fry, wash, boil, soup`.

In 34 of 10,000 random pairs of edits, a merge got 200 and lost a move that could have been cooked.

### Gaps, for the owner to decide
README.md or NOTES.md allows each of these, but it could hurt a cook.
1. **A move is also dropped without a word if another edit makes it impossible.** Bola moves boil before fry, and Chidi, from the same revision, has boil take half of fry. Both get 200, whoever is first, and fry stays first. Should the later edit be a variation?
2. **A retry without an idempotency key can undo a later change.** Bola makes the beef 600 g, Ada puts it back to 500 g, and Bola's phone sends the same edit again. It gets 200, and the beef is 600 g.
3. **An edit that leaves out an optional field erases it.** Without `also_makes`, the bones are no longer thrown away. Without `unit`, 500 g of beef becomes 500 beef. Both get 200.
4. **Nobody can be shut out.** A cook's token still reads the recipes after the household's code is changed, and a forgotten password can't be reset. A keeper who forgets theirs leaves their variations open for good. The server also starts with a code of one letter.
5. **"Accepted" needn't mean that the cook's change is in.** If the keeper's mended copy is just the main recipe, the variation is marked accepted and nothing changes.
6. **The page can be misread.** A step's text isn't scaled, so "Add 200 ml water" is the same for every pot. And a step that takes 2 of 4 onions, and sets aside one, says "1/2 of the onions" with nothing to show that this is of the step's two.
7. **Equal portions can print differently.** Thirds of 100 g are 34, 33 and 33, where the ticket asks for the nearest number. This is the open question in NOTES.md.

### What else was tried, with nothing wrong
- **Merges:** those 10,000 pairs, at random pots and with extras, against a separate model in Python. Every amount, text, portion and hold was kept, and every main recipe balanced and was in order, after accepted variations too.
- **Pages and traces** of about 9,000 merged recipes, against exact fractions and a separate model of the rounding.
- **Odd input:** 35 ways to write a number, Yoruba letters, emoji and invisible characters in names, and bad pots, revisions, bases and cursors.
- **Strangers** on every recipe route, a logged-out token, a cook who isn't the keeper, and one recipe's variation under another's id.
- **Repeats and races:** one key sent 16 times at once and again after a kill, and 16 decisions at once on one variation. Then 100 edits, 20 at a time, with a kill in the middle: none that was answered was lost, and none was applied twice.
- **Size:** the largest recipes took at most 0.2 s a request. A restart with 350 of the largest revisions took 2.4 s. Paging through 1,200 variations kept their order.

Full disks, power cuts and running behind a proxy weren't tried.
