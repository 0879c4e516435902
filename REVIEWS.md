# Reviews

## 2027-01-07, of 4fcd61d
One bug. Everything below was seen in the built server, over HTTP.

### Bug: a step that one cook adds quietly undoes another cook's move
**Input.** Revision 1 has the ingredients `onions` and `beef`, and these steps. Every portion is 1.
- `fry` takes onions.
- `boil` takes beef.
- `soup` takes fry and boil, and is served.

Two cooks each send an edit with `"base": 1`:
- Bola moves the boiling first, and changes nothing else: `boil, fry, soup`.
- Chidi moves nothing. She adds `wash`, which takes beef, just before boil, and boil now takes wash: `fry, wash, boil, soup`.

**The right answer** is `wash, boil, fry, soup`, which has both changes, and which the server accepts if it's sent as an edit. Or else the later edit becomes a variation. Rule 4 in NOTES.md says that nobody's edit is lost or quietly undoes someone else's, and a list's order counts as a field. Bola's move can be cooked, both alone and with Chidi's step. The lines in NOTES.md on where an added thing goes, and on steps that wait, do describe what happens, but here they break rule 4, which must always hold.

**What the program did.** Both edits get 200, there's no variation, and the main recipe is `fry, wash, boil, soup`.
- If Bola is first, her move is in revision 2, and Chidi's edit undoes it in revision 3.
- If Chidi is first, Bola's edit adds no revision, so it's saved nowhere.
- If Chidi's edit is waiting as a variation, accepting it with `{}` undoes Bola's move too.
- The result can be an order that neither cook wrote. Add a step `blend` before soup, with an ingredient of its own, and let Bola send `boil, blend, fry, soup` and Chidi `fry, wash, boil, blend, soup`. Both boil before they blend, but the main recipe becomes `blend, fry, wash, boil, soup`.

In 34 of 10,000 random pairs of edits, a merge got 200 and lost a move that could have been cooked.

### Gaps, for the owner to decide
README.md or NOTES.md allows each of these, but it could hurt a cook.
1. **A move is also dropped without a word if another edit makes it impossible.** Bola moves boil before fry, and Chidi, from the same revision, has boil take half of fry. Both get 200, whoever is first, and fry stays first. Should the later edit be a variation?
2. **A retry without an idempotency key can undo a later change.** Bola makes the beef 600 g, Ada puts it back to 500 g, and Bola's phone sends the same edit again. It gets 200, and the beef is 600 g.
3. **An edit that leaves out an optional field erases it.** Without `also_makes`, the bones are no longer thrown away. Without `unit`, 500 g of beef becomes 500 beef. Both get 200.
4. **Nobody can be shut out.** A cook's token still reads the recipes after the household's code is changed, and a forgotten password can't be reset. A keeper who forgets theirs leaves their variations open for good. The server also starts with a code of one letter.
5. **"Accepted" needn't mean that the cook's change is in.** If the keeper's mended copy is just the main recipe, the variation is marked accepted and nothing changes.
6. **The page can be misread.** A step's text isn't scaled, so "Add 200 ml water" is the same for every pot. And a step that takes 2 of 4 onions, and sets aside one, says "1/2 of the onions" with nothing to show that this is of the step's two.
7. **Equal portions can print differently.** Thirds of 100 g are 34, 33 and 33, where the ticket asks for the nearest number. This is the open question in NOTES.md.

### What else was tried, with nothing wrong
- **Merges:** those 10,000 pairs, at random pots and with extras, against a separate model in Python. Every amount, text, portion and hold was kept, and every main recipe balanced and was in order, after accepted variations too.
- **Pages and traces** of about 9,000 merged recipes, against exact fractions and a separate model of the rounding.
- **Odd input:** 35 ways to write a number, Yoruba letters, emoji and invisible characters in names, and bad pots, revisions, bases and cursors.
- **Strangers** on every recipe route, a logged-out token, a cook who isn't the keeper, and one recipe's variation under another's id.
- **Repeats and races:** one key sent 16 times at once and again after a kill, and 16 decisions at once on one variation. Then 100 edits, 20 at a time, with a kill in the middle: none that was answered was lost, and none was applied twice.
- **Size:** the largest recipes took at most 0.2 s a request. A restart with 350 of the largest revisions took 2.4 s. Paging through 1,200 variations kept their order.

Full disks, power cuts and running behind a proxy weren't tried.

## 2027-01-07, a second review, of 831946e
No new bug. The code hasn't changed since the review above, and its bug is still there. Everything below was seen in the built server, over HTTP.

### More gaps, for the owner to decide
Each follows from a line in README.md or NOTES.md, but could hurt a cook. The worst are first.
1. **Two substitutes for one ingredient both go in.** The soup takes `beef` (500 g). From the same revision, Bola replaces it with `goat` (500 g), and Chidi with `chicken` (500 g). Both get 200, and the soup has 1 kg of meat, which neither wrote. Edits are matched by id, so this counts as the same removal and two additions. Had they kept the id `beef`, the later edit would be a variation, but README.md doesn't tell them to. Should it be one either way?
2. **Removing an extra doesn't clash with moving it.** `boil` throws away `fat`. From the same revision, Bola removes that extra, and Chidi moves it to `soup`, where it holds 1/10 of boil. Both get 200, and the page still says "Throw away: fat". If Bola is second, his edit adds no revision. Extras are matched within their step, as the ticket asked, but rule 4 says that no edit to an extra is lost.
3. **One cook's amount can land on another's ingredient.** `pepper` is 2 tatashe. Bola makes it 8, and Chidi, from the same revision, changes its name to "scotch bonnets". Both get 200, and the soup has 8 scotch bonnets. An amount and its unit are one field, but for a counted thing the name is the unit.
4. **After a backup is restored, an edit can quietly undo another.** Revision numbers are used again. Bola's phone has read revision 2, and then a backup with only revision 1 is restored. Chidi cuts the oil from 200 ml to 100, which makes a new revision 2. Bola changes only the title, with `"base": 2`. He gets 200, and the oil is 200 ml again. README.md mentions going back to a backup, but not that every phone should then read its recipes afresh.
5. **A variation can't take its cook's side once the same thing has changed again.** Bola's 700 g of beef clashes with 600 g, and waits. Chidi then makes the beef 650 g and the oil 100 ml. Accepting gets 409, with `{}` or with a copy of `combined`, which is never brought up to date. If the keeper raises that copy's `base` to get past this, it gets 200 and undoes Chidi's oil too. README.md doesn't say to start from the latest card instead.
6. **The page can't tell apart two things with one name.** If a step makes "stock" and sets aside an extra called "stock", two later steps each read "all the stock from step 1". If a step takes "stock" from steps 1 and 2, its extra's line says "1/2 of the stock", and not which. A step's text such as "- 2 cups water" also looks like one of its ingredients, and isn't scaled.
7. **A move that can't be cooked can change the recipe,** though NOTES.md and README.md say that it changes nothing. With `boil, soup, eba`, where soup takes boil, one cook drags boil to the end. That gets 200 and a new revision, `eba, boil, soup`. If another cook has meanwhile saved `boil, eba, soup`, it's a clash instead. This is what the line on steps that wait asks for, so one of the two lines needs rewording.
8. **A journal that's cut short after a kill loses revisions, and only the log says so.** With half of it gone, the server started at revision 5 of 30. After a clean stop, it refuses to start instead. This is the store's own behaviour, and it leads to gap 4.

### What else was tried, with nothing wrong
- **Long histories:** about 34,000 edits, at random pots and up to three revisions behind, and 3,000 tries to accept a variation later on, against a separate model in Python. No field was lost, and every old revision read back unchanged. No order of ingredients, portions or extras was lost. Moves of steps were lost only as in the first review's bug and its gap 1.
- **Storage:** a full disk, imitated by a limit on file size, gave 507, lost nothing and recovered once there was room. A flipped bit or a missing journal stopped the server from starting. So did a second server on the same folder, through a link too. 15 copies that were taken during writes all opened, with every edit that had been answered. Replacing the folder while it was in use gave 503.
- **Upgrading** from the first build (14cbede) kept a token, an idempotency key and a waiting variation. That build then refused the newer data, and didn't harm it.
- **A proxy's headers,** sent by hand: a forged `x-forwarded-for`, or many addresses in one IPv6 network, got no extra guesses at the code, and another host's name was refused.
- **Requests:** misspelt, null and repeated fields, a mended copy in the wrong shape, and one idempotency key across cooks and routes. Names and passwords with Yoruba tone marks log in however the marks are encoded. README.md's commands work as written.
- **Size:** paging through history while edits arrive, and 50 open variations behind 2,550 rejected ones. Sixteen of the largest traces at once took at most 0.6 s each. A retry of the largest variation gets 409 `already_done` in place of its first answer, and adds nothing.

Power cuts, a real proxy and a clock that goes back weren't tried.
