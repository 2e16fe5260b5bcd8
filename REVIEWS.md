# Reviews

## 8 January 2027, at 63488b2
Each case begins in an empty folder, with `--seed 3` unless it says otherwise. START is `hatch 1`,
`warm nursery 25`, `next`.

### Bugs, worst first
1. **`load` drops a game that isn't saved, without a word, if another run has changed its save.**
   - Input: START, `save one`, `tend 19`, `split`, `tend 8`, `tend`. It's 2 June, with 7,230
     coppers. Leave that running, and in a second run type `forget game-1`. (Or start the second
     with `--load game-1`, and `undo` four times.) Back in the first, type `save` and `load one`.
   - Right: `load one` is refused until it's `load one over`, or the game is kept first. This run
     has the only copy of that month's play, and `help` says that it's `over` that "drops unsaved
     changes".
   - Seen: `save` says "This game isn't saved.", and yet `load one` just prints the page for 2 May.
     No save is later than 2 May, so the month and the sale are gone.
2. **`tend` runs past a rain warning if there was one the day before.**
   - Input: with `--seed 4`, `hatch 2`, `warm nursery 25`, `keep 35`, `next`, `split a b`,
     `tend 19`, `split`, `warm hall 25`, `tend 2`, `warm nursery 27`, `warm hall 27`. It's 23 May,
     with a warning of rain on the 24th. Heed it with `pick 20kg`, and then `tend`.
   - Right: it stops on 24 May, whose page warns of rain on the 25th and says "Pick extra today".
     NOTES.md has `tend` stop for a warning that's new, and this is the first about that day. With
     `tend 1`, `pick 8kg` and `tend 1` in its place, no worm goes short.
   - Seen: it never shows that warning, picks only 3.3 kg of the 8 allowed on the 24th, and stops on
     the 25th with an empty basket and "The worms need 10.5 kg more, and you can pick only 8.0 kg".
     Every tray then gets 86%. In this game the cocoons were still fine.
3. **A game stops keeping itself if an odd file takes its name.** This is unlikely, and you're told.
   - Input: START. Replace silkworm-saves/game-1.save with a symbolic link, a folder, a named pipe
     or a file of 5 MB. Then `keep 40`, `hatch 1`, `quit`.
   - Right: it becomes `game-2`, as it does when the file is cut short. NOTES.md says "If something
     else has that name by then, the game takes a new `game-N` and says so."
   - Seen: "The game can't be saved, but you can play on", and at the end "This game isn't saved."
     There's no `game-2`, though the folder can be written.

### For the owner to decide
- **Should `save` alone and `quit` keep a game whose save has gone?** In bug 1, `quit` in place of
  `load one` says "This game isn't saved." and exits, so the news comes too late to use. The disk is
  fine, and any change would have saved it.
- **A token feed still lets worms live all summer.** NOTES.md names this, and you've ruled that a
  tray with any leaves isn't bare. START, `tend 19`, `split`, `tend 8`, `pick`, `feed a 990g`,
  `feed b 990g`, `next`, and then each day `pick 1g`, `feed a 0.001g`, `feed b 0.001g`, `next`. No
  "Starving" comes until 18 July, and the sale waits until 13 August. It takes a deliberate player.
- **Two replies could mislead.** After START, `pick`, `feed a`, a `feed` says "No tray is due any
  leaves today.", though A is due the 18 g that it has. After `hatch 1 1 sep`, `warm nursery 25`,
  `tend 153`, `split a`, `tend 28`, `plan` no longer says that 1,000 worms won't finish, as it did
  the day before. They don't finish.

### Tried, with nothing found
- 120 random games of 300 lines, with `undo` and restarts mixed in. Each `undo` brought back the
  same pages and the same save, byte for byte. The lines that were left gave the same replies in the
  build from before `undo`, whose saves then loaded, and went back to their first morning.
- 150 kills while saving and undoing, and eight runs changing and undoing one game at once.
- A save that's emptied, cut short or hard-linked during play, and its folder removed or linked.
- Odd weights, dates and names, and the game piped into itself.
- 100,000 worms, where no line that was tried took over 0.2 s, including `undo` and `load`.

## 8 January 2027, a second review, at fe13606
The code is the same, so the three bugs above are still open. Each case begins in an empty folder,
with `--seed 3`, and START is as above. All four of these bugs are small.

### Bugs, worst first
1. **`split` can leave a tray crowded, though the worms would fit.**
   - Input: START, `tend 18`, `pick`, `feed a 631.55g`, `next`. A has 999 molting worms and one
     that's still eating, and is 200% full. Then `split`, and `tend` until the sale. That weight is
     just a short way to get one straggler: 3 of 300 random games came to the same split.
   - Right: 500 worms in each tray, and neither over 100%. NOTES.md says that it leaves the trays
     "equally full, as nearly as whole worms allow". `sort a`, `split b c`, `merge c a` in its place
     gets there, and the batch sells for 4,880.
   - Seen: A has 501 worms and is 101% full, and B has 499. The reply has no warning, and `tend`
     doesn't stop for it, though later pages say "Crowded: A". The batch sells for 4,522.
2. **`tend` can drain the trees' roots night after night, with no warning.**
   - Input: `hatch 4`, `warm nursery 25`, `warm hall 25`, `keep 34`, `next`, `tend 8`, `split`,
     `tend`, `split`, `tend`, `split`, and `tend` three times. It's 28 May. Then `tend` three more
     times, and `trees`.
   - Right: it warns of "Trees living off their roots", as it does if you type `pick` on 28 May,
     which takes the same leaves. `guide` says that a tree spends its roots below 35%.
   - Seen: it picks every tree down to 34% on five days running, and health falls from 92% to 91%.
     They're back at 35% each morning, so that warning never comes, and `trees` says "holding on".
     The loss is slow, but in one random game it killed all eight trees, whose roots were already
     at 1%, on a day whose page had no warning.
3. **`split` says that it filled a tray that it left empty.**
   - Input: bug 1's lines as far as `next`, and then `sort a`, which leaves one worm in A. `split a`.
   - Right: it's refused, or says that there's only one worm.
   - Seen: "You spread tray A over A C.", above a table that has no C.
4. **`save NAME over` can say "No copy was made" after it has replaced the copy.** It takes a failing
   disk.
   - Input: START, `save one`, `tend 1`, `save one over`, `saves`, with the program run under
     `strace -f -e inject=fsync:error=EIO:when=18`, which fails the last sync of that copy.
   - Right: `one` is still at 2 May, or the reply says that it may have been replaced.
   - Seen: "No copy was made", and `saves` lists `one` at 3 May. When the same fault hits the game's
     own save, the next change says "Something else has changed game-1", though nothing else has.

### For the owner to decide
- **Should `tend` stop when a known shortage gets much worse?** In bug 2 on 28 May, the warning is of
  16.7 kg to spare for 18.0 kg needed, and the worms get 99%. `tend` goes on through 29 May, when
  they get 20%, and stops only once they're starving. NOTES.md stops it just for a new warning.
- **"The roots can bear: keep 35" is poor advice in late September.** `hatch 5 31 aug`,
  `warm nursery 25`, `warm hall 25`, `tend 153` twice, `split`, `tend`, `split`, `tend`, `split`, and
  `tend` five times gets it on 26 September. Follow it, and the landlord puts the grove at 94%, where
  it would have been 100%. `guide` tells of winter's toll, but no warning does, and six points could
  cost a keeper the house.
- **The heat warning never mentions the stove.** START, `warm nursery 32` gets "The cellar is the
  coolest room", when the cure is to turn the stove down. START, `merge a cellar`, `warm cellar 30`
  gets "The cellar is too hot for worms. The cellar is the coolest room."

### Tried, with nothing else found
- 300 random games of up to four years, some 190,000 lines, of which 157 were won and 57 lost. The
  pages were checked against each other: trays against the ledger, the purse against stoves and
  sales, splits, sorts, and whether hunger, smothering and deaths were warned of.
- A failure or a kill at each sync and rename of a short game, and a disk that takes no bytes. Every
  save that was there afterward loaded.
- 20,000 altered saves with good checksums. None crashed it or was slow.
- A game of 40 years and 7,000 lines, whose `undo` and `load` each took under 4 s.
- 3,000 saves and loads with only 64 open files allowed, 200,000 other files in the folder, and a
  file name that isn't UTF-8.
- Ctrl-C and Ctrl-D at a terminal, Windows line endings, a closed input, and odd options.
