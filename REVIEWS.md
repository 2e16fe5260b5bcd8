# Reviews

## 8 January 2027, at 63488b2
Each case begins in an empty folder, with `--seed 3` unless it says otherwise. START is `hatch 1`,
`warm nursery 25`, `next`.

### Bugs, worst first
1. **`load` drops a game that isn't saved, without a word, if another run has changed its save.**
   - Input: START, `save one`, `tend 19`, `split`, `tend 8`, `tend`. It's 2 June, with 7,230
     coppers. Leave that running, and in a second run type `forget game-1`. (Or start the second
     with `--load game-1`, and `undo` four times.) Back in the first, type `save` and `load one`.
   - Right: `load one` is refused until it's `load one over`, or the game is kept first. This run
     has the only copy of that month's play, and `help` says that it's `over` that "drops unsaved
     changes".
   - Seen: `save` says "This game isn't saved.", and yet `load one` just prints the page for 2 May.
     No save is later than 2 May, so the month and the sale are gone.
2. **`tend` runs past a rain warning if there was one the day before.**
   - Input: with `--seed 4`, `hatch 2`, `warm nursery 25`, `keep 35`, `next`, `split a b`,
     `tend 19`, `split`, `warm hall 25`, `tend 2`, `warm nursery 27`, `warm hall 27`. It's 23 May,
     with a warning of rain on the 24th. Heed it with `pick 20kg`, and then `tend`.
   - Right: it stops on 24 May, whose page warns of rain on the 25th and says "Pick extra today".
     NOTES.md has `tend` stop for a warning that's new, and this is the first about that day. With
     `tend 1`, `pick 8kg` and `tend 1` in its place, no worm goes short.
   - Seen: it never shows that warning, picks only 3.3 kg of the 8 allowed on the 24th, and stops on
     the 25th with an empty basket and "The worms need 10.5 kg more, and you can pick only 8.0 kg".
     Every tray then gets 86%. In this game the cocoons were still fine.
3. **A game stops keeping itself if an odd file takes its name.** This is unlikely, and you're told.
   - Input: START. Replace silkworm-saves/game-1.save with a symbolic link, a folder, a named pipe
     or a file of 5 MB. Then `keep 40`, `hatch 1`, `quit`.
   - Right: it becomes `game-2`, as it does when the file is cut short. NOTES.md says "If something
     else has that name by then, the game takes a new `game-N` and says so."
   - Seen: "The game can't be saved, but you can play on", and at the end "This game isn't saved."
     There's no `game-2`, though the folder can be written.

### For the owner to decide
- **Should `save` alone and `quit` keep a game whose save has gone?** In bug 1, `quit` in place of
  `load one` says "This game isn't saved." and exits, so the news comes too late to use. The disk is
  fine, and any change would have saved it.
- **A token feed still lets worms live all summer.** NOTES.md names this, and you've ruled that a
  tray with any leaves isn't bare. START, `tend 19`, `split`, `tend 8`, `pick`, `feed a 990g`,
  `feed b 990g`, `next`, and then each day `pick 1g`, `feed a 0.001g`, `feed b 0.001g`, `next`. No
  "Starving" comes until 18 July, and the sale waits until 13 August. It takes a deliberate player.
- **Two replies could mislead.** After START, `pick`, `feed a`, a `feed` says "No tray is due any
  leaves today.", though A is due the 18 g that it has. After `hatch 1 1 sep`, `warm nursery 25`,
  `tend 153`, `split a`, `tend 28`, `plan` no longer says that 1,000 worms won't finish, as it did
  the day before. They don't finish.

### Tried, with nothing found
- 120 random games of 300 lines, with `undo` and restarts mixed in. Each `undo` brought back the
  same pages and the same save, byte for byte. The lines that were left gave the same replies in the
  build from before `undo`, whose saves then loaded, and went back to their first morning.
- 150 kills while saving and undoing, and eight runs changing and undoing one game at once.
- A save that's emptied, cut short or hard-linked during play, and its folder removed or linked.
- Odd weights, dates and names, and the game piped into itself.
- 100,000 worms, where no line that was tried took over 0.2 s, including `undo` and `load`.
