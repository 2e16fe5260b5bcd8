# Notes

## Rules that must always hold
1. A worm grows only by the leaves that it eats itself, and gets through a molt only by the warmth
   of its own room. The calendar alone does nothing for it.
2. Splitting, merging or sorting trays never changes how many worms I have, or how old any is.
3. A molting worm eats nothing.
4. Every leaf that my worms eat came off one of my trees, and a tree loses just what I pick.
5. Leaving more on a tree never leaves it worse off, and a tree that keeps half its leaves is safe.
6. Every worm that hatches is accounted for, and each cocoon is graded and paid for once.
7. A command that's refused changes nothing, and I never spend money that I don't have.
8. Nothing that I type crashes the game. No file does either, or loads as a game that breaks these
   rules.
9. If the leaves can be had, a tray gets what it's due by the time that I've typed `tend`, whether I
   fed it by name before picking or after.
10. `feed` and `tend` never add to a tray beyond the weight that I named for it, and never take
    leaves off a tray that I fed by name.
11. No eating worm at 25° lives through five days running on a bare tray.
12. A loaded game answers every later line just as it would have if I'd never stopped, apart from
    talk of saves.
13. If the program is killed at any moment, each save is whole, either as it was or as it was to be.
14. No save is replaced or removed except by `over`, by `forget`, or by its own game moving on.
15. The game touches no file outside `silkworm-saves`.
16. After `undo`, the worms, trees, leaves, money, ledger and notes are just as they were before that
    line, and play goes on as if I'd never typed it.
17. While saves can be written, no play of mine is dropped unless I type `over`, `undo` or `forget`,
    or the game is won or lost.
18. `tend` never goes on into a day whose page warns of rain or of too few leaves, and never picks a
    tree below 35% unless I've been warned.
19. No split leaves a tray crowded while one of its worms would fit on another of its trays.

## Other rules
The game's own `guide` gives the numbers for worms, warmth, picking, trees and prices.
- You rent the house by the summer. You win by saving enough to buy it while the grove is healthy,
  and you lose if you can't pay the rent.
- There's no last year, but the program stops with a panic once a keeper has earned a billion
  coppers in all, which would take some 2,000 years.
- The same seed and the same lines give the same game.
- Eggs need no warmth, and hatch on exactly the date that you choose.
- Eggs are paid for when ordered, can be canceled in full until they hatch, and can only be ordered
  for a later day of the current season.
- Hatchlings go in the first empty tray, or in the least crowded one if none is empty.
- A stove burns only while its room has worms. If money is short, the nursery is warmed first, and
  then the hall, the loft and the cellar.
- The three-day forecast is always right.
- The rain warning gives tomorrow's rations at the rooms' real temperatures, supposing that you
  `tend` today. `plan` and `hatch` suppose 25°, even for what's owed.
- A ration is an eighth more than the worms can eat.
- `feed TRAY [WEIGHT]` lays what the basket allows. The tray is then due its ration, which follows
  the stove, or the named weight if that's less, so `feed a 0` is a fast. Whatever it lacks of its
  due, it's owed, and that counts in "more needed", `pick`, `tend`, the warnings and `plan`.
- A later `feed TRAY` replaces an earlier one. The night, rearranging the tray or giving it away
  ends the request.
- `feed` and `tend` pay what's owed first, in letter order, from the basket and from the trays that
  weren't fed by name. Those share the rest, and if it's short they're cut in the same proportion.
- `feed`'s reply names the trays that got a share or were made up, and gives all that now lies on
  them. Its "too little" includes what's still owed.
- When nothing needs picking, `pick` names any tray that's due less than its ration.
- `plan` picks nothing today for a tray that's fasting, and doesn't count on one named tray's
  surplus to feed another. Its later days still suppose that every worm ate its fill.
- On a tray where no leaves were laid, each eating worm gains as much hunger as an unfed one that
  has just begun that instar, in that room. On any other tray, hunger counts only what the worm
  wanted and didn't get, so a token feed lets nearly full worms linger. The mark on its silk always
  counts only that.
- `pick` takes from each tree in proportion to what it has above `keep`. Picking from a named tree
  ignores `keep`. A weight needs its unit, and weights are shown rounded up.
- `split` uses empty trays in the same room first, and then in the hall. The most crowded tray is
  served first. It leaves the trays equally full, as nearly as whole worms allow, so a tray of small
  worms gets more of them. If that leaves one over 100%, its largest worms that fit go to the
  emptiest of the others, until it isn't crowded or none fits. `move` is another word for `merge`.
- A spinning worm takes no space, so it fits on any tray that isn't over 100%. A split moves it off
  a tray that has to stay crowded, since crowding marks its silk too.
- `sort` moves the molting worms if others are eating, and otherwise those that are furthest ahead.
- Warnings are shown each morning, and again after any action that brings on a new one.
- You're warned of each living tree that today's `tend` would pick from 35% or more to below it.
  That comes last among the warnings, and is new whenever it names a tree that it didn't just
  before.
- `tend` stops for a hatching, a sale, a death, the season's end or a warning that's new. It
  also stops on every morning that warns of rain tomorrow, that the grove can't spare enough, or
  that you can't pick enough. Typing `tend` on such a morning always does that day.
- Worms that haven't finished on 30 September are given away, and their batch's cocoons are sold.
- The landlord judges the grove after winter's toll. Whoever can buy the house does so, and owes no
  rent for that year.
- The game ends with exit code 0 on a win, a loss, `quit` or the end of input.
- A line that's accepted but leaves everything as it was, such as `keep 50` in a new game, isn't a
  change, and writes nothing. `feed TRAY` with an empty basket is one, since the request is kept.
- `undo` follows the game in hand. After `load` it takes back that save's lines, as far as its first
  morning, and never brings back the game that was replaced.
- A game that's taken back to its first morning keeps its name and its save.
- A game only saves over the file that it last wrote or loaded. If something else has that name by
  then, the game takes a new `game-N` and says so. If the name is free, it takes it back.
- Of two runs of one `game-N`, the first to change keeps the name. If it takes all of its changes
  back, the next to change keeps the name. It still counts as a game that you've changed.
- A version that changes the rules of rearing or the daily notes may refuse older saves. Any other
  has to load them, except a save with a split that now comes out differently.
- You're told once that a game can't be saved, and again only if saving has worked in between.
- `quit`, and `save` alone, look at the file before they say that the game is saved. A copy that
  you've loaded and not changed counts as saved under the copy's name. A game that you've loaded and
  not changed is never written, and `load` never refuses to drop it.
- When the input ends, or can't be read, a game that has to be kept gets just the messages that a
  change would, and then "This game isn't saved." if that fails. A signal ends the program at once,
  without looking at the save.
- A save is the file NAME.save. Other files in the folder are ignored, and no link in it is
  followed.
- So that no file can crash or hang the game, a save can have at most 4 MB, and its replay at most a
  minute of computing and 1 GB of memory. A three-year game takes a few kilobytes.
