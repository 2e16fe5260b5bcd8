# Notes

## Rules that must always hold
1. A worm grows only by the leaves that it eats itself, and gets through a molt only by the warmth
   of its own room. The calendar alone does nothing for it.
2. Splitting, merging or sorting trays never changes how many worms I have, or how old any is.
3. A molting worm eats nothing.
4. Every leaf that my worms eat came off one of my trees, and a tree loses just what I pick.
5. Leaving more on a tree never leaves it worse off, and a tree that keeps half its leaves is safe.
6. Every worm that hatches is accounted for, and each cocoon is graded and paid for once.
7. A command that's refused changes nothing, and I never spend money that I don't have.
8. Nothing that I type crashes the game. No file does either, or loads as a game that breaks these
   rules.
9. If the leaves can be had, a tray gets what it's due by the time that I've typed `tend`, whether I
   fed it by name before picking or after. `feed` and `tend` never add to a tray beyond the weight
   that I named for it, and never take leaves off a tray that I fed by name.
10. No eating worm at 25° lives through five days running on a bare tray.
11. No split leaves a tray crowded while one of its worms would fit on another of its trays.
12. `tend` never goes on into a day whose page warns of rain or of too few leaves, and never picks a
    tree below 35% unless I've been warned.
13. After `undo`, the worms, trees, leaves, money, ledger and notes are just as they were before
    that line, and play goes on as if I'd never typed it.
14. A loaded game answers every later line just as it would have if I'd never stopped, apart from
    talk of saves.
15. If the program is killed at any moment, each save is whole, either as it was or as it was to be.
16. No save is replaced or removed except by `over`, by `forget`, or by its own game moving on.
17. While saves can be written, no play of mine is dropped unless I type `over`, `undo` or `forget`,
    or the game is won or lost.
18. The game touches no file outside `silkworm-saves`.

## Other rules
The game's own `guide` gives the numbers for worms, warmth, picking, trees and prices.

### The season
- The three-day forecast is always right.
- Eggs are paid for when ordered, can be canceled in full until they hatch, and can only be ordered
  for a later day of the current season. They need no warmth, and hatch on exactly that date, in the
  first empty tray, or in the least crowded one if none is empty.
- A stove burns only while its room has worms. If money is short, the nursery is warmed first, and
  then the hall, the loft and the cellar.
- On 30 September, worms that haven't finished are given away, and their batch's cocoons are sold.
  No picked leaf is kept over the winter.
- The landlord judges the grove after winter's toll, and the purse after the last sale. Whoever can
  buy the house does so, and owes no rent for that year. There's no last year.
- The game ends with exit code 0 on a win, a loss, `quit` or the end of input.

### Leaves and trays
- `pick` takes from each tree in proportion to what it has above `keep`. Picking from a named tree
  ignores `keep`, and touches no other tree. When nothing needs picking, `pick` names any tray
  that's due less than its ration.
- A weight needs its unit, and weights are shown rounded up.
- **Feeding.** Each tray is due its ration, which follows the stove, and is an eighth more than its
  worms can eat.
  - `feed TRAY [WEIGHT]` lays what the basket allows, and makes the tray's due that weight if it's
    less than the ration, so `feed a 0` is a fast. The request lasts until the night, or until that
    tray is fed by name again, rearranged or given away.
  - Such a tray is owed whatever it lacks of its due, which counts in "more needed", `pick`, `tend`,
    the warnings and `plan`.
  - `feed` and `tend` pay what's owed first, in letter order, from the basket and from the other
    trays. Those share the rest, and if it's short they're cut in the same proportion.
  - `feed`'s reply names the trays that got a share or were made up, and gives all that now lies on
    them. Its "too little" includes what's still owed.
- On a tray where no leaves were laid, each eating worm gains as much hunger as an unfed one that
  has just begun that instar, in that room. On any other tray, hunger counts what the worm wanted
  and didn't get. On either, its silk is marked only for what it wanted and didn't get.
- `plan` and `hatch` suppose 25°, even for what's owed. `plan` picks nothing today for a tray that's
  fasting, and doesn't count on one named tray's surplus to feed another. For later days it supposes
  that every worm has eaten its fill.
- A tray that has worms can be merged into any other, or split onto any empty ones. `move` is
  another word for `merge`.
- `split` uses empty trays in the same room first, and then in the hall. The most crowded tray is
  served first. It leaves the trays equally full, as nearly as whole worms allow, so a tray of small
  worms gets more of them. If that leaves one over 100%, its largest worms that fit go to the
  emptiest of the others, until it isn't crowded or none fits. A spinning worm takes no space, so it
  fits on any tray that isn't over 100%.
- `sort` moves the molting worms if others are eating, and otherwise those that are furthest ahead.

### Warnings and tending
- Warnings are shown each morning, and again after any action that brings on a new one.
- The rain warning gives tomorrow's rations at the rooms' real temperatures, supposing that you
  `tend` today.
- The last warning names each living tree that today's `tend` would pick from 35% or more to below
  it. It's new whenever it names a tree that it didn't just before.
- **Where `tend` stops.** It always does the day that you type it on. It then stops for a hatching,
  a sale, a death, the season's end or a warning that's new, and on every morning that warns of rain
  tomorrow, that the grove can't spare enough, or that you can't pick enough.

### Undo and saves
- A line that's accepted but leaves everything as it was, such as `keep 50` in a new game, isn't a
  change, so there's nothing to save or take back. `feed TRAY` with an empty basket is a change,
  since the request is kept.
- `undo` follows the game in hand. It takes back no command about saves, and so never brings back a
  game that `load` replaced. A game that's taken back to its first morning keeps its name and its
  save, and counts as one that you've changed.
- A game only saves over the file that it last wrote or loaded. If the name is free by then, it
  takes it back, and if something else has it, the game takes a new `game-N` and says so. So of two
  runs of one `game-N`, the first to change keeps the name, unless it takes all of its changes back
  before the other makes one.
- **Games that aren't saved.** A game is at risk if you've changed it since beginning or loading it,
  and its save is gone, changed or couldn't be written. `load` then needs `over`, and `save` alone,
  `quit` and the end of input each try to keep it, as every change does.
  - You're told once that it can't be saved, and again only if saving has worked in between.
  - When the input ends, or can't be read, you get just the messages that a change would, and then
    "This game isn't saved." if that try fails.
  - A game that you've loaded and not changed is never at risk, and never written. `save` and `quit`
    call it saved, even under a copy's name, only if they find its file as it was.
- A version that changes the rules of rearing or the daily notes may refuse older saves. Any other
  has to load them, except a save with a split that broke rule 11. In a save from before there was
  `undo`, tending goes back a day at a time.
- A save is the file NAME.save. Other files in the folder are ignored, and no link in it is
  followed.
- A save can have at most 4 MB, and its replay at most a minute of computing and 1 GB of memory. A
  three-year game takes a few kilobytes.
