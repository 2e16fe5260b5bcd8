# Notes

## Open questions
SPEC.md is a short brief, so these were decided here, and the owner may want them otherwise.
- **How does a game end?** You rent the house by the summer. You win by saving enough to buy it
  while the grove is healthy, and you lose if you can't pay the rent.
- **Is a game saved?** No, since the brief asks for no files. The same seed and the same lines
  give the same game.
- **Do eggs count as worms that need warmth?** No. The egg seller incubates them, so they hatch on
  exactly the date that you choose.
- **Can a game go on forever?** Nearly. There's no last year, but the program stops with a panic
  once a keeper has earned a billion coppers in all, which would take some 2,000 years.
- **Should a worm that's nearly ready to molt or spin starve as fast as any other?** It doesn't.
  Hunger counts only what a worm still wants. Left unfed, the weakest fifth-instar worm dies in 3
  days if it lacks a day's ration, in 30 if it lacks a tenth of one, and never if it lacks under a
  hundredth. Meanwhile it holds up its batch's sale. The alternative is to count each day without
  food as a whole missed ration.
- **Should `feed TRAY` settle a tray even if the basket was short or empty?** It does, so `feed a`
  before `pick` makes tray A fast until it's fed by name again. Both replies say that it's short.
  The alternative is to owe it the rest, and have `pick`, `feed` and `tend` make that up.

## Rules that must always hold
1. A worm grows only by the leaves that it eats itself, and gets through a molt only by the warmth
   of its own room. The calendar alone does nothing for it.
2. Splitting, merging or sorting trays never changes how many worms I have, or how old any is.
3. A molting worm eats nothing.
4. Every leaf that my worms eat came off one of my trees, and a tree loses just what I pick.
5. Leaving more on a tree never leaves it worse off, and a tree that keeps half its leaves is safe.
6. Every worm that hatches is accounted for, and each cocoon is graded and paid for once.
7. A command that's refused changes nothing, and I never spend money that I don't have.
8. Nothing that I type crashes the game, since it can't be saved.

## Other rules
The game's own `guide` gives the numbers for worms, warmth, picking, trees and prices.
- Eggs are paid for when ordered, can be canceled in full until they hatch, and can only be ordered
  for a later day of the current season.
- Hatchlings go in the first empty tray, or in the least crowded one if none is empty.
- A stove burns only while its room has worms. If money is short, the nursery is warmed first, and
  then the hall, the loft and the cellar.
- The three-day forecast is always right.
- The rain warning gives tomorrow's rations at the rooms' real temperatures, supposing that you
  `tend` today. `plan` and `hatch` suppose 25°.
- A ration is an eighth more than the worms can eat. If the basket is short, `feed` cuts every tray
  in the same proportion.
- `feed TRAY` settles that tray for the day: `feed` and `tend` leave it alone, unless it's
  rearranged.
- `pick` takes from each tree in proportion to what it has above `keep`. Picking from a named tree
  ignores `keep`. A weight needs its unit, and weights are shown rounded up.
- `split` uses empty trays in the same room first, and then in the hall. The most crowded tray is
  served first. It leaves the trays equally full, as nearly as whole worms allow, so a tray of small
  worms gets more of them. `move` is another word for `merge`.
- `sort` moves the molting worms if others are eating, and otherwise those that are furthest ahead.
- Warnings are shown each morning, and again after any action that brings on a new one.
- `tend` stops for a hatching, a sale, a death, the season's end or a warning that's new.
- Worms that haven't finished on 30 September are given away, and their batch's cocoons are sold.
- The landlord judges the grove after winter's toll. Whoever can buy the house does so, and owes no
  rent for that year.
- The game ends with exit code 0 on a win, a loss, `quit` or the end of input.
