# A House Full of Silkworms

A game for the terminal. You rent a house with twelve trays and eight mulberry trees, and raise
silkworms from May to September. A spoonful of eggs eats 16 g a day at first and 4 kg a day in its
last week, and the grove has to live to feed the next batch. Save 50,000 coppers with the trees in
good health, and the house is yours.

    stet build
    tmp/main --seed 3

The seed chooses the weather, and is random if you leave it out. Type one command on each line:

    hatch 2
    warm nursery 25
    warm hall 25
    plan
    tend

`tend` picks, feeds and sleeps until something needs you, and prints the daily notes. To do a day by
hand, use `pick`, `feed` and `next`. When trays get crowded or out of step, `split`, `merge` and
`sort` them. `help` lists every command, and `guide` explains worms, warmth and trees.

## What's proved
These hold for every call that returns. It isn't proved that nothing panics.
- In a day, each worm in a tray grows by exactly its own meal. An eating worm that gets nothing
  stays as it was, no worm advances at 13° or less, and a molt or a cocoon is finished just when
  the worm has had the warmth for it.
- A molting worm's meal is nothing, and a tray's worms never eat more than was laid on it.
- Splitting, merging and sorting leave exactly the same worms in the house, in number, age and all
  else.
- Picking adds to the house just what the grove loses. Feeding and rearranging trays neither make
  nor lose leaves.
- A living tree with half its crown loses no leaves or roots overnight, and no roots over the
  winter. Leaving more on a tree never gives it fewer leaves or weaker roots later.
- A batch's counts of living, dead, given away and graded always add up to the eggs that hatched,
  and it's sold only when none are living, at 5, 3 and 1 coppers by grade.
- A refused order, cancellation, pick, hand feed, split, merge, sort or gift changes nothing. Eggs
  are refused just when their date has passed or you can't pay, and stoves never burn more than
  you have.

## What's only tested
- That each worm gets its own room's temperature, that a batch's count of living worms matches the
  trays, and that the purse matches the ledger, so that each sale is paid once.
- That a fair split, merge or sort is allowed, and moves the worms that it should.
- That a full ration satisfies every worm, that shortage and crowding put them out of step, and
  how hardship decides deaths and grades.
- The weather, the plan, the end of the season, reading commands, and all that's printed.
- The balance: scripted keepers show that care wins, stripping the trees loses and sorting pays.

That the purse and every weight stay at zero or above is in their types, and is checked at run time
wherever it isn't proved.
