# A House Full of Silkworms

A game for the terminal. You rent a house with twelve trays and eight mulberry trees, and raise
silkworms from May to September. A spoonful of eggs eats 16 g a day at first and 4 kg a day in its
last week, and the grove has to live to feed the next batch. Save 50,000 coppers with the trees in
good health, and the house is yours.

    stet build
    tmp/main --seed 3

The seed chooses the weather, and is random if you leave it out. Type one command on each line:

    hatch 2
    warm nursery 25
    warm hall 25
    plan
    tend

`tend` picks, feeds and sleeps until something needs you, and prints the daily notes. To do a day by
hand, use `pick`, `feed` and `next`. When trays get crowded or out of step, `split`, `merge` and
`sort` them. `help` lists every command, and `guide` explains worms, warmth and trees.

`undo` takes back the last line that changed the game, however many days it took, and costs nothing.
Type it again for the line before, as far as the first morning, even in a game that you've loaded.
There's no redo, and a win or a loss ends the program at once. It plays the earlier lines again, so
it takes as long as a load. In a save from before there was `undo`, tending goes back a day at a
time.

## Saves
Every game keeps itself, in the folder `silkworm-saves` under the one where you start it. Its first
change names it `game-N`, and it's saved after each line that changes it, except the one that wins
or loses. If it can't be saved you're told once, and it tries again at each change. To resume:

    tmp/main --load game-1

That skips the welcome, and exits with 1 if it can't load. It can't be used with `--seed`.

If you've changed the game since beginning or loading it, and its save is gone, changed or couldn't
be written, then `load` needs `over`. `save`, `quit` and the end of input first keep such a game,
just as a change would.

| Command | What it does |
|-|-|
| `save`, `quit` | Tell you the game's name and how to resume it, or that it isn't saved. |
| `save NAME [over]` | Keeps a copy that further play never changes. `over` replaces one of that name. |
| `load NAME [over]` | Replaces the game in hand. `over` drops changes that aren't saved. |
| `saves` | Lists each save's name, date, year, purse and seed, and marks any that can't be loaded. |
| `forget NAME` | Deletes a save, unless the game in hand keeps itself under that name. |

A name is 1 to 20 letters a-z, digits or hyphens, and begins with a letter. Capitals don't matter,
and a copy's name can't begin with `game-`. A loaded `game-N` goes on under that name, and a loaded
copy gets a new `game-N` at its first change.

A save holds the seed and your moves, and loading plays them again. It's refused if it's damaged, or
if that doesn't give the same farm and notes, as may happen in another version. `saves` loads each
one to find out, which takes about a second for thirty three-year games.

## What's proved
An *action* is a command that works on the farm without ending the day, such as `pick` or `split`.
*Play* is every command but `save`, `load`, `saves` and `forget`.

- **Worms.** In a night, each worm that stays is the same worm, a day older and grown by exactly its
  own meal, at the temperature of its own room. Only new hatchlings join them. An eating worm that
  gets nothing doesn't grow, and no worm advances at 13° or less. A day below 18° or above 28°
  always adds to a worm's strain. A molt can't be skipped, and a molt or a cocoon is finished just
  when the worm has had the warmth for it.
- **Meals.** A molting worm eats nothing, and a tray's worms never eat more than was laid on it.
  No eating worm lives through five days running on a bare tray at 25° or more.
- **Feeding.** `feed` and `tend` take no leaf off a tray that was fed by name, and add none beyond
  the weight that was named. `feed` gives every tray at least its ration or its named weight, if
  "more needed" is 0. So does `tend`, if `keep` and the day's limit let you pick what's needed.
- **Rearranging.** No action but `give` changes the house's worms, in number, age or anything else.
  A tray that has worms can be merged into any other, and they all go there. It can be split onto
  any empty ones, and the other trays are left alone. A split never leaves a tray over 100% while
  one of its worms would fit on another of the trays that it was spread over.
- **Leaves.** Every action adds to the house just what the grove loses, and does nothing else to a
  tree. Picking from a named tree touches no other. Overnight, what's left on the trays is
  lost, and a quarter of the basket wilts.
- **Trees.** Each night, each tree grows for one day of that month, and after 30 September it stands
  one winter. A living tree with at least half its crown loses no leaves overnight in the season,
  and no roots to a night or a winter. Leaving more on a tree never gives it fewer leaves or weaker
  roots after either.
- **Tending.** After its first day, `tend` never goes on into a day that has a warning of rain or of
  too few leaves, or any warning that wasn't there when you typed it. The warning about today's
  picking is raised for just those living trees that `tend` would take from 35% or more to below it.
  When the other warnings are raised, and that any is printed, is only tested.
- **Batches.** A batch's count of living worms always matches the trays, and with its dead, given
  away and graded it adds up to the eggs that hatched. Each death and cocoon is recorded once, under
  its own batch and grade. A batch is sold on the night that its last worm goes, and not before.
- **Money.** The purse is always the first 3,000 coppers, plus sales at 5, 3 and 1 by grade, less
  eggs, charcoal, each year's rent and the house. It never goes below zero. You can order eggs for
  any later day of the season if you can pay, and never otherwise.
- **The season's end.** No worm or picked leaf is kept over the winter. The landlord judges the
  grove as the winter leaves it, and the purse after the last sale.
- **Refusals.** A line that's blank, mistaken or refused changes nothing in the game, and nor does
  reading a page.
- **Undo.** After an action, `next` or `tend` that changes the farm or the notes and doesn't end the
  game, `undo` succeeds, and brings back exactly the game from before it: the farm, the notes and
  the moves that are left to take back. Play that changes neither adds nothing to take back. `undo`
  is refused just when no move is left. It doesn't take back a `load`, or any other command about
  saves.
- **Saves.** Play only sets off a save if it made a move or took one back, or if it's `quit` in a
  game that you've changed, and never if it won or lost. It writes nothing else. Of the commands
  about saves, only `save` alone keeps the game, and only one that you've changed. Otherwise only
  `save NAME over` replaces a file, only `forget` removes one, and only a `load` that succeeds
  changes the game in hand. `save` makes no copy if you give it a name that begins with `game-`.
- **Changed games.** If you've changed the game since beginning or loading it, `load` without `over`
  only succeeds if the last try at saving worked, and that file has just been read back the same.
  `save` alone, `quit` and the end of input either find that, or try to keep the game. Which file is
  written or removed, and what goes in it, is only tested.
- **Crashes.** No line of play can make the game hang, apart from saving it: saving and loading are
  only tested to finish. No line or save can make it panic, unless you earn over a billion coppers,
  or a worm's age, hunger or strain passes 2^56 (see src/bounds.stet). This supposes that memory
  doesn't run out, that output can be written, and that some unproved library code works as its
  authors say.

## What's checked as it runs
- Each load compares a checksum of the file, and then a hash of the farm and notes that come back.
- A save that panics, or takes too much time or memory, is stopped and refused.
- The limits in package.stet deny every file outside `silkworm-saves`.

## What's only tested
The proofs follow these wherever they lead, and don't say that they're right.
- The numbers: the weather, each room's trays and unheated temperature, a worm's pace and appetite,
  how much a tree grows in each month, and how the grove's health is worked out.
- How leaves are shared among trays and among worms: that a full ration satisfies every worm, and
  that shortage and crowding put them out of step.
- That a request to feed a tray is remembered for just as long as it should be, that "more needed"
  isn't too high, and that in a shortage what's owed is paid first, in letter order.
- How fast a cool worm starves, how other hardship decides deaths and grades, and that eggs hatch on
  their date.
- That a split moves any worms and leaves the trays equally full, that a sort is allowed and moves
  the right worms, and which empty trays are chosen.
- That a line is read as the command that it means, and that the command is carried out.
- That every change is saved, even an `undo`, that a loaded game goes on and goes back just as it
  would have, that older saves load, and that a kill, a power cut or a failing disk leaves each save
  whole.
- That playing on never changes a copy, that games get different names and never overwrite each
  other, that `forget` knows when to refuse, and that `load` never refuses for nothing.
- That `tend` stops for news and doesn't stop for nothing, the other warnings, the plan, and all
  that's printed.
- The balance: scripted keepers show that care wins, stripping the trees loses and sorting pays.
