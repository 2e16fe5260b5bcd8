# A House Full of Silkworms

This is a game for the terminal, about raising silkworms without ruining the trees that feed them.
You rent a house with twelve trays and eight mulberry trees, and keep worms from May to September.
A spoonful of eggs eats 16 g of leaves a day at first and 4 kg a day in its last week, and the grove
has to live to feed the next batch.

You begin with 3,000 coppers, and the landlord wants 8,000 each 30 September. If by then you have
50,000 and the grove is in good health, he sells you the house, and you've won. You lose if you
can't pay him, or if you've killed half of his trees.

## Your first batch
Build the game, and start it. The seed chooses the weather, and is random if you leave it out. The
same seed and the same lines always give the same game.

    stet build
    tmp/main --seed 3

Type one command on each line. These order two spoonfuls of eggs for tomorrow, and set the stoves in
the two rooms that you'll need. Then `tend` picks leaves, feeds the worms and sleeps, day after day,
until a week has passed or something needs you.

    hatch 2
    warm nursery 25
    warm hall 25
    tend

It stops when the eggs hatch, and prints the day's notes and the morning's page:

     1 May  18° dry   No worms. Trees 104.0 kg.
    At dawn, batch 1 hatches: 2,000 worms, fine as eyelashes, in tray A in the
    nursery.

    == 2 May, year 1: 2,600 coppers ==
    Weather  18° dry today; then 15° dry, 15° dry, 11° dry
    Rooms    nursery A-B 25°, hall C-H 20°, loft I-J 24°, cellar K-L 18°
    Stoves   nursery 25° (12 today), hall 25° (unlit)
    Grove    107.9 kg in leaf, 7.9 kg to spare keeping 50%; health 85%
    Leaves   0 g in the basket, 36 g more needed; you can pick 20.0 kg
      Tray           Worms  Doing         Days  Silk  Full  Ration  Laid
      A     nursery  2,000  eating (1st)     0  fine   10%    36 g

Now tend for up to 30 days at a time. The worms outgrow their trays on 15 May and again on 21 May,
and each time `split` spreads them over empty ones.

    tend 30
    split
    tend 30
    split
    tend 30

By 26 May they're at their hungriest, and the page ends with a warning:

    ! Rain tomorrow will hold you to 8.0 kg, and the worms may need 9.0 kg. Pick
      extra today, though a quarter of it will wilt.

Pick ahead, and go on tending.

    pick 12kg
    tend 30

The cocoons are sold for you, on the night that the last worm finishes:

    The reeler grades batch 1: 2,000 cocoons from 2,000 eggs.
      2,000  fine  at 5  10,000
          0  fair  at 3       0
          0  poor  at 1       0
    She pays you 10,000 coppers.

    == 2 Jun, year 1: 11,022 coppers ==

There's time for three more batches this summer, and `plan` shows what the eggs that you've ordered
will take from the trees. To do a day's work yourself, use `pick`, `feed` and `next`. When worms get
out of step, `sort` them. `help` lists every command, and `guide` explains worms, warmth and trees.

## Taking a line back
`undo` takes back the last line that changed the game, however many days it took, and costs nothing.
Type it again for the line before, as far as the first morning, even in a game that you've loaded.
It plays the earlier lines again, so it takes as long as a load. There's no redo, and a win or a
loss ends the program at once.

## Saves
Every game keeps itself, in the folder `silkworm-saves` under the one where you start it. Its first
change names it `game-N`, and it's saved after each line that changes it, except the one that wins
or loses. To resume it, start like this:

    tmp/main --load game-1

That skips the welcome, and exits with 1 if it can't load. It can't be used with `--seed`.

| Command | What it does |
|-|-|
| `save`, `quit` | Tell you the game's name and how to resume it, or that it isn't saved. |
| `save NAME [over]` | Keeps a copy that further play never changes. `over` replaces one of that name. |
| `load NAME [over]` | Replaces the game in hand. `over` drops changes that aren't saved. |
| `saves` | Lists each save's name, date, year, purse and seed, and marks any that can't be loaded. |
| `forget NAME` | Deletes a save, unless the game in hand keeps itself under that name. |

A name is 1 to 20 letters a-z, digits or hyphens, and begins with a letter. Capitals don't matter,
and a copy's name can't begin with `game-`. A loaded `game-N` goes on under that name, and a loaded
copy gets a new `game-N` at its first change.

A save holds the seed and your moves, and loading plays them again. It's refused if it's damaged, or
if that doesn't give the same farm and notes, as may happen in another version. `saves` loads each
one to find out, which takes about a second for thirty three-year games.

## Known limits
- If you `split` a tray that has a lone worm, the reply names a second tray, which stays empty.
- On a failing disk, `save NAME over` can say "No copy was made" after it has replaced the copy.
- Ctrl-C or a kill ends the program without looking at the save, so it loses a game whose save
  another run has just removed or changed.
- A token feed lets nearly full worms linger for weeks, where a bare tray would starve them.
- `plan` doesn't say that worms won't finish by 30 September once they're spinning, unless there are
  others still to feed.
- The advice to `keep 35` takes no account of winter's toll on trees that are left under 50%, so
  following it late in September costs the grove some health.

## What's proved, and what's only tested
The compiler proves some rules for every game that could be played. Others are only tested, on
examples and on generated games. `stet prove` checks the proofs, `stet test --scripts` runs the
tests, and NOTES.md has the game's finer rules.

**Worms** are proved to grow by just what each one eats, and to get through a molt only by the
warmth of their own room. A molting worm eats nothing, and no eating worm lives through five days
running on a bare tray at 25° or more. How a tray's leaves are shared, and how other hardship
decides deaths and grades, are only tested.

**Splitting, merging and sorting** are proved never to change the number of worms, or their ages.
No split leaves a tray crowded while one of its worms would fit on another of its trays. That a
split is even, and that a sort moves the right worms, are only tested.

**Leaves** are proved to come off the trees, which lose just what you pick. Leaving more on a tree
never leaves it worse off, and one with at least half its crown loses no roots to a night or a
winter.

**Feeding** by `tend`, or by `feed` alone, is proved to give each tray its ration or the weight that
you named, if there are leaves enough. It takes nothing off a tray that you fed by name, and adds
nothing beyond that weight. Who goes short in a shortage, and how long a named weight is remembered,
are only tested.

**Tending** is proved never to go on, after its first day, into a day that has a warning of rain or
of too few leaves, or any warning that's new. The warning about picking is raised for just the trees
that `tend` would take below 35%. When the other warnings are raised, that any is printed, and that
`tend` stops for news, are only tested.

**The ledger** is proved to account for every worm that hatches, and to count each cocoon once. The
purse always matches what you've earned and spent, and never goes below zero.

**A refused line** is proved to change nothing in the game, and so is reading a page. `undo` is
proved to bring back exactly the game from before the last line of play that changed it.

**Saves** are proved to be replaced only by `over` or by a game keeping itself, and removed only by
`forget`. Once you've changed a game, `load` without `over` only drops it after reading its save
back, and `quit` and the end of input either read it back or try to write it. Which file is written,
what goes in it, and that a kill, a power cut or a failing disk leaves it whole, are only tested. So
is that a loaded game goes on as it would have, though each load checks the file's checksum and a
hash of the game that comes back.

**Crashes** are proved not to come from any line or save, short of earning a billion coppers or a
worm's age, hunger or strain passing 2^56. This supposes that memory doesn't run out, that output
can be written, and that some library code works as its authors say. No line of play can hang the
game, though saving and loading are only tested to finish. As it runs, the game stops a load that
takes too much time or memory, and is denied every file outside `silkworm-saves`.

**The rest** is only tested. That includes the numbers for weather, appetite and growth, that a line
is read and carried out as it's meant, the plan, and all that's printed. Scripted keepers test the
balance, and show that care wins, that stripping the trees loses and that sorting pays.
