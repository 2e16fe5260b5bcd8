#!/bin/sh
# Plays the built game, $PROGRAM, at sizes that the other tests don't reach.
set -e

# A good first year pays for 100 spoonfuls at once, which no grove could feed.
{
  printf 'hatch 2\nhatch 2 2 jun\nhatch 2 5 jul\nhatch 2 15 aug\n'
  printf 'warm nursery 25\nwarm hall 25\nkeep 35\n'
  for _ in $(seq 153); do printf 'split\ntend 1\n'; done
  printf 'hatch 100\nplan\n'
  for day in $(seq 153); do
    printf 'split\nsort a\ntend 1\n'
    if [ "$day" = 2 ]; then echo 'save crowd'; fi
  done
} | "$PROGRAM" --seed 1 > game
grep -q '100,000 worms' game
grep -q 'Starved to death' game
grep -q 'turns you out' game

# It was kept up to its last day, and ends the same way when it's loaded.
echo 'tend 1' | "$PROGRAM" --load game-1 > again
grep -q '== 30 Sep, year 2' again
test "$(tail -n 11 again)" = "$(tail -n 11 game)"

# Taking back a day and a split puts all of those worms in one tray, and a third undo in their eggs.
printf 'undo\nundo\nundo\n' | "$PROGRAM" --load crowd > undone
grep -q '^  A .* 100,000 ' undone
grep -q '100 spoonfuls on 2 May' undone

# A line of 10 MB, bytes that aren't text, and a last line with no ending.
{ head -c 10000000 /dev/zero | tr '\0' 'x'; printf '\n\377\376\nhatch 1'; } | "$PROGRAM" > odd
test "$(grep -c "That isn't a command" odd)" = 2
grep -q 'Batch 1 will hatch' odd
