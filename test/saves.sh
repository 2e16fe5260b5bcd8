#!/bin/sh
# Tries the built game, $PROGRAM, on a real disk: odd files, and many games at once.
set -e

printf 'hatch 1\nnext\nsave good\n' | "$PROGRAM" --seed 3 > played
cp silkworm-saves/good.save outside
ln -s ../outside silkworm-saves/link.save
mkfifo silkworm-saves/pipe.save
mkdir silkworm-saves/folder.save
truncate -s 20G silkworm-saves/huge.save

# None of them loads, and a link isn't followed to write or to remove.
printf 'load link\nload pipe\nload folder\nload huge\nsaves\n' | "$PROGRAM" > odd
test "$(grep -c "can't be loaded" odd)" = 8
printf 'save link over\nsave pipe over\nforget link\nforget pipe\nforget folder\nforget huge\n' \
  | "$PROGRAM" > tidied
cmp outside silkworm-saves/good.save
test "$(ls -A silkworm-saves | paste -sd " " -)" = 'game-1.save good.save'

# If one of them takes a running game's name, it's left alone, and the game gets another.
for odd in 'ln -s ../outside' mkfifo mkdir 'truncate -s 5M'; do
  rm -r silkworm-saves
  {
    printf 'hatch 1\nsave ready\n'
    for _ in $(seq 300); do
      if [ -f silkworm-saves/ready.save ]; then break; fi
      sleep 0.1
    done
    rm silkworm-saves/game-1.save
    $odd silkworm-saves/game-1.save
  } | "$PROGRAM" --seed 3 > displaced
  grep -q 'so this game is now game-2' displaced
  cmp silkworm-saves/ready.save silkworm-saves/game-2.save
  echo 'load game-1' | "$PROGRAM" | grep -q "can't be loaded"
done

# Twelve games at once each get a name, and keep it.
rm -r silkworm-saves
for seed in $(seq 12); do
  printf 'keep 40\nnext\nnext\nnext\n' | "$PROGRAM" --seed "$seed" > "run$seed" &
done
wait
echo saves | "$PROGRAM" | grep '^  game-' > listed
test "$(grep -c ' 4 May ' listed)" = 12
test "$(awk '{ print $NF }' listed | sort -n)" = "$(seq 12)"
