import codec
import sim
import ./helpers { hatched_game, say }

// It has every kind of step, and stops in the middle of a day, with a tray still owed leaves.
fn busy_game() -> Session {
  var game = Session.new(3)
  _ = say(
    edit game,
    "hatch 2; hatch 1 2 jun; hatch 1 5 jul; cancel 2; warm nursery 25; warm hall 24; keep 40; next;"
      + "tend 9; tend 6; split; tend 2; pick 1kg from 2; feed; next; tend 3; sort a;"
      + "split a k; split b loft; merge k l; give l; warm hall off; pick 4g; feed a 10g",
  )
  game
}

fn contents_of(game: Session) -> Contents {
  Contents {
    rules_version,
    seed: game.farm.seed,
    steps: game.steps,
    fingerprint: fingerprint(game),
  }
}

fn forged(contents: Contents) -> List<u8> { seal(bytes.encode(contents)) }

test "everything comes back, even in the middle of a day" {
  game = each(Session.new(u64.max_value()), busy_game())
  expect decode(encode(game)) == game
}

// The busy game, as the first version saved it.
fn first_version_save() -> List<u8> {
  hex = "6361572584019dfcace9ecf7fe7826c1c168c265be0201c1c168c265be011820c1c168c265be011841c1c168"
    + "c1759a01c1c168c2c2e7c073101819c1c168c2c2e7c08c6f1818c1c168c1337a1828c05ed1c083ddc083ddc0"
    + "83ddc083ddc083ddc083ddc083ddc083ddc083ddc083ddc083ddc083ddc083ddc1c168c05366c083ddc083dd"
    + "c1c168c2b9171a40420f01c1c168c0ea84c05ed1c083ddc083ddc083ddc1c168c2facc00c0345bc1c168c236"
    + "0e00410ac1c168c26ec101c0fe7ec1c168c251ff0ac1adc80bc1c168c150b40bc1c168c2c2e7c08c6fe0c1c1"
    + "68c2b91719a00fe0c1c168c210cd0019102701031f332de5383f23aa5a"
  codec.from_hex(hex) else panic("it's hex")
}

// If this fails, the players' saves have stopped loading. If that's meant, raise `rules_version`.
test "a save from the first version still loads" {
  (loaded, game) = (decode(first_version_save()), busy_game())
  expect loaded.farm == game.farm and loaded.diary == game.diary and not loaded.has_quit
  expect loaded.steps == game.steps.flat_map(step => {
    if step is :tend_for(days) { List.filled(days, Step.tend) } else { List.filled(1, step) }
  })
}

test "a save from the first version goes back a day at a time, and its later lines whole" {
  var game = decode(first_version_save())
  for _ in 0..3 { _ = game.respond("tend 3") }
  expect game.steps.last() == :tend_for(3)
  game = decode(encode(game))
  for _ in 0..3 { _ = game.respond("undo") }
  expect encode(game) == first_version_save()

  while game.steps.last() is some(step) {
    expected_day = if step is :act(_) { game.farm.day } else { game.farm.day - 1 }
    _ = game.respond("undo")
    expect game.farm.day == expected_day
  }

  expect game == Session.new(3)
}

test "an older save still loads, though its tending went on where it would now stop" {
  hex = "8f957be484019dfcace9ecf7fe6fc1c168c265be0401c1c168c2c2e7c073101819c1c168c2c2e7c08c6f1819"
    + "c1c168c1337a1823c05ed1c1116b08c1c168c05366c1116b05c1c168c05366c1116b06c1c168c05366c1116b"
    + "05c1116b01c1116b01c1116b0201031f58029f954f6a5234"
  game = decode(codec.from_hex(hex) else panic("it's hex"))
  expect (game.farm.day, game.farm.purse, game.steps.last()) == (29, 416, some(:tend_for(2)))
}

test "an older save is refused if its split left a tray crowded for nothing" {
  hex = "47f73a2984019dfcace9ecf7fe68c1c168c265be0101c1c168c2c2e7c073101819c05ed1c1116b12c1c168c2"
    + "b917e0e0c1c168c210cd001afea209c05ed1c1c168c0536601031fc33a2e19edf5135b"
  expect decode(codec.from_hex(hex) else panic("it's hex")) fails Flaw.unresumable
}

test "a save that's cut at any length, or has any byte changed to any other, is damaged" {
  file = encode(hatched_game(1))
  for at in 0..file.size {
    expect decode(file[..at]) fails Flaw.damaged
    for flipped in 1..=255 {
      var changed = copy file
      changed[at] ^= u8(flipped)
      expect decode(changed) fails Flaw.damaged
    }
  }

  expect decode(file + [0]) fails Flaw.damaged
}

test "a whole save that wouldn't come back exactly is refused" {
  honest = contents_of(hatched_game(1))
  expect decode(forged(honest)).farm.purse == 2_800
  var lost = Session.new(3)
  _ = say(edit lost, "tend 153")
  contents = each(
    Contents { ..honest, rules_version: rules_version + 1 },
    Contents { ..honest, seed: 4 },
    Contents { ..honest, steps: honest.steps + [:next] },
    Contents { ..honest, steps: honest.steps + [:act(:hatch(15, 9))] },
    contents_of(lost),
  )
  expect decode(forged(contents)) fails Flaw.unresumable
}

test "a sealed file that isn't a save is refused" (body: List<u8>) {
  expect decode(seal(body + [0])) fails Flaw.unresumable
}

test "whatever steps a file has, it's refused or is the game that they play" (
  seed: u64,
  steps: List<Step>,
) {
  game = Session.replay(seed, steps)
  file = forged(Contents { ..contents_of(game else Session.new(seed)), steps })
  if game is none {
    expect decode(file) fails Flaw.unresumable
  } else {
    expect decode(file) == game
  }
}

test "a save that needs too much memory is refused, and the program goes on" {
  sim.allow_panics(1)
  var game = Session.new(3)
  _ = say(edit game, "hatch 15; next")
  file = encode(game)
  expect decode(file, tasks.Limits { memory: 100_000 }) fails Flaw.too_long
  expect decode(file).farm.day == 1
}
