import ./helpers { FirstTrays, hatched_farm }

fn Farm.reply(edit self, line: Str) -> Text {
  :act(action) = command.parse(line, @day) else panic("{line} isn't an action")
  lines = perform(edit self, action) catch refusal { return explain(refusal, self) }
  lines.join(" ")
}

test "ordering eggs tells you what they'll eat, and if they're too late" {
  var farm = Farm.new(1)
  expect farm.reply("hatch 3 10 may")
    == "Batch 1 will hatch on 10 May, for 600 coppers. At 25°, the house's hungriest day will be 31 May, at 13.5 kg."
  expect farm.reply("hatch 1 20 sep")
    .ends_with("But 1,000 worms won't finish before the season ends.")
  expect farm.reply("hatch 12") == "Eggs are 200 a spoonful, and you have 2,200 coppers."
  expect farm.reply("cancel 2") == "Batch 2 is canceled, and you have 2,400 coppers."
}

test "pick and feed say what they did" {
  var farm = hatched_farm(2)
  expect farm.reply("feed") == "The basket is empty. Pick some leaves first."
  expect farm.reply("pick 30g") == "You pick 30 g. The basket holds 30 g."
  expect farm.reply("feed") == "You lay 30 g on A, which is 6 g too little."
  expect farm.reply("pick from 2") == "You pick 6 g, leaving tree 2 at 53%. The basket holds 6 g."
  expect farm.reply("feed") == "You lay 36 g on A."
  expect farm.reply("feed a 0") == "Tray A has 0 g for today. Its ration is 36 g."
  expect farm.reply("feed") == "No tray is due any leaves today."
}

test "a bare split relieves every crowded tray" {
  var farm = hatched_farm(2)
  expect farm.reply("split") == "No tray is crowded. To split one anyway, name it."
  while farm.house.trays[0].crowding() <= 100 {
    for line in ["pick", "feed"] { _ = farm.reply(line) }
    _ = farm.pass_night()
  }

  expect farm.reply("split").starts_with("You spread tray A over A B.")
  expect farm.house.trays.all(tray => tray.crowding() <= 100)
}

test "a split relieves a tray that holds both large worms and small ones" {
  var farm = hatched_farm(2)
  _ = farm.reply("split a c d e")
  for line in ["give d", "give e", "warm hall 25", "hatch 2 21 may"] { _ = farm.reply(line) }
  while farm.day < 20 {
    for line in ["pick", "feed"] { _ = farm.reply(line) }
    _ = farm.pass_night()
  }

  // Tray A gets 1,000 worms that are molting to the fifth instar, and then 2,000 hatchlings.
  for line in ["merge c a", "merge b a"] { _ = farm.reply(line) }
  expect farm.reply("split").starts_with("You spread tray A over A-C.")
  expect farm.house.trays[..3].map(tray => tray.crowding()) == [70, 70, 70]
}

test "feed doesn't take credit for a tray that was fed by name" {
  var farm = hatched_farm(2)
  for line in ["split a", "pick 18g", "feed a"] { _ = farm.reply(line) }
  expect farm.reply("feed") == "The basket is empty. Pick some leaves first."
  _ = farm.reply("pick 10g")
  expect farm.reply("feed") == "You lay 10 g on B, which is 8 g too little."
}

test "pick doesn't say that nothing is needed while a tray is short" {
  var farm = hatched_farm(2)
  expect farm.reply("pick 0") == "You pick 0 g. The basket holds 0 g."
  expect farm.reply("feed a") == "Tray A has 0 g for today. Its ration is 36 g."
  expect farm.reply("pick") == "You pick 36 g. The basket holds 36 g."
  expect farm.reply("pick").starts_with("Nothing needs picking.")
  _ = farm.reply("feed a 35g")
  expect farm.reply("pick")
    == "Only trays that you fed by hand are short: A. To give them more, pick a weight and feed each by name."
}

type Grams = Int where 0 <= it <= 40

test "pick and feed tell the truth about the trays, whichever were fed by name" (
  picked: Grams,
  by_name: List<(FirstTrays, Grams)>,
) {
  var farm = hatched_farm(2)
  for line in ["split a b c", "warm hall 25", "pick {picked}g"] { _ = farm.reply(line) }
  for (id, grams) in by_name { _ = farm.reply("feed {letter(id)} {grams}g") }

  var picker = copy farm
  is_content = picker.reply("pick").starts_with("Nothing needs picking.")
  had = farm.house.trays.map(tray => tray.leaves)
  said = farm.reply("feed")
  expect is_content == all_trays().all(id => farm.house.trays[id].leaves >= farm.ration(id))

  served = all_trays().filter(id => {
    leaves = farm.house.trays[id].leaves
    if by_name.any(feed => feed.0 == id) { leaves != had[id] } else { leaves > 0 }
  })

  if served.is_empty() {
    expect not said.starts_with("You lay")
  } else {
    laid = served.sum(id => farm.house.trays[id].leaves)
    expect said.split_in(ascii_set(",.")).first() == "You lay {weight(laid)} on {letters(served)}"
  }
}

type Chore =
  | pick(Grams)
  | feed(FirstTrays, Grams?)
  | feed_all
  | warm(Setting)
  | merge(FirstTrays, FirstTrays)
  | split(FirstTrays, FirstTrays)
  | give(FirstTrays)
  | tend

// What the keeper has asked for today. A tray that was named without a weight has no limit.
type Asked = Map<TrayId, Int>

fn due(farm: Farm, asked: Asked, id: TrayId) -> Int {
  min(farm.ration(id), asked.get(id) else Int.max_value())
}

// Checks `feed` by sharing out the loose leaves, a named tray at a time.
fn check_feeding(before: Farm, after: Farm, asked: Asked) {
  others = all_trays().filter(id => not asked.has(id))
  var loose = before.house.basket + others.sum(id => before.house.trays[id].leaves)
  for id in all_trays().filter(id => asked.has(id)) {
    had = before.house.trays[id].leaves
    paid = (due(before, asked, id) - had).clamp(0, loose)
    expect after.house.trays[id].leaves == had + paid
    loose -= paid
  }

  expect after.house.basket == max(loose - others.sum(id => before.ration(id)), 0)
  lacking = all_trays().sum(id => max(due(after, asked, id) - after.house.trays[id].leaves, 0))
  expect (before.shortfall(), after.shortfall()) == (lacking, lacking)
}

// `tend` fills every tray if the leaves can be had, and otherwise picks all that it can and feeds.
fn check_tending(take before: Farm, after: Farm, asked: Asked) {
  had = before.house.trays.map(tray => tray.leaves)
  full = all_trays().map(id => max(due(before, asked, id), if asked.has(id) { had[id] } else { 0 }))
  needed = max(full.sum() - had.sum() - before.house.basket, 0)
  picked = before.pick(needed, none) catch _ { 0 }
  expect after.grove == before.grove
  check_feeding(before, after, asked)
  if picked == needed {
    for id, tray in after.house.trays { expect tray.leaves == full[id] }
  }
}

test "every tray gets what it's due and no more, in whatever order the chores are done" (
  chores: List<Chore>,
) {
  set_time_limit(120s)
  var farm = hatched_farm(2), asked = Asked()
  for line in ["split a b c", "warm hall 25"] { _ = farm.reply(line) }
  for chore in chores + [:tend] {
    before = copy farm
    match chore {
      :pick(grams) => _ = farm.reply("pick {grams}g")
      :warm(degrees) => _ = farm.reply("warm nursery {degrees}")
      :feed(id, grams) => {
        farm.feed_by_name(id, grams.map(count => 1000 * count)) catch _ { continue }
        asked[id] = grams.map(count => 1000 * count) else Int.max_value()
      }
      :merge(from, to) => {
        _ = farm.merge(from, :tray(to)) catch _ { continue }
        asked.retain((id, _) => id != from and id != to)
      }
      :split(from, to) => {
        farm.split(from, [to]) catch _ { continue }
        _ = asked.swap_remove(from)
      }
      :give(id) => {
        _ = farm.give_away(id) catch _ { continue }
        _ = asked.swap_remove(id)
      }
      :feed_all => {
        farm.feed_rations()
        check_feeding(before, farm, asked)
      }
      :tend => {
        farm.pick_and_feed()
        check_tending(before, farm, asked)
        _ = farm.pass_night()
        if farm.standing != :renting { return }
        asked = Asked()
      }
    }
  }
}
