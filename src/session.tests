// These tests type lines into one game, and read its replies. Shared helpers come first, and a
// model or a type of input that only one test uses is just above that test.
import ./calendar
import ./helpers { Few, FirstTrays, Move, hatched_game }
import ./room

// ## Helpers

// A test file can't share a method, so this is how the tests here call the shared function.
fn Session.say(edit self, lines: Str) -> Text { helpers.say(edit self, lines) }

// Today's warnings, as one line.
fn Session.warnings(self) -> Text { warnings(@farm).map(line => "{line.trim()}").join(" ") }

// The leaves on trays A and B, in milligrams.
fn Session.laid(self) -> List<Int> { @farm.house.trays[..2].map(tray => tray.leaves) }

// The worms in trays A and B.
fn Session.headcounts(self) -> List<Int> { @farm.house.trays[..2].map(tray => tray.worms.size) }

// Returns what the first batch sold for.
fn Session.tend_until_sale(edit self) -> Size {
  while @farm.batches[0].status != :sold { _ = @say("tend") }
  @farm.batches[0].value()
}

// It's 21 May, and tray A has 999 molting worms and one that's still eating.
fn straggler_game() -> Session {
  var game = hatched_game(1)
  _ = game.say("tend 18; pick; feed a 631.55g; next")
  game
}

// It's 27 May, with four spoonfuls in their fifth instar and little left to spare above keep 35.
fn big_game() -> Session {
  var game = Session.new(3)
  _ = game.say("hatch 4; warm nursery 25; warm hall 25; keep 35; next; tend 8; split; tend 5")
  expect game.say("split; tend 6; split; tend 5; tend 1").contains("== 27 May, year 1: 679 coppers")
  game
}

// It's 30 May, with 386 worms spinning and 614 that lack only a few mouthfuls.
fn nearly_finished_game() -> Session {
  var game = hatched_game(1)
  morning = game.say("tend 19; split; tend 8; pick; feed a 990g; feed b 990g; next")
  expect morning.contains("== 30 May")
  worms = game.farm.house.trays.flat_map(tray => tray.worms)
  expect worms.count(worm => worm.is_feeding()) == 614
  expect worms.count(worm => worm.phase() == :spinning) == 386
  game
}

// A game whose eggs have just hatched, with every stove lit.
fn rearing_game(seed: u64, spoons: Size, hatch_day: calendar.Day, keep: Int) -> Session {
  var game = Session.new(seed)
  for place in room.Room.all { _ = game.say("warm {place.name} 26") }
  day = 1 + hatch_day % 100
  _ = game.say("keep {keep}; hatch {spoons} {calendar.date_text(day)}; tend 153")
  game
}

type LowKeep = Int where 25 <= it <= 55

const picking_warning = "! Today's picking would leave trees living off their roots:"

// ## Pages, stoves and refusals

test "help lists undo" {
  var game = Session.new(3)
  expect game.say("help").contains("\n  undo  ")
}

test "the notes can be read back" {
  var game = Session.new(3)
  expect game.say("notes") == "There are no notes yet."
  _ = game.say("tend 3")
  expect game.say("notes 2").lines().map(line => line[..6]) == [" 2 May", " 3 May"]
}

test "the notes tell of a mixed tray, and of the molting worms that its leaves smothered" {
  var game = straggler_game()
  expect game.say("tend 1").lines()[..3] == [
    "21 May  15° dry   A mixed; ate 1 g. Trees 154.2 kg.",
    "        - Molting under fresh leaves: 999 in A.",
    "",
  ]
}

test "the plan says when there's nothing to plan for" {
  var game = Session.new(3)
  expect game.say("plan") == "There's nothing to feed, and there are no eggs on order."
}

test "setting a stove says what it will do, and the page lists those that are set" {
  var game = Session.new(3)
  expect game.say("warm hall 25") == "The hall will be kept at 25° whenever it has worms in it."
  expect game.say("hatch 1; warm nursery 25; next")
    .contains("\nStoves   nursery 25° (12 today), hall 25° (unlit)\n")
  expect game.say("warm nursery 32") == """
    The nursery is at 32° today, for 33 coppers of charcoal.
    ! The nursery is too hot for worms. The cellar is the coolest room.
    """
  expect game.say("warm nursery off") == "The nursery stove is off."
}

test "a line that's refused, or that only reads a page, changes nothing" {
  var game = Session.new(3)
  _ = game.say("hatch 1; hatch 1; warm nursery 25; next; pick; feed a 5g; keep 100")
  before = copy game
  for (line, reply) in [
    ("hatch 72057594037927936", "Eggs are 200 a spoonful"),
    ("hatch 1 2 may", "Eggs can't hatch before tomorrow."),
    ("cancel 1", "That isn't a batch"),
    ("cancel 72057594037927936", "That isn't a batch"),
    ("pick 1kg", "No tree has more than the 100%"),
    ("feed c 1g", "Tray C is empty."),
    ("split a c b", "Tray B already has worms"),
    ("split a c c", "Name each tray only once."),
    ("merge a nursery", "There's no empty tray"),
    ("sort a", "The worms in tray A are all in step."),
    ("give c", "Tray C is empty."),
    ("warm nursery 33", "A stove can be set"),
    ("tend 154", "Give a number of days"),
    ("next week", "Write it as: next"),
    ("quit now", "Write it as: quit"),
    ("plan", "Kept at 25°"),
    ("notes", " 1 May"),
  ] {
    expect game.say(line).starts_with(reply)
    expect game == before
  }
}

// ## Picking and feeding

test "picking from one tree says why it fell short" {
  var game = Session.new(3)
  expect game.say("pick 9kg from 8") == """
    You pick 7.3 kg, leaving tree 8 at 0%. The basket holds 7.3 kg. There was no
    more to take.
    ! Trees living off their roots: 8. Let them rest.
    """
  expect game.say("pick 1g from 8") == "Tree 8 is bare."
  expect game.say("pick 30kg from 1") == """
    You pick 12.8 kg, leaving tree 1 at 20%. The basket holds 20.0 kg. That's all
    that you can pick today.
    ! Trees living off their roots: 1 8. Let them rest.
    """
}

test "a tray that's fed by name before picking still gets its meal" {
  var game = hatched_game(1)
  expect game.say("feed a; look").contains(", 18 g more needed")
  morning = game.say("tend 1")
  expect morning.contains("ate 16 g. Picked 18 g") and not morning.contains("Not all had")
  expect morning.contains("== 3 May") and morning.contains("  fine  ")
}

test "a tray is made up to the weight that was named" {
  var game = hatched_game(1)
  expect game.say("pick 4g; feed a 10g; look").contains(", 6 g more needed")
  expect game.laid() == [4_000, 0]
  expect game.say("pick") == "You pick 6 g. The basket holds 6 g."
  expect game.say("feed") == "You lay 10 g on A."
  expect game.laid() == [10_000, 0]
  expect game.say("look").contains(" 0 g in the basket, 0 g more needed")
}

test "no more than a ration is owed, and a later request replaces an earlier one" {
  var game = hatched_game(1)
  expect game.say("feed a 5kg; look").contains(", 18 g more needed")
  expect game.say("feed a 0; look").contains(", 0 g more needed")
  morning = game.say("tend 1")
  expect morning.contains("Not all had their fill: A 0%.") and not morning.contains("Picked")
}

test "what's owed follows the stove, but what was laid stays" {
  var game = hatched_game(1)
  expect game.say("pick; feed a; warm nursery 28; look").contains(", 5 g more needed")
  expect game.say("pick; feed; look").ends_with("23 g  23 g")
  _ = game.say("warm nursery off; feed")
  expect game.laid() == [22_500, 0]
}

test "what's owed is paid from the trays that weren't fed by name" {
  var game = hatched_game(2)
  _ = game.say("split a b; pick 20g; feed")
  expect game.laid() == [10_000, 10_000]
  expect game.say("feed b; feed").ends_with("You lay 20 g on A B, which is 16 g too little.")
  expect game.laid() == [2_000, 18_000]
}

test "what's owed is paid in letter order" {
  var game = hatched_game(2)
  _ = game.say("split a b; feed b; feed a; pick 20g")
  expect game.say("feed") == "You lay 20 g on A B, which is 16 g too little."
  expect game.laid() == [18_000, 2_000]
  expect game.say("look").contains(", 16 g more needed")
}

test "tending leaves a fasting tray alone for one day only, and next feeds nobody" {
  var game = hatched_game(1)
  expect game.say("feed a 0; tend 1").contains("Not all had their fill: A 0%.")
  expect game.say("tend 1").contains("ate 16 g")
  expect game.say("next").contains("Not all had their fill: A 0%.")
}

test "unfed worms starve within the week, however near they are to spinning" {
  var game = nearly_finished_game()
  expect not game.say("look; next").contains("Starving")
  expect game.say("next").contains("! Starving: A B.")
  for (date, starved) in [("2 Jun", 20), ("3 Jun", 505), ("4 Jun", 614)] {
    expect game.say("next").contains("== {date}")
    expect game.farm.batches[0].starved == starved
  }

  batch = game.farm.batches[0]
  expect (batch.status, batch.cocoons(:fine), batch.value()) == (:sold, 386, 1_930)
}

test "worms that are fed at the first warning live, and their silk shows only what they wanted" {
  var game = nearly_finished_game()
  expect game.say("next; next").contains("! Starving: A B.")
  expect game.tend_until_sale() == 5_000
  expect calendar.date_text(game.farm.day) == "5 Jun"
  expect game.farm.batches[0].cocoons(:fine) == 1_000
}

// ## Rearranging

test "sort and merge show the trays, and give doesn't" {
  var game = straggler_game()
  _ = game.say("tend 1; undo")
  expect game.say("sort a") == """
    You sort tray A, lifting the odd ones into B, in the nursery.
      Tray           Worms  Doing           Days  Silk  Full  Ration  Laid
      A     nursery      1  eating (4th)      19  fine    1%     1 g
      B     nursery    999  molting to 5th    19  fine  200%     0 g
    ! Crowded: B. Type split to spread them out.
    """
  expect game.say("merge b cellar") == """
    You tip tray B into K, in the cellar.
      Tray           Worms  Doing           Days  Silk  Full  Ration  Laid
      A     nursery      1  eating (4th)      19  fine    1%     1 g
      K     cellar     999  molting to 5th    19  fine  200%     0 g
    ! Crowded: K. Type split to spread them out.
    ! The cellar is too cold for worms. Try: warm cellar 25
    """
  expect game.say("give k") == "A neighbor carries off 999 worms."
}

test "with no empty tray, split alone shows the trays, and naming one is refused" {
  var game = Session.new(3)
  _ = game.say("hatch 9; hatch 1; warm nursery 25; next; tend 3; split b c d e f g h i j k l")
  expect game.say("split") == """
    There's no empty tray left for A.
      Tray           Worms  Doing           Days  Silk  Full  Ration  Laid
      A     nursery  9,000  molting to 2nd     3  fine  113%     0 g
      B     nursery     91  molting to 2nd     3  fine    2%     0 g
      C     hall        90  molting to 2nd     3  fine    2%     0 g
      D     hall        91  molting to 2nd     3  fine    2%     0 g
      E     hall        91  molting to 2nd     3  fine    2%     0 g
      F     hall        91  molting to 2nd     3  fine    2%     0 g
      G     hall        91  molting to 2nd     3  fine    2%     0 g
      H     hall        91  molting to 2nd     3  fine    2%     0 g
      I     loft        91  molting to 2nd     3  fine    2%     0 g
      J     loft        91  molting to 2nd     3  fine    2%     0 g
      K     cellar      91  molting to 2nd     3  fine    2%     0 g
      L     cellar      91  molting to 2nd     3  fine    2%     0 g
    """
  expect game.say("split a") == "There's no empty tray to put them in."
}

test "a split leaves no tray crowded when one worm lags behind the rest" {
  var game = straggler_game()
  worms = game.farm.house.trays[0].worms
  expect (worms.count(worm => worm.is_molting()), worms.count(worm => worm.is_feeding()))
    == (999, 1)
  _ = game.say("split")
  expect game.headcounts() == [500, 500]
  expect game.farm.house.trays[..2].map(tray => tray.crowding()) == [100, 100]
  expect game.tend_until_sale() == 4_880
}

// ## Warnings

test "moving worms to a cold room is warned of before they're tended there" {
  var game = hatched_game(1)
  _ = game.say("tend 2")
  expect game.say("merge a cellar")
    .ends_with("! The cellar is too cold for worms. Try: warm cellar 25")
}

// Apart from the daily ones, `tend` doesn't stop for a concern that was there when it began, so
// each must have been shown.
test "no concern begins without a warning" (seed: u64, moves: List<Move>) {
  set_time_limit(120s)
  var game = Session.new(seed)
  _ = game.say("hatch 1; hatch 1; warm nursery 25; next")
  for move in moves {
    before = concerns(game.farm)
    reply = game.obey(move.command(game.farm.day)) catch _ { [] }
    if game.is_over() { return }
    if concerns(game.farm).any(concern => not before.has(concern)) {
      expect reply.join("\n").ends_with(warnings(game.farm).join("\n"))
    }
  }
}

test "the warnings count what's owed" {
  var game = hatched_game(1)
  expect not game.say("feed a 0; keep 100").contains("!")
  expect game.say("feed a 10g").contains("! The worms need 10 g more, and the grove can spare only")
  _ = game.say("split a b; pick 20kg from 1; feed a 0; feed b 20kg")
  expect game.say("feed a").contains("! The worms need 9 g more, and you can pick only 0 g")
}

test "a short grove is warned of before a short day's picking" {
  var game = big_game()
  expect game.say("keep 50") == """
    Keeping 50% on each tree, the grove can spare 0 g.
    ! The worms need 18.0 kg more, and the grove can spare only 0 g if you keep 50%
      on each tree. The roots can bear: keep 35
    ! The worms need 18.0 kg more, and you can pick only 8.0 kg today. Cooler worms
      want less.
    """
}

test "the rain warning says what worms in a hot room will need" {
  var game = Session.new(2)
  _ = game.say("hatch 2 1 jul; warm nursery 28; warm hall 28; tend 153")
  while calendar.date_text(game.farm.day) != "20 Jul" { _ = game.say("split; tend 1") }
  expect game.say("split; look").contains("the worms may need 11.3 kg")
  expect game.say("tend 1").contains("11.3 kg more needed")
}

test "rain is warned of just when the worms will need more than it lets you pick" (
  seed: u64,
  spoons: Few,
  hatch_day: calendar.Day,
  stove: room.Setting,
) {
  set_time_limit(120s)
  var game = Session.new(seed)
  _ = game.say("keep 35; warm nursery {stove}; warm hall {stove}")
  _ = game.say("hatch {spoons} {calendar.date_text(hatch_day)}")
  while game.farm.day < min(hatch_day + 30, calendar.last_day) {
    _ = game.say("split")
    warned = game.warnings()
    _ = game.say("tend 1")
    need = room.all_trays().sum(id => game.farm.ration(id))
    if game.farm.weather(game.farm.day).is_wet and need > 8_000_000 {
      expect warned.contains("the worms may need {wording.weight(need)}.")
    } else {
      expect not warned.contains("Rain tomorrow")
    }
  }
}

test "the warning about today's picking follows the keep, and leaves out trees that are draining" {
  var game = big_game()
  morning = game.say("tend")
  expect morning.contains("== 28 May") and not morning.contains("roots")
  expect game.say("keep 34").contains("{picking_warning} 1 2 3 4 5 6 7 8. To")
  picked = game.say("pick 4kg from 8")
  expect picked.contains("{picking_warning} 1 2 3 4 5 6 7. To")
  expect picked.contains("! Trees living off their roots: 8.")
  expect game.say("keep 35").contains("the grove can spare only")
  page = game.say("look")
  expect page.contains("! Trees living off their roots: 8.") and page.count("roots") == 1
}

type Kilograms = Int where 0 <= it <= 12
type TreeNumber = Int where 1 <= it <= 8

type Chore =
  | keep(LowKeep)
  | pick(Kilograms)
  | pick_from(Kilograms, TreeNumber)
  | feed(FirstTrays, Kilograms)
  | tend(Few)

fn Chore.line(self) -> Text {
  match self {
    :keep(percent) => "keep {percent - 10}"
    :pick(amount) => "pick {amount}kg"
    :pick_from(amount, tree) => "pick {amount}kg from {tree}"
    :feed(id, amount) => "feed {room.letter(id)} {amount}kg"
    :tend(days) => "tend {days}"
  }
}

// The trees that a reply's warning about today's picking names, counted from 1.
fn warned_trees(reply: Str) -> List<Int> {
  rest = reply.cut_text(picking_warning).1 else return []
  rest.cut('.').0.words().filter_map(word => word.to_int())
}

// The same for the trees that the daily round really takes below 35%.
fn drained_trees(before: Farm) -> List<Int> {
  var after = copy before
  after.pick_and_feed()
  var numbers = List<Int>()
  for id, tree in before.grove.trees {
    line = 35 * tree.crown
    if 100 * tree.leaves >= line and 100 * after.grove.trees[id].leaves < line {
      numbers.push(id + 1)
    }
  }

  numbers
}

test "tend only picks a tree below 35% after a warning, which names no other tree" (
  seed: u64,
  hatch_day: calendar.Day,
  keep: LowKeep,
  chores: List<Chore>,
) {
  set_time_limit(120s)
  var game = rearing_game(seed, 5, hatch_day % 10, keep - 10)
  _ = game.say("split; tend 1;".repeat(21))
  var warned = warned_trees(game.say("look"))
  for chore in chores + List.filled(4, :tend(3)) {
    var model = copy game
    reply = game.say(chore.line())
    while model.farm.day < game.farm.day {
      expect drained_trees(model.farm).all(tree => warned.has(tree))
      _ = model.say("tend 1")
    }

    if game.farm.batches[0].status == :sold { return }
    if chore is :tend(_) or reply.contains("! ") { warned = warned_trees(reply) }
    expect warned_trees(game.say("look")) == drained_trees(game.farm)
  }
}

// ## Where tending stops

test "tending stops for a hatching, after a week, and for a new concern" {
  var game = Session.new(3)
  _ = game.say("hatch 4 3 may; warm nursery 25; tend")
  expect game.farm.day == 2
  _ = game.say("tend")
  expect game.farm.day == 9
  expect game.say("tend 30").ends_with("! Crowded: A. Type split to spread them out.")
  expect game.farm.day == 10

  // A concern that the player has seen doesn't stop it again.
  _ = game.say("tend 3")
  expect game.farm.day == 13
}

test "tending stops as soon as worms die" {
  var game = hatched_game(1)
  _ = game.say("next; next; feed a 0")
  known = concerns(game.farm)
  expect game.say("tend").contains("Starved to death: 10 in A.")
  expect game.farm.day == 4 and concerns(game.farm) == known
}

test "tending stops on each morning that the grove is short" {
  var game = big_game()
  first = game.say("tend")
  expect first.contains("== 28 May")
  expect first.contains("The worms need 18.0 kg more, and the grove can spare only 14.7 kg")
  second = game.say("tend")
  expect second.contains("== 29 May, year 1: 515 coppers ==")
  expect second.contains("The worms need 17.0 kg more, and the grove can spare only 3.2 kg")
  _ = game.say("keep 20")
  expect game.tend_until_sale() == 19_146
}

test "tending stops for a second day's warning of rain" {
  var game = Session.new(4)
  _ = game.say("hatch 2; warm nursery 25; keep 35; next; split a b; tend 19; split; warm hall 25")
  _ = game.say("tend 2; warm nursery 27; warm hall 27; pick 20kg")
  first = game.say("look")
  expect first.contains("== 23 May") and first.contains("! Rain tomorrow")
  second = game.say("tend")
  expect second.contains("== 24 May, year 1: 1,952 coppers ==")
  expect second.contains(" 7.2 kg in the basket") and second.contains("! Rain tomorrow")

  // An action doesn't repeat it.
  expect not game.say("pick 8kg").contains("!")
  third = game.say("tend 1")
  expect third.contains(" 3.6 kg in the basket") and not third.contains("!")
}

test "tending stops before it picks trees below 35%, and then goes on if it's asked to" {
  var game = big_game()
  expect not game.say("keep 20; look").contains("roots")
  first = game.say("tend")
  expect first.contains("== 28 May") and first.contains(" 84.7 kg in leaf")
  expect first.contains("health 92%")
  expect first.ends_with("\n{picking_warning} 1 2 3 4 5 6 7 8. To\n  spare them: keep 35")
  second = game.say("tend")
  expect second.contains("Picked 18.0 kg") and second.contains("== 29 May")
  expect second.contains("! Trees living off their roots: 1 2 3 4 5 6 7 8.")
  expect not second.contains(picking_warning)
}

type Spoons = Int where 1 <= it <= 6

// The model tends a day at a time, and reads each morning's notes and warnings.
test "tending stops just for news, a new warning, or any of rain or of too few leaves" (
  seed: u64,
  spoons: Spoons,
  hatch_day: calendar.Day,
  keep: LowKeep,
) {
  set_time_limit(120s)
  news = ["Starved to death", "Sickened and died", "The reeler", "is over", "is dead"]
  daily = ["Rain tomorrow", "the grove can spare only", "you can pick only"]
  var game = rearing_game(seed, spoons, hatch_day, keep)
  while game.farm.batches[0].status != :sold {
    _ = game.say("split")
    var model = copy game
    loop {
      known = concerns(model.farm)
      notes = model.say("tend 1")
      if news.any(words => notes.contains(words))
          or daily.any(words => model.warnings().contains(words))
          or concerns(model.farm).any(concern => not known.has(concern)) {
        break
      }
    }

    _ = game.say("tend 153")
    expect game.farm.day == model.farm.day
  }
}

// ## The season's end

test "on the season's last night, unfinished worms are given away and the rent is paid" {
  var game = Session.new(3)
  _ = game.say("hatch 2; warm nursery 25; warm hall 25;" + "tend; split;".repeat(7))
  _ = game.say("hatch 1 29 sep; tend 153")
  expect game.say("next").contains("\nWeather  21° dry today, the season's last day\n")
  expect game.say("next").starts_with("""
    30 Sep  21° dry   A eating (1st). Trees 199.0 kg.
            - Not all had their fill: A 0%.
    Batch 2 is over, without a single cocoon.

    The season is over. You give away 1,000 worms that didn't finish. The landlord
    walks the grove, puts its health at 100%, and counts your 10,810 coppers. He
    takes 8,000 in rent, and says that the house is still for sale, at 50,000, to
    anyone who has the grove at 60%. Winter passes.

    == 1 May, year 2: 2,810 coppers ==
    """)
}

test "a keeper who raises nothing is turned out" {
  var game = Session.new(3)
  expect game.say("tend 153").contains("He turns you out.")
  expect game.is_over()
}

test "tending stops for each tree's death, and a keeper who kills half of them is turned out" {
  strip = "pick 20kg from 8; pick 20kg from 7; next; pick 20kg from 6; next; pick 20kg from 5"
  dead = "has spent its roots, and is dead."
  var game = Session.new(3)
  _ = game.say("{strip}; tend 50; {strip}")
  expect game.say("tend 153").contains("\nTree 7 {dead}\nTree 8 {dead}\n\n== 19 Jul, year 1")
  expect game.say("tend 153").contains("\nTree 6 {dead}\n\n== 21 Jul, year 1")
  expect game.say("tend 153").contains("\nTree 5 {dead}\n\n== 22 Jul, year 1")
  expect game.say("tend 153").ends_with("""
    The season is over. The landlord walks the grove, puts its health at 50%, and
    counts your 3,000 coppers. Half of his trees are dead. He turns you out.

    The ledger is blank. Try: hatch 2
    """)
}

// ## Steps, and replaying them

test "a line that leaves everything as it was isn't a step" {
  var game = Session.new(3)
  _ = game.say("look; hatch 0; cancel 1; keep 50; warm hall off; pick; pick 0; feed; split")
  expect game.steps == []
  _ = game.say("keep 40; keep 40; tend 2; next")
  expect game.steps == [:act(:keep(40)), :tend_for(2), :next]
}

test "tending that stops early is recorded as the days that passed" {
  var game = Session.new(3)
  _ = game.say("hatch 1 4 may; tend 30")
  expect game.steps.last() == :tend_for(3)
}

test "steps that break the rules, or go on to the end, can't be replayed" {
  expect Session.replay(3, [:act(:hatch(16, 1))]) is none
  expect Session.replay(3, List.filled(152, :next)) is not none
  expect Session.replay(3, List.filled(each(153, 154), :next)) is none
  expect Session.replay(3, [:tend_for(150), :tend_for(2)]) is not none
  expect Session.replay(3, [:tend_for(150), :tend_for(each(3, 4, 153))]) is none
}

test "replaying a game's steps gives the same game" (seed: u64, moves: List<Move>) {
  set_time_limit(120s)
  var game = Session.new(seed)
  _ = game.say("hatch 1; hatch 1; warm nursery 25; next")
  for move in moves {
    _ = game.obey(move.command(game.farm.day)) catch _ { [] }
    if game.is_over() { break }
  }

  expect Session.replay(seed, game.steps) == if game.is_over() { none } else { some(game) }
}

// ## Undo

test "undo is refused with nothing to take back, or with a word after it" {
  var game = Session.new(3)
  expect game.say("undo") == "There's nothing to take back."
  expect game == Session.new(3)
  game = hatched_game(1)
  expect game.say(each("undo 2", "undo all", "undo undo")) == "Write it as: undo"
  expect game == hatched_game(1)
}

test "undo takes back every day of a line, with its notes" {
  var game = hatched_game(1)
  (page, notes) = (game.say("look"), game.say("notes"))
  tended = game.say("tend 5")
  expect tended.contains("== 7 May, year 1: 2,683 coppers ==")
  expect game.say("UNDO") == "You think better of it.\n{page}"
  expect page.contains("== 2 May, year 1: 2,800 coppers ==") and page.contains("107.9 kg in leaf")
  expect game.farm.house.trays[0].worms.count(worm => worm.age == 0) == 1_000
  expect game.say("notes") == notes
  expect notes.starts_with(" 1 May") and notes.contains("batch 1 hatches") and game.diary.size == 1
  expect game.say("tend 5") == tended
}

test "each undo takes back the line before" {
  var game = hatched_game(1)
  _ = game.say("tend 19; split; give b; undo")
  expect game.headcounts() == [500, 500] and game.farm.batches[0].given_away == 0
  page = game.say("undo")
  expect game.headcounts() == [1_000, 0] and page.contains(" 200% ")
  expect page.contains("== 21 May, year 1: 2,425 coppers ==") and page.contains("! Crowded: A.")
  expect game.say("undo").contains("== 2 May")
}

test "undo puts back what was laid on a tray, and what it was owed" {
  var game = hatched_game(1)
  _ = game.say("pick 4g; feed a 10g; split a")
  expect game.say("undo").contains(" 0 g in the basket, 6 g more needed")
  expect game.headcounts() == [1_000, 0] and game.laid() == [4_000, 0]
  morning = game.say("tend 1")
  expect morning.contains("ate 10 g. Picked 10 g") and morning.contains("A 62%")
}

test "undo puts the leaves back on the trees, and gives back the day's picking" {
  var game = Session.new(3)
  _ = game.say("keep 0; pick 20kg")
  expect game.say("undo").contains("104.0 kg in leaf, 104.0 kg to spare keeping 0%")
  expect game.say("pick 20kg") == "You pick 20.0 kg. The basket holds 20.0 kg."
}

test "undo takes back a winter, and its rent" {
  var game = Session.new(3)
  _ = game.say("hatch 2; warm nursery 25; warm hall 25;" + "tend; split;".repeat(7))
  before = copy game
  expect game.say("tend 153").contains("== 1 May, year 2")
  _ = game.say("undo")
  expect game == before
}

type Turn = play(Move) | undo

// The model keeps a whole copy of the game from before each change.
test "undo brings back the game from before each line that changed it" (
  seed: u64,
  turns: List<Turn>,
) {
  set_time_limit(120s)
  opening: List<Turn> = [:play(:hatch(1)), :play(:hatch(1)), :play(:tend(1))]
  var game = Session.new(seed), earlier = List<Session>()
  for turn in opening + turns {
    before = copy game
    if turn is :play(move) {
      _ = game.obey(move.command(game.farm.day)) catch _ { [] }
      if game.is_over() { return }
      if game.farm != before.farm { earlier.push(before) }
    } else if earlier.pop() is some(expected) {
      expect game.respond("undo")[1..] == pages.morning(expected.farm)
      expect game == expected and game.farm.to_bytes() == expected.farm.to_bytes()
    } else {
      expect game.say("undo") == "There's nothing to take back."
      expect game == before
    }
  }
}
