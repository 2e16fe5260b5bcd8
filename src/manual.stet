// What the game says about itself.
import ./batch { eggs_per_spoon, spoon_price }
import ./command { Verb }
import ./farm {
  dead_trees_to_evict, dry_day_picking, health_to_buy, house_price, rent, wet_day_picking,
}
import ./grove { draining_below, thriving_from }
import ./room { Room }
import ./wording { Lines, columns, hanging, paragraph, weight }
import ./worm { Grade, Instar, chilly_below, stifling_above }

pub fn welcome(seed: u64, has_saves: Bool) -> Lines {
  title: Lines = ["A HOUSE FULL OF SILKWORMS (seed {seed})", ""]
  opening: Lines = [
    "",
    "Type help for the commands, and guide for the craft. A fair way to begin:",
    "  hatch 2",
    "  warm nursery 25",
    "  warm hall 25",
    "  tend",
  ]
  resuming: Lines = [
    "",
    "You have saved games. Type saves to list them, and load NAME to pick one up.",
  ]
  title
    + paragraph(
      "You have rented a house with twelve trays and eight mulberry trees. Each 30 September the "
        + "landlord wants {rent.with_commas()} coppers, or he'll sell you the place for "
        + "{house_price.with_commas()} if the grove's health is at least {health_to_buy}%."
    )
    + opening
    + if has_saves { resuming } else { [] }
}

pub fn help() -> Lines {
  columns("ll", Verb.all.map(verb => row(verb.usage, verb.summary))) + topic(
    "Saves",
    """
      Each game keeps itself as game-N in the folder silkworm-saves, after every change but the
      one that wins or loses. To resume one, type load NAME, or start with --load NAME. Type save
      alone for this game's name. Name a copy with 1 to 20 letters, digits or hyphens, beginning
      with a letter, but not with game-. Playing on never changes a copy.
      """,
  )
}

fn row(first: Str, second: Str) -> List<Text> { [first, second] }

pub fn guide() -> Lines {
  charcoal = Room.all.map(room => "{room.name} {room.charcoal}").join(", ")
  prices = Grade.all.map(grade => "{grade.name} {grade.price}").join(", ")
  var lines = topic(
    "Worms",
    """
      A spoonful is {eggs_per_spoon.with_commas()} eggs, and costs {spoon_price}. At 25° a worm eats
      through five instars, with a two-day fast to molt after each of the first four, and has spun
      its cocoon on the 31st day. It moves on only when it has eaten enough. For one spoonful:
      """,
  )
  lines += appetites()
  lines += topic(
    "Hunger",
    """
      On a bare tray at 25°, an unfed worm starves within five days, and a weak one in three,
      however little it has left to eat. A cool one lasts longer. Molting and spinning worms need
      no food.
      """,
  )
  lines += topic(
    "Warmth",
    """
      Worms live fastest at {stifling_above}°, at about half speed at 20°, and not at all at 13°.
      Below {chilly_below}° and above {stifling_above}° they suffer. Stoves only warm. Each degree
      costs, a day: {charcoal}. The loft bakes in summer, and the cellar stays cool.
      """,
  )
  lines += topic(
    "Trays",
    """
      When leaves are short or a tray is over 100% full, the strong worms get more, and molt first.
      Then leaves smother the molting ones, and the rest starve without. Sort them apart, or let the
      tray fast for a day. Moving worms puts their leaves back in the basket.
      """,
  )
  lines += topic(
    "Leaves",
    """
      You can pick {weight(dry_day_picking)} a day, or {weight(wet_day_picking)} in rain. A quarter
      of the basket wilts each night, and what's left on a tray is lost. A tray that you feed by
      name is due its ration, or the weight that you name if that's less, and feed and tend make
      that up before they serve the other trays.
      """,
  )
  lines += topic(
    "Trees",
    """
      A tree grows fastest with half its crown, and hardly at all when it's bare or full. From
      {thriving_from}% it feeds its roots, and below {draining_below}% it spends them. Weak roots
      grow less, and a tree with none is dead for good. Winter takes more from any tree left under
      {thriving_from}%. The grove's health is its trees' roots. Kill {dead_trees_to_evict}, and
      you're turned out.
      """,
  )
  lines + topic(
    "Silk",
    """
      Every hardship marks the cocoon, and too many kill the worm. The reeler comes when a batch's
      last worm is done, and pays for each cocoon: {prices}.
      """,
  )
}

fn topic(title: Str, text: Str) -> Lines { hanging(title.pad_end(8), text.replace("\n", " ")) }

fn appetites() -> Lines {
  var rows: List<List<Text>> = [["Instar", "Eats a day", "In all", "Worms to a tray"]]
  for instar in Instar.all {
    rows.push([
      instar.title,
      weight(eggs_per_spoon * instar.ration),
      weight(eggs_per_spoon * instar.need),
      instar.per_tray.with_commas(),
    ])
  }

  columns("lrrr", rows).map(line => "        {line}")
}

test "the manual fits a terminal" {
  for line in welcome(u64.max_value(), has_saves: true) + help() + guide() {
    expect line.char_count() <= 80
  }
}

test "the guide says how long an unfed worm lasts" {
  expect guide().any(line => line.contains("an unfed worm starves within five days"))
}
