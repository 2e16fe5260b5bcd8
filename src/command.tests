fn action(line: Str) -> Action {
  :act(parsed) = parse(line, 9) else panic("{line} isn't an action")
  parsed
}

fn advice(line: Str) -> Text {
  _ = parse(line, 9) catch mistake { return mistake.advice }
  panic("{line} was accepted")
}

test "dates" {
  expect action(each("hatch 2", "hatch 2 tomorrow", "hatch 2 11 may")) == :hatch(2, 10)
  expect action(each("HATCH 3 on 2 June", " hatch 3  jun 2 ")) == :hatch(3, 32)
}

test "a date outside the season is a mistake" {
  expect advice(each("hatch 1 31 jun", "hatch 1 1 oct", "hatch 1 2 ju")).starts_with("Give a date")
  expect parse("hatch 1", last_day) fails Mistake { .. }
}

test "weights" {
  expect action(each("pick 2.5kg", "pick 2.5 kg", "pick 2500g")) == :pick(2_500_000, none)
  expect action("pick 1kg from 8") == :pick(1_000_000, 7)
  expect action("pick from 1") == :pick(none, 0)
  expect action("feed c 0") == :feed(2, 0)
}

test "a weight needs a unit, and can't be negative or absurd" {
  line = each("pick 3", "pick -1kg", "pick kg", "pick 1 2kg", "feed a 9000000000000000kg")
  expect advice(line).starts_with("Give a weight")
}

test "trays and rooms" {
  expect action("split a") == :split_within(0, none)
  expect action("split a hall") == :split_within(0, :hall)
  expect action("split A c D") == :split_onto(0, [2, 3])
  expect action("move l loft") == :merge(11, :room(:loft))
  expect action("sort b c") == :sort(1, :tray(2))
  expect action("warm hall off") == :warm(:hall, none)
  expect action("keep 40%") == :keep(40)
}

test "a mistake says how to put it right" {
  expect advice("merge a") == "Write it as: merge TRAY WHERE"
  expect advice("give m") == "The trays are lettered from A to L."
  expect advice("warm hall 33") == "A stove can be set from 14 to 32 degrees, or off."
  expect advice(each("pick from 0", "pick from 9")) == "The trees are numbered from 1 to 8."
  expect advice("hatch 0") == "Say how many spoonfuls, as in: hatch 2"
  expect advice(" ") == "Type help for the commands."
  expect advice("dance") == "That isn't a command. Type help for the list."
}

test "errands" {
  expect parse_errand(" SAVE  Noon OVER") == :save("noon", true)
  expect parse_errand("load over") == :load("over", false)
  expect parse_errand(each("", "look", "save a b", "load")) is none
  expect advice("save a b") == "Write it as: save [NAME [over]]"
  expect advice("load") == "Write it as: load NAME [over]"
}

test "nothing after a verb can crash the parser" (verb: Verb, rest: List<Text>, today: Day) {
  _ = parse("{verb.name} {rest.join(" ")}", today) catch _ { :help }
}
