fn Session.say(edit self, lines: Str) -> Text {
  var printed = Lines()
  for line in lines.split(';') { printed += @respond(line) }
  printed.join("\n")
}

test "tending stops for a hatching, after a week, and for a new trouble" {
  var game = Session.new(3)
  _ = game.say("hatch 4 3 may; warm nursery 25; tend")
  expect game.farm.day == 2
  _ = game.say("tend")
  expect game.farm.day == 9
  expect game.say("tend 30").ends_with("! Crowded: A. Type split to spread them out.")
  expect game.farm.day == 10

  // A trouble that the player has seen doesn't stop it again.
  _ = game.say("tend 3")
  expect game.farm.day == 13
}

test "tending stops as soon as worms die" {
  var game = Session.new(3)
  _ = game.say("hatch 1; warm nursery 25; keep 100; tend; tend")
  expect game.say("tend").contains("Starved to death: 10 in A.")
  expect game.farm.day == 4
}

test "tending leaves a fasting tray alone for one day only, and next feeds nobody" {
  var game = Session.new(3)
  _ = game.say("hatch 1; warm nursery 25; next")
  expect game.say("feed a 0; tend 1").contains("Not all had their fill: A 0%.")
  expect game.say("tend 1").contains("ate 16 g")
  expect game.say("next").contains("Not all had their fill: A 0%.")
}

test "the notes can be read back" {
  var game = Session.new(3)
  expect game.say("notes") == "There are no notes yet."
  _ = game.say("tend 3")
  expect game.say("notes 2").lines().map(line => line[..6]) == [" 2 May", " 3 May"]
}

test "a keeper who raises nothing is turned out" {
  var game = Session.new(3)
  expect game.say("tend 153").contains("He turns you out.")
  expect game.is_over()
}
