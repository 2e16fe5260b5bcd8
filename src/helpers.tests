// What the tests of several modules share.
import ./farm { Farm }
import ./session { Session }
import ./wording { Lines }

// It's 1 May, the nursery's stove is set to 25°, and these eggs hatch tomorrow.
pub fn farm_with_eggs(spoons: Size) -> Farm {
  var farm = Farm.new(1)
  farm.set_stove(:nursery, 25)
  farm.order_eggs(spoons, 1)
  farm
}

// The same farm on 2 May, with its worms in tray A.
pub fn hatched_farm(spoons: Size) -> Farm {
  var farm = farm_with_eggs(spoons)
  _ = farm.pass_night()
  farm
}

// Types these lines, which are separated by semicolons, and returns all that's printed for them.
pub fn say(edit game: Session, lines: Str) -> Text {
  var printed = Lines()
  for line in lines.split(';') { printed += game.respond(line) }
  printed.join("\n")
}

// It's 2 May, and each spoonful in tray A has a ration of 18 g.
pub fn hatched_game(spoons: Size) -> Session {
  var game = Session.new(3)
  _ = say(edit game, "hatch {spoons}; warm nursery 25; next")
  game
}
