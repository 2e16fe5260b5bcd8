// What the tests of several modules share.
import ./calendar { Day, last_day }
import ./command { Action, Command }
import ./farm { Farm }
import ./room { Room }
import ./session { Session }
import ./wording { Lines }

// It's 1 May, the nursery's stove is set to 25°, and these eggs hatch tomorrow.
pub fn farm_with_eggs(spoons: Size) -> Farm {
  var farm = Farm.new(1)
  farm.set_stove(:nursery, 25)
  farm.order_eggs(spoons, 1)
  farm
}

// The same farm on 2 May, with its worms in tray A.
pub fn hatched_farm(spoons: Size) -> Farm {
  var farm = farm_with_eggs(spoons)
  _ = farm.pass_night()
  farm
}

// Types these lines, which are separated by semicolons, and returns all that's printed for them.
pub fn say(edit game: Session, lines: Str) -> Text {
  var printed = Lines()
  for line in lines.split(';') { printed += game.respond(line) }
  printed.join("\n")
}

// It's 2 May, and each spoonful in tray A has a ration of 18 g.
pub fn hatched_game(spoons: Size) -> Session {
  var game = Session.new(3)
  _ = say(edit game, "hatch {spoons}; warm nursery 25; next")
  game
}

pub type Few = Int where 1 <= it <= 4
pub type FirstTrays = Int where 0 <= it <= 3
pub type FewDays = Int where 1 <= it <= 6

// Most generated actions name empty trays, so there are also some that keep to the first few.
pub type Move =
  | any_action(Action)
  | hatch(Few)
  | merge(FirstTrays, FirstTrays)
  | move(FirstTrays, Room)
  | sort(FirstTrays)
  | split(FirstTrays)
  | stove_off(Room)
  | tend(FewDays)

pub fn Move.command(self, today: Day) -> Command {
  match self {
    :any_action(action) => :act(action)
    :hatch(spoons) => :act(:hatch(spoons, min(today + 1, last_day)))
    :merge(from, to) => :act(:merge(from, :tray(to)))
    :move(from, to) => :act(:merge(from, :room(to)))
    :sort(from) => :act(:sort(from, :anywhere))
    :split(from) => :act(:split_within(from, none))
    :stove_off(room) => :act(:warm(room, none))
    :tend(days) => :tend(days)
  }
}
