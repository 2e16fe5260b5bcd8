// What the tests of several modules share.
import ./farm { Farm }

// It's 1 May, the nursery's stove is set to 25°, and these eggs hatch tomorrow.
pub fn farm_with_eggs(spoons: Size) -> Farm {
  var farm = Farm.new(1)
  farm.set_stove(:nursery, 25)
  farm.order_eggs(spoons, 1)
  farm
}

// The same farm on 2 May, with its worms in tray A.
pub fn hatched_farm(spoons: Size) -> Farm {
  var farm = farm_with_eggs(spoons)
  _ = farm.pass_night()
  farm
}
