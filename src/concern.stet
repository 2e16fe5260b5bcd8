// What a keeper would be concerned about in the morning, and the warning that's given for each.
import ./calendar { last_day }
import ./farm { Farm, wet_day_picking }
import ./grove { TreeId, draining_below, tree_count }
import ./leaf { Leaf }
import ./room { Room, TrayId, all_trays }
import ./wording { Lines, hanging, letters, weight }
import ./worm { chilly_below, stifling_above }

pub type Concern =
  | crowded(TrayId)
  | out_of_step(TrayId)
  | hungry(TrayId)
  | chilly(Room)
  | stifling(Room)
  | no_charcoal(Room)
  | grove_is_short
  | hands_are_short
  | rain_is_coming
  | draining(TreeId)
  | picking_would_drain(TreeId)

// True of a concern that's about one day, so that having seen yesterday's says nothing of today's.
pub table Concern.is_daily(self) -> Bool {
  :grove_is_short or :hands_are_short or :rain_is_coming => true
  :crowded(_) or :out_of_step(_) or :hungry(_)           => false
  :chilly(_) or :stifling(_) or :no_charcoal(_)          => false
  :draining(_) or :picking_would_drain(_)                => false
}

// They're in the order that their warnings are shown.
pub fn concerns(farm: Farm) -> List<Concern> {
  claim every concern in result { concern != :rain_is_coming or has_tomorrow(farm) }

  // The trees that are warned of are just those that today's picking would take below 35%.
  claim every id: TreeId {
    result.has(:picking_would_drain(id)) == is_picked_too_far(farm, id)
  }

  tray_concerns(farm)
    + room_concerns(farm)
    + shortage_concerns(farm)
    + rain_concerns(farm)
    + draining_concerns(farm)
    + picking_concerns(farm)
}

spec fn is_picked_too_far(farm: Farm, id: TreeId) -> Bool {
  (now, picked) = (farm.grove.trees[id], farm.grove_after_picking().trees[id])
  now.is_alive() and 100 * now.leaves >= 35 * now.crown > 100 * picked.leaves
}

fn tray_concerns(farm: Farm) -> List<Concern> {
  claim every concern in result { concern is :crowded(_) | :out_of_step(_) | :hungry(_) }

  var found = List<Concern>()
  for id, tray in farm.house.trays {
    if tray.is_crowded() { found.push(:crowded(id)) }
    if tray.is_out_of_step() { found.push(:out_of_step(id)) }
    if tray.worms.any(worm => worm.is_feeding() and worm.hunger >= 150) { found.push(:hungry(id)) }
  }

  found
}

fn room_concerns(farm: Farm) -> List<Concern> {
  claim every concern in result { concern is :chilly(_) | :stifling(_) | :no_charcoal(_) }

  var found = List<Concern>()
  for at, climate in farm.climates() {
    room = Room.all[at]
    if not farm.is_in_use(room) { continue }
    if climate.temperature < chilly_below { found.push(:chilly(room)) }
    if climate.temperature > stifling_above { found.push(:stifling(room)) }
    if farm.stove(room) is some(setting) and climate.temperature < setting {
      found.push(:no_charcoal(room))
    }
  }

  found
}

fn shortage_concerns(farm: Farm) -> List<Concern> {
  var found = List<Concern>()
  shortfall = farm.shortfall()
  if shortfall > farm.grove.spare(farm.keep) { found.push(:grove_is_short) }
  if shortfall > farm.picking_left() { found.push(:hands_are_short) }
  found
}

fn rain_concerns(farm: Farm) -> List<Concern> {
  is_wet_tomorrow = has_tomorrow(farm) and farm.weather(farm.day + 1).is_wet
  if is_wet_tomorrow and need_tomorrow(farm) > wet_day_picking { [:rain_is_coming] } else { [] }
}

fn has_tomorrow(farm: Farm) -> Bool { farm.standing == :renting and farm.day < last_day }

// Tomorrow's rations, if the worms are tended today and the trays and stoves are left as they are.
fn need_tomorrow(farm: Farm) -> Leaf {
  require has_tomorrow(farm)

  var ahead = copy farm
  ahead.pick_and_feed()
  _ = ahead.pass_night()
  all_trays().sum(id => ahead.ration(id))
}

// The trees that are living off their roots already.
fn draining_concerns(farm: Farm) -> List<Concern> {
  claim every concern in result { concern is :draining(_) }

  var found = List<Concern>()
  for id, tree in farm.grove.trees {
    if tree.is_draining() { found.push(:draining(id)) }
  }

  found
}

// The trees that would begin to, after today's picking.
fn picking_concerns(farm: Farm) -> List<Concern> {
  claim every concern in result { concern is :picking_would_drain(_) }
  claim every id: TreeId {
    result.has(:picking_would_drain(id)) == is_picked_too_far(farm, id)
  }

  var found = List<Concern>()
  for id, tree in farm.grove_after_picking().trees {
    invariant every each: TreeId {
      found.has(:picking_would_drain(each)) == (each < id and is_picked_too_far(farm, each))
    }

    if tree.is_draining() and not farm.grove.trees[id].is_draining() {
      found.push(:picking_would_drain(id))
    }
  }

  found
}

// Trays or trees that have the same concern share one warning.
pub fn warnings(farm: Farm) -> Lines {
  found = concerns(farm)
  var texts = List<Text>()
  for concern in found { texts.push_unique(advice(concern, found, farm)) }
  texts.flat_map(text => hanging("! ", text))
}

fn advice(concern: Concern, found: [Concern], farm: Farm) -> Text {
  require concern != :rain_is_coming or has_tomorrow(farm)

  match concern {
    :crowded(_) =>
      "Crowded: {trays_with(found, id => :crowded(id))}. Type split to spread them out."
    :out_of_step(_) =>
      "Out of step: {trays_with(found, id => :out_of_step(id))}. Leaves smother the molting worms, "
        + "and the rest go hungry without them. You can sort them, or make them fast."
    :hungry(_) => "Starving: {trays_with(found, id => :hungry(id))}. The weakest will soon die."
    :chilly(room) => "The {room.name} is too cold for worms. Try: warm {room.name} 25"
    :stifling(room) => "The {room.name} is too hot for worms. The cellar is the coolest room."
    :no_charcoal(room) => "You can't afford all the charcoal for the {room.name}."
    :grove_is_short =>
      "The worms need {weight(farm.shortfall())} more, and the grove can spare only "
        + "{weight(farm.grove.spare(farm.keep))} if you keep {farm.keep}% on each tree."
        + keep_hint(farm)
    :hands_are_short => "The worms need {weight(farm.shortfall())} more, and you can pick only "
      + "{weight(farm.picking_left())} today. Cooler worms want less."
    :rain_is_coming =>
      "Rain tomorrow will hold you to {weight(wet_day_picking)}, and the worms may need "
        + "{weight(need_tomorrow(farm))}. "
        + "Pick extra today, though a quarter of it will wilt."
    :draining(_) =>
      "Trees living off their roots: {trees_with(found, id => :draining(id))}. Let them rest."
    :picking_would_drain(_) => "Today's picking would leave trees living off their roots: "
      + "{trees_with(found, id => :picking_would_drain(id))}. To spare them: keep {draining_below}"
  }
}

fn keep_hint(farm: Farm) -> Text {
  if farm.keep > draining_below { " The roots can bear: keep {draining_below}" } else { "" }
}

fn trays_with(found: [Concern], concern_for: fn(TrayId) -> Concern) -> Text {
  letters(all_trays().filter(id => found.has(concern_for(id))))
}

fn trees_with(found: [Concern], concern_for: fn(TreeId) -> Concern) -> Text {
  var numbers = List<Text>()
  for id in 0..tree_count {
    if found.has(concern_for(id)) { numbers.push("{id + 1}") }
  }

  numbers.join(" ")
}

test "a new farm has no concerns" (seed: u64) { expect concerns(Farm.new(seed)) == [] }

test "a cold room matters only once it has worms in it" {
  var farm = Farm.new(1)
  farm.order_eggs(15, 1)
  farm.set_stove(:nursery, 25)
  _ = farm.pass_night()
  expect concerns(farm).has(:no_charcoal(:nursery))
  _ = farm.give_away(0)
  expect concerns(farm) == []
}

test "trees with the same concern share a warning" {
  var farm = Farm.new(1)
  for id in [6, 7] { _ = farm.pick(4_000_000, id) }
  expect warnings(farm) == ["! Trees living off their roots: 7 8. Let them rest."]
}
