// Carries out the player's actions, and says how each went.
import ./calendar { Day, date_text }
import ./command { Action }
import ./farm { Farm, Refusal }
import ./grove { TreeId }
import ./house { same_worms }
import ./leaf { Leaf }
import ./pages
import ./plan
import ./room { Room, Setting, TrayId, all_trays, letter, room_of }
import ./batch { spoon_price }
import ./wording { Lines, coppers, counted, letters, paragraph, weight }

// What to tell the player, and whether the page of trays is to follow it.
pub type Reply = alone(Lines) | with_trays(Lines)

pub fn perform(edit farm: Farm, action: Action) -> Lines {
  claim if fails { identical(farm, old farm) }
  claim action is :give(_) or same_worms((old farm).house, farm.house)

  match carry_out(edit farm, action) {
    :alone(lines) => lines
    :with_trays(lines) => lines + pages.trays(farm)
  }
}

// This doesn't draw the page of trays, which would be most of the work of loading a large game.
pub fn carry_out(edit farm: Farm, action: Action) -> Reply {
  claim if fails { identical(farm, old farm) }
  claim action is :give(_) or same_worms((old farm).house, farm.house)

  match action {
    :hatch(spoons, day) => :alone(hatch(edit farm, spoons, day))
    :cancel(index) => {
      farm.cancel_eggs(index)
      :alone(["Batch {index + 1} is canceled, and you have {coppers(farm.purse)}."])
    }
    :warm(room, setting) => :alone(warm(edit farm, room, setting))
    :keep(percent) => {
      farm.set_keep(percent)
      spare = farm.grove.spare(percent)
      :alone(["Keeping {percent}% on each tree, the grove can spare {weight(spare)}."])
    }
    :pick(amount, tree) => :alone(pick(edit farm, amount, tree))
    :feed_all => :alone(feed_all(edit farm))
    :feed(id, amount) => {
      farm.feed_by_name(id, amount)
      :alone([
        "Tray {letter(id)} has {weight(farm.house.trays[id].leaves)} for today. Its ration is "
          + "{weight(farm.ration(id))}.",
      ])
    }
    :split_crowded => split_crowded(edit farm)
    :split_onto(from, others) => :with_trays(split(edit farm, from, others))
    :split_within(from, room) => {
      others = farm.trays_to_split_onto(from, room)
      :with_trays(split(edit farm, from, others))
    }
    :merge(from, place) => {
      to = farm.merge(from, place)
      :with_trays(paragraph("You tip tray {letter(from)} into {where_is(to)}."))
    }
    :sort(from, place) => {
      to = farm.sort(from, place)
      :with_trays(
        paragraph("You sort tray {letter(from)}, lifting the odd ones into {where_is(to)}.")
      )
    }
    :give(id) => :alone(["A neighbor carries off {counted(farm.give_away(id), "worm")}."])
  }
}

pub fn explain(refusal: Refusal, farm: Farm) -> Text {
  match refusal {
    :cannot_afford => "Eggs are {spoon_price} a spoonful, and you have {coppers(farm.purse)}."
    :date_has_passed => "Eggs can't hatch before tomorrow."
    :not_on_order => "That isn't a batch that's waiting to hatch."
    :hands_full => "You can't pick any more today."
    :nothing_to_spare =>
      "No tree has more than the {farm.keep}% that you keep. Keep less, or pick from one tree."
    :tree_is_bare(id) => "Tree {id + 1} is bare."
    :tray_is_empty(id) => "Tray {letter(id)} is empty."
    :tray_is_taken(id) => "Tray {letter(id)} already has worms in it."
    :same_tray => "Name each tray only once."
    :no_empty_tray => "There's no empty tray to put them in."
    :nothing_to_sort(id) => "The worms in tray {letter(id)} are all in step."
    :nothing_to_take_back => "There's nothing to take back."
  }
}

fn where_is(id: TrayId) -> Text { "{letter(id)}, in the {room_of(id).name}" }

fn hatch(edit farm: Farm, spoons: Size, day: Day) -> Lines {
  farm.order_eggs(spoons, day)
  ahead = plan.forecast(farm)
  peak = ahead.rations.find_max_by(ration => ration) else panic("a season has days")
  var text = "Batch {farm.batches.size} will hatch on {date_text(day)}, for "
    + "{coppers(spoons * spoon_price)}. At 25°, the house's hungriest day will be "
    + "{date_text(peak)}, at {weight(ahead.rations[peak])}."
  if ahead.unfinished > 0 {
    text += " But {counted(ahead.unfinished, "worm")} won't finish before the season ends."
  }

  paragraph(text)
}

fn warm(edit farm: Farm, room: Room, setting: Setting?) -> Lines {
  farm.set_stove(room, setting)
  degrees = setting else return ["The {room.name} stove is off."]
  if not farm.is_in_use(room) {
    return ["The {room.name} will be kept at {degrees}° whenever it has worms in it."]
  }

  climate = farm.climates()[Int(room)]
  ["The {room.name} is at {climate.temperature}° today, for {coppers(climate.cost)} of charcoal."]
}

fn pick(edit farm: Farm, amount: Leaf?, tree: TreeId?) -> Lines {
  wanted = amount else farm.shortfall()
  if amount is none and wanted == 0 { return nothing_to_pick(farm) }

  picked = farm.pick(wanted, tree)
  var text = "You pick {weight(picked)}"
  if tree is some(id) {
    text += ", leaving tree {id + 1} at {farm.grove.trees[id].cover()}%"
  }

  text += ". The basket holds {weight(farm.house.basket)}."
  if picked < wanted {
    text += if farm.picking_left() == 0 {
      " That's all that you can pick today."
    } else {
      " There was no more to take."
    }
  }

  paragraph(text)
}

fn nothing_to_pick(farm: Farm) -> Lines {
  stinted = farm.stinted_trays()
  if stinted.is_empty() {
    return ["Nothing needs picking. To pick ahead, give a weight: pick 2kg"]
  }

  paragraph(
    "Only trays that you fed by hand are short: {letters(stinted)}. To give them more, pick a "
      + "weight and feed each by name."
  )
}

// A tray that was fed by name is only named in the reply if this adds to it.
fn feed_all(edit farm: Farm) -> Lines {
  had = farm.house.trays.map(tray => tray.leaves)
  farm.feed_rations()
  served = all_trays().filter(id => {
    has = farm.house.trays[id].leaves
    if farm.is_fed_by_name(id) { has > had[id] } else { has > 0 }
  })

  laid = served.sum(id => farm.house.trays[id].leaves)
  if farm.shortfall() == 0 and laid == 0 { return ["No tray is due any leaves today."] }
  if laid == 0 { return ["The basket is empty. Pick some leaves first."] }
  short = if farm.shortfall() > 0 { ", which is {weight(farm.shortfall())} too little" } else { "" }
  paragraph("You lay {weight(laid)} on {letters(served)}{short}.")
}

fn split(edit farm: Farm, from: TrayId, others: [TrayId]) -> Lines {
  farm.split(from, others)
  ["You spread tray {letter(from)} over {letters(([from] + others).sorted())}."]
}

fn crowded_trays(farm: Farm) -> List<TrayId> {
  all_trays().filter(id => farm.house.trays[id].is_crowded())
}

// If the empty trays won't go round, the most crowded get them.
fn split_crowded(edit farm: Farm) -> Reply {
  // A refusal partway through would leave the earlier trays split.
  claim succeeds
  claim same_worms((old farm).house, farm.house)

  crowded = crowded_trays(farm).sorted_by(id => -farm.house.trays[id].crowding())
  if crowded.is_empty() {
    return :alone(["No tray is crowded. To split one anyway, name it."])
  }

  var lines = Lines()
  for at, from in crowded {
    invariant every later in at..crowded.size { not farm.house.is_vacant(crowded[later]) }

    others = farm.trays_to_split_onto(from, none)
    if others.is_empty() {
      lines.push("There's no empty tray left for {letter(from)}.")
    } else {
      lines += split(edit farm, from, others)
    }
  }

  :with_trays(lines)
}
