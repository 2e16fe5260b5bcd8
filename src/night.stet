// What happens once the keeper has finished for the day.
part of farm

// What one tray that had worms went through.
pub data TrayNote {
  tray: TrayId,
  appetite: Leaf,
  eaten: Leaf,
  smothered: Size,  // molting worms that had leaves laid on them
  fates: List<Fate>,
}

// Batches are given by their index.
pub type Event = hatched(Size, TrayId) | sold(Size) | tree_died(TreeId) | season_ended(Reckoning)

pub data Night { picked: Leaf, charcoal: Size, trays: List<TrayNote>, events: List<Event> }

pub fn Farm.pass_night(edit self) -> Night {
  require @standing == :renting

  picked = @picked_today
  climates = @climates()
  charcoal = climates.sum(climate => climate.cost)
  @purse -= charcoal
  trays = @rear_worms(climates)
  var events = @grow_trees() + @sell_cocoons()
  @house.wilt()
  @picked_today = 0
  @fed_by_hand = Set()
  if @day == last_day {
    events.append(@end_season())
  } else {
    @day += 1
    events.append(@hatch_eggs())
  }

  Night { picked, charcoal, trays, events }
}

fn Farm.rear_worms(edit self, climates: [Climate]) -> List<TrayNote> {
  var notes = List<TrayNote>()
  for id in all_trays().filter(each => not @house.is_vacant(each)) {
    temperature = climates[Int(room_of(id))].temperature
    tray = @house.trays[id]
    appetite = tray.appetite(pace_at(temperature))
    smothered = if tray.leaves > 0 { tray.worms.count(worm => worm.is_molting()) } else { 0 }
    day = @house.pass_day(id, temperature)
    for departure in day.departures { @batches[departure.batch].record(departure.fate) }
    fates = day.departures.map(departure => departure.fate)
    notes.push(TrayNote { tray: id, appetite, eaten: day.eaten, smothered, fates })
  }

  notes
}

fn Farm.grow_trees(edit self) -> List<Event> {
  before = copy @grove
  @grove.pass_day(month_of(@day).growth)
  @trees_lost_since(before)
}

fn Farm.trees_lost_since(self, before: Grove) -> List<Event> {
  var deaths = List<Event>()
  for id, tree in @grove.trees {
    if before.trees[id].is_alive() and not tree.is_alive() { deaths.push(:tree_died(id)) }
  }

  deaths
}

fn Farm.sell_cocoons(edit self) -> List<Event> {
  var sales = List<Event>()
  for index in 0..@batches.size {
    takings = @batches[index].sell_if_finished() else continue
    @purse += takings
    sales.push(:sold(index))
  }

  sales
}

// Hatchlings go in the first empty tray, or in the least crowded if there's none.
fn Farm.hatch_eggs(edit self) -> List<Event> {
  var hatchings = List<Event>()
  for index in 0..@batches.size {
    if @batches[index].status != :ordered or @batches[index].hatch_day != @day { continue }
    id = all_trays().min_by(each => (not @house.is_vacant(each), @house.trays[each].crowding()))
      else panic("the house has trays")
    @batches[index].hatch()
    @house.add_worms(id, hatchlings(index, @batches[index].eggs()))
    hatchings.push(:hatched(index, id))
  }

  hatchings
}
