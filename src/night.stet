// What happens once the keeper has finished for the day.
part of farm

// What one tray that had worms went through.
pub data TrayNote {
  tray: TrayId,
  appetite: Leaf,
  eaten: Leaf,
  smothered: Size,  // molting worms that had leaves laid on them
  fates: List<Fate>,
}

// Batches are given by their index.
pub type Event = hatched(Size, TrayId) | sold(Size) | tree_died(TreeId) | season_ended(Reckoning)

pub spec fn are_about(events: [Event], batch_count: Int) -> Bool {
  every event in events {
    if event is :hatched(index, _) | :sold(index) { index < batch_count }
  }
}

pub data Night { picked: Leaf, charcoal: Size, trays: List<TrayNote>, events: List<Event> }

pub fn Farm.pass_night(edit self) -> Night {
  require @standing == :renting

  // Each tray's worms have lived one day, on that tray's leaves and at its own room's temperature.
  // Only hatchlings join them.
  claim if old @day < last_day {
    every id: TrayId {
      is_joined_by_hatchlings(
        (old @house).trays[id].survivors((old self).temperature(id)),
        @house.trays[id].worms,
      )
    }
  }

  // Each tree has grown for one day of this month, and after the last day, stood one winter.
  claim every id: TreeId {
    grown = (old @grove).trees[id].after_day(month_of(old @day).growth)
    @grove.trees[id] == if old @day == last_day { grown.after_winter() } else { grown }
  }

  // A tree that keeps half its leaves is safe, on any night of the year.
  claim every id, was in (old @grove).trees {
    if 2 * was.leaves >= was.crown { @grove.trees[id].roots >= was.roots }
  }

  // No worm or leaf is kept over the winter, and the landlord judges the grove that it leaves.
  claim if old @day == last_day {
    @has_wintered(old @year)
  } else {
    @day == old @day + 1 and @year == old @year and @standing == :renting
  }

  // What was laid on the trays is gone, and a quarter of the basket has wilted.
  claim every id: TrayId { @house.trays[id].leaves == 0 }
  claim if old @day < last_day { @house.basket == (old @house).basket * 3 / 4 }

  // Each death and each cocoon goes in the ledger once, and a finished batch is sold that night.
  claim has_recorded(old @batches, @batches, leavers(old @house, (old self).climates(), tray_count))
  claim every batch in @batches { not batch.is_awaiting_sale() }

  // The worms eat no more than was laid for them.
  claim result.trays.sum(note => note.eaten) + @house.leaves() <= (old @house).leaves()

  // The season never ends without news, and the news only names batches that exist.
  claim old @day < last_day or not result.events.is_empty()
  claim are_about(result.events, @batches.size)

  // The stoves are paid for once, at today's cost.
  claim result.charcoal == (old self).climates().sum(climate => climate.cost)
  claim @spent_on_charcoal == old @spent_on_charcoal + result.charcoal

  picked = @picked_today
  climates = @climates()
  charcoal = climates.sum(climate => climate.cost)
  @purse -= charcoal
  @spent_on_charcoal += charcoal
  trays = @rear_worms(climates)
  var events = @grow_trees() + @sell_cocoons()
  @house.wilt()
  @picked_today = 0
  @fed_by_name = Map()
  if @day == last_day {
    events.append(@end_season())
  } else {
    @day += 1
    events.append(@hatch_eggs())
  }

  Night { picked, charcoal, trays, events }
}

spec fn is_joined_by_hatchlings(before: [Worm], after: [Worm]) -> Bool {
  before.is_prefix_of(after) and every at in before.size..after.size { after[at].is_hatchling() }
}

spec fn tally(batches: [Batch], index: Size, fate: Fate) -> Int {
  if index < batches.size { batches[index].tally(fate) } else { 0 }
}

// The worms that die or finish tonight in the first `count` trays.
spec fn leavers(house: House, climates: [Climate], count: Int) -> [Departure] {
  if count <= 0 or count > tray_count or climates.size != Room.all.size { return [] }
  id = count - 1
  leavers(house, climates, id) + house.trays[id].departures(climates[Int(room_of(id))].temperature)
}

// True if the ledger has gained one entry for each of these, under its own batch and fate.
spec fn has_recorded(before: [Batch], after: [Batch], gone: [Departure]) -> Bool {
  every index: Size {
    every fate: Fate {
      tally(after, index, fate)
        == tally(before, index, fate)
          + gone.count(each => each.batch == index and each.fate == fate)
    }
  }
}

fn Farm.rear_worms(edit self, climates: [Climate]) -> List<TrayNote> {
  require climates.size == Room.all.size

  claim identical(self, Farm { ..old self, house: @house, batches: @batches })
  claim every id: TrayId {
    @house.trays[id].worms
      == (old @house).trays[id].survivors(climates[Int(room_of(id))].temperature)
  }

  claim every id: TrayId { @house.trays[id].leaves == 0 }
  claim @house.basket == (old @house).basket
  claim result.sum(note => note.eaten) + @house.leaves() <= (old @house).leaves()
  claim has_recorded(old @batches, @batches, leavers(old @house, climates, tray_count))

  var notes = List<TrayNote>()
  for id in 0..tray_count {
    invariant every done in 0..id {
      @house.trays[done].worms
        == (old @house).trays[done].survivors(climates[Int(room_of(done))].temperature)
    }

    invariant every done in 0..id { @house.trays[done].leaves == 0 }
    invariant every index: Size { @house.headcount(index) == living(@batches, index) }
    invariant has_recorded(old @batches, @batches, leavers(old @house, climates, id))
    invariant notes.sum(note => note.eaten) + @house.leaves() <= (old @house).leaves()
    invariant every later in id..tray_count { @house.trays[later] == (old @house).trays[later] }

    is_vacant = @house.is_vacant(id)
    temperature = climates[Int(room_of(id))].temperature
    tray = @house.trays[id]
    appetite = tray.appetite(pace_at(temperature))
    smothered = if tray.leaves > 0 { tray.worms.count(worm => worm.is_molting()) } else { 0 }
    day = @house.pass_day(id, temperature)
    record_departures(edit @batches, day.departures)
    fates = day.departures.map(departure => departure.fate)
    if not is_vacant {
      notes.push(TrayNote { tray: id, appetite, eaten: day.eaten, smothered, fates })
    }
  }

  notes
}

fn record_departures(edit batches: List<Batch>, departures: [Departure]) {
  proved require every index: Size {
    departures.count(gone => gone.batch == index) <= living(batches, index)
  }

  claim all_living(batches) == all_living(old batches) - departures.size
  claim unhatched(batches) == unhatched(old batches)
  claim batches.size == (old batches).size
  claim paid(batches) == paid(old batches) and received(batches) == received(old batches)
  claim every index: Size {
    living(batches, index)
      == living(old batches, index) - departures.count(gone => gone.batch == index)
  }

  claim has_recorded(old batches, batches, departures)

  for at, departure in departures {
    invariant all_living(batches) == all_living(old batches) - at
    invariant has_recorded(old batches, batches, departures[..at])
    invariant every index: Size {
      living(batches, index)
        == living(old batches, index) - departures[..at].count(gone => gone.batch == index)
    }

    batches[departure.batch].record(departure.fate)
  }
}

fn Farm.grow_trees(edit self) -> List<Event> {
  before = copy @grove
  @grove.pass_day(month_of(@day).growth)
  @trees_lost_since(before)
}

fn Farm.trees_lost_since(self, before: Grove) -> List<Event> {
  claim are_about(result, 0)

  var deaths = List<Event>()
  for id, tree in @grove.trees {
    if before.trees[id].is_alive() and not tree.is_alive() { deaths.push(:tree_died(id)) }
  }

  deaths
}

fn Farm.sell_cocoons(edit self) -> List<Event> {
  claim every batch in @batches { not batch.is_awaiting_sale() }
  claim has_recorded(old @batches, @batches, [])
  claim are_about(result, @batches.size)

  var sales = List<Event>()
  for index in 0..@batches.size {
    invariant every done in 0..index { not @batches[done].is_awaiting_sale() }
    invariant has_recorded(old @batches, @batches, [])

    takings = @batches[index].sell_if_finished() else continue
    @takings = Takings.of(@takings + takings) else bounds.takings_are_too_large()
    @purse += takings
    sales.push(:sold(index))
  }

  sales
}

// Hatchlings go in the first empty tray, or in the least crowded if there's none.
fn Farm.hatch_eggs(edit self) -> List<Event> {
  claim every id: TrayId {
    is_joined_by_hatchlings((old @house).trays[id].worms, @house.trays[id].worms)
  }

  claim has_recorded(old @batches, @batches, [])
  claim every index, batch in @batches {
    not batch.is_awaiting_sale() or (old @batches)[index].is_awaiting_sale()
  }

  claim are_about(result, @batches.size)

  var hatchings = List<Event>()
  for index in 0..@batches.size {
    invariant @house.population() + unhatched(@batches) <= most_worms

    if @batches[index].status != :ordered or @batches[index].hatch_day != @day { continue }
    id = all_trays().min_by(each => (not @house.is_vacant(each), @house.trays[each].crowding()))
      else panic("the house has trays")
    @batches[index].hatch()
    prove unhatched(@batches) >= 0
    @house.add_worms(id, hatchlings(index, @batches[index].eggs()))
    hatchings.push(:hatched(index, id))
  }

  hatchings
}
