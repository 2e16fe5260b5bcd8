import ./helpers { FirstTrays }
import ./tray { hatchlings }
import ./worm { Stage, Worm }

// A farm on 1 May with every stove at 25 degrees, and a spoonful of worms at this stage in each of
// the trays.
fn farm_with(trays: [TrayId], stage: Stage) -> Farm {
  var farm = Farm.new(1)
  for room in Room.all { farm.set_stove(room, 25) }
  for id in trays {
    var batch = Batch.new(1, 1, 0)
    batch.hatch()
    farm.house.add_worms(id, hatchlings(farm.batches.size, 1000)
      .map(worm => Worm { ..worm, stage }))
    farm.batches.push(batch)
  }

  farm
}

test "eggs are paid for when they're ordered, and refunded once if they're canceled" {
  var farm = Farm.new(1)
  expect farm.order_eggs(1, 0) fails :date_has_passed
  expect farm.order_eggs(16, 1) fails :cannot_afford
  farm.order_eggs(15, 1)
  expect farm.purse == 0
  farm.cancel_eggs(0)
  expect farm.cancel_eggs(each(0, 1)) fails :not_on_order
  expect farm.purse == 3000
}

test "only a room with worms in it burns charcoal" {
  climates = farm_with([2], :feeding(:first, 0)).climates()
  expect climates.map(climate => climate.cost > 0) == [false, true, false, false]
  expect climates[1].temperature == 25
}

test "a day's picking is limited, and more so in the rain" (seed: u64) {
  var farm = Farm.new(seed)
  limit = if farm.weather(0).is_wet { 8 * kilogram } else { 20 * kilogram }
  expect farm.pick(50 * kilogram, 0) == limit
  expect farm.pick(1, 1) fails :hands_full
}

test "picking from the whole grove stops at the keep, but a named tree can be stripped" {
  var farm = Farm.new(1)
  expect farm.pick(5 * kilogram, none) == 4 * kilogram
  expect farm.pick(1, none) fails :nothing_to_spare
  expect farm.pick(9 * kilogram, 7) == 7 * kilogram
  expect farm.pick(1, 7) fails :tree_is_bare(7)
}

test "a shortage is shared among the trays that weren't fed by name" {
  var farm = farm_with([2, 3, 4], :feeding(:fourth, 0))
  expect farm.shortfall() == 3_375_000
  _ = farm.pick(2 * kilogram, none)
  farm.feed_by_name(2, kilogram)
  farm.feed_rations()
  expect farm.house.trays[2..5].map(tray => tray.leaves) == [1_000_000, 500_000, 500_000]
  expect farm.shortfall() == 1_250_000
  expect farm.feed_by_name(5, none) fails :tray_is_empty(5)
}

test "a crowded tray is split onto just enough empty ones, the nearest first" {
  var farm = farm_with([0, 2], :feeding(:fifth, 0))
  _ = farm.merge(2, :tray(0))
  others = farm.trays_to_split_onto(0, none)
  expect others == [1, 2, 3]
  expect farm.trays_to_split_onto(0, :cellar) == [10, 11]
  farm.split(0, others)
  expect farm.house.trays[..4].all(tray => tray.worms.size == 500)
}

test "worms aren't moved from nowhere, to nowhere or onto their own tray" {
  var farm = farm_with([0, 1], :feeding(:first, 0))
  expect farm.merge(2, :anywhere) fails :tray_is_empty(2)
  expect farm.merge(0, :tray(0)) fails :same_tray
  expect farm.merge(0, :room(:nursery)) fails :no_empty_tray
  expect farm.split(0, [2, 2]) fails :same_tray
  expect farm.split(0, [2, 1]) fails :tray_is_taken(1)
  expect farm.sort(0, :anywhere) fails :nothing_to_sort(0)
}

test "a tray that was told to fast gets a ration again once it's rearranged" {
  var farm = farm_with([0], :feeding(:fourth, 0))
  farm.feed_by_name(0, 0)
  expect farm.shortfall() == 0
  farm.split(0, [1])
  expect farm.shortfall() == 1_125_000
}

test "worms that are given away are counted against their own batches" {
  var farm = farm_with([0, 1], :feeding(:first, 0))
  farm.split(1, [2])
  _ = farm.merge(2, :tray(0))
  expect farm.give_away(0) == 1500
  expect farm.batches.map(batch => (batch.living, batch.given_away)) == [(0, 1000), (500, 500)]
}

fn Farm.tend(edit self) -> Night {
  @pick_and_feed()
  @pass_night()
}

test "eggs hatch on the morning that was chosen, each batch in a tray of its own" {
  var farm = Farm.new(1)
  farm.order_eggs(2, 2)
  farm.order_eggs(1, 2)
  expect farm.pass_night().events == []
  expect farm.pass_night().events == [:hatched(0, 0), :hatched(1, 1)]
  expect farm.house.trays[..3].map(tray => tray.worms.size) == [2000, 1000, 0]
}

test "eggs still hatch when every tray is taken" {
  var farm = farm_with(all_trays(), :feeding(:first, 0))
  farm.order_eggs(1, 1)
  expect farm.tend().events == [:hatched(12, 0)]
}

test "a well-kept spoonful is sold for 5,000 coppers after 31 days" {
  var farm = farm_with([2], :feeding(:first, 0)), charcoal = 0, eaten = 0
  farm.split(2, [3])
  while farm.batches[0].status != :sold {
    night = farm.tend()
    charcoal += night.charcoal
    eaten += night.trays.sum(note => note.eaten)
  }

  expect (farm.day, eaten, farm.purse) == (31, 30_462_000, 3000 - charcoal + 5000)
}

test "with no money the stoves go out, and the worms slow down" {
  var farm = farm_with([2], :feeding(:third, 0))
  farm.purse = 0
  night = farm.tend()
  expect night.charcoal == 0 and night.trays[0].eaten < 200_000
}

test "a tree that's stripped every day dies, and that's reported once" {
  var farm = Farm.new(1), events = List<Event>()
  for _ in 0..100 {
    _ = farm.pick(20 * kilogram, 7) catch _ { 0 }
    events.append(farm.pass_night().events)
  }

  expect events == [:tree_died(7)]
  expect farm.grove.trees[7].leaves == 0
}

fn farm_on_last_day(purse: Size) -> Farm { Farm { ..Farm.new(1), day: last_day, purse } }

test "the landlord takes the rent, sells the house or turns you out" {
  (purse, standing, left) = each(
    (rent - 1, Standing.evicted_for_rent, rent - 1),
    (rent, Standing.renting, 0),
    (house_price - 1, Standing.renting, house_price - 1 - rent),
    (house_price, Standing.owner, 0),
  )
  var farm = farm_on_last_day(purse)
  _ = farm.pass_night()
  expect (farm.standing, farm.purse) == (standing, left)
  expect (farm.year, farm.day) == if standing == :renting { (2, 0) } else { (1, last_day) }
}

test "money doesn't make up for a ruined grove" {
  (stripped, standing) = each((3, Standing.renting), (4, Standing.evicted_for_trees))
  var farm = farm_on_last_day(house_price)
  for _ in 0..5 {
    for id in 0..stripped { _ = farm.grove.pick_tree(id, 40 * kilogram) }
    farm.grove.pass_winter()
  }

  for id in 0..8 { _ = farm.grove.pick_tree(id, 4 * kilogram) }
  _ = farm.pass_night()
  expect farm.standing == standing
}

test "when the season ends, a late batch's cocoons are sold and its stragglers are given away" {
  var farm = Farm { ..farm_with([2], :feeding(:fifth, 0)), day: last_day, purse: 10_000 }
  farm.set_stove(:hall, none)
  farm.split(2, [3])
  for _ in farm.house.remove_worms(3) { farm.batches[0].record(:spun(:fair)) }
  [:sold(0), :season_ended(reckoning)] = farm.pass_night().events else panic("expected a sale")
  expect (reckoning.unfinished_worms, reckoning.purse) == (500, 11_500)
  expect all_trays().all(id => farm.house.is_vacant(id))
}

test "each tray's worms live at the temperature of their own room" {
  var farm = farm_with(all_trays(), :spinning(0))
  for (room, setting) in [(Room.nursery, 25), (:hall, 22), (:loft, 28), (:cellar, 19)] {
    farm.set_stove(room, setting)
  }

  _ = farm.pass_night()
  for id, warmth in [100, 100, 75, 75, 75, 75, 75, 75, 125, 125, 50, 50] {
    expect farm.house.trays[id].worms.map(worm => worm.stage)
      == List.filled(1000, Stage.spinning(warmth))
  }
}

test "short money goes to the nursery, then the hall, the loft and the cellar" {
  var farm = farm_with([0, 2, 8, 10], :feeding(:first, 0))
  costs = farm.climates().map(climate => climate.cost)
  farm.purse = costs[0] + costs[1] + Room.loft.charcoal
  expect farm.climates().map(climate => climate.cost) == [costs[0], costs[1], Room.loft.charcoal, 0]
}

test "the trees grow at the pace of the month that the day was in" {
  (day, grams) = each((0, 793), (60, 793), (61, 674), (91, 674), (92, 555), (122, 555), (123, 356))
  var farm = Farm { ..Farm.new(1), day }
  _ = farm.pick(800_000, 0)
  _ = farm.pass_night()
  expect (farm.grove.trees[0].leaves - 20 * kilogram) / 1000 == grams
}

test "the landlord sees what the winter does to trees that were stripped on the last day" {
  (is_stripped, standing, health) = each((false, Standing.owner, 66), (true, Standing.renting, 44))
  var farm = farm_on_last_day(house_price)
  for id in 0..8 { _ = farm.grove.pick_tree(id, 40 * kilogram) }
  farm.grove.pass_winter()
  for _ in 0..3 { farm.grove.pass_day(100) }
  if is_stripped { _ = farm.grove.pick_evenly(200 * kilogram, keep: 0) }
  expect farm.grove.health() >= health_to_buy

  [:season_ended(reckoning)] = farm.pass_night().events else panic("expected the landlord")
  expect (farm.standing, reckoning.standing, reckoning.health) == (standing, standing, health)
}

test "September's leaves don't feed May's worms" {
  var farm = farm_on_last_day(rent)
  expect farm.pick(kilogram, none) == kilogram
  _ = farm.pass_night()
  expect (farm.year, farm.house.basket) == (2, 0)
}

type Grams = Int where 0 <= it <= 1500

test "feeding lays every ration if it can, and otherwise cuts them all alike" (
  picked: Grams,
  by_name: (FirstTrays, Grams)?,
) {
  var farm = farm_with([0, 1, 2, 3], :feeding(:third, 0))
  _ = farm.merge(3, :tray(2))
  farm.split(0, [3])
  _ = farm.pick(picked * 1000, none)
  if by_name is some((id, grams)) { farm.feed_by_name(id, grams * 1000) }
  due = all_trays().filter(id => by_name?.0 != id)
  (available, needed) = (farm.house.basket, due.sum(id => farm.ration(id)))

  farm.feed_rations()
  expect farm.house.basket == max(available - needed, 0)
  for id in due {
    // Rounding can pass a milligram on from each of the other three.
    fair = farm.ration(id) * min(available, needed) / needed
    expect (farm.house.trays[id].leaves - fair).abs() <= if available < needed { 3 } else { 0 }
  }
}
