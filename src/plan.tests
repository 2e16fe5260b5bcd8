import ./helpers { farm_with_eggs, hatched_farm }

type DayOfBatch = Int where 1 <= it <= 28
type Kilograms = Int where 0 <= it <= 20
type TwoTrays = Int where 0 <= it <= 1

fn Farm.tend_until(edit self, day: Day) {
  while @day < day {
    @pick_and_feed()
    _ = @pass_night()
  }
}

test "the forecast is what well-kept worms really need" {
  var farm = farm_with_eggs(1)
  expected = forecast(farm)
  expect expected.unfinished == 0 and expected.rations.sum() == 34_269_750

  // One tray has room for them until the fifth instar.
  for day in 0..22 {
    expect farm.shortfall() == expected.rations[day]
    _ = farm.pick(farm.shortfall(), none)
    farm.feed_rations()
    _ = farm.pass_night()
  }
}

test "the plan warns of too many eggs at once, and of eggs that are too late" {
  var farm = Farm.new(1)
  farm.order_eggs(5, 1)
  farm.order_eggs(1, season_days - 31)
  farm.order_eggs(2, season_days - 30)
  lines = page(farm)
  expect lines.has("  23 May  22.5 kg  trees 59%  ####################+ too much to pick in a day")
  expect lines.last() == "2,000 worms won't finish by 30 Sep."
}

test "leaves that were picked ahead aren't picked again in the plan" {
  var farm = farm_with_eggs(1)
  farm.tend_until(22)

  // This feeds them for three days, so the trees get that long to grow back.
  _ = farm.pick(20 * kilogram, none)
  planned = page(farm)
  farm.tend_until(24)
  expect farm.shortfall() == 0
  expect planned.has("  25 May  4.5 kg  trees {farm.grove.cover()}%  ####")
}

test "the plan shows the trees as following it leaves them, whatever has been picked and laid" (
  start: DayOfBatch,
  ahead: Kilograms,
  is_fed: Bool,
) {
  var farm = hatched_farm(1)
  farm.split(0, [1])
  farm.tend_until(start)

  farm.set_keep(0)
  _ = farm.pick(ahead * kilogram, none)
  if is_fed { farm.feed_rations() }
  planned = page(farm)
  while farm.batches[0].status != :sold {
    farm.pick_and_feed()
    laid = farm.house.trays.sum(tray => tray.leaves)
    if laid >= kilogram {
      row = "{date_text(farm.day)}  {weight(laid)}  trees {farm.grove.cover()}%"
      expect planned.any(line => line.contains(row))
    }

    _ = farm.pass_night()
  }
}

test "the plan picks today what tending does, whichever trays were fed by name" (
  picked: Kilograms,
  by_name: List<(TwoTrays, Kilograms?)>,
) {
  var farm = hatched_farm(1)
  farm.set_keep(0)
  farm.split(0, [1])
  farm.tend_until(23)

  _ = farm.pick(picked * kilogram, none)
  for (id, amount) in by_name { farm.feed_by_name(id, amount.map(count => count * kilogram)) }
  planned = page(farm)
  farm.pick_and_feed()

  // It's raining, which limits the picking, but the plan shows what taking it all would leave.
  var grove = copy farm.grove
  _ = grove.pick_evenly(farm.shortfall(), keep: 0)
  expect farm.shortfall() == 0 or farm.picking_left() == 0
  expect planned.has("  24 May  4.5 kg  trees {grove.cover()}%  ####")
}
