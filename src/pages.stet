// The pages that show how the farm stands.
import ./batch { Batch }
import ./calendar { date_text, last_day, month_of }
import ./concern
import ./farm { Farm }
import ./grove { Tree, thriving_from }
import ./room { Room, TrayId, all_trays, letter, room_of }
import ./wording { Lines, columns, coppers, counted, doing, hanging, sky, weight }
import ./worm { Grade, Worm }

pub fn morning(farm: Farm) -> Lines {
  var lines: Lines = ["", "== {date_text(farm.day)}, year {farm.year}: {coppers(farm.purse)} =="]
  lines += hanging("Weather  ", weather(farm))
  lines += hanging("Rooms    ", rooms(farm)) + stoves(farm)
  lines += hanging("Grove    ", grove(farm))
  orders = farm.batches.filter(batch => batch.status == :ordered)
  if not orders.is_empty() {
    due = orders.map(batch => "{counted(batch.spoons, "spoonful")} on {date_text(batch.hatch_day)}")
    lines += hanging("Eggs     ", due.join(", "))
  }

  if Room.all.any(room => farm.is_in_use(room)) or farm.house.basket > 0 {
    lines += hanging("Leaves   ", leaves(farm))
  }

  lines + trays(farm) + concern.warnings(farm)
}

fn weather(farm: Farm) -> Text {
  today = "{sky(farm.weather(farm.day))} today"
  coming =
    List.filled_by(min(3, last_day - farm.day), ahead => sky(farm.weather(farm.day + 1 + ahead)))
  if coming.is_empty() {
    "{today}, the season's last day"
  } else {
    "{today}; then {coming.join(", ")}"
  }
}

fn rooms(farm: Farm) -> Text {
  climates = farm.climates()
  Room.all
    .map(room => {
      trays = room.trays()
      span = "{letter(trays[0])}-{letter(trays[trays.size - 1])}"
      "{room.name} {span} {climates[Int(room)].temperature}°"
    })
    .join(", ")
}

fn stoves(farm: Farm) -> Lines {
  climates = farm.climates()
  settings = Room.all.filter_map(room => {
    cost = climates[Int(room)].cost
    some("{room.name} {try farm.stove(room)}° ({if cost > 0 { "{cost} today" } else { "unlit" }})")
  })

  if settings.is_empty() { [] } else { hanging("Stoves   ", settings.join(", ")) }
}

fn grove(farm: Farm) -> Text {
  "{weight(farm.grove.leaves())} in leaf, {weight(farm.grove.spare(farm.keep))} to spare keeping "
    + "{farm.keep}%; health {farm.grove.health()}%"
}

fn leaves(farm: Farm) -> Text {
  "{weight(farm.house.basket)} in the basket, {weight(farm.shortfall())} more needed; "
    + "you can pick {weight(farm.picking_left())}"
}

pub fn trays(farm: Farm) -> Lines {
  rows = all_trays().flat_map(id => tray_rows(farm, id))
  if rows.is_empty() { return [] }
  heading: List<Text> = ["Tray", "", "Worms", "Doing", "Days", "Silk", "Full", "Ration", "Laid"]
  columns("llrlrlrrr", [heading] + rows)
}

// A tray has a row for each phase that its worms are in.
fn tray_rows(farm: Farm, id: TrayId) -> List<List<Text>> {
  tray = farm.house.trays[id]
  var rows = List<List<Text>>()
  for at, phase in tray.phases() {
    worms = tray.worms.filter(worm => worm.phase() == phase)
    middle: List<Text> = [worms.size.with_commas(), doing(phase), ages(worms), outlook(worms)]
    if at == 0 {
      before: List<Text> = [letter(id), room_of(id).name]
      laid = if tray.leaves == 0 { "" } else { weight(tray.leaves) }
      rows.push(before + middle + ["{tray.crowding()}%", weight(farm.ration(id)), laid])
    } else {
      rows.push(List.filled(2, "") + middle)
    }
  }

  rows
}

fn ages(worms: [Worm]) -> Text {
  require not worms.is_empty()

  days = worms.map(worm => worm.age).sorted()
  (youngest, oldest) = (days[0], days[days.size - 1])
  if youngest == oldest { "{youngest}" } else { "{youngest}-{oldest}" }
}

// The best grade that any of them can still make, and how many can.
fn outlook(worms: [Worm]) -> Text {
  require not worms.is_empty()

  best = Grade.all.first_where(grade => worms.any(worm => worm.grade() == grade))
    else panic("a row has worms")
  count = worms.count(worm => worm.grade() == best)
  if count == worms.size {
    "{best.name}"
  } else {
    "{max(100 * count / worms.size, 1)}% {best.name}"
  }
}

pub fn trees(farm: Farm) -> Lines {
  var rows: List<List<Text>> = [["Tree", "Leaves", "Crown", "", "Spare", "Daily", "Roots", ""]]
  for id, tree in farm.grove.trees {
    rows.push([
      "{id + 1}",
      weight(tree.leaves),
      "{tree.cover()}%",
      "#".repeat(tree.cover() / 10).pad_end(10, '.'),
      weight(tree.spare(farm.keep)),
      "+{weight(tree.growth(month_of(farm.day).growth))}",
      "{tree.roots.ceil_div(10)}%",
      condition(tree),
    ])
  }

  columns("rrrlrrrl", rows)
}

fn condition(tree: Tree) -> Text {
  if not tree.is_alive() { return "dead" }
  if tree.is_draining() { return "draining its roots" }
  if tree.cover() < thriving_from { "holding on" } else { "thriving" }
}

pub fn ledger(farm: Farm) -> Lines {
  if farm.batches.is_empty() { return ["The ledger is blank. Try: hatch 2"] }
  var rows: List<List<Text>> = [
    ["Batch", "Year", "Hatch", "Eggs", "Died", "Given", "Fine", "Fair", "Poor", "Sold for"],
  ]
  for index, batch in farm.batches {
    counts = [batch.eggs(), batch.starved + batch.sickened, batch.given_away].map(
      count => count.with_commas()
    ) + Grade.all.map(grade => batch.cocoons(grade).with_commas())
    label: List<Text> = ["{index + 1}", "{batch.year}", date_text(batch.hatch_day)]
    rows.push(label + counts + [takings(batch)])
  }

  columns("rrrrrrrrrr", rows)
}

fn takings(batch: Batch) -> Text {
  if batch.status == :sold { batch.value().with_commas() } else { "({batch.status.name})" }
}
