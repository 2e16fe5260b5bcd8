import ./tray { hatchlings }
import ./worm { Instar, Stage }

fn House.put(edit self, id: TrayId, count: Size, stage: Stage) {
  @add_worms(id, hatchlings(0, count).map(worm => Worm { ..worm, stage }))
}

fn House.sizes(self) -> List<Int> { @trays[..4].map(tray => tray.worms.size) }

test "a split is as even as it can be, and merging undoes it" {
  var house = House.new()
  house.put(0, 1001, :feeding(:third, 5))
  house.split(0, [2, 3])
  expect house.sizes() == [334, 0, 333, 334]

  house.merge(3, 0)
  house.merge(2, 0)
  expect house.trays[0].worms
    == hatchlings(0, 1001).map(worm => Worm { ..worm, stage: :feeding(:third, 5) })
}

test "sorting lifts the molting worms away from those ahead of them and behind them" {
  var house = House.new()
  house.put(0, 5, :feeding(:third, 0))
  house.put(0, 7, :molting(:third, 100))
  house.put(0, 11, :feeding(:second, 90))
  house.sort(0, 1)
  expect house.sizes() == [16, 7, 0, 0]
  expect house.trays[1].phases() == [:molting(:third)]

  house.sort(0, 2)
  expect house.sizes() == [11, 7, 5, 0]
  expect house.trays[2].phases() == [:feeding(:third)]
}

test "a tray's feed comes out of the basket, and goes back when its worms are moved" {
  var house = House.new()
  house.put(0, 10, :feeding(:first, 0))
  house.stock(1000)
  house.lay(0, 300)
  house.lay(0, 400)
  house.lay(1, 900)
  expect (house.trays[0].leaves, house.trays[1].leaves, house.basket) == (400, 600, 0)

  house.merge(0, 1)
  expect house.basket == 1000
}

test "leaves wilt in the basket" {
  var house = House.new()
  house.stock(1000)
  house.wilt()
  expect house.basket == 750
}

type Others = Int where 1 <= it < tray_count

test "a split of any size is even to within one worm" (count: u8, others: Others) {
  var house = House.new()
  house.put(0, count, :feeding(:third, 5))
  house.split(0, List.filled_by(others, at => at + 1))
  least = Int(count) / (others + 1)
  for tray in house.trays[..others + 1] { expect least <= tray.worms.size <= least + 1 }
}

// A group with no instar is spinning.
test "a split leaves the trays equally full, whatever worms were mixed in it" (
  groups: List<(Instar?, u8)>,
  others: Others,
) {
  var house = House.new()
  for (instar, count) in groups {
    house.put(0, count, if instar is some(age) { :feeding(age, 0) } else { :spinning(0) })
  }

  fair = house.trays[0].crowding().ceil_div(others + 1)
  house.split(0, List.filled_by(others, at => at + 1))

  // Worms come whole, and the percentage is rounded up.
  for tray in house.trays[..others + 1] { expect (tray.crowding() - fair).abs() <= 1 }
}

type Slack = Int where 0 <= it <= 3
type FewOthers = Int where 1 <= it <= 4
type Handful = Int where 0 <= it <= 30

// The worms fill all of the trays to within a few large ones, either way. The groups are mixed in
// among those.
fn nearly_full_house(groups: [(Instar?, Handful, u16)], trays: Size, slack: Slack) -> House {
  var worms = List<Worm>()
  large = Worm { batch: 0, vigor: 50, stage: :feeding(:fifth, 0) }
  small_space =
    groups.sum(((instar, count, _)) => count * (instar.map(age => space_of(age)) else 0))
  worms.grow_by(500 * trays - small_space / 240 + 1 - slack, large)
  for (instar, count, place) in groups {
    stage: Stage = if instar is some(age) { :feeding(age, 0) } else { :spinning(0) }
    at = Int(place) * 97 % (worms.size + 1)
    for _ in 0..count { worms.insert(at, Worm { ..large, stage }) }
  }

  var house = House.new()
  house.add_worms(0, worms)
  house
}

fn space_of(instar: Instar) -> Int { 120_000 / instar.per_tray }

test "a split never leaves a tray crowded while one of its worms would fit on another" (
  groups: List<(Instar?, Handful, u16)>,
  others: FewOthers,
  slack: Slack,
) {
  var house = nearly_full_house(groups.first_items(12), others + 1, slack)
  house.split(0, List.filled_by(others, at => at + 1))
  trays = house.trays[..others + 1]
  for crowded in trays.filter(tray => tray.crowding() > 100) {
    for worm in Set.of(crowded.worms) {
      for tray in trays { expect Tray { worms: tray.worms + [worm] }.crowding() > 100 }
    }
  }
}

test "a crowded tray gives up its spinning worms only if it has to stay crowded" {
  (large, sizes) = each((999, [504, 500]), (1000, [501, 504]))
  var house = House.new()
  house.put(0, 4, :spinning(0))
  house.put(0, 1, :feeding(:first, 0))
  house.put(0, large, :feeding(:fifth, 0))
  house.split(0, [1])
  expect house.sizes()[..2] == sizes
}

test "a split that leaves no tray crowded, or none with room, keeps the worms in order" {
  var house = House.new()
  house.put(0, each(0, 900, 1200), :feeding(:fifth, 0))
  house.put(0, 7, :feeding(:second, 0))
  house.put(0, 11, :feeding(:fourth, 0))
  before = copy house.trays[0].worms
  house.split(0, [1])
  expect house.trays[0].worms + house.trays[1].worms == before
}
