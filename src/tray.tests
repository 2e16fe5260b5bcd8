import ./worm { Instar, Stage, Vigor }

fn tray_of(count: Size, stage: Stage) -> Tray {
  Tray { worms: hatchlings(0, count).map(worm => Worm { ..worm, stage }) }
}

fn Tray.stages(self) -> Set<Stage> { Set.of(@worms.map(worm => worm.stage)) }

// Lays this percentage of the ration each day, at 25 degrees.
fn Tray.keep(edit self, days: Size, percent: Size) {
  for _ in 0..days {
    @leaves = @ration(100) * percent / 100
    _ = @pass_day(25)
  }
}

test "a tray is full at the number that its instar allows" (instar: Instar) {
  expect tray_of(instar.per_tray, :feeding(instar, 0)).crowding() == 100
  expect tray_of(instar.per_tray + 1, :feeding(instar, 0)).crowding() == 101
}

test "a full ration satisfies every worm in a tray that isn't crowded" (
  instar: Instar,
  pace: Pace,
  vigors: List<Vigor>,
) {
  var tray = Tray {
    worms: vigors.map(vigor => Worm { batch: 0, vigor, stage: :feeding(instar, 0) }),
  }

  tray.leaves = tray.ration(pace)
  expect tray.meals(pace) == tray.worms.map(worm => worm.appetite(pace))
}

test "well-fed worms stay in step, and all spin on the same day" {
  var tray = tray_of(500, :feeding(:first, 0))
  for _ in 0..30 {
    tray.keep(1, 100)
    expect tray.stages().size == 1
  }

  expect tray.pass_day(25).departures
    == List.filled(500, Departure { batch: 0, fate: :spun(:fine) })
}

test "short rations leave some worms molting while others go hungry" {
  var tray = tray_of(1000, :feeding(:third, 0))
  tray.keep(4, 60)
  expect tray.worms.any(worm => worm.is_molting())
  expect tray.worms.any(worm => worm.is_feeding() and worm.hunger > 100)
}

test "crowding puts worms out of step even on full rations" {
  var tray = tray_of(2400, :feeding(:fourth, 0))
  tray.keep(4, 100)
  expect tray.worms.any(worm => worm.is_molting()) and tray.worms.any(worm => worm.is_feeding())
}

test "leaves on a molting tray go uneaten" {
  var tray = tray_of(100, :molting(:second, 0))
  tray.leaves = 5000
  expect tray.pass_day(25).eaten == 0
}

test "an unfed tray dies out, and every death is reported" {
  var tray = tray_of(300, :feeding(:second, 0)), departures = List<Departure>()
  for _ in 0..5 { departures.append(tray.pass_day(25).departures) }
  expect tray.worms.is_empty()
  expect departures == List.filled(300, Departure { batch: 0, fate: :starved })
}

test "a molt takes as long as the tray's warmth makes it" {
  (temperature, days) = each((28, 2), (25, 2), (19, 3), (16, 6))
  var tray = tray_of(10, :molting(:second, 0))
  for _ in 1..days { _ = tray.pass_day(temperature) }
  expect tray.phases() == [:molting(:second)]
  _ = tray.pass_day(temperature)
  expect tray.phases() == [:feeding(:second)]
}

test "in a freezing tray nothing molts or spins, and every worm feels the cold" {
  stage = each(Stage.molting(:second, 149), Stage.spinning(279))
  var tray = tray_of(10, stage)
  _ = tray.pass_day(10)
  expect tray.worms.map(worm => (worm.stage, worm.strain)) == List.filled(10, (stage, 8))
}

test "on a bare tray, every eating worm gets as hungry as one that has just begun its instar" (
  instar: Instar,
  lacking: u16,
  temperature: Degrees,
) {
  eaten = instar.need - 1 - Int(lacking) % instar.need
  var late = tray_of(1, :feeding(instar, eaten)), early = tray_of(1, :feeding(instar, 0))
  _ = late.pass_day(temperature)
  _ = early.pass_day(temperature)
  expect late.worms[0].hunger == early.worms[0].hunger
  expect (late.worms[0].hunger == 0) == (temperature <= 13)
}

test "a nearly full worm starves only on a bare tray, and its silk shows just what it wanted" {
  (leaves, hunger) = each((0, 100), (1, 25))
  var tray = tray_of(2, :feeding(:fifth, 24_990))
  tray.leaves = leaves
  _ = tray.pass_day(25)
  expect tray.worms.map(worm => (worm.hunger, worm.strain)) == [(hunger, 2), (hunger, 2)]
}

test "a bare tray does molting and spinning worms no harm" {
  var tray = tray_of(1, each(Stage.molting(:fifth, 0), Stage.spinning(0)))
  _ = tray.pass_day(25)
  expect (tray.worms[0].hunger, tray.worms[0].strain) == (0, 0)
}
