import ./helpers { hatched_farm }

fn Farm.sleep(edit self) -> Lines {
  evening = copy self
  night = @pass_night()
  entry(evening, night, self)
}

test "a day's note covers the trays and the trees" {
  var farm = hatched_farm(1)
  farm.split(0, [1])
  _ = farm.pick(farm.shortfall(), none)
  farm.feed_rations()
  [line] = farm.sleep() else panic("a quiet day takes one line")
  expect line.starts_with(" 2 May  ")
  expect line.ends_with("  A B eating (1st); ate 16 g. Picked 18 g, left 107.8 kg.")
}

test "the notes follow a neglected batch to its end" {
  var farm = hatched_farm(1)
  for _ in 0..4 { _ = farm.sleep() }
  expect farm.sleep()[1..] == [
    "        - Not all had their fill: A 0%.",
    "        - Starved to death: 495 in A.",
    "Batch 1 is over, without a single cocoon.",
  ]
}

test "a sale lists each grade" {
  var batch = Batch.new(1, 1, 1)
  batch.hatch()
  for _ in 0..700 { batch.record(:spun(:fine)) }
  for _ in 0..50 { batch.record(:spun(:poor)) }
  expect sale(0, batch) == [
    "",
    "The reeler grades batch 1: 750 cocoons from 1,000 eggs.",
    "  700  fine  at 5  3,500",
    "    0  fair  at 3      0",
    "   50  poor  at 1     50",
    "She pays you 3,550 coppers.",
  ]
}
