const mild = Conditions { temperature: 25 }

fn hatchling(vigor: Vigor = 50) -> Worm { Worm { batch: 0, vigor } }

// Gives the worm this percentage of its appetite each day, until its life ends one way or another.
fn raise(take worm: Worm, conditions: Conditions, percent: Size = 100) -> Worm {
  var raised = worm
  while raised.fate() is none {
    meal = raised.appetite(pace_at(conditions.temperature)) * percent / 100
    raised = raised.after_day(meal, conditions)
  }

  raised
}

test "a well-kept worm spins a fine cocoon in 31 days" {
  worm = raise(hatchling(each(0, 100)), mild)
  expect worm.fate() == :spun(:fine)
  expect worm.age == 31
}

test "a cool room slows a worm, and a warm one hurries it" {
  expect raise(hatchling(), Conditions { temperature: 20 }).age == 51
  expect raise(hatchling(), Conditions { temperature: 28 }).age == 29
}

test "appetite more than triples with every molt" (instar: Instar) {
  if instar.next() is some(next) { expect next.ration > 3 * instar.ration }
}

test "the last instar eats more than four fifths of all the food" {
  expect 5 * Instar.fifth.need > 4 * Instar.all.sum(instar => instar.need)
}

test "a molting worm has no appetite" (instar: Instar, pace: Pace) {
  expect Worm { ..hatchling(), stage: :molting(instar, 0) }.appetite(pace) == 0
}

test "an unfed worm starves without growing, and a weak one goes first" {
  weak = raise(hatchling(0), mild, percent: 0)
  strong = raise(hatchling(100), mild, percent: 0)
  expect (weak.fate(), weak.age, weak.stage) == (:starved, 3, :feeding(:first, 0))
  expect (strong.fate(), strong.age) == (:starved, 5)
}

test "heat, crowding and smothering each spoil the cocoon" {
  expect raise(hatchling(), Conditions { temperature: 29 }).fate() == :spun(:poor)
  expect raise(hatchling(), Conditions { ..mild, crowding: 110 }).fate() == :spun(:fair)
  expect raise(hatchling(), Conditions { ..mild, has_leaves: true }).fate() == :spun(:poor)
}

test "a worm that's left in the cold sickens where it lies" {
  worm = raise(hatchling(), Conditions { temperature: 12 })
  expect (worm.fate(), worm.stage) == (:sickened, :feeding(:first, 0))
}
