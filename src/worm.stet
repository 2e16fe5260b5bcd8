// The life of one silkworm. It knows nothing of the date: all that reaches it is a meal and the
// conditions in its tray.
import ./bounds
import ./leaf { Leaf }

// The five ages between molts. `ration` is what a worm eats in a day at 25 degrees, and `need` is
// all that it must eat before it can move on.
pub table Instar | title: Str | ration: Int | need: Int | per_tray: Int {
  first          | "1st"      | 16          | 42        | 20_000
  second         | "2nd"      | 60          | 160       | 8_000
  third          | "3rd"      | 250         | 660       | 3_000
  fourth         | "4th"      | 1_000       | 3_600     | 1_200
  fifth          | "5th"      | 4_000       | 26_000    | 500
}

table Instar.next(self) -> Instar? {
  :first  => :second
  :second => :third
  :third  => :fourth
  :fourth => :fifth
  :fifth  => none
}

pub type Degrees = Int where -50 <= it <= 50

// How fast a worm lives, as a percentage of its pace at 25 degrees. Warmth is pace added up by day.
pub type Pace = Int where 0 <= it <= 125

const molt_warmth = 150
const spin_warmth = 280

pub fn pace_at(temperature: Degrees) -> Pace {
  claim (result == 0) == (temperature <= 13)

  ((temperature - 13) * 100 / 12).clamp(0, 125)
}

pub type Eaten = Int where 0 <= it < 26_000
pub type Warmth = Int where 0 <= it < spin_warmth

pub type Stage =
  | feeding(Instar, Eaten)
  | molting(Instar, Warmth)  // The instar is the one that it's molting into.
  | spinning(Warmth)
  | cocoon

// False for a stage that a worm would already have moved on from.
pub fn is_reachable(stage: Stage) -> Bool {
  match stage {
    :feeding(instar, eaten) => eaten < instar.need
    :molting(_, warmth) => warmth < molt_warmth
    :spinning(_) | :cocoon => true
  }
}

// What a worm is born with. A vigorous one shoves its way to the leaves, and stands more hardship.
pub type Vigor = Int where 0 <= it <= 100

pub data Worm {
  batch: Size,
  vigor: Vigor,
  stage: Stage = :feeding(:first, 0),
  age: Size = 0,     // in days
  hunger: Size = 0,  // A day's missed ration adds 100, and good meals take it away again.
  strain: Size = 0,  // This never heals, and shows in the cocoon.
} where is_reachable(stage)

pub spec fn Worm.is_hatchling(self) -> Bool {
  @stage == :feeding(:first, 0) and @age == 0 and @hunger == 0 and @strain == 0
}

pub fn Worm.is_feeding(self) -> Bool { @stage is :feeding(_, _) }

pub fn Worm.is_molting(self) -> Bool { @stage is :molting(_, _) }

// As much of a stage as a keeper can tell by looking.
pub type Phase = feeding(Instar) | molting(Instar) | spinning

pub fn Worm.phase(self) -> Phase {
  match @stage {
    :feeding(instar, _) => :feeding(instar)
    :molting(instar, _) => :molting(instar)
    :spinning(_) | :cocoon => :spinning
  }
}

// A later phase has a higher number.
pub fn Phase.order(self) -> Int {
  match self {
    :molting(instar) => 2 * Int(instar)
    :feeding(instar) => 2 * Int(instar) + 1
    :spinning => 2 * Instar.all.size
  }
}

// The most that it would eat in a day at this pace.
pub fn Worm.appetite(self, pace: Pace) -> Leaf {
  claim if not @is_feeding() or pace == 0 { result == 0 }
  claim result <= 5_000
  claim if @is_feeding() and pace >= 8 { result > 0 }

  :feeding(instar, eaten) = @stage else return 0
  min(instar.ration * pace / 100, instar.need - eaten)
}

// What a day in a tray is like, apart from the food.
pub data Conditions {
  temperature: Degrees,
  crowding: Size = 0,        // 100 is a full tray.
  has_leaves: Bool = false,  // They smother molting worms, and eating ones starve without them.
}

pub const chilly_below = 18
pub const stifling_above = 28

pub fn Worm.after_day(self, meal: Leaf, conditions: Conditions) -> Worm {
  require meal <= @appetite(pace_at(conditions.temperature))

  claim result.batch == @batch and result.vigor == @vigor and result.age == @age + 1

  // It grows by exactly what it ate, and not at all without food or in the cold.
  claim body(result.stage) == body(@stage) + meal
  claim if @is_feeding() and meal == 0 { result.stage == @stage }
  claim if conditions.temperature <= 13 { result.stage == @stage }

  // Food alone takes it no further than the start of a molt or a cocoon.
  claim if @stage is :feeding(instar, _) {
    match result.stage {
      :feeding(same, _) => same == instar
      :molting(_, warmth) | :spinning(warmth) => warmth == 0
      :cocoon => false
    }
  }

  // A warm day on a bare tray is at least a whole missed ration.
  claim if @is_feeding() and meal == 0 and not conditions.has_leaves {
    conditions.temperature < 25 or result.hunger >= @hunger + 100
  }

  // Each degree of cold or heat leaves its mark.
  claim result.strain >= @strain + max(18 - conditions.temperature, 0)
  claim result.strain >= @strain + 2 * (conditions.temperature - 28)

  // A molt or a cocoon is finished just when the worm has had the warmth for it.
  claim if @stage is :molting(instar, had) {
    warmth = had + pace_at(conditions.temperature)
    if warmth < 150 {
      result.stage is :molting(same, now) and same == instar and now == warmth
    } else {
      result.stage == :feeding(instar, 0)
    }
  }

  claim if @stage is :spinning(had) {
    warmth = had + pace_at(conditions.temperature)
    if warmth < 280 {
      result.stage is :spinning(now) and now == warmth
    } else {
      result.stage == :cocoon
    }
  }

  pace = pace_at(conditions.temperature)
  missed = @missed_share(meal, pace)
  pangs = if meal == 0 and not conditions.has_leaves { @bare_tray_hunger(pace) } else { missed }
  hunger = if pangs > 0 { add_up(@hunger, pangs) } else if meal > 0 { @hunger / 2 } else { @hunger }

  strain = add_up(@strain, missed / 12 + @discomfort(conditions))
  Worm { ..self, stage: advance(@stage, meal, pace), age: add_up(@age, 1), hunger, strain }
}

fn add_up(tally: Size, more: Size) -> Size {
  Size.of(tally + more) else bounds.tally_is_too_large()
}

// How much of a standard day's ration it wanted and didn't get, as a percentage. A cool worm wants
// less, so it starves more slowly.
fn Worm.missed_share(self, meal: Leaf, pace: Pace) -> Size {
  require meal <= @appetite(pace)

  :feeding(instar, _) = @stage else return 0
  (@appetite(pace) - meal) * 100 / instar.ration
}

// With no leaves at all, it starves as if it had just begun its instar, however little it lacks.
fn Worm.bare_tray_hunger(self, pace: Pace) -> Size {
  :feeding(instar, _) = @stage else return 0
  Worm { ..self, stage: :feeding(instar, 0) }.missed_share(0, pace)
}

fn Worm.discomfort(self, conditions: Conditions) -> Size {
  chill = max(chilly_below - conditions.temperature, 0)
  heat = 2 * max(conditions.temperature - stifling_above, 0)
  crush = max(conditions.crowding - 100, 0).ceil_div(25)
  smothering = if @is_molting() and conditions.has_leaves { 7 } else { 0 }
  chill + heat + crush + smothering
}

fn advance(stage: Stage, meal: Leaf, pace: Pace) -> Stage {
  match stage {
    :feeding(instar, eaten) if eaten + meal < instar.need => :feeding(instar, eaten + meal)
    :feeding(instar, _) => if instar.next() is some(next) {
      :molting(next, 0)
    } else {
      :spinning(0)
    }
    :molting(instar, warmth) if warmth + pace < molt_warmth => :molting(instar, warmth + pace)
    :molting(instar, _) => :feeding(instar, 0)
    :spinning(warmth) if warmth + pace < spin_warmth => :spinning(warmth + pace)
    :spinning(_) | :cocoon => :cocoon
  }
}

// All the leaf that a worm must have eaten to reach this stage.
pub spec fn body(stage: Stage) -> Int {
  match stage {
    :feeding(instar, eaten) => eaten_before(instar) + eaten
    :molting(instar, _) => eaten_before(instar)
    :spinning(_) | :cocoon => 30_462
  }
}

spec fn eaten_before(instar: Instar) -> Int {
  match instar {
    :first => 0
    :second => 42
    :third => 202
    :fourth => 862
    :fifth => 4_462
  }
}

pub table Grade | price: Int {
  fine          | 5
  fair          | 3
  poor          | 1
}

pub type Fate = starved | sickened | spun(Grade)

// How its life has ended, or none if it goes on.
pub fn Worm.fate(self) -> Fate? {
  claim if result is some(:spun(_)) { @stage == :cocoon }
  claim if @stage == :cocoon { result is not none }

  if @hunger >= 300 + 2 * @vigor { return :starved }
  if @strain >= 80 + @vigor / 2 { return :sickened }
  if @stage == :cocoon { :spun(@grade()) } else { none }
}

// No eating worm at 25 degrees or more lives through five days running on a bare tray.
pub proof fn five_bare_days_kill(worm: Worm, days: [Conditions; 5]) {
  require worm.is_feeding(), every day in days { day.temperature >= 25 and not day.has_leaves }

  claim if worm.after_day(0, days[0]) returns first
      and first.after_day(0, days[1]) returns second
      and second.after_day(0, days[2]) returns third
      and third.after_day(0, days[3]) returns fourth
      and fourth.after_day(0, days[4]) returns fifth {
    fifth.fate() == :starved
  }
}

// The best cocoon that it can still make.
pub fn Worm.grade(self) -> Grade {
  flaws = @strain - @vigor / 4
  if flaws <= 4 { :fine } else if flaws <= 30 { :fair } else { :poor }
}
