// The account of one batch of eggs, from the order to the sale.
import bytes { Bytes }
import ./bounds { most_money }
import ./calendar { Day }
import ./worm { Fate, Grade }

pub const eggs_per_spoon = 1000
pub const spoon_price = 200

// All the eggs that could ever be paid for.
const most_spoons = most_money / spoon_price
pub const most_worms = most_spoons * eggs_per_spoon

pub type Spoons = Int where 0 <= it <= most_spoons

pub type Status = ordered | canceled | rearing | sold

pub type Batch {
  pub readonly spoons: Spoons,
  pub readonly year: Size,
  pub readonly hatch_day: Day,
  pub readonly status: Status = :ordered,
  pub readonly living: Size = 0,
  pub readonly starved: Size = 0,
  pub readonly sickened: Size = 0,
  pub readonly given_away: Size = 0,
  fine: Size = 0,
  fair: Size = 0,
  poor: Size = 0,
}
  // Every worm that hatched is counted in exactly one way.
  claim @living + @starved + @sickened + @given_away + @fine + @fair + @poor
    == if @status is :rearing | :sold { @spoons * eggs_per_spoon } else { 0 }
  claim if @status == :sold { @living == 0 }

pub Batch is Bytes

pub fn Batch.new(spoons: Spoons, year: Size, hatch_day: Day) -> Batch {
  Batch { spoons, year, hatch_day }
}

pub fn Batch.eggs(self) -> Size { @spoons * eggs_per_spoon }

pub fn Batch.cost(self) -> Size { @spoons * spoon_price }

pub fn Batch.cocoons(self, grade: Grade) -> Size {
  match grade {
    :fine => @fine
    :fair => @fair
    :poor => @poor
  }
}

pub fn Batch.value(self) -> Size {
  claim result == 5 * @fine + 3 * @fair + @poor

  @fine * Grade.fine.price + @fair * Grade.fair.price + @poor * Grade.poor.price
}

// What has been paid for its eggs and not refunded.
pub spec fn Batch.paid(self) -> Int {
  if @status == :canceled { 0 } else { 200 * @spoons }
}

// What has been received for its cocoons.
pub spec fn Batch.received(self) -> Int {
  if @status == :sold { 5 * @fine + 3 * @fair + @poor } else { 0 }
}

pub spec fn Batch.is_awaiting_sale(self) -> Bool {
  @status == :rearing and @living == 0 and @spoons > 0
}

// How many of its worms have ended this way.
pub spec fn Batch.tally(self, fate: Fate) -> Int {
  match fate {
    :starved => @starved
    :sickened => @sickened
    :spun(grade) => @cocoons(grade)
  }
}

pub fn Batch.cancel(edit self) {
  require @status == :ordered

  @status = :canceled
}

pub fn Batch.hatch(edit self) {
  require @status == :ordered

  @living = @eggs()
  @status = :rearing
}

// Records the end of one worm's life.
pub fn Batch.record(edit self, fate: Fate) {
  require @living > 0

  claim every each: Fate {
    @tally(each) == (old self).tally(each) + if each == fate { 1 } else { 0 }
  }

  @living -= 1
  match fate {
    :starved => @starved += 1
    :sickened => @sickened += 1
    :spun(:fine) => @fine += 1
    :spun(:fair) => @fair += 1
    :spun(:poor) => @poor += 1
  }
}

pub fn Batch.give_one_away(edit self) {
  require @living > 0

  @living -= 1
  @given_away += 1
}

// Sells the cocoons if the last worm has left the trays, and returns the takings.
pub fn Batch.sell_if_finished(edit self) -> Size? {
  claim (result is not none) == (old @status == :rearing and old @living == 0)
  claim if result is some(takings) { takings == (old self).value() and @status == :sold }

  if @status != :rearing or @living > 0 { return none }
  @status = :sold
  @value()
}

test "a batch is sold once, when its last worm is done" {
  var batch = Batch.new(1, 1, 5)
  expect batch.sell_if_finished() is none
  batch.hatch()
  for _ in 0..900 { batch.record(:spun(:fine)) }
  for _ in 0..97 { batch.record(:spun(:fair)) }
  batch.record(:starved)
  batch.give_one_away()
  expect batch.sell_if_finished() is none
  batch.record(:spun(:poor))
  expect batch.sell_if_finished() == 900 * 5 + 97 * 3 + 1
  expect batch.sell_if_finished() is none
}
