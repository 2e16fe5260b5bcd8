// One tray of worms, and how they share the leaves on it.
import ./batch { most_worms }
import ./leaf { Leaf, Stock, divide }
import ./worm { Conditions, Degrees, Fate, Pace, Phase, Worm, body, pace_at }

pub data Tray {
  worms: List<Worm> = [],
  leaves: Stock = 0,  // What has been laid on it today.
} where worms.size <= most_worms

// How full the tray is, as a percentage, rounded up.
pub fn Tray.crowding(self) -> Size { @space_taken().ceil_div(tray_space / 100) }

pub fn Tray.is_crowded(self) -> Bool { @crowding() > 100 }

// This is negative if it's crowded.
pub fn Tray.free_space(self) -> Int { tray_space - @space_taken() }

fn Tray.space_taken(self) -> Size { @worms.sum(worm => space(worm)) }

const tray_space = 120_000  // Every instar's `per_tray` divides this.

fn space(worm: Worm) -> Size {
  match worm.stage {
    :feeding(instar, _) | :molting(instar, _) => tray_space / instar.per_tray
    :spinning(_) | :cocoon => 0  // It has climbed into the straw above the tray.
  }
}

// How many worms from the end of the list make one of `parts` equal shares. A share is measured by
// the space that it takes, or by head if they're all spinning.
pub fn Tray.last_share(self, parts: Int) -> Size {
  require parts >= 1

  claim result <= @worms.size

  taken = @space_taken()
  if taken == 0 { @worms.size / parts } else { @last_within(taken / parts) }
}

// How many worms from the end of the list take no more than this much space.
fn Tray.last_within(self, limit: Size) -> Size {
  claim result <= @worms.size
  claim @worms[@worms.size - result..].sum(worm => space(worm)) <= limit
  claim if @worms.last() is some(worm) and space(worm) <= limit { result >= 1 }

  var space_left = limit
  for at, worm in reverse @worms {
    if space(worm) > space_left { return @worms.size - 1 - at }
    space_left -= space(worm)
  }

  @worms.size
}

// True if it wouldn't be over 100% with this worm added.
pub spec fn Tray.has_room_for(self, worm: Worm) -> Bool {
  @worms.sum(each => space(each)) + space(worm) <= tray_space
}

pub fn Tray.has_worm_that_fits(self, free_space: Int) -> Bool {
  @worms.any(worm => space(worm) <= free_space)
}

// Puts the largest worm that fits in `free_space` at the end of the list. Returns how many to move
// from there, which is more than one only if some of them are spinning, and take no space.
pub fn Tray.put_best_fit_last(edit self, free_space: Int) -> Size {
  require @has_worm_that_fits(free_space)

  claim is_permutation(@worms, old @worms) and @leaves == old @leaves
  claim 1 <= result <= @worms.size
  claim @worms[@worms.size - result..].sum(worm => space(worm)) <= free_space

  best = @worms.map(worm => space(worm)).filter(size => size <= free_space).max()
    else panic("one of them fits")
  @worms.sort_by(worm => space(worm) == best)
  @last_within(best)
}

// The most that all the worms there could ever be would eat in a day.
pub type Appetite = Int where 0 <= it <= 5_000 * most_worms
pub type Ration = Int where 0 <= it <= 5_625 * most_worms

pub fn Tray.appetite(self, pace: Pace) -> Appetite { @worms.sum(worm => worm.appetite(pace)) }

// A full day's feed. Leaves never fall quite evenly, so it takes an eighth more than the worms can
// eat to satisfy the weakest, and that's only if the tray isn't crowded.
pub fn ration_for(appetite: Appetite) -> Ration { (appetite * 9).ceil_div(8) }

pub fn Tray.ration(self, pace: Pace) -> Ration { ration_for(@appetite(pace)) }

// How much more or less than a fair share the strongest and weakest worms get, as a percentage.
type Scramble = Int where 5 <= it <= 80

// Worms fight harder the more crowded they are, and the less there is to go round.
fn Tray.scramble(self, pace: Pace) -> Scramble {
  appetite = @appetite(pace)
  shortage = if @leaves < appetite { 100 - @leaves * 100 / appetite } else { 0 }
  min(5 + max(@crowding() - 100, 0) / 2 + shortage, 80)
}

// A worm's pull on the leaves. Its share is in proportion to this.
fn pull(worm: Worm, pace: Pace, scramble: Scramble) -> Size {
  claim result <= 900_000

  worm.appetite(pace) * (100 + scramble * (worm.vigor - 50) / 50)
}

// What each worm eats today, in the order of `worms`. The rest of the leaves are trampled.
pub fn Tray.meals(self, pace: Pace) -> List<Leaf> {
  claim result.size == @worms.size
  claim result.sum() <= @leaves
  claim every at, worm in @worms { result[at] <= worm.appetite(pace) }

  // Molting worms eat nothing.
  claim every at, worm in @worms {
    if worm.stage is :molting(_, _) { result[at] == 0 }
  }

  scramble = @scramble(pace)
  shares = divide(@leaves, @worms.map(worm => pull(worm, pace, scramble)))
  List.filled_by(@worms.size, at => min(shares[at], @worms[at].appetite(pace)))
}

// The phases that its worms are in, youngest first.
pub fn Tray.phases(self) -> List<Phase> {
  claim every phase in result { @worms.any(worm => worm.phase() == phase) }

  Set.of(@worms.map(worm => worm.phase())).keys().sorted_by(phase => phase.order())
}

// True if feeding the tray would smother some worms, and not feeding it would starve others.
pub fn Tray.is_out_of_step(self) -> Bool {
  @worms.any(worm => worm.is_molting()) and @worms.any(worm => worm.is_feeding())
}

// Gathers the worms that sorting would move at the end of the list, and returns how many there are.
// They're the molting ones if others are feeding, and otherwise those that are furthest ahead.
pub fn Tray.put_odd_ones_last(edit self) -> Size {
  claim is_permutation(@worms, old @worms) and @leaves == old @leaves
  claim result <= @worms.size

  is_out_of_step = @is_out_of_step()
  leading = @phases().last() else return 0
  @worms.sort_by(worm => is_odd_one(worm, is_out_of_step, leading))
  @worms.count(worm => is_odd_one(worm, is_out_of_step, leading))
}

fn is_odd_one(worm: Worm, is_out_of_step: Bool, leading: Phase) -> Bool {
  if is_out_of_step { worm.is_molting() } else { worm.phase() == leading }
}

// A worm that has left its tray, by dying or as a cocoon.
pub data Departure { batch: Size, fate: Fate }

pub data TrayDay { eaten: Leaf, departures: List<Departure> }

// Every worm after its own meal and a day at this temperature, with the dead and the cocoons. A
// spec needs a value even if those calls don't return, but then `pass_day` doesn't either.
pub spec fn Tray.grown(self, temperature: Degrees) -> [Worm] {
  opaque
  if not (@meals(pace_at(temperature)) returns _) { return [] }
  meals = @meals(pace_at(temperature))
  if not (@worms_after(meals, temperature) returns _) { return [] }
  @worms_after(meals, temperature)
}

pub spec fn Tray.survivors(self, temperature: Degrees) -> [Worm] {
  @grown(temperature).filter(worm => worm.fate() is none)
}

pub spec fn Tray.departures(self, temperature: Degrees) -> [Departure] {
  @grown(temperature)
    .filter_map(worm => worm.fate().map(fate => Departure { batch: worm.batch, fate }))
}

// Lets the worms eat and live for a day, and then clears out the litter, the dead and the cocoons.
pub fn Tray.pass_day(edit self, temperature: Degrees) -> TrayDay {
  claim @worms.size + result.departures.size == (old @worms).size
  claim every batch: Size {
    @worms.count(worm => worm.batch == batch) + result.departures.count(gone => gone.batch == batch)
      == (old @worms).count(worm => worm.batch == batch)
  }

  claim result.eaten <= old @leaves and @leaves == 0

  // Each worm either stays or departs, once, and none stands in for another.
  claim @worms == (old self).survivors(temperature)
  claim result.departures == (old self).departures(temperature)
  claim result.eaten == (old self).meals(pace_at(temperature)).sum()

  // No worm grows on another's food or while it molts, and none advances in a cold tray.
  claim every at, was in old @worms {
    now = (old self).grown(temperature)[at]
    now.age == was.age + 1
      and body(now.stage) == body(was.stage) + (old self).meals(pace_at(temperature))[at]
      and (was.stage is not :molting(_, _) or body(now.stage) == body(was.stage))
      and (temperature > 13 or now.stage == was.stage)
  }

  var departures = List<Departure>(), staying = List<Worm>()
  meals = @meals(pace_at(temperature))
  for worm in @worms_after(meals, temperature) {
    if worm.fate() is some(fate) {
      departures.push(Departure { batch: worm.batch, fate })
    } else {
      staying.push(worm)
    }
  }

  self = Tray { worms: staying }
  TrayDay { eaten: meals.sum(), departures }
}

fn Tray.worms_after(self, meals: [Leaf], temperature: Degrees) -> List<Worm> {
  require meals.size == @worms.size
  require every at, worm in @worms { meals[at] <= worm.appetite(pace_at(temperature)) }

  claim result.size == @worms.size
  claim every at, worm in @worms { result[at].age == worm.age + 1 }
  claim every at, worm in @worms { body(result[at].stage) == body(worm.stage) + meals[at] }

  // All that reaches a worm is its own meal, and this tray's warmth, crowding and leaves.
  claim every at, worm in @worms {
    result[at] == worm.after_day(meals[at], Conditions {
      temperature,
      crowding: @crowding(),
      has_leaves: @leaves > 0,
    })
  }

  conditions = Conditions { temperature, crowding: @crowding(), has_leaves: @leaves > 0 }
  List.filled_by(@worms.size, at => @worms[at].after_day(meals[at], conditions))
}

// Newly hatched worms. Stepping by 37 mixes the weak with the strong all through the list, so any
// part of it that's moved to another tray is a fair sample.
pub fn hatchlings(batch: Size, count: Size) -> List<Worm> {
  claim result.size == count
  claim every worm in result { worm.is_hatchling() and worm.batch == batch }

  List.filled_by(count, at => Worm { batch, vigor: at * 37 % 101 })
}
