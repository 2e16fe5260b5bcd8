// Whole games. These check the rules in NOTES.md from outside, after every command.
import ./actions
import ./calendar { last_day }
import ./command { Action }
import ./concern { concerns }
import ./diary
import ./farm { Farm, Standing, house_price, rent }
import ./grove { Percent }
import ./helpers { Few, Move }
import ./leaf { kilogram }
import ./pages
import ./plan
import ./room { Room }
import ./worm { Grade, Worm }

fn Farm.worms(self) -> List<Worm> { @house.trays.flat_map(tray => tray.worms) }

fn Farm.census(self) -> Map<Worm, Int> {
  var counts = Map<Worm, Int>()
  for worm in @worms() { counts.increment(worm) }
  counts
}

fn Farm.all_leaves(self) -> Int {
  @grove.leaves() + @house.basket + @house.trays.sum(tray => tray.leaves)
}

fn Farm.check_action(edit self, action: Action) {
  before = copy self
  _ = actions.perform(edit self, action) catch _ {
    expect self == before
    []
  }

  expect @all_leaves() == before.all_leaves()
  if action is not :give(_) { expect @census() == before.census() }
}

// Returns what was paid for charcoal and to the landlord.
fn Farm.check_night(edit self) -> Int {
  before = copy self
  night = @pass_night()
  _ = diary.entry(before, night, self)
  for note in night.trays {
    tray = before.house.trays[note.tray]
    expect note.eaten <= tray.leaves
    if tray.worms.all(worm => worm.stage is not :feeding(_, _)) { expect note.eaten == 0 }
  }

  expect @house.basket <= before.house.basket
  if before.day < last_day { return night.charcoal }
  night.charcoal + match @standing {
    :renting => rent
    :owner => house_price
    :evicted_for_rent | :evicted_for_trees => 0
  }
}

fn Farm.check_accounts(self, outgoings: Int) {
  var expected_purse = 3000 - outgoings
  worms = @worms()
  for index, batch in @batches {
    expect batch.living == worms.count(worm => worm.batch == index)
    if batch.status != :canceled { expected_purse -= 200 * batch.spoons }
    if batch.status == :sold {
      expected_purse += 5 * batch.cocoons(:fine) + 3 * batch.cocoons(:fair) + batch.cocoons(:poor)
    }
  }

  expect @purse == expected_purse
}

// On the days that a move passes, the worms get as many quarters of their need as it's paired with.
test "whatever is done, no worm, leaf or copper appears or vanishes" (
  seed: u64,
  moves: List<(Move, Few)>,
) {
  set_time_limit(120s)
  var farm = Farm.new(seed), outgoings = 0
  farm.set_stove(:nursery, 28)
  farm.order_eggs(1, 1)
  for (move, quarters) in moves {
    match move.command(farm.day) {
      :act(action) => farm.check_action(action)
      :tend(count) => for _ in 0..2 * count {
        if farm.standing != :renting { return }
        _ = farm.pick(farm.shortfall() * quarters / 4, none) catch _ { 0 }
        farm.feed_rations()
        outgoings += farm.check_night()
      }
      else => panic("a move is an action, or days of tending")
    }

    farm.check_accounts(outgoings)
  }

  _ = pages.morning(farm) + pages.trees(farm) + pages.ledger(farm) + plan.page(farm)
}

// Raises four batches a year of this size, for up to three years, splitting trays when they're
// crowded and picking ahead of rain.
fn career(seed: u64, spoons: Size, keep: Percent) -> Farm {
  var farm = Farm.new(seed), outgoings = 0
  for room in Room.all { farm.set_stove(room, 25) }
  farm.set_keep(keep)
  while farm.standing == :renting and farm.year <= 3 {
    if farm.day is 0 | 31 | 64 | 105 {
      farm.order_eggs(spoons, farm.day + 1) catch :cannot_afford {}
    }

    _ = actions.perform(edit farm, :split_crowded)
    wanted = if concerns(farm).has(:rain_is_coming) { 20 * kilogram } else { farm.shortfall() }
    _ = farm.pick(wanted, none) catch _ { 0 }
    farm.feed_rations()
    outgoings += farm.check_night()
    farm.check_accounts(outgoings)
  }

  farm
}

test "a careful keeper buys the house in two years" {
  farm = career(each(1, 2), spoons: 3, keep: 40)
  expect (farm.standing, farm.year) == (:owner, 2)
}

test "a keeper who strips the trees is turned out" {
  expect career(each(1, 2), spoons: 6, keep: 0).standing == :evicted_for_trees
}

// What a spoonful fetches after two lean days in its fourth instar.
fn takings_after_a_shortage(is_sorting: Bool) -> Size {
  var farm = Farm.new(1)
  for room in Room.all { farm.set_stove(room, 25) }
  farm.order_eggs(1, 1)
  while farm.batches[0].status != :sold {
    for concern in concerns(farm) {
      if is_sorting and concern is :out_of_step(id) { _ = farm.sort(id, :anywhere) }
    }

    _ = actions.perform(edit farm, :split_crowded)
    _ = farm.pick(farm.shortfall() / if farm.day is 16 | 17 { 2 } else { 1 }, none)
    farm.feed_rations()
    _ = farm.pass_night()
  }

  farm.batches[0].value()
}

test "sorting worms that are out of step pays" {
  expect takings_after_a_shortage(true) > takings_after_a_shortage(false) + 200
}
