// The end of a season, when the landlord calls.
part of farm

pub const rent = 8_000
pub const house_price = 50_000

// The landlord only sells to someone who has kept the grove this healthy, and turns out anyone who
// has killed this many trees.
pub const health_to_buy = 60
pub const dead_trees_to_evict = 4

pub type Standing = renting | owner | evicted_for_rent | evicted_for_trees

// How things stood when the landlord called, before he was paid.
pub data Reckoning { unfinished_worms: Size, purse: Size, health: Percent, standing: Standing }

// Whoever buys the house owes no rent for that year.
fn judge(purse: Size, grove: Grove) -> Standing {
  claim (result == :owner) == (purse >= 50_000 and grove.health() >= 60 and grove.dead_trees() < 4)
  claim (result == :evicted_for_trees) == (grove.dead_trees() >= 4)
  claim (result == :evicted_for_rent) == (purse < 8_000 and grove.dead_trees() < 4)

  if grove.dead_trees() >= dead_trees_to_evict { return :evicted_for_trees }
  if purse >= house_price and grove.health() >= health_to_buy { return :owner }
  if purse >= rent { :renting } else { :evicted_for_rent }
}

spec fn Standing.payment(self) -> Int {
  match self {
    :renting => 8_000
    :owner => 50_000
    :evicted_for_rent | :evicted_for_trees => 0
  }
}

// What's true once a season has ended, given the year that it was.
spec fn Farm.has_wintered(self, year: Int) -> Bool {
  @house.basket == 0
    and (every id: TrayId { @house.is_vacant(id) and @house.trays[id].leaves == 0 })
    and Size.of(@purse + @standing.payment()) is some(counted)
    and @standing == judge(counted, @grove)
    and if @standing == :renting { @year == year + 1 and @day == 0 } else { @year == year }
}

// Worms that haven't finished are given away, so that their batch's cocoons can be sold. The grove
// is judged as the winter leaves it, so stripping it on the last day doesn't go unseen.
fn Farm.end_season(edit self) -> List<Event> {
  require @standing == :renting, @picked_today == 0

  claim @has_wintered(old @year)
  claim not result.is_empty() and are_about(result, @batches.size)
  claim has_recorded(old @batches, @batches, [])
  claim every batch in @batches { not batch.is_awaiting_sale() }
  claim every id: TreeId { @grove.trees[id] == (old @grove).trees[id].after_winter() }

  var unfinished_worms = 0
  for id in 0..tray_count { unfinished_worms += @clear_tray(id) }

  @house.empty_basket()
  before = copy @grove
  @grove.pass_winter()
  var events = @sell_cocoons() + @trees_lost_since(before)

  @standing = judge(@purse, @grove)
  events.push(:season_ended(Reckoning {
    unfinished_worms,
    purse: @purse,
    health: @grove.health(),
    standing: @standing,
  }))

  match @standing {
    :renting => {
      @purse -= rent
      prove paid(@batches) >= 0
      @year += 1
      @day = 0
    }
    :owner => @purse -= house_price
    :evicted_for_rent | :evicted_for_trees => {}
  }

  events
}
