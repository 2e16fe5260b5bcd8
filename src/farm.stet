// The whole state of a game, and what the keeper can do in a day. It uses no ports.
part feeding, night, particulars, rearranging, winter

import bytes { Bytes }
import ./batch { Batch, most_worms, spoon_price }
import ./bounds { most_takings, starting_purse }
import ./calendar { Day, Year, last_day, month_of }
import ./grove { Grove, Percent, TreeId, has_only_lost_leaves }
import ./house { House, same_worms }
import ./leaf { Leaf, kilogram }
import ./room { Climate, Room, Setting, TrayId, all_trays, room_of, tray_count }
import ./tray { Departure, Ration, Tray, hatchlings }
import ./weather { Weather, weather_on }
import ./worm { Degrees, Fate, Worm, pace_at }

type Takings = Int where 0 <= it <= most_takings

pub type Farm {
  pub readonly seed: u64,
  pub readonly year: Year = 1,
  pub readonly day: Day = 0,
  pub readonly purse: Size = starting_purse,  // in coppers
  pub readonly standing: Standing = :renting,
  pub readonly grove: Grove,
  pub readonly house: House,
  pub readonly batches: List<Batch> = [],  // A worm's `batch` is an index into this.
  // how much of each crown is left by picking from the whole grove
  pub readonly keep: Percent = 50,
  stoves: Map<Room, Setting> = Map(),
  picked_today: Leaf = 0,
  fed_by_name: Map<TrayId, Request> = Map(),  // trays whose feed for today the keeper has chosen
  spent_on_charcoal: Size = 0,
  takings: Takings = 0,  // from every sale so far
}
  // Each batch's count of living worms is what's in the trays, and every worm belongs to a batch.
  claim every index: Size { @house.headcount(index) == living(@batches, index) }
  claim @house.population() == all_living(@batches)
  // There are no more worms and eggs than money could buy, so sums over them can't overflow.
  claim @house.population() + unhatched(@batches) <= most_worms
  // The purse matches the ledger, so each order, sale and rent is paid once.
  claim @purse
      + paid(@batches)
      + @spent_on_charcoal
      + 8_000 * (@year - 1)
      + (if @standing == :owner { 50_000 } else { 0 })
    == 3_000 + received(@batches)
  claim @takings == received(@batches) and @year >= 1
  // No more is picked than the weather allows, so only so much can be left from earlier days.
  claim @picked_today <= picking_limit(weather_on(@seed, @year, @day))
  claim @house.leaves() <= 3 * dry_day_picking + @picked_today
  // By day, leaves only move from the trees to the house, and the date and the landlord wait.
  claim every pub method except [pass_night] {
    @house.leaves() + @grove.leaves() == (old @house).leaves() + (old @grove).leaves()
      and has_only_lost_leaves(old @grove, @grove)
      and @grove.leaves() == (old @grove).leaves() - (@picked_today - old @picked_today)
      and @day == old @day
      and @year == old @year
      and @standing == old @standing
      and @spent_on_charcoal == old @spent_on_charcoal
  }

spec fn all_living(batches: [Batch]) -> Int { batches.sum(batch => batch.living) }

pub spec fn unhatched(batches: [Batch]) -> Int {
  batches.sum(batch => if batch.status == :ordered { 1000 * batch.spoons } else { 0 })
}

proof fn every_worm_was_paid_for(batches: [Batch]) {
  claim all_living(batches) + unhatched(batches) <= 5 * paid(batches)
}

spec fn paid(batches: [Batch]) -> Int { batches.sum(batch => batch.paid()) }

spec fn received(batches: [Batch]) -> Int { batches.sum(batch => batch.received()) }

spec fn living(batches: [Batch], index: Size) -> Int {
  if index < batches.size { batches[index].living } else { 0 }
}

pub fn Farm.new(seed: u64) -> Farm { Farm { seed, grove: Grove.new(), house: House.new() } }

// Why an action can't be done. One that's refused changes nothing.
pub type Refusal =
  | cannot_afford
  | date_has_passed
  | not_on_order
  | hands_full
  | nothing_to_spare
  | tree_is_bare(TreeId)
  | tray_is_empty(TrayId)
  | tray_is_taken(TrayId)
  | same_tray
  | no_empty_tray
  | nothing_to_sort(TrayId)
  | nothing_to_take_back

pub fn Farm.weather(self, day: Day) -> Weather { weather_on(@seed, @year, day) }

pub fn Farm.order_eggs(edit self, spoons: Size, hatch_day: Day) {
  claim fails == (hatch_day <= old @day or spoons * spoon_price > old @purse)
  claim if fails { identical(self, old self) } else { @purse == old @purse - spoons * spoon_price }

  if hatch_day <= @day { fail Refusal.date_has_passed }
  if spoons > @purse / spoon_price { fail Refusal.cannot_afford }
  @purse -= spoons * spoon_price
  @batches.push(Batch.new(spoons, @year, hatch_day))
  proof every_worm_was_paid_for(@batches)
}

pub fn Farm.cancel_eggs(edit self, index: Size) {
  claim fails == ((old @batches).get(index)?.status != :ordered)
  claim if fails { identical(self, old self) } else { @batches[index].status == :canceled }

  if @batches.get(index)?.status != :ordered { fail Refusal.not_on_order }
  @batches[index].cancel()
  @purse += @batches[index].cost()
}

pub fn Farm.stove(self, room: Room) -> Setting? { @stoves.get(room) }

pub fn Farm.set_stove(edit self, room: Room, setting: Setting?) {
  if setting is some(degrees) { @stoves[room] = degrees } else { _ = @stoves.swap_remove(room) }
}

pub fn Farm.is_in_use(self, room: Room) -> Bool { room.trays().any(id => not @house.is_vacant(id)) }

// Today in each room, in the order of `Room.all`. A stove is only lit in a room that has worms, and
// if money is short then the earlier rooms get it.
pub fn Farm.climates(self) -> List<Climate> {
  claim result.size == Room.all.size
  claim result.sum(climate => climate.cost) <= @purse

  // Each room is warmed by its own stove, with what the rooms before it have left.
  claim every at, room in Room.all {
    result[at] == room.climate(
      @weather(@day).temperature,
      if @is_in_use(room) { @stove(room) } else { none },
      @purse - result[..at].sum(climate => climate.cost),
    )
  }

  outside = @weather(@day).temperature
  var climates = List<Climate>(), money = @purse
  for room in Room.all {
    climate = room.climate(outside, if @is_in_use(room) { @stove(room) } else { none }, money)
    money -= climate.cost
    climates.push(climate)
  }

  climates
}

pub fn Farm.temperature(self, id: TrayId) -> Degrees {
  claim every at, room in Room.all {
    if room == room_of(id) { result == @climates()[at].temperature }
  }

  @climates()[Int(room_of(id))].temperature
}

pub fn Farm.ration(self, id: TrayId) -> Ration {
  @house.trays[id].ration(pace_at(@temperature(id)))
}

// How much one person can pick in a day.
pub const dry_day_picking = 20 * kilogram
pub const wet_day_picking = 8 * kilogram

fn picking_limit(weather: Weather) -> Leaf {
  if weather.is_wet { wet_day_picking } else { dry_day_picking }
}

pub fn Farm.picking_left(self) -> Leaf { picking_limit(@weather(@day)) - @picked_today }

pub fn Farm.set_keep(edit self, keep: Percent) { @keep = keep }

// Picks up to `wanted` from one tree, or else from what the whole grove can spare. Returns what was
// picked.
pub fn Farm.pick(edit self, wanted: Leaf, tree: TreeId?) -> Leaf {
  claim if fails { identical(self, old self) }

  // What reaches the house is just what left the trees.
  claim if succeeds {
    @house.leaves() == (old @house).leaves() + result
      and @grove.leaves() == (old @grove).leaves() - result
  }

  claim has_only_lost_leaves(old @grove, @grove)
  claim if tree is none {
    succeeds or fails Refusal.hands_full or fails Refusal.nothing_to_spare
  }

  // It takes all that was asked for and can be had, and only from the tree that was named.
  claim if succeeds {
    available = if tree is some(id) {
      (old @grove).trees[id].leaves
    } else {
      (old @grove).spare(@keep)
    }

    result == min(min(wanted, available), (old self).picking_left())
  }

  claim if tree is some(id) {
    @grove.trees == (old @grove).trees.with_item_at(id, @grove.trees[id])
  }

  amount = min(wanted, @picking_left())
  if @picking_left() == 0 { fail Refusal.hands_full }
  picked = if tree is some(id) {
    if @grove.trees[id].leaves == 0 { fail Refusal.tree_is_bare(id) }
    @grove.pick_tree(id, amount)
  } else {
    if @grove.spare(@keep) == 0 { fail Refusal.nothing_to_spare }
    @grove.pick_evenly(amount, @keep)
  }

  @picked_today += picked
  @house.stock(picked)
  picked
}
