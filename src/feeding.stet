// What each tray is due today, and laying it. A tray that the keeper feeds by name is served first.
part of farm

// The meal that the keeper asked for when feeding a tray by name.
type Request = ration | weight(Leaf)

pub fn Farm.is_fed_by_name(self, id: TrayId) -> Bool { @fed_by_name.has(id) }

// The trays that get an ordinary ration today, which is all but those that were fed by name.
fn Farm.rationed_trays(self) -> List<TrayId> { all_trays().filter(id => not @is_fed_by_name(id)) }

// What a tray is due today if this is its ration.
fn Farm.due(self, id: TrayId, ration: Ration) -> Ration {
  if @fed_by_name.get(id) is some(:weight(named)) { min(named, ration) } else { ration }
}

// The trays that the keeper chose to give less than a ration.
pub fn Farm.stinted_trays(self) -> List<TrayId> {
  all_trays().filter(id => @due(id, @ration(id)) < @ration(id))
}

// What a tray with this ration holds once it's fed, if nothing is short. One that was fed by name
// keeps whatever it has beyond its due.
pub fn Farm.full_feed(self, id: TrayId, ration: Ration) -> Ration {
  if @is_fed_by_name(id) { max(@due(id, ration), @house.trays[id].leaves) } else { ration }
}

fn Farm.full_feeds(self) -> List<Ration> {
  claim result.size == tray_count
  claim every id: TrayId { result[id] == @full_feed(id, @ration(id)) }

  all_trays().map(id => @full_feed(id, @ration(id)))
}

// What still has to be picked for every tray to have its due.
pub fn Farm.shortfall(self) -> Leaf {
  max(@full_feeds().sum() - @house.trays.sum(tray => tray.leaves) - @house.basket, 0)
}

// No tray that was fed by name has lost a leaf, or been added to beyond the weight named for it.
spec fn respects_requests(before: Farm, after: House) -> Bool {
  every id, request in before.fed_by_name {
    (had, has) = (before.house.trays[id].leaves, after.trays[id].leaves)
    has >= had and if request is :weight(named) { has <= max(had, named) }
  }
}

// Every tray has its ration, or else all of the weight that was named for it.
spec fn serves_every_tray(before: Farm, after: House) -> Bool {
  every id: TrayId {
    has = after.trays[id].leaves
    has >= before.ration(id)
      or (before.fed_by_name.get(id) is some(:weight(named)) and has >= named)
  }
}

// Pays what's owed to the trays that were fed by name, in letter order, and then lays the others'
// rations. If there isn't enough left, each of those goes short in the same proportion.
pub fn Farm.feed_rations(edit self) {
  claim @house.leaves() == (old @house).leaves() and same_worms(old @house, @house)
  claim respects_requests(old self, @house)
  claim if (old self).shortfall() == 0 { serves_every_tray(old self, @house) }

  @house.serve(@full_feeds(), @rationed_trays())
}

// The daily round. Picking is only refused if no more can be had, and then the worms go short.
pub fn Farm.pick_and_feed(edit self) {
  claim respects_requests(old self, @house)
  claim if (old self).shortfall() <= min((old @grove).spare(@keep), (old self).picking_left()) {
    serves_every_tray(old self, @house)
  }

  claim @grove == (old self).grove_after_picking()

  _ = @pick(@shortfall(), none) catch _ { 0 }
  @feed_rations()
}

// The grove as the daily round would leave it.
pub fn Farm.grove_after_picking(self) -> Grove {
  var grove = copy @grove
  _ = grove.pick_evenly(min(@shortfall(), @picking_left()), @keep)
  grove
}

// Gives one tray this much for today, or its ration, as far as the basket allows. It's owed
// whatever it then lacks of its due.
pub fn Farm.feed_by_name(edit self, id: TrayId, amount: Leaf?) {
  claim if fails { identical(self, old self) }
  claim @house.leaves() == (old @house).leaves() and same_worms(old @house, @house)

  claim fails == (old @house).is_vacant(id)
  claim if succeeds {
    @house.trays[id].leaves
      == min(amount else (old self).ration(id), (old @house).basket + (old @house).trays[id].leaves)
  }

  if @house.is_vacant(id) { fail Refusal.tray_is_empty(id) }
  @house.lay(id, amount else @ration(id))
  @fed_by_name[id] = if amount is some(named) { :weight(named) } else { :ration }
}
