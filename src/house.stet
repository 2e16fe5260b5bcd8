// All of the trays, and the basket of picked leaves that feeds them.
import bytes { Bytes }
import ./batch { most_worms }
import ./leaf { Leaf, divide, most_leaves, wilted }
import ./room { TrayId, all_trays, tray_count }
import ./tray { Ration, Tray, TrayDay }
import ./worm { Degrees, Worm }

pub type House { pub readonly trays: List<Tray>, pub readonly basket: Leaf }
  where trays.size == tray_count
  claim @population() <= most_worms and @leaves() <= most_leaves

pub House is Bytes

pub fn House.new() -> House { House { trays: List.filled(tray_count, Tray {}), basket: 0 } }

// How many worms are exactly like this one, in age, stage, hunger and all else.
pub spec fn House.census(self, worm: Worm) -> Int {
  @trays.sum(tray => tray.worms.count(each => each == worm))
}

// How many of a batch's worms are in the trays.
pub spec fn House.headcount(self, batch: Size) -> Int {
  @trays.sum(tray => tray.worms.count(worm => worm.batch == batch))
}

pub spec fn same_worms(before: House, after: House) -> Bool {
  (every worm: Worm { after.census(worm) == before.census(worm) })
    and (every batch: Size { after.headcount(batch) == before.headcount(batch) })
    and after.population() == before.population()
}

pub spec fn House.population(self) -> Int { @trays.sum(tray => tray.worms.size) }

// All the leaf that has been picked and not yet eaten.
pub spec fn House.leaves(self) -> Int { @basket + @trays.sum(tray => tray.leaves) }

pub fn House.is_vacant(self, id: TrayId) -> Bool { @trays[id].worms.is_empty() }

pub fn House.stock(edit self, picked: Leaf) {
  proved require @leaves() + picked <= most_leaves

  claim @leaves() == (old self).leaves() + picked and @trays == old @trays

  @basket += picked
}

// Makes this the tray's feed for today, in place of any that it had, as far as the basket allows.
pub fn House.lay(edit self, id: TrayId, wanted: Leaf) {
  claim @leaves() == (old self).leaves() and same_worms(old self, self)
  claim @trays[id].leaves == min(wanted, old @basket + (old @trays)[id].leaves)
  claim @trays[id].worms == (old @trays)[id].worms
  claim @trays == (old @trays).with_item_at(id, @trays[id])

  available = @basket + @trays[id].leaves
  @trays[id].leaves = min(wanted, available)
  @basket = available - @trays[id].leaves
}

// Lays each tray's feed, as far as the leaves go. The `sharing` trays give theirs up, the others
// are served in letter order, and what's left is shared in proportion.
pub fn House.serve(edit self, feeds: [Ration], sharing: [TrayId]) {
  require feeds.size == tray_count
  proved require every id: TrayId { sharing.has(id) or @trays[id].leaves <= feeds[id] }

  claim @leaves() == (old self).leaves() and same_worms(old self, self)
  claim every id: TrayId {
    sharing.has(id) or (old @trays)[id].leaves <= @trays[id].leaves <= feeds[id]
  }

  claim if feeds.sum() <= @leaves() {
    every id: TrayId { @trays[id].leaves == feeds[id] }
  }

  spec is_enough = feeds.sum() <= @leaves()
  for id in sharing { @lay(id, 0) }
  for id in 0..tray_count {
    invariant every each: TrayId {
      @trays[each].leaves <= if sharing.has(each) { 0 } else { feeds[each] }
    }

    invariant every done in 0..id {
      if is_enough and not sharing.has(done) { @trays[done].leaves == feeds[done] }
    }

    proof basket_covers(self, feeds, id)
    if not sharing.has(id) { @lay(id, feeds[id]) }
  }

  rations: List<Leaf> = all_trays().map(id => if sharing.has(id) { feeds[id] } else { 0 })
  proof sums_add_up(@trays, rations, feeds)
  shares = divide(min(rations.sum(), @basket), rations)
  prove if is_enough { shares == rations }
  for id in 0..tray_count {
    invariant @leaves() == (old self).leaves()
    invariant every each: TrayId { @trays[each].leaves <= feeds[each] }
    invariant every each: TrayId {
      if is_enough and (each < id or not sharing.has(each)) { @trays[each].leaves == feeds[each] }
    }

    proof basket_covers(self, feeds, id)
    if sharing.has(id) { @lay(id, shares[id]) }
  }
}

// If there's enough for all and no tray has too much, what any tray lacks is in the basket.
proof fn basket_covers(house: House, feeds: [Int], id: TrayId) {
  require feeds.size == tray_count
  require every each: TrayId { house.trays[each].leaves <= feeds[each] }

  claim if feeds.sum() <= house.leaves() { feeds[id] <= house.trays[id].leaves + house.basket }
}

proof fn sums_add_up(trays: [Tray], more: [Int], feeds: [Int]) {
  require more.size == trays.size, feeds.size == trays.size
  require every at, tray in trays { tray.leaves + more[at] <= feeds[at] }

  claim trays.sum(tray => tray.leaves) + more.sum() <= feeds.sum()
}

pub fn House.add_worms(edit self, id: TrayId, take worms: List<Worm>) {
  proved require @population() + worms.size <= most_worms

  claim @population() == (old self).population() + (old worms).size
  claim every batch: Size {
    @headcount(batch)
      == (old self).headcount(batch) + (old worms).count(worm => worm.batch == batch)
  }

  claim @trays[id].worms == (old @trays)[id].worms + old worms
  claim @trays[id].leaves == (old @trays)[id].leaves
  claim @trays == (old @trays).with_item_at(id, @trays[id]) and @basket == old @basket

  @trays[id].worms.append(worms)
}

// Empties a tray, and returns the worms that were in it.
pub fn House.remove_worms(edit self, id: TrayId) -> List<Worm> {
  claim @population() == (old self).population() - result.size
  claim @leaves() == (old self).leaves()
  claim every batch: Size {
    @headcount(batch) == (old self).headcount(batch) - result.count(worm => worm.batch == batch)
  }

  claim result == (old @trays)[id].worms and @trays == (old @trays).with_item_at(id, Tray {})

  @lay(id, 0)
  replace(edit @trays[id].worms, [])
}

// Puts all of one tray's worms in with another's.
pub fn House.merge(edit self, from: TrayId, to: TrayId) {
  require from != to

  claim same_worms(old self, self) and @leaves() == (old self).leaves()
  claim @is_vacant(from) and @trays[to].worms == (old @trays)[to].worms + (old @trays)[from].worms

  @move_last(@trays[from].worms.size, from, to)
}

// None of these trays is crowded while one of its worms would fit on another of them.
pub spec fn House.is_well_spread(self, ids: [TrayId]) -> Bool {
  every id in ids {
    every worm in @trays[id].worms {
      every other in ids {
        @trays[id].crowding() <= 100 or not @trays[other].has_room_for(worm)
      }
    }
  }
}

// Shares a tray's worms between itself and the others, so that they take the same space in each, as
// nearly as whole worms allow. Then relieves any tray that this has left crowded.
pub fn House.split(edit self, from: TrayId, others: [TrayId]) {
  require not others.has(from)

  claim same_worms(old self, self) and @leaves() == (old self).leaves()
  claim every id: TrayId {
    id == from or others.has(id) or @trays[id] == (old @trays)[id]
  }

  claim @is_well_spread([from] + others)

  for done, to in others {
    @move_last(@trays[from].last_share(others.size + 1 - done), from, to)
  }

  @relieve([from] + others)
}

// Moves worms to the emptiest of these trays, largest first, for as long as one from a crowded tray
// would fit there.
fn House.relieve(edit self, ids: [TrayId]) {
  claim same_worms(old self, self) and @leaves() == (old self).leaves()
  claim every id: TrayId { ids.has(id) or @trays[id] == (old @trays)[id] }
  claim @is_well_spread(ids)
  claim terminates

  loop {
    decreases @trays.sum(tray => if tray.is_crowded() { tray.worms.size } else { 0 })

    to = ids.max_by(id => @trays[id].free_space()) else return
    free_space = @trays[to].free_space()
    from = ids.first_where(
      id => @trays[id].is_crowded() and @trays[id].has_worm_that_fits(free_space)
    ) else return
    spec before = @trays
    count = @trays[from].put_best_fit_last(free_space)
    @move_last(count, from, to)

    // No worm moves twice, since the tray that it goes to isn't crowded.
    prove not @trays[to].is_crowded()
    prove @trays == before.with_item_at(from, @trays[from]).with_item_at(to, @trays[to])
  }
}

// Moves the worms that are out of step with the rest to another tray.
pub fn House.sort(edit self, from: TrayId, to: TrayId) {
  require from != to

  claim same_worms(old self, self) and @leaves() == (old self).leaves()

  count = @trays[from].put_odd_ones_last()
  @move_last(count, from, to)
}

// The only way that a worm changes trays. Any leaves on either tray are shaken back into the
// basket, since they were measured out for other mouths.
fn House.move_last(edit self, count: Size, from: TrayId, to: TrayId) {
  require from != to, count <= @trays[from].worms.size

  claim same_worms(old self, self) and @leaves() == (old self).leaves()
  claim every id: TrayId { id == from or id == to or @trays[id] == (old @trays)[id] }
  claim @trays[from].worms == (old @trays)[from].worms[..(old @trays)[from].worms.size - count]
  claim @trays[to].worms
    == (old @trays)[to].worms + (old @trays)[from].worms[@trays[from].worms.size..]

  @lay(from, 0)
  @lay(to, 0)
  spec had = @trays[from].worms
  moved = @trays[from].worms.split_off(@trays[from].worms.size - count)
  prove had == @trays[from].worms + moved
  @trays[to].worms.append(moved)
}

pub fn House.wilt(edit self) { @basket = wilted(@basket) }

pub fn House.empty_basket(edit self) { @basket = 0 }

pub fn House.pass_day(edit self, id: TrayId, temperature: Degrees) -> TrayDay {
  claim @population() + result.departures.size == (old self).population()
  claim every batch: Size {
    @headcount(batch)
      == (old self).headcount(batch) - result.departures.count(gone => gone.batch == batch)
  }

  claim @leaves() + result.eaten <= (old self).leaves()
  claim @trays[id].worms == (old @trays)[id].survivors(temperature) and @trays[id].leaves == 0
  claim result.departures == (old @trays)[id].departures(temperature)

  // The other trays and the basket are left alone.
  claim @trays == (old @trays).with_item_at(id, @trays[id]) and @basket == old @basket

  @trays[id].pass_day(temperature)
}
