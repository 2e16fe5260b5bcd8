// All of the trays, and the basket of picked leaves that feeds them.
import ./batch { most_worms }
import ./leaf { Leaf, most_leaves, wilted }
import ./room { TrayId, tray_count }
import ./tray { Tray, TrayDay }
import ./worm { Degrees, Worm }

pub type House { pub readonly trays: List<Tray>, pub readonly basket: Leaf }
  where trays.size == tray_count
  claim @population() <= most_worms and @leaves() <= most_leaves

pub fn House.new() -> House { House { trays: List.filled(tray_count, Tray {}), basket: 0 } }

// How many worms are exactly like this one, in age, stage, hunger and all else.
pub spec fn House.census(self, worm: Worm) -> Int {
  @trays.sum(tray => tray.worms.count(each => each == worm))
}

// How many of a batch's worms are in the trays.
pub spec fn House.headcount(self, batch: Size) -> Int {
  @trays.sum(tray => tray.worms.count(worm => worm.batch == batch))
}

pub spec fn same_worms(before: House, after: House) -> Bool {
  (every worm: Worm { after.census(worm) == before.census(worm) })
    and (every batch: Size { after.headcount(batch) == before.headcount(batch) })
    and after.population() == before.population()
}

pub spec fn House.population(self) -> Int { @trays.sum(tray => tray.worms.size) }

// All the leaf that has been picked and not yet eaten.
pub spec fn House.leaves(self) -> Int { @basket + @trays.sum(tray => tray.leaves) }

pub fn House.is_vacant(self, id: TrayId) -> Bool { @trays[id].worms.is_empty() }

pub fn House.stock(edit self, picked: Leaf) {
  proved require @leaves() + picked <= most_leaves

  claim @leaves() == (old self).leaves() + picked and @trays == old @trays

  @basket += picked
}

// Makes this the tray's feed for today, in place of any that it had, as far as the basket allows.
pub fn House.lay(edit self, id: TrayId, wanted: Leaf) {
  claim @leaves() == (old self).leaves() and same_worms(old self, self)
  claim @trays[id].leaves == min(wanted, old @basket + (old @trays)[id].leaves)
  claim @trays[id].worms == (old @trays)[id].worms
  claim @trays == (old @trays).with_item_at(id, @trays[id])

  available = @basket + @trays[id].leaves
  @trays[id].leaves = min(wanted, available)
  @basket = available - @trays[id].leaves
}

pub fn House.add_worms(edit self, id: TrayId, take worms: List<Worm>) {
  proved require @population() + worms.size <= most_worms

  claim @population() == (old self).population() + (old worms).size
  claim every batch: Size {
    @headcount(batch)
      == (old self).headcount(batch) + (old worms).count(worm => worm.batch == batch)
  }

  claim @trays[id].worms == (old @trays)[id].worms + old worms
  claim @trays[id].leaves == (old @trays)[id].leaves
  claim @trays == (old @trays).with_item_at(id, @trays[id]) and @basket == old @basket

  @trays[id].worms.append(worms)
}

// Empties a tray, and returns the worms that were in it.
pub fn House.remove_worms(edit self, id: TrayId) -> List<Worm> {
  claim @population() == (old self).population() - result.size
  claim @leaves() == (old self).leaves()
  claim every batch: Size {
    @headcount(batch) == (old self).headcount(batch) - result.count(worm => worm.batch == batch)
  }

  claim result == (old @trays)[id].worms and @trays == (old @trays).with_item_at(id, Tray {})

  @lay(id, 0)
  replace(edit @trays[id].worms, [])
}

// Puts all of one tray's worms in with another's.
pub fn House.merge(edit self, from: TrayId, to: TrayId) {
  require from != to

  claim same_worms(old self, self) and @leaves() == (old self).leaves()
  claim @is_vacant(from) and @trays[to].worms == (old @trays)[to].worms + (old @trays)[from].worms

  @move_last(@trays[from].worms.size, from, to)
}

// Shares a tray's worms between itself and the others, so that they take the same space in each.
pub fn House.split(edit self, from: TrayId, others: [TrayId]) {
  require not others.has(from)

  claim same_worms(old self, self) and @leaves() == (old self).leaves()
  claim every id: TrayId {
    id == from or others.has(id) or @trays[id] == (old @trays)[id]
  }

  for done, to in others {
    @move_last(@trays[from].last_share(others.size + 1 - done), from, to)
  }
}

// Moves the worms that are out of step with the rest to another tray.
pub fn House.sort(edit self, from: TrayId, to: TrayId) {
  require from != to

  claim same_worms(old self, self) and @leaves() == (old self).leaves()

  count = @trays[from].put_odd_ones_last()
  @move_last(count, from, to)
}

// The only way that a worm changes trays. Any leaves on either tray are shaken back into the
// basket, since they were measured out for other mouths.
fn House.move_last(edit self, count: Size, from: TrayId, to: TrayId) {
  require from != to, count <= @trays[from].worms.size

  claim same_worms(old self, self) and @leaves() == (old self).leaves()
  claim every id: TrayId { id == from or id == to or @trays[id] == (old @trays)[id] }
  claim @trays[from].worms == (old @trays)[from].worms[..(old @trays)[from].worms.size - count]
  claim @trays[to].worms
    == (old @trays)[to].worms + (old @trays)[from].worms[@trays[from].worms.size..]

  @lay(from, 0)
  @lay(to, 0)
  spec had = @trays[from].worms
  moved = @trays[from].worms.split_off(@trays[from].worms.size - count)
  prove had == @trays[from].worms + moved
  @trays[to].worms.append(moved)
}

pub fn House.wilt(edit self) { @basket = wilted(@basket) }

pub fn House.empty_basket(edit self) { @basket = 0 }

pub fn House.pass_day(edit self, id: TrayId, temperature: Degrees) -> TrayDay {
  claim @population() + result.departures.size == (old self).population()
  claim every batch: Size {
    @headcount(batch)
      == (old self).headcount(batch) - result.departures.count(gone => gone.batch == batch)
  }

  claim @leaves() + result.eaten <= (old self).leaves()
  claim @trays[id].worms == (old @trays)[id].survivors(temperature) and @trays[id].leaves == 0
  claim result.departures == (old @trays)[id].departures(temperature)

  // The other trays and the basket are left alone.
  claim @trays == (old @trays).with_item_at(id, @trays[id]) and @basket == old @basket

  @trays[id].pass_day(temperature)
}
