// Moving worms between trays.
part of farm

// Where worms are to go. A room, or anywhere, means an empty tray there.
pub type Place = tray(TrayId) | room(Room) | anywhere

pub spec fn are_different(trays: [TrayId]) -> Bool {
  every at in 0..trays.size {
    every later in at + 1..trays.size { trays[at] != trays[later] }
  }
}

// The empty trays in a room, or else in the whole house, beginning with those beside `from`. The
// hall comes next, since it has the most space and the steadiest temperature.
fn Farm.vacancies(self, from: TrayId, room: Room?) -> List<TrayId> {
  claim every id in result { @house.is_vacant(id) }
  claim are_different(result)

  all_trays()
    .filter(id => @house.is_vacant(id) and (room is none or room == room_of(id)))
    .sorted_by(id => (room_of(id) != room_of(from), room_of(id) != :hall))
}

fn Farm.destination(self, from: TrayId, place: Place) -> TrayId {
  claim if succeeds { result != from }
  claim if place is :tray(id) {
    if id == from or @house.is_vacant(from) { fails } else { succeeds and result == id }
  } else {
    fails or @house.is_vacant(result)
  }

  if @house.is_vacant(from) { fail Refusal.tray_is_empty(from) }
  to = match place {
    :tray(id) => id
    :room(room) => @vacancies(from, room).first() else fail Refusal.no_empty_tray
    :anywhere => @vacancies(from, none).first() else fail Refusal.no_empty_tray
  }

  if to == from { fail Refusal.same_tray }
  to
}

// Returns the tray that the worms went to.
pub fn Farm.merge(edit self, from: TrayId, place: Place) -> TrayId {
  claim same_worms(old @house, @house) and @house.leaves() == (old @house).leaves()
  claim if fails { identical(self, old self) }

  // A tray that has worms can be tipped into any other, and all of them go there.
  claim if place is :tray(id) and id != from and not (old @house).is_vacant(from) {
    succeeds and result == id
  }

  claim if succeeds {
    @house.is_vacant(from)
      and @house.trays[result].worms
        == (old @house).trays[result].worms + (old @house).trays[from].worms
  }

  to = @destination(from, place)
  @house.merge(from, to)
  @forget_feed([from, to])
  to
}

// Returns the tray that the odd ones went to.
pub fn Farm.sort(edit self, from: TrayId, place: Place) -> TrayId {
  claim same_worms(old @house, @house) and @house.leaves() == (old @house).leaves()
  claim if fails { identical(self, old self) }

  to = @destination(from, place)
  if @house.trays[from].phases().size == 1 { fail Refusal.nothing_to_sort(from) }
  @house.sort(from, to)
  @forget_feed([from, to])
  to
}

// The empty trays that it would take to relieve a tray's crowding, or as many as there are. A tray
// that isn't crowded gets one.
pub fn Farm.trays_to_split_onto(self, from: TrayId, room: Room?) -> List<TrayId> {
  claim every id in result { @house.is_vacant(id) }
  claim are_different(result)

  needed = max(@house.trays[from].crowding().ceil_div(100) - 1, 1)
  copy @vacancies(from, room).first_items(needed)
}

pub fn Farm.split(edit self, from: TrayId, others: [TrayId]) {
  claim same_worms(old @house, @house) and @house.leaves() == (old @house).leaves()
  claim if fails { identical(self, old self) }

  // A tray that has worms can be split onto any empty ones, and the rest are left alone.
  claim succeeds
    == (not (old @house).is_vacant(from)
      and not others.is_empty()
      and are_different(others)
      and every id in others { (old @house).is_vacant(id) })
  claim every id: TrayId {
    id == from or others.has(id) or @house.trays[id] == (old @house).trays[id]
  }

  claim if succeeds { @house.is_well_spread([from] + others) }

  if @house.is_vacant(from) { fail Refusal.tray_is_empty(from) }
  if others.is_empty() { fail Refusal.no_empty_tray }
  if others.has(from) or Set.of(others).size < others.size { fail Refusal.same_tray }
  if others.first_where(id => not @house.is_vacant(id)) is some(id) {
    fail Refusal.tray_is_taken(id)
  }

  @house.split(from, others)
  @forget_feed([from])
  @forget_feed(others)
}

// Gives a tray's worms to a neighbor, for nothing. Returns how many there were.
pub fn Farm.give_away(edit self, id: TrayId) -> Size {
  claim if fails { identical(self, old self) }
  claim fails == (old @house).is_vacant(id)
  claim if succeeds {
    result == (old @house).trays[id].worms.size
      and @house.trays == (old @house).trays.with_item_at(id, Tray {})
  }

  if @house.is_vacant(id) { fail Refusal.tray_is_empty(id) }
  @clear_tray(id)
}

fn Farm.clear_tray(edit self, id: TrayId) -> Size {
  claim identical(self, Farm {
    ..old self,
    house: @house,
    batches: @batches,
    fed_by_name: @fed_by_name,
  })

  claim has_recorded(old @batches, @batches, [])
  claim @house.trays == (old @house).trays.with_item_at(id, Tray {})
    and @house.leaves() == (old @house).leaves()
  claim result == (old @house).trays[id].worms.size

  worms = @house.remove_worms(id)
  record_gifts(edit @batches, worms)
  @forget_feed([id])
  worms.size
}

fn record_gifts(edit batches: List<Batch>, worms: [Worm]) {
  proved require every index: Size {
    worms.count(worm => worm.batch == index) <= living(batches, index)
  }

  claim batches.size == (old batches).size and has_recorded(old batches, batches, [])
  claim paid(batches) == paid(old batches) and received(batches) == received(old batches)
  claim all_living(batches) == all_living(old batches) - worms.size
  claim unhatched(batches) == unhatched(old batches)
  claim every index: Size {
    living(batches, index) == living(old batches, index) - worms.count(worm => worm.batch == index)
  }

  for at, worm in worms {
    invariant every index: Size {
      living(batches, index)
        == living(old batches, index) - worms[..at].count(each => each.batch == index)
    }

    batches[worm.batch].give_one_away()
  }
}

// Rearranging puts the trays' leaves back in the basket, so they're due a ration again.
fn Farm.forget_feed(edit self, trays: [TrayId]) {
  @fed_by_name.retain((id, _) => not trays.has(id))
}
