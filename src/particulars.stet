// All of a farm as bytes, of which a save keeps a hash. Changing these types retires the old saves.
part of farm

// Farm can't be Bytes itself, since its claims can't be tested on a value that's read.
data Particulars {
  date: (u64, Year, Day),
  accounts: (Size, Size, Takings, Standing),
  stock: (Grove, House, List<Batch>),
  chores: (Percent, Map<Room, Setting>, Leaf, Map<TrayId, Request>),
}

Particulars is Bytes

pub fn Farm.to_bytes(self) -> List<u8> {
  // Every field is named, so that a new one can't be left out.
  Farm {
    seed,
    year,
    day,
    purse,
    standing,
    grove,
    house,
    batches,
    keep,
    stoves,
    picked_today,
    fed_by_name,
    spent_on_charcoal,
    takings,
  } = self

  bytes.encode(Particulars {
    date: (seed, year, day),
    accounts: (purse, spent_on_charcoal, takings, standing),
    stock: (grove, house, batches),
    chores: (keep, stoves, picked_today, fed_by_name),
  })
}
