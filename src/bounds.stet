// How large the game's numbers can get. A game has no last year, so something has to give in the
// end, but every other bound follows from the one on takings.

// A year's picking makes about 500,000 coppers at most, so this takes some 2,000 years.
pub const most_takings = 1_000_000_000

pub const starting_purse = 3_000
pub const most_money = starting_purse + most_takings

pub fn takings_are_too_large() -> never { panic("the keeper has earned over a billion coppers") }

// No worm gets near this in a season's 153 days, but that isn't proved.
pub fn tally_is_too_large() -> never { panic("a worm's age, hunger or strain has passed 2^56") }
