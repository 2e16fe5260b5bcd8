// The silk season, from 1 May to 30 September.
import ./grove { Percent }

// `growth` is how well the trees grow, `warmth` the usual temperature in the middle of the month,
// and `rain` the chance of a wet day.
pub table Month | title: Str  | days: Int | growth: Percent | warmth: Int | rain: Percent {
  may           | "May"       | 31        | 100             | 16          | 15
  june          | "June"      | 30        | 100             | 21          | 35
  july          | "July"      | 31        | 85              | 26          | 15
  august        | "August"    | 31        | 70              | 26          | 10
  september     | "September" | 30        | 45              | 18          | 25
}

pub const season_days = 153
pub const last_day = season_days - 1

// 0 is 1 May.
pub type Day = Int where 0 <= it <= last_day

// The rent alone would use up all the money that there can be before this.
pub type Year = Int where 0 <= it <= 1_000_000

pub fn Month.first_day(self) -> Int { Month.all[..Int(self)].sum(month => month.days) }

pub fn month_of(day: Day) -> Month {
  claim result.first_day() <= day < result.first_day() + result.days

  Month.all.last_where(month => month.first_day() <= day) else panic("May begins on day 0")
}

pub fn Month.date(self, number: Int) -> Day? {
  if 1 <= number <= @days { @first_day() + number - 1 } else { none }
}

pub fn date_text(day: Day) -> Text {
  month = month_of(day)
  "{day - month.first_day() + 1} {month.title[..3]}"
}

expect Month.all.sum(month => month.days) == season_days
expect [0, 30, 31, last_day].map(day => date_text(day)) == ["1 May", "31 May", "1 Jun", "30 Sep"]
expect [Month.june.date(0), Month.june.date(1), Month.june.date(31)] == [none, 31, none]
