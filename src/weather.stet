// The weather, which depends only on the seed and the date, so that a forecast is never wrong.
import random
import ./calendar { Day, Month, Year, month_of }

pub type Outdoors = Int where 0 <= it <= 40  // in degrees

pub data Weather { temperature: Outdoors, is_wet: Bool }

pub fn weather_on(seed: u64, year: Year, day: Day) -> Weather {
  // Neighboring days share most of these draws, so cold and heat come in spells.
  var spell = 0
  for offset in 0..4 { spell += dice(seed, year, day + offset).between(-4, 4) }

  is_wet = dice(seed, year, 500 + day).below(100) < month_of(day).rain
  Weather { temperature: usual_temperature(day) + spell / 2 - if is_wet { 1 } else { 0 }, is_wet }
}

fn dice(seed: u64, year: Year, draw: Size) -> random.Rng { random.stream(seed, 1000 * year + draw) }

// Slides from the middle of one month to the middle of the next.
fn usual_temperature(day: Day) -> Outdoors {
  month = month_of(day)
  from_middle = day - month.first_day() - 15
  neighbor = Month.all.get(Int(month) + from_middle.sign()) else return month.warmth
  month.warmth + (neighbor.warmth - month.warmth) * from_middle.abs() / 30
}

test "the weather stays near what's usual for the month" (seed: u64, year: u8, day: Day) {
  expect (weather_on(seed, year, day).temperature - month_of(day).warmth).abs() <= 13
}

test "summer is hotter than spring, and June is the wettest month" {
  var warmth = [0; 5], wet_days = [0; 5]
  for year in 0..20 {
    for index, month in Month.all {
      for offset in 0..30 {
        weather = weather_on(1, year, month.first_day() + offset)
        warmth[index] += weather.temperature
        wet_days[index] += Int(weather.is_wet)
      }
    }
  }

  expect warmth[Int(Month.july)] > warmth[Int(Month.may)] + 8 * 600
  expect wet_days.max() == wet_days[Int(Month.june)]
}
