// Looks ahead at the leaves that the worms and the ordered eggs will need.
import ./batch { most_worms }
import ./calendar { Day, date_text, last_day, month_of, season_days }
import ./farm { Farm, dry_day_picking, unhatched }
import ./leaf { Leaf, kilogram, wilted }
import ./room { all_trays }
import ./tray { Ration, ration_for }
import ./wording { Lines, columns, paragraph, weight }
import ./worm { Conditions, Stage, Worm, is_reachable, pace_at }

const assumed = Conditions { temperature: 25 }

pub data Forecast {
  rations: List<Ration>,  // for each day of the season
  unfinished: Size,       // worms that won't be cocoons when it ends
} where rations.size == season_days

// Worms that start from the same stage on the same day will eat alike.
data Cohort { first_day: Day, stage: Stage, count: Size } where is_reachable(stage)

spec fn headcount(groups: [Cohort]) -> Int { groups.sum(group => group.count) }

fn cohorts(farm: Farm) -> List<Cohort> {
  claim headcount(result) == farm.house.population() + unhatched(farm.batches)

  var groups = Map<(Day, Stage), Size>()
  for id, tray in farm.house.trays {
    invariant groups.values().sum() == farm.house.trays[..id].sum(each => each.worms.size)
    invariant every key, _ in groups { is_reachable(key.1) }

    for at, worm in tray.worms {
      invariant groups.values().sum() == farm.house.trays[..id].sum(each => each.worms.size) + at
      invariant every key, _ in groups { is_reachable(key.1) }

      groups.get_or_insert((farm.day, worm.stage), 0) += 1
    }
  }

  for index, batch in farm.batches {
    invariant groups.values().sum() == farm.house.population() + unhatched(farm.batches[..index])
    invariant every key, _ in groups { is_reachable(key.1) }

    if batch.status != :ordered { continue }
    groups.get_or_insert((batch.hatch_day, :feeding(:first, 0)), 0) += batch.eggs()
  }

  groups.map(((first_day, stage), count) => Cohort { first_day, stage, count })
}

// What would happen if every worm were fully fed at 25 degrees from today on.
pub fn forecast(farm: Farm) -> Forecast {
  groups = cohorts(farm)
  var appetites = List.filled(season_days, 0), unfinished = 0
  for done, group in groups {
    invariant 0 <= unfinished <= headcount(groups[..done])
    invariant every appetite in appetites { 0 <= appetite <= 5_000 * headcount(groups[..done]) }

    Cohort { first_day, stage, count } = group
    spec counted = headcount(groups[..done])
    prove counted + count <= most_worms
    var worm = Worm { batch: 0, vigor: 50, stage }
    for day in first_day..season_days {
      invariant every at, appetite in appetites {
        0 <= appetite <= 5_000 * (counted + if at < day { count } else { 0 })
      }

      if worm.stage == :cocoon { break }
      meal = worm.appetite(pace_at(assumed.temperature))
      appetites[day] += count * meal
      worm = worm.after_day(meal, assumed)
    }

    if worm.stage != :cocoon { unfinished += count }
  }

  Forecast { rations: appetites.map(appetite => ration_for(appetite)), unfinished }
}

pub fn page(farm: Farm) -> Lines {
  ahead = forecast(farm)
  total = ahead.rations.sum()
  if total == 0 {
    return ["There's nothing to feed, and there are no eggs on order."]
  }

  var rows = List<List<Text>>()
  var grove = copy farm.grove
  var basket = farm.house.basket
  for day in farm.day..season_days {
    ration = ahead.rations[day]
    to_lay = if day == farm.day { still_to_lay(farm) } else { ration }
    _ = grove.pick_evenly(max(to_lay - basket, 0), keep: 0)
    basket = wilted(max(basket - to_lay, 0))
    if ration >= kilogram {
      rows.push([date_text(day), weight(ration), "trees {grove.cover()}%", bar(ration)])
    }

    grove.pass_day(month_of(day).growth)
  }

  growth = farm.grove.trees.sum(tree => tree.growth(month_of(farm.day).growth))
  var lines = paragraph(
    "Kept at 25°, your worms and eggs will need {weight(total)}. The grove can spare "
      + "{weight(farm.grove.spare(farm.keep))} now, and is growing {weight(growth)} a day."
  )
  if not rows.is_empty() {
    lines += ["The days of a kilogram or more, and what picking it would leave:"]
      + columns("rrll", rows)
  }

  if ahead.unfinished > 0 {
    lines.push("{ahead.unfinished.with_commas()} worms won't finish by {date_text(last_day)}.")
  }

  lines
}

// What the trays would take from the basket and the trees today, at 25 degrees.
fn still_to_lay(farm: Farm) -> Leaf {
  pace = pace_at(assumed.temperature)
  needed = all_trays().sum(id => farm.full_feed(id, farm.house.trays[id].ration(pace)))
  max(needed - farm.house.trays.sum(tray => tray.leaves), 0)
}

fn bar(ration: Leaf) -> Text {
  marks = "#".repeat(min(ration, dry_day_picking) / kilogram)
  if ration > dry_day_picking { "{marks}+ too much to pick in a day" } else { marks }
}
