// Writes the diary, which the player knows as the daily notes. A day's entry has a line for the
// trays and the trees, and one for each thing that happened.
import ./batch { Batch }
import ./calendar { date_text }
import ./farm {
  Event, Farm, Night, Reckoning, TrayNote, are_about, health_to_buy, house_price, rent,
}
import ./leaf { most_leaves }
import ./room { TrayId, all_trays, letter, room_of }
import ./wording {
  Lines, columns, coppers, counted, doing, hanging, letters, paragraph, sky, weight,
}
import ./worm { Fate, Grade }

// `evening` and `morning` are the farm before and after the night.
pub fn entry(evening: Farm, night: Night, morning: Farm) -> Lines {
  proved require are_about(night.events, morning.batches.size)
  proved require night.trays.sum(note => note.eaten) <= most_leaves

  label = "{date_text(evening.day).pad_start(6)}  {sky(evening.weather(evening.day)).pad_end(8)}  "
  (of_trays, of_trees) = (trays(evening, night), trees(evening, night))
  var lines = hanging(label, "{of_trays} {of_trees}")
  if lines.size > 1 {
    lines = hanging(label, of_trays) + hanging(" ".repeat(label.char_count()), of_trees)
  }

  for mishap in mishaps(night.trays) { lines += hanging("        - ", mishap) }
  for event in night.events { lines += news(event, morning) }
  lines
}

// Trays that are doing the same thing are named together.
fn trays(farm: Farm, night: Night) -> Text {
  proved require night.trays.sum(note => note.eaten) <= most_leaves

  var groups = Map<Text, List<TrayId>>()
  for id in all_trays() {
    match farm.house.trays[id].phases() {
      [] => {}
      [phase] => groups.get_or_insert(doing(phase), []).push(id)
      else => groups.get_or_insert("mixed", []).push(id)
    }
  }

  if groups.is_empty() { return "No worms." }
  eaten = night.trays.sum(note => note.eaten)
  doings = groups.map((what, ids) => "{letters(ids)} {what}").join(", ")
  if eaten == 0 { "{doings}." } else { "{doings}; ate {weight(eaten)}." }
}

fn trees(farm: Farm, night: Night) -> Text {
  left = weight(farm.grove.leaves())
  if night.picked == 0 { "Trees {left}." } else { "Picked {weight(night.picked)}, left {left}." }
}

fn mishaps(tray_notes: [TrayNote]) -> List<Text> {
  var found = List<Text>()
  underfed = tray_notes.filter(note => note.eaten < note.appetite)
  if not underfed.is_empty() {
    shares = underfed.map(note => "{letter(note.tray)} {100 * note.eaten / note.appetite}%")
    found.push("Not all had their fill: {shares.join(", ")}.")
  }

  for (what, counts) in [
    ("Molting under fresh leaves", tray_notes.map(note => note.smothered)),
    ("Starved to death", tray_notes.map(note => dead(note, :starved))),
    ("Sickened and died", tray_notes.map(note => dead(note, :sickened))),
  ] {
    var places = List<Text>()
    for at, count in counts {
      if count > 0 {
        places.push("{count.with_commas()} in {letter(tray_notes[at].tray)}")
      }
    }

    if not places.is_empty() { found.push("{what}: {places.join(", ")}.") }
  }

  found
}

fn dead(note: TrayNote, cause: Fate) -> Size { note.fates.count(fate => fate == cause) }

fn news(event: Event, farm: Farm) -> Lines {
  proved require are_about([event], farm.batches.size)

  match event {
    :hatched(index, id) => paragraph(
      "At dawn, batch {index + 1} hatches: {counted(farm.batches[index].eggs(), "worm")}, fine as "
        + "eyelashes, in tray {letter(id)} in the {room_of(id).name}."
    )
    :sold(index) => sale(index, farm.batches[index])
    :tree_died(id) => ["Tree {id + 1} has spent its roots, and is dead."]
    :season_ended(reckoning) => landlord(reckoning)
  }
}

fn sale(index: Size, batch: Batch) -> Lines {
  cocoons = Grade.all.sum(grade => batch.cocoons(grade))
  if cocoons == 0 {
    return ["Batch {index + 1} is over, without a single cocoon."]
  }

  var rows = List<List<Text>>()
  for grade in Grade.all {
    count = batch.cocoons(grade)
    rows.push([
      count.with_commas(),
      grade.name,
      "at {grade.price}",
      (count * grade.price).with_commas(),
    ])
  }

  opening: Lines = [
    "",
    "The reeler grades batch {index + 1}: {counted(cocoons, "cocoon")} "
      + "from {counted(batch.eggs(), "egg")}.",
  ]
  opening + columns("rllr", rows) + ["She pays you {coppers(batch.value())}."]
}

fn landlord(reckoning: Reckoning) -> Lines {
  var text = "The season is over. "
  if reckoning.unfinished_worms > 0 {
    text += "You give away {counted(reckoning.unfinished_worms, "worm")} that didn't finish. "
  }

  text += "The landlord walks the grove, puts its health at {reckoning.health}%, and counts your "
    + "{coppers(reckoning.purse)}. "
  text += match reckoning.standing {
    :owner => "He takes {house_price.with_commas()} and hands you the keys. The house is yours!"
    :renting =>
      "He takes {rent.with_commas()} in rent, and says that the house is still for sale, at "
        + "{house_price.with_commas()}, to anyone who has the grove at {health_to_buy}%. "
        + "Winter passes."
    :evicted_for_rent => "The rent is {rent.with_commas()}. He turns you out."
    :evicted_for_trees => "Half of his trees are dead. He turns you out."
  }

  List.filled(1, "") + paragraph(text)
}
