// Reads what the player types.
import ./calendar { Day, Month, last_day, season_days }
import ./farm { Place }
import ./grove { Percent, TreeId }
import ./leaf { Leaf, gram, kilogram }
import ./room { Room, Setting, TrayId, all_trays, letter }

pub type Days = Int where 1 <= it <= season_days

type SpoonCount = Int where 1 <= it <= any_number

// Something that changes the farm, without the day moving on.
pub type Action =
  | hatch(spoons: SpoonCount, Day)
  | cancel(batch: Size)
  | warm(Room, Setting?)
  | keep(Percent)
  | pick(Leaf?, TreeId?)
  | feed_all
  | feed(TrayId, Leaf?)
  | split_crowded
  | split_onto(TrayId, List<TrayId>)
  | split_within(TrayId, Room?)
  | merge(TrayId, Place)
  | sort(TrayId, Place)
  | give(TrayId)

pub type Command =
  | act(Action)
  | next
  | tend(Days)
  | undo
  | look
  | trees
  | plan
  | ledger
  | notes(Days)
  | help
  | guide
  | quit

// A command about saves. Its names haven't been checked yet, and each Bool is the word `over`.
pub type Errand =
  | save_alone
  | save(name: Text, may_replace: Bool)
  | load(name: Text, may_drop_changes: Bool)
  | list
  | forget(name: Text)

// A line that isn't a command, with what to tell the player.
pub data Mistake { advice: Text }

pub table Verb | usage: Str                | summary: Str {
  hatch        | "hatch SPOONS [DATE]"     | "order eggs for tomorrow, or a date like 12 may"
  cancel       | "cancel BATCH"            | "get the money back for eggs that haven't hatched"
  warm         | "warm ROOM DEGREES|off"   | "set the stove in the nursery, hall, loft or cellar"
  pick         | "pick [WEIGHT] [from N]"  | "pick today's needs or, say, 3kg; N is a tree"
  keep         | "keep PERCENT"            | "what to leave on each tree, unless you name one"
  feed         | "feed [TRAY [WEIGHT]]"    | "lay leaves on all trays or one; 0 makes it fast"
  split        | "split [TRAY [WHERE...]]" | "spread crowded trays, or one, over empty trays"
  merge        | "merge TRAY WHERE"        | "move a tray's worms to another tray, or to a room"
  sort         | "sort TRAY [WHERE]"       | "lift out the molting worms, or those furthest ahead"
  give         | "give TRAY"               | "give a tray's worms to a neighbor, for nothing"
  next         | "next"                    | "end the day, with only the leaves that you've laid"
  tend         | "tend [DAYS]"             | "pick, feed and sleep for a week, or until news"
  undo         | "undo"                    | "take back the last line that changed the game"
  look         | "look"                    | "this morning's page again"
  trees        | "trees"                   | "the grove, tree by tree"
  plan         | "plan"                    | "the leaves that your worms and eggs will need"
  ledger       | "ledger"                  | "every batch, and what it made"
  notes        | "notes [DAYS]"            | "read back the daily notes"
  save         | "save [NAME [over]]"      | "keep a copy of this moment; over replaces one"
  load         | "load NAME [over]"        | "pick up a save; over drops unsaved changes"
  saves        | "saves"                   | "list your copies, and each game-N that kept itself"
  forget       | "forget NAME"             | "delete a save"
  help         | "help"                    | "this list"
  guide        | "guide"                   | "how to raise silkworms"
  quit         | "quit"                    | "leave, and be told how to resume"
}

// Returns none for any other line. If it's an errand of the wrong shape, `parse` gives the usage.
pub fn parse_errand(line: Str) -> Errand? {
  lower = line.lower_ascii()
  match lower.words().list() {
    ["save"] => :save_alone
    ["save", name] => :save(name, false)
    ["save", name, "over"] => :save(name, true)
    ["load", name] => :load(name, false)
    ["load", name, "over"] => :load(name, true)
    ["saves"] => :list
    ["forget", name] => :forget(name)
    else => none
  }
}

// Capitals don't matter.
pub fn parse(line: Str, today: Day) -> Command {
  lower = line.lower_ascii()
  words = lower.words().list()
  name = words.first() else fail Mistake { advice: "Type help for the commands." }
  verb = Verb.from_name(if name == "move" { "merge" } else { name })
    else fail Mistake { advice: "That isn't a command. Type help for the list." }
  arguments(verb, words[1..], today) else fail Mistake { advice: "Write it as: {verb.usage}" }
}

// Returns none if the words have the wrong shape, and fails if one of them has a wrong value.
fn arguments(verb: Verb, words: [Str], today: Day) -> Command? {
  match (verb, words) {
    (:hatch, [count, ..]) => :act(:hatch(spoons(count), date(words[1..], today)))
    (:cancel, [number]) => :act(:cancel(batch(number)))
    (:warm, [name, "off"]) => :act(:warm(room(name), none))
    (:warm, [name, degrees]) => :act(:warm(room(name), setting(degrees)))
    (:keep, [number]) => :act(:keep(percent(number)))
    (:pick, [.., "from", number]) =>
      :act(:pick(optional_weight(words[..words.size - 2]), tree(number)))
    (:pick, _) => :act(:pick(optional_weight(words), none))
    (:feed, []) => :act(:feed_all)
    (:feed, [name, ..]) => :act(:feed(tray(name), optional_weight(words[1..])))
    (:split, []) => :act(:split_crowded)
    (:split, [name, ..]) => :act(split(tray(name), words[1..]))
    (:merge, [name, to]) => :act(:merge(tray(name), place(to)))
    (:sort, [name]) => :act(:sort(tray(name), :anywhere))
    (:sort, [name, to]) => :act(:sort(tray(name), place(to)))
    (:give, [name]) => :act(:give(tray(name)))
    (:next, []) => :next
    (:tend, []) => :tend(7)
    (:tend, [count]) => :tend(days(count))
    (:undo, []) => :undo
    (:look, []) => :look
    (:trees, []) => :trees
    (:plan, []) => :plan
    (:ledger, []) => :ledger
    (:notes, []) => :notes(7)
    (:notes, [count]) => :notes(days(count))
    (:help, _) => :help
    (:guide, []) => :guide
    (:quit, []) => :quit
    else => none
  }
}

fn split(from: TrayId, words: [Str]) -> Action {
  if words.is_empty() { return :split_within(from, none) }
  if words is [name] and Room.from_name(name) is some(named) { return :split_within(from, named) }
  :split_onto(from, words.map(word => tray(word)))
}

fn number_in(word: Str, low: Size, high: Size, advice: Str) -> Size {
  claim if succeeds { low <= result <= high }

  if word.to_int() is some(number) and low <= number <= high { return number }
  fail Mistake { advice }
}

const any_number = 1 << 56

fn spoons(word: Str) -> SpoonCount {
  number_in(word, 1, any_number, "Say how many spoonfuls, as in: hatch 2")
}

// The player counts batches and trees from 1.
fn batch(word: Str) -> Size {
  number_in(word, 1, any_number, "Give the batch's number, as the ledger shows it.") - 1
}

fn tree(word: Str) -> TreeId {
  number_in(word, 1, 8, "The trees are numbered from 1 to 8.") - 1
}

fn setting(word: Str) -> Setting {
  number_in(word, 14, 32, "A stove can be set from 14 to 32 degrees, or off.")
}

fn percent(word: Str) -> Percent {
  number_in(word.trim_suffix("%"), 0, 100, "Give a percentage from 0 to 100.")
}

fn days(word: Str) -> Days {
  number_in(word, 1, season_days, "Give a number of days from 1 to {season_days}.")
}

fn room(word: Str) -> Room {
  Room.from_name(word)
    else fail Mistake { advice: "The rooms are the nursery, hall, loft and cellar." }
}

fn tray(word: Str) -> TrayId {
  all_trays().first_where(id => letter(id).equals_no_case_ascii(word))
    else fail Mistake { advice: "The trays are lettered from A to L." }
}

fn place(word: Str) -> Place {
  if Room.from_name(word) is some(named) { :room(named) } else { :tray(tray(word)) }
}

// Reads "12 may", "may 12" or "on 12 may". No words means tomorrow.
fn date(words: [Str], today: Day) -> Day {
  match words {
    [] | ["tomorrow"] if today < last_day => today + 1
    ["on", first, second] | [first, second]
      if (day_of(first, second) else day_of(second, first)) is some(day) => day
    else => fail Mistake { advice: "Give a date in the season, such as 12 may. It ends on 30 sep." }
  }
}

fn day_of(number: Str, name: Str) -> Day? {
  month = try Month.all.first_where(each => name.size >= 3 and each.name.starts_with(name))
  month.date(try number.to_int())
}

fn optional_weight(words: [Str]) -> Leaf? {
  if words.is_empty() { return none }
  some(weight(words) else fail Mistake { advice: "Give a weight such as 2.5kg or 300g." })
}

type Thousandths = Decimal(3)

// A weight needs its unit, so that `pick 3` can't be taken for tree 3, or `feed A 300` for 300 kg.
fn weight(words: [Str]) -> Leaf? {
  match words {
    ["0"] => 0
    [number, "kg"] => scaled(number, kilogram)
    [number, "g"] => scaled(number, gram)
    [word] if word.strip_suffix("kg") is some(number) => scaled(number, kilogram)
    [word] if word.strip_suffix("g") is some(number) => scaled(number, gram)
    else => none
  }
}

fn scaled(number: Str, unit: Leaf) -> Leaf? {
  amount = try Thousandths.read(number)
  Size.of(try amount.units.checked_mul(unit / 1000))
}
