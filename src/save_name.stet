// The names of saves.

const max_size = 20
const game_prefix = "game-"

pub type SaveName { pub readonly text: Text } where is_name(text)

fn is_name(text: Str) -> Bool {
  text.size <= max_size
    and text.get(0) is some('a'..='z')
    and text.bytes.all(byte => byte is 'a'..='z' | '0'..='9' | '-')
}

// Capitals don't matter.
pub fn read(word: Str) -> SaveName? {
  text = word.lower_ascii()
  if is_name(text) { SaveName { text } } else { none }
}

// True of the names that are left for games to keep themselves under.
pub fn SaveName.is_reserved(self) -> Bool { @text.starts_with(game_prefix) }

// The N of a game-N.
pub fn SaveName.number(self) -> Int? { (try @text.strip_prefix(game_prefix)).parse_digits(10) }

// The game-N by number, and then the rest alphabetically.
pub fn in_order(names: [SaveName]) -> List<SaveName> {
  names.sorted_by(name => (name.number() is none, name.number() else 0, name.text[..]))
}

// One more than the highest game-N, or none if that's too long to be a name.
pub fn next_game(taken: [SaveName]) -> SaveName? {
  highest = taken.filter_map(name => name.number()).max() else 0
  read("{game_prefix}{try highest.checked_add(1)}")
}

test "a name is 1 to 20 letters, digits or hyphens, and begins with a letter" {
  expect read("NOON-2")?.text == "noon-2"
  expect read(each("a", "a".repeat(20))) is not none
  expect read(each("", "a".repeat(21), "7", "-a", "../x", "a/b", "a.b", "a_b", "é", "a b")) is none
}

test "a new game is numbered one more than the highest" {
  names = ["game-9", "game-10", "game-x", "game-", "game--20", "noon", "game99"]
  expect next_game([])?.text == "game-1"
  expect next_game(names.filter_map(word => read(word)))?.text == "game-11"
  expect next_game(["game-999999999999999"].filter_map(word => read(word))) is none
}

test "games are listed by number, before the copies" {
  names = ["zed", "game-10", "a-b", "game-9", "a"].filter_map(word => read(word))
  expect in_order(names).map(name => name.text) == ["game-9", "game-10", "a", "a-b", "zed"]
}
