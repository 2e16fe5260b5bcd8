// One run of the program: the game in hand, and how it's kept.
import io
import ./calendar { date_text }
import ./command { Errand }
import ./manual
import ./pages
import ./save_file { Flaw }
import ./save_folder { Save }
import ./save_name { SaveName }
import ./session { Session }
import ./wording { Lines, columns, paragraph }

// How the last try at keeping the game went. A change brings on a try unless it ends the game, so
// `unchanged` means that it's just as it was begun or loaded. The player has been told of a
// failure.
type Keeping = unchanged | worked | failed

pub type Sitting {
  pub readonly game: Session,
  source: Save? = none,  // what the game was last saved as, or loaded from
  keeping: Keeping = :unchanged,
}

spec fn Sitting.has_changed(self) -> Bool { @keeping != :unchanged }

// Why a save couldn't be used, in words for the player.
pub data SaveError { reason: Text }

pub fn Sitting.new(seed: u64) -> Sitting { Sitting { game: Session.new(seed) } }

pub fn Sitting.load(word: Str) -> Sitting {
  name = read_name(word)
  attempt("{name.text} can't be loaded", () => {
    file = save_folder.read(name)
    Sitting { game: save_file.decode(file), source: Save { name, file } }
  })
}

fn read_name(word: Str) -> SaveName {
  save_name.read(word) else fail SaveError {
    reason: "A name is 1 to 20 letters a-z, digits or hyphens, and begins with a letter.",
  }
}

// If the work fails, the reason given is this heading and then the cause.
fn attempt<T: Owned>(heading: Str, work: fn() -> T fails io.Error | Flaw) -> T {
  work() catch e {
    cause: Text = match e {
      io.Error(error) => error.unquoted()
      Flaw(flaw) => flaw.reason
    }

    fail SaveError { reason: "{heading}: {cause}." }
  }
}

pub fn Sitting.welcome(self) -> Lines {
  // If the folder can't be read, the player is told at the first change.
  names = save_folder.names() catch _ { [] }
  manual.welcome(@game.farm.seed, has_saves: not names.is_empty())
}

pub fn Sitting.respond(edit self, line: Str) -> Lines {
  require not @game.is_over()

  // Play never touches a save but by keeping the game. That's only once the player has changed it,
  // and never after a win or a loss.
  claim never uses files except [files.read, Sitting.run, Sitting.keep_game]
  claim before Sitting.keep_game(now) {
    now.game.farm.standing == :renting
      and (now.game.steps.size != (old @game).steps.size
        or ((old self).has_changed()
          and (now.game.has_quit or command.parse_errand(line) == :save_alone)))
  }

  // No change of play is overlooked, and quit always sees to the save.
  claim if command.parse_errand(line) is none and not @game.is_over() {
    @has_changed() == ((old self).has_changed() or @game.steps.size != (old @game).steps.size)
  }

  claim if command.parse_errand(line) is none and @game.has_quit {
    Sitting.keep_and_say_where called
  }

  if command.parse_errand(line) is some(errand) {
    return @run(errand) catch problem { paragraph(problem.reason) }
  }

  steps_before = @game.steps.size
  reply = @game.respond(line)
  if @game.has_quit { return reply + @keep_and_say_where() }

  // The line that wins or loses isn't saved, so that the ending can be tried again.
  if @game.steps.size == steps_before or @game.is_over() { return reply }
  reply + @keep_game()
}

// Keeps the game if it's at risk, now that no more lines will come.
pub fn Sitting.end_input(edit self) -> Lines {
  require not @game.is_over()

  // A game that has changed is either found in its save, or kept again.
  claim if (old self).has_changed() and Sitting.keep_game never called {
    @keeping == :worked
      and any save_folder.read(name) returned file { @source == Save { name, file } }
  }

  claim before Sitting.keep_game(now) { now.has_changed() }
  claim never uses files except [files.read, Sitting.keep_game]

  news = @keep_if_at_risk()
  if @keeping == :failed { news + paragraph(not_saved) } else { news }
}

fn Sitting.run(edit self, errand: Errand) -> Lines {
  // Only a load that succeeds changes the game in hand, and only over drops unsaved changes.
  claim (succeeds and errand is :load(_, _))
    or (identical(@game, old @game) and @has_changed() == (old self).has_changed())
  claim (succeeds and errand is :load(_, _) | :save_alone) or identical(self, old self)
  claim if old @keeping == :failed and errand is :load(_, false) { fails }
  claim if (old self).has_changed() and errand is :load(_, false) and succeeds {
    any save_folder.read(name) returned file { old @source == Save { name, file } }
  }

  // Only save alone keeps the game. No other errand replaces a file without over, or removes one
  // but forget.
  claim before Sitting.keep_game(now) {
    errand is :save_alone and (old self).has_changed() and identical(now, old self)
  }

  claim before io.Folder.save(_, _, _, _, _) { errand is :save(_, true) }
  claim before io.Folder.remove(_, _, _) { errand is :forget(_) }
  claim never uses files except [
    files.read,
    io.Folder.open_or_create,
    io.Folder.open_to_edit,
    io.Folder.save_new,
    io.Folder.save,
    io.Folder.remove,
    Sitting.keep_game,
  ]

  match errand {
    :save_alone => @keep_and_say_where()
    :save(word, may_replace) => @keep_copy(read_name(word), may_replace)
    :load(word, may_drop_changes) => {
      name = read_name(word)
      if not may_drop_changes and @is_at_risk() {
        fail SaveError {
          reason: "This game has changes that weren't saved. To drop them: load {name.text} over",
        }
      }

      self = Sitting.load(word)
      pages.morning(@game.farm)
    }
    :list => listing()
    :forget(word) => @forget(read_name(word))
  }
}

fn Sitting.keep_copy(self, name: SaveName, may_replace: Bool) -> Lines {
  claim before save_folder.keep_copy(target, _, _) { not target.text.starts_with("game-") }

  if name.is_reserved() {
    fail SaveError { reason: "Names that begin with game- are for games that keep themselves." }
  }

  is_kept = attempt("No copy was made", () => {
    save_folder.keep_copy(name, save_file.encode(@game), may_replace)
  })

  if not is_kept {
    fail SaveError {
      reason: "There's already a save called {name.text}. To replace it: save {name.text} over",
    }
  }

  paragraph("This moment is saved as {name.text}. To come back to it: load {name.text}")
}

fn Sitting.forget(self, name: SaveName) -> Lines {
  if @own_save()?.name == name {
    fail SaveError { reason: "This game keeps itself as {name.text}, so that can't be forgotten." }
  }

  attempt("{name.text} can't be forgotten", () => save_folder.forget(name))
  ["{name.text} is forgotten."]
}

fn listing() -> Lines {
  names = attempt("The saves can't be listed", () => save_folder.names())
  if names.is_empty() { return ["There are no saves yet."] }
  heading: List<Text> = ["Name", "Date", "Year", "Purse", "Seed", ""]
  columns("lrrrrl", [heading] + names.map(name => listing_row(name)))
}

// Each save is really loaded, since nothing less shows that it can be.
fn listing_row(name: SaveName) -> List<Text> {
  loaded = Sitting.load(name.text) catch _ { return [name.text, "", "", "", "", "can't be loaded"] }
  farm = loaded.game.farm
  [name.text, date_text(farm.day), "{farm.year}", farm.purse.with_commas(), "{farm.seed}", ""]
}

// The game-N that it keeps itself under. A copy that it was loaded from isn't its own.
fn Sitting.own_save(self) -> Save? {
  if @source is some(save) and save.name.number() is not none { save } else { none }
}

const not_saved = "This game isn't saved."

// Answers `quit`, and `save` alone.
fn Sitting.keep_and_say_where(edit self) -> Lines {
  claim if (old self).has_changed() and Sitting.keep_game never called {
    @keeping == :worked
      and any save_folder.read(name) returned file { @source == Save { name, file } }
  }

  news = @keep_if_at_risk()
  is_saved = match @keeping {
    :unchanged => @is_source_intact()
    :worked => true  // It has just been found in its save, or written there.
    :failed => false
  }

  if is_saved and @source is some(save) {
    name = save.name.text
    return news + paragraph("This game is saved as {name}. To resume it, start with --load {name}")
  }

  // A game that was taken back to its first morning has no steps, but that's not why it's unsaved.
  has_begun = not @game.steps.is_empty() or @keeping != :unchanged or @own_save() is not none
  news + paragraph(if has_begun { not_saved } else { "This game isn't saved, as it hasn't begun." })
}

fn Sitting.keep_if_at_risk(edit self) -> Lines {
  if @is_at_risk() { @keep_game() } else { [] }
}

// True if this run has the only copy of some play.
fn Sitting.is_at_risk(self) -> Bool {
  match @keeping {
    :unchanged => false
    :worked => not @is_source_intact()
    :failed => true
  }
}

// This looks at the file, since another run may have replaced or forgotten it.
fn Sitting.is_source_intact(self) -> Bool {
  save = @source else return false
  (save_folder.read(save.name) == save.file) catch _ { false }
}

// Writes the game to its own save. Returns what the player has to be told, which is usually
// nothing.
fn Sitting.keep_game(edit self) -> Lines {
  own = @own_save()
  is_retry = @keeping == :failed
  saved = attempt("The game can't be saved, but you can play on", () => {
    file = save_file.encode(@game)
    Save { name: save_folder.keep_game(own, file, is_retry), file }
  }) catch problem {
    @keeping = :failed
    return if is_retry { [] } else { paragraph(problem.reason) }
  }

  @source = saved
  @keeping = :worked
  if own is some(previous) and previous.name != saved.name {
    return paragraph(
      "Something else has changed {previous.name.text}, so this game is now {saved.name.text}."
    )
  }

  []
}
