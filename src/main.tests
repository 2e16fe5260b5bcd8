// These tests run the real main on a simulated machine. Shared helpers come first, and those that
// only one test uses are just above that test.
import server/scenarios {
  HostProcess, check_concurrent, main_host, read_file_bytes, remove_file, run_command,
  set_disk_fault, start_command, write_file,
}

// ## Helpers

fn with_game(scene: fn()) { scenarios.run(main, autostart: false, scene) }

// It's then 2 May, with 2,800 coppers.
const start = "hatch 1; warm nursery 25; next"

const refusal_to_load = "This game has changes that weren't saved. To drop them: load one over\n"

fn typed(lines: Str) -> Text { lines.replace("; ", "\n") + "\n" }

// What a whole run prints.
fn play(options: Str, lines: Str) -> Text {
  played = run_command(options, input: typed(lines))
  expect played.exit_code == 0 and played.stderr == ""
  played.stdout
}

// Types the lines into a run that stays open, and returns what it prints for them.
fn say(run: HostProcess, lines: Str) -> Text { reply_to(run, () => run.type_text(typed(lines))) }

fn end_input(run: HostProcess) -> Text { reply_to(run, () => run.close_input()) }

fn reply_to(run: HostProcess, prompt: fn()) -> Text {
  scenarios.wait(1s)
  before = run.stdout().size
  prompt()
  scenarios.wait(1s)
  copy run.stdout()[before..]
}

// It's then 2 June, with 7,230 coppers, and the copy called one is at 2 May.
fn month_of_play() -> HostProcess {
  run = start_command("--seed 3")
  expect say(run, "{start}; save one; tend 19; split; tend 8; tend")
    .contains("== 2 Jun, year 1: 7,230 coppers ==")
  run
}

fn path_of(name: Str) -> Text { "silkworm-saves/{name}.save" }

fn files() -> Map<Text, List<u8>> { main_host().edit_disk(disk => copy disk.files) }

fn has_folder() -> Bool {
  main_host().edit_disk(disk => disk.is_folder("silkworm-saves"))
}

fn saved_names() -> List<Text> {
  files().keys().map(path => "{path.trim_prefix("silkworm-saves/").trim_suffix(".save")}").sorted()
}

fn listed_saves() -> List<Text> { play("", "saves").lines().map(line => "{line.trim()}") }

// ## Beginning and ending

test "the suggested opening raises a batch of fine cocoons" with scenarios {
  with_game(() => {
    input = "hatch 2\nwarm nursery 25\nwarm hall 25\n" + "tend\nsplit\n".repeat(7)
    played = run_command("--seed 3", input: input)
    expect played.exit_code == 0 and played.stderr == ""
    expect played.stdout.contains("The reeler grades batch 1: 2,000 cocoons from 2,000 eggs.")
    expect played.stdout.contains("She pays you 10,000 coppers.")
    remove_file(path_of("game-1"))  // Or else the welcome would mention it.
    expect run_command("--seed 3", input: input) == played
  })
}

test "the example in README.md runs as it's shown" with scenarios {
  with_game(() => {
    run = start_command("--seed 3")
    expect say(run, "hatch 2; warm nursery 25; warm hall 25; tend").ends_with("""
       1 May  18° dry   No worms. Trees 104.0 kg.
      At dawn, batch 1 hatches: 2,000 worms, fine as eyelashes, in tray A in the
      nursery.

      == 2 May, year 1: 2,600 coppers ==
      Weather  18° dry today; then 15° dry, 15° dry, 11° dry
      Rooms    nursery A-B 25°, hall C-H 20°, loft I-J 24°, cellar K-L 18°
      Stoves   nursery 25° (12 today), hall 25° (unlit)
      Grove    107.9 kg in leaf, 7.9 kg to spare keeping 50%; health 85%
      Leaves   0 g in the basket, 36 g more needed; you can pick 20.0 kg
        Tray           Worms  Doing         Days  Silk  Full  Ration  Laid
        A     nursery  2,000  eating (1st)     0  fine   10%    36 g

      """)
    for date in ["15 May", "21 May"] {
      reply = say(run, "tend 30; split")
      expect reply.contains("== {date}") and reply.contains("You spread tray A")
    }

    page = say(run, "tend 30")
    expect page.contains("== 26 May") and page.ends_with("""
      ! Rain tomorrow will hold you to 8.0 kg, and the worms may need 9.0 kg. Pick
        extra today, though a quarter of it will wilt.

      """)
    expect say(run, "pick 12kg; tend 30").contains("""
      The reeler grades batch 1: 2,000 cocoons from 2,000 eggs.
        2,000  fine  at 5  10,000
            0  fair  at 3       0
            0  poor  at 1       0
      She pays you 10,000 coppers.

      == 2 Jun, year 1: 11,022 coppers ==
      """)
  })
}

test "blank lines and nonsense are survived, and nothing is read after quit" with scenarios {
  with_game(() => {
    played = run_command("", input: "\n  \nfly\r\nQUIT\nhatch 1\n")
    expect played.exit_code == 0
    expect played.stdout.lines().last_items(3) == [
      "That isn't a command. Type help for the list.",
      "You bank the stoves and close the door.",
      "This game isn't saved, as it hasn't begun.",
    ]
  })
}

test "a bad option is refused" with scenarios {
  with_game(() => { expect run_command("--seed silk").exit_code == 2 })
}

test "--load says why it can't, and doesn't go with --seed" with scenarios {
  with_game(() => {
    _ = play("--seed 3", start)
    write_file(path_of("torn"), "")
    for (name, reason) in [
      ("nothing", "no such file"),
      ("../game-1", "A name is 1 to 20"),
      ("torn", "torn can't be loaded: it's damaged or cut short."),
    ] {
      refused = run_command("--load {name}")
      expect refused.exit_code == 1 and refused.stdout == "" and refused.stderr.contains(reason)
    }

    expect run_command("--load game-1 --seed 3").exit_code == 2
  })
}

test "the welcome speaks of saves only if there are some" with scenarios {
  with_game(() => {
    for stray in ["notes.txt", "Loud.save", "7.save"] { write_file("silkworm-saves/{stray}", "") }
    printed = play("--seed 3", "saves; keep 40")
    expect printed.contains("There are no saves yet.") and not printed.contains("Type saves")
    expect play("", "").contains("Type saves to list them, and load NAME")
  })
}

test "a keeper who buys the house is shown the ledger, and the save stays on the last morning"
    with scenarios {
  set_time_limit(120s)
  year = "; hatch 2; hatch 2 2 jun; hatch 2 5 jul; hatch 2 15 aug" + "; split; tend 1".repeat(153)
  with_game(() => {
    expect play("--seed 3", "warm nursery 25; warm hall 25; keep 35" + year.repeat(3)).ends_with("""
      The season is over. The landlord walks the grove, puts its health at 100%, and
      counts your 54,204 coppers. He takes 50,000 and hands you the keys. The house is
      yours!

        Batch  Year   Hatch   Eggs  Died  Given   Fine   Fair   Poor  Sold for
            1     1   2 May  2,000     0      0  2,000      0      0    10,000
            2     1   2 Jun  2,000     0      0  2,000      0      0    10,000
            3     1   5 Jul  2,000    40      0      0    366  1,594     2,692
            4     1  15 Aug  2,000     0      0      0  1,049    951     4,098
            5     2   2 May  2,000     0      0  2,000      0      0    10,000
            6     2   2 Jun  2,000     0      0  1,920     80      0     9,840
            7     2   5 Jul  2,000   100      0      0      0  1,900     1,900
            8     2  15 Aug  2,000     0      0      0      0  2,000     2,000
            9     3   2 May  2,000     0      0  2,000      0      0    10,000
           10     3   2 Jun  2,000     0      0  1,683    317      0     9,366
           11     3   5 Jul  2,000     0      0      0    415  1,585     2,830
           12     3  15 Aug  2,000     0      0    732  1,268      0     7,464

      """)
    expect listed_saves().last() == "game-1  30 Sep     3  54,204     3"
  })
}

// ## A game keeps itself

test "a game keeps itself from its first change, and goes on under that name" with scenarios {
  with_game(() => {
    _ = play("--seed 3", "look; help; hatch 0; keep 50; split; saves; forget x; load x; quit")
    expect files().is_empty() and not has_folder()
    expect play("--seed 3", "{start}; quit")
      .ends_with("This game is saved as game-1. To resume it, start with --load game-1\n")

    resumed = play("--load game-1", "tend 1; saves")
    expect resumed.starts_with("\n== 2 May, year 1: 2,800 coppers ==")
    expect resumed.contains("== 3 May, year 1: 2,788 coppers ==")
    expect resumed.lines().last_items(2)
      == ["  Name     Date  Year  Purse  Seed", "  game-1  3 May     1  2,788     3"]

    first = read_file_bytes(path_of("game-1"))
    expect play("--seed 3", "keep 40; quit").contains("saved as game-2.")
    expect read_file_bytes(path_of("game-1")) == first
    expect play("--load GAME-1", "").contains("== 3 May")
  })
}

test "a game that's killed comes back as it was last shown" with scenarios {
  with_game(() => {
    run = start_command("--seed 3")
    expect say(run, "{start}; tend 19; split; tend 8").contains("== 29 May")
    run.signal(:kill)
    resumed = play("--load game-1", "tend")
    expect resumed.contains("1,000  fine  at 5  5,000")
    expect resumed.contains("== 2 Jun, year 1: 7,230 coppers ==")
  })
}

test "the line that ends a game isn't saved" with scenarios {
  with_game(() => {
    expect play("--seed 3", "tend 152; next").contains("He turns you out.")
    expect play("--load game-1", "").contains("== 30 Sep, year 1: 3,000 coppers ==")
  })
}

test "a game that's lost isn't kept, even if its save has gone" with scenarios {
  with_game(() => {
    run = start_command("--seed 3")
    _ = say(run, "tend 152; save last")
    _ = play("", "forget game-1")
    expect say(run, "next").contains("He turns you out.")
    expect run.exit_code() == 0 and saved_names() == ["last"]
  })
}

test "a kill, a power cut or a failing disk leaves each save as it was or as it was to be"
    with scenarios {
  with_game(() => {
    _ = play("--seed 3", "{start}; save noon; tend 1")
    before = files()
    (options, line) = each(
      ("--load game-1", "tend 1"),
      ("--load game-1", "undo"),
      ("--load game-1", "save noon over"),
      ("--load game-1", "save dusk"),
      ("--load game-1", "forget noon"),
      ("--load noon", "keep 40"),
    )
    _ = play(options, line)
    after = files()
    for path, _ in after { remove_file(path) }
    for path, file in before { write_file(path, file) }

    simulate(() => { _ = run_command(options, input: typed(line)) })
    for path in ["game-1", "game-2", "noon", "dusk"].map(name => path_of(name)) {
      expect [before.get(path), after.get(path)].has(read_file_bytes(path))
    }
  })
}

type Line = Int where 0 <= it < lines_to_try.size

const lines_to_try: List<Text> = [
  "hatch 1", "hatch 2 20 may", "cancel 2", "warm nursery 28", "warm nursery off", "warm hall 20",
  "keep 100", "keep 35", "pick", "pick 9g", "pick 20kg from 8", "feed", "feed a", "feed b 5g",
  "split", "split a", "merge b a", "sort a", "give b", "next", "tend", "tend 2", "plan", "notes 30",
  "undo", "undo; undo; undo",
]

test "a loaded game answers every later line as if it had never stopped" (
  seed: u64,
  before: List<Line>,
  after: List<Line>,
) with scenarios {
  set_time_limit(120s)
  opening = start + before.map(at => "; {lines_to_try[at]}").join("")
  rest = "look" + after.map(at => "; {lines_to_try[at]}").join("") + "; trees; ledger; notes 153"
  with_game(() => {
    stopped = play("--seed {seed}", opening)
    if stopped.contains("He turns you out") { return }
    resumed = play("--load game-1", rest)
    remove_file(path_of("game-1"))
    page = play("--seed {seed}", "{opening}; look").trim_prefix(stopped)
    remove_file(path_of("game-1"))
    expect play("--seed {seed}", "{opening}; {rest}") == stopped + resumed.trim_prefix(page)
  })
}

// ## Copies, and the commands about saves

test "a copy comes back in the middle of its day, and goes on as a new game" with scenarios {
  with_game(() => {
    _ = play("--seed 3", "{start}; pick 4g; feed a 10g; save noon")
    before = files()
    run = start_command("--seed 9")
    page = say(run, "load NOON")
    expect page == say(run, "look") and files() == before
    expect page.contains("== 2 May") and page.contains("18° dry today")
    expect page.contains(", 6 g more needed") and page.ends_with("18 g   4 g\n")
    expect say(run, "save").contains("saved as noon.")

    morning = say(run, "tend 1")
    expect ["ate 10 g. Picked 10 g", "A 62%", "96% fine"].all(part => morning.contains(part))
    notes = say(run, "notes 2")
    expect notes.starts_with(" 1 May") and notes.contains("batch 1 hatches")
    expect say(run, "save").contains("saved as game-2.")
    expect say(run, "saves").lines()[1..] == [
      "  game-1  2 May     1  2,800     3",
      "  game-2  3 May     1  2,788     3",
      "  noon    2 May     1  2,800     3",
    ]
    expect before.all((path, file) => read_file_bytes(path) == file)
  })
}

test "loading doesn't give back the day's picking" with scenarios {
  with_game(() => {
    run = start_command("--seed 3")
    _ = say(run, "keep 0; pick 20kg; save full")
    page = say(run, "load full")
    expect page.contains("84.0 kg in leaf, 84.0 kg to spare keeping 0%")
    expect page.contains("20.0 kg in the basket")
    expect say(run, "pick 1g") == "You can't pick any more today.\n"
  })
}

test "a copy is only replaced by over" with scenarios {
  with_game(() => {
    run = start_command("--seed 3")
    _ = say(run, "{start}; hatch 2 2 jun; save eggs; cancel 2")
    expect say(run, "save eggs").starts_with("There's already a save called eggs.")
    page = say(run, "load eggs")
    expect page.contains("2,400 coppers") and page.contains("2 spoonfuls on 2 Jun")
    _ = say(run, "cancel 2; save eggs over")
    expect say(run, "load eggs").contains("year 1: 2,800 coppers")
    expect say(run, "cancel 2").starts_with("That isn't a batch")
  })
}

test "a refused errand changes no file" with scenarios {
  with_game(() => {
    run = start_command("--seed 3")
    _ = say(run, start)
    (before, page) = (files(), say(run, "look"))
    for (line, reply) in [
      ("save ../x", "A name is 1 to 20"),
      ("save a/b", "A name is 1 to 20"),
      ("save 7", "A name is 1 to 20"),
      ("save abcdefghijklmnopqrstu", "A name is 1 to 20"),
      ("save game-1 over", "Names that begin with game-"),
      ("save GAME-x", "Names that begin with game-"),
      ("load nothing", "nothing can't be loaded"),
      ("forget nothing", "nothing can't be forgotten"),
      ("forget game-1", "This game keeps itself as game-1"),
    ] {
      expect say(run, line).starts_with(reply)
      expect files() == before and say(run, "look") == page
    }
  })
}

test "a damaged save is refused, marked, and can be forgotten" with scenarios {
  with_game(() => {
    run = start_command("--seed 3")
    _ = say(run, "{start}; save good")
    good = read_file_bytes(path_of("good")) else panic("it was saved")
    page = say(run, "look")
    for at in 0..good.size {
      var changed = copy good
      changed[at] ^= 1
      for damaged in [copy good[..at], changed] {
        write_file(path_of("good"), damaged)
        expect say(run, "load good") == "good can't be loaded: it's damaged or cut short.\n"
        expect say(run, "look") == page
        expect say(run, "saves").lines()[1..] == [
          "  game-1  2 May     1  2,800     3",
          "  good                              can't be loaded",
        ]
        expect say(run, "forget good") == "good is forgotten.\n"
        expect saved_names() == ["game-1"]
      }
    }
  })
}

// ## Games that aren't saved

test "a game that can't be saved says so once, and tries again at each change" with scenarios {
  with_game(() => {
    write_file("silkworm-saves", "in the way")
    run = start_command("--seed 3")
    expect say(run, start).count("can't be saved") == 1
    remove_file("silkworm-saves")
    expect say(run, "keep 40").lines().size == 1
    expect saved_names() == ["game-1"]

    // A new failure is news, and leaves the last save as it was.
    before = files()
    set_disk_fault(:full)
    expect say(run, "keep 41; keep 42").count("can't be saved") == 1
    expect say(run, "quit").ends_with("This game isn't saved.\n")
    expect files() == before
  })
}

test "a file in the folder's place is left alone" with scenarios {
  with_game(() => {
    write_file("silkworm-saves", "in the way")
    before = files()
    printed = play("--seed 3", "{start}; save x; quit")
    expect printed.count("can't be saved") == 1 and printed.contains("== 2 May, year 1: 2,800")
    expect printed.contains("No copy was made") and printed.ends_with("This game isn't saved.\n")
    expect files() == before
  })
}

test "changes that couldn't be saved are only dropped by over" with scenarios {
  with_game(() => {
    run = start_command("--seed 3")
    _ = say(run, start)
    set_disk_fault(:full)
    _ = say(run, "tend 1")
    expect say(run, "load game-1").ends_with("To drop them: load game-1 over\n")
    expect say(run, "load nothing over; load game-1").ends_with("load game-1 over\n")
    expect say(run, "look").contains("== 3 May")
    expect say(run, "load game-1 over").contains("== 2 May")
    expect say(run, "save").contains("saved as game-1.")
  })
}

test "an undo that can't be saved is an unsaved change, even to the first morning" with scenarios {
  with_game(() => {
    run = start_command("--seed 3")
    _ = say(run, "hatch 1")
    set_disk_fault(:full)
    reply = say(run, "undo")
    expect reply.contains("3,000 coppers") and reply.count("can't be saved") == 1
    expect say(run, "load game-1").ends_with("To drop them: load game-1 over\n")
    expect say(run, "save") == "This game isn't saved.\n"
  })
}

test "a game whose save was forgotten isn't dropped by load, and save keeps it" with scenarios {
  with_game(() => {
    run = month_of_play()
    _ = play("", "forget game-1")
    expect say(run, "load one") == refusal_to_load
    expect say(run, "look").contains("== 2 Jun")
    expect say(run, "save")
      == "This game is saved as game-1. To resume it, start with --load game-1\n"
    expect listed_saves().has("game-1  2 Jun     1  7,230     3")
    expect say(run, "load one").contains("== 2 May")
  })
}

test "a game whose save was changed is kept by quit, and by the end of input" with scenarios {
  with_game(() => {
    run = month_of_play()
    _ = play("--load game-1", "undo; undo; undo; undo")
    news = "Something else has changed game-1, so this game is now game-2.\n"
    if each(true, false) {
      expect say(run, "quit")
        == "You bank the stoves and close the door.\n{news}"
          + "This game is saved as game-2. To resume it, start with --load game-2\n"
    } else {
      expect end_input(run) == news
    }

    expect run.exit_code() == 0
    expect listed_saves().last_items(3) == [
      "game-1  2 May     1  2,800     3",
      "game-2  2 Jun     1  7,230     3",
      "one     2 May     1  2,800     3",
    ]
  })
}

test "a game whose save was changed is dropped by load with over" with scenarios {
  with_game(() => {
    run = month_of_play()
    _ = play("--load game-1", "undo; undo; undo; undo")
    expect say(run, "load one over").contains("== 2 May")
    expect end_input(run) == "" and saved_names() == ["game-1", "one"]
  })
}

test "a game that was loaded and not changed isn't kept, or missed" with scenarios {
  with_game(() => {
    run = start_command("--seed 3")
    _ = say(run, "{start}; save one; load one; forget one")
    expect say(run, "save") == "This game isn't saved.\n"
    expect say(run, "load game-1").contains("== 2 May")
    expect saved_names() == ["game-1"]
  })
}

test "a game that can't be kept at the last says why once, and that it isn't saved" with scenarios {
  with_game(() => {
    run = start_command("--seed 3")
    _ = say(run, start)
    _ = play("", "forget game-1")
    set_disk_fault(:full)
    line = each(some("save"), some("quit"), none)
    reply = if line is some(word) { say(run, word) } else { end_input(run) }
    expect reply.count("can't be saved") == 1 and reply.ends_with("This game isn't saved.\n")
    if line == "save" { expect end_input(run) == "This game isn't saved.\n" }
    expect run.exit_code() == 0 and saved_names() == []
  })
}

test "a game that's kept again after a failed sync doesn't take its own save for another's"
    with scenarios {
  with_game(() => {
    run = start_command("--seed 3")
    _ = say(run, start)
    set_disk_fault(:error_after(each(0..3)), optional: true)
    _ = say(run, "keep 40")
    set_disk_fault(:ok)
    expect say(run, "save").starts_with("This game is saved as game-1.")
    expect saved_names() == ["game-1"] and play("--load game-1", "").contains("keeping 40%")
  })
}

type Meddling = forgotten | played_on | emptied | folder_in_its_place
type Turn = change | change_on_full_disk | meddling(Meddling) | save | load | load_over

fn game_names() -> List<Text> {
  saved_names().filter(name => name.starts_with("game-") and not name.contains("/"))
}

fn Meddling.apply(self, name: Str) {
  match self {
    :forgotten => _ = play("", "forget {name}")
    :played_on => _ = play("", "load {name}; next")
    :emptied => write_file(path_of(name), "")
    :folder_in_its_place => {
      remove_file(path_of(name))
      write_file("{path_of(name)}/inside", "")
    }
  }
}

// What a save of the game in hand would hold.
fn snapshot(run: HostProcess) -> List<u8> {
  _ = say(run, "save probe")
  file = read_file_bytes(path_of("probe")) else panic("it was saved")
  remove_file(path_of("probe"))
  file
}

fn is_on_disk(game: [u8]) -> Bool {
  game_names().any(name => read_file_bytes(path_of(name)) == game)
}

test "whatever becomes of its save, a game that has changed is only dropped by over" (
  turns: List<Turn>,
  is_quitting: Bool,
) with scenarios {
  set_time_limit(120s)
  with_game(() => {
    run = start_command("--seed 3")
    _ = say(run, "keep 0; save one")
    var has_changed = true, is_at_risk = false
    for at, turn in turns {
      game = snapshot(run)
      change = "keep {at % 100 + 1}; keep 0"
      match turn {
        :change => {
          _ = say(run, change)
          (has_changed, is_at_risk) = (true, false)
        }
        :change_on_full_disk => {
          set_disk_fault(:full)
          _ = say(run, change)
          set_disk_fault(:ok)
          (has_changed, is_at_risk) = (true, true)
        }
        :meddling(meddling) => {
          for name in game_names() { meddling.apply(name) }
          is_at_risk = has_changed
        }
        :save => {
          before = files()
          expect say(run, "save").contains("This game is saved as")
          expect if is_at_risk { is_on_disk(game) } else { files() == before }
          is_at_risk = false
        }
        :load | :load_over => {
          before = files()
          reply = say(run, if turn == :load { "load one" } else { "load one over" })
          expect files() == before
          if turn == :load and is_at_risk {
            expect reply == refusal_to_load and snapshot(run) == game
          } else {
            expect reply.starts_with("\n== 1 May")
            expect turn == :load_over or not has_changed or is_on_disk(game)
            (has_changed, is_at_risk) = (false, false)
          }
        }
      }
    }

    (game, before) = (snapshot(run), files())
    _ = if is_quitting { say(run, "quit") } else { end_input(run) }
    expect run.exit_code() == 0
    expect not has_changed or is_on_disk(game)
    expect is_at_risk or files() == before
  })
}

// ## Several runs at once

test "games that start at once get different names" with scenarios {
  with_game(() => {
    check_concurrent("--seed 3", "--seed 4", first_input: "keep 40\n", second_input: "keep 41\n")
  })
}

test "two runs of one game never overwrite each other" with scenarios {
  with_game(() => {
    _ = play("--seed 3", start)
    (first, second) = (start_command("--load game-1"), start_command("--load game-1"))
    expect say(first, "keep 40; save").contains("saved as game-1.")
    expect say(second, "save") == "This game isn't saved.\n"
    expect say(second, "keep 41").contains("so this game is now game-2.")
    _ = say(first, "next") + say(second, "next")
    expect play("--load game-1", "").contains("keeping 40%")
    expect play("--load game-2", "").contains("keeping 41%")
  })
}

test "two runs that make the same change get different names" with scenarios {
  with_game(() => {
    _ = play("--seed 3", start)
    (first, second) = (start_command("--load game-1"), start_command("--load game-1"))
    expect say(first, "keep 40; save").contains("saved as game-1.")
    expect say(second, "keep 40; save").contains("saved as game-2.")
  })
}

test "when runs race for one name, every change that's accepted is kept" with scenarios {
  with_game(() => {
    _ = play("--seed 3", start)
    keeps = [40, 41, 42]
    runs = keeps.map(_ => start_command("--load game-1"))
    scenarios.wait(1s)
    simulate(except: [:crash, :power_loss], () => {
      for at, run in runs { run.type_text("keep {keeps[at]}\nquit\n") }
      for run in runs { expect run.wait_for_exit(60s) is not none }
    })

    for at, run in runs {
      // The simulation can make its input unreadable, which has always ended a run.
      is_cut_off = run.stderr().contains("standard input")
      expect run.exit_code() == Int(is_cut_off)
      if is_cut_off { continue }
      if run.stdout().cut_text("--load ").1 is some(name) {
        expect play("--load {name.trim()}", "").contains("keeping {keeps[at]}%")
      } else {
        expect run.stdout().ends_with("This game isn't saved.\n")
      }
    }
  })
}

test "a game that was forgotten elsewhere takes its name back only if it's free" with scenarios {
  with_game(() => {
    run = start_command("--seed 3")
    _ = say(run, start)
    _ = play("", "forget game-1")
    expect say(run, "keep 40; save").contains("saved as game-1.")
    _ = play("--seed 4", "forget game-1; keep 41")
    other = read_file_bytes(path_of("game-1"))
    expect say(run, "keep 42; save").contains("saved as game-2.")
    expect read_file_bytes(path_of("game-1")) == other
  })
}

test "an undo in the second of two runs leaves the first one's save alone" with scenarios {
  with_game(() => {
    _ = play("--seed 3", start)
    (first, second) = (start_command("--load game-1"), start_command("--load game-1"))
    _ = say(first, "tend 5")
    expect say(second, "undo").contains("so this game is now game-2.")
    expect play("--load game-1", "").contains("== 7 May")
    expect play("--load game-2", "").contains("== 1 May")
  })
}

test "a run that has taken back its changes leaves the name to the next to change" with scenarios {
  with_game(() => {
    _ = play("--seed 3", "keep 40; undo")
    (first, second) = (start_command("--load game-1"), start_command("--load game-1"))
    _ = say(first, "tend 5; undo")
    expect say(second, "keep 41; save").contains("saved as game-1.")
    expect say(first, "save").contains("so this game is now game-2.")
    expect say(first, "keep 42; save").contains("saved as game-2.")
    expect play("--load game-1", "").contains("keeping 41%")
  })
}

// ## Undo

test "an undo that's refused writes nothing" with scenarios {
  with_game(() => {
    expect play("--seed 3", "undo").ends_with("\nThere's nothing to take back.\n")
    expect files().is_empty() and not has_folder()
  })
}

test "undo passes over lines that changed nothing, and leaves copies alone" with scenarios {
  with_game(() => {
    run = start_command("--seed 3")
    _ = say(run, "hatch 1; look; keep 50; hatch 99; xyzzy; save one")
    expect say(run, "undo").starts_with("You think better of it.\n\n== 1 May, year 1: 3,000")
    expect say(run, "ledger").starts_with("The ledger is blank.")
    expect say(run, "undo") == "There's nothing to take back.\n"
    expect say(run, "saves").lines()[1..]
      == ["  game-1  1 May     1  3,000     3", "  one     1 May     1  2,800     3"]
    expect say(run, "save").contains("saved as game-1.")
  })
}

test "a sale can be taken back and made again, and the game keeps itself" with scenarios {
  with_game(() => {
    run = start_command("--seed 3")
    _ = say(run, "{start}; tend 19; split; tend 8")
    before = files()
    sale = say(run, "tend")
    expect sale.contains("== 2 Jun, year 1: 7,230 coppers ==")
    expect say(run, "undo").contains("== 29 May, year 1: 2,305 coppers ==")
    expect say(run, "ledger").contains("(rearing)")
    expect say(run, "saves").lines()[1..] == ["  game-1  29 May     1  2,305     3"]
    expect files() == before
    expect say(run, "tend") == sale
  })
}

test "after a load, undo takes back that save's lines, each of them whole" with scenarios {
  with_game(() => {
    _ = play("--seed 3", "{start}; tend 2; tend 3; save week")
    kept = read_file_bytes(path_of("week"))
    expect play("--load game-1", "undo").contains("== 4 May")
    expect play("--load game-1", "undo").contains("== 2 May")

    run = start_command("--seed 9")
    _ = say(run, "keep 40; load week")
    expect say(run, "undo").contains("== 4 May")
    expect say(run, "save").contains("saved as game-3.")
    expect read_file_bytes(path_of("week")) == kept
  })
}

test "the end of a game can't be taken back" with scenarios {
  with_game(() => {
    printed = play("--seed 3", "tend 152; next; undo")
    expect printed.contains("He turns you out.") and not printed.contains("You think better")
  })
}
