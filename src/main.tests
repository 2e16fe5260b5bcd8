// These tests run the real main on a simulated machine.
import server/scenarios { run_command }

fn with_game(scene: fn()) { scenarios.run(main, autostart: false, scene) }

test "the suggested opening raises a batch of fine cocoons" with scenarios {
  with_game(() => {
    input = "hatch 2\nwarm nursery 25\nwarm hall 25\n" + "tend\nsplit\n".repeat(7)
    played = run_command("--seed 3", input: input)
    expect played.exit_code == 0 and played.stderr == ""
    expect played.stdout.contains("The reeler grades batch 1: 2,000 cocoons from 2,000 eggs.")
    expect played.stdout.contains("She pays you 10,000 coppers.")
    expect run_command("--seed 3", input: input) == played
  })
}

test "blank lines and nonsense are survived, and nothing is read after quit" with scenarios {
  with_game(() => {
    played = run_command("", input: "\n  \nfly\r\nQUIT\nhatch 1\n")
    expect played.exit_code == 0
    expect played.stdout.lines().last_items(2) == [
      "That isn't a command. Type help for the list.",
      "You bank the stoves and close the door.",
    ]
  })
}

test "a bad option is refused" with scenarios {
  with_game(() => { expect run_command("--seed silk").exit_code == 2 })
}
