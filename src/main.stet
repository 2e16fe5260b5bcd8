// A House Full of Silkworms. This is the only module that reads lines or prints them.
must only panic explicitly

import cli
import io
import system
import ./bounds
import ./pages
import ./session
import ./sitting { Sitting }

// Raise silkworms on a mulberry grove. Type one command on each line, beginning with help.
data Options {
  seed: u64?,   // choose the weather; the same seed and commands give the same game
  load: Text?,  // pick up a saved game
} where seed is none or load is none, "--load can't be used with --seed"

Options is cli.Cli { seed as "--seed N", load as "--load NAME" }

fn main() -> u8 {
  // Nothing that's typed, and no save, may crash the game.
  claim never panics except [bounds.takings_are_too_large, bounds.tally_is_too_large]

  // Once play has begun, it only stops when the game is over or has had its chance to be kept.
  claim Sitting.respond never called
    or Sitting.end_input called
    or last session.Session.is_over returned true

  options = cli.read<Options>("silkworms") catch e { return cli.report(e) }
  var current = if options.load is some(name) {
    Sitting.load(name) catch problem {
      return io.report(1, "silkworms: {system.unquoted_line(problem.reason)}")
    }
  } else {
    Sitting.new(options.seed else u64(Random.below(1_000_000)))
  }

  if options.load is none {
    for line in current.welcome() { Console.print(line) }
  }

  for line in pages.morning(current.game.farm) { Console.print(line) }

  var input = io.stdin()
  while not current.game.is_over() {
    typed = input.read_line() catch e {
      for line in current.end_input() { Console.print(line) }
      return io.report(1, "silkworms: {e}")
    }

    bytes = typed else {
      for line in current.end_input() { Console.print(line) }
      return 0
    }

    for line in current.respond(bytes.utf8_lossy()) { Console.print(line) }
  }

  0
}
