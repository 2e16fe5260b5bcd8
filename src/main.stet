// A House Full of Silkworms. This is the only module that reads or prints.
must only panic explicitly

import cli
import io
import ./bounds
import ./session { Session }

// Raise silkworms on a mulberry grove. Type one command on each line, beginning with help.
data Options {
  seed: u64?,  // choose the weather; the same seed and commands give the same game
}

Options is cli.Cli { seed as "--seed N" }

fn main() -> u8 {
  // A game can't be saved, so nothing that's typed may crash it.
  claim never panics except [bounds.takings_are_too_large, bounds.tally_is_too_large]

  options = cli.read<Options>("silkworms") catch e { return cli.report(e) }
  var game = Session.new(options.seed else u64(Random.below(1_000_000)))
  for line in game.opening() { Console.print(line) }

  var input = io.stdin()
  while not game.is_over() {
    typed = input.read_line() catch e { return io.report(1, "silkworms: {e}") }
    bytes = typed else break
    for line in game.respond(bytes.utf8_lossy()) { Console.print(line) }
  }

  0
}
