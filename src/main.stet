// Color in the Pan: one summer of prospecting, played a line at a time.
import cli
import io
import ./game { Game }
import ./narration

// Trace gold up a branching river before your provisions run out.
data Options {
  seed: u32?,  // play river number N, instead of a new one
}

Options is cli.Cli { seed as "--seed N" }

// A new river gets a number that's short enough to pass to a friend.
const fresh_seeds = 1_000_000

fn play(seed: u32) {
  // The river is revealed only once there can be no more orders.
  claim before Game.answer { Game.ending never called }

  var game = Game(seed), input = io.stdin()
  Console.print("{narration.opening(seed)}\n\n{narration.help()}\n\n{game.look()}\n")
  while not game.is_over() {
    bytes = input.read_line() else break
    line = bytes.utf8_lossy()
    if not line.is_blank() { Console.print("{game.answer(line)}\n") }
  }

  Console.print(game.ending())
}

fn main() -> u8 {
  options = cli.read<Options>("color-in-the-pan") catch e { return cli.report(e) }
  seed = options.seed else u32(Random.below(fresh_seeds))
  play(seed) catch e { return io.report(1, "color-in-the-pan: {e}") }
  0
}
