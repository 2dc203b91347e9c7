// Color in the Pan: one summer of prospecting, played a line at a time.
import cli
import random
import ./river { River }

// Trace gold up a branching river before your provisions run out.
data Options {
  seed: u32?,  // play river number N, instead of a new one
}

Options is cli.Cli { seed as "--seed N" }

// A new river gets a number that's short enough to pass to a friend.
const fresh_seeds = 1_000_000

fn main() -> u8 {
  options = cli.read<Options>("color-in-the-pan") catch e { return cli.report(e) }
  var rng = random.new(options.seed else u32(Random.below(fresh_seeds)))
  for site in River.generate(edit rng).sites { Console.print("{site.label()} {site.ground.title}") }
  0
}
