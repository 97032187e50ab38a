// The Salvage Yard, a game that reads and prints whole lines.
import cli
import random
import ./catalog { Catalog }

// Run a car salvage yard, where parts secretly fit several models.
data Options {
  seed: u32?,  // play the town that has this number
}

Options is cli.Cli { seed as "--seed N" }

fn main() -> u8 {
  options = cli.read<Options>("salvage") catch e { return cli.report(e) }
  var rng = random.new(options.seed else u32(Random.below(1_000_000)))
  for model in Catalog.generate(edit rng).models {
    Console.print("{model.title()}, {model.first_year} to {model.last_year}")
  }

  0
}
