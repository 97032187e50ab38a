// The Salvage Yard, a game that reads and prints whole lines.
import cli
import io
import system
import ./auction { Lot }
import ./books
import ./catalog { Catalog }
import ./game { Game }
import ./newspaper
import ./notebook { Notebook }
import ./session

// What really fits only reaches the player through the notebook, a rumor or the final reckoning.
claim never uses Catalog.fits except [Notebook.compare, newspaper.news, books.reckoning]

// The notebook only learns from a trial or a manual, and only a bid opens a rival's.
claim never uses Notebook.compare except [
  Game.try_on_caller,
  Game.try_on_hull,
  Game.try_on_assembly,
  Game.buy_manual,
]

claim never uses Lot.bid except [Game.bid]

// Run a car salvage yard, where parts secretly fit several models.
data Options {
  seed: u32?,  // play the town that has this number
}

Options is cli.Cli { seed as "--seed N" }

fn play(seed: u32) {
  var game = Game(seed)
  io.write_stdout(session.welcome(game, seed))
  while game.stage is :trading {
    line = if io.read_stdin_line(system.no_limit) is some(bytes) {
      bytes.utf8_lossy()
    } else {
      "quit"
    }

    io.write_stdout(session.reply(edit game, line))
  }
}

fn main() -> u8 {
  options = cli.read<Options>("salvage") catch e { return cli.report(e) }
  play(options.seed else u32(Random.below(1_000_000))) catch e {
    return io.report(1, "salvage: {e}")
  }

  0
}
