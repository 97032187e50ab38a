// These tests run the real main on a simulated machine.
import server/scenarios { becomes_true, run_command, start_command }

test "a seed has to be a number in range" with scenarios {
  scenarios.run(main, autostart: false, () => {
    expect run_command("--seed 4294967295").exit_code == 0
    expect run_command("--seed 4294967296").exit_code == 2
    expect run_command("--seed x").exit_code == 2
  })
}

test "a game ends at quit, at eviction or with its input, and is reckoned once" with scenarios {
  (input, ending) = each(
    ("bid 3 250\r\n\nsell 2\ntry door a a\nnotes zonda\nquit\nbooks\n", "You hand in the keys"),
    ("bid 3 250\npull nose a1\nmove a b\ncrush b", "You hand in the keys"),
    ("n\nn\nn\nn\nn\nn\nn\nn\nn\nn\nn\nn\nn\n", "The landlord chains the gate"),
  )
  scenarios.run(main, autostart: false, () => {
    run = run_command("--seed 7", input: input)
    expect run.exit_code == 0 and run.stderr == ""
    expect run.stdout.contains(ending) and run.stdout.count("Starting cash") == 1
  })
}

test "each line is answered before the next is typed, even if it isn't text" with scenarios {
  scenarios.run(main, autostart: false, () => {
    process = start_command("")
    expect becomes_true(1s, () => process.stdout().contains("Week 1 of 60"))
    process.type_bytes([0xff, 0x1b, '\n'])
    expect becomes_true(1s, () => process.stdout().ends_with("Type help for the list.\n"))
    process.close_input()
    expect process.wait_for_exit(1s) == 0
  })
}

// Returns all that the program prints for this input, which it has to take without complaint.
fn transcript(seed: u32, input: Str) -> Text {
  run = run_command("--seed {seed}", input: input)
  expect run.exit_code == 0 and run.stderr == ""
  run.stdout
}

// Returns the amounts that a game's last seven lines give, from the starting cash to the score.
fn final_accounts(output: Str) -> Text {
  output.lines().last_items(7).filter_map(line => line.words().last()).join(" ")
}

test "quit and the end of input pay the week's rent, unless the player is in debt" with scenarios {
  (input, accounts) = each(
    ("quit\n", "$1,500 $0 $0 $0 $0 -$150 $1,350"),
    ("bid 3 250\nsell 2\nnext\n", "$1,500 $317 $104 -$250 $0 -$300 $1,371"),
    ("bid 3 1500\nquit\n", "$1,500 $0 $93 -$1,500 $0 -$150 -$57"),
    ("bid 3 1450\nnext\nquit\n", "$1,500 $0 $110 -$1,450 $0 -$150 $10"),
  )
  scenarios.run(main, autostart: false, () => {
    output = transcript(7, input)
    expect final_accounts(output) == accounts
    expect output.contains("\nYou hand in the keys, and the crusher takes what's left.\n")
  })
}

// Each file in golden/ is a whole game, as it looks at a terminal. To add one, add a file:
//
//     # What this game shows.
//     $ tmp/main --seed 7
//     The opening page.
//     > bid 3 250
//     The answer.
//     > ^D
//     The answer to the end of input, if the game hasn't ended by then.
const golden_files = embed "golden/"

data GoldenGame { seed: u32, opening: Text = "", turns: List<Turn> = [] }
data Turn { typed: Text, answer: Text = "" }

const end_of_input = "^D"

fn read_game(file: [u8]) -> GoldenGame {
  text = file.utf8_lossy()
  lines = text.lines()
  seed = lines[1].strip_prefix("$ tmp/main --seed ")?.to_int() else panic("line 2 has the seed")
  var game = GoldenGame { seed: u32(seed) }
  for line in lines[2..] {
    if line.strip_prefix(">") is some(typed) {
      game.turns.push(Turn { typed: typed.trim() })
    } else if edit game.turns.last() is some(turn) {
      turn.answer.add("{line}\n")
    } else {
      game.opening.add("{line}\n")
    }
  }

  game
}

test "the program prints each golden game exactly" with scenarios {
  (name, file) = each(golden_files)
  game = read_game(file)
  typed = game.turns.filter(turn => turn.typed != end_of_input).map(turn => "{turn.typed}\n")
  printed = game.opening + game.turns.map(turn => turn.answer).join("")
  scenarios.run(main, autostart: false, () => {
    expect (name, transcript(game.seed, typed.join(""))) == (name, printed)
  })
}

test "in each golden game, an answer is under the line that it answers" {
  (name, file) = each(golden_files)
  golden = read_game(file)
  var game = Game(golden.seed)
  expect (name, session.welcome(game, golden.seed)) == (name, golden.opening)
  for turn in golden.turns {
    line: Str = if turn.typed == end_of_input { "quit" } else { turn.typed }
    answer = if game.stage is :trading { session.reply(edit game, line) } else { "" }
    expect (name, Turn { ..turn, answer }) == (name, turn)
  }
}

const readme: [u8] = embed "../README.md"

test "README.md's example is the start of a golden game" {
  text = readme.utf8_lossy()
  lines = text.lines()
  start = lines.find_where(line => line.starts_with("    $ ")) else panic("it has an example")
  size = lines[start..].find_where(line => not line.is_empty() and not line.starts_with("    "))
    else panic("it goes on after the example")
  example = lines[start..start + size].map(line => line.trim_prefix("    ")).join("\n")
  expect golden_files.any(((_, file)) => file.contains(example))
}
