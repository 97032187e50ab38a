// These tests run the real main on a simulated machine.
import server/scenarios { becomes_true, run_command, start_command }

const town_9_quit: [u8] = embed "golden/town_9_quit.txt"

test "a seed has to be a number in range" with scenarios {
  scenarios.run(main, autostart: false, () => {
    expect run_command("--seed 4294967295").exit_code == 0
    expect run_command("--seed 4294967296").exit_code == 2
    expect run_command("--seed x").exit_code == 2
  })
}

test "a game ends at quit, at eviction or with its input, and is reckoned once" with scenarios {
  (input, ending) = each(
    ("bid 3 250\r\n\nsell 2\ntry door a a\nnotes zonda\nquit\nbooks\n", "You hand in the keys"),
    ("bid 3 250\npull nose a1\nmove a b\ncrush b", "You hand in the keys"),
    ("n\nn\nn\nn\nn\nn\nn\nn\nn\nn\nn\nn\nn\n", "The landlord chains the gate"),
  )
  scenarios.run(main, autostart: false, () => {
    run = run_command("--seed 7", input: input)
    expect run.exit_code == 0 and run.stderr == ""
    expect run.stdout.contains(ending) and run.stdout.count("Starting cash") == 1
  })
}

test "each line is answered before the next is typed, even if it isn't text" with scenarios {
  scenarios.run(main, autostart: false, () => {
    process = start_command("")
    expect becomes_true(1s, () => process.stdout().contains("Week 1 of 60"))
    process.type_bytes([0xff, 0x1b, '\n'])
    expect becomes_true(1s, () => process.stdout().ends_with("Type help for the list.\n"))
    process.close_input()
    expect process.wait_for_exit(1s) == 0
  })
}

// Returns all that the program prints for this input, which it has to take without complaint.
fn transcript(seed: u32, input: Str) -> Text {
  run = run_command("--seed {seed}", input: input)
  expect run.exit_code == 0 and run.stderr == ""
  run.stdout
}

// Returns the amounts that a game's last seven lines give, from the starting cash to the score.
fn final_accounts(output: Str) -> Text {
  output.lines().last_items(7).filter_map(line => line.words().last()).join(" ")
}

test "quit and the end of input pay the week's rent, unless the player is in debt" with scenarios {
  (input, accounts) = each(
    ("quit\n", "$1,500 $0 $0 $0 $0 -$150 $1,350"),
    ("bid 3 250\nsell 2\nnext\n", "$1,500 $317 $104 -$250 $0 -$300 $1,371"),
    ("bid 3 1500\nquit\n", "$1,500 $0 $93 -$1,500 $0 -$150 -$57"),
    ("bid 3 1450\nnext\nquit\n", "$1,500 $0 $110 -$1,450 $0 -$150 $10"),
  )
  scenarios.run(main, autostart: false, () => {
    output = transcript(7, input)
    expect final_accounts(output) == accounts
    expect output.contains("\nYou hand in the keys, and the crusher takes what's left.\n")
  })
}

test "town 9 opens and closes as it always has, with 193 swaps" with scenarios {
  scenarios.run(main, autostart: false, () => {
    expect transcript(9, "quit\n") == town_9_quit.utf8_lossy()
  })
}
