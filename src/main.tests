// These tests run the real main on a simulated machine.
import server/scenarios { becomes_true, run_command, start_command }

const town_9_quit: [u8] = embed "golden/town_9_quit.txt"
const shared_sale: [u8] = embed "golden/bolt_shared_sale.txt"
const trial_first: [u8] = embed "golden/bolt_trial_first.txt"
const two_donors: [u8] = embed "golden/bolt_two_donors.txt"
const refusals: [u8] = embed "golden/bolt_refusals.txt"
const robbing: [u8] = embed "golden/bolt_robbing.txt"
const sold_alone: [u8] = embed "golden/bolt_sold_alone.txt"
const shared_scrap: [u8] = embed "golden/bolt_shared_scrap.txt"
const ring_usual_price: [u8] = embed "golden/ring_usual_price.txt"
const ring_same_rate: [u8] = embed "golden/ring_same_rate.txt"
const ring_closed_until_rung: [u8] = embed "golden/ring_closed_until_rung.txt"
const ring_refusals: [u8] = embed "golden/ring_refusals.txt"
const ring_hours: [u8] = embed "golden/ring_hours.txt"
const ring_sold_in_time: [u8] = embed "golden/ring_sold_in_time.txt"
const ring_paid_once: [u8] = embed "golden/ring_paid_once.txt"
const bid_commas: [u8] = embed "golden/bid_commas.txt"
const leads_buried_whole: [u8] = embed "golden/leads_buried_whole.txt"
const leads_buried_best: [u8] = embed "golden/leads_buried_best.txt"
const sell_loose_first: [u8] = embed "golden/sell_loose_first.txt"
const sell_shelf_before_hull: [u8] = embed "golden/sell_shelf_before_hull.txt"
const leads_crushed_try: [u8] = embed "golden/leads_crushed_try.txt"
const leads_width: [u8] = embed "golden/leads_width.txt"

test "a seed has to be a number in range" with scenarios {
  scenarios.run(main, autostart: false, () => {
    expect run_command("--seed 4294967295").exit_code == 0
    expect run_command("--seed 4294967296").exit_code == 2
    expect run_command("--seed x").exit_code == 2
  })
}

test "a game ends at quit, at eviction or with its input, and is reckoned once" with scenarios {
  (input, ending) = each(
    ("bid 3 250\r\n\nsell 2\ntry door a a\nnotes zonda\nquit\nbooks\n", "You hand in the keys"),
    ("bid 3 250\npull nose a1\nmove a b\ncrush b", "You hand in the keys"),
    ("n\nn\nn\nn\nn\nn\nn\nn\nn\nn\nn\nn\nn\n", "The landlord chains the gate"),
  )
  scenarios.run(main, autostart: false, () => {
    run = run_command("--seed 7", input: input)
    expect run.exit_code == 0 and run.stderr == ""
    expect run.stdout.contains(ending) and run.stdout.count("Starting cash") == 1
  })
}

test "each line is answered before the next is typed, even if it isn't text" with scenarios {
  scenarios.run(main, autostart: false, () => {
    process = start_command("")
    expect becomes_true(1s, () => process.stdout().contains("Week 1 of 60"))
    process.type_bytes([0xff, 0x1b, '\n'])
    expect becomes_true(1s, () => process.stdout().ends_with("Type help for the list.\n"))
    process.close_input()
    expect process.wait_for_exit(1s) == 0
  })
}

// Returns all that the program prints for this input, which it has to take without complaint.
fn transcript(seed: u32, input: Str) -> Text {
  run = run_command("--seed {seed}", input: input)
  expect run.exit_code == 0 and run.stderr == ""
  run.stdout
}

// Returns the amounts that a game's last seven lines give, from the starting cash to the score.
fn final_accounts(output: Str) -> Text {
  output.lines().last_items(7).filter_map(line => line.words().last()).join(" ")
}

test "quit and the end of input pay the week's rent, unless the player is in debt" with scenarios {
  (input, accounts) = each(
    ("quit\n", "$1,500 $0 $0 $0 $0 -$150 $1,350"),
    ("bid 3 250\nsell 2\nnext\n", "$1,500 $317 $104 -$250 $0 -$300 $1,371"),
    ("bid 3 1500\nquit\n", "$1,500 $0 $93 -$1,500 $0 -$150 -$57"),
    ("bid 3 1450\nnext\nquit\n", "$1,500 $0 $110 -$1,450 $0 -$150 $10"),
  )
  scenarios.run(main, autostart: false, () => {
    output = transcript(7, input)
    expect final_accounts(output) == accounts
    expect output.contains("\nYou hand in the keys, and the crusher takes what's left.\n")
  })
}

test "town 9 opens and closes as it always has, with 193 swaps" with scenarios {
  scenarios.run(main, autostart: false, () => {
    expect transcript(9, "quit\n") == town_9_quit.utf8_lossy()
  })
}

// Plays these lines, and compares all that's printed after the opening page with a file in golden/.
fn check_game(seed: u32, lines: Str, expected: [u8]) {
  output = transcript(seed, lines.replace(", ", "\n") + "\n")
  expect output == session.welcome(Game(seed), seed) + expected.utf8_lossy()
}

test "a rebuilt engine's price is shared between two wrecks" with scenarios {
  lines =
    "bid 1 210 A, bid 3 190 B, pull engine A, bolt alternator B S1, look, sell 1, books, " + "quit"
  scenarios.run(main, autostart: false, () => check_game(3, lines, shared_sale))
}

test "another model's component is bolted on only after a trial that fits" with scenarios {
  lines = "bid 2 310 A, bid 1 250 B, bid 3 340 C, pull engine A, bolt alternator S1, "
    + "bolt alternator B S1, try alternator B S1, bolt alternator B S1, "
    + "try alternator C S1, try alternator C S1, bolt alternator S1, sell 1, quit"
  scenarios.run(main, autostart: false, () => check_game(250, lines, trial_first))
}

test "a nose is rebuilt from two other wrecks, and all three are paid" with scenarios {
  lines = "bid 1 311 A, bid 2 300 B, bid 3 335 C, pull nose A, bolt rad s1, BOLT H S1, books, "
    + "sell 2, quit"
  scenarios.run(main, autostart: false, () => check_game(516, lines, two_donors))
}

test "bolt gives the first refusal that applies" with scenarios {
  lines = "bid 3 190 A, bid 1 210 A, bolt, bolt alternator A B, bolt gearbox A S1, "
    + "bolt engine S1, bolt alternator S1, pull engine A, bolt radiator A S1, "
    + "bolt starter A1 S1, bolt alternator A1 S1, bolt alternator S1, "
    + "bolt alternator B S1, bolt alternator A S1, try door A S1, try radiator A S1, "
    + "pull door A, pull radiator A, pull headlamp A, move A B, pull starter A, "
    + "pull radiator A, bolt alternator S1, quit"
  scenarios.run(main, autostart: false, () => check_game(3, lines, refusals))
}

test "a shelved assembly is robbed only when it's named" with scenarios {
  lines = "bid 5 225 A, bid 6 215 B, bid 1 201 C, pull engine A, pull engine B, "
    + "bolt starter S1, pull alternator C, bolt alternator S2, bolt starter S2 S1, look, "
    + "quit"
  scenarios.run(main, autostart: false, () => check_game(305, lines, robbing))
}

test "a component that's bolted on twice and sold by itself pays its own wreck" with scenarios {
  lines = "bid 1 311 A, bid 3 335 B, pull engine B, pull starter A, bolt starter S1, "
    + "pull starter S1, bolt starter S2 S1, sell 1, books, quit"
  scenarios.run(main, autostart: false, () => check_game(516, lines, sold_alone))
}

test "a rebuilt engine's scrap is shared by weight" with scenarios {
  lines = "bid 1 210 A, bid 3 190 B, pull nose B, pull radiator S1, bolt radiator S1, "
    + "pull engine A, bolt alternator S2, crush S2, books, quit"
  scenarios.run(main, autostart: false, () => check_game(3, lines, shared_scrap))
}

test "a caller who was in a hurry is rung back, and pays the usual price" with scenarios {
  lines = "next, ring, ring 1, bid 3 297, sell 1, ring, books"
  scenarios.run(main, autostart: false, () => check_game(20, lines, ring_usual_price))
}

test "a caller who offered less keeps their rate, and is back on every page" with scenarios {
  lines = "next, next, ring, ring 2, ring 6, ring 5, look, town vortex, bid 5 307, sell 5, "
    + "sell 6, ring"
  scenarios.run(main, autostart: false, () => check_game(70, lines, ring_same_rate))
}

test "a call is closed until it's rung back, and is then tried and sold like any other"
    with scenarios {
  lines = "next, sell 4, try 4 A, ring 4, bid 4 283, ring 5, try 5 A, sell 4, ring"
  scenarios.run(main, autostart: false, () => check_game(16, lines, ring_closed_until_rung))
}

test "ring refuses a bad line, and any call that didn't just run out" with scenarios {
  lines = "ring, ring 4, next, ring 1, ring 99, ring 0, ring frost, ring 4 5, RING 4, ring 4, ring"
  scenarios.run(main, autostart: false, () => check_game(16, lines, ring_refusals))
}

test "ringing back needs an hour, but the list doesn't" with scenarios {
  lines = "next, bid 2 319, pull engine A, pull gearbox A, pull nose A, move A B, ring 3, "
    + "ring 2, ring 1, ring, sell 3, ring 3"
  scenarios.run(main, autostart: false, () => check_game(109, lines, ring_hours))
}

test "a call that was sold to can't be rung back" with scenarios {
  lines = "bid 1 326, sell 1, next, ring, ring 1"
  scenarios.run(main, autostart: false, () => check_game(20, lines, ring_sold_in_time))
}

test "a call that was rung back and sold to can't be rung back the next week" with scenarios {
  lines = "next, ring 1, bid 3 297, sell 1, next, ring 1"
  scenarios.run(main, autostart: false, () => check_game(20, lines, ring_paid_once))
}

test "a bid with a stray comma is a mistake, and costs nothing" with scenarios {
  lines = "bid 3 12,50, bid 3 2,50 B, bid 3 ,250, bid 3 250,, bid 3 1,,250, bid 3 1,2500, "
    + "bid 3 1250,000, bid 3 2,000, bid 3 1,000,000, bid 3 $1,250 B"
  scenarios.run(main, autostart: false, () => check_game(7, lines, bid_commas))
}

test "a whole nose under a robbed one gets a second line, on ring's list too" with scenarios {
  lines = "bid 3 474 A, bid 2 492 A, look, next, ring, ring 3, sell 3"
  scenarios.run(main, autostart: false, () => check_game(186, lines, leads_buried_whole))
}

test "the buried nose that fetches most is named until it's dug out" with scenarios {
  lines = "bid 3 329 A, bid 2 240 A, bid 1 241 A, look, move A B, look, move A C, look, sell 2"
  scenarios.run(main, autostart: false, () => check_game(516, lines, leads_buried_best))
}

test "sell takes a loose headlamp, and leaves the one on a shelved nose" with scenarios {
  lines = "bid 2 263 A, bid 6 332 B, pull nose A, pull headlamp B, look, sell 6, look"
  scenarios.run(main, autostart: false, () => check_game(1, lines, sell_loose_first))
}

test "with no loose headlamp, sell takes a shelved nose's before a hull's" with scenarios {
  lines = "bid 2 263 A, bid 6 332 B, pull nose A, look, sell 6, look"
  scenarios.run(main, autostart: false, () => check_game(1, lines, sell_shelf_before_hull))
}

test "a call whose part was crushed still shows what's left to try" with scenarios {
  lines = "bid 2 238 A, bid 5 462 B, crush B, look, try 3 A, look, sell 3"
  scenarios.run(main, autostart: false, () => check_game(8, lines, leads_crushed_try))
}

test "a row with four buried leads shows two, and fits in 80 columns" with scenarios {
  lines = "bid 1 227 A, bid 3 169 A, bid 2 210 A, bid 5 326 B, bid 6 218 B, bid 4 183 B, look"
  scenarios.run(main, autostart: false, () => check_game(8818, lines, leads_width))
}
