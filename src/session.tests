import random
import ./game { with_gift }
import ./leads
import ./testing/dialogue { continue_with, converse, set_up }
import ./testing/fixtures { plant_named, with_rebuilt_nose, with_zondas_on }
import ./testing/pages { single_spaced }
import ./testing/random_play { random_line }

test "a first week in town 7" {
  converse(7, [
    ("sell 1", "You have nothing that's known to fit."),
    ("bid 3 250", "Sold! "),
    ("bid 3 300", "Lot 3 has been sold.\n"),
    ("bid 2 1", "Another dealer takes lot 2 for $"),
    ("bid 1 9000", "That takes $9,000, and you have $1,250.\n"),
    ("bid 1 430 a", "Sold! "),
    ("sell 2", "A1 is buried. Move or crush the top of stack A first.\n"),
    ("sell 1 a", "You don't know that it fits. Find out with: try 1 A\n"),
    ("move a b", "The crane swings the '73 Halden Swift onto stack B.\n[$820, 11 hours left]\n"),
    ("pull door a", "The door with mirror goes on the shelf, at S1.\n[$820, 9 hours left]\n"),
    ("pull mirror s1", "The mirror goes on the shelf, at S2.\n"),
    (
      "sell 2",
      "Yuki Okoro pays $231 for the door from the '79 Corvane Zonda.\n[$1,051, 8 hours left]\n",
    ),
    ("sell 2", "Nobody is waiting on call 2.\n"),
    ("try 1 b", "The Halden Swift's engine won't go on the Okuda Flint"),
    ("sell 1 b", "Your notebook says that it won't fit.\n"),
    ("manual halden raven", "Halden Raven, a wagon made '80-now, with 21 in town\n"),
    ("manual lemon", "Nobody has heard of that model."),
    ("pull engine b", "That takes 4 hours, and you have 3 left this week.\n"),
    ("crush s2", "The mirror goes for $0 as scrap.\n"),
    ("crush a", "CRUNCH. The '79 Corvane Zonda goes for $89, with $980 of parts still on it.\n"),
    ("crush a", "There's nothing at A.\n"),
    ("next", "\n== Week 2 of 60: Spring 1985 =="),
  ])
}

// Every part that's in stock is somewhere that the player can see, and a slot holds one piece.
fn check_stock(game: Game) {
  held = leads.holdings(game)
  for id, wreck in game.yard.wrecks {
    for kind in Kind.all {
      spot = wreck.spot(kind)
      if spot.is_in_stock() {
        expect held.count(
          one => one.spot == spot and (one.listed_under == id or spot is :shelved(_))
        ) == 1
      }

      if spot is :shelved(_) {
        there =
          game.yard.wrecks.flat_map(other => other.parts_at(spot)).sorted_by(other => Int(other))
        expect there[0].includes(kind) and there.count(other => other == kind) == 1
      }
    }
  }
}

test "random play loses no part, and prints whole lines that fit the page" (seed: u32) {
  set_time_limit(120s)
  var game = Game(seed), rng = random.new(seed)
  for _ in 0..800 {
    answer = reply(edit game, random_line(game, edit rng))
    expect answer.ends_with("\n")
    for line in answer.lines() { expect line.size <= wording.page_width }
    check_stock(game)
    if game.stage is not :trading { break }
  }
}

test "the help gives the real prices and hours" {
  text = help.utf8_lossy().lower_ascii()
  for kind in Kind.all {
    hours = if kind.assembly is none { ", {kind.hours} h" } else { "" }
    expect text.contains("{kind.name} ${kind.price}{hours}")
  }

  expect text.contains("${rules.manual_price}, {rules.manual_hours} h")
  expect text.lines().all(line => line.size <= wording.page_width)
}

test "the help explains bolting, ringing back, a trial on a slot, and that quit pays the rent" {
  lines = help.utf8_lossy().lines().map(line => line.trim())
  for start in ["bolt starter S1 ", "ring 7 ", "ring  ", "try mirror A S1 "] {
    expect lines.any(line => line.starts_with(start))
  }

  expect lines.any(line => line.starts_with("quit ") and line.contains("rent"))
}

test "town 7's first swap is found by a manual or by a trial" {
  lesson = each(
    ("manual zonda", "Corvane Zonda, a compact made '75-'83"),
    ("try 4 a", "It fits! The Corvane Zonda's nose bolts straight onto the Corvane Flurry."),
  )
  converse(7, [
    ("bid 3 250", "Sold! "),
    ("sell 2", "Yuki Okoro pays $317 for the door with mirror"),
    ("next", "\n== Week 2"),
    ("notes nose", "You know of no such swaps yet."),
    lesson,
    ("sell 4", "Finn Pike pays $836 for the nose with radiator and headlamp"),
    ("notes radiator", "radiator    Flurry = Zonda (45 cars)\n"),
    ("help", "Buy wrecks"),
    ("calls", "== Week 2"),
  ])
}

test "try PART PLACE STACK tries that part on the top of that stack" {
  var game = with_zondas_on([:a])
  for name in ["breeze", "flurry"] { plant_named(edit game, name, [:c]) }
  expect reply(edit game, "try nose a c")
    .starts_with("It fits! The Corvane Zonda's nose bolts straight onto the Corvane Flurry.")
  expect reply(edit game, "try door a c")
    .starts_with("The Corvane Zonda's door won't go on the Corvane Flurry")
  _ = reply(edit game, "move c d")
  expect reply(edit game, "try door a c")
    .starts_with("It fits! The Corvane Zonda's door bolts straight onto the Corvane Breeze.")
}

test "try PART PLACE SLOT tries a component on a complete assembly whose hull is gone" {
  var game = with_zondas_on([:a])
  plant_named(edit game, "flurry", [:b])
  continue_with(edit game, [
    ("pull nose b", "The nose with radiator and headlamp goes on the shelf, at S1."),
    ("pull door b", "The door with mirror goes on the shelf, at S2."),
    ("crush b", "CRUNCH."),
    (
      "try radiator a s1",
      "It fits! The Corvane Zonda's radiator bolts straight onto the Corvane Flurry.",
    ),
    ("try radiator a s1", "You already know that it fits.\n"),
    ("try headlamp s1 s1", "You already know that it fits.\n"),
    ("notes radiator", "radiator    Flurry = Zonda"),
  ])
  expect game.hours == 4
}

test "a trial on a slot first needs a component and its assembly, and then what any trial needs" {
  var game = with_zondas_on([:a, :a])
  plant_named(edit game, "flurry", [:b])
  continue_with(edit game, [
    ("try nose c s1", "Only a part that an assembly carries can be bolted on.\n"),
    ("try radiator c s1", "There's nothing at S1.\n"),
    ("pull nose b", "The nose with radiator and headlamp goes on the shelf, at S1."),
    ("try mirror c s1", "There's no good door at S1.\n"),
    ("try radiator c s1", "There's nothing at C.\n"),
    ("try radiator a1 s1", "A1 is buried."),
    ("pull radiator a", "The radiator goes on the shelf, at S2."),
    ("try radiator a s1", "There's no good radiator at A.\n"),
    ("try radiator s1 s2", "There's no good nose at S2.\n"),
    ("pull engine a", "The engine"),
    ("pull gearbox a", "The gearbox"),
    ("try radiator s2 s1", "That takes 2 hours, and you have 1 left this week.\n"),
  ])
}

test "only a trial that fits says how to close the deal" {
  var game = with_zondas_on([:b])
  game.end_week()
  expect reply(edit game, "try 4 b").contains("To close the deal: sell 4 B\n")
  failed = reply(edit game, "try 5 b")
  expect failed.contains("won't go on") and not failed.contains("sell")
}

test "a lost bid names the price to beat, and a tie loses" {
  var game = Game(7)
  :lost_to(price) = game.bid(3, 0, :a) else panic("a bid of nothing loses")
  converse(7, [("bid 3 {price}", "Another dealer takes lot 3 for ${price}.\n[$1,500,")])
  converse(7, [("bid 3 {price + 1}", "Sold! ")])
}

test "town MODEL lists that model's owners, and no others" {
  var game = Game(7)
  zonda = model_named(game, "zonda")
  page = reply(edit game, "town zonda")
  expect page.starts_with("Corvane Zonda: 43 cars in town\n")
  words = single_spaced(page)
  expect game.town.cars.all(car => car.model != zonda or words.contains(car.owner))
}

test "a full shelf takes no more, and a bare hull is crushed without regret" {
  var game = with_zondas_on([:a, :b])
  for kind in Kind.all.reversed() {
    _ = reply(edit game, "pull {kind.name} a")
    game.end_week()
  }

  expect reply(edit game, "pull door b").contains("at S10.")
  expect reply(edit game, "pull nose b").starts_with("The shelf is full.")
  expect reply(edit game, "crush a").contains(", picked clean.")
}

test "a part that's been sold isn't sold again when its buyer's car comes to auction" {
  converse(558, [
    ("bid 1 198", "Sold! Ivo Okoro's '69 Okuda Onyx"),
    ("sell 1", "Sue Haas pays $611 for the gearbox"),
    ("crush a", "CRUNCH."),
    ("next", "\n== Week 2"),
    ("next", "\n== Week 3"),
    ("bid 1 242", "Sold! Sue Haas's '69 Okuda Onyx"),
    ("sell 2 a", "There's no good gearbox at A.\n"),
  ])
}

test "the notes show a swap between models that have no cars in town" {
  converse(6, [
    ("manual robin", "Halden Robin, a wagon made '85-now, with 0 in town"),
    ("notes engine", "engine      Heron = Robin (0 cars)\n"),
  ])
}

test "the notes show a failed trial of a part from the town's last car of its model" {
  var game = Game(3)
  expect reply(edit game, "bid 4 253").contains("Corvane Vortex is yours")
  expect reply(edit game, "try 1 a").contains("engine won't go on the Halden Swift")
  expect reply(edit game, "notes swift").contains("engine      not Vortex\n")
}

test "a town whose first auction is empty doesn't suggest a bid" {
  game = Game(37)
  expect game.lots.is_empty() and not welcome(game, 37).contains("bid 1")
}

test "the command that the welcome suggests is carried out" {
  seed = u32(each(0..130))
  var game = Game(seed)
  suggestion = welcome(game, seed).cut_text("with: ").1 else panic("it suggests a command")
  command = commands.parse(suggestion.lines()[0]) else panic("the suggestion isn't blank")
  _ = perform(edit game, command)
}

test "a first model's manual is refused in one line, and its weak spot isn't told" {
  var game = Game(7)
  for _ in 0..2 {
    expect reply(edit game, "manual jasper")
      == "The Jasper was Okuda's first model. Only later manuals list its swaps.\n"
  }

  notes = reply(edit game, "notes jasper")
  expect notes.count("?") == 9 and not notes.contains("thickest chapter")
  expect reply(edit game, "manual beryl").ends_with("FITS Jasper\n[$1,410, 9 hours left]\n")
  expect reply(edit game, "town").count("have manual") == 1
  expect reply(edit game, "quit").ends_with("-$90\nRent            -$150\nCASH           $1,260\n")
}

test "only one of a maker's two oldest models is its first, and it needn't have cars in town" {
  converse(1, [
    (
      "manual halden raven",
      "The Raven was Halden's first model. Only later manuals list its swaps.\n",
    ),
    ("manual wren", "Halden Wren, a wagon made '64-'72, with 4 in town\n"),
    ("manual gale", "The Gale was Corvane's first model. Only later manuals list its swaps.\n"),
    ("manual squall", "Corvane Squall, a wagon made '69-'76, with 5 in town\n"),
  ])
}

test "a first model's manual is refused as that, even with no hours or no cash" {
  converse(7, [
    ("manual zonda", "Corvane Zonda,"),
    ("manual flint", "Okuda Flint,"),
    ("manual raven", "Halden Raven,"),
    ("manual swift", "Halden Swift,"),
    ("manual heron", "The Heron was Halden's first model. Only later manuals list its swaps.\n"),
    ("manual wren", "That takes 3 hours, and you have 0 left this week.\n"),
    ("next", "\n== Week 2"),
    ("bid 1 990", "Sold! "),
    ("manual flurry", "The Flurry was Corvane's first model. Only later manuals list its swaps.\n"),
    ("manual breeze", "That takes $90, and you have $0.\n"),
  ])
}

test "bolting needs no free slot, and a loose part frees its own" {
  var game = with_gift(7, 9000)
  plant_named(edit game, "zonda", [:a, :b])
  for kind in Kind.all.reversed() { set_up(edit game, "pull {kind.name} a") }
  set_up(edit game, "pull engine b")
  for line in ["bolt starter s10 s9", "bolt mirror b s2"] { set_up(edit game, line) }
  expect screen.overview(game).contains("Room on the shelf: 0")
  set_up(edit game, "bolt alternator s8 s9")
  expect screen.overview(game).contains("Room on the shelf: 1")
}

test "a bolted component is tried, pulled and crushed by itself as its own wreck's" {
  var game = with_rebuilt_nose()
  plant_named(edit game, "wren", [:c])
  expect reply(edit game, "try nose s1 c").contains("The Corvane Flurry's nose")
  expect reply(edit game, "try radiator s1 c").contains("The Corvane Zonda's radiator")
  _ = reply(edit game, "pull radiator s1")
  expect screen.overview(game).contains("S2     '80 Corvane Zonda ")
  _ = reply(edit game, "crush s2")
  expect game.yard.scrap_takings(0) == game.yard.crushings[1].price > 0
}

test "ring lists last week's unanswered calls for free, at no more than the usual price" {
  var game = Game(20)
  expect reply(edit game, "ring") == "There's nobody to ring back.\n"
  game.end_week()
  expect reply(edit game, "ring").lines() == [
    "CALL  From  Car               Wants     Offer  Waits  Leads",
    "   1  Judd  '73 Halden Snipe  door       $260  no     on lot 3",
    "   2  Voss  '73 Okuda Garnet  radiator   $140  no",
    "   3  Webb  '73 Okuda Garnet  mirror      $70  no",
  ]
  expect game.hours == 12
}

test "a caller who's rung back pays the usual price of what they get, and only once" {
  var game = Game(20)
  continue_with(edit game, [
    ("next", "\n== Week 2"),
    ("bid 3 297", "Sold! "),
    ("pull mirror a", "The mirror goes on the shelf"),
    ("sell 1 a", "Nobody is waiting on call 1.\n"),
    ("try 1 a", "Nobody is waiting on call 1.\n"),
    (
      "ring 1",
      "June Judd still needs the door, and offers $260 this week.\n[$1,053, 10 hours left]\n",
    ),
    ("sell 1", "June Judd pays $190 for the door from"),
    ("ring 1", "There's nobody to ring back on call 1.\n"),
    ("sell 1", "Nobody is waiting on call 1.\n"),
  ])
}

test "a call that's rung back and goes unanswered again is over for good" {
  converse(20, [
    ("next", "\n== Week 2"),
    ("ring 1", "June Judd still needs the door"),
    ("ring 2", "Yuki Voss still needs the radiator"),
    ("next", "\n== Week 3"),
    ("ring 1", "There's nobody to ring back on call 1.\n"),
    ("ring 2", "There's nobody to ring back on call 2.\n"),
    ("sell 1", "Nobody is waiting on call 1.\n"),
  ])
}

test "there's nobody to ring back once the caller's car has gone to auction" {
  var game = Game(20)
  game.end_week()
  expect game.call(9).request.last_week == 2
  owner = copy game.call(9).car.owner
  game.end_week()
  expect game.lots.any(lot => lot.owner == owner)
  expect reply(edit game, "ring 9") == "There's nobody to ring back on call 9.\n"
}
