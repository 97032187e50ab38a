import ./game { plant, with_gift }
import ./players
import ./session { reply }
import ./testing/fixtures { with_rebuilt_nose }
import ./testing/pages { plain_lines }

fn last_amount(line: Str) -> Int {
  word = line.words().last() else panic("a line has words")
  word.replace("$", "").replace(",", "").to_int() else panic("it ends with an amount")
}

test "the printed books add up to the cash, by heading and by wreck" {
  set_time_limit(120s)
  game = players.play(1, each(players.Style.all))
  lines = ledger(game).lines()
  amounts = lines.last_items(7).map(line => last_amount(line))
  expect amounts[..6].sum() == game.cash and amounts[6] == game.cash

  profits = lines.filter(line => line.starts_with("'")).map(line => last_amount(line))
  expect profits.size == game.yard.wrecks.size and profits.reversed().is_sorted()
  expect profits.sum() == amounts[1..4].sum()
  expect reckoning(game).lines().last_items(7) == lines.last_items(7)
}

test "a game in which nothing happened has a short reckoning" {
  var game = Game(1)
  game.retire()
  page = reckoning(game)
  expect page.contains("You hand in the keys") and not page.contains("WRECK")
  expect page.contains("You made 0 sales") and page.contains("Your notebook holds 0 of")
}

test "the books and the reckoning tell the story of town 7's first two weeks" {
  var game = Game(7)
  for line in [
    "bid 3 250", "sell 2", "manual zonda", "next", "sell 4", "pull gearbox a", "bid 1 201",
  ] {
    _ = reply(edit game, line)
  }

  expect plain_lines(ledger(game))[1..7] == [
    "'79 Corvane Zonda '85 $250 $1,153 $0 $903 S1 A",
    "'69 Halden Heron '85 $201 $0 $0 -$201 B",
    "",
    "LATEST SALES",
    "Winter 1985: $317 for the '79 Corvane Zonda's door",
    "Spring 1985: $836 for the '79 Corvane Zonda's nose, into someone's Flurry",
  ]

  game.retire()
  page = reckoning(game)
  expect page.contains("You made 2 sales, 1 of them to another model's owner.")
  expect page.contains("Your notebook holds 17 of the makers' 207 swaps.")
  expect not page.contains("longest wait")
}

test "a long career's pages pick out the latest sales, the best and worst buys and the longest wait" {
  set_time_limit(120s)
  game = players.play(1, :scholar)
  (books, ending) = (plain_lines(ledger(game)), plain_lines(reckoning(game)))
  buys = books.filter(line => line.starts_with("'"))
  expect ending.filter(line => line.starts_with("'")) == buys.first_items(5) + buys.last_items(3)

  sales = game.yard.sales
  latest = books.filter(line => line.contains(": $")).map(line => line.cut_text(" for ").0)
  expect latest.size == 8
  for at, line in latest {
    sale = sales[sales.size - 8 + at]
    expect line == "{date_of(sale.week)}: {dollars(sale.price)}"
  }

  own = sales.count(sale => sale.buyer == game.yard.wrecks[sale.wreck].model)
  expect ending.has(
    "You made {sales.size} sales, {sales.size - own} of them to another model's owner."
  )
  wait = sales.map(sale => sale.week - game.yard.wrecks[sale.wreck].bought_week).max() else 0
  expect ending.any(line => line.starts_with("Your longest wait, of {wait / 4} years"))
}

test "the reckoning tells of the longest wait once it's two years" {
  weeks = each(7, 8)
  var game = Game(7)
  for _ in 0..weeks { game.end_week() }
  call = game.town.calls()[0]
  plant(edit game, call.car.model, :a)  // It counts as bought in week 1.
  _ = game.sell(call.request.number, :top(:a))
  game.retire()
  expect reckoning(game).contains("Your longest wait") == (weeks == 8)
}

test "the town's last word goes by the cash that's left" {
  (cash, words) = each(
    (6999, "heap of rust"),
    (7000, "handy"),
    (14000, "Every mechanic"),
    (21000, "its shadow"),
    (27000, "makers themselves"),
  )
  var game = with_gift(1, cash + 60 * 150 - 1500)
  while game.stage is :trading { game.end_week() }
  expect game.cash == cash and farewell(game).contains(words)
}

test "a rebuilt assembly is listed for both wrecks, and is one sale, of the assembly's wreck" {
  var game = with_rebuilt_nose()
  expect plain_lines(ledger(game))[1..3]
    == ["'80 Corvane Flurry '85 $0 $0 $1 $1 S1 B", "'80 Corvane Zonda '85 $0 $0 $0 $0 S1 A"]

  _ = reply(edit game, "sell 4")
  expect plain_lines(ledger(game))[1..7] == [
    "'80 Corvane Flurry '85 $0 $587 $1 $588 B",
    "'80 Corvane Zonda '85 $0 $249 $0 $249 A",
    "",
    "LATEST SALES",
    "Spring 1985: $836 for the '80 Corvane Flurry's nose",
    "",
  ]
  expect reply(edit game, "quit").contains("You made 1 sale, 0 of them to another model's owner.")
}
