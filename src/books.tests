import ./players

fn last_amount(line: Str) -> Int {
  word = line.words().last() else panic("a line has words")
  word.replace("$", "").replace(",", "").to_int() else panic("it ends with an amount")
}

test "the printed books add up to the cash, by heading and by wreck" {
  set_time_limit(120s)
  game = players.play(1, each(players.Style.all))
  lines = ledger(game).lines()
  amounts = lines.last_items(7).map(line => last_amount(line))
  expect amounts[..6].sum() == game.cash and amounts[6] == game.cash

  profits = lines.filter(line => line.starts_with("'")).map(line => last_amount(line))
  expect profits.size == game.yard.wrecks.size and profits.reversed().is_sorted()
  expect profits.sum() == amounts[1..4].sum()
  expect reckoning(game).lines().last_items(7) == lines.last_items(7)
}

test "a game in which nothing happened has a short reckoning" {
  var game = Game(1)
  game.retire()
  page = reckoning(game)
  expect page.contains("You hand in the keys") and not page.contains("WRECK")
  expect page.contains("You made 0 sales") and page.contains("Your notebook holds 0 of")
}
