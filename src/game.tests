// Ends weeks until there's a lot to bid on, and buys it for a price that can't lose.
fn Game.buy(edit self, stack: Stack) {
  while not @lots.any(lot => lot.is_open) { @end_week() }
  at = @lots.find_where(lot => lot.is_open) else panic("a lot is open")
  expect @bid(at + 1, @lots[at].guide * 5 / 4 + 1, stack) is :won(_)
}

test "a winning bid is paid at once, and a lot takes only one bid" {
  var game = Game(1)
  expect game.bid(1, 1501, :a) fails :short_of_cash(1501)
  expect game.bid(1, 0, :a) is :lost_to(_)
  expect game.bid(1, 1000, :a) fails :lot_closed(1)
  expect game.bid(each(0, 99), 1000, :a) fails :no_such_lot(_)
  expect game.cash == 1500

  expect game.bid(2, 1500, :c) is :won(_)
  expect game.cash == 0 and game.yard.hulls(:c) == [0]
}

test "a full stack takes no more wrecks" {
  var game = Game(1)
  for _ in 0..3 { game.buy(:a) }
  game.end_week()
  expect game.bid(1, 1, :a) fails :stack_full(:a)
}

test "work takes hours, and a new week brings more" {
  var game = Game(1)
  game.buy(:a)
  for _ in 0..6 {
    _ = game.restack(:a, :b)
    _ = game.restack(:b, :a)
  }

  expect game.restack(:a, :b) fails :short_of_hours(1)
  expect game.crush(:top(:a)) fails :short_of_hours(1)
  game.end_week()
  kind = game.yard.wrecks[0].parts_at(:on_hull)[0]
  _ = game.pull(kind, :top(:a))
  cash = game.cash
  crushing = game.crush(:top(:a))
  expect game.hours == 12 - kind.hours - 1 and game.cash == cash + crushing.price
}

test "a player who ends a week in debt is evicted" {
  var game = Game(1)
  for _ in 0..11 { game.end_week() }
  expect (game.stage, game.week, game.cash) == (:trading, 12, -150)
  game.end_week()
  expect (game.stage, game.week, game.cash) == (:evicted, 12, -150)
}

test "the lease ends after 60 weeks" {
  var game = Game(1)
  game.rent_paid -= 9000
  game.cash += 9000
  while game.stage is :trading { game.end_week() }
  expect (game.stage, game.week, game.cash) == (:lease_over, 60, 1500)
}

test "closing the yard crushes all that's in it" {
  var game = Game(1)
  for _ in 0..2 { game.buy(:a) }
  _ = game.pull(game.yard.wrecks[1].parts_at(:on_hull)[0], :top(:a))
  game.retire()
  expect game.yard.crushings.size == 3
  expect game.yard.wrecks.all(wreck => not wreck.spots.any(spot => spot.is_in_stock()))
}
