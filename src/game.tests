import fnv
import ./leads
import ./session
import ./testing/fixtures { new_wreck }
import ./testing/random_play { last_snapshot }

// These four fixtures write fields that only this module may. The others are in testing/.

// Puts a wreck of this model on a stack, for nothing. It's whole, but for any ruined parts.
pub fn plant(edit game: Game, model: ModelId, stack: Stack, ruined: [Kind] = []) {
  game.yard.receive(new_wreck(model, ruined), stack)
}

// Returns a game whose cash will last the whole lease, with the gift entered as a rent rebate.
pub fn with_gift(seed: u32, gift: Size) -> Game {
  var game = Game(seed)
  game.rent_paid -= gift
  game.cash += gift
  game
}

pub fn restore_hours(edit game: Game) { game.hours = hours_per_week }

// Two owners may share a name, so a model that goes by names calls this once a week.
pub fn name_owners_apart(edit game: Game) { town.tag_owners(edit game.town, game.week) }

// Ends weeks until there's a lot to bid on, and buys it for a price that can't lose.
fn Game.buy(edit self, stack: Stack) {
  while not @lots.any(lot => lot.is_open) { @end_week() }
  at = @lots.find_where(lot => lot.is_open) else panic("a lot is open")
  expect @bid(at + 1, @lots[at].guide * 5 / 4 + 1, stack) is :won(_)
}

test "a winning bid is paid at once, and a lot takes only one bid" {
  var game = Game(1)
  expect game.bid(1, 1501, :a) fails :short_of_cash(1501)
  expect game.bid(1, 0, :a) is :lost_to(_)
  expect game.bid(1, 1000, :a) fails :lot_closed(1)
  expect game.bid(each(0, 99), 1000, :a) fails :no_such_lot(_)
  expect game.cash == 1500

  expect game.bid(2, 1500, :c) is :won(_)
  expect game.cash == 0 and game.yard.hulls(:c) == [0]
}

test "a full stack takes no more wrecks" {
  var game = Game(1)
  for _ in 0..3 { game.buy(:a) }
  game.end_week()
  expect game.bid(1, 1, :a) fails :stack_full(:a)
}

test "work takes hours, and a new week brings more" {
  var game = Game(1)
  game.buy(:a)
  for _ in 0..6 {
    _ = game.restack(:a, :b)
    _ = game.restack(:b, :a)
  }

  expect game.restack(:a, :b) fails :short_of_hours(1)
  expect game.crush(:top(:a)) fails :short_of_hours(1)
  game.end_week()
  kind = game.yard.wrecks[0].parts_at(:on_hull)[0]
  _ = game.pull(kind, :top(:a))
  cash = game.cash
  crushing = game.crush(:top(:a))
  expect game.hours == 12 - kind.hours - 1 and game.cash == cash + crushing.price
}

test "a player who ends a week in debt is evicted" {
  var game = Game(1)
  for _ in 0..11 { game.end_week() }
  expect (game.stage, game.week, game.cash) == (:trading, 12, -150)
  game.end_week()
  expect (game.stage, game.week, game.cash) == (:evicted, 12, -150)
}

test "the lease ends after 60 weeks" {
  var game = with_gift(1, 9000)
  while game.stage is :trading { game.end_week() }
  expect (game.stage, game.week, game.cash) == (:lease_over, 60, 1500)
}

test "closing the yard crushes all that's in it" {
  var game = Game(1)
  for _ in 0..2 { game.buy(:a) }
  _ = game.pull(game.yard.wrecks[1].parts_at(:on_hull)[0], :top(:a))
  game.retire()
  expect game.yard.crushings.size == 3
  expect game.yard.wrecks.all(wreck => not wreck.spots.any(spot => spot.is_in_stock()))
}

test "however a game ends, every kilo that's left is paid for at that week's price" (seed: u32) {
  set_time_limit(120s)
  start = last_snapshot(seed)
  for ending in [Stage.retired, :evicted, :lease_over] {
    var game = copy start
    if ending is :evicted {
      game.rent_paid += game.cash + 1
      game.cash = -1
    }

    while ending is :lease_over and game.week < final_week { game.end_week() }
    scrap = leads.holdings(game).sum(holding => {
      wreck = game.yard.wrecks[holding.listed_under]
      shell = if holding.spot is :on_hull { wreck.shell_kilos } else { 0 }
      donors = if holding.spot is :on_hull { [wreck] } else { game.yard.wrecks }
      kinds = donors.flat_map(donor => donor.parts_at(holding.spot))
      (shell + kinds.sum(kind => kind.kilos)) * game.scrap_rate / 1000
    })

    score = game.cash + scrap - if ending is :evicted { 0 } else { 150 }
    if ending is :retired { game.retire() } else { game.end_week() }
    expect (game.stage, game.cash) == (ending, score)
  }
}

test "quit pays the rent that next would in any week, and scores the same in the last" {
  var game = with_gift(7, 9000)
  game.buy(:a)
  while game.stage is :trading {
    for cash in [-1, 0, 149, 150] {
      var quitter = copy game
      quitter.rent_paid += quitter.cash - cash
      quitter.cash = cash
      var stayer = copy quitter
      _ = session.reply(edit quitter, "quit")
      _ = session.reply(edit stayer, "next")
      expect quitter.rent_paid == stayer.rent_paid
      if game.week == 60 { expect quitter.cash == stayer.cash }
    }

    game.end_week()
  }
}

// Returns a game with a call that another model's part would answer, and that model.
fn game_with_secret() -> (Game, Call, ModelId) {
  game = Game(1)
  for call in game.town.calls() {
    for other in 0..game.catalog.models.size {
      if other != call.car.model and game.catalog.fits(call.request.kind, other, call.car.model) {
        return (game, call, other)
      }
    }
  }

  panic("this seed opens with such a call")
}

test "a part from the caller's own model sells at once, and only once" {
  var game = Game(1)
  call = game.town.calls()[0]
  (number, kind) = (call.request.number, call.request.kind)
  plant(edit game, call.car.model, :a)
  plant(edit game, call.car.model, :b)
  expect game.try_on_caller(number, :top(:a)) fails :already_known(true)

  whole_price = kind.price + kind.components().sum(inner => inner.price)
  expect game.sell(number, :top(:a)).price == whole_price * call.request.percent / 100
  expect game.hours == 12 - kind.hours
  expect game.sell(number, :top(:b)) fails :no_such_call(_)
}

test "a part from another model sells after a trial fitting" {
  (start, call, other) = game_with_secret()
  var game = start
  plant(edit game, other, :a)
  expect game.sell(call.request.number, :top(:a)) fails :untried(_, _)
  if each(true, false) {
    expect game.try_on_caller(call.request.number, :top(:a)).fits
  } else {
    plant(edit game, call.car.model, :b)
    expect game.try_on_hull(call.request.kind, :top(:a), :b).fits
  }

  expect game.hours == 10
  _ = game.pull(call.request.kind, :top(:a))
  hours = game.hours
  expect game.sell(call.request.number, :shelf(1)).buyer == call.car.model
  expect game.hours == hours
}

test "a part that failed its trial is neither sold nor tried again" {
  var game = Game(1)
  call = game.town.calls()[0]
  var other = 0
  while game.catalog.fits(call.request.kind, other, call.car.model) { other += 1 }
  plant(edit game, other, :a)
  expect not game.try_on_caller(call.request.number, :top(:a)).fits
  expect game.try_on_caller(call.request.number, :top(:a)) fails :already_known(false)
  expect game.sell(call.request.number, :top(:a)) fails :already_known(false)
}

test "a manual is bought once, and not before its model is launched" {
  var game = Game(1)
  game.buy_manual(10)
  expect (game.cash, game.hours) == (1500 - 90, 12 - 3)
  expect game.buy_manual(10) fails :manual_owned
  expect game.buy_manual(game.catalog.models.size - 1) fails :not_launched
}

test "a manual lists all nine parts, or else it's its maker's one refusal and is free" (seed: u32) {
  var start = with_gift(seed, 20_000), refused = List<catalog.Maker>()
  while start.week < final_week { start.end_week() }  // By then, every model has been launched.
  others = List.filled_by(start.catalog.models.size, id => ModelId(id))
  for id, model in start.catalog.models {
    var reader = copy start.notebook
    reader.read_manual(start.catalog, id)
    is_empty = Kind.all.all(kind => {
      others.all(other => other == id or reader.verdict(kind, id, other) is :unknown)
    })

    var game = copy start
    answer = session.reply(edit game, "manual {model.name}")
    if is_empty {
      expect answer
        == "The {model.name} was {model.maker.title}'s first model. Only later manuals list its swaps.\n"
      expect (game.cash, game.hours) == (start.cash, 12) and game.notebook == start.notebook
      expect not session.reply(edit game, "notes {model.name}").contains("thickest chapter")
      refused.push(model.maker)
    } else {
      expect answer.contains("thickest chapter") and not answer.contains("?")
      expect (game.cash, game.hours) == (start.cash - 90, 9)
    }
  }

  expect refused.size == 3 and Set.of(refused).size == 3
}

test "a trial on a stack uses its top hull" {
  (start, call, other) = game_with_secret()
  var game = start
  kind = call.request.kind
  plant(edit game, other, :a)
  for model in [other, other, call.car.model] { plant(edit game, model, :b) }
  expect game.try_on_hull(kind, :top(:a), :c) fails :nothing_at(:top(:c))
  expect game.try_on_hull(kind, :level(:b, 1), :b) fails :buried(:b, 1)
  expect game.try_on_hull(kind, :top(:a), :b)
    == Trial { kind, donor: other, host: call.car.model, fits: true }
}

test "each week's guides go by that week's town and scrap price, and rivals go by them" (
  seed: u32,
) {
  var game = with_gift(seed, 9000)
  while game.stage is :trading {
    for at, lot in copy game.lots {
      newest = 1985 + (game.week - 1) / 4 - 7
      aging = game.town.cars.count(car => car.model == lot.wreck.model and car.year <= newest)
      good = lot.wreck.parts_at(:on_hull)
      scrap = (lot.wreck.shell_kilos + good.sum(kind => kind.kilos)) * game.scrap_rate / 1000
      expect lot.guide == scrap + good.sum(kind => kind.price) * (4 + aging / 3) / 100
      expect game.bid(at + 1, 0, :a) is :lost_to(price)
        and 4 * (price - lot.guide).abs() <= lot.guide
    }

    game.end_week()
  }
}

test "an unanswered call stays open through its last week, and no longer" (seed: u32) {
  var game = with_gift(seed, 9000)
  while game.week < final_week {
    calls = game.town.calls()
    game.end_week()
    for call in calls {
      expect (game.town.call(call.request.number) == call) == (game.week <= call.request.last_week)
    }
  }
}

// Writes out all that a seed decides in a whole lease, secrets included, but no page's wording.
fn town_history(seed: u32) -> Text {
  var game = with_gift(seed, 9000), history = ""
  for id, model in game.catalog.models {
    history.add(
      "{model.title()} {model.body} {model.first_year} {model.last_year} {model.weak_spot}\n"
    )
    for earlier in 0..id {
      history.add("{Kind.all.filter(kind => game.catalog.fits(kind, id, earlier))}\n")
    }
  }

  while game.stage is :trading {
    history.add("{game.scrap_rate} {game.town.cars.size}\n")
    for at, lot in copy game.lots {
      :lost_to(price) = game.bid(at + 1, 0, :a) else panic("a bid of nothing loses")
      wreck = lot.wreck
      history.add("{lot.owner} {wreck.model} {wreck.year} {wreck.fate} {wreck.parts_at(:on_hull)}")
      history.add(" {lot.guide} {price}\n")
    }

    calls = game.town.calls()
    for call in calls {
      (car, request) = (call.car, call.request)
      history.add("{car.owner} {car.model} {car.year} {request.number} {request.kind}")
      history.add(" {request.percent} {request.last_week}\n")
    }

    // A sale changes what becomes of the buyer's car.
    if calls.first() is some(call) { game.town.serve(call.request.number, [call.request.kind]) }
    game.end_week()
  }

  history
}

// If this fails, players' kept games no longer replay. Don't just put in the new hash.
test "a seed gives the same town from one version to the next" {
  set_time_limit(120s)
  seeds = List.filled_by(20, seed => u32(seed)) + [u32.max_value()]
  expect fnv.hash_32(seeds.map(seed => town_history(seed)).join("")) == 1_006_919_361
}
