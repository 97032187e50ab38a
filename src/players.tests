// Whole games, played by simple strategies that see only what a player sees. They show that the
// game rewards what it's about.
import ./calendar { final_week, year_of }
import ./game { Game, rent }
import ./leads { cars_in_town, holdings, leads }
import ./yard { Place, Stack, Wreck }

pub type Style =
  | scrapper  // Crushes all that it buys, and ignores the phone.
  | dealer    // Keeps hulls for the callers' own models.
  | scholar   // Also buys manuals, tries fittings and thinks of the customers to come.

// Estimates a wreck's worth from the cars that are known to take its parts.
fn worth(game: Game, wreck: Wreck, style: Style) -> Int {
  var demand = List.filled(game.catalog.models.size, 0)
  for car in game.town.cars {
    age = year_of(game.week) - car.year
    demand[car.model] += if 7 <= age <= 12 {
      10
    } else if style is :scholar and 3 <= age < 7 {
      7
    } else {
      0
    }
  }

  wreck.parts_at(:on_hull).sum(kind => {
    cars = demand[wreck.model] + game.notebook.matches(kind, wreck.model).sum(id => demand[id])
    in_stock = holdings(game).count(holding => {
      other = game.yard.wrecks[holding.listed_under]
      other != wreck
        and other.spot(kind) == holding.spot
        and game.notebook.verdict(kind, wreck.model, other.model) is :fits
    })

    kind.price * cars / (cars + 150) / (1 + in_stock).pow(2)
  })
}

// Returns where a hull or a part can be reached, after lifting off whatever is on top of it.
fn uncover(edit game: Game, place: Place) -> Place {
  :level(stack, level) = place else return place
  while game.yard.hulls(stack).size > level {
    others = Stack.all.filter(other => other != stack)
    _ = game.restack(stack, others.min_by(other => game.yard.hulls(other).size) else stack)
  }

  :top(stack)
}

fn answer_calls(edit game: Game) {
  for call in game.town.calls().sorted_by(call => -call.request.kind.price) {
    lead = leads(game, call, :fits).first() else continue
    place = uncover(edit game, lead.place) catch _ { continue }
    _ = game.sell(call.request.number, place) catch _ { continue }
  }
}

fn study(edit game: Game) {
  for call in game.town.calls().sorted_by(call => -call.request.kind.price) {
    if cars_in_town(game, call.car.model) >= 12 and game.cash > 500 {
      game.buy_manual(call.car.model) catch _ {}
    }

    if not leads(game, call, :fits).is_empty() { continue }
    year = game.catalog.models[call.car.model].first_year
    lead = leads(game, call, :unknown).filter(lead => not lead.is_buried).min_by(lead => {
      (game.catalog.models[game.yard.wrecks[lead.listed_under].model].first_year - year).abs()
    }) else continue

    _ = game.try_on_caller(call.request.number, lead.place) catch _ { continue }
    answer_calls(edit game)
  }
}

fn shop(edit game: Game, style: Style) {
  for at, lot in copy game.lots {
    scrap = lot.wreck.scrap_value(game.scrap_rate)
    stack = Stack.all.min_by(stack => game.yard.hulls(stack).size) else return
    amount = if style is :scrapper { scrap * 95 / 100 } else { lot.guide * 115 / 100 }

    // The crane needs two free places to dig to the bottom of a stack.
    if amount > game.cash - rent or holdings(game).size == 10 { continue }
    if style is not :scrapper and scrap + worth(game, lot.wreck, style) < amount + 60 { continue }
    _ = game.bid(at + 1, amount, stack) catch _ { continue }
  }
}

// Crushes the least useful hulls, to pay the rent and leave room for the next auction.
fn clear_space(edit game: Game, style: Style) {
  keep = if style is :scrapper { 0 } else { 8 }
  while holdings(game).size > keep or game.cash < 0 {
    worst = holdings(game)
        .min_by(holding => worth(game, game.yard.wrecks[holding.listed_under], style))
      else return
    _ = game.crush(uncover(edit game, worst.place)) catch _ { return }
  }
}

pub fn play(seed: u32, style: Style) -> Game {
  var game = Game(seed)
  while game.stage is :trading {
    if game.week < final_week - 3 { shop(edit game, style) }
    if style is not :scrapper { answer_calls(edit game) }
    clear_space(edit game, style)
    if style is :scholar { study(edit game) }
    game.end_week()
  }

  game
}

fn careers(style: Style) -> List<Game> { List.filled_by(6, seed => play(u32(seed), style)) }

// Returns the average takings from the wrecks that were bought between these ages.
fn average_takings(games: [Game], youngest: Int, oldest: Int) -> Int {
  var takings = List<Int>()
  for game in games {
    for id, wreck in game.yard.wrecks {
      age = year_of(wreck.bought_week) - wreck.year
      if youngest <= age <= oldest { takings.push(game.yard.takings(id)) }
    }
  }

  takings.sum() / takings.size
}

test "the crusher alone doesn't pay the rent" {
  expect careers(:scrapper).all(game => game.stage is :evicted)
}

test "it pays to learn what fits, and to keep a young wreck until its model ages" {
  set_time_limit(120s)
  (dealers, scholars) = (careers(:dealer), careers(:scholar))
  expect scholars.all(game => game.stage is :lease_over)
  expect 2 * scholars.sum(game => game.cash) > 3 * dealers.sum(game => game.cash)
  expect 2 * average_takings(scholars, 0, 4) > 3 * average_takings(scholars, 11, 99)
}
