import ./game { plant }
import ./screen
import ./testing/crowding { crowded_yards }
import ./testing/fixtures { plant_named, with_zondas_on }
import ./testing/pages { CallRow, call_rows }
import ./testing/plain_leads { expected_leads, sources }

fn places_of(found: [Holding]) -> Text { found.map(holding => "{holding.place}").join(" ") }

test "the holdings are the shelf, and then each stack from the top down" {
  var game = with_zondas_on([:b, :b, :a])
  _ = game.pull(:door, :top(:b))
  expect places_of(holdings(game)) == "S1 A B B1"
  expect holdings(game).map(holding => (Int(holding.listed_under), holding.is_buried))
    == [(1, false), (2, false), (1, false), (0, true)]
}

test "equal leads go from loose parts to shelved assemblies, top hulls and buried ones" {
  var game = with_zondas_on([:a, :a, :b, :c])
  _ = game.pull(:door, :top(:b))
  _ = game.pull(:mirror, :top(:c))
  call = game.call(2)
  for_mirror = Call { ..call, request: town.Request { ..call.request, kind: :mirror } }
  expect places_of(leads(game, for_mirror, :fits)) == "S2 S1 A A1"
}

test "a part that fits is marked down once it's robbed, and a whole one that's buried is named" {
  var game = with_zondas_on([:a])
  call = game.call(2)
  expect advice_for(game, call) is :whole(fitting) and places_of(fitting) == "A"

  plant(edit game, call.car.model, :a, ruined: [:mirror])
  expect advice_for(game, call) is :marked_down(first, some(buried))
    and places_of([first, buried]) == "A A1"

  _ = game.restack(:a, :b)
  _ = game.pull(:mirror, :top(:a))
  expect advice_for(game, call) is :marked_down(first, none) and first.place == :top(:a)
}

test "with nothing that fits, a lot comes first, and then a crushing and what's left to try" {
  var game = with_zondas_on([:a])
  call = game.call(2)
  plant_named(edit game, "wren", [:b])
  _ = game.crush(:top(:a))
  expect advice_for(game, call) is :on_lots([3])

  _ = game.bid(3, 0, :a)
  expect advice_for(game, call) is :crushed(1, untried) and places_of(untried) == "B"
  expect advice_for(game, game.call(1)) is :to_try(untried) and places_of(untried) == "B"

  _ = game.crush(:top(:b))
  expect advice_for(game, call) is :crushed(1, []) and advice_for(game, game.call(1)) is :nothing
}

// Returns the calls on the week's page and on ring's list, each with its row.
fn listed_calls(game: Game) -> List<(Call, CallRow)> {
  calls = game.town.calls() + game.town.callbacks(game.week)
  rows = call_rows(screen.overview(game)) + call_rows(screen.callbacks(game))
  expect rows.map(row => row.number) == calls.map(call => "{call.request.number}")
  List.filled_by(calls.size, at => (calls[at], rows[at]))
}

test "in a crowded yard, both tables of calls have true leads" (seed: u32) {
  set_time_limit(120s)
  for game in crowded_yards(seed) {
    for (call, row) in listed_calls(game) { expect row.leads == expected_leads(game, call) }
  }
}

test "of the parts that are known to fit, the leads name one that fetches most" (seed: u32) {
  set_time_limit(120s)
  for game in crowded_yards(seed) {
    for (call, row) in listed_calls(game) {
      fitting = sources(game, call, :fits)
      most = fitting.map(source => source.offer).max() else continue
      named = row.leads.join(" ").replace("+", "")
      expect fitting.any(source => source.offer == most and named.words().has(source.place))
    }
  }
}

test "a call that a trial might still answer always has a lead that can be followed" (seed: u32) {
  set_time_limit(120s)
  for game in crowded_yards(seed) {
    for (call, row) in listed_calls(game) {
      if sources(game, call, :unknown).is_empty() { continue }
      expect row.leads.any(
        line => ["FITS ", "on lot ", "try "].any(start => line.starts_with(start))
      )
    }
  }
}

test "no line of leads is over 19 columns, however narrow the table" (seed: u32) {
  set_time_limit(120s)
  for game in crowded_yards(seed) {
    for (_, row) in listed_calls(game) {
      for line in row.leads { expect line.size <= 19 }
    }
  }
}

test "the crowded yards do have second lines, and lists of places that are cut short" {
  games = List.filled_by(10, seed => u32(seed)).flat_map(seed => crowded_yards(seed))
  rows = games.flat_map(game => listed_calls(game)).map(((_, row)) => row)
  for start in ["or (", "try "] {
    expect rows.any(row => row.leads.get(1) is some(line) and line.starts_with(start))
  }

  expect rows.any(row => row.leads[0].ends_with("+") and row.leads[0].words().count() == 3)
}
