import ./game { with_gift }
import ./session { reply }
import ./testing/crowding { crowded_yards }
import ./testing/dialogue { continue_with, set_up }
import ./testing/fixtures { plant_named, with_zondas_on }
import ./testing/plain_leads { sources }

test "a new wreck goes on the lowest stack, unless a caller wants what's there" {
  var game = Game(7)
  expect reply(edit game, "bid 3 250").contains("stack A")  // Call 2 wants its door.
  expect reply(edit game, "bid 1 430").contains("stack B")
  expect reply(edit game, "bid 2 230").contains("stack C")
  game.end_week()
  expect leads.leads(game, game.call(2), :fits)[0].place == :top(:a)
  expect reply(edit game, "bid 1 210").contains("stack D")
  expect reply(edit game, "bid 2 230").contains("stack B")
}

test "a hull whose wanted part is already on the shelf may be buried" {
  var game = with_zondas_on([:a])
  _ = reply(edit game, "pull door a")
  plant_named(edit game, "wren", [:b, :b, :c, :c, :d, :d])
  expect reply(edit game, "bid 1 430").contains("stack A")
}

test "a wanted hull isn't buried just because another has the same part" {
  var game = with_zondas_on([:a, :b])
  plant_named(edit game, "wren", [:c, :c, :d, :d])
  expect reply(edit game, "bid 1 430").contains("stack C")
}

test "a wanted hull is buried only when there's no other room, and a full yard takes no bid" {
  var game = with_zondas_on([:a, :a, :b])
  plant_named(edit game, "wren", [:c, :c, :c, :d, :d, :d])
  expect reply(edit game, "bid 1 430").contains("stack B")
  expect reply(edit game, "bid 2 250").contains("stack A")
  plant_named(edit game, "wren", [:b])
  expect reply(edit game, "bid 3 250") == "All your stacks are full. Crush something first.\n"
}

test "sell with no place takes the uncovered part that fetches most, and the shelf's in a tie" {
  (setup, wreck, price) = each(
    ("pull mirror a", 1, 317),
    ("pull mirror b", 0, 317),
    ("pull door b", 1, 317),
    ("pull mirror b, pull door b", 0, 317),
    ("pull mirror a, move a b", 0, 231),
    ("pull mirror b, move b a", 1, 231),
  )
  var game = with_zondas_on([:a, :b])
  for line in setup.split(',') { _ = reply(edit game, line) }
  _ = reply(edit game, "sell 2")
  expect game.yard.sales.map(sale => (Int(sale.wreck), sale.price)) == [(wreck, price)]
}

test "in a crowded yard, sell with no place takes the first lead that's at hand" (seed: u32) {
  set_time_limit(120s)
  for game in crowded_yards(seed) {
    for call in game.town.calls() {
      first = sources(game, call, :fits).first_where(source => not source.is_buried) else continue
      var unnamed = copy game, named = copy game
      answer = reply(edit unnamed, "sell {call.request.number}")
      expect answer == reply(edit named, "sell {call.request.number} {first.place}")
      expect unnamed.yard.wrecks == named.yard.wrecks
    }
  }
}

test "bolt with no place takes the lowest loose part that fits, then a top hull's, and robs nothing" {
  var game = with_gift(7, 9000)
  plant_named(edit game, "zonda", [:a, :a, :b, :b, :c, :c, :d, :d])
  plant_named(edit game, "flurry", [:a])
  set_up(
    edit game,
    "pull mirror a, pull door b, pull mirror c, pull door c, crush c, pull mirror d",
  )
  plant_named(edit game, "flurry", [:b])
  set_up(edit game, "crush d")

  // S1 and the top of B have a Flurry's mirror, S2 has a whole door, and A and B bury two more.
  for (place, hours) in [(Place.shelf(3), 1), (:shelf(5), 1), (:top(:c), 2), (:top(:d), 2)] {
    donor = game.yard.reach(:mirror, place).wreck
    continue_with(edit game, [
      ("bolt mirror s4", "You bolt the '80 Corvane Zonda's mirror onto the door at S4.\n"),
    ])
    expect game.hours == 12 - hours and game.yard.reach(:mirror, :shelf(4)).wreck == donor
    set_up(edit game, "pull mirror s4, crush s3")
  }

  expect reply(edit game, "bolt mirror s4") == "You have no mirror at hand that's known to fit.\n"
}
