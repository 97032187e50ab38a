import ./game { plant, with_gift }
import ./rebuilding { rebuilds }
import ./session
import ./testing/fixtures { with_rebuilt_nose, with_zondas_on }
import ./testing/pages { call_rows, line_with, rows_under }
import ./testing/plain_leads { expected_leads, offer_from }
import ./testing/random_play { last_snapshot, snapshots }

// Returns week 4 of a game, in which call 8 is for the radiator of the hull in stack A.
fn game_with_a_match() -> Game {
  var game = Game(1)
  for _ in 0..3 {
    onyx = game.lots.find_where(lot => game.catalog.models[lot.wreck.model].name == "Onyx")
    if onyx is some(at) and game.yard.wrecks.is_empty() { _ = game.bid(at + 1, 400, :a) }
    game.end_week()
  }

  game
}

test "a call shows what fits it, as that's buried, shelved or crushed" {
  var game = game_with_a_match()
  expect line_with(overview(game), "Gill") == "8 Gill '73 Okuda Onyx radiator $165 no FITS A"
  match each(1..=3) {
    1 => {
      _ = game.bid(1, 400, :a)
      expect line_with(overview(game), "Gill").ends_with("FITS (A1)")
    }
    2 => {
      _ = game.pull(:radiator, :top(:a))
      expect line_with(overview(game), "Gill").ends_with("FITS S1")
      expect line_with(overview(game), "Room on the shelf").ends_with(": 9")
    }
    else => {
      _ = game.crush(:top(:a))
      expect line_with(overview(game), "Gill").ends_with("crushed in '85")
    }
  }
}

test "a hull shows the parts that are still on it, and what it has earned" {
  var game = game_with_a_match()
  expect line_with(overview(game), "'69 Okuda Onyx") == "A '69 Okuda Onyx Eas G Nrh Dm 2 $132 $0"
  _ = game.sell(8, :top(:a))
  expect line_with(overview(game), "'69 Okuda Onyx") == "A '69 Okuda Onyx Eas G N.h Dm 2 $131 $165"
}

test "a player in debt is warned" {
  var game = Game(1)
  while game.cash >= 0 {
    expect not overview(game).contains("DEBT")
    game.end_week()
  }

  expect line_with(overview(game), "DEBT").contains("Raise $150 this week")
}

test "a call points to a lot that has its part, and warns that a robbed assembly fetches less" {
  var game = Game(7)
  expect line_with(overview(game), "Okoro").ends_with("door $317 2 wk on lot 3")
  _ = game.bid(3, 250, :a)
  expect line_with(overview(game), "Okoro").ends_with("FITS A")
  _ = game.pull(:mirror, :top(:a))
  expect line_with(overview(game), "Okoro").ends_with("FITS A for $231")
  expect game.sell(2, :top(:a)).price == 231
}

test "every car that leaves the road is listed as a lot that takes a bid, however many there are" {
  var game = with_gift(u32(each(0..3)), 9000), busiest = 0
  while game.week < final_week {
    var gone = game.town.cars.map(car => car_name(game, car.model, car.year))
    game.end_week()
    for car in game.town.cars[..game.town.cars.size - 4] {
      gone.remove(gone.find(car_name(game, car.model, car.year)) else panic("it was in town"))
    }

    rows = rows_under(overview(game), "LOT")
    expect rows.map(row => row[1..4].join(" ")).sorted() == gone.sorted()
    for at, row in rows {
      lot = game.lots[at]
      expect row.join(" ")
        == "{at + 1} {description_of(game, lot.wreck)} {dollars(lot.guide)} {lot.wreck.fate.title}"
      expect game.bid(at + 1, 0, :a) is :lost_to(_)
      expect rows_under(overview(game), "LOT") == rows[at + 1..]
    }

    busiest = max(busiest, rows.size)
  }

  expect busiest > 8
}

// Returns the letters that the help gives for a hull's good parts.
fn letters_of(wreck: Wreck) -> List<Text> {
  var text = ""
  for at, letter in "Eas G Nrh Dm".bytes {
    kind = Kind.all.first_where(kind => kind.name[0] == letter.lower_ascii())
    is_gone = kind is some(part) and wreck.spot(part) is not :on_hull
    text.push(if is_gone { '.' } else { letter })
  }

  text.words().map(word => Text(word))
}

// Returns what's printed of a wreck in the auction and on the stacks, as far as its scrap value.
fn description_of(game: Game, wreck: Wreck) -> Text {
  kilos = wreck.shell_kilos + wreck.parts_at(:on_hull).sum(kind => kind.kilos)
  [
    car_name(game, wreck.model, wreck.year),
    letters_of(wreck).join(" "),
    takers_of(game, wreck, wreck.parts_at(:on_hull)),
    dollars(kilos * game.scrap_rate / 1000),
  ].join(" ")
}

// Counts the cars of a wreck's model, and the others that are known to share one of these parts.
fn takers_of(game: Game, wreck: Wreck, kinds: [Kind]) -> Text {
  own = game.town.cars.count(car => car.model == wreck.model)
  takers = game.town.cars.count(car => {
    car.model == wreck.model
      or kinds.any(kind => game.notebook.verdict(kind, wreck.model, car.model) is :fits)
  })

  if takers == own { "{own}" } else { "{own} +{takers - own}" }
}

test "the page shows every hull and slot as it is, and the room that's left" (seed: u32) {
  set_time_limit(120s)
  for game in snapshots(seed) + rebuilds(seed) {
    page = overview(game)
    shares = game.yard.sales.flat_map(sale => sale.shares)
    var hulls = List<Text>(), room = List<Text>(), slots = List<Text>()
    for stack in Stack.all {
      ids = game.yard.hulls(stack)
      room.push("{stack.letter} {3 - ids.size}")
      for at, id in reverse ids {
        wreck = game.yard.wrecks[id]
        place: Text = if id == ids.last() { stack.letter } else { "({stack.letter}{at + 1})" }
        earned = shares.filter(share => share.wreck == id).sum(share => share.amount)
        hulls.push("{place} {description_of(game, wreck)} {dollars(earned)}")
      }
    }

    for slot in 1..=10 {
      var parts = List<yard.Part>()
      for kind in Kind.all {
        for id, wreck in game.yard.wrecks {
          if wreck.spot(kind) == :shelved(slot) { parts.push(yard.Part { wreck: id, kind }) }
        }
      }

      wreck = game.yard.wrecks[parts.first()?.wreck else continue]
      car = car_name(game, wreck.model, wreck.year)
      slots.push("S{slot} {car} {piece_name(parts)} {takers_of(game, wreck, kinds_of(parts))}")
    }

    expect rows_under(page, "YARD").map(row => row.join(" ")) == hulls
    expect rows_under(page, "SHELF").map(row => row.join(" ")) == slots
    expect page.contains("Room on the stacks: {room.join(", ")}\n")
    expect page.contains("Room on the shelf: {10 - slots.size}\n")
  }
}

test "the page shows every call, from its own car and with true leads" (seed: u32) {
  set_time_limit(120s)
  for game in snapshots(seed) + rebuilds(seed) {
    rows = call_rows(overview(game))
    expect rows.size == game.town.cars.count(car => car.request is not none)
    for car in game.town.cars {
      request = car.request else continue
      row = rows.first_where(row => row.number == "{request.number}")
        else panic("the call is listed")
      expect car.owner.ends_with(" {row.surname}") and row.wants == request.kind.name
      expect row.car == car_name(game, car.model, car.year)

      weeks = request.last_week - game.week
      expect row.waits == if weeks == 0 { "no" } else { "{weeks} wk" }
      expect row.leads == expected_leads(game, Call { car, request })
    }
  }
}

test "the longest names and the best offer leave 19 of the 80 columns for leads" (seed: u32) {
  game = Game(seed)
  var calls = List<Call>()
  for at, car in game.town.cars {
    request = town.Request { number: 9999, kind: Kind.all[at % 9], percent: 180, last_week: 3 }
    calls.push(Call { car: town.Car { ..car, model: at % game.catalog.models.size }, request })
  }

  expect call_table(game, calls).find_bytes("Leads") is some(column) and column + 19 <= 80
}

test "the best offer for a buried engine fits in 19 columns, whole or robbed" {
  var game = Game(7)
  car = game.call(2).car
  request = town.Request { number: 2, kind: :engine, percent: 180, last_week: 1 }
  for ruined in [Kind.starter, :engine] { plant(edit game, car.model, :a, [ruined]) }
  expect lead_lines(game, Call { car, request }) == LeadLines { on_row: "FITS (A1) for $990" }
  plant(edit game, car.model, :b)
  plant(edit game, car.model, :b, [:starter])
  expect lead_lines(game, Call { car, request })
    == LeadLines { on_row: "FITS B for $990", below: "or (B1) for $1,188" }
}

test "a call's offer is for a whole part, and is marked down to what a sale would pay" (seed: u32) {
  set_time_limit(120s)
  for game in snapshots(seed) + rebuilds(seed) {
    rows = call_rows(overview(game))
    for at, call in game.town.calls() {
      (offer, markdown) = (rows[at].offer, rows[at].leads[0].cut_text(" for ").1)
      expect offer == dollars(offer_from(call, Kind.all))

      var after = copy game
      _ = session.reply(edit after, "sell {call.request.number}")
      sale = after.yard.sales.get(game.yard.sales.size) else continue
      expect dollars(sale.price) == (markdown else offer)
    }
  }
}

test "any assembly that's been robbed is marked down" {
  kind = each(Kind.engine, :nose, :door)
  var game = with_zondas_on([:a])
  car = game.call(2).car
  call = Call { car, request: town.Request { number: 2, kind, percent: 100, last_week: 1 } }
  robbed = kind.components()[0]
  _ = game.pull(robbed, :top(:a))
  offer = offer_from(call, Kind.all.filter(part => part != robbed))
  expect lead_lines(game, call) == LeadLines { on_row: "FITS A for {dollars(offer)}" }
}

test "the page says so when nobody is calling" {
  var game = Game(7)
  for call in game.town.calls() {
    expect not overview(game).contains("quiet")
    plant(edit game, call.car.model, :a)
    _ = game.sell(call.request.number, :top(:a))
  }

  expect overview(game).starts_with("The phone is quiet.\n")
}

test "a call's offer isn't marked down while a whole assembly is uncovered" {
  var game = with_zondas_on([:a, :b])
  _ = game.pull(:mirror, :top(:a))
  expect line_with(overview(game), "Okoro").ends_with("$317 2 wk FITS B A")
  _ = game.restack(:a, :b)
  expect line_with(overview(game), "Okoro").ends_with("$317 2 wk FITS B for $231")
}

test "of buried parts that fetch the same, the earlier stack's is named, and then the higher hull's" {
  var game = with_zondas_on([:c, :b, :b])
  for stack in [Stack.a, :a, :b, :c] { plant(edit game, game.call(2).car.model, stack, [:mirror]) }
  expect lead_lines(game, game.call(2))
    == LeadLines { on_row: "FITS A for $231", below: "or (B2) for $317" }
}

test "a wreck's market counts its own model's cars, and the others known to share a part" (
  seed: u32,
) {
  set_time_limit(120s)
  game = last_snapshot(seed)
  for wreck in game.yard.wrecks {
    expect market(game, wreck.model, wreck.parts_at(:on_hull)).trim()
      == takers_of(game, wreck, wreck.parts_at(:on_hull))
  }
}

test "a rebuilt assembly is listed and offered whole, as one of its own model" {
  var game = with_rebuilt_nose()
  expect line_with(overview(game), "Pike").ends_with("nose $836 no FITS S1")
  expect line_with(overview(game), "nose with")
    == "S1 '80 Corvane Flurry nose with radiator and headlamp 3 +43"
  expect session.reply(edit game, "town flurry").starts_with("Corvane Flurry: 3 cars")
  expect session.reply(edit game, "town zonda").starts_with("Corvane Zonda: 43 cars")

  _ = game.sell(4, :shelf(1))
  expect line_with(overview(game), "'80 Corvane Zonda").ends_with(" $249")
  expect line_with(overview(game), "'80 Corvane Flurry").ends_with(" $587")
}
