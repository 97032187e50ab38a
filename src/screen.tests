import ./game { plant, with_gift }
import ./notebook { Verdict }
import ./rebuilding { rebuilds }
import ./session
import ./testing/crowding { crowded_yards }
import ./testing/fixtures { with_rebuilt_nose, with_zondas_on }
import ./testing/pages { CallRow, call_rows, line_with, rows_under }
import ./testing/random_play { last_snapshot, snapshots }

// Returns week 4 of a game, in which call 8 is for the radiator of the hull in stack A.
fn game_with_a_match() -> Game {
  var game = Game(1)
  for _ in 0..3 {
    onyx = game.lots.find_where(lot => game.catalog.models[lot.wreck.model].name == "Onyx")
    if onyx is some(at) and game.yard.wrecks.is_empty() { _ = game.bid(at + 1, 400, :a) }
    game.end_week()
  }

  game
}

test "a call shows what fits it, as that's buried, shelved or crushed" {
  var game = game_with_a_match()
  expect line_with(overview(game), "Gill") == "8 Gill '73 Okuda Onyx radiator $165 no FITS A"
  match each(1..=3) {
    1 => {
      _ = game.bid(1, 400, :a)
      expect line_with(overview(game), "Gill").ends_with("FITS (A1)")
    }
    2 => {
      _ = game.pull(:radiator, :top(:a))
      expect line_with(overview(game), "Gill").ends_with("FITS S1")
      expect line_with(overview(game), "Room on the shelf").ends_with(": 9")
    }
    else => {
      _ = game.crush(:top(:a))
      expect line_with(overview(game), "Gill").ends_with("crushed in '85")
    }
  }
}

test "a hull shows the parts that are still on it, and what it has earned" {
  var game = game_with_a_match()
  expect line_with(overview(game), "'69 Okuda Onyx") == "A '69 Okuda Onyx Eas G Nrh Dm 2 $132 $0"
  _ = game.sell(8, :top(:a))
  expect line_with(overview(game), "'69 Okuda Onyx") == "A '69 Okuda Onyx Eas G N.h Dm 2 $131 $165"
}

test "a player in debt is warned" {
  var game = Game(1)
  while game.cash >= 0 {
    expect not overview(game).contains("DEBT")
    game.end_week()
  }

  expect line_with(overview(game), "DEBT").contains("Raise $150 this week")
}

test "a call points to a lot that has its part, and warns that a robbed assembly fetches less" {
  var game = Game(7)
  expect line_with(overview(game), "Okoro").ends_with("door $317 2 wk on lot 3")
  _ = game.bid(3, 250, :a)
  expect line_with(overview(game), "Okoro").ends_with("FITS A")
  _ = game.pull(:mirror, :top(:a))
  expect line_with(overview(game), "Okoro").ends_with("FITS A for $231")
  expect game.sell(2, :top(:a)).price == 231
}

test "every car that leaves the road is listed as a lot that takes a bid, however many there are" {
  var game = with_gift(u32(each(0..3)), 9000), busiest = 0
  while game.week < final_week {
    var gone = game.town.cars.map(car => car_name(game, car.model, car.year))
    game.end_week()
    for car in game.town.cars[..game.town.cars.size - 4] {
      gone.remove(gone.find(car_name(game, car.model, car.year)) else panic("it was in town"))
    }

    rows = rows_under(overview(game), "LOT")
    expect rows.map(row => row[1..4].join(" ")).sorted() == gone.sorted()
    for at, row in rows {
      lot = game.lots[at]
      expect row.join(" ")
        == "{at + 1} {description_of(game, lot.wreck)} {dollars(lot.guide)} {lot.wreck.fate.title}"
      expect game.bid(at + 1, 0, :a) is :lost_to(_)
      expect rows_under(overview(game), "LOT") == rows[at + 1..]
    }

    busiest = max(busiest, rows.size)
  }

  expect busiest > 8
}

// Returns the letters that the help gives for a hull's good parts.
fn letters_of(wreck: Wreck) -> List<Text> {
  var text = ""
  for at, letter in "Eas G Nrh Dm".bytes {
    kind = Kind.all.first_where(kind => kind.name[0] == letter.lower_ascii())
    is_gone = kind is some(part) and wreck.spot(part) is not :on_hull
    text.push(if is_gone { '.' } else { letter })
  }

  text.words().map(word => Text(word))
}

// Returns what's printed of a wreck in the auction and on the stacks, as far as its scrap value.
fn description_of(game: Game, wreck: Wreck) -> Text {
  kilos = wreck.shell_kilos + wreck.parts_at(:on_hull).sum(kind => kind.kilos)
  [
    car_name(game, wreck.model, wreck.year),
    letters_of(wreck).join(" "),
    takers_of(game, wreck, wreck.parts_at(:on_hull)),
    dollars(kilos * game.scrap_price / 1000),
  ].join(" ")
}

// Counts the cars of a wreck's model, and the others that are known to share one of these parts.
fn takers_of(game: Game, wreck: Wreck, kinds: [Kind]) -> Text {
  own = game.town.cars.count(car => car.model == wreck.model)
  takers = game.town.cars.count(car => {
    car.model == wreck.model
      or kinds.any(kind => game.notebook.verdict(kind, wreck.model, car.model) is :fits)
  })

  if takers == own { "{own}" } else { "{own} +{takers - own}" }
}

test "the page shows every hull and slot as it is, and the room that's left" (seed: u32) {
  set_time_limit(120s)
  for game in snapshots(seed) + rebuilds(seed) {
    page = overview(game)
    shares = game.yard.sales.flat_map(sale => sale.shares)
    var hulls = List<Text>(), room = List<Text>(), slots = List<Text>()
    for stack in Stack.all {
      ids = game.yard.hulls(stack)
      room.push("{stack.letter} {3 - ids.size}")
      for at, id in reverse ids {
        wreck = game.yard.wrecks[id]
        place: Text = if id == ids.last() { stack.letter } else { "({stack.letter}{at + 1})" }
        earned = shares.filter(share => share.wreck == id).sum(share => share.amount)
        hulls.push("{place} {description_of(game, wreck)} {dollars(earned)}")
      }
    }

    for slot in 1..=10 {
      var parts = List<yard.Part>()
      for kind in Kind.all {
        for id, wreck in game.yard.wrecks {
          if wreck.spot(kind) == :shelved(slot) { parts.push(yard.Part { wreck: id, kind }) }
        }
      }

      wreck = game.yard.wrecks[parts.first()?.wreck else continue]
      car = car_name(game, wreck.model, wreck.year)
      slots.push("S{slot} {car} {piece_name(parts)} {takers_of(game, wreck, kinds_of(parts))}")
    }

    expect rows_under(page, "YARD").map(row => row.join(" ")) == hulls
    expect rows_under(page, "SHELF").map(row => row.join(" ")) == slots
    expect page.contains("Room on the stacks: {room.join(", ")}\n")
    expect page.contains("Room on the shelf: {10 - slots.size}\n")
  }
}

// Returns true if a wreck has the caller's part in this spot, and the notebook gives this verdict.
fn has_part(game: Game, call: Call, wreck: Wreck, spot: yard.Spot, verdict: Verdict) -> Bool {
  wreck.spot(call.request.kind) == spot
    and game.notebook.verdict(call.request.kind, wreck.model, call.car.model) == verdict
}

// A place that has a caller's part, written as the page writes it, and what they'd pay for that.
data Source { place: Text, offer: Int, is_buried: Bool = false }

fn offer_from(call: Call, kinds: [Kind]) -> Int {
  wanted = call.request.kind
  sold = kinds.filter(kind => kind == wanted or kind.assembly == wanted)
  sold.sum(kind => kind.price) * call.request.percent / 100
}

// Returns every place that has the caller's part, with the buried ones last, and otherwise the best
// offer first. In a tie, it's loose parts, shelved assemblies and then each stack from the top
// down.
fn sources(game: Game, call: Call, verdict: Verdict) -> List<Source> {
  wrecks = game.yard.wrecks
  var loose = List<Source>(), on_assemblies = List<Source>(), on_hulls = List<Source>()
  for slot in 1..=10 {
    if not wrecks.any(wreck => has_part(game, call, wreck, :shelved(slot), verdict)) { continue }
    kinds = wrecks.flat_map(wreck => wreck.parts_at(:shelved(slot)))
    source = Source { place: "S{slot}", offer: offer_from(call, kinds) }
    is_carried = kinds.any(kind => call.request.kind.assembly == kind)
    if is_carried { on_assemblies.push(source) } else { loose.push(source) }
  }

  for stack in Stack.all {
    ids = game.yard.hulls(stack)
    for at, id in reverse ids {
      if not has_part(game, call, wrecks[id], :on_hull, verdict) { continue }
      is_buried = at + 1 < ids.size
      place: Text = if is_buried { "({stack.letter}{at + 1})" } else { stack.letter }
      offer = offer_from(call, wrecks[id].parts_at(:on_hull))
      on_hulls.push(Source { place, offer, is_buried })
    }
  }

  (loose + on_assemblies + on_hulls).sorted_by(source => (source.is_buried, -source.offer))
}

// The leads are what's known to fit, or else a lot, or else any crushing and what's left to try.
fn check_leads(game: Game, call: Call, lines: [Text]) {
  (fitting, untried) = (sources(game, call, :fits), sources(game, call, :unknown))
  lots = List.filled_by(game.lots.size, at => at + 1).filter(number => {
    lot = game.lots[number - 1]
    lot.is_open and has_part(game, call, lot.wreck, :on_hull, :fits)
  })

  crushings = game.yard.crushings.filter(crushing => {
    crushing.parts.any(part => {
      part.kind == call.request.kind
        and has_part(game, call, game.yard.wrecks[part.wreck], :scrapped, :fits)
    })
  })

  if not fitting.is_empty() {
    check_fitting(call, fitting, lines)
  } else if not lots.is_empty() {
    expect lines == ["on lot {lots.first_items(3).map(number => "{number}").join(", ")}"]
  } else if crushings.last() is some(crushing) {
    expect lines[0] == "crushed in {short_year(year_of(crushing.week))}"
    second: List<Text> = [expected_places("try", untried)]
    expect lines[1..] == if untried.is_empty() { [] } else { second }
  } else if not untried.is_empty() {
    expect lines == [expected_places("try", untried)]
  } else {
    expect lines == [""]
  }
}

// The row has the best part at hand, or else the best that's buried. If a buried one fetches more,
// a second line names the first that fetches most.
fn check_fitting(call: Call, fitting: [Source], lines: [Text]) {
  (on_row, best) = (fitting[0], fitting.sorted_by(source => -source.offer)[0])
  if on_row.offer < rate_for(call) {
    expect lines[0] == "FITS {on_row.place} for {dollars(on_row.offer)}"
  } else {
    expect lines[0] == expected_places("FITS", fitting)
  }

  second: List<Text> = ["or {best.place} for {dollars(best.offer)}"]
  expect lines[1..] == if best.offer > on_row.offer { second } else { [] }
}

// Up to three places are shown, or two if three would pass 19 columns. A plus says there are more.
fn expected_places(label: Str, found: [Source]) -> Text {
  names = found.map(source => source.place)
  three = "{label} {names.first_items(3).join(" ")}{if names.size > 3 { "+" } else { "" }}"
  if three.size <= 19 { three } else { "{label} {names[0]} {names[1]}+" }
}

// Returns the calls on the week's page and on ring's list, each with its row.
fn listed_calls(game: Game) -> List<(Call, CallRow)> {
  calls = game.town.calls() + game.town.callbacks(game.week)
  rows = call_rows(overview(game)) + call_rows(callbacks(game))
  expect rows.map(row => row.number) == calls.map(call => "{call.request.number}")
  List.filled_by(calls.size, at => (calls[at], rows[at]))
}

test "the page shows every call, from its own car and with true leads" (seed: u32) {
  set_time_limit(120s)
  for game in snapshots(seed) + rebuilds(seed) {
    rows = call_rows(overview(game))
    expect rows.size == game.town.cars.count(car => car.request is not none)
    for car in game.town.cars {
      request = car.request else continue
      row = rows.first_where(row => row.number == "{request.number}")
        else panic("the call is listed")
      expect car.owner.ends_with(" {row.surname}") and row.wants == request.kind.name
      expect row.car == car_name(game, car.model, car.year)

      weeks = request.last_week - game.week
      expect row.waits == if weeks == 0 { "no" } else { "{weeks} wk" }
      check_leads(game, Call { car, request }, row.leads)
    }
  }
}

test "in a crowded yard, both tables of calls have true leads" (seed: u32) {
  set_time_limit(120s)
  for game in crowded_yards(seed) {
    for (call, row) in listed_calls(game) { check_leads(game, call, row.leads) }
  }
}

test "in a crowded yard, sell with no place takes the first lead that's at hand" (seed: u32) {
  set_time_limit(120s)
  for game in crowded_yards(seed) {
    for call in game.town.calls() {
      first = sources(game, call, :fits).first_where(source => not source.is_buried) else continue
      var unnamed = copy game, named = copy game
      answer = session.reply(edit unnamed, "sell {call.request.number}")
      expect answer == session.reply(edit named, "sell {call.request.number} {first.place}")
      expect unnamed.yard.wrecks == named.yard.wrecks
    }
  }
}

test "of the parts that are known to fit, the leads name one that fetches most" (seed: u32) {
  set_time_limit(120s)
  for game in crowded_yards(seed) {
    for (call, row) in listed_calls(game) {
      fitting = sources(game, call, :fits)
      most = fitting.map(source => source.offer).max() else continue
      named = row.leads.join(" ").replace("+", "")
      expect fitting.any(source => source.offer == most and named.words().has(source.place))
    }
  }
}

test "a call that a trial might still answer always has a lead that can be followed" (seed: u32) {
  set_time_limit(120s)
  for game in crowded_yards(seed) {
    for (call, row) in listed_calls(game) {
      if sources(game, call, :unknown).is_empty() { continue }
      expect row.leads.any(
        line => ["FITS ", "on lot ", "try "].any(start => line.starts_with(start))
      )
    }
  }
}

test "no line of leads is over 19 columns, however narrow the table" (seed: u32) {
  set_time_limit(120s)
  for game in crowded_yards(seed) {
    for (_, row) in listed_calls(game) {
      for line in row.leads { expect line.size <= 19 }
    }
  }
}

test "the longest names and the best offer leave 19 of the 80 columns for leads" (seed: u32) {
  game = Game(seed)
  var calls = List<Call>()
  for at, car in game.town.cars {
    request = town.Request { number: 9999, kind: Kind.all[at % 9], percent: 180, last_week: 3 }
    calls.push(Call { car: town.Car { ..car, model: at % game.catalog.models.size }, request })
  }

  expect call_table(game, calls).find_bytes("Leads") is some(column) and column + 19 <= 80
}

test "the best offer for a buried engine fits in 19 columns, whole or robbed" {
  var game = Game(7)
  car = game.call(2).car
  request = town.Request { number: 2, kind: :engine, percent: 180, last_week: 1 }
  for ruined in [Kind.starter, :engine] { plant(edit game, car.model, :a, [ruined]) }
  expect best_leads(game, Call { car, request }) == ("FITS (A1) for $990", none)
  plant(edit game, car.model, :b)
  plant(edit game, car.model, :b, [:starter])
  expect best_leads(game, Call { car, request }) == ("FITS B for $990", "or (B1) for $1,188")
}

test "the crowded yards do have second lines, and lists of places that are cut short" {
  games = List.filled_by(10, seed => u32(seed)).flat_map(seed => crowded_yards(seed))
  rows = games.flat_map(game => listed_calls(game)).map(((_, row)) => row)
  for start in ["or (", "try "] {
    expect rows.any(row => row.leads.get(1) is some(line) and line.starts_with(start))
  }

  expect rows.any(row => row.leads[0].ends_with("+") and row.leads[0].words().count() == 3)
}

// Returns what a caller pays for their part, with all of its components or all but one.
fn rate_for(call: Call, without: Kind? = none) -> Int {
  wanted = call.request.kind
  parts = Kind.all.filter(kind => (kind == wanted or kind.assembly == wanted) and kind != without)
  parts.sum(kind => kind.price) * call.request.percent / 100
}

test "a call's offer is for a whole part, and is marked down to what a sale would pay" (seed: u32) {
  set_time_limit(120s)
  for game in snapshots(seed) + rebuilds(seed) {
    rows = call_rows(overview(game))
    for at, call in game.town.calls() {
      (offer, markdown) = (rows[at].offer, rows[at].leads[0].cut_text(" for ").1)
      expect offer == dollars(rate_for(call))

      var after = copy game
      _ = session.reply(edit after, "sell {call.request.number}")
      sale = after.yard.sales.get(game.yard.sales.size) else continue
      expect dollars(sale.price) == (markdown else offer)
    }
  }
}

test "any assembly that's been robbed is marked down" {
  kind = each(Kind.engine, :nose, :door)
  var game = with_zondas_on([:a])
  car = game.call(2).car
  call = Call { car, request: town.Request { number: 2, kind, percent: 100, last_week: 1 } }
  robbed = kind.components()[0]
  _ = game.pull(robbed, :top(:a))
  expect best_leads(game, call) == ("FITS A for {dollars(rate_for(call, without: robbed))}", none)
}

test "the page says so when nobody is calling" {
  var game = Game(7)
  for call in game.town.calls() {
    expect not overview(game).contains("quiet")
    plant(edit game, call.car.model, :a)
    _ = game.sell(call.request.number, :top(:a))
  }

  expect overview(game).starts_with("The phone is quiet.\n")
}

test "a call's offer isn't marked down while a whole assembly is uncovered" {
  var game = with_zondas_on([:a, :b])
  _ = game.pull(:mirror, :top(:a))
  expect line_with(overview(game), "Okoro").ends_with("$317 2 wk FITS B A")
  _ = game.restack(:a, :b)
  expect line_with(overview(game), "Okoro").ends_with("$317 2 wk FITS B for $231")
}

test "of buried parts that fetch the same, the earlier stack's is named, and then the higher hull's" {
  var game = with_zondas_on([:c, :b, :b])
  for stack in [Stack.a, :a, :b, :c] { plant(edit game, game.call(2).car.model, stack, [:mirror]) }
  expect best_leads(game, game.call(2)) == ("FITS A for $231", "or (B2) for $317")
}

test "a wreck's market counts its own model's cars, and the others known to share a part" (
  seed: u32,
) {
  set_time_limit(120s)
  game = last_snapshot(seed)
  for wreck in game.yard.wrecks {
    expect market(game, wreck.model, wreck.parts_at(:on_hull)).trim()
      == takers_of(game, wreck, wreck.parts_at(:on_hull))
  }
}

test "a rebuilt assembly is listed and offered whole, as one of its own model" {
  var game = with_rebuilt_nose()
  expect line_with(overview(game), "Pike").ends_with("nose $836 no FITS S1")
  expect line_with(overview(game), "nose with")
    == "S1 '80 Corvane Flurry nose with radiator and headlamp 3 +43"
  expect session.reply(edit game, "town flurry").starts_with("Corvane Flurry: 3 cars")
  expect session.reply(edit game, "town zonda").starts_with("Corvane Zonda: 43 cars")

  _ = game.sell(4, :shelf(1))
  expect line_with(overview(game), "'80 Corvane Zonda").ends_with(" $249")
  expect line_with(overview(game), "'80 Corvane Flurry").ends_with(" $587")
}
