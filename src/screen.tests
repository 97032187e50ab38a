import ./game { with_gift }

// Returns the line that has this text, with single spaces between its words.
fn line_with(page: Str, text: Str) -> Text {
  line = page.lines().first_where(line => line.contains(text)) else return "no {text} in\n{page}"
  line.words().list().join(" ")
}

// Returns week 4 of a game, in which call 8 is for the radiator of the hull in stack A.
fn game_with_a_match() -> Game {
  var game = Game(1)
  for _ in 0..3 {
    onyx = game.lots.find_where(lot => game.catalog.models[lot.wreck.model].name == "Onyx")
    if onyx is some(at) and game.yard.wrecks.is_empty() { _ = game.bid(at + 1, 400, :a) }
    game.end_week()
  }

  game
}

test "a call shows what fits it, as that's buried, shelved or crushed" {
  var game = game_with_a_match()
  expect line_with(overview(game), "Gill") == "8 Gill '73 Okuda Onyx radiator $165 no FITS A"
  match each(1..=3) {
    1 => {
      _ = game.bid(1, 400, :a)
      expect line_with(overview(game), "Gill").ends_with("FITS (A1)")
    }
    2 => {
      _ = game.pull(:radiator, :top(:a))
      expect line_with(overview(game), "Gill").ends_with("FITS S1")
      expect line_with(overview(game), "Room on the shelf").ends_with(": 9")
    }
    else => {
      _ = game.crush(:top(:a))
      expect line_with(overview(game), "Gill").ends_with("crushed in '85")
    }
  }
}

test "a hull shows the parts that are still on it, and what it has earned" {
  var game = game_with_a_match()
  expect line_with(overview(game), "'69 Okuda Onyx") == "A '69 Okuda Onyx Eas G Nrh Dm 2 $132 $0"
  _ = game.sell(8, :top(:a))
  expect line_with(overview(game), "'69 Okuda Onyx") == "A '69 Okuda Onyx Eas G N.h Dm 2 $131 $165"
}

test "a player in debt is warned" {
  var game = Game(1)
  while game.cash >= 0 {
    expect not overview(game).contains("DEBT")
    game.end_week()
  }

  expect line_with(overview(game), "DEBT").contains("Raise $150 this week")
}

test "a call points to a lot that has its part, and warns that a robbed assembly fetches less" {
  var game = Game(7)
  expect line_with(overview(game), "Okoro").ends_with("door $317 2 wk on lot 3")
  _ = game.bid(3, 250, :a)
  expect line_with(overview(game), "Okoro").ends_with("FITS A")
  _ = game.pull(:mirror, :top(:a))
  expect line_with(overview(game), "Okoro").ends_with("FITS A for $231")
  expect game.sell(2, :top(:a)).price == 231
}

// Returns the words of each row of the table that has this heading.
fn rows_under(page: Str, heading: Str) -> List<List<Str>> {
  lines = page.lines()
  at = lines.find_where(line => line.starts_with(heading)) else return []
  rest = lines[at + 1..]
  size = rest.find_where(line => line.is_empty() or line.starts_with("Room")) else rest.size
  rest[..size].map(line => line.words().list())
}

test "every car that leaves the road is listed as a lot that takes a bid, however many there are" {
  var game = with_gift(u32(each(0..3)), 9000), busiest = 0
  while game.week < final_week {
    var gone = game.town.cars.map(car => car_name(game, car.model, car.year))
    game.end_week()
    for car in game.town.cars[..game.town.cars.size - 4] {
      gone.remove(gone.find(car_name(game, car.model, car.year)) else panic("it was in town"))
    }

    rows = rows_under(overview(game), "LOT")
    expect rows.map(row => row[1..4].join(" ")).sorted() == gone.sorted()
    for at, row in rows {
      expect row[0] == "{at + 1}" and row.has(dollars(game.lots[at].guide))
      expect game.bid(at + 1, 0, :a) is :lost_to(_)
      expect rows_under(overview(game), "LOT") == rows[at + 1..]
    }

    busiest = max(busiest, rows.size)
  }

  expect busiest > 8
}
