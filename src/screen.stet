// The week's main page: the phone, the auction, the stacks and the shelf.
import ./calendar { date_of, final_week, year_of }
import ./catalog { ModelId }
import ./game { Game, rent }
import ./leads { Holding, advice_for, cars_in_town, cousins_in_town, holdings }
import ./offers { full_offer }
import ./parts { Kind }
import ./town { Call }
import ./wording { banner, car_name, columns, dollars, piece_name, short_year }
import ./yard { Stack, Wreck, kinds_of, shelf_size, stack_height }

// This is what's left of the page when the other columns of a table of calls are at their widest.
const leads_width = 19

pub fn heading(game: Game) -> Text {
  banner("Week {game.week} of {final_week}: {date_of(game.week)}")
}

pub fn overview(game: Game) -> Text {
  [phone(game), auction(game), stacks(game), shelf(game), purse(game)].join("\n")
}

pub fn status(game: Game) -> Text {
  "[{dollars(game.cash)}, {game.hours.with_noun("hour")} left]"
}

fn purse(game: Game) -> Text {
  line =
    "{status(game)} Rent is {dollars(rent)}. The crusher pays {dollars(game.scrap_rate)} a tonne.\n"
  if game.cash >= 0 { return line }
  line + "YOU'RE IN DEBT. Raise {dollars(-game.cash)} this week, or the landlord takes the yard.\n"
}

fn phone(game: Game) -> Text {
  calls = game.town.calls()
  if calls.is_empty() { "The phone is quiet.\n" } else { call_table(game, calls) }
}

pub fn callbacks(game: Game) -> Text {
  calls = game.town.callbacks(game.week)
  if calls.is_empty() { "There's nobody to ring back.\n" } else { call_table(game, calls) }
}

fn call_table(game: Game, calls: [Call]) -> Text {
  var rows: List<List<Text>> = [["CALL", "From", "Car", "Wants", "Offer", "Waits", "Leads"]]
  for call in calls {
    request = call.request
    LeadLines { on_row, below } = lead_lines(game, call)
    rows.push([
      "{request.number}",
      call.car.owner.cut(' ').1 else panic("an owner has two names"),
      car_name(game, call.car.model, call.car.year),
      request.kind.name,
      dollars(full_offer(call)),
      if request.last_week == game.week { "no" } else { "{request.last_week - game.week} wk" },
      on_row,
    ])

    if below is some(line) { rows.push(["", "", "", "", "", "", line]) }
  }

  columns(rows, "rlllr")
}

// What's under the Leads heading for one call.
data LeadLines { on_row: Text, below: Text? = none }

fn lead_lines(game: Game, call: Call) -> LeadLines {
  match advice_for(game, call) {
    :whole(fitting) => LeadLines { on_row: listing("FITS", fitting) }
    :marked_down(first, better_buried) => LeadLines {
      on_row: "FITS {priced(game, call, first)}",
      below: better_buried.map(buried => "or {priced(game, call, buried)}"),
    }
    :on_lots(numbers) => LeadLines {
      on_row: "on lot {numbers.first_items(3).map(number => "{number}").join(", ")}",
    }
    :crushed(week, untried) => LeadLines {
      on_row: "crushed in {short_year(year_of(week))}",
      below: if untried.is_empty() { none } else { listing("try", untried) },
    }
    :to_try(untried) => LeadLines { on_row: listing("try", untried) }
    :nothing => LeadLines { on_row: "" }
  }
}

fn priced(game: Game, call: Call, lead: Holding) -> Text {
  "{place_name(lead)} for {dollars(lead.offer(game, call))}"
}

// Lists up to three places, or two if three won't fit.
fn listing(label: Str, found: [Holding]) -> Text {
  line = "{label} {places(found, 3)}"
  if line.size <= leads_width { line } else { "{label} {places(found, 2)}" }
}

// A plus says that there are more.
fn places(found: [Holding], limit: Size) -> Text {
  shown = found.first_items(limit).map(lead => place_name(lead))
  shown.join(" ") + if found.size > shown.size { "+" } else { "" }
}

fn place_name(lead: Holding) -> Text {
  if lead.is_buried { "({lead.place})" } else { "{lead.place}" }
}

fn auction(game: Game) -> Text {
  var rows: List<List<Text>> = [
    ["LOT", "Wreck", "Good parts", "In town", "Scrap", "Guide", "Story"],
  ]
  for at, lot in game.lots {
    if not lot.is_open { continue }
    rows.push(
      ["{at + 1}"] + hull_cells(game, lot.wreck) + [dollars(lot.guide), lot.wreck.fate.title]
    )
  }

  if rows.size == 1 { "There's nothing left at the auction.\n" } else { columns(rows, "rlllrr") }
}

fn stacks(game: Game) -> Text {
  var rows: List<List<Text>> = [["YARD", "Hull", "Good parts", "In town", "Scrap", "Earned"]]
  for holding in holdings(game) {
    if holding.spot is not :on_hull { continue }
    place = if holding.is_buried { " ({holding.place})" } else { "{holding.place}" }
    earned = dollars(game.yard.takings(holding.listed_under))
    rows.push([place] + hull_cells(game, game.yard.wrecks[holding.listed_under]) + [earned])
  }

  room = Stack.all.map(stack => "{stack.letter} {stack_height - game.yard.hulls(stack).size}")
  table = if rows.size == 1 { "The yard is empty. " } else { columns(rows, "llllrr") }
  "{table}Room on the stacks: {room.join(", ")}\n"
}

fn hull_cells(game: Game, wreck: Wreck) -> List<Text> {
  [
    car_name(game, wreck.model, wreck.year),
    diagram(wreck),
    market(game, wreck.model, wreck.parts_at(:on_hull)),
    dollars(wreck.scrap_value(game.scrap_rate)),
  ]
}

// Shows each good part by its first letter, with components after their assembly's capital.
fn diagram(wreck: Wreck) -> Text {
  var letters = ""
  for kind in Kind.all {
    letter = if wreck.spot(kind) is :on_hull { kind.name.first_bytes(1) } else { "." }
    letters.add(if kind.assembly is none { " {letter.upper_ascii()}" } else { letter })
  }

  letters.trim()
}

fn market(game: Game, model: ModelId, parts: [Kind]) -> Text {
  cousins = cousins_in_town(game, model, parts)
  "{cars_in_town(game, model)}".pad_start(3) + if cousins > 0 { " +{cousins}" } else { "" }
}

fn shelf(game: Game) -> Text {
  var rows: List<List<Text>> = [["SHELF", "From", "Part", "In town"]]
  for holding in holdings(game) {
    if holding.spot is :on_hull { continue }
    wreck = game.yard.wrecks[holding.listed_under]
    parts = game.yard.parts_at(holding.listed_under, holding.spot)
    rows.push([
      "{holding.place}",
      car_name(game, wreck.model, wreck.year),
      piece_name(parts),
      market(game, wreck.model, kinds_of(parts)),
    ])
  }

  table = if rows.size == 1 { "The shelf is empty. " } else { columns(rows, "") }
  "{table}Room on the shelf: {shelf_size - (rows.size - 1)}\n"
}
