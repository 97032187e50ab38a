// The books, which show what each wreck was worth, and the reckoning at the end of a game.
import ./calendar { date_of, weeks_per_year, year_of }
import ./game { Game, manual_price, starting_cash }
import ./leads { Holding, holdings }
import ./parts { Kind }
import ./wording { banner, car_name, columns, dollars, paragraph, short_year }
import ./yard { Sale, WreckId }

fn profit(game: Game, id: WreckId) -> Int {
  game.yard.takings(id) + game.yard.scrap_takings(id) - game.yard.wrecks[id].paid
}

// Returns every wreck, with the most profitable first.
fn ranking(game: Game) -> List<WreckId> {
  List.filled_by(game.yard.wrecks.size, id => WreckId(id)).sorted_by(id => -profit(game, id))
}

// Returns true if it's this wreck's hull, or a slot with one of its parts.
fn has_some_of(game: Game, holding: Holding, id: WreckId) -> Bool {
  if holding.spot is :on_hull {
    holding.listed_under == id
  } else {
    game.yard.wrecks[id].spots.has(holding.spot)
  }
}

fn wreck_table(game: Game, ids: [WreckId]) -> Text {
  held = holdings(game)
  now_at = if held.is_empty() { "" } else { "Now at" }
  var rows: List<List<Text>> = [["WRECK", "Bought", "Paid", "Parts", "Scrap", "Profit", now_at]]
  for id in ids {
    wreck = game.yard.wrecks[id]
    rows.push([
      car_name(game, wreck.model, wreck.year),
      short_year(year_of(wreck.bought_week)),
      dollars(wreck.paid),
      dollars(game.yard.takings(id)),
      dollars(game.yard.scrap_takings(id)),
      dollars(profit(game, id)),
      held
        .filter(holding => has_some_of(game, holding, id))
        .map(holding => "{holding.place}")
        .join(" "),
    ])
  }

  columns(rows, "llrrrr")
}

fn sale_line(game: Game, sale: Sale) -> Text {
  wreck = game.yard.wrecks[sale.wreck]
  buyer = if sale.buyer == wreck.model {
    ""
  } else {
    ", into someone's {game.catalog.models[sale.buyer].name}"
  }

  "{date_of(sale.week)}: {dollars(sale.price)} for the {car_name(game, wreck.model, wreck.year)}'s {sale.parts[0].kind.name}{buyer}"
}

fn accounts(game: Game) -> Text {
  lines = [
    ("Starting cash", starting_cash),
    ("Parts sold", game.yard.sales.sum(sale => sale.price)),
    ("Scrap", game.yard.crushings.sum(crushing => crushing.price)),
    ("Wrecks", -game.yard.wrecks.sum(wreck => wreck.paid)),
    ("Manuals", -manual_price * game.notebook.manuals.size),
    ("Rent", -game.rent_paid),
    ("CASH", game.cash),
  ]
  columns(lines.map(((label, amount)) => [Text(label), dollars(amount)]), "lr")
}

pub fn ledger(game: Game) -> Text {
  var sections = List<Text>()
  if not game.yard.wrecks.is_empty() { sections.push(wreck_table(game, ranking(game))) }
  recent = game.yard.sales.last_items(8).map(sale => paragraph(sale_line(game, sale), "  "))
  if not recent.is_empty() { sections.push("LATEST SALES\n" + recent.join("")) }
  (sections + [accounts(game)]).join("\n")
}

table reputation(cash: Int) -> Str {
  ..=6999       => "The town remembers a heap of rust."
  7000..=13999  => "You were handy, if one happened to drive the right car."
  14000..=20999 => "Every mechanic in town knew your number."
  21000..=26999 => "They say you could name a gearbox by its shadow."
  else          => "The makers themselves rang you to ask what fits what."
}

fn farewell(game: Game) -> Text {
  match game.stage {
    :lease_over => "The lease is up, and the crusher takes what's left. {reputation(game.cash)}"
    :evicted => "The landlord chains the gate over your debt, and the crusher takes what's left."
    :retired | :trading => "You hand in the keys, and the crusher takes what's left."
  }
}

// Counts the pairs of launched models that share a part: those in the notebook, and all of them.
fn secrets(game: Game) -> (Int, Int) {
  var found = 0, total = 0
  for a in 0..game.catalog.models.size {
    if not game.is_launched(a) { continue }
    for b in 0..a {
      found += Kind.all.count(kind => game.notebook.verdict(kind, a, b) is :fits)
      total += Kind.all.count(kind => game.catalog.fits(kind, a, b))
    }
  }

  (found, total)
}

pub fn reckoning(game: Game) -> Text {
  // It counts the swaps that are still secret, so it has to wait for the end.
  proved require game.stage is not :trading

  var page = banner("The yard closes: {date_of(game.week)}") + paragraph(farewell(game)) + "\n"
  ranked = ranking(game)
  if ranked.size > 8 {
    page += "Your five best buys, and your three worst:\n"
    page += wreck_table(game, ranked.first_items(5) + ranked.last_items(3)) + "\n"
  } else if ranked.size > 0 {
    page += wreck_table(game, ranked) + "\n"
  }

  sales = game.yard.sales
  swaps = sales.count(sale => sale.buyer != game.yard.wrecks[sale.wreck].model)
  (found, total) = secrets(game)
  page += "You made {sales.size.with_noun("sale")}, {swaps} of them to another model's owner.\n"
  page += "Your notebook holds {found} of the makers' {total} swaps.\n"
  if sales.max_by(sale => weeks_kept(game, sale)) is some(sale)
      and weeks_kept(game, sale) >= 2 * weeks_per_year {
    years = weeks_kept(game, sale) / weeks_per_year
    page += paragraph("Your longest wait, of {years} years, ended in {sale_line(game, sale)}.")
  }

  page + "\n" + accounts(game)
}

fn weeks_kept(game: Game, sale: Sale) -> Int {
  sale.week - game.yard.wrecks[sale.wreck].bought_week
}
