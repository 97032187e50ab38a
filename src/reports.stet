// The pages that the player can look up for free: the town's cars and the notebook.
import ./calendar { year_of }
import ./catalog { ModelId }
import ./game { Game }
import ./leads { cars_in_town }
import ./parts { Kind }
import ./wording { columns, in_prose, paragraph, short_year }

// Finds a model that has been launched by its lower-case name, with or without its maker's.
pub fn find_model(game: Game, name: Str) -> ModelId? {
  id = try game.catalog.models.find_where(model => {
    model.name.lower_ascii() == name or model.title().lower_ascii() == name
  })

  if game.is_launched(id) { id } else { none }
}

fn years_made(game: Game, id: ModelId) -> Text {
  model = game.catalog.models[id]
  until = if model.is_on_sale(year_of(game.week)) { "now" } else { short_year(model.last_year) }
  "{short_year(model.first_year)}-{until}"
}

// Counts each model's cars by age, which is how the player sees who will be calling later.
pub fn census(game: Game) -> Text {
  var rows: List<List<Text>> = [
    ["MODEL", "Body", "Made", "Cars", "Age 0-3", "4-8", "9-12", "13+", ""],
  ]
  for id, model in game.catalog.models {
    ages = game.town.cars.filter(car => car.model == id).map(car => year_of(game.week) - car.year)
    if ages.is_empty() { continue }
    counts = [
      ages.size,
      ages.count(age => age <= 3),
      ages.count(age => 4 <= age <= 8),
      ages.count(age => 9 <= age <= 12),
      ages.count(age => age >= 13),
    ]
    manual = if game.notebook.manuals.has(id) { "have manual" } else { "" }
    rows.push(
      [model.title(), model.body.name, years_made(game, id)]
        + counts.map(count => if count == 0 { "." } else { "{count}" })
        + [manual]
    )
  }

  columns(rows, "lllrrrrr")
    + "Owners never call before age 4, call most from 9 to 12, and then scrap the car.\n"
}

// Lists a model's cars and their owners.
pub fn register(game: Game, id: ModelId) -> Text {
  cars = game.town.cars.filter(car => car.model == id)
  var page = "{game.catalog.models[id].title()}: {cars.size.with_noun("car")} in town\n"
  for year, same_year in cars.group_by(car => car.year) {
    owners = same_year.map(car => {
      if car.request is some(request) { "{car.owner} (call {request.number})" } else { car.owner }
    })

    page += paragraph(owners.join(", "), "  {short_year(year)}  ")
  }

  page
}

fn names(game: Game, models: [ModelId]) -> List<Text> {
  models.map(id => game.catalog.models[id].name)
}

// Lists the sets of models that are known to share each of these parts.
pub fn interchanges(game: Game, kinds: [Kind]) -> Text {
  var page = ""
  for kind in kinds {
    var label = kind.name.pad_end(12)
    for id in 0..game.catalog.models.size {
      family = [id] + game.notebook.matches(kind, id)
      if family.size == 1 or family.min() != id { continue }
      cars = family.sum(member => cars_in_town(game, member))
      page += paragraph("{names(game, family).join(" = ")} ({cars.with_noun("car")})", label)
      label = " ".repeat(label.size)
    }
  }

  if page.is_empty() {
    "You know of no such swaps yet. Buy a manual, or try a fitting.\n"
  } else {
    page
  }
}

// Says what's known about each of a model's parts.
pub fn model_notes(game: Game, id: ModelId) -> Text {
  model = game.catalog.models[id]
  var page = "{model.title()}, a {model.body.name} made {years_made(game, id)}, with {cars_in_town(game, id)} in town\n"
  if game.notebook.manuals.has(id) {
    page += "The manual's thickest chapter is on the {model.weak_spot.name}.\n"
  }

  for kind in Kind.all {
    var misfits = List<ModelId>()
    for other in 0..game.catalog.models.size {
      if game.notebook.verdict(kind, id, other) is :wont_fit { misfits.push(other) }
    }

    matches = game.notebook.matches(kind, id)
    var facts = List<Text>()
    if not matches.is_empty() { facts.push("FITS {in_prose(names(game, matches))}") }
    if not misfits.is_empty() { facts.push("not {names(game, misfits).join(", ")}") }
    page += paragraph(
      if facts.is_empty() { "?" } else { facts.join("; ") },
      "  {kind.name.pad_end(12)}",
    )
  }

  page
}
