import ./testing/pages { single_spaced }

fn check_favorite(game: Game, paper: Str) {
  var sold = List.filled(game.catalog.models.size, 0)
  for car in game.town.cars {
    if car.year + 1 == year_of(game.week) { sold[car.model] += 1 }
  }

  named =
    game.catalog.models.find_where(model => paper.contains("favorite was the {model.title()}."))
  expect named is some(id) and sold[id] == sold.max()
}

test "the paper comes once a year, announces each launch and prints only true rumors" {
  var game = Game(u32(each(0..8)))
  while game.stage is :trading {
    paper = single_spaced(news(game))
    expect paper.is_empty() == (game.week % 4 != 1)
    for model in game.catalog.models {
      is_new = game.week % 4 == 1 and model.first_year == year_of(game.week)
      expect paper.contains("unveils the {model.name},") == is_new
    }

    if not paper.is_empty() { check_favorite(game, paper) }
    if rumor(game) is some(heard) {
      expect heard.rival != game.catalog.models[heard.model].maker
      expect game.town.cars.any(car => {
        game.catalog.models[car.model].maker == heard.rival
          and game.catalog.fits(heard.kind, heard.model, car.model)
      })
    }

    game.end_week()
  }
}
