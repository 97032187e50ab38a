test "the paper comes once a year, announces each launch and prints only true rumors" {
  var game = Game(u32(each(0..8)))
  while game.stage is :trading {
    paper = news(game).words().list().join(" ")
    expect paper.is_empty() == (game.week % 4 != 1)
    for model in game.catalog.models {
      is_new = game.week % 4 == 1 and model.first_year == year_of(game.week)
      expect paper.contains("unveils the {model.name},") == is_new
    }

    if rumor(game) is some(heard) {
      expect game.town.cars.any(car => {
        game.catalog.models[car.model].maker == heard.rival
          and game.catalog.fits(heard.kind, heard.model, car.model)
      })
    }

    game.end_week()
  }
}
