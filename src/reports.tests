test "a model is found by its name, but not before its launch" {
  game = Game(1)
  for id, model in game.catalog.models {
    expected: ModelId? = if model.first_year <= 1985 { id } else { none }
    expect find_model(game, model.name.lower_ascii()) == expected
    expect find_model(game, model.title().lower_ascii()) == expected
  }

  expect find_model(game, "okuda") is none
}

test "the census counts each car once, in its age group" (seed: u32) {
  game = Game(seed)
  lines = census(game).lines()
  var counted = 0
  for line in lines[1..lines.size - 1] {
    counts = line.words().list()[4..].filter_map(word => word.to_int())
    expect counts[0] == counts[1..].sum()
    counted += counts[0]
  }

  expect counted == game.town.cars.size
}

test "every caller is in the register of their model" (seed: u32) {
  game = Game(seed)
  for call in game.town.calls() {
    words = register(game, call.car.model).words().list().join(" ")
    expect words.contains("{call.car.owner} (call {call.request.number})")
  }
}

test "the notes show a swap only once it's been learned" {
  var game = Game(1)
  expect interchanges(game, Kind.all).starts_with("You know of no such swaps yet.")
  expect model_notes(game, 12).count("?") == 9

  game.buy_manual(12)
  models = game.catalog.models
  lines = model_notes(game, 12).lines()
  expect lines[1].ends_with("{models[12].weak_spot.name}.")
  expect lines.any(line => line.contains("FITS"))
  for kind in Kind.all {
    fitting = lines[2 + Int(kind)].cut(';').0.cut_text("FITS").1 else ""
    for id, model in models[..12] {
      is_known = model.maker == models[12].maker and game.catalog.fits(kind, id, 12)
      expect fitting.contains(model.name) == is_known
      expect interchanges(game, [kind]).contains(model.name) == is_known
    }
  }
}
