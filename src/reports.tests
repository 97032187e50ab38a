import random
import ./game { with_gift }
import ./testing/pages { single_spaced }
import ./testing/random_play { last_snapshot }

test "a model is found by its name, but not before its launch" {
  game = Game(each(1, 7))  // Town 7 has two launches in 1985.
  for id, model in game.catalog.models {
    expected: ModelId? = if model.first_year <= 1985 { id } else { none }
    expect find_model(game, model.name.lower_ascii()) == expected
    expect find_model(game, model.title().lower_ascii()) == expected
  }

  expect find_model(game, "okuda") is none
}

test "the census counts each car once, in its age group" (seed: u32) {
  game = Game(seed)
  lines = census(game).lines()
  var counted = 0
  for line in lines[1..lines.size - 1] {
    counts = line.words().list()[4..].filter_map(word => word.to_int())
    expect counts[0] == counts[1..].sum()
    counted += counts[0]
  }

  expect counted == game.town.cars.size
}

test "every caller is in the register of their model" (seed: u32) {
  game = Game(seed)
  for call in game.town.calls() {
    words = single_spaced(register(game, call.car.model))
    expect words.contains("{call.car.owner} (call {call.request.number})")
  }
}

test "the notes show a swap only once it's been learned" {
  var game = Game(1)
  expect interchanges(game, Kind.all).starts_with("You know of no such swaps yet.")
  expect model_notes(game, 12).count("?") == 9

  game.buy_manual(12)
  models = game.catalog.models
  lines = model_notes(game, 12).lines()
  expect lines[1].ends_with("{models[12].weak_spot.name}.")
  expect lines.any(line => line.contains("FITS"))
  for kind in Kind.all {
    fitting = lines[2 + Int(kind)].cut(';').0.cut_text("FITS").1 else ""
    for id, model in models[..12] {
      is_known = model.maker == models[12].maker and game.catalog.fits(kind, id, 12)
      expect fitting.contains(model.name) == is_known
      expect interchanges(game, [kind]).contains(model.name) == is_known
    }
  }
}

// Returns the models that this text names, in the catalog's order.
fn models_in(game: Game, text: Str) -> List<ModelId> {
  cleaned = text.replace(",", " ").replace(";", " ")
  named =
    cleaned.words().filter_map(word => game.catalog.models.find_where(model => model.name == word))
  named.sorted().map(id => ModelId(id))
}

test "a model's notes print all that's known of it, and nothing false" (seed: u32) {
  set_time_limit(120s)
  game = last_snapshot(seed)
  ids = List.filled_by(game.catalog.models.size, id => ModelId(id))
  for id in ids {
    page = model_notes(game, id)
    expect page.contains("thickest chapter") == game.notebook.manuals.has(id)

    joined = page.replace("\n" + " ".repeat(14), " ")
    lines = joined.lines().last_items(9)
    for kind in Kind.all {
      line = lines[Int(kind)]
      (before, after) = line.cut_text(" not ")
      (fitting, misfits) = (models_in(game, before), models_in(game, after else ""))
      expect line.starts_with("  {kind.name} ") and before.contains("FITS") == (fitting.size > 0)
      expect fitting.all(other => game.catalog.fits(kind, id, other))
      expect misfits.all(other => not game.catalog.fits(kind, id, other))

      expect fitting
        == ids.filter(other => other != id and game.notebook.verdict(kind, id, other) is :fits)
      expect misfits == ids.filter(other => game.notebook.verdict(kind, id, other) is :wont_fit)
    }
  }
}

test "the list of swaps prints each known family once" (seed: u32) {
  set_time_limit(120s)
  game = last_snapshot(seed)
  ids = List.filled_by(game.catalog.models.size, id => ModelId(id))
  for kind in Kind.all {
    var expected = List<Text>()
    for id in ids {
      family = ids.filter(other => game.notebook.verdict(kind, id, other) is :fits)
      cars = game.town.cars.count(car => family.has(car.model))
      if family.size < 2 { continue }
      expect family.all(other => game.catalog.fits(kind, id, other))
      models: List<Text> = family.map(other => game.catalog.models[other].name)
      expected.push_unique("{models.join(" = ")} ({cars.with_noun("car")})")
    }

    printed = single_spaced(interchanges(game, [kind]))
    if expected.is_empty() {
      expect printed.starts_with("You know of no such swaps yet.")
    } else {
      expect printed == "{kind.name} {expected.join(" ")}"
    }
  }
}

// Returns each model that the notes name, with the page and the part that it's under.
fn facts_in_notes(game: Game) -> Set<Text> {
  var facts = Set<Text>()
  for kind in Kind.all {
    for other in models_in(game, interchanges(game, [kind])) { facts.add("{kind.name}: {other}") }
  }

  for id in game.notebook.manuals {
    lines =
      model_notes(game, id).replace("\n" + " ".repeat(14), " ").lines().map(line => Text(line))
    for at, line in lines.last_items(9) {
      for other in models_in(game, line) { facts.add("{id}'s {Kind.all[at].name}: {other}") }
    }
  }

  facts
}

test "nothing drops out of the notes, however the town changes" (seed: u32) {
  set_time_limit(120s)
  var game = with_gift(seed, 20_000), rng = random.new(seed), earlier = Set<Text>()
  while game.stage is :trading {
    game.buy_manual(rng.below(game.catalog.models.size)) catch _ {}
    if game.week % 12 == 0 {
      facts = facts_in_notes(game)
      expect earlier.difference(facts).keys() == []
      earlier = facts
    }

    game.end_week()
  }

  expect not earlier.is_empty()
}

test "the census puts each age under its own heading" {
  game = Game(7)
  for id, model in game.catalog.models {
    var counts = [0; 4]
    for car in game.town.cars.filter(car => car.model == id) {
      counts[[4, 9, 13].count(youngest => 1985 - car.year >= youngest)] += 1
    }

    page = census(game)
    line = page.lines().first_where(line => line.starts_with("{model.title()} ")) else ""
    printed = line.words().list().last_items(4).map(word => word.to_int() else 0)
    expect printed == if counts.sum() == 0 { [] } else { counts.map(count => count) }
  }
}
