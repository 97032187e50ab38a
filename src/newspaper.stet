// The paper that comes each new year, with the launches, last year's favorite and a true rumor.
import random
import ./calendar { year_of }
import ./catalog { Maker, ModelId }
import ./game { Game }
import ./leads { cars_in_town }
import ./parts { Kind }
import ./wording { paragraph }

// Some model of the rival's shares this part with this model.
data Rumor { model: ModelId, kind: Kind, rival: Maker }

// A rumor is only worth printing if both models are common.
const common_count = 8

// Returns nothing, except in the first week of a year.
pub fn news(game: Game) -> Text {
  year = year_of(game.week)
  if year_of(game.week - 1) == year { return "" }

  var stories = List<Text>()
  for model in game.catalog.models {
    if model.first_year != year { continue }
    stories.push("{model.maker.title} unveils the {model.name}, an \"all-new\" {model.body.name}.")
  }

  ids = List.filled_by(game.catalog.models.size, id => ModelId(id))
  best = ids.max_by(id => game.town.cars.count(car => car.model == id and car.year == year - 1))
  if best is some(id) {
    stories.push("Last year's favorite was the {game.catalog.models[id].title()}.")
  }

  if rumor(game) is some(heard) {
    title = game.catalog.models[heard.model].title()
    stories.push(
      "A mechanic swears he's seen the {title}'s {heard.kind.name} in some {heard.rival.title}."
    )
  }

  paragraph(stories.join(" "), "GAZETTE  ") + "\n"
}

// It depends only on the week and the town's cars, so looking again doesn't bring another.
fn rumor(game: Game) -> Rumor? {
  models = game.catalog.models
  common = List
    .filled_by(models.size, id => ModelId(id))
    .filter(id => cars_in_town(game, id) >= common_count)
  var rumors = List<Rumor>()
  for model in common {
    for other in common {
      rival = models[other].maker
      if rival == models[model].maker { continue }
      for kind in Kind.all {
        if game.catalog.fits(kind, model, other) { rumors.push(Rumor { model, kind, rival }) }
      }
    }
  }

  var rng = random.new(game.week)
  rng.choice(rumors)
}
