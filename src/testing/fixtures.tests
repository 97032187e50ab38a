// The catalogs, wrecks and games that tests start from. `plant`, `with_gift` and the other fixtures
// that have to write a game's own fields are at the top of game.tests.
import random
import ../catalog { Catalog, ModelId }
import ../game { Game, plant }
import ../parts { Kind, kind_count }
import ../reports
import ../session { reply }
import ../yard { Spot, Stack, Wreck }

pub fn catalog_for(seed: u32) -> Catalog {
  var rng = random.new(seed)
  Catalog.generate(edit rng)
}

// Returns a wreck that cost nothing in week 1. It's whole, but for any ruined parts.
pub fn new_wreck(model: ModelId = 0, ruined: [Kind] = []) -> Wreck {
  var spots = [Spot.on_hull; kind_count]
  for kind in ruined { spots[Int(kind)] = :ruined }
  Wreck { model, year: 1980, fate: :rear_crash, shell_kilos: 500, bought_week: 1, paid: 0, spots }
}

// Puts a whole wreck of the model that has this lower-case name on each of these stacks.
pub fn plant_named(edit game: Game, name: Str, stacks: [Stack]) {
  model = reports.find_model(game, name) else panic("the model has been launched")
  for stack in stacks { plant(edit game, model, stack) }
}

// Returns town 7, where call 2 offers $317 for a Zonda's door, with a whole Zonda on each of these.
pub fn with_zondas_on(stacks: [Stack]) -> Game {
  var game = Game(7)
  plant_named(edit game, "zonda", stacks)
  game
}

// Returns week 2 of town 7, where call 4 offers $836 for a Flurry's nose. S1 has the nose and
// headlamp of the Flurry on stack B, with the radiator of the Zonda on stack A bolted on.
pub fn with_rebuilt_nose() -> Game {
  var game = with_zondas_on([:a])
  plant_named(edit game, "flurry", [:b])
  for line in ["pull radiator b", "crush s1", "pull nose b", "try radiator a s1"] {
    _ = reply(edit game, line)
  }

  _ = game.bolt(:radiator, :top(:a), 1)
  game.end_week()
  game
}
