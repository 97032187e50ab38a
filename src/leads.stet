// Matches the yard's stock with the town's needs, going only by what the notebook knows.
import ./catalog { ModelId }
import ./game { Game, price_for }
import ./notebook { Verdict }
import ./parts { Kind }
import ./town { Call }
import ./yard { Place, Spot, Stack, Wreck, WreckId, shelf_size }

// A hull, or a slot of the shelf that has something in it.
pub data Holding { place: Place, wreck: WreckId, spot: Spot, is_buried: Bool }

// Lists the shelf, and then each stack from the top down.
pub fn holdings(game: Game) -> List<Holding> {
  var found = List<Holding>()
  for slot in 1..=shelf_size {
    wreck = game.yard.shelved_in(slot) else continue
    found.push(Holding { place: :shelf(slot), wreck, spot: :shelved(slot), is_buried: false })
  }

  for stack in Stack.all {
    hulls = game.yard.hulls(stack)
    for at, wreck in reverse hulls {
      is_buried = at < hulls.size - 1
      place: Place = if is_buried { :level(stack, at + 1) } else { :top(stack) }
      found.push(Holding { place, wreck, spot: :on_hull, is_buried })
    }
  }

  found
}

// Returns where there's a part of the kind that a caller wants, with this verdict. The best offer
// comes first, except that buried hulls come last, and the shelf wins a tie.
pub fn leads(game: Game, call: Call, verdict: Verdict) -> List<Holding> {
  kind = call.request.kind
  var found = holdings(game).filter(holding => {
    wreck = game.yard.wrecks[holding.wreck]
    wreck.spot(kind) == holding.spot
      and game.notebook.verdict(kind, wreck.model, call.car.model) == verdict
  })

  found.sort_by(holding => (holding.is_buried, -offer_for(game, call, holding)))

  found
}

// Returns what the caller would pay for the part that's here, with the components that it still
// has.
pub fn offer_for(game: Game, call: Call, holding: Holding) -> Int {
  parts = game.yard.wrecks[holding.wreck].parts_at(holding.spot)
  price_for(call, parts.filter(part => call.request.kind.includes(part)))
}

// Returns the numbers of the unsold lots that are known to have what a caller wants.
pub fn fitting_lots(game: Game, call: Call) -> List<Int> {
  kind = call.request.kind
  var numbers = List<Int>()
  for at, lot in game.lots {
    if not lot.is_open or lot.wreck.spot(kind) is not :on_hull { continue }
    if game.notebook.verdict(kind, lot.wreck.model, call.car.model) is :fits {
      numbers.push(at + 1)
    }
  }

  numbers
}

// Returns the last week in which the player crushed a part that would have answered this call.
pub fn last_crushed(game: Game, call: Call) -> Int? {
  kind = call.request.kind
  game.yard.crushings.last_where(crushing => {
    donor = game.yard.wrecks[crushing.wreck].model
    crushing.parts.has(kind) and game.notebook.verdict(kind, donor, call.car.model) is :fits
  })?.week
}

pub fn cars_in_town(game: Game, model: ModelId) -> Size {
  game.town.cars.count(car => car.model == model)
}

// Counts the cars of other models that are known to take at least one of these parts.
pub fn cousins_in_town(game: Game, model: ModelId, parts: [Kind]) -> Size {
  cousins = Set.of(parts.flat_map(kind => game.notebook.matches(kind, model)))
  game.town.cars.count(car => cousins.has(car.model))
}
