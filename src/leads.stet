// Matches the yard's stock with the town's needs, going only by what the notebook knows.
import ./catalog { ModelId }
import ./game { Game }
import ./notebook { Verdict }
import ./offers { offer_at, worth_to }
import ./parts { Kind }
import ./town { Call }
import ./yard { Place, Slot, Spot, Stack, WreckId, Yard, shelf_size }

// A hull, or a slot of the shelf that has something in it, and the wreck that it's named after.
pub data Holding { place: Place, wreck: WreckId, spot: Spot, is_buried: Bool }

// Returns true if its place leads to it, or else names it but can't be reached because it's buried.
spec fn Holding.is_in(self, yard: Yard) -> Bool {
  if @is_buried {
    not (yard.uncovered(@place) returns _)
      and @place is :level(stack, level)
      and yard.hulls(stack).get(level - 1) == @wreck
      and @spot is :on_hull
  } else {
    yard.uncovered(@place) returns (id, spot) and (id, spot) == (@wreck, @spot)
  }
}

// Returns true unless something that's uncovered at this place is missing from the list.
spec fn is_listed(yard: Yard, place: Place, found: [Holding]) -> Bool {
  if yard.uncovered(place) returns (id, spot) { is_among(id, spot, found) }
}

spec fn is_among(id: WreckId, spot: Spot, found: [Holding]) -> Bool {
  any holding in found {
    holding.wreck == id and holding.spot == spot and not holding.is_buried
  }
}

// Returns true if this hull is in the list, buried or not.
spec fn has_hull(id: WreckId, found: [Holding]) -> Bool {
  any holding in found { holding.wreck == id and holding.spot is :on_hull }
}

spec fn has_hulls(ids: [WreckId], found: [Holding]) -> Bool {
  every id in ids { has_hull(id, found) }
}

// Lists the shelf, and then each stack from the top down.
pub fn holdings(game: Game) -> List<Holding> {
  claim every holding in result { holding.is_in(game.yard) }
  claim every place: Place { is_listed(game.yard, place, result) }
  claim every stack: Stack { has_hulls(game.yard.hulls(stack), result) }

  var found = List<Holding>()
  for slot in 1..shelf_size + 1 {
    invariant every holding in found { holding.is_in(game.yard) }
    invariant every done in 1..slot { is_listed(game.yard, :shelf(done), found) }

    wreck = game.yard.shelved_in(slot) else continue
    found.push(Holding { place: :shelf(slot), wreck, spot: :shelved(slot), is_buried: false })
  }

  for stacks_done, stack in Stack.all {
    invariant every holding in found { holding.is_in(game.yard) }
    invariant every slot: Slot { is_listed(game.yard, :shelf(slot), found) }
    invariant every done in Stack.all[..stacks_done] { is_listed(game.yard, :top(done), found) }
    invariant every done in Stack.all[..stacks_done] { has_hulls(game.yard.hulls(done), found) }

    hulls = game.yard.hulls(stack)
    for at, wreck in reverse hulls {
      invariant every holding in found { holding.is_in(game.yard) }
      invariant every slot: Slot { is_listed(game.yard, :shelf(slot), found) }
      invariant every done in Stack.all[..stacks_done] { is_listed(game.yard, :top(done), found) }
      invariant at == hulls.size or is_listed(game.yard, :top(stack), found)
      invariant every done in Stack.all[..stacks_done] { has_hulls(game.yard.hulls(done), found) }
      invariant every done in at..hulls.size { has_hull(hulls[done], found) }

      is_buried = at < hulls.size - 1
      place: Place = if is_buried { :level(stack, at + 1) } else { :top(stack) }
      found.push(Holding { place, wreck, spot: :on_hull, is_buried })
    }
  }

  found
}

// Returns true if a hull or a slot has the part that a caller wants, with this verdict.
pub spec fn answers(game: Game, call: Call, verdict: Verdict, id: WreckId, spot: Spot) -> Bool {
  any donor, wreck in game.yard.wrecks {
    game.yard.is_at(donor, call.request.kind, id, spot)
      and game.notebook.verdict(call.request.kind, wreck.model, call.car.model) == verdict
  }
}

pub fn Holding.offer(self, game: Game, call: Call) -> Int {
  offer_at(call, game.yard, @wreck, @spot)
}

// The lead with the lowest rank is the best.
spec fn Holding.rank(self, game: Game, call: Call) -> (Bool, Int, Bool, Bool) {
  is_loose = @spot is :shelved(_) and not game.yard.has_assembly(call.request.kind, @spot)
  (@is_buried, -worth_to(call, game.yard, @wreck, @spot), not is_loose, @spot is :on_hull)
}

// Returns where there's a part of the kind that a caller wants, with this verdict. The best offer
// comes first, except that buried hulls come last. A tie goes to a loose part, and then to one on a
// shelved assembly.
pub fn leads(game: Game, call: Call, verdict: Verdict) -> List<Holding> {
  claim every lead in result {
    lead.is_in(game.yard) and answers(game, call, verdict, lead.wreck, lead.spot)
  }

  claim every place: Place {
    if game.yard.uncovered(place) returns (wreck, spot) {
      if answers(game, call, verdict, wreck, spot) { is_among(wreck, spot, result) }
    }
  }

  claim every stack: Stack {
    every id in game.yard.hulls(stack) {
      if answers(game, call, verdict, id, :on_hull) { has_hull(id, result) }
    }
  }

  claim every lead in result { result[0].rank(game, call) <= lead.rank(game, call) }

  kind = call.request.kind
  var found = holdings(game).filter(holding => {
    game.yard.donor(kind, holding.wreck, holding.spot) is some(donor)
      and game.notebook.verdict(kind, game.yard.wrecks[donor].model, call.car.model) == verdict
  })

  found.sort_by(holding => {
    is_loose = game.yard.is_loose(kind, holding.wreck, holding.spot)
    (holding.is_buried, -holding.offer(game, call), not is_loose, holding.spot is :on_hull)
  })

  found
}

// Returns true if no part in the yard, buried or not, is known to fit and fetches more than this.
spec fn Holding.fetches_most(self, game: Game, call: Call) -> Bool {
  offer = worth_to(call, game.yard, @wreck, @spot)
  (every slot: Slot {
    if game.yard.uncovered(:shelf(slot)) returns (id, spot)
        and answers(game, call, :fits, id, spot) {
      worth_to(call, game.yard, id, spot) <= offer
    }
  })
    and every stack: Stack {
      every id in game.yard.hulls(stack) {
        if answers(game, call, :fits, id, :on_hull) {
          worth_to(call, game.yard, id, :on_hull) <= offer
        }
      }
    }
}

// Returns the buried part that's known to fit and fetches most, if that's more than the first lead.
pub fn better_buried(game: Game, call: Call) -> Holding? {
  // Either this or the first lead fetches most.
  claim if leads(game, call, :fits).first() is some(lead) {
    (result else lead).fetches_most(game, call)
  }

  claim if result is some(buried) {
    buried.is_buried
      and buried.is_in(game.yard)
      and answers(game, call, :fits, buried.wreck, buried.spot)
      and leads(game, call, :fits).first() is some(lead)
      and worth_to(call, game.yard, buried.wreck, buried.spot)
        > worth_to(call, game.yard, lead.wreck, lead.spot)
  }

  fitting = leads(game, call, :fits)
  first = try fitting.first()
  best = try fitting.max_by(lead => lead.offer(game, call))
  if best.offer(game, call) > first.offer(game, call) { best } else { none }
}

// Returns the numbers of the unsold lots that are known to have what a caller wants.
pub fn fitting_lots(game: Game, call: Call) -> List<Int> {
  kind = call.request.kind
  var numbers = List<Int>()
  for at, lot in game.lots {
    if not lot.is_open or lot.wreck.spot(kind) is not :on_hull { continue }
    if game.notebook.verdict(kind, lot.wreck.model, call.car.model) is :fits {
      numbers.push(at + 1)
    }
  }

  numbers
}

// Returns the last week in which the player crushed a part that would have answered this call.
pub fn last_crushed(game: Game, call: Call) -> Int? {
  kind = call.request.kind
  game.yard.crushings.last_where(crushing => {
    crushing.parts.any(part => {
      part.kind == kind
        and game.notebook.verdict(kind, game.yard.wrecks[part.wreck].model, call.car.model) is :fits
    })
  })?.week
}

pub fn cars_in_town(game: Game, model: ModelId) -> Size {
  game.town.cars.count(car => car.model == model)
}

// Counts the cars of other models that are known to take at least one of these parts.
pub fn cousins_in_town(game: Game, model: ModelId, parts: [Kind]) -> Size {
  cousins = Set.of(parts.flat_map(kind => game.notebook.matches(kind, model)))
  game.town.cars.count(car => cousins.has(car.model))
}
