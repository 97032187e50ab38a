// The terms in which the claims about holdings and leads are stated.
part of leads

// Returns true if its place leads to it, or else names it but can't be reached because it's buried.
spec fn Holding.is_in(self, yard: Yard) -> Bool {
  if @is_buried {
    not (yard.uncovered(@place) returns _)
      and @place is :level(stack, level)
      and yard.hulls(stack).get(level - 1) == @listed_under
      and @spot is :on_hull
  } else {
    yard.uncovered(@place) returns (id, spot) and (id, spot) == (@listed_under, @spot)
  }
}

// Returns true unless something that's uncovered at this place is missing from the list.
spec fn is_listed(yard: Yard, place: Place, found: [Holding]) -> Bool {
  if yard.uncovered(place) returns (id, spot) { is_among(id, spot, found) }
}

spec fn is_among(id: WreckId, spot: Spot, found: [Holding]) -> Bool {
  any holding in found {
    holding.listed_under == id and holding.spot == spot and not holding.is_buried
  }
}

// Returns true if this hull is in the list, buried or not.
spec fn has_hull(id: WreckId, found: [Holding]) -> Bool {
  any holding in found { holding.listed_under == id and holding.spot is :on_hull }
}

spec fn has_hulls(ids: [WreckId], found: [Holding]) -> Bool {
  every id in ids { has_hull(id, found) }
}

// Returns true if a hull or a slot has the part that a caller wants, with this verdict.
pub spec fn answers(game: Game, call: Call, verdict: Verdict, id: WreckId, spot: Spot) -> Bool {
  any donor, wreck in game.yard.wrecks {
    game.yard.is_at(donor, call.request.kind, id, spot)
      and game.notebook.verdict(call.request.kind, wreck.model, call.car.model) == verdict
  }
}

// The lead with the lowest rank is the best.
spec fn Holding.rank(self, game: Game, call: Call) -> (Bool, Int, Bool, Bool) {
  is_loose = @spot is :shelved(_) and not game.yard.has_assembly(call.request.kind, @spot)
  (@is_buried, -worth_to(call, game.yard, @listed_under, @spot), not is_loose, @spot is :on_hull)
}

// Returns true if no part in the yard, buried or not, is known to fit and fetches more than this.
spec fn Holding.fetches_most(self, game: Game, call: Call) -> Bool {
  offer = worth_to(call, game.yard, @listed_under, @spot)
  (every slot: Slot {
    if game.yard.uncovered(:shelf(slot)) returns (id, spot)
        and answers(game, call, :fits, id, spot) {
      worth_to(call, game.yard, id, spot) <= offer
    }
  })
    and every stack: Stack {
      every id in game.yard.hulls(stack) {
        if answers(game, call, :fits, id, :on_hull) {
          worth_to(call, game.yard, id, :on_hull) <= offer
        }
      }
    }
}
