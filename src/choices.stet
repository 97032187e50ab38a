// Chooses for a player who types `bid`, `sell` or `bolt` and names no place.
part specs/choices, proofs/choices

import ./catalog { ModelId }
import ./game { Game }
import ./leads
import ./offers { worth_to }
import ./parts { Kind }
import ./town { Call }
import ./yard { Place, Slot, Stack, shelf_size }

pub type Refusal = yard_full | nothing_fits(call: Int) | no_spare(Kind)

// Chooses the lowest stack, but avoids burying what a caller is waiting for.
pub fn stack_for_bid(game: Game) -> Stack {
  claim if succeeds { game.yard.has_room(result) }
  claim succeeds == Stack.all.any(stack => game.yard.has_room(stack))

  fitting = game.town.calls().flat_map(call => leads.leads(game, call, :fits))
  wanted = fitting.filter(lead => lead.spot is :on_hull).map(lead => lead.listed_under)
  with_room = Stack.all.filter(stack => game.yard.has_room(stack))
  with_room.min_by(stack => {
    hulls = game.yard.hulls(stack)
    (hulls.any(id => wanted.has(id)), hulls.size)
  }) else fail Refusal.yard_full
}

// Chooses the first lead that's known to fit. If that's buried, they all are, and the sale says so.
pub fn place_for_sale(game: Game, number: Int) -> Place {
  // If any uncovered part is known to fit, it picks one. No other fetches more, and the shelf wins
  // a tie.
  claim every other: Place {
    if game.town.call(number) is some(call) and can_sell(game, call, other) {
      succeeds
        and can_sell(game, call, result)
        and (worth_at(game, call, result), result is :shelf(_))
          >= (worth_at(game, call, other), other is :shelf(_))
    }
  }

  // It never robs a shelved assembly while a loose part is known to fit.
  claim every slot: Slot {
    if game.town.call(number) is some(call)
        and can_sell(game, call, :shelf(slot))
        and not would_rob(game, call, :shelf(slot)) {
      succeeds and not would_rob(game, call, result)
    }
  }

  call = game.call(number)
  proof offers_as_listed(game, call)
  fitting = leads.leads(game, call, :fits)
  first = fitting.first() else fail Refusal.nothing_fits(call: number)

  // A component fetches the same wherever it is, so a loose one would have come first.
  spec kind = call.request.kind
  prove every lead in fitting { game.yard.has_at(kind, lead.listed_under, lead.spot) }
  prove every lead in fitting {
    if lead.spot is :shelved(_)
        and not lead.is_buried
        and game.yard.has_assembly(kind, first.spot) {
      game.yard.has_assembly(kind, lead.spot)
    }
  }

  prove every slot: Slot {
    if can_sell(game, call, :shelf(slot)) {
      any lead in fitting { lead.spot == :shelved(slot) and not lead.is_buried }
    }
  }

  first.place
}

// Chooses a spare: a component that's known to fit the assembly, and is loose or on a top hull.
pub fn place_for_bolt(game: Game, kind: Kind, slot: Slot) -> Place {
  // It never robs a shelved assembly, and if there are any spares, it picks the first.
  claim if succeeds { is_spare(game, kind, result, slot) }
  claim every other: Place {
    if is_spare(game, kind, other, slot) {
      succeeds and search_order(result) <= search_order(other)
    }
  }

  host = game.yard.wrecks[game.yard.assembly_without(kind, slot).wreck].model
  for from in 1..shelf_size + 1 {
    if has_spare(game, kind, :shelf(from), host) { return :shelf(from) }
  }

  for stack in Stack.all {
    if has_spare(game, kind, :top(stack), host) { return :top(stack) }
  }

  fail Refusal.no_spare(kind)
}

fn has_spare(game: Game, kind: Kind, place: Place, host: ModelId) -> Bool {
  piece = game.yard.reach(kind, place) catch _ { return false }
  (piece.spot is :on_hull or game.yard.is_loose(kind, piece.wreck, piece.spot))
    and game.notebook.verdict(kind, game.yard.wrecks[piece.wreck].model, host) is :fits
}
