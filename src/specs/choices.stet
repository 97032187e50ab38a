// The terms in which the choices' claims are stated.
part of choices

spec fn can_sell(game: Game, call: Call, place: Place) -> Bool {
  game.yard.reach(call.request.kind, place) returns piece
    and game.notebook.verdict(piece.kind, game.yard.wrecks[piece.wreck].model, call.car.model)
      is :fits
}

spec fn worth_at(game: Game, call: Call, place: Place) -> Int {
  if game.yard.reach(call.request.kind, place) returns piece {
    worth_to(call, game.yard, piece.wreck, piece.spot)
  } else {
    0
  }
}

// Returns true if selling from this place would take the caller's part off a shelved assembly.
spec fn would_rob(game: Game, call: Call, place: Place) -> Bool {
  place is :shelf(slot) and game.yard.has_assembly(call.request.kind, :shelved(slot))
}

// Returns true if the place has a part that's known to fit the assembly, and isn't on another.
spec fn is_spare(game: Game, kind: Kind, place: Place, slot: Slot) -> Bool {
  game.yard.assembly_without(kind, slot) returns assembly
    and game.yard.reach(kind, place) returns piece
    and (place is not :shelf(_) or not game.yard.has_assembly(kind, piece.spot))
    and game.notebook.verdict(
      kind,
      game.yard.wrecks[piece.wreck].model,
      game.yard.wrecks[assembly.wreck].model,
    ) is :fits
}

// The shelf comes first, from S1, and then the stacks from A.
spec fn search_order(place: Place) -> Int {
  match place {
    :shelf(slot) => slot
    :top(stack) | :level(stack, _) => 11 + Int(stack)
  }
}
