// A rule that compares two ways to end a game, and lemmas for the game's claims.
part of game

// Quitting in the last week leaves exactly the cash that seeing the lease out would. Only the
// prover uses this.
pub fn quitting_gains_nothing(game: Game) -> Bool {
  proved require game.stage is :trading and game.week == 60

  claim result

  var quitter = copy game, stayer = copy game
  quitter.retire()
  stayer.end_week()
  quitter.cash == stayer.cash
}

proof fn fitting_a_spare(catalog: Catalog, was: Yard, now: Yard, part: Part, slot: Slot) {
  require assemblies_fit(catalog, was), now.has_moved(was, [part], :shelved(slot))
  require every id, wreck in was.wrecks { now.wrecks[id].model == wreck.model }
  require part.wreck < was.wrecks.size
    and part.kind.assembly is some(outer)
    and every host in was.wrecks {
      if host.spot(outer) == :shelved(slot) {
        catalog.shares(part.kind, was.wrecks[part.wreck].model, host.model)
      }
    }

  claim assemblies_fit(catalog, now)
}

// A component fits its assembly's model, whose own components would fit the buyer's.
proof fn fitting_a_whole_piece(
  catalog: Catalog,
  stock: Yard,
  piece: Piece,
  place: Place,
  buyer: ModelId,
) {
  spec model = stock.wrecks[piece.wreck].model

  require assemblies_fit(catalog, stock), catalog.shares(piece.kind, model, buyer)
  require stock.reach(piece.kind, place) returns reached and reached == piece

  claim every part in piece.parts {
    catalog.shares(part.kind, stock.wrecks[part.wreck].model, buyer)
  }

  prove every part in piece.parts {
    yard.lists(piece.parts, part.wreck, part.kind)
      and part.wreck < stock.wrecks.size
      and piece.kind.includes(part.kind)
      and catalog.shares(part.kind, stock.wrecks[part.wreck].model, model)
  }
}
