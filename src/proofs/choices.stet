// A lemma for the choices' claims.
part of choices

// A bolted component isn't of the wreck that its slot is listed under, but the offer is the same.
proof fn offers_as_listed(game: Game, call: Call) {
  claim every place: Place {
    if game.yard.uncovered(place) returns (id, spot) {
      can_sell(game, call, place) == leads.answers(game, call, :fits, id, spot)
        and if can_sell(game, call, place) {
          worth_at(game, call, place) == worth_to(call, game.yard, id, spot)
        }
    }
  }
}
