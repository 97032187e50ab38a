// The terms in which the game's claims are stated.
part of game

spec fn assemblies_fit(catalog: Catalog, stock: Yard) -> Bool {
  every wreck in stock.wrecks {
    every host in stock.wrecks {
      every kind: Kind {
        if wreck.spot(kind) is :shelved(_)
            and kind.assembly is some(outer)
            and host.spot(outer) == wreck.spot(kind) {
          catalog.shares(kind, wreck.model, host.model)
        }
      }
    }
  }
}

// Returns true if the lots are the cars that have left the road since the town was like this.
spec fn Game.auctions_losses_of(self, was: Town) -> Bool {
  @town.cars.size + @lots.size == was.cars.size + 4
    and @lots.all(lot => lot.is_open)
    and every model: ModelId {
      every year: Int {
        listed = @lots.count(lot => lot.wreck.model == model and lot.wreck.year == year)
        bought = count_of(@town.cars, model, year) + listed - count_of(was.cars, model, year)
        bought == 0 or (bought > 0 and year == calendar.year_of(@week))
      }
    }
}

// Returns true if each part that had been sold is still in its buyer's car, or is ruined on that
// car's lot.
spec fn Game.auctions_nothing_sold_to(self, was: Town) -> Bool {
  every owner: Text, model: ModelId, year: Int, kind: Kind {
    ruined = @lots.count(lot => {
      (lot.owner, lot.wreck.model, lot.wreck.year) == (owner, model, year)
        and lot.wreck.spot(kind) is :ruined
    })

    count_served(was.cars, owner, model, year, kind)
      <= count_served(@town.cars, owner, model, year, kind) + ruined
  }
}

// Returns true if each call that can be rung back was open, on the same terms, and has run out.
spec fn Game.rings_only_calls_of(self, was: Town) -> Bool {
  every car in @town.cars { car.lapsed is none or has_run_out(car, was.cars, @week) }
}

// A trial needs two hours, a part that isn't buried and an answer that isn't known yet.
spec fn Game.can_try(self, kind: Kind, place: Place, host: ModelId) -> Bool {
  @hours >= 2
    and @yard.reach(kind, place) returns piece
    and @notebook.verdict(kind, @yard.wrecks[piece.wreck].model, host) is :unknown
}

// Returns true if the part at a place was tried on this model, and the true answer was written
// down. That took two hours and changed nothing else.
spec fn Game.has_tried(
  self,
  was: Game,
  kind: Kind,
  place: Place,
  host: ModelId,
  trial: Trial,
) -> Bool {
  was.can_try(kind, place, host)
    and was.yard.reach(kind, place) returns piece
    and (trial.kind, trial.donor, trial.host) == (kind, was.yard.wrecks[piece.wreck].model, host)
    and trial.fits == @catalog.shares(kind, trial.donor, host)
    and @notebook.verdict(kind, trial.donor, host) is not :unknown
    and identical(self, Game { ..was, notebook: @notebook, hours: was.hours - 2 })
}
