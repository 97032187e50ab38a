// One game: the player's cash and hours, the rules that every move keeps, and the passing weeks.
// The moves themselves are in moves/game.stet.
part moves/game, specs/game, proofs/game

import random { Rng }
import ./auction { Hammer, Lot }
import ./calendar { final_week }
import ./catalog { Catalog, ModelId }
import ./notebook { Notebook }
import ./offers { offer_for, worth_to }
import ./parts { Kind }
import ./town { Call, Town, count_of, count_served, has_run_out }
import ./yard {
  Crushing, Part, Piece, Place, Sale, Slot, Stack, Wreck, WreckId, Yard, kinds_of, shelf_size,
}

pub const starting_cash = 1500
pub const rent = 150
pub const hours_per_week = 12
pub const crane_hours = 1
pub const crusher_hours = 1
pub const bolt_hours = 1
pub const ring_hours = 1
pub const trial_hours = 2
pub const manual_hours = 3
pub const manual_price = 90

const usual_scrap_rate = 140

pub type Stage = trading | lease_over | evicted | retired

pub type Refusal =
  | short_of_hours(Int)
  | short_of_cash(Int)
  | no_such_lot(Int)
  | lot_closed(Int)
  | no_such_call(Int)
  | nobody_to_ring(Int)
  | not_launched
  | first_model(ModelId)
  | manual_owned
  | already_known(fits: Bool)
  | untried(call: Int, Place)
  | untried_spare(Kind, Place, Slot)

pub type Game {
  pub readonly catalog: Catalog,
  pub readonly town: Town,
  pub readonly notebook: Notebook,
  pub readonly yard: Yard = Yard(),
  pub readonly lots: List<Lot> = [],
  pub readonly stage: Stage = :trading,
  pub readonly week: Int = 0,
  pub readonly hours: Int = 0,
  pub readonly cash: Int = starting_cash,
  pub readonly rent_paid: Int = 0,
  pub readonly scrap_rate: Size = usual_scrap_rate,  // In dollars for a tonne.
  rng: Rng,
}
  claim 0 <= @hours <= hours_per_week

  // Every dollar is in the books.
  claim @cash
    == starting_cash
      - @rent_paid
      - manual_price * @notebook.manuals.size
      - @yard.wrecks.sum(wreck => wreck.paid)
      + @yard.sales.sum(sale => sale.price)
      + @yard.crushings.sum(crushing => crushing.price)

  claim @notebook.is_true_of(@catalog)

  // Every manual that was ever bought has an earlier model to compare with.
  claim every model in @notebook.manuals { @catalog.has_forerunner(model) }

  // Every component on a shelved assembly fits the model that the assembly came from.
  claim assemblies_fit(@catalog, @yard)

  // Everything that was ever sold fits the car that it was sold for.
  claim every sale in @yard.sales {
    every part in sale.parts {
      @catalog.shares(part.kind, @yard.wrecks[part.wreck].model, sale.buyer)
    }
  }

  // What fits what is fixed for the whole game.
  claim every method { identical(@catalog, old @catalog) }

  // A move that's refused costs nothing.
  claim every pub method {
    if fails { identical(self, old self) }
  }

  // A week's rent is paid as it ends, in whatever way, unless the player is already in debt. None
  // is paid at any other time, and no week ends twice.
  claim every pub method {
    ends_week = @week != old @week or @stage != old @stage
    @rent_paid == old @rent_paid + if ends_week and old @cash >= 0 { 150 } else { 0 }
  }

  claim every pub method {
    old @stage is :trading or (@stage, @week) == (old @stage, old @week)
  }

  // Only the rent can put the player in debt, and only a new week brings more hours.
  claim every pub method { @cash + (@rent_paid - old @rent_paid) >= min(old @cash, 0) }
  claim every pub method except [end_week] { @hours <= old @hours }

  // The claims on `bid`, `sell`, `ring_back` and `end_week` can't be bypassed by another move, even
  // a new one.
  claim every pub method except [bid] { @yard.wrecks.size == old @yard.wrecks.size }
  claim every pub method except [bid, end_week] { identical(@lots, old @lots) }
  claim every pub method except [sell] { @yard.sales == old @yard.sales }
  claim every pub method except [sell, ring_back, end_week] { identical(@town, old @town) }
  claim every pub method except [end_week] { @week == old @week }

  // `ring_back` leaves a call past ringing, and `sell` leaves it over. Since neither is ever
  // undone, a call is rung back once at most, and is never paid for twice.
  claim every pub method { @town.revives_nothing_of(old @town) }

  // No move digs out a buried hull and strips it too. Only closing the yard gets to the bottom.
  claim every pub method {
    @stage is not :trading or @yard.strips_no_buried_hull_of(old @yard)
  }

  // However the game ends, all that's left is sold as scrap.
  claim every pub method { @stage == old @stage or @yard.is_bare() }

pub fn Game.new(seed: u32) -> Game {
  var rng = random.new(seed)
  catalog = Catalog.generate(edit rng)
  town = Town.settle(catalog, edit rng)
  var game = Game { catalog, town, notebook: Notebook(catalog), rng }
  game.begin_week()
  game
}

fn Game.begin_week(edit self) {
  claim @auctions_losses_of(old @town) and @auctions_nothing_sold_to(old @town)
  claim @town.revives_nothing_of(old @town) and @rings_only_calls_of(old @town)

  @week += 1
  @hours = hours_per_week

  // The price wanders, but is always drawn back.
  @scrap_rate = (3 * @scrap_rate + usual_scrap_rate) / 4 * @rng.between(80, 120) / 100

  @lots.clear()
  for car in @town.live_through(@week, @catalog, edit @rng) {
    @lots.push(Lot.appraise(car, @town, @catalog, @week, @scrap_rate, edit @rng))
  }
}

// The rent may put the player in debt, and then there's one week to get out of it.
pub fn Game.end_week(edit self) {
  proved require @stage is :trading

  spec was = old self
  claim if was.cash < 0 {
    @stage is :evicted and @week == was.week and @cash >= was.cash
  } else if was.week == 60 {
    @stage is :lease_over
      and @week == 60
      and @rent_paid == was.rent_paid + 150
      and @cash >= was.cash - 150
  } else {
    (@stage, @week, @hours, @cash) == (was.stage, was.week + 1, 12, was.cash - 150)
      and identical(@yard, was.yard)
  }

  claim @hours == 0 or @week == was.week + 1
  claim identical(@notebook, was.notebook)

  // Every car that leaves the road goes to that week's auction.
  claim if @week != was.week { @auctions_losses_of(was.town) }

  // A part that's been sold can't be bought back with its buyer's car, and sold again.
  claim if @week != was.week { @auctions_nothing_sold_to(was.town) }

  // Only a call that was still open as last week ended can be rung back.
  claim if @week != was.week { @rings_only_calls_of(was.town) }

  if @cash < 0 { return @close(:evicted) }
  @pay_rent()
  if @week == final_week { @close(:lease_over) } else { @begin_week() }
}

pub fn Game.retire(edit self) {
  proved require @stage is :trading

  claim @stage is :retired

  if @cash >= 0 { @pay_rent() }
  @close(:retired)
}

fn Game.pay_rent(edit self) {
  @cash -= rent
  @rent_paid += rent
}

fn Game.close(edit self, stage: Stage) {
  claim @cash >= old @cash and @hours == 0 and @stage == stage and @yard.is_bare()

  @scrap_stock()
  @stage = stage
  @hours = 0
}

// Everything that's left goes to the crusher.
fn Game.scrap_stock(edit self) {
  claim @cash >= old @cash and @yard.is_bare()

  for at, stack in Stack.all {
    invariant every done in Stack.all[..at] { @yard.hulls(done).is_empty() }

    while not @yard.hulls(stack).is_empty() {
      invariant every done in Stack.all[..at] { @yard.hulls(done).is_empty() }

      _ = @sell_for_scrap(:top(stack)) catch _ { panic("a top hull can be crushed") }
    }
  }

  for slot in 1..shelf_size + 1 {
    invariant every stack: Stack { @yard.hulls(stack).is_empty() }
    invariant every wreck in @yard.wrecks {
      every kind: Kind {
        if wreck.spot(kind) is :shelved(full) { full >= slot }
      }
    }

    if @yard.shelved_in(slot) is none { continue }
    _ = @sell_for_scrap(:shelf(slot)) catch _ { panic("a full slot can be emptied") }
  }
}

pub fn Game.call(self, number: Int) -> Call {
  @town.call(number) else fail Refusal.no_such_call(number)
}

pub fn Game.is_launched(self, model: ModelId) -> Bool {
  // A model is known from the first week of its first year.
  claim result == (@week > 4 * (@catalog.models[model].first_year - 1985))

  @catalog.models[model].first_year <= calendar.year_of(@week)
}
