// The moves of a week: when each is allowed, what it costs and what it does.
part of game

fn Game.check_hours(self, hours: Int) {
  if hours > @hours { fail Refusal.short_of_hours(hours) }
}

// Lots are numbered from 1. A wreck that's won is paid for and put on the stack at once.
pub fn Game.bid(edit self, number: Int, amount: Size, stack: Stack) -> Hammer {
  spec was = old self
  claim succeeds
    == (1 <= number <= was.lots.size
      and was.lots[number - 1].is_open
      and amount <= was.cash
      and was.yard.hulls(stack).size < 3)

  // The lot closes, so no car can be bought twice and have its parts sold again.
  claim if succeeds {
    @lots.size == was.lots.size and not @lots[number - 1].is_open
  }

  claim every at, lot in was.lots { at == number - 1 or identical(@lots[at], lot) }
  claim if succeeds {
    match result {
      :won(wreck) => wreck == Wreck { ..was.lots[number - 1].wreck, paid: amount }
        and @yard.wrecks == was.yard.wrecks + [wreck]
        and @yard.hulls(stack) == was.yard.hulls(stack) + [was.yard.wrecks.size]
        and (@cash, @hours) == (was.cash - amount, was.hours)
      :lost_to(price) => price >= amount and identical(self, Game { ..was, lots: @lots })
    }
  }

  if not 1 <= number <= @lots.size { fail Refusal.no_such_lot(number) }
  if not @lots[number - 1].is_open { fail Refusal.lot_closed(number) }
  if amount > @cash { fail Refusal.short_of_cash(amount) }
  if not @yard.has_room(stack) { fail yard.Refusal.stack_full(stack) }

  hammer = @lots[number - 1].bid(amount)
  if hammer is :won(wreck) {
    @yard.receive(wreck, stack)
    @cash -= amount
  }

  hammer
}

pub fn Game.restack(edit self, from: Stack, to: Stack) -> WreckId {
  spec was = old self
  claim succeeds
    == (was.hours >= 1
      and from != to
      and was.yard.hulls(from).size > 0
      and was.yard.hulls(to).size < 3)
  claim if succeeds {
    @yard.hulls(from) + [result] == was.yard.hulls(from)
      and @yard.hulls(to) == was.yard.hulls(to) + [result]
      and identical(self, Game { ..was, yard: @yard, hours: was.hours - 1 })
  }

  @check_hours(crane_hours)
  id = @yard.restack(from, to)
  @hours -= crane_hours
  id
}

pub fn Game.pull(edit self, kind: Kind, place: Place) -> Slot {
  spec was = old self
  claim succeeds == (was.hours >= kind.hours and was.yard.can_pull(kind, place))
  claim if succeeds {
    was.yard.reach(kind, place) returns piece
      and @yard.has_moved(was.yard, piece.parts, :shelved(result))
      and identical(self, Game { ..was, yard: @yard, hours: was.hours - kind.hours })
  }

  _ = @yard.reach(kind, place)  // A missing part matters more to the player than missing hours.
  @check_hours(kind.hours)
  slot = @yard.pull(kind, place)
  @hours -= kind.hours
  slot
}

// Moves a component that's known to fit onto a shelved assembly. Unless it's loose, it's pulled
// first.
pub fn Game.bolt(edit self, kind: Kind, place: Place, slot: Slot) -> Part {
  spec was = old self
  spec work = if place is :shelf(from) and not was.yard.has_assembly(kind, :shelved(from)) {
    1
  } else {
    2
  }

  claim succeeds
    == (was.yard.assembly_without(kind, slot) returns assembly
      and was.yard.reach(kind, place) returns piece
      and was.notebook.verdict(
        kind,
        was.yard.wrecks[piece.wreck].model,
        was.yard.wrecks[assembly.wreck].model,
      ) is :fits
      and was.hours >= work)
  claim if succeeds {
    was.yard.reach(kind, place) returns piece
      and result == Part { wreck: piece.wreck, kind }
      and @yard.has_moved(was.yard, [result], :shelved(slot))
      and identical(self, Game { ..was, yard: @yard, hours: was.hours - work })
  }

  host = @yard.wrecks[@yard.assembly_without(kind, slot).wreck].model
  piece = @yard.reach(kind, place)
  match @notebook.verdict(kind, @yard.wrecks[piece.wreck].model, host) {
    :fits => {}
    :wont_fit => fail Refusal.already_known(fits: false)
    :unknown => fail Refusal.untried_spare(kind, place, slot)
  }

  hours = bolt_hours + if @yard.is_loose(kind, piece.wreck, piece.spot) { 0 } else { kind.hours }
  @check_hours(hours)
  part = @yard.bolt(kind, place, slot)
  proof fitting_a_spare(@catalog, was.yard, @yard, part, slot)
  @hours -= hours
  part
}

// Emptying a slot of the shelf takes no time.
pub fn Game.crush(edit self, place: Place) -> Crushing {
  spec was = old self
  spec work = if place is :shelf(_) { 0 } else { 1 }
  claim succeeds == (was.hours >= work and was.yard.uncovered(place) returns _)
  claim if succeeds {
    was.yard.uncovered(place) returns (id, spot)
      and @cash == was.cash + was.yard.scrap_value(id, spot, was.scrap_rate)
      and @yard.has_moved(was.yard, result.parts, :scrapped)
      and (@hours, result.week) == (was.hours - work, was.week)
  }

  hours = if place is :shelf(_) { 0 } else { crusher_hours }
  @check_hours(hours)
  crushing = @sell_for_scrap(place)
  @hours -= hours
  crushing
}

fn Game.sell_for_scrap(edit self, place: Place) -> Crushing {
  crushing = @yard.crush(place, @scrap_rate, @week)
  @cash += crushing.price
  crushing
}

// Reopens a call that ran out unanswered at the end of last week.
pub fn Game.ring_back(edit self, number: Int) -> Call {
  spec was = old self
  claim succeeds == (was.hours >= 1 and any car in was.town.cars { car.lapsed?.number == number })
  claim if succeeds {
    @town.has_only_reopened(was.town, number, was.week)
      and @town.call(number) == result
      and identical(self, Game { ..was, town: @town, hours: was.hours - 1 })
  }

  // It works only once.
  claim if succeeds {
    not was.town.is_past_ringing(number) and @town.is_past_ringing(number)
  }

  // Whatever the caller is sold, they pay no more for it than they first offered.
  claim every car in was.town.cars {
    if succeeds and car.lapsed is some(first) and first.number == number {
      every usual: Size {
        usual * result.request.percent / 100 <= usual * first.percent / 100
      }
    }
  }

  if not @town.can_ring_back(number) { fail Refusal.nobody_to_ring(number) }
  @check_hours(ring_hours)
  @town.reopen(number, @week)
  @hours -= ring_hours
  @town.call(number) else panic("it has just been reopened")
}

pub fn hours_to_sell(piece: Piece) -> Size {
  if piece.spot is :on_hull { piece.kind.hours } else { 0 }
}

// Sells a caller the part that they asked for, pulling it first if it's on a hull.
pub fn Game.sell(edit self, number: Int, place: Place) -> Sale {
  // A part that's uncovered and known to fit can always be sold, if there's time to pull it.
  spec was = old self
  claim succeeds
    == (was.town.call(number) is some(call)
      and was.yard.reach(call.request.kind, place) returns piece
      and was.notebook.verdict(piece.kind, was.yard.wrecks[piece.wreck].model, call.car.model)
        is :fits
      and (place is :shelf(_) or piece.kind.hours <= was.hours))

  // The buyer is a car in town that asked for this part.
  claim if succeeds {
    any car in was.town.cars {
      car.model == result.buyer
        and car.request is some(request)
        and request.number == number
        and kinds_of(result.parts).has(request.kind)
    }
  }

  // What's sold is the piece at that place, at the caller's rate.
  claim if succeeds {
    was.town.call(number) is some(call)
      and was.yard.reach(call.request.kind, place) returns piece
      and (result.wreck, result.parts) == (piece.wreck, piece.parts)
      and result.price == worth_to(call, was.yard, piece.wreck, piece.spot)
      and @cash == was.cash + result.price
      and @hours == was.hours - if place is :shelf(_) { 0 } else { piece.kind.hours }
  }

  // The call wasn't over, and now it can't even be rung back. No other call is touched.
  claim if succeeds {
    not was.town.is_over(number)
      and @town.is_over(number)
      and @town.has_only_served(was.town, number, kinds_of(result.parts))
  }

  call = @call(number)
  piece = @yard.reach(call.request.kind, place)
  match @notebook.verdict(piece.kind, @yard.wrecks[piece.wreck].model, call.car.model) {
    :fits => {}
    :wont_fit => fail Refusal.already_known(fits: false)
    :unknown => fail Refusal.untried(call: number, place)
  }

  @check_hours(hours_to_sell(piece))
  proof fitting_a_whole_piece(@catalog, @yard, piece, place, call.car.model)
  kinds = kinds_of(piece.parts)
  sale = @yard.sell(piece.kind, place, call.car.model, offer_for(call, kinds), @week)
  @town.serve(number, kinds)
  @hours -= hours_to_sell(piece)
  @cash += sale.price
  sale
}

// The outcome of a trial fitting, after which the part is back where it was.
pub data Trial { kind: Kind, donor: ModelId, host: ModelId, fits: Bool }

pub fn Game.try_on_caller(edit self, number: Int, place: Place) -> Trial {
  claim if succeeds {
    (old @town).call(number) is some(call)
      and @has_tried(old self, call.request.kind, place, call.car.model, result)
  }

  claim if (old @town).call(number) is some(call)
      and (old self).can_try(call.request.kind, place, call.car.model) {
    succeeds
  }

  call = @call(number)
  @try_on(call.request.kind, place, call.car.model)
}

pub fn Game.try_on_hull(edit self, kind: Kind, place: Place, host: Stack) -> Trial {
  // The part is tried on the top hull of the stack.
  spec top = (old @yard).hulls(host).last()
  claim if succeeds {
    top is some(id) and @has_tried(old self, kind, place, (old @yard).wrecks[id].model, result)
  }

  claim if top is some(id) and (old self).can_try(kind, place, (old @yard).wrecks[id].model) {
    succeeds
  }

  (id, _) = @yard.uncovered(:top(host))
  @try_on(kind, place, @yard.wrecks[id].model)
}

pub fn Game.try_on_assembly(edit self, kind: Kind, place: Place, slot: Slot) -> Trial {
  // The part is tried on the model that the slot's assembly came from.
  spec was = old self
  claim if succeeds {
    was.yard.assembly_for(kind, slot) returns assembly
      and @has_tried(was, kind, place, was.yard.wrecks[assembly.wreck].model, result)
  }

  claim if was.yard.assembly_for(kind, slot) returns assembly
      and was.can_try(kind, place, was.yard.wrecks[assembly.wreck].model) {
    succeeds
  }

  assembly = @yard.assembly_for(kind, slot)
  @try_on(kind, place, @yard.wrecks[assembly.wreck].model)
}

fn Game.try_on(edit self, kind: Kind, place: Place, host: ModelId) -> Trial {
  claim if succeeds {
    result.fits == @catalog.shares(result.kind, result.donor, result.host)
  }

  donor = @yard.wrecks[@yard.reach(kind, place).wreck].model
  verdict = @notebook.verdict(kind, donor, host)
  if verdict is not :unknown { fail Refusal.already_known(fits: verdict is :fits) }
  @check_hours(trial_hours)
  @hours -= trial_hours
  Trial { kind, donor, host, fits: @notebook.compare(@catalog, kind, donor, host) }
}

pub fn Game.buy_manual(edit self, model: ModelId) {
  spec was = old self
  claim succeeds
    == (was.is_launched(model)
      and was.catalog.has_forerunner(model)
      and not was.notebook.manuals.has(model)
      and was.cash >= 90
      and was.hours >= 3)
  claim if succeeds {
    @notebook.manuals == was.notebook.manuals + [model]
      and (@cash, @hours) == (was.cash - 90, was.hours - 3)
  }

  // A first model's manual is refused as that, whatever else the player is short of.
  claim if was.is_launched(model) and not was.catalog.has_forerunner(model) {
    fails Refusal.first_model(model)
  }

  if not @is_launched(model) { fail Refusal.not_launched }
  if @catalog.is_makers_first(model) { fail Refusal.first_model(model) }
  if @notebook.manuals.has(model) { fail Refusal.manual_owned }
  if manual_price > @cash { fail Refusal.short_of_cash(manual_price) }
  @check_hours(manual_hours)
  @notebook.read_manual(@catalog, model)
  @cash -= manual_price
  @hours -= manual_hours
}
