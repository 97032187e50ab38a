// Matches the yard's stock with the town's needs, going only by what the notebook knows.
part specs/leads

import ./catalog { ModelId }
import ./game { Game }
import ./notebook { Verdict }
import ./offers { full_offer, offer_at, worth_to }
import ./parts { Kind }
import ./town { Call }
import ./yard { Place, Slot, Spot, Stack, WreckId, Yard, shelf_size }

// A hull, or a slot of the shelf that has something in it. It's listed under the wreck of the hull,
// the assembly or the loose part. A component that was bolted on may be from another wreck, which
// `Yard.donor` finds.
pub data Holding { place: Place, listed_under: WreckId, spot: Spot, is_buried: Bool }

// Lists the shelf, and then each stack from the top down.
pub fn holdings(game: Game) -> List<Holding> {
  claim every holding in result { holding.is_in(game.yard) }
  claim every place: Place { is_listed(game.yard, place, result) }
  claim every stack: Stack { has_hulls(game.yard.hulls(stack), result) }

  var found = List<Holding>()
  for slot in 1..shelf_size + 1 {
    invariant every holding in found { holding.is_in(game.yard) }
    invariant every done in 1..slot { is_listed(game.yard, :shelf(done), found) }

    listed_under = game.yard.shelved_in(slot) else continue
    found.push(Holding {
      place: :shelf(slot),
      listed_under,
      spot: :shelved(slot),
      is_buried: false,
    })
  }

  for stacks_done, stack in Stack.all {
    invariant every holding in found { holding.is_in(game.yard) }
    invariant every slot: Slot { is_listed(game.yard, :shelf(slot), found) }
    invariant every done in Stack.all[..stacks_done] { is_listed(game.yard, :top(done), found) }
    invariant every done in Stack.all[..stacks_done] { has_hulls(game.yard.hulls(done), found) }

    hulls = game.yard.hulls(stack)
    for at, wreck in reverse hulls {
      invariant every holding in found { holding.is_in(game.yard) }
      invariant every slot: Slot { is_listed(game.yard, :shelf(slot), found) }
      invariant every done in Stack.all[..stacks_done] { is_listed(game.yard, :top(done), found) }
      invariant at == hulls.size or is_listed(game.yard, :top(stack), found)
      invariant every done in Stack.all[..stacks_done] { has_hulls(game.yard.hulls(done), found) }
      invariant every done in at..hulls.size { has_hull(hulls[done], found) }

      is_buried = at < hulls.size - 1
      place: Place = if is_buried { :level(stack, at + 1) } else { :top(stack) }
      found.push(Holding { place, listed_under: wreck, spot: :on_hull, is_buried })
    }
  }

  found
}

pub fn Holding.offer(self, game: Game, call: Call) -> Int {
  offer_at(call, game.yard, @listed_under, @spot)
}

// Returns where there's a part of the kind that a caller wants, with this verdict. The best offer
// comes first, except that buried hulls come last. A tie goes to a loose part, and then to one on a
// shelved assembly.
pub fn leads(game: Game, call: Call, verdict: Verdict) -> List<Holding> {
  claim every lead in result {
    lead.is_in(game.yard) and answers(game, call, verdict, lead.listed_under, lead.spot)
  }

  claim every place: Place {
    if game.yard.uncovered(place) returns (wreck, spot) {
      if answers(game, call, verdict, wreck, spot) { is_among(wreck, spot, result) }
    }
  }

  claim every stack: Stack {
    every id in game.yard.hulls(stack) {
      if answers(game, call, verdict, id, :on_hull) { has_hull(id, result) }
    }
  }

  claim every lead in result { result[0].rank(game, call) <= lead.rank(game, call) }

  kind = call.request.kind
  var found = holdings(game).filter(holding => {
    game.yard.donor(kind, holding.listed_under, holding.spot) is some(donor)
      and game.notebook.verdict(kind, game.yard.wrecks[donor].model, call.car.model) == verdict
  })

  found.sort_by(holding => {
    is_loose = game.yard.is_loose(kind, holding.listed_under, holding.spot)
    (holding.is_buried, -holding.offer(game, call), not is_loose, holding.spot is :on_hull)
  })

  found
}

// The leads that a call gets, which are the first of these that applies.
pub type Advice =
  | whole(fitting: List<Holding>)                         // The first fetches the full offer.
  | marked_down(first: Holding, better_buried: Holding?)  // The first that fits fetches less.
  | on_lots(numbers: List<Int>)
  | crushed(week: Int, untried: List<Holding>)
  | to_try(untried: List<Holding>)
  | nothing

pub fn advice_for(game: Game, call: Call) -> Advice {
  // If a part is known to fit, then the first lead or the buried one that's named fetches most.
  claim if leads(game, call, :fits).first() is some(lead) {
    match result {
      :whole(fitting) => fitting.first() == lead
        and if call.request.percent >= 0 { lead.fetches_most(game, call) }
      :marked_down(first, buried) => first == lead and (buried else lead).fetches_most(game, call)
      else => false
    }
  }

  claim if result is :marked_down(first, some(buried)) {
    buried.is_buried
      and buried.is_in(game.yard)
      and answers(game, call, :fits, buried.listed_under, buried.spot)
      and leads(game, call, :fits).first() == first
      and worth_to(call, game.yard, buried.listed_under, buried.spot)
        > worth_to(call, game.yard, first.listed_under, first.spot)
  }

  fitting = leads(game, call, :fits)
  if fitting.first() is some(first) {
    if first.offer(game, call) == full_offer(call) { return :whole(fitting) }
    return :marked_down(first, better_buried(game, call, fitting))
  }

  lots = fitting_lots(game, call)
  if not lots.is_empty() { return :on_lots(lots) }
  untried = leads(game, call, :unknown)
  if last_crushed(game, call) is some(week) { return :crushed(week, untried) }
  if untried.is_empty() { :nothing } else { :to_try(untried) }
}

// Returns the buried part that's known to fit and fetches most, if that's more than the first lead.
fn better_buried(game: Game, call: Call, fitting: [Holding]) -> Holding? {
  first = try fitting.first()
  best = try fitting.max_by(lead => lead.offer(game, call))
  if best.offer(game, call) > first.offer(game, call) { best } else { none }
}

// Returns the numbers of the unsold lots that are known to have what a caller wants.
fn fitting_lots(game: Game, call: Call) -> List<Int> {
  kind = call.request.kind
  var numbers = List<Int>()
  for at, lot in game.lots {
    if not lot.is_open or lot.wreck.spot(kind) is not :on_hull { continue }
    if game.notebook.verdict(kind, lot.wreck.model, call.car.model) is :fits {
      numbers.push(at + 1)
    }
  }

  numbers
}

// Returns the last week in which the player crushed a part that would have answered this call.
fn last_crushed(game: Game, call: Call) -> Int? {
  kind = call.request.kind
  game.yard.crushings.last_where(crushing => {
    crushing.parts.any(part => {
      part.kind == kind
        and game.notebook.verdict(kind, game.yard.wrecks[part.wreck].model, call.car.model) is :fits
    })
  })?.week
}

pub fn cars_in_town(game: Game, model: ModelId) -> Size {
  game.town.cars.count(car => car.model == model)
}

// Counts the cars of other models that are known to take at least one of these parts.
pub fn cousins_in_town(game: Game, model: ModelId, parts: [Kind]) -> Size {
  cousins = Set.of(parts.flat_map(kind => game.notebook.matches(kind, model)))
  game.town.cars.count(car => cousins.has(car.model))
}
