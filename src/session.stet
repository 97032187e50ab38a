// Carries out each line that the player types, and words the answer.
import ./books
import ./calendar { final_year, opening_year }
import ./catalog { ModelId }
import ./commands { Command }
import ./game as rules { Game, Trial }
import ./leads
import ./newspaper
import ./offers { full_offer, worth_to }
import ./parts { Kind }
import ./reports
import ./screen
import ./town { Call }
import ./wording { banner, car_name, dollars, in_prose, paragraph, piece_name }
import ./yard { Place, Slot, Stack, WreckId, shelf_size, stack_height }

const help: [u8] = embed "help.txt"

type Refusal = no_such_model | nothing_fits(call: Int) | no_spare(Kind) | yard_full

pub fn welcome(game: Game, seed: u32) -> Text {
  story = "It's {opening_year}, and you hold the lease on a cramped scrapyard until the end of {final_year}."
    + " Bid on wrecks, sell their parts to callers, and crush what you have no room for."
    + " The makers share more parts than they admit, and today's best sellers will all break down one day."
  first_move = if game.lots.is_empty() { "next" } else { "bid 1 250" }
  first_steps = "Type help to learn the trade, or jump in with: {first_move}"
  banner("THE SALVAGE YARD: town {seed}")
    + paragraph(story)
    + paragraph(first_steps)
    + "\n"
    + week_page(game)
}

fn week_page(game: Game) -> Text {
  screen.heading(game) + newspaper.news(game) + screen.overview(game)
}

// Returns whole lines, or nothing for a blank line.
pub fn reply(edit game: Game, line: Str) -> Text {
  proved require game.stage is :trading

  command = commands.parse(line) catch mistake { return paragraph("{mistake}") }
  perform(edit game, command else return "") catch refusal {
    paragraph(match refusal {
      Refusal(reason) => explain(reason)
      yard.Refusal(reason) => explain_yard(reason)
      rules.Refusal(reason) => explain_game(game, reason)
    })
  }
}

fn perform(edit game: Game, command: Command) -> Text {
  proved require game.stage is :trading

  // A command that's refused costs nothing, and nor does looking something up.
  claim if fails { identical(game, old game) }
  claim if command is :look | :help | :books | :callbacks | :town(_) | :notes(_) {
    identical(game, old game)
  }

  outcome = match command {
    :look => return week_page(game)
    :help => return help.utf8_lossy()
    :books => return books.ledger(game)
    :callbacks => return screen.callbacks(game)
    :town(none) => return reports.census(game)
    :town(some(name)) => return reports.register(game, model_named(game, name))
    :notes(none) => return reports.interchanges(game, Kind.all)
    :notes(some(topic)) => return notes_on(game, topic)
    :next => {
      game.end_week()
      return "\n" + if game.stage is :trading { week_page(game) } else { books.reckoning(game) }
    }
    :quit => {
      game.retire()
      return "\n" + books.reckoning(game)
    }
    :bid(lot, amount, stack) => bid(edit game, lot, amount, stack else spare_stack(game))
    :move(from, to) => {
      id = game.restack(from, to)
      paragraph("The crane swings the {wreck_name(game, id)} onto stack {to.letter}.")
    }
    :pull(kind, place) => {
      slot: Place = :shelf(game.pull(kind, place))
      paragraph("The {piece_name(game.yard.reach(kind, slot).parts)} goes on the shelf, at {slot}.")
    }
    :bolt(kind, place, slot) =>
      bolt(edit game, kind, place else spare_place(game, kind, slot), slot)
    :crush(place) => crush(edit game, place)
    :sell(number, place) => sell(edit game, number, place else best_place(game, number))
    :ring(number) => ring(edit game, number)
    :try_on_caller(number, place) => {
      trial = game.try_on_caller(number, place)
      trial_story(game, trial)
        + if trial.fits { "To close the deal: sell {number} {place}\n" } else { "" }
    }
    :try_on_hull(kind, place, host) => {
      trial = game.try_on_hull(kind, place, host)
      trial_story(game, trial)
    }
    :try_on_assembly(kind, place, host) => {
      trial = game.try_on_assembly(kind, place, host)
      trial_story(game, trial)
    }
    :manual(name) => {
      model = model_named(game, name)
      game.buy_manual(model)
      reports.model_notes(game, model)
    }
  }

  "{outcome}{screen.status(game)}\n"
}

fn model_named(game: Game, name: Str) -> ModelId {
  reports.find_model(game, name) else fail Refusal.no_such_model
}

fn notes_on(game: Game, topic: Str) -> Text {
  if commands.parse_kind(topic) is some(kind) { return reports.interchanges(game, [kind]) }
  reports.model_notes(game, model_named(game, topic))
}

fn wreck_name(game: Game, id: WreckId) -> Text {
  car_name(game, game.yard.wrecks[id].model, game.yard.wrecks[id].year)
}

// Chooses the lowest stack, but avoids burying what a caller is waiting for.
fn spare_stack(game: Game) -> Stack {
  claim if succeeds { game.yard.has_room(result) }
  claim succeeds == Stack.all.any(stack => game.yard.has_room(stack))

  fitting = game.town.calls().flat_map(call => leads.leads(game, call, :fits))
  wanted = fitting.filter(lead => lead.spot is :on_hull).map(lead => lead.wreck)
  with_room = Stack.all.filter(stack => game.yard.has_room(stack))
  with_room.min_by(stack => {
    hulls = game.yard.hulls(stack)
    (hulls.any(id => wanted.has(id)), hulls.size)
  }) else fail Refusal.yard_full
}

spec fn can_sell(game: Game, call: Call, place: Place) -> Bool {
  game.yard.reach(call.request.kind, place) returns piece
    and game.notebook.verdict(piece.kind, game.yard.wrecks[piece.wreck].model, call.car.model)
      is :fits
}

spec fn worth_at(game: Game, call: Call, place: Place) -> Int {
  if game.yard.reach(call.request.kind, place) returns piece {
    worth_to(call, game.yard, piece.wreck, piece.spot)
  } else {
    0
  }
}

// A bolted component isn't of the wreck that its slot is listed under, but the offer is the same.
proof fn offers_as_listed(game: Game, call: Call) {
  claim every place: Place {
    if game.yard.uncovered(place) returns (id, spot) {
      can_sell(game, call, place) == leads.answers(game, call, :fits, id, spot)
        and if can_sell(game, call, place) {
          worth_at(game, call, place) == worth_to(call, game.yard, id, spot)
        }
    }
  }
}

// Returns true if selling from this place would take the caller's part off a shelved assembly.
spec fn would_rob(game: Game, call: Call, place: Place) -> Bool {
  place is :shelf(slot) and game.yard.has_assembly(call.request.kind, :shelved(slot))
}

fn best_place(game: Game, number: Int) -> Place {
  // If any uncovered part is known to fit, it picks one. No other fetches more, and the shelf wins
  // a tie.
  claim every other: Place {
    if game.town.call(number) is some(call) and can_sell(game, call, other) {
      succeeds
        and can_sell(game, call, result)
        and (worth_at(game, call, result), result is :shelf(_))
          >= (worth_at(game, call, other), other is :shelf(_))
    }
  }

  // It never robs a shelved assembly while a loose part is known to fit.
  claim every slot: Slot {
    if game.town.call(number) is some(call)
        and can_sell(game, call, :shelf(slot))
        and not would_rob(game, call, :shelf(slot)) {
      succeeds and not would_rob(game, call, result)
    }
  }

  call = game.call(number)
  proof offers_as_listed(game, call)
  fitting = leads.leads(game, call, :fits)
  first = fitting.first() else fail Refusal.nothing_fits(call: number)

  // A component fetches the same wherever it is, so a loose one would have come first.
  spec kind = call.request.kind
  prove every lead in fitting { game.yard.has_at(kind, lead.wreck, lead.spot) }
  prove every lead in fitting {
    if lead.spot is :shelved(_)
        and not lead.is_buried
        and game.yard.has_assembly(kind, first.spot) {
      game.yard.has_assembly(kind, lead.spot)
    }
  }

  prove every slot: Slot {
    if can_sell(game, call, :shelf(slot)) {
      any lead in fitting { lead.spot == :shelved(slot) and not lead.is_buried }
    }
  }

  first.place
}

// Returns true if the place has a part that's known to fit the assembly, and isn't on another.
spec fn is_spare(game: Game, kind: Kind, place: Place, slot: Slot) -> Bool {
  game.yard.assembly_without(kind, slot) returns assembly
    and game.yard.reach(kind, place) returns piece
    and (place is not :shelf(_) or not game.yard.has_assembly(kind, piece.spot))
    and game.notebook.verdict(
      kind,
      game.yard.wrecks[piece.wreck].model,
      game.yard.wrecks[assembly.wreck].model,
    ) is :fits
}

// The shelf comes first, from S1, and then the stacks from A.
spec fn search_order(place: Place) -> Int {
  match place {
    :shelf(slot) => slot
    :top(stack) | :level(stack, _) => 11 + Int(stack)
  }
}

fn spare_place(game: Game, kind: Kind, slot: Slot) -> Place {
  // It never robs a shelved assembly, and if there are any spares, it picks the first.
  claim if succeeds { is_spare(game, kind, result, slot) }
  claim every other: Place {
    if is_spare(game, kind, other, slot) {
      succeeds and search_order(result) <= search_order(other)
    }
  }

  host = game.yard.wrecks[game.yard.assembly_without(kind, slot).wreck].model
  for from in 1..shelf_size + 1 {
    if has_spare(game, kind, :shelf(from), host) { return :shelf(from) }
  }

  for stack in Stack.all {
    if has_spare(game, kind, :top(stack), host) { return :top(stack) }
  }

  fail Refusal.no_spare(kind)
}

fn has_spare(game: Game, kind: Kind, place: Place, host: ModelId) -> Bool {
  piece = game.yard.reach(kind, place) catch _ { return false }
  (piece.spot is :on_hull or game.yard.is_loose(kind, piece.wreck, piece.spot))
    and game.notebook.verdict(kind, game.yard.wrecks[piece.wreck].model, host) is :fits
}

fn bid(edit game: Game, number: Int, amount: Size, stack: Stack) -> Text {
  match game.bid(number, amount, stack) {
    :lost_to(price) => paragraph("Another dealer takes lot {number} for {dollars(price)}.")
    :won(wreck) => {
      car = "{game.lots[number - 1].owner}'s {car_name(game, wreck.model, wreck.year)}"
      paragraph("Sold! {car} is yours, on top of stack {stack.letter}.")
    }
  }
}

fn bolt(edit game: Game, kind: Kind, place: Place, slot: Slot) -> Text {
  assembly = "the {game.yard.assembly_for(kind, slot).kind.name} at {Place.shelf(slot)}"
  part = game.bolt(kind, place, slot)
  paragraph("You bolt the {wreck_name(game, part.wreck)}'s {kind.name} onto {assembly}.")
}

fn crush(edit game: Game, place: Place) -> Text {
  crushing = game.crush(place)
  price = dollars(crushing.price)
  if not crushing.is_hull {
    return paragraph("The {piece_name(crushing.parts)} goes for {price} as scrap.")
  }

  lost = crushing.parts.sum(part => part.kind.price)
  regret = if lost > 0 { ", with {dollars(lost)} of parts still on it" } else { ", picked clean" }
  paragraph("CRUNCH. The {wreck_name(game, crushing.wreck)} goes for {price}{regret}.")
}

fn sell(edit game: Game, number: Int, place: Place) -> Text {
  owner = game.call(number).car.owner
  sale = game.sell(number, place)
  part = "the {piece_name(sale.parts)} from the {wreck_name(game, sale.wreck)}"
  is_swap = sale.buyer != game.yard.wrecks[sale.wreck].model
  aside = if is_swap {
    " The {game.catalog.models[sale.buyer].name} will never know."
  } else {
    ""
  }

  paragraph("{owner} pays {dollars(sale.price)} for {part}.{aside}")
}

fn ring(edit game: Game, number: Int) -> Text {
  call = game.ring_back(number)
  (part, offer) = (call.request.kind.name, dollars(full_offer(call)))
  paragraph("{call.car.owner} still needs the {part}, and offers {offer} this week.")
}

fn trial_story(game: Game, trial: Trial) -> Text {
  part = "The {game.catalog.models[trial.donor].title()}'s {trial.kind.name}"
  host = game.catalog.models[trial.host].title()
  if not trial.fits {
    return paragraph("{part} won't go on the {host}: {trial.kind.snag}. You note it down.")
  }

  paragraph("It fits! {part} bolts straight onto the {host}. Into the notebook it goes.")
}

fn explain(reason: Refusal) -> Text {
  match reason {
    :no_such_model => "Nobody has heard of that model. Type town for the list."
    :nothing_fits(call) =>
      "You have nothing that's known to fit. If you have a hunch: try {call} PLACE"
    :no_spare(kind) => "You have no {kind.name} at hand that's known to fit."
    :yard_full => "All your stacks are full. Crush something first."
  }
}

fn explain_yard(reason: yard.Refusal) -> Text {
  match reason {
    :nothing_at(place) => "There's nothing at {place}."
    :buried(stack, level) =>
      "{stack.letter}{level} is buried. Move or crush the top of stack {stack.letter} first."
    :no_such_part(kind, place) => "There's no good {kind.name} at {place}."
    :stack_full(stack) => "Stack {stack.letter} is already {stack_height} high."
    :same_stack => "It's already on that stack."
    :shelf_full => "The shelf is full. Sell or crush something from it first."
    :already_shelved(kind) => "That {kind.name} already has a slot of its own."
    :not_a_component => "Only a part that an assembly carries can be bolted on."
    :already_on(assembly, component) => "That {assembly.name} has its {component.name} already."
  }
}

fn explain_game(game: Game, reason: rules.Refusal) -> Text {
  match reason {
    :short_of_hours(hours) =>
      "That takes {hours.with_noun("hour")}, and you have {game.hours} left this week."
    :short_of_cash(amount) => "That takes {dollars(amount)}, and you have {dollars(game.cash)}."
    :no_such_lot(number) => "There's no lot {number} this week."
    :lot_closed(number) => "Lot {number} has been sold."
    :no_such_call(number) => "Nobody is waiting on call {number}."
    :nobody_to_ring(number) => "There's nobody to ring back on call {number}."
    :not_launched => explain(:no_such_model)
    :first_model(id) => {
      model = game.catalog.models[id]
      "The {model.name} was {model.maker.title}'s first model. Only later manuals list its swaps."
    }
    :manual_owned => "You have that manual. Type notes and the model's name to read it."
    :already_known(true) => "You already know that it fits."
    :already_known(false) => "Your notebook says that it won't fit."
    :untried(call, place) => "You don't know that it fits. Find out with: try {call} {place}"
    :untried_spare(kind, place, slot) =>
      "You don't know that it fits. Find out with: try {kind.name} {place} {Place.shelf(slot)}"
  }
}
