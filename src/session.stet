// Carries out each line that the player types, and words the answer.
import ./books
import ./calendar { final_year, opening_year }
import ./catalog { ModelId }
import ./choices
import ./commands { Command }
import ./game as rules { Game, Trial }
import ./newspaper
import ./offers { full_offer }
import ./parts { Kind }
import ./reports
import ./screen
import ./wording { banner, car_name, dollars, paragraph, piece_name }
import ./yard { Place, Slot, Stack, WreckId, stack_height }

const help: [u8] = embed "help.txt"

type NoSuchModel {}

const no_such_model = "Nobody has heard of that model. Type town for the list."

pub fn welcome(game: Game, seed: u32) -> Text {
  story = "It's {opening_year}, and you hold the lease on a cramped scrapyard until the end of {final_year}."
    + " Bid on wrecks, sell their parts to callers, and crush what you have no room for."
    + " The makers share more parts than they admit, and today's best sellers will all break down one day."
  first_move = if game.lots.is_empty() { "next" } else { "bid 1 250" }
  first_steps = "Type help to learn the trade, or jump in with: {first_move}"
  banner("THE SALVAGE YARD: town {seed}")
    + paragraph(story)
    + paragraph(first_steps)
    + "\n"
    + week_page(game)
}

fn week_page(game: Game) -> Text {
  screen.heading(game) + newspaper.news(game) + screen.overview(game)
}

// Returns whole lines, or nothing for a blank line.
pub fn reply(edit game: Game, line: Str) -> Text {
  proved require game.stage is :trading

  command = commands.parse(line) catch mistake { return paragraph("{mistake}") }
  perform(edit game, command else return "") catch refusal {
    paragraph(match refusal {
      NoSuchModel(_) => no_such_model
      choices.Refusal(reason) => explain_choice(reason)
      yard.Refusal(reason) => explain_yard(reason)
      rules.Refusal(reason) => explain_game(game, reason)
    })
  }
}

fn perform(edit game: Game, command: Command) -> Text {
  proved require game.stage is :trading

  // A command that's refused costs nothing, and nor does looking something up.
  claim if fails { identical(game, old game) }
  claim if command is :look | :help | :books | :callbacks | :town(_) | :notes(_) {
    identical(game, old game)
  }

  outcome = match command {
    :look => return week_page(game)
    :help => return help.utf8_lossy()
    :books => return books.ledger(game)
    :callbacks => return screen.callbacks(game)
    :town(none) => return reports.census(game)
    :town(some(name)) => return reports.register(game, model_named(game, name))
    :notes(none) => return reports.interchanges(game, Kind.all)
    :notes(some(topic)) => return notes_on(game, topic)
    :next => {
      game.end_week()
      return "\n" + if game.stage is :trading { week_page(game) } else { books.reckoning(game) }
    }
    :quit => {
      game.retire()
      return "\n" + books.reckoning(game)
    }
    :bid(lot, amount, stack) => bid(edit game, lot, amount, stack else choices.stack_for_bid(game))
    :move(from, to) => {
      id = game.restack(from, to)
      paragraph("The crane swings the {wreck_name(game, id)} onto stack {to.letter}.")
    }
    :pull(kind, place) => {
      slot: Place = :shelf(game.pull(kind, place))
      paragraph("The {piece_name(game.yard.reach(kind, slot).parts)} goes on the shelf, at {slot}.")
    }
    :bolt(kind, place, slot) =>
      bolt(edit game, kind, place else choices.place_for_bolt(game, kind, slot), slot)
    :crush(place) => crush(edit game, place)
    :sell(number, place) => sell(edit game, number, place else choices.place_for_sale(game, number))
    :ring(number) => ring(edit game, number)
    :try_on_caller(number, place) => {
      trial = game.try_on_caller(number, place)
      trial_story(game, trial)
        + if trial.fits { "To close the deal: sell {number} {place}\n" } else { "" }
    }
    :try_on_hull(kind, place, host) => {
      trial = game.try_on_hull(kind, place, host)
      trial_story(game, trial)
    }
    :try_on_assembly(kind, place, host) => {
      trial = game.try_on_assembly(kind, place, host)
      trial_story(game, trial)
    }
    :manual(name) => {
      model = model_named(game, name)
      game.buy_manual(model)
      reports.model_notes(game, model)
    }
  }

  "{outcome}{screen.status(game)}\n"
}

fn model_named(game: Game, name: Str) -> ModelId {
  reports.find_model(game, name) else fail NoSuchModel {}
}

fn notes_on(game: Game, topic: Str) -> Text {
  if commands.parse_kind(topic) is some(kind) { return reports.interchanges(game, [kind]) }
  reports.model_notes(game, model_named(game, topic))
}

fn wreck_name(game: Game, id: WreckId) -> Text {
  car_name(game, game.yard.wrecks[id].model, game.yard.wrecks[id].year)
}

fn bid(edit game: Game, number: Int, amount: Size, stack: Stack) -> Text {
  match game.bid(number, amount, stack) {
    :lost_to(price) => paragraph("Another dealer takes lot {number} for {dollars(price)}.")
    :won(wreck) => {
      car = "{game.lots[number - 1].owner}'s {car_name(game, wreck.model, wreck.year)}"
      paragraph("Sold! {car} is yours, on top of stack {stack.letter}.")
    }
  }
}

fn bolt(edit game: Game, kind: Kind, place: Place, slot: Slot) -> Text {
  assembly = "the {game.yard.assembly_for(kind, slot).kind.name} at {Place.shelf(slot)}"
  part = game.bolt(kind, place, slot)
  paragraph("You bolt the {wreck_name(game, part.wreck)}'s {kind.name} onto {assembly}.")
}

fn crush(edit game: Game, place: Place) -> Text {
  crushing = game.crush(place)
  price = dollars(crushing.price)
  if not crushing.is_hull {
    return paragraph("The {piece_name(crushing.parts)} goes for {price} as scrap.")
  }

  lost = crushing.parts.sum(part => part.kind.price)
  regret = if lost > 0 { ", with {dollars(lost)} of parts still on it" } else { ", picked clean" }
  paragraph("CRUNCH. The {wreck_name(game, crushing.wreck)} goes for {price}{regret}.")
}

fn sell(edit game: Game, number: Int, place: Place) -> Text {
  owner = game.call(number).car.owner
  sale = game.sell(number, place)
  part = "the {piece_name(sale.parts)} from the {wreck_name(game, sale.wreck)}"
  is_swap = sale.buyer != game.yard.wrecks[sale.wreck].model
  aside = if is_swap {
    " The {game.catalog.models[sale.buyer].name} will never know."
  } else {
    ""
  }

  paragraph("{owner} pays {dollars(sale.price)} for {part}.{aside}")
}

fn ring(edit game: Game, number: Int) -> Text {
  call = game.ring_back(number)
  (part, offer) = (call.request.kind.name, dollars(full_offer(call)))
  paragraph("{call.car.owner} still needs the {part}, and offers {offer} this week.")
}

fn trial_story(game: Game, trial: Trial) -> Text {
  part = "The {game.catalog.models[trial.donor].title()}'s {trial.kind.name}"
  host = game.catalog.models[trial.host].title()
  if not trial.fits {
    return paragraph("{part} won't go on the {host}: {trial.kind.snag}. You note it down.")
  }

  paragraph("It fits! {part} bolts straight onto the {host}. Into the notebook it goes.")
}

fn explain_choice(reason: choices.Refusal) -> Text {
  match reason {
    :nothing_fits(call) =>
      "You have nothing that's known to fit. If you have a hunch: try {call} PLACE"
    :no_spare(kind) => "You have no {kind.name} at hand that's known to fit."
    :yard_full => "All your stacks are full. Crush something first."
  }
}

fn explain_yard(reason: yard.Refusal) -> Text {
  match reason {
    :nothing_at(place) => "There's nothing at {place}."
    :buried(stack, level) =>
      "{stack.letter}{level} is buried. Move or crush the top of stack {stack.letter} first."
    :no_such_part(kind, place) => "There's no good {kind.name} at {place}."
    :stack_full(stack) => "Stack {stack.letter} is already {stack_height} high."
    :same_stack => "It's already on that stack."
    :shelf_full => "The shelf is full. Sell or crush something from it first."
    :already_shelved(kind) => "That {kind.name} already has a slot of its own."
    :not_a_component => "Only a part that an assembly carries can be bolted on."
    :already_on(assembly, component) => "That {assembly.name} has its {component.name} already."
  }
}

fn explain_game(game: Game, reason: rules.Refusal) -> Text {
  match reason {
    :short_of_hours(hours) =>
      "That takes {hours.with_noun("hour")}, and you have {game.hours} left this week."
    :short_of_cash(amount) => "That takes {dollars(amount)}, and you have {dollars(game.cash)}."
    :no_such_lot(number) => "There's no lot {number} this week."
    :lot_closed(number) => "Lot {number} has been sold."
    :no_such_call(number) => "Nobody is waiting on call {number}."
    :nobody_to_ring(number) => "There's nobody to ring back on call {number}."
    :not_launched => no_such_model
    :first_model(id) => {
      model = game.catalog.models[id]
      "The {model.name} was {model.maker.title}'s first model. Only later manuals list its swaps."
    }
    :manual_owned => "You have that manual. Type notes and the model's name to read it."
    :already_known(true) => "You already know that it fits."
    :already_known(false) => "Your notebook says that it won't fit."
    :untried(call, place) => "You don't know that it fits. Find out with: try {call} {place}"
    :untried_spare(kind, place, slot) =>
      "You don't know that it fits. Find out with: try {kind.name} {place} {Place.shelf(slot)}"
  }
}
