// Yards that are crowded with what the callers want, so that a call has many leads to choose from.
import random { Rng }
import ../game { Game, plant, restore_hours, with_gift }
import ../parts { Kind }
import ../session
import ../town { Call }
import ../yard { Stack }

// Stacks a damaged wreck, often of the caller's model, and may shelve their part or its assembly.
fn crowd(edit game: Game, call: Call, edit rng: Rng) {
  restore_hours(edit game)
  stack = Stack.all[rng.below(4)]
  if not game.yard.has_room(stack) { _ = game.crush(:top(stack)) }
  model = if rng.below(2) == 0 { call.car.model } else { rng.below(game.catalog.models.size) }
  plant(edit game, model, stack, ruined: Kind.all.filter(_ => rng.below(4) == 0))

  wanted = call.request.kind
  line = match rng.below(8) {
    0 => "pull {wanted.name} {stack.letter}"
    1 => "pull {(wanted.assembly else wanted).name} {stack.letter}"
    2 => "try {call.request.number} {stack.letter}"
    else => "crush S{rng.between(1, 10)}"
  }

  _ = session.reply(edit game, line)
}

// Tops each stack with a wreck that lacks the caller's part.
fn bury(edit game: Game, call: Call) {
  restore_hours(edit game)
  for stack in Stack.all {
    if not game.yard.has_room(stack) { _ = game.crush(:top(stack)) }
    plant(edit game, call.car.model, stack, ruined: [call.request.kind])
  }
}

// Returns a game as it stood each time that it had been crowded for an open or a lapsed call.
pub fn crowded_yards(seed: u32) -> List<Game> {
  var game = with_gift(seed, 9000), rng = random.new(seed), games = List<Game>()
  for _ in 0..6 {
    for call in rng.sample(game.town.calls() + game.town.callbacks(game.week), 3) {
      for _ in 0..12 { crowd(edit game, call, edit rng) }
      if rng.below(3) == 0 { bury(edit game, call) }
      games.push(game)
    }

    game.end_week()
  }

  games
}
