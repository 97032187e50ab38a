// Random commands, and the busy games that they lead to.
import random { Rng }
import ../game { Game, with_gift }
import ../parts { Kind }
import ../session { reply }
import ../yard { Stack, shelf_size }

// Returns a command that makes sense often enough to keep a yard busy.
pub fn random_line(game: Game, edit rng: Rng) -> Text {
  calls = game.town.calls()
  call = if calls.is_empty() { 0 } else { calls[rng.below(calls.size)].request.number }
  lapsed = rng.choice(game.town.callbacks(game.week))?.request.number else call
  (stack, other) = (Stack.all[rng.below(4)].letter, Stack.all[rng.below(4)].letter)
  places: List<Text> = [stack, stack, "{stack}{rng.between(1, 3)}", "S{rng.between(1, shelf_size)}"]
  place = places[rng.below(places.size)]
  slot = "S{rng.between(1, shelf_size)}"
  kind = Kind.all[rng.below(Kind.all.size)].name
  model = game.catalog.models[rng.below(game.catalog.models.size)].name
  lines: List<Text> = [
    "bid {rng.between(1, 5)} {rng.between(150, 300)}",
    "bid {rng.between(1, 5)} {rng.between(150, 300)} {stack}",
    "sell {call}",
    "sell {call}",
    "sell {call} {place}",
    "try {call} {place}",
    "try {kind} {place} {other}",
    "pull {kind} {place}",
    "bolt {kind} {slot}",
    "bolt {kind} {place} {slot}",
    "try {kind} {place} {slot}",
    "move {stack} {other}",
  ]
  rarer: List<Text> = [
    "crush {place}",
    "ring",
    "ring {lapsed}",
    "manual {model}",
    "notes {model}",
    "notes",
    "town",
    "town {model}",
    "books",
    "next",
  ]
  if rng.below(5) == 0 { rarer[rng.below(rarer.size)] } else { lines[rng.below(lines.size)] }
}

// Returns a game as it stood at intervals in a busy spell of random play.
pub fn snapshots(seed: u32) -> List<Game> {
  var game = with_gift(seed, 30_000), rng = random.new(seed), games = List<Game>()
  for _ in 0..12 {
    for _ in 0..65 { _ = reply(edit game, random_line(game, edit rng)) }
    games.push(game)
    game.end_week()
  }

  games
}

pub fn last_snapshot(seed: u32) -> Game { snapshots(seed).last() else panic("there are twelve") }
