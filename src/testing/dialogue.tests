// Ways to type a series of lines at a game, and check its answers.
import ../game { Game }
import ../session { reply }

// Plays each line, and expects its answer to begin with the text beside it.
pub fn converse(seed: u32, turns: [(Str, Str)]) {
  var game = Game(seed)
  continue_with(edit game, turns)
}

pub fn continue_with(edit game: Game, turns: [(Str, Str)]) {
  for (line, expected) in turns {
    expect (line, reply(edit game, line).first_bytes(expected.size)) == (line, expected)
  }
}

// Plays these lines, each with a full week's hours, and expects none to be refused.
pub fn set_up(edit game: Game, lines: Str) {
  for line in lines.split(',') {
    expect (line, reply(edit game, line).ends_with(" left]\n")) == (line, true)
    game.end_week()
  }
}
