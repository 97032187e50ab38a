// The ways of writing money, cars and tables that all the pages share.
import unicode { Align }
import unicode/wrapping
import ./catalog { ModelId }
import ./game { Game }
import ./parts { Kind }
import ./yard { Part }

pub const page_width = 80

pub fn dollars(amount: Int) -> Text {
  "{if amount < 0 { "-" } else { "" }}${amount.abs().with_commas()}"
}

pub fn short_year(year: Int) -> Text { "'{(year % 100).zero_pad(2)}" }

pub fn car_name(game: Game, model: ModelId, year: Int) -> Text {
  "{short_year(year)} {game.catalog.models[model].title()}"
}

// Joins words as in "a, b and c".
pub fn in_prose(words: [Text]) -> Text {
  last = words.last() else return "nothing"
  if words.size == 1 { last } else { "{words[..words.size - 1].join(", ")} and {last}" }
}

// Describes a part and its components, which come after it, as in "door with mirror".
pub fn piece_name(parts: [Part]) -> Text {
  names: List<Text> = parts.map(part => copy part.kind.name)
  if names.size == 1 { names[0] } else { "{names[0]} with {in_prose(names[1..])}" }
}

// `alignments` has an l or an r for each column.
pub fn columns(rows: [List<Text>], alignments: Str) -> Text {
  unicode.format_table(rows, alignments.bytes.map(letter => if letter == 'r' {
    Align.right
  } else {
    :left
  }))
}

// Wraps text after a label, and indents the later lines to match.
pub fn paragraph(text: Str, label: Str = "") -> Text {
  rows = wrapping.at_spaces(text, F64(page_width - label.size), word => F64(word.size))
  "{label}{rows.join("\n" + " ".repeat(label.size))}\n"
}

pub fn banner(title: Str) -> Text { "{"== {title} ".pad_end(page_width, '=')}\n" }

test dollars {
  0     => "$0"
  -1250 => "-$1,250"
}

test "a piece is named with its components" {
  nose = [Kind.nose, :radiator, :headlamp].map(kind => Part { wreck: 0, kind })
  expect piece_name(nose) == "nose with radiator and headlamp"
  expect piece_name([Part { wreck: 0, kind: :gearbox }]) == "gearbox"
}
