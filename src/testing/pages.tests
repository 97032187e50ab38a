// Reads back the lines and tables of a printed page.

// Returns the text on one line, with single spaces between its words.
pub fn single_spaced(text: Str) -> Text { text.words().list().join(" ") }

pub fn plain_lines(page: Str) -> List<Text> { page.lines().map(line => single_spaced(line)) }

// Returns the first of the plain lines that has this text.
pub fn line_with(page: Str, text: Str) -> Text {
  plain_lines(page).first_where(line => line.contains(text)) else "no {text} in\n{page}"
}

// Returns the words of each row of the table that has this heading.
pub fn rows_under(page: Str, heading: Str) -> List<List<Str>> {
  lines = page.lines()
  at = lines.find_where(line => line.starts_with(heading)) else return []
  rest = lines[at + 1..]
  size = rest.find_where(line => line.is_empty() or line.starts_with("Room")) else rest.size
  rest[..size].map(line => line.words().list())
}

// One call in a table. `leads` has the leads on its row, even if they're blank, and then any second
// line.
pub data CallRow {
  number: Text,
  surname: Text,
  car: Text,
  wants: Text,
  offer: Text,
  waits: Text,
  leads: List<Text> = [],
}

// Reads the table of calls that a page begins with, if it has one.
pub fn call_rows(page: Str) -> List<CallRow> {
  lines = page.lines()
  column = lines[0].find_bytes("Leads") else return []
  var rows = List<CallRow>()
  for line in lines[1..lines.find("") else lines.size] {
    left = line.first_bytes(column)
    if not left.is_blank() {
      words = left.words().list()
      rows.push(CallRow {
        number: words[0],
        surname: words[1],
        car: words[2..5].join(" "),
        wants: words[5],
        offer: words[6],
        waits: words[7..].join(" "),
      })
    }

    rows[rows.size - 1].leads.push(line[left.size..])
  }

  rows
}
