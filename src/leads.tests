import ./screen
import ./testing/crowding { crowded_yards }
import ./testing/pages { CallRow, call_rows }
import ./testing/plain_leads { expected_leads, sources }

// Returns the calls on the week's page and on ring's list, each with its row.
fn listed_calls(game: Game) -> List<(Call, CallRow)> {
  calls = game.town.calls() + game.town.callbacks(game.week)
  rows = call_rows(screen.overview(game)) + call_rows(screen.callbacks(game))
  expect rows.map(row => row.number) == calls.map(call => "{call.request.number}")
  List.filled_by(calls.size, at => (calls[at], rows[at]))
}

test "in a crowded yard, both tables of calls have true leads" (seed: u32) {
  set_time_limit(120s)
  for game in crowded_yards(seed) {
    for (call, row) in listed_calls(game) { expect row.leads == expected_leads(game, call) }
  }
}

test "of the parts that are known to fit, the leads name one that fetches most" (seed: u32) {
  set_time_limit(120s)
  for game in crowded_yards(seed) {
    for (call, row) in listed_calls(game) {
      fitting = sources(game, call, :fits)
      most = fitting.map(source => source.offer).max() else continue
      named = row.leads.join(" ").replace("+", "")
      expect fitting.any(source => source.offer == most and named.words().has(source.place))
    }
  }
}

test "a call that a trial might still answer always has a lead that can be followed" (seed: u32) {
  set_time_limit(120s)
  for game in crowded_yards(seed) {
    for (call, row) in listed_calls(game) {
      if sources(game, call, :unknown).is_empty() { continue }
      expect row.leads.any(
        line => ["FITS ", "on lot ", "try "].any(start => line.starts_with(start))
      )
    }
  }
}

test "no line of leads is over 19 columns, however narrow the table" (seed: u32) {
  set_time_limit(120s)
  for game in crowded_yards(seed) {
    for (_, row) in listed_calls(game) {
      for line in row.leads { expect line.size <= 19 }
    }
  }
}

test "the crowded yards do have second lines, and lists of places that are cut short" {
  games = List.filled_by(10, seed => u32(seed)).flat_map(seed => crowded_yards(seed))
  rows = games.flat_map(game => listed_calls(game)).map(((_, row)) => row)
  for start in ["or (", "try "] {
    expect rows.any(row => row.leads.get(1) is some(line) and line.starts_with(start))
  }

  expect rows.any(row => row.leads[0].ends_with("+") and row.leads[0].words().count() == 3)
}
