// The player works one week of each season, so that ten years pass in 40 turns.

// The town's history is simulated from `founding_year`, and the player's lease covers the rest.
pub const founding_year = 1969
pub const opening_year = 1985
pub const final_year = 1999

const seasons = ["Winter", "Spring", "Summer", "Fall"]
pub const weeks_per_year = 4

// Week 1 is the player's first, and the town's history comes before it.
pub const founding_week = 1 - (opening_year - founding_year) * weeks_per_year
pub const final_week = (final_year - opening_year + 1) * weeks_per_year

pub fn year_of(week: Int) -> Int { opening_year + (week - 1).floor_div(weeks_per_year) }

pub fn date_of(week: Int) -> Text {
  "{seasons[(week - 1).floor_mod(weeks_per_year)]} {year_of(week)}"
}

test date_of {
  founding_week => "Winter 1969"
  0             => "Fall 1984"
  1             => "Winter 1985"
  final_week    => "Fall 1999"
}
