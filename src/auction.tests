import ./town { Car }

// Appraises a whole '75 of model 0, in the first week of 1985. Its parts list at $1,770.
fn appraise_in(town: Town, per_tonne: Size, seed: Int) -> Lot {
  var rng = random.new(0)
  catalog = Catalog.generate(edit rng)
  car = Casualty {
    owner: "Ada Abbot",
    model: 0,
    year: 1975,
    fate: :rear_crash,
    good_parts: Kind.all,
  }

  rng = random.new(seed)
  Lot.appraise(car, town, catalog, 1, per_tonne, edit rng)
}

test "rivals bid up to a quarter from the guide, and rounding never takes them further" {
  var bids = List<Int>()
  for seed in 0..400 {
    var lot = appraise_in(town.with_cars([]), 0, seed)
    expect lot.guide == 70
    if lot.bid(0) is :lost_to(price) { bids.push(price) }
  }

  expect (bids.size, bids.min(), bids.max()) == (400, 53, 87)  // A quarter is $17.50.
}

test "the guide only counts cars of the wreck's own model that are seven or older" {
  (model, year, count, guide) = each(
    (0, 1978, 2, 70),
    (0, 1978, 3, 88),
    (0, 1978, 30, 247),
    (0, 1960, 30, 247),
    (0, 1979, 30, 70),
    (1, 1978, 30, 70),
  )
  cars = List.filled(count, Car { owner: "Bert Bassi", model, year })
  expect appraise_in(town.with_cars(cars), 0, 0).guide == guide

  lot = appraise_in(town.with_cars(cars), 1000, 0)  // The crusher pays a dollar a kilo.
  expect lot.guide == guide + lot.wreck.shell_kilos + 350
}
