import ./calendar { final_week }

pub fn with_cars(take cars: List<Car>) -> Town { Town { cars } }

test "cars only come from the showroom, and only leave as wrecks" (seed: u32) {
  var rng = random.new(seed)
  catalog = Catalog.generate(edit rng)
  var town = Town.settle(catalog, edit rng)
  for week in 1..=final_week {
    before = town.cars.map(car => (car.owner, car.model, car.year))
    wrecks = town.live_through(week, catalog, edit rng)
    after = town.cars.map(car => (car.owner, car.model, car.year))
    (kept, bought) = (after[..after.size - 4], after[after.size - 4..])
    expect (kept + wrecks.map(car => (car.owner, car.model, car.year))).sorted() == before.sorted()
    expect bought.all(((_, model, year)) => {
      year == year_of(week) and catalog.models[model].is_on_sale(year)
    })
  }
}

test "each request is listed under a number of its own until its last week" (seed: u32) {
  var rng = random.new(seed)
  catalog = Catalog.generate(edit rng)
  var town = Town.settle(catalog, edit rng), seen = Map<Int, Call>()
  for week in 1..=final_week {
    _ = town.live_through(week, catalog, edit rng)
    calls = town.calls()
    for call in calls { _ = seen.get_or_insert(call.request.number, call) }
    expect calls == seen.values().filter(call => call.request.last_week >= week)
    expect calls.all(call => town.call(call.request.number) == call)
  }
}

test "owners call most when their cars are about ten years old" {
  var rng = random.new(each(0..5))
  catalog = Catalog.generate(edit rng)
  var town = Town.settle(catalog, edit rng), ages = Map<Int, Int>()
  for week in 1..=final_week {
    _ = town.live_through(week, catalog, edit rng)
    for call in town.calls() { ages[call.request.number] = year_of(week) - call.car.year }
  }

  sorted = ages.values().sorted()
  expect sorted.size > 150 and sorted[0] >= 4 and 9 <= sorted[sorted.size / 2] <= 11
}
