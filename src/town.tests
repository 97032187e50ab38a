import ./calendar { final_week }

pub fn with_cars(take cars: List<Car>) -> Town { Town { cars } }

// Puts a tag of its own after each name that has none yet.
pub fn tag_owners(edit town: Town, week: Int) {
  for at, edit car in town.cars {
    if not car.owner.has('#') { car.owner.add("#{week}.{at}") }
  }
}

test "cars only come from the showroom, and only leave as wrecks" (seed: u32) {
  var rng = random.new(seed)
  catalog = Catalog.generate(edit rng)
  var town = Town.settle(catalog, edit rng)
  for week in 1..=final_week {
    before = town.cars.map(car => (car.owner, car.model, car.year))
    wrecks = town.live_through(week, catalog, edit rng)
    after = town.cars.map(car => (car.owner, car.model, car.year))
    (kept, bought) = (after[..after.size - 4], after[after.size - 4..])
    expect (kept + wrecks.map(car => (car.owner, car.model, car.year))).sorted() == before.sorted()
    expect bought.all(((_, model, year)) => {
      year == year_of(week) and catalog.models[model].is_on_sale(year)
    })
  }
}

test "each request is listed under a number of its own until its last week" (seed: u32) {
  var rng = random.new(seed)
  catalog = Catalog.generate(edit rng)
  var town = Town.settle(catalog, edit rng), seen = Map<Int, Call>()
  for week in 1..=final_week {
    _ = town.live_through(week, catalog, edit rng)
    calls = town.calls()
    for call in calls { _ = seen.get_or_insert(call.request.number, call) }
    expect calls == seen.values().filter(call => call.request.last_week >= week)
    expect calls.all(call => town.call(call.request.number) == call)
  }
}

test "owners call most when their cars are about ten years old" {
  var rng = random.new(each(0..5))
  catalog = Catalog.generate(edit rng)
  var town = Town.settle(catalog, edit rng), ages = Map<Int, Int>()
  for week in 1..=final_week {
    _ = town.live_through(week, catalog, edit rng)
    for call in town.calls() { ages[call.request.number] = year_of(week) - call.car.year }
  }

  sorted = ages.values().sorted()
  expect sorted.size > 150 and sorted[0] >= 4 and 9 <= sorted[sorted.size / 2] <= 11
}

test "only a car of 11 or older is scrapped for want of a part, and it comes without that part" {
  var rng = random.new(0)
  catalog = Catalog.generate(edit rng)
  (age, last_week, may_be_scrapped) = each((10, 0, false), (11, 0, true), (11, 1, false))
  is_rung_back = each(false, true)
  cars = List.filled_by(100, number => {
    request = Request { number, kind: :gearbox, percent: 100, last_week, is_rung_back }
    Car { owner: "Ada Abbot", model: 0, year: 1985 - age, request }
  })

  var town = Town { cars, requests_made: 100 }
  wrecks = town.live_through(1, catalog, edit rng)
  expect (0 < wrecks.size < 50) == may_be_scrapped and wrecks.size < 50
  expect wrecks.all(wreck => not wreck.good_parts.has(:gearbox))
  expect wrecks.is_empty() or wrecks.any(wreck => wreck.good_parts.has(:engine))
}

test "owners ask most for their model's weak spot, and wait 0 to 2 more weeks" {
  var rng = random.new(each(0..3))
  catalog = Catalog.generate(edit rng)
  var town = with_cars(List.filled(4000, Car { owner: "Ada Abbot", model: 3, year: 1975 }))
  _ = town.live_through(1, catalog, edit rng)
  requests = town.calls().map(call => call.request)
  expect Set.of(requests.map(request => request.last_week)) == Set.of([1, 2, 3])

  weak_spot = catalog.models[3].weak_spot
  most = requests.count(request => request.kind == weak_spot)
  for kind in Kind.all {
    expect kind == weak_spot or 0 < 2 * requests.count(request => request.kind == kind) < most
  }
}

test "a call can be rung back just in the week after it ran out, if its car is still in town" {
  var rng = random.new(0)
  catalog = Catalog.generate(edit rng)
  cars = List.filled_by(100, number => {
    request = Request { number, kind: :gearbox, percent: 100, last_week: 1 }
    Car { owner: "Owner {number}", model: 0, year: 1974, request }
  })

  var town = Town { cars: cars.reversed(), requests_made: 100 }
  _ = town.live_through(1, catalog, edit rng)
  expect town.callbacks(1).is_empty()

  scrapped = town.live_through(2, catalog, edit rng).map(wreck => wreck.owner)
  kept = cars.map(car => car.owner).filter(owner => not scrapped.has(owner))
  expect 0 < kept.size < 100 and town.callbacks(2).map(call => call.car.owner) == kept

  _ = town.live_through(3, catalog, edit rng)
  expect town.callbacks(3).is_empty()
}
