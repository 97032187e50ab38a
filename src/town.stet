// The town's cars, which are bought new, age, break down and end as wrecks.
//
// The order of the random draws is what keeps a seed's town, and so a player's kept game. The
// catalog, the town, the scrap rate and the rivals' bids all draw from one generator, so adding,
// dropping or reordering a draw changes all that follows. So does reordering the cars, or a
// condition that skips a draw. game.tests checks this against a hash of 21 towns.
import random { Rng }
import ./calendar { founding_week, year_of }
import ./catalog { Catalog, ModelId }
import ./parts { Kind, kind_count }

// An owner's request for a part. They offer `percent` of its usual price, until `last_week` ends.
// Its call goes through up to four stages:
// - Open. It's its car's `request`, and can be sold to.
// - Lapsed. Its last week ended with no sale, so for one week it's its car's `lapsed`. It can't be
//   sold to, but it can be rung back.
// - Rung back. It's the `request` again until that week ends, at no more than the usual price.
// - Over. It was sold to, its car left the road, or the week after it lapsed has ended. No car has
//   it, and its number is never used again.
pub data Request {
  number: Int,
  kind: Kind,
  percent: Int,
  last_week: Int,
  is_rung_back: Bool = false,
}

// A request is kept in its car, so it can't outlast the car or come from nowhere.
pub data Car {
  owner: Text,
  model: ModelId,
  year: Int,
  request: Request? = none,
  lapsed: Request? = none,      // One that ran out last week, and can still be rung back.
  yard_parts: List<Kind> = [],  // The parts that it has had from the player.
}

pub data Call { car: Car, request: Request }

pub table Fate | title: Str {
  front_crash  | "front crash"
  side_crash   | "side crash"
  rear_crash   | "rear crash"
  worn_out     | "worn out"
}

// A car that has left the road, and the parts of it that are still good.
pub data Casualty { owner: Text, model: ModelId, year: Int, fate: Fate, good_parts: List<Kind> }

pub type Town { pub readonly cars: List<Car> = [], requests_made: Int = 0 }
  // A call's number names one car, even once it has lapsed.
  claim are_numbered_up_to(@cars, @requests_made)

  // A lapsed call is its car's only one, and hasn't been rung back before.
  claim every car in @cars { car.is_sound() }

spec fn Car.has_call(self, number: Int) -> Bool {
  @request?.number == number or @lapsed?.number == number
}

spec fn Car.is_sound(self) -> Bool {
  if @lapsed is some(lapsed) { @request is none and not lapsed.is_rung_back }
}

spec fn are_numbered_up_to(cars: [Car], last: Int) -> Bool {
  every i, car in cars {
    if (car.request else car.lapsed) is some(request) {
      request.number <= last
        and every j, other in cars { i == j or not other.has_call(request.number) }
    }
  }
}

// Returns true if this call was made, and is now neither open nor lapsed.
pub spec fn Town.is_over(self, number: Int) -> Bool {
  number <= @requests_made and every car in @cars { not car.has_call(number) }
}

// Returns true if this call has been rung back, or is over.
pub spec fn Town.is_past_ringing(self, number: Int) -> Bool {
  number <= @requests_made and every car in @cars { not car.may_yet_be_rung(number) }
}

spec fn Car.may_yet_be_rung(self, number: Int) -> Bool {
  @has_call(number) and @request?.is_rung_back != true
}

// Returns true if no call has come back from being over, or from being past ringing.
pub spec fn Town.revives_nothing_of(self, was: Town) -> Bool {
  every number: Int {
    (@is_over(number) or not was.is_over(number))
      and (@is_past_ringing(number) or not was.is_past_ringing(number))
  }
}

const new_cars_per_week = 4
const crashes_per_thousand = 6

// Dealers mend a car while it's under warranty, and few owners spend money on a very old one.
table breakdowns_per_thousand(age: Int) -> Int {
  0..=3  => 0
  4..=6  => 8
  7..=8  => 22
  9..=12 => 50
  else   => 25
}

table wear_outs_per_thousand(age: Int) -> Int {
  0..=10  => 0
  11..=12 => 20
  13..=14 => 110
  else    => 250
}

// The chance in a hundred that a part is ruined.
table ruin_percent(fate: Fate, kind: Kind) -> Int {
  :front_crash | :nose or :radiator or :headlamp => 90
  :front_crash | :engine                         => 30
  :side_crash  | :door or :mirror                => 90
  :worn_out    | :engine or :gearbox             => 55
  :worn_out    | _                               => 35
  _            | _                               => 5
}

// Returns the town as it stands on the eve of week 1.
pub fn Town.settle(catalog: Catalog, edit rng: Rng) -> Town {
  var town = Town {}
  for week in founding_week..1 { _ = town.live_through(week, catalog, edit rng) }
  for edit car in town.cars {
    car.request = none
    car.lapsed = none
  }

  town.requests_made = 0
  town
}

// Returns the open requests, oldest first.
pub fn Town.calls(self) -> List<Call> {
  claim every call in result { @cars.has(call.car) and call.car.request == call.request }
  claim result.size == @cars.count(car => car.request is not none)
  claim every car in @cars { car.request is none or result.any(call => call.car == car) }

  var calls = List<Call>()
  for car in @cars {
    if car.request is some(request) { calls.push(Call { car, request }) }
  }

  calls.sorted_by(call => call.request.number)
}

pub fn Town.call(self, number: Int) -> Call? {
  claim if result is some(call) {
    @cars.has(call.car) and call.car.request == call.request and call.request.number == number
  }

  claim (result is none) == @cars.all(car => car.request?.number != number)

  car = try @cars.first_where(car => car.request?.number == number)
  Call { car, request: try car.request }
}

// Returns a car's lapsed call as it would be if it were rung back this week. The hurry is over, so
// nobody offers more than the usual price.
fn Car.callback(self, week: Int) -> Call? {
  lapsed = try @lapsed
  request = Request {
    ..lapsed,
    percent: min(lapsed.percent, 100),
    last_week: week,
    is_rung_back: true,
  }

  Call { car: Car { ..self, request, lapsed: none }, request }
}

// Returns the calls that can be rung back, oldest first, as they'd be once reopened.
pub fn Town.callbacks(self, week: Int) -> List<Call> {
  @cars.filter_map(car => car.callback(week)).sorted_by(call => call.request.number)
}

pub fn Town.can_ring_back(self, number: Int) -> Bool {
  @cars.any(car => car.lapsed?.number == number)
}

// Returns true if this lapsed call is open for this week, at its old rate or else the usual price,
// and nothing else has changed.
pub spec fn Town.has_only_reopened(self, was: Town, number: Int, week: Int) -> Bool {
  @cars.size == was.cars.size and every at, car in was.cars {
    if car.lapsed is some(lapsed) and lapsed.number == number {
      @cars[at].request is some(request)
        and @cars[at] == Car { ..car, request, lapsed: none }
        and (request.number, request.kind, request.last_week) == (number, lapsed.kind, week)
        and request.percent == (if lapsed.percent > 100 { 100 } else { lapsed.percent })
        and request.is_rung_back
    } else {
      @cars[at] == car
    }
  }
}

// Reopens a lapsed call until the end of this week.
pub fn Town.reopen(edit self, number: Int, week: Int) {
  claim @has_only_reopened(old self, number, week) and @revives_nothing_of(old self)

  for edit car in @cars {
    if car.lapsed?.number == number and car.callback(week) is some(call) { car = call.car }
  }
}

// Returns true if this call is closed and its car has these parts, and nothing else has changed.
pub spec fn Town.has_only_served(self, was: Town, number: Int, parts: [Kind]) -> Bool {
  @cars.size == was.cars.size and every at, car in was.cars {
    if car.request?.number == number {
      @cars[at] == Car { ..car, request: none, yard_parts: @cars[at].yard_parts }
        and @cars[at].yard_parts == car.yard_parts + parts
    } else {
      @cars[at] == car
    }
  }
}

// Puts the parts in the caller's car, and closes the call.
pub fn Town.serve(edit self, number: Int, parts: [Kind]) {
  claim @has_only_served(old self, number, parts) and @revives_nothing_of(old self)

  for edit car in @cars {
    if car.request?.number == number {
      car.request = none
      car.yard_parts.extend(parts)
    }
  }
}

pub spec fn count_of(cars: [Car], model: ModelId, year: Int) -> Int {
  cars.count(car => car.model == model and car.year == year)
}

// Counts an owner's cars of a model and year that have had this part from the player.
pub spec fn count_served(cars: [Car], owner: Str, model: ModelId, year: Int, kind: Kind) -> Int {
  cars.count(
    car => (car.owner, car.model, car.year) == (owner, model, year) and car.yard_parts.has(kind)
  )
}

// Counts an owner's wrecks of a model and year on which this part is ruined.
spec fn count_ruined(cars: [Casualty], owner: Str, model: ModelId, year: Int, kind: Kind) -> Int {
  cars.count(
    car => (car.owner, car.model, car.year) == (owner, model, year) and not car.good_parts.has(kind)
  )
}

// Returns true if each part that the player had sold is still in its car, or ruined on its wreck.
spec fn keeps_sold_parts(was: [Car], cars: [Car], wrecks: [Casualty]) -> Bool {
  every owner: Text, model: ModelId, year: Int, kind: Kind {
    count_served(was, owner, model, year, kind)
      <= count_served(cars, owner, model, year, kind)
        + count_ruined(wrecks, owner, model, year, kind)
  }
}

// Returns true if this car's lapsed call was its open one, whose last week has gone by.
pub spec fn has_run_out(car: Car, was: [Car], week: Int) -> Bool {
  car.lapsed is some(lapsed) and lapsed.last_week < week and any before in was {
    before.request == lapsed
      and (before.owner, before.model, before.year) == (car.owner, car.model, car.year)
  }
}

// Brings the town up to this week, and returns the cars that it lost.
pub fn Town.live_through(edit self, week: Int, catalog: Catalog, edit rng: Rng) -> List<Casualty> {
  // Each car either stays or is returned as a casualty, and the only others are the new ones.
  claim @cars.size + result.size == (old @cars).size + 4
  claim every model: ModelId {
    every year: Int {
      lost = result.count(car => car.model == model and car.year == year)
      bought = count_of(@cars, model, year) + lost - count_of(old @cars, model, year)
      bought == 0 or (bought > 0 and year == year_of(week))
    }
  }

  claim keeps_sold_parts(old @cars, @cars, result)
  claim @revives_nothing_of(old self)

  // A lapsed call is one that was open until now, on the very same terms.
  claim every car in @cars { car.lapsed is none or has_run_out(car, old @cars, week) }

  this_year = year_of(week)
  var casualties = List<Casualty>(), survivors = List<Car>()
  for at, car in @cars {
    invariant every model: ModelId {
      every year: Int {
        lost = casualties.count(wreck => wreck.model == model and wreck.year == year)
        count_of(survivors, model, year) + lost == count_of(@cars[..at], model, year)
      }
    }

    invariant keeps_sold_parts(@cars[..at], survivors, casualties)
    invariant @requests_made >= old @requests_made and are_numbered_up_to(survivors, @requests_made)
    invariant every kept in survivors {
      if (kept.request else kept.lapsed) is some(request) {
        every later in @cars[at..] { not later.has_call(request.number) }
      }
    }

    invariant every kept in survivors { kept.is_sound() }
    invariant every kept in survivors { kept.lapsed is none or has_run_out(kept, @cars, week) }
    invariant every number: Int {
      if (old self).is_over(number) {
        every kept in survivors { not kept.has_call(number) }
      }
    }

    invariant every number: Int {
      if (old self).is_past_ringing(number) {
        every kept in survivors { not kept.may_yet_be_rung(number) }
      }
    }

    if draw_fate(car, week, edit rng) is some(fate) {
      casualties.push(write_off(car, fate, edit rng))
      continue
    }

    var request = car.request, lapsed: Request? = none
    if request is some(open) {
      if open.last_week < week {
        if not open.is_rung_back { lapsed = open }
        request = none
      }
    } else if rng.below(1000) < breakdowns_per_thousand(this_year - car.year) {
      @requests_made += 1
      request = draw_request(@requests_made, catalog.models[car.model].weak_spot, week, edit rng)
    }

    survivors.push(Car { ..car, request, lapsed })
  }

  var new_cars = List<Car>()
  for _ in 0..new_cars_per_week { new_cars.push(buy_new(catalog, this_year, edit rng)) }
  @cars = survivors + new_cars
  casualties
}

// A car that's waiting for a part can't crash, but an old one may be scrapped if none comes.
fn draw_fate(car: Car, week: Int, edit rng: Rng) -> Fate? {
  wear = wear_outs_per_thousand(year_of(week) - car.year)
  if car.request is some(request) {
    return if request.last_week < week and wear > 0 and rng.below(3) == 0 {
      :worn_out
    } else {
      none
    }
  }

  if rng.below(1000) < crashes_per_thousand {
    return rng.choice([Fate.front_crash, :side_crash, :rear_crash])
  }

  if rng.below(1000) < wear { :worn_out } else { none }
}

fn write_off(car: Car, fate: Fate, edit rng: Rng) -> Casualty {
  // The part that its owner was asking for is never among the good ones.
  claim if car.request is some(request) { not result.good_parts.has(request.kind) }

  // Nor is one that the player sold them, since a part can be sold only once.
  claim every kind in car.yard_parts { not result.good_parts.has(kind) }

  var good_parts = List<Kind>()
  for kind in Kind.all {
    is_ruined = car.request?.kind == kind or rng.below(100) < ruin_percent(fate, kind)
    if not is_ruined and not car.yard_parts.has(kind) { good_parts.push(kind) }
  }

  Casualty { owner: car.owner, model: car.model, year: car.year, fate, good_parts }
}

fn draw_request(number: Int, weak_spot: Kind, week: Int, edit rng: Rng) -> Request {
  kind = if rng.below(100) < 30 { weak_spot } else { Kind.all[rng.below(kind_count)] }

  // Someone who's in a hurry pays more.
  if rng.below(5) == 0 {
    Request { number, kind, percent: rng.between(130, 180), last_week: week }
  } else {
    Request { number, kind, percent: rng.between(80, 125), last_week: week + rng.between(1, 2) }
  }
}

const first_names = [
  "Ada", "Bert", "Cleo", "Dev", "Edna", "Finn", "Gus", "Hana", "Ivo", "June", "Kofi", "Lois",
  "Milo", "Nell", "Omar", "Pia", "Ray", "Sue", "Tom", "Uma", "Vic", "Walt", "Yuki", "Zeke",
]

const last_names = [
  "Abbot", "Bassi", "Cole", "Diaz", "Eng", "Frost", "Gill", "Haas", "Ito", "Judd", "Kemp", "Lund",
  "Moss", "Novak", "Okoro", "Pike", "Quinn", "Roth", "Shah", "Tran", "Voss", "Webb", "Yoon", "Zale",
]

fn buy_new(catalog: Catalog, year: Int, edit rng: Rng) -> Car {
  weights =
    catalog.models.map(model => if model.is_on_sale(year) { F64(model.appeal) } else { 0.0 })
  model = rng.weighted(weights) else panic("some model is on sale in every year")
  owner = "{first_names[rng.below(first_names.size)]} {last_names[rng.below(last_names.size)]}"
  Car { owner, model, year }
}
