// The weekly auction, where the player makes one sealed bid on a lot against the other dealers.
import random { Rng }
import ./calendar { year_of }
import ./catalog { Catalog }
import ./parts { Kind, kind_count }
import ./town { Casualty, Town }
import ./yard { Spot, Wreck }

pub type Lot {
  pub readonly owner: Text,
  pub readonly wreck: Wreck,
  pub readonly guide: Size,
  pub readonly is_open: Bool = true,
  rival_bid: Size,
}
  claim @wreck.is_untouched()

  // Rivals bid within a quarter of the guide, as the help says.
  claim 3 * @guide <= 4 * @rival_bid <= 5 * @guide

// Returns true if it's the wreck of this car, with just the parts that were still good.
pub spec fn Lot.is_of(self, car: Casualty) -> Bool {
  (@owner, @wreck.model, @wreck.year, @wreck.fate) == (car.owner, car.model, car.year, car.fate)
    and every kind: Kind { (@wreck.spot(kind) is :on_hull) == car.good_parts.has(kind) }
}

// The other dealers only count today's callers for this very model. They know nothing of shared
// parts and don't think ahead, which is where the player's bargains come from.
pub fn Lot.appraise(
  car: Casualty,
  town: Town,
  catalog: Catalog,
  week: Int,
  per_tonne: Size,
  edit rng: Rng,
) -> Lot {
  claim result.is_open and result.is_of(car) and result.wreck.bought_week == week

  // The guide is the scrap value, and a share of the parts' prices: 4%, and 1% more for every three
  // cars of the model that are at least seven years old.
  spec aging =
    town.cars.count(other => other.model == car.model and other.year + 7 <= year_of(week))
  claim result.guide
    == result.wreck.scrap_value(per_tonne)
      + car.good_parts.sum(kind => kind.price) * (4 + aging / 3) / 100

  var spots = [Spot.ruined; kind_count]
  for kind in car.good_parts { spots[Int(kind)] = :on_hull }
  shell_kilos = catalog.models[car.model].body.shell_kilos
  wreck = Wreck {
    model: car.model,
    year: car.year,
    fate: car.fate,
    shell_kilos,
    bought_week: week,
    paid: 0,
    spots,
  }

  customers = town.cars.count(other => other.model == car.model and year_of(week) - other.year >= 7)
  percent = 4 + customers / 3
  guide = wreck.scrap_value(per_tonne) + car.good_parts.sum(kind => kind.price) * percent / 100

  // Rounding down would take the lowest bid just over a quarter from the guide.
  rival_bid = max(guide * rng.between(75, 125) / 100, guide - guide / 4)
  Lot { owner: car.owner, wreck, guide, rival_bid }
}

pub type Hammer = won(Wreck) | lost_to(Size)

// Opens the bids. A tie goes to the other dealer.
pub fn Lot.bid(edit self, amount: Size) -> Hammer {
  claim not @is_open
  claim (result is :won(_)) == (amount > @rival_bid)
  claim if result is :won(wreck) { wreck.paid == amount }
  claim if result is :lost_to(price) { price == @rival_bid }
  claim identical(self, Lot { ..old self, is_open: false })

  @is_open = false
  if amount > @rival_bid { :won(Wreck { ..@wreck, paid: amount }) } else { :lost_to(@rival_bid) }
}
