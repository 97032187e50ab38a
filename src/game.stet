// One game: the player's cash and hours, and every move that spends them.
import random { Rng }
import ./auction { Hammer, Lot }
import ./calendar { final_week }
import ./catalog { Catalog }
import ./parts { Kind }
import ./town { Town }
import ./yard { Crushing, Place, Slot, Stack, WreckId, Yard, shelf_size }

pub const starting_cash = 1500
pub const rent = 150
pub const hours_per_week = 12
pub const crane_hours = 1
pub const crusher_hours = 1

const usual_scrap_price = 140

pub type Stage = trading | lease_over | evicted | retired

pub type Refusal = short_of_hours(Int) | short_of_cash(Int) | no_such_lot(Int) | lot_closed(Int)

pub type Game {
  pub readonly catalog: Catalog,
  pub readonly town: Town,
  pub readonly yard: Yard = Yard(),
  pub readonly lots: List<Lot> = [],
  pub readonly stage: Stage = :trading,
  pub readonly week: Int = 0,
  pub readonly hours: Int = 0,
  pub readonly cash: Int = starting_cash,
  pub readonly rent_paid: Int = 0,
  pub readonly scrap_price: Size = usual_scrap_price,  // In dollars for a tonne.
  rng: Rng,
}
  claim 0 <= @hours <= hours_per_week

  // Every dollar is in the books.
  claim @cash
    == starting_cash
      - @rent_paid
      - @yard.wrecks.sum(wreck => wreck.paid)
      + @yard.sales.sum(sale => sale.price)
      + @yard.crushings.sum(crushing => crushing.price)

  // What fits what is fixed for the whole game.
  claim every method { identical(@catalog, old @catalog) }

  // A move that's refused costs nothing.
  claim every pub method {
    if fails { identical(self, old self) }
  }

  // Only the rent can put the player in debt, and only a new week brings more hours.
  claim every pub method except [end_week] { @cash >= min(old @cash, 0) and @hours <= old @hours }

pub fn Game.new(seed: u32) -> Game {
  var rng = random.new(seed)
  catalog = Catalog.generate(edit rng)
  town = Town.settle(catalog, edit rng)
  var game = Game { catalog, town, rng }
  game.begin_week()
  game
}

fn Game.begin_week(edit self) {
  @week += 1
  @hours = hours_per_week

  // The price wanders, but is always drawn back.
  @scrap_price = (3 * @scrap_price + usual_scrap_price) / 4 * @rng.between(80, 120) / 100

  @lots.clear()
  for car in @town.live_through(@week, @catalog, edit @rng) {
    @lots.push(Lot.appraise(car, @town, @catalog, @week, @scrap_price, edit @rng))
  }
}

// The rent may put the player in debt, and then there's one week to get out of it.
pub fn Game.end_week(edit self) {
  if @cash < 0 { return @close(:evicted) }
  @cash -= rent
  @rent_paid += rent
  if @week == final_week { @close(:lease_over) } else { @begin_week() }
}

pub fn Game.retire(edit self) { @close(:retired) }

// Everything that's left goes to the crusher.
fn Game.close(edit self, stage: Stage) {
  claim @cash >= old @cash and @hours == 0

  for stack in Stack.all {
    while not @yard.hulls(stack).is_empty() {
      _ = @sell_for_scrap(:top(stack)) catch _ { panic("a top hull can be crushed") }
    }
  }

  for slot in 1..=shelf_size {
    if @yard.shelved_in(slot) is none { continue }
    _ = @sell_for_scrap(:shelf(slot)) catch _ { panic("a full slot can be emptied") }
  }

  @stage = stage
  @hours = 0
}

fn Game.check_hours(self, hours: Int) {
  if hours > @hours { fail Refusal.short_of_hours(hours) }
}

// Lots are numbered from 1. A wreck that's won is paid for and put on the stack at once.
pub fn Game.bid(edit self, number: Int, amount: Size, stack: Stack) -> Hammer {
  if not 1 <= number <= @lots.size { fail Refusal.no_such_lot(number) }
  if not @lots[number - 1].is_open { fail Refusal.lot_closed(number) }
  if amount > @cash { fail Refusal.short_of_cash(amount) }
  if not @yard.has_room(stack) { fail yard.Refusal.stack_full(stack) }

  hammer = @lots[number - 1].bid(amount)
  if hammer is :won(wreck) {
    @yard.receive(wreck, stack)
    @cash -= amount
  }

  hammer
}

pub fn Game.restack(edit self, from: Stack, to: Stack) -> WreckId {
  @check_hours(crane_hours)
  id = @yard.restack(from, to)
  @hours -= crane_hours
  id
}

pub fn Game.pull(edit self, kind: Kind, place: Place) -> Slot {
  _ = @yard.reach(kind, place)  // A missing part matters more to the player than missing hours.
  @check_hours(kind.hours)
  slot = @yard.pull(kind, place)
  @hours -= kind.hours
  slot
}

// Emptying a slot of the shelf takes no time.
pub fn Game.crush(edit self, place: Place) -> Crushing {
  hours = if place is :shelf(_) { 0 } else { crusher_hours }
  @check_hours(hours)
  crushing = @sell_for_scrap(place)
  @hours -= hours
  crushing
}

fn Game.sell_for_scrap(edit self, place: Place) -> Crushing {
  crushing = @yard.crush(place, @scrap_price, @week)
  @cash += crushing.price
  crushing
}
