// Whole leases of random ringing and selling, compared with a plain model of the phone.
import random
import ./calendar { final_week }
import ./game { Game, name_owners_apart, plant, with_gift }
import ./parts { Kind }
import ./screen
import ./session { reply }
import ./testing/pages { call_rows }
import ./wording { dollars }

data Caller {
  owner: Text,
  kind: Kind,
  percent: Int,
  last_week: Int,
  times_rung: Int = 0,
  times_paid: Int = 0,
}

// It keeps every call that was ever made, by its number. The town says only who calls, and whose
// car is still on the road.
type Phone { callers: Map<Int, Caller> = Map() }

fn Caller.is_open(self, game: Game) -> Bool { @times_paid == 0 and game.week <= @last_week }

fn Caller.can_be_rung(self, game: Game) -> Bool {
  (@times_paid, @times_rung, @last_week) == (0, 0, game.week - 1)
    and game.town.cars.any(car => car.owner == @owner)
}

fn Caller.usual_price(self) -> Int { @kind.price + @kind.components().sum(kind => kind.price) }

fn Caller.offer(self) -> Int {
  first_offer = @usual_price() * @percent / 100
  if @times_rung > 0 and first_offer > @usual_price() { @usual_price() } else { first_offer }
}

fn Phone.ring(edit self, edit game: Game, number: Int) {
  hours = game.hours
  answer = reply(edit game, "ring {number}")
  edit caller = @callers.get(number) else panic("it was made")
  if not caller.can_be_rung(game) {
    expect answer == "There's nobody to ring back on call {number}.\n" and game.hours == hours
  } else if hours == 0 {
    expect answer == "That takes 1 hour, and you have 0 left this week.\n"
  } else {
    caller.times_rung += 1
    caller.last_week = game.week
    offer = dollars(caller.offer())
    expect answer.lines()[0]
      == "{caller.owner} still needs the {caller.kind.name}, and offers {offer} this week."
    expect game.hours == hours - 1
  }
}

// Offers the caller a whole part from their own model.
fn Phone.sell(edit self, edit game: Game, number: Int) {
  edit caller = @callers.get(number) else panic("it was made")
  if not caller.is_open(game) {
    for verb in ["sell", "try"] {
      expect reply(edit game, "{verb} {number} a") == "Nobody is waiting on call {number}.\n"
    }
  } else if game.hours > caller.kind.hours {
    plant(edit game, game.call(number).car.model, :a)
    expect game.sell(number, :top(:a)).price == caller.offer()
    caller.times_paid += 1
    _ = game.crush(:top(:a))
  }
}

// The week's page and ring's list have just the calls that they should, with the right offers.
fn Phone.check(self, edit game: Game) {
  var open = List<Text>(), lapsed = List<Text>()
  for number, caller in @callers {
    if caller.is_open(game) {
      weeks = caller.last_week - game.week
      waits = if weeks == 0 { "no" } else { "{weeks} wk" }
      open.push("{number} {caller.kind.name} {dollars(caller.offer())} {waits}")
    } else if caller.can_be_rung(game) {
      offer = Caller { ..caller, times_rung: 1 }.offer()
      lapsed.push("{number} {caller.kind.name} {dollars(offer)} no")
    }
  }

  for (page, expected) in [(screen.overview(game), open), (reply(edit game, "ring"), lapsed)] {
    rows = call_rows(page)
    expect rows.map(row => "{row.number} {row.wants} {row.offer} {row.waits}") == expected
    expect rows.all(row => row.leads.size == 1)  // The yard is empty, so none has a second line.
  }
}

fn play(seed: u32) -> Phone {
  var game = with_gift(seed, 9000), phone = Phone {}, rng = random.new(seed)
  while game.week < final_week {
    name_owners_apart(edit game)
    for call in game.town.calls() {
      (owner, request) = (call.car.owner, call.request)
      _ = phone.callers.get_or_insert(request.number, Caller {
        owner,
        kind: request.kind,
        percent: request.percent,
        last_week: request.last_week,
      })
    }

    phone.check(edit game)
    recent = phone.callers.keys().last_items(25).map(number => number)
    for _ in 0..rng.below(40) {
      number = rng.choice(recent) else break
      if rng.below(3) == 0 { phone.sell(edit game, number) } else { phone.ring(edit game, number) }
    }

    phone.check(edit game)
    game.end_week()
  }

  phone
}

test "the calls, the offers and the answers to ring agree with the model" (seed: u32) {
  set_time_limit(120s)
  expect play(seed).callers.all((_, caller) => caller.times_rung <= 1 and caller.times_paid <= 1)
}

test "this random play does ring back callers at either rate, and leaves some unanswered" {
  rung = play(0).callers.values().filter(caller => caller.times_rung == 1)
  (was_high, times_paid) = (each(false, true), each(0, 1))
  expect rung.any(caller => (caller.percent > 100, caller.times_paid) == (was_high, times_paid))
}
