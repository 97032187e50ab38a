// Random play that's mostly robbing and rebuilding, compared with a plain model of the shelf and
// books.
import random { Rng }
import ./game { Game, plant, with_gift }
import ./parts { Kind }
import ./session { reply }
import ./yard { Part, Place, Slot, Stack, WreckId }
import ./town

// Each slot is a list, with the part that names it first. The hulls and the notebook are the
// game's.
type PlainYard {
  slots: List<List<Part>> = List.filled(11, List<Part>()),
  gone: Set<Part> = Set(),
  takings: Map<WreckId, Int> = Map(),
  scrap: Map<WreckId, Int> = Map(),
}

fn PlainYard.parts_at(self, game: Game, place: Place) -> List<Part> {
  match place {
    :shelf(slot) => @slots[slot]
    :top(stack) | :level(stack, _) => {
      wreck = game.yard.hulls(stack).last() else return []
      Kind.all
        .map(kind => Part { wreck, kind })
        .filter(part => not @gone.has(part) and not @slots.any(slot => slot.has(part)))
    }
  }
}

fn PlainYard.piece_at(self, game: Game, kind: Kind, place: Place) -> List<Part> {
  @parts_at(game, place).filter(part => part.kind == kind or part.kind.assembly == kind)
}

// Takes parts off the shelf, and puts them in a slot or else out of the yard.
fn PlainYard.move(edit self, parts: [Part], to: Slot?) {
  for edit slot in @slots { slot.retain(part => not parts.has(part)) }
  slot = to else return @gone.extend(parts)
  @slots[slot] = (@slots[slot] + parts).sorted_by(part => Int(part.kind))
}

fn credit(edit totals: Map<WreckId, Int>, paid: Int, parts: [Part], measure: fn(Kind) -> Int) {
  totals.get_or_insert(parts[0].wreck, 0) += paid
  for part in parts[1..] {
    share = paid * measure(part.kind) / parts.sum(each_part => measure(each_part.kind))
    totals.get_or_insert(part.wreck, 0) += share
    totals.get_or_insert(parts[0].wreck, 0) -= share
  }
}

// Returns the first line of the answer to `bolt`.
fn PlainYard.bolt(edit self, game: Game, kind: Kind, named: Place?, slot: Slot) -> Text {
  outer = kind.assembly else return "Only a part that an assembly carries can be bolted on."
  assembly = @slots[slot].first() else return "There's nothing at S{slot}."
  if assembly.kind != outer { return "There's no good {outer.name} at S{slot}." }
  if @slots[slot].any(part => part.kind == kind) {
    return "That {outer.name} has its {kind.name} already."
  }

  wrecks = game.yard.wrecks
  host = wrecks[assembly.wreck].model
  loose =
    List.filled_by(10, at => Place.shelf(at + 1)).filter(one => @parts_at(game, one).size == 1)
  spare = (loose + Stack.all.map(stack => Place.top(stack))).first_where(one => {
    @piece_at(game, kind, one)
      .any(part => game.notebook.verdict(kind, wrecks[part.wreck].model, host) is :fits)
  })

  place = (named else spare) else return "You have no {kind.name} at hand that's known to fit."
  is_empty = if place is :top(stack) {
    game.yard.hulls(stack).is_empty()
  } else {
    @parts_at(game, place).is_empty()
  }

  if is_empty { return "There's nothing at {place}." }
  [part] = @piece_at(game, kind, place) else return "There's no good {kind.name} at {place}."
  donor = wrecks[part.wreck]
  match game.notebook.verdict(kind, donor.model, host) {
    :wont_fit => return "Your notebook says that it won't fit."
    :unknown => return "You don't know that it fits. Find out with: try {kind.name} {place} S{slot}"
    :fits => {}
  }

  (hours, wording) = if loose.has(place) { (1, "1 hour") } else { (2, "2 hours") }
  if hours > game.hours {
    return "That takes {wording}, and you have {game.hours} left this week."
  }

  @move([part], slot)
  "You bolt the '80 {game.catalog.models[donor.model].title()}'s {kind.name} onto the {outer.name} at S{slot}."
}

// Makes one random move in both the game and the model.
fn PlainYard.step(edit self, edit game: Game, edit rng: Rng) {
  slot = Slot(rng.between(1, 10))
  place: Place = if rng.below(2) == 0 {
    :shelf(rng.between(1, 10))
  } else {
    :top(Stack.all[rng.below(4)])
  }

  any_kind = Kind.all[rng.below(9)]
  kind = rng.choice(
    @slots[slot].first_items(1).flat_map(part => part.kind.components()) + [any_kind]
  ) else any_kind
  cash = game.cash
  match rng.below(11) {
    0..=5 => {
      named: Place? = if rng.below(2) == 0 { place } else { none }
      expected = @bolt(game, kind, named, slot)
      words = if named is none { "{kind.name}" } else { "{kind.name} {place}" }
      expect reply(edit game, "bolt {words} S{slot}").lines()[0] == expected
    }
    6 => _ = reply(edit game, "try {kind.name} {place} S{slot}")
    7 => @pull(edit game, kind, place)
    8..=9 => for call in game.town.calls() {
      piece = @piece_at(game, call.request.kind, :shelf(slot))
      sale = game.sell(call.request.number, :shelf(slot)) catch _ { continue }
      paid = piece.sum(part => part.kind.price) * call.request.percent / 100
      expect (sale.wreck, sale.parts, game.cash) == (piece[0].wreck, piece, cash + paid)
      expect piece.all(
        part => game.catalog.fits(part.kind, game.yard.wrecks[part.wreck].model, call.car.model)
      )
      credit(edit @takings, paid, piece, part => part.price)
      return @move(piece, none)
    }
    else => @crush(edit game, place)
  }
}

fn PlainYard.crushed(edit self, game: Game, crushing: yard.Crushing, parts: [Part]) {
  kilos = parts.sum(part => part.kind.kilos) + if crushing.is_hull { 500 } else { 0 }
  paid = kilos * game.scrap_rate / 1000
  if crushing.is_hull {
    @scrap.get_or_insert(crushing.wreck, 0) += paid
  } else {
    credit(edit @scrap, paid, parts, kind => kind.kilos)
  }

  @move(parts, none)
}

fn PlainYard.check(self, game: Game) {
  for id, wreck in game.yard.wrecks {
    expect (game.yard.takings(id), game.yard.scrap_takings(id))
      == (@takings.get(id) else 0, @scrap.get(id) else 0)
    for kind in Kind.all {
      part = Part { wreck: id, kind }
      expect wreck.spot(kind).is_in_stock() != @gone.has(part)
      slot: Int? = if wreck.spot(kind) is :shelved(number) { number } else { none }
      expect slot == @slots.find_where(parts => parts.has(part))
    }
  }
}

fn PlainYard.crush(edit self, edit game: Game, place: Place) {
  parts = @parts_at(game, place)
  crushing = game.crush(place) catch _ { return }
  @crushed(game, crushing, parts)
}

// Makes sure that there's something to bolt and sell: two hulls of a caller's model, of which the
// first lacks the components, and the part that they want on the shelf.
fn PlainYard.restock(edit self, edit game: Game, call: town.Call, edit rng: Rng) {
  wanted = call.request.kind.assembly else call.request.kind
  for ruined in [wanted.components(), []] {
    stack = Stack.all[rng.below(4)]
    if not game.yard.has_room(stack) { @crush(edit game, :top(stack)) }
    plant(edit game, call.car.model, stack, ruined)
    @gone.extend(ruined.map(kind => Part { wreck: game.yard.wrecks.size - 1, kind }))
    if not ruined.is_empty() { @pull(edit game, wanted, :top(stack)) }
  }
}

fn PlainYard.pull(edit self, edit game: Game, kind: Kind, place: Place) {
  piece = @piece_at(game, kind, place)
  slot = game.pull(kind, place) catch _ { return }
  expect @slots[slot].is_empty()
  @move(piece, slot)
}

// Returns the game at the end of each week, and its model at the end of the last.
fn play(seed: u32) -> (List<Game>, PlainYard) {
  var game = with_gift(seed, 9000), model = PlainYard {}
  var rng = random.new(seed), weeks = List<Game>()
  for _ in 0..12 {
    biggest = game.town.calls().max_by(call => call.request.kind.components().size)
    if biggest is some(call) { model.restock(edit game, call, edit rng) }
    for _ in 0..80 { model.step(edit game, edit rng) }
    model.check(game)
    weeks.push(game)
    game.end_week()
  }

  (weeks, model)
}

test "the shelf, the books and the answers to bolt agree with the model, to the yard's close" (
  seed: u32,
) {
  set_time_limit(120s)
  (weeks, before) = play(seed)
  var game = copy weeks[weeks.size - 1], model = before
  for stack in Stack.all {
    while not game.yard.hulls(stack).is_empty() {
      if game.hours == 0 { game.end_week() }
      model.crush(edit game, :top(stack))
    }
  }

  pieces = model.slots.filter(piece => not piece.is_empty())
  game.retire()
  for at, crushing in game.yard.crushings.last_items(pieces.size) {
    model.crushed(game, crushing, pieces[at])
  }

  model.check(game)
  expect model.takings.values().sum() + model.scrap.values().sum()
    == game.cash - 1500 + game.rent_paid
}

pub fn rebuilds(seed: u32) -> List<Game> { play(seed).0 }

test "this random play does sell and crush rebuilt assemblies" {
  yards = List.filled_by(10, seed => rebuilds(u32(seed))[11].yard)
  expect yards.sum(one => one.sales.count(sale => sale.shares.size > 1)) >= 10
  expect yards.sum(one => one.crushings.count(crushing => crushing.shares.size > 1)) >= 10
}
