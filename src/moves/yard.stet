// Restacking, pulling, bolting, selling and crushing. The game sees to the hours, cash and fit.
part of yard

// Lifts the top hull of one stack onto another, and returns which wreck it is.
pub fn Yard.restack(edit self, from: Stack, to: Stack) -> WreckId {
  spec was = old self
  claim succeeds == (from != to and was.hulls(from).size > 0 and was.hulls(to).size < 3)
  claim if fails { identical(self, was) }
  claim if succeeds {
    @hulls(from) + [result] == was.hulls(from) and @hulls(to) == was.hulls(to) + [result]
  }

  claim every other: Stack {
    other == from or other == to or @hulls(other) == was.hulls(other)
  }

  claim identical(@wrecks, was.wrecks) and identical(@crushings, was.crushings)

  id = @hulls(from).last() else fail Refusal.nothing_at(:top(from))
  if from == to { fail Refusal.same_stack }
  if not @has_room(to) { fail Refusal.stack_full(to) }
  _ = @stacks[Int(from)].pop()
  @stacks[Int(to)].push(id)
  id
}

// Takes a part off a hull, or out of a shelved assembly, and returns the slot where it now is.
pub fn Yard.pull(edit self, kind: Kind, place: Place) -> Slot {
  claim if fails { identical(self, old self) }
  claim succeeds == (old self).can_pull(kind, place)
  claim if succeeds { (old self).shelved_in(result) is none }
  claim @stacks == old @stacks

  // Just the piece that was named moves, and all of it ends up in the slot.
  claim if succeeds {
    (old self).reach(kind, place) returns piece
      and @has_moved(old self, piece.parts, :shelved(result))
  }

  piece = @reach(kind, place)
  if @is_loose(kind, piece.wreck, piece.spot) { fail Refusal.already_shelved(kind) }

  slot = @free_slot() else fail Refusal.shelf_full
  spec was = @wrecks
  relocate(edit @wrecks, piece.parts, :shelved(slot))
  proof taking_a_piece(was, @wrecks, piece.parts, piece.wreck, kind, piece.spot, :shelved(slot))
  slot
}

fn Yard.free_slot(self) -> Slot? {
  for slot in 1..=shelf_size {
    if @shelved_in(slot) is none { return slot }
  }

  none
}

// Moves a component onto the assembly in a slot, and returns which it was. The game sees to the
// fit.
pub fn Yard.bolt(edit self, kind: Kind, place: Place, slot: Slot) -> Part {
  spec was = old self
  claim succeeds
    == (was.assembly_without(kind, slot) returns _ and was.reach(kind, place) returns _)
  claim if fails { identical(self, was) }
  claim identical(self, Yard { ..was, wrecks: @wrecks })

  // Just the part that was named moves, so none is made, lost or copied.
  claim if succeeds {
    was.reach(kind, place) returns piece
      and result == Part { wreck: piece.wreck, kind }
      and @has_moved(was, [result], :shelved(slot))
  }

  _ = @assembly_without(kind, slot)
  part = Part { wreck: @reach(kind, place).wreck, kind }
  relocate(edit @wrecks, [part], :shelved(slot))
  proof bolting_on(was.wrecks, @wrecks, part, slot)
  part
}

// Hands over a part, with the components that are on it, and enters the sale in the books.
pub fn Yard.sell(
  edit self,
  kind: Kind,
  place: Place,
  buyer: ModelId,
  price: Size,
  week: Int,
) -> Sale {
  claim if fails { identical(self, old self) }
  claim if succeeds {
    @sales == old @sales + [result] and lists(result.parts, result.wreck, kind)
  }

  claim if (old self).reach(kind, place) returns piece {
    shares = split(price, piece.wreck, piece.parts, :price)
    succeeds
      and result == Sale { wreck: piece.wreck, parts: piece.parts, buyer, price, shares, week }
  }

  claim @stacks == old @stacks

  // The books list exactly the parts that left.
  claim if succeeds {
    every id, wreck in old @wrecks {
      every part: Kind {
        (@wrecks[id].spot(part) != wreck.spot(part)) == lists(result.parts, id, part)
      }
    }
  }

  piece = @reach(kind, place)
  prove every part in piece.parts {
    lists(piece.parts, part.wreck, part.kind)
      and part.wreck < @wrecks.size
      and @wrecks[part.wreck].spot(part.kind) == piece.spot
  }

  shares = split(price, piece.wreck, piece.parts, :price)
  sale = Sale { wreck: piece.wreck, parts: piece.parts, buyer, price, shares, week }
  spec was = @wrecks
  relocate(edit @wrecks, piece.parts, :sold)
  proof taking_a_piece(was, @wrecks, piece.parts, piece.wreck, kind, piece.spot, :sold)
  @sales.push(sale)
  sale
}

// Flattens the top hull of a stack, or what's in a slot.
pub fn Yard.crush(edit self, place: Place, per_tonne: Size, week: Int) -> Crushing {
  claim if fails { identical(self, old self) }
  claim if succeeds {
    result.price >= 0 and @crushings == old @crushings + [result]
  }

  // All that's at the place is scrapped and paid for, and nothing else.
  claim if succeeds {
    (old self).uncovered(place) returns (id, spot)
      and result.wreck == id
      and result.parts == (old self).parts_at(id, spot)
      and result.price == (old self).scrap_value(id, spot, per_tonne)
      and result.shares == split(result.price, id, result.parts, :weight)
      and @has_moved(old self, result.parts, :scrapped)
  }

  // The only hull that goes is the top one of the stack that was named.
  claim if succeeds {
    every stack: Stack {
      gone: [WreckId] = if place.is_on(stack) { [result.wreck] } else { [] }
      @hulls(stack) + gone == (old self).hulls(stack)
    }
  }

  (id, spot) = @uncovered(place)
  price = @scrap_value(id, spot, per_tonne)
  parts = @parts_at(id, spot)
  shares = split(price, id, parts, :weight)
  crushing = Crushing { wreck: id, is_hull: spot is :on_hull, parts, price, shares, week }
  spec was = @wrecks
  relocate(edit @wrecks, parts, :scrapped)
  proof emptying_a_place(was, @wrecks, parts, id, spot)
  if place is :top(stack) | :level(stack, _) { _ = @stacks[Int(stack)].pop() }
  @crushings.push(crushing)
  crushing
}

fn relocate(edit wrecks: List<Wreck>, parts: [Part], to: Spot) {
  claim are_moved(wrecks, old wrecks, parts, to)

  for part in parts { wrecks[part.wreck].spots[Int(part.kind)] = to }
}
