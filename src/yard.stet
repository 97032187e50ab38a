// The stacks of hulls, the shelf, and what has become of every part that came through the gate.
// The moves that follow a wreck's arrival are in moves/yard.stet.
part moves/yard, specs/yard, proofs/yard

import ./catalog { ModelId }
import ./parts { Kind, kind_count }
import ./proofs/lists { filtering_twice }
import ./shares { Share, accounts_for, credit_to, shared_once, split, total_for }
import ./town { Fate }

pub table Stack | letter: Str {
  a             | "A"
  b             | "B"
  c             | "C"
  d             | "D"
}

const stack_count = 4
pub const stack_height = 3
pub const shelf_size = 10

pub type Slot = Int where 1 <= it <= shelf_size

// Where the player points. Level 1 is on the ground, and a stack alone means its top hull.
pub type Place = top(Stack) | level(Stack, Int) | shelf(Slot)

pub Place is Shown {
  fn text(self) -> Text {
    match self {
      :top(stack) => stack.letter
      :level(stack, level) => "{stack.letter}{level}"
      :shelf(slot) => "S{slot}"
    }
  }
}

// Each part has just one of these. A component is on the assembly that has the same slot or hull.
pub type Spot = ruined | on_hull | shelved(Slot) | sold | scrapped

pub fn Spot.is_in_stock(self) -> Bool { self is :on_hull | :shelved(_) }

// A wreck's place in the yard's records, which keep it even after it's crushed.
pub type WreckId = Size

pub data Wreck {
  model: ModelId,
  year: Int,
  fate: Fate,
  shell_kilos: Int,
  bought_week: Int,
  paid: Int,
  spots: [Spot; kind_count],
}

pub fn Wreck.spot(self, kind: Kind) -> Spot { @spots[Int(kind)] }

pub fn Wreck.parts_at(self, spot: Spot) -> List<Kind> {
  Kind.all.filter(kind => @spot(kind) == spot)
}

// One part of one wreck, wherever it is now.
pub data Part { wreck: WreckId, kind: Kind }

pub fn kinds_of(parts: [Part]) -> List<Kind> { parts.map(part => part.kind) }

// A part that can be got at. `wreck` is the one that it came from, even if it's now bolted to
// another's assembly. `parts` lists it, and then any components that are on it.
pub data Piece { wreck: WreckId, kind: Kind, spot: Spot, parts: List<Part> }

// One sale: a wreck's part and any components on it, which went into a car of the model `buyer`.
pub data Sale {
  wreck: WreckId,
  parts: List<Part>,
  buyer: ModelId,
  price: Int,
  shares: List<Share>,
  week: Int,
}

// One trip to the crusher, with a hull or with something from the shelf.
pub data Crushing {
  wreck: WreckId,
  is_hull: Bool,
  parts: List<Part>,
  price: Int,
  shares: List<Share>,
  week: Int,
}

pub type Refusal =
  | nothing_at(Place)
  | buried(Stack, Int)
  | no_such_part(Kind, Place)
  | stack_full(Stack)
  | same_stack
  | shelf_full
  | already_shelved(Kind)
  | not_a_component
  | already_on(assembly: Kind, Kind)

pub type Yard {
  pub readonly wrecks: List<Wreck> = [],
  pub readonly sales: List<Sale> = [],
  pub readonly crushings: List<Crushing> = [],
  stacks: [List<WreckId>; stack_count] = [[], [], [], []],
}
  claim every stack: Stack { @hulls(stack).size <= stack_height }

  // Each hull is in one place.
  claim every s in 0..stack_count {
    every id in @stacks[s] { id < @wrecks.size }
  }
  claim every s in 0..stack_count {
    every t in 0..stack_count {
      every i, id in @stacks[s] {
        every j, other in @stacks[t] {
          if id == other { s == t and i == j }
        }
      }
    }
  }

  // A hull is on a stack until it's crushed, and never after.
  claim every crushing in @crushings {
    crushing.wreck < @wrecks.size and every part in crushing.parts { part.wreck < @wrecks.size }
  }
  claim every id in 0..@wrecks.size { @is_stacked(id) != @is_flattened(id) }
  claim every pub method { (old @crushings).is_prefix_of(@crushings) }

  // No part is left on a hull that has gone.
  claim every id, wreck in @wrecks {
    every kind: Kind {
      if wreck.spot(kind) is :on_hull { @is_stacked(id) }
    }
  }

  // A slot holds one piece: a part, and at most one of each component that it carries.
  claim are_in_pieces(@wrecks)

  // Nothing is put back on a hull, and only bolting puts a component on an assembly.
  claim every pub method {
    every id, wreck in old @wrecks {
      every kind: Kind {
        @wrecks[id].spot(kind) is not :on_hull or wreck.spot(kind) is :on_hull
      }
    }
  }
  claim every pub method except [bolt] {
    every id, wreck in old @wrecks {
      every host_id, host in old @wrecks {
        every kind: Kind {
          now = @wrecks[id].spot(kind)
          if kind.assembly is some(outer)
              and now is :shelved(_)
              and @wrecks[host_id].spot(outer) == now {
            host.spot(outer) == wreck.spot(kind)
              and (id == host_id or wreck.spot(kind) is :shelved(_))
          }
        }
      }
    }
  }

  // A stack only changes at its top, by one hull at a time.
  claim every pub method {
    every s in 0..stack_count {
      is_same_or_topped((old @stacks)[s], @stacks[s])
        or is_same_or_topped(@stacks[s], (old @stacks)[s])
    }
  }

  // No part is in two sales, whether alone or inside an assembly.
  claim every i, sale in @sales {
    every j, other in @sales {
      if i != j {
        every part in sale.parts { not other.parts.has(part) }
      }
    }
  }
  claim every sale in @sales {
    sale.wreck < @wrecks.size and every part in sale.parts {
      part.wreck < @wrecks.size and @wrecks[part.wreck].spot(part.kind) is :sold
    }
  }

  // Every dollar of a deal is credited to one wreck, which had a part or its hull in that deal.
  claim every sale in @sales {
    accounts_for(sale.shares, sale.price, sale.wreck, sale.parts)
      and any part in sale.parts { part.wreck == sale.wreck }
  }
  claim every crushing in @crushings {
    accounts_for(crushing.shares, crushing.price, crushing.wreck, crushing.parts)
      and (crushing.is_hull or any part in crushing.parts { part.wreck == crushing.wreck })
  }

  // What's sold, scrapped or ruined never comes back into stock, and no sale is forgotten.
  claim every pub method {
    every id, wreck in old @wrecks {
      every kind: Kind {
        if not wreck.spot(kind).is_in_stock() { @wrecks[id].spot(kind) == wreck.spot(kind) }
      }
    }
  }
  claim every pub method {
    every i, sale in old @sales { @sales.get(i) == sale }
  }

  // A wreck stays the model that it came as, so its parts always fit the same cars.
  claim every pub method {
    every id, wreck in old @wrecks { @wrecks[id].model == wreck.model }
  }

  // Nothing comes off a hull that has another on top of it.
  claim every pub method { @strips_no_buried_hull_of(old self) }

pub fn Yard.new() -> Yard { Yard {} }

// Returns a stack's hulls from the ground up.
pub fn Yard.hulls(self, stack: Stack) -> [WreckId] { @stacks[Int(stack)] }

pub fn Yard.has_room(self, stack: Stack) -> Bool { @hulls(stack).size < stack_height }

// Returns the wreck that this slot is listed under: that of its assembly, if it has one.
pub fn Yard.shelved_in(self, slot: Slot) -> WreckId? {
  claim (result is none) == not @wrecks.any(wreck => wreck.spots.has(:shelved(slot)))
  claim if result is some(id) { id < @wrecks.size and @wrecks[id].spots.has(:shelved(slot)) }
  claim every id, wreck in @wrecks {
    every kind: Kind {
      if kind.assembly is none and wreck.spot(kind) == :shelved(slot) { result == id }
    }
  }

  // `Kind` has each assembly before its components, so a bolted one is never found first.
  for kind in Kind.all {
    if @wrecks.find_where(wreck => wreck.spot(kind) == :shelved(slot)) is some(id) { return id }
  }

  none
}

// Returns the hull that's at a place, or the wreck that a slot is listed under, and fails if it's
// buried. A bolted component may be from another wreck, which `donor` and `reach` find.
pub fn Yard.uncovered(self, place: Place) -> (WreckId, Spot) {
  claim if succeeds { result.0 < @wrecks.size and result.1.is_in_stock() }
  claim if succeeds and result.1 is :on_hull { not @is_buried(result.0) }
  claim succeeds == match place {
    :top(stack) => @hulls(stack).size > 0
    :level(stack, level) => 0 < level == @hulls(stack).size
    :shelf(slot) => @wrecks.any(wreck => wreck.spots.has(:shelved(slot)))
  }

  claim if succeeds {
    match place {
      :top(stack) | :level(stack, _) => @hulls(stack).last() == result.0 and result.1 is :on_hull
      :shelf(slot) => result.1 == :shelved(slot) and @wrecks[result.0].spots.has(result.1)
    }
  }

  match place {
    :top(stack) => (@hulls(stack).last() else fail Refusal.nothing_at(place), :on_hull)
    :level(stack, level) => {
      hulls = @hulls(stack)
      if not 1 <= level <= hulls.size { fail Refusal.nothing_at(place) }
      if level < hulls.size { fail Refusal.buried(stack, level) }
      (hulls[level - 1], :on_hull)
    }
    :shelf(slot) => (@shelved_in(slot) else fail Refusal.nothing_at(place), :shelved(slot))
  }
}

// Returns the wreck whose part of this kind is on a hull or in a slot. Only a slot can have
// another's.
pub fn Yard.donor(self, kind: Kind, id: WreckId, spot: Spot) -> WreckId? {
  claim every donor: WreckId { (result == donor) == @is_at(donor, kind, id, spot) }
  claim (result is not none) == @has_at(kind, id, spot)

  if @wrecks[id].spot(kind) == spot { return id }
  if spot is :shelved(_) { @wrecks.find_where(wreck => wreck.spot(kind) == spot) } else { none }
}

// Returns all that's on a wreck's hull or in its slot, with an assembly before its components.
pub fn Yard.parts_at(self, id: WreckId, spot: Spot) -> List<Part> {
  claim every donor: Int, kind: Kind { lists(result, donor, kind) == @is_at(donor, kind, id, spot) }
  claim kinds_of(result) == Kind.all.filter(kind => @has_at(kind, id, spot))

  Kind.all.filter_map(kind => Part { wreck: try @donor(kind, id, spot), kind })
}

pub fn Yard.reach(self, kind: Kind, place: Place) -> Piece {
  claim succeeds == (@uncovered(place) returns (id, spot) and @donor(kind, id, spot) is not none)
  claim if succeeds {
    @uncovered(place) returns (id, spot)
      and (result.kind, result.spot) == (kind, spot)
      and @is_at(result.wreck, kind, id, spot)
  }

  claim if succeeds {
    every donor: Int, inner: Kind {
      lists(result.parts, donor, inner)
        == ((inner == kind or inner.assembly == kind)
          and @is_at(donor, inner, result.wreck, result.spot))
    }
  }

  claim if succeeds {
    kinds_of(result.parts) == Kind.all.filter(
      inner => (inner == kind or inner.assembly == kind)
        and @has_at(inner, result.wreck, result.spot)
    )
  }

  (id, spot) = @uncovered(place)
  wreck = @donor(kind, id, spot) else fail Refusal.no_such_part(kind, place)
  there = @parts_at(id, spot)
  parts = there.filter(part => kind.includes(part.kind))
  prove kinds_of(parts) == kinds_of(there).filter(inner => kind.includes(inner))
  prove every inner: Kind { @has_at(inner, id, spot) == @has_at(inner, wreck, spot) }
  proof filtering_twice(
    Kind.all,
    inner => @has_at(inner, id, spot),
    inner => kind.includes(inner),
    inner => (inner == kind or inner.assembly == kind) and @has_at(inner, wreck, spot),
  )
  Piece { wreck, kind, spot, parts }
}

// Returns true if the part of this kind has a slot of its own, and isn't on a hull or an assembly.
pub fn Yard.is_loose(self, kind: Kind, id: WreckId, spot: Spot) -> Bool {
  claim result == (spot is :shelved(_) and not @has_assembly(kind, spot))

  spot is :shelved(_) and not (kind.assembly is some(outer) and @donor(outer, id, spot) is not none)
}

// Returns the engine, nose or door in a slot, which has to be one that carries this kind of part.
pub fn Yard.assembly_for(self, component: Kind, slot: Slot) -> Piece {
  claim succeeds == (component.assembly is some(outer) and @reach(outer, :shelf(slot)) returns _)
  claim if succeeds {
    component.assembly is some(outer) and result == @reach(outer, :shelf(slot))
  }

  @reach(component.assembly else fail Refusal.not_a_component, :shelf(slot))
}

// Returns that assembly only if it lacks the component.
pub fn Yard.assembly_without(self, component: Kind, slot: Slot) -> Piece {
  claim succeeds
    == (@assembly_for(component, slot) returns _ and not @holds(component, :shelved(slot)))
  claim if succeeds { result == @assembly_for(component, slot) }

  assembly = @assembly_for(component, slot)
  if @donor(component, assembly.wreck, assembly.spot) is not none {
    fail Refusal.already_on(assembly.kind, component)
  }

  assembly
}

fn scrap_payment(kilos: Int, per_tonne: Size) -> Size { kilos * per_tonne / 1000 }

// Returns what the crusher pays for the hull, with the parts that are on it.
pub fn Wreck.scrap_value(self, per_tonne: Size) -> Size {
  scrap_payment(@shell_kilos + @parts_at(:on_hull).sum(kind => kind.kilos), per_tonne)
}

// Returns what it pays for a hull, or for the piece in a slot, which is weighed whole.
pub fn Yard.scrap_value(self, id: WreckId, spot: Spot, per_tonne: Size) -> Size {
  if spot is :on_hull { return @wrecks[id].scrap_value(per_tonne) }
  scrap_payment(@parts_at(id, spot).sum(part => part.kind.kilos), per_tonne)
}

// Returns what customers have paid for a wreck's parts.
pub fn Yard.takings(self, id: WreckId) -> Int {
  claim result == @sales.sum(sale => total_for(id, sale.shares))

  @sales.sum(sale => credit_to(id, sale.shares))
}

// Returns what the crusher has paid for a wreck's hull and parts.
pub fn Yard.scrap_takings(self, id: WreckId) -> Int {
  claim result == @crushings.sum(crushing => total_for(id, crushing.shares))

  @crushings.sum(crushing => credit_to(id, crushing.shares))
}

// This stays beside the type. With no method that edits it in this file, stet takes the terms in
// its `every pub method` claims for unused, and won't rename them.
pub fn Yard.receive(edit self, take wreck: Wreck, stack: Stack) {
  proved require @has_room(stack), wreck.is_untouched()

  // A new hull goes on top of the stack that was named.
  claim @wrecks == old @wrecks + [old wreck]
  claim @hulls(stack) == (old self).hulls(stack) + [(old @wrecks).size]
  claim every other: Stack { other == stack or @hulls(other) == (old self).hulls(other) }

  @stacks[Int(stack)].push(@wrecks.size)
  @wrecks.push(wreck)
}
