// The terms in which the claims about the yard are stated.
part of yard

pub spec fn Place.is_on(self, stack: Stack) -> Bool {
  self is :top(named) | :level(named, _) and named == stack
}

// Returns true if nothing has been pulled from it, sold or scrapped.
pub spec fn Wreck.is_untouched(self) -> Bool {
  every kind: Kind { @spot(kind) is :on_hull | :ruined }
}

pub spec fn lists(parts: [Part], id: Int, kind: Kind) -> Bool {
  any part in parts { part.wreck == id and part.kind == kind }
}

// Returns true if this part is on the hull of wreck `id`, or else in the slot that `spot` names.
pub spec fn Yard.is_at(self, donor: Int, kind: Kind, id: Int, spot: Spot) -> Bool {
  @wrecks.get(donor) is some(wreck)
    and wreck.spot(kind) == spot
    and (donor == id or spot is :shelved(_))
}

pub spec fn Yard.has_at(self, kind: Kind, id: Int, spot: Spot) -> Bool {
  if spot is :shelved(_) { @holds(kind, spot) } else { @is_at(id, kind, id, spot) }
}

// Returns true if some wreck's part of this kind is in this slot.
pub spec fn Yard.holds(self, kind: Kind, slot: Spot) -> Bool { has_one_in(@wrecks, kind, slot) }

pub spec fn Yard.has_assembly(self, component: Kind, slot: Spot) -> Bool {
  component.assembly is some(outer) and @holds(outer, slot)
}

spec fn has_one_in(wrecks: [Wreck], kind: Kind, slot: Spot) -> Bool {
  any wreck in wrecks { wreck.spot(kind) == slot }
}

// Returns true if any two parts in one slot are of different kinds, and belong to an assembly
// that's there.
spec fn are_in_pieces(wrecks: [Wreck]) -> Bool {
  every id, wreck in wrecks {
    every other_id, other in wrecks {
      every kind: Kind, other_kind: Kind {
        if wreck.spot(kind) is :shelved(_) and other.spot(other_kind) == wreck.spot(kind) {
          if kind == other_kind {
            id == other_id
          } else {
            outer = kind.assembly else kind
            outer == (other_kind.assembly else other_kind)
              and has_one_in(wrecks, outer, wreck.spot(kind))
          }
        }
      }
    }
  }
}

// Returns true if these parts have gone to a spot, and all others are where they were.
pub spec fn Yard.has_moved(self, was: Yard, parts: [Part], to: Spot) -> Bool {
  are_moved(@wrecks, was.wrecks, parts, to)
}

spec fn are_moved(wrecks: [Wreck], was: [Wreck], parts: [Part], to: Spot) -> Bool {
  wrecks.size == was.size and every id, wreck in was {
    every kind: Kind {
      wrecks[id].spot(kind) == if lists(parts, id, kind) { to } else { wreck.spot(kind) }
    }
  }
}

pub spec fn Yard.can_pull(self, kind: Kind, place: Place) -> Bool {
  @reach(kind, place) returns piece
    and (place is not :shelf(_) or @has_assembly(kind, piece.spot))
    and any slot in 1..=10 { @shelved_in(slot) is none }
}

pub spec fn Yard.is_bare(self) -> Bool {
  (every stack: Stack { @hulls(stack).is_empty() }) and every wreck in @wrecks {
    every kind: Kind { not wreck.spot(kind).is_in_stock() }
  }
}

spec fn Yard.is_stacked(self, id: Int) -> Bool {
  any s in 0..stack_count {
    any hull in @stacks[s] { hull == id }
  }
}

spec fn Yard.is_flattened(self, id: Int) -> Bool {
  any crushing in @crushings { crushing.is_hull and crushing.wreck == id }
}

spec fn Yard.is_buried(self, id: Int) -> Bool {
  any s in 0..stack_count {
    any i in 0..@stacks[s].size - 1 { @stacks[s][i] == id }
  }
}

pub spec fn Yard.strips_no_buried_hull_of(self, was: Yard) -> Bool {
  every id, wreck in was.wrecks {
    if was.is_buried(id) {
      every kind: Kind {
        if wreck.spot(kind) is :on_hull { id < @wrecks.size and @wrecks[id].spot(kind) is :on_hull }
      }
    }
  }
}

spec fn is_same_or_topped(lower: [WreckId], higher: [WreckId]) -> Bool {
  lower.is_prefix_of(higher) and higher.size <= lower.size + 1
}
