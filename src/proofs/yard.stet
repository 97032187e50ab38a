// Lemmas for the yard's claims.
part of yard

// The slots stay in pieces when a part leaves with its components, for an empty slot or for good.
proof fn taking_a_piece(
  was: [Wreck],
  now: [Wreck],
  parts: [Part],
  id: Int,
  kind: Kind,
  from: Spot,
  to: Spot,
) {
  require are_in_pieces(was),
    are_moved(now, was, parts, to),
    0 <= id < was.size,
    was[id].spot(kind) == from
  require every donor, wreck in was {
    every inner: Kind {
      lists(parts, donor, inner)
        == (kind.includes(inner)
          and wreck.spot(inner) == from
          and (donor == id or from is :shelved(_)))
    }
  }

  require to is not :shelved(_) or every wreck in was {
    every inner: Kind { wreck.spot(inner) != to }
  }

  claim are_in_pieces(now)

  prove now[id].spot(kind) == to
  prove every donor, wreck in was {
    every outer: Kind {
      if wreck.spot(outer) is :shelved(_) and not lists(parts, donor, outer) {
        now[donor].spot(outer) == wreck.spot(outer) and has_one_in(now, outer, wreck.spot(outer))
      }
    }
  }
}

proof fn emptying_a_place(was: [Wreck], now: [Wreck], parts: [Part], id: Int, from: Spot) {
  require are_in_pieces(was), are_moved(now, was, parts, :scrapped)
  require every donor, wreck in was {
    every kind: Kind {
      lists(parts, donor, kind)
        == (wreck.spot(kind) == from and (donor == id or from is :shelved(_)))
    }
  }

  claim are_in_pieces(now)

  prove every donor, wreck in was {
    every outer: Kind {
      if wreck.spot(outer) is :shelved(_) and wreck.spot(outer) != from {
        now[donor].spot(outer) == wreck.spot(outer) and has_one_in(now, outer, wreck.spot(outer))
      }
    }
  }
}

proof fn bolting_on(was: [Wreck], now: [Wreck], part: Part, slot: Slot) {
  require are_in_pieces(was), are_moved(now, was, [part], :shelved(slot))
  require part.kind.assembly is some(outer) and has_one_in(was, outer, :shelved(slot))
  require not has_one_in(was, part.kind, :shelved(slot))
  claim are_in_pieces(now)

  prove every donor, wreck in was {
    every outer: Kind {
      if outer.assembly is none {
        now[donor].spot(outer) == wreck.spot(outer) and has_one_in(now, outer, wreck.spot(outer))
      }
    }
  }
}

pub proof fn filtering_twice(
  kinds: [Kind],
  first: fn(Kind) -> Bool,
  second: fn(Kind) -> Bool,
  both: fn(Kind) -> Bool,
) {
  require every kind in kinds { both(kind) == (first(kind) and second(kind)) }
  claim kinds.filter(first).filter(second) == kinds.filter(both)
}
