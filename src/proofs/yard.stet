// Lemmas for the yard's claims, and a rule about its books as a whole.
part of yard

// The slots stay in pieces when a part leaves with its components, for an empty slot or for good.
proof fn taking_a_piece(
  was: [Wreck],
  now: [Wreck],
  parts: [Part],
  id: Int,
  kind: Kind,
  from: Spot,
  to: Spot,
) {
  require are_in_pieces(was),
    are_moved(now, was, parts, to),
    0 <= id < was.size,
    was[id].spot(kind) == from
  require every donor, wreck in was {
    every inner: Kind {
      lists(parts, donor, inner)
        == (kind.includes(inner)
          and wreck.spot(inner) == from
          and (donor == id or from is :shelved(_)))
    }
  }

  require to is not :shelved(_) or every wreck in was {
    every inner: Kind { wreck.spot(inner) != to }
  }

  claim are_in_pieces(now)

  prove now[id].spot(kind) == to
  prove every donor, wreck in was {
    every outer: Kind {
      if wreck.spot(outer) is :shelved(_) and not lists(parts, donor, outer) {
        now[donor].spot(outer) == wreck.spot(outer) and has_one_in(now, outer, wreck.spot(outer))
      }
    }
  }
}

proof fn emptying_a_place(was: [Wreck], now: [Wreck], parts: [Part], id: Int, from: Spot) {
  require are_in_pieces(was), are_moved(now, was, parts, :scrapped)
  require every donor, wreck in was {
    every kind: Kind {
      lists(parts, donor, kind)
        == (wreck.spot(kind) == from and (donor == id or from is :shelved(_)))
    }
  }

  claim are_in_pieces(now)

  prove every donor, wreck in was {
    every outer: Kind {
      if wreck.spot(outer) is :shelved(_) and wreck.spot(outer) != from {
        now[donor].spot(outer) == wreck.spot(outer) and has_one_in(now, outer, wreck.spot(outer))
      }
    }
  }
}

proof fn bolting_on(was: [Wreck], now: [Wreck], part: Part, slot: Slot) {
  require are_in_pieces(was), are_moved(now, was, [part], :shelved(slot))
  require part.kind.assembly is some(outer) and has_one_in(was, outer, :shelved(slot))
  require not has_one_in(was, part.kind, :shelved(slot))
  claim are_in_pieces(now)

  prove every donor, wreck in was {
    every outer: Kind {
      if outer.assembly is none {
        now[donor].spot(outer) == wreck.spot(outer) and has_one_in(now, outer, wreck.spot(outer))
      }
    }
  }
}

// Between them, the wrecks' takings are all that customers and the crusher have paid, and no more.
pub proof fn every_dollar_is_credited_once(yard: Yard) {
  spec ids = range_list(0, yard.wrecks.size)
  claim ids.sum(id => yard.sales.sum(sale => total_for(id, sale.shares)))
    == yard.sales.sum(sale => sale.price)
  claim ids.sum(id => yard.crushings.sum(crushing => total_for(id, crushing.shares)))
    == yard.crushings.sum(crushing => crushing.price)

  prove every sale in yard.sales { sale.price == ids.sum(id => total_for(id, sale.shares)) } by {
    shared_once(sale.shares, yard.wrecks.size)
  }

  sum_by_rows_or_columns(
    ids,
    yard.sales,
    (id, sale) => total_for(id, sale.shares),
    id => yard.sales.sum(sale => total_for(id, sale.shares)),
    sale => sale.price,
  )

  // Scrap goes the same way: first each deal by itself, and then the two sums change places.
  prove every crushing in yard.crushings {
    crushing.price == ids.sum(id => total_for(id, crushing.shares))
  }

  sum_by_rows_or_columns(
    ids,
    yard.crushings,
    (id, crushing) => total_for(id, crushing.shares),
    id => yard.crushings.sum(crushing => total_for(id, crushing.shares)),
    crushing => crushing.price,
  )
}
