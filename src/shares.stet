// Divides the money from one deal among the wrecks that its parts came from.
part proofs/shares

import ./parts { Kind }
import ./yard { Part, WreckId }

pub data Share { wreck: WreckId, amount: Int }

// A sale is shared by the parts' usual prices, and scrap by their weights.
pub type Basis = price | weight

fn Basis.of(self, kind: Kind) -> Int {
  match self {
    :price => kind.price
    :weight => kind.kilos
  }
}

// Each part of another wreck earns that wreck a share, rounded down, and `owner` gets the rest.
pub fn split(paid: Size, owner: WreckId, parts: [Part], basis: Basis) -> List<Share> {
  claim accounts_for(result, paid, owner, parts)
  claim every id: WreckId {
    id == owner or total_for(id, result) == parts.sum(part => due_to(id, part, paid, parts, basis))
  }

  whole = parts.sum(part => basis.of(part.kind))
  var shares = List<Share>(), rest: Int = paid
  for at, part in parts {
    invariant shares.sum(share => share.amount) + rest == paid
    invariant (paid - rest) * whole <= paid * parts[..at].sum(done => basis.of(done.kind))
    invariant every share in shares {
      share.amount >= 0 and any one in parts { one.wreck == share.wreck }
    }

    invariant every id: WreckId {
      id == owner
        or total_for(id, shares) == parts[..at].sum(done => due_to(id, done, paid, parts, basis))
    }

    if part.wreck == owner { continue }
    amount = paid * basis.of(part.kind) / whole
    shares.push(Share { wreck: part.wreck, amount })
    rest -= amount
  }

  shares.push(Share { wreck: owner, amount: rest })
  shares
}

// What one part of a deal earns for a wreck, in the words of the rule.
spec fn due_to(id: Int, part: Part, paid: Int, parts: [Part], basis: Basis) -> Int {
  (own, all) = match basis {
    :price => (part.kind.price, parts.sum(one => one.kind.price))
    :weight => (part.kind.kilos, parts.sum(one => one.kind.kilos))
  }

  if part.wreck == id and all > 0 { paid * own / all } else { 0 }
}

pub spec fn total_for(id: Int, shares: [Share]) -> Int {
  shares.sum(share => if share.wreck == id { share.amount } else { 0 })
}

// Returns true if every dollar is in one share, nobody's is negative, and no outsider has one.
pub spec fn accounts_for(shares: [Share], paid: Int, owner: Int, parts: [Part]) -> Bool {
  shares.sum(share => share.amount) == paid and every share in shares {
    share.amount >= 0 and (share.wreck == owner or any part in parts { part.wreck == share.wreck })
  }
}

pub fn credit_to(id: WreckId, shares: [Share]) -> Int {
  claim result == total_for(id, shares)

  shares.sum(share => if share.wreck == id { share.amount } else { 0 })
}
