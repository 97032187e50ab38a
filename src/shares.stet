// Divides the money from one deal among the wrecks that its parts came from.
import ./parts { Kind }
import ./yard { Part, WreckId }

pub data Share { wreck: WreckId, amount: Int }

// A sale is shared by the parts' usual prices, and scrap by their weights.
pub type Basis = price | weight

fn Basis.of(self, kind: Kind) -> Int {
  match self {
    :price => kind.price
    :weight => kind.kilos
  }
}

// Each part of another wreck earns that wreck a share, rounded down, and `owner` gets the rest.
pub fn split(paid: Size, owner: WreckId, parts: [Part], basis: Basis) -> List<Share> {
  claim accounts_for(result, paid, owner, parts)

  whole = parts.sum(part => basis.of(part.kind))
  var shares = List<Share>(), rest: Int = paid
  for part in parts {
    if part.wreck == owner { continue }
    amount = paid * basis.of(part.kind) / whole
    shares.push(Share { wreck: part.wreck, amount })
    rest -= amount
  }

  shares.push(Share { wreck: owner, amount: rest })
  shares
}

// Returns true if every dollar is in one share, nobody's is negative, and no outsider has one.
pub spec fn accounts_for(shares: [Share], paid: Int, owner: Int, parts: [Part]) -> Bool {
  shares.sum(share => share.amount) == paid and every share in shares {
    share.amount >= 0 and (share.wreck == owner or any part in parts { part.wreck == share.wreck })
  }
}

pub fn credit_to(id: WreckId, shares: [Share]) -> Int {
  shares.sum(share => if share.wreck == id { share.amount } else { 0 })
}
