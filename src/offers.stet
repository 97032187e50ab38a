// What a caller pays: their own rate, on the usual prices of the parts that they get.
import ./parts { Kind }
import ./proofs/lists { filtering_twice }
import ./town { Call }
import ./yard { Spot, WreckId, Yard, kinds_of }

// Returns what a caller pays for these parts. An assembly that's been robbed fetches less.
pub fn offer_for(call: Call, parts: [Kind]) -> Size {
  parts.sum(kind => kind.price) * call.request.percent / 100
}

// Returns what they pay for their part with all of its components, which is the offer they quote.
pub fn full_offer(call: Call) -> Int {
  // No part in any yard fetches more.
  claim every yard: Yard, id: Int, spot: Spot {
    if call.request.percent >= 0 { worth_to(call, yard, id, spot) <= result }
  }

  offer_for(call, [call.request.kind] + call.request.kind.components())
}

// Returns what they'd pay for their part from a hull or a slot, with the components that are there.
pub fn offer_at(call: Call, yard: Yard, id: WreckId, spot: Spot) -> Int {
  claim result == worth_to(call, yard, id, spot)

  parts = kinds_of(yard.parts_at(id, spot))
  wanted = call.request.kind
  proof filtering_twice(
    Kind.all,
    part => yard.has_at(part, id, spot),
    part => wanted.includes(part),
    part => (part == wanted or part.assembly == wanted) and yard.has_at(part, id, spot),
  )
  offer_for(call, parts.filter(part => wanted.includes(part)))
}

// What a caller pays for the part on a hull or in a slot, with the components there, for claims.
pub spec fn worth_to(call: Call, yard: Yard, id: Int, spot: Spot) -> Int {
  wanted = call.request.kind
  parts = Kind.all.filter(
    part => (part == wanted or part.assembly == wanted) and yard.has_at(part, id, spot)
  )
  parts.sum(part => part.price) * call.request.percent / 100
}
