// The kinds of part that every car has, and which of them are inside an assembly.

// A price is in dollars, for the part by itself. The hours are the work of taking it off a hull.
// The snag is what stops one that doesn't fit.
//
// The order of the rows matters. `Yard.shelved_in`, `Yard.parts_at` and the catalog need each
// assembly to come before its components, and a seed's town is drawn in this order.
pub table Kind | price: Int | hours: Int | kilos: Int | assembly: Kind? | snag: Str {
  engine       | 420        | 4          | 160        | none            | "the mounts are an inch out"
  alternator   | 130        | 1          | 10         | :engine         | "the pulley misses the belt"
  starter      | 110        | 1          | 10         | :engine         | "the teeth don't mesh"
  gearbox      | 380        | 3          | 70         | none            | "the shaft has the wrong splines"
  nose         | 240        | 3          | 50         | none            | "the hood won't shut"
  radiator     | 140        | 1          | 10         | :nose           | "the hoses don't reach"
  headlamp     | 90         | 1          | 5          | :nose           | "it squints at the sky"
  door         | 190        | 2          | 30         | none            | "the hinges don't line up"
  mirror       | 70         | 1          | 5          | :door           | "the holes are too far apart"
}

pub const kind_count = 9

// Returns true if `inner` is this part, or one that's bolted to it.
pub fn Kind.includes(self, inner: Kind) -> Bool { inner == self or inner.assembly == self }

// Returns the parts that are bolted to this one.
pub fn Kind.components(self) -> List<Kind> { Kind.all.filter(inner => inner.assembly == self) }

expect Kind.all.size == kind_count
expect Kind.engine.components() == [:alternator, :starter]
expect Kind.gearbox.components().is_empty()

// The catalog is designed in this order, and `includes` only looks one level down.
test "an assembly comes before its components, and isn't inside another" {
  for kind in Kind.all {
    if kind.assembly is some(outer) { expect Int(outer) < Int(kind) and outer.assembly is none }
  }
}
