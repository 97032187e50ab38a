import ./testing/fixtures { new_wreck }

// Returns a yard with this many wrecks in stack A.
fn yard_with(count: Int) -> Yard {
  require count <= stack_height

  var yard = Yard()
  for _ in 0..count { yard.receive(new_wreck(), :a) }
  yard
}

test "a buried wreck has to be uncovered before it's stripped" {
  var yard = yard_with(2)
  expect yard.pull(:door, :level(:a, 1)) fails :buried(:a, 1)
  expect yard.restack(:a, :b) == 1
  expect yard.pull(:door, :level(:a, 1)) == 1
  expect yard.wrecks.map(wreck => wreck.spot(:door)) == [:shelved(1), :on_hull]
}

test "a level outside the stack holds nothing" {
  level = each(Int.min_value(), 0, 3, Int.max_value())
  expect yard_with(2).reach(:door, :level(:a, level)) fails :nothing_at(_)
}

test "the crane needs a hull to lift and somewhere else to put it" {
  var yard = yard_with(3)
  expect yard.restack(:b, :c) fails :nothing_at(:top(:b))
  yard.receive(new_wreck(), :b)
  expect yard.restack(:b, :b) fails :same_stack
  expect yard.restack(:b, :a) fails :stack_full(:a)
}

test "an assembly brings the components that are still on it, and can be taken apart" {
  var yard = yard_with(1)
  expect yard.pull(:starter, :top(:a)) == 1
  expect yard.pull(:engine, :top(:a)) == 2
  expect kinds_of(yard.reach(:engine, :shelf(2)).parts) == [:engine, :alternator]
  expect yard.pull(:alternator, :top(:a)) fails :no_such_part(:alternator, _)

  expect yard.pull(:alternator, :shelf(2)) == 3
  expect kinds_of(yard.reach(:engine, :shelf(2)).parts) == [:engine]
  expect yard.pull(:alternator, :shelf(3)) fails :already_shelved(:alternator)
  expect yard.pull(:engine, :shelf(2)) fails :already_shelved(:engine)
}

test "the shelf holds ten things" {
  var yard = yard_with(2)
  for kind in Kind.all.reversed() { _ = yard.pull(kind, :top(:a)) }
  _ = yard.restack(:a, :b)
  expect yard.pull(:engine, :top(:a)) == 10
  expect yard.pull(:door, :top(:a)) fails :shelf_full
}

test "a component that went with its assembly can't be sold again" {
  var yard = yard_with(1)
  place = each(Place.top(:a), :shelf(1))
  if place is :shelf(_) { _ = yard.pull(:nose, :top(:a)) }
  expect kinds_of(yard.sell(:nose, place, 0, 470, 1).parts) == [:nose, :radiator, :headlamp]
  expect yard.sell(:radiator, place, 0, 140, 1) fails _
  expect yard.sell(:nose, place, 0, 470, 1) fails _
  expect yard.sales.size == 1
}

test "an assembly goes without a component that was already sold" {
  var yard = yard_with(1)
  _ = yard.sell(:mirror, :top(:a), 0, 70, 1)
  expect kinds_of(yard.sell(:door, :top(:a), 0, 190, 1).parts) == [:door]
}

test "a buried wreck can't be sold from or crushed" {
  var yard = yard_with(3)
  expect yard.sell(:door, :level(:a, 2), 0, 190, 1) fails :buried(:a, 2)
  expect yard.crush(:level(:a, 1), 100, 1) fails :buried(:a, 1)
}

test "the crusher pays by weight, and leaves what was pulled" {
  var yard = yard_with(2)
  expect yard.crush(:top(:a), 200, 1).price == 170  // 500 kg of shell and 350 kg of parts.
  _ = yard.pull(:engine, :top(:a))
  expect yard.crush(:top(:a), 200, 1).price == 134
  expect yard.hulls(:a).is_empty()
  expect kinds_of(yard.reach(:engine, :shelf(1)).parts) == [:engine, :alternator, :starter]

  expect yard.crush(:shelf(1), 200, 1).price == 36
  expect yard.crush(:shelf(1), 200, 1) fails :nothing_at(:shelf(1))
}

test "a sale and a crushing say which wreck each part came from" {
  var yard = yard_with(2)
  door = [Part { wreck: 1, kind: :door }, Part { wreck: 1, kind: :mirror }]
  expect yard.sell(:door, :top(:a), 0, 260, 1).parts == door
  expect yard.crush(:top(:a), 200, 1).parts.map(part => part.wreck) == [1; 7]
  expect yard.crush(:top(:a), 200, 1).parts.map(part => part.wreck) == [0; 9]
}

// Returns a yard whose S1 has wreck 1's engine and starter, with wreck 0's alternator bolted on.
fn yard_with_rebuilt_engine() -> Yard {
  var yard = yard_with(2)
  _ = yard.sell(:alternator, :top(:a), 0, 130, 1)
  _ = yard.pull(:engine, :top(:a))
  _ = yard.restack(:a, :b)
  expect yard.bolt(:alternator, :top(:a), 1) == Part { wreck: 0, kind: :alternator }
  yard
}

test "a rebuilt assembly is one piece of its engine's wreck, and a bolted component is its own's" {
  var yard = yard_with_rebuilt_engine()
  engine = yard.reach(:engine, :shelf(1))
  expect yard.shelved_in(1) == 1 and engine.wreck == 1
  expect engine.parts.map(part => (Int(part.wreck), part.kind))
    == [(1, :engine), (0, :alternator), (1, :starter)]
  expect yard.reach(:alternator, :shelf(1)).wreck == 0
  expect yard.reach(:alternator, :top(:a)) fails :no_such_part(_, _)
  expect yard.bolt(:alternator, :shelf(1), 1) fails :already_on(:engine, :alternator)

  expect yard.pull(:alternator, :shelf(1)) == 2 and yard.shelved_in(2) == 0
  _ = yard.bolt(:alternator, :shelf(2), 1)
  expect yard.shelved_in(2) is none and yard.reach(:engine, :shelf(1)) == engine
}

test "a bolted component is sold once, with its assembly or by itself" {
  var yard = yard_with_rebuilt_engine()
  if each(true, false) {
    expect yard.sell(:engine, :shelf(1), 0, 785, 1).wreck == 1
    expect (yard.takings(0), yard.takings(1)) == (154, 130 + 631)
  } else {
    expect yard.sell(:alternator, :shelf(1), 0, 99, 1).wreck == 0
    expect kinds_of(yard.sell(:engine, :shelf(1), 0, 530, 1).parts) == [:engine, :starter]
    expect (yard.takings(0), yard.takings(1)) == (99, 130 + 530)
  }

  expect yard.wrecks[0].spot(:alternator) is :sold and yard.shelved_in(1) is none
}

test "a rebuilt assembly outlasts both hulls, and is weighed whole as scrap" {
  var yard = yard_with_rebuilt_engine()
  for stack in [Stack.a, :b] { _ = yard.crush(:top(stack), 0, 1) }
  expect yard.crush(:shelf(1), 195, 1).price == 35  // Apart, they'd fetch $33 and $1.
  expect (yard.scrap_takings(0), yard.scrap_takings(1)) == (1, 34)
  expect yard.wrecks[0].spot(:alternator) is :scrapped and yard.shelved_in(1) is none
}
