// Returns what wrecks 0, 1 and 2 get for an engine of wreck 0, with components from these wrecks.
fn engine_credits(paid: Size, alternator: WreckId, starter: WreckId, basis: Basis) -> List<Int> {
  parts = [
    Part { wreck: 0, kind: :engine },
    Part { wreck: alternator, kind: :alternator },
    Part { wreck: starter, kind: :starter },
  ]
  shares = split(paid, 0, parts, basis)
  List.filled_by(3, id => credit_to(id, shares))
}

test "a sale is shared by the parts' usual prices" {
  expect engine_credits(785, 0, 0, :price) == [785, 0, 0]
  expect engine_credits(785, 1, 0, :price) == [631, 154, 0]
  expect engine_credits(785, 1, 2, :price) == [501, 154, 130]
}

test "scrap is shared by weight" {
  expect engine_credits(29, 1, 2, :weight) == [27, 1, 1]
  expect engine_credits(17, 1, 2, :weight) == [17, 0, 0]
}

test "two components of one wreck are rounded down one by one" {
  expect engine_credits(785, 1, 1, :price) == [501, 284, 0]  // Together they'd be worth $285.45.
  expect engine_credits(29, 1, 1, :weight) == [27, 2, 0]
}

test "a share goes by the parts that were sold, and not by a whole assembly" {
  parts = [Part { wreck: 0, kind: :engine }, Part { wreck: 1, kind: :starter }]
  expect credit_to(1, split(530, 0, parts, :price)) == 110
}

expect split(70, 4, [], :weight) == [Share { wreck: 4, amount: 70 }]  // A hull that's picked clean.
