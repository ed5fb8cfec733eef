test "the room stops at the ceiling and at the lowest Int" {
  expect Ledger.exactly(90).room(99).up == 9
  expect Ledger.exactly(Int.max_value() - 3).room(Int.max_value()).up == 3
  expect Ledger.exactly(Int.min_value() + 2).room(99) == Allowance { up: Int.max_value(), down: 2 }
}

test "the range grows with each allowance, and closes on what was spent" {
  var ledger = Ledger.exactly(100)
  ledger.deal(Allowance { up: 10, down: 3 })
  expect ledger.low == 97 and ledger.high == 110
  ledger.settle(13, 7)
  expect ledger.is_exact() and ledger.low == 104
}

test "a window limits the slack until its last holder lets go" {
  var ledger = Ledger.exactly(100)
  first = ledger.hold_window(10)
  ledger.shift(20)
  _ = ledger.hold_window(10)
  expect ledger.slack(50, 1000) == Allowance { up: 20, down: 10 }
  ledger.release_window(first)
  expect ledger.slack(50, 1000) == Allowance { up: 40, down: 10 }
}

test "when every window is in use, a new holder shares the nearest" {
  var ledger = Ledger.exactly(100)
  for margin in [30, 10, 20] { _ = ledger.hold_window(margin) }
  nearest = ledger.hold_window(12)
  expect ledger.floors[nearest] == 90
}
