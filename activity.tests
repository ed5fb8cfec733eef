fn adds(amounts: [Amount]) -> List<Allowance> { amounts.map(up => Allowance { up }) }

test "with no history, the budget is divided evenly" {
  expect Activity.new(2).divide(1000) == List.filled(2, Allowance { up: 250, down: 250 })
}

test "shares follow each thread's activity, and an idle thread still gets a little" {
  var activity = Activity.new(3)
  for _ in 0..10 { activity.record(adds([300, 100, 0])) }
  expect activity.divide(1000).map(allowance => allowance.up) == [633, 233, 33]
}

test "a thread that withdraws gets room to withdraw" {
  var activity = Activity.new(2)
  for _ in 0..10 {
    activity.record([Allowance { up: 50 }, Allowance { down: 50 }])
  }

  expect activity.divide(1000) == [Allowance { up: 449, down: 50 }, Allowance { up: 50, down: 449 }]
}

test "two small rounds outweigh a long history of large ones" {
  var activity = Activity.new(2)
  for _ in 0..50 { activity.record(adds([1_000_000_000, 0])) }
  for _ in 0..2 { activity.record(adds([0, 1])) }
  shares = activity.divide(1000)
  expect shares[1].up > 2 * shares[0].up
}

test "a round in which nothing moved changes nothing" {
  var activity = Activity.new(2)
  activity.record(adds([5, 0]))
  before = activity.divide(1000)
  activity.record(adds([0, 0]))
  expect activity.divide(1000) == before
}

test "only rounding is lost from a budget" (rounds: List<[Allowance; 3]>, budget: Amount) {
  var activity = Activity.new(3)
  for needs in rounds { activity.record(needs) }
  dealt = activity.divide(budget).sum(allowance => allowance.up + allowance.down)
  expect budget - 6 < dealt <= budget
}

test "the largest needs and budget fit, with the most threads" {
  most = Int.max_value()
  var activity = Activity.new(max_threads)
  activity.record(List.filled(max_threads, Allowance { up: most, down: most }))
  expect activity.divide(most).all(allowance => allowance.up == most / 512)
}
