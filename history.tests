test "a history has just the milestones that were recorded, in any order" (
  rising: List<i8>,
  later: List<i8>,
) {
  milestones = Set.of(rising.sorted() + later).keys()
  var history = History.new()
  for milestone in milestones {
    history.record(Fired { milestone, amount: 1, total: milestone })
  }

  for number in -128..128 { expect history.has(number) == milestones.has(i8(number)) }
}

test "milestones that fire in rising order aren't hashed" {
  var history = History.new()
  for milestone in -5..5 {
    history.record(Fired { milestone, amount: 1, total: milestone })
  }

  expect history.others.is_empty()
}
