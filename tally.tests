test "the addition that lands on a milestone fires it" {
  var tally = Tally.new([100], 0)
  expect tally.change(99) is none
  expect tally.change(1) == Crossing { milestones: [100], total: 100 }
  expect tally.change(1) is none
}

test "one addition can fire several milestones, which may be listed in any order" {
  var tally = Tally.new([300, 100, 200], 0)
  expect tally.change(250) == Crossing { milestones: [100, 200], total: 250 }
  expect tally.next_milestone() == 300
}

test "a milestone doesn't fire again after a withdrawal" {
  var tally = Tally.new([100], 0)
  expect tally.change(100) is not none
  expect tally.change(-60) is none
  expect tally.change(60) is none
}

test "a milestone that could never fire is refused" {
  expect Tally.new([20, 10, 20], 0) fails :repeated(20)
  expect Tally.new([20, 10], 10) fails :already_reached(10)
  expect Tally.new([-5], -6) succeeds
}

test "a change that would overflow is refused, and changes nothing" {
  var high = Tally.new([Int.max_value()], 1)
  expect high.change(Int.max_value()) fails Overflow {}
  expect high.total == 1 and high.fired == 0

  var low = Tally.new([], Int.min_value())
  expect low.change(-1) fails Overflow {}
}

test "the ceiling stops short of the next milestone, or at the end of Int" {
  expect Tally.new([100], 90).ceiling() == 99
  expect Tally.new([100], 99).ceiling() == 99
  expect Tally.new([], 0).ceiling() == Int.max_value()
}
