test "the addition that lands on a milestone fires it" {
  var tally = Tally.new([100], 0)
  expect tally.change(99) is none
  expect tally.change(1) == Crossing { milestones: [100], total: 100 }
  expect tally.change(1) is none
}

test "one addition can fire several milestones, which may be listed in any order" {
  var tally = Tally.new([300, 100, 200], 0)
  expect tally.change(250) == Crossing { milestones: [100, 200], total: 250 }
  expect tally.next_milestone() == 300
}

test "a milestone doesn't fire again after a withdrawal" {
  var tally = Tally.new([100], 0)
  expect tally.change(100) is not none
  expect tally.change(-60) is none
  expect tally.change(60) is none
}

test "a milestone that could never fire is refused" {
  expect Tally.new([20, 10, 20], 0) fails :repeated(20)
  expect Tally.new([20, 10], 10) fails :already_reached(10)
  expect Tally.new([-5], -6) succeeds
}

test "a change that would overflow is refused, and changes nothing" {
  var high = Tally.new([Int.max_value()], 1)
  expect high.change(Int.max_value()) fails Overflow {}
  expect high.total == 1 and high.fired().is_empty()

  var low = Tally.new([], Int.min_value())
  expect low.change(-1) fails Overflow {}
}

test "the ceiling stops short of the next milestone, or at the end of Int" {
  expect Tally.new([100], 90).ceiling() == 99
  expect Tally.new([100], 99).ceiling() == 99
  expect Tally.new([], 0).ceiling() == Int.max_value()
}

test "a revision announces and drops in any order, and leaves the other milestones alone" {
  var tally = Tally.new([10, 20, 30, 40, 50, 60], 0)
  _ = tally.change(10)
  tally.revise(Revision.new([55, 25, 35], [50, 30]))
  expect tally.pending() == [20, 25, 35, 40, 55, 60] and tally.total == 10
}

test "a refusal has the lowest number at fault and the first reason that fits, and changes nothing" {
  var tally = Tally.new([10, 30, 50], 0)
  _ = tally.change(30)
  _ = tally.change(-10)
  before = tally.listing()
  expect tally.revise(Revision.new([10, 10], [])) fails :listed_twice(10)
  expect tally.revise(Revision.new([], [50, 50])) fails :listed_twice(50)
  expect tally.revise(Revision.new([40], [40])) fails :listed_twice(40)
  expect tally.revise(Revision.new([60, 60, 10], [])) fails :fired(10)
  expect tally.revise(Revision.new([21], [30])) fails :fired(30)
  expect tally.revise(Revision.new([20], [15])) fails :not_pending(15)
  expect tally.revise(Revision.new([50, 40], [60])) fails :already_pending(50)
  expect tally.revise(Revision.new([30, 20], [50])) fails :reached(20)
  expect tally.listing() == before
}

test "milestones can be announced at the ends of Int" {
  (least, most) = (Int.min_value(), Int.max_value())
  var tally = Tally.new([], least)
  expect tally.revise(Revision.new([least], [])) fails :reached(_)
  tally.revise(Revision.new([most, least + 1], []))
  expect tally.ceiling() == least and tally.pending() == [least + 1, most]
}

test "each reason for a refusal can be printed" {
  expect "{BadRevision.listed_twice(5)}" == "the milestone 5 is listed twice"
  expect "{BadRevision.fired(5)}" == "the milestone 5 has fired"
  expect "{BadRevision.not_pending(5)}" == "the milestone 5 isn't pending"
  expect "{BadRevision.already_pending(5)}" == "the milestone 5 is pending already"
  expect "{BadRevision.reached(5)}" == "the milestone 5 is reached already"
}
