// Tests of the answers, messages and reports that a site sees at the edges of each call.

import milestones { Allowance, Bounds, Counter, Counters, Crossing, Fired, Listing, Report }
import sim
import tasks

with Counters = milestones.for_threads(4, id: tasks.Notify.new())

// Returns how a call's failure prints.
fn message<E: Shown>(call: fn() fails E) -> Text {
  call() catch e { return "{e}" }
  panic("the call succeeded")
}

fn opening_message(goals: [Int]) -> Text {
  message(() => { _ = milestones.open(goals, 1000) })
}

test "opening names a reached milestone before a repeated one, and a revision does the opposite" {
  expect opening_message([30, 20, 30, 20]) == "the milestone 20 is listed twice"
  expect opening_message([20, 20, 0, -5]) == "the milestone -5 isn't above the starting total"
  expect opening_message([0, 0]) == "the milestone 0 isn't above the starting total"
  expect milestones.open([], 1000).revise(announce: [0, 0]) fails :listed_twice(0)
}

test "milestones at and below zero fire like any others" {
  counter = milestones.open([0, -50, 50], 1000, start: -100)
  expect counter.add(0, 49) is none
  expect counter.add(1, 51) == Crossing { milestones: [-50, 0], total: 0 }
  counter.withdraw(2, 1)
  expect counter.add(3, 1) is none
  expect counter.listing() == Listing {
    pending: [50],
    fired: [-50, 0].map(milestone => Fired { milestone, amount: 51, total: 0 }),
  }
}

test "a change of nothing fires nothing, just short of a milestone or at it" {
  counter = milestones.open([100], 1000)
  expect counter.add(0, 99) is none and counter.add(1, 0) is none
  counter.withdraw(2, 0)
  expect counter.total() == 99
  expect counter.add(3, 1) == Crossing { milestones: [100], total: 100 }
  expect counter.add(3, 0) is none
}

test "a total can reach the lowest Int but not pass it, and a counter closes only once" {
  counter = milestones.open([], 1000, start: Int.min_value() + 5)
  counter.withdraw(0, 5)
  expect message(() => counter.withdraw(1, 1)) == "the total would no longer fit in an Int"
  expect counter.total() == Int.min_value()
  expect counter.add(2, Int.max_value()) is none
  expect counter.close() == -1
  expect message(() => { _ = counter.close() }) == "the counter is closed"
}

test "a negative amount panics, and changes nothing" {
  sim.allow_panics(2)
  amount = each(-1, Int.min_value())
  counter = milestones.open([10], 1000)
  expect counter.add(0, 5) is none
  expect tasks.isolated(() => counter.add(1, amount)) fails tasks.StopReport(_)
  expect tasks.isolated(() => counter.withdraw(1, amount)) fails tasks.StopReport(_)
  expect counter.total() == 5
  expect counter.add(2, 5) == Crossing { milestones: [10], total: 10 }
}

// Returns the report of a counter that has no allowance out.
fn exact_report(next_milestone: Int, visits: Int, gathers: Int) -> Report {
  Report { next_milestone, allowances: List.filled(4, Allowance {}), visits, gathers }
}

test "with a spread of 0, every change is a visit and every read is exact" {
  counter = milestones.open([1000], 0)
  for turn in 0..10 {
    expect counter.add(turn, 10) is none
    total = 10 * (turn + 1)
    expect counter.bounds(turn) == Bounds { low: total, high: total }
  }

  expect counter.total() == 100
  expect counter.report() == exact_report(1000, visits: 10, gathers: 0)
}

test "a revision is never a visit, and takes a gather only while an allowance is out" {
  counter = milestones.open([1_000_000], 10_000)
  expect counter.revise() == 0
  expect counter.report() == exact_report(1_000_000, visits: 0, gathers: 0)

  expect counter.add(0, 10) is none
  report = counter.report()
  expect report.visits == 1 and report.gathers == 0
  expect report.allowances.map(it => it != Allowance {}) == [true, false, false, false]

  expect counter.revise(drop: [77]) fails :not_pending(77)
  expect counter.report() == exact_report(1_000_000, visits: 1, gathers: 1)
  expect counter.revise() == 10 and counter.total() == 10
  expect counter.report() == exact_report(1_000_000, visits: 1, gathers: 1)
}
