// Tests of announcing, moving and dropping milestones while a counter is in use.

import cores
import milestones { Counter, Counters, Crossing, Fired, Listing }
import sim
import tasks
import ./campaigns { add_ones }

with Counters = milestones.for_threads(4, id: tasks.Notify.new())

fn campaign(goals: [Int]) -> Counter { milestones.open(goals, max_spread: 10_000) }

test "what threads have added privately counts toward whether a milestone is reached" {
  raised = campaign([1_000_000])
  for step in 0..100 { _ = raised.add(step, 100) }
  if each(true, false) {
    expect raised.revise(announce: [10_000]) fails :reached(10_000)
  }

  expect raised.revise(announce: [10_001]) == 10_000
  expect raised.report().next_milestone == 10_001
  expect raised.add(each(0..4), 1) == Crossing { milestones: [10_001], total: 10_001 }
}

test "a milestone can be moved, or dropped and then announced again" {
  raised = campaign([500, 2000])
  _ = raised.add(0, 400)
  expect raised.revise(announce: [800, 700], drop: [500]) == 400
  expect raised.add(1, 200) is none
  expect raised.add(2, 300) == Crossing { milestones: [700, 800], total: 900 }
  expect raised.listing() == Listing {
    pending: [2000],
    fired: [700, 800].map(milestone => Fired { milestone, amount: 300, total: 900 }),
  }

  expect raised.revise(drop: [2000]) == 900 and raised.report().next_milestone is none
  expect raised.revise(announce: [2000]) == 900
  expect raised.add(3, 1100) == Crossing { milestones: [2000], total: 2000 }
}

test "after a withdrawal a fired milestone stays fired, and a new one may lie below it" {
  raised = campaign([1000])
  _ = raised.add(0, 1200)
  raised.withdraw(1, 900)
  expect raised.revise(announce: [1000]) fails :fired(1000)
  expect raised.revise(drop: [1000]) fails :fired(1000)
  expect raised.revise(announce: [1100, 600]) == 300
  expect raised.add(2, 850) == Crossing { milestones: [600, 1100], total: 1150 }
  expect raised.listing() == Listing {
    pending: [],
    fired: [
      Fired { milestone: 1000, amount: 1200, total: 1200 },
      Fired { milestone: 600, amount: 850, total: 1150 },
      Fired { milestone: 1100, amount: 850, total: 1150 },
    ],
  }

  raised.withdraw(3, 1150)
  expect raised.revise(announce: [600]) fails :fired(600)
  expect raised.revise(announce: [1100]) fails :fired(1100)
}

test "none of a refused revision is made, and a closed counter doesn't look at one" {
  raised = campaign([500, 900])
  _ = raised.add(0, 100)
  expect raised.revise(announce: [700, 900], drop: [500]) fails :already_pending(900)
  expect raised.revise(announce: [500], drop: [500]) fails :listed_twice(500)
  expect raised.revise(announce: [900], drop: [300]) fails :not_pending(300)
  expect raised.revise(announce: [900, 50], drop: [300]) fails :reached(50)
  expect raised.revise(announce: [50, 50]) fails :listed_twice(50)
  expect raised.revise([], []) == 100
  expect raised.add(1, 600) == Crossing { milestones: [500], total: 700 }

  _ = raised.close()
  expect raised.listing() fails milestones.Closed(_)
  expect raised.revise(announce: [50, 50]) fails milestones.Closed(_)
}

// What a thread was told.
type Told = added(Crossing?) | revised(Int) | refused(milestones.BadRevision)

test "a milestone that's moved as it's reached either fires or moves" {
  raised = campaign([1000])
  _ = raised.add(0, 999)
  told = simulate(only: [], () => cores.map([true, false], adds => {
    if adds { return Told.added(raised.add(1, 1)) }
    Told.revised(raised.revise([1500], [1000])) catch milestones.BadRevision(refusal) {
      :refused(refusal)
    }
  }))

  if told[0] == :added(none) {
    expect told[1] == :revised(999) and raised.listing() == Listing { pending: [1500], fired: [] }
  } else {
    expect told[0] == :added(Crossing { milestones: [1000], total: 1000 })
    expect told[1] == :refused(:fired(1000)) and raised.listing().pending.is_empty()
  }
}

test "additions are local again once the milestone just ahead is dropped" {
  has_refusal = each(false, true)
  gathers = [false, true].map(lists => {
    raised = campaign([1000])
    _ = raised.add(0, 999)
    _ = raised.revise(drop: [1000])
    if has_refusal { expect raised.revise(drop: [1000]) fails :not_pending(1000) }
    expect add_ones(raised, 100_000, threads: 4, lists) < 5000
    raised.report().gathers
  })

  expect gathers[0] == gathers[1]
}

test "the first addition after a refused revision is dealt an allowance" {
  raised = campaign([])
  _ = add_ones(raised, 4, threads: 4)
  expect raised.revise(announce: [4]) fails :reached(4)
  expect add_ones(raised, 1000, threads: 4) == 4
}

test "allowances shrink to fit a milestone that's announced, and grow when it's dropped" {
  raised = campaign([])
  _ = add_ones(raised, 4, threads: 4)
  _ = raised.revise(announce: [1000])
  _ = add_ones(raised, 4, threads: 4)
  expect 500 < raised.report().allowances.sum(allowance => allowance.up) < 1000 - 8

  _ = raised.revise(drop: [1000])
  _ = add_ones(raised, 4, threads: 4)
  expect raised.report().allowances.sum(allowance => allowance.up) > 5000
}
