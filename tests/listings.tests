// Tests of what a listing has, and that taking one disturbs nothing.

import milestones { Counters, Fired, Listing }
import sim
import tasks

test "a listing has the pending milestones, and the addition that reached each fired one"
    with Counters = milestones.for_threads(4, id: tasks.Notify.new()) {
  raised = milestones.open([900, 300, 100, 200, 800], 10_000)
  expect raised.listing() == Listing { pending: [100, 200, 300, 800, 900], fired: [] }

  _ = raised.add(0, 120)
  raised.withdraw(1, 70)
  _ = raised.add(2, 260)
  expect raised.listing() == Listing {
    pending: [800, 900],
    fired: [
      Fired { milestone: 100, amount: 120, total: 120 },
      Fired { milestone: 200, amount: 260, total: 310 },
      Fired { milestone: 300, amount: 260, total: 310 },
    ],
  }
}

test "a milestone is listed even if its thread is stopped before acting on it"
    with Counters = milestones.for_threads(4, id: tasks.Notify.new()) {
  sim.allow_panics(1)
  raised = milestones.open([1000], 10_000)
  expect tasks.isolated(() => {
    if raised.add(0, 1200) is not none { panic("stopped") }
  }) fails tasks.StopReport(_)

  expect raised.listing().fired == [Fired { milestone: 1000, amount: 1200, total: 1200 }]
}

test "a listing takes no gather, and recalls no allowance"
    with Counters = milestones.for_threads(4, id: tasks.Notify.new()) {
  raised = milestones.open([5000], 10_000)
  for thread in 0..4 { _ = raised.add(thread, 1) }
  before = raised.report()
  expect before.allowances.all(allowance => allowance.up > 0)
  _ = raised.listing()
  expect raised.report() == before
}
