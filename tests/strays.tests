// Tests that a counter is refused under any `with` but its own, and that it harms nothing there.

import milestones { Counters, Crossing }
import sim
import tasks

test "a pledge under the wrong `with` isn't credited to the campaign that's there" {
  sim.allow_panics(1)
  stray = with Counters = milestones.for_threads(4, id: tasks.Notify.new()) {
    milestones.open([1000], 100)
  }

  with Counters = milestones.for_threads(4, id: tasks.Notify.new()) {
    own = milestones.open([300], 100)
    expect tasks.isolated(() => stray.add(0, 500)) fails tasks.StopReport(_)
    expect own.total() == 0
    expect own.add(0, 300) == Crossing { milestones: [300], total: 300 }
  }
}

test "every other call is refused under the wrong `with`, and the campaign there stays open" {
  sim.allow_panics(8)
  stray = with Counters = milestones.for_threads(each(4, 3), id: tasks.Notify.new()) {
    milestones.open([1000], 100)
  }

  with Counters = milestones.for_threads(4, id: tasks.Notify.new()) {
    own = milestones.open([300], 100)
    _ = own.add(0, 5)
    expect tasks.isolated(() => stray.withdraw(0, 1)) fails tasks.StopReport(_)
    expect tasks.isolated(() => stray.bounds(0)) fails tasks.StopReport(_)
    expect tasks.isolated(() => stray.total()) fails tasks.StopReport(_)
    expect tasks.isolated(() => stray.revise([400], [300])) fails tasks.StopReport(_)
    expect tasks.isolated(() => stray.revise([50, 50], [])) fails tasks.StopReport(_)
    expect tasks.isolated(() => stray.listing()) fails tasks.StopReport(_)
    expect tasks.isolated(() => stray.report()) fails tasks.StopReport(_)
    expect tasks.isolated(() => stray.close()) fails tasks.StopReport(_)
    expect own.listing().pending == [300] and own.close() == 5
  }
}

test "a counter is refused under a `with` inside its own, and carries on afterward"
    with Counters = milestones.for_threads(4, id: tasks.Notify.new()) {
  sim.allow_panics(1)
  outer = milestones.open([1000], 100)
  _ = outer.add(0, 600)
  with Counters = milestones.for_threads(4, id: tasks.Notify.new()) {
    inner = milestones.open([300], 100)
    expect tasks.isolated(() => outer.add(0, 500)) fails tasks.StopReport(_)
    expect inner.total() == 0
  }

  expect outer.total() == 600
  expect outer.add(0, 400) == Crossing { milestones: [1000], total: 1000 }
}
