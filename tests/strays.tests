// Tests that a counter is refused under any `with` but its own, and that it harms nothing there.

import milestones { Counters, Crossing }
import sim
import tasks

test "a pledge under the wrong `with` isn't credited to the campaign that's there" {
  sim.allow_panics(1)
  stray = with Counters = milestones.for_threads(4, id: tasks.Notify.new()) {
    milestones.open([1000], 100)
  }

  with Counters = milestones.for_threads(4, id: tasks.Notify.new()) {
    own = milestones.open([300], 100)
    expect tasks.isolated(() => stray.add(0, 500)) fails tasks.StopReport(_)
    expect own.total() == 0
    expect own.add(0, 300) == Crossing { milestones: [300], total: 300 }
  }
}
