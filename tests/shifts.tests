// Tests that allowances settle on the traffic that a counter has now, however it was used before.

import milestones { Counters }
import random
import tasks
import ./campaigns { Campaign, Crowd, Shift }

// How many changes `max_spread` covers for each thread.
table Pledges | covered: Size {
  large       | 100
  medium      | 300
  small       | 2000
}

const spread_per_thread = 180_000

test "three changes in four are local, whichever threads were busy before" (
  crowd: Crowd,
  earlier: [Shift; 2],
  now: Shift,
  pledges: Pledges,
  seed: Int,
) {
  threads = crowd.threads
  max_spread = threads * spread_per_thread
  with Counters = milestones.for_threads(threads, id: tasks.Notify.new()) {
    var campaign = Campaign.open(goal: none, max_spread), rng = random.new(seed)

    // Larger amounts make a long history quickly.
    for shift in earlier {
      _ = campaign.work_shift(shift, max_spread / 50, 2000, edit rng)
    }

    // While the old shares are fading, as many as a fifth of these may visit the coordinator.
    changes = 5000 + 200 * threads
    cost = campaign.work_shift(now, spread_per_thread / pledges.covered, changes, edit rng)
    expect cost.visits < changes / 4 + cost.hover_limit
  }
}

test "short of a milestone, 19 changes in 20 are local, whichever way the total is going" (
  crowd: Crowd,
  now: Shift,
  pledges: Pledges,
  seed: Int,
) {
  threads = crowd.threads
  start = if now.may_hover() { each(-1, 0, threads * spread_per_thread) } else { 0 }
  with Counters = milestones.for_threads(threads, id: tasks.Notify.new()) {
    // That's at least 500 changes away for each thread.
    goal = start + 5 * threads * spread_per_thread
    var campaign = Campaign.open(goal, Int.max_value(), start), rng = random.new(seed)
    changes = 5000 + 200 * threads
    cost = campaign.work_shift(now, spread_per_thread / pledges.covered, changes, edit rng)
    expect cost.visits < changes / 20 + cost.hover_limit
  }
}
