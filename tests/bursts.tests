// Tests that changes and reads stay local when pledges come to one thread at a time.

import milestones { Counters, Crossing, Threads }
import random
import tasks
import ./campaigns { Campaign, changes_that_visited }

test "most reads are local while bursts of pledges close in on a goal"
    with Counters = milestones.for_threads(256, id: tasks.Notify.new()) {
  var campaign = Campaign.open(goal: 1_280_000, max_spread: 1_280_000)
  for turn in 0..100_000 {
    campaign.change(turn / 1000, 10)
    _ = campaign.read(turn)
  }

  expect Counters.peek.calls.size <= 40_000 and changes_that_visited() <= 5000
  expect campaign.counter.total() == 1_000_000 and campaign.counter.listing().fired.is_empty()
  expect campaign.counter.add(0, 280_000) == Crossing { milestones: [1_280_000], total: 1_280_000 }
}

table Burst | pledges: Size {
  single    | 1
  brief     | 30
  short     | 100
  medium    | 300
  long      | 1000
  longest   | 5000
}

// How many pledges in ten go to any thread, and not to the one that has the burst.
type Scattered = Int where 0 <= it <= 5

test "19 changes in 20 and 4 reads in 5 are local, however long the bursts are" (
  burst: Burst,
  scattered: Scattered,
  is_goal_near: Bool,
  seed: Int,
) {
  set_time_limit(120s)
  threads: Threads = each(4, 64, 256)

  // The goal ends up at least 100 changes away for each thread.
  max_spread = 3000 * threads
  changes = 200 * threads
  with Counters = milestones.for_threads(threads, id: tasks.Notify.new()) {
    var campaign = Campaign.open(if is_goal_near { max_spread } else { 100_000_000 }, max_spread)
    var rng = random.new(seed), busy = 0
    for turn in 0..changes {
      if turn % burst.pledges == 0 { busy = rng.below(threads) }
      campaign.change(if rng.below(10) < scattered { rng.below(threads) } else { busy }, 10)
      _ = campaign.read(rng.below(threads))
    }

    expect Counters.peek.calls.size <= changes / 5 and changes_that_visited() <= changes / 20
  }
}
