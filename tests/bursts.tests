// Tests that changes and reads stay local when pledges come to one thread at a time.

import milestones { Counters, Crossing }
import tasks
import ./campaigns { Campaign, changes_that_visited }

test "most reads are local while bursts of pledges close in on a goal"
    with Counters = milestones.for_threads(256, id: tasks.Notify.new()) {
  var campaign = Campaign.open(goal: 1_280_000, max_spread: 1_280_000)
  for turn in 0..100_000 {
    campaign.change(turn / 1000, 10)
    _ = campaign.read(turn)
  }

  expect Counters.peek.calls.size <= 40_000 and changes_that_visited() <= 5000
  expect campaign.counter.total() == 1_000_000 and campaign.counter.listing().fired.is_empty()
  expect campaign.counter.add(0, 280_000) == Crossing { milestones: [1_280_000], total: 1_280_000 }
}
