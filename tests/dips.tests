// Tests that quick bounds stop at zero again as soon as a total is back from below it.

import milestones { Counters }
import tasks
import ./campaigns { Campaign }

// The threads take turns to pledge, and each reads after its own.
fn Campaign.rise(edit self, pledges: Size) {
  for turn in 0..pledges {
    @change(turn, 10)
    _ = @read(turn)
  }
}

test "one dip doesn't spoil the low end, after refunds that nobody read"
    with Counters = milestones.for_threads(4, id: tasks.Notify.new()) {
  var campaign = Campaign.open()
  campaign.pass_back(each(100, 1000))
  campaign.change(1, -10)
  expect campaign.counter.total() == -10
  campaign.change(0, 10)
  campaign.rise(1000)
  expect campaign.counter.total() == 10_000
}

test "nor does a deep one, or a negative start"
    with Counters = milestones.for_threads(16, id: tasks.Notify.new()) {
  (start, pledges, total) = each((0, 10_000, 95_000), (-50_000, 20_000, 150_000))
  var campaign = Campaign.open(10_000_000, 100_000, start)
  if start == 0 { campaign.change(0, -5000) }
  campaign.rise(pledges)
  expect campaign.counter.total() == total
}
