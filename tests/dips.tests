// Tests that quick bounds stop at zero again as soon as a total is back from below it.

import milestones { Counters, Threads }
import random
import tasks
import ./campaigns { Campaign }

test "one dip doesn't spoil the low end, after refunds that nobody read"
    with Counters = milestones.for_threads(4, id: tasks.Notify.new()) {
  var campaign = Campaign.open()
  campaign.hover(each(100, 1000), pairs: 1)
  campaign.change(1, -10)
  expect campaign.counter.total() == -10
  campaign.change(0, 10)
  campaign.take_turns(10, 1000, readers: :its_own_thread)
  expect campaign.counter.total() == 10_000
}

test "nor does a deep one, or a negative start"
    with Counters = milestones.for_threads(16, id: tasks.Notify.new()) {
  (start, pledges, total) = each((0, 10_000, 95_000), (-50_000, 20_000, 150_000))
  var campaign = Campaign.open(10_000_000, 100_000, start)
  if start == 0 { campaign.change(0, -5000) }
  campaign.take_turns(10, pledges, readers: :its_own_thread)
  expect campaign.counter.total() == total
}

// The total goes this far from zero, and stays for some pledges and their refunds.
data Stay { distance: u8, pledges: u8, is_read: Bool }

fn Campaign.stay(edit self, stay: Stay, edit rng: random.Rng, is_below: Bool) {
  level = if is_below { -20 - 10 * Int(stay.distance) } else { 10 * Int(stay.distance) }
  var changes = List.filled((level - @total).abs() / 10, if level < @total { -10 } else { 10 })
  for _ in 0..stay.pledges { changes.extend([10, -10]) }
  for change in changes {
    @change(rng.below(256), change)
    if stay.is_read { _ = @read(rng.below(256)) }
  }
}

type FewDips = Int where 1 <= it <= 10

test "nor do ten dips, however long the total stays on either side, and whenever it's read" (
  threads: Threads,
  dips: FewDips,
  stays: [(Stay, Stay); 10],
  seed: Int,
) {
  with Counters = milestones.for_threads(threads, id: tasks.Notify.new()) {
    var campaign = Campaign.open(max_spread: each(10_000, 2_000_000)), rng = random.new(seed)
    for (above, below) in stays[..dips] {
      campaign.stay(above, edit rng, is_below: false)
      campaign.stay(below, edit rng, is_below: true)
    }

    campaign.take_turns(10, 1000, readers: :its_own_thread)
  }
}
