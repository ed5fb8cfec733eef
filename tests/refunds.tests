// Tests that changes and reads stay local near zero, whichever threads make the refunds.

import milestones { Counters, Threads }
import tasks
import ./campaigns { Campaign, changes_that_visited }

// Thread 0 makes every refund, and the others take turns to pledge.
fn Campaign.play(edit self, threads: Threads, changes: Size, refund_every: Size, is_read: Bool) {
  var pledges = 0
  for turn in 1..=changes {
    is_refund = turn % refund_every == 0
    thread = if is_refund { 0 } else { 1 + pledges % (threads - 1) }
    @change(thread, if is_refund { -10 } else { 10 })
    if not is_refund { pledges += 1 }
    if is_read { _ = @read(thread) }
  }
}

test "a young campaign is cheap when one thread makes all the refunds" {
  (threads, changes, limit) = each((64, 5000, 600), (256, 50_000, 2500))
  with Counters = milestones.for_threads(threads, id: tasks.Notify.new()) {
    var campaign = Campaign.open(goal: 100_000_000, max_spread: 100_000_000)
    campaign.play(threads, changes, refund_every: 10, is_read: true)
    expect campaign.cost() < limit and campaign.counter.total() == 8 * changes
  }
}

test "so is a total that hovers at 100 changes for each thread" {
  threads: Threads = each(16, 64, 256)
  with Counters = milestones.for_threads(threads, id: tasks.Notify.new()) {
    var campaign = Campaign.open(goal: 100_000_000, max_spread: 100_000_000, start: 1000 * threads)
    campaign.play(threads, 100_000, refund_every: 2, is_read: each(true, false))
    expect campaign.counter.report().visits <= 5000 and campaign.counter.total() == 1000 * threads
  }
}
