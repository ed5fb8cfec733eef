// Tests that changes and reads stay local near zero, whichever threads make the refunds.

import milestones { Counters, Threads }
import random
import tasks
import ./campaigns { Campaign, changes_that_visited }

// Thread 0 makes every refund, and the others take turns to pledge.
fn Campaign.refund_from_one_thread(edit self, changes: Size, refund_every: Size, is_read: Bool) {
  var pledges = 0
  for turn in 1..=changes {
    is_refund = turn % refund_every == 0
    thread = if is_refund { 0 } else { 1 + pledges % (@threads - 1) }
    @change(thread, if is_refund { -10 } else { 10 })
    if not is_refund { pledges += 1 }
    if is_read { _ = @read(thread) }
  }
}

test "a young campaign is cheap when one thread makes all the refunds" {
  (threads, changes, limit) = each((64, 5000, 600), (256, 50_000, 2500))
  with Counters = milestones.for_threads(threads, id: tasks.Notify.new()) {
    var campaign = Campaign.open(goal: 100_000_000, max_spread: 100_000_000)
    campaign.refund_from_one_thread(changes, refund_every: 10, is_read: true)
    expect campaign.cost() < limit and campaign.counter.total() == 8 * changes
  }
}

test "so is a total that hovers at 100 changes for each thread" {
  threads: Threads = each(16, 64, 256)
  with Counters = milestones.for_threads(threads, id: tasks.Notify.new()) {
    var campaign = Campaign.open(goal: 100_000_000, max_spread: 100_000_000, start: 1000 * threads)
    campaign.refund_from_one_thread(100_000, refund_every: 2, is_read: each(true, false))
    expect campaign.counter.report().visits <= 5000 and campaign.counter.total() == 1000 * threads
  }
}

test "so is a young campaign in which any thread may refund, three changes in ten"
    with Counters = milestones.for_threads(256, id: tasks.Notify.new()) {
  var campaign = Campaign.open(goal: 100_000_000, max_spread: 1_000_000_000)
  var rng = random.new(each(0..20))
  for _ in 0..50_000 {
    thread = rng.below(256)
    amount = rng.between(5, 15)
    is_refund = rng.below(10) < 3 and amount <= campaign.total
    campaign.change(thread, if is_refund { -amount } else { amount })
    _ = campaign.read(thread)
  }

  expect campaign.cost() < 2500
}

// These are in changes for each thread.
table Limits    | goal: Size | max_spread: Size {
  near_goal     | 500        | 500
  wide_spread   | 40_000     | 40_000
  narrow_spread | 1_000_000  | 500
}

// The first few threads make the refunds, and the rest pledge. Each keeps its turn for `burst`.
data Desk { refunders: u8, burst: u8, is_read: Bool, limits: Limits }

test "19 changes in 20 are local while it hovers, however many threads make the refunds" (
  desk: Desk,
  is_below_zero: Bool,
  seed: Int,
) {
  set_time_limit(120s)
  threads: Threads = each(4, 64, 256)
  refunders = 1 + desk.refunders % (threads - 1)
  start = threads * if is_below_zero { -1000 } else { 1000 }
  pairs = 1000 + 150 * threads
  with Counters = milestones.for_threads(threads, id: tasks.Notify.new()) {
    goal = start + 10 * threads * desk.limits.goal
    var campaign = Campaign.open(goal, 10 * threads * desk.limits.max_spread, start)
    var rng = random.new(seed), pledger = 0, refunder = 0
    for turn in 0..pairs {
      if turn % (1 + Int(desk.burst)) == 0 {
        pledger = refunders + rng.below(threads - refunders)
        refunder = rng.below(refunders)
      }

      campaign.change(pledger, 10)
      campaign.change(refunder, -10)
      if desk.is_read { _ = campaign.read(rng.below(threads)) }
    }

    expect changes_that_visited() <= 2 * pairs / 20 and Counters.peek.calls.size <= pairs / 5
  }
}
