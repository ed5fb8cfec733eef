// Tests that quick bounds stop at zero, and then of what that costs.

import milestones { Bounds, Counters, Crossing, Threads }
import random
import tasks
import ./campaigns { Campaign, Shift, changes_that_visited }

// A test has this many threads, unless it has a `with` of its own.
const usual_threads = 4

with Counters = milestones.for_threads(usual_threads, id: tasks.Notify.new())

// The low end of a total that has never been below zero.

test "bounds stop at zero from the moment that a counter is opened" {
  var campaign = Campaign.open()
  for reader in 0..usual_threads { expect campaign.read(reader) == Bounds { low: 0, high: 0 } }
  campaign.take_turns(10, 100)
  expect campaign.counter.total() == 1000
}

test "bounds stop at zero as other threads refund every pledge" {
  var campaign = Campaign.open()
  for thread in 0..usual_threads { campaign.change(thread, 25) }
  offset = each(1..usual_threads)
  for thread in 0..usual_threads {
    campaign.change(thread + offset, -25)
    for reader in 0..usual_threads { _ = campaign.read(reader) }
  }

  expect campaign.total == 0 and campaign.counter.total() == 0
}

test "bounds stop at zero as a stored total is refunded" {
  var campaign = Campaign.open(start: 300)
  campaign.take_turns(-10, 30)
  expect campaign.counter.total() == 0
}

test "bounds stop at zero after a milestone has fired and another is announced" {
  var campaign = Campaign.open(goal: 500)
  expect campaign.counter.add(0, 600) == Crossing { milestones: [500], total: 600 }
  campaign.counter.withdraw(1, 590)
  campaign.total = 10
  expect campaign.counter.revise(announce: [50_000]) == 10
  campaign.take_turns(10, 20)
  expect campaign.counter.add(0, 49_790) == Crossing { milestones: [50_000], total: 50_000 }
}

test "reads stay exact after a total or a revision, however many refunds came before" {
  var campaign = Campaign.open()
  campaign.hover(each(50, 100, 1000), pairs: 1)
  expect each(campaign.counter.total(), campaign.counter.revise()) == 0
  for reader in 0..usual_threads {
    for _ in 0..100 { expect campaign.read(reader) == Bounds { low: 0, high: 0 } }
  }
}

// The low end of one that has.

test "bounds still contain a total that's below zero" {
  var campaign = Campaign.open(start: each(-300, 0, 300))
  campaign.take_turns(-10, 100)
  expect campaign.total < 0 and campaign.counter.total() == campaign.total
}

test "bounds stop at zero again as soon as the total is back" {
  var campaign = Campaign.open(start: each(-50_000, -1000, -1, 0, 300))
  for _ in 0..2 {
    campaign.take_turns(-10, 40)
    campaign.take_turns(10, (200 - campaign.total) / 10)
  }

  expect Counters.start_gather never called
}

test "bounds stop at zero again each time that a refund gets ahead of its pledge" {
  var campaign = Campaign.open()
  for _ in 0..10 {
    campaign.take_turns(-25, 1)
    campaign.take_turns(25, 1)
  }

  campaign.take_turns(10, 2000)
}

test "refunds near a milestone don't count against a total that was once below zero" {
  var campaign = Campaign.open(goal: 1000, max_spread: 1_000_000, start: -10)
  _ = campaign.counter.revise(announce: [1_000_000])
  campaign.take_turns(10, 99)
  campaign.hover(500, pairs: 2)
  campaign.take_turns(10, 100)
}

test "a total that keeps crossing zero stays local, and is fenced again once it has risen clear" {
  var campaign = Campaign.open(start: -5)
  for _ in 0..2 {
    cost = campaign.cost()
    for turn in 0..20_000 {
      campaign.change(turn, if turn % 2 == 0 { 10 } else { -10 })
      _ = campaign.read_across_zero(turn)
    }

    expect campaign.cost() - cost < 1000

    campaign.change(0, 30_005)
    campaign.take_turns(-10, 3000)
    expect campaign.total == 0
    campaign.take_turns(-5, 1)
  }
}

test "one dip doesn't spoil the low end, after refunds that nobody read" {
  var campaign = Campaign.open()
  campaign.hover(each(100, 1000), pairs: 1)
  campaign.change(1, -10)
  expect campaign.counter.total() == -10
  campaign.change(0, 10)
  campaign.take_turns(10, 1000, readers: :its_own_thread)
  expect campaign.counter.total() == 10_000
}

test "a deep dip or a negative start doesn't spoil the low end"
    with Counters = milestones.for_threads(16, id: tasks.Notify.new()) {
  (start, pledges, total) = each((0, 10_000, 95_000), (-50_000, 20_000, 150_000))
  var campaign = Campaign.open(10_000_000, 100_000, start)
  if start == 0 { campaign.change(0, -5000) }
  campaign.take_turns(10, pledges, readers: :its_own_thread)
  expect campaign.counter.total() == total
}

// The total goes this far from zero, and stays for some pledges and their refunds.
data Stay { distance: u8, pledges: u8, is_read: Bool }

fn Campaign.stay(edit self, stay: Stay, edit rng: random.Rng, is_below: Bool) {
  level = if is_below { -20 - 10 * Int(stay.distance) } else { 10 * Int(stay.distance) }
  var changes = List.filled((level - @total).abs() / 10, if level < @total { -10 } else { 10 })
  for _ in 0..stay.pledges { changes.extend([10, -10]) }
  for change in changes {
    @change(rng.below(256), change)
    if stay.is_read { _ = @read(rng.below(256)) }
  }
}

type FewDips = Int where 1 <= it <= 10

test "ten dips don't spoil the low end, however long each stay is, and whenever it's read" (
  threads: Threads,
  dips: FewDips,
  stays: [(Stay, Stay); 10],
  seed: Int,
) {
  with Counters = milestones.for_threads(threads, id: tasks.Notify.new()) {
    var campaign = Campaign.open(max_spread: each(10_000, 2_000_000)), rng = random.new(seed)
    for (above, below) in stays[..dips] {
      campaign.stay(above, edit rng, is_below: false)
      campaign.stay(below, edit rng, is_below: true)
    }

    campaign.take_turns(10, 1000, readers: :its_own_thread)
  }
}

// What it costs while a campaign is young.

test "reads are cheap early in a campaign, with or without refunds" {
  has_refunds = each(false, true)
  var campaign = Campaign.open(goal: 100_000_000, max_spread: 1_000_000)
  for turn in 1..=50_000 {
    campaign.change(turn, if has_refunds and turn % 10 == 0 { -10 } else { 10 })
    _ = campaign.read(turn)
  }

  expect campaign.cost() < 500 and Counters.peek.calls.size < 100
  expect campaign.counter.total() == if has_refunds { 400_000 } else { 500_000 }
}

test "a thread that only reads has cheap reads and no gather, however late it starts" {
  unread = each(0, 5000)
  var campaign = Campaign.open(goal: 100_000_000, max_spread: 1_000_000)
  for turn in 1..=10_000 {
    campaign.change(turn % 3, if turn % 10 == 0 { -10 } else { 10 })
    if turn > unread { _ = campaign.read(3) }
  }

  // It takes 16 reads to earn a window.
  expect Counters.start_gather never called and Counters.peek.calls.size <= 16
}

// Thread 0 makes every refund, and the others take turns to pledge.
fn Campaign.refund_from_one_thread(edit self, changes: Size, refund_every: Size, is_read: Bool) {
  var pledges = 0
  for turn in 1..=changes {
    is_refund = turn % refund_every == 0
    thread = if is_refund { 0 } else { 1 + pledges % (@threads - 1) }
    @change(thread, if is_refund { -10 } else { 10 })
    if not is_refund { pledges += 1 }
    if is_read { _ = @read(thread) }
  }
}

test "a young campaign is cheap when one thread makes all the refunds" {
  (threads, changes, limit) = each((64, 5000, 600), (256, 50_000, 2500))
  with Counters = milestones.for_threads(threads, id: tasks.Notify.new()) {
    var campaign = Campaign.open(goal: 100_000_000, max_spread: 100_000_000)
    campaign.refund_from_one_thread(changes, refund_every: 10, is_read: true)
    expect campaign.cost() < limit and campaign.counter.total() == 8 * changes
  }
}

test "a young campaign is cheap when any thread may refund, three changes in ten"
    with Counters = milestones.for_threads(256, id: tasks.Notify.new()) {
  var campaign = Campaign.open(goal: 100_000_000, max_spread: 1_000_000_000)
  var rng = random.new(each(0..20))
  for _ in 0..50_000 {
    thread = rng.below(256)
    amount = rng.between(5, 15)
    is_refund = rng.below(10) < 3 and amount <= campaign.total
    campaign.change(thread, if is_refund { -amount } else { amount })
    _ = campaign.read(thread)
  }

  expect campaign.cost() < 2500
}

test "a campaign that starts at 0, is half refunds and is read costs what README.md says"
    with Counters = milestones.for_threads(16, id: tasks.Notify.new()) {
  shift = Shift { first: 0, busy: :several, refunds: :half, reading: :always }
  visits = List.filled_by(200, seed => {
    var campaign = Campaign.open(goal: 100_000_000, max_spread: 100_000_000), rng = random.new(seed)
    campaign.work_shift(shift, 90, 3000, edit rng).visits
  })

  expect visits.sum() / visits.size < 1000 and visits.all(count => count <= 2200)
}

// What it costs while a total hovers.

test "a total that hovers at zero stays local if nobody reads it, and its next read is good" {
  var campaign = Campaign.open(goal: each(5000, 1_000_000), max_spread: 100_000)
  campaign.hover(1000, pairs: 2)
  cost = campaign.cost()
  campaign.hover(1000, pairs: 2)
  expect campaign.cost() - cost < 200

  // One gather puts the fence back up.
  campaign.take_turns(10, 100)
  expect Counters.start_gather.calls.size == 1
}

test "while a total that hovers at zero is being read, no read takes a gather" {
  // Under the narrow spread, no reader is given a window.
  var campaign = Campaign.open(max_spread: each(500, 10_000))
  for _ in 0..1000 {
    campaign.hover(1, pairs: 1)
    _ = campaign.read(3)
  }

  expect Counters.start_gather never called
}

test "a total that hovers at 100 changes for each thread is cheap when one makes all the refunds" {
  threads: Threads = each(16, 64, 256)
  with Counters = milestones.for_threads(threads, id: tasks.Notify.new()) {
    var campaign = Campaign.open(goal: 100_000_000, max_spread: 100_000_000, start: 1000 * threads)
    campaign.refund_from_one_thread(100_000, refund_every: 2, is_read: each(true, false))
    expect campaign.counter.report().visits <= 5000 and campaign.counter.total() == 1000 * threads
  }
}

// These are in changes for each thread.
table Limits    | goal: Size | max_spread: Size {
  near_goal     | 500        | 500
  wide_spread   | 40_000     | 40_000
  narrow_spread | 1_000_000  | 500
}

// The first few threads make the refunds, and the rest pledge. Each keeps its turn for `burst`.
data Desk { refunders: u8, burst: u8, is_read: Bool, limits: Limits }

test "19 changes in 20 are local while a total hovers, however many threads make the refunds" (
  desk: Desk,
  is_below_zero: Bool,
  seed: Int,
) {
  set_time_limit(120s)
  threads: Threads = each(4, 64, 256)
  refunders = 1 + desk.refunders % (threads - 1)
  start = threads * if is_below_zero { -1000 } else { 1000 }
  pairs = 1000 + 150 * threads
  with Counters = milestones.for_threads(threads, id: tasks.Notify.new()) {
    goal = start + 10 * threads * desk.limits.goal
    var campaign = Campaign.open(goal, 10 * threads * desk.limits.max_spread, start)
    var rng = random.new(seed), pledger = 0, refunder = 0
    for turn in 0..pairs {
      if turn % (1 + Int(desk.burst)) == 0 {
        pledger = refunders + rng.below(threads - refunders)
        refunder = rng.below(refunders)
      }

      campaign.change(pledger, 10)
      campaign.change(refunder, -10)
      if desk.is_read { _ = campaign.read(rng.below(threads)) }
    }

    expect changes_that_visited() <= 2 * pairs / 20 and Counters.peek.calls.size <= pairs / 5
  }
}
