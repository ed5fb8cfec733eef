// Tests that quick bounds stop at zero, and what that costs.

import milestones { Bounds, Counters, Crossing }
import tasks
import ./campaigns { Campaign }

const threads = 4

with Counters = milestones.for_threads(threads, id: tasks.Notify.new())

test "bounds stop at zero from the moment that a counter is opened" {
  var campaign = Campaign.open()
  for reader in 0..threads { expect campaign.read(reader) == Bounds { low: 0, high: 0 } }
  campaign.take_turns(10, 100)
  expect campaign.counter.total() == 1000
}

test "they stop at zero as other threads refund every pledge" {
  var campaign = Campaign.open()
  for thread in 0..threads { campaign.change(thread, 25) }
  offset = each(1..threads)
  for thread in 0..threads {
    campaign.change(thread + offset, -25)
    for reader in 0..threads { _ = campaign.read(reader) }
  }

  expect campaign.total == 0 and campaign.counter.total() == 0
}

test "they stop at zero as a stored total is refunded" {
  var campaign = Campaign.open(start: 300)
  campaign.take_turns(-10, 30)
  expect campaign.counter.total() == 0
}

test "they stop at zero after a milestone has fired and another is announced" {
  var campaign = Campaign.open(goal: 500)
  expect campaign.counter.add(0, 600) == Crossing { milestones: [500], total: 600 }
  campaign.counter.withdraw(1, 590)
  campaign.total = 10
  expect campaign.counter.revise(announce: [50_000]) == 10
  campaign.take_turns(10, 20)
  expect campaign.counter.add(0, 49_790) == Crossing { milestones: [50_000], total: 50_000 }
}

test "reads are cheap early in a campaign, with or without refunds" {
  has_refunds = each(false, true)
  var campaign = Campaign.open(goal: 100_000_000, max_spread: 1_000_000)
  for turn in 1..=50_000 {
    campaign.change(turn, if has_refunds and turn % 10 == 0 { -10 } else { 10 })
    _ = campaign.read(turn)
  }

  expect campaign.cost() < 500 and Counters.peek.calls.size < 100
  expect campaign.counter.total() == if has_refunds { 400_000 } else { 500_000 }
}

test "so are those of a thread that only reads, which take no gather however late they start" {
  unread = each(0, 5000)
  var campaign = Campaign.open(goal: 100_000_000, max_spread: 1_000_000)
  for turn in 1..=10_000 {
    campaign.change(turn % 3, if turn % 10 == 0 { -10 } else { 10 })
    if turn > unread { _ = campaign.read(3) }
  }

  // It takes 16 reads to earn a window.
  expect Counters.start_gather never called and Counters.peek.calls.size <= 16
}

test "a total that hovers at zero stays local if nobody reads it, and its next read is good" {
  var campaign = Campaign.open(goal: each(5000, 1_000_000), max_spread: 100_000)
  campaign.hover(1000, pairs: 2)
  cost = campaign.cost()
  campaign.hover(1000, pairs: 2)
  expect campaign.cost() - cost < 200

  // One gather puts the fence back up.
  campaign.take_turns(10, 100)
  expect Counters.start_gather.calls.size == 1
}

test "while a total that hovers at zero is being read, no read takes a gather" {
  // Under the narrow spread, no reader is given a window.
  var campaign = Campaign.open(max_spread: each(500, 10_000))
  for _ in 0..1000 {
    campaign.hover(1, pairs: 1)
    _ = campaign.read(3)
  }

  expect Counters.start_gather never called
}

test "bounds still contain a total that's below zero" {
  var campaign = Campaign.open(start: each(-300, 0, 300))
  campaign.take_turns(-10, 100)
  expect campaign.total < 0 and campaign.counter.total() == campaign.total
}

test "they stop at zero again as soon as the total is back" {
  var campaign = Campaign.open(start: each(-50_000, -1000, -1, 0, 300))
  for _ in 0..2 {
    campaign.take_turns(-10, 40)
    campaign.take_turns(10, (200 - campaign.total) / 10)
  }

  expect Counters.start_gather never called
}

test "so they do each time that a refund gets ahead of its pledge" {
  var campaign = Campaign.open()
  for _ in 0..10 {
    campaign.take_turns(-25, 1)
    campaign.take_turns(25, 1)
  }

  campaign.take_turns(10, 2000)
}

test "refunds near a milestone don't count against a total that was once below zero" {
  var campaign = Campaign.open(goal: 1000, max_spread: 1_000_000, start: -10)
  _ = campaign.counter.revise(announce: [1_000_000])
  campaign.take_turns(10, 99)
  campaign.hover(500, pairs: 2)
  campaign.take_turns(10, 100)
}

test "a total that keeps crossing zero stays local, and is fenced again once it has risen clear" {
  var campaign = Campaign.open(start: -5)
  for _ in 0..2 {
    cost = campaign.cost()
    for turn in 0..20_000 {
      campaign.change(turn, if turn % 2 == 0 { 10 } else { -10 })
      _ = campaign.read_across_zero(turn)
    }

    expect campaign.cost() - cost < 1000

    campaign.change(0, 30_005)
    campaign.take_turns(-10, 3000)
    expect campaign.total == 0
    campaign.take_turns(-5, 1)
  }
}

test "reads stay exact after a total or a revision, however many refunds came before" {
  var campaign = Campaign.open()
  campaign.hover(each(50, 100, 1000), pairs: 1)
  expect each(campaign.counter.total(), campaign.counter.revise()) == 0
  for reader in 0..threads {
    for _ in 0..100 { expect campaign.read(reader) == Bounds { low: 0, high: 0 } }
  }
}
