// Tests that allowances go where they're needed, so that few changes leave their own lock.

import milestones { Counter, Counters, Threads }
import random
import tasks

// Returns the percentage of all the allowances that one thread may add.
fn share(counter: Counter, thread: Size) -> Int {
  allowances = counter.report().allowances
  100 * allowances[thread].up / allowances.sum(allowance => allowance.up + allowance.down)
}

type Traffic = even | skewed | one_thread | bursts | withdrawals

fn Traffic.thread(self, threads: Threads, step: Int, edit rng: random.Rng) -> Size {
  match self {
    :even | :withdrawals => rng.below(threads)
    :skewed => rng.below(rng.below(threads) + 1)
    :one_thread => threads - 1
    :bursts => step / 5000 % threads
  }
}

// The last stretch before a milestone is exact, and with 16 threads that's a few hundred changes.
test "over 98% of changes stay local, on the way past four milestones" {
  traffic = each(Traffic.all)
  threads: Threads = each(1, 4, 16)
  with Counters = milestones.for_threads(threads, id: tasks.Notify.new()) {
    counter = milestones.open([500_000, 1_000_000, 1_500_000, 2_000_000], 1_000_000)
    var rng = random.new(1)
    for step in 0..100_000 {
      thread = traffic.thread(threads, step, edit rng)
      amount = rng.between(1, 100)
      if traffic is :withdrawals and rng.below(4) == 0 {
        counter.withdraw(thread, amount)
      } else {
        _ = counter.add(thread, amount)
      }
    }

    expect counter.report().next_milestone is none
    expect counter.report().visits < 2000 and counter.report().gathers < 250
  }
}

const typical_pledge = 90

// Has the threads take random turns, and returns how many of each 100 changes weren't local.
fn visits_in_100(threads: Threads, changes: Size, gap: Size, max_spread: Size) -> Int {
  with Counters = milestones.for_threads(threads, id: tasks.Notify.new()) {
    goals = List.filled_by(changes * typical_pledge / gap + 1, i => (i + 1) * gap)
    counter = milestones.open(goals, max_spread)
    var rng = random.new(1)
    for step in 1..=changes {
      thread = rng.below(threads)
      _ = counter.add(thread, rng.between(5, 2 * typical_pledge - 5))
      if step % 10 == 0 { _ = counter.bounds(thread) }
    }

    (100 * counter.report().visits).ceil_div(changes)
  }
}

// This and the next test are README.md's table.
test "how many changes stay local depends on how many each thread makes between milestones" {
  threads: Threads = each(4, 16, 64, 256)
  (changes_each, most_visits) = each((10, 80), (20, 50), (100, 14), (500, 3))
  gap = threads * changes_each * typical_pledge
  changes = max(2 * threads * changes_each, 20_000)
  expect visits_in_100(threads, changes, gap, max_spread: gap) <= most_visits
}

test "far from a milestone, how many changes stay local depends on how many max_spread covers" {
  threads: Threads = each(4, 16, 64, 256)
  (changes_each, most_visits) = each((2, 45), (10, 12), (20, 7), (100, 4), (500, 2))
  max_spread = threads * changes_each * typical_pledge
  changes = max(2 * threads * changes_each, 20_000)
  expect visits_in_100(threads, changes, 1_000_000_000, max_spread) <= most_visits
}

test "a milestone that's a thousand times as far takes only a few more gathers" {
  gathers = [1000, 1_000_000].map(
    goal => with Counters = milestones.for_threads(4, id: tasks.Notify.new()) {
      counter = milestones.open([goal], goal)
      for step in 0..goal { _ = counter.add(step, 1) }
      counter.report().gathers
    }
  )

  expect gathers[1] <= gathers[0] + 6
}

test "allowances move to the thread that's busy now"
    with Counters = milestones.for_threads(4, id: tasks.Notify.new()) {
  counter = milestones.open([], 1000)
  for busy in [0, 3, 1] {
    for _ in 0..10_000 { _ = counter.add(busy, 1) }  // About a dozen rounds.
    for thread in 0..4 {
      expect if thread == busy { share(counter, thread) > 80 } else { share(counter, thread) < 3 }
    }
  }
}

test "allowances are in proportion to what threads add"
    with Counters = milestones.for_threads(2, id: tasks.Notify.new()) {
  counter = milestones.open([], 1000)
  for _ in 0..3000 {
    _ = counter.add(0, 3)
    _ = counter.add(1, 1)
  }

  expect 66 <= share(counter, 0) <= 71 and 25 <= share(counter, 1) <= 29
}

test "allowances only shrink on the way to a milestone, and end at nothing"
    with Counters = milestones.for_threads(3, id: tasks.Notify.new()) {
  counter = milestones.open([3000], 1_000_000)
  var last_dealt = [3000; 3]
  for total in 1..3000 {
    _ = counter.add(total, 1)
    for thread, allowance in counter.report().allowances {
      dealt = allowance.up + allowance.down
      expect dealt <= last_dealt[thread]
      if dealt > 0 { last_dealt[thread] = dealt }
    }
  }

  expect counter.report().allowances.all(allowance => allowance == milestones.Allowance {})
  expect counter.bounds(each(0..3)) == milestones.Bounds { low: 2999, high: 2999 }
}

test "a total that hovers at a milestone doesn't keep taking every lock"
    with Counters = milestones.for_threads(4, id: tasks.Notify.new()) {
  counter = milestones.open([1], 1_000_000)
  for step in 0..1000 {
    counter.withdraw(step, 50)
    _ = counter.add(step + 1, 50)
  }

  expect counter.report().gathers == 0
}

test "rare huge additions don't keep the others from staying local"
    with Counters = milestones.for_threads(4, id: tasks.Notify.new()) {
  counter = milestones.open([], 10_000)
  for step in 0..10_000 {
    _ = counter.add(step, if step % 1000 == 0 { 1_000_000 } else { 1 })
  }

  expect counter.report().visits <= 10 * 11 and counter.report().gathers <= 25
}

test "a spread of only a dozen changes keeps most of them local"
    with Counters = milestones.for_threads(4, id: tasks.Notify.new()) {
  counter = milestones.open([], 1000)
  var rng = random.new(1)
  for step in 0..10_000 { _ = counter.add(step, rng.between(5, 150)) }
  expect counter.report().visits < 3500 and counter.report().gathers == 0
}

test "threads that never come cost the busy ones little"
    with Counters = milestones.for_threads(64, id: tasks.Notify.new()) {
  counter = milestones.open([], 1000)
  for step in 0..20_000 { _ = counter.add(16 * (step % 4), 1) }
  expect counter.report().visits < 200
}

test "an idle thread's allowance is taken back, even if the busy ones keep reading the bounds"
    with Counters = milestones.for_threads(4, id: tasks.Notify.new()) {
  counter = milestones.open([], 12_000)
  for _ in 0..20_000 { _ = counter.add(3, 10) }

  visits = counter.report().visits
  for step in 0..20_000 {
    _ = counter.add(step % 2, 10)
    _ = counter.bounds(step % 2)
  }

  expect counter.report().allowances[3] == milestones.Allowance {}
  expect counter.report().visits - visits < 400
}

test "a thread that has long been idle earns room to withdraw, even among 256"
    with Counters = milestones.for_threads(256, id: tasks.Notify.new()) {
  counter = milestones.open([], 256 * 300 * typical_pledge)
  for _ in 0..5000 { _ = counter.add(0, 5000 * typical_pledge) }

  visits = counter.report().visits
  for _ in 0..10_000 { counter.withdraw(1, typical_pledge) }
  expect counter.report().visits - visits < 400
}

test "changes stay local while refunds take the total away from a milestone, and bounds are read"
    with Counters = milestones.for_threads(64, id: tasks.Notify.new()) {
  counter = milestones.open([64 * 500 * typical_pledge], 1_000_000_000)
  var rng = random.new(1)
  for _ in 0..100_000 {
    thread = rng.below(64)
    amount = rng.between(5, 2 * typical_pledge - 5)
    if rng.below(100) < 60 {
      counter.withdraw(thread, amount)
    } else {
      _ = counter.add(thread, amount)
    }

    _ = counter.bounds(thread)
  }

  expect counter.report().visits < 3000
}
