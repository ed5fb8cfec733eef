// Races real threads through one counter, which the simulated tests can't do.

import milestones { Amount, Counter, Counters, Threads }
import random
import tasks
import ./helpers { insist, on_threads }

const goal_gap = 5003

// What one thread did and was told.
data Record { net: Int = 0, fired: List<Int> = [] }

fn main() {
  race(threads: 4, lanes: 4, changes: 1_000_000, max_spread: 1_000_000)
  race(threads: 8, lanes: 3, changes: 100_000, max_spread: 2000)
  race(threads: 4, lanes: 4, changes: 100_000, max_spread: 0)
  race(threads: 256, lanes: 256, changes: 2000, max_spread: 1_000_000)
}

fn race(threads: Threads, lanes: Threads, changes: Size, max_spread: Amount) {
  goals = List.filled_by(1000, i => (i + 1) * goal_gap * (i / 100 + 1))
  with Counters = milestones.for_threads(lanes, id: tasks.Notify.new()) {
    counter = milestones.open(goals, max_spread)
    records = on_threads(threads, thread => work(counter, thread, changes, max_spread))

    total = counter.total()
    fired = records.flat_map(record => record.fired).sorted()
    insist(total == records.sum(record => record.net), "the total has every change")
    insist(fired == goals[..fired.size], "the lowest milestones fire, once each")
    insist(goals[fired.size..].all(goal => goal > total), "no milestone is missed")
    for lane in 0..lanes {
      bounds = counter.bounds(lane)
      insist(bounds.low <= total <= bounds.high, "bounds contain the total")
    }

    Console.print(
      "{threads} threads fired {fired.size} milestones in {counter.report().gathers} gathers"
    )
  }
}

fn work(counter: Counter, thread: Size, changes: Size, max_spread: Amount) -> Record {
  var rng = random.new(thread), record = Record {}
  for step in 0..changes {
    amount = rng.between(0, if rng.below(2000) == 0 { 50_000 } else { 40 })
    if rng.below(5) == 0 {
      counter.withdraw(thread, amount)
      record.net -= amount
    } else {
      if counter.add(thread, amount) is some(crossing) {
        before = crossing.total - amount
        insist(
          crossing.milestones.all(goal => before < goal <= crossing.total),
          "this addition reached them",
        )
        record.fired.extend(crossing.milestones)
      }

      record.net += amount
    }

    if step % 1500 == 0 { _ = counter.total() }  // A reader's gathers race with the others.
    if step % 100 == 0 {
      bounds = counter.bounds(thread)
      insist(0 <= bounds.high - bounds.low <= max_spread, "bounds keep to max_spread")
    }
  }

  record
}
