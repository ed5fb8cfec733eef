// Checks quick bounds and exact totals on real threads, while allowances and windows are out.
//
// No thread knows the total in the middle of a race. But each one posts a change on a board before
// it makes it and again after, so two looks at the board say what the total can have been between.

import cores
import milestones { Amount, Bounds, Counter, Counters, Threads }
import random
import tasks
import ./helpers { insist }

const rounds = 20

fn main() {
  race(threads: 4, lanes: 4, changes: 5000, max_spread: 20_000)
  race(threads: 8, lanes: 3, changes: 2500, max_spread: 8000)
  race(threads: 32, lanes: 32, changes: 500, max_spread: 100_000)
}

data Sums { added: Int = 0, withdrawn: Int = 0 }

fn Sums.count(edit self, change: Int) {
  if change < 0 { @withdrawn -= change } else { @added += change }
}

data Posts { begun: Sums = Sums {}, ended: Sums = Sums {} }

locked port Board = Posted { begin, end, look }

type Posted { posts: Posts = Posts {} }

fn Posted.begin(edit self, change: Int) { @posts.begun.count(change) }

fn Posted.end(edit self, change: Int) { @posts.ended.count(change) }

fn Posted.look(self) -> Posts { @posts }

// Returns the range that the total has kept to since an earlier look. If no change has been under
// way, that's a single number.
fn possible_since(before: Posts) -> Bounds {
  now = Board.look()
  Bounds {
    low: before.ended.added - now.begun.withdrawn,
    high: now.begun.added - before.ended.withdrawn,
  }
}

fn race(threads: Threads, lanes: Threads, changes: Size, max_spread: Amount) {
  goals = List.filled_by(10, i => (i + 1) * 5 * max_spread)
  with Counters = milestones.for_threads(lanes, id: tasks.Notify.new()), Board = Posted {} {
    counter = milestones.open(goals, max_spread)
    var inexact = 0, windows = 0
    for round in 0..rounds {
      cores.each(threads, thread => work(counter, thread, round, changes))

      // The threads have ended, and left their allowances out.
      for lane in 0..lanes {
        dealt = counter.report().allowances.sum(allowance => allowance.up + allowance.down)
        bounds = checked_bounds(counter, lane)
        insist(bounds.high - bounds.low <= max_spread, "bounds keep to max_spread")
        if dealt > 0 { inexact += 1 }
        if bounds.high - bounds.low > dealt { windows += 1 }  // The coordinator's aren't so wide.
      }
    }

    insist(inexact > 0 and windows > 0, "allowances and windows were out")
    Console.print("{threads} threads left {windows} windows out, for {inexact} inexact reads")
  }
}

// Thread 0 only reads. The total falls in every fourth round, to leave windows at both ends.
fn work(counter: Counter, thread: Size, round: Size, changes: Size) {
  var rng = random.new(1000 * round + thread)
  withdrawals_in_ten = if round % 4 == 3 { 8 } else { 2 }
  for step in 1..=changes {
    if thread > 0 {
      amount = rng.between(0, if rng.below(1000) == 0 { 20_000 } else { 20 })
      change(counter, thread, if rng.below(10) < withdrawals_in_ten { -amount } else { amount })
    }

    _ = checked_bounds(counter, thread)
    if thread == 0 and step % 400 == 200 {
      before = Board.look()
      total = counter.total()
      possible = possible_since(before)
      insist(possible.low <= total <= possible.high, "an exact total is one that the counter had")
    }
  }
}

fn change(counter: Counter, thread: Size, amount: Int) {
  Board.begin(amount)
  if amount < 0 { counter.withdraw(thread, -amount) } else { _ = counter.add(thread, amount) }
  Board.end(amount)
}

fn checked_bounds(counter: Counter, thread: Size) -> Bounds {
  before = Board.look()
  bounds = counter.bounds(thread)
  possible = possible_since(before)
  insist(bounds.low <= possible.high and possible.low <= bounds.high, "bounds contain the total")
  bounds
}
