// Remembers which threads have been busy, and suggests allowances to match.
//
// These are only estimates, so they're floats. The coordinator cuts each suggestion down to what's
// really free, and no answer depends on them.

must only panic explicitly

import ./stripe { Allowance, Amount, Change }

// A program can't run on more cores than this.
pub const max_threads = 256

pub type Threads = Int where 1 <= it <= max_threads

// This much of a budget is divided evenly, so that a thread that has been idle gets a little.
const even_part: F32 = 0.1

// This much of a thread's allowance is for the way that it hasn't been going.
const reverse_part: F32 = 0.03

// All of one counter's traffic.
pub type Traffic {
  // How far the total has moved, either way, in budgets. Budgets get much smaller as a milestone
  // nears, so plain amounts would let one large, old allowance outweigh all the later ones.
  clock: F64 = 0.0,

  // The size of a recent change. It's about the geometric mean, so a rare huge one counts for
  // little.
  pub readonly typical: F32 = 0.0,
}

// One thread's recent part of the traffic, in each direction.
pub type Activity { up: F32, down: F32, since: F64 }

pub fn Traffic.new() -> Traffic { Traffic {} }

// A float's bits are close to its logarithm, so this averages those.
pub fn Traffic.note_size(edit self, change: Change) {
  if change == 0 { return }
  size = F32(change.abs())
  @typical = if @typical == 0.0 {
    size
  } else {
    F32.from_bits(@typical.bits() / 4 * 3 + size.bits() / 4)
  }
}

// A thread with no history counts as an average one, going the way of its first change.
pub fn Traffic.newcomer(self, change: Change, threads: Threads) -> Activity {
  part = 1.0 / F32(threads)
  if change < 0 {
    Activity { up: part / 2.0, down: part / 2.0, since: @clock }
  } else {
    Activity { up: part, down: 0.0, since: @clock }
  }
}

// Takes in how far one thread has moved the total.
pub fn Traffic.record(edit self, edit activity: Activity, moved: Change, budget: Amount) {
  budgets = min(F32(moved.abs()) / F32(max(budget, 1)), 1.0)
  @clock += F64(budgets)
  if moved < 0 { activity.down += budgets } else { activity.up += budgets }
}

// Weighs what a thread has done since the last call against all that's been done in that time. A
// budget's worth of traffic counts for as much as all that came before it.
pub fn Traffic.age(self, edit activity: Activity) {
  fade = 1.0 / (1.0 + F32(@clock - activity.since))
  activity = Activity { up: activity.up * fade, down: activity.down * fade, since: @clock }
}

pub fn Activity.suggest(self, budget: Amount, threads: Threads) -> Allowance {
  Allowance {
    up: part_of(budget, part(@up, @down, threads)),
    down: part_of(budget, part(@down, @up, threads)),
  }
}

fn part(ahead: F32, behind: F32, threads: Threads) -> F32 {
  earned = ahead + reverse_part * (behind - ahead)
  (1.0 - even_part) * earned + even_part / F32(2 * threads)
}

fn part_of(budget: Amount, part: F32) -> Amount { (F32(budget) * part).to_int_clamped(0, budget) }
