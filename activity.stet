// Remembers which threads have been busy, and suggests allowances to match.
//
// These are only estimates, so they're floats. The coordinator cuts each suggestion down to what's
// really free, and no answer depends on them.

must only panic explicitly

import ./stripe { Allowance, Amount, Change }

// A program can't run on more cores than this.
pub const max_threads = 256

pub type Threads = Int where 1 <= it <= max_threads

// This much of a budget is divided evenly, so that a thread that has been idle gets a little.
const even_part: F32 = 0.1

// This much of a thread's allowance is for the way that it hasn't been going.
const reverse_part: F32 = 0.03

const ticks_per_budget: F32 = 65_536.0

// This much traffic counts for as much as all that came before it.
const half_life: F32 = ticks_per_budget

// All of one counter's traffic.
pub type Traffic {
  // How far the total has moved, either way, in ticks of a budget. Budgets get much smaller as a
  // milestone nears, so plain amounts would let one large, old allowance outweigh all the later
  // ones.
  clock: u32 = 0,

  // The top bits of `typical`. A float's bits are close to its logarithm, so averaging them gives
  // about the geometric mean, in which a rare huge change counts for little.
  size_bits: u16 = 0,
}

// One thread's recent part of the traffic, in each direction.
pub type Activity {
  up: F32,
  down: F32,
  since: u32,
  last_seen: F64,  // Where the total was.
  falling: F32,    // How often it has been lower than the time before.
}

pub fn Traffic.new() -> Traffic { Traffic {} }

// Returns the size of a recent change.
pub fn Traffic.typical(self) -> F32 { F32.from_bits(u32(@size_bits) << 15) }

pub fn Traffic.note_size(edit self, change: Change) {
  if change == 0 { return }
  bits = u16.wrap(F32(change.abs()).bits() >> 15)
  @size_bits = if @size_bits == 0 { bits } else { u16((15 * u32(@size_bits) + bits + 8) / 16) }
}

// A thread with no history counts as an average one, going the way of its first change.
pub fn Traffic.newcomer(self, change: Change, total: Int, threads: Threads) -> Activity {
  part = 1.0 / F32(threads)
  down = if change < 0 { part / 2.0 } else { 0.0 }
  Activity { up: part - down, down, since: @clock, last_seen: F64(total), falling: down / part }
}

// Takes in how far one thread has moved the total.
pub fn Traffic.record(edit self, edit activity: Activity, moved: Change, budget: Amount) {
  ticks = (F32(moved.abs()) * ticks_per_budget / F32(max(budget, 1))).to_int_clamped(0, 1 << 16)
  @clock +%= u32(ticks)
  weight = F32(ticks) / half_life
  if moved < 0 { activity.down += weight } else { activity.up += weight }
}

// Weighs what a thread has done since the last call against all that's been done in that time.
pub fn Traffic.age(self, edit activity: Activity, total: Int) {
  fade = 1.0 / (1.0 + F32(@clock -% activity.since) / half_life)
  activity = Activity {
    up: activity.up * fade,
    down: activity.down * fade,
    since: @clock,
    last_seen: F64(total),
    falling: 0.75 * activity.falling + if F64(total) < activity.last_seen { 0.25 } else { 0.0 },
  }
}

pub fn Activity.share(self) -> F32 { @up + @down }

pub fn Activity.suggest(self, budget: Amount, threads: Threads) -> Allowance {
  share = (1.0 - even_part) * @share() + even_part / F32(threads)
  downward = (@down / max(@share(), F32.smallest_normal())).clamp(reverse_part, 1.0 - reverse_part)
  Allowance {
    up: part_of(budget, share * (1.0 - downward)),
    down: part_of(budget, share * downward),
  }
}

// Returns how much of a window's slack to leave below the total, which is little if that's rising.
pub fn Activity.suggest_margin(self, slack: Amount) -> Amount {
  part_of(slack, reverse_part + (1.0 - 2.0 * reverse_part) * @falling)
}

fn part_of(amount: Amount, part: F32) -> Amount { (F32(amount) * part).to_int_clamped(0, amount) }
