// Remembers which threads have been busy, and plans their allowances to match.
//
// These are only estimates. The coordinator cuts each plan down to what's really free, and no
// answer depends on them.

must only panic explicitly

import ./stripe { Allowance, Amount, Change }

// A program can't run on more cores than this.
pub const max_threads = 256

pub type Threads = Int where 1 <= it <= max_threads

// This much of a budget is divided evenly, so that a thread that has been idle gets a little.
const even_part: F32 = 0.1

// At least this much of a thread's allowance is for the way that it hasn't been going. It's more
// near a milestone, where running out takes a gather.
const reverse_part: F32 = 0.03
const reverse_part_near: F32 = 0.12

// Movement is measured in ticks, of which a budget has this many. Budgets get much smaller as a
// milestone nears, so plain amounts would let one large, old allowance outweigh all the later ones.
const ticks_per_budget: F32 = 65_536.0

// All of one counter's traffic.
pub type Traffic {
  clock: u32 = 0,  // All threads' ticks. It wraps around, since only differences matter.

  // The top bits of `typical`. A float's bits are close to its logarithm, so averaging them gives
  // about the geometric mean, in which a rare huge change counts for little.
  size_bits: u16 = 0,
}

// One thread's recent traffic. `up` and `down` are its ticks out of the last budget's worth.
pub type Activity {
  up: F32,
  down: F32,
  since: u32,      // The clock when this was last aged,
  last_seen: Int,  // and where the total was then.
  falling: F32,    // How often the total has been lower than the time before.
}

// A part of an amount, where 2^32 would be all of it.
type Fraction = u32

// The parts of a budget that a thread should get. The margin is 0 if it's to have no window.
pub type Plan { up: Fraction = 0, down: Fraction = 0, margin: Fraction = 0 }

pub fn Traffic.new() -> Traffic { Traffic {} }

// Returns the size of a recent change.
pub fn Traffic.typical(self) -> F32 { F32.from_bits(u32(@size_bits) << 15) }

pub fn Traffic.note_size(edit self, change: Change) {
  if change == 0 { return }
  bits = u16.wrap(F32(change.abs()).bits() >> 15)
  @size_bits = if @size_bits == 0 { bits } else { u16((15 * u32(@size_bits) + bits + 8) / 16) }
}

// A thread with no history counts as an average one, going the way of the counter's first change.
pub fn Traffic.newcomer(self, change: Change, total: Int, threads: Threads) -> Activity {
  ticks = ticks_per_budget / F32(threads)
  falling: F32 = if change < 0 { 0.5 } else { 0.0 }
  Activity {
    up: ticks * (1.0 - falling),
    down: ticks * falling,
    since: @clock,
    last_seen: total,
    falling,
  }
}

// Takes in how far one thread has moved the total.
pub inline fn Traffic.record(edit self, edit activity: Activity, moved: Change, budget: Amount) {
  if moved == 0 { return }

  // The smallest allowances are under a tick, and couldn't grow if they counted for nothing.
  ticks = u32((F32(moved.abs()) * (ticks_per_budget / F32(budget))).to_int_clamped(1, 1 << 16))
  @clock +%= ticks
  if moved < 0 { activity.down += F32(ticks) } else { activity.up += F32(ticks) }
}

// Whether there's been enough traffic since a thread was last aged to tell its share from.
pub fn Traffic.is_fair_sample(self, activity: Activity) -> Bool {
  F32(@clock -% activity.since) > ticks_per_budget / 4.0
}

// Weighs what a thread has done since the last call against all that's been done in that time.
pub fn Traffic.age(self, edit activity: Activity, total: Int) {
  fade = ticks_per_budget / (ticks_per_budget + F32(@clock -% activity.since))
  activity = Activity {
    up: activity.up * fade,
    down: activity.down * fade,
    since: @clock,
    last_seen: total,
    falling: 0.75 * activity.falling + if total < activity.last_seen { 0.25 } else { 0.0 },
  }
}

// Returns the part of a budget that a thread has earned. It's right only just after `age`.
pub fn Activity.share(self, threads: Threads) -> F32 {
  (1.0 - even_part) * (@up + @down) / ticks_per_budget + even_part / F32(threads)
}

// Divides a share between the two directions.
pub fn Activity.plan(self, share: F32, is_near: Bool = false, has_window: Bool = false) -> Plan {
  least = if is_near { reverse_part_near } else { reverse_part }
  downward = (@down / max(@up + @down, F32.smallest_normal())).clamp(least, 1.0 - least)
  Plan {
    up: fraction(share * (1.0 - downward)),
    down: fraction(share * downward),
    margin: if has_window { fraction(@falling.clamp(least, 1.0 - least)) } else { 0 },
  }
}

pub fn Plan.nothing() -> Plan { Plan {} }

pub fn Plan.share(self) -> F32 { (F32(@up) + F32(@down)) / 4_294_967_296.0 }

pub fn Plan.has_window(self) -> Bool { @margin > 0 }

pub fn Plan.allowance(self, budget: Amount) -> Allowance {
  Allowance { up: part_of(budget, @up), down: part_of(budget, @down) }
}

// Returns the whole share's part of the room in each direction.
pub fn Plan.share_of(self, room: Allowance, at_least: F32) -> Allowance {
  share = max(@up.saturating_add(@down), fraction(at_least))
  Allowance { up: part_of(room.up, share), down: part_of(room.down, share) }
}

// Returns how much of a window's slack to leave below the total, which is little if that's rising.
pub fn Plan.margin_of(self, slack: Amount) -> Amount { part_of(slack, @margin) }

fn fraction(part: F32) -> Fraction {
  u32((part * 4_294_967_296.0).to_int_clamped(0, u32.max_value()))
}

fn part_of(amount: Amount, part: Fraction) -> Amount { Int(u64(amount).mul_high(u64(part) << 32)) }
