// Keeps a counter's range from reaching across zero, so that quick bounds stop there.
//
// Cutting the bounds off wouldn't do, since a total may be negative and they have to contain it.
// So allowances and windows stop short of zero, and a change that may cross it takes a gather.
//
// That's slow for a total that hovers at zero, so the fence comes down if it's often in the way. A
// read puts it back up, unless the total keeps going below zero, which a campaign's doesn't.

must only panic explicitly

import ./activity { Threads }
import ./stripe { Allowance, Amount, Bounds, Change }

// A rising total with refunds may cross zero a few times before it's clear.
const most_dips = 10

pub type Fence {
  visits: u16 = 0,  // Those that it may have caused, since it was last put up.
  most_visits: u16 where it > 0,

  // How often the total has been seen to go below zero, since it was last `max_spread` above it.
  pub readonly dips: u8 = 0,
  pub readonly is_below: Bool = false,  // Whether that's where it was last seen.
}

// This is enough for a brief stay at zero, and few enough that 19 changes in 20 are still local.
pub fn Fence.new(threads: Threads) -> Fence { Fence { most_visits: u16(80 + threads) } }

pub fn Fence.is_up(self) -> Bool { @visits < @most_visits }

fn Fence.keeps_dipping(self) -> Bool { @dips > most_dips }

// Whether quick bounds may reach across zero.
pub fn Fence.is_abandoned(self) -> Bool { @keeps_dipping() and not @is_up() }

// Whether a reader should make itself known now, so that the fence is up for its next read.
pub fn Fence.needs_read(self) -> Bool { @visits >= @most_visits / 2 and not @keeps_dipping() }

// This and the next write only what has changed, since other cores read the same cache line.
pub fn Fence.note_read(edit self) {
  if @visits > 0 and not @keeps_dipping() { @visits = 0 }
}

pub fn Fence.note_range(edit self, range: Bounds, max_spread: Amount) {
  if range.low >= 0 {
    if @is_below { @is_below = false }
    if @dips > 0 and range.low >= max_spread { @dips = 0 }
  } else if range.high < 0 and not @is_below {
    @is_below = true
    if not @keeps_dipping() { @dips += 1 }
  }
}

// The dips that it will have counted, once it has seen this total.
pub spec fn Fence.dips_at(self, total: Int) -> Int {
  @dips + if total < 0 and not @is_below { 1 } else { 0 }
}

// Counts a change that's heading for zero, from near enough for its allowance to have been cut.
pub fn Fence.note_visit(edit self, range: Bounds, change: Change, budget: Amount) {
  if range.low >= budget { return }  // Most visits are far from zero, and others are waiting.
  room = @room(range)
  if (change < 0 and room.down < budget) or (change > 0 and room.up < budget) { @visits += 1 }
}

// Returns how far the range can move or grow each way before it meets the fence.
pub fn Fence.room(self, range: Bounds) -> Allowance {
  Allowance {
    up: if @is_up() and range.high < 0 { -1 - range.high } else { Int.max_value() },
    down: if @is_up() and range.low >= 0 { range.low } else { Int.max_value() },
  }
}

// Returns the nearest margin to this one that gives a window that readers may be told, if any does.
pub fn Fence.fit_margin(self, margin: Amount, range: Bounds, max_spread: Amount) -> Amount? {
  if @is_abandoned() { return margin }
  if range.spans_zero() { return none }
  if range.low >= 0 { min(margin, range.low) } else { max(margin, range.low + 1 + max_spread) }
}
