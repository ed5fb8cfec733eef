// Keeps a counter's range from reaching across zero, so that quick bounds stop there.
//
// Cutting the bounds off wouldn't do, since a total may be negative and they have to contain it.
// So allowances and windows stop short of zero, and a change that may cross it takes a gather.
//
// That's slow for a total that hovers at zero, so the fence comes down if it's often in the way. A
// read puts it back up, unless the total keeps going below zero, which a campaign's doesn't.

must only panic explicitly

import ./activity { Threads }
import ./stripe { Allowance, Amount, Bounds, Change }

// A rising total with refunds may cross zero a few times before it's clear.
const most_dips = 10

pub type Fence {
  delays: u16 = 0,  // The changes that it may have sent to the coordinator, since it was put up.
  most_delays: u16 where it > 0,

  // How often the total has been seen to go below zero, since it was last `max_spread` above it.
  pub readonly dips: u8 = 0,
  pub readonly is_below: Bool = false,  // Whether that's where it was last seen.
}

pub type State =
  | up         // Allowances stop short of zero, and each read keeps it that way.
  | down       // They may reach across until the next read, but no reader is told such a range.
  | failing    // They stop short of zero, but the total keeps dipping, so reads no longer help.
  | abandoned  // They may reach across, and so may quick bounds.

// This is enough for a brief stay at zero, and few enough that 19 changes in 20 are still local.
pub fn Fence.new(threads: Threads) -> Fence { Fence { most_delays: u16(80 + threads) } }

fn Fence.is_standing(self) -> Bool { @delays < @most_delays }

pub fn Fence.state(self) -> State {
  if @is_standing() {
    if @dips <= most_dips { :up } else { :failing }
  } else {
    if @dips <= most_dips { :down } else { :abandoned }
  }
}

// Whether a reader should make itself known now, so that the fence is up for its next read.
pub fn Fence.needs_read(self) -> Bool { @state() is :up | :down and @delays >= @most_delays / 2 }

// This and the next write only what has changed, since other cores read the same cache line.
pub fn Fence.note_read(edit self) {
  if @delays > 0 and @state() is :up | :down { @delays = 0 }
}

pub fn Fence.note_range(edit self, range: Bounds, max_spread: Amount) {
  if range.low >= 0 {
    if @is_below { @is_below = false }
    if @dips > 0 and range.low >= max_spread { @dips = 0 }
  } else if range.high < 0 and not @is_below {
    @is_below = true
    if @dips <= most_dips { @dips += 1 }
  }
}

// The dips that it will have counted, once it has seen this total.
pub spec fn Fence.dips_at(self, total: Int) -> Int {
  @dips + if total < 0 and not @is_below { 1 } else { 0 }
}

// Counts a change that's heading for zero, from near enough for its allowance to have been cut.
pub fn Fence.note_change(edit self, range: Bounds, change: Change, budget: Amount) {
  if range.low >= budget { return }  // Most visits are far from zero, and others are waiting.
  room = @room(range)
  if (change < 0 and room.down < budget) or (change > 0 and room.up < budget) { @delays += 1 }
}

// Returns how far the range can move or grow each way before it meets the fence.
pub fn Fence.room(self, range: Bounds) -> Allowance {
  Allowance {
    up: if @is_standing() and range.high < 0 { -1 - range.high } else { Int.max_value() },
    down: if @is_standing() and range.low >= 0 { range.low } else { Int.max_value() },
  }
}

// Returns the nearest margin to this one that gives a window that readers may be told, if any does.
pub fn Fence.fit_margin(self, margin: Amount, range: Bounds, max_spread: Amount) -> Amount? {
  if @state() is :abandoned { return margin }
  if range.spans_zero() { return none }
  if range.low >= 0 { min(margin, range.low) } else { max(margin, range.low + 1 + max_spread) }
}
