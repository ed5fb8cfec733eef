// Keeps a counter's range from reaching across zero, so that quick bounds stop there.
//
// Cutting the bounds off wouldn't do, since a total may be negative and they have to contain it.
// So allowances and windows stop short of zero, and a change that may cross it takes a gather.
//
// That's slow for a total that hovers at zero, so the fence comes down if it's in the way too
// often. A read puts it back up, unless the total has been below zero, as no campaign's is.

must only panic explicitly

import ./stripe { Allowance, Amount, Bounds, Change }

// The fence comes down once this many changes near zero have come to the coordinator heading for
// it.
pub const full_patience = 100

pub type Fence {
  patience: u8 = full_patience,

  // Whether the total has been seen below zero, and hasn't been `max_spread` above it since.
  pub readonly has_dipped: Bool = false,
}

pub fn Fence.new() -> Fence { Fence {} }

fn Fence.is_up(self) -> Bool { @patience > 0 and not @has_dipped }

// Whether quick bounds may reach across zero.
pub fn Fence.is_abandoned(self) -> Bool { @has_dipped }

// This and the next write only what has changed, since other cores read the same cache line.
pub fn Fence.note_read(edit self) {
  if @patience < full_patience and not @has_dipped { @patience = full_patience }
}

pub fn Fence.note_visit(edit self, range: Bounds, change: Change, max_spread: Amount) {
  if range.low >= max_spread {
    if @has_dipped { @has_dipped = false }
    return
  }

  if range.high < 0 and not @has_dipped { @has_dipped = true }
  if change < 0 and @patience > 0 { @patience -= 1 }
}

// Returns how far the range can move or grow each way before it meets the fence.
pub fn Fence.room(self, range: Bounds) -> Allowance {
  var room = Allowance { up: Int.max_value(), down: Int.max_value() }
  if @is_up() and range.low >= 0 { room.down = range.low }
  room
}

// Returns the nearest margin to this one that gives a window that readers may be told, if any does.
pub fn Fence.fit_margin(self, margin: Amount, range: Bounds) -> Amount? {
  if @is_abandoned() { return margin }
  if range.low >= 0 { min(margin, range.low) } else { none }
}
