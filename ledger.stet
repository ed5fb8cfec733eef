// The range that a counter's total is known to be in, and the windows that it's promised to stay
// in.

must only panic explicitly

import ./stripe { Allowance, Amount, Bounds, Change }

// More would let allowances be a little larger, but wouldn't fit in the coordinator's cache line.
const window_count = 3

pub type Window = u8 where it < window_count

// The range is as wide as all the allowances that are out. A window starts at its floor, is
// `max_spread` wide, and binds for as long as it has a holder.
pub type Ledger {
  pub readonly low: Int,
  pub readonly high: Int,
  floors: [Int; window_count] = [0; window_count],
  holders: [u16; window_count] = [0; window_count],
}

pub fn Ledger.exactly(total: Int) -> Ledger { Ledger { low: total, high: total } }

pub fn Ledger.is_exact(self) -> Bool { @low == @high }

pub fn Ledger.width(self) -> Amount { @high - @low }

pub fn Ledger.has_windows(self) -> Bool { @holders.any(count => count > 0) }

pub fn Ledger.floor(self, window: Window) -> Int { @floors[window] }

// Returns how far the range can move or grow each way before it leaves a window.
pub fn Ledger.slack_in(self, window: Window, max_spread: Amount) -> Allowance {
  down = @low - @floors[window]
  Allowance { up: max_spread - @width() - down, down }
}

// The same for all the windows together, and without passing `ceiling` or the lowest Int.
pub fn Ledger.slack(self, max_spread: Amount, ceiling: Int) -> Allowance {
  var slack = @room(ceiling)
  for window in 0..window_count {
    if @holders[window] > 0 { slack = slack.at_most(@slack_in(u8(window), max_spread)) }
  }

  slack
}

// Returns how far the range can move each way without passing `ceiling` or the lowest Int.
pub fn Ledger.room(self, ceiling: Int) -> Allowance {
  Allowance { up: ceiling.saturating_sub(@high), down: @low.saturating_sub(Int.min_value()) }
}

pub fn Ledger.shift(edit self, change: Change) {
  @low += change
  @high += change
}

pub fn Ledger.deal(edit self, allowance: Allowance) {
  @low -= allowance.down
  @high += allowance.up
}

// Takes back an allowance whose stripe was sealed at `level`.
pub fn Ledger.settle(edit self, span: Amount, level: Amount) {
  @low += level
  @high -= span - level
}

// Returns a window that starts `margin` below the range, or else the nearest one that's in use.
pub fn Ledger.hold_window(edit self, margin: Amount) -> Window {
  floor = @low - margin
  var best: Window = 0
  for window in 0..window_count {
    if @holders[window] == 0 {
      @floors[window] = floor
      best = u8(window)
      break
    }

    if (@floors[window] - floor).abs() < (@floors[best] - floor).abs() { best = u8(window) }
  }

  @holders[best] += 1
  best
}

pub fn Ledger.release_window(edit self, window: Window) { @holders[window] -= 1 }
