// The range that a counter's total is known to be in, and the windows that it's promised to stay
// in.

must only panic explicitly

import ./stripe { Allowance, Amount, Bounds, Change }

// More would let allowances be a little larger, but wouldn't fit in the coordinator's cache line.
pub const window_count = 3

pub type Window = u8 where it < window_count

// The range is as wide as all the allowances that are out. A window starts at its floor, is
// `max_spread` wide, and binds for as long as it has a holder.
pub type Ledger {
  pub readonly low: Int,
  pub readonly high: Int,
  pub readonly floors: [Int; window_count] = [0; window_count],
  pub readonly holders: [u16; window_count] = [0; window_count],
}
  claim 0 <= @high - @low <= Int.max_value()

pub spec fn Ledger.is_within(self, max_spread: Int, ceiling: Int) -> Bool {
  @high - @low <= max_spread and @high <= ceiling and every window in 0..window_count {
    if @holders[window] > 0 {
      @floors[window] <= @low and @high <= @floors[window] + max_spread
    }
  }
}

pub fn Ledger.exactly(total: Int) -> Ledger { Ledger { low: total, high: total } }

pub fn Ledger.is_exact(self) -> Bool { @low == @high }

pub fn Ledger.range(self) -> Bounds { Bounds { low: @low, high: @high } }

pub fn Ledger.width(self) -> Amount { @high - @low }

pub fn Ledger.has_windows(self) -> Bool { @holders.any(count => count > 0) }

// Returns how far the range can move or grow each way without passing `ceiling` or the lowest Int.
// No change is larger than the largest Int, so that's as good as any more.
pub fn Ledger.room(self, ceiling: Int) -> Allowance {
  proved require @high <= ceiling

  Allowance { up: ceiling.saturating_sub(@high), down: @low.saturating_sub(Int.min_value()) }
}

// The same, without leaving a window.
pub fn Ledger.slack_in(self, window: Window, max_spread: Amount) -> Allowance {
  proved require @floors[window] <= @low and @high <= @floors[window] + max_spread

  down = @low - @floors[window]
  Allowance { up: max_spread - @width() - down, down }
}

// The least of the room and the slack in each window.
pub fn Ledger.slack(self, max_spread: Amount, ceiling: Int) -> Allowance {
  proved require @is_within(max_spread, ceiling)
  claim result.up <= ceiling - @high and result.down <= @low - Int.min_value()
  claim every window in 0..window_count {
    if @holders[window] > 0 {
      @floors[window] <= @low - result.down and @high + result.up <= @floors[window] + max_spread
    }
  }

  var slack = @room(ceiling)
  for window in 0..window_count {
    if @holders[window] > 0 { slack = slack.at_most(@slack_in(u8(window), max_spread)) }
  }

  slack
}

pub fn Ledger.shift(edit self, change: Change) {
  proved require Int.min_value() <= @low + change and @high + change <= Int.max_value()

  @low += change
  @high += change
}

pub fn Ledger.deal(edit self, allowance: Allowance) {
  proved require Int.min_value() <= @low - allowance.down
    and @high + allowance.up <= Int.max_value()
  proved require @high - @low + allowance.down + allowance.up <= Int.max_value()

  @low -= allowance.down
  @high += allowance.up
}

// Takes back an allowance whose stripe was sealed at `level`.
pub fn Ledger.settle(edit self, span: Amount, level: Amount) {
  proved require level <= span <= @high - @low

  @low += level
  @high -= span - level
}

// Returns a window that starts `margin` below the range, or else the nearest one that's in use.
pub fn Ledger.hold_window(edit self, margin: Amount) -> Window {
  proved require Int.min_value() <= @low - margin
  proved require every count in @holders { count < u16.max_value() }
  claim @low == old @low and @high == old @high
  claim every window in 0..window_count {
    @holders[window] == (old @holders)[window] + (if window == result { 1 } else { 0 })
      and if (old @holders)[window] > 0 { @floors[window] == (old @floors)[window] }
  }

  claim if (old @holders)[result] == 0 { @floors[result] == @low - margin }

  floor = @low - margin
  window = @window_for(floor)
  if @holders[window] == 0 { @floors[window] = floor }
  @holders[window] += 1
  window
}

fn Ledger.window_for(self, floor: Int) -> Window {
  var nearest: Window = 0
  for window in 0..window_count {
    if @holders[window] == 0 { return u8(window) }
    if (i128(@floors[window]) - floor).abs() < (i128(@floors[nearest]) - floor).abs() {
      nearest = u8(window)
    }
  }

  nearest
}

pub fn Ledger.release_window(edit self, window: Window) {
  proved require @holders[window] > 0

  @holders[window] -= 1
}
