// Helpers for tests that play out a campaign, check each read, and count what it costs.

import milestones { Amount, Bounds, Counter, Counters, Threads }
import random

// A counter, and the total that it should have.
pub data Campaign { counter: Counter, threads: Threads, max_spread: Amount, total: Int }

pub fn Campaign.open(
  goal: Int? = 1_000_000,
  max_spread: Amount = 10_000,
  start: Int = 0,
) -> Campaign {
  goals: List<Int> = if goal is some(only) { [only] } else { [] }
  counter = milestones.open(goals, max_spread, start)
  Campaign { counter, threads: counter.report().allowances.size, max_spread, total: start }
}

pub fn Campaign.change(edit self, thread: Size, amount: Int) {
  if amount < 0 { @counter.withdraw(thread, -amount) } else { _ = @counter.add(thread, amount) }
  @total += amount
}

// Expects bounds that contain the total. They may reach across zero, as after an eleventh dip.
pub fn Campaign.read_across_zero(self, thread: Size) -> Bounds {
  bounds = @counter.bounds(thread)
  expect bounds.low <= @total <= bounds.high and bounds.high - bounds.low <= @max_spread
  bounds
}

// Also expects them to be below zero only if the total is.
pub fn Campaign.read(self, thread: Size) -> Bounds {
  bounds = @read_across_zero(thread)
  expect bounds.low >= 0 or @total < 0
  bounds
}

// The first few pairs of threads take turns. One pledges and the other refunds it, with no reads.
pub fn Campaign.hover(edit self, pledges: Size, pairs: Size) {
  for turn in 0..pledges {
    pledger = 2 * (turn % pairs)
    @change(pledger, 10)
    @change(pledger + 1, -10)
  }
}

pub type Readers = every_thread | its_own_thread

// The threads take turns to make a change, and the readers read after each.
pub fn Campaign.take_turns(
  edit self,
  amount: Int,
  changes: Size,
  readers: Readers = :every_thread,
) {
  for turn in 0..changes {
    @change(turn, amount)
    match readers {
      :every_thread => for reader in 0..@threads { _ = @read(reader) }
      :its_own_thread => _ = @read(turn)
    }
  }
}

// Returns the visits and gathers so far.
pub fn Campaign.cost(self) -> Int {
  report = @counter.report()
  report.visits + report.gathers
}

// Returns how many changes have visited a coordinator. A report also counts readers and retries.
pub fn changes_that_visited() -> Int {
  Counters.submit.calls.count(call => call.args.request.errand is :change)
}

// Has the first few threads take turns to add 1, and returns how often that visited the
// coordinator.
pub fn add_ones(counter: Counter, count: Size, threads: Threads, lists: Bool = false) -> Int {
  visits = counter.report().visits
  for step in 0..count {
    expect counter.add(step % threads, 1) is none
    if lists { _ = counter.listing() }
  }

  counter.report().visits - visits
}

pub table Crowd | threads: Threads {
  pair          | 2
  few           | 4
  several       | 16
  many          | 64
  most          | 256
}

pub table Refunds | in_ten: Size {
  no              | 0
  rare            | 1
  half            | 5
  most            | 7
  only            | 10
}

pub table Reading | in_ten: Size {
  no              | 0
  sometimes       | 1
  always          | 10
}

// A spell of steady traffic, in which some of the threads take random turns.
pub data Shift { first: u8, busy: Crowd, refunds: Refunds, reading: Reading }

pub fn Shift.may_hover(self) -> Bool { @refunds is :half and @reading is not :no }

pub data ShiftCost {
  visits: Int,
  hover_limit: Int,  // What README.md allows for hovering near zero, beyond the usual 1 in 20.
}

pub fn Campaign.work_shift(
  edit self,
  shift: Shift,
  typical: Size,
  changes: Size,
  edit rng: random.Rng,
) -> ShiftCost {
  before = @counter.report().visits
  var hover_limit = 0.0, dips = if @total < 0 { 1 } else { 0 }
  for _ in 0..changes {
    if shift.may_hover() and dips <= 10 {
      changes_each = F64(@total.abs()) / F64(typical * @threads)
      hover_limit += max(2.0 / (changes_each + 1.0) - 0.05, 0.0)
    }

    thread = shift.first + rng.below(min(shift.busy.threads, @threads))
    amount = rng.between(typical / 2, 3 * typical / 2)
    is_refund = rng.below(10) < shift.refunds.in_ten
    if is_refund and 0 <= @total < amount { dips += 1 }
    @change(thread, if is_refund { -amount } else { amount })
    if rng.below(10) < shift.reading.in_ten { _ = @read_across_zero(thread) }
  }

  ShiftCost {
    visits: @counter.report().visits - before,
    hover_limit: hover_limit.floor().to_int() else panic("it's at most 2 a change"),
  }
}
