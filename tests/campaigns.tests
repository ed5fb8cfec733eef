// A helper for tests that check each read, and count what a campaign costs.

import milestones { Amount, Bounds, Counter, Counters }

// A counter, and the total that it should have.
pub data Campaign { counter: Counter, max_spread: Amount, total: Int }

pub fn Campaign.open(
  goal: Int = 1_000_000,
  max_spread: Amount = 10_000,
  start: Int = 0,
) -> Campaign {
  Campaign { counter: milestones.open([goal], max_spread, start), max_spread, total: start }
}

pub fn Campaign.change(edit self, thread: Size, amount: Int) {
  if amount < 0 { @counter.withdraw(thread, -amount) } else { _ = @counter.add(thread, amount) }
  @total += amount
}

// Thread 0 pledges and thread 1 refunds it, with no reads.
pub fn Campaign.pass_back(edit self, pledges: Size) {
  for _ in 0..pledges {
    @change(0, 10)
    @change(1, -10)
  }
}

// Expects a good read, which is below zero only if the total is.
pub fn Campaign.read(self, thread: Size) -> Bounds {
  bounds = @counter.bounds(thread)
  expect bounds.low <= @total <= bounds.high <= bounds.low + @max_spread
  expect bounds.low >= 0 or @total < 0
  bounds
}

// Returns the visits and gathers so far.
pub fn Campaign.cost(self) -> Int {
  report = @counter.report()
  report.visits + report.gathers
}

// Returns how many changes have visited a coordinator. A report also counts readers and retries.
pub fn changes_that_visited() -> Int {
  Counters.submit.calls.count(call => call.args.request.errand is :change)
}
