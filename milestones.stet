// Counters that many threads add to at once, and that tell the one addition that reaches each
// milestone.
//
// Each thread spends an allowance under a lock of its own. The allowances together stop short of
// the next milestone, so only a change that doesn't fit has to look at the other threads' stripes.

pub module

part lanes

must only panic explicitly

import hint
import ./activity
import ./coordinator { Change, Coordinator, Exactly }
import ./slots { Key, Slots }
import ./stripe { Stripe }
import ./tally { Tally }

pub type Allowance = stripe.Allowance
pub type Amount = stripe.Amount
pub type BadMilestone = tally.BadMilestone
pub type Bounds = stripe.Bounds
pub type Closed = slots.Closed
pub type Crossing = tally.Crossing
pub type Overflow = tally.Overflow
pub type Threads = activity.Threads

// A handle that any thread can copy and keep. Use it only under the `with` that it was opened in.
pub type Counter { key: Key, lane_count: Threads }

// A counter's state at one moment, for tuning and monitoring.
pub data Report {
  total: Int,
  next_milestone: Int?,
  allowances: List<Allowance>,  // What each thread was last dealt.
  gathers: Int,  // How many changes have taken every thread's lock.
  exact_changes: Int,  // How many the coordinator took alone. All the rest used only a local lock.
}

// Returns the provider of `Counters`, which has a lock for each thread. Put its `with` around the
// call that starts the threads.
pub fn for_threads(threads: Threads) -> List<Lane> {
  List.filled_by(threads, _ => Lane { lane_count: threads })
}

// Opens a counter whose total is `start`. The milestones may come in any order, and have to be
// above `start` and differ from each other.
//
// The two ends of `bounds` are never more than `max_spread` apart. A wider spread makes gathers
// rarer, so allow at least a few hundred typical amounts for each thread.
pub fn open(milestones: [Int], max_spread: Amount, start: Int = 0) -> Counter fails BadMilestone
    uses Counters {
  lane_count = Counters.lane_count(0)
  coordinator = Coordinator.new(Tally.new(milestones, start), max_spread, lane_count)
  atomic Counters {
    counter = Counter { key: Counters.open(0), lane_count }
    for lane in 1..lane_count {
      if Counters.open(lane) != counter.key { panic("every lane has the same counters") }
    }

    Counters.set_coordinator(counter.home(), counter.key, coordinator) catch Closed(_) {
      panic("a counter can't close while it's being opened")
    }

    counter
  }
}

// Adds to the total. If that reaches any milestones, this call returns them, and no other does.
//
// `thread` picks a stripe, and wraps around. Threads that share a stripe are slower, but as exact.
pub fn Counter.add(self, thread: Size, amount: Amount) -> Crossing? fails Closed | Overflow
    uses Counters {
  @change(thread, amount)
}

// Subtracts from the total, which may go below zero. A milestone that has fired stays fired.
pub fn Counter.withdraw(self, thread: Size, amount: Amount) fails Closed | Overflow uses Counters {
  if @change(thread, -amount) is not none { panic("a withdrawal can't reach a milestone") }
}

// Returns the exact total. This holds up every thread for a moment.
pub fn Counter.total(self) -> Int fails Closed uses Counters {
  atomic Counters { Counters.exact_total(@home(), @key, @stripes()) }
}

// Returns a range that contains the total, using only this thread's lock. Near a milestone it asks
// the coordinator instead, and the range is a single number.
pub fn Counter.bounds(self, thread: Size) -> Bounds fails Closed uses Counters {
  Counters.stripe(thread, @key).bounds() else Counters.bounds(@home(), @key)
}

// Like `total`, this holds up every thread for a moment.
pub fn Counter.report(self) -> Report fails Closed uses Counters {
  atomic Counters { Counters.report(@home(), @key, @stripes()) }
}

// Returns the final total, which has every change that succeeded, and frees the counter. From then
// on, calls on any copy of this handle fail.
pub fn Counter.close(self) -> Int fails Closed uses Counters {
  atomic Counters {
    total = Counters.exact_total(@home(), @key, @stripes())
    for lane in 0..@lane_count { Counters.close(lane, @key) }
    total
  }
}

// A round can end between any two of these calls, so each decides afresh whether it can take the
// change.
fn Counter.change(self, thread: Size, change: Change) -> Crossing? {
  match Counters.spend(thread, @key, change) {
    :spent => none
    :ran_out => @gather(thread, change)
    :round_is_exact => match Counters.change_exactly(@home(), @key, change) {
      :changed(crossing) => crossing
      :declined => @gather(thread, change)
    }
  }
}

fn Counter.gather(self, thread: Size, change: Change) -> Crossing? {
  hint.no_inline()

  atomic Counters {
    // Threads tend to run out together, so another may have dealt again while this one waited.
    if Counters.spend(thread, @key, change) is :spent { return none }

    var stripes = @stripes()
    crossing = Counters.gather(@home(), @key, edit stripes, thread % @lane_count, change)
    for lane, stripe in stripes { Counters.set_stripe(lane, @key, stripe) }
    crossing
  }
}

// Call this only with every lock held, or the stripes could come from different rounds.
fn Counter.stripes(self) -> List<Stripe> {
  List.filled_by(@lane_count, lane => Counters.stripe(lane, @key))
}

// The lane that keeps this counter's coordinator.
fn Counter.home(self) -> Size { @key.position % @lane_count }
