// Gathers a counter's stripes and deals their allowances. Between a gather and the next deal the
// counter is exact: every stripe is sealed, and each change comes here.

must only panic explicitly

import ./activity { Activity, Threads }
import ./stripe { Allowance, Amount, Bounds, Change, Stripe }
import ./tally { Crossing, Overflow, Tally }

// Either the change was made, or allowances are out and here is the caller's.
pub type Answer = changed(Crossing?) | offered(Stripe)

// A gather visits every lock, so allowances are worth dealing only if they'd cover more changes
// than this for each thread.
const fewest_changes_worth_dealing = 4

pub type Coordinator {
  pub readonly tally: Tally,  // It leaves out what the stripes have spent in this round.
  pub readonly max_spread: Amount,
  pub readonly round: Int = 1,             // The one that's under way, or else the next.
  pub readonly offers: List<Stripe> = [],  // One for each thread, or none if the counter is exact.
  pub readonly bounds: Bounds,
  pub readonly gathers: Int = 0,
  pub readonly visits: Int = 0,
  activity: Activity,
  changes_before_deal: Size = 0,
  is_closing: Bool = false,
}
  claim @offers.is_empty() or @offers.size == @activity.thread_count()
  claim every offer in @offers {
    offer.round == @round and offer.ends == @bounds and offer.net == 0
  }
  claim @bounds.low == @tally.total - @offers.sum(offer => offer.allowance.down)
  claim @bounds.high == @tally.total + @offers.sum(offer => offer.allowance.up)
  claim @bounds.high - @bounds.low <= min(@tally.room(), @max_spread)

pub fn Coordinator.new(take tally: Tally, max_spread: Amount, threads: Threads) -> Coordinator {
  bounds = exactly(tally.total)
  Coordinator { tally, max_spread, bounds, activity: Activity.new(threads) }
}

pub fn Coordinator.thread_count(self) -> Threads { @activity.thread_count() }

// Returns a thread's unspent stripe for this round, or none if the counter is exact.
pub fn Coordinator.offer(self, thread: Size) -> Stripe? {
  copy @offers.get(thread % @thread_count())
}

pub fn Coordinator.allowances(self) -> List<Allowance> {
  List.filled_by(@thread_count(), thread => @offer(thread)?.allowance else Allowance {})
}

// Ends the round and makes the counter exact, if these are all of that round's stripes, sealed.
// Otherwise it does nothing, so if several threads gather the same round, it's counted once.
pub fn Coordinator.gather(edit self, stripes: [Stripe]) {
  if @offers.is_empty() or stripes.size != @thread_count() { return }
  if not stripes.all(stripe => stripe.round == @round and stripe.is_sealed()) { return }

  @tally.drift(net_change(stripes))
  @activity.record(stripes.map(stripe => stripe.need))
  @offers.clear()
  @bounds = exactly(@tally.total)
  @round += 1
  @gathers += 1
}

// Makes a change if the counter is exact, and then deals if that's worthwhile.
//
// After a change that's too large for allowances, it waits for a small one for each thread, which
// costs about as much as a gather. Otherwise mixed amounts would keep starting and ending rounds.
pub fn Coordinator.submit(edit self, thread: Size, change: Change) -> Answer fails Overflow {
  @visits += 1
  if @offer(thread) is some(offer) { return :offered(offer) }

  crossing = @tally.change(change)
  @bounds = exactly(@tally.total)
  if not @is_worth_dealing(change) {
    @changes_before_deal = @thread_count()
  } else if @changes_before_deal > 0 {
    @changes_before_deal -= 1
  } else if not @is_closing {
    @deal()
  }

  :changed(crossing)
}

// Keeps the counter exact from its next gather on.
pub fn Coordinator.stop_dealing(edit self) { @is_closing = true }

// Allowances to withdraw come out of the same budget as those to add, so that quick bounds close in
// from both sides as a milestone nears.
fn Coordinator.budget(self) -> Amount { Int(min(@tally.room(), @max_spread)) }

fn Coordinator.is_worth_dealing(self, change: Change) -> Bool {
  @budget() > i128(change.abs()) * @thread_count() * fewest_changes_worth_dealing
}

fn Coordinator.deal(edit self) {
  allowances = @activity.divide(@budget())
  round = @round
  ends = Bounds {
    low: @tally.total - allowances.sum(allowance => allowance.down),
    high: @tally.total + allowances.sum(allowance => allowance.up),
  }

  @offers = allowances.map(allowance => Stripe.new(round, allowance, ends))
  @bounds = ends
}

fn exactly(total: Int) -> Bounds { Bounds { low: total, high: total } }

fn net_change(stripes: [Stripe]) -> i128 {
  var net: i128 = 0
  for stripe in stripes { net += stripe.net }
  net
}
