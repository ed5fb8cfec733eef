// Gathers a counter's stripes and deals their allowances. There are no locks here: the caller holds
// them, and passes in the stripes.

must only panic explicitly

import ./activity { Activity, Threads }
import ./stripe { Allowance, Amount, Bounds, Stripe }
import ./tally { Crossing, Overflow, Tally }

// An amount that's added, or the negative of one that's withdrawn.
pub type Change = Int where it > Int.min_value()

pub type Exactly = changed(Crossing?) | declined

// A gather takes every lock, so allowances are worth dealing only if they'd cover more changes than
// this for each thread.
const fewest_changes_worth_dealing = 4

pub type Coordinator {
  pub readonly tally: Tally,  // It leaves out what the stripes have spent since the last gather.
  pub readonly max_spread: Amount,
  pub readonly round: Bounds? = none,  // The same as each stripe's.
  pub readonly gathers: Int = 0,
  pub readonly exact_changes: Int = 0,
  activity: Activity,
  small_streak: Int = 0,  // How many exact changes in a row an allowance could have covered.
}

// A counter starts in an exact round.
pub fn Coordinator.new(take tally: Tally, max_spread: Amount, threads: Threads) -> Coordinator {
  Coordinator { tally, max_spread, activity: Activity.new(threads) }
}

pub fn Coordinator.thread_count(self) -> Threads { @activity.thread_count() }

pub fn Coordinator.bounds(self) -> Bounds {
  @round else Bounds { low: @tally.total, high: @tally.total }
}

// The total that a counter's users see.
pub spec fn Coordinator.true_total(self, stripes: [Stripe]) -> Int {
  @tally.total + stripes.sum(stripe => stripe.net)
}

// Whether these are the stripes that the coordinator last dealt, whatever they've spent since.
pub spec fn Coordinator.has_dealt(self, stripes: [Stripe]) -> Bool {
  up = stripes.sum(stripe => stripe.allowance.up)
  down = stripes.sum(stripe => stripe.allowance.down)
  stripes.size == @thread_count()
    and up + down <= @tally.room()
    and up + down <= @max_spread
    and @bounds().low == @tally.total - down
    and @bounds().high == @tally.total + up
    and every stripe in stripes { stripe.round == @round }
}

pub fn Coordinator.exact_total(self, stripes: [Stripe]) -> Int {
  claim result == @true_total(stripes)

  Int.of(net_change(stripes) + @tally.total) else panic("allowances keep the total within an Int")
}

// Makes a change without the stripes, which are all empty in an exact round. It declines in any
// other round, and also once it's time to deal allowances again.
//
// That takes a streak of small changes, one for each thread, which costs about as much as a gather.
// If one were enough, a mix of small and large amounts would keep starting and ending rounds.
pub fn Coordinator.change_exactly(edit self, change: Change) -> Exactly fails Overflow {
  if @round is not none { return :declined }
  is_small = @is_worth_dealing(change)
  if is_small and @small_streak >= @thread_count() { return :declined }

  crossing = @tally.change(change)
  @small_streak = if is_small { @small_streak + 1 } else { 0 }
  @exact_changes += 1
  :changed(crossing)
}

// Folds the stripes into the tally, along with a change that didn't fit in the stripe at `spender`,
// and starts a new round. No stripe could reach a milestone, so any that fires is due to the
// change.
pub fn Coordinator.gather(
  edit self,
  edit stripes: List<Stripe>,
  spender: Size,
  change: Change,
) -> Crossing? fails Overflow {
  require spender < stripes.size, stripes.size == @thread_count()
  claim if succeeds {
    @has_dealt(stripes) and every stripe in stripes { stripe.net == 0 }
  }

  crossing = @tally.change(net_change(stripes) + change)
  @activity.record(needs(stripes, spender, change))
  @gathers += 1
  @small_streak = 0
  if @is_worth_dealing(change) {
    stripes = @deal()
  } else {
    @round = none
    stripes.fill(Stripe.exact())
  }

  crossing
}

// Allowances to withdraw come out of the same budget as those to add, so that quick bounds close in
// from both sides as a milestone nears.
fn Coordinator.budget(self) -> Amount { Int(min(@tally.room(), @max_spread)) }

fn Coordinator.is_worth_dealing(self, change: Change) -> Bool {
  @budget() > i128(change.abs()) * @thread_count() * fewest_changes_worth_dealing
}

fn Coordinator.deal(edit self) -> List<Stripe> {
  allowances = @activity.divide(@budget())
  round = Bounds {
    low: @tally.total - allowances.sum(allowance => allowance.down),
    high: @tally.total + allowances.sum(allowance => allowance.up),
  }

  @round = round
  allowances.map(allowance => Stripe.new(allowance, round))
}

fn net_change(stripes: [Stripe]) -> i128 {
  var net: i128 = 0
  for stripe in stripes { net += stripe.net }
  net
}

// The change that didn't fit counts too. Otherwise a thread whose changes are all larger than its
// allowance would look idle, and would never be dealt more.
fn needs(stripes: [Stripe], spender: Size, change: Change) -> List<Allowance> {
  require spender < stripes.size

  var used = stripes.map(stripe => stripe.used())
  edit need = used[spender]
  need.up = max(need.up, change)
  need.down = max(need.down, -change)
  used
}
