// Gathers a counter's stripes and deals their allowances. There are no locks here: the caller holds
// them, and passes in the stripes.

must only panic explicitly

import ./activity { Activity, Threads }
import ./stripe { Allowance, Amount, Bounds, Stripe }
import ./tally { Crossing, Overflow, Tally }

// An amount that's added, or the negative of one that's withdrawn.
pub type Change = Int where it > Int.min_value()

pub type Coordinator {
  pub readonly tally: Tally,  // It leaves out what the stripes have spent since the last gather.
  pub readonly max_spread: Amount,
  pub readonly gathers: Int = 0,
  activity: Activity,
}

pub fn Coordinator.new(take tally: Tally, max_spread: Amount, threads: Threads) -> Coordinator {
  Coordinator { tally, max_spread, activity: Activity.new(threads) }
}

pub fn Coordinator.thread_count(self) -> Threads { @activity.thread_count() }

// Returns the stripes that a counter starts with.
pub fn Coordinator.first_stripes(self) -> List<Stripe> { @deal() }

pub fn Coordinator.exact_total(self, stripes: [Stripe]) -> Int {
  Int.of(net_change(stripes) + @tally.total) else panic("allowances keep the total within an Int")
}

// Folds the stripes into the tally, along with a change that didn't fit in the stripe at `spender`,
// and starts a new round. No stripe could reach a milestone, so any that fires is due to the
// change.
pub fn Coordinator.gather(
  edit self,
  edit stripes: List<Stripe>,
  spender: Size,
  change: Change,
) -> Crossing? fails Overflow {
  require spender < stripes.size, stripes.size == @thread_count()

  crossing = @tally.change(net_change(stripes) + change)
  @activity.record(needs(stripes, spender, change))
  @gathers += 1
  stripes = @deal()
  crossing
}

// Allowances to withdraw come out of the same budget as those to add, so that quick bounds close in
// from both sides as a milestone nears.
fn Coordinator.budget(self) -> Amount { Int(min(@tally.room(), @max_spread)) }

fn Coordinator.deal(self) -> List<Stripe> {
  allowances = @activity.divide(@budget())
  round = Bounds {
    low: @tally.total - allowances.sum(allowance => allowance.down),
    high: @tally.total + allowances.sum(allowance => allowance.up),
  }

  allowances.map(allowance => Stripe.new(allowance, round))
}

fn net_change(stripes: [Stripe]) -> i128 {
  var net: i128 = 0
  for stripe in stripes { net += stripe.net }
  net
}

// The change that didn't fit counts too. Otherwise a thread whose changes are all larger than its
// allowance would look idle, and would never be dealt more.
fn needs(stripes: [Stripe], spender: Size, change: Change) -> List<Allowance> {
  require spender < stripes.size

  var used = stripes.map(stripe => stripe.used())
  edit need = used[spender]
  need.up = max(need.up, change)
  need.down = max(need.down, -change)
  used
}
