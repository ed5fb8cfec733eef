// One thread's part of a counter, for one round. A round lasts from one gather to the next.

must only panic explicitly

pub type Amount = Int where it >= 0

// How far a stripe may move the total in each direction.
pub data Allowance { up: Amount = 0, down: Amount = 0 }

// A range that includes both of its ends.
pub data Bounds { low: Int, high: Int }

pub type Stripe {
  pub readonly allowance: Allowance,

  // Where all the round's allowances together could take the total. It's none in an exact round,
  // which has no allowances, since the coordinator takes each change itself.
  pub readonly round: Bounds?,
  pub readonly net: Int,  // What was added in this round, less what was withdrawn.
  lowest: Int,
  highest: Int,
}
  where -allowance.down <= lowest <= net <= highest <= allowance.up,
    lowest <= 0 <= highest,
    if round is some(ends) { ends.low + allowance.down + allowance.up <= ends.high }

pub fn Stripe.new(allowance: Allowance, round: Bounds) -> Stripe {
  require round.low + allowance.down + allowance.up <= round.high

  Stripe { allowance, round, net: 0, lowest: 0, highest: 0 }
}

pub fn Stripe.exact() -> Stripe {
  Stripe { allowance: Allowance {}, round: none, net: 0, lowest: 0, highest: 0 }
}

// Records a change if the allowance covers it. A withdrawal frees room for additions, and the other
// way round.
pub fn Stripe.spend(edit self, amount: Int) -> Bool {
  claim result == (-@allowance.down <= old @net + amount <= @allowance.up)
  claim @net == old @net + if result { amount } else { 0 }
  claim @allowance == old @allowance and @round == old @round
  claim never allocates

  net = @net.checked_add(amount) else return false
  if not (-@allowance.down <= net <= @allowance.up) { return false }

  @lowest = min(@lowest, net)
  @highest = max(@highest, net)
  @net = net
  true
}

// Returns the smallest allowance that would have covered this round so far. The net change won't do
// for that, since a thread that withdraws all that it adds would look idle.
pub fn Stripe.used(self) -> Allowance { Allowance { up: @highest, down: -@lowest } }

// Returns the round's bounds, narrowed by what this stripe knows of its own allowance.
pub fn Stripe.bounds(self) -> Bounds? {
  round = try @round
  Bounds {
    low: Int(i128(round.low) + @allowance.down + @net),
    high: Int(i128(round.high) - @allowance.up + @net),
  }
}
