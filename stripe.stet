// One thread's part of a counter, for one round. A round lasts from a deal to the next gather.

must only panic explicitly

pub type Amount = Int where it >= 0

// An amount that's added, or the negative of one that's withdrawn.
pub type Change = Int where it > Int.min_value()

// How far a stripe may move the total in each direction.
pub data Allowance { up: Amount = 0, down: Amount = 0 }

// A range that includes both of its ends.
pub data Bounds { low: Int, high: Int }

pub type Stripe {
  pub readonly round: Int,
  pub readonly allowance: Allowance = Allowance {},
  pub readonly net: Int = 0,  // What was added in this round, less what was withdrawn.

  // Where all the round's allowances together could take the total. It's none once the stripe is
  // sealed, since the round may then end without this stripe being told.
  pub readonly ends: Bounds? = none,

  // The allowance that this round has called for. `net` won't do for that, since a thread would
  // look idle if it withdrew all that it added, or if its changes were all too large to fit.
  pub readonly need: Allowance = Allowance {},
}
  where -allowance.down <= net <= allowance.up,
    if ends is some(all) { all.low + allowance.down + allowance.up <= all.high }

pub fn Stripe.new(round: Int, allowance: Allowance, ends: Bounds) -> Stripe {
  require ends.low + allowance.down + allowance.up <= ends.high

  Stripe { round, allowance, ends }
}

// Returns the sealed stripe of a thread that took no part in a round.
pub fn Stripe.unused(round: Int) -> Stripe { Stripe { round } }

pub fn Stripe.is_sealed(self) -> Bool { @ends is none }

// Records a change if the allowance covers it. A withdrawal frees room for additions, and the other
// way round.
pub fn Stripe.spend(edit self, change: Change) -> Bool {
  claim result == (not @is_sealed() and -@allowance.down <= old @net + change <= @allowance.up)
  claim @net == old @net + if result { change } else { 0 }
  claim @allowance == old @allowance and @round == old @round and @ends == old @ends
  claim never allocates

  if @is_sealed() { return false }
  if @net.checked_add(change) is some(net) and -@allowance.down <= net <= @allowance.up {
    @net = net
    @note_need(net)
    return true
  }

  @note_need(change)
  false
}

fn Stripe.note_need(edit self, reach: Change) {
  @need = Allowance { up: max(@need.up, reach), down: max(@need.down, -reach) }
}

// Stops all spending in `round`, even if this stripe has yet to join it. A call for a round that's
// over does nothing, so any thread can gather at any time.
pub fn Stripe.seal(edit self, round: Int) {
  if round > @round { self = Stripe.unused(round) } else if round == @round { @ends = none }
}

// Joins a later round. An offer that comes late or twice does nothing, so an allowance can't be
// spent twice, or after its round was sealed.
pub fn Stripe.renew(edit self, offer: Stripe) {
  if offer.round > @round { self = offer }
}

// Returns the round's bounds, narrowed by what this stripe knows of its own allowance.
pub fn Stripe.bounds(self) -> Bounds? {
  ends = try @ends
  Bounds {
    low: Int(i128(ends.low) + @allowance.down + @net),
    high: Int(i128(ends.high) - @allowance.up + @net),
  }
}
