// One thread's part of a counter, and what it and the coordinator send each other.

must only panic explicitly

pub type Amount = Int where it >= 0

// An amount that's added, or the negative of one that's withdrawn.
pub type Change = Int where it > Int.min_value()

// How far a stripe may move the total in each direction.
pub data Allowance { up: Amount = 0, down: Amount = 0 }

internal fn Allowance.covers(self, change: Change) -> Bool { -@down <= change <= @up }

internal fn Allowance.at_most(self, limit: Allowance) -> Allowance {
  Allowance { up: min(@up, limit.up), down: min(@down, limit.down) }
}

// Keeps the two directions together within `span`, by cutting the larger one first.
internal fn Allowance.cut_to(self, span: Amount) -> Allowance {
  down = min(@down, max(span / 2, span - @up))
  Allowance { up: min(@up, span - down), down }
}

// A range that includes both of its ends.
pub data Bounds { low: Int, high: Int }

// Whether it has both negative totals and others.
internal fn Bounds.spans_zero(self) -> Bool { @low < 0 <= @high }

// An allowance on its way to a stripe. Each of a counter's offers has a higher ticket than the
// last.
//
// A window is the coordinator's promise to keep the total in a range while the stripe is open. It
// lets the stripe give quick bounds by itself.
pub data Offer { lane: u8, ticket: Int, allowance: Allowance, window: Bounds? = none }
  where allowance.up + allowance.down <= Int.max_value(),
    if window is some(range) { range.low + allowance.down + allowance.up <= range.high }

// Where a stripe stood when it was sealed.
pub data Receipt { lane: u8, ticket: Int = 0, level: Amount = 0 }

// The level starts at the allowance to withdraw, and moves with each change. So the allowance
// covers a change if that leaves the level between 0 and `span`.
pub type Stripe {
  pub readonly generation: u32,  // Its counter's. Keeping it here and not beside it saves 8 bytes.
  pub readonly ticket: Int = 0,
  pub readonly level: Amount = 0,
  pub readonly span: Amount = 0,
  pub readonly is_sealed: Bool = true,

  // The quick bounds at level 0, if the offer had a window.
  pub readonly base: Bounds = Bounds { low: 0, high: 0 },
  pub readonly has_window: Bool = false,

  // How much its bounds have been read lately. A read adds 4, and each offer halves it.
  pub readonly reads: u8 = 0,
} where level <= span, base.low <= base.high, base.high + span <= Int.max_value()

pub fn Stripe.unused(generation: u32 = 0) -> Stripe { Stripe { generation } }

// Records a change if the allowance covers it. If not, the allowance has run out, and this seals
// the stripe. A withdrawal frees room for additions, and the other way round.
pub fn Stripe.spend(edit self, change: Change) -> Bool {
  claim result == (not old @is_sealed and 0 <= old @level + change <= @span)
  claim @level == old @level + if result { change } else { 0 }
  claim @is_sealed == not result and @span == old @span and @ticket == old @ticket
  claim never allocates

  if @is_sealed or not (-@level <= change <= @span - @level) {
    @is_sealed = true
    return false
  }

  @level += change
  true
}

// Takes up an offer. One that comes late or twice does nothing, so an allowance can't be spent
// twice, or after it was sealed.
pub fn Stripe.renew(edit self, offer: Offer) {
  if offer.ticket <= @ticket { return }
  Allowance { up, down } = offer.allowance
  span = up + down
  window = offer.window else Bounds { low: 0, high: span }
  self = Stripe {
    generation: @generation,
    ticket: offer.ticket,
    level: down,
    span,
    is_sealed: false,
    base: Bounds { low: window.low, high: window.high - span },
    has_window: offer.window is not none,
    reads: @reads / 2,
  }
}

// Returns the window, narrowed by what this stripe knows of its own allowance.
pub fn Stripe.bounds(self) -> Bounds? {
  if @is_sealed or not @has_window { return none }
  Bounds { low: @base.low + @level, high: @base.high + @level }
}

pub fn Stripe.note_read(edit self) { @reads = @reads.saturating_add(4) }

// Stops all spending of an offer, even one that has yet to arrive. If the stripe has moved on to a
// later offer, this does nothing, so any thread can gather at any time.
pub fn Stripe.seal(edit self, offer: Offer) {
  @renew(offer)
  if offer.ticket == @ticket { @is_sealed = true }
}

// Stops all spending of whichever offer the stripe has.
pub fn Stripe.give_up(edit self) { @is_sealed = true }

// An open stripe has no final level, so its receipt matches no offer.
pub fn Stripe.receipt(self, lane: u8) -> Receipt {
  if @is_sealed { Receipt { lane, ticket: @ticket, level: @level } } else { Receipt { lane } }
}

// A reader comes to trade its allowance for one with a window, and to keep the fence up.
pub type Errand = change | read

// What a thread brings to the coordinator when its stripe can't help. The change is kept beside the
// errand and not inside it, so that a visit needn't keep unpacking it.
pub data Request {
  receipt: Receipt,
  errand: Errand = :change,
  change: Change = 0,
  reads: u8 = 0,  // How much its stripe's bounds have been read lately, whatever its errand is.
} where errand is :change or change == 0
