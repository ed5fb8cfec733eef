// This file is only here for its proofs, and the package's users can't import it.
//
// A thread holds one lock at a time, so however threads interleave, a counter goes through some
// list of single steps. The claims here cover every such list, and call the package's real
// functions.
//
// Between steps, a thread carries copies of stripes, and may be paused for any number of rounds.
// `could_be_offer` and `could_be_handed_in` say what such a copy can be. Each is proved to hold of
// a copy when it's made, and to go on holding after any step.

import ./activity { Threads }
import ./coordinator { Coordinator }
import ./stripe { Amount, Bounds, Change, Stripe }
import ./tally { Crossing, Tally }

pub type Step =
  | spend(Size, Change)
  | renew(Size, Stripe)
  | seal(Size, Stripe)  // It seals the round of an offer that was made to any thread.
  | gather(List<Stripe>)
  | submit(Size, Change)
  | stop_dealing

pub type Outcome = changed(Change, Crossing?) | unchanged

// All of one counter's state, without the locks.
pub type Whole { coordinator: Coordinator, stripes: List<Stripe> }
  claim @stripes.size == @coordinator.thread_count()
  claim every lane, stripe in @stripes { is_accounted_for(@coordinator, lane, stripe) }

// A stripe was either counted by the last gather, or is within the allowance that it was offered.
spec fn is_accounted_for(coordinator: Coordinator, lane: Int, stripe: Stripe) -> Bool {
  if stripe.round != coordinator.round {
    return stripe.round == coordinator.round - 1 and stripe.is_sealed()
  }

  offer = coordinator.offers.get(lane) else return false
  if stripe.is_sealed() {
    -offer.allowance.down <= stripe.net <= offer.allowance.up
  } else {
    stripe.allowance == offer.allowance and stripe.ends == offer.ends
  }
}

spec fn uncounted(stripes: [Stripe], round: Int) -> Int {
  stripes.sum(stripe => if stripe.round == round { stripe.net } else { 0 })
}

pub spec fn Whole.total(self) -> Int {
  @coordinator.tally.total + uncounted(@stripes, @coordinator.round)
}

pub spec fn Whole.milestones(self) -> [Int] { @coordinator.tally.milestones }
pub spec fn Whole.fired(self) -> Int { @coordinator.tally.fired }

pub fn Whole.could_be_offer(self, lane: Size, held: Stripe) -> Bool {
  held.round < @coordinator.round or @coordinator.offers.get(lane) == held
}

pub fn Whole.could_be_handed_in(self, lane: Size, held: Stripe) -> Bool {
  held.round < @coordinator.round or not held.is_sealed() or @stripes.get(lane) == held
}

pub proof fn copies_start_out_possible(whole: Whole, lane: Size) {
  require lane < whole.stripes.size
  claim if whole.coordinator.offer(lane) is some(offer) { whole.could_be_offer(lane, offer) }
  claim whole.could_be_handed_in(lane, whole.stripes[lane])
}

pub fn Whole.is_possible(self, step: Step) -> Bool {
  match step {
    :spend(lane, _) => lane < @stripes.size
    :renew(lane, offer) => lane < @stripes.size and @could_be_offer(lane, offer)
    :seal(lane, offer) =>
      lane < @stripes.size and (offer.round < @coordinator.round or @coordinator.offers.has(offer))
    :gather(sealed) => every lane in 0..sealed.size { @could_be_handed_in(lane, sealed[lane]) }
    :submit(_, _) | :stop_dealing => true
  }
}

pub fn Whole.open(take tally: Tally, max_spread: Amount, threads: Threads) -> Whole {
  claim result.total() == tally.total and result.milestones() == tally.milestones
  claim result.fired() == tally.fired and result.coordinator.max_spread == max_spread

  Whole {
    coordinator: Coordinator.new(tally, max_spread, threads),
    stripes: List.filled(threads, Stripe.unused(0)),
  }
}

pub fn Whole.take_step(edit self, step: Step) -> Outcome {
  require @is_possible(step)

  // No change is lost or counted twice.
  claim @total() == (old self).total() + if result is :changed(change, _) { change } else { 0 }

  claim @coordinator.max_spread == old @coordinator.max_spread

  // An exact counter takes any change whose result fits in an Int.
  claim if step is :submit(_, change) and (old @coordinator.offers).is_empty() {
    (result is :changed(_, _))
      == (Int.min_value() <= (old self).total() + change <= Int.max_value())
  }

  // The caller is told of just the milestones that fire, and none ever goes back to pending.
  claim @milestones() == (old self).milestones() and @fired() >= (old self).fired()
  claim if result is :changed(_, some(crossing)) {
    crossing.milestones == @milestones()[(old self).fired()..@fired()]
      and crossing.total == @total()
      and @fired() > (old self).fired()
  } else {
    @fired() == (old self).fired()
  }

  // This very change carried the total to each of them.
  claim every i in (old self).fired()..@fired() {
    (old self).total() < @milestones()[i] <= @total()
  }

  // The copies that other threads are carrying stay possible.
  claim every lane: Size {
    every held: Stripe {
      (if (old self).could_be_offer(lane, held) { @could_be_offer(lane, held) })
        and (if (old self).could_be_handed_in(lane, held) { @could_be_handed_in(lane, held) })
    }
  }

  match step {
    :spend(lane, change) => if @stripes[lane].spend(change) { return :changed(change, none) }
    :renew(lane, offer) => @stripes[lane].renew(offer)
    :seal(lane, offer) => @stripes[lane].seal(offer.round)
    :gather(sealed) => @coordinator.gather(sealed)
    :submit(thread, change) => {
      answer = @coordinator.submit(thread, change) catch _ { return :unchanged }
      if answer is :changed(crossing) { return :changed(change, crossing) }
    }
    :stop_dealing => @coordinator.stop_dealing()
  }

  :unchanged
}

// However a counter got here, the milestones that were announced are the lowest few, once each, and
// the total is below all the others.
pub fn announce_all(edit whole: Whole, steps: [Step]) -> List<Int> {
  claim result == whole.milestones()[(old whole).fired()..whole.fired()]
  claim every i in 1..result.size { result[i - 1] < result[i] }
  claim every i in whole.fired()..whole.milestones().size { whole.total() < whole.milestones()[i] }

  var announced = List<Int>()
  for step in steps {
    if whole.is_possible(step) and whole.take_step(step) is :changed(_, some(crossing)) {
      announced.extend(crossing.milestones)
    }
  }

  proof no_milestone_is_missed(whole)
  announced
}

// The total is below every pending milestone, and would be even if every stripe spent all it could.
pub proof fn no_milestone_is_missed(whole: Whole) {
  spec allowed = whole.coordinator.offers.sum(offer => offer.allowance.up)

  claim every i in whole.fired()..whole.milestones().size {
    whole.total() <= whole.coordinator.tally.total + allowed < whole.milestones()[i]
  }
}

// A stripe's bounds and the coordinator's are each right by themselves, so it doesn't matter if a
// round ends between asking one and asking the other.
pub proof fn bounds_hold(whole: Whole, lane: Size) {
  require lane < whole.stripes.size
  claim whole.fits(whole.coordinator.bounds)
  claim if whole.stripes[lane].bounds() is some(bounds) { whole.fits(bounds) }
}

spec fn Whole.fits(self, bounds: Bounds) -> Bool {
  bounds.low <= @total() <= bounds.high
    and bounds.high - bounds.low <= @coordinator.max_spread
    and every i in @fired()..@milestones().size { bounds.high < @milestones()[i] }
}
