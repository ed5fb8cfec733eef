// This file is only here for its proofs, and the package's users can't import it.
//
// A thread holds one lock at a time, so however threads interleave, a counter goes through some
// list of single steps. The claims here cover each step from any state, and call the package's real
// functions.
//
// Between steps, a thread carries offers and receipts, and may be paused for any length of time.
// `could_be_offer` and `could_be_receipt` say what those can be. Each is proved to hold of one when
// it's made, and to go on holding after any step. runs.stet puts the steps together.

part runs, calls

import ./activity { Threads }
import ./coordinator { ChangeAnswer, Coordinator }
import ./history { Fired }
import ./revision { BadRevision, Revision }
import ./stripe { Amount, Bounds, Change, Offer, Receipt, Request, Stripe }
import ./tally { BadMilestone, Crossing, Listing, Tally }

pub type Step =
  | spend(u8, Change)
  | give_up(u8)
  | note_read(u8)
  | renew(Offer)
  | seal(Offer)
  | settle(Receipt)        // Real calls settle and then do one of the next few under the same lock.
  | submit(Request, Bool)  // And whether settling its receipt handed in an allowance.
  | resubmit(Request)
  | revise(Revision)
  | start_gather
  | finish_gather
  | hold
  | release

// What the thread that took a step is told.
pub type Outcome =
  | changed(Change, Crossing?, Offer?)
  | recall(List<Offer>)
  | total(Int)
  | revised(Int)
  | refused(BadRevision)
  | unchanged

// All of one counter's state, without the locks.
pub type Whole { coordinator: Coordinator, stripes: List<Stripe> }
  claim @stripes.size == @coordinator.threads
  claim every lane, stripe in @stripes { is_accounted_for(@coordinator, lane, stripe) }

// Whether a stripe has taken up an offer that has yet to be settled.
spec fn is_current(coordinator: Coordinator, lane: Int, stripe: Stripe) -> Bool {
  stripe.ticket == coordinator.ticket(lane) and coordinator.span(lane) > 0
}

// A stripe is either within the offer that the coordinator remembers, or sealed and no later.
spec fn is_accounted_for(coordinator: Coordinator, lane: Int, stripe: Stripe) -> Bool {
  if not is_current(coordinator, lane, stripe) {
    return stripe.is_sealed and 0 <= stripe.ticket <= coordinator.ticket(lane)
  }

  stripe.span == coordinator.span(lane)
    and if stripe.has_window {
      coordinator.has_promised(lane, stripe.base.low, stripe.base.high + stripe.span)
    }
}

// How far above the bottom of its allowance a lane stands.
spec fn Whole.level(self, lane: Int) -> Int {
  if @stripes.get(lane) is some(stripe) and is_current(@coordinator, lane, stripe) {
    stripe.level
  } else {
    @coordinator.down(lane)
  }
}

spec fn Whole.levels(self, lanes: Int) -> Int { range_list(0, lanes).sum(lane => @level(lane)) }

pub spec fn Whole.total(self) -> Int { @coordinator.low() + @levels(@stripes.size) }

pub spec fn Whole.could_be_offer(self, held: Offer) -> Bool {
  held.lane < @stripes.size
    and (held.ticket <= @stripes[held.lane].ticket or @coordinator.is_out(held))
}

pub spec fn Whole.could_be_receipt(self, held: Receipt) -> Bool {
  held.lane < @stripes.size
    and (held.ticket == 0
      or held.ticket < @stripes[held.lane].ticket
      or (held.ticket == @stripes[held.lane].ticket
        and @stripes[held.lane].is_sealed
        and held.level == @stripes[held.lane].level))
}

pub spec fn Whole.tally(self) -> Tally { @coordinator.tally }

pub proof fn receipts_start_out_possible(whole: Whole, lane: u8) {
  require lane < whole.stripes.size
  claim whole.could_be_receipt(whole.stripes[lane].receipt(lane))
}

pub spec fn Whole.is_possible(self, step: Step) -> Bool {
  match step {
    :spend(lane, _) | :give_up(lane) | :note_read(lane) => lane < @stripes.size
    :renew(offer) | :seal(offer) => @could_be_offer(offer)
    :settle(receipt) => @could_be_receipt(receipt)
    :submit(_, _) | :resubmit(_) | :revise(_) | :start_gather | :finish_gather | :hold | :release =>
      true
  }
}

pub fn Whole.open(take tally: Tally, max_spread: Amount, threads: Threads) -> Whole {
  claim result.total() == tally.total and result.tally().keeps_milestones(tally)
  claim result.coordinator.max_spread == max_spread and result.coordinator.fence.dips == 0

  Whole {
    coordinator: Coordinator.new(tally, max_spread, threads),
    stripes: List.filled(threads, Stripe.unused()),
  }
}

pub fn Whole.take_step(edit self, step: Step) -> Outcome {
  proved require @is_possible(step)

  // No change is lost or counted twice.
  claim @total() == (old self).total() + if result is :changed(change, _, _) { change } else { 0 }

  claim @coordinator.max_spread == old @coordinator.max_spread

  // The fence counts a dip only if the total really is below zero, and only once.
  claim @coordinator.fence.dips_at((old self).total())
    <= (old @coordinator.fence).dips_at((old self).total())

  // An exact counter takes any change whose result fits in an Int.
  claim if step is :submit(request, _) | :resubmit(request) and (old @coordinator).is_exact() {
    (result is :changed(_, _, _))
      == (Int.min_value() <= (old self).total() + request.change <= Int.max_value())
  }

  // It stays exact until it's brought a change, however late a reader's visit comes.
  claim if (old @coordinator).is_exact() and not @coordinator.is_exact() {
    match step {
      // If that visit has just handed in an allowance, the counter wasn't exact when it came.
      :submit(request, has_handed_in) => has_handed_in or request.errand is not :read
      :resubmit(request) => request.errand is not :read
      else => false
    }
  }

  // A revision is judged by the true total.
  claim match result {
    :revised(total) => step is :revise(revision)
      and total == @total()
      and @tally().has_revised((old self).tally(), revision, total)
    :refused(refusal) =>
      step is :revise(revision) and (old self).tally().refuses(revision, @total(), refusal)
    else => not (step is :revise(_) and (old @coordinator).is_exact())
  }

  // The caller is told of just the milestones that fire, and its own change carried the total to
  // each. Only that or a revision that's made changes the milestones.
  claim match result {
    :changed(change, some(crossing), _) =>
      @tally().has_crossed((old self).tally(), (old self).total(), change, crossing)
    :revised(_) => @tally().fired() == (old self).tally().fired()
    else => @tally().keeps_milestones((old self).tally())
  }

  // The offers that this step makes are possible, and what other threads are carrying stays so.
  claim if result is :changed(_, _, some(offer)) { @could_be_offer(offer) }
  claim if result is :recall(offers) {
    every offer in offers { @could_be_offer(offer) }
  }

  claim every held: Offer {
    if (old self).could_be_offer(held) { @could_be_offer(held) }
  }

  claim every held: Receipt {
    if (old self).could_be_receipt(held) { @could_be_receipt(held) }
  }

  // A gather ends only with the true total, and nothing is dealt during one or under a hold.
  claim @coordinator.keeps_gather(old @coordinator)
  claim if @coordinator.is_gathering() or @coordinator.holds > 0 {
    @coordinator.has_dealt_nothing(old @coordinator)
  }

  claim @coordinator.holds
    == old @coordinator.holds + match step {
      :hold => 1
      :release => -1
      else => 0
    }

  // What each step of a gather achieves.
  claim match step {
    :start_gather => result is :recall(offers)
      and @coordinator.has_recalled(offers)
      and every offer in offers { @coordinator.is_out(offer) }
    :seal(offer) => if offer.ticket == @coordinator.ticket(offer.lane) {
      @stripes[offer.lane].receipt(offer.lane).ticket == offer.ticket
    }
    :settle(receipt) => if receipt.ticket == @coordinator.ticket(receipt.lane) {
      @coordinator.span(receipt.lane) == 0
    }
    :finish_gather => result is :total(found)
      and found
        == if (old @coordinator).is_exact() { @total() } else { (old @coordinator).last_gathered() }
    else => true
  }

  spec before = self
  told = @apply(step)
  proof only_one_level_moved(before, self, lane_of(step, told), @stripes.size)
  proof total_is_in_range(before, 0)
  told
}

// The one lane whose level a step may move.
spec fn lane_of(step: Step, told: Outcome) -> Int {
  if told is :changed(_, _, some(offer)) { return offer.lane }
  match step {
    :spend(lane, _) => lane
    :settle(receipt) => receipt.lane
    else => 0
  }
}

fn Whole.apply(edit self, step: Step) -> Outcome {
  proved require @is_possible(step)

  match step {
    :spend(lane, change) => if @stripes[lane].spend(change) { return :changed(change, none, none) }
    :give_up(lane) => @stripes[lane].give_up()
    :note_read(lane) => @stripes[lane].note_read()
    :renew(offer) => @stripes[offer.lane].renew(offer)
    :seal(offer) => @stripes[offer.lane].seal(offer)
    :settle(receipt) => _ = @coordinator.settle(receipt)
    :submit(request, has_handed_in) => {
      answer = @coordinator.submit(request, has_handed_in) catch _ { return :unchanged }
      return outcome(request.change, answer)
    }
    :resubmit(request) => {
      answer = @coordinator.resubmit(request) catch _ { return :unchanged }
      return outcome(request.change, answer)
    }
    :revise(revision) => {
      answer = @coordinator.revise(revision) catch refusal { return :refused(refusal) }
      match take answer {
        :made(total) => return :revised(total)
        :recall(offers) => return :recall(offers)
      }
    }
    :start_gather => return :recall(@coordinator.start_gather())
    :finish_gather => return :total(@coordinator.finish_gather())
    :hold => @coordinator.hold()
    :release => @coordinator.release()
  }

  :unchanged
}

fn outcome(change: Change, take answer: ChangeAnswer) -> Outcome {
  match take answer {
    :made(changed) => :changed(change, changed.crossing, changed.offer)
    :recall(offers) => :recall(offers)
  }
}

// The total is below every pending milestone, and would be even if every stripe spent all it could.
// That holds for any Whole, and so after any run.
pub proof fn no_milestone_is_missed(whole: Whole) {
  spec most = whole.coordinator.bounds().high

  claim every milestone in whole.tally().pending() { whole.total() <= most < milestone }

  total_is_in_range(whole, 0)
}

// A stripe's bounds and the coordinator's are each right by themselves, so it doesn't matter what
// happens between asking one and asking the other.
pub proof fn bounds_hold(whole: Whole, lane: Size) {
  require lane < whole.stripes.size
  claim whole.fits(whole.coordinator.bounds())
  claim if whole.stripes[lane].bounds() is some(bounds) { whole.fits(bounds) }

  total_is_in_range(whole, lane)
}

// Whether a stripe or the coordinator would give a reader these bounds.
pub spec fn Whole.gives(self, lane: Int, bounds: Bounds) -> Bool {
  @stripes[lane].bounds() == bounds or @coordinator.quick_bounds() == bounds
}

// Until the fence is abandoned, a reader's bounds are below zero only while the total is.
pub proof fn bounds_stop_at_zero_until_abandoned(whole: Whole, lane: Size, bounds: Bounds) {
  require lane < whole.stripes.size and whole.gives(lane, bounds)
  claim whole.fits(bounds)
  claim bounds.low >= 0 or whole.total() < 0 or whole.coordinator.fence.state() is :abandoned

  bounds_hold(whole, lane)
  coordinator.window_is_on_one_side(whole.coordinator, lane)
}

spec fn Whole.fits(self, bounds: Bounds) -> Bool {
  bounds.low <= @total() <= bounds.high
    and bounds.high - bounds.low <= @coordinator.max_spread
    and every milestone in @tally().pending() { bounds.high < milestone }
}

// The other lanes can add no less than nothing to one lane's level, and no more than their spans.
proof fn total_is_in_range(whole: Whole, lane: Int) {
  require 0 <= lane < whole.stripes.size
  claim whole.coordinator.low() + whole.level(lane) <= whole.total()
  claim whole.total() <= whole.coordinator.high() - whole.coordinator.span(lane) + whole.level(lane)

  coordinator.width_is_all_spans(whole.coordinator)  // So the spans below add up to high - low.
  levels_are_within_spans(whole, lane, whole.stripes.size)
}

proof fn levels_are_within_spans(whole: Whole, lane: Int, lanes: Int) {
  require 0 <= lane, 0 <= lanes <= whole.stripes.size

  spec spans = range_list(0, lanes).sum(each => whole.coordinator.span(each))

  claim whole.levels(lanes) >= if lane < lanes { whole.level(lane) } else { 0 }
  claim spans - whole.levels(lanes)
    >= if lane < lanes { whole.coordinator.span(lane) - whole.level(lane) } else { 0 }

  if lanes > 0 { levels_are_within_spans(whole, lane, lanes - 1) }
}

proof fn only_one_level_moved(before: Whole, after: Whole, lane: Int, lanes: Int) {
  require 0 <= lane < lanes
  require every other in 0..lanes { other == lane or after.level(other) == before.level(other) }
  claim after.levels(lanes) - after.level(lane) == before.levels(lanes) - before.level(lane)
}
