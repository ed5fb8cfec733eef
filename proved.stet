// This file is only here for its proofs, and the package's users can't import it.
//
// Each change takes effect in one step, under a lock: a stripe spends it, the coordinator takes it
// exactly, or a gather does. So however threads interleave, a counter goes through some list of
// those steps. The claims here cover every such list, and call the package's real functions.

import ./activity { Threads }
import ./coordinator { Change, Coordinator }
import ./stripe { Amount, Bounds, Stripe }
import ./tally { Crossing, Tally }

pub type Route = spend | change_exactly | gather
pub data Step { thread: Size, route: Route, change: Change }

// A change may be refused by its route, or because it would overflow.
pub type Outcome = accepted(Crossing?) | refused

// All of one counter's state, without the locks.
pub type Whole { coordinator: Coordinator, stripes: List<Stripe> }
  claim @coordinator.has_dealt(@stripes)

pub spec fn Whole.total(self) -> Int { @coordinator.true_total(@stripes) }
pub spec fn Whole.milestones(self) -> [Int] { @coordinator.tally.milestones }
pub spec fn Whole.fired(self) -> Int { @coordinator.tally.fired }

pub fn Whole.open(take tally: Tally, max_spread: Amount, threads: Threads) -> Whole {
  claim result.total() == tally.total and result.milestones() == tally.milestones
  claim result.fired() == tally.fired

  Whole {
    coordinator: Coordinator.new(tally, max_spread, threads),
    stripes: List.filled(threads, Stripe.exact()),
  }
}

pub fn Whole.take_step(edit self, step: Step) -> Outcome {
  // No change is lost or counted twice.
  claim @total() == (old self).total() + if result is :accepted(_) { step.change } else { 0 }

  // A gather takes any change whose result fits in an Int.
  claim if step.route is :gather {
    (result is :accepted(_))
      == (Int.min_value() <= (old self).total() + step.change <= Int.max_value())
  }

  // The caller is told of just the milestones that fire, and none ever goes back to pending.
  claim @milestones() == (old self).milestones() and @fired() >= (old self).fired()
  claim if result is :accepted(some(crossing)) {
    crossing.milestones == @milestones()[(old self).fired()..@fired()]
      and crossing.total == @total()
      and @fired() > (old self).fired()
  } else {
    @fired() == (old self).fired()
  }

  // This very change carried the total to each of them.
  claim every i in (old self).fired()..@fired() {
    (old self).total() < @milestones()[i] <= @total()
  }

  proof total_is_within_allowances(@stripes)
  lane = step.thread % @stripes.size
  match step.route {
    :spend => if @stripes[lane].spend(step.change) { :accepted(none) } else { :refused }
    :change_exactly => {
      exactly = @coordinator.change_exactly(step.change) catch _ { return :refused }
      if exactly is :changed(crossing) { :accepted(crossing) } else { :refused }
    }
    :gather => {
      crossing = @coordinator.gather(edit @stripes, lane, step.change) catch _ { return :refused }
      :accepted(crossing)
    }
  }
}

// However a counter got here, the milestones that were announced are the lowest few, once each, and
// the total is below all the others.
pub fn announce_all(edit whole: Whole, steps: [Step]) -> List<Int> {
  claim result == whole.milestones()[(old whole).fired()..whole.fired()]
  claim every i in 1..result.size { result[i - 1] < result[i] }
  claim every i in whole.fired()..whole.milestones().size { whole.total() < whole.milestones()[i] }

  var announced = List<Int>()
  for step in steps {
    if whole.take_step(step) is :accepted(some(crossing)) { announced.extend(crossing.milestones) }
  }

  announced
}

// The total is below every pending milestone, and would be even if every stripe spent all it could.
pub proof fn no_milestone_is_missed(whole: Whole) {
  claim every i in whole.fired()..whole.milestones().size {
    whole.total()
      <= whole.coordinator.tally.total + whole.stripes.sum(stripe => stripe.allowance.up)
      < whole.milestones()[i]
  }
}

// A stripe's bounds and the coordinator's are each right by themselves, so it doesn't matter if a
// round ends between asking one and asking the other.
pub proof fn bounds_hold(whole: Whole, lane: Size) {
  require lane < whole.stripes.size
  claim whole.fits(whole.coordinator.bounds())
  claim if whole.stripes[lane].bounds() is some(bounds) { whole.fits(bounds) }
}

spec fn Whole.fits(self, bounds: Bounds) -> Bool {
  bounds.low <= @total() <= bounds.high
    and bounds.high - bounds.low <= @coordinator.max_spread
    and every i in @fired()..@milestones().size { bounds.high < @milestones()[i] }
}

proof fn total_is_within_allowances(stripes: [Stripe]) {
  claim -stripes.sum(stripe => stripe.allowance.down)
    <= stripes.sum(stripe => stripe.net)
    <= stripes.sum(stripe => stripe.allowance.up)
}
