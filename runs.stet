// The rules for any list of steps, from the moment that a counter is opened.

part of proved

// A counter, and all that its threads have been given and told.
pub type Run {
  whole: Whole,
  offers: List<Offer> = [],
  receipts: List<Receipt> = [],
  start: Int,
  changes: List<Change> = [],      // The ones that succeeded.
  heard: List<Fired> = [],         // What those were told.
  opening: List<Int>,              // The milestones that it was opened with.
  revisions: List<Revision> = [],  // The ones that were made.
}
  claim every offer in @offers { @whole.could_be_offer(offer) }
  claim every receipt in @receipts { @whole.could_be_receipt(receipt) }
  claim @whole.total() == @start + @changes.sum()
  claim @whole.coordinator.fence.dips_at(@whole.total()) <= dips(@start, @changes)
  claim @heard == @whole.tally().fired()
  claim every number: Int {
    (@whole.tally().is_pending(number) or @whole.tally().has_fired(number))
      == stands(number, @opening, @revisions)
  }

// How often these changes took the total below zero. A negative start counts as once.
spec fn dips(start: Int, changes: [Change]) -> Int {
  is_negative = start + changes.sum() < 0
  if changes.is_empty() {
    return if is_negative { 1 } else { 0 }
  }

  earlier = changes[..changes.size - 1]
  dips(start, earlier) + if is_negative and start + earlier.sum() >= 0 { 1 } else { 0 }
}

// Whether a milestone has been given, at opening or later, and not dropped since.
spec fn stands(number: Int, opening: [Int], revisions: [Revision]) -> Bool {
  latest = revisions.last() else return opening.has(number)
  if latest.listed.has(number) { return not latest.dropped.has(number) }
  stands(number, opening, revisions[..revisions.size - 1])
}

// A thread can bring any offer or receipt that was ever made, however late or often, but no other.
fn Run.allows(self, step: Step) -> Bool {
  claim if result { @whole.is_possible(step) }

  lanes = @whole.stripes.size
  match step {
    :spend(lane, _) | :give_up(lane) | :note_read(lane) => lane < lanes
    :renew(offer) | :seal(offer) => @offers.has(offer)
    :settle(receipt) => @receipts.has(receipt) or (receipt.ticket == 0 and receipt.lane < lanes)
    :release => @whole.coordinator.holds > 0
    :submit(_, _) | :resubmit(_) | :revise(_) | :start_gather | :finish_gather | :hold => true
  }
}

fn Run.take_step(edit self, step: Step) -> Outcome {
  proved require @whole.is_possible(step)
  claim @start == old @start and @opening == old @opening
  claim @whole.coordinator.max_spread == old @whole.coordinator.max_spread

  told = @whole.take_step(step)
  match told {
    :changed(change, crossing, offered) => {
      @changes.push(change)
      if crossing is some(it) {
        @heard.extend(it.milestones.map(milestone => Fired {
          milestone,
          amount: change,
          total: it.total,
        }))
      }

      if offered is some(offer) { @offers.push(offer) }
    }
    :recall(offers) => @offers.extend(offers)
    :revised(_) => if step is :revise(revision) { @revisions.push(revision) }
    :total(_) | :refused(_) | :unchanged => {}
  }

  if stripe_of(step) is some(lane) { @receipts.push(@whole.stripes[lane].receipt(lane)) }
  told
}

// The stripe whose receipt a step's thread takes away.
fn stripe_of(step: Step) -> u8? {
  match step {
    :spend(lane, _) | :give_up(lane) => lane
    :seal(offer) => offer.lane
    else => none
  }
}

fn Run.take_steps(edit self, steps: [Step]) {
  claim @start == old @start and @opening == old @opening
  claim @whole.coordinator.max_spread == old @whole.coordinator.max_spread

  for step in steps {
    if @allows(step) { _ = @take_step(step) }
  }
}

// Opens a counter as `milestones.open` does, and takes any steps at all.
pub fn any_run(
  milestones: [Int],
  max_spread: Amount,
  start: Int,
  threads: Threads,
  steps: [Step],
) -> Run fails BadMilestone {
  // The total has each change once.
  claim if succeeds { result.whole.total() == start + result.changes.sum() }

  // No milestone is heard of twice.
  claim if succeeds {
    every i, fired in result.heard {
      every j in 0..i { result.heard[j].milestone != fired.milestone }
    }
  }

  // Each one that stands has been heard of or is pending, and no other number is either.
  claim if succeeds {
    is_permutation(result.opening, milestones)
      and result.heard == result.whole.tally().fired()
      and every number: Int {
        (result.whole.tally().has_fired(number) or result.whole.tally().is_pending(number))
          == stands(number, result.opening, result.revisions)
      }
  }

  // All quick bounds contain the total, and are no wider than was asked.
  claim if succeeds {
    result.whole.coordinator.max_spread == max_spread
      and result.whole.fits(result.whole.coordinator.bounds())
      and every stripe in result.whole.stripes {
        if stripe.bounds() is some(bounds) { result.whole.fits(bounds) }
      }
  }

  tally = Tally.new(milestones, start)
  var run = Run { opening: tally.pending(), whole: Whole.open(tally, max_spread, threads), start }
  run.take_steps(steps)
  proof bounds_hold(run.whole, 0)
  prove every lane in 0..run.whole.stripes.size {
    if run.whole.stripes[lane].bounds() is some(bounds) { run.whole.fits(bounds) }
  } by {
    bounds_hold(run.whole, lane)
  }

  run
}

// A reader is told that the total may be below zero only while it is, until its eleventh dip.
pub proof fn bounds_stop_at_zero_for_ten_dips(run: Run, lane: Size, bounds: Bounds) {
  require lane < run.whole.stripes.size and run.whole.gives(lane, bounds)
  claim bounds.low >= 0 or run.start + run.changes.sum() < 0 or dips(run.start, run.changes) > 10

  bounds_stop_at_zero_until_abandoned(run.whole, lane, bounds)
}

// A listing has just what additions were told, and then the other milestones that stand.
pub fn Run.listing(self) -> Listing {
  claim result.fired == @heard
  claim every i in 1..result.pending.size { result.pending[i - 1] < result.pending[i] }
  claim every number: Int {
    result.pending.has(number)
      == (stands(number, @opening, @revisions)
        and every fired in @heard { fired.milestone != number })
  }

  @whole.coordinator.tally.listing()
}
