// The rules for any list of steps, from the moment that a counter is opened.

part of proved

// A counter, and all that its threads have been given and told.
pub type Run {
  whole: Whole,
  offers: List<Offer> = [],
  receipts: List<Receipt> = [],
  start: Int,
  changes: List<Change> = [],  // The ones that succeeded.
  announced: List<Int> = [],
}
  claim every offer in @offers { @whole.could_be_offer(offer) }
  claim every receipt in @receipts { @whole.could_be_receipt(receipt) }
  claim @whole.total() == @start + @changes.sum()
  claim @announced == @whole.milestones()[..@whole.fired()]

// A thread can bring any offer or receipt that was ever made, however late or often, but no other.
fn Run.allows(self, step: Step) -> Bool {
  claim if result { @whole.is_possible(step) }

  lanes = @whole.stripes.size
  match step {
    :spend(lane, _) | :give_up(lane) | :note_read(lane) => lane < lanes
    :renew(offer) | :seal(offer) => @offers.has(offer)
    :settle(receipt) => @receipts.has(receipt) or (receipt.ticket == 0 and receipt.lane < lanes)
    :release => @whole.coordinator.holds > 0
    :submit(_, _) | :resubmit(_) | :start_gather | :finish_gather | :hold => true
  }
}

fn Run.take_step(edit self, step: Step) -> Outcome {
  proved require @whole.is_possible(step)
  claim @start == old @start and @whole.milestones() == (old @whole).milestones()
  claim @whole.coordinator.max_spread == old @whole.coordinator.max_spread

  told = @whole.take_step(step)
  match told {
    :changed(change, crossing, offered) => {
      @changes.push(change)
      if crossing is some(it) { @announced.extend(it.milestones) }
      if offered is some(offer) { @offers.push(offer) }
    }
    :recall(offers) => @offers.extend(offers)
    :total(_) | :unchanged => {}
  }

  if stripe_of(step) is some(lane) { @receipts.push(@whole.stripes[lane].receipt(lane)) }
  told
}

// The stripe whose receipt a step's thread takes away.
fn stripe_of(step: Step) -> u8? {
  match step {
    :spend(lane, _) | :give_up(lane) => lane
    :seal(offer) => offer.lane
    else => none
  }
}

fn Run.take_steps(edit self, steps: [Step]) {
  claim @start == old @start and @whole.milestones() == (old @whole).milestones()
  claim @whole.coordinator.max_spread == old @whole.coordinator.max_spread

  for step in steps {
    if @allows(step) { _ = @take_step(step) }
  }
}

// Opens a counter as `milestones.open` does, and takes any steps at all.
pub fn any_run(
  milestones: [Int],
  max_spread: Amount,
  start: Int,
  threads: Threads,
  steps: [Step],
) -> Run fails BadMilestone {
  // The total has each change once.
  claim if succeeds { result.whole.total() == start + result.changes.sum() }

  // The milestones that were announced are the lowest few, once each.
  claim if succeeds {
    is_permutation(result.whole.milestones(), milestones)
      and result.announced == result.whole.milestones()[..result.announced.size]
      and every i in 1..result.announced.size { result.announced[i - 1] < result.announced[i] }
  }

  // Even if every allowance were spent, the total wouldn't reach one of the others.
  claim if succeeds {
    every i in result.announced.size..milestones.size {
      result.whole.total() <= result.whole.coordinator.high() < result.whole.milestones()[i]
    }
  }

  // All quick bounds contain the total, and are no wider than was asked.
  claim if succeeds {
    result.whole.coordinator.max_spread == max_spread
      and result.whole.fits(result.whole.coordinator.bounds())
      and every stripe in result.whole.stripes {
        if stripe.bounds() is some(bounds) { result.whole.fits(bounds) }
      }
  }

  var run = Run { whole: Whole.open(Tally.new(milestones, start), max_spread, threads), start }
  run.take_steps(steps)
  proof bounds_hold(run.whole, 0)
  prove every lane in 0..run.whole.stripes.size {
    if run.whole.stripes[lane].bounds() is some(bounds) { run.whole.fits(bounds) }
  } by {
    bounds_hold(run.whole, lane)
  }

  run
}
