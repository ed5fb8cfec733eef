// The calls that take several steps, with any steps of other threads between each two of their own.
//
// These functions follow `Counter.total`, `close` and `last_try`. The claims in milestones.stet say
// that those ask for the same steps in the same order. No proof compares the two.

part of proved

// One thread's call.
pub type Call {
  run: Run,
  pauses: List<List<Step>>,  // What the other threads will do, each time that it's between locks.
  totals: ProofOnly<List<Int>>,  // Every total that the counter has had since the call began.
  has_hold: Bool = false,
}
  claim @totals.has(@run.whole.total())
  claim @run.whole.coordinator.holds >= if @has_hold { 1 } else { 0 }

spec fn Call.coordinator(self) -> Coordinator { @run.whole.coordinator }

// Whether a gather has ended with a total that this call may return.
spec fn Call.has_answer(self) -> Bool { @totals.has(@coordinator().last_gathered()) }

// Whether nothing can have been dealt since this call started its gather.
spec fn Call.is_holding_back(self) -> Bool { @has_hold or not @has_answer() }

spec fn Call.has_gather(self) -> Bool { @has_answer() or @coordinator().is_gathering() }

// Whether each offer and receipt that a thread could have been carrying is still possible.
spec fn Whole.keeps_possible(self, before: Whole) -> Bool {
  (every held: Offer {
    if before.could_be_offer(held) { @could_be_offer(held) }
  })
    and every held: Receipt {
      if before.could_be_receipt(held) { @could_be_receipt(held) }
    }
}

// What no step can undo.
spec fn Call.follows(self, before: Call) -> Bool {
  @has_hold == before.has_hold
    and @run.whole.stripes.size == before.run.whole.stripes.size
    and @run.whole.keeps_possible(before.run.whole)
    and (if before.has_answer() { @has_answer() })
    and (if before.has_gather() { @has_gather() })
    and if @has_hold or (before.has_gather() and not @has_answer()) {
      @coordinator().has_dealt_nothing(before.coordinator())
    }
}

fn Call.take_step(edit self, step: Step) -> Outcome {
  proved require @run.whole.is_possible(step)
  proved require if step is :release {
    @coordinator().holds > if @has_hold { 1 } else { 0 }
  }

  claim @follows(old self)

  proof total_is_in_range(@run.whole, 0)
  told = @run.take_step(step)
  proof total_is_in_range(@run.whole, 0)
  @totals = proof_only(@totals + [@run.whole.total()])
  told
}

// Lets the other threads take any steps, except that they can't release this call's hold.
fn Call.pause(edit self) {
  claim @follows(old self)

  steps = @pauses.pop() else return
  for step in steps {
    if step is :release and @has_hold and @run.whole.coordinator.holds == 1 { continue }
    if @run.allows(step) { _ = @take_step(step) }
  }
}

fn Call.seal(edit self, offers: [Offer]) -> List<Receipt> {
  proved require @has_gather()
  proved require every offer in offers { @run.whole.could_be_offer(offer) }
  proved require if @is_holding_back() {
    every offer in offers { offer.ticket == @coordinator().ticket(offer.lane) }
  }

  claim @follows(old self) and result.size == offers.size
  claim every receipt in result { @run.whole.could_be_receipt(receipt) }
  claim if @is_holding_back() {
    every i, receipt in result {
      receipt.lane == offers[i].lane and receipt.ticket == offers[i].ticket
    }
  }

  var receipts = List<Receipt>()
  for at, offer in offers {
    invariant @follows(old self) and receipts.size == at
    invariant if @is_holding_back() {
      every i, receipt in receipts {
        receipt.lane == offers[i].lane and receipt.ticket == offers[i].ticket
      }
    }

    @pause()
    _ = @take_step(:seal(offer))
    receipts.push(@run.whole.stripes[offer.lane].receipt(offer.lane))
  }

  receipts
}

fn Call.settle(edit self, receipts: [Receipt]) {
  proved require @has_gather()
  proved require every receipt in receipts { @run.whole.could_be_receipt(receipt) }
  claim @follows(old self)
  claim if @is_holding_back() {
    every receipt in receipts {
      if receipt.ticket == @coordinator().ticket(receipt.lane) {
        @coordinator().span(receipt.lane) == 0
      }
    }
  }

  for receipt in receipts { _ = @take_step(:settle(receipt)) }
}

fn Call.total(edit self) -> Int {
  claim @totals.has(result) and @has_hold == old @has_hold
  claim if @has_hold { @coordinator().is_exact() }

  if @run.whole.coordinator.exact_total() is some(total) { return total }

  @pause()
  :recall(recalls) = @take_step(:start_gather) else panic("it returns offers")
  receipts = @seal(recalls)
  @pause()
  @settle(receipts)
  prove if @is_holding_back() {
    every lane in 0..@coordinator().threads { @coordinator().span(lane) == 0 }
  }

  // Unless another thread has ended the gather, no lane holds anything now, so the range has
  // closed.
  prove if @is_holding_back() { @coordinator().is_exact() } by {
    coordinator.width_is_all_spans(@coordinator())
  }

  :total(total) = @take_step(:finish_gather) else panic("it returns a total")
  total
}

fn Call.begin(take run: Run, take pauses: List<List<Step>>) -> Call {
  claim result.totals == [(old run).whole.total()] and not result.has_hold

  Call { totals: proof_only([run.whole.total()]), run, pauses }
}

// An exact total is one that the counter really had, at some moment during the call.
pub fn total_is_exact(take run: Run, take pauses: List<List<Step>>) -> (Int, Call) {
  claim result.1.totals.has(result.0)

  var call = Call.begin(run, pauses)
  total = call.total()
  (total, call)
}

fn Call.hold_and_gather(edit self) {
  proved require not @has_hold
  claim @has_hold and @coordinator().is_exact()

  _ = @take_step(:hold)
  @has_hold = true
  @pause()
  _ = @total()
  @pause()
}

// A last try is never sent back. It's refused only if the total would overflow.
pub fn last_try_is_last(
  take run: Run,
  request: Request,
  take pauses: List<List<Step>>,
) -> (Outcome, Call) {
  claim result.0 is :changed(_, _, none)
    or (result.0 is :unchanged and result.1.coordinator().overflows(request.change))

  var call = Call.begin(run, pauses)
  call.hold_and_gather()
  told = call.take_step(:resubmit(request))
  (told, call)
}

// Nor is a revision's.
pub fn last_revision_is_last(
  take run: Run,
  revision: Revision,
  take pauses: List<List<Step>>,
) -> Outcome {
  claim result is :revised(_) | :refused(_)

  var call = Call.begin(run, pauses)
  call.hold_and_gather()
  call.take_step(:revise(revision))
}

// Closing returns the true total, and leaves no stripe that could still take a change.
pub fn closing_is_final(take run: Run, take pauses: List<List<Step>>) -> (Int?, Call) {
  claim result.0 is some(total) and total == result.1.run.start + result.1.run.changes.sum()
  claim every stripe in result.1.run.whole.stripes { stripe.is_sealed }

  var call = Call.begin(run, pauses)
  call.hold_and_gather()
  proof total_is_in_range(call.run.whole, 0)
  (call.run.whole.coordinator.exact_total(), call)
}
