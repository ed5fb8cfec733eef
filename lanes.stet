// The state behind the locks. Each thread has a lane, which is one lock and that thread's stripe of
// every counter. After the threads' lanes come the homes, which keep the coordinators.

part of milestones

// What tells one `with` from another. Each of its lanes and counters has a copy.
internal data Origin { lane_count: Threads, id: tasks.Notify }

// The counter was opened under another `with`.
internal data Foreign {}

// The first argument of each operation picks a lane, and the operation holds that lane's lock. Each
// one that a call can begin with checks the counter's origin.
pub port Counters {
  // These go to lane 0.
  internal origin(lane: Int) -> Origin
  internal new_key(lane: Int) -> Key
  internal free_key(lane: Int, key: Key)

  // These go to a thread's lane.
  internal spend(lane: Int, key: Key, origin: Origin, change: Change) -> Request? fails Foreign

  internal stripe_bounds(lane: Int, key: Key, origin: Origin) -> (Bounds?, u8)
    fails Closed | Foreign

  internal give_up(lane: Int, key: Key) -> Receipt
  internal renew(lane: Int, key: Key, offer: Offer)
  internal seal(lane: Int, key: Key, offer: Offer) -> Receipt fails Closed

  // These go to the counter's home.
  internal open_home(lane: Int, key: Key, take coordinator: Coordinator)

  internal submit(lane: Int, key: Key, request: Request) -> ChangeAnswer fails Closed | Overflow

  internal resubmit(lane: Int, key: Key, request: Request, receipts: [Receipt]) -> ChangeAnswer
    fails Closed | Overflow

  internal revise(
    lane: Int,
    key: Key,
    origin: Origin,
    revision: Revision,
    receipts: [Receipt],
  ) -> RevisionAnswer fails Closed | BadRevision | Foreign

  internal peek(lane: Int, key: Key, reader: u8, reads: u8) -> (Bounds?, Bool) fails Closed
  internal exact_total(lane: Int, key: Key, origin: Origin) -> Int? fails Closed | Foreign
  internal start_gather(lane: Int, key: Key) -> List<Offer> fails Closed
  internal finish_gather(lane: Int, key: Key, receipts: [Receipt]) -> Int fails Closed
  internal listing(lane: Int, key: Key, origin: Origin) -> Listing fails Closed | Foreign
  internal report(lane: Int, key: Key, origin: Origin) -> Report fails Closed | Foreign
  internal hold(lane: Int, key: Key, origin: Origin) fails Closed | Foreign
  internal release(lane: Int, key: Key)
  internal close_home(lane: Int, key: Key) -> Int fails Closed
}

pub locked type Lane {
  origin: Origin,
  keys: KeyPool = KeyPool.new(),
  stripes: Stripes = Stripes.new(),
  coordinators: Coordinators = Coordinators.new(),
}
  claim every method { @origin == old @origin }

pub Lane is Counters {
  fn origin(self, _lane: Int) -> Origin { @origin }

  fn new_key(edit self, _lane: Int) -> Key { @keys.new_key() }

  fn free_key(edit self, _lane: Int, key: Key) { @keys.free(key) }

  // Returns none if the stripe took the change, and otherwise what to bring to the coordinator.
  fn spend(edit self, lane: Int, key: Key, origin: Origin, change: Change) -> Request?
      fails Foreign {
    claim keeps_others(self, old self, key)
    claim if origin != old @origin { fails Foreign(_) and identical(self, old self) }
    claim Stripe.spend.calls.size <= 1
    claim before Stripe.spend(_, spent) { spent == change }
    claim if succeeds {
      match result {
        none => Stripe.spend returned true
        some(request) => Stripe.spend never returned true
          and request.errand is :change
          and request.change == change
          and request.receipt.lane == lane
      }
    }

    if origin != @origin { fail Foreign {} }
    edit stripe = @stripes.get(key)
      else return Request { receipt: Receipt { lane: thread_lane(lane) }, change }
    if stripe.spend(change) { return none }
    Request { receipt: stripe.receipt(thread_lane(lane)), change, reads: stripe.reads }
  }

  fn stripe_bounds(edit self, _lane: Int, key: Key, origin: Origin) -> (Bounds?, u8)
      fails Closed | Foreign {
    claim keeps_others(self, old self, key)
    claim if origin != old @origin { fails Foreign(_) and identical(self, old self) }
    claim if succeeds {
      @stripes.find(key) is some(stripe) and result.0 == stripe.bounds()
    }

    if origin != @origin { fail Foreign {} }
    edit stripe = @stripes.get_or_make(key)
    stripe.note_read()
    (stripe.bounds(), stripe.reads)
  }

  fn give_up(edit self, lane: Int, key: Key) -> Receipt {
    claim keeps_others(self, old self, key)

    edit stripe = @stripes.get(key) else return Receipt { lane: thread_lane(lane) }
    stripe.give_up()
    stripe.receipt(thread_lane(lane))
  }

  // The change that earned the offer has been made, so this mustn't fail if the counter has closed.
  fn renew(edit self, _lane: Int, key: Key, offer: Offer) {
    claim keeps_others(self, old self, key)

    edit stripe = @stripes.get_or_make(key) catch Closed(_) { return }
    stripe.renew(offer)
  }

  fn seal(edit self, _lane: Int, key: Key, offer: Offer) -> Receipt fails Closed {
    claim keeps_others(self, old self, key)
    claim if succeeds {
      @stripes.find(key) is some(stripe)
        and result == stripe.receipt(offer.lane)
        and Stripe.seal(_, offer) called
    }

    edit stripe = @stripes.get_or_make(key)
    stripe.seal(offer)
    stripe.receipt(offer.lane)
  }

  fn open_home(edit self, _lane: Int, key: Key, take coordinator: Coordinator) {
    @coordinators.open(key, coordinator)
  }

  fn submit(edit self, _lane: Int, key: Key, request: Request) -> ChangeAnswer
      fails Closed | Overflow {
    claim keeps_others(self, old self, key)
    claim before Coordinator.submit(_, brought) {
      brought == request and Coordinator.settle(_, request.receipt) returned _
    }

    claim before Coordinator.submit(_, _, has_handed_in) {
      has_handed_in == Coordinator.settle returned true
    }

    claim Coordinator.submit.calls.size <= 1 and if succeeds { Coordinator.submit returned result }

    edit coordinator = @coordinators.at(key)
    has_handed_in = coordinator.settle(request.receipt)
    coordinator.submit(request, has_handed_in)
  }

  fn resubmit(
    edit self,
    _lane: Int,
    key: Key,
    request: Request,
    receipts: [Receipt],
  ) -> ChangeAnswer fails Closed | Overflow {
    claim keeps_others(self, old self, key)
    claim before Coordinator.resubmit(_, brought) { brought == request and are_settled(receipts) }
    claim Coordinator.resubmit.calls.size <= 1
      and if succeeds { Coordinator.resubmit returned result }

    edit coordinator = @coordinators.at(key)
    for receipt in receipts { _ = coordinator.settle(receipt) }
    coordinator.resubmit(request)
  }

  fn revise(
    edit self,
    _lane: Int,
    key: Key,
    origin: Origin,
    revision: Revision,
    receipts: [Receipt],
  ) -> RevisionAnswer fails Closed | BadRevision | Foreign {
    claim keeps_others(self, old self, key)
    claim if origin != old @origin { fails Foreign(_) and identical(self, old self) }
    claim before Coordinator.revise(_, brought) { brought == revision and are_settled(receipts) }
    claim Coordinator.revise.calls.size <= 1
    claim if succeeds {
      Coordinator.revise returned result
    } else {
      Coordinator.revise never returned _
    }

    if origin != @origin { fail Foreign {} }
    edit coordinator = @coordinators.at(key)
    for receipt in receipts { _ = coordinator.settle(receipt) }
    coordinator.revise(revision)
  }

  // Also says whether the reader should visit. This mustn't edit, so that readers share the lock.
  fn peek(self, _lane: Int, key: Key, reader: u8, reads: u8) -> (Bounds?, Bool) fails Closed {
    claim if succeeds {
      @coordinators.find(key) is some(found) and result.0 == found.quick_bounds()
    }

    coordinator = @coordinators.at(key)
    should_visit = coordinator.would_give_window(reader, reads) or coordinator.fence.needs_read()
    (coordinator.quick_bounds(), should_visit)
  }

  fn exact_total(self, _lane: Int, key: Key, origin: Origin) -> Int? fails Closed | Foreign {
    claim if origin != @origin { fails Foreign(_) }
    claim if succeeds {
      @coordinators.find(key) is some(found) and result == found.exact_total()
    }

    if origin != @origin { fail Foreign {} }
    @coordinators.at(key).exact_total()
  }

  fn start_gather(edit self, _lane: Int, key: Key) -> List<Offer> fails Closed {
    claim keeps_others(self, old self, key)
    claim if succeeds { Coordinator.start_gather returned result }

    @coordinators.at(key).start_gather()
  }

  fn finish_gather(edit self, _lane: Int, key: Key, receipts: [Receipt]) -> Int fails Closed {
    claim keeps_others(self, old self, key)
    claim before Coordinator.finish_gather(_) { are_settled(receipts) }
    claim if succeeds { Coordinator.finish_gather returned result }

    edit coordinator = @coordinators.at(key)
    for receipt in receipts { _ = coordinator.settle(receipt) }
    coordinator.finish_gather()
  }

  fn listing(self, _lane: Int, key: Key, origin: Origin) -> Listing fails Closed | Foreign {
    claim if origin != @origin { fails Foreign(_) }
    claim if succeeds {
      @coordinators.find(key) is some(found) and result == found.tally.listing()
    }

    if origin != @origin { fail Foreign {} }
    @coordinators.at(key).tally.listing()
  }

  fn report(self, _lane: Int, key: Key, origin: Origin) -> Report fails Closed | Foreign {
    claim if origin != @origin { fails Foreign(_) }

    if origin != @origin { fail Foreign {} }
    coordinator = @coordinators.at(key)
    Report {
      next_milestone: coordinator.next_milestone(),
      allowances: coordinator.allowances(),
      visits: coordinator.visits(),
      gathers: coordinator.gathers,
    }
  }

  fn hold(edit self, _lane: Int, key: Key, origin: Origin) fails Closed | Foreign {
    claim keeps_others(self, old self, key)
    claim if origin != old @origin { fails Foreign(_) and identical(self, old self) }

    if origin != @origin { fail Foreign {} }
    @coordinators.at(key).hold()
  }

  // Like `renew`, this comes after the change has been made.
  fn release(edit self, _lane: Int, key: Key) {
    claim keeps_others(self, old self, key)

    edit coordinator = @coordinators.at(key) catch Closed(_) { return }
    coordinator.release()
  }

  fn close_home(edit self, _lane: Int, key: Key) -> Int fails Closed {
    claim keeps_others(self, old self, key)
    claim if (old @coordinators).find(key) is some(found) {
      succeeds and result == found.low() and @coordinators.find(key) is none
    } else {
      fails
    }

    total = @coordinators.at(key).bounds().low
    @coordinators.close(key)
    total
  }
}

// Whether an operation has left every counter but this key's alone.
spec fn keeps_others(lane: Lane, before: Lane, key: Key) -> Bool {
  lane.stripes.keeps_others(before.stripes, key)
    and lane.coordinators.keeps_others(before.coordinators, key)
}

spec fn are_settled(receipts: [Receipt]) -> Bool {
  every receipt in receipts { Coordinator.settle(_, receipt) returned _ }
}

fn thread_lane(lane: Int) -> u8 { u8.of(lane) else panic("the threads' lanes come first") }
