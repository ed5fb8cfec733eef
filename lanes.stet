// The state behind the locks. Each thread has a lane, which is one lock and that thread's stripe of
// every counter.

part of milestones

// The first argument of each operation picks a lane, and the operation holds that lane's lock.
pub port Counters {
  // These go to lane 0.
  internal lane_count(lane: Int) -> Threads
  internal new_key(lane: Int) -> Key
  internal free_key(lane: Int, key: Key)

  internal open_slot(lane: Int, key: Key, take coordinator: Coordinator?)
  internal close_slot(lane: Int, key: Key) fails Closed
  internal spend(lane: Int, key: Key, change: Change) -> Bool fails Closed
  internal stripe_bounds(lane: Int, key: Key) -> Bounds? fails Closed
  internal renew(lane: Int, key: Key, offer: Stripe) fails Closed
  internal seal(lane: Int, key: Key, round: Int) -> Stripe fails Closed

  // These go to the counter's home lane.
  internal submit(lane: Int, key: Key, sealed: [Stripe], thread: Size, change: Change) -> Answer
    fails Closed | Overflow

  internal gather(lane: Int, key: Key, sealed: [Stripe]) -> Int fails Closed
  internal peek(lane: Int, key: Key, thread: Size) -> (Bounds, Stripe?) fails Closed
  internal report(lane: Int, key: Key) -> Report fails Closed
  internal stop_dealing(lane: Int, key: Key) fails Closed
  internal close_home(lane: Int, key: Key) -> Int fails Closed
}

pub locked type Lane {
  lane_count: Threads,
  keys: KeyPool = KeyPool.new(),
  slots: Slots = Slots.new(),
}

pub Lane is Counters {
  fn lane_count(self, _lane: Int) -> Threads { @lane_count }

  fn new_key(edit self, _lane: Int) -> Key { @keys.new_key() }

  fn free_key(edit self, _lane: Int, key: Key) { @keys.free(key) }

  fn open_slot(edit self, _lane: Int, key: Key, take coordinator: Coordinator?) {
    @slots.open(key, coordinator)
  }

  fn close_slot(edit self, _lane: Int, key: Key) fails Closed { @slots.close(key) }

  fn spend(edit self, _lane: Int, key: Key, change: Change) -> Bool fails Closed {
    @slots.stripe(key).spend(change)
  }

  fn stripe_bounds(self, _lane: Int, key: Key) -> Bounds? { @slots.stripe(key).bounds() }

  fn renew(edit self, _lane: Int, key: Key, offer: Stripe) fails Closed {
    @slots.stripe(key).renew(offer)
  }

  fn seal(edit self, _lane: Int, key: Key, round: Int) -> Stripe fails Closed {
    edit stripe = @slots.stripe(key)
    stripe.seal(round)
    stripe
  }

  // Gathers and changes under one lock, so that no other thread can deal in between.
  fn submit(
    edit self,
    _lane: Int,
    key: Key,
    sealed: [Stripe],
    thread: Size,
    change: Change,
  ) -> Answer fails Closed | Overflow {
    edit coordinator = @slots.coordinator(key)
    coordinator.gather(sealed)
    coordinator.submit(thread, change)
  }

  fn gather(edit self, _lane: Int, key: Key, sealed: [Stripe]) -> Int fails Closed {
    edit coordinator = @slots.coordinator(key)
    coordinator.gather(sealed)
    coordinator.tally.total
  }

  fn peek(self, _lane: Int, key: Key, thread: Size) -> (Bounds, Stripe?) {
    coordinator = @slots.coordinator(key)
    (coordinator.bounds, coordinator.offer(thread))
  }

  fn report(self, _lane: Int, key: Key) -> Report {
    coordinator = @slots.coordinator(key)
    Report {
      next_milestone: coordinator.tally.next_milestone(),
      allowances: coordinator.allowances(),
      visits: coordinator.visits,
      gathers: coordinator.gathers,
    }
  }

  fn stop_dealing(edit self, _lane: Int, key: Key) fails Closed {
    @slots.coordinator(key).stop_dealing()
  }

  fn close_home(edit self, _lane: Int, key: Key) -> Int fails Closed {
    total = @slots.coordinator(key).tally.total
    @slots.close(key)
    total
  }
}
