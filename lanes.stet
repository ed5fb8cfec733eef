// The state behind the locks. Each thread has a lane, which is one lock and that thread's stripe of
// every counter. After the threads' lanes come the homes, which keep the coordinators.

part of milestones

// The first argument of each operation picks a lane, and the operation holds that lane's lock.
pub port Counters {
  // These go to lane 0.
  internal lane_count(lane: Int) -> Threads
  internal new_key(lane: Int) -> Key
  internal free_key(lane: Int, key: Key)

  // These go to a thread's lane.
  internal spend(lane: Int, key: Key, change: Change) -> Bool
  internal stripe_bounds(lane: Int, key: Key) -> Bounds?
  internal renew(lane: Int, key: Key, offer: Stripe) fails Closed
  internal seal(lane: Int, key: Key, round: Int) -> Stripe fails Closed

  // These go to the counter's home.
  internal open_home(lane: Int, key: Key, take coordinator: Coordinator)

  internal submit(lane: Int, key: Key, sealed: [Stripe], thread: Size, change: Change) -> Answer
    fails Closed | Overflow

  internal gather(lane: Int, key: Key, sealed: [Stripe]) -> Int fails Closed
  internal peek(lane: Int, key: Key, thread: Size) -> (Bounds, Stripe?) fails Closed
  internal report(lane: Int, key: Key) -> Report fails Closed
  internal stop_dealing(lane: Int, key: Key) fails Closed
  internal close_home(lane: Int, key: Key) -> Int fails Closed
}

pub locked type Lane {
  lane_count: Threads,
  keys: KeyPool = KeyPool.new(),
  stripes: Stripes = Stripes.new(),
  coordinators: Coordinators = Coordinators.new(),
}

pub Lane is Counters {
  fn lane_count(self, _lane: Int) -> Threads { @lane_count }

  fn new_key(edit self, _lane: Int) -> Key { @keys.new_key() }

  fn free_key(edit self, _lane: Int, key: Key) { @keys.free(key) }

  fn spend(edit self, _lane: Int, key: Key, change: Change) -> Bool {
    edit stripe = @stripes.get(key) else return false
    stripe.spend(change)
  }

  fn stripe_bounds(self, _lane: Int, key: Key) -> Bounds? { (try @stripes.get(key)).bounds() }

  fn renew(edit self, _lane: Int, key: Key, offer: Stripe) fails Closed {
    @stripes.get_or_make(key).renew(offer)
  }

  fn seal(edit self, _lane: Int, key: Key, round: Int) -> Stripe fails Closed {
    edit stripe = @stripes.get_or_make(key)
    stripe.seal(round)
    stripe
  }

  fn open_home(edit self, _lane: Int, key: Key, take coordinator: Coordinator) {
    @coordinators.open(key, coordinator)
  }

  // Gathers and changes under one lock, so that no other thread can deal in between.
  fn submit(
    edit self,
    _lane: Int,
    key: Key,
    sealed: [Stripe],
    thread: Size,
    change: Change,
  ) -> Answer fails Closed | Overflow {
    edit coordinator = @coordinators.at(key)
    coordinator.gather(sealed)
    coordinator.submit(thread, change)
  }

  fn gather(edit self, _lane: Int, key: Key, sealed: [Stripe]) -> Int fails Closed {
    edit coordinator = @coordinators.at(key)
    coordinator.gather(sealed)
    coordinator.tally.total
  }

  fn peek(self, _lane: Int, key: Key, thread: Size) -> (Bounds, Stripe?) {
    coordinator = @coordinators.at(key)
    (coordinator.bounds, coordinator.offer(thread))
  }

  fn report(self, _lane: Int, key: Key) -> Report {
    coordinator = @coordinators.at(key)
    Report {
      next_milestone: coordinator.tally.next_milestone(),
      allowances: coordinator.allowances(),
      visits: coordinator.visits,
      gathers: coordinator.gathers,
    }
  }

  fn stop_dealing(edit self, _lane: Int, key: Key) fails Closed {
    @coordinators.at(key).stop_dealing()
  }

  fn close_home(edit self, _lane: Int, key: Key) -> Int fails Closed {
    total = @coordinators.at(key).tally.total
    @coordinators.close(key)
    total
  }
}
