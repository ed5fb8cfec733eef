// The state behind the locks. Each thread has a lane, which is one lock and that thread's stripe of
// every counter.

part of milestones

type Spending = spent | ran_out | round_is_exact

// The first argument of each operation picks a lane, and the operation holds that lane's lock.
pub port Counters {
  internal lane_count(lane: Int) -> Threads
  internal open(lane: Int) -> Key
  internal close(lane: Int, key: Key) fails Closed

  internal spend(lane: Int, key: Key, change: Change) -> Spending fails Closed
  internal stripe(lane: Int, key: Key) -> Stripe fails Closed
  internal set_stripe(lane: Int, key: Key, stripe: Stripe) fails Closed

  // These go to the counter's home lane.
  internal set_coordinator(lane: Int, key: Key, take coordinator: Coordinator) fails Closed
  internal change_exactly(lane: Int, key: Key, change: Change) -> Exactly fails Closed | Overflow
  internal bounds(lane: Int, key: Key) -> Bounds fails Closed
  internal exact_total(lane: Int, key: Key, stripes: [Stripe]) -> Int fails Closed
  internal report(lane: Int, key: Key, stripes: [Stripe]) -> Report fails Closed
  internal gather(
    lane: Int,
    key: Key,
    edit stripes: List<Stripe>,
    spender: Size,
    change: Change,
  ) -> Crossing? fails Closed | Overflow
}

pub locked type Lane { lane_count: Threads, slots: Slots = Slots.new() }

pub Lane is Counters {
  fn lane_count(self, _lane: Int) -> Threads { @lane_count }

  fn open(edit self, _lane: Int) -> Key { @slots.open() }

  fn close(edit self, _lane: Int, key: Key) fails Closed { @slots.close(key) }

  fn spend(edit self, _lane: Int, key: Key, change: Change) -> Spending fails Closed {
    edit stripe = @slots.stripe(key)
    if stripe.spend(change) { return :spent }
    if stripe.round is none { :round_is_exact } else { :ran_out }
  }

  fn stripe(self, _lane: Int, key: Key) -> Stripe { @slots.stripe(key) }

  fn set_stripe(edit self, _lane: Int, key: Key, stripe: Stripe) fails Closed {
    @slots.stripe(key) = stripe
  }

  fn set_coordinator(edit self, _lane: Int, key: Key, take coordinator: Coordinator) fails Closed {
    @slots.set_coordinator(key, coordinator)
  }

  fn change_exactly(edit self, _lane: Int, key: Key, change: Change) -> Exactly
      fails Closed | Overflow {
    @slots.coordinator(key).change_exactly(change)
  }

  fn bounds(self, _lane: Int, key: Key) -> Bounds { @slots.coordinator(key).bounds() }

  fn exact_total(self, _lane: Int, key: Key, stripes: [Stripe]) -> Int {
    @slots.coordinator(key).exact_total(stripes)
  }

  fn report(self, _lane: Int, key: Key, stripes: [Stripe]) -> Report {
    coordinator = @slots.coordinator(key)
    Report {
      total: coordinator.exact_total(stripes),
      next_milestone: coordinator.tally.next_milestone(),
      allowances: stripes.map(stripe => stripe.allowance),
      gathers: coordinator.gathers,
      exact_changes: coordinator.exact_changes,
    }
  }

  fn gather(
    edit self,
    _lane: Int,
    key: Key,
    edit stripes: List<Stripe>,
    spender: Size,
    change: Change,
  ) -> Crossing? fails Closed | Overflow {
    edit coordinator = @slots.coordinator(key)
    if not (spender < stripes.size == coordinator.thread_count()) {
      panic("every lane has a stripe")
    }

    coordinator.gather(edit stripes, spender, change)
  }
}
