// The state behind the locks. Each thread has a lane, which is one lock and that thread's stripe of
// every counter. A counter has the same slot in every lane.

part of milestones

type Spending = spent | ran_out | round_is_exact

// The first argument of each operation picks a lane, and the operation holds that lane's lock.
pub port Counters {
  internal lane_count(lane: Int) -> Threads
  internal free_slot(lane: Int) -> Size
  internal open_slot(lane: Int, counter: Counter)

  internal spend(lane: Int, counter: Counter, change: Change) -> Spending
  internal stripe(lane: Int, counter: Counter) -> Stripe
  internal set_stripe(lane: Int, counter: Counter, stripe: Stripe)

  // These go to the counter's home lane.
  internal set_coordinator(lane: Int, counter: Counter, take coordinator: Coordinator)
  internal change_exactly(lane: Int, counter: Counter, change: Change) -> Exactly fails Overflow
  internal bounds(lane: Int, counter: Counter) -> Bounds
  internal exact_total(lane: Int, counter: Counter, stripes: [Stripe]) -> Int
  internal report(lane: Int, counter: Counter, stripes: [Stripe]) -> Report
  internal gather(
    lane: Int,
    counter: Counter,
    edit stripes: List<Stripe>,
    spender: Size,
    change: Change,
  ) -> Crossing? fails Overflow
}

pub locked type Lane { lane_count: Threads, slots: Slots = Slots {} }

type Slots { list: List<Slot> = [] }

// Only the slot in a counter's home lane has its coordinator.
type Slot { stripe: Stripe, coordinator: Box<Coordinator>? = none }

pub Lane is Counters {
  fn lane_count(self, _lane: Int) -> Threads { @lane_count }

  fn free_slot(self, _lane: Int) -> Size { @slots.list.size }

  fn open_slot(edit self, _lane: Int, _counter: Counter) {
    @slots.list.push(Slot { stripe: Stripe.exact() })
  }

  fn spend(edit self, _lane: Int, counter: Counter, change: Change) -> Spending {
    edit stripe = @slots.of(counter).stripe
    if stripe.spend(change) { return :spent }
    if stripe.round is none { :round_is_exact } else { :ran_out }
  }

  fn stripe(self, _lane: Int, counter: Counter) -> Stripe { @slots.of(counter).stripe }

  fn set_stripe(edit self, _lane: Int, counter: Counter, stripe: Stripe) {
    @slots.of(counter).stripe = stripe
  }

  fn set_coordinator(edit self, _lane: Int, counter: Counter, take coordinator: Coordinator) {
    @slots.of(counter).coordinator = Box.of(coordinator)
  }

  fn change_exactly(edit self, _lane: Int, counter: Counter, change: Change) -> Exactly
      fails Overflow {
    @slots.coordinator(counter).change_exactly(change)
  }

  fn bounds(self, _lane: Int, counter: Counter) -> Bounds { @slots.coordinator(counter).bounds() }

  fn exact_total(self, _lane: Int, counter: Counter, stripes: [Stripe]) -> Int {
    @slots.coordinator(counter).exact_total(stripes)
  }

  fn report(self, _lane: Int, counter: Counter, stripes: [Stripe]) -> Report {
    coordinator = @slots.coordinator(counter)
    Report {
      total: coordinator.exact_total(stripes),
      next_milestone: coordinator.tally.next_milestone(),
      allowances: stripes.map(stripe => stripe.allowance),
      gathers: coordinator.gathers,
      exact_changes: coordinator.exact_changes,
    }
  }

  fn gather(
    edit self,
    _lane: Int,
    counter: Counter,
    edit stripes: List<Stripe>,
    spender: Size,
    change: Change,
  ) -> Crossing? fails Overflow {
    edit coordinator = @slots.coordinator(counter)
    if not (spender < stripes.size == coordinator.thread_count()) {
      panic("every lane has a stripe")
    }

    coordinator.gather(edit stripes, spender, change)
  }
}

fn Slots.of(self, counter: Counter) -> edit Slot {
  @list.get(counter.slot) else panic("the counter was opened under this `with`")
}

fn Slots.coordinator(self, counter: Counter) -> edit Coordinator {
  @of(counter).coordinator else panic("a counter's home lane has its coordinator")
}
