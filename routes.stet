// This file is only here for its proof, that every call goes to its own counter's locks, starts at
// its own thread's, and goes no further under another `with`.

part of milestones

spec fn Counter.is_own_lane(self, call: AnyCall, lane: Int, key: Key) -> Bool {
  match call {
    :add(thread, _) | :withdraw(thread, _) | :bounds(thread) =>
      key == @key and lane == thread % @origin.lane_count
    :total | :revise(_, _) | :listing | :report | :close => false
  }
}

spec fn Counter.is_home(self, lane: Int, key: Key) -> Bool {
  key == @key and lane == @origin.lane_count + key.home()
}

// Whether a lane of this `with` has accepted the counter's origin. Every lane refuses another's.
spec fn Counter.is_admitted(self) -> Bool {
  Counters.spend(origin: @origin) returned _
    or Counters.stripe_bounds(origin: @origin) returned _
    or Counters.exact_total(origin: @origin) returned _
    or Counters.revise(origin: @origin) returned _
    or Counters.listing(origin: @origin) returned _
    or Counters.report(origin: @origin) returned _
    or Counters.hold(origin: @origin) returned _
}

internal type AnyCall =
  | add(Thread, Amount)
  | withdraw(Thread, Amount)
  | bounds(Thread)
  | total
  | revise(List<Int>, List<Int>)
  | listing
  | report
  | close

// Each operation has this counter's key, and goes to the lane that keeps what it's about.
internal fn Counter.make_any_call(self, call: AnyCall) {
  claim before Counters.spend(lane, key, _, _) { @is_own_lane(call, lane, key) }
  claim before Counters.stripe_bounds(lane, key, _) { @is_own_lane(call, lane, key) }
  claim before Counters.give_up(lane, key) { @is_own_lane(call, lane, key) }
  claim before Counters.renew(lane, key, offer) { key == @key and lane == offer.lane }
  claim before Counters.seal(lane, key, offer) { key == @key and lane == offer.lane }
  claim before Counters.submit(lane, key, _) { @is_home(lane, key) }
  claim before Counters.resubmit(lane, key, _, _) { @is_home(lane, key) }
  claim before Counters.peek(lane, key, _, _) { @is_home(lane, key) }
  claim before Counters.exact_total(lane, key, _) { @is_home(lane, key) }
  claim before Counters.start_gather(lane, key) { @is_home(lane, key) }
  claim before Counters.finish_gather(lane, key, _) { @is_home(lane, key) }
  claim before Counters.revise(lane, key, _, _, _) { @is_home(lane, key) }
  claim before Counters.listing(lane, key, _) { @is_home(lane, key) }
  claim before Counters.report(lane, key, _) { @is_home(lane, key) }
  claim before Counters.hold(lane, key, _) { @is_home(lane, key) }
  claim before Counters.release(lane, key) { @is_home(lane, key) }
  claim before Counters.close_home(lane, key) { @is_home(lane, key) }
  claim before Counters.free_key(lane, key) { key == @key and lane == 0 }

  // Another `with` has the same keys. So an operation either shows this counter's origin, or comes
  // after one that has.
  claim before Counters.spend(origin: origin) { origin == @origin }
  claim before Counters.stripe_bounds(origin: origin) { origin == @origin }
  claim before Counters.exact_total(origin: origin) { origin == @origin }
  claim before Counters.revise(origin: origin) { origin == @origin }
  claim before Counters.listing(origin: origin) { origin == @origin }
  claim before Counters.report(origin: origin) { origin == @origin }
  claim before Counters.hold(origin: origin) { origin == @origin }
  claim before Counters.give_up { @is_admitted() }
  claim before Counters.renew { @is_admitted() }
  claim before Counters.seal { @is_admitted() }
  claim before Counters.submit { @is_admitted() }
  claim before Counters.resubmit { @is_admitted() }
  claim before Counters.peek { @is_admitted() }
  claim before Counters.start_gather { @is_admitted() }
  claim before Counters.finish_gather { @is_admitted() }
  claim before Counters.release { @is_admitted() }
  claim before Counters.close_home { @is_admitted() }
  claim before Counters.free_key { @is_admitted() }
  claim if succeeds { @is_admitted() }

  match call {
    :add(thread, amount) => _ = @add(thread, amount)
    :withdraw(thread, amount) => @withdraw(thread, amount)
    :bounds(thread) => _ = @bounds(thread)
    :total => _ = @total()
    :revise(announce, drop) => _ = @revise(announce, drop)
    :listing => _ = @listing()
    :report => _ = @report()
    :close => _ = @close()
  }
}
