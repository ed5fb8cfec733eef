// Counters that many threads add to at once, and that tell the one addition that reaches each
// milestone.
//
// Each thread spends an allowance under a lock of its own. The allowances together stop short of
// the next milestone, so only a change that doesn't fit has to look at the other threads' stripes.
//
// No call holds two locks, since only a trusted package may. A gather seals the stripes one by one,
// and then hands their receipts to the coordinator. A thread that finds its stripe sealed takes its
// change to the coordinator and soon does the same gather itself, so one that's paused or stopped
// between two locks holds nobody up.

pub module

part lanes, routes

must only panic explicitly

import tasks
import ./activity
import ./coordinator { Answer, ChangeAnswer, Changed, Coordinator, RevisionAnswer }
import ./history
import ./revision { Revision }
import ./slots { Coordinators, Key, KeyPool, Stripes }
import ./stripe { Change, Offer, Receipt, Request, Stripe }
import ./tally { Tally }

pub type Allowance = stripe.Allowance
pub type Amount = stripe.Amount
pub type BadMilestone = tally.BadMilestone
pub type BadRevision = revision.BadRevision
pub type Bounds = stripe.Bounds
pub type Closed = slots.Closed
pub type Crossing = tally.Crossing
pub type Fired = history.Fired
pub type Listing = tally.Listing
pub type Overflow = tally.Overflow
pub type Threads = activity.Threads

// Picks a stripe, and wraps around, so it may be an id or a hash.
pub type Thread = Int where it >= 0

// A change or a revision that has been sent back this many times takes a hold, which slows the
// other threads. In bench/campaign.stet, about one change in a million gets that far at worst.
const most_retries = 8

// A handle that any thread can copy and keep. Use it only under the `with` that it was opened in.
pub type Counter { key: Key, origin: Origin }

// A counter's state at one moment, for tuning and monitoring.
pub data Report {
  next_milestone: Int?,
  allowances: List<Allowance>,  // Each thread's, or nothing if it holds none now.
  visits: Int,  // How often the coordinator was brought a change, or asked for a reader's window.
  gathers: Int,  // How often all the stripes were gathered.
}

// Returns the provider of `Counters`, which has a lock for each thread. Put its `with` around the
// call that starts the threads.
//
// Call this once for each `with`, with a new `id`. A counter that's used under another `with` then
// panics. If two share an `id`, or copies of one result, it can reach a counter that belongs there
// instead. The package would need a grant to make an id itself.
pub fn for_threads(threads: Threads, id: tasks.Notify) -> List<Lane> {
  claim result.size == threads + slots.home_count
  claim every lane in result { lane.origin == Origin { lane_count: threads, id } }

  List.filled_by(threads + slots.home_count, _ => Lane {
    origin: Origin { lane_count: threads, id },
  })
}

// Opens a counter whose total is `start`. The milestones may come in any order, and have to be
// above `start` and differ from each other.
//
// The two ends of `bounds` are never more than `max_spread` apart. A wider spread makes visits to
// the coordinator rarer, so allow at least a few hundred typical amounts for each thread.
pub fn open(milestones: [Int], max_spread: Amount, start: Int = 0) -> Counter fails BadMilestone
    uses Counters {
  claim before Counters.open_home(_, _, opened) {
    opened.exact_total() == start
      and opened.max_spread == max_spread
      and opened.tally.fired().is_empty()
      and is_permutation(opened.tally.pending(), milestones)
  }

  claim if succeeds {
    Counters.origin returned result.origin
      and Counters.new_key(0) returned result.key
      and Counters.open_home(result.home(), result.key, _) returned _
  }

  origin = Counters.origin(0)
  coordinator = Coordinator.new(Tally.new(milestones, start), max_spread, origin.lane_count)
  counter = Counter { key: Counters.new_key(0), origin }
  Counters.open_home(counter.home(), counter.key, coordinator)
  counter
}

// Adds to the total. If that reaches any milestones, this call returns them, and no other does.
//
// `thread` picks a stripe, and wraps around. Threads that share a stripe are slower, but as exact.
pub fn Counter.add(self, thread: Thread, amount: Amount) -> Crossing? fails Closed | Overflow
    uses Counters {
  claim before Counter.change(_, _, change) { change == amount and Counter.change never called }
  claim if succeeds { Counter.change returned result } else { Counter.change never returned _ }

  @change(thread, amount)
}

// Subtracts from the total, which may go below zero. A milestone that has fired stays fired.
pub fn Counter.withdraw(self, thread: Thread, amount: Amount) fails Closed | Overflow
    uses Counters {
  claim before Counter.change(_, _, change) { change == -amount and Counter.change never called }
  claim succeeds == Counter.change returned _

  if @change(thread, -amount) is not none { panic("a withdrawal can't reach a milestone") }
}

// Returns the exact total, as of some moment during the call. That takes a gather, unless the
// counter is exact already.
pub fn Counter.total(self) -> Int fails Closed uses Counters {
  claim before Counters.finish_gather(_, _, receipts) {
    last Counters.start_gather returned recalls and last Counter.seal(_, recalls) returned receipts
  }

  claim if succeeds {
    Counters.exact_total returned some(result) or Counters.finish_gather returned result
  }

  exact = Counters.exact_total(@home(), @key, @origin) catch Foreign(_) { refuse_foreign() }
  if exact is some(total) { return total }
  recalls = Counters.start_gather(@home(), @key)
  Counters.finish_gather(@home(), @key, @seal(recalls))
}

// Returns a range that contains the total. If `max_spread` is wide, that usually takes only this
// thread's lock. Near a milestone the range is a single number.
//
// The low end is below zero only while the total is, unless that has gone there over ten times.
pub fn Counter.bounds(self, thread: Thread) -> Bounds fails Closed uses Counters {
  claim before Counters.submit(_, _, request) { request.change == 0 and request.errand is :read }
  claim before Counters.resubmit(_, _, request, _) {
    request.change == 0 and request.errand is :read
  }

  claim if succeeds {
    Counters.stripe_bounds returned (some(result), _)
      or Counters.peek returned (some(result), _)
      or (Counter.total returned result.low and result.high == result.low)
  }

  lane = @lane(thread)
  (local, reads) = Counters.stripe_bounds(lane, @key, @origin) catch Foreign(_) { refuse_foreign() }
  local else @ask_for_bounds(lane, reads)
}

// Announces some milestones and drops others, all at one moment during the call, and returns the
// exact total at that moment. If any number is at fault, none of the revision is made.
//
// Like `total`, this takes a gather unless the counter is exact already.
pub inline fn Counter.revise(self, announce: [Int] = [], drop: [Int] = []) -> Int
    fails Closed | BadRevision uses Counters {
  // The caller's revision is made once if this succeeds, and otherwise not at all.
  claim before Counters.revise(revision: brought) {
    brought.is_of(announce, drop) and not is_revised()
  }

  claim if succeeds { Counters.revise returned :made(result) } else { not is_revised() }
  claim Counters.revise.calls.size <= 10
  claim before Counters.revise { is_held_if_last(retries: Counters.revise.calls.size - 1) }
  claim leaves_no_hold() or fails Closed(_)

  revision = Revision.new(announce, drop)
  @retry(@submit_revision(revision, []), receipts => @submit_revision(revision, receipts))
}

// Returns the pending and the fired milestones, as of some moment during the call. Look here for
// one whose thread was stopped before it could act. This takes no gather, and recalls no allowance.
pub fn Counter.listing(self) -> Listing fails Closed uses Counters {
  claim if succeeds { Counters.listing returned result }
  claim never uses Counters except [Counters.listing]

  Counters.listing(@home(), @key, @origin) catch Foreign(_) { refuse_foreign() }
}

pub fn Counter.report(self) -> Report fails Closed uses Counters {
  Counters.report(@home(), @key, @origin) catch Foreign(_) { refuse_foreign() }
}

// Returns the final total, which has every change that succeeded, and frees the counter. From then
// on, calls on any copy of this handle fail.
pub fn Counter.close(self) -> Int fails Closed uses Counters {
  claim before Counter.total(_) { Counters.hold returned _ }
  claim before Counters.close_home(_, _) { Counter.total returned _ }
  claim before Counters.free_key(_, _) {
    Counters.close_home returned _ and Counters.free_key never called
  }

  claim Counters.release never called and if succeeds { Counters.close_home returned result }
  claim succeeds == Counters.free_key called

  @hold()  // It's never released.
  _ = @total()

  // Every stripe is now sealed for good, so closing the coordinator is what ends the counter. If
  // several threads are closing it, only one gets past this.
  total = Counters.close_home(@home(), @key)
  Counters.free_key(0, @key)
  total
}

fn Counter.change(self, thread: Thread, change: Change) -> Crossing? {
  // The change goes to the coordinator only if the stripe didn't take it.
  claim before Counters.spend(_, _, _, spent) { spent == change and Counters.spend never called }
  claim before Counter.coordinate(_, request) {
    Counters.spend returned some(request) and Counter.coordinate never called
  }

  claim if succeeds {
    (Counters.spend returned none and result is none) or Counter.coordinate returned result
  } else {
    Counters.spend never returned none and Counter.coordinate never returned _
  }

  request = Counters.spend(@lane(thread), @key, @origin, change) catch Foreign(_) {
    refuse_foreign()
  }

  @coordinate(request else return none)
}

fn Counter.ask_for_bounds(self, lane: u8, reads: u8) -> Bounds {
  (quick, should_visit) = Counters.peek(@home(), @key, lane, reads)

  // Trade this stripe for one with a window, so that the next call stays local. The visit also
  // tells the fence that the counter is being read.
  if should_visit {
    request = Request { receipt: Counters.give_up(lane, @key), errand: :read, reads }
    _ = @coordinate(request) catch Overflow(_) { panic("a change of nothing can't overflow") }
  }

  if quick is some(bounds) { return bounds }
  total = @total()
  Bounds { low: total, high: total }
}

fn Counter.coordinate(self, request: Request) -> Crossing? {
  // The change is made once if this succeeds, and otherwise not at all.
  claim before Counters.submit(_, _, brought) {
    brought == request and Counters.submit never called
  }

  claim before Counters.resubmit(_, _, brought, _) { brought == request and not is_made() }
  claim if succeeds {
    Counters.submit returned :made(Changed { crossing: result, .. })
      or Counters.resubmit returned :made(Changed { crossing: result, .. })
  } else {
    not is_made()
  }

  claim Counters.resubmit.calls.size <= 9
  claim before Counters.resubmit { is_held_if_last(retries: Counters.resubmit.calls.size) }
  claim leaves_no_hold() or fails Closed(_)

  // The stripe is given only an offer that the coordinator made.
  claim before Counters.renew(_, _, offer) {
    Counters.submit returned :made(Changed { offer: some(offer), .. })
      or Counters.resubmit returned :made(Changed { offer: some(offer), .. })
  }

  answer = Counters.submit(@home(), @key, request)
  changed = @retry(answer, receipts => Counters.resubmit(@home(), @key, request, receipts))
  if changed.offer is some(offer) { Counters.renew(offer.lane, @key, offer) }
  changed.crossing
}

fn Counter.submit_revision(self, revision: Revision, receipts: [Receipt]) -> RevisionAnswer {
  Counters.revise(@home(), @key, @origin, revision, receipts) catch Foreign(_) { refuse_foreign() }
}

// Seals the stripes that an answer recalls and asks again, until the change or the revision is
// made.
//
// The coordinator may recall a few stripes, and then all of them. It asks for more only if another
// thread has ended that gather and dealt again.
inline fn Counter.retry<Made: Owned, E>(
  self,
  take first: Answer<Made>,
  ask: fn([Receipt]) -> Answer<Made> fails E,
) -> Made fails Closed | E {
  var answer = first
  for _ in 0..most_retries {
    :recall(recalls) = answer else break
    answer = ask(@seal(recalls))
  }

  :made(made) = take answer else return @last_try(ask)
  made
}

// Stops all dealing, so that this try is the last. Other threads' changes still go through, but
// each has to visit the coordinator until this one has its answer.
//
// A cleanup could release the hold if this thread were stopped. But then a caller couldn't use two
// providers of `Counters` inside `tasks.isolated`.
fn Counter.last_try<Made: Owned, E>(self, ask: fn([Receipt]) -> Answer<Made> fails E) -> Made
    fails Closed | E {
  claim before Counter.total(_) { Counters.hold returned _ }
  claim before Counters.release(_, _) { Counters.hold returned _ and Counters.release never called }
  claim Counters.hold.calls.size <= 1

  @hold()
  _ = @total()
  answer = ask([]) catch failure {
    Counters.release(@home(), @key)
    fail failure
  }

  Counters.release(@home(), @key)
  :made(made) = take answer else panic("a counter stays exact under a hold")
  made
}

// Whether a try is either an ordinary one, or is made under a hold and after that hold's gather.
spec fn is_held_if_last(retries: Int) -> Bool {
  (retries < most_retries and Counters.hold never called)
    or (Counters.hold returned _ and Counter.total returned _ and Counters.release never called)
}

spec fn leaves_no_hold() -> Bool { Counters.hold never called or Counters.release called }

fn Counter.hold(self) {
  Counters.hold(@home(), @key, @origin) catch Foreign(_) { refuse_foreign() }
}

// Whether the coordinator has made the change.
spec fn is_made() -> Bool {
  Counters.submit returned :made(_) or Counters.resubmit returned :made(_)
}

spec fn is_revised() -> Bool { Counters.revise returned :made(_) }

fn Counter.seal(self, offers: [Offer]) -> List<Receipt> {
  claim if succeeds {
    Counters.seal.calls.map(call => call.args.offer) == offers
      and Counters.seal.calls.map(call => call.result) == result.map(receipt => some(receipt))
  }

  offers.map(offer => Counters.seal(offer.lane, @key, offer))
}

fn Counter.lane(self, thread: Thread) -> u8 {
  claim result == thread % @origin.lane_count

  count = @origin.lane_count
  u8(if thread < count { thread } else { thread % count })  // Dividing is slow.
}

// The lane that keeps this counter's coordinator.
fn Counter.home(self) -> Int { @origin.lane_count + @key.home() }

// This runs outside the lock, where a panic ends only the caller's own request.
fn refuse_foreign() -> never {
  panic("a counter is used only under the `with` that it was opened in")
}
