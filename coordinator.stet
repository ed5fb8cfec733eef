// Deals a counter's allowances and gathers them back. While none are out the counter is exact, and
// each change comes here.
//
// A thread is dealt an allowance only when it comes here, so a gather skips idle threads.
//
// This file keeps the books that the proofs rest on. The guesses about speed are in policy.stet.
//
// A visit costs about as much as the cache lines that it takes from other cores. So the usual one
// writes only `Busy`, which fills one line, and its own thread's `Seat`, which fills another.

part effects

must only panic explicitly

import ./activity { Activity, Plan, Threads, Traffic }
import ./fence { Fence }
import ./ledger { Ledger, Window, window_count }
import ./policy { Outlook }
import ./reserve { Reserve }
import ./revision { BadRevision, Revision }
import ./stripe { Allowance, Amount, Bounds, Change, Offer, Receipt, Request }
import ./tally { Crossing, Overflow, Tally }

// Either a change or a revision was made, or the caller has to seal some offers and bring it again
// with their receipts.
pub type Answer<Made> = made(Made) | recall(List<Offer>)

// What a change is told once it's made, perhaps with an allowance for later ones.
pub data Changed { crossing: Crossing? = none, offer: Offer? = none }

pub type ChangeAnswer = Answer<Changed>

// A revision is told the exact total.
pub type RevisionAnswer = Answer<Int>

// What a request turns out to be, once its receipt has been settled.
type Visit =
  | run_out  // A change that didn't fit the allowance that its thread has just handed in.
  | change   // Any other, such as one from a thread that held nothing.
  | trade    // A read that has just handed in an allowance, which no gather was waiting for.
  | read     // Any other. It's dealt nothing if the counter is exact, so that the counter stays so.

// A gather waits this many changes for its thread to get back here. Then others take it over.
const gather_patience = 16

// What the coordinator knows of one lane. The fields from `activity` on are kept for the policy,
// and a record of their own would be padded past the cache line.
type Seat {
  ticket: Int = 0,  // Its last offer's.
  allowance: Allowance = Allowance {},
  window: Window? = none,
  activity: Activity,
  plan: Plan = Plan.nothing(),
  top_ups_left: u8 = 0,     // Before the plan is made again.
  was_short: Bool = false,  // Whether it last got much less than it had earned.
}

fn Seat.is_holding(self) -> Bool { @allowance != Allowance {} }

type Busy { ledger: Ledger, traffic: Traffic = Traffic.new(), visits: Int = 0 }

pub type Coordinator {
  pub readonly tally: Tally,  // Its total is brought up to date only when a change needs it.
  pub readonly ceiling: Int,  // The tally's, kept here so that a visit needn't read its milestones.
  pub readonly max_spread: Amount,
  pub readonly gathers: Int = 0,
  pub readonly threads: Threads,
  busy: Box<Busy>,
  seats: List<Seat> = [],  // One for each lane, from the first deal on.
  last_sweep: Int = 0,     // The visit that last looked for idle threads.
  gathered_total: Int,     // The exact total when the last gather ended, or at the start.
  reserve: Reserve = Reserve.new(),
  pub readonly fence: Fence,
  patience: u8? = none,         // Nothing is dealt while there's a gather, and this counts it down.
  pub readonly holds: Int = 0,  // Nor while there are any of these.
}
  claim 0 <= @last_sweep <= @busy.visits and @holds >= 0
  claim @seats.is_empty() or @seats.size == @threads
  claim @ceiling == @tally.ceiling() and @busy.ledger.is_within(@max_spread, @ceiling)
  claim @busy.ledger.high - @busy.ledger.low
    == @seats.sum(seat => seat.allowance.up + seat.allowance.down)
  claim every window in 0..window_count {
    @busy.ledger.holders[window]
      == @seats.count(seat => seat.window is some(held) and held == window)
  }
  claim @fence.state() is :abandoned or every window in 0..window_count {
    floor = @busy.ledger.floors[window]
    if @busy.ledger.holders[window] > 0 { floor >= 0 or floor + @max_spread < 0 }
  }
  claim every seat in @seats {
    0 <= seat.ticket <= @busy.visits
      and if seat.is_holding() { seat.ticket > 0 } else { seat.window is none }
  }

pub fn Coordinator.new(take tally: Tally, max_spread: Amount, threads: Threads) -> Coordinator {
  busy = Box.of(Busy { ledger: Ledger.exactly(tally.total) })
  Coordinator {
    ceiling: tally.ceiling(),
    gathered_total: tally.total,
    tally,
    max_spread,
    threads,
    fence: Fence.new(threads),
    busy,
  }
}

pub fn Coordinator.is_exact(self) -> Bool { @busy.ledger.is_exact() }

pub fn Coordinator.exact_total(self) -> Int? {
  if @is_exact() { @busy.ledger.low } else { none }
}

pub fn Coordinator.bounds(self) -> Bounds { @busy.ledger.range() }

// Returns the range, unless it reaches across zero and the reader has to gather to learn which side
// the total is on.
pub fn Coordinator.quick_bounds(self) -> Bounds? {
  if @bounds().spans_zero() and @fence.state() is not :abandoned { none } else { @bounds() }
}

pub fn Coordinator.visits(self) -> Int { @busy.visits }

pub fn Coordinator.next_milestone(self) -> Int? { @tally.next_milestone() }

pub fn Coordinator.allowances(self) -> List<Allowance> {
  List.filled_by(@threads, lane => @seats.get(lane)?.allowance else Allowance {})
}

pub fn Coordinator.would_give_window(self, lane: u8, reads: u8) -> Bool {
  seat = @seats.get(lane) else return false
  not @is_exact() and @may_deal() and @outlook().deserves_window(seat.plan.share(), reads)
}

// Makes a change, unless some stripes have to be gathered first. Settle its receipt before this,
// and say whether that handed in an allowance.
pub inline fn Coordinator.submit(edit self, request: Request, has_handed_in: Bool) -> ChangeAnswer
    fails Overflow {
  claim if fails {
    @keeps_books(old self) and (old self).overflows(request.change)
  } else {
    @has_answered(old self, request.change, result)
  }

  claim @keeps_gather(old self) and @holds == old @holds and if succeeds { @holds_back(result) }
  claim if succeeds { @has_waited(old self, result) }
  claim if request.errand is :read and not has_handed_in and (old self).is_exact() { @is_exact() }
  claim every total in (old self).low()..=(old self).high() {
    @fence.dips_at(total) <= (old @fence).dips_at(total)
  }

  claim if has_handed_in and request.change != 0 and (old self).is_sharing_distance() {
    succeeds and @has_recalled_all(result)
  }

  (lane, change) = (request.receipt.lane, request.change)
  @busy.visits += 1
  @fence.note_range(@bounds(), @max_spread)
  @fence.note_change(@bounds(), change, @budget())
  if request.reads > 0 { @fence.note_read() }

  // Most visits end here, and other threads are waiting, so this does as little as it can.
  visit = @visit_for(request, has_handed_in)
  if visit is :run_out and @can_top_up(lane, change) {
    @seats[lane].top_ups_left -= 1
    @busy.ledger.shift(change)
    @busy.traffic.record(edit @seats[lane].activity, change, @max_spread)
    return :made(Changed { offer: @deal(lane, change) })
  }

  @consider(request, visit)
}

fn Coordinator.visit_for(self, request: Request, has_handed_in: Bool) -> Visit {
  match request.errand {
    // A change of nothing fits any allowance, so it comes only because its stripe was sealed.
    :change => if has_handed_in and request.change != 0 { :run_out } else { :change }
    :read => if has_handed_in and @may_deal() { :trade } else { :read }
  }
}

inline fn Coordinator.can_top_up(self, lane: u8, change: Change) -> Bool {
  seat = @seats.get(lane) else return false
  seat.top_ups_left > 0
    and not seat.is_holding()
    and @may_deal()
    and not @is_near()
    and @slack().covers(change)
}

// Gathers every stripe if an allowance has run out near a milestone with nothing in reserve, or the
// change may reach one or cross zero. Otherwise it recalls just those whose windows the change
// would leave. If there are any, or this thread is short, it recalls the idle ones too.
inline fn Coordinator.consider(edit self, request: Request, visit: Visit) -> ChangeAnswer
    fails Overflow {
  proved require @has_fresh_ticket()
  claim if fails {
    @keeps_books(old self) and (old self).overflows(request.change)
  } else {
    @has_answered(old self, request.change, result)
  }

  claim @keeps_gather(old self) and @holds == old @holds and if succeeds { @holds_back(result) }
  claim if succeeds { @has_waited(old self, result) }
  claim if visit is :read and (old self).is_exact() { @is_exact() }
  claim if visit is :run_out and (old self).is_sharing_distance() {
    succeeds and @has_recalled_all(result)
  }

  change = request.change
  @busy.traffic.note_size(change)
  if @is_exact() {
    if @patience == 0 { @end_gather() }
  } else if @must_gather(change) or not @outlook().is_worth_dealing() {
    return :recall(@start_gather())
  } else if visit is :run_out and @is_near() and not @can_renew_from_reserve() {
    @reserve.note_run_out()
    return :recall(@start_gather())
  } else if not @slack().covers(change) {
    // If idle threads hold most of the budget, the busy ones keep leaving each other's windows.
    return :recall(@offers(seat => @is_in_the_way(seat, change) or @is_idle(seat)))
  } else if @wants_sweep(request.receipt.lane) {
    @last_sweep = @busy.visits
    idle = @offers(seat => @is_idle(seat))
    if not idle.is_empty() { return :recall(idle) }
  }

  @make(request, visit)
}

// Whether a change may reach a milestone, overflow or cross zero, or has to take a gather over.
fn Coordinator.must_gather(self, change: Change) -> Bool {
  not @busy.ledger.room(@ceiling).covers(change)
    or not @room_to_zero().covers(change)
    or @patience == 0
}

fn Coordinator.wants_sweep(self, lane: u8) -> Bool {
  @seats.get(lane)?.was_short == true and policy.is_sweep_due(@busy.visits - @last_sweep, @threads)
}

// Brings a change again, once the receipts that were asked for have been settled.
pub fn Coordinator.resubmit(edit self, request: Request) -> ChangeAnswer fails Overflow {
  claim if fails {
    @keeps_books(old self) and (old self).overflows(request.change)
  } else {
    @has_answered(old self, request.change, result)
  }

  claim @keeps_gather(old self) and @holds == old @holds and if succeeds { @holds_back(result) }
  claim if request.errand is :read and (old self).is_exact() { @is_exact() }

  @busy.visits += 1
  if @is_exact() {
    @end_gather()
  } else if not @slack().covers(request.change) {
    return :recall(@start_gather())
  }

  @make(request, @visit_for(request, has_handed_in: false))
}

// Makes or refuses a revision, once every stripe has been gathered. Either way the gather ends, so
// the next change is dealt an allowance again.
pub fn Coordinator.revise(edit self, revision: Revision) -> RevisionAnswer fails BadRevision {
  claim if fails BadRevision(refusal) {
    (old self).is_exact()
      and @keeps_books(old self)
      and (old @tally).refuses(revision, @low(), refusal)
  }

  claim if succeeds {
    match result {
      :made(total) => @has_revised(old self, revision, total)
      :recall(offers) => not (old self).is_exact()
        and @keeps_books(old self)
        and @has_recalled(offers)
        and every offer in offers { @is_out(offer) }
    }
  }

  claim @keeps_gather(old self) and @holds == old @holds
  claim if (old self).is_exact() { not @is_gathering() }

  total = @exact_total() else return :recall(@start_gather())
  @end_gather()
  @tally.move_to(total)
  @tally.revise(revision)
  @ceiling = @tally.ceiling()
  :made(total)
}

// Stops dealing until every allowance is back, and returns the offers that are out.
pub fn Coordinator.start_gather(edit self) -> List<Offer> {
  claim @keeps_books(old self) and every offer in result { @is_out(offer) }
  claim @has_recalled(result) and @gathered_total == old @gathered_total and @holds == old @holds

  if @patience is none { @gathers += 1 }
  @patience = gather_patience
  @offers(_ => true)
}

// Call this once `start_gather`'s offers have been settled. Another thread may have ended that
// gather already, so the total that this returns was exact at some time since it started.
pub fn Coordinator.finish_gather(edit self) -> Int {
  if @is_exact() { @end_gather() }
  @gathered_total
}

// Keeps the counter exact from its next gather on, until every hold has been released.
pub fn Coordinator.hold(edit self) { @holds += 1 }

pub fn Coordinator.release(edit self) {
  if @holds <= 0 { panic("a hold is released only once") }
  @holds -= 1
}

fn Coordinator.may_deal(self) -> Bool { @patience is none and @holds == 0 }

fn Coordinator.end_gather(edit self) {
  @reserve.note_gather(from: @gathered_total, to: @busy.ledger.low, to_go: @distance())
  @gathered_total = @busy.ledger.low
  @patience = none
}

// Takes in what a sealed stripe spent, and returns whether that handed in an allowance. A receipt
// that comes late or twice does nothing.
pub inline fn Coordinator.settle(edit self, receipt: Receipt) -> Bool {
  claim result
    == (receipt.ticket == (old self).ticket(receipt.lane) and (old self).span(receipt.lane) > 0)
  claim if result { @has_settled(old self, receipt) } else { @keeps_books(old self) }
  claim if (old self).is_exact() { @is_exact() and not result }

  budget = @budget()
  edit seat = @seats.get(receipt.lane) else return false
  if seat.ticket != receipt.ticket or not seat.is_holding() { return false }

  Allowance { up, down } = seat.allowance
  if receipt.level > up + down { panic("a stripe stays within its allowance") }
  @busy.ledger.settle(up + down, receipt.level)
  if seat.window.take() is some(window) { @busy.ledger.release_window(window) }
  seat.allowance = Allowance {}
  @busy.traffic.record(edit seat.activity, receipt.level - down, budget)
  true
}

fn Coordinator.offers(self, is_wanted: fn(Seat) -> Bool) -> List<Offer> {
  claim every offer in result { @is_out(offer) }
  claim every lane, seat in @seats {
    if seat.is_holding() and is_wanted(seat) {
      any offer in result { offer.lane == lane }
    }
  }

  var offers = List<Offer>()
  for lane, seat in @seats {
    if seat.is_holding() and is_wanted(seat) {
      offers.push(Offer { lane: u8(lane), ticket: seat.ticket, allowance: seat.allowance })
    }
  }

  offers
}

// Makes a change that no allowance or window stands in the way of.
fn Coordinator.make(edit self, request: Request, visit: Visit) -> ChangeAnswer fails Overflow {
  proved require @is_exact() or @slack().covers(request.change)
  proved require @has_fresh_ticket()
  claim if fails {
    @keeps_books(old self) and (old self).overflows(request.change)
  } else {
    @has_answered(old self, request.change, result)
  }

  claim @gathered_total == old @gathered_total and @holds == old @holds
  claim @is_gathering() == (old self).is_gathering()
  claim if visit is :read and (old self).is_exact() { @is_exact() }
  claim if succeeds {
    @holds_back(result)
      and result is :made(_)
      and if old @patience is some(left) { @patience == max(left - 1, 0) }
  }

  change = request.change
  var crossing: Crossing? = none
  if @busy.ledger.room(@ceiling).covers(change) {
    @busy.ledger.shift(change)
  } else {
    @tally.move_to(@busy.ledger.low)
    crossing = @tally.change(change)
    @busy.ledger = Ledger.exactly(@tally.total)
    @ceiling = @tally.ceiling()
    @reserve.note_milestone()
  }

  if @patience is some(left) { @patience = left.saturating_sub(1) }
  prove @has_offered(old self, change, none)
  stays_exact = visit is :read and @is_exact()
  if stays_exact or not @outlook().is_worth_dealing() { return :made(Changed { crossing }) }
  :made(Changed { crossing, offer: @plan_and_deal(request) })
}

fn Coordinator.plan_and_deal(edit self, request: Request) -> Offer? {
  proved require @has_fresh_ticket()
  claim @has_dealt(old self, result) and if not @may_deal() { result is none }

  (lane, change) = (request.receipt.lane, request.change)
  if lane >= @threads { panic("a counter has a seat for each lane") }

  if @seats.is_empty() {
    activity = @busy.traffic.newcomer(change, @busy.ledger.low, @threads)
    @seats = List.filled(@threads, Seat { activity })
  }

  // Threads that share a lane can come here while its allowance is out.
  is_refused = @seats[lane].is_holding() or not @may_deal()
  outlook = @outlook()
  edit seat = @seats[lane]
  @busy.traffic.record(edit seat.activity, change, outlook.budget)
  proposal =
    outlook.propose(@busy.traffic, edit seat.activity, seat.plan, request.reads, is_refused)
  seat.plan = proposal.plan
  seat.top_ups_left = proposal.top_ups
  seat.was_short = proposal.is_short
  if is_refused { none } else { @deal(lane, change) }
}

// Deals as much of its plan as is free, to a thread that has just made this change.
inline fn Coordinator.deal(edit self, lane: u8, change: Change) -> Offer? {
  proved require lane < @seats.size and not @seats[lane].is_holding() and @has_fresh_ticket()
  claim @has_dealt(old self, result)

  (budget, free) = (@budget(), @free())
  var slack = @slack()

  // Close to zero, a thread gets only its share of the way there.
  if @busy.ledger.low < budget {
    is_below = @busy.ledger.low < 0
    part = policy.share_to_zero(@seats[lane].plan, @room_to_zero(), change, is_below, @threads)
    slack = slack.at_most(part)
  }

  edit seat = @seats[lane]
  edit ledger = @busy.ledger
  allowance = seat.plan.allowance(budget).at_most(slack).cut_to(free)
  if allowance == Allowance {} { return none }

  seat.ticket = @busy.visits
  seat.allowance = allowance
  ledger.deal(allowance)
  var offer = Offer { lane, ticket: seat.ticket, allowance }
  if seat.plan.has_window() {
    spare = min(@max_spread - ledger.width(), ledger.room(@ceiling).down)
    wanted = policy.margin(seat.plan, free, spare)
    margin = @fence.fit_margin(wanted, ledger.range(), @max_spread) else return offer
    window = ledger.hold_window(margin)
    seat.window = window
    floor = ledger.floors[window]
    offer.window = Bounds { low: floor, high: min(floor.saturating_add(@max_spread), @ceiling) }
  }

  offer
}

inline fn Coordinator.outlook(self) -> Outlook {
  Outlook {
    threads: @threads,
    low: @busy.ledger.low,
    budget: @budget(),
    free: @free(),
    is_near: @is_near(),
    has_windows: @busy.ledger.has_windows(),
    reserve: @reserve,
    typical: @busy.traffic.typical(),
  }
}

fn Coordinator.is_in_the_way(self, seat: Seat, change: Change) -> Bool {
  seat.window is some(window)
    and @busy.ledger.holders[window] > 0
    and not @busy.ledger.slack_in(window, @max_spread).covers(change)
}

fn Coordinator.is_idle(self, seat: Seat) -> Bool {
  policy.is_idle(last_dealt: seat.ticket, now: @busy.visits, threads: @threads)
}

fn Coordinator.slack(self) -> Allowance {
  @busy.ledger.slack(@max_spread, @ceiling).at_most(@room_to_zero())
}

fn Coordinator.room_to_zero(self) -> Allowance { @fence.room(@bounds()) }

fn Coordinator.distance(self) -> Amount { @ceiling.saturating_sub(@busy.ledger.low) }

// Allowances to withdraw come out of the same budget as those to add, so that quick bounds close in
// from both sides as a milestone nears.
fn Coordinator.budget(self) -> Amount { min(@distance(), @max_spread) }

fn Coordinator.free(self) -> Amount { max(@budget() - @busy.ledger.width(), 0) }

// Whether it's the distance to a milestone that limits the allowances, and not `max_spread`.
fn Coordinator.is_near(self) -> Bool { @distance() <= @max_spread }

fn Coordinator.can_renew_from_reserve(self) -> Bool {
  @may_deal() and @reserve.can_renew(@distance() - @busy.ledger.width(), @distance())
}
