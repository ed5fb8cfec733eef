// Deals a counter's allowances and gathers them back. While none are out the counter is exact, and
// each change comes here.
//
// A thread is dealt an allowance only when it comes here, so a gather skips idle threads.
//
// A visit costs about as much as the cache lines that it takes from other cores. So the usual one
// writes only `Busy`, which fills one line, and its own thread's `Seat`, which fills another.

must only panic explicitly

import ./activity { Activity, Threads, Traffic }
import ./ledger { Ledger, Window }
import ./stripe { Allowance, Amount, Bounds, Change, Offer, Receipt, Request }
import ./tally { Crossing, Overflow, Tally }

// Either the change was made, perhaps with an allowance for later ones, or the caller has to seal
// some offers and bring it again with their receipts.
pub type Answer = changed(Crossing?, Offer?) | recall(List<Offer>)

// A budget has to cover this many typical changes to be worth dealing. Near a milestone it's more,
// since running out takes a gather.
const fewest_changes_far: F32 = 6.0
const fewest_changes_near: F32 = 32.0

// Windows halve every thread's allowance. So a thread gets one only if its share covers this many
// changes, or if it reads very often.
const fewest_changes_for_window: F32 = 12.0
const eager_reads = 64

// A busy thread visits about once for each visit of every other. It counts as idle once there have
// been this many for each thread without it.
const visits_until_idle = 4

// A gather keeps the counter exact for up to this many changes, while its thread gets back here.
const gather_patience = 16

// What the coordinator knows of one lane.
type Seat {
  ticket: Int = 0,  // Its last offer's.
  allowance: Allowance = Allowance {},
  window: Window? = none,
  activity: Activity,
  was_short: Bool = false,  // Whether it last got much less than it had earned.
  padding: [u8; 8] = [0; 8],
}

fn Seat.is_holding(self) -> Bool { @allowance != Allowance {} }

type Busy { ledger: Ledger, traffic: Traffic = Traffic.new(), visits: Int = 0 }

pub type Coordinator {
  tally: Tally,  // Its total is brought up to date only when a change needs it.
  ceiling: Int,
  pub readonly max_spread: Amount,
  pub readonly gathers: Int = 0,
  threads: Threads,
  busy: Box<Busy>,
  seats: List<Seat> = [],
  last_sweep: Int = 0,
  gathered_total: Int = 0,  // The exact total when the last gather ended.
  patience: u8? = none,     // Nothing is dealt while there's a gather, and this counts it down.
  is_closing: Bool = false,
}

pub fn Coordinator.new(take tally: Tally, max_spread: Amount, threads: Threads) -> Coordinator {
  busy = Box.of(Busy { ledger: Ledger.exactly(tally.total) })
  Coordinator { ceiling: tally.ceiling(), tally, max_spread, threads, busy }
}

pub fn Coordinator.is_exact(self) -> Bool { @busy.ledger.is_exact() }

pub fn Coordinator.bounds(self) -> Bounds {
  Bounds { low: @busy.ledger.low, high: @busy.ledger.high }
}

pub fn Coordinator.visits(self) -> Int { @busy.visits }

pub fn Coordinator.next_milestone(self) -> Int? { @tally.next_milestone() }

pub fn Coordinator.allowances(self) -> List<Allowance> {
  List.filled_by(@threads, lane => @seats.get(lane)?.allowance else Allowance {})
}

pub fn Coordinator.would_give_window(self, lane: u8, reads: u8) -> Bool {
  not @is_exact() and @patience is none and @deserves_window(@seats[lane], reads)
}

// Makes a change, unless some stripes have to be gathered first. `own` is the receipt of the stripe
// that couldn't take it.
pub fn Coordinator.submit(edit self, request: Request, own: Receipt) -> Answer fails Overflow {
  change = request.change
  @busy.visits += 1
  @busy.traffic.note_size(change)
  has_run_out = @settle(own) and change != 0
  if @is_exact() {
    if @patience == 0 { @end_gather() }
  } else if not @busy.ledger.room(@ceiling).covers(change)
      or not @is_worth_dealing()
      or has_run_out and @is_near() {
    return :recall(@start_gather())
  } else if not @slack().covers(change) {
    return :recall(@offers(seat => @is_in_the_way(seat, change)))
  } else if @seats[request.lane].was_short and @busy.visits - @last_sweep > @threads {
    @last_sweep = @busy.visits
    idle = @offers(seat => @busy.visits - seat.ticket > visits_until_idle * @threads)
    if not idle.is_empty() { return :recall(idle) }
  }

  @make(request)
}

// Brings a change again, with the receipts that were asked for.
pub fn Coordinator.resubmit(edit self, request: Request, receipts: [Receipt]) -> Answer
    fails Overflow {
  @busy.visits += 1
  for receipt in receipts { _ = @settle(receipt) }
  if @is_exact() {
    @end_gather()
  } else if not @slack().covers(request.change) {
    return :recall(@start_gather())
  }

  @make(request)
}

// Stops dealing until every allowance is back, and returns the offers that are out.
pub fn Coordinator.start_gather(edit self) -> List<Offer> {
  if @patience is none { @gathers += 1 }
  @patience = gather_patience
  @offers(_ => true)
}

// Takes the receipts that `start_gather` asked for. Another thread may have ended that gather
// already, so the total that this returns was exact at some time since it started.
pub fn Coordinator.finish_gather(edit self, receipts: [Receipt]) -> Int {
  for receipt in receipts { _ = @settle(receipt) }
  if @is_exact() { @end_gather() }
  @gathered_total
}

// Keeps the counter exact from its next gather on.
pub fn Coordinator.stop_dealing(edit self) { @is_closing = true }

fn Coordinator.end_gather(edit self) {
  @gathered_total = @busy.ledger.low
  @patience = none
}

// Takes in what a sealed stripe spent. A receipt that comes late or twice does nothing.
fn Coordinator.settle(edit self, receipt: Receipt) -> Bool {
  budget = @budget()
  edit seat = @seats.get(receipt.lane) else return false
  if seat.ticket != receipt.ticket or not seat.is_holding() { return false }

  Allowance { up, down } = seat.allowance
  @busy.ledger.settle(up + down, receipt.level)
  if seat.window.take() is some(window) { @busy.ledger.release_window(window) }
  seat.allowance = Allowance {}
  @busy.traffic.record(edit seat.activity, receipt.level - down, budget)
  true
}

fn Coordinator.offers(self, is_wanted: fn(Seat) -> Bool) -> List<Offer> {
  var offers = List<Offer>()
  for lane, seat in @seats {
    if seat.is_holding() and is_wanted(seat) {
      offers.push(Offer { lane: u8(lane), ticket: seat.ticket, allowance: seat.allowance })
    }
  }

  offers
}

fn Coordinator.make(edit self, request: Request) -> Answer fails Overflow {
  var crossing: Crossing? = none
  if @busy.ledger.room(@ceiling).covers(request.change) {
    @busy.ledger.shift(request.change)
  } else {
    @tally.move_to(@busy.ledger.low)
    crossing = @tally.change(request.change)
    @busy.ledger = Ledger.exactly(@tally.total)
    @ceiling = @tally.ceiling()
  }

  if @patience is some(left) { @patience = left.saturating_sub(1) }
  :changed(crossing, if @is_worth_dealing() { @deal(request) } else { none })
}

fn Coordinator.deal(edit self, request: Request) -> Offer? {
  if @seats.is_empty() {
    activity = @busy.traffic.newcomer(request.change, @busy.ledger.low, @threads)
    @seats = List.filled(@threads, Seat { activity })
  }

  budget = @budget()
  slack = @slack()
  is_near = @is_near()
  has_window = @deserves_window(@seats[request.lane], request.reads)
  edit seat = @seats[request.lane]
  edit ledger = @busy.ledger
  @busy.traffic.record(edit seat.activity, request.change, budget)
  @busy.traffic.age(edit seat.activity, ledger.low)
  seat.was_short = true

  // Threads that share a lane can come here while its allowance is out.
  if seat.is_holding() or @patience is not none or @is_closing { return none }

  // Windows are renewed one at a time, so the oldest has to cover two turns of allowances.
  is_windowed = not is_near and (has_window or ledger.has_windows())
  earned = seat.activity.suggest(if is_windowed { budget / 2 } else { budget }, @threads)
  free = max(budget - ledger.width(), 0)
  allowance = earned.at_most(slack).cut_to(free)
  seat.was_short = earned.up / 4 * 3 + earned.down / 4 * 3 > free
  if allowance == Allowance {} { return none }

  seat.ticket = @busy.visits
  seat.allowance = allowance
  ledger.deal(allowance)
  var offer = Offer { lane: request.lane, ticket: seat.ticket, allowance }
  if has_window {
    spare = min(free - allowance.up - allowance.down, ledger.room(@ceiling).down)
    window = ledger.hold_window(seat.activity.suggest_margin(spare))
    seat.window = window
    floor = ledger.floor(window)
    offer.window = Bounds { low: floor, high: min(floor.saturating_add(@max_spread), @ceiling) }
  }

  offer
}

fn Coordinator.deserves_window(self, seat: Seat, reads: u8) -> Bool {
  share = if reads >= eager_reads { 0.25 } else { seat.activity.share() }
  reads > 0 and share * F32(@budget()) > fewest_changes_for_window * @busy.traffic.typical()
}

fn Coordinator.is_in_the_way(self, seat: Seat, change: Change) -> Bool {
  seat.window is some(window) and not @busy.ledger.slack_in(window, @max_spread).covers(change)
}

fn Coordinator.slack(self) -> Allowance { @busy.ledger.slack(@max_spread, @ceiling) }

fn Coordinator.distance(self) -> Amount { @ceiling.saturating_sub(@busy.ledger.low) }

// Allowances to withdraw come out of the same budget as those to add, so that quick bounds close in
// from both sides as a milestone nears.
fn Coordinator.budget(self) -> Amount { min(@distance(), @max_spread) }

// Whether it's the distance to a milestone that limits the allowances, and not `max_spread`.
fn Coordinator.is_near(self) -> Bool { @distance() <= @max_spread }

fn Coordinator.is_worth_dealing(self) -> Bool {
  fewest_changes = if @is_near() { fewest_changes_near } else { fewest_changes_far }
  F32(@budget()) > fewest_changes * @busy.traffic.typical()
}
