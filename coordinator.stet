// Deals a counter's allowances and gathers them back. While none are out the counter is exact, and
// each change comes here.
//
// A thread is dealt an allowance only when it brings a change, so a gather skips idle threads.

must only panic explicitly

import ./activity { Activity, Threads, Traffic }
import ./stripe { Allowance, Amount, Bounds, Change, Offer, Receipt }
import ./tally { Crossing, Overflow, Tally }

// A request to seal an offer, in the lane that it was made to.
pub data Recall { lane: u8, offer: Offer }

// Either the change was made, perhaps with an allowance for later ones, or the caller has to seal
// some stripes and bring it again with their receipts.
pub type Answer = changed(Crossing?, Offer?) | recall(List<Recall>)

// An allowance has to cover this many typical changes to be worth dealing. It's more near a
// milestone, where running out takes a gather.
const fewest_changes_far: F32 = 1.0
const fewest_changes_near: F32 = 4.0

// A busy thread visits about once for each visit of every other. It counts as idle once they've
// each made this many without it.
const visits_until_idle = 8

// A gather keeps the counter exact for up to this many changes, while its thread gets back here.
const gather_patience = 16

// A thread that has visited lately. It holds no allowance if its offer's is nothing.
type Member { lane: u8, offer: Offer, activity: Activity }

fn Member.is_holding(self) -> Bool { @offer.allowance != Allowance {} }

pub type Coordinator {
  pub readonly tally: Tally,  // It leaves out what's been spent of the allowances that are out.
  pub readonly max_spread: Amount,
  pub readonly threads: Threads,
  pub readonly dealt: Allowance = Allowance {},  // All the allowances that are out.
  pub readonly gathers: Int = 0,
  pub readonly visits: Int = 0,  // Tickets are taken from this count.
  members: List<Member> = [],
  traffic: Traffic = Traffic.new(),
  gathered_total: Int = 0,  // The exact total when the last gather ended.
  patience: u8? = none,     // Nothing is dealt while there's a gather, and this counts it down.
  is_closing: Bool = false,
}

pub fn Coordinator.new(take tally: Tally, max_spread: Amount, threads: Threads) -> Coordinator {
  Coordinator { tally, max_spread, threads }
}

pub fn Coordinator.is_exact(self) -> Bool { @dealt == Allowance {} }

pub fn Coordinator.bounds(self) -> Bounds {
  Bounds { low: @tally.total - @dealt.down, high: @tally.total + @dealt.up }
}

pub fn Coordinator.allowances(self) -> List<Allowance> {
  List.filled_by(@threads, lane => {
    @members.first_where(member => member.lane == lane)?.offer.allowance else Allowance {}
  })
}

// Takes in what a sealed stripe spent. A receipt that comes late or twice does nothing.
pub fn Coordinator.settle(edit self, receipt: Receipt) -> Bool {
  budget = @budget()
  edit member = @members.first_where(each => each.offer.ticket == receipt.ticket) else return false
  if not member.is_holding() { return false }

  Allowance { up, down } = member.offer.allowance
  net = receipt.level - down
  @tally.drift(net)
  @dealt = Allowance { up: @dealt.up - up, down: @dealt.down - down }
  member.offer.allowance = Allowance {}
  @traffic.record(edit member.activity, net, budget)
  true
}

// Makes a change, unless some stripes have to be gathered first. `own` is the receipt of the stripe
// that couldn't take it.
pub fn Coordinator.submit(edit self, lane: u8, own: Receipt, change: Change) -> Answer
    fails Overflow {
  @visits += 1
  @traffic.note_size(change)
  has_run_out = @settle(own)
  if @is_exact() {
    if @patience == 0 { @end_gather() }
  } else if not @fits(change) or @is_near() and (has_run_out or @is_at_line()) {
    return :recall(@start_gather())
  } else if @members.any(member => member.is_holding() and @is_idle(member)) {
    return :recall(@recalls(member => @is_idle(member)))
  }

  @make(lane, change)
}

// Brings a change again, with the receipts that were asked for.
pub fn Coordinator.resubmit(edit self, lane: u8, receipts: [Receipt], change: Change) -> Answer
    fails Overflow {
  @visits += 1
  for receipt in receipts { _ = @settle(receipt) }
  if @is_exact() { @end_gather() } else if not @fits(change) { return :recall(@start_gather()) }

  @make(lane, change)
}

// Stops dealing until every allowance is back, and returns those that are out.
pub fn Coordinator.start_gather(edit self) -> List<Recall> {
  if @patience is none { @gathers += 1 }
  @patience = gather_patience
  @recalls(_ => true)
}

// Takes the receipts that `start_gather` asked for. Another thread may have ended that gather
// already, so the total that this returns was exact at some time since it started.
pub fn Coordinator.finish_gather(edit self, receipts: [Receipt]) -> Int {
  for receipt in receipts { _ = @settle(receipt) }
  if @is_exact() { @end_gather() }
  @gathered_total
}

// Keeps the counter exact from its next gather on.
pub fn Coordinator.stop_dealing(edit self) { @is_closing = true }

fn Coordinator.end_gather(edit self) {
  @gathered_total = @tally.total
  @patience = none
}

fn Coordinator.recalls(self, is_wanted: fn(Member) -> Bool) -> List<Recall> {
  var recalls = List<Recall>()
  for member in @members {
    if member.is_holding() and is_wanted(member) {
      recalls.push(Recall { lane: member.lane, offer: member.offer })
    }
  }

  recalls
}

fn Coordinator.make(edit self, lane: u8, change: Change) -> Answer fails Overflow {
  crossing = @tally.change(change)
  if @patience is some(left) { @patience = left.saturating_sub(1) }
  :changed(crossing, if @is_at_line() { none } else { @deal(lane, change) })
}

fn Coordinator.deal(edit self, lane: u8, change: Change) -> Offer? {
  budget = @budget()
  fewest_changes = if @is_near() { fewest_changes_near } else { fewest_changes_far }
  at = @join(lane, change)
  edit member = @members[at]
  @traffic.record(edit member.activity, change, budget)
  @traffic.age(edit member.activity)

  // Threads that share a lane can come here while its allowance is out.
  if member.is_holding() { return none }
  member.offer.ticket = @visits
  if @patience is not none or @is_closing { return none }

  wanted = member.activity.suggest(budget, @threads)
  free = budget - @dealt.up - @dealt.down
  allowance = cut_down(wanted, free)
  if F32(allowance.up + allowance.down) <= fewest_changes * @traffic.typical { return none }

  member.offer.allowance = allowance
  @dealt = Allowance { up: @dealt.up + allowance.up, down: @dealt.down + allowance.down }
  member.offer
}

// Returns the place of a lane's member. Before it adds one, it forgets those that have gone idle.
fn Coordinator.join(edit self, lane: u8, change: Change) -> Size {
  if @members.find_where(member => member.lane == lane) is some(at) { return at }

  oldest = @oldest_busy_ticket()
  @members.retain(member => member.is_holding() or member.offer.ticket >= oldest)
  offer = Offer { ticket: @visits, allowance: Allowance {} }
  @members.push(Member { lane, offer, activity: @traffic.newcomer(change, @threads) })
  @members.size - 1
}

fn Coordinator.is_idle(self, member: Member) -> Bool { member.offer.ticket < @oldest_busy_ticket() }

fn Coordinator.oldest_busy_ticket(self) -> Int { @visits - visits_until_idle * @members.size }

// Allowances to withdraw come out of the same budget as those to add, so that quick bounds close in
// from both sides as a milestone nears.
fn Coordinator.budget(self) -> Amount { Int(min(@tally.room(), @max_spread)) }

// Whether it's the distance to a milestone that limits the allowances, and not `max_spread`.
fn Coordinator.is_near(self) -> Bool { @tally.room() <= @max_spread }

fn Coordinator.is_at_line(self) -> Bool { F32(@budget()) <= fewest_changes_near * @traffic.typical }

// Whether the allowances that are out would still be safe after a change.
fn Coordinator.fits(self, change: Change) -> Bool {
  @dealt.up + @dealt.down <= @tally.room_after(change)
}

// Takes what's too much from the larger direction first.
fn cut_down(wanted: Allowance, free: Amount) -> Allowance {
  if wanted.up >= wanted.down {
    down = min(wanted.down, free / 2)
    Allowance { up: min(wanted.up, free - down), down }
  } else {
    up = min(wanted.up, free / 2)
    Allowance { up, down: min(wanted.down, free - up) }
  }
}
