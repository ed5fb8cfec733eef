// The coordinator's guesses about speed: when dealing pays, what each thread should get, and which
// threads have gone idle.
//
// Nothing here can reach the books. The coordinator cuts whatever is proposed down to what's really
// free, so a bad guess costs only time.

must only panic explicitly

import ./activity { Activity, Plan, Threads, Traffic }
import ./reserve { Reserve }
import ./stripe { Allowance, Amount, Change }

// A budget has to cover this many typical changes to be worth dealing. Near a milestone it has to
// cover that many for each thread, since running out takes a gather.
const fewest_changes: F32 = 6.0

// Windows halve every thread's allowance. So a thread gets one only if its share covers this many
// changes, or if it reads very often. It's then judged as if it had at least `eager_share`.
const fewest_changes_for_window: F32 = 48.0
pub const eager_reads = 64
const eager_share: F32 = 0.25

// Making a plan takes half of a visit's time. So a thread whose share is steady is dealt this many
// more allowances by the same one.
pub const top_ups_per_plan = 15

// A share is a noisy estimate, so it counts as steady if it has moved by under one part in this
// many.
const steady_parts: F32 = 6.0

// A thread is short if less than this much of its share is free. A little less than all is usual
// while shares shift, and isn't worth a search for idle threads.
const enough_of_share: F32 = 0.75

// A busy thread visits about once for each visit of every other. It counts as idle once there have
// been this many for each thread without it.
pub const visits_until_idle = 4

// What the guesses go by, which is how a counter stands at one moment.
pub data Outlook {
  threads: Threads,
  low: Int,        // The least that the total can be.
  budget: Amount,  // What all the allowances together may span,
  free: Amount,    // and how much of that is undealt.
  is_near: Bool,   // Whether it's a milestone that limits the budget, and not `max_spread`.
  has_windows: Bool,
  reserve: Reserve,
  typical: F32,  // The size of a recent change.
}

pub fn Outlook.is_worth_dealing(self) -> Bool {
  sharers = if @is_near { @threads } else { 1 }
  F32(@budget) > fewest_changes * F32(sharers) * @typical
}

pub fn Outlook.deserves_window(self, earned: F32, reads: u8) -> Bool {
  // Near a milestone a window halves nothing, so a thread that only reads counts as an average one.
  least: F32 = if @is_near { 1.0 / F32(@threads) } else { 0.0 }
  share = max(least, if reads >= eager_reads { max(earned, eager_share) } else { earned })
  reads > 0 and share * F32(@budget) > fewest_changes_for_window * @typical
}

// How to deal to one thread, now and on its next few visits.
pub data Proposal { plan: Plan, top_ups: u8, is_short: Bool }

// Brings a thread's activity up to date, and makes it a plan in place of its last one.
pub fn Outlook.propose(
  self,
  traffic: Traffic,
  edit activity: Activity,
  last: Plan,
  reads: u8,
  is_refused: Bool,
) -> Proposal {
  is_fair_sample = traffic.is_fair_sample(activity)
  traffic.age(edit activity, @low)
  earned = activity.share(@threads)
  has_window = @deserves_window(earned, reads)
  share = @share(earned, has_window)

  is_steady = is_fair_sample and (share - last.share()).abs() < share / steady_parts
  is_short = is_refused or enough_of_share * share * F32(@budget) > F32(@free)
  Proposal {
    plan: activity.plan(share, @is_near, has_window),
    top_ups: if is_steady and not is_short { top_ups_per_plan } else { 0 },
    is_short,
  }
}

fn Outlook.share(self, earned: F32, has_window: Bool) -> F32 {
  if @is_near { return @reserve.share(earned) }

  // Windows are renewed one at a time, so the oldest has to cover two turns of allowances.
  if has_window or @has_windows { earned / 2.0 } else { earned }
}

// Returns a thread's part of the room to zero. If it took all, the next would have to gather.
//
// That room can be so much less than a budget that the plans never learn who uses it. So a thread
// that's heading there gets two even shares. Much more would be stranded when a burst ends.
pub fn share_to_zero(
  plan: Plan,
  room: Allowance,
  change: Change,
  is_below: Bool,
  threads: Threads,
) -> Allowance {
  is_heading_there = if is_below { change > 0 } else { change < 0 }
  part: F32 = if is_heading_there { min(2.0 / F32(threads), 0.5) } else { 0.0 }
  plan.share_of(room, at_least: part)
}

// Returns how far below the range a new window should start, out of what's spare.
//
// Near a milestone, each allowance to withdraw adds to the next thread's budget. So the later ones
// can need up to twice what's free, and one that's cut to nothing soon starts a gather.
pub fn margin(plan: Plan, free: Amount, spare: Amount) -> Amount {
  claim result <= spare

  plan.margin_of(min(free.saturating_add(free), spare))
}

// Whether to look for idle threads on behalf of one that was short. That reads every seat.
pub fn is_sweep_due(visits_since_sweep: Int, threads: Threads) -> Bool {
  visits_since_sweep > threads
}

// The times are counts of visits.
pub fn is_idle(last_dealt: Int, now: Int, threads: Threads) -> Bool {
  proved require now >= 0

  last_dealt < now - visits_until_idle * threads
}
