// Decides when part of the way to a near milestone is kept back, to renew allowances from.
//
// Near a milestone, an allowance that runs out takes a gather. If that comes early, the shares went
// to the wrong threads, as they do when pledges come in bursts. Dealing it all again would soon
// take another gather, which costs every reader its window. So threads are then dealt half shares,
// and those are renewed from the rest without a gather.

must only panic explicitly

import ./stripe { Amount }

pub type Reserve { pub readonly is_kept: Bool = false }

pub fn Reserve.new() -> Reserve { Reserve {} }

// An allowance has run out and started a gather. That counts as early until the gather says not.
pub fn Reserve.note_run_out(edit self) { @is_kept = true }

// The total has moved between two gathers, and has this far to go. If it has come over a quarter of
// the whole way, the shares were about right.
pub fn Reserve.note_gather(edit self, from: Int, to: Int, to_go: Amount) {
  come = i128(to) - from
  if 4 * come > come + to_go { @is_kept = false }
}

// The way to each milestone begins with whole shares.
pub fn Reserve.note_milestone(edit self) { @is_kept = false }

// Returns what to deal to a thread that has earned this share.
pub fn Reserve.share(self, earned: F32) -> F32 {
  if @is_kept { earned / 2.0 } else { earned }
}

// A reserve lasts while over a quarter of the distance to the milestone is undealt.
pub fn Reserve.can_renew(self, undealt: Amount, distance: Amount) -> Bool {
  @is_kept and undealt > distance / 4
}
