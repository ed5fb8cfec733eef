# Notes

## Open questions
- **May a total go below zero?** SPEC.md mentions withdrawals, but no floor. It may, so a site that
  refunds only what was pledged has to check that itself.
- **Does a milestone fire again if withdrawals undo it, and the total then comes back?** No, since
  SPEC.md says "exactly once". A stretch goal stays unlocked.
- **How tight are quick bounds?** SPEC.md doesn't say. Bounds that reached all the way to a distant
  milestone would tell a reader little, so each counter is opened with a `max_spread`, and the
  allowances together stay within that as well as short of the milestone.
- **Must every allowance that runs out start a gather?** SPEC.md says so of the shares of the distance
  to a milestone, and those do. It has no `max_spread`, so where that's the limit, the thread hands
  in its own stripe and is topped up. Gathering there too made narrow spreads several times slower.
- **Must most additions be local however many threads there are?** SPEC.md sets no limit. But if
  milestones are only a few changes apart for each thread, allowances that stop short of one cover
  almost nothing. The counter then stays exact, and is slower. README.md says where that starts.
- **May a thread that's stopped on a change's last try slow its counter for good?** It does now: the
  counter stays exact, so every change visits the coordinator. About one change in a million has a
  last try. A cleanup would mend it, but a program that uses two `with`s in one `tasks.isolated`
  would stop building.
- **Should a milestone be told again if its thread is stopped before acting on it?** It isn't, since
  SPEC.md says "exactly once". Otherwise callers would have to confirm each one.

## Rules that must always hold
1. No addition or withdrawal is lost or counted twice.
2. Each milestone fires exactly once, on the first addition to its own counter that really reaches
   it, whatever is withdrawn before or after.
3. The allowances together are never enough to reach the next milestone unnoticed.
4. Quick bounds always contain the true total.
5. Most additions touch only their own thread's lock.
6. Allowances follow each thread's recent activity, and shrink to nothing near a milestone.
7. Other threads can't keep a call retrying, and one that stops between two locks holds nobody up.
8. If each `with` has an `id` of its own, no call reads or changes any counter but its own.

## Other rules that a user would notice
- `open` takes milestones in any order. It fails with `BadMilestone` if one is listed twice or isn't
  above the starting total, since no addition could be the first to reach it.
- A counter's milestones are fixed when it's opened.
- Reaching a milestone means a total at or above it. One addition may reach several, and is given
  them lowest first.
- A change that would take the exact total outside an Int fails with `Overflow`, and changes nothing.
- An amount can't be negative. Passing one is the caller's mistake, and panics.
- Two threads may act on their milestones out of order, since each does so after its `add` returns.
- A counter is also exact when it's new or `total` has just been read, until its next change, and
  while `max_spread` covers fewer than about six recent changes, which can take a thousand or two
  to notice.
- A counter is exact while a change makes its last try, or while it's being closed.
- When traffic moves to other threads, up to a fifth of the changes may visit the coordinator until
  the old shares have faded. An idle thread's allowance is taken back soon after others need it.
- If 64 or more threads only read while the total falls, there are spells in which as many as two
  fifths of their reads ask the coordinator.
- A thread holds an allowance only once it has changed or read the counter, so `report` shows nothing
  for the others. A gather takes every allowance back.
- Quick bounds may be the whole `max_spread` wide, even if only one thread uses the counter.
