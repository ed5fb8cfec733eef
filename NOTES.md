# Notes

## Rules that must always hold
1. No addition or withdrawal is lost or counted twice.
2. Unless it's dropped first, each milestone fires exactly once, on the first addition to its own
   counter that really reaches it after it's given, whatever is withdrawn before or after. One that's
   dropped doesn't fire, unless it's announced again.
3. Allowances follow each thread's recent activity, and shrink to nothing near a milestone. Together
   they're never enough to reach it unnoticed.
4. However calls race, quick bounds contain the true total. They go below zero only while the total is
   below it, unless it has gone there more than ten times.
5. Most changes and reads touch only their own thread's lock, within the limits under Speed in
   README.md. That holds early in a campaign as well as later on, whichever threads make the refunds,
   and whether or not pledges come in bursts.
6. Other threads can't keep a call retrying, and one that stops between two locks holds nobody up.
7. If each `with` has an `id` of its own, no call reads or changes any counter but its own.
8. However calls race, a revision is made whole or not at all.
9. A listing's fired milestones are just those that additions have fired, once each, with the same
   totals.
10. Reading never makes an exact counter's bounds wider.

## Other rules that a user would notice
- Reaching a milestone means a total at or above it. One addition may reach several, and is given
  them lowest first.
- Two threads may act on their milestones out of order, since each does so after its `add` returns.
- A change that would take the exact total outside an Int fails with `Overflow`, and changes nothing.
- An amount can't be negative. Passing one is the caller's mistake, and panics.
- `open` names the lowest milestone that isn't above `start`, and only then the lowest repeated one.
- A revision takes a gather unless the counter is exact already, even if it's empty or refused.
  `report` counts that gather, but neither a revision nor a listing counts as a visit.
- A counter is exact until its first change, during a last try, and while it's being closed. It's also
  exact while `max_spread` covers fewer than about six recent changes, which can take a thousand or two
  to notice.
- A thread holds an allowance only once it has changed or read the counter, so `report` shows nothing
  for the others. Within `max_spread` of zero, its allowance toward zero is only a part of the way
  there, so `report` may show none to withdraw early in a campaign.
- When traffic moves to other threads, up to a fifth of the changes may visit the coordinator until
  the old shares have faded. An idle thread's allowance is taken back soon after others need it.
- Far from a milestone, a thread that only reads keeps asking the coordinator unless `max_spread`
  covers about 200 changes in all. If 64 or more threads only read while the total falls, there are
  spells in which as many as two fifths of their reads ask it.
- Quick bounds may be the whole `max_spread` wide, even if only one thread uses the counter.
