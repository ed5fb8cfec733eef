# Reviews

## 2027-01-07, at fc97b71
I found three bugs, all near zero. None loses a change, misses a milestone or gives bounds that leave
out the total.

### What I tried
- 40,000 runs of 5,000 changes against a plain counter, with reads, revisions, listings and stale
  handles. They had 1 to 256 threads, and amounts, spreads and totals up to the ends of Int. All agreed.
- 300 races of eight real threads that add, refund, read and revise while two of them close the
  counter. Each final total had just the changes that succeeded.
- A million milestones fired by one addition and a million more announced (70 ms), and 200,000 open
  counters (95 ms).
- Visits and gathers under 288 mixes of threads, spreads, refunds and readers, early and late in a
  campaign, and at cb88f46, before quick bounds stopped at zero. "Before" below means that commit.
- Dips below zero, and the gaps that README.md and NOTES.md name.

### Bugs
Each input is a list of calls made one after another, with no race.

**1. When one thread makes the refunds, a growing campaign's early reads and changes aren't cheap.**

Take 64 threads, and `open([100_000_000], max_spread: 100_000_000)`. For each i from 1 to 5,000,
thread 0 withdraws 10 if i is a multiple of 10, and otherwise the next of threads 1 to 63 adds 10.
After each change, thread `1 + 11 * i % 63` reads the bounds. The total rises steadily to 40,000.

- Right: about the cost of the same calls later in the campaign. README.md says "A campaign that
  grows hardly notices, and reads its bounds as cheaply at the start as later on", as do NOTES.md's
  rule 12 and the ticket. With `start: 50_000_000`, 63 reads ask the coordinator, and there's no
  gather. It was the same from 0 before.
- Seen: 1,029 reads ask the coordinator (`Counters.peek.calls`). If each thread reads after its own
  change instead, 1,676 of the changes visit and there are 37 gathers, against 64 and none later on.
  With 256 threads and 50,000 changes, 17,964 visit, against 261 before.

A total that hovers is also slower than README.md says. Open the same counter with a `start` of 1,000
for each thread, which is 100 changes each. Make 100,000 changes, where every second one is thread
0's refund, and have each thread read after its own change.

- Right: at most 5,000 changes visit. "At 100 changes for each thread, 19 changes in 20 are local."
- Seen: 7,932 with 16 threads, 30,208 with 64 and 50,311 with 256, against 20, 71 and 262 before.
  With 256 it's the same 50,311 if nobody reads, where README.md says that it's "soon local". With a
  `max_spread` of 10,000,000, all three are under 5,000.

**2. One brief dip leaves the low end negative, if refunds that nobody read came before it.**

Take four threads, and `open([1_000_000], 10_000)`. Call `add(0, 10)` and `withdraw(1, 10)`, 100 times
over. So far the total has never been negative. Then call `withdraw(1, 10)`, `total()`, which is -10,
and `add(0, 10)`. Now the threads take turns to add 10, and each reads after its addition.

- Right: no low end below zero. README.md says "After a brief dip, the low end stops at zero again as
  soon as the total is back", and allows 84 visits for that "once a total has been negative". NOTES.md
  excepts only a total that "then keeps running into zero". This one never does, and has had two
  visits from the dip through the first read.
- Seen: -87 to 2,819 at a total of 10, and -468 to 2,442 at 20. Of 1,000 reads, 506 have a negative
  low end. The worst is -2,339, and the last is at a total of 6,390. After 50 pairs in place of 100,
  none has.

**3. A read can end the exactness that follows `total`.** This one is small.

Open the counter of bug 2, and call `add(0, 10)` and `withdraw(1, 10)`, 50 times over. Then call
`total()`, `bounds(0)` and `bounds(0)`.

- Right: 0 to 0 both times. NOTES.md says that a counter is exact "just after `total` or a revision,
  until its next change".
- Seen: 0 to 0, and then 0 to 8,685, with no change between.

### Named gaps, for the owner to decide
README.md or NOTES.md allows each of these, but each could hurt a site.

- **One refund too many can spoil the low end long after the total is back.** With 16 threads and
  `open([10_000_000], 100_000)`, withdraw 5,000, which isn't refused. The threads then take turns to
  add 10 and read. Though the total only rises, 5,808 reads have a negative low end after it's back
  at zero. The last is -14,609, at a total of 58,420. README.md's count of visits allows that, but
  NOTES.md's "keeps running into zero" doesn't suggest it.
- **Two `with`s that share an `id` mix up their money, with no error.** I added 60 to the outer one's
  counter under the inner one. It went to the inner counter and took its milestone at 50, and the
  outer total stayed at 0.
- **A thread that's stopped on its last try slows a counter for good.** I left a hold as such a thread
  would, and all of the next 1,000 additions visited the coordinator. No field of `report` shows the
  hold, and no call clears it.

## 2027-01-07, a second review, at d6173fe
I found one bug in the cost of reads, and three small ones. None loses a change, misses a milestone or
gives wrong bounds. The code hasn't changed since the review above, so its bugs are still open.

### What I tried
That review mostly looked near zero, so I looked elsewhere.
- Visits and gathers under over 8,000 mixes of traffic, with bursts, waves of refunds, one busy thread,
  threads that only read, and amounts from 0 to billions. I checked the bounds at every read.
- README.md's figures under Speed, with other amounts and more reads. The benchmarks and the memory
  for a million counters agree with it.
- Real stops, by limits on CPU time and memory, inside additions, totals, reads, revisions and
  listings. No lock was left held, and I saw no revision half made.
- The package in an HTTP server on four cores, with 16 callers at once. Each milestone fired once.
- 12 million counters opened and closed by four threads, with no growth in memory, and 500,000
  milestones fired out of order (120 ms). Readers and listings didn't shut an adding thread out.

### Bugs
**1. If pledges come in bursts and a milestone is within `max_spread`, most reads can need the
coordinator.**

Take 256 threads, and `open([1_280_000], max_spread: 1_280_000)`, which is 500 changes for each
thread. For each i in `0..100_000`, call `add(i / 1000, 10)` and then `bounds(i)`, with no race. So one
thread at a time takes 1,000 pledges, and all of them take turns to read. At the end, the milestone is
still over 100 changes away for each thread.

- Right: most reads are local. README.md says that `bounds` "usually takes only that thread's lock, if
  the thread reads often and its share of `max_spread` covers 70 changes", and that it stays local
  "even for a thread that only reads". NOTES.md excepts only a falling total. With the milestone at
  200,000,000, 4,312 of these reads ask the coordinator, and there are 786 visits and no gather.
- Seen: 63,274 of the 100,000 reads ask the coordinator (`Counters.peek.calls`), and `report` has
  57,460 visits and 263 gathers. Without the reads, it has 446 and 99. With 64 threads, 320,000 for both
  numbers and 25,000 additions, it's 5,494 reads and 65 gathers, against 1,072 and none. The additions
  themselves stay local. It's much the same from a `start` of 100,000,000, and at cb88f46, so it isn't
  one of the bugs near zero.

**2. A large `thread` panics.**

Call `add(1_300_000_000_000_000_000, 1)` with that number in an Int, as a site might if it picked a
stripe by a 64-bit id or a hash.

- Right: it adds 1. README.md says "`thread` is any number from 0, and wraps around".
- Seen: a panic, "not a valid Size". 2^56 works, and 2^56 + 1 doesn't. Only the signature shows that.

**3. With more than 192 threads, a local addition can wait for another counter's coordinator.**

Take `for_threads(256, …)`, and open two counters. Give the second 10^15 as its `start` and its
`max_spread`, and add 1 to it from each thread, so that all have allowances. For two seconds, have one
real thread announce and drop 2,000,000 milestones on the first counter, while another times
`add(thread, 1)` on the second, for each `thread` in turn.

- Right: no addition waits, since none visits a coordinator. README.md says that each thread spends
  its allowance "under a lock of its own", and that just "changes that need the coordinator" wait.
- Seen: 32 of thread 0's additions took over 3 ms, and no other thread's did. It's the same with 193
  threads if the revised counter is the 64th to be opened, and doesn't happen with 192.

**4. Two of README.md's limits on visits are too low with many threads.**

In both cases, the threads take random turns, with no race.

- Take 256 threads, with 11,520,000 as `max_spread` and between milestones, and make 1,280,000
  additions of 5 to 175. That takes 35,432 visits. If one in 100 is 60 times as large, README.md says
  "up to three times the visits". Seen: 200,508, or 125,657 if the gap and the spread grow to keep 500
  changes for each thread.
- Take 64 threads and `open([], 6400)`. Add 10, 100,000 times, and have a random thread read after
  each. The table allows 12 changes in 100 to visit, and doesn't say that reads must be rare. Seen:
  18,759 of the additions visit.

### Named gaps, for the owner to decide
- **A real stop does slow a counter for good.** The review above only imitated one. I had three threads
  add while a fourth kept revising, and stopped each 100 times by a CPU limit. Of 40 counters, 8 were
  left with every change visiting the coordinator. When the fourth added, read bounds or took totals
  instead, none of 120 was.
- **A stopped `add` may have been made, and a site that tries it again counts the pledge twice.** Under
  a memory limit of 1 MB, an addition that reached a million milestones was stopped, and the total had
  its amount. README.md warns that a milestone may be missed then, but says nothing of the amount.
