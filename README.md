# milestones
This package has counters that many threads can add to at once, usually without waiting for each
other. A counter still tells the one addition that reaches each milestone, such as the pledge that
unlocks a stretch goal. Readers choose between the exact total and quick bounds that contain it.

## An example
In a new folder, run `stet new . tool empty` and `stet add PATH/TO/THIS/FOLDER local/milestones`. The
package needs no grants. Save this as src/main.stet.

```stet
import cores
import tasks
import local/milestones

fn main() {
  with milestones.Counters = milestones.for_threads(4, id: tasks.Notify.new()) {
    raised = milestones.open([50_000, 100_000], max_spread: 10_000)
    for day in 1..=2 {
      cores.each(4, thread => {
        for _ in 0..5000 {
          if raised.add(thread, 3) is some(crossing) {
            for goal in crossing.milestones {
              Console.print("Day {day} reached {goal}, at {crossing.total}.")
            }
          }
        }
      })
    }

    raised.withdraw(0, 500)
    bounds = raised.bounds(0)
    total = raised.total()
    Console.print("After a refund, the total is {total}.")
    Console.print("The quick bounds contain it: {bounds.low <= total <= bounds.high}")
    Console.print("They're at most 10000 apart: {bounds.high - bounds.low <= 10_000}")
  }
}
```

However the threads race, `stet run src/main.stet` prints this.

```text
Day 1 reached 50000, at 50001.
Day 2 reached 100000, at 100002.
After a refund, the total is 119500.
The quick bounds contain it: true
They're at most 10000 apart: true
```

## The calls
| Call | What it does |
|-|-|
| `for_threads(n, id)` | Makes the locks for 1 to 256 threads, which any number of counters share. Put its `with` around the call that starts the threads. |
| `open(milestones, max_spread, start = 0)` | Returns a `Counter`, which any thread can copy. Milestones may be in any order. It fails with `BadMilestone` if one is repeated or isn't above `start`. |
| `add(thread, amount)` | Adds, and returns any milestones that this reached, with the exact total. |
| `withdraw(thread, amount)` | Subtracts. A milestone never fires twice, even if the total falls below it and comes back. |
| `bounds(thread)` | Returns a range that contains the total, and is at most `max_spread` wide. After `total` or `revise`, it's exact until the next change. |
| `total()` | Returns the exact total. That interrupts the other threads, so use `bounds` for frequent reads. |
| `revise(announce = [], drop = [])` | Announces some milestones and drops others, all at one moment, and returns the exact total then. It interrupts as `total` does. |
| `listing()` | Returns the `pending` milestones, lowest first, and the `fired` ones in the order that they fired. Each of those has its `milestone`, the `amount` that reached it and the exact `total` just after. |
| `report()` | Returns the next milestone, and figures for tuning (see How it works). |
| `close()` | Returns the final total and frees the counter. Later calls fail with `Closed`. |

## What every site needs to know
- **`thread` is any Int from 0 to 2^63 - 1.** It wraps around, so it may be an id or a hash. Threads
  that land on the same number are slower, but just as exact. A negative one panics.
- **`max_spread` trades tight bounds for speed.** Allow at least a few hundred typical amounts for
  each thread that's running at once. At 0, the counter is always exact.
- **Use a counter only under the `with` that it was opened in.** Under another, even one inside its
  own, each call panics and changes nothing.
- **Call `for_threads` for each `with`, with a new `id`.** The package can't tell two apart if they
  have the same `id` and number of threads, or copies of one result. A call under the wrong one may
  then read, change or close another counter, or take its milestones, with no error.
- **Only one addition hears of a milestone.** If a panic or a limit stops that thread before it has
  acted, look in `listing().fired`, which has the milestone by the time that `add` returns. Don't go
  by `report().next_milestone`, since a number below it may have been dropped, and one above it may
  have fired.
- **An addition whose thread is stopped may already have been made,** so trying it again can count a
  pledge twice.
- **Nothing is saved.** After a restart, open the counter with your stored total as `start`, and the
  milestones that haven't fired.

### The low end of quick bounds
**The low end is below zero only while the total is, unless the total has gone below zero more than
ten times.** So a site can print it as "at least this much raised". That holds for every thread,
however deep or long a dip is, and however calls race. A negative `start` counts as one of those
times, and the count begins again once the total has risen to about twice `max_spread`. The low end
may be exactly zero, and may fall from one read to the next.

A withdrawal of more than has been added isn't refused, so make a refund only after its pledge's `add`
has returned.

### Revising the milestones
Any thread can revise a counter while the others carry on, and every handle keeps working. To move a
goal from 500 to 800, call `raised.revise(announce: [800], drop: [500])`. Each list may be in any
order, or empty. A revision fires nothing, and leaves the total alone. It's made whole or not at all,
even if its thread is stopped, and revisions that race take effect one after another.

A milestone is pending from when it's given until it fires or is dropped. A dropped number may be
announced again, and after withdrawals a new one may lie below one that has fired. If any number is at
fault, the revision fails with a `BadRevision`, which can be printed. That has the lowest such number,
and the first of these reasons that fits it.

| Reason | The number |
|-|-|
| `:listed_twice(n)` | Is listed twice, in one list or across both. |
| `:fired(n)` | Has fired, even if withdrawals have since taken the total below it. |
| `:not_pending(n)` | Is to be dropped, but isn't pending. |
| `:already_pending(n)` | Is to be announced, but is pending already. |
| `:reached(n)` | Is to be announced, but isn't above the exact total. |

## How it works
A counter's *coordinator* deals out the distance to the next milestone as *allowances*, mostly to the
threads that have been busy. Each thread spends its allowance in its own *stripe* of the counter,
under its own lock, and such a change is *local*. A change that doesn't fit makes a *visit* to the
coordinator. That may take a *gather*, which recalls every allowance to learn the exact total. `total`
and `revise` gather too, but `listing` recalls nothing. `report` gives the allowances, and counts the
visits and gathers.

While a milestone is farther off than `max_spread`, that much is dealt at a time, and a thread that
runs out is topped up without a gather. Closer in, running out takes a gather. If that comes early,
the next allowances are half shares, which are renewed from a *reserve* without one. For the last few
changes there are no allowances, so the counter is *exact* and every change is a visit.

A change or a revision retries if another thread finishes its gather first and deals again. After
eight retries it stops all dealing until it has its answer, so the ninth is its *last try*.

## What's proved
A call holds one lock at a time, so however threads interleave, a counter goes through a list of
locked steps. The proofs come in three layers.

**These hold for one counter, after any list of steps** (proved.stet and runs.stet).
- No change is lost or counted twice.
- Each milestone fires at most once, on the addition that carried the total to it. The total never
  reaches one that's pending, and nor could all the allowances together.
- A revision is judged by the true total. It's made whole if no number is at fault. Otherwise none
  of it is, and the refusal has the lowest such number and its first reason.
- A listing has just the milestones that additions were told of, in that order, with their amounts and
  totals. Its pending ones are all the others that were given and not dropped since, lowest first.
- Quick bounds contain the total, and are at most `max_spread` wide. They go below zero only while the
  total is there, unless it has gone there more than ten times. That the count begins again is only
  tested.
- An exact counter takes any change that doesn't overflow. It stays exact until it's brought one,
  unless a reader has just handed in the last allowance itself.
- A stripe takes any change that's within what's left of its allowance, without allocating.
- If an allowance runs out while it's a milestone that limits them, all the others are recalled, unless
  over a quarter of the way there is in reserve. When a reserve is kept is only tested.
- If a gather's thread doesn't come back, later changes take the gather over. How soon is only tested.

**These hold for calls of several steps,** whatever other threads do between them (calls.stet).
- An exact total is one that the counter really had during the call.
- A last try gets an answer, and needs no retry.
- Closing gives the true total, and leaves no stripe that could take another change.

**These hold for the public calls and the locks** (milestones.stet, routes.stet, lanes.stet and
slots.stet).
- A change or a revision that succeeds is made once, and returns what the stripe or the coordinator
  answered. It retries at most nine times. Once it's told that it has been made, it doesn't fail.
- Each call goes to its own counter's locks, and leaves the other open counters there alone. `add`,
  `withdraw` and `bounds` start at their own thread's lock, and a listing only reads its coordinator.
- Under a `with` that has another `id`, a call can't succeed, or read or change any counter.
- `open`'s check refuses only a milestone that's repeated or already reached. Its pool doesn't give
  out a place that's in use, as long as each is freed only once.

No sum or index in the package panics, short of a count that passes 2^63.

### Where the proofs stop
- **No proof joins the layers.** calls.stet writes out the steps of `total`, `close` and a last try
  for itself. The real calls are proved to ask for those in the same order, but a reader has to
  compare the two.
- **The code that takes each step under its lock (lanes.stet) is proved only in part.** It's only
  tested that a stripe gets the allowance that it was dealt, that closing and a last try really stop
  the dealing, that a change that fails hasn't been made, and that `open` leaves the other counters
  alone.
- **The proofs are about calls that return.** Nine explicit panics check the package's bookkeeping at
  run time, and nothing proves that they can't happen. A counter's `with` is checked on every call.
- **The runtime's locks are assumed to work,** and no thread to be stopped while it edits under one.

## What's only tested
- The calls work from end to end. They succeed on an open counter, a closed one stays closed, a refusal
  reaches its caller, and `report` is right. Simulated races are compared with a plain counter, and
  scripts race up to 256 real threads.
- A call under the wrong `with` ends in a panic.
- Reads that race `total` or `revise` leave the counter exact.
- Allowances follow recent activity, and shrink to nothing at a milestone.
- Dealing starts again after a revision, a last try, or a gather whose thread has stopped. If a thread
  stops on its last try, the answers stay right.
- Revisions stay quick, and most changes and reads stay local, within the limits below.

## Speed
While allowances cover many changes, four threads run about three times as fast as they would behind
one lock. A counter that stays exact or nearly so, because it hovers at a milestone or its `max_spread`
is small, is slower than one lock. bench/README.md has the measurements.

A counter takes about 300 bytes, 8 for each milestone, and up to 112 for each thread. A milestone
takes 24 more once it has fired, and a place in a hash set too if any has fired out of order.

Firing 100,000 milestones, with a revision after each, takes about 50 ms. A revision shifts the pending
milestones above its lowest number, which takes about 15 µs for 100,000. A listing copies every
milestone, in about 1 ms for 100,000, and visits wait for that.

### When changes stop being local
A thread's allowance is a share of the distance to the next milestone, or of `max_spread` if that's
less. Here's the most of each 100 changes that visit the coordinator, when 4 to 256 threads take random
turns at adding similar amounts, and read after every tenth. More reads can mean more visits.

| Changes for each thread | 2 | 10 | 20 | 100 | 500 |
|-|-:|-:|-:|-:|-:|
| Between two milestones | 100 | 80 | 50 | 14 | 3 |
| In `max_spread`, far from a milestone | 45 | 12 | 7 | 4 | 2 |

- **Most changes stay local only if milestones are at least 20 changes apart for each thread,** and
  below about 5 hardly any do. For $90 pledges and milestones $100,000 apart, that's up to about 55
  threads. Near a milestone even idle threads count, so don't ask for more than you have.
- With milestones thousands of changes apart, over 98% are local for up to 16 threads, under even,
  skewed or bursty traffic, and with withdrawals. When traffic moves to other threads or turns to
  refunds, over 75% are for up to 256, unless the total hovers near zero.
- A read is usually local if its thread reads often and its share covers 70 changes. Under a wide
  `max_spread`, that holds even for a thread that only reads.
- When pledges come in bursts of any length, at least 19 changes in 20 and 4 reads in 5 are local while
  a goal comes from 300 changes for each thread to 100.
- If one pledge in 100 is 60 times the usual size, expect up to three times the visits between
  milestones. A read may then need a share that covers 70 of the large ones.

### Near zero
Allowances stop short of zero, so a change that may cross it takes a gather. **At 100 changes for each
thread from zero, 19 changes in 20 are local,** whichever threads make the refunds. A campaign that
grows soon gets there. If one of 256 threads makes a refund for every nine pledges, the first 50,000
changes take fewer than 2,500 visits and gathers, with a read after each.

**A total that hovers closer than that while its bounds are read is slower,** on either side of zero.
When it's n changes for each thread away, and the threads take random turns and read after their own
changes, expect up to 2 / (n + 1) visits for each change, or 1 in 20 if that's more. With 16 threads, a
campaign that starts at 0 and is half refunds takes under 1,000 visits on average for its first 3,000
changes, and up to about 2,200.

That cost soon ends if nobody reads the bounds, and the next read may then take a gather. It also ends
soon after the total has gone below zero more than ten times while it's being read.

### Threads that hold others up
- **With more than 192 threads, a thread may share its lock with a coordinator.** Its local changes can
  then wait for work on another counter.
- **A gather waits for any thread that the system has paused inside its own lock,** which slows
  programs with more threads than cores.
- **A thread that's stopped on its last try can slow a counter for good.** The counter may stay exact,
  though its answers stay right. About one change in a million has a last try, and one revision in a
  thousand while other threads add as fast as they can.

## Working on the package
`stet prove --thorough` proves the claims, and `stet test --thorough --scripts` runs every test.
`stet run demo/main.stet` plays out a campaign. NOTES.md has the rules that a change has to keep.

- **tests/** has tests of the package as a whole, on simulated threads, so a failure repeats exactly.
  A module's own tests are beside it.
- **test/** has scripts, which run only with `--scripts`. They race and time real threads, and
  callers.sh checks the example above in a new program.
