# milestones
Counters that many threads add to at once, and that tell the one addition that reaches each
milestone, such as the pledge that unlocks a stretch goal.

The distance to the next milestone is dealt out as allowances, which each thread spends under a lock
of its own. When one runs out, a coordinator gathers the stripes and deals again, mostly to the
threads that have been busy. Allowances shrink as the milestone nears, and for the last few changes
there are none: the coordinator takes each change itself. While a milestone is farther off than the
counter's `max_spread`, the distance is paid out that much at a time, and a thread that runs out is
topped up without a gather. Closer in, if an allowance runs out early, the next ones are half shares,
which are topped up in the same way from what's kept in reserve.

Add the package with `stet add PATH/TO/THIS/FOLDER local/milestones`. It needs no grants.

```stet
import cores
import tasks
import local/milestones

fn main() {
  with milestones.Counters = milestones.for_threads(4, id: tasks.Notify.new()) {
    raised = milestones.open([50_000, 100_000], max_spread: 10_000)
    cores.each(4, thread => {
      for _ in 0..10_000 {
        if raised.add(thread, 3) is some(crossing) {
          for goal in crossing.milestones { Console.print("reached {goal}") }
        }
      }
    })

    bounds = raised.bounds(0)
    Console.print("{raised.total()} is between {bounds.low} and {bounds.high}")
  }
}
```

| Call | What it does |
|-|-|
| `for_threads(n, id)` | Makes the locks for 1 to 256 threads, which any number of counters share. Pass `tasks.Notify.new()` as the `id`. Put its `with` around the call that starts the threads. |
| `open(milestones, max_spread, start = 0)` | Returns a `Counter`, a handle that any thread can copy. |
| `add(thread, amount)` | Adds, and returns the milestones that this reached, if any, with the exact total. |
| `withdraw(thread, amount)` | Subtracts. A milestone that has fired never fires again, even if the total falls below it and comes back. |
| `bounds(thread)` | Returns a range that contains the total, and is at most `max_spread` wide. Its low end stops at zero, as described below. It usually takes only that thread's lock, if the thread reads often and its share covers 70 changes. That's a share of `max_spread`, or of the distance to the next milestone if that's less. Otherwise it asks the coordinator. After `total` or `revise`, it's exact until the next change. |
| `total()` | Returns the exact total. That takes a gather, so use `bounds` for frequent reads. |
| `revise(announce = [], drop = [])` | Announces some milestones and drops others, all at one moment, and returns the exact total then. Like `total`, it takes a gather. |
| `listing()` | Returns the `pending` milestones, lowest first, and the `fired` ones in the order that they fired. Each of those has its `milestone`, the `amount` of the addition that reached it and the exact `total` just after. It takes no gather, and recalls no allowance. |
| `report()` | Returns the next milestone, the allowances, and how often the coordinator was needed. |
| `close()` | Returns the final total and frees the counter. Later calls fail with `Closed`. |

- **`thread`** is any Int from 0 to 2^63 - 1, and wraps around, so it may be an id or a hash. A
  negative one panics. Threads that share a stripe are slower, but just as exact.
- **`max_spread`** trades tight bounds for speed. Allow at least a few hundred typical amounts for
  each thread that's running at once. At 0, the counter is always exact.
- **Use a counter only under the `with` that it was opened in.** Under another, each call panics
  and changes nothing. That includes a `with` inside its own.
- **Give each `with` one new `id`,** by calling `for_threads` for it as above. The package can't tell
  two apart if they're given the same `id` and number of threads, or copies of one result of
  `for_threads`. A call under the wrong one may then read, change or close another counter, with no
  error. An addition there takes that counter's milestones, so its own additions never hear of them.
- **Only one addition hears of a milestone.** If a panic or a limit stops that thread before it has
  acted, no other is told. **To find a goal that you missed, look in `listing().fired`.** It's there
  by the time its addition returns. Don't go by `report().next_milestone`, since a number below that
  may have been dropped, and one above it may have fired.
- **A stopped thread can slow a counter for good.** If a panic or a limit stops a thread on the last
  try of a change or a revision, that counter may stay exact, so that every change visits the
  coordinator. Its answers stay right. Only a call that has been retried eight times has a last try.
  That's about one change in a million, and one revision in a thousand while other threads add as
  fast as they can.
- **Nothing is saved.** After a restart, open the counter with your stored total as `start`, and the
  milestones that haven't fired.

demo/main.stet plays out a campaign: `stet build demo/main.stet -o tmp/demo && tmp/demo`.

## The low end of quick bounds
**The low end is below zero only while the total is, unless the total has gone below zero more than
ten times.** So a site can print it as "at least this much raised". That holds for every thread, from
the moment that the counter is opened, however deep or long a dip is, and however pledges and refunds
race. It may be exactly zero, and may fall from one read to the next.

A negative `start` counts as one of those times. The count begins again once the total has risen to
about twice `max_spread`.

The bounds always contain the total, and a withdrawal of more than has been added isn't refused. So
make a refund only after its pledge's `add` has returned.

## Revising the milestones
Any thread can announce, move or drop a goal while the others carry on, and every handle keeps
working. To move one from 500 to 800, call `raised.revise(announce: [800], drop: [500])`. Each list
may be in any order, or empty. A revision fires nothing, and leaves the total alone. It's made whole
or not at all, even if its thread is stopped, and revisions that race take effect one after another.

A milestone is pending from when it's given until it fires or is dropped. If any number is at fault,
the revision fails with a `BadRevision`, which can be printed. That has the lowest such number, and
the first of these reasons that fits it.

| Reason | The number |
|-|-|
| `:listed_twice(n)` | Is listed twice, in one list or across both. |
| `:fired(n)` | Has fired, even if withdrawals have since taken the total below it. |
| `:not_pending(n)` | Is to be dropped, but isn't pending. |
| `:already_pending(n)` | Is to be announced, but is pending already. |
| `:reached(n)` | Is to be announced, but isn't above the exact total. |

A dropped number may be announced again. After withdrawals, a new milestone may lie below one that
has fired, and it fires like any other.

## Speed
These are from a four-core virtual machine, where runs vary by a third or so.

bench/campaign.stet makes 50 million changes of about $90 to 1,000 counters, four fifths of them to
one, and reads the bounds after every tenth. Here are its seconds and peak memory.

| `max_spread` | 4 threads | 16 threads | 64 threads |
|-|-:|-:|-:|
| $1,000 | 6.9 | 7.3 | 8.3 |
| $10,000 | 1.6 | 1.7 | 2.6 |
| $100,000 | 0.9 | 0.9 | 1.4 |
| $1,000,000 | 0.9 | 0.9 | 1.2 |
| Memory | 2.7 MB | 5.7 MB | 16 MB |

A counter takes about 300 bytes, 8 for each milestone, and up to 112 for each thread. A milestone
takes 24 more once it has fired, and a place in a hash set too if any has fired out of order. The
rest of that memory is mostly the threads' own.

bench/main.stet has four threads change one counter as fast as they can. These are nanoseconds for
each change, over all the threads.

| Load | A total behind one lock | This package |
|-|-:|-:|
| 20 milestones | 52 | 14 |
| The same, with a tenth of the changes withdrawals | 52 | 15 |
| 2,000 milestones, about 4,000 additions apart | 54 | 20 |
| A `max_spread` of about 20 additions | 47 | 75 |
| Hovering at a milestone, or `max_spread` 0 | 52 | 180 |

So it pays while allowances cover many changes. A counter that stays exact or nearly so, because it
hovers at a milestone or its `max_spread` is small, is slower than a single lock.

Revisions stay quick as fired milestones pile up: firing 100,000, with a revision after each, takes
about 50 ms. A revision does shift the pending milestones above its lowest number, which takes about
15 µs for 100,000 of them. A listing copies every milestone, in about 1 ms for 100,000 fired, and
changes that need the coordinator wait for that.

### When changes stop being local
Each thread's allowance is a share of the distance to the next milestone, or of `max_spread` if
that's less. So what matters is how many typical changes that leaves for each thread. Here's the most
of each 100 changes that visit the coordinator, when 4 to 256 threads take random turns at adding
amounts of a similar size, and read after every tenth. More reads can mean more visits.

| Changes for each thread | 2 | 10 | 20 | 100 | 500 |
|-|-:|-:|-:|-:|-:|
| Between two milestones | 100 | 80 | 50 | 14 | 3 |
| In `max_spread`, far from a milestone | 45 | 12 | 7 | 4 | 2 |

**Most changes stay local only if milestones are at least 20 changes apart for each thread,** and
below about 5 hardly any do. For $90 pledges and milestones $100,000 apart, that's up to about 55
threads. Near a milestone even idle threads count, so don't ask `for_threads` for more than you
have. The answers are just as exact either way.

Bursts of pledges to one thread at a time stay local too. While a goal comes from 300 changes for each
thread to 100, at least 19 changes in 20 and 4 reads in 5 are local, however long the bursts are.

A few very large amounts cost more than their number suggests. If one pledge in 100 is 60 times the
usual size, expect up to three times the visits between milestones. Quick bounds may then need a
share that covers 70 of the large ones.

### Near zero
Allowances stop short of zero, so a change that may cross it takes a gather. **At 100 changes for each
thread from zero, 19 changes in 20 are local,** whichever threads make the refunds. A campaign that
grows soon gets there. If one of 256 threads makes a refund for every nine pledges, its first 50,000
changes take fewer than 2,500 visits and gathers, with a read after each.

**A total that hovers closer than that while its bounds are read is slower,** on either side of zero.
When it's n changes for each thread away, and the threads take random turns and read after their own
changes, expect up to 2 / (n + 1) visits for each change, or 1 in 20 if that's more. So a campaign that
starts at 0 and is half refunds isn't local. With 16 threads, its first 3,000 changes take under 1,000
visits on average, and up to about 2,200 if it happens to stay close.

That cost soon ends if nobody reads the bounds, and the next read may then take a gather. It also ends
soon after the total has gone below zero more than ten times while it's being read.

## What's proved
A call holds one lock at a time, so however threads interleave, a counter goes through a list of
locked steps. The proofs come in three layers.

**One counter, for any list of steps** (proved.stet and runs.stet). These run the real stripes and
coordinator, with threads that may be paused for any length of time.
- No change is lost or counted twice.
- Each milestone fires at most once, on the addition that carried the total to it, and the total
  never reaches one that's still pending.
- A revision is judged by the true total. It's made whole if no number is at fault. Otherwise none
  of it is, and the refusal has the lowest such number and the first reason that fits.
- The pending and fired milestones are just those that have been given and not dropped since.
- A listing has just the milestones that additions were told of, in that order, with their amounts
  and totals. It has the pending ones lowest first.
- All the allowances together fall short of the next milestone.
- Quick bounds contain the total, and are at most `max_spread` wide.
- Quick bounds go below zero only while the total is there, unless it has gone there more than ten
  times. That the count begins again is only tested.
- An exact counter stays exact until it's brought a change. A reader is dealt nothing then, unless it
  has just handed in the last allowance itself.
- A stripe takes any change that's within what's left of its allowance, without allocating. An exact
  counter takes any change that doesn't overflow.
- If an allowance runs out while it's a milestone that limits them, and not `max_spread`, all the
  others are recalled, unless over a quarter of the way there is in reserve. When a reserve is kept is
  only tested.
- If a gather's thread doesn't come back, later changes take the gather over. How soon is only tested.

**The calls that take several steps,** whatever other threads do between them (calls.stet).
- An exact total is one that the counter really had during the call.
- The last try of a change or a revision gets an answer, and needs no retry.
- Closing gives the true total, and leaves no stripe that could take another change.

**The public calls and the locks** (milestones.stet, routes.stet, lanes.stet and slots.stet).
- A change or a revision that succeeds is made once, and returns what the stripe or the coordinator
  answered. It retries at most nine times. Once it's told that it has been made, it doesn't fail.
- A listing only reads its coordinator, so it takes no gather.
- Each call on a counter goes to that counter's locks, and leaves the other open counters there alone.
- Under a `with` that has another `id`, a call on a counter can't succeed, or read or change any
  counter. Giving each `with` an `id` of its own is up to you.
- `add`, `withdraw` and `bounds` start at the lock of the thread that they're given, for any number
  from 0.
- The pool that `open` draws from doesn't give out a place that's in use, as long as each is freed
  only once.
- `open`'s check of its milestones refuses only one that's repeated or already reached.

No sum or index in the package panics, short of a count that passes 2^63.

### Where the proofs stop
- **No proof joins the layers.** calls.stet writes out the steps of `total`, `close` and a last try
  for itself. The real calls are proved to ask for those in the same order, but a reader has to
  compare the two.
- **Every rule above relies on the code that takes each step under its lock** (lanes.stet), which is
  proved only in part. It's only tested that a stripe gets the allowance that it was dealt, that
  closing and a last try really stop the dealing, that a change that fails hasn't been made, and that
  `open` leaves the other counters alone.
- **They're about calls that return.** Ten explicit panics check the package's own bookkeeping at
  run time, and nothing proves that they can't happen. A counter's `with` is also checked at run
  time, on every call.
- **The runtime's locks are assumed to work,** and no thread to be stopped while it edits under one.

## What's only tested
- **The calls in the table, from end to end.** That includes that they succeed on an open counter,
  that a closed one stays closed when its place is used again, and what `report` says. Simulated
  races are compared with a plain counter, and one test has 5,000 counters open. test/stress.stet
  races up to 256 real threads, and test/bounds.stet checks their bounds in the middle of a race.
- **That a refusal reaches the caller as the coordinator gave it, and that revisions stay quick.**
  test/revisions.stet times them, and races them on real threads.
- **That a call under the wrong `with` ends in a panic,** whether that `with` comes after its own or
  inside it. test/callers.sh runs the example above with no grant, and checks that it doesn't build
  without its `id`.
- **That most changes stay local,** within the limits under Speed. With milestones thousands of
  changes apart, it's over 98% for up to 16 threads, under even, skewed and bursty traffic, and with
  withdrawals. When traffic moves to other threads or turns to refunds, it's over 75% for up to 256,
  unless the total hovers near zero. They're local again after a revision, whether it's made or
  refused.
- **That quick bounds stay local** under a wide `max_spread`, even for a thread that only reads, and
  when pledges come in bursts.
- **The limits under Near zero.** test/zero.stet races pledges and their refunds against a reader, on
  real threads.
- **That reads that race `total` or `revise` leave the counter exact.**
- **That allowances follow recent activity,** and shrink to nothing at a milestone.
- **That dealing starts again** after a last try that finishes, or a gather whose thread has stopped.
  If a thread stops on its last try, the test is that the answers stay right.

A change or a revision retries if another thread finishes its gather first and deals again. After
eight retries it stops all dealing until it has its answer, so the ninth is its last. A gather waits
for any thread that the system has paused inside its own lock, which slows programs with more threads
than cores.
