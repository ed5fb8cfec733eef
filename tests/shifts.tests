// Tests that allowances settle on the traffic that a counter has now, however it was used before.

import milestones { Counter, Counters, Threads }
import random
import tasks

table Crowd | threads: Threads {
  pair      | 2
  few       | 4
  several   | 16
  many      | 64
  most      | 256
}

table Refunds | in_ten: Size {
  no          | 0
  rare        | 1
  half        | 5
  most        | 7
  only        | 10
}

table Reading | in_ten: Size {
  no          | 0
  sometimes   | 1
  always      | 10
}

// How many changes `max_spread` covers for each thread.
table Pledges | covered: Size {
  large       | 100
  medium      | 300
  small       | 2000
}

const spread_per_thread = 180_000

// A spell of steady traffic, in which some of the threads take random turns.
data Shift { first: u8, busy: Crowd, refunds: Refunds, reading: Reading }

fn Shift.may_hover(self) -> Bool { @refunds is :half and @reading is not :no }

type Site { counter: Counter, threads: Threads, rng: random.Rng, total: Int = 0 }

// README.md's limit on a change's visits while the total hovers near zero, less the usual 1 in 20.
fn Site.extra_visits(self, typical: Size) -> F64 {
  changes_each = F64(@total.abs()) / F64(typical * @threads)
  max(2.0 / (changes_each + 1.0) - 0.05, 0.0)
}

// Returns how many times these changes visited the coordinator, apart from those extra visits.
fn Site.play(edit self, shift: Shift, typical: Size, changes: Size) -> Int {
  before = @counter.report().visits
  var extra = 0.0, dips = if @total < 0 { 1 } else { 0 }
  for _ in 0..changes {
    if shift.may_hover() and dips <= 10 { extra += @extra_visits(typical) }
    thread = shift.first + @rng.below(min(shift.busy.threads, @threads))
    amount = @rng.between(typical / 2, 3 * typical / 2)
    if @rng.below(10) < shift.refunds.in_ten {
      @counter.withdraw(thread, amount)
      if 0 <= @total < amount { dips += 1 }
      @total -= amount
    } else {
      _ = @counter.add(thread, amount)
      @total += amount
    }

    if @rng.below(10) < shift.reading.in_ten { _ = @counter.bounds(thread) }
  }

  @counter.report().visits - before - (extra.floor().to_int() else panic("it's at most 2 a change"))
}

test "three changes in four are local, whichever threads were busy before" (
  crowd: Crowd,
  earlier: [Shift; 2],
  now: Shift,
  pledges: Pledges,
  seed: Int,
) {
  threads = crowd.threads
  max_spread = threads * spread_per_thread
  with Counters = milestones.for_threads(threads, id: tasks.Notify.new()) {
    var site = Site { counter: milestones.open([], max_spread), threads, rng: random.new(seed) }

    // Larger amounts make a long history quickly.
    for shift in earlier { _ = site.play(shift, max_spread / 50, 2000) }

    // While the old shares are fading, as many as a fifth of these may visit the coordinator.
    changes = 5000 + 200 * threads
    expect site.play(now, spread_per_thread / pledges.covered, changes) < changes / 4
  }
}

test "short of a milestone, 19 changes in 20 are local, whichever way the total is going" (
  crowd: Crowd,
  now: Shift,
  pledges: Pledges,
  seed: Int,
) {
  threads = crowd.threads
  start = if now.may_hover() { each(-1, 0, threads * spread_per_thread) } else { 0 }
  with Counters = milestones.for_threads(threads, id: tasks.Notify.new()) {
    // That's at least 500 changes away for each thread.
    counter = milestones.open([start + 5 * threads * spread_per_thread], Int.max_value(), start)
    var site = Site { counter, threads, rng: random.new(seed), total: start }
    changes = 5000 + 200 * threads
    expect site.play(now, spread_per_thread / pledges.covered, changes) < changes / 20
  }
}

test "a campaign that starts at 0, is half refunds and is read costs what README.md says"
    with Counters = milestones.for_threads(16, id: tasks.Notify.new()) {
  shift = Shift { first: 0, busy: :several, refunds: :half, reading: :always }
  visits = List.filled_by(200, seed => {
    counter = milestones.open([100_000_000], 100_000_000)
    var site = Site { counter, threads: 16, rng: random.new(seed) }
    _ = site.play(shift, 90, 3000)
    counter.report().visits
  })

  expect visits.sum() / visits.size < 1000 and visits.all(count => count <= 2200)
}
