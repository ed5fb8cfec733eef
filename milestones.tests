import cores
import sim
import ./tests/campaigns { add_ones }

test "only the addition that reaches a milestone is told"
    with Counters = for_threads(2, id: tasks.Notify.new()) {
  raised = open([1000, 2000], 10_000)
  expect raised.add(0, 100) is none
  raised.withdraw(1, 50)
  expect raised.add(1, 949) is none
  expect raised.bounds(0) == Bounds { low: 999, high: 999 }
  expect raised.add(0, 1) == Crossing { milestones: [1000], total: 1000 }
  expect raised.total() == 1000 and raised.report().next_milestone == 2000
}

test "counters don't affect each other" with Counters = for_threads(2, id: tasks.Notify.new()) {
  counters = List.filled_by(5, i => open([100], 50, start: 10 * i))
  for thread, counter in counters { expect counter.add(thread, 59) is none }
  expect counters.map(counter => counter.total()) == [59, 69, 79, 89, 99]
}

test "thousands of counters keep their own totals, as some close and others take their places"
    with Counters = for_threads(2, id: tasks.Notify.new()) {
  var counters = List.filled_by(5000, i => open([i + 3], 1000, start: i))
  for counter in counters { _ = counter.add(0, 1) }

  var closed = List<Counter>()
  for i in 0..counters.size by 3 {
    expect counters[i].close() == i + 1
    closed.push(counters[i])
  }

  for i in 0..counters.size by 3 { counters[i] = open([i + 3], 1000, start: i + 1) }
  for counter in closed { expect counter.add(0, 1) fails Closed(_) }
  for i, counter in counters {
    expect counter.add(1, 1) is none
    expect counter.add(0, 1) == Crossing { milestones: [i + 3], total: i + 3 }
  }

  for i, counter in counters { expect counter.close() == i + 3 }
}

test "a milestone that could never fire is refused"
    with Counters = for_threads(2, id: tasks.Notify.new()) {
  expect open([5, 5], 10) fails :repeated(5)
  expect open([5], 10, start: 5) fails :already_reached(5)
}

test "overflow is judged by the exact total"
    with Counters = for_threads(2, id: tasks.Notify.new()) {
  counter = open([], Int.max_value(), start: Int.max_value() - 100)
  _ = counter.add(0, 10)
  expect counter.add(1, 91) fails Overflow {}
  expect counter.add(1, 90) succeeds
  expect counter.total() == Int.max_value()
}

test "a closed counter refuses every call, even once its slot is reused"
    with Counters = for_threads(2, id: tasks.Notify.new()) {
  ended = open([], 1000)
  for thread in 0..2 { _ = ended.add(thread, 5) }
  expect ended.close() == 10

  next = open([7], 1000)
  expect ended.add(1, 7) fails Closed(_)
  expect ended.withdraw(1, 7) fails Closed(_)
  expect ended.bounds(1) fails Closed(_)
  expect ended.total() fails Closed(_)
  expect ended.revise(drop: [7]) fails Closed(_)
  expect ended.listing() fails Closed(_)
  expect ended.report() fails Closed(_)
  expect ended.close() fails Closed(_)
  expect next.add(1, 7) == Crossing { milestones: [7], total: 7 }
}

test "a counter that's used under another `with` panics, and changes nothing there" {
  sim.allow_panics(1)
  call: AnyCall = each(
    :add(0, 1),
    :withdraw(0, 1),
    :bounds(0),
    :total,
    :revise([9], []),
    :listing,
    :report,
    :close,
  )
  id = tasks.Notify.new()
  (threads, stray_id) = each((2, tasks.Notify.new()), (3, tasks.Notify.new()), (3, id))
  stray = with Counters = for_threads(threads, stray_id) { open([], 1000) }
  with Counters = for_threads(2, id) {
    own = open([], 1000)
    _ = own.add(0, 5)
    expect own.key == stray.key
    expect tasks.isolated(() => stray.make_any_call(call)) fails tasks.StopReport(_)
    expect own.listing().pending.is_empty() and own.close() == 5
  }
}

test "changes are local again soon after a thread stops in the middle of a gather"
    with Counters = for_threads(64, id: tasks.Notify.new()) {
  counter = open([], 1_000_000)
  for thread in 0..3 { _ = counter.add(thread, 1) }
  recalls = Counters.start_gather(counter.home(), counter.key)
  _ = counter.seal(recalls[..each(1..=3)])

  for _ in 0..1000 { _ = counter.add(0, 1) }
  expect counter.report().visits < 25 and counter.total() == 1003
}

test "each thread has a stripe of its own, and later numbers wrap around" {
  threads: Threads = each(3, 256)
  with Counters = for_threads(threads, id: tasks.Notify.new()) {
    for thread in 0..2 * threads {
      counter = open([], 1_000_000)
      _ = counter.add(thread, 1)
      expect counter.report().allowances.find_where(allowance => allowance.up > 0)
        == thread % threads
    }
  }
}

test "a thread's number may be an id or a hash"
    with Counters = for_threads(4, id: tasks.Notify.new()) {
  ids: List<Int> = [1_300_000_000_000_000_000, Int.max_value()]
  counter = open([10], 1000)
  expect counter.add(ids[0], 7) is none
  counter.withdraw(ids[1], 2)
  bounds = counter.bounds(ids[1])
  expect 0 <= bounds.low <= 5 <= bounds.high <= bounds.low + 1000 and counter.total() == 5
  expect counter.add(ids[1], 5) == Crossing { milestones: [10], total: 10 }
}

test "a negative thread number panics, and changes nothing"
    with Counters = for_threads(4, id: tasks.Notify.new()) {
  sim.allow_panics(3)
  thread = each(-1, -4, Int.min_value())
  counter = open([10], 1000)
  expect tasks.isolated(() => counter.add(thread, 7)) fails tasks.StopReport(_)
  expect tasks.isolated(() => counter.withdraw(thread, 2)) fails tasks.StopReport(_)
  expect tasks.isolated(() => counter.bounds(thread)) fails tasks.StopReport(_)
  expect counter.total() == 0
}

// The tests of how many changes stay local all go by the report.
test "the report counts every visit and gather"
    with Counters = for_threads(2, id: tasks.Notify.new()) {
  counter = open([5000], 1000)
  for step in 0..6000 { _ = counter.add(step, 1) }
  visits = Counters.submit.calls.size + Counters.resubmit.calls.size
  expect counter.report().visits == visits and visits > 10

  gathers = counter.report().gathers
  for step in 0..3 {
    _ = counter.add(step, 1)
    _ = counter.total()
  }

  expect counter.report().gathers == gathers + 3
}

test "running out in either direction starts a gather, but only near a milestone"
    with Counters = for_threads(2, id: tasks.Notify.new()) {
  is_near = each(true, false)
  counter = open([if is_near { 10_000 } else { 1_000_000 }], 20_000)
  for thread in 0..2 { _ = counter.add(thread, 1) }
  allowance = counter.report().allowances[0]
  if each(true, false) {
    for _ in 0..=allowance.up { _ = counter.add(0, 1) }
  } else {
    for _ in 0..=allowance.down { counter.withdraw(0, 1) }
  }

  expect counter.report().gathers == if is_near { 1 } else { 0 }
}

// Most top-ups don't look at the size of their change, so this takes a while.
test "a counter becomes exact once max_spread covers too few changes"
    with Counters = for_threads(64, id: tasks.Notify.new()) {
  counter = open([], 100_000)
  _ = counter.add(1, 1)
  for _ in 0..2000 { _ = counter.add(0, 50_000) }
  expect counter.bounds(0) == Bounds { low: 100_000_001, high: 100_000_001 }
}

test "a place is used again and again, even if a thread skips some of its counters"
    with Counters = for_threads(2, id: tasks.Notify.new()) {
  var closed = List<Counter>()
  for turn in 0..10 {
    counter = open([], 1000)
    thread = if turn % 3 == 0 { 1 } else { 0 }
    _ = counter.add(thread, 1)
    for stale in closed {
      expect stale.key.position == counter.key.position
      expect stale.add(thread, 1) fails Closed(_)
    }

    _ = counter.add(thread, 1)
    expect counter.report().visits == 1 and counter.close() == 2
    closed.push(counter)
  }
}

test "an offer that arrives after its counter has closed does nothing"
    with Counters = for_threads(1, id: tasks.Notify.new()) {
  ended = open([], 1000)
  request = Request { receipt: Receipt { lane: 0 }, change: 5 }
  :made(changed) = Counters.submit(ended.home(), ended.key, request) else panic("it was recalled")
  late = changed.offer else panic("there's no offer")
  expect ended.close() == 5

  next = open([], 1000)
  if each(true, false) { _ = next.add(0, 0) }
  Counters.renew(0, ended.key, late)
  expect ended.add(0, 1) fails Closed(_)
  expect next.add(0, 1) is none and next.close() == 1
}

test "quick bounds stay local, whether a thread changes the counter or only reads it"
    with Counters = for_threads(3, id: tasks.Notify.new()) {
  counter = open([], 10_000)
  for step in 0..2000 {
    _ = counter.add(step % 2, 10)
    if step % 5 == 0 {
      for reader in 0..3 { _ = counter.bounds(reader) }
    }
  }

  expect Counters.stripe_bounds.calls.size == 1200 and Counters.peek.calls.size < 60
}

test "two threads that read the bounds after every change read them locally"
    with Counters = for_threads(2, id: tasks.Notify.new()) {
  counter = open([], 1600)
  for step in 0..2000 {
    _ = counter.add(step, 10)
    _ = counter.bounds(step)
  }

  expect Counters.peek.calls.size < 100
}

type WideShare = Int where 70 <= it <= 1000

test "a thread whose share covers 70 changes reads locally, however often" (share: WideShare) {
  threads: Threads = each(1, 2, 3, 8)
  (changes_between, reads) = each((10, 1), (1, 1), (1, 3))
  with Counters = for_threads(threads, id: tasks.Notify.new()) {
    counter = open([], 10 * threads * share)
    var early_peeks = 0
    for step in 0..2000 {
      if step == 1000 { early_peeks = Counters.peek.calls.size }  // Windows take a while to earn.
      _ = counter.add(step, 10)
      if step / threads % changes_between == 0 {
        for _ in 0..reads { _ = counter.bounds(step) }
      }
    }

    later_reads = 1000 * reads / changes_between
    expect Counters.peek.calls.size - early_peeks < later_reads / 10
  }
}

// Just before each retry, thread 1 finishes the gather itself and is dealt a new allowance.
shared type Rival { counter: Counter }

Rival is Counters {
  forward origin,
    new_key,
    free_key,
    spend,
    stripe_bounds,
    give_up,
    renew,
    seal,
    open_home,
    submit,
    peek,
    exact_total,
    start_gather,
    finish_gather,
    listing,
    report,
    hold,
    release,
    close_home

  fn resubmit(self, lane: Int, key: Key, request: Request, receipts: [Receipt]) -> ChangeAnswer
      fails Closed | Overflow {
    _ = Counters.finish_gather(lane, key, receipts)
    _ = @counter.add(1, 1)
    Counters.resubmit(lane, key, request, receipts)
  }

  fn revise(
    self,
    lane: Int,
    key: Key,
    origin: Origin,
    revision: Revision,
    receipts: [Receipt],
  ) -> RevisionAnswer fails Closed | BadRevision | Foreign {
    _ = Counters.finish_gather(lane, key, receipts)
    _ = @counter.add(1, 1) catch Overflow(_) { panic("these totals are small") }
    Counters.revise(lane, key, origin, revision, receipts)
  }
}

test "a change that another thread keeps getting ahead of is made after a few retries"
    with Counters = for_threads(2, id: tasks.Notify.new()) {
  counter = open([1_000_000], 10_000)
  _ = counter.add(1, 1)
  crossing = with Counters = Rival { counter } { counter.add(0, 1_000_000) }
  expect crossing == Crossing { milestones: [1_000_000], total: 1_000_002 + most_retries }

  // The hold is gone, so changes are local again.
  visits = counter.report().visits
  for _ in 0..1000 { _ = counter.add(0, 1) }
  expect counter.report().visits - visits < 10
}

test "a last try that overflows releases its hold too"
    with Counters = for_threads(2, id: tasks.Notify.new()) {
  counter = open([], 10_000)
  _ = counter.add(1, 1)
  with Counters = Rival { counter } { expect counter.add(0, Int.max_value()) fails Overflow {} }

  visits = counter.report().visits
  for _ in 0..1000 { _ = counter.add(1, 1) }
  expect counter.report().visits - visits < 10 and counter.total() == 1002 + most_retries
}

test "a counter's answers stay right after a thread stops on its last try"
    with Counters = for_threads(2, id: tasks.Notify.new()) {
  counter = open([1000], 10_000)
  for thread in 0..2 { _ = counter.add(thread, 1) }
  counter.hold()  // The thread stops here, or after its gather.
  if each(true, false) { _ = counter.total() }

  for total in 3..1000 {
    expect counter.add(total, 1) is none
    bounds = counter.bounds(total)
    expect bounds.low <= total <= bounds.high
  }

  expect counter.add(0, 1) == Crossing { milestones: [1000], total: 1000 }
  counter.withdraw(1, 10)
  expect counter.add(1, 20) is none and counter.close() == 1010
}

test "a revision that another thread keeps getting ahead of is made or refused after a few retries"
    with Counters = for_threads(2, id: tasks.Notify.new()) {
  counter = open([1_000_000], 10_000)
  tries = most_retries + 2  // The rival adds 1 before each.
  with Counters = Rival { counter } {
    if each(true, false) {
      expect counter.revise(announce: [500_000]) == tries
      expect counter.listing().pending == [500_000, 1_000_000]
    } else {
      expect counter.revise(announce: [tries, 500_000]) fails :reached(_)
      expect counter.listing().pending == [1_000_000]
    }
  }

  expect add_ones(counter, 1000, threads: 2) < 10
}

test "a thread that stops in the middle of a revision's gather leaves it unmade, and slows nobody"
    with Counters = for_threads(64, id: tasks.Notify.new()) {
  counter = open([5_000_000], 1_000_000)
  for thread in 0..3 { _ = counter.add(thread, 1) }
  :recall(recalls) =
    counter.submit_revision(Revision.new([10], [5_000_000]), []) else panic("it was made")
  _ = counter.seal(recalls[..each(0..=3)])

  if each(true, false) { expect counter.revise() == 3 }
  expect add_ones(counter, 1000, threads: 2) < 25
  expect counter.total() == 1003 and counter.listing().pending == [5_000_000]
}

test "other threads can still revise a counter after one stops on its last try"
    with Counters = for_threads(2, id: tasks.Notify.new()) {
  counter = open([1000], 10_000)
  for thread in 0..2 { _ = counter.add(thread, 1) }
  counter.hold()
  expect counter.revise(announce: [1500], drop: [1000]) == 2
  expect counter.add(0, 1500) == Crossing { milestones: [1500], total: 1502 }
}

test "of two revisions whose last tries race to move a milestone, just one is made"
    with Counters = for_threads(3, id: tasks.Notify.new()) {
  counter = open([50_000], 10_000)
  are_made = simulate(only: [], () => cores.map([0, 1], thread => {
    _ = counter.add(thread, 1)
    revision = Revision.new([60_000 + thread], [50_000])
    _ = counter.last_try(
      receipts => counter.submit_revision(revision, receipts)
    ) catch :not_pending(_) {
      return false
    }

    true
  }))

  expect are_made[0] != are_made[1]
  expect counter.listing().pending == [if are_made[0] { 60_000 } else { 60_001 }]
  expect add_ones(counter, 1000, threads: 2) < 10
}

// What one thread added, and what it was told.
data Outcome { added: Int = 0, fired: List<Int> = [], final_total: Int? = none }

// Makes a large addition as if it were on its last try.
fn add_somehow(counter: Counter, thread: u8, amount: Amount) -> Crossing? {
  if amount < 100 { return counter.add(thread, amount) }
  request = Request { receipt: Receipt { lane: thread }, change: amount }
  counter.last_try(
    receipts => Counters.resubmit(counter.home(), counter.key, request, receipts)
  ).crossing
}

// Adds 1 twice, and 200 once. Thread 2 may then close the counter.
fn add_three_times(counter: Counter, thread: u8, closes: Bool) -> Outcome {
  var outcome = Outcome {}
  for turn in 0..3 {
    amount = if turn == thread { 200 } else { 1 }
    crossing = add_somehow(counter, thread, amount) catch Closed(_) { break }
    outcome.added += amount
    outcome.fired.extend(crossing?.milestones else [])
  }

  if closes and thread == 2 { outcome.final_total = counter.close() }
  outcome
}

test "last tries race with each other, with ordinary changes and with closing"
    with Counters = for_threads(3, id: tasks.Notify.new()) {
  counter = open([500], 1000)
  closes = each(false, true)
  for thread in 0..3 { _ = counter.add(thread, 1) }
  outcomes = simulate(only: [], () => {
    cores.map([u8(0), 1, 2], thread => add_three_times(counter, thread, closes))
  })

  total = outcomes[2].final_total else counter.total()
  expect total == 3 + outcomes.sum(outcome => outcome.added)
  expect outcomes.flat_map(outcome => outcome.fired) == if total >= 500 { [500] } else { [] }
}
