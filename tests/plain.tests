// A plain counter, written from the rules, and tests that the package can't be told apart from it.

import concurrency_check { Call, Timing }
import cores
import milestones { BadRevision, Counter, Counters, Fired, Listing }
import random
import sim
import tasks

type Request =
  | add(milestones.Amount)
  | withdraw(milestones.Amount)
  | total
  | bounds
  | revise(List<Int>, List<Int>)
  | listing
  | close

type Answer =
  | reached(List<Int>, Int)
  | changed
  | overflow
  | closed
  | total(Int)
  | bounds(Int, Int)
  | refused(BadRevision)
  | listing(Listing)

data Plain {
  total: Int,
  pending: List<Int>,
  fired: List<Fired> = [],
  max_spread: Int,
  dips: Int = 0,  // How often the total has come back from below zero.
  is_closed: Bool = false,
}

fn Plain.change(edit self, amount: Int) -> Answer {
  total = @total.checked_add(amount) else return :overflow
  if @total < 0 <= total { @dips += 1 }
  @total = total
  reached = @pending.filter(milestone => milestone <= total).sorted()
  @pending.retain(milestone => milestone > total)
  for milestone in reached { @fired.push(Fired { milestone, amount, total }) }
  if reached.is_empty() { :changed } else { :reached(reached, total) }
}

fn Plain.revise(edit self, announce: [Int], drop: [Int]) -> Answer {
  listed = announce + drop
  for number in listed.sorted() {
    is_pending = @pending.has(number)
    if listed.count(other => other == number) > 1 { return :refused(:listed_twice(number)) }
    if @fired.any(fired => fired.milestone == number) { return :refused(:fired(number)) }
    if drop.has(number) and not is_pending { return :refused(:not_pending(number)) }
    if announce.has(number) and is_pending { return :refused(:already_pending(number)) }
    if announce.has(number) and number <= @total { return :refused(:reached(number)) }
  }

  @pending = @pending.filter(milestone => not drop.has(milestone)) + announce
  :total(@total)
}

// Carries out the request, and says whether the package's answer to it was right.
fn Plain.accepts(edit self, request: Request, answer: Answer) -> Bool {
  if @is_closed { return answer == :closed }
  match request {
    :add(amount) => answer == @change(amount)
    :withdraw(amount) => answer == @change(-amount)
    :total => answer == :total(@total)
    :revise(announce, drop) => answer == @revise(announce, drop)
    :listing => answer == :listing(Listing { pending: @pending.sorted(), fired: @fired })
    :close => {
      @is_closed = true
      answer == :total(@total)
    }
    :bounds => {
      :bounds(low, high) = answer else return false
      low <= @total <= high
        and (low >= 0 or @total < 0 or @dips > 10)
        and i128(high) - low <= @max_spread
        and @pending.all(milestone => high < milestone)
    }
  }
}

fn ask(counter: Counter, thread: Size, request: Request) -> Answer {
  try_to_ask(counter, thread, request) catch e {
    match e {
      milestones.Closed(_) => :closed
      milestones.Overflow(_) => :overflow
      BadRevision(refusal) => :refused(refusal)
    }
  }
}

fn try_to_ask(counter: Counter, thread: Size, request: Request) -> Answer {
  match request {
    :add(amount) => {
      crossing = counter.add(thread, amount)
      if crossing is some(it) { :reached(it.milestones, it.total) } else { :changed }
    }
    :withdraw(amount) => {
      counter.withdraw(thread, amount)
      :changed
    }
    :total => :total(counter.total())
    :revise(announce, drop) => :total(counter.revise(announce, drop))
    :listing => :listing(counter.listing())
    :close => :total(counter.close())
    :bounds => {
      bounds = counter.bounds(thread)
      :bounds(bounds.low, bounds.high)
    }
  }
}

// Makes the changes one at a time, and checks every thread's bounds after each. Reading the total
// ends a round, so it runs once with a read after each change, and once with few.
fn compare(take plain: Plain, threads: milestones.Threads, changes: [(u8, Signed)]) {
  var model = plain
  read_every = each(1, 100)
  with Counters = milestones.for_threads(threads, id: tasks.Notify.new()) {
    counter = milestones.open(model.pending, model.max_spread, model.total)
    for step, (thread, amount) in changes {
      request: Request = if amount < 0 { :withdraw(-amount) } else { :add(amount) }
      expect model.accepts(request, ask(counter, thread, request))
      if (step + 1) % read_every == 0 { expect model.accepts(:total, ask(counter, thread, :total)) }
      for reader in 0..threads { expect model.accepts(:bounds, ask(counter, reader, :bounds)) }
      expect model.accepts(:listing, ask(counter, thread, :listing))
      expect counter.report().next_milestone == model.pending.min()
    }

    expect model.accepts(:close, ask(counter, 0, :close))
  }
}

type FewThreads = Int where 1 <= it <= 5
type Signed = Int where it > Int.min_value()

test "a long campaign matches the plain counter" (threads: FewThreads, spread: u16, seed: Int) {
  var rng = random.new(seed)
  pending = Set.of(List.filled_by(6, _ => rng.between(1, 2000))).keys()
  changes: List<(u8, Signed)> = List.filled_by(300, _ => {
    amount = if rng.below(50) == 0 { rng.between(-400, 400) } else { rng.between(-10, 25) }
    (u8(rng.below(7)), amount)
  })

  compare(Plain { total: 0, pending, max_spread: spread }, threads, changes)
}

test "any numbers match the plain counter" (
  threads: FewThreads,
  start: Int,
  goals: List<Int>,
  max_spread: milestones.Amount,
  changes: List<(u8, Signed)>,
) {
  pending = Set.of(goals.filter(goal => goal > start)).keys()
  compare(Plain { total: start, pending, max_spread }, threads, changes)
}

test "the ends of Int match the plain counter" {
  most = Int.max_value()
  amounts = [most, -most, most / 8, -most / 8, 1, -1]
  plain = Plain {
    total: each(-most - 1, -1, most - 2),
    pending: [most - 1, most],
    max_spread: most,
  }

  compare(plain, 2, [(0, each(amounts)), (1, each(amounts)), (0, each(amounts))])
}

// Round numbers near the total, so that they're often pending, fired or reached.
fn goals_near(total: Int, count: Size, edit rng: random.Rng) -> List<Int> {
  List.filled_by(count, _ => 50 * (total / 50 + rng.between(-1, 20)))
}

test "a campaign whose milestones keep changing matches the plain counter" (
  threads: FewThreads,
  spread: u16,
  seed: Int,
) {
  var rng = random.new(seed), model = Plain { total: 0, pending: [500, 2000], max_spread: spread }
  with Counters = milestones.for_threads(threads, id: tasks.Notify.new()) {
    counter = milestones.open(model.pending, model.max_spread)
    for _ in 0..400 {
      announce = goals_near(model.total, rng.below(4), edit rng)
      request: Request = match rng.below(40) {
        0 => :revise(announce, goals_near(model.total, rng.below(3), edit rng))
        1 | 2 => :revise(announce, model.pending.last_items(rng.below(3)))
        3 => :withdraw(rng.below(600))
        4 => :add(rng.below(600))
        else => :add(rng.below(8))
      }

      for asked in [request, :listing] {
        expect model.accepts(asked, ask(counter, rng.below(7), asked))
      }

      for reader in 0..threads { expect model.accepts(:bounds, ask(counter, reader, :bounds)) }
      expect counter.report().next_milestone == model.pending.min()
    }
  }
}

fn random_request() -> Request {
  if Sim.below(60) == 0 { return :close }
  match Sim.below(9) {
    0 => :total
    1 | 2 => :bounds
    3 => :withdraw(Sim.below(12))
    4 => :add(Sim.below(60))
    5 => :listing
    else => :add(Sim.below(6))
  }
}

// Has three threads make random requests at once, and checks their answers against `plain`.
fn race(plain: Plain, counter: Counter, choose: fn() -> Request) {
  var calls = simulate(only: [], () => {
    scripts = List.filled_by(3, thread => (thread, List.filled_by(8, _ => choose())))
    cores.map(scripts, ((thread, requests)) => requests.map(request => {
      concurrency_check.call(request, Timing {}, asked => ask(counter, thread, asked))
    }))
  })

  calls.push([concurrency_check.call(Request.total, Timing {}, asked => ask(counter, 0, asked))])
  history = concurrency_check.merge(calls)
  expect history.all(call => call.result is not none)
  expect concurrency_check.find_violation(plain, history, fits) is none
}

test "threads that race get answers that some order of their calls explains" {
  plain = Plain { total: 0, pending: [each(8, 70), 75, 300], max_spread: 200 }
  with Counters = milestones.for_threads(each(2, 3), id: tasks.Notify.new()) {
    race(plain, milestones.open(plain.pending, plain.max_spread), random_request)
  }
}

fn request_that_moves_far() -> Request {
  match Sim.below(12) {
    0 => :total
    1..=4 => :bounds
    5 => :withdraw(Sim.below(200))
    else => :add(Sim.below(200))
  }
}

test "some order explains a race in which threads give their own bounds, as the total leaves them" {
  plain = Plain { total: 3, pending: [each(700, 5000)], max_spread: 400 }
  with Counters = milestones.for_threads(each(2, 3), id: tasks.Notify.new()) {
    counter = milestones.open(plain.pending, plain.max_spread)

    // Small changes and many reads earn each thread a window.
    for thread in 0..3 {
      _ = counter.add(thread, 1)
      for _ in 0..20 { _ = counter.bounds(thread) }
    }

    race(plain, counter, request_that_moves_far)
  }
}

// Each pledge is refunded later, and perhaps on another stripe.
fn pledge_and_refund(counter: Counter, thread: Size) -> List<Int> {
  List.filled_by(3, turn => {
    _ = counter.add(thread, 7)
    counter.withdraw(thread + turn, 7)
    counter.bounds(thread).low
  })
}

test "bounds don't go below zero however pledges and their refunds race"
    with Counters = milestones.for_threads(3, id: tasks.Notify.new()) {
  counter = milestones.open([1_000_000], 10_000)

  // If nobody has been reading, the first reads race to put the fence back up.
  for turn in 0..each(0, 200) {
    _ = counter.add(turn, 7)
    counter.withdraw(turn + 1, 7)
  }

  lows =
    simulate(only: [], () => cores.map([0, 1, 2], thread => pledge_and_refund(counter, thread)))
  expect lows.all(own => own.all(low => 0 <= low <= 14)) and counter.total() == 0
}

test "reads that race a total or a revision leave the counter exact"
    with Counters = milestones.for_threads(3, id: tasks.Notify.new()) {
  start = each(0, 500_000)
  counter = milestones.open([1_000_000], 10_000, start)
  for turn in 0..each(1, 60, 200) {
    _ = counter.add(turn % 2, 7)
    counter.withdraw(2, 7)
  }

  gather: Request = each(:total, :revise([], []))
  simulate(only: [], () => cores.each(3, thread => {
    if thread == 0 { _ = ask(counter, thread, gather) }
    for _ in 0..2 { _ = counter.bounds(thread) }
  }))

  for reader in 0..3 {
    expect ask(counter, reader, :bounds) == :bounds(start, start)
  }
}

fn request_among_revisions() -> Request {
  goals = [8, 40, 70, 75, 150]
  match Sim.below(8) {
    0 => :revise([sim.one_of(goals)], [])
    1 => :revise([], [sim.one_of(goals)])
    2 => :revise([sim.one_of(goals)], [sim.one_of(goals)])
    else => random_request()
  }
}

test "some order explains a race of revisions with changes, reads and closing" {
  plain = Plain { total: 0, pending: [each(8, 70), 75, 300], max_spread: 200 }
  with Counters = milestones.for_threads(each(2, 3), id: tasks.Notify.new()) {
    race(plain, milestones.open(plain.pending, plain.max_spread), request_among_revisions)
  }
}

fn fits(edit plain: Plain, call: Call<Request, Answer>) -> Bool {
  call.result is some(answer) and plain.accepts(call.request, answer)
}

test "threads open, share and close counters at the same time"
    with Counters = milestones.for_threads(3, id: tasks.Notify.new()) {
  common = milestones.open([], 1000)
  totals = simulate(only: [], () => cores.map([0, 1, 2], thread => List.filled_by(2, _ => {
    own = milestones.open([], 1000, start: 100 * thread)
    for counter in [own, common, own] { _ = counter.add(thread, 1) }
    own.close()
  })))

  expect totals == [[2, 2], [102, 102], [202, 202]]
  expect common.close() == 6
}

type Which = Int where 0 <= it < 2
data Step { counter: Which, is_stray: Bool, thread: u8, request: Request }

fn open_all(models: [Plain]) -> List<Counter> {
  models.map(model => milestones.open(model.pending, model.max_spread, model.total))
}

// Takes the steps under the `with` that opened `own`. The plain counters never hear of a stray
// call.
fn take_steps(edit models: [Plain], own: [Counter], strays: [Counter], steps: [Step]) {
  for step in steps {
    (i, request) = (step.counter, step.request)
    if step.is_stray {
      expect tasks.isolated(() => ask(strays[i], step.thread, request)) fails tasks.StopReport(_)
    } else {
      expect models[i].accepts(request, ask(own[i], step.thread, request))
    }
  }

  for i, counter in own {
    expect models[i].accepts(:total, ask(counter, 0, :total))
    expect models[i].accepts(:listing, ask(counter, 0, :listing))
  }
}

test "counters match their plain ones, whatever is asked of another `with`'s" (
  threads: FewThreads,
  steps: List<Step>,
) {
  sim.allow_panics(2 * steps.size)
  var outer_models = [0, 1].map(total => Plain { total, pending: [50, 400], max_spread: 100 })
  var inner_models = [2, 3].map(total => Plain { total, pending: [10, 300], max_spread: 100 })
  with Counters = milestones.for_threads(threads, id: tasks.Notify.new()) {
    outer = open_all(outer_models)
    inner = with Counters = milestones.for_threads(each(threads, 256), id: tasks.Notify.new()) {
      opened = open_all(inner_models)
      take_steps(edit inner_models, opened, outer, steps)
      opened
    }

    take_steps(edit outer_models, outer, inner, steps)
  }
}
