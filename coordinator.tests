// Returns a counter at zero, with its first allowances dealt.
fn start(milestones: [Int], max_spread: Amount, threads: Threads) -> Coordinator {
  var coordinator = Coordinator.new(Tally.new(milestones, 0), max_spread, threads)
  _ = coordinator.submit(0, 0)
  coordinator
}

fn Coordinator.dealt(self) -> Int {
  @allowances().sum(allowance => allowance.up + allowance.down)
}

// Returns this round's stripes, sealed, after each thread has tried to spend one change.
fn Coordinator.sealed_after(self, changes: [Change]) -> List<Stripe> {
  var stripes = copy @offers
  for thread, change in changes { _ = stripes[thread].spend(change) }
  for edit stripe in stripes { stripe.seal(@round) }
  stripes
}

fn Coordinator.gather_and_submit(edit self, change: Change) -> Answer {
  @gather(@sealed_after([]))
  @submit(0, change)
}

test "a gather counts every stripe, once" {
  var coordinator = start([1000], 10_000, 2)
  sealed = coordinator.sealed_after([200, -50])
  coordinator.gather(sealed)
  coordinator.gather(sealed)
  expect coordinator.submit(0, 1) == :changed(none) and coordinator.dealt() > 0
  coordinator.gather(sealed)
  expect coordinator.tally.total == 151 and coordinator.gathers == 1
}

test "a round doesn't end until every stripe is sealed" {
  var coordinator = start([], 1000, 2)
  sealed = coordinator.sealed_after([5, 5])
  coordinator.gather(sealed[..1])
  coordinator.gather([sealed[0], coordinator.offers[1]])
  expect coordinator.submit(1, 5) == :offered(coordinator.offers[1])
}

test "a milestone fires on the stripes' sum, with withdrawals counted" {
  var coordinator = start([1000], 10_000, 2)
  coordinator.gather(coordinator.sealed_after([0, -1]))
  expect coordinator.submit(0, 1000) == :changed(none)
  expect coordinator.dealt() == 0
  expect coordinator.submit(1, 1) == :changed(Crossing { milestones: [1000], total: 1000 })
}

test "allowances stay short of the milestone, and grow again beyond it" {
  var coordinator = start([1000, 5000], 10_000, 2)
  expect 990 < coordinator.dealt() <= 999
  for amount in [897, 1, 1, 1] { _ = coordinator.gather_and_submit(amount) }
  expect 90 < coordinator.dealt() <= 99
  _ = coordinator.gather_and_submit(100)
  expect 3990 < coordinator.dealt() <= 3999
}

test "max_spread limits the allowances when a milestone is far off, or there is none" {
  expect start(if each(true, false) { [1_000_000] } else { [] }, 400, 2).dealt() == 400
}

test "a thread is dealt more after a change that was too large for it" {
  var coordinator = start([], 1000, 4)
  for changes in [[10, 0, 0], [10, 0, 0], [0, 0, -50]] {
    if changes[2] < 0 { expect coordinator.allowances()[2].down < 50 }
    coordinator.gather(coordinator.sealed_after(changes.map(change => Change(change))))
    _ = coordinator.submit(0, 1)
  }

  expect coordinator.allowances()[2].down >= 50
}

test "a change that would overflow leaves the total as it was" {
  var coordinator = start([], 1000, 2)
  coordinator.gather(coordinator.sealed_after([1]))
  expect coordinator.submit(1, Int.max_value()) fails Overflow {}
  expect coordinator.bounds == Bounds { low: 1, high: 1 }
}

test "near a milestone the coordinator takes each change itself, until it's past" {
  var coordinator = start([1000], 10_000, 2)
  expect coordinator.submit(0, 980) is :offered(_)
  _ = coordinator.gather_and_submit(980)
  expect coordinator.offer(0) is none and coordinator.dealt() == 0

  expect coordinator.submit(0, 10) == :changed(none)
  expect coordinator.bounds == Bounds { low: 990, high: 990 }
  expect coordinator.submit(1, 15) == :changed(Crossing { milestones: [1000], total: 1005 })
  for _ in 0..2 { expect coordinator.submit(0, 10) == :changed(none) }
  expect coordinator.submit(0, 10) is :offered(_)
}

test "small changes among large ones don't start a round" {
  var coordinator = start([], 1000, 2)
  _ = coordinator.gather_and_submit(500)
  for amount in [1, 1, 500, 1, 1, -500, 1] {
    expect coordinator.submit(0, amount) == :changed(none)
  }
}

test "a counter that's closing stays exact" {
  var coordinator = start([], 1000, 2)
  coordinator.stop_dealing()
  _ = coordinator.gather_and_submit(1)
  expect coordinator.offer(0) is none
}
