// Returns a counter at zero, after a first gather.
fn start(milestones: [Int], max_spread: Amount, threads: Threads) -> (Coordinator, List<Stripe>) {
  var coordinator = Coordinator.new(Tally.new(milestones, 0), max_spread, threads)
  var stripes = List.filled(threads, Stripe.exact())
  _ = coordinator.gather(edit stripes, 0, 0)
  (coordinator, stripes)
}

fn dealt(stripes: [Stripe]) -> Int {
  stripes.sum(stripe => stripe.allowance.up + stripe.allowance.down)
}

test "a gather counts every stripe, and the change that didn't fit" {
  var (coordinator, stripes) = start([1000], 10_000, 2)
  expect stripes[0].spend(200) and stripes[1].spend(-50)
  expect coordinator.exact_total(stripes) == 150
  expect coordinator.gather(edit stripes, 0, 300) is none
  expect coordinator.tally.total == 450 and coordinator.exact_total(stripes) == 450
}

test "a milestone fires on the stripes' sum, with withdrawals counted" {
  var (coordinator, stripes) = start([1000], 10_000, 2)
  expect stripes[1].spend(-1)
  expect coordinator.gather(edit stripes, 0, 1000) is none
  expect dealt(stripes) == 0
  expect coordinator.gather(edit stripes, 1, 1) == Crossing { milestones: [1000], total: 1000 }
}

test "allowances stay short of the milestone, and grow again beyond it" {
  var (coordinator, stripes) = start([1000, 5000], 10_000, 2)
  expect 990 < dealt(stripes) <= 999
  for amount in [899, 1] { _ = coordinator.gather(edit stripes, 0, amount) }
  expect 90 < dealt(stripes) <= 99
  _ = coordinator.gather(edit stripes, 0, 100)
  expect 3990 < dealt(stripes) <= 3999
}

test "max_spread limits the allowances when a milestone is far off, or there is none" {
  (_, stripes) = start(if each(true, false) { [1_000_000] } else { [] }, 400, 2)
  expect dealt(stripes) == 400
}

test "a thread is dealt more after a change that was too large for it" {
  var (coordinator, stripes) = start([], 1000, 4)
  for _ in 0..5 { _ = coordinator.gather(edit stripes, 0, 10) }
  expect not stripes[2].spend(-50)
  _ = coordinator.gather(edit stripes, 2, -50)
  expect stripes[2].spend(-50)
}

test "a gather that would overflow leaves the round as it was" {
  var (coordinator, stripes) = start([], 1000, 2)
  expect stripes[0].spend(1)
  expect coordinator.gather(edit stripes, 1, Int.max_value()) fails Overflow {}
  expect coordinator.exact_total(stripes) == 1 and stripes[0].net == 1
}

test "near a milestone the coordinator takes each change itself, until it's past" {
  var (coordinator, stripes) = start([1000], 10_000, 2)
  expect coordinator.change_exactly(500) == :declined
  _ = coordinator.gather(edit stripes, 0, 980)
  expect stripes.all(stripe => stripe.round is none) and dealt(stripes) == 0

  expect coordinator.change_exactly(10) == :changed(none)
  expect coordinator.bounds() == Bounds { low: 990, high: 990 }
  expect coordinator.change_exactly(15) == :changed(Crossing { milestones: [1000], total: 1005 })
  for _ in 0..2 { expect coordinator.change_exactly(10) == :changed(none) }
  expect coordinator.change_exactly(10) == :declined
}

test "small changes among large ones don't end an exact round" {
  var (coordinator, stripes) = start([], 1000, 2)
  _ = coordinator.gather(edit stripes, 0, 500)
  for amount in [1, 1, 500, 1, 1, -500, 1] {
    expect coordinator.change_exactly(amount) == :changed(none)
  }
}
