fn start(milestones: [Int], max_spread: Amount, threads: Threads) -> (Coordinator, List<Stripe>) {
  coordinator = Coordinator.new(Tally.new(milestones, 0), max_spread, threads)
  stripes = coordinator.first_stripes()
  (coordinator, stripes)
}

fn dealt(stripes: [Stripe]) -> Int {
  stripes.sum(stripe => stripe.allowance.up + stripe.allowance.down)
}

test "a gather counts every stripe, and the change that didn't fit" {
  var (coordinator, stripes) = start([1000], 10_000, 2)
  expect stripes[0].spend(200) and stripes[1].spend(-50)
  expect coordinator.exact_total(stripes) == 150
  expect coordinator.gather(edit stripes, 0, 300) is none
  expect coordinator.tally.total == 450 and coordinator.exact_total(stripes) == 450
}

test "a milestone fires on the stripes' sum, with withdrawals counted" {
  var (coordinator, stripes) = start([1000], 10_000, 2)
  expect stripes[1].spend(-1)
  expect coordinator.gather(edit stripes, 0, 1000) is none
  expect dealt(stripes) == 0
  expect coordinator.gather(edit stripes, 1, 1) == Crossing { milestones: [1000], total: 1000 }
}

test "allowances stay short of the milestone, and grow again beyond it" {
  var (coordinator, stripes) = start([1000, 5000], 10_000, 2)
  expect 990 < dealt(stripes) <= 999
  _ = coordinator.gather(edit stripes, 0, 900)
  expect 90 < dealt(stripes) <= 99
  _ = coordinator.gather(edit stripes, 0, 100)
  expect 3990 < dealt(stripes) <= 3999
}

test "max_spread limits the allowances when a milestone is far off, or there is none" {
  (_, stripes) = start(if each(true, false) { [1_000_000] } else { [] }, 400, 2)
  expect dealt(stripes) == 400
}

test "a thread is dealt more after a change that was too large for it" {
  var (coordinator, stripes) = start([], 1000, 4)
  expect not stripes[2].spend(-300)
  _ = coordinator.gather(edit stripes, 2, -300)
  expect stripes[2].spend(-300)
}

test "a gather that would overflow leaves the round as it was" {
  var (coordinator, stripes) = start([], 1000, 2)
  expect stripes[0].spend(1)
  expect coordinator.gather(edit stripes, 1, Int.max_value()) fails Overflow {}
  expect coordinator.exact_total(stripes) == 1 and stripes[0].net == 1
}
