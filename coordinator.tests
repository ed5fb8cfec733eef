// Returns a counter at zero, and the offer that each thread got for a change of nothing.
fn start(milestones: [Int], max_spread: Amount, threads: Threads) -> (Coordinator, List<Offer>) {
  var coordinator = Coordinator.new(Tally.new(milestones, 0), max_spread, threads)
  var offers = List<Offer>()
  for lane in 0..threads {
    offers.push(offer_in(coordinator.submit(u8(lane), Receipt {}, 0)))
  }

  (coordinator, offers)
}

fn offer_in(answer: Answer) -> Offer {
  :changed(_, some(offer)) = answer else panic("there's no offer")
  offer
}

fn receipt_for(offer: Offer, net: Int) -> Receipt {
  Receipt { ticket: offer.ticket, level: offer.allowance.down + net }
}

fn unspent(recalls: [Recall]) -> List<Receipt> {
  recalls.map(recall => receipt_for(recall.offer, 0))
}

fn lanes_in(answer: Answer) -> List<u8> {
  if answer is :recall(recalls) { recalls.map(recall => recall.lane) } else { [] }
}

fn Coordinator.spread(self) -> Int { @bounds().high - @bounds().low }

fn Coordinator.gather_and_submit(edit self, change: Change) -> Answer {
  recalls = @start_gather()
  @resubmit(0, unspent(recalls), change)
}

test "a gather counts every stripe, once" {
  (started, offers) = start([1000], 10_000, 2)
  var coordinator = started
  receipts = [receipt_for(offers[0], 200), receipt_for(offers[1], -20)]
  _ = coordinator.start_gather()
  for _ in 0..2 { expect coordinator.finish_gather(receipts) == 180 }
  expect coordinator.submit(0, receipts[0], 1) is :changed(none, some(_))
  _ = coordinator.finish_gather(receipts)
  expect coordinator.tally.total == 181 and coordinator.gathers == 1 and coordinator.spread() > 0
}

test "nothing is dealt until a gather has every stripe" {
  (started, offers) = start([], 1000, 2)
  var coordinator = started
  _ = coordinator.start_gather()
  expect coordinator.submit(0, receipt_for(offers[0], 5), 5) == :changed(none, none)
  expect coordinator.resubmit(0, [Receipt {}], 5) == :changed(none, none)
  expect coordinator.resubmit(0, [receipt_for(offers[1], 5)], 5) is :changed(none, some(_))
}

test "a gather skips threads that hold nothing" {
  var coordinator = Coordinator.new(Tally.new([], 0), 100_000, 64)
  for lane in [u8(40), 7] { _ = coordinator.submit(lane, Receipt {}, 1) }
  expect coordinator.start_gather().map(recall => recall.lane) == [40, 7]
}

test "others finish a gather whose thread has stopped, and it still gets an exact total" {
  var coordinator = start([], 1000, 2).0
  recalls = coordinator.start_gather()
  var answer = coordinator.submit(0, Receipt {}, 1), total = 0
  while answer is not :changed(_, some(_)) {
    answer = if answer is :recall(idle) {
      coordinator.resubmit(0, unspent(idle), 1)
    } else {
      total += 1
      expect total <= 2 * visits_until_idle + gather_patience
      coordinator.submit(0, Receipt {}, 1)
    }
  }

  expect coordinator.finish_gather(unspent(recalls)) == total
}

test "running out takes a gather if it's a milestone that limits the allowance" {
  (started, offers) = start([1000], 10_000, 2)
  var coordinator = started
  expect lanes_in(coordinator.submit(0, receipt_for(offers[0], 400), 1)) == [1]
  next = offer_in(coordinator.resubmit(0, [receipt_for(offers[1], 400)], 1))
  expect next.allowance.up < offers[0].allowance.up / 2
}

test "far from a milestone, a thread that runs out is dealt more without a gather" {
  (started, offers) = start([1_000_000], 1000, 2)
  var coordinator = started
  expect coordinator.submit(0, receipt_for(offers[0], 400), 5000) is :changed(none, _)
  expect coordinator.tally.total == 5400 and coordinator.gathers == 0
}

test "an idle thread's allowance is taken back" {
  (started, offers) = start([], 1000, 2)
  var coordinator = started, offer = offers[0]
  for _ in 0..2 * visits_until_idle {
    offer = offer_in(coordinator.submit(0, receipt_for(offer, 1), 1))
  }

  expect lanes_in(coordinator.submit(0, receipt_for(offer, 1), 1)) == [1]
}

test "a milestone fires on the stripes' sum, with withdrawals counted" {
  (started, offers) = start([1000], 10_000, 2)
  var coordinator = started
  expect lanes_in(coordinator.submit(0, receipt_for(offers[0], 0), 1000)) == [1]
  expect coordinator.resubmit(0, [receipt_for(offers[1], -1)], 1000) == :changed(none, none)
  expect coordinator.submit(1, Receipt {}, 1)
    is :changed(some(Crossing { milestones: [1000], total: 1000 }), _)
}

test "allowances stay short of the milestone, and grow again beyond it" {
  var coordinator = start([1000, 5000], 10_000, 1).0
  expect 990 < coordinator.spread() <= 999
  for amount in [892, 1, 1, 1, 1, 1, 1, 1, 1] { _ = coordinator.gather_and_submit(amount) }
  expect 90 < coordinator.spread() <= 99
  _ = coordinator.gather_and_submit(100)
  expect 3990 < coordinator.spread() <= 3999
}

test "max_spread limits the allowances when a milestone is far off, or there is none" {
  expect 396 < start(if each(true, false) { [1_000_000] } else { [] }, 400, 2).0.spread() <= 400
}

test "a thread is dealt more after a change that was too large for it" {
  (started, offers) = start([], 1000, 4)
  var coordinator = started
  expect offers[2].allowance.down < 50
  expect offer_in(coordinator.submit(2, receipt_for(offers[2], 0), -50)).allowance.down >= 50
}

test "a change that would overflow leaves the total as it was" {
  (started, offers) = start([], 1000, 2)
  var coordinator = started
  expect lanes_in(coordinator.submit(1, receipt_for(offers[1], 0), Int.max_value())) == [0]
  expect coordinator.resubmit(1, [receipt_for(offers[0], 1)], Int.max_value()) fails Overflow {}
  expect coordinator.bounds() == Bounds { low: 1, high: 1 }
}

test "near a milestone the coordinator takes each change itself, until it's past" {
  var coordinator = start([1000], 10_000, 2).0
  expect coordinator.submit(0, Receipt {}, 980) is :recall(_)
  expect coordinator.gather_and_submit(980) == :changed(none, none)
  expect coordinator.submit(0, Receipt {}, 10) == :changed(none, none)
  expect coordinator.bounds() == Bounds { low: 990, high: 990 }
  expect coordinator.submit(1, Receipt {}, 15)
    is :changed(some(Crossing { milestones: [1000], total: 1005 }), some(_))
}

test "small changes among large ones don't start a gather" {
  var coordinator = start([], 1000, 2).0
  for amount in [500, 1, 1, 500, 1, 1, -500, 1] {
    expect coordinator.submit(0, Receipt {}, amount) == :changed(none, none)
  }
}

test "a counter that's closing stays exact" {
  var coordinator = start([], 1000, 2).0
  coordinator.stop_dealing()
  expect coordinator.gather_and_submit(1) == :changed(none, none)
}
