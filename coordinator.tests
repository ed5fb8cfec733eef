import ./policy { eager_reads, top_ups_per_plan, visits_until_idle }

// Returns a counter at zero whose fence is down, so that only milestones and `max_spread` limit it.
fn unfenced(milestones: [Int], max_spread: Amount, threads: Threads) -> Coordinator {
  var coordinator = Coordinator.new(Tally.new(milestones, 0), max_spread, threads)
  while coordinator.fence.state() is :up {
    coordinator.fence.note_change(Bounds { low: 0, high: 0 }, -1, max_spread)
  }

  coordinator
}

// Returns such a counter, and the offer that each thread got for a change of nothing.
fn start(milestones: [Int], max_spread: Amount, threads: Threads) -> (Coordinator, List<Offer>) {
  var coordinator = unfenced(milestones, max_spread, threads)
  var offers = List<Offer>()
  for lane in 0..threads { offers.push(offer_in(coordinator.ask(u8(lane), 0))) }

  (coordinator, offers)
}

// The answer to a change that fired nothing, and was dealt nothing.
const only_made = ChangeAnswer.made(Changed {})

fn dealt(answer: ChangeAnswer) -> Offer? {
  if answer is :made(changed) { changed.offer } else { none }
}

// Whether a change fired nothing, and was dealt an allowance.
fn is_dealt(answer: ChangeAnswer) -> Bool {
  answer is :made(Changed { crossing: none, offer: some(_) })
}

fn offer_in(answer: ChangeAnswer) -> Offer { dealt(answer) else panic("there's no offer") }

fn receipt_for(offer: Offer, net: Int) -> Receipt {
  Receipt { lane: offer.lane, ticket: offer.ticket, level: offer.allowance.down + net }
}

fn unspent(recalls: [Offer]) -> List<Receipt> { recalls.map(recall => receipt_for(recall, 0)) }

fn lanes_in(answer: ChangeAnswer) -> List<u8> {
  if answer is :recall(recalls) { recalls.map(recall => recall.lane) } else { [] }
}

fn Coordinator.ask(edit self, lane: u8, change: Change, own: Receipt? = none) -> ChangeAnswer {
  receipt = own else Receipt { lane }
  has_handed_in = @settle(receipt)
  @submit(Request { receipt, change }, has_handed_in)
}

fn Coordinator.ask_again(edit self, lane: u8, change: Change, receipts: [Receipt]) -> ChangeAnswer {
  for receipt in receipts { _ = @settle(receipt) }
  @resubmit(Request { receipt: Receipt { lane }, change })
}

fn Coordinator.hand_in(edit self, receipts: [Receipt]) -> Int {
  for receipt in receipts { _ = @settle(receipt) }
  @finish_gather()
}

fn Coordinator.spread(self) -> Int { @bounds().high - @bounds().low }

fn Coordinator.gather_and_submit(edit self, change: Change) -> ChangeAnswer {
  recalls = @start_gather()
  @ask_again(0, change, unspent(recalls))
}

test "a gather counts every stripe, once" {
  (started, offers) = start([1000], 10_000, 2)
  var coordinator = started
  receipts = [receipt_for(offers[0], 200), receipt_for(offers[1], -10)]
  _ = coordinator.start_gather()
  for _ in 0..2 { expect coordinator.hand_in(receipts) == 190 }
  next = offer_in(coordinator.ask(0, 1, receipts[0]))
  _ = coordinator.hand_in(receipts)
  expect coordinator.bounds().low + next.allowance.down == 191
    and coordinator.gathers == 1
    and coordinator.spread() > 0
}

test "nothing is dealt until a gather has every stripe" {
  (started, offers) = start([], 1000, 2)
  var coordinator = started
  _ = coordinator.start_gather()
  expect coordinator.ask(0, 5, receipt_for(offers[0], 5)) == only_made
  expect coordinator.ask_again(0, 5, []) == only_made
  expect is_dealt(coordinator.ask_again(0, 5, [receipt_for(offers[1], 5)]))
}

test "a gather skips threads that hold nothing" {
  var coordinator = Coordinator.new(Tally.new([], 0), 100_000, 64)
  for lane in [u8(40), 7] { _ = coordinator.ask(lane, 1) }
  expect coordinator.start_gather().map(recall => recall.lane) == [7, 40]
}

test "others finish a gather whose thread has stopped, and it still gets an exact total" {
  var coordinator = start([], 1000, 2).0
  recalls = coordinator.start_gather()
  var answer = coordinator.ask(0, 1), total = 0
  while dealt(answer) is none {
    answer = if answer is :recall(idle) {
      coordinator.ask_again(0, 1, unspent(idle))
    } else {
      total += 1
      expect total <= 2 * visits_until_idle + gather_patience
      coordinator.ask(0, 1)
    }
  }

  expect coordinator.hand_in(unspent(recalls)) == total
}

// With this many threads, the stopped one isn't found to be idle first.
test "a gather is taken over as soon as its patience has run out" {
  var coordinator = Coordinator.new(Tally.new([], 0), 1_000_000, 64)
  offer = offer_in(coordinator.ask(9, 1))
  _ = coordinator.start_gather()
  for _ in 0..gather_patience { expect coordinator.ask(0, 1) == only_made }
  expect lanes_in(coordinator.ask(0, 1)) == [9]
  expect is_dealt(coordinator.ask_again(0, 1, unspent([offer])))
  expect coordinator.gathers == 1
}

test "dealing starts again if a gather's thread stops once nothing is out" {
  var coordinator = Coordinator.new(Tally.new([], 0), 1_000_000, 2)
  _ = coordinator.start_gather()
  for _ in 0..gather_patience { expect coordinator.ask(0, 1) == only_made }
  expect is_dealt(coordinator.ask(0, 1))
}

test "running out takes a gather if it's a milestone that limits the allowance" {
  (started, offers) = start([1000], 10_000, 2)
  var coordinator = started
  expect lanes_in(coordinator.ask(0, 1, receipt_for(offers[0], 400))) == [1]
  next = offer_in(coordinator.ask_again(0, 1, [receipt_for(offers[1], 400)]))
  expect next.allowance.up < offers[0].allowance.up / 2
}

test "after an allowance runs out early, the next ones are renewed from a reserve while it lasts" {
  (started, offers) = start([100_000], 1_000_000, 4)
  var coordinator = started
  expect lanes_in(coordinator.ask(0, 1, receipt_for(offers[0], 20_000))) == [1, 2, 3]
  var answer = coordinator.ask_again(0, 1, unspent(offers[1..])), renewals = -1
  others = [u8(1), 2, 3].map(lane => offer_in(coordinator.ask(lane, 0)))
  while dealt(answer) is some(offer) {
    renewals += 1
    answer = coordinator.ask(0, 1, receipt_for(offer, offer.allowance.up))
  }

  expect renewals >= 2 and lanes_in(answer) == [1, 2, 3] and coordinator.gathers == 2

  // That got most of the way, so whole shares are dealt again, and running out takes a gather.
  next = offer_in(coordinator.ask_again(0, 1, unspent(others)))
  _ = coordinator.ask(1, 0)
  expect lanes_in(coordinator.ask(0, 1, receipt_for(next, next.allowance.up))) == [1]
}

test "a thread that was being topped up starts a gather once the milestone is near" {
  (started, offers) = start([5500], 1000, 2)
  var coordinator = started, latest = offers
  for turn in 0..100 {
    lane = turn % 2
    receipt = receipt_for(latest[lane], latest[lane].allowance.up)
    has_top_ups = coordinator.seats[lane].top_ups_left > 0
    is_near = 5499 - (coordinator.bounds().low + receipt.level) <= 1000
    answer = coordinator.ask(u8(lane), 1, receipt)
    if is_near {
      expect has_top_ups and lanes_in(answer) == [u8(1 - lane)] and coordinator.gathers == 1
      return
    }

    latest[lane] = offer_in(answer)
  }

  expect false
}

test "far from a milestone, a thread that runs out is dealt more without a gather" {
  (started, offers) = start([1_000_000], 1000, 2)
  var coordinator = started
  next = offer_in(coordinator.ask(0, 100, receipt_for(offers[0], 400)))
  expect coordinator.gathers == 0
  expect coordinator.hand_in(unspent([next, offers[1]])) == 500
}

test "an idle thread's allowance is taken back" {
  (started, offers) = start([], 1000, 2)
  var coordinator = started, answer = ChangeAnswer.made(Changed { offer: offers[0] })
  for _ in 0..3 * visits_until_idle {
    offer = dealt(answer) else break
    answer = coordinator.ask(0, 1, receipt_for(offer, offer.allowance.up))
  }

  expect lanes_in(answer) == [1]
}

test "a milestone fires on the stripes' sum, with withdrawals counted" {
  (started, offers) = start([1000], 10_000, 2)
  var coordinator = started
  expect lanes_in(coordinator.ask(0, 1000, receipt_for(offers[0], 0))) == [1]
  expect coordinator.ask_again(0, 1000, [receipt_for(offers[1], -1)]) == only_made
  expect coordinator.ask(1, 1)
    is :made(Changed { crossing: some(Crossing { milestones: [1000], total: 1000 }), .. })
}

test "allowances stay short of the milestone, and grow again beyond it" {
  var coordinator = start([1000, 5000], 10_000, 1).0
  expect 990 < coordinator.spread() <= 999
  for amount in [892, 1, 1, 1, 1, 1, 1, 1, 1] { _ = coordinator.gather_and_submit(amount) }
  expect 90 < coordinator.spread() <= 99
  _ = coordinator.gather_and_submit(100)
  expect 3990 < coordinator.spread() <= 3999
}

test "max_spread limits the allowances when a milestone is far off, or there is none" {
  expect 396 < start(if each(true, false) { [1_000_000] } else { [] }, 400, 2).0.spread() <= 400
}

test "a thread is dealt more after changes that were too large for it" {
  (started, offers) = start([], 1000, 4)
  var coordinator = started
  expect offers[2].allowance.down < 50
  next = offer_in(coordinator.ask(2, -50, receipt_for(offers[2], 0)))
  expect next.allowance.down > offers[2].allowance.down
  expect offer_in(coordinator.ask(2, -50, receipt_for(next, 0))).allowance.down >= 50
}

test "a change that would overflow leaves the total as it was" {
  (started, offers) = start([], 1000, 2)
  var coordinator = started
  expect lanes_in(coordinator.ask(1, Int.max_value(), receipt_for(offers[1], 0))) == [0]
  expect coordinator.ask_again(1, Int.max_value(), [receipt_for(offers[0], 1)]) fails Overflow {}
  expect coordinator.bounds() == Bounds { low: 1, high: 1 }
}

test "near a milestone the coordinator takes each change itself, until it's past" {
  var coordinator = start([1000], 10_000, 2).0
  expect coordinator.ask(0, 980) is :recall(_)
  expect coordinator.gather_and_submit(980) == only_made
  expect coordinator.ask(0, 10) == only_made
  expect coordinator.bounds() == Bounds { low: 990, high: 990 }
  expect coordinator.ask(1, 15) is :made(Changed {
    crossing: some(Crossing { milestones: [1000], total: 1005 }),
    offer: some(_),
  })
}

test "small changes among large ones don't start a gather" {
  var coordinator = start([], 1000, 2).0
  for amount in [1, 1, 500, 1, 1, -500, 1] { expect coordinator.ask(0, amount) == only_made }
}

test "a counter stays exact until every hold has been released" {
  var coordinator = start([], 1000, 2).0
  for _ in 0..2 { coordinator.hold() }
  expect coordinator.gather_and_submit(1) == only_made
  coordinator.release()
  expect coordinator.ask(0, 1) == only_made
  coordinator.release()
  expect is_dealt(coordinator.ask(0, 1))
}

// Returns a counter, far from zero, whose two threads hold windows, and their offers.
fn start_with_windows(max_spread: Amount) -> (Coordinator, List<Offer>) {
  var coordinator = Coordinator.new(Tally.new([], 1_000_000), max_spread, 2), offers = List<Offer>()
  for lane in [u8(0), 1] {
    request = Request { receipt: Receipt { lane }, change: 0, reads: 4 }
    offers.push(offer_in(coordinator.submit(request, false)))
  }

  (coordinator, offers)
}

test "only a thread that reads the bounds gets a window" {
  expect start([], 1000, 2).1.all(offer => offer.window is none)
  expect start_with_windows(1000).1.all(offer => {
    offer.window is some(window) and window.high - window.low == 1000
  })
}

test "a change that would leave a window waits for its stripe to be sealed" {
  (started, offers) = start_with_windows(1000)
  var coordinator = started
  _ = coordinator.ask(1, 1)
  change = each(900, -900)
  expect lanes_in(coordinator.ask(0, change, receipt_for(offers[0], 0))) == [1]
  expect coordinator.ask_again(0, change, unspent([offers[1]]))
    is :made(Changed { crossing: none, .. })
  expect coordinator.gathers == 0
}

test "if allowances cover few changes, only a thread that reads very often gets a window" {
  var coordinator = Coordinator.new(Tally.new([], 0), 4000, 16)
  _ = coordinator.ask(0, 10)
  expect not coordinator.would_give_window(1, 4) and coordinator.would_give_window(1, eager_reads)
}

test "a steady thread is topped up by the same plan, but not under a hold" {
  (started, offers) = start([], 1000, 1)
  var coordinator = started, offer = offers[0], allowances = List<Allowance>()
  for _ in 0..top_ups_per_plan {
    offer = offer_in(coordinator.ask(0, 1, receipt_for(offer, offer.allowance.up)))
    allowances.push(offer.allowance)
  }

  expect allowances.all(allowance => allowance == offer.allowance)
  expect coordinator.seats[0].top_ups_left == 1
  coordinator.hold()
  expect coordinator.ask(0, 1, receipt_for(offer, 0)) == only_made
}
