type Crowd { traffic: Traffic, threads: List<Activity> }

fn Crowd.new(threads: Threads) -> Crowd {
  traffic = Traffic.new()
  Crowd { traffic, threads: List.filled(threads, traffic.newcomer(1, 0, threads)) }
}

// Each thread moves the total by its amount, and then they all ask for allowances.
fn Crowd.play(edit self, moves: [Int], budget: Amount, times: Size = 1) {
  for _ in 0..times {
    for thread, moved in moves { @traffic.record(edit @threads[thread], moved, budget) }
    for edit activity in @threads { @traffic.age(edit activity, 0) }
  }
}

fn Crowd.shares(self, budget: Amount) -> List<Allowance> {
  @threads.map(activity => activity.plan(activity.share(@threads.size)).allowance(budget))
}

test "with no history, the budget is divided evenly" {
  expect Crowd.new(2).shares(1000) == List.filled(2, Allowance { up: 485, down: 14 })
}

test "shares follow each thread's activity, and an idle thread still gets a little" {
  var crowd = Crowd.new(3)
  crowd.play([600, 200, 0], 1000, times: 20)
  expect crowd.shares(1000).map(allowance => allowance.up) == [687, 250, 32]
}

test "a thread that withdraws gets room to withdraw" {
  var crowd = Crowd.new(2)
  crowd.play([500, -500], 1000, times: 20)
  expect crowd.shares(1000) == [Allowance { up: 485, down: 14 }, Allowance { up: 14, down: 485 }]
}

test "two small budgets outweigh a long history of large ones" {
  var crowd = Crowd.new(2)
  crowd.play([1_000_000_000, 0], 1_000_000_000, times: 50)
  crowd.play([0, 10], 10, times: 2)
  shares = crowd.shares(1000)
  expect shares[1].up > 2 * shares[0].up
}

test "a thread that keeps running out earns most of the budget, from however small a start" (
  budget: Amount,
  size: Amount,
) {
  threads: Threads = each(2, 64, max_threads)
  change = each(size, -size)
  var crowd = Crowd.new(threads)
  crowd.play([budget], budget, times: each(0, 100))

  // The last thread spends all that it's given, and then brings the change that didn't fit.
  edit last = crowd.threads[threads - 1]
  var room = 0
  for _ in 0..100 {
    for moved in [change.sign() * room, change] { crowd.traffic.record(edit last, moved, budget) }
    crowd.traffic.age(edit last, 0)
    allowance = last.plan(last.share(threads)).allowance(budget)
    room = if change < 0 { allowance.down } else { allowance.up }
  }

  expect change == 0 or room >= budget / 2
}

test "a time in which nothing moved changes nothing" {
  var crowd = Crowd.new(2)
  crowd.play([500, 0], 1000)
  before = crowd.shares(1000)
  crowd.play([0, 0], 1000)
  expect crowd.shares(1000) == before
}

test "only rounding is lost from a budget" (rounds: List<[Change; 3]>, budget: Amount) {
  var crowd = Crowd.new(3)
  for moves in rounds { crowd.play([moves[0], moves[1], moves[2]], budget) }
  dealt = crowd.shares(budget).sum(allowance => i128(allowance.up) + allowance.down)
  expect (dealt - budget).abs() <= 6 + budget / 100_000
}

test "the largest moves and budget fit, with the most threads" {
  most = Int.max_value()
  var crowd = Crowd.new(max_threads)
  crowd.play(List.filled(max_threads, most), most)
  expect crowd.shares(most).all(allowance => most / 300 < allowance.up < most / 256)
}

test "a rare huge change is soon forgotten" {
  var traffic = Traffic.new()
  traffic.note_size(-128)
  expect traffic.typical() == 128.0
  traffic.note_size(1_000_000)
  for _ in 0..50 { traffic.note_size(128) }
  expect 128.0 <= traffic.typical() < 150.0
}

test "a window leaves room on the side that the total has been moving to" {
  step = each(1, -1)
  traffic = Traffic.new()
  var activity = traffic.newcomer(1, 0, 1)
  for time in 1..20 { traffic.age(edit activity, time * step) }
  margin = activity.plan(1.0, has_window: true).margin_of(1000)
  expect if step > 0 { margin < 50 } else { margin > 950 }
}
