// Times a crowdfunding site's last minutes: 1,000 counters, one of which gets most of the changes.
//
// With no arguments it runs every case. `campaign THREADS DOLLARS` runs one, with that max_spread.
// A last argument of `all-goals` has the quiet counters pass their milestones too.

import milestones { Amount, Counter, Counters, Threads }
import random
import tasks
import unicode
import ../test/helpers { on_threads }

const counter_count = 1000
const goal_count = 40
const change_count = 50_000_000

// Amounts are in cents. A change nets about $83, so these gaps let a counter pass all its goals.
const busy_gap = 8_000_000_000
const quiet_gap = 2_000_000

// What one thread did and was told.
data Record { net: Int = 0, fired: Int = 0, widest: Int = 0 }

fn main() {
  args = Env.args()
  gap = if args.has("all-goals") { quiet_gap } else { busy_gap }
  numbers = args.filter_map(arg => arg.to_int())
  if numbers is [threads, dollars] { return Console.print(run(threads, 100 * dollars, gap)) }

  var rows: List<List<Text>> = [["max_spread", "4 threads", "16 threads", "64 threads"]]
  for dollars in [1000, 10_000, 100_000, 1_000_000] {
    var row: List<Text> = ["${dollars.with_commas()}"]
    for threads in [4, 16, 64] { row.push(run(threads, 100 * dollars, gap)) }
    rows.push(row)
  }

  Console.print(unicode.format_table(rows, [:right, :right, :right, :right]))
}

// Returns how long the campaign took.
fn run(threads: Threads, max_spread: Amount, gap: Int) -> Text {
  start = Clock.monotonic()
  with Counters = milestones.for_threads(threads, id: tasks.Notify.new()) {
    counters = List.filled_by(counter_count, i => {
      goals = List.filled_by(goal_count, n => (n + 1) * if i == 0 { busy_gap } else { gap })
      milestones.open(goals, max_spread)
    })

    records = on_threads(threads, thread => work(counters, thread, change_count / threads))

    if counters[0].report().next_milestone is not none { panic("a milestone didn't fire") }
    if records.sum(record => record.fired) < goal_count { panic("a milestone wasn't announced") }
    if records.any(record => record.widest > max_spread) { panic("bounds were too wide") }
    if counters.sum(counter => counter.close()) != records.sum(record => record.net) {
      panic("a change was lost")
    }
  }

  "{(Clock.monotonic() - start).float_seconds().to_fixed(2)} s"
}

fn work(counters: [Counter], thread: Size, changes: Size) -> Record {
  var rng = random.new(thread), record = Record {}
  for step in 1..=changes {
    counter = counters[if rng.below(5) < 4 { 0 } else { rng.below(counter_count) }]
    cents = pledge(edit rng)
    if rng.below(20) == 0 {
      counter.withdraw(thread, cents)
      record.net -= cents
    } else {
      if counter.add(thread, cents) is some(crossing) { record.fired += crossing.milestones.size }
      record.net += cents
    }

    if step % 10 == 0 {
      bounds = counter.bounds(thread)
      record.widest = max(record.widest, bounds.high - bounds.low)
    }

    if step % 10_000 == 0 { _ = counter.total() }
  }

  record
}

fn pledge(edit rng: random.Rng) -> Amount {
  match rng.below(5000) {
    0 => 1_000_000
    1..=50 => rng.between(25_000, 250_000)
    else => rng.between(500, 15_000)
  }
}
