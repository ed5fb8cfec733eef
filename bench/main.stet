// Times the package against a total behind one lock, with every core changing the same counter.

import cores
import milestones { Amount, Counters }
import random
import tasks
import unicode

const changes_per_thread = 2_000_000

data Load {
  name: Text,
  goals: List<Int>,
  max_spread: Amount = 100_000_000,
  changes: List<Int>,  // Each thread cycles through these. A negative one is a withdrawal.
}

locked port Plain = OneLock { change }

type OneLock { total: Int = 0, goals: List<Int>, fired: Size = 0 }

fn OneLock.change(edit self, amount: Int) -> Int {
  before = @fired
  @total += amount
  while @goals.get(@fired) is some(goal) and goal <= @total { @fired += 1 }
  @fired - before
}

fn loads() -> List<Load> {
  var rng = random.new(1)
  pledges = List.filled_by(1024, _ => rng.between(100, 10_000))
  mixed = pledges.map(pledge => if rng.below(10) == 0 { -pledge } else { pledge })
  goals = List.filled_by(20, i => (i + 1) * 400_000_000)
  close_goals = List.filled_by(2000, i => (i + 1) * 20_000_000)
  [
    Load { name: "20 milestones", goals, changes: pledges },
    Load { name: "a tenth withdrawn", goals, changes: mixed },
    Load { name: "2,000 milestones", goals: close_goals, changes: pledges },
    Load { name: "hovering at a line", goals: [1], changes: [-500, 500] },
    Load { name: "max_spread 100,000", goals, max_spread: 100_000, changes: pledges },
    Load { name: "max_spread 0", goals, max_spread: 0, changes: pledges },
  ]
}

// Returns the time for each change, over all the threads, and how many milestones fired.
fn run(load: Load, threads: Size, change: concurrent fn(Size, Int) -> Int) -> (Text, Int) {
  start = Clock.monotonic()
  fired = cores.map(List.filled_by(threads, thread => thread), thread => {
    var count = 0
    for _ in 0..changes_per_thread / load.changes.size {
      for amount in load.changes { count += change(thread, amount) }
    }

    count
  })

  seconds = (Clock.monotonic() - start).float_seconds()
  ("{(seconds * 1e9 / F64(threads * changes_per_thread)).to_fixed(1)} ns", fired.sum())
}

fn main() {
  threads = cores.count()
  var rows: List<List<Text>> = [["{threads} threads", "one lock", "striped", "gathers"]]
  for load in loads() {
    (plain_time, plain_fired) = with Plain = OneLock { goals: load.goals } {
      run(load, threads, (_, amount) => Plain.change(amount))
    }

    with Counters = milestones.for_threads(threads, id: tasks.Notify.new()) {
      counter = milestones.open(load.goals, load.max_spread)
      (time, fired) = run(load, threads, (thread, amount) => {
        change(counter, thread, amount) catch e { panic("{e}") }
      })

      if fired != plain_fired { panic("the two counters fired different milestones") }
      rows.push([load.name, plain_time, time, counter.report().gathers.with_commas()])
    }
  }

  Console.print(unicode.format_table(rows, [:left, :right, :right, :right]))
}

fn change(counter: milestones.Counter, thread: Size, amount: Int) -> Int {
  if amount >= 0 { return counter.add(thread, amount)?.milestones.size else 0 }
  counter.withdraw(thread, -amount)
  0
}
