// Races pledges and their refunds on real threads, and checks that quick bounds stop at zero.

import cores
import milestones { Counter, Counters }
import tasks
import ./helpers { insist }

const pledges = 100_000
const pledge = 7

fn main() {
  with Counters = milestones.for_threads(4, id: tasks.Notify.new()) {
    // With an offset, each refund goes to another thread's stripe than its pledge did.
    for offset in 0..=1 {
      counter = milestones.open([1_000_000], 10_000)
      cores.each(4, thread => if thread < 3 {
        give(counter, thread, offset)
      } else {
        watch(counter)
      })

      report = counter.report()
      insist(counter.total() == 0, "the total ends at 0")
      Console.print("offset {offset}: {report.visits} visits and {report.gathers} gathers")
    }
  }
}

fn give(counter: Counter, thread: Size, offset: Size) {
  for _ in 0..pledges {
    _ = counter.add(thread, pledge)
    counter.withdraw((thread + offset) % 3, pledge)
  }
}

fn watch(counter: Counter) {
  for _ in 0..4 * pledges {
    bounds = counter.bounds(3)
    insist(0 <= bounds.low <= 3 * pledge, "the low end is from 0 to the most that's pledged")
    insist(bounds.low <= bounds.high <= bounds.low + 10_000, "bounds keep to max_spread")
  }
}
