// Remembers which threads have been busy, and divides a budget among them to match.

must only panic explicitly

import ./stripe { Allowance, Amount }

// A program can't run on more cores than this.
pub const max_threads = 256

pub type Threads = Int where 1 <= it <= max_threads

// A weight is a fraction of all the recent activity, where this stands for the whole.
const whole = 1 << 20

type Weight = Int where 0 <= it <= whole
data Weights { up: Weight = 0, down: Weight = 0 }

pub type Activity { threads: List<Weights> } where 1 <= threads.size <= max_threads

pub fn Activity.new(threads: Threads) -> Activity {
  claim result.thread_count() == threads

  Activity { threads: List.filled(threads, Weights {}) }
}

pub fn Activity.thread_count(self) -> Threads { @threads.size }

// Takes in what each thread needed in the last round, which counts for as much as all earlier
// rounds together. Rounds get much smaller as a milestone nears, so weights are fractions of their
// round. Plain amounts would let one large, old round outweigh all the later ones.
pub fn Activity.record(edit self, needs: [Allowance]) {
  require needs.size == @threads.size
  claim @thread_count() == (old self).thread_count()

  var all: i128 = 0
  for need in needs {
    all += need.up
    all += need.down
  }

  if all <= 0 { return }
  for thread, need in needs {
    before = @threads[thread]
    @threads[thread] = Weights {
      up: blend(before.up, need.up, all),
      down: blend(before.down, need.down, all),
    }
  }
}

fn blend(weight: Weight, need: Amount, all: i128) -> Weight {
  require all > 0

  latest = Weight.of(i128(need) * whole / all) else panic("a need is part of the sum of the needs")
  (weight + latest) / 2
}

// Returns an allowance for each thread. About a fifth of the budget is divided evenly. With less,
// a thread that has been idle ends a round almost at once, and short rounds are a poor guide.
pub fn Activity.divide(self, budget: Amount) -> List<Allowance> {
  claim result.size == @thread_count()
  claim result.sum(allowance => allowance.up) + result.sum(allowance => allowance.down) <= budget

  even = whole / 4 / (2 * @threads.size)
  all = @threads.sum(weights => weights.up + weights.down + 2 * even)
  var allowances = List<Allowance>()
  allowances.reserve(@threads.size)
  for thread, weights in @threads {
    spec dealt = allowances.sum(each => each.up) + allowances.sum(each => each.down)
    spec weighed = @threads[..thread].sum(each => each.up + each.down + 2 * even)

    invariant allowances.size == thread and dealt * all <= budget * weighed

    allowances.push(Allowance {
      up: share(budget, weights.up + even, all),
      down: share(budget, weights.down + even, all),
    })
  }

  allowances
}

// Rounds down, or the shares could add up to more than the budget.
fn share(budget: Amount, weight: Int, all: Int) -> Amount {
  require 0 <= weight <= all, all >= 1
  claim result * all <= budget * weight

  budget.mul_div(weight, all, :floor) else never
}
