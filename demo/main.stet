// A campaign's last minutes: four threads take pledges and refunds, and stretch goals unlock.

import cores
import milestones { Counter, Counters }
import random
import tasks

const threads = 4
const pledges_per_thread = 100_000

// Amounts are in cents.
const goals = Map<Int, Text>.of_pairs([
  (500_000_000, "a hardcover edition"),
  (1_000_000_000, "a fold-out map"),
  (1_500_000_000, "an audiobook"),
])

fn main() {
  with Counters = milestones.for_threads(threads, id: tasks.Notify.new()) {
    // The progress bar may be off by $500,000, and in return threads seldom wait for each other.
    raised = milestones.open(goals.keys(), max_spread: 50_000_000)
    cores.each(threads, thread => take_pledges(raised, thread))

    pledges = (threads * pledges_per_thread).with_commas()
    Console.print("{pledges} pledges took {raised.report().visits} visits to the coordinator")
    Console.print("The campaign closed at {dollars(raised.close())}")
  }
}

fn take_pledges(raised: Counter, thread: Size) {
  var rng = random.new(thread)
  for number in 1..=pledges_per_thread {
    cents = 100 * rng.between(1, 100)
    if raised.add(thread, cents) is some(crossing) {
      for goal in crossing.milestones {
        Console.print(
          "{dollars(cents)} took the total to {dollars(crossing.total)}, unlocking {goals[goal]}"
        )
      }
    }

    if rng.below(20) == 0 { raised.withdraw(thread, cents) }  // The backer changed their mind.
    if thread == 0 and number % 40_000 == 0 {
      bounds = raised.bounds(thread)
      Console.print("  so far: {dollars(bounds.low)} to {dollars(bounds.high)}")
    }
  }
}

fn dollars(cents: Int) -> Text { "${(cents / 100).with_commas()}" }
