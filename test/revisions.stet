// Races revisions against real threads, and times them as fired milestones pile up.

import cores
import milestones { Amount, BadRevision, Counter, Counters, Fired, Threads }
import random
import tasks
import ./helpers { insist, on_threads }

// What one thread did and was told.
data Record {
  net: Int = 0,
  fired: List<Fired> = [],
  announced: List<Int> = [],
  dropped: List<Int> = [],
}

// Scripts run side by side, so the limit is on CPU time.
const one_second = tasks.Limits { cpu: :total(1s) }

fn main() {
  with Counters = milestones.for_threads(4, id: tasks.Notify.new()) {
    announce_while_others_add()
    tasks.isolated(limits: one_second, () => pile_up(step: 10))
    tasks.isolated(limits: one_second, () => pile_up(step: -10))
  }

  race(threads: 4, changes: 300_000, max_spread: 10_000)
  race(threads: 4, changes: 50_000, max_spread: 0)
  race(threads: 64, changes: 5000, max_spread: 1_000_000)
}

fn Record.add(edit self, counter: Counter, thread: Size, amount: Amount) {
  @net += amount
  crossing = counter.add(thread, amount) else return
  for milestone in crossing.milestones {
    @fired.push(Fired { milestone, amount, total: crossing.total })
  }
}

fn announce_while_others_add() {
  counter = milestones.open([], 10_000)
  records = cores.map([0, 1, 2, 3], thread => {
    if thread == 3 { return announce_thousands(counter) }
    var record = Record {}
    for _ in 0..100_000 { record.add(counter, thread, 1) }
    record
  })

  fired = records[3].announced.map(goal => Fired { milestone: goal, amount: 1, total: goal })
  insist(fired_in(records) == fired, "just the accepted milestones fire, at their own totals")
  insist(counter.total() == 300_000, "the total has every addition")
  insist(counter.listing() == milestones.Listing { pending: [], fired }, "they're all listed")
}

fn announce_thousands(counter: Counter) -> Record {
  var record = Record {}
  for goal in 1000..=300_000 by 1000 {
    total = counter.revise(announce: [goal]) catch BadRevision.reached(_) { continue }
    insist(total < goal, "a milestone is accepted only above the total")
    record.announced.push(goal)
  }

  record
}

// Fires 100,000 milestones, and announces each once the one before has fired. If `step` is
// negative, each lies below all that have fired.
fn pile_up(step: Int) {
  counter = milestones.open([10], 10_000)
  for turn in 0..100_000 {
    crossing = counter.add(turn, 10) else panic("broken: each addition fires a milestone")
    if step < 0 { counter.withdraw(turn, 10 - step) }
    _ = counter.revise(announce: [crossing.milestones[0] + step])
  }

  goals = List.filled_by(100_001, turn => 10 + turn * step)
  fired = goals[..100_000].map(goal => Fired { milestone: goal, amount: 10, total: goal })
  listing = counter.listing()
  insist(listing.fired == fired and listing.pending == goals[100_000..], "all but the last fired")
}

// Every thread adds, withdraws, announces and moves milestones.
fn race(threads: Threads, changes: Size, max_spread: Amount) {
  with Counters = milestones.for_threads(threads, id: tasks.Notify.new()) {
    counter = milestones.open([], max_spread)
    records = on_threads(threads, thread => work(counter, thread, changes))

    listing = counter.listing()
    total = counter.close()
    fired = fired_in(records)
    insist(total == records.sum(record => record.net), "the total has every change")
    insist(listing.pending.all(goal => goal > total), "no milestone is missed")
    insist(listing.fired.sorted_by(it => it.milestone) == fired, "the listing has what was fired")
    insist(fired.all(it => it.total - it.amount < it.milestone <= it.total), "each was reached")

    ends =
      records.flat_map(record => record.dropped) + fired.map(it => it.milestone) + listing.pending
    insist(
      records.flat_map(record => record.announced).sorted() == ends.sorted(),
      "each announcement is dropped, fires or is still pending",
    )

    Console.print("{threads} threads announced {ends.size} milestones, and fired {fired.size}")
  }
}

fn work(counter: Counter, thread: Size, changes: Size) -> Record {
  var rng = random.new(thread), record = Record {}
  for _ in 0..changes {
    amount = rng.below(40)
    if rng.below(5) == 0 {
      counter.withdraw(thread, amount)
      record.net -= amount
    } else {
      record.add(counter, thread, amount)
    }

    if rng.below(200) == 0 {
      goal = counter.bounds(thread).low + rng.below(100_000)
      drop = copy record.announced.last_items(rng.below(2))
      _ = counter.revise([goal], drop) catch BadRevision(_) { continue }
      record.announced.push(goal)
      record.dropped.extend(drop)
    }
  }

  record
}

fn fired_in(records: [Record]) -> List<Fired> {
  records.flat_map(record => record.fired).sorted_by(fired => fired.milestone)
}
