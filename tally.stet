// An exact total and its milestones. This is the only code that decides whether one has fired.

must only panic explicitly

import ./history { Fired, History }
import ./ordered
import ./queue { Queue }
import ./revision { BadRevision, Revision }

// What an addition that reached at least one milestone is told.
pub data Crossing {
  milestones: List<Int>,  // The ones that it reached, lowest first.
  total: Int,             // The exact total just after it.
}

// A counter's milestones at one moment.
pub data Listing {
  pending: List<Int>,  // Lowest first.
  fired: List<Fired>,  // In the order that they fired. Those of one addition come lowest first.
}

pub type BadMilestone = repeated(Int) | already_reached(Int)

BadMilestone is Shown {
  fn text(self) -> Text {
    match self {
      :repeated(milestone) => "the milestone {milestone} is listed twice"
      :already_reached(milestone) => "the milestone {milestone} isn't above the starting total"
    }
  }
}

// The total would no longer fit in an Int.
pub data Overflow {}

Overflow is Shown {
  fn text(self) -> Text { "the total would no longer fit in an Int" }
}

// A milestone is in the queue until it fires, and from then on in the history.
pub type Tally { pub readonly total: Int, queue: Queue, history: History = History.new() }
  // No milestone is reached without firing, and none fires twice.
  claim every milestone in @pending() { @total < milestone and not @has_fired(milestone) }
  claim every i, entry in @fired() {
    every j in 0..i { @fired()[j].milestone != entry.milestone }
  }

// Refuses a milestone that no addition could be the first to reach, since it would never fire.
pub fn Tally.new(milestones: [Int], start: Int) -> Tally fails BadMilestone {
  claim if fails {
    milestones.any(
      milestone => milestone <= start or milestones.count(other => other == milestone) > 1
    )
  }

  claim if succeeds {
    result.total == start
      and result.fired().is_empty()
      and is_permutation(result.pending(), milestones)
  }

  sorted = milestones.sorted()
  if sorted.first() is some(lowest) and lowest <= start { fail :already_reached(lowest) }
  for i in 1..sorted.size {
    if sorted[i - 1] == sorted[i] { fail :repeated(sorted[i]) }
  }

  Tally { total: start, queue: Queue.new(sorted) }
}

// Lowest first.
pub fn Tally.pending(self) -> [Int] { @queue.milestones() }

// In the order that they fired.
pub fn Tally.fired(self) -> [Fired] { @history.entries }

pub fn Tally.next_milestone(self) -> Int? { copy @pending().first() }

pub fn Tally.listing(self) -> Listing { Listing { pending: @pending(), fired: @fired() } }

// Returns the highest total that reaches no pending milestone.
pub fn Tally.ceiling(self) -> Int {
  claim @total <= result
  claim every milestone in @pending() { result < milestone }

  if @next_milestone() is some(next) { next - 1 } else { Int.max_value() }
}

// Catches up with changes that the allowances kept below the ceiling.
pub fn Tally.move_to(edit self, total: Int) {
  if total > @ceiling() { panic("allowances stay below the ceiling") }
  @total = total
}

// Changes the total, and fires each pending milestone that it then reaches.
pub fn Tally.change(edit self, amount: Int) -> Crossing? fails Overflow {
  claim fails == not (Int.min_value() <= old @total + amount <= Int.max_value())
  claim if fails { identical(self, old self) } else { @total == old @total + amount }
  claim if succeeds {
    match result {
      none => @keeps_milestones(old self)
      some(crossing) => @has_crossed(old self, old @total, amount, crossing)
    }
  }

  total = @total.checked_add(amount) else fail Overflow {}
  pending = @queue.milestones()
  var count = 0
  while count < pending.size and pending[count] <= total {
    @history.record(Fired { milestone: pending[count], amount, total })
    count += 1
  }

  @total = total
  if count == 0 { return none }
  crossing = Crossing { milestones: copy pending[..count], total }
  @queue.remove_lowest(count)
  crossing
}

pub spec fn Tally.keeps_milestones(self, before: Tally) -> Bool {
  @pending() == before.pending() and @fired() == before.fired()
}

// Whether just this crossing's milestones have fired. They were the lowest that were pending, this
// very amount carried the total to them from `start`, and the history says so.
pub spec fn Tally.has_crossed(
  self,
  before: Tally,
  start: Int,
  amount: Int,
  crossing: Crossing,
) -> Bool {
  Crossing { milestones, total } = crossing
  total == start + amount
    and not milestones.is_empty()
    and (every milestone in milestones { start < milestone <= total })
    and before.pending() == milestones + @pending()
    and @fired() == before.fired() + milestones.map(milestone => Fired { milestone, amount, total })
}

pub spec fn Tally.is_pending(self, number: Int) -> Bool { @pending().has(number) }

pub spec fn Tally.has_fired(self, number: Int) -> Bool {
  any entry in @fired() { entry.milestone == number }
}

// Whether none of the five reasons fits a number that's listed.
spec fn Tally.allows(self, revision: Revision, total: Int, number: Int) -> Bool {
  not revision.repeats(number)
    and not @has_fired(number)
    and if revision.dropped.has(number) {
      @is_pending(number)
    } else {
      not @is_pending(number) and number > total
    }
}

// Whether this is the lowest number at fault, with the first reason that fits it.
pub spec fn Tally.refuses(self, revision: Revision, total: Int, refusal: BadRevision) -> Bool {
  number = refusal.number()
  is_new = not revision.repeats(number) and not @has_fired(number)
  is_dropped = revision.dropped.has(number)
  is_first_reason = match refusal {
    :listed_twice(_) => revision.repeats(number)
    :fired(_) => not revision.repeats(number) and @has_fired(number)
    :not_pending(_) => is_new and is_dropped and not @is_pending(number)
    :already_pending(_) => is_new and not is_dropped and @is_pending(number)
    :reached(_) => is_new and not is_dropped and not @is_pending(number) and number <= total
  }

  is_first_reason and revision.listed.has(number) and every lower in revision.listed {
    if lower < number { @allows(revision, total, lower) }
  }
}

// Whether no number was at fault, and the whole revision has been made and nothing else.
pub spec fn Tally.has_revised(self, before: Tally, revision: Revision, total: Int) -> Bool {
  (every number in revision.listed { before.allows(revision, total, number) })
    and every number: Int {
      @is_pending(number)
        == if revision.listed.has(number) {
          not revision.dropped.has(number)
        } else {
          before.is_pending(number)
        }
    }
}

// Makes all of a revision, or none of it.
pub fn Tally.revise(edit self, revision: Revision) fails BadRevision {
  claim @total == old @total and @fired() == (old self).fired()
  claim if succeeds { @has_revised(old self, revision, @total) }
  claim if fails BadRevision(refusal) {
    identical(self, old self) and @refuses(revision, @total, refusal)
  }

  @check(revision)
  @queue.toggle(revision.listed)
}

fn Tally.check(self, revision: Revision) fails BadRevision {
  claim if succeeds {
    every number in revision.listed { @allows(revision, @total, number) }
  }

  claim if fails BadRevision(refusal) { @refuses(revision, @total, refusal) }

  for i, number in revision.listed {
    if revision.listed.get(i + 1) == number { fail :listed_twice(number) }
    if @history.has(number) { fail :fired(number) }

    is_pending = ordered.has(@pending(), number)
    if revision.drops(number) {
      if not is_pending { fail :not_pending(number) }
    } else {
      if is_pending { fail :already_pending(number) }
      if number <= @total { fail :reached(number) }
    }
  }
}
