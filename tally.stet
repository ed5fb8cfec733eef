// An exact total and its milestones. This is the only code that decides whether one has fired.

must only panic explicitly

import ./history { Fired, History }
import ./ordered
import ./revision { BadRevision, Revision }

// What an addition that reached at least one milestone is told.
pub data Crossing {
  milestones: List<Int>,  // The ones that it reached, lowest first.
  total: Int,             // The exact total just after it.
}

// A counter's milestones at one moment.
pub data Listing {
  pending: List<Int>,  // Lowest first.
  fired: List<Fired>,  // In the order that they fired. Those of one addition come lowest first.
}

pub type BadMilestone = repeated(Int) | already_reached(Int)

BadMilestone is Shown {
  fn text(self) -> Text {
    match self {
      :repeated(milestone) => "the milestone {milestone} is listed twice"
      :already_reached(milestone) => "the milestone {milestone} isn't above the starting total"
    }
  }
}

// The total would no longer fit in an Int.
pub data Overflow {}

Overflow is Shown {
  fn text(self) -> Text { "the total would no longer fit in an Int" }
}

// The milestones before `fired` have fired, in that order. The rest are pending, lowest first.
pub type Tally {
  pub readonly total: Int,
  pub readonly milestones: List<Int>,
  pub readonly fired: Size,
  pub readonly history: History = History.new(),
} where fired <= milestones.size
  claim every i in 0..@milestones.size {
    every j in 0..i { @milestones[j] != @milestones[i] }
  }

  claim every i in @fired..@milestones.size {
    every j in @fired..i { @milestones[j] < @milestones[i] }
  }

  claim @history.entries.size == @fired
  claim every i in 0..@fired { @history.entries[i].milestone == @milestones[i] }

  // No milestone is reached without firing.
  claim every i in @fired..@milestones.size { @total < @milestones[i] }

// Refuses a milestone that no addition could be the first to reach, since it would never fire.
pub fn Tally.new(milestones: [Int], start: Int) -> Tally fails BadMilestone {
  claim if fails {
    milestones.any(
      milestone => milestone <= start or milestones.count(other => other == milestone) > 1
    )
  }

  claim if succeeds {
    result.total == start and result.fired == 0 and is_permutation(result.milestones, milestones)
  }

  sorted = milestones.sorted()
  if sorted.first() is some(lowest) and lowest <= start { fail :already_reached(lowest) }
  for i in 1..sorted.size {
    if sorted[i - 1] == sorted[i] { fail :repeated(sorted[i]) }
  }

  Tally { total: start, milestones: sorted, fired: 0 }
}

pub fn Tally.next_milestone(self) -> Int? { copy @milestones.get(@fired) }

pub fn Tally.pending(self) -> [Int] { @milestones[@fired..] }

pub fn Tally.listing(self) -> Listing { Listing { pending: @pending(), fired: @history.entries } }

// Returns the highest total that reaches no pending milestone.
pub fn Tally.ceiling(self) -> Int {
  claim @total <= result
  claim every i in @fired..@milestones.size { result < @milestones[i] }

  if @next_milestone() is some(next) { next - 1 } else { Int.max_value() }
}

// Catches up with changes that the allowances kept below the ceiling.
pub fn Tally.move_to(edit self, total: Int) {
  if total > @ceiling() { panic("allowances stay below the ceiling") }
  @total = total
}

// Changes the total, and fires each pending milestone that it then reaches.
pub fn Tally.change(edit self, amount: Int) -> Crossing? fails Overflow {
  claim fails == not (Int.min_value() <= old @total + amount <= Int.max_value())
  claim if fails { identical(self, old self) } else { @total == old @total + amount }
  claim @milestones == old @milestones and @fired >= old @fired

  // The caller hears of just the milestones that fire, and its own amount carried the total there.
  claim if succeeds {
    match result {
      none => @fired == old @fired
      some(crossing) => {
        @fired > old @fired
          and crossing.milestones == @milestones[old @fired..@fired]
          and crossing.total == @total
      }
    }
  }

  claim every i in old @fired..@fired { old @total < @milestones[i] <= @total }
  claim @has_recorded(old self, amount, @total)

  total = @total.checked_add(amount) else fail Overflow {}
  first = @fired
  var end = first
  while end < @milestones.size and @milestones[end] <= total {
    @history.record(Fired { milestone: @milestones[end], amount, total })
    end += 1
  }

  @total = total
  @fired = end
  if end == first { none } else { Crossing { milestones: copy @milestones[first..end], total } }
}

// Whether the history has only grown, and each new entry is for this addition.
pub spec fn Tally.has_recorded(self, before: Tally, amount: Int, total: Int) -> Bool {
  before.fired <= @fired
    and @history.entries[..before.fired] == before.history.entries
    and every i in before.fired..@fired {
      @history.entries[i].amount == amount and @history.entries[i].total == total
    }
}

pub spec fn Tally.is_pending(self, number: Int) -> Bool {
  any i in @fired..@milestones.size { @milestones[i] == number }
}

pub spec fn Tally.has_fired(self, number: Int) -> Bool {
  any i in 0..@fired { @milestones[i] == number }
}

// Whether none of the five reasons fits a number that's listed.
spec fn Tally.allows(self, revision: Revision, total: Int, number: Int) -> Bool {
  not revision.repeats(number)
    and not @has_fired(number)
    and if revision.dropped.has(number) {
      @is_pending(number)
    } else {
      not @is_pending(number) and number > total
    }
}

// Whether this is the lowest number at fault, with the first reason that fits it.
pub spec fn Tally.refuses(self, revision: Revision, total: Int, refusal: BadRevision) -> Bool {
  number = refusal.number()
  is_new = not revision.repeats(number) and not @has_fired(number)
  is_dropped = revision.dropped.has(number)
  is_first_reason = match refusal {
    :listed_twice(_) => revision.repeats(number)
    :fired(_) => not revision.repeats(number) and @has_fired(number)
    :not_pending(_) => is_new and is_dropped and not @is_pending(number)
    :already_pending(_) => is_new and not is_dropped and @is_pending(number)
    :reached(_) => is_new and not is_dropped and not @is_pending(number) and number <= total
  }

  is_first_reason and revision.listed.has(number) and every lower in revision.listed {
    if lower < number { @allows(revision, total, lower) }
  }
}

// Whether no number was at fault, and the whole revision has been made and nothing else.
pub spec fn Tally.has_revised(self, before: Tally, revision: Revision, total: Int) -> Bool {
  (every number in revision.listed { before.allows(revision, total, number) })
    and every number: Int {
      @is_pending(number)
        == if revision.listed.has(number) {
          not revision.dropped.has(number)
        } else {
          before.is_pending(number)
        }
    }
}

// Makes all of a revision, or none of it.
pub fn Tally.revise(edit self, revision: Revision) fails BadRevision {
  claim @total == old @total and @fired == old @fired and @history.entries == old @history.entries
  claim if succeeds { @has_revised(old self, revision, @total) }
  claim if fails BadRevision(refusal) {
    identical(self, old self) and @refuses(revision, @total, refusal)
  }

  @check(revision)
  ordered.toggle(edit @milestones, @fired, revision.listed)
  prove every i in @fired..@milestones.size { @milestones[@fired..].has(@milestones[i]) }
}

fn Tally.check(self, revision: Revision) fails BadRevision {
  claim if succeeds {
    every number in revision.listed { @allows(revision, @total, number) }
  }

  claim if fails BadRevision(refusal) { @refuses(revision, @total, refusal) }

  for i, number in revision.listed {
    if revision.listed.get(i + 1) == number { fail :listed_twice(number) }
    if @history.has(number) { fail :fired(number) }

    is_pending = ordered.has(@pending(), number)
    if revision.drops(number) {
      if not is_pending { fail :not_pending(number) }
    } else {
      if is_pending { fail :already_pending(number) }
      if number <= @total { fail :reached(number) }
    }
  }
}
