// An exact total and its milestones. This is the only code that decides whether one has fired.

must only panic explicitly

import ./history { Fired, History }
import ./revision { BadRevision, Revision, has_sorted }

// What an addition that reached at least one milestone is told.
pub data Crossing {
  milestones: List<Int>,  // The ones that it reached, lowest first.
  total: Int,             // The exact total just after it.
}

// A counter's milestones at one moment.
pub data Listing {
  pending: List<Int>,  // Lowest first.
  fired: List<Fired>,  // In the order that they fired. Those of one addition come lowest first.
}

pub type BadMilestone = repeated(Int) | already_reached(Int)

BadMilestone is Shown {
  fn text(self) -> Text {
    match self {
      :repeated(milestone) => "the milestone {milestone} is listed twice"
      :already_reached(milestone) => "the milestone {milestone} isn't above the starting total"
    }
  }
}

// The total would no longer fit in an Int.
pub data Overflow {}

Overflow is Shown {
  fn text(self) -> Text { "the total would no longer fit in an Int" }
}

// The milestones before `fired` have fired, in that order. The rest are pending, lowest first.
pub type Tally {
  pub readonly total: Int,
  pub readonly milestones: List<Int>,
  pub readonly fired: Size,
  pub readonly history: History = History.new(),
} where fired <= milestones.size
  claim every i in 0..@milestones.size {
    every j in 0..i { @milestones[j] != @milestones[i] }
  }

  claim every i in @fired..@milestones.size {
    every j in @fired..i { @milestones[j] < @milestones[i] }
  }

  // No milestone is reached without firing.
  claim every i in @fired..@milestones.size { @total < @milestones[i] }

// Refuses a milestone that no addition could be the first to reach, since it would never fire.
pub fn Tally.new(milestones: [Int], start: Int) -> Tally fails BadMilestone {
  claim if fails {
    milestones.any(
      milestone => milestone <= start or milestones.count(other => other == milestone) > 1
    )
  }

  claim if succeeds {
    result.total == start and result.fired == 0 and is_permutation(result.milestones, milestones)
  }

  sorted = milestones.sorted()
  if sorted.first() is some(lowest) and lowest <= start { fail :already_reached(lowest) }
  for i in 1..sorted.size {
    if sorted[i - 1] == sorted[i] { fail :repeated(sorted[i]) }
  }

  Tally { total: start, milestones: sorted, fired: 0 }
}

pub fn Tally.next_milestone(self) -> Int? { copy @milestones.get(@fired) }

pub fn Tally.pending(self) -> [Int] { @milestones[@fired..] }

pub fn Tally.listing(self) -> Listing { Listing { pending: @pending(), fired: @history.entries } }

// Returns the highest total that reaches no pending milestone.
pub fn Tally.ceiling(self) -> Int {
  claim @total <= result
  claim every i in @fired..@milestones.size { result < @milestones[i] }

  if @next_milestone() is some(next) { next - 1 } else { Int.max_value() }
}

// Catches up with changes that the allowances kept below the ceiling.
pub fn Tally.move_to(edit self, total: Int) {
  if total > @ceiling() { panic("allowances stay below the ceiling") }
  @total = total
}

// Changes the total, and fires each pending milestone that it then reaches.
pub fn Tally.change(edit self, amount: Int) -> Crossing? fails Overflow {
  claim fails == not (Int.min_value() <= old @total + amount <= Int.max_value())
  claim if fails { identical(self, old self) } else { @total == old @total + amount }
  claim @milestones == old @milestones and @fired >= old @fired

  // The caller hears of just the milestones that fire, and its own amount carried the total there.
  claim if succeeds {
    match result {
      none => @fired == old @fired
      some(crossing) => {
        @fired > old @fired
          and crossing.milestones == @milestones[old @fired..@fired]
          and crossing.total == @total
      }
    }
  }

  claim every i in old @fired..@fired { old @total < @milestones[i] <= @total }

  total = @total.checked_add(amount) else fail Overflow {}
  first = @fired
  var end = first
  while end < @milestones.size and @milestones[end] <= total {
    @history.record(Fired { milestone: @milestones[end], amount, total })
    end += 1
  }

  @total = total
  @fired = end
  if end == first { none } else { Crossing { milestones: copy @milestones[first..end], total } }
}

// Makes all of a revision, or none of it.
pub fn Tally.revise(edit self, revision: Revision) fails BadRevision {
  @check(revision)
  toggle(edit @milestones, @fired, revision.listed)
}

fn Tally.check(self, revision: Revision) fails BadRevision {
  for i, number in revision.listed {
    if revision.listed.get(i + 1) == number { fail :listed_twice(number) }
    if @history.has(number) { fail :fired(number) }

    is_pending = has_sorted(@pending(), number)
    if revision.drops(number) {
      if not is_pending { fail :not_pending(number) }
    } else {
      if is_pending { fail :already_pending(number) }
      if number <= @total { fail :reached(number) }
    }
  }
}

// Takes each number out of `milestones[first..]` if it's there, and otherwise puts it in. Both are
// in rising order. Only the stretch that the numbers span is rebuilt, and the rest moves once.
fn toggle(edit milestones: List<Int>, first: Size, numbers: [Int]) {
  proved require first <= milestones.size

  lowest = numbers.first() else return
  start = first + milestones[first..].partition_point(milestone => milestone < lowest)
  var stretch = List<Int>(), end = start
  for number in numbers {
    while end < milestones.size and milestones[end] < number {
      stretch.push(milestones[end])
      end += 1
    }

    if milestones.get(end) == number { end += 1 } else { stretch.push(number) }
  }

  milestones.replace_range(start, end, stretch)
}
