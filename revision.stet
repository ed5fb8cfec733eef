// A request to announce some milestones and drop others, and the reasons for refusing one.

must only panic explicitly

import ./ordered

// The lowest number at fault, and the first of these reasons that fits it.
pub type BadRevision =
  | listed_twice(Int)     // In one list, or across both.
  | fired(Int)            // Even if the total has fallen below it since.
  | not_pending(Int)      // It was to be dropped.
  | already_pending(Int)  // It was to be announced.
  | reached(Int)          // It was to be announced, but isn't above the exact total.

BadRevision is Shown {
  fn text(self) -> Text {
    match self {
      :listed_twice(milestone) => "the milestone {milestone} is listed twice"
      :fired(milestone) => "the milestone {milestone} has fired"
      :not_pending(milestone) => "the milestone {milestone} isn't pending"
      :already_pending(milestone) => "the milestone {milestone} is pending already"
      :reached(milestone) => "the milestone {milestone} is reached already"
    }
  }
}

pub spec fn BadRevision.number(self) -> Int {
  match self {
    :listed_twice(n) | :fired(n) | :not_pending(n) | :already_pending(n) | :reached(n) => n
  }
}

// Its lists are sorted when it's made, so that no lock is held for that.
pub type Revision {
  pub readonly listed: List<Int>,  // Both the numbers to announce and those to drop.
  pub readonly dropped: List<Int>,
}
  claim ordered.is_in_order(@listed) and ordered.is_in_order(@dropped)

pub spec fn Revision.is_of(self, announce: [Int], drop: [Int]) -> Bool {
  is_permutation(@listed, announce + drop) and is_permutation(@dropped, drop)
}

pub spec fn Revision.repeats(self, number: Int) -> Bool {
  any i in 0..@listed.size {
    @listed[i] == number and any j in 0..i { @listed[j] == number }
  }
}

pub fn Revision.new(announce: [Int], drop: [Int]) -> Revision {
  claim result.is_of(announce, drop)

  Revision { listed: (announce + drop).sorted(), dropped: drop.sorted() }
}

pub fn Revision.drops(self, number: Int) -> Bool { ordered.has(@dropped, number) }

// What the terms above mean for the caller's own two lists.
pub proof fn lists_are_kept(revision: Revision, announce: [Int], drop: [Int], number: Int) {
  require revision.is_of(announce, drop)
  claim revision.listed.has(number) == (announce.has(number) or drop.has(number))
  claim revision.dropped.has(number) == drop.has(number)
  claim revision.repeats(number) == (announce.count_of(number) + drop.count_of(number) > 1)

  permutation_count_of(revision.listed, announce + drop, number)
}
