// A request to announce some milestones and drop others, and the reasons for refusing one.

must only panic explicitly

// The lowest number at fault, and the first of these reasons that fits it.
pub type BadRevision =
  | listed_twice(Int)     // In one list, or across both.
  | fired(Int)            // Even if the total has fallen below it since.
  | not_pending(Int)      // It was to be dropped.
  | already_pending(Int)  // It was to be announced.
  | reached(Int)          // It was to be announced, but isn't above the exact total.

BadRevision is Shown {
  fn text(self) -> Text {
    match self {
      :listed_twice(milestone) => "the milestone {milestone} is listed twice"
      :fired(milestone) => "the milestone {milestone} has fired"
      :not_pending(milestone) => "the milestone {milestone} isn't pending"
      :already_pending(milestone) => "the milestone {milestone} is pending already"
      :reached(milestone) => "the milestone {milestone} is reached already"
    }
  }
}

// Its lists are sorted when it's made, so that no lock is held for that.
pub type Revision {
  pub readonly listed: List<Int>,  // Both the numbers to announce and those to drop.
  pub readonly dropped: List<Int>,
}

pub fn Revision.new(announce: [Int], drop: [Int]) -> Revision {
  Revision { listed: (announce + drop).sorted(), dropped: drop.sorted() }
}

pub fn Revision.drops(self, number: Int) -> Bool { has_sorted(@dropped, number) }

pub fn has_sorted(numbers: [Int], number: Int) -> Bool {
  numbers.get(numbers.partition_point(other => other < number)) == number
}
