// The milestones that have fired, and the addition that reached each.

must only panic explicitly

pub data Fired {
  milestone: Int,
  amount: Int,  // That of the addition that reached it.
  total: Int,   // The exact total just after that addition.
}

// Milestones fire in rising order until one is announced below one that has fired. Up to there they
// can be searched where they are, so most counters never pay for the set.
pub type History {
  pub readonly entries: List<Fired> = [],  // In the order that they fired.
  rising: Size = 0,                        // This many of the first are in rising order,
  others: Set<Int> = Set(),                // and these are the milestones of the rest.
} where rising <= entries.size
  claim every i in 0..@rising {
    every j in 0..i { @entries[j].milestone < @entries[i].milestone }
  }
  claim every i in @rising..@entries.size { @others.has(@entries[i].milestone) }
  claim every other in @others {
    any entry in @entries { entry.milestone == other }
  }

pub fn History.new() -> History { History {} }

pub fn History.record(edit self, entry: Fired) {
  claim @entries == old @entries + [entry]

  is_rising =
    @rising == @entries.size and (@rising == 0 or @entries[@rising - 1].milestone < entry.milestone)
  @entries.push(entry)
  if is_rising { @rising += 1 } else { @others.add(entry.milestone) }
}

pub fn History.has(self, milestone: Int) -> Bool {
  claim result == any entry in @entries { entry.milestone == milestone }

  at = @entries[..@rising].partition_point(entry => entry.milestone < milestone)
  (at < @rising and @entries[at].milestone == milestone) or @others.has(milestone)
}
