// The milestones that are pending, lowest first.
//
// They fire from the low end and are mostly announced at the high end, so neither may shift the
// rest. A Deque would do that, but couldn't be searched or spliced as one slice.

must only panic explicitly

import ./ordered

// The slots before `first` are vacant.
pub type Queue { slots: List<Int>, first: Size = 0 } where first <= slots.size
  claim ordered.is_rising(@slots[@first..])

pub fn Queue.new(take milestones: List<Int>) -> Queue {
  proved require ordered.is_rising(milestones)

  Queue { slots: milestones }
}

pub fn Queue.milestones(self) -> [Int] { @slots[@first..] }

// Closes up the vacant slots once they're the greater part, which moves less than was removed.
pub fn Queue.remove_lowest(edit self, count: Size) {
  proved require count <= @milestones().size
  claim @milestones() == (old self).milestones()[count..]

  @first += count
  if @first > @slots.size / 2 {
    @slots.remove_range(0, @first)
    @first = 0
  }
}

// Takes each number out if it's there, and otherwise puts it in.
pub fn Queue.toggle(edit self, numbers: [Int]) {
  proved require ordered.is_rising(numbers)
  claim every number: Int {
    @milestones().has(number) == ((old self).milestones().has(number) != numbers.has(number))
  }

  ordered.toggle(edit @slots, @first, numbers)
}
