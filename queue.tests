test "a queue matches a plain list, and at most half of its slots are vacant after a removal" (
  steps: List<(List<i8>, u8)>,
) {
  var queue = Queue.new([]), plain = List<Int>()
  for (listed, removals) in steps {
    numbers = Set.of(listed.map(number => Int(number))).keys().sorted()
    queue.toggle(numbers)
    added = numbers.filter(number => not plain.has(number))
    plain = (plain.filter(number => not numbers.has(number)) + added).sorted()
    expect queue.milestones() == plain

    count = removals % (plain.size + 1)
    queue.remove_lowest(count)
    plain.remove_range(0, count)
    expect queue.milestones() == plain and queue.slots.size <= 2 * plain.size
  }
}
