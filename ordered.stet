// Searches and edits lists of numbers that are kept lowest first.

must only panic explicitly

pub spec fn is_in_order(numbers: [Int]) -> Bool {
  every i in 0..numbers.size {
    every j in 0..i { numbers[j] <= numbers[i] }
  }
}

// The same, with no repeats.
pub spec fn is_rising(numbers: [Int]) -> Bool {
  every i in 0..numbers.size {
    every j in 0..i { numbers[j] < numbers[i] }
  }
}

pub fn has(numbers: [Int], number: Int) -> Bool {
  proved require is_in_order(numbers)
  claim result == numbers.has(number)

  numbers.get(numbers.partition_point(other => other < number)) == number
}

// Takes each number out of `list[first..]` if it's there, and otherwise puts it in. Only the
// stretch that the numbers span is rebuilt, and what's above that moves once.
pub fn toggle(edit list: List<Int>, first: Size, numbers: [Int]) {
  proved require first <= list.size and is_rising(list[first..]) and is_rising(numbers)
  claim first <= list.size and list[..first] == (old list)[..first]
  claim is_rising(list[first..])
  claim every number: Int {
    list[first..].has(number) == ((old list)[first..].has(number) != numbers.has(number))
  }

  if numbers.is_empty() { return }
  start = first + list[first..].partition_point(other => other < numbers[0])
  end = start + list[start..].partition_point(other => other <= numbers[numbers.size - 1])
  stretch = in_just_one(list[start..end], numbers)
  list.replace_range(start, end, stretch)
}

// Returns the numbers that are in one list and not the other.
fn in_just_one(left: [Int], right: [Int]) -> List<Int> {
  proved require is_rising(left) and is_rising(right)
  claim is_rising(result)
  claim every number: Int {
    result.has(number) == (left.has(number) != right.has(number))
  }

  var merged = List<Int>(), i = 0, j = 0
  while i < left.size or j < right.size {
    decreases left.size - i + right.size - j
    invariant every number in merged {
      (i == left.size or number < left[i]) and (j == right.size or number < right[j])
    }

    invariant if i > 0 and j < right.size { left[i - 1] < right[j] }
    invariant if j > 0 and i < left.size { right[j - 1] < left[i] }

    // Of the numbers that have been passed, `merged` has those that are in just one list.
    invariant every number in merged { left.has(number) != right.has(number) }
    invariant every k in 0..i { merged.has(left[k]) or right.has(left[k]) }
    invariant every k in 0..j { merged.has(right[k]) or left.has(right[k]) }

    if j == right.size or (i < left.size and left[i] < right[j]) {
      merged.push(left[i])
      i += 1
    } else if i == left.size or right[j] < left[i] {
      merged.push(right[j])
      j += 1
    } else {
      i += 1
      j += 1
    }
  }

  merged
}
