const at_zero = Bounds { low: 0, high: 0 }

fn Fence.delay_refunds(edit self) {
  for _ in 0..@most_delays { @note_change(at_zero, -1, 1000) }
}

fn Fence.dip(edit self, times: Size) {
  for _ in 0..times {
    @note_range(Bounds { low: -1, high: -1 }, 1000)
    @note_range(at_zero, 1000)
  }
}

test "a fence that's often in the way comes down, and a read puts it back up" {
  var fence = Fence.new(4)
  fence.dip(each(0, 10))
  expect fence.state() == :up and fence.room(at_zero).down == 0
  fence.delay_refunds()
  expect fence.state() == :down and fence.room(at_zero).down == Int.max_value()
  fence.note_read()
  expect fence.state() == :up
}

test "after an eleventh dip, reads don't put it back up until the total has risen clear" {
  var fence = Fence.new(4)
  fence.dip(11)
  expect fence.state() == :failing and fence.room(at_zero).down == 0
  fence.delay_refunds()
  fence.note_read()
  expect fence.state() == :abandoned and not fence.needs_read()
  fence.note_range(Bounds { low: 1000, high: 1000 }, 1000)
  expect fence.state() == :down and fence.needs_read()
}
