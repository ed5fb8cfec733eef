test "a closed counter's slot is used again, and its old key finds nothing" {
  var slots = Slots.new()
  old_key = slots.open()
  kept_key = slots.open()
  slots.close(old_key)
  expect slots.stripe(old_key) fails Closed {}

  new_key = slots.open()
  expect new_key.position == old_key.position and slots.list.size == 2
  expect slots.stripe(old_key) fails Closed {}
  expect slots.close(old_key) fails Closed {}
  expect slots.stripe(new_key) succeeds
  expect slots.stripe(kept_key) succeeds
}
