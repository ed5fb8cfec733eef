test "a closed counter's slot is used again, and its old key finds nothing" {
  var keys = KeyPool.new(), slots = Slots.new()
  old_key = keys.new_key()
  kept_key = keys.new_key()
  for key in [kept_key, old_key] { slots.open(key, none) }
  slots.close(old_key)
  keys.free(old_key)
  expect slots.stripe(old_key) fails Closed {}

  new_key = keys.new_key()
  slots.open(new_key, none)
  expect new_key.position == old_key.position and slots.list.size == 2
  expect slots.stripe(old_key) fails Closed {}
  expect slots.close(old_key) fails Closed {}
  expect slots.stripe(new_key) succeeds
  expect slots.stripe(kept_key) succeeds
}
