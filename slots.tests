import ./stripe { Allowance, Offer }
import ./tally { Tally }

fn counter_at(total: Int) -> Coordinator { Coordinator.new(Tally.new([], total), 0, 1) }

test "a closed counter's slot is used again, and its old key finds nothing" {
  var keys = KeyPool.new(), home = Coordinators.new()
  at_home = List.filled_by(home_count + 1, _ => keys.new_key()).filter(key => key.home() == 0)
  (old_key, kept_key) = (at_home[0], at_home[1])
  home.open(kept_key, counter_at(1))
  home.open(old_key, counter_at(2))
  home.close(old_key)
  keys.free(old_key)
  expect home.at(old_key) fails Closed {}

  new_key = keys.new_key()
  home.open(new_key, counter_at(3))
  expect new_key.position == old_key.position and home.slots.size == 2
  expect home.at(old_key) fails Closed {}
  expect home.close(old_key) fails Closed {}
  expect home.at(new_key).bounds().low == 3 and home.at(kept_key).bounds().low == 1
}

test "a new counter gets a new stripe, which the old key can't reach" {
  var stripes = Stripes.new()
  old_key = Key { position: 2, generation: 0 }
  new_key = Key { position: 2, generation: 1 }
  expect stripes.get(old_key) is none
  stripes.get_or_make(old_key).seal(Offer { lane: 0, ticket: 7, allowance: Allowance {} })
  expect stripes.get(new_key) is none

  expect stripes.get_or_make(new_key).ticket == 0
  expect stripes.get(old_key) is none
  expect stripes.get_or_make(old_key) fails Closed {}
}

test "a position that has run out of generations isn't used again" {
  var keys = KeyPool.new()
  keys.free(Key { ..keys.new_key(), generation: u32.max_value() })
  expect keys.new_key().position == 1
}
