// One lane's part of every counter. A counter's key has the same position in every lane.

must only panic explicitly

import ./coordinator { Coordinator }
import ./stripe { Stripe }

// Positions are used again, but serial numbers aren't, so an old key can't reach a new counter.
pub type Key { pub readonly position: Size, serial: Int }

pub type KeyPool { vacant: List<Size> = [], positions: Size = 0, issued: Int = 0 }

pub fn KeyPool.new() -> KeyPool { KeyPool {} }

pub fn KeyPool.new_key(edit self) -> Key {
  @issued += 1
  position = @vacant.pop() else {
    @positions = Size.of(@positions + 1) else panic("each position takes memory")
    @positions - 1
  }

  Key { position, serial: @issued }
}

// Call this only once every lane has closed the key's slot.
pub fn KeyPool.free(edit self, key: Key) { @vacant.push(key.position) }

// The counter has been closed.
pub data Closed {}

Closed is Shown {
  fn text(self) -> Text { "the counter is closed" }
}

// Only the slot in a counter's home lane has its coordinator.
type Slot { serial: Int, stripe: Stripe, coordinator: Box<Coordinator>? = none }

pub type Slots { list: List<Slot?> = [] }

pub fn Slots.new() -> Slots { Slots {} }

pub fn Slots.open(edit self, key: Key, take coordinator: Coordinator?) {
  while @list.size <= key.position { @list.push(none) }
  var slot = Slot { serial: key.serial, stripe: Stripe.unused(0) }
  if take coordinator is some(given) { slot.coordinator = Box.of(given) }
  @list[key.position] = slot
}

pub fn Slots.close(edit self, key: Key) fails Closed {
  _ = @slot(key)
  @list[key.position] = none
}

pub fn Slots.stripe(self, key: Key) -> edit Stripe fails Closed { @slot(key).stripe }

pub fn Slots.coordinator(self, key: Key) -> edit Coordinator fails Closed {
  @slot(key).coordinator else panic("a counter's home lane has its coordinator")
}

fn Slots.slot(self, key: Key) -> edit Slot fails Closed {
  edit entry = @list.get(key.position) else fail Closed {}
  edit slot = entry else fail Closed {}
  if slot.serial != key.serial { fail Closed {} }
  slot
}
