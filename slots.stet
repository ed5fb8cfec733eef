// One lane's part of every counter. All lanes open and close the same counters in the same order,
// so they all give a counter the same key.

must only panic explicitly

import ./coordinator { Coordinator }
import ./stripe { Stripe }

// Positions are used again, but serial numbers aren't, so an old key can't reach a new counter.
pub type Key { pub readonly position: Size, serial: Int }

// The counter has been closed.
pub data Closed {}

Closed is Shown {
  fn text(self) -> Text { "the counter is closed" }
}

// Only the slot in a counter's home lane has its coordinator.
type Slot { serial: Int, stripe: Stripe, coordinator: Box<Coordinator>? = none }

pub type Slots { list: List<Slot?> = [], vacant: List<Size> = [], opened: Int = 0 }

pub fn Slots.new() -> Slots { Slots {} }

pub fn Slots.open(edit self) -> Key {
  @opened += 1
  position = @vacant.pop() else {
    @list.push(none)
    @list.size - 1
  }

  edit slot = @list.get(position) else panic("a vacant position is in the list")
  slot = Slot { serial: @opened, stripe: Stripe.exact() }
  Key { position, serial: @opened }
}

pub fn Slots.close(edit self, key: Key) fails Closed {
  _ = @slot(key)
  @list[key.position] = none
  @vacant.push(key.position)
}

pub fn Slots.stripe(self, key: Key) -> edit Stripe fails Closed { @slot(key).stripe }

pub fn Slots.coordinator(self, key: Key) -> edit Coordinator fails Closed {
  @slot(key).coordinator else panic("a counter's home lane has its coordinator")
}

pub fn Slots.set_coordinator(edit self, key: Key, take coordinator: Coordinator) fails Closed {
  @slot(key).coordinator = Box.of(coordinator)
}

fn Slots.slot(self, key: Key) -> edit Slot fails Closed {
  edit entry = @list.get(key.position) else fail Closed {}
  edit slot = entry else fail Closed {}
  if slot.serial != key.serial { fail Closed {} }
  slot
}
