// Where each counter's coordinator and stripes are kept.

must only panic explicitly

import ./coordinator { Coordinator }
import ./stripe { Stripe }

// Coordinators are spread over this many locks, called homes, so that two that are busy at the same
// time seldom share one.
pub const home_count = 64

// A position is used again with the next generation, so an old key can't reach a new counter.
pub type Key { pub readonly position: Size, pub readonly generation: u32 }

pub fn Key.home(self) -> Size { @position % home_count }

fn Key.place_in_home(self) -> Size { @position / home_count }

pub type KeyPool { vacant: List<Key> = [], positions: Size = 0 }

// Whether a position has been given out, and not freed since.
pub spec fn KeyPool.is_taken(self, position: Int) -> Bool {
  position < @positions and every key in @vacant { key.position != position }
}

// This stays true unless a key is freed twice.
pub spec fn KeyPool.is_valid(self) -> Bool {
  every i, key in @vacant {
    key.position < @positions and every j in 0..i { @vacant[j].position != key.position }
  }
}

pub fn KeyPool.new() -> KeyPool {
  claim result.is_valid()

  KeyPool {}
}

pub fn KeyPool.new_key(edit self) -> Key {
  // No two counters have the same position at once.
  claim if (old self).is_valid() {
    @is_valid() and not (old self).is_taken(result.position) and @is_taken(result.position)
  }

  claim every other: Size {
    if (old self).is_taken(other) { @is_taken(other) }
  }

  claim if result.position < old @positions { (old @vacant).has(result) }

  @vacant.pop() else {
    @positions = Size.of(@positions + 1) else panic("each position takes memory")
    Key { position: @positions - 1, generation: 0 }
  }
}

// Call this only once the key's counter is closed. A position that has run out of generations is
// never used again.
pub fn KeyPool.free(edit self, key: Key) {
  claim if (old self).is_valid() and (old self).is_taken(key.position) { @is_valid() }
  claim every other: Size {
    other == key.position or @is_taken(other) == (old self).is_taken(other)
  }

  claim every next in @vacant {
    (old @vacant).has(next) or (next.position == key.position and next.generation > key.generation)
  }

  if key.generation.checked_add(1) is some(generation) { @vacant.push(Key { ..key, generation }) }
}

// The counter has been closed.
pub data Closed {}

Closed is Shown {
  fn text(self) -> Text { "the counter is closed" }
}

type CoordinatorSlot { generation: u32, coordinator: Coordinator }

// The coordinators of one home. A counter is open for as long as its coordinator is here.
pub type Coordinators { slots: List<CoordinatorSlot?> = [] }

pub fn Coordinators.new() -> Coordinators { Coordinators {} }

pub spec fn Coordinators.find(self, key: Key) -> Coordinator? {
  if @at(key) returns found { found } else { none }
}

// Whether each other key of this home finds what it did before.
pub spec fn Coordinators.keeps_others(self, before: Coordinators, key: Key) -> Bool {
  every other: Key {
    if other.home() == key.home() and other != key { identical(@find(other), before.find(other)) }
  }
}

pub fn Coordinators.open(edit self, key: Key, take coordinator: Coordinator) {
  claim identical(@find(key), some(old coordinator))
  claim every other: Key {
    if other.home() == key.home() and other != key {
      identical(
        @find(other),
        if other.position == key.position { none } else { (old self).find(other) },
      )
    }
  }

  while @slots.size <= key.place_in_home() { @slots.push(none) }
  @slots[key.place_in_home()] = CoordinatorSlot { generation: key.generation, coordinator }
}

pub fn Coordinators.close(edit self, key: Key) fails Closed {
  claim fails == ((old self).find(key) is none)
  claim if fails { identical(self, old self) } else { @find(key) is none }
  claim @keeps_others(old self, key)

  _ = @at(key)
  @slots[key.place_in_home()] = none
}

pub fn Coordinators.at(self, key: Key) -> edit Coordinator fails Closed {
  edit entry = @slots.get(key.place_in_home()) else fail Closed {}
  edit slot = entry else fail Closed {}
  if slot.generation != key.generation { fail Closed {} }
  slot.coordinator
}

// With room for fewer, two threads' first stripes could share a cache line.
const fewest_stripes = 4

// One thread's stripes. Opening and closing don't come here: a stripe is made when it's first
// needed, and a closed counter's stays sealed until its position is used again.
pub type Stripes { list: List<Stripe> = [] }

pub fn Stripes.new() -> Stripes { Stripes {} }

// A stripe that has yet to be made is as good as an unused one. It's none once a later counter has
// taken its place.
pub spec fn Stripes.find(self, key: Key) -> Stripe? {
  stripe = @list.get(key.position) else Stripe.unused()
  if stripe.generation > key.generation { return none }
  if stripe.generation < key.generation { Stripe.unused(key.generation) } else { stripe }
}

// Whether each other key finds what it did before, unless its counter is closed and this key has
// taken its place.
pub spec fn Stripes.keeps_others(self, before: Stripes, key: Key) -> Bool {
  every other: Key {
    if other.position != key.position or other.generation > key.generation {
      identical(@find(other), before.find(other))
    }
  }
}

pub fn Stripes.get(self, key: Key) -> edit Stripe? {
  edit stripe = try @list.get(key.position)
  if stripe.generation != key.generation { return none }
  stripe
}

pub inline fn Stripes.get_or_make(edit self, key: Key) -> edit Stripe fails Closed {
  if key.position >= @list.size { @make_room(key.position) }
  edit stripe = @list[key.position]
  if stripe.generation > key.generation { fail Closed {} }
  if stripe.generation < key.generation { stripe = Stripe.unused(key.generation) }
  stripe
}

// Rounding the capacity up leaves fewer outgrown lists behind than doubling it from just any size.
fn Stripes.make_room(edit self, position: Size) {
  claim position < @list.size

  capacity = max(1 << u64(position).bit_width(), fewest_stripes)
  @list.reserve(max(capacity - @list.size, 0))
  @list.grow_to(position + 1, Stripe.unused())
}
