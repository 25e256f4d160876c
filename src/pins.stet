// Limits that the user has chosen, and that the balancer may not move.
import ./units { Memory }

// By heap, as far as the last that's pinned.
pub type Pins { sizes: List<Memory?> = [] }

pub fn Pins.new() -> Pins { Pins {} }

pub fn Pins.of(self, heap: Int) -> Memory? { try @sizes.get(heap) }

pub fn Pins.is_empty(self) -> Bool { @sizes.is_empty() }

pub fn Pins.set(edit self, heap: Size, size: Memory) {
  claim @of(heap) == size
  claim every other: Int { other == heap or @of(other) == (old self).of(other) }

  @sizes.grow_to(heap + 1, none)
  @sizes[heap] = size
}

// How far a heap's live size plus its reserve is over its pin, if it has one.
pub fn overflow(pin: Memory?, minimum: Int) -> Int {
  require minimum >= 0
  claim result == overflow_of(pin, minimum)

  size = pin else return 0
  max(minimum - size, 0)
}

pub spec fn overflow_of(pin: Memory?, minimum: Int) -> Int {
  if pin is some(size) and minimum > size { minimum - size } else { 0 }
}

expect overflow(100, 100) == 0 and overflow(100, 101) == 1 and overflow(none, 101) == 0
