// Limits that the user has chosen, and that the balancer may not move.
import ./units { Memory }

// By heap, as far as the last that's pinned.
pub type Pins { sizes: List<Memory?> = [] }

pub fn Pins.new() -> Pins { Pins {} }

pub fn Pins.of(self, heap: Int) -> Memory? { try @sizes.get(heap) }

pub fn Pins.is_empty(self) -> Bool { @sizes.is_empty() }

pub fn Pins.set(edit self, heap: Size, size: Memory) {
  claim @of(heap) == size
  claim every other: Int { other == heap or @of(other) == (old self).of(other) }

  @sizes.grow_to(heap + 1, none)
  @sizes[heap] = size
}
