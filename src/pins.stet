// Limits that the user has chosen, and that the balancer may not move.
import ./units { Memory }

// How far a heap's live size plus its reserve is over its pin, if it has one.
pub fn overflow(pin: Memory?, minimum: Int) -> Int {
  require minimum >= 0
  claim result == overflow_of(pin, minimum)

  size = pin else return 0
  max(minimum - size, 0)
}

pub spec fn overflow_of(pin: Memory?, minimum: Int) -> Int {
  if pin is some(size) and minimum > size { minimum - size } else { 0 }
}

expect overflow(100, 100) == 0 and overflow(100, 101) == 1 and overflow(none, 101) == 0
