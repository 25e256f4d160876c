// The state of the replay, which plays the services' events a stretch at a time.
//
// The result is that of playing them one by one, in order of time. But an event only matters if it
// fills a heap or is a peak, so those are searched for, and the rest are never visited.
import ./balancing { Balancing }
import ./course { Course }
import ./fixed { Multiple, Rivals }
import ./pins { Pins }
import ./units { Memory, Time }

// Each part plays every stretch, and the last two need only the `Stretch` that the first returns.
// So the three can be at different stretches at once.
pub data Replay { course: Course, rivals: Rivals, balancing: Balancing }

// `initial_lives` has the live bytes of each trace's first sample, or 0 if it has no samples.
pub fn Replay.new(
  machine: Memory,
  reserves: [Memory],
  initial_lives: [Memory],
  chosen: Multiple,
  start: Time,
  pins: Pins = Pins(),
) -> Replay {
  Replay {
    course: Course(machine, reserves, start, pins),
    rivals: Rivals(machine, reserves, chosen),
    balancing: Balancing(machine, reserves, initial_lives, start, pins),
  }
}
