// The state of the replay, which plays the services' events a stretch at a time.
//
// The result is that of playing them one by one, in order of time. But an event only matters if it
// fills a heap or is a peak, so those are searched for, and the rest are never visited.
import ./balancing { Balancing }
import ./course { Course }
import ./fixed { Multiple, Rivals }
import ./settings { Settings }
import ./units { Memory, Time }

// Each part plays every stretch, and the last two need only the `Stretch` that the first returns.
// So the three can be at different stretches at once.
pub data Replay { course: Course, rivals: Rivals, balancing: Balancing }

pub fn Replay.new(machine: Memory, settings: [Settings], chosen: Multiple, start: Time) -> Replay {
  Replay {
    course: Course(machine, settings, start),
    rivals: Rivals(machine, settings.map(each => each.reserve), chosen),  // They ignore pins.
    balancing: Balancing(machine, settings, start),
  }
}
