// Helpers for tests that play one event at a time.
import ./ascending { Ascending }
import ./collector { Usage }
import ./replay { Replay }
import ./trace { Event }
import ./window { Window }

// Passes on a window for each heap, which are empty but for this event.
pub fn with_event(before: [Usage], heap: Size, event: Event, handle: fn([Window])) {
  (origin, usage) = (before[heap], event.usage)
  times = [-1, Int(event.time)]
  lives = [0, usage.live - origin.live]
  objects = [0, usage.objects - origin.objects]
  allocated = [0, usage.allocated - origin.allocated]
  window = Window {
    times: Ascending(times),
    allocated: Ascending(allocated),
    lives,
    objects,
    origin,
    peak: usage,
  }

  handle(List.filled_by(before.size, each => {
    if each == heap {
      window
    } else {
      Window { ..window.up_to(0), origin: before[each], peak: before[each] }
    }
  }))
}

pub fn play(edit replay: Replay, heap: Size, event: Event) {
  before = replay.services.map(service => service.usage)
  with_event(before, heap, event, windows => replay.play(windows, _ => {}))
}
