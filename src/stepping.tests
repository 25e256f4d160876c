// Helpers for tests that play one event at a time.
import ./balancing { Balancing }
import ./collector { Usage }
import ./replay { Replay }
import ./trace { Event }
import ./window { Window }

// Passes on a window for each heap, which are empty but for this event.
pub fn with_event(before: [Usage], heap: Size, event: Event, handle: fn([Window])) {
  (origin, usage) = (before[heap], event.usage)
  times = [-1, Int(event.time)]
  lives = [0, usage.live - origin.live]
  objects = [0, usage.objects - origin.objects]
  allocated = [0, usage.allocated - origin.allocated]
  handle(List.filled_by(before.size, each => {
    if each == heap {
      Window(times, allocated, lives, objects, origin, peak: usage)
    } else {
      Window(times[..1], allocated[..1], lives[..1], objects[..1], before[each], peak: before[each])
    }
  }))
}

// Plays a stretch in each part of the replay.
pub fn play_windows(edit replay: Replay, windows: [Window], on_handover: fn(Balancing)) {
  stretch = replay.course.play(windows)
  replay.rivals.play(stretch)
  replay.balancing.play(stretch, on_handover)
}

pub fn play(edit replay: Replay, heap: Size, event: Event) {
  with_event(
    copy replay.course.usages,
    heap,
    event,
    windows => play_windows(edit replay, windows, _ => {}),
  )
}

pub fn events_in(window: Window) -> List<Event> {
  List.filled_by(window.last_row(), at => {
    Event { time: window.time(at + 1), usage: window.usage(at + 1) }
  })
}
