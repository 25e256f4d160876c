// Lets cores take turns with a value, in a fixed order.
import net { ProcessCounters }
import serving
import tasks

// Holds the value between turns. The first turn is 0.
pub port type Baton<T: Owned> { value: Box<T>?, turn: Int = 0, free_since: MonotonicTime }

pub fn Baton.new<T: Owned>(take value: T) -> Baton<T> {
  Baton { value: Box.of(value), free_since: Clock.monotonic() }
}

pub fn Baton.finish(edit self) -> T { take (@value.take() else panic("nobody holds it")).value }

internal fn Baton.pick_up(edit self, turn: Int) -> (Box<T>, MonotonicTime)? {
  if turn == @turn { (try @value.take(), @free_since) } else { none }
}

internal fn Baton.put_down(edit self, take value: Box<T>, now: MonotonicTime) {
  @value = value
  @free_since = now
  @turn += 1
}

// The signal that a turn has ended. Its count can be watched without taking a lock.
pub type Bell { counter: Int, first_count: Int, rung: tasks.Notify, looks_before_sleep: Size }

// Counters are this far apart, so that each has its own cache line.
pub const counter_spacing = 16

// A turn usually comes sooner than a sleeping core could be woken, so a core first looks for it a
// number of times. Bells that are in use together need different numbers.
pub fn Bell.new(counters: serving.Counters, number: Size, looks_before_sleep: Size) -> Bell {
  counter = counters.id(number * counter_spacing)
  Bell {
    counter,
    first_count: ProcessCounters.count(counter),
    rung: tasks.Notify.new(),
    looks_before_sleep,
  }
}

// Waits for this turn, and spends it on `work`. Returns none if the wait was canceled, as when
// another core has failed.
//
// It adds to `delay` how long picking the value up and passing it on took. That's next to nothing
// unless this core is kept from its processor, however slow the work or the other cores are.
pub fn in_turn<T: Owned, R, E>(
  baton: port Baton<T>,
  bell: Bell,
  turn: Int,
  edit delay: Duration,
  work: fn(edit T) -> R fails E,
) -> R? fails E {
  arrived = Clock.monotonic()
  for _ in 0..bell.looks_before_sleep {
    if ProcessCounters.count(bell.counter) - bell.first_count >= turn { break }
  }

  :ok(picked) = take bell.rung.wait_for_item(() => baton.pick_up(turn)) else return none
  (value, free_since) = take picked
  delay += Clock.monotonic() - max(arrived, free_since)

  var held = value
  result = work(edit held.value)
  finished = Clock.monotonic()
  baton.put_down(held, finished)

  _ = ProcessCounters.take(bell.counter, 1, Int.max_value())
  ProcessCounters.keep(bell.counter, 1)
  bell.rung.wake_all()
  delay += Clock.monotonic() - finished
  result
}
