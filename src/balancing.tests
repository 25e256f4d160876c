import ./collector { Usage }
import ./course { Course }
import ./settings { first_pinned, with_reserves }
import ./stepping
import ./trace { Event }

// Whether the balancing would take a stretch that begins with this much alive.
fn takes(balancing: Balancing, machine: Memory, reserve: Memory, live: Memory) -> Bool {
  var course = Course(machine, with_reserves([reserve]), start: 0), is_taken = false
  event = Event { usage: Usage { live, allocated: live } }
  stepping.with_event([Usage {}], 0, event, windows => { _ = course.play(windows) })
  stepping.with_event([event.usage], 0, event, windows => {
    is_taken = balancing.is_continued_by(course.play(windows))
  })

  is_taken
}

test "a stretch is refused if it's from another replay, or one before it was skipped" {
  balancing = Balancing(100, with_reserves([10]), start: 0)
  expect takes(balancing, machine: 100, reserve: 10, live: 0)
  expect not takes(balancing, machine: 99, reserve: 10, live: 0)
  expect not takes(balancing, machine: 100, reserve: 11, live: 0)
  expect not takes(balancing, machine: 100, reserve: 10, live: 5)
  expect not takes(balancing, machine: 100, reserve: 10, live: 95)
}

test "a stretch is refused if it's from a replay with other pins" {
  balancing = Balancing(100, first_pinned([10], pin: 50), start: 0)
  expect not takes(balancing, machine: 100, reserve: 10, live: 0)
}
