import ./settings { with_reserves }
import ./stepping
import ./trace { Event }

fn event_at(time: Time, live: Memory) -> Event {
  Event { time, usage: Usage { live, allocated: live } }
}

test "a stretch has to begin where the last one ended" {
  var course = Course(100, with_reserves([0]), start: 0)
  stepping.with_event([Usage {}], 0, event_at(5, 10), windows => { _ = course.play(windows) })

  reached = copy course.usages
  stepping.with_event(reached, 0, event_at(5, 20), windows => {
    expect course.is_continued_by(windows)
  })

  stepping.with_event(reached, 0, event_at(4, 20), windows => {
    expect not course.is_continued_by(windows)
  })

  stepping.with_event([Usage {}], 0, event_at(5, 20), windows => {
    expect not course.is_continued_by(windows)
  })
}
