import random
import ./units { max_bytes, max_time, max_traffic }

fn steps_of(gap: Gap) -> List<Event> { List.filled_by(gap.step_count, at => gap.step(at + 1)) }

fn event(time: Int, live: Int, objects: Int, allocated: Int) -> Event {
  Event { time, usage: Usage { live, objects, allocated } }
}

test "a gap has a step for each 10 ms or part of that, up to 10,000" {
  counts = [1, 10, 11, 99_990, 99_991, 100_001, max_time].map(time => {
    Int(Gap(Event {}, Event { time }).step_count)
  })

  expect counts == [1, 1, 2, 9999, 10_000, 10_000, 10_000]
}

// It allocates 1,000 bytes and frees 900.
test "each of a step's numbers is rounded down" {
  gap = Gap(event(0, 100, 10, 100), event(25, 200, 20, 1100))
  expect steps_of(gap) == [event(8, 133, 13, 433), event(16, 166, 16, 766), gap.later]
}

// It allocates 3 bytes and frees 1, so the live size would be 9 and 10 if it were rounded itself.
test "the live size follows from what has been allocated and freed" {
  gap = Gap(event(0, 9, 9, 9), event(30, 11, 11, 12))
  expect steps_of(gap) == [event(10, 10, 9, 10), event(20, 11, 10, 11), gap.later]
}

test "falling objects are rounded down too" {
  gap = Gap(event(0, 90, 9, 90), event(30, 90, 7, 90))
  expect steps_of(gap).map(step => Int(step.usage.objects)) == [8, 7, 7]
}

fn expect_nothing_invented(gap: Gap) {
  (first, last) = (gap.earlier.usage.live, gap.later.usage.live)
  var before = gap.earlier
  for step in steps_of(gap) {
    expect step.time > before.time and step.usage.objects <= step.usage.live
    expect min(first, last) <= step.usage.live <= max(first, last)
    expect step.usage.allocated - before.usage.allocated
      >= max(step.usage.live - before.usage.live, 0)
    before = step
  }

  expect before == gap.later
}

test "the largest numbers don't overflow" {
  (first, last) = (each(0, max_bytes), each(0, max_bytes))
  expect_nothing_invented(
    Gap(
      earlier: event(0, first, first, first),
      later: event(each(1, 99_981, max_time), last, last, max_traffic),
    )
  )
}

test "steps go forward, and never allocate or free a negative amount" (seed: u64) {
  var rng = random.new(seed)
  scale = 1 << rng.below(49)
  (first, last) = (rng.below(scale + 1), rng.below(scale + 1))
  allocated = max(first, last) + rng.below(1 << rng.below(62))
  expect_nothing_invented(
    Gap(
      earlier: event(7, first, first, first),
      later: event(8 + rng.below(1 << rng.below(20)), last, last >> rng.below(2), allocated),
    )
  )
}
