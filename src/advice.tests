import ./collector { Usage }
import ./settings { first_pinned, with_reserves }
import ./stepping
import ./trace { Event }

fn profile(peak_live: Memory, allocated: Memory) -> Profile {
  Profile {
    settings: Settings { reserve: 10 },
    peak_live,
    allocated,
    collection_cost: 1_000_000,
    bytes_per_second: 0,
  }
}

test "steady limits cover the peaks, and share the rest by the square root" {
  heaps = [profile(peak_live: 90, allocated: 900), profile(peak_live: 490, allocated: 100)]
  expect steady_limits(1000, heaps) == [400, 600]
  expect steady_limits(600, heaps) == [100, 500]
  expect steady_limits(599, heaps) is none
}

test "a heap whose collections cost nine times as much gets three times the spare memory" {
  cheap = profile(peak_live: 90, allocated: 100)
  expect steady_limits(600, [cheap, Profile { ..cheap, collection_cost: 9_000_000 }]) == [200, 400]
}

test "rounding never goes below the minimum" {
  limit = 200 * mebibyte + 5000
  expect rounded(limit, 200 * mebibyte) == 200 * mebibyte
  expect rounded(limit, 200 * mebibyte + 1) == 200 * mebibyte + 4096
  expect rounded(limit, limit - 1) == limit
}

test "a profile has the real peak and its cost, and the speed of the real collections" {
  var replay = Replay(10_000, with_reserves([0, 0]), chosen: 2.0, start: 0)
  stepping.play(edit replay, 0, Event { usage: Usage { live: 6000, objects: 1, allocated: 6000 } })
  stepping.play(edit replay, 0, Event { usage: Usage { live: 9000, objects: 2, allocated: 9000 } })
  stepping.play(edit replay, 0, Event { usage: Usage { live: 0, objects: 0, allocated: 9000 } })
  stepping.play(edit replay, 0, Event {
    usage: Usage { live: 2000, objects: 1, allocated: 11_000 },
  })

  expect profiles(replay) == [
    Profile {
      settings: Settings { reserve: 0 },
      peak_live: 9000,
      allocated: 11_000,
      collection_cost: 1_000_000 + 2 * 25 + 9000 / 4,
      bytes_per_second: 8000 * 1_000_000_000 / (1_001_525 + 1_000_525),
    },
    Profile {
      settings: Settings { reserve: 0 },
      peak_live: 0,
      allocated: 0,
      collection_cost: 1_000_000,
      bytes_per_second: 0,
    },
  ]
}

test "a heap that's never collected is measured at its peak, and not once it has emptied" {
  var replay = Replay(10_000, with_reserves([0]), chosen: 2.0, start: 0)
  stepping.play(edit replay, 0, Event { usage: Usage { live: 4000, objects: 2, allocated: 4000 } })
  stepping.play(edit replay, 0, Event { usage: Usage { live: 0, objects: 0, allocated: 4000 } })
  expect profiles(replay)[0].collection_cost == 1_001_050
  expect profiles(replay)[0].bytes_per_second == 4000 * 1_000_000_000 / 1_001_050
  expect replay.balancing.balancer.collectors[0].work == 0
}

test "closing limits are rounded, but not into a heap's reserve" {
  live = 300 * mebibyte + 1
  var replay =
    Replay(501 * mebibyte + 7, with_reserves([0, 200 * mebibyte + 1]), chosen: 2.0, start: 0)
  stepping.play(edit replay, 0, Event { usage: Usage { live, objects: 1, allocated: live } })
  expect replay.balancing.balancer.ledger.limits == [301 * mebibyte + 6, 200 * mebibyte + 1]
  expect closing_limits(replay.balancing) == [301 * mebibyte, 200 * mebibyte + 1]
}

test "closing limits aren't rounded into the garbage that a heap holds" {
  allocated = 300 * mebibyte + 1
  var replay = Replay(allocated + 5, with_reserves([0]), chosen: 2.0, start: 0)
  stepping.play(edit replay, 0, Event { usage: Usage { allocated } })
  expect closing_limits(replay.balancing) == [allocated + 5]
}

// The first heap has the larger total, but the second has allocated four times as much since.
test "a first sample takes room, but earns no spare memory" {
  settings = [Settings { reserve: 0, initial_live: 690 }, Settings { reserve: 0 }]
  var replay = Replay(1000, settings, chosen: 2.0, start: 0)
  stepping.play(edit replay, 0, Event { usage: Usage { live: 690, allocated: 690 } })
  expect replay.balancing.balancer.ledger.limits == [845, 155]

  stepping.play(edit replay, 0, Event { usage: Usage { live: 690, allocated: 790 } })
  stepping.play(edit replay, 1, Event { usage: Usage { live: 10, allocated: 400 } })
  expect replay.balancing.balancer.ledger.limits == [790, 210]
  expect profiles(replay).map(heap => Int(heap.allocated)) == [100, 400]
  expect suggest(replay) == :steady([790, 210])
  expect limits_after_collecting(1000, replay.balancing.services) == [790, 210]
}

test "steady limits count a pinned heap as its pin, and divide the rest among the others" {
  heaps = [
    profile(peak_live: 90, allocated: 900),
    Profile {
      ..profile(peak_live: 20, allocated: 9000),
      settings: Settings { reserve: 10, pin: 300 },
    },
    profile(peak_live: 490, allocated: 100),
  ]

  expect steady_limits(1300, heaps) == [400, 300, 600]
  expect steady_limits(900, heaps) == [100, 300, 500]
  expect steady_limits(899, heaps) is none
}

test "no kind of suggested limit rounds a pin" {
  pin = 300 * mebibyte + 1
  replay = Replay(500 * mebibyte, first_pinned([0, 0], pin), chosen: 2.0, start: 0)
  limits: List<Memory> = [pin, 199 * mebibyte]
  expect suggest(replay) == :steady(limits)
  expect closing_limits(replay.balancing) == limits
  expect limits_after_collecting(500 * mebibyte, replay.balancing.services) == limits
}
