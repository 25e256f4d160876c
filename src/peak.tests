import random
import ./ascending { Ascending }

data Change { time: Int, heap: Size, amount: Int }

// Most changes are a spike, which is taken back at the same time. Small steps make ties common.
fn random_changes(edit rng: random.Rng, heap_count: Size) -> List<Change> {
  (spike, drift, pace) = (1 + rng.below(1 << rng.below(12)), rng.below(4), 1 + rng.below(4))
  var changes = List<Change>(), time = 0
  for _ in 0..rng.below(300) {
    time += rng.below(pace + 1)
    (heap, amount) = (rng.below(heap_count), rng.below(spike))
    changes.push(Change { time, heap, amount })
    changes.push(Change { time, heap, amount: rng.below(drift + 1) - rng.below(2) - amount })
  }

  changes.sorted_by(change => (change.time, change.heap))
}

// The stretch begins and ends anywhere, even between two events of one heap at one time.
test "the peak is the one that playing every event finds" (seed: u64) {
  var rng = random.new(seed)
  heap_count = 1 + rng.below(7)
  changes = random_changes(edit rng, heap_count)
  from = rng.below(changes.size / 4 + 1)
  to = changes.size - rng.below(changes.size / 4 + 1)

  var times = List.filled(heap_count, List.filled(1, -1))
  var values = List.filled(heap_count, List.filled(1, 1000))
  for change in changes[..from] { times[change.heap][0] = change.time }

  var rise: i128 = 0, highest = Peak { time: 0, rise: 0 }
  for change in changes[from..to] {
    edit column = values[change.heap]
    column.push(column[column.size - 1] + change.amount)
    times[change.heap].push(change.time)
    rise += change.amount
    if rise > highest.rise { highest = Peak { time: change.time, rise } }
  }

  series = List.filled_by(heap_count, heap => Series {
    times: Ascending(times[heap]),
    values: values[heap],
  })

  for above in [0, highest.rise / 2, max(highest.rise - 1, 0), highest.rise] {
    expected = if highest.rise > above { some(highest) } else { none }
    expect highest_rise(series, above) == expected
    expect highest_rise_by_merging(series, above) == expected
  }
}

test "a sum may be larger than any Int" {
  series = List.filled(300, Series { times: Ascending([-1, 7]), values: [0, 1 << 55] })
  expect highest_rise(series, 0) == Peak { time: 7, rise: i128(300) << 55 }
}
