// Visits several heaps' events in order of time. Of events at the same time, the earlier heap's go
// first.
import ./ascending { Ascending }

const ended = Int.max_value()

// How one heap's number changes over a stretch of the replay. Row 0 is how it stood beforehand, and
// each later row is an event.
pub data Series { times: Ascending, values: [Int] } where values.size == times.items.size

data Contender { time: Int, heap: Size }

// A knockout tournament among the heaps' next events. The winner is at 1, the two who played for
// place i are at 2i and 2i + 1, and the second half of the list is the heaps themselves.
type Tournament { places: List<Contender> }

fn Tournament.new(series: [Series]) -> Tournament {
  var width = 1
  while width < series.size { width *= 2 }
  var places = List.filled(2 * width, Contender { time: ended, heap: 0 })
  for heap, each in series {
    places[width + heap] = Contender { time: each.times.items.get(1) else ended, heap }
  }

  for place in reverse 1..width {
    (left, right) = (places[2 * place], places[2 * place + 1])
    places[place] = if right.time < left.time { right } else { left }
  }

  Tournament { places }
}

inline fn Tournament.enter(edit self, contender: Contender) -> Contender {
  var place = @places.size / 2 + contender.heap, winner = contender
  while place > 1 {
    @places[place] = winner
    rival = @places[place ^ 1]

    // A rival on the left wins a tie. Who wins is unpredictable, so it's chosen without a branch.
    rival_mask = -Int(rival.time - (place & 1) < winner.time)
    winner.time = min(winner.time, rival.time)
    winner.heap = winner.heap ^ ((winner.heap ^ rival.heap) & rival_mask)
    place /= 2
  }

  winner
}

// Where a walk stopped: the heap whose event came last, and each heap's last row.
pub data Stop { heap: Size, rows: List<Size> }

// After each event, passes `should_stop` its time, and how far the sum of the values has risen.
pub inline fn walk(series: [Series], should_stop: fn(Int, i128) -> Bool) -> Stop? {
  var tournament = Tournament(series), rows = List.filled(series.size, Size(0))
  var next = tournament.places[1], rise: i128 = 0
  while next.time != ended {
    heap = next.heap
    row = rows[heap] + 1
    rows[heap] = row
    rise += series[heap].values[row] - series[heap].values[row - 1]
    if should_stop(next.time, rise) { return Stop { heap, rows } }
    next =
      tournament.enter(Contender { time: series[heap].times.items.get(row + 1) else ended, heap })
  }

  none
}

test "ties go to the earlier heap, and a walk stops where it's told" {
  series = [
    Series { times: Ascending([-1, 5, 5, 9]), values: [0, 1, 2, 3] },
    Series { times: Ascending([-1]), values: [70] },
    Series { times: Ascending([-1, 4, 5, 9]), values: [10, 20, 30, 40] },
  ]

  var seen = List<(Int, i128)>()
  stop = walk(series, (time, rise) => {
    seen.push((time, rise))
    time == 9
  })

  expect seen == [(4, 10), (5, 11), (5, 12), (5, 22), (9, 23)]
  expect stop == Stop { heap: 0, rows: [3, 0, 2] }
}
