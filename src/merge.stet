// Visits several heaps' events in order of time. Of events at the same time, the earlier heap's go
// first.
import ./ascending { Ascending }
import ./moment { Series, comes_before, is_event, is_just_after, own_rise, rise_after }
import ./tournament { Contender, Tournament, ended }

pub type Walk {
  pub readonly series: [Series],
  pub readonly rows: List<Size>,  // each heap's last row that has been visited
  pub readonly rise: i128 = 0,    // of the sum of the values
  tournament: Tournament,
}
  claim are_rows(@series, @rows) and @tournament.width() >= @series.size
  claim every heap in 0..@tournament.width() {
    @tournament.time_of(heap) == next_time(@series, @rows, heap)
  }

  claim skips_nothing(@series, @rows)
  claim @rise == range_list(0, @series.size).sum(heap => rise_so_far(@series, @rows, heap))

pub spec fn are_rows(series: [Series], rows: [Size]) -> Bool {
  rows.size == series.size and every heap in 0..rows.size { rows[heap] < series[heap].values.size }
}

spec fn next_time(series: [Series], rows: [Size], heap: Int) -> Int {
  require are_rows(series, rows), heap >= 0

  if heap < series.size { series[heap].times.items.get(rows[heap] + 1) else ended } else { ended }
}

// No event has been visited ahead of one that comes before it.
spec fn skips_nothing(series: [Series], rows: [Size]) -> Bool {
  require are_rows(series, rows)

  every heap in 0..series.size {
    every other in 0..series.size {
      if is_event(series, heap, rows[heap]) and is_event(series, other, rows[other] + 1) {
        comes_before(series, heap, rows[heap], other, rows[other] + 1)
      }
    }
  }
}

spec fn rise_so_far(series: [Series], rows: [Size], heap: Int) -> Int {
  own_rise(series, heap, rows.get(heap) else 0)
}

pub fn Walk.new(series: [Series]) -> Walk {
  claim result.series == series and every row in result.rows { row == 0 }

  Walk {
    series,
    rows: List.filled(series.size, Size(0)),
    tournament: Tournament(series.map(each => each.times.items.get(1) else ended)),
  }
}

// Visits the next event, and returns its time and its heap.
pub inline fn Walk.next(edit self) -> Contender? {
  claim @series == old @series
  claim if result is none {
    @rows == old @rows and every heap, row in @rows { row == @series[heap].values.size - 1 }
  }

  claim if result is some(event) {
    event.heap < @series.size
      and (every heap, row in @rows { row == (old @rows)[heap] + Int(heap == event.heap) })
      and is_just_after(@series, event.heap, @rows[event.heap], @rows)
      and event.time == @series[event.heap].times.items[@rows[event.heap]]
      and @rise == rise_after(@series, event.heap, @rows[event.heap])
  }

  event = @tournament.winner()
  if event.time == ended { return none }

  spec before = @rows
  (heap, each) = (event.heap, @series[event.heap])
  row = @rows[heap] + 1
  @rows[heap] = row
  @rise += each.values[row] - each.values[row - 1]
  @tournament.enter(Contender { time: each.times.items.get(row + 1) else ended, heap })

  proof sum_differs_at(
    range_list(0, @series.size),
    heap,
    other => rise_so_far(@series, before, other),
    other => rise_so_far(@series, @rows, other),
  )

  prove is_just_after(@series, heap, row, @rows)
  proof sum_same(
    range_list(0, @series.size),
    other => rise_so_far(@series, @rows, other),
    other => moment.other_rise(@series, heap, row, other),
  )

  event
}

// Where a walk stopped: the heap whose event came last, and each heap's last row.
pub data Stop { heap: Size, rows: List<Size> }

// Each heap's last row, just before the stop's event.
pub fn Stop.rows_before(self) -> List<Size> {
  List.filled_by(@rows.size, heap => Size(@rows[heap] - Int(heap == @heap)))
}

// Whether the stop's event comes after this heap's, which is at these rows.
pub fn Stop.comes_after(self, heap: Size, rows: [Size]) -> Bool {
  rows[heap] <= @rows[heap] - Int(heap == @heap)
}

// Whether the stop is just after the first event that takes the sum of the values above `most`.
pub spec fn Stop.is_first_above(self, series: [Series], most: Int) -> Bool {
  @heap < @rows.size
    and is_just_after(series, @heap, @rows[@heap], @rows)
    and moment.is_first_above(series, most, @heap, @rows[@heap])
}

// Stops at the first event after which the sum of the values has risen by more than `most`.
pub fn first_above(series: [Series], most: i128) -> Stop? {
  claim if result is some(stop) {
    stop.is_first_above(series, most)
  } else {
    moment.never_rises_above(series, most)
  }

  var walk = Walk(series)
  loop {
    invariant every heap in 0..series.size {
      every row in 1..walk.rows[heap] + 1 { rise_after(series, heap, row) <= most }
    }

    event = try walk.next()
    if walk.rise > most { return Stop { heap: event.heap, rows: walk.rows } }
  }
}

test "ties go to the earlier heap, and a walk stops at the first event that's above" {
  series = [
    Series { times: Ascending([-1, 5, 5, 9]), values: [0, 1, 2, 3] },
    Series { times: Ascending([-1]), values: [70] },
    Series { times: Ascending([-1, 4, 5, 9]), values: [10, 20, 30, 40] },
  ]

  var walk = Walk(series), seen = List<(Int, i128)>()
  while walk.next() is some(event) { seen.push((event.time, walk.rise)) }

  expect seen == [(4, 10), (5, 11), (5, 12), (5, 22), (9, 23), (9, 33)]
  expect first_above(series, 22) == Stop { heap: 0, rows: [3, 0, 2] }
  expect first_above(series, 33) is none
}
