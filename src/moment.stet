// The order in which several heaps' events are played, and how things stand after each.
//
// The spec functions here are what the claims about shortfalls and peaks mean.
import ./ascending { Ascending }

// How one heap's number changes over a stretch of the replay. Row 0 is how it stood beforehand, and
// each later row is an event.
pub data Series { times: Ascending, values: [Int] } where values.size == times.items.size

pub spec fn is_event(series: [Series], heap: Int, row: Int) -> Bool {
  0 <= heap < series.size and 1 <= row < series[heap].values.size
}

// Events go by time. Of those at the same time, the earlier heap's go first.
pub spec fn comes_before(
  series: [Series],
  heap: Int,
  row: Int,
  other: Int,
  other_row: Int,
) -> Bool {
  require is_event(series, heap, row), is_event(series, other, other_row)

  if heap == other { return row < other_row }
  (time, other_time) = (series[heap].times.items[row], series[other].times.items[other_row])
  time < other_time or (time == other_time and heap < other)
}

// The last row of the other heap that has been played, just after this event.
pub spec fn row_after(series: [Series], heap: Int, row: Int, other: Int) -> Int {
  require is_event(series, heap, row), 0 <= other < series.size
  claim 0 <= result < series[other].values.size
  claim every at in 1..series[other].values.size {
    (at <= result) == not comes_before(series, heap, row, other, at)
  }

  if other == heap { return row }
  series[other].times.position_of(series[heap].times.items[row] - Int(other > heap))
}

// Whether these are the heaps' last rows that have been played, just after this event.
pub spec fn is_just_after(series: [Series], heap: Int, row: Int, rows: [Size]) -> Bool {
  is_event(series, heap, row)
    and rows.size == series.size
    and every other in 0..series.size { rows[other] == row_after(series, heap, row, other) }
}

// How far one heap's number has risen by this row.
pub spec fn own_rise(series: [Series], heap: Int, row: Int) -> Int {
  if 0 <= heap < series.size and 0 <= row < series[heap].values.size {
    series[heap].values[row] - series[heap].values[0]
  } else {
    0
  }
}

// How far the other heap's number has risen, just after this event.
pub spec fn other_rise(series: [Series], heap: Int, row: Int, other: Int) -> Int {
  if is_event(series, heap, row) and 0 <= other < series.size {
    own_rise(series, other, row_after(series, heap, row, other))
  } else {
    0
  }
}

// How far the sum of all the heaps' numbers has risen, just after this event.
pub spec fn rise_after(series: [Series], heap: Int, row: Int) -> Int {
  opaque

  range_list(0, series.size).sum(other => other_rise(series, heap, row, other))
}

pub spec fn never_rises_above(series: [Series], most: Int) -> Bool {
  every heap in 0..series.size {
    every row in 1..series[heap].values.size { rise_after(series, heap, row) <= most }
  }
}

pub spec fn is_first_above(series: [Series], most: Int, heap: Int, row: Int) -> Bool {
  is_event(series, heap, row)
    and rise_after(series, heap, row) > most
    and every other in 0..series.size {
      every at in 1..series[other].values.size {
        if comes_before(series, other, at, heap, row) { rise_after(series, other, at) <= most }
      }
    }
}

// No heap's row 0 comes after another's first event, so the stretch begins at one moment for all.
pub spec fn begins_together(series: [Series]) -> Bool {
  every heap in 0..series.size {
    every other in 0..series.size {
      if is_event(series, heap, 1) {
        series[other].times.items[0] <= series[heap].times.items[1] - Int(other > heap)
      }
    }
  }
}

pub fn check_beginning(series: [Series]) -> Bool {
  claim result == begins_together(series)

  last = latest_heap(series, is_at_end: false) else return true
  for heap, each in series {
    time = each.times.items.get(1) else continue
    if series[last].times.items[0] > time - Int(last > heap) { return false }
  }

  true
}

// The heap whose first row comes last, or whose last row does.
pub fn latest_heap(series: [Series], is_at_end: Bool) -> Size? {
  claim (result is none) == series.is_empty()
  claim if result is some(last) {
    last < series.size and every heap, each in series {
      each.edge_time(is_at_end) <= series[last].edge_time(is_at_end) - Int(heap > last)
    }
  }

  if series.is_empty() { return none }
  var last: Size = 0
  for heap, each in series {
    if each.edge_time(is_at_end) >= series[last].edge_time(is_at_end) { last = heap }
  }

  last
}

pub fn Series.edge_time(self, is_at_end: Bool) -> Int {
  @times.items[if is_at_end { @values.size - 1 } else { 0 }]
}

test "a stretch can't begin with an event that should have come before the last one" {
  played = Series { times: Ascending([5]), values: [0] }
  coming = Series { times: Ascending([-1, 5]), values: [0, 1] }
  expect check_beginning([played, coming]) and not check_beginning([coming, played])
}
