// Why the events that the search skips can't be the peak.
part of peak

// No value is above `highest`, and none that another heap's event sees is above `settled`.
spec fn is_ceiling(series: [Series], heap: Int, ceiling: Ceiling) -> Bool {
  require 0 <= heap < series.size

  (every value in series[heap].values { value <= ceiling.highest })
    and every other in 0..series.size {
      every row in 1..series[other].values.size {
        other == heap or series[heap].values[row_after(series, other, row, heap)] <= ceiling.settled
      }
    }
}

spec fn are_ceilings(series: [Series], ceilings: [Ceiling]) -> Bool {
  ceilings.size == series.size
    and every heap in 0..series.size { is_ceiling(series, heap, ceilings[heap]) }
}

spec fn settled_part(series: [Series], ceilings: [Ceiling], heap: Int) -> Int {
  if 0 <= heap < min(series.size, ceilings.size) {
    ceilings[heap].settled - series[heap].values[0]
  } else {
    0
  }
}

spec fn bound_part(
  series: [Series],
  ceilings: [Ceiling],
  heap: Int,
  row: Int,
  known: Int,
  other: Int,
) -> Int {
  if other == heap or other < known {
    moment.other_rise(series, heap, row, other)
  } else {
    settled_part(series, ceilings, other)
  }
}

// The most that the rise at an event could be, once the first `known` heaps have been looked up.
spec fn bound(series: [Series], ceilings: [Ceiling], heap: Int, row: Int, known: Int) -> Int {
  opaque

  range_list(0, series.size).sum(other => bound_part(series, ceilings, heap, row, known, other))
}

proof fn first_bound(series: [Series], ceilings: [Ceiling], heap: Int, row: Int) {
  require is_event(series, heap, row), ceilings.size == series.size
  claim bound(series, ceilings, heap, row, 0)
    == range_list(0, series.size).sum(at => settled_part(series, ceilings, at))
      - ceilings[heap].settled
      + series[heap].values[row]

  sum_differs_at(
    range_list(0, series.size),
    heap,
    at => settled_part(series, ceilings, at),
    other => bound_part(series, ceilings, heap, row, 0, other),
  )
}

proof fn next_bound(series: [Series], ceilings: [Ceiling], heap: Int, row: Int, known: Int) {
  require is_event(series, heap, row), ceilings.size == series.size, 0 <= known < series.size

  spec real = series[known].values[row_after(series, heap, row, known)]
  claim bound(series, ceilings, heap, row, known + 1)
    == bound(series, ceilings, heap, row, known)
      - if known == heap { 0 } else { ceilings[known].settled - real }

  sum_differs_at(
    range_list(0, series.size),
    known,
    other => bound_part(series, ceilings, heap, row, known, other),
    other => bound_part(series, ceilings, heap, row, known + 1, other),
  )
}

proof fn bound_is_above(series: [Series], ceilings: [Ceiling], heap: Int, row: Int, known: Int) {
  require is_event(series, heap, row), are_ceilings(series, ceilings)
  claim rise_after(series, heap, row) <= bound(series, ceilings, heap, row, known)
  claim if known >= series.size {
    rise_after(series, heap, row) == bound(series, ceilings, heap, row, known)
  }

  sum_le(
    range_list(0, series.size),
    other => moment.other_rise(series, heap, row, other),
    other => bound_part(series, ceilings, heap, row, known, other),
  )
}

// None of this heap's events that raise its value, from this row on, is better than what was found.
spec fn are_rises_ruled_out(
  series: [Series],
  above: Int,
  found: Peak?,
  heap: Int,
  from: Int,
) -> Bool {
  require 0 <= heap < series.size, from >= 1

  every row in from..series[heap].values.size {
    series[heap].values[row] <= series[heap].values[row - 1]
      or is_no_better(series, above, found, heap, row)
  }
}

// The other heap's last row that has been played, just before this event.
spec fn row_before(series: [Series], heap: Int, row: Int, other: Int) -> Int {
  require is_event(series, heap, row), 0 <= other < series.size

  row_after(series, heap, row, other) - Int(other == heap)
}

// Of the first `count` heaps, the one that had the latest event before this, or -1 if none had one.
spec fn previous_heap(series: [Series], heap: Int, row: Int, count: Int) -> Int {
  require is_event(series, heap, row), 0 <= count <= series.size
  claim -1 <= result < count
  claim result == -1 or row_before(series, heap, row, result) >= 1
  claim every other in 0..count {
    if other != result and row_before(series, heap, row, other) >= 1 {
      result >= 0
        and moment.comes_before(
          series,
          other,
          row_before(series, heap, row, other),
          result,
          row_before(series, heap, row, result),
        )
    }
  }

  if count == 0 { return -1 }
  (best, other) = (previous_heap(series, heap, row, count - 1), count - 1)
  at = row_before(series, heap, row, other)
  if at == 0 { return best }
  if best == -1 { return other }
  if moment.comes_before(series, other, at, best, row_before(series, heap, row, best)) {
    best
  } else {
    other
  }
}

// An event changes the sum by as much as it changes its own heap's value.
proof fn one_step(series: [Series], heap: Int, row: Int) {
  require is_event(series, heap, row)

  spec previous = previous_heap(series, heap, row, series.size)
  spec step = series[heap].values[row] - series[heap].values[row - 1]
  claim if previous == -1 { rise_after(series, heap, row) == step }
  claim if previous >= 0 {
    rise_after(series, heap, row)
      == rise_after(series, previous, row_before(series, heap, row, previous)) + step
  }

  heaps = range_list(0, series.size)
  if previous == -1 {
    sum_differs_at(heaps, heap, other => moment.other_rise(series, heap, row, other), _ => 0)
  } else {
    at = row_before(series, heap, row, previous)

    // The moment just before this event is the one just after the previous event.
    prove every other in 0..series.size {
      row_after(series, previous, at, other) == row_before(series, heap, row, other)
    }

    sum_differs_at(
      heaps,
      heap,
      other => moment.other_rise(series, heap, row, other),
      other => moment.other_rise(series, previous, at, other),
    )
  }
}

// An event that doesn't raise its heap's value is no better than the one before it.
proof fn is_ruled_out(series: [Series], above: Int, found: Peak?, heap: Int, row: Int) {
  require is_event(series, heap, row), above >= 0, (found?.rise else 1) > 0
  require every each in 0..series.size { are_rises_ruled_out(series, above, found, each, 1) }
  decreases (series[heap].times.items[row] - Int.min_value(), heap, row)
  claim is_no_better(series, above, found, heap, row)

  one_step(series, heap, row)
  previous = previous_heap(series, heap, row, series.size)
  if previous >= 0 {
    at = row_before(series, heap, row, previous)
    is_ruled_out(series, above, found, previous, at)
  }
}

proof fn only_rises_matter(series: [Series], above: Int, found: Peak?) {
  require above >= 0, is_reached(series, above, found)
  require every each in 0..series.size { are_rises_ruled_out(series, above, found, each, 1) }
  claim is_peak(series, above, found)

  prove every heap in 0..series.size {
    every row in 1..series[heap].values.size { is_no_better(series, above, found, heap, row) }
  } by {
    is_ruled_out(series, above, found, heap, row)
  }
}
