// What it means for the minimums to fit the machine, in terms of the traces alone.
import ./merge { Stop }
import ./moment { Series, comes_before, is_event, rise_after, row_after }
import ./units { Memory }
import ./window { Window }

// Whether the live sizes and reserves fit the machine throughout a stretch. After a shortfall the
// collectors stand still, but the peaks are still followed, to tell the user what would have done.
pub type Fit = fits | falls_short(Stop) | fell_short_before

// A stretch of the replay, with the verdict on it. The claim goes with it from stage to stage.
pub type Stretch {
  pub readonly windows: [Window],
  pub readonly reserves: List<Memory>,
  pub readonly machine: Memory,
  pub readonly fit: Fit,
}
  claim @reserves.size == @windows.size and @fit.is_right(@windows, @reserves, @machine)

pub fn Stretch.new(
  windows: [Window],
  reserves: [Memory],
  machine: Memory,
  take fit: Fit,
) -> Stretch {
  from windows
  proved require reserves.size == windows.size and fit.is_right(windows, reserves, machine)

  Stretch { windows, reserves, machine, fit }
}

// One heap's real live size at this row, plus its reserve.
pub spec fn minimum_at(windows: [Window], reserves: [Memory], heap: Int, row: Int) -> Int {
  if 0 <= heap < min(windows.size, reserves.size) {
    windows[heap].live_at(row) + reserves[heap]
  } else {
    0
  }
}

pub spec fn minimum_after(
  windows: [Window],
  reserves: [Memory],
  heap: Int,
  row: Int,
  other: Int,
) -> Int {
  series = window.series_of(windows)
  if is_event(series, heap, row) and 0 <= other < series.size {
    minimum_at(windows, reserves, other, row_after(series, heap, row, other))
  } else {
    0
  }
}

// What all the heaps need, just after this event.
pub spec fn need_after(windows: [Window], reserves: [Memory], heap: Int, row: Int) -> Int {
  opaque

  range_list(0, windows.size).sum(other => minimum_after(windows, reserves, heap, row, other))
}

pub spec fn never_needs_more(windows: [Window], reserves: [Memory], most: Int) -> Bool {
  every heap in 0..windows.size {
    every row in 1..windows[heap].lives.size { need_after(windows, reserves, heap, row) <= most }
  }
}

// The minimums don't fit just after the stop's event, and did after every earlier one.
pub spec fn is_first_shortfall(
  windows: [Window],
  reserves: [Memory],
  machine: Int,
  stop: Stop,
) -> Bool {
  series = window.series_of(windows)
  stop.heap < stop.rows.size
    and moment.is_just_after(series, stop.heap, stop.rows[stop.heap], stop.rows)
    and need_after(windows, reserves, stop.heap, stop.rows[stop.heap]) > machine
    and every heap in 0..series.size {
      every row in 1..series[heap].values.size {
        if comes_before(series, heap, row, stop.heap, stop.rows[stop.heap]) {
          need_after(windows, reserves, heap, row) <= machine
        }
      }
    }
}

pub spec fn Fit.is_right(self, windows: [Window], reserves: [Memory], machine: Int) -> Bool {
  match self {
    :fits => never_needs_more(windows, reserves, machine)
    :falls_short(stop) => is_first_shortfall(windows, reserves, machine, stop)
    :fell_short_before => true
  }
}

pub spec fn need_at_start(windows: [Window], reserves: [Memory]) -> Int {
  range_list(0, windows.size).sum(heap => minimum_at(windows, reserves, heap, 0))
}

pub fn total_at_start(windows: [Window], reserves: [Memory]) -> i128 {
  require windows.size == reserves.size
  claim result == need_at_start(windows, reserves)

  var total: i128 = 0
  for heap, each in windows { total += each.usage(0).live + reserves[heap] }

  total
}

// The need rises and falls with the sum of the live sizes.
pub proof fn all_follow_live_sizes(windows: [Window], reserves: [Memory]) {
  require reserves.size == windows.size
  claim every heap in 0..windows.size {
    every row in 1..windows[heap].lives.size {
      need_after(windows, reserves, heap, row)
        == need_at_start(windows, reserves) + rise_after(window.series_of(windows), heap, row)
    }
  } by {
    follows_live_sizes(windows, reserves, heap, row, windows.size)
  }
}

proof fn follows_live_sizes(
  windows: [Window],
  reserves: [Memory],
  heap: Int,
  row: Int,
  count: Int,
) {
  spec series = window.series_of(windows)

  require reserves.size == windows.size, is_event(series, heap, row), 0 <= count <= windows.size
  decreases count

  claim range_list(0, count).sum(other => minimum_after(windows, reserves, heap, row, other))
    == range_list(0, count).sum(other => minimum_at(windows, reserves, other, 0))
      + range_list(0, count).sum(other => moment.other_rise(series, heap, row, other))

  if count > 0 { follows_live_sizes(windows, reserves, heap, row, count - 1) }
}
