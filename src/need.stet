// What it means for the minimums to fit the machine, in terms of the traces and the pins alone.
import ./merge { Stop }
import ./moment { comes_before, is_event, row_after }
import ./settings { Settings, overflow_of }
import ./units { Memory }
import ./window { Window }

// Whether the live sizes and reserves fit the machine and the pins throughout a stretch. After a
// shortfall the collectors stand still, but the peaks are still followed, to tell the user what
// would have done.
pub type Fit = fits | falls_short(Stop) | fell_short_before

// A stretch of the replay, with the verdict on it. The claim goes with it from stage to stage.
pub type Stretch {
  pub readonly windows: [Window],
  pub readonly settings: List<Settings>,
  pub readonly machine: Memory,
  pub readonly fit: Fit,
}
  claim @settings.size == @windows.size and @fit.is_right(@windows, @settings, @machine)

pub fn Stretch.new(
  windows: [Window],
  settings: [Settings],
  machine: Memory,
  take fit: Fit,
) -> Stretch {
  from windows
  proved require settings.size == windows.size and fit.is_right(windows, settings, machine)

  Stretch { windows, settings, machine, fit }
}

// The least of the machine that one heap takes at this row: its pin, or else its real live size
// plus its reserve.
pub spec fn minimum_at(windows: [Window], settings: [Settings], heap: Int, row: Int) -> Int {
  if 0 <= heap < min(windows.size, settings.size) {
    settings[heap].pin else (windows[heap].live_at(row) + settings[heap].reserve)
  } else {
    0
  }
}

// How far one heap's real live size at this row, plus its reserve, is over its pin.
pub spec fn overflow_at(windows: [Window], settings: [Settings], heap: Int, row: Int) -> Int {
  if 0 <= heap < min(windows.size, settings.size) {
    overflow_of(settings[heap].pin, windows[heap].live_at(row) + settings[heap].reserve)
  } else {
    0
  }
}

pub spec fn minimum_after(
  windows: [Window],
  settings: [Settings],
  heap: Int,
  row: Int,
  other: Int,
) -> Int {
  series = window.series_of(windows)
  if is_event(series, heap, row) and 0 <= other < series.size {
    minimum_at(windows, settings, other, row_after(series, heap, row, other))
  } else {
    0
  }
}

// What all the heaps need, just after this event.
pub spec fn need_after(windows: [Window], settings: [Settings], heap: Int, row: Int) -> Int {
  opaque

  range_list(0, windows.size).sum(other => minimum_after(windows, settings, heap, row, other))
}

pub spec fn never_needs_more(windows: [Window], settings: [Settings], most: Int) -> Bool {
  every heap in 0..windows.size {
    every row in 1..windows[heap].lives.size { need_after(windows, settings, heap, row) <= most }
  }
}

// How many bytes have no room just after this event, in the machine or in its heap's pin.
pub spec fn missing_after(
  windows: [Window],
  settings: [Settings],
  machine: Int,
  heap: Int,
  row: Int,
) -> Int {
  max(need_after(windows, settings, heap, row) - machine, 0)
    + overflow_at(windows, settings, heap, row)
}

pub spec fn always_fits(windows: [Window], settings: [Settings], machine: Int) -> Bool {
  every heap in 0..windows.size {
    every row in 1..windows[heap].lives.size {
      missing_after(windows, settings, machine, heap, row) == 0
    }
  }
}

// The minimums don't fit just after the stop's event, and did after every earlier one.
pub spec fn is_first_shortfall(
  windows: [Window],
  settings: [Settings],
  machine: Int,
  stop: Stop,
) -> Bool {
  series = window.series_of(windows)
  stop.heap < stop.rows.size
    and moment.is_just_after(series, stop.heap, stop.rows[stop.heap], stop.rows)
    and missing_after(windows, settings, machine, stop.heap, stop.rows[stop.heap]) > 0
    and every heap in 0..series.size {
      every row in 1..series[heap].values.size {
        if comes_before(series, heap, row, stop.heap, stop.rows[stop.heap]) {
          missing_after(windows, settings, machine, heap, row) == 0
        }
      }
    }
}

pub spec fn Fit.is_right(self, windows: [Window], settings: [Settings], machine: Int) -> Bool {
  match self {
    :fits => always_fits(windows, settings, machine)
    :falls_short(stop) => is_first_shortfall(windows, settings, machine, stop)
    :fell_short_before => true
  }
}

// What the heaps need before any event.
pub spec fn pins_and_reserves(settings: [Settings]) -> Int {
  settings.sum(each => each.pin else each.reserve)
}

pub spec fn missing_at_first(settings: [Settings], machine: Int) -> Int {
  max(pins_and_reserves(settings) - machine, 0)
    + settings.sum(each => overflow_of(each.pin, each.reserve))
}
