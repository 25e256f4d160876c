// Follows what the traces do, which is the same under any limits, and whether they fit.
import ./collector { Usage }
import ./merge { Stop, Walk }
import ./moment
import ./need { Fit, Stretch, minimum_after, need_after, never_needs_more }
import ./need_curve { NeedCurve }
import ./peak
import ./settings { Settings, has_pins, without_pins }
import ./units { Memory, Time }
import ./window { Window }

// The most that the live sizes and reserves ever add up to, and when they first do.
pub data PeakNeed { time: Time, bytes: i128 }

// The times of a heap's first event, and of its latest.
pub data Span { first: Time, last: Time }

pub type Course {
  pub readonly machine: Memory,
  pub readonly settings: List<Settings>,
  pub readonly start: Time,
  pub readonly now: Time,
  pub readonly event_count: Int = 0,
  pub readonly spans: List<Span?>,  // none until the heap has had an event
  pub readonly usages: List<Usage>,
  pub readonly peaks: List<Usage>,  // of each heap, when the most was first alive
  pub readonly peak_need: PeakNeed,
  pub readonly peak_with_pins: PeakNeed,  // the same, but a pinned heap counts as its pin
  has_room: Bool,                         // whether every moment so far has fitted
}
  claim @usages.size == @settings.size and @peaks.size == @settings.size
  claim if not has_pins(@settings) { @peak_with_pins == @peak_need }
  claim if @has_room { @peak_with_pins.bytes <= @machine }

pub fn Course.new(machine: Memory, settings: [Settings], start: Time) -> Course {
  claim result.machine == machine and result.settings == settings
  claim result.peak_need.bytes == settings.sum(each => each.reserve)
    and result.peak_need.time == start
  claim result.peak_with_pins.bytes == need.pins_and_reserves(settings)
  claim result.has_room == (need.missing_at_first(settings, machine) == 0)

  var needed: i128 = 0, with_pins: i128 = 0, over_pins: i128 = 0
  for each in settings {
    needed += each.reserve
    with_pins += each.need(live: 0)
    over_pins += each.overflow(live: 0)
  }

  Course {
    machine,
    settings,
    start,
    now: start,
    spans: List.filled_by(settings.size, _ => none),
    usages: List.filled(settings.size, Usage {}),
    peaks: List.filled(settings.size, Usage {}),
    peak_need: PeakNeed { time: start, bytes: needed },
    peak_with_pins: PeakNeed { time: start, bytes: with_pins },
    has_room: with_pins <= machine and over_pins == 0,
  }
}

// The windows have to begin where the last ones ended, and that's checked.
pub fn Course.play(edit self, windows: [Window]) -> Stretch {
  from windows
  require windows.size == @settings.size, @is_continued_by(windows)
  claim @machine == old @machine and @settings == old @settings

  // By the claim on Stretch, either every moment fits, or the stop is at the first that doesn't.
  claim result.windows == windows and result.settings == @settings and result.machine == @machine
  claim (result.fit is :fell_short_before) == not old @has_room
  claim (result.fit is :fits) == @has_room
  claim if not has_pins(@settings) and old @has_room { @has_room == (@peak_need.bytes <= @machine) }
  claim is_next_peak(windows, without_pins(@settings), old @peak_need, @peak_need)
  claim is_next_peak(windows, @settings, old @peak_with_pins, @peak_with_pins)

  // A heap's peak covers all of its events, in this stretch and the earlier ones.
  claim every heap, each in windows {
    @peaks[heap].live >= (old @peaks)[heap].live
      and every row in 1..each.lives.size { each.live_at(row) <= @peaks[heap].live }
  }

  claim every heap, each in windows {
    @usages[heap].allocated == each.allocated_at(each.lives.size - 1)
  }

  for heap, each in windows {
    if each.peak.live > @peaks[heap].live { @peaks[heap] = each.peak }
    @usages[heap] = each.usage(each.last_row())
    @now = max(@now, each.last_time())
    @event_count += each.last_row()
    if each.last_row() > 0 {
      @spans[heap] = Span { first: @spans[heap]?.first else each.time(1), last: each.last_time() }
    }
  }

  @peak_with_pins = next_peak(windows, @settings, @peak_with_pins)
  @peak_need = if has_pins(@settings) {
    next_peak(windows, without_pins(@settings), @peak_need)
  } else {
    @peak_with_pins
  }

  fit: Fit = if not @has_room {
    :fell_short_before
  } else if first_shortfall(windows, @settings, @machine, @peak_with_pins.bytes) is some(stop) {
    :falls_short(stop)
  } else {
    :fits
  }

  @has_room = fit is :fits
  Stretch(windows, @settings, @machine, fit)
}

fn Course.is_continued_by(self, windows: [Window]) -> Bool {
  for heap, each in windows {
    if each.usage(0) != @usages[heap] { return false }
    if each.last_row() > 0 and each.time(1) < @now { return false }
  }

  moment.check_beginning(window.live_sizes(windows))
}

// No event needs more than the new peak. If that's higher than the old one, it's what some event
// needs, at the first time that any does.
spec fn is_next_peak(
  windows: [Window],
  settings: [Settings],
  last: PeakNeed,
  next: PeakNeed,
) -> Bool {
  never_needs_more(windows, settings, next.bytes)
    and (next == last or (next.bytes > last.bytes and is_first_reached(windows, settings, next)))
}

spec fn is_first_reached(windows: [Window], settings: [Settings], found: PeakNeed) -> Bool {
  (any heap in 0..windows.size {
    any row in 1..windows[heap].lives.size {
      need_after(windows, settings, heap, row) == found.bytes
        and windows[heap].times.items[row] == found.time
    }
  })
    and every heap in 0..windows.size {
      every row in 1..windows[heap].lives.size {
        need_after(windows, settings, heap, row) < found.bytes
          or windows[heap].times.items[row] >= found.time
      }
    }
}

fn next_peak(windows: [Window], settings: [Settings], last: PeakNeed) -> PeakNeed {
  require windows.size == settings.size
  claim is_next_peak(windows, settings, last, result)

  var ceiling: i128 = 0
  for heap, each in windows {
    invariant ceiling == range_list(0, heap).sum(at => highest_minimum(windows, settings, at))

    ceiling += settings[heap].need(max(each.peak.live, each.usage(0).live))
  }

  prove never_needs_more(windows, settings, ceiling) by { is_below_ceiling(windows, settings) }

  if ceiling <= last.bytes { return last }

  curve = NeedCurve(windows, settings)
  found = peak.highest_rise(curve.series(), above: last.bytes - curve.at_start) else return last
  PeakNeed { time: found.time, bytes: curve.at_start + found.rise }
}

// `highest_need` is the peak with the pins, up to the end of these windows.
fn first_shortfall(
  windows: [Window],
  settings: [Settings],
  machine: Memory,
  highest_need: i128,
) -> Stop? {
  require windows.size == settings.size
  proved require never_needs_more(windows, settings, highest_need)
  claim if result is some(stop) {
    need.is_first_shortfall(windows, settings, machine, stop)
  } else {
    need.always_fits(windows, settings, machine)
  }

  outgrown = first_over_pin(windows, settings)
  if highest_need <= machine { return outgrown }

  curve = NeedCurve(windows, settings)
  crowded =
    merge.first_above(curve.series(), machine - curve.at_start) else panic("the peak is above it")
  if outgrown is some(stop) and crowded.comes_after(stop.heap, stop.rows) { stop } else { crowded }
}

// Stops at the first event that takes a heap's live size plus its reserve over its pin.
fn first_over_pin(windows: [Window], settings: [Settings]) -> Stop? {
  require windows.size == settings.size
  claim if result is some(stop) {
    stop.heap < stop.rows.size
      and moment.is_just_after(
        window.series_of(windows),
        stop.heap,
        stop.rows[stop.heap],
        stop.rows,
      )
      and need.overflow_at(windows, settings, stop.heap, stop.rows[stop.heap]) > 0
  }

  claim every heap in 0..windows.size {
    every row in 1..windows[heap].lives.size {
      need.overflow_at(windows, settings, heap, row) == 0
        or (result is some(stop) and row > stop.rows[heap] - Int(heap == stop.heap))
    }
  }

  var has_peak_over = false
  for heap, each in windows {
    if settings[heap].overflow(each.peak.live) > 0 { has_peak_over = true }
  }

  if not has_peak_over { return none }

  sizes = window.live_sizes(windows)
  var walk = Walk(sizes)
  loop {
    invariant every heap in 0..windows.size {
      every row in 1..walk.rows[heap] + 1 { need.overflow_at(windows, settings, heap, row) == 0 }
    }

    heap = (try walk.next()).heap
    live = windows[heap].usage(walk.rows[heap]).live
    if settings[heap].overflow(live) > 0 { return Stop { heap, rows: walk.rows } }
  }
}

spec fn highest_minimum(windows: [Window], settings: [Settings], heap: Int) -> Int {
  if 0 <= heap < min(windows.size, settings.size) {
    settings[heap].pin
      else (max(windows[heap].peak.live, windows[heap].live_at(0)) + settings[heap].reserve)
  } else {
    0
  }
}

proof fn is_below_ceiling(windows: [Window], settings: [Settings]) {
  require windows.size == settings.size

  spec ceiling = range_list(0, windows.size).sum(at => highest_minimum(windows, settings, at))
  claim never_needs_more(windows, settings, ceiling)

  prove every heap in 0..windows.size {
    every row in 1..windows[heap].lives.size { need_after(windows, settings, heap, row) <= ceiling }
  } by {
    sum_le(
      range_list(0, windows.size),
      other => minimum_after(windows, settings, heap, row, other),
      at => highest_minimum(windows, settings, at),
    )
  }
}
