// Follows what the traces do, which is the same under any limits.
import ./collector { Usage }
import ./merge
import ./moment
import ./need { Fit, Stretch, minimum_after, minimum_at, need_after, never_needs_more }
import ./peak
import ./units { Memory, Time }
import ./window { Window }

// The most that the live sizes and reserves ever add up to, and when they first do.
pub data PeakNeed { time: Time, bytes: i128 }

pub type Course {
  pub readonly machine: Memory,
  pub readonly reserves: List<Memory>,
  pub readonly start: Time,
  pub readonly now: Time,
  pub readonly event_count: Int = 0,
  pub readonly usages: List<Usage>,
  pub readonly peaks: List<Usage>,  // of each heap, when the most was alive
  pub readonly peak_need: PeakNeed,
}
  claim @usages.size == @reserves.size and @peaks.size == @reserves.size

pub fn Course.new(machine: Memory, reserves: [Memory], start: Time) -> Course {
  claim result.machine == machine and result.reserves == reserves
  claim result.peak_need.bytes == reserves.sum() and result.peak_need.time == start

  var needed: i128 = 0
  for reserve in reserves { needed += reserve }
  Course {
    machine,
    reserves,
    start,
    now: start,
    usages: List.filled(reserves.size, Usage {}),
    peaks: List.filled(reserves.size, Usage {}),
    peak_need: PeakNeed { time: start, bytes: needed },
  }
}

// The windows have to begin where the last ones ended, and that's checked.
pub fn Course.play(edit self, windows: [Window]) -> Stretch {
  from windows
  require windows.size == @reserves.size, @is_continued_by(windows)
  claim @machine == old @machine and @reserves == old @reserves

  // By the claim on Stretch, either every moment fits, or the stop is at the first that doesn't.
  claim result.windows == windows and result.reserves == @reserves and result.machine == @machine
  claim (result.fit is :fell_short_before) == (old @peak_need.bytes > @machine)
  claim (result.fit is :fits) == (@peak_need.bytes <= @machine)
  claim is_next_peak(windows, @reserves, old @peak_need, @peak_need)

  // A heap's peak covers all of its events, in this stretch and the earlier ones.
  claim every heap, each in windows {
    @peaks[heap].live >= (old @peaks)[heap].live
      and every row in 1..each.lives.size { each.live_at(row) <= @peaks[heap].live }
  }

  claim every heap, each in windows {
    @usages[heap].allocated == each.allocated_at(each.lives.size - 1)
  }

  had_room = @peak_need.bytes <= @machine
  for heap, each in windows {
    if each.peak.live > @peaks[heap].live { @peaks[heap] = each.peak }
    @usages[heap] = each.usage(each.last_row())
    @now = max(@now, each.last_time())
    @event_count += each.last_row()
  }

  @peak_need = next_peak(windows, @reserves, @peak_need)
  fit: Fit = if not had_room {
    :fell_short_before
  } else if @peak_need.bytes <= @machine {
    :fits
  } else {
    :falls_short(first_shortfall(windows, @reserves, @machine) else panic("the peak is above it"))
  }

  Stretch(windows, @reserves, @machine, fit)
}

fn Course.is_continued_by(self, windows: [Window]) -> Bool {
  for heap, each in windows {
    if each.usage(0) != @usages[heap] { return false }
    if each.last_row() > 0 and each.time(1) < @now { return false }
  }

  moment.check_beginning(window.live_sizes(windows))
}

// No event needs more than the new peak. If that's higher than the old one, it's what some event
// needs, at the first time that any does.
spec fn is_next_peak(
  windows: [Window],
  reserves: [Memory],
  last: PeakNeed,
  next: PeakNeed,
) -> Bool {
  never_needs_more(windows, reserves, next.bytes)
    and (next == last or (next.bytes > last.bytes and is_first_reached(windows, reserves, next)))
}

spec fn is_first_reached(windows: [Window], reserves: [Memory], found: PeakNeed) -> Bool {
  (any heap in 0..windows.size {
    any row in 1..windows[heap].lives.size {
      need_after(windows, reserves, heap, row) == found.bytes
        and windows[heap].times.items[row] == found.time
    }
  })
    and every heap in 0..windows.size {
      every row in 1..windows[heap].lives.size {
        need_after(windows, reserves, heap, row) < found.bytes
          or windows[heap].times.items[row] >= found.time
      }
    }
}

fn next_peak(windows: [Window], reserves: [Memory], last: PeakNeed) -> PeakNeed {
  require windows.size == reserves.size
  claim is_next_peak(windows, reserves, last, result)

  var ceiling: i128 = 0
  for heap, each in windows {
    invariant ceiling == range_list(0, heap).sum(at => highest_minimum(windows, reserves, at))

    ceiling += max(each.peak.live, each.usage(0).live) + reserves[heap]
  }

  prove never_needs_more(windows, reserves, ceiling) by { is_below_ceiling(windows, reserves) }
  if ceiling <= last.bytes { return last }

  at_start = need.total_at_start(windows, reserves)
  proof need.all_follow_live_sizes(windows, reserves)
  found =
    peak.highest_rise(window.live_sizes(windows), above: last.bytes - at_start) else return last
  PeakNeed { time: found.time, bytes: at_start + found.rise }
}

fn first_shortfall(windows: [Window], reserves: [Memory], machine: Memory) -> merge.Stop? {
  require windows.size == reserves.size
  claim if result is some(stop) {
    need.is_first_shortfall(windows, reserves, machine, stop)
  } else {
    never_needs_more(windows, reserves, machine)
  }

  proof need.all_follow_live_sizes(windows, reserves)
  merge.first_above(window.live_sizes(windows), machine - need.total_at_start(windows, reserves))
}

spec fn highest_minimum(windows: [Window], reserves: [Memory], heap: Int) -> Int {
  if 0 <= heap < min(windows.size, reserves.size) {
    max(windows[heap].peak.live + reserves[heap], minimum_at(windows, reserves, heap, 0))
  } else {
    0
  }
}

proof fn is_below_ceiling(windows: [Window], reserves: [Memory]) {
  require windows.size == reserves.size

  spec ceiling = range_list(0, windows.size).sum(at => highest_minimum(windows, reserves, at))
  claim never_needs_more(windows, reserves, ceiling)

  prove every heap in 0..windows.size {
    every row in 1..windows[heap].lives.size { need_after(windows, reserves, heap, row) <= ceiling }
  } by {
    sum_le(
      range_list(0, windows.size),
      other => minimum_after(windows, reserves, heap, row, other),
      at => highest_minimum(windows, reserves, at),
    )
  }
}
