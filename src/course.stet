// Follows what the traces do, which is the same under any limits.
import ./collector { Usage }
import ./merge { Stop }
import ./peak
import ./units { Memory, Time }
import ./window { Window }

// The most that the live sizes and reserves ever add up to, and when they first do.
pub data PeakNeed { time: Time, bytes: i128 }

// Whether the live sizes and reserves fit the machine throughout a stretch. After a shortfall the
// collectors stand still, but the peaks are still followed, to tell the user what would have done.
pub type Fit = fits | falls_short(Stop) | fell_short_before

pub type Course {
  pub readonly machine: Memory,
  pub readonly reserves: List<Memory>,
  pub readonly start: Time,
  pub readonly now: Time,
  pub readonly event_count: Int = 0,
  pub readonly usages: List<Usage>,
  pub readonly peaks: List<Usage>,  // of each heap, when the most was alive
  pub readonly peak_need: PeakNeed,
}

pub fn Course.new(machine: Memory, reserves: [Memory], start: Time) -> Course {
  var need: i128 = 0
  for reserve in reserves { need += reserve }
  Course {
    machine,
    reserves,
    start,
    now: start,
    usages: List.filled(reserves.size, Usage {}),
    peaks: List.filled(reserves.size, Usage {}),
    peak_need: PeakNeed { time: start, bytes: need },
  }
}

pub fn Course.play(edit self, windows: [Window]) -> Fit {
  require windows.size == @reserves.size

  var need: i128 = 0, ceiling: i128 = 0
  for heap, each in windows {
    need += @usages[heap].live + @reserves[heap]
    ceiling += max(each.peak.live, @usages[heap].live) + @reserves[heap]
    if each.peak.live > @peaks[heap].live { @peaks[heap] = each.peak }
    @usages[heap] = each.usage(each.last_row())
    @now = max(@now, each.last_time())
    @event_count += each.last_row()
  }

  had_room = @peak_need.bytes <= @machine
  live_sizes = window.live_sizes(windows)
  if ceiling > @peak_need.bytes
      and peak.highest_rise(live_sizes, above: @peak_need.bytes - need) is some(found) {
    @peak_need = PeakNeed { time: found.time, bytes: need + found.rise }
  }

  if not had_room { return :fell_short_before }
  if @peak_need.bytes <= @machine { return :fits }
  :falls_short(merge.first_above(live_sizes, @machine - need) else panic("the peak is above it"))
}
