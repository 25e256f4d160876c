// Plays the services' events under the balancer and the fixed multiples, a stretch at a time.
//
// The result is that of playing them one by one, in order of time. But an event only matters if it
// fills a heap or is a peak, so those are searched for, and the rest are never visited.
import ./balancer { Balancer }
import ./collector { Usage }
import ./fixed { FixedPolicy, Multiple }
import ./merge
import ./peak
import ./service { Service, period_milliseconds }
import ./units { Memory, Time }
import ./window { Turn, Window }

// The first moment at which the minimums didn't fit.
pub data Shortfall {
  time: Time,
  missing: i128,
  allocating_heap: Size?,  // none if the reserves alone don't fit
  live_sizes: List<Memory>,
}

// The most that the live sizes and reserves ever add up to, and when they first do.
pub data PeakNeed { time: Time, bytes: i128 }

pub type Replay {
  pub readonly services: List<Service>,
  pub readonly balancer: Balancer,
  pub readonly policies: List<FixedPolicy>,  // the chosen one, and the others that fit so far
  pub readonly chosen: Multiple,
  pub readonly start: Time,
  pub readonly now: Time,
  pub readonly event_count: Int = 0,
  pub readonly peaks: List<Usage>,  // of each heap, when the most was alive
  pub readonly peak_need: PeakNeed,
  pub readonly shortfall: Shortfall? = none,
  period_end: Int,
}

pub fn Replay.new(machine: Memory, reserves: [Memory], chosen: Multiple, start: Time) -> Replay {
  services = reserves.map(reserve => Service { reserve })
  var need: i128 = 0
  for reserve in reserves { need += reserve }

  var replay = Replay {
    services,
    balancer: Balancer(machine, services.size),
    policies: fixed.multiples_to_try(chosen).map(multiple => FixedPolicy(multiple, services)),
    chosen,
    start,
    now: start,
    peaks: List.filled(services.size, Usage {}),
    peak_need: PeakNeed { time: start, bytes: need },
    period_end: start + period_milliseconds,
  }

  replay.rebalance(none)
  replay
}

// Plays a window of each heap's events, and calls `on_handover` after each handover. No event
// that's left for later may come before any of these.
//
// After a shortfall the collectors stand still, but the peaks are still followed, to tell the user
// what would have been enough.
pub fn Replay.play<E>(edit self, windows: [Window], on_handover: fn(Replay) fails E) {
  require windows.size == @services.size

  var need: i128 = 0
  for service in @services { need += service.usage.live + service.reserve }
  @follow_peaks(windows, need)

  machine = @balancer.ledger.machine
  if @shortfall is none and @peak_need.bytes <= machine {
    @play_fixed_policies(windows)
    @balance(windows, on_handover)
  } else if @shortfall is none {
    @play_to_shortfall(windows, machine - need, on_handover)
  }

  @move_to_ends(windows)
  @event_count += windows.sum(window => window.last_row())
}

fn Replay.follow_peaks(edit self, windows: [Window], need: i128) {
  var highest_need: i128 = 0
  for heap, window in windows {
    if window.peak.live > @peaks[heap].live { @peaks[heap] = window.peak }
    highest_need += max(window.peak.live, @services[heap].usage.live) + @services[heap].reserve
  }

  if highest_need <= @peak_need.bytes { return }
  live_sizes = windows.map(window => window.live_sizes())
  if peak.highest_rise(live_sizes, above: @peak_need.bytes - need) is some(found) {
    @peak_need = PeakNeed { time: found.time, bytes: need + found.rise }
  }
}

// Plays as far as the event that makes the live sizes rise by more than `room`.
fn Replay.play_to_shortfall<E>(
  edit self,
  windows: [Window],
  room: i128,
  on_handover: fn(Replay) fails E,
) {
  stop = merge.walk(windows.map(window => window.live_sizes()), (_, rise) => rise > room)
    else panic("the peak is in these windows")

  through = List.filled_by(windows.size, heap => windows[heap].up_to(stop.rows[heap]))
  before = List.filled_by(windows.size, heap => {
    windows[heap].up_to(stop.rows[heap] - Int(heap == stop.heap))
  })

  @play_fixed_policies(through)
  @balance(before, on_handover)
  @move_to_ends(through)
  @rebalance(stop.heap)
}

fn Replay.move_to_ends(edit self, windows: [Window]) {
  for heap, window in windows {
    @services[heap].usage = window.usage(window.last_row())
    @now = max(@now, window.time(window.last_row()))
  }
}

fn Replay.play_fixed_policies(edit self, windows: [Window]) {
  fixed.play(edit @policies, windows, @services)
  @drop_policies_that_overflowed()
}

// The report shows the chosen multiple and the best that fits, so any other can stop as soon as it
// has gone over the machine.
fn Replay.drop_policies_that_overflowed(edit self) {
  (chosen, machine) = (@chosen, @balancer.ledger.machine)
  @policies.retain(policy => policy.multiple == chosen or policy.highest_total <= machine)
}

// Rebalances at each event that fills a heap. The minimums have to fit throughout.
fn Replay.balance<E>(edit self, windows: [Window], on_handover: fn(Replay) fails E) {
  var rows = List.filled(windows.size, Size(0))
  while @move_to_full_heap(windows, edit rows) is some(heap) {
    @rebalance(heap)
    on_handover(self)
  }

  @pass_periods(windows, windows.map(window => window.time(window.last_row())).max() else 0)
}

// Brings every heap to the next event that fills one, and returns which that is.
simd fn Replay.move_to_full_heap(edit self, windows: [Window], edit rows: [Size]) -> Size? {
  require rows.size == windows.size

  var turn = Turn { time: Int.max_value(), heap: 0 }, full_row: Size = 0
  for heap, window in windows {
    allowance = @balancer.collectors[heap].allowance(@balancer.ledger.limits[heap])
    row = window.first_over(allowance, from: rows[heap]) else continue
    if window.time(row) < turn.time {
      (turn, full_row) = (Turn { time: window.time(row), heap }, row)
    }
  }

  if full_row == 0 { return none }
  @now = turn.time
  if turn.time >= @period_end { @pass_periods(windows, turn.time) }
  for heap, window in windows {
    rows[heap] = if heap == turn.heap {
      full_row
    } else {
      window.times.last_at_most(turn.latest_time(heap), from: rows[heap])
    }

    @services[heap].usage = window.usage(rows[heap])
  }

  turn.heap
}

// Begins each period up to the one that has this time. Only the last two leave any trace.
fn Replay.pass_periods(edit self, windows: [Window], time: Int) {
  periods_behind = (time - @period_end) / period_milliseconds
  if periods_behind > 1 { @period_end += (periods_behind - 1) * period_milliseconds }
  while @period_end <= time {
    for heap, window in windows {
      row = window.times.last_at_most(@period_end - 1, from: 0)
      @services[heap].begin_period(window.usage(row).allocated)
    }

    @period_end += period_milliseconds
  }
}

fn Replay.rebalance(edit self, allocating_heap: Size?) {
  if @balancer.rebalance(@services) is some(missing) {
    live_sizes = @services.map(service => service.usage.live)
    @shortfall = Shortfall { time: @now, missing, allocating_heap, live_sizes }
  }
}
