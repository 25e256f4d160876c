// Plays the services' events under the balancer.
import ./balancer { Balancer }
import ./need { Stretch }
import ./service { Service, period_milliseconds }
import ./units { Memory, Time }
import ./window { Turn, Window, cut_at }

// The first moment at which the minimums didn't fit.
pub data Shortfall {
  time: Time,
  missing: i128,
  allocating_heap: Size?,  // none if the reserves alone don't fit
  live_sizes: List<Memory>,
}

pub type Balancing {
  pub readonly balancer: Balancer,
  pub readonly shortfall: Shortfall? = none,
  pub readonly now: Time,  // of the latest rebalance
  services: List<Service>,
  period_end: Int,
}

pub fn Balancing.new(machine: Memory, reserves: [Memory], start: Time) -> Balancing {
  var balancing = Balancing {
    balancer: Balancer(machine, reserves.size),
    now: start,
    services: reserves.map(reserve => Service { reserve }),
    period_end: start + period_milliseconds,
  }

  balancing.rebalance(none)
  balancing
}

// Calls `on_handover` after each handover.
pub fn Balancing.play<E>(edit self, stretch: Stretch, on_handover: fn(Balancing) fails E) {
  require stretch.windows.size == @services.size

  windows = stretch.windows
  match stretch.fit {
    :fits => @balance(windows, on_handover)
    :fell_short_before => {}
    :falls_short(stop) => {
      var rows_before = copy stop.rows
      rows_before[stop.heap] -= 1
      @balance(cut_at(windows, rows_before), on_handover)

      @now = windows[stop.heap].time(stop.rows[stop.heap])
      for heap, edit service in @services { service.usage = windows[heap].usage(stop.rows[heap]) }
      @rebalance(stop.heap)
    }
  }
}

// Rebalances at each event that fills a heap. The minimums have to fit throughout.
fn Balancing.balance<E>(edit self, windows: [Window], on_handover: fn(Balancing) fails E) {
  var rows = List.filled(windows.size, Size(0))
  while @move_to_full_heap(windows, edit rows) is some(heap) {
    @rebalance(heap)
    on_handover(self)
  }

  @pass_periods(windows, windows.map(window => window.last_time()).max() else 0)
}

// Brings every heap to the next event that fills one, and returns which that is.
simd fn Balancing.move_to_full_heap(edit self, windows: [Window], edit rows: [Size]) -> Size? {
  require rows.size == windows.size

  var turn = Turn { time: Int.max_value(), heap: 0 }, full_row: Size = 0
  for heap, window in windows {
    allowance = @balancer.collectors[heap].allowance(@balancer.ledger.limits[heap])
    row = window.first_over(allowance, from: rows[heap]) else continue
    if window.time(row) < turn.time {
      (turn, full_row) = (Turn { time: window.time(row), heap }, row)
    }
  }

  if full_row == 0 { return none }
  @now = turn.time
  if turn.time >= @period_end { @pass_periods(windows, turn.time) }
  for heap, window in windows {
    rows[heap] = if heap == turn.heap {
      full_row
    } else {
      window.times.last_at_most(turn.latest_time(heap), from: rows[heap])
    }

    @services[heap].usage = window.usage(rows[heap])
  }

  turn.heap
}

// Begins each period up to the one that has this time. Only the last two leave any trace.
fn Balancing.pass_periods(edit self, windows: [Window], time: Int) {
  periods_behind = (time - @period_end) / period_milliseconds
  if periods_behind > 1 { @period_end += (periods_behind - 1) * period_milliseconds }
  while @period_end <= time {
    for heap, window in windows {
      row = window.times.last_at_most(@period_end - 1, from: 0)
      @services[heap].begin_period(window.usage(row).allocated)
    }

    @period_end += period_milliseconds
  }
}

fn Balancing.rebalance(edit self, allocating_heap: Size?) {
  if @balancer.rebalance(@services) is some(missing) {
    live_sizes = @services.map(service => service.usage.live)
    @shortfall = Shortfall { time: @now, missing, allocating_heap, live_sizes }
  }
}
