// Plays the services' events under the balancer.
import ./balancer { Balancer, are_measured_within_pins }
import ./merge { Stop }
import ./moment { is_just_after }
import ./need { Stretch, missing_after, overflow_at }
import ./service { Service, period_milliseconds }
import ./settings { Settings, overflow_of }
import ./units { Memory, Time }
import ./window { Place, Window, series_of }

// The first moment at which the minimums didn't fit.
pub data Shortfall {
  time: Time,
  missing: i128,
  allocation: Allocation?,  // the one that didn't fit, or none if the reserves and pins alone don't
  live_sizes: List<Memory>,
}

// What one line of a heap's trace allocates.
pub data Allocation { heap: Size, bytes: Int }

pub type Balancing {
  pub readonly balancer: Balancer,
  pub readonly shortfall: Shortfall? = none,
  pub readonly now: Time,  // of the latest rebalance
  pub readonly services: List<Service>,
  period_end: Int,
}
  claim @services.size == @balancer.collectors.size

  // Until there's a shortfall, every limit covers its heap's measured live size plus its reserve,
  // and all that the heap occupies.
  claim if @shortfall is none {
    every heap, each in @services {
      @balancer.ledger.limits[heap]
          >= @balancer.collectors[heap].measured.live + each.settings.reserve
        and has_room(@balancer, heap, each.usage.allocated)
    }
  }

  // And a pinned heap's limit is its pin, which covers its real live size plus its reserve.
  claim if @shortfall is none {
    every heap, each in @services {
      (each.settings.pin is none or each.settings.pin == @balancer.ledger.limits[heap])
        and overflow_of(each.settings.pin, each.usage.live + each.settings.reserve) == 0
    }
  }

// Whether the heap is within its limit, once its service has allocated this much in all.
spec fn has_room(balancer: Balancer, heap: Int, allocated: Int) -> Bool {
  0 <= heap < balancer.collectors.size
    and balancer.collectors[heap].occupied_at(allocated) <= balancer.ledger.limits[heap]
}

pub fn Balancing.new(machine: Memory, settings: [Settings], start: Time) -> Balancing {
  claim result.balancer.ledger.machine == machine and has_settings(result.services, settings)
  claim (result.shortfall is none) == (need.missing_at_first(settings, machine) == 0)
  claim if result.shortfall is some(found) {
    found.time == start and found.missing == need.missing_at_first(settings, machine)
  }

  services = settings.map(each => Service { settings: each })
  var balancer = Balancer(machine, settings.size)
  shortfall = rebalance(edit balancer, services, start, allocation: none)
  Balancing { balancer, shortfall, now: start, services, period_end: start + period_milliseconds }
}

spec fn has_settings(services: [Service], settings: [Settings]) -> Bool {
  services.size == settings.size
    and every heap, each in services { each.settings == settings[heap] }
}

// Whether each service's totals are those of its row.
spec fn is_at(services: [Service], windows: [Window], rows: [Size]) -> Bool {
  windows.size == services.size
    and rows.size == services.size
    and every heap, each in services { is_at_row(each, windows[heap], rows[heap]) }
}

spec fn is_at_row(service: Service, window: Window, row: Int) -> Bool {
  0 <= row < window.lives.size
    and service.usage.live == window.live_at(row)
    and service.usage.allocated == window.allocated_at(row)
}

// Rebalances at each event that fills a heap, and calls `on_handover` after each handover. The
// stretch has to begin where the last one ended, and that's checked.
pub fn Balancing.play<E>(edit self, stretch: Stretch, on_handover: fn(Balancing) fails E) {
  require @is_continued_by(stretch)
  claim @balancer.ledger.machine == old @balancer.ledger.machine

  // There's a shortfall only if some moment doesn't fit, and then it's the first that doesn't.
  claim if old @shortfall is not none { self == old self }
  claim if succeeds and stretch.fit is :fits { @shortfall is none }
  claim if succeeds and stretch.fit is :falls_short(stop) {
    @shortfall is some(found) and found.is_at(stretch, stop)
  }

  // No events are left out at the end.
  claim if succeeds and stretch.fit is :fits {
    every heap, each in @services {
      is_at_row(each, stretch.windows[heap], stretch.windows[heap].lives.size - 1)
    }
  }

  if stretch.fit is :fell_short_before { return }
  windows = stretch.windows
  var rows = List.filled(windows.size, Size(0))
  loop {
    invariant @shortfall is none and is_at(@services, windows, rows)
    invariant @balancer.ledger.machine == stretch.machine
    invariant has_settings(@services, stretch.settings)

    full = @find_full_heap(windows, edit rows)
    if stretch.fit is :falls_short(stop)
        and (full is none or (full is some(heap) and not stop.comes_after(heap, rows))) {
      @play_event(stretch, stop.heap, stop.rows)
      return
    }

    heap = full else break
    @play_event(stretch, heap, rows)
    on_handover(self)
  }

  @pass_periods(windows, windows.map(window => window.last_time()).max() else 0)
  @pass_events(windows, rows, stop_before: none)
}

fn Balancing.is_continued_by(self, stretch: Stretch) -> Bool {
  windows = stretch.windows
  if @shortfall is not none { return stretch.fit is :fell_short_before }
  if stretch.fit is :fell_short_before or windows.size != @services.size { return false }
  for heap, each in @services {
    if each.settings != stretch.settings[heap] { return false }
    if each.usage != windows[heap].usage(0) { return false }
  }

  @balancer.ledger.machine == stretch.machine
}

// Whether the shortfall has the stop's time, allocation and live sizes, and its exact amount.
spec fn Shortfall.is_at(self, stretch: Stretch, stop: Stop) -> Bool {
  windows = stretch.windows
  stop.heap < stop.rows.size
    and is_just_after(series_of(windows), stop.heap, stop.rows[stop.heap], stop.rows)
    and @time == windows[stop.heap].times.items[stop.rows[stop.heap]]
    and @allocation == Allocation {
      heap: stop.heap,
      bytes: windows[stop.heap].allocated_at(stop.rows[stop.heap])
        - windows[stop.heap].allocated_at(stop.rows[stop.heap] - 1),
    }
    and @missing
      == missing_after(windows, stretch.settings, stretch.machine, stop.heap, stop.rows[stop.heap])
    and @live_sizes.size == windows.size
    and every heap, live in @live_sizes { live == windows[heap].live_at(stop.rows[heap]) }
}

// Whether every heap is within its limit after each of its events up to these rows, apart from one
// heap's last.
spec fn are_within_limits(
  balancer: Balancer,
  windows: [Window],
  rows: [Size],
  except: Size?,
) -> Bool {
  rows.size == windows.size and every heap, window in windows {
    rows[heap] < window.lives.size and every row in 0..rows[heap] + 1 - Int(heap == except) {
      has_room(balancer, heap, window.allocated_at(row))
    }
  }
}

// Whether every pinned heap's live size and reserve fit its pin at these rows, or for one heap at
// the row before.
spec fn are_within_pins(
  services: [Service],
  windows: [Window],
  rows: [Size],
  except: Size?,
) -> Bool {
  windows.size == services.size and rows.size == services.size and every heap, each in services {
    overflow_of(
      each.settings.pin,
      windows[heap].live_at(rows[heap] - Int(heap == except)) + each.settings.reserve,
    ) == 0
  }
}

// Moves the rows to the next event that fills a heap, and returns which that is. If none does, it
// moves them to the end.
simd fn Balancing.find_full_heap(self, windows: [Window], edit rows: [Size]) -> Size? {
  require rows.size == windows.size
  proved require @shortfall is none and is_at(@services, windows, rows)
  claim are_within_limits(@balancer, windows, rows, except: result)
  claim if result is some(heap) {
    heap < rows.size
      and is_just_after(series_of(windows), heap, rows[heap], rows)
      and not has_room(@balancer, heap, windows[heap].allocated_at(rows[heap]))
  } else {
    every heap, window in windows { rows[heap] == window.lives.size - 1 }
  }

  var earliest = Place { time: Int.max_value(), heap: 0 }, full_row: Size = 0
  for heap, window in windows {
    invariant if full_row == 0 {
      earliest.time == Int.max_value()
    } else {
      earliest.heap < heap
        and full_row == last_with_room(@balancer, windows, earliest.heap) + 1
        and full_row < windows[earliest.heap].lives.size
        and earliest.time == windows[earliest.heap].times.items[full_row]
    }

    invariant every done in 0..heap {
      windows[done].times.items.get(last_with_room(@balancer, windows, done) + 1) is not some(time)
        or time > earliest.time
        or (time == earliest.time and done >= earliest.heap)
    }

    allowance = @balancer.collectors[heap].allowance(@balancer.ledger.limits[heap])
    row = window.first_over(allowance, from: rows[heap]) else continue
    if window.time(row) < earliest.time {
      (earliest, full_row) = (Place { time: window.time(row), heap }, row)
    }
  }

  for heap, window in windows {
    rows[heap] = if full_row == 0 {
      window.last_row()
    } else if heap == earliest.heap {
      full_row
    } else {
      window.times.last_at_most(earliest.latest_time(heap), from: rows[heap])
    }
  }

  if full_row == 0 { none } else { earliest.heap }
}

// The last row at which a heap is within its limit.
spec fn last_with_room(balancer: Balancer, windows: [Window], heap: Int) -> Int {
  require 0 <= heap < min(windows.size, balancer.collectors.size)

  window = windows[heap]
  spare =
    balancer.ledger.limits[heap] - balancer.collectors[heap].occupied_at(window.origin.allocated)
  window.allocated.position_of(spare)
}

// The services' totals only move here and in `play_event`. Here no limit changes, so the caller has
// to prove that every heap is within its limit after every event that's passed.
inline fn Balancing.pass_events(edit self, windows: [Window], rows: [Size], stop_before: Size?) {
  proved require windows.size == @services.size
  proved require are_within_limits(@balancer, windows, rows, except: stop_before)
  proved require are_within_pins(@services, windows, rows, except: stop_before)
  claim self == Balancing { ..old self, services: @services }
  claim every heap, each in @services {
    each.settings == (old @services)[heap].settings
      and is_at_row(each, windows[heap], rows[heap] - Int(heap == stop_before))
  }

  for heap, window in windows {
    @services[heap].usage = window.usage(rows[heap] - Int(heap == stop_before))
  }
}

// Passes the events up to this heap's, and then plays that one with a rebalance.
fn Balancing.play_event(edit self, stretch: Stretch, heap: Size, rows: [Size]) {
  spec machine = stretch.machine
  spec settings = stretch.settings
  proved require @shortfall is none and @balancer.ledger.machine == machine
  proved require has_settings(@services, settings)
  proved require heap < rows.size
    and is_just_after(series_of(stretch.windows), heap, rows[heap], rows)
  proved require are_within_limits(@balancer, stretch.windows, rows, except: heap)
  proved require are_within_pins(@services, stretch.windows, rows, except: heap)
  claim @balancer.ledger.machine == machine and has_settings(@services, settings)
  claim is_at(@services, stretch.windows, rows)
  claim (@shortfall is none)
    == (missing_after(stretch.windows, settings, machine, heap, rows[heap]) == 0)
  claim if @shortfall is some(found) { found.is_at(stretch, Stop { heap, rows }) }

  windows = stretch.windows
  @now = windows[heap].time(rows[heap])
  if @now >= @period_end { @pass_periods(windows, @now) }
  @pass_events(windows, rows, stop_before: heap)

  usage = windows[heap].usage(rows[heap])
  allocation = Allocation { heap, bytes: usage.allocated - @services[heap].usage.allocated }
  @services[heap].usage = usage
  proof need_is_theirs(@services, windows, settings, heap, rows)
  @shortfall = rebalance(edit @balancer, @services, @now, allocation)
}

proof fn need_is_theirs(
  services: [Service],
  windows: [Window],
  settings: [Settings],
  heap: Int,
  rows: [Size],
) {
  require has_settings(services, settings), is_at(services, windows, rows), 0 <= heap < rows.size
  require is_just_after(series_of(windows), heap, rows[heap], rows)
  require are_within_pins(services, windows, rows, except: Size(heap))
  claim balancer.total_need(services) == need.need_after(windows, settings, heap, rows[heap])
  claim balancer.total_overflow(services) == overflow_at(windows, settings, heap, rows[heap])

  prove every count in 0..services.size + 1 {
    balancer.total_need(services[..count]) == range_list(0, count).sum(other => {
      need.minimum_after(windows, settings, heap, rows[heap], other)
    })
  }
}

// Begins each period up to the one that has this time. Only the last two leave any trace.
fn Balancing.pass_periods(edit self, windows: [Window], time: Int) {
  claim @balancer == old @balancer and @shortfall == old @shortfall and @now == old @now
  claim every heap, each in @services {
    each.settings == (old @services)[heap].settings and each.usage == (old @services)[heap].usage
  }

  periods_behind = (time - @period_end) / period_milliseconds
  if periods_behind > 1 { @period_end += (periods_behind - 1) * period_milliseconds }
  while @period_end <= time {
    for heap, window in windows {
      row = window.times.last_at_most(@period_end - 1, from: 0)
      @services[heap].begin_period(window.usage(row).allocated)
    }

    @period_end += period_milliseconds
  }
}

fn rebalance(
  edit balancer: Balancer,
  services: [Service],
  time: Time,
  allocation: Allocation?,
) -> Shortfall? {
  proved require are_measured_within_pins(balancer.collectors, services)

  missing = try balancer.rebalance(services)
  live_sizes = services.map(service => service.usage.live)
  Shortfall { time, missing, allocation, live_sizes }
}
