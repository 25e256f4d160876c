// Plays the services' events, in order of time, under the balancer and the fixed multiples at once.
import ./balancer { Balancer }
import ./collector { Usage }
import ./fixed { FixedPolicy, Multiple }
import ./service { Service, period_milliseconds }
import ./trace { Event }
import ./units { Memory, Time }

// The first moment at which the minimums didn't fit.
pub data Shortfall {
  time: Time,
  missing: i128,
  allocating_heap: Size?,  // none if the reserves alone don't fit
  live_sizes: List<Memory>,
}

// The most that the live sizes and reserves ever add up to, and when they first do.
pub data PeakNeed { time: Time, bytes: i128 }

pub type Replay {
  pub readonly services: List<Service>,
  pub readonly balancer: Balancer,
  pub readonly policies: List<FixedPolicy>,  // the chosen one, and the others that fit so far
  pub readonly chosen: Multiple,
  pub readonly start: Time,
  pub readonly now: Time,
  pub readonly event_count: Int = 0,
  pub readonly peaks: List<Usage>,  // of each heap, when the most was alive
  pub readonly peak_need: PeakNeed,
  pub readonly shortfall: Shortfall? = none,
  need: i128,
  period_end: Int,

  // For each heap, the least of the fixed policies' allowances. Most events are under it, and so
  // don't have to visit the policies.
  fixed_allowances: List<Int>,
}

pub fn Replay.new(machine: Memory, reserves: [Memory], chosen: Multiple, start: Time) -> Replay {
  services = reserves.map(reserve => Service { reserve })
  var need: i128 = 0
  for reserve in reserves { need += reserve }

  var replay = Replay {
    services,
    balancer: Balancer(machine, services.size),
    policies: fixed.multiples_to_try(chosen).map(multiple => FixedPolicy(multiple, services)),
    chosen,
    start,
    now: start,
    peaks: List.filled(services.size, Usage {}),
    peak_need: PeakNeed { time: start, bytes: need },
    need,
    period_end: start + period_milliseconds,
    fixed_allowances: List.filled(services.size, 0),
  }

  replay.rebalance(none)
  replay
}

// Returns whether there was a handover.
//
// After a shortfall the collectors stand still, but the peaks are still followed, to tell the user
// what would have been enough.
pub fn Replay.play(edit self, heap: Size, event: Event) -> Bool {
  require event.time >= @now

  @now = event.time
  @event_count += 1
  if @now >= @period_end { @pass_periods() }

  @need += event.usage.live - @services[heap].usage.live
  @services[heap].usage = event.usage
  if event.usage.live > @peaks[heap].live { @peaks[heap] = event.usage }
  if @need > @peak_need.bytes { @peak_need = PeakNeed { time: @now, bytes: @need } }
  if @shortfall is not none { return false }

  if event.usage.allocated > @fixed_allowances[heap] { @make_room_in_fixed_policies(heap) }
  is_full = @balancer.collectors[heap].occupied(event.usage) > @balancer.ledger.limits[heap]
  if not is_full and @need <= @balancer.ledger.machine { return false }
  @rebalance(heap)
  @shortfall is none
}

fn Replay.make_room_in_fixed_policies(edit self, heap: Size) {
  var least = Int.max_value()
  for edit policy in @policies {
    policy.make_room(heap, @services[heap])
    least = min(least, policy.allowance(heap))
  }

  @fixed_allowances[heap] = least
  @drop_policies_that_overflowed()
}

// The report shows the chosen multiple and the best that fits, so any other can stop as soon as it
// has gone over the machine.
fn Replay.drop_policies_that_overflowed(edit self) {
  (chosen, machine) = (@chosen, @balancer.ledger.machine)
  @policies.retain(policy => policy.multiple == chosen or policy.highest_total <= machine)
}

fn Replay.pass_periods(edit self) {
  count = (@now - @period_end) / period_milliseconds + 1
  for edit service in @services { service.pass_periods(count) }
  @period_end += count * period_milliseconds
}

fn Replay.rebalance(edit self, allocating_heap: Size?) {
  if @balancer.rebalance(@services) is some(missing) {
    live_sizes = @services.map(service => service.usage.live)
    @shortfall = Shortfall { time: @now, missing, allocating_heap, live_sizes }
  }
}
