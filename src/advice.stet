// Suggests limits for a user who would set them once and leave them.
import ./balancing { Balancing }
import ./collector { Collector }
import ./course { Course }
import ./replay { Replay }
import ./service { Service }
import ./settings { Settings, overflow_of }
import ./share { Demand }
import ./units { Cost, Memory, kibibyte, mebibyte }

// What the replay found out about one heap.
pub data Profile {
  settings: Settings,
  peak_live: Memory,
  allocated: units.Traffic,  // apart from a first sample
  collection_cost: Cost,     // of one at its peak
  bytes_per_second: i128,    // the speed of its collections
}

// How much larger the heap's pin would have to be, to cover its peak and its reserve.
pub fn Profile.overflow(self) -> Int { @settings.overflow(@peak_live) }

pub fn profiles(replay: Replay) -> List<Profile> {
  claim result.size == replay.course.settings.size
  claim every i, heap in result {
    heap.peak_live == replay.course.peaks[i].live
      and heap.settings == replay.course.settings[i]
      and heap.allocated == max(
        replay.course.usages[i].allocated - replay.balancing.services[i].settings.initial_live,
        0,
      )
  }

  // The cost comes from the trace alone, and not from the collections that the replay made.
  claim every i, heap in result {
    heap.collection_cost == replay.course.peaks[i].collection_cost()
  }

  List.filled_by(replay.course.settings.size, i => {
    // A heap that was never collected gets its speed from a trial at its peak, which isn't counted
    // as work.
    var collector: Collector = copy replay.balancing.balancer.collectors[i]
    if collector.collections == 0 { collector.collect(replay.course.peaks[i]) }

    Profile {
      settings: replay.course.settings[i],
      peak_live: replay.course.peaks[i].live,
      allocated: replay.balancing.services[i].counted(replay.course.usages[i].allocated),
      collection_cost: replay.course.peaks[i].collection_cost(),
      bytes_per_second: collector.bytes_traced.mul_div(1_000_000_000, collector.work, :floor)
        else panic("a collection takes time, and traces a few bytes a nanosecond at most"),
    }
  })
}

// Limits that are safe for the whole trace, or else the last ones, and how much more memory the
// safe ones would need.
pub type Suggestion = steady(List<Memory>) | closing(limits: List<Memory>, missing: i128)

pub fn suggest(replay: Replay) -> Suggestion {
  require replay.balancing.shortfall is none
  require replay.balancing.balancer.ledger.machine == replay.course.machine
  spec course = replay.course
  spec all_peaks = range_list(0, course.settings.size)
    .sum(i => course.settings[i].pin else peak_minimum(course, i))
  claim if result is :steady(limits) {
    limits.size == course.settings.size
      and limits.sum() <= course.machine
      and (every i, limit in limits { limit >= peak_minimum(course, i) })
      and every i, limit in limits {
        course.settings[i].pin is none or course.settings[i].pin == limit
      }
  }

  claim if result is :steady(limits) { steady_limits(course.machine, profiles(replay)) == limits }

  claim if result is :closing(limits, missing) {
    missing == all_peaks - course.machine
      and missing > 0
      and limits.sum() <= course.machine
      and leaves_reserves(limits, replay.balancing.services)
      and keeps_pins(limits, replay.balancing.services)
      and keeps_last_limits_if_it_can(limits, replay.balancing)
      and starts_afresh_if_it_must(limits, replay.balancing)
  }

  heaps = profiles(replay)
  if steady_limits(replay.course.machine, heaps) is some(limits) { return :steady(limits) }

  var peaks: i128 = 0
  for heap in heaps { peaks += heap.settings.need(heap.peak_live) }

  :closing(closing_limits(replay.balancing), peaks - replay.course.machine)
}

spec fn peak_minimum(course: Course, heap: Int) -> Int {
  if 0 <= heap < course.settings.size {
    course.peaks[heap].live + course.settings[heap].reserve
  } else {
    0
  }
}

// Each heap has its whole reserve above what's really alive.
fn leaves_reserves(limits: [Memory], services: [Service]) -> Bool {
  claim result
    == (limits.size == services.size
      and every i, each in services { limits[i] >= each.usage.live + each.settings.reserve })

  if limits.size != services.size { return false }
  for i, each in services {
    if limits[i] < each.usage.live + each.settings.reserve { return false }
  }

  true
}

spec fn keeps_pins(limits: [Memory], services: [Service]) -> Bool {
  limits.size == services.size
    and every i, each in services { each.settings.pin is none or each.settings.pin == limits[i] }
}

// If the balancer's last limits leave every reserve, these are the same but for safe rounding.
spec fn keeps_last_limits_if_it_can(limits: [Memory], balancing: Balancing) -> Bool {
  last = balancing.balancer.ledger.limits
  not leaves_reserves(last, balancing.services)
    or (covers_minimums(limits, balancing)
      and every i, limit in limits { is_rounded_from(limit, last[i]) })
}

spec fn starts_afresh_if_it_must(limits: [Memory], balancing: Balancing) -> Bool {
  ledger = balancing.balancer.ledger
  leaves_reserves(ledger.limits, balancing.services)
    or are_fresh_shares(limits, ledger.machine, balancing.services)
}

// The limits are within 1% of the square-root rule's, for the real live sizes, what was allocated
// in this period and the last apart from a first sample, and what a collection would cost now.
spec fn are_fresh_shares(limits: [Memory], machine: Memory, services: [Service]) -> Bool {
  demands = services.map(each => Demand {
    minimum: each.settings.pin else (each.usage.live + each.settings.reserve),
    weight: if each.settings.pin is not none {
      0
    } else {
      share.weight_of(
        max(
          each.usage.allocated - max(each.allocated_before_last_period, each.settings.initial_live),
          0,
        ),
        each.usage.collection_cost(),
      )
    },
    is_pinned: each.settings.pin is not none,
  })

  share.divide(machine, demands) is some(exact)
    and limits.size == exact.size
    and every i, limit in limits { is_rounded_from(limit, exact[i]) }
}

// Each heap has at least its measured live size plus its reserve, and all that it occupies.
spec fn covers_minimums(limits: [Memory], balancing: Balancing) -> Bool {
  limits.size == balancing.services.size and every i, limit in limits {
    limit >= balancing.balancer.collectors[i].measured.live + balancing.services[i].settings.reserve
      and limit >= balancing.balancer.collectors[i].occupied(balancing.services[i].usage)
  }
}

// Applies the square-root rule to the whole trace, with room for every pin and every other heap's
// peak at once. Returns none if there isn't that much. A peak over a pin would have been a
// shortfall, and that's checked.
fn steady_limits(machine: Memory, heaps: [Profile]) -> List<Memory>? {
  require heaps.all(heap => heap.overflow() == 0)
  spec spare =
    machine - heaps.sum(heap => heap.settings.pin else (heap.peak_live + heap.settings.reserve))
  claim (result is none) == (spare < 0)
  claim if result is some(limits) {
    limits.size == heaps.size
      and limits.sum() <= machine
      and (every i in 0..heaps.size { limits[i] >= heaps[i].peak_live + heaps[i].settings.reserve })
      and every i, heap in heaps { heap.settings.pin is none or heap.settings.pin == limits[i] }
  }

  // Each other limit is its minimum plus its square-root share, less up to 1% for rounding.
  spec all_weights = heaps.sum(heap => {
    if heap.settings.pin is none {
      share.weight_of(heap.allocated, heap.collection_cost)
    } else {
      0
    }
  })

  claim if result is some(limits) and all_weights > 0 {
    every i, heap in heaps {
      heap.settings.pin is not none
        or is_rounded_from(
          limits[i],
          heap.peak_live
            + heap.settings.reserve
            + spare * share.weight_of(heap.allocated, heap.collection_cost) / all_weights,
        )
    }
  }

  spec sharers = heaps.count(heap => heap.settings.pin is none)
  claim if result is some(limits) and all_weights == 0 {
    every i, heap in heaps {
      heap.settings.pin is not none
        or is_rounded_from(limits[i], heap.peak_live + heap.settings.reserve + spare / sharers)
    }
  }

  demands = heaps.map(heap => {
    weight = share.weight_of(heap.allocated, heap.collection_cost)
    Demand(heap.settings, heap.peak_live, weight)
  })

  prove machine - demands.sum(demand => demand.minimum) == spare
  prove demands.sum(demand => demand.weight) == all_weights
  prove demands.count(demand => not demand.is_pinned) == sharers
  rounded_shares(machine, demands)
}

spec fn is_rounded_from(limit: Int, exact: Int) -> Bool {
  limit <= exact and limit * 100 >= exact * 99
}

// The balancer's last limits, rounded where that leaves each heap its minimum, its garbage and its
// pin. If a heap has grown into its reserve since it was measured, they're worked out afresh.
fn closing_limits(balancing: Balancing) -> List<Memory> {
  require balancing.shortfall is none
  claim result.sum() <= balancing.balancer.ledger.machine
  claim leaves_reserves(result, balancing.services) and keeps_pins(result, balancing.services)
  claim keeps_last_limits_if_it_can(result, balancing)
  claim starts_afresh_if_it_must(result, balancing)

  (balancer, services) = (balancing.balancer, balancing.services)
  if not leaves_reserves(balancer.ledger.limits, services) {
    return limits_after_collecting(balancer.ledger.machine, services)
  }

  List.filled_by(services.size, i => {
    live = max(services[i].usage.live, balancer.collectors[i].measured.live)
    occupied = balancer.collectors[i].occupied(services[i].usage)
    rounded(balancer.ledger.limits[i], max(services[i].settings.need(live), occupied))
  })
}

// What the square-root rule would give if every heap were collected now.
fn limits_after_collecting(machine: Memory, services: [Service]) -> List<Memory> {
  proved require every each in services {
    overflow_of(each.settings.pin, each.usage.live + each.settings.reserve) == 0
  }

  claim result.sum() <= machine
    and leaves_reserves(result, services)
    and keeps_pins(result, services)
  claim are_fresh_shares(result, machine, services)

  demands = services.map(each => {
    weight = share.weight_of(each.recently_allocated(), each.usage.collection_cost())
    Demand(each.settings, each.usage.live, weight)
  })

  rounded_shares(machine, demands) else panic("there was no shortfall, so the real live sizes fit")
}

fn rounded_shares(machine: Memory, demands: [Demand]) -> List<Memory>? {
  limits = try share.divide(machine, demands)
  List.filled_by(limits.size, i => rounded(limits[i], demands[i].minimum))
}

// Rounds a limit down to a number that's easy to type, if that takes under 1% and leaves the
// minimum.
fn rounded(limit: Memory, minimum: Int) -> Memory {
  claim min(minimum, limit) <= result <= limit and result * 100 >= limit * 99

  for unit in [mebibyte, kibibyte] {
    if limit >= 100 * unit and limit - limit % unit >= minimum { return limit - limit % unit }
  }

  limit
}
