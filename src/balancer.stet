// Redistributes the machine's memory whenever a heap fills up.
import ./collector { Collector }
import ./handover
import ./ledger { Ledger }
import ./recheck { Rechecks }
import ./service { Service, are_same_or_collected }
import ./settings { overflow_of }
import ./share { Demand }
import ./units { Memory }

pub type Balancer {
  pub readonly ledger: Ledger,
  pub readonly collectors: List<Collector>,
  rechecks: Rechecks,
}
  claim @collectors.size == @ledger.limits.size

// Every limit is 0 until the first `rebalance`.
pub fn Balancer.new(machine: Memory, heap_count: Size) -> Balancer {
  claim result.ledger.machine == machine and result.collectors.size == heap_count

  Balancer {
    ledger: Ledger(machine, heap_count),
    collectors: List.filled(heap_count, Collector()),
    rechecks: Rechecks(heap_count),
  }
}

// Collects each heap that's over its limit, and sets new limits for all. If the minimums don't fit,
// in their pins or in what the pins leave, it returns how many bytes are missing. A service's usage
// includes the allocation that it's waiting to make, so the new limit always has room for that.
pub fn Balancer.rebalance(edit self, services: [Service]) -> i128? {
  require services.size == @collectors.size
  proved require are_measured_within_pins(@collectors, services)
  claim @ledger.machine == old @ledger.machine and @collectors.size == services.size

  // No heap is squeezed below its minimum, or loses memory that it occupies.
  claim if result is none {
    every i in 0..services.size {
      @ledger.limits[i] >= @collectors[i].measured.live + services[i].settings.reserve
        and @ledger.limits[i] >= @collectors[i].occupied(services[i].usage)
    }
  }

  claim if result is none {
    every i, each in services {
      each.settings.pin is none or each.settings.pin == @ledger.limits[i]
    }
  }

  // A heap only ever comes to occupy less by being collected as it really is, and at most once.
  claim are_same_or_collected(old @collectors, @collectors, services)

  // The limits are the square-root rule's, for the latest measurements.
  claim if result is none {
    share.divide(@ledger.machine, demands(@collectors, services)) == @ledger.limits
  }

  // A shortfall goes by what's really alive, so an old measurement can't cause one or hide one.
  spec excess = max(total_need(services) - old @ledger.machine, 0) + total_overflow(services)
  claim (result is none) == (excess <= 0)
  claim if result is some(missing) { missing == excess and self == old self }
  claim terminates

  var needed: i128 = 0, over_pins: i128 = 0
  for service in services {
    needed += service.settings.need(service.usage.live)
    over_pins += service.settings.overflow(service.usage.live)
  }

  lacking = max(needed - @ledger.machine, 0) + over_pins
  if lacking > 0 { return lacking }
  prove every each in services {
    overflow_of(each.settings.pin, each.usage.live + each.settings.reserve) == 0
  }

  @rechecks.collect_overdue(edit @collectors, services)
  _ = collect_overfull(edit @collectors, services, @ledger.limits)

  // A collection changes what its heap asks for, so the division is then made again. This ends,
  // because no heap is collected twice.
  loop {
    invariant are_measured_within_pins(@collectors, services)
    decreases outdated_count(@collectors, services)

    wanted = demands(@collectors, services)
    if share.divide(@ledger.machine, wanted) is some(targets) {
      if collect_overfull(edit @collectors, services, targets) { continue }
      handover.hand_over(edit @ledger, targets)
      @rechecks.note_current(@collectors, services)
      return none
    }

    // The real live sizes fit, so some measurement is too high.
    proof some_heap_is_outdated(@collectors, services, wanted)
    collect_outdated(edit @collectors, services)
  }
}

// The pins, and the other heaps' real live sizes and reserves.
pub spec fn total_need(services: [Service]) -> Int {
  services.sum(each => each.settings.pin else (each.usage.live + each.settings.reserve))
}

pub spec fn total_overflow(services: [Service]) -> Int {
  services.sum(each => overflow_of(each.settings.pin, each.usage.live + each.settings.reserve))
}

// No old measurement is over a pin. There would have been a shortfall when it was made.
pub spec fn are_measured_within_pins(collectors: [Collector], services: [Service]) -> Bool {
  collectors.size == services.size and every i, each in services {
    collectors[i].measured == each.usage
      or overflow_of(each.settings.pin, collectors[i].measured.live + each.settings.reserve) == 0
  }
}

fn demands(collectors: [Collector], services: [Service]) -> List<Demand> {
  require collectors.size == services.size
  claim result.size == services.size
  claim every i in 0..services.size {
    result[i] == Demand(
      services[i].settings,
      collectors[i].measured.live,
      share.weight_of(services[i].recently_allocated(), collectors[i].measured.collection_cost()),
    )
  }

  List.filled_by(services.size, i => {
    measured = collectors[i].measured
    weight = share.weight_of(services[i].recently_allocated(), measured.collection_cost())
    Demand(services[i].settings, measured.live, weight)
  })
}

// Collects the heaps that occupy more than these limits, unless they have just been collected, and
// returns whether there were any.
fn collect_overfull(edit collectors: [Collector], services: [Service], limits: [Memory]) -> Bool {
  require services.size == collectors.size, limits.size == collectors.size
  claim are_same_or_collected(old collectors, collectors, services)
  claim if not result {
    collectors == old collectors and every i in 0..services.size {
      collectors[i].occupied(services[i].usage) <= max(limits[i], collectors[i].measured.live)
    }
  }

  claim if result {
    outdated_count(collectors, services) < outdated_count(old collectors, services)
  }

  var has_collected = false
  for i, service in services {
    if collectors[i].occupied(service.usage) > limits[i]
        and collectors[i].measured != service.usage {
      spec before = collectors
      collectors[i].collect(service.usage)
      proof count_differs_at(
        range_list(0, services.size),
        i,
        k => is_outdated(before, services, k),
        k => is_outdated(collectors, services, k),
      )
      has_collected = true
    }
  }

  has_collected
}

// Collects the heaps that have changed since they were measured.
fn collect_outdated(edit collectors: [Collector], services: [Service]) {
  require services.size == collectors.size
  claim every i in 0..services.size { collectors[i].measured == services[i].usage }
  claim outdated_count(collectors, services) == 0
  claim are_same_or_collected(old collectors, collectors, services)

  for i, service in services {
    if collectors[i].measured != service.usage { collectors[i].collect(service.usage) }
  }
}

spec fn is_outdated(collectors: [Collector], services: [Service], i: Int) -> Bool {
  0 <= i < min(collectors.size, services.size) and collectors[i].measured != services[i].usage
}

spec fn outdated_count(collectors: [Collector], services: [Service]) -> Int {
  range_list(0, services.size).count(i => is_outdated(collectors, services, i))
}

// If the measured minimums don't add up to the real ones, some measurement is old.
proof fn some_heap_is_outdated(collectors: [Collector], services: [Service], wanted: [Demand]) {
  require collectors.size == services.size, wanted.size == services.size
  require every i in 0..services.size {
    wanted[i].minimum
      == (services[i].settings.pin
        else (collectors[i].measured.live + services[i].settings.reserve))
  }

  require wanted.sum(each => each.minimum) > total_need(services)
  claim outdated_count(collectors, services) > 0
}
