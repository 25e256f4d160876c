// Suggests limits for a user who would set them once and leave them.
import ./collector { Collector }
import ./replay { Replay }
import ./share { Demand, Weight }
import ./units { Cost, Memory, kibibyte, mebibyte }

// What the replay found out about one heap.
pub data Profile {
  peak_live: Memory,
  reserve: Memory,
  allocated: units.Traffic,
  collection_cost: Cost,   // the average
  bytes_per_second: i128,  // the speed of its collections
}

pub fn profiles(replay: Replay) -> List<Profile> {
  List.filled_by(replay.course.reserves.size, i => {
    // A heap that was never collected is measured by a trial at its peak, which isn't counted as
    // work.
    var collector: Collector = copy replay.balancing.balancer.collectors[i]
    if collector.collections == 0 { collector.collect(replay.course.peaks[i]) }

    Profile {
      peak_live: replay.course.peaks[i].live,
      reserve: replay.course.reserves[i],
      allocated: replay.course.usages[i].allocated,
      collection_cost: Int(collector.work / collector.collections),
      bytes_per_second: collector.bytes_traced.mul_div(1_000_000_000, collector.work, :floor)
        else panic("a collection takes time, and traces a few bytes a nanosecond at most"),
    }
  })
}

// Applies the square-root rule to the whole trace, with room for every heap's peak at once. Returns
// none if there isn't that much.
pub fn steady_limits(machine: Memory, heaps: [Profile]) -> List<Memory>? {
  claim (result is none) == (heaps.sum(heap => heap.peak_live + heap.reserve) > machine)
  claim if result is some(limits) {
    limits.size == heaps.size
      and limits.sum() <= machine
      and every i in 0..heaps.size { limits[i] >= heaps[i].peak_live + heaps[i].reserve }
  }

  demands = heaps.map(heap => Demand {
    minimum: heap.peak_live + heap.reserve,
    weight: share.weight_of(heap.allocated, heap.collection_cost),
  })

  limits = try share.divide(machine, demands)
  List.filled_by(limits.size, i => rounded(limits[i], demands[i].minimum))
}

// The balancer's last limits, rounded where that leaves each heap its minimum.
pub fn closing_limits(replay: Replay) -> List<Memory> {
  balancer = replay.balancing.balancer
  List.filled_by(replay.course.reserves.size, i => {
    live = max(replay.course.usages[i].live, balancer.collectors[i].measured.live)
    rounded(balancer.ledger.limits[i], live + replay.course.reserves[i])
  })
}

// Rounds a limit down to a number that's easy to type, if that takes under 1% and leaves the
// minimum.
fn rounded(limit: Memory, minimum: Int) -> Memory {
  claim min(minimum, limit) <= result <= limit and result * 100 >= limit * 99

  for unit in [mebibyte, kibibyte] {
    if limit >= 100 * unit and limit - limit % unit >= minimum { return limit - limit % unit }
  }

  limit
}
