// The square-root rule.
//
// A heap that allocates g bytes a second, and has h bytes of room above its live size, collects
// g / h times a second. If a collection costs c, its work is g * c / h. For a given amount of room
// among all heaps, the total work is least when each h is in proportion to the square root of g *
// c.
import ./settings { Settings }
import ./units { Cost, Memory, Traffic }

pub type Weight = Int where 0 <= it <= 1 << 58

// What one heap asks of the machine. The minimum is a live size plus a reserve.
pub data Demand { minimum: Int, weight: Weight, is_pinned: Bool = false }
  where 0 <= minimum <= 2 * units.max_bytes, not is_pinned or weight == 0

// A pinned heap asks for its pin in place of its minimum, and for nothing more.
pub fn Demand.new(settings: Settings, live: Memory, weight: Weight) -> Demand {
  claim result.minimum == (settings.pin else (live + settings.reserve))
    and result.is_pinned == (settings.pin is not none)
  claim result.weight == if settings.pin is none { weight } else { 0 }

  is_pinned = settings.pin is not none
  Demand { minimum: settings.need(live), weight: if is_pinned { 0 } else { weight }, is_pinned }
}

// Only proportions matter, so the bytes allocated stand for the rate, as long as they're counted
// over the same time for every heap.
pub fn weight_of(allocated: Traffic, cost: Cost) -> Weight {
  claim result * result <= allocated * cost < (result + 1) * (result + 1)

  product = i128(allocated) * cost
  estimate =
    (F64(allocated) * F64(cost)).sqrt().to_int(0, 1 << 58) else panic("the product is under 2^116")

  // The estimate has only 53 bits.
  var root: Weight = estimate
  while i128(root) * root > product { root -= 1 }
  while i128(root + 1) * (root + 1) <= product { root += 1 }
  root
}

pub fn total_minimum(demands: [Demand]) -> i128 {
  claim result == demands.sum(demand => demand.minimum)

  var total: i128 = 0
  for demand in demands { total += demand.minimum }
  total
}

// Gives each heap its minimum, and divides the rest by weight, or evenly if nobody has any.
// Pinned heaps get none of the rest. Returns none if the minimums don't fit.
pub fn divide(machine: Memory, demands: [Demand]) -> List<Memory>? {
  spec spare_bytes = machine - demands.sum(demand => demand.minimum)
  claim (result is none) == (spare_bytes < 0)
  claim if result is some(limits) {
    limits.size == demands.size
      and limits.sum() <= machine
      and every i in 0..demands.size { limits[i] >= demands[i].minimum }
  }

  // Each heap's share is its exact proportion, rounded down to a byte.
  spec all_weights = demands.sum(demand => demand.weight)
  claim if result is some(limits) and all_weights > 0 {
    every i in 0..demands.size {
      limits[i] == demands[i].minimum + spare_bytes * demands[i].weight / all_weights
    }
  }

  claim if result is some(limits) and all_weights == 0 {
    every i, demand in demands {
      demand.is_pinned
        or limits[i] == demand.minimum + spare_bytes / demands.count(each => not each.is_pinned)
    }
  }

  claim if result is some(limits) {
    every i, demand in demands { not demand.is_pinned or limits[i] == demand.minimum }
  }

  needed = total_minimum(demands)
  if needed > machine { return none }
  spare = machine - needed

  var total_weight: i128 = 0, limits = List<Memory>()
  for demand in demands { total_weight += demand.weight }
  if total_weight == 0 {
    sharers = demands.count(demand => not demand.is_pinned)
    even_share = if sharers == 0 { 0 } else { Int(spare / sharers) }
    for at, demand in demands {
      invariant limits.sum() - demands[..at].sum(each => each.minimum)
        == even_share * demands[..at].count(each => not each.is_pinned)

      limits.push(demand.minimum + if demand.is_pinned { 0 } else { even_share })
    }

    return limits
  }

  for at, demand in demands {
    invariant (limits.sum() - demands[..at].sum(each => each.minimum)) * total_weight
      <= spare * demands[..at].sum(each => each.weight)

    limits.push(demand.minimum + Int(spare * demand.weight / total_weight))
  }

  limits
}
