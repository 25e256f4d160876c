// The policy to compare with: after each collection, a heap's limit becomes a fixed multiple of its
// live size. Each heap decides alone, so the limits may add up to more than the machine has.
import ./collector { Collector }
import ./service { Service }
import ./units { Memory }

pub type Multiple = Decimal(2) where 1 <= it <= 100

// The multiples that are tried in the search for the best that fits the machine.
const candidates: List<Multiple> = [
  1.0, 1.1, 1.2, 1.3, 1.4, 1.5, 1.6, 1.8, 2.0, 2.2, 2.4, 2.6, 2.8, 3.0, 3.3, 3.6, 4.0, 4.5, 5.0,
  6.0, 7.0, 8.0, 10.0, 12.0, 16.0,
]

// The candidates and the user's choice, from the smallest up.
pub fn multiples_to_try(chosen: Multiple) -> List<Multiple> {
  var multiples = candidates
  multiples.push_unique(chosen)
  multiples.sorted()
}

pub fn limit_for(multiple: Multiple, live: Memory, reserve: Memory) -> Int {
  claim result >= live + reserve

  max(live * multiple.units / 100, live + reserve)
}

pub type FixedPolicy {
  pub readonly multiple: Multiple,
  pub readonly collectors: List<Collector>,
  pub readonly highest_total: i128,  // the most that the limits have added up to
  limits: List<Int>,
  total: i128,
}

pub fn FixedPolicy.new(multiple: Multiple, services: [Service]) -> FixedPolicy {
  limits: List<Int> = services.map(service => limit_for(multiple, 0, service.reserve))
  var total: i128 = 0
  for limit in limits { total += limit }
  collectors = List.filled(services.size, Collector())
  FixedPolicy { multiple, collectors, highest_total: total, limits, total }
}

// The most that the heap's service can have allocated before `make_room` has anything to do.
pub fn FixedPolicy.allowance(self, heap: Size) -> Int { @collectors[heap].allowance(@limits[heap]) }

pub fn FixedPolicy.make_room(edit self, heap: Size, service: Service) {
  if service.usage.allocated <= @allowance(heap) { return }
  @collectors[heap].collect(service.usage)

  limit = limit_for(@multiple, service.usage.live, service.reserve)
  @total += limit - @limits[heap]
  @limits[heap] = limit
  @highest_total = max(@highest_total, @total)
}

pub fn FixedPolicy.work(self) -> i128 { collector.total_work(@collectors) }

// Returns the policy that did the least work without ever going over the machine, or the first of
// those that tie.
pub fn best_that_fits(policies: [FixedPolicy], machine: Memory) -> FixedPolicy? {
  policies.filter(policy => policy.highest_total <= machine).min_by(policy => policy.work())
}
