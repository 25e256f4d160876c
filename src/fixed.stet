// The policy to compare with: after each collection, a heap's limit becomes a fixed multiple of its
// live size. Each heap decides alone, so the limits may add up to more than the machine has.
import ./collector { Collector }
import ./merge { Series }
import ./peak
import ./service { Service }
import ./units { Memory }
import ./window { Window }

pub type Multiple = Decimal(2) where 1 <= it <= 100

// The multiples that are tried in the search for the best that fits the machine.
const candidates: List<Multiple> = [
  1.0, 1.1, 1.2, 1.3, 1.4, 1.5, 1.6, 1.8, 2.0, 2.2, 2.4, 2.6, 2.8, 3.0, 3.3, 3.6, 4.0, 4.5, 5.0,
  6.0, 7.0, 8.0, 10.0, 12.0, 16.0,
]

// The candidates and the user's choice, from the smallest up.
pub fn multiples_to_try(chosen: Multiple) -> List<Multiple> {
  var multiples = candidates
  multiples.push_unique(chosen)
  multiples.sorted()
}

pub fn limit_for(multiple: Multiple, live: Memory, reserve: Memory) -> Int {
  claim result >= live + reserve

  max(live * multiple.units / 100, live + reserve)
}

pub type FixedPolicy {
  pub readonly multiple: Multiple,
  pub readonly collectors: List<Collector>,
  pub readonly highest_total: i128,  // the most that the limits have added up to
  limits: List<Int>,
  total: i128,
}

pub fn FixedPolicy.new(multiple: Multiple, services: [Service]) -> FixedPolicy {
  limits: List<Int> = services.map(service => limit_for(multiple, 0, service.reserve))
  var total: i128 = 0
  for limit in limits { total += limit }
  collectors = List.filled(services.size, Collector())
  FixedPolicy { multiple, collectors, highest_total: total, limits, total }
}

// The most that the heap's service can have allocated before it's collected.
pub fn FixedPolicy.allowance(self, heap: Size) -> Int { @collectors[heap].allowance(@limits[heap]) }

// One heap's limits under one policy during a window, beginning with the one that it had before.
type History { times: List<Int> = [], limits: List<Int> = [], row: Size = 0 }

// Collects each heap, under each policy, at every event that takes it over its limit.
pub fn play(edit policies: [FixedPolicy], windows: [Window], services: [Service]) {
  var histories = List.filled(windows.size, History {})
  for edit policy in policies {
    policy.collect_full_heaps(windows, services, edit histories)
    policy.follow_total(histories)
  }
}

// Each collection depends on the one before it in its heap. So the heaps take turns, which lets the
// processor work on several at once.
simd fn FixedPolicy.collect_full_heaps(
  edit self,
  windows: [Window],
  services: [Service],
  edit histories: [History],
) {
  for heap, edit history in histories {
    history.times.clear()
    history.times.push(windows[heap].time(0))
    history.limits.clear()
    history.limits.push(@limits[heap])
    history.row = 0
  }

  var busy_heaps = List.filled_by(windows.size, heap => Size(heap))
  while not busy_heaps.is_empty() {
    var busy_count: Size = 0
    for i in 0..busy_heaps.size {
      heap = busy_heaps[i]
      edit history = histories[heap]
      history.row = windows[heap].first_over(@allowance(heap), from: history.row) else continue

      usage = windows[heap].usage(history.row)
      @collectors[heap].collect(usage)
      @limits[heap] = limit_for(@multiple, usage.live, services[heap].reserve)
      history.times.push(windows[heap].time(history.row))
      history.limits.push(@limits[heap])
      busy_heaps[busy_count] = heap
      busy_count += 1
    }

    busy_heaps.truncate(busy_count)
  }
}

fn FixedPolicy.follow_total(edit self, histories: [History]) {
  limits = histories.map(history => Series { times: history.times, values: history.limits })
  if peak.highest_rise(limits, above: @highest_total - @total) is some(found) {
    @highest_total = @total + found.rise
  }

  @total = 0
  for limit in @limits { @total += limit }
}

pub fn FixedPolicy.work(self) -> i128 { collector.total_work(@collectors) }

// Returns the policy that did the least work without ever going over the machine, or the first of
// those that tie.
pub fn best_that_fits(policies: [FixedPolicy], machine: Memory) -> FixedPolicy? {
  policies.filter(policy => policy.highest_total <= machine).min_by(policy => policy.work())
}
