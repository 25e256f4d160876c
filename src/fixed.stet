// The policy to compare with: after each collection, a heap's limit becomes a fixed multiple of its
// live size. Each heap decides alone, so the limits may add up to more than the machine has.
import ./ascending { Ascending }
import ./collector { Collector }
import ./need { Stretch }
import ./moment { Series }
import ./peak
import ./units { Memory }
import ./window { Window, cut_at }

pub type Multiple = Decimal(2) where 1 <= it <= 100

// The multiples that are tried in the search for the best that fits the machine.
const candidates: List<Multiple> = [
  1.0, 1.1, 1.2, 1.3, 1.4, 1.5, 1.6, 1.8, 2.0, 2.2, 2.4, 2.6, 2.8, 3.0, 3.3, 3.6, 4.0, 4.5, 5.0,
  6.0, 7.0, 8.0, 10.0, 12.0, 16.0,
]

// The candidates and the user's choice, from the smallest up.
pub fn multiples_to_try(chosen: Multiple) -> List<Multiple> {
  var multiples = candidates
  multiples.push_unique(chosen)
  multiples.sorted()
}

pub fn limit_for(multiple: Multiple, live: Memory, reserve: Memory) -> Int {
  claim result >= live + reserve

  max(live * multiple.units / 100, live + reserve)
}

pub type FixedPolicy {
  pub readonly multiple: Multiple,
  pub readonly collectors: List<Collector>,
  pub readonly highest_total: i128,  // the most that the limits have added up to
  limits: List<Int>,
  total: i128,
}

pub fn FixedPolicy.new(multiple: Multiple, reserves: [Memory]) -> FixedPolicy {
  limits: List<Int> = reserves.map(reserve => limit_for(multiple, 0, reserve))
  var total: i128 = 0
  for limit in limits { total += limit }
  collectors = List.filled(reserves.size, Collector())
  FixedPolicy { multiple, collectors, highest_total: total, limits, total }
}

// The most that the heap's service can have allocated before it's collected.
pub fn FixedPolicy.allowance(self, heap: Size) -> Int { @collectors[heap].allowance(@limits[heap]) }

// What one policy does to one heap during a window.
type Sweep {
  first_allowance: Int = -1,
  collector: Collector = Collector(),  // with just this window's collections
  highest_limit: Int = 0,

  // The limit that the heap began with, and the one after each collection.
  times: List<Int> = [],
  limits: List<Int> = [],
}

// The policies that the report may show: the chosen one, and the others that fit so far.
pub type Rivals {
  pub readonly policies: List<FixedPolicy>,  // from the smallest multiple up
  pub readonly chosen: Multiple,
  machine: Memory,
  reserves: List<Memory>,
}

pub fn Rivals.new(machine: Memory, reserves: [Memory], chosen: Multiple) -> Rivals {
  policies = multiples_to_try(chosen).map(multiple => FixedPolicy(multiple, reserves))
  var rivals = Rivals { policies, chosen, machine, reserves }
  rivals.drop_those_over_the_machine()
  rivals
}

// Collects each heap, under each policy, at every event that takes it over its limit. The balancer
// does no work for the event that doesn't fit, so that one is left out here too.
pub fn Rivals.play(edit self, stretch: Stretch) {
  windows = stretch.windows
  match stretch.fit {
    :fits => play(edit @policies, windows, @reserves)
    :falls_short(stop) => play(edit @policies, cut_at(windows, stop.rows_before()), @reserves)
    :fell_short_before => return
  }

  @drop_those_over_the_machine()
}

fn Rivals.drop_those_over_the_machine(edit self) {
  (chosen, machine) = (@chosen, @machine)
  @policies.retain(policy => policy.multiple == chosen or policy.highest_total <= machine)
}

fn play(edit policies: [FixedPolicy], windows: [Window], reserves: [Memory]) {
  var sweeps = List.filled(windows.size, Sweep {})
  for edit policy in policies {
    policy.update_sweeps(windows, reserves, edit sweeps)
    policy.apply(sweeps)
  }
}

// Replaces the sweeps of the policy before with this one's.
simd fn FixedPolicy.update_sweeps(
  self,
  windows: [Window],
  reserves: [Memory],
  edit sweeps: [Sweep],
) {
  for heap, edit sweep in sweeps {
    (window, reserve) = (windows[heap], reserves[heap])
    (allowance, limit) = (@allowance(heap), @limits[heap])

    // While a heap is small, its reserve sets its limit under all the smaller multiples. Those soon
    // fall into step, and then have the same sweep.
    is_in_step = sweep.first_allowance == allowance and sweep.limits[0] == limit
    peak_live = window.peak.live
    if is_in_step and limit_for(@multiple, peak_live, reserve) == peak_live + reserve { continue }

    sweep.run(window, @multiple, reserve, allowance, limit)
  }
}

inline fn Sweep.run(
  edit self,
  window: Window,
  multiple: Multiple,
  reserve: Memory,
  first_allowance: Int,
  first_limit: Int,
) {
  @first_allowance = first_allowance
  @times.clear()
  @limits.clear()
  @times.push(window.time(0))
  @limits.push(first_limit)

  var collector = Collector(), highest_limit = first_limit
  if window.first_over(first_allowance, from: 0) is some(first_row) {
    // Collections are guessed to be evenly spaced, so that the next search needn't wait for a
    // limit.
    live = window.usage(first_row).live
    stride = window.rows_to_allocate(limit_for(multiple, live, reserve) - live)
    @times.reserve(window.last_row() / (stride + 1) + 8)
    @limits.reserve(window.last_row() / (stride + 1) + 8)

    var row = first_row
    loop {
      usage = window.usage(row)
      collector.collect(usage)
      limit = limit_for(multiple, usage.live, reserve)
      highest_limit = max(highest_limit, limit)
      @times.push(window.time(row))
      @limits.push(limit)
      row = window.first_over_near(collector.allowance(limit), guess: row + stride) else break
    }
  }

  (@collector, @highest_limit) = (collector, highest_limit)
}

fn FixedPolicy.apply(edit self, sweeps: [Sweep]) {
  var ceiling: i128 = 0, total: i128 = 0
  for heap, sweep in sweeps {
    @collectors[heap].continue_with(sweep.collector)
    @limits[heap] = sweep.limits[sweep.limits.size - 1]
    ceiling += sweep.highest_limit
    total += @limits[heap]
  }

  if ceiling > @highest_total {
    limits = sweeps.map(sweep => Series { times: Ascending(sweep.times), values: sweep.limits })
    if peak.highest_rise(limits, above: @highest_total - @total) is some(found) {
      @highest_total = @total + found.rise
    }
  }

  @total = total
}

pub fn FixedPolicy.work(self) -> i128 { collector.total_work(@collectors) }

// Returns the policy that did the least work without ever going over the machine, or the first of
// those that tie.
pub fn best_that_fits(policies: [FixedPolicy], machine: Memory) -> FixedPolicy? {
  policies.filter(policy => policy.highest_total <= machine).min_by(policy => policy.work())
}
