// A small simulated tracing collector. Freed memory stays in its heap until the next collection,
// which takes time in proportion to what's still alive.
import ./units { Cost, Memory, Traffic }

const nanoseconds_to_start = 1_000_000
const nanoseconds_per_object = 25
const bytes_per_nanosecond = 4

// What a service's trace has done up to some point. It's the same under any limit, so the
// collectors of every policy share one, and have nothing to update between collections.
pub data Usage { live: Memory = 0, objects: Memory = 0, allocated: Traffic = 0 }

pub fn Usage.collection_cost(self) -> Cost {
  nanoseconds_to_start + @objects * nanoseconds_per_object + @live / bytes_per_nanosecond
}

pub type Collector {
  pub readonly measured: Usage = Usage {},  // as of the last collection
  pub readonly collections: Int = 0,
  pub readonly bytes_traced: i128 = 0,
  pub readonly work: i128 = 0,  // in nanoseconds
}

pub fn Collector.new() -> Collector { Collector {} }

// The bytes in the heap, alive or not.
pub fn Collector.occupied(self, usage: Usage) -> Int {
  @measured.live + (usage.allocated - @measured.allocated)
}

// The same, once the service has allocated this much in all.
pub spec fn Collector.occupied_at(self, allocated: Int) -> Int {
  @measured.live + (allocated - @measured.allocated)
}

// The most that `Usage.allocated` can reach before the heap is over this limit.
pub fn Collector.allowance(self, limit: Int) -> Int {
  claim every usage: Usage { (usage.allocated <= result) == (@occupied(usage) <= limit) }

  @measured.allocated + (limit - @measured.live)
}

pub fn Collector.collect(edit self, usage: Usage) {
  claim @measured == usage and @occupied(usage) == usage.live

  @measured = usage
  @collections += 1
  @bytes_traced += usage.live
  @work += usage.collection_cost()
}

// Takes on the collections that another collector made after this one's last.
pub fn Collector.continue_with(edit self, later: Collector) {
  if later.collections == 0 { return }
  @measured = later.measured
  @collections += later.collections
  @bytes_traced += later.bytes_traced
  @work += later.work
}

pub fn total_work(collectors: [Collector]) -> i128 {
  var total: i128 = 0
  for collector in collectors { total += collector.work }
  total
}

test "garbage takes up room until it's collected" {
  var collector = Collector()
  usage = Usage { live: 400, objects: 2, allocated: 1000 }
  expect collector.occupied(usage) == 1000

  collector.collect(usage)
  expect collector.occupied(usage) == 400 and collector.allowance(500) == 1100
  expect collector.occupied(Usage { live: 0, objects: 0, allocated: 1050 }) == 450
}

test "work adds up, and small objects are slower to trace" {
  var collector = Collector()
  collector.collect(Usage { live: 4000, objects: 1, allocated: 4000 })
  expect collector.work == 1_001_025

  collector.collect(Usage { live: 4000, objects: 100, allocated: 8000 })
  expect collector.work == 1_001_025 + 1_003_500
  expect collector.collections == 2 and collector.bytes_traced == 8000
}
