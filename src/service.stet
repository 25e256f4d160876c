// One service, at the point that the replay has reached.
import ./collector { Collector, Usage }
import ./settings { Settings }
import ./units { Traffic }

// Allocation rates are measured over the current period and the one before it. All services share
// the same periods, so their counts compare as their rates do.
pub const period_milliseconds = 30_000

pub data Service {
  settings: Settings,
  usage: Usage = Usage {},
  allocated_before_last_period: Traffic = 0,
  allocated_before_this_period: Traffic = 0,
}

pub fn Service.recently_allocated(self) -> Traffic {
  @counted(@usage.allocated) - @counted(@allocated_before_last_period)
}

// How much of this running total counts in a rate. A first sample's bytes are in the total once
// it's played, since they take room, but they were allocated before the trace began.
pub fn Service.counted(self, allocated: Traffic) -> Traffic {
  max(allocated - @settings.initial_live, 0)
}

// `allocated` is all that the service had allocated when the period began.
pub fn Service.begin_period(edit self, allocated: Traffic) {
  @allocated_before_last_period = @allocated_before_this_period
  @allocated_before_this_period = allocated
}

// Each collector is as it was, or has since collected its service's heap as that stands now. It has
// then done so just once, and the heap had changed, so no work is counted that couldn't help.
pub spec fn are_same_or_collected(
  before: [Collector],
  after: [Collector],
  services: [Service],
) -> Bool {
  before.size == services.size and after.size == services.size and every i in 0..services.size {
    after[i] == before[i] or is_collected_once(before[i], after[i], services[i].usage)
  }
}

spec fn is_collected_once(before: Collector, after: Collector, usage: Usage) -> Bool {
  before.measured != usage
    and after.measured == usage
    and after.collections == before.collections + 1
    and after.work == before.work + usage.collection_cost()
}

test "an allocation counts in its own period and the next" {
  var service = Service { settings: Settings { reserve: 0 } }
  service.begin_period(100)
  service.usage.allocated = 130
  expect service.recently_allocated() == 130

  service.begin_period(130)
  expect service.recently_allocated() == 30

  service.usage.allocated = 200
  service.begin_period(200)
  service.begin_period(200)
  expect service.recently_allocated() == 0
}

test "a first sample counts in no period, whichever it comes in" {
  var service = Service { settings: Settings { reserve: 0, initial_live: 100 } }
  for _ in 0..each(0..3) { service.begin_period(0) }
  expect service.recently_allocated() == 0

  service.usage.allocated = 130
  expect service.recently_allocated() == 30

  service.begin_period(130)
  service.usage.allocated = 135
  expect service.recently_allocated() == 35

  service.begin_period(135)
  expect service.recently_allocated() == 5
}
