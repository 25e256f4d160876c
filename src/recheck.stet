// Finds heaps that are due to be measured again.
//
// A service that frees most of its data and goes quiet never fills its heap, so its old live size
// would hold on to memory while the others struggle. Rechecking on a timer would waste work when
// memory is plentiful, so a heap is rechecked once the machine as a whole has done far more
// collection work than that recheck would cost.
import ./collector { Collector }
import ./service { Service, are_same_or_collected }

// Rechecks add about one part in this many to the total work, at most.
const work_per_recheck = 32

// For each heap, the total work of all heaps when its measurement was last known to be right.
pub type Rechecks { work_when_current: List<i128> }

pub fn Rechecks.new(heap_count: Size) -> Rechecks {
  Rechecks { work_when_current: List.filled(heap_count, i128(0)) }
}

pub fn Rechecks.collect_overdue(self, edit collectors: [Collector], services: [Service]) {
  require collectors.size == services.size
  claim are_same_or_collected(old collectors, collectors, services)

  work = collector.total_work(collectors)
  for i, service in services {
    measured = collectors[i].measured
    patience = i128(measured.collection_cost() * work_per_recheck) * services.size
    if work - @work_when_current[i] > patience and measured != service.usage {
      collectors[i].collect(service.usage)
    }
  }
}

pub fn Rechecks.note_current(edit self, collectors: [Collector], services: [Service]) {
  work = collector.total_work(collectors)
  for i, service in services {
    if collectors[i].measured == service.usage { @work_when_current[i] = work }
  }
}
