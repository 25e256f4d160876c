// A slow, plain version of the replay, written from README.md's description. It keeps each heap as
// a list of objects, marks and sweeps them, and counts rates from the whole history. It imports
// nothing of the program's.

pub data Object { bytes: Int, is_alive: Bool }

pub data ModelHeap {
  reserve: Int,
  pin: Int? = none,
  initial_live: Int = 0,  // how much of its first allocation counts in no rate
  objects: List<Object> = [],
  history: List<(Int, Int)> = [],  // the time and size of each allocation
  limit: Int = 0,
  measured_live: Int = 0,
  cost: Int = 1_000_000,
  has_changed: Bool = false,
  work_when_current: Int = 0,
  collections: Int = 0,
  work: Int = 0,
}

pub fn ModelHeap.occupied(self) -> Int { @objects.sum(object => object.bytes) }

pub fn ModelHeap.live(self) -> Int {
  @objects.sum(each => if each.is_alive { each.bytes } else { 0 })
}

pub fn ModelHeap.allocate(edit self, time: Int, bytes: Int) {
  @objects.push(Object { bytes, is_alive: true })
  @history.push((time, if @history.is_empty() { bytes - @initial_live } else { bytes }))
  @has_changed = true
}

// Frees the oldest live object, and returns its size.
pub fn ModelHeap.free(edit self) -> Int? {
  at = try @objects.find_where(object => object.is_alive)
  @objects[at].is_alive = false
  @has_changed = true
  @objects[at].bytes
}

fn ModelHeap.collect(edit self) {
  @objects.retain(object => object.is_alive)
  @measured_live = @occupied()
  @cost = 1_000_000 + 25 * @objects.size + @measured_live / 4
  @has_changed = false
  @collections += 1
  @work += @cost
}

pub fn ModelHeap.follow_multiple(edit self, percent: Int) {
  if @occupied() > @limit { @collect() }
  @limit = max(@measured_live * percent / 100, @measured_live + @reserve)
}

// How many bytes of the real live sizes and the reserves have no room, in a pin or beside the pins.
pub fn missing(heaps: [ModelHeap], machine: Int) -> Int {
  var left = machine, over_pins = 0
  for heap in heaps {
    minimum = heap.live() + heap.reserve
    left -= heap.pin else minimum
    if heap.pin is some(pin) and minimum > pin { over_pins += minimum - pin }
  }

  over_pins + max(-left, 0)
}

// Time starts at 0, and the real live sizes and the reserves have to fit.
pub fn rebalance(edit heaps: [ModelHeap], machine: Int, now: Int) {
  count = heaps.size
  work = heaps.sum(heap => heap.work)
  for edit heap in heaps {
    is_overdue = heap.has_changed and work - heap.work_when_current > 32 * count * heap.cost
    if is_overdue or heap.occupied() > heap.limit { heap.collect() }
  }

  loop {
    others = heaps.filter(heap => heap.pin is none)
    rest = machine - heaps.sum(heap => heap.pin else 0)
    spare = rest - others.sum(heap => heap.measured_live + heap.reserve)
    if spare < 0 {
      for edit heap in heaps {
        if heap.has_changed { heap.collect() }
      }

      continue
    }

    since = (now / 30_000 - 1) * 30_000
    var weights = others.map(heap => {
      (
        heap.history.sum(((time, bytes)) => if time >= since { bytes } else { 0 }) * heap.cost
      ).isqrt()
    })

    if weights.sum() == 0 { weights.fill(1) }
    var targets = List.filled_by(others.size, i => {
      others[i].measured_live + others[i].reserve + spare * weights[i] / weights.sum()
    })

    for i, heap in heaps {
      if heap.pin is some(pin) { targets.insert(i, pin) }
    }

    overfull = List.filled_by(count, i => i).filter(i => heaps[i].occupied() > targets[i])
    for i in overfull { heaps[i].collect() }
    if not overfull.is_empty() { continue }

    work_now = heaps.sum(heap => heap.work)
    for i in 0..count {
      heaps[i].limit = targets[i]
      if not heaps[i].has_changed { heaps[i].work_when_current = work_now }
    }

    return
  }
}
