// One heap's events over a stretch of the replay.
import cpu/simd512
import ./ascending { Ascending }
import ./collector { Usage }
import ./moment { Series }

// Row 0 is the last event that was played before, or has the time -1 if there was none. The totals
// in the columns are counted from `origin`.
pub type Window {
  pub readonly times: Ascending,
  pub readonly allocated: Ascending,
  pub readonly lives: [Int],
  objects: [Int],
  pub readonly origin: Usage,
  pub readonly peak: Usage,  // when the most was first alive, over a stretch that includes this one
}
  claim @times.items.size == @lives.size and @allocated.items.size == @lives.size
  claim every row in 1..@lives.size { @origin.live + @lives[row] <= @peak.live }

// This is where events pass from the readers, which are only tested, to the replay, which is
// proved. So what the proofs rely on is checked here.
pub fn Window.new(
  times: [Int],
  allocated: [Int],
  lives: [Int],
  objects: [Int],
  origin: Usage,
  peak: Usage,
) -> Window {
  require lives.size > 0, times.size == lives.size, allocated.size == lives.size
  require are_at_most(lives[1..], peak.live - origin.live)

  Window { times: Ascending(times), allocated: Ascending(allocated), lives, objects, origin, peak }
}

simd fn are_at_most(items: [Int], most: Int) -> Bool {
  claim result == every item in items { item <= most }

  simd512.enable()
  var highest = most
  for item in items { highest = max(highest, item) }
  highest == most
}

pub spec fn Window.live_at(self, row: Int) -> Int { @origin.live + (@lives.get(row) else 0) }

pub spec fn Window.allocated_at(self, row: Int) -> Int {
  @origin.allocated + (@allocated.items.get(row) else 0)
}

pub fn Window.last_row(self) -> Size { @times.items.size - 1 }

pub inline fn Window.time(self, row: Size) -> Int { @times.items[row] }

pub fn Window.last_time(self) -> Int { @time(@last_row()) }

pub inline fn Window.usage(self, row: Size) -> Usage {
  Usage {
    live: @origin.live + @lives[row],
    objects: @origin.objects + @objects[row],
    allocated: @origin.allocated + @allocated.items[row],
  }
}

// Returns the first row after `from` at which more than `allowance` has been allocated.
pub inline fn Window.first_over(self, allowance: Int, from: Size) -> Size? {
  claim if @allocated_at(0) <= allowance {
    (result else @lives.size) == @allocated.position_of(allowance - @origin.allocated) + 1
      and (result else 0) < @lives.size
  }

  value = allowance - @origin.allocated
  if @allocated.exceeds(value) { @allocated.last_at_most(value, from) + 1 } else { none }
}

// The same, when the row is probably near this one.
pub inline fn Window.first_over_near(self, allowance: Int, guess: Int) -> Size? {
  value = allowance - @origin.allocated
  if @allocated.exceeds(value) { @allocated.last_at_most_near(value, guess) + 1 } else { none }
}

// About how many rows it takes to allocate this much, or all of them.
pub inline fn Window.rows_to_allocate(self, bytes: Int) -> Size {
  @allocated.steps_for(min(bytes, @allocated.items[@last_row()] - @allocated.items[0]))
}

pub spec fn series_of(windows: [Window]) -> [Series] {
  opaque

  claim result.size == windows.size
  claim every heap in 0..windows.size {
    result[heap].times == windows[heap].times and result[heap].values == windows[heap].lives
  }

  windows.map(window => Series { times: window.times, values: window.lives })
}

pub fn live_sizes(windows: [Window]) -> List<Series> {
  from windows
  claim result == series_of(windows)

  windows.map(window => Series { times: window.times, values: window.lives })
}

pub fn Window.up_to(self, last_row: Size) -> Window {
  Window {
    ..self,
    times: @times.up_to(last_row),
    allocated: @allocated.up_to(last_row),
    lives: @lives[..=last_row],
    objects: @objects[..=last_row],
  }
}

pub fn cut_at(windows: [Window], last_rows: [Size]) -> List<Window> {
  from windows

  List.filled_by(windows.size, heap => windows[heap].up_to(last_rows[heap]))
}

// A place in the order of events. Of events at the same time, the earlier heap's go first.
pub data Place { time: Int, heap: Size }

// The latest time of this heap's events that come no later than this place.
pub inline fn Place.latest_time(self, heap: Size) -> Int { @time - Int(heap > @heap) }

test "a live size above the peak is noticed wherever it is" {
  var lives = List.filled(70, 5)
  expect are_at_most(lives, 5) and are_at_most([], -1)

  lives[each(0..70)] = 6
  expect not are_at_most(lives, 5)
}
