// Events are stored with a list for each field, so that one field can be searched with vectors.

// An event's time, and its heap's running totals afterward. The totals are counted from some
// earlier point of the trace, so they may be negative.
pub data Row { time: Int = 0, live: Int = 0, objects: Int = 0, allocated: Int = 0 }

// The four lists have the same size.
pub data Columns {
  times: List<Int> = [],
  lives: List<Int> = [],
  objects: List<Int> = [],
  allocated: List<Int> = [],
}

pub fn Columns.capacity(self) -> Size { @times.size }

// Makes room for this many rows, and an eighth more, so that it seldom has to grow again.
pub inline fn Columns.reserve(edit self, row_count: Size) {
  if row_count > @capacity() { @grow_to(row_count + row_count / 8) }
}

fn Columns.grow_to(edit self, row_count: Size) {
  @times.grow_to(row_count, 0)
  @lives.grow_to(row_count, 0)
  @objects.grow_to(row_count, 0)
  @allocated.grow_to(row_count, 0)
}

pub inline fn Columns.get(self, at: Size) -> Row {
  Row { time: @times[at], live: @lives[at], objects: @objects[at], allocated: @allocated[at] }
}

pub inline fn Columns.set(edit self, at: Size, row: Row) {
  @times[at] = row.time
  @lives[at] = row.live
  @objects[at] = row.objects
  @allocated[at] = row.allocated
}

// What has to be known of some rows, to check them once their totals' starting point is known too.
pub data Extremes {
  lowest_live: Int = 0,
  highest_live: Int = 0,
  lowest_objects: Int = 0,
  highest_objects: Int = 0,
  is_in_order: Bool = true,
}

// Takes in the rows after `first`, up to `last`.
pub simd fn Extremes.include(edit self, columns: Columns, first: Size, last: Size) {
  (times, lives) = (columns.times[first..=last], columns.lives[first..=last])
  objects = columns.objects[first..=last]
  var found = copy self, steps_back = 0
  for at in 1..times.size {
    found.lowest_live = min(found.lowest_live, lives[at])
    found.highest_live = max(found.highest_live, lives[at])
    found.lowest_objects = min(found.lowest_objects, objects[at])
    found.highest_objects = max(found.highest_objects, objects[at])
    steps_back |= Int(times[at] < times[at - 1])
  }

  self = Extremes { ..found, is_in_order: @is_in_order and steps_back == 0 }
}
