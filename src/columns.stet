// Events are stored with a list for each field, so that one field can be searched with vectors.

// An event's time, and its heap's running totals afterward. The totals are counted from some
// earlier point of the trace, so they may be negative.
pub data Row { time: Int = 0, live: Int = 0, objects: Int = 0, allocated: Int = 0 }

// The four lists have the same size.
pub data Columns {
  times: List<Int> = [],
  lives: List<Int> = [],
  objects: List<Int> = [],
  allocated: List<Int> = [],
}

// Rows that are never used take up no memory.
pub fn Columns.with_capacity(row_count: Size) -> Columns {
  var columns = Columns {}
  columns.times.reserve(row_count)
  columns.lives.reserve(row_count)
  columns.objects.reserve(row_count)
  columns.allocated.reserve(row_count)
  columns
}

// Makes sure that there are at least this many rows.
pub inline fn Columns.reserve(edit self, row_count: Size) {
  if row_count > @times.size { @grow_to(row_count + row_count / 64) }
}

fn Columns.grow_to(edit self, row_count: Size) {
  @times.grow_to(row_count, 0)
  @lives.grow_to(row_count, 0)
  @objects.grow_to(row_count, 0)
  @allocated.grow_to(row_count, 0)
}

pub inline fn Columns.get(self, at: Size) -> Row {
  Row { time: @times[at], live: @lives[at], objects: @objects[at], allocated: @allocated[at] }
}

pub inline fn Columns.set(edit self, at: Size, row: Row) {
  @times[at] = row.time
  @lives[at] = row.live
  @objects[at] = row.objects
  @allocated[at] = row.allocated
}

// Copies rows from other columns, and adds `shift` to each.
pub simd fn Columns.copy_rows(
  edit self,
  to: Size,
  source: Columns,
  from: Size,
  count: Size,
  shift: Row,
) {
  @reserve(to + count)
  copy_shifted(edit @times[to..to + count], source.times[from..], shift.time)
  copy_shifted(edit @lives[to..to + count], source.lives[from..], shift.live)
  copy_shifted(edit @objects[to..to + count], source.objects[from..], shift.objects)
  copy_shifted(edit @allocated[to..to + count], source.allocated[from..], shift.allocated)
}

pub fn Columns.move_rows(edit self, to: Size, from: Size, count: Size) {
  @reserve(to + count)
  @times.copy_items(from, to, count)
  @lives.copy_items(from, to, count)
  @objects.copy_items(from, to, count)
  @allocated.copy_items(from, to, count)
}

inline fn copy_shifted(edit to: [Int], from: [Int], shift: Int) {
  require from.size >= to.size

  for at in 0..to.size { to[at] = from[at] + shift }
}

// What has to be known of some rows, to check them once their totals' starting point is known too.
// The totals have to keep 0 <= objects <= live <= max_bytes, so there's one for each comparison.
pub data Extremes {
  lowest_objects: Int = 0,
  lowest_surplus: Int = 0,  // of live bytes over live objects
  highest_live: Int = 0,
  is_in_order: Bool = true,
  peak_is_from: Size,  // a row that's at or shortly before the first with the highest live size
}

// Takes in the rows after `first`, up to `last`.
pub simd fn Extremes.include(edit self, columns: Columns, first: Size, last: Size) {
  (times, lives) = (columns.times[first..=last], columns.lives[first..=last])
  objects = columns.objects[first..=last]
  var found = copy self, steps_back = 0
  for at in 1..times.size {
    found.lowest_objects = min(found.lowest_objects, objects[at])
    found.lowest_surplus = min(found.lowest_surplus, lives[at] - objects[at])
    found.highest_live = max(found.highest_live, lives[at])
    steps_back |= Int(times[at] < times[at - 1])
  }

  if found.highest_live > @highest_live { found.peak_is_from = first }
  self = Extremes { ..found, is_in_order: @is_in_order and steps_back == 0 }
}
