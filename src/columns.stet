// Events are stored with a list for each field, so that one field can be searched with vectors.

// An event's time, and its heap's running totals afterward. The totals are counted from some
// earlier point of the trace, so they may be negative.
pub data Row { time: Int = 0, live: Int = 0, objects: Int = 0, allocated: Int = 0 }

// The four lists have the same size.
pub data Columns {
  times: List<Int> = [],
  lives: List<Int> = [],
  objects: List<Int> = [],
  allocated: List<Int> = [],
}

pub fn Columns.capacity(self) -> Size { @times.size }

// Makes room for this many rows, and an eighth more, so that it seldom has to grow again.
pub inline fn Columns.reserve(edit self, row_count: Size) {
  if row_count > @capacity() { @grow_to(row_count + row_count / 8) }
}

fn Columns.grow_to(edit self, row_count: Size) {
  @times.grow_to(row_count, 0)
  @lives.grow_to(row_count, 0)
  @objects.grow_to(row_count, 0)
  @allocated.grow_to(row_count, 0)
}

pub inline fn Columns.get(self, at: Size) -> Row {
  Row { time: @times[at], live: @lives[at], objects: @objects[at], allocated: @allocated[at] }
}

pub inline fn Columns.set(edit self, at: Size, row: Row) {
  @times[at] = row.time
  @lives[at] = row.live
  @objects[at] = row.objects
  @allocated[at] = row.allocated
}
