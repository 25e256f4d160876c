// A run of one heap's events, in some columns that are kept elsewhere and may hold other runs too.
import ./collector { Usage }
import ./columns { Columns, Row }
import ./trace { Event }
import ./window { Window }

// The events are in the rows after `before`, up to `last`. The row `before` has the one ahead of
// them.
pub data Run {
  before: Size = 0,
  last: Size = 0,
  origin: Usage = Usage {},  // what the rows' totals are counted from
  peak: Usage = Usage {},    // when the most was first alive, in those rows or some before them
}

pub fn Run.count(self) -> Size { @last - @before }

pub fn Run.clear(edit self) { @before = @last }

pub fn Run.event(self, columns: Columns, at: Size) -> Event {
  row = columns.get(at)
  usage = Usage {
    live: @origin.live + row.live,
    objects: @origin.objects + row.objects,
    allocated: @origin.allocated + row.allocated,
  }

  Event { time: row.time, usage }
}

// How many of the events are no later than this time.
pub fn Run.count_up_to(self, columns: Columns, latest_time: Int) -> Size {
  columns.times[@before + 1..@last + 1].partition_point(time => time <= latest_time)
}

pub fn Run.window(self, columns: Columns) -> Window {
  from columns

  Window(
    times: columns.times[@before..=@last],
    allocated: columns.allocated[@before..=@last],
    lives: columns.lives[@before..=@last],
    objects: columns.objects[@before..=@last],
    origin: @origin,
    peak: @peak,
  )
}

// Sets the peak to the first row with this live size, which is at `from` or after it.
pub simd fn Run.find_peak(edit self, columns: Columns, highest_live: Int, from: Size) {
  at = from + (columns.lives[from..=@last].find(highest_live) else panic("it's in one of the rows"))
  @peak = Usage {
    live: @origin.live + highest_live,
    objects: @origin.objects + columns.objects[at],
    allocated: @origin.allocated + columns.allocated[at],
  }
}

// Copies the run into other columns, from this row on.
pub fn Run.copy_to(self, columns: Columns, edit target: Columns, before: Size) -> Run {
  var copied = Run { before, last: before + @count(), origin: @origin }
  target.copy_rows(to: before, columns, from: @before, count: @count() + 1, shift: Row {})
  highest_live = columns.lives[@before..=@last].max() else panic("there's always the row before")
  copied.find_peak(target, highest_live, from: before)
  copied
}
