// Parses a piece from the middle of a trace, without knowing what came before it.
//
// The totals are counted from the start of the piece. Whether they're possible, as when something
// is freed, is checked later from their extremes, once the totals before the piece are known.
import ./columns { Columns, Row }
import ./lines { Lines }
import ./run { Run }
import ./trace { BadLine, Change, Event, Problem }
import ./units { max_bytes, max_traffic }

// A batch has a spare row in front for this many bytes of its text. See `Run.join`.
const bytes_per_spare_row = 512

data Extremes {
  lowest_live: Int = 0,
  highest_live: Int = 0,
  lowest_objects: Int = 0,
  highest_objects: Int = 0,
  is_in_order: Bool = true,
}

// One batch is used for piece after piece, to keep its memory.
pub type Batch {
  pub run: Run = Run(),
  extremes: Extremes = Extremes {},
  skipped_after: List<Size> = [],  // for each line that isn't an event, the row before it
  problem: Problem? = none,        // with the line after all of those
}

pub fn Batch.new() -> Batch { Batch {} }

// Parses as far as the first line that's certain to be bad.
pub fn Batch.parse(edit self, lines: Lines) {
  @begin(lines.text().size)
  var at = lines.start
  while at < lines.end {
    at = @parse_usual_lines(lines, at)
    if at == lines.end or not @is_possible() { break }

    line = lines.buffer[at..lines.end].cut('\n').0
    change = trace.parse_later_line(line) catch problem {
      @problem = problem
      break
    }

    if change is some(event) { @push(event) } else { @skipped_after.push(@run.last) }
    at += line.size + 1
  }

  @extremes = extremes_of(@run.columns, @run.played, @run.last)
}

fn Batch.begin(edit self, text_bytes: Size) {
  // Memory that was needed for a far larger piece is given back.
  if @run.columns.capacity() > text_bytes + 64 { @run.columns = Columns {} }

  first = text_bytes / bytes_per_spare_row
  @run.columns.reserve(first + 1)
  @run.columns.set(first, Row {})
  (@run.played, @run.last) = (first, first)
  @skipped_after.clear()
  @problem = none
}

// Parses events for as long as they're written with single spaces, and returns where it stopped.
fn Batch.parse_usual_lines(edit self, lines: Lines, from: Size) -> Size {
  var at = from
  while at < lines.end and @is_possible() {
    (change, size) =
      trace.usual_change(lines.buffer[at..at + trace.usual_line_lookahead]) else break
    if size > lines.end - at { break }
    @push(change)
    at += size
  }

  at
}

inline fn Batch.push(edit self, change: Change) {
  before = @run.columns.get(@run.last)
  sign = if change.is_free { -1 } else { 1 }
  @run.last += 1
  @run.columns.reserve(@run.last + 1)
  @run.columns.set(@run.last, Row {
    time: change.time,
    live: before.live + sign * change.bytes,
    objects: before.objects + sign * change.objects,
    allocated: before.allocated + (if change.is_free { 0 } else { change.bytes }),
  })
}

// Whether the totals could be valid after some earlier trace. Stopping when they can't keeps them
// from overflowing.
inline fn Batch.is_possible(self) -> Bool {
  row = @run.columns.get(@run.last)
  (row.live.abs() <= max_bytes) & (row.objects.abs() <= max_bytes) & (row.allocated <= max_traffic)
}

simd fn extremes_of(columns: Columns, first: Size, last: Size) -> Extremes {
  (times, lives) = (columns.times[first..=last], columns.lives[first..=last])
  objects = columns.objects[first..=last]
  var found = Extremes {}, steps_back = 0
  for at in 1..times.size {
    found.lowest_live = min(found.lowest_live, lives[at])
    found.highest_live = max(found.highest_live, lives[at])
    found.lowest_objects = min(found.lowest_objects, objects[at])
    found.highest_objects = max(found.highest_objects, objects[at])
    steps_back |= Int(times[at] < times[at - 1])
  }

  Extremes { ..found, is_in_order: steps_back == 0 }
}

pub fn Batch.line_count(self) -> Size { @run.waiting_count() + @skipped_after.size }

// Makes the batch continue from this event. If a line is bad, it keeps only the events before that,
// and returns the line, numbered from the start of the batch.
pub fn Batch.follow(edit self, previous: Event) -> BadLine? {
  @run.origin = previous.usage
  if not @is_valid_after(previous) and @first_impossible_row(previous) is some((row, problem)) {
    @run.last = row - 1
    @skipped_after.retain(earlier_row => earlier_row < row)
    @extremes = extremes_of(@run.columns, @run.played, @run.last)
    @problem = problem
  }

  @run.find_peak(@extremes.highest_live)
  @problem.map(problem => BadLine { number: @line_count() + 1, problem })
}

fn Batch.is_valid_after(self, previous: Event) -> Bool {
  usage = previous.usage
  @extremes.is_in_order
    and (@run.waiting_count() == 0 or @run.next_time() >= previous.time)
    and @extremes.lowest_live >= -usage.live
    and @extremes.lowest_objects >= -usage.objects
    and @extremes.highest_live <= max_bytes - usage.live
    and @extremes.highest_objects <= max_bytes - usage.objects
    and @run.columns.allocated[@run.last] <= max_traffic - usage.allocated
}

fn Batch.first_impossible_row(self, previous: Event) -> (Size, Problem)? {
  var event = previous
  for at in @run.played + 1..=@run.last {
    (before, row) = (@run.columns.get(at - 1), @run.columns.get(at))
    (bytes, objects) = (row.live - before.live, row.objects - before.objects)
    is_free = bytes < 0 or objects < 0
    change = Change { time: row.time, is_free, bytes: bytes.abs(), objects: objects.abs() }
    event = event.after(change) catch problem { return (at, problem) }
  }

  none
}
