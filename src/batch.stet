// Parses a piece from the middle of a trace, without knowing what came before it.
//
// The totals are counted from the start of the piece. Whether they're possible, as when something
// is freed, is checked later from their extremes, once the totals before the piece are known.
import ./block { Scratch }
import ./columns { Columns, Extremes, Row }
import ./lines { Lines }
import ./run { Run }
import ./trace { BadLine, Change, Event, Problem }
import ./units { max_bytes, max_traffic }

// After a block is refused, this many bytes are parsed a line at a time. That doubles for as long
// as blocks keep being refused.
const least_pause = 2048

pub type Batch {
  pub run: Run = Run {},
  extremes: Extremes = Extremes { peak_is_from: 0 },
  skipped_after: List<Size> = [],  // for each line that isn't an event, the row before it
  problem: Problem? = none,        // with the line after all of those
}

pub fn Batch.new() -> Batch { Batch {} }

// Parses into the rows from `free_row` on, as far as the first line that's certain to be bad.
pub fn Batch.parse(
  edit self,
  lines: Lines,
  edit columns: Columns,
  free_row: Size,
  edit scratch: Scratch,
) {
  @begin(edit columns, free_row)
  var at = lines.start, pause = least_pause
  while at < lines.end and @problem is none and is_possible(columns.get(@run.last)) {
    window = lines.buffer[at - block.lead_bytes..][..block.window_bytes]
    size = min(lines.end - at, block.max_text_bytes)
    (line_count, bytes) =
      block.parse(window, size, edit scratch, edit columns, @run.last, edit @extremes)
    @run.last += line_count
    at += bytes

    if bytes > pause { pause = least_pause }
    if size == block.max_text_bytes and bytes > size - least_pause { continue }
    at = @parse_singly(lines, edit columns, at, min(at + pause, lines.end))
    pause *= 2
  }
}

// Parses the lines that begin in this range, and returns where it stopped.
fn Batch.parse_singly(
  edit self,
  lines: Lines,
  edit columns: Columns,
  from: Size,
  to: Size,
) -> Size {
  first = @run.last
  var at = from
  while at < to {
    at = @parse_usual_lines(lines.buffer, edit columns, at, to, lines.end)
    row = columns.get(@run.last)
    if at >= to or not is_possible(row) { break }

    (line, after) = lines.buffer[at..lines.end].cut('\n')
    change = trace.parse_later_line(line, has_break: after is not none) catch problem {
      @problem = problem
      break
    }

    if change is some(event) {
      @push(edit columns, row_after(row, event))
    } else {
      @skipped_after.push(@run.last)
    }

    at += line.size + 1
  }

  @extremes.include(columns, first, @run.last)
  at
}

fn Batch.begin(edit self, edit columns: Columns, free_row: Size) {
  // The first event is in a row that's a multiple of 8, so that vectors don't straddle cache lines.
  before = free_row | 7
  columns.reserve(before + 1)
  columns.set(before, Row {})
  (@run.before, @run.last) = (before, before)
  @extremes = Extremes { peak_is_from: before }
  @skipped_after.clear()
  @problem = none
}

// Parses events for as long as they're written with single spaces, and returns where it stopped.
simd fn Batch.parse_usual_lines(
  edit self,
  buffer: [u8],
  edit columns: Columns,
  from: Size,
  to: Size,
  end: Size,
) -> Size {
  var at = from, row = columns.get(@run.last)
  while at < to and is_possible(row) {
    (change, size) = trace.usual_change(buffer[at..at + trace.usual_line_lookahead]) else break
    if size > end - at { break }
    row = row_after(row, change)
    @push(edit columns, row)
    at += size
  }

  at
}

inline fn Batch.push(edit self, edit columns: Columns, row: Row) {
  @run.last += 1
  columns.reserve(@run.last + 1)
  columns.set(@run.last, row)
}

inline fn row_after(before: Row, change: Change) -> Row {
  sign = 1 - 2 * Int(change.is_free)
  Row {
    time: change.time,
    live: before.live + sign * change.bytes,
    objects: before.objects + sign * change.objects,
    allocated: before.allocated + max(sign * change.bytes, 0),
  }
}

// Whether the totals could be valid after some earlier trace. Stopping when they can't keeps them
// from overflowing.
inline fn is_possible(row: Row) -> Bool {
  -max_bytes <= row.live <= max_bytes
    and -max_bytes <= row.objects <= max_bytes
    and row.allocated <= max_traffic
}

pub fn Batch.line_count(self) -> Size { @run.count() + @skipped_after.size }

// Makes the batch continue from this event. If a line is bad, it keeps only the events before that,
// and returns the line, numbered from the start of the batch.
pub fn Batch.follow(edit self, columns: Columns, previous: Event) -> BadLine? {
  @run.origin = previous.usage
  if not @is_valid_after(columns, previous)
      and @first_impossible_row(columns, previous) is some((row, problem)) {
    @run.last = row - 1
    @skipped_after.retain(earlier_row => earlier_row < row)
    @extremes = Extremes { peak_is_from: @run.before }
    @extremes.include(columns, @run.before, @run.last)
    @problem = problem
  }

  @run.find_peak(columns, @extremes.highest_live, from: @extremes.peak_is_from)
  @problem.map(problem => BadLine { number: @line_count() + 1, problem })
}

fn Batch.is_valid_after(self, columns: Columns, previous: Event) -> Bool {
  usage = previous.usage
  @extremes.is_in_order
    and (@run.count() == 0 or columns.times[@run.before + 1] >= previous.time)
    and @extremes.lowest_objects >= -usage.objects
    and @extremes.lowest_surplus >= usage.objects - usage.live
    and @extremes.highest_live <= max_bytes - usage.live
    and columns.allocated[@run.last] <= max_traffic - usage.allocated
}

fn Batch.first_impossible_row(self, columns: Columns, previous: Event) -> (Size, Problem)? {
  var event = previous
  for at in @run.before + 1..=@run.last {
    (before, row) = (columns.get(at - 1), columns.get(at))
    (bytes, objects) = (row.live - before.live, row.objects - before.objects)
    is_free = bytes < 0 or objects < 0
    change = Change { time: row.time, is_free, bytes: bytes.abs(), objects: objects.abs() }
    event = event.after(change) catch problem { return (at, problem) }
  }

  none
}
