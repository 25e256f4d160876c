// Reads a trace of `alloc` and `free` lines. It splits the bytes into pieces that any core can
// parse, and then joins those in order.
import ./batch { Batch }
import ./block { Scratch }
import ./columns { Columns }
import ./feed { Feed, Opening, Progress, bad_trace, opening_piece_bytes }
import ./input { Input, Source }
import ./lines { Lines }
import ./schedule { Outlook }
import ./trace { BadLine }

// A range of a trace's bytes. A stream's lines come with it, since it can only be read in order.
pub data Piece { from: Size, to: Size, backlog_count: Size, lines: Lines? }

pub type Splitter {
  planned_to: Size,
  joined_to: Size,
  line_count: Int,  // as far as that
  bytes_per_millisecond: F64 = 1.0,
}

// Fails if a bad line begins before `checked_to`. That look ahead keeps no events, but shows how
// dense the trace begins.
pub fn Splitter.open(
  opening: Opening,
  input: Input,
  edit source: Source,
  checked_to: Size,
) -> Splitter {
  start = opening.offset
  var splitter = Splitter {
    planned_to: start,
    joined_to: start,
    line_count: opening.parser.line_count,
  }

  var trial = copy splitter, progress = Progress(opening.first)
  var lines = Lines.with_capacity(opening_piece_bytes), batch = Batch()
  var columns = Columns {}, scratch = Scratch()
  while trial.joined_to < checked_to and not source.ends_by(trial.joined_to) {
    from = trial.joined_to
    to = min(from + opening_piece_bytes, checked_to)
    source.read_lines(input, edit lines, from, to)
    batch.parse(lines, edit columns, free_row: progress.backlog.count(), edit scratch)
    trial.join(edit progress, edit batch, columns, to)
    if progress.bad_line is some(bad) { fail bad_trace(input, bad) }
    progress.backlog.exchange(
      edit batch.run,
      edit columns,
      free_row: 0,
      latest_time: Int.max_value(),
    )
    if from == start { splitter.bytes_per_millisecond = trial.bytes_per_millisecond }
  }

  splitter
}

// Returns none if there's nothing more to plan. Times are counted from `now`, to keep them precise.
pub fn Splitter.outlook(self, feed: Feed, heap: Size, now: Int) -> Outlook? {
  if feed.progress.bad_line is not none or feed.source.ends_by(@planned_to) { return none }
  density = @bytes_per_millisecond
  time = F64(feed.progress.last_time - now) + F64(@planned_to - @joined_to) / density
  Outlook { heap, time, bytes_per_millisecond: density }
}

pub fn Splitter.next_piece(edit self, input: Input, edit feed: Feed, bytes: Size) -> Piece {
  var piece = Piece {
    from: @planned_to,
    to: @planned_to + bytes,
    backlog_count: feed.progress.backlog.count(),
    lines: none,
  }

  if feed.source.size() is some(size) { piece.to = min(piece.to, size) }
  @planned_to = piece.to
  if feed.source is :stream(_) {
    var lines = Lines()
    feed.source.forget_before(piece.from)
    feed.source.read_lines(input, edit lines, piece.from, piece.to)
    piece.lines = lines
  }

  piece
}

// Takes a job's piece of this trace, if it has one, which has been parsed into the batch.
pub fn Splitter.advance(
  edit self,
  edit feed: Feed,
  parsed: Piece?,
  edit batch: Batch,
  columns: Columns,
) {
  if parsed is some(piece) and feed.progress.bad_line is none {
    @join(edit feed.progress, edit batch, columns, piece.to)
  } else {
    batch.run.clear()
  }

  feed.progress.has_ended = feed.progress.bad_line is none and feed.source.ends_by(@joined_to)
}

// Adds the next piece, which ends at this offset. Its events have to go through the backlog before
// another is added.
fn Splitter.join(
  edit self,
  edit progress: Progress,
  edit batch: Batch,
  columns: Columns,
  to: Size,
) {
  previous = progress.backlog.last_event()
  bad_line = batch.follow(columns, previous)
  progress.bad_line = bad_line.map(bad => BadLine { ..bad, number: @line_count + bad.number })
  @line_count += batch.line_count()

  progress.last_time = max(previous.time, columns.times[batch.run.last])
  @bytes_per_millisecond = F64(to - @joined_to) / F64(max(progress.last_time - previous.time, 1))
  @joined_to = to
}
