// How far one trace has been read, and its events that are waiting to be played.
import ./backlog { Backlog }
import ./batch { Batch }
import ./block { Scratch }
import ./columns { Columns }
import ./input { Input, Source }
import ./lines { Lines }
import ./sampler { Sampler }
import ./schedule { Outlook }
import ./trace { BadLine, Parser }
import ./units { Time }

// The start of a trace is read in pieces of this size.
const opening_piece_bytes = 16 * 1024

pub data BadTrace { message: Text }

// What's known once the pieces up to some offset have been put together.
pub type Progress {
  pub backlog: Backlog,
  pub readonly offset: Size,
  pub readonly last_time: Time,
  pub readonly bad_line: BadLine? = none,  // which comes right after the backlog's last event
  line_count: Int,
  bytes_per_millisecond: F64 = 1.0,
}

// Adds the next piece, which ends at this offset. Its events have to go through the backlog before
// another is added.
pub fn Progress.add(edit self, edit batch: Batch, columns: Columns, offset: Size) {
  if @bad_line is not none {
    batch.run.clear()
    return
  }

  previous = @backlog.last_event()
  bad_line = batch.follow(columns, previous)
  @bad_line = bad_line.map(bad => BadLine { ..bad, number: @line_count + bad.number })
  @line_count += batch.line_count()

  @last_time = max(previous.time, columns.times[batch.run.last])
  @bytes_per_millisecond = F64(offset - @offset) / F64(max(@last_time - previous.time, 1))
  @offset = offset
}

// A range of a trace's bytes. A stream's lines come with it, since it can only be read in order.
pub data Piece { from: Size, to: Size, backlog_count: Size, lines: Lines? }

pub type Feed {
  pub readonly settings: Parser,  // as it was after the first event
  pub progress: Progress,
  planned_to: Size,
  source: Source,
  pub readonly sampler: Sampler?,  // which takes the place of pieces, if the trace has samples
}

pub fn bad_trace(input: Input, bad: BadLine) -> BadTrace {
  BadTrace { message: "{input.name}:{bad.number}: {bad.problem.message}" }
}

// Reads as far as the first event, so that the settings are known. Returns none if there isn't one.
pub fn Feed.open(input: Input, take source: Source) -> Feed? {
  var parser = Parser(), lines = Lines(), offset: Size = 0
  while not source.ends_by(offset) {
    source.forget_before(offset)
    source.read_lines(input, edit lines, offset, offset + 4096)
    var at: Size = 0
    found = parser.next_event(lines.text(), edit at) catch bad { fail bad_trace(input, bad) }
    offset += at
    event = found else continue
    progress = Progress {
      backlog: Backlog(event),
      offset,
      last_time: event.time,
      line_count: parser.line_count,
    }

    sampler = if parser.is_sampled() { some(Sampler(parser, event, offset)) } else { none }
    return Feed { settings: parser, progress, planned_to: offset, source, sampler }
  }

  none
}

// Looks for a bad line before this offset, and learns how dense the trace begins. It keeps no
// events.
pub fn Feed.look_ahead(edit self, input: Input, end: Size) {
  if @sampler is some(sampler) {
    sampler.look_ahead(input, edit @source, end, opening_piece_bytes) catch BadLine(bad) {
      fail bad_trace(input, bad)
    }

    return
  }

  var trial = copy @progress, lines = Lines.with_capacity(opening_piece_bytes), batch = Batch()
  var columns = Columns {}, scratch = Scratch()
  while trial.offset < end and not @source.ends_by(trial.offset) {
    is_first_piece = trial.offset == @progress.offset
    to = min(trial.offset + opening_piece_bytes, end)
    @source.read_lines(input, edit lines, trial.offset, to)
    batch.parse(lines, edit columns, free_row: trial.backlog.count(), edit scratch)
    trial.add(edit batch, columns, to)
    if trial.bad_line is some(bad) { fail bad_trace(input, bad) }
    trial.backlog.exchange(edit batch.run, edit columns, free_row: 0, latest_time: Int.max_value())
    if is_first_piece {
      @progress.bytes_per_millisecond = trial.bytes_per_millisecond
    }
  }
}

// Gives a sampled trace this many more steps, if it has fewer than that waiting.
pub fn Feed.top_up(edit self, input: Input, step_count: Size, piece_bytes: Size) {
  edit sampler = @sampler else return
  edit backlog = @progress.backlog
  if backlog.count() >= step_count { return }
  backlog.compact()
  sampler.add_steps(input, edit @source, edit backlog, step_count, piece_bytes) catch BadLine(bad) {
    @progress.bad_line = bad
  }

  @progress.last_time = backlog.last_event().time
}

// Whether all of its events have been parsed.
pub fn Feed.has_ended(self) -> Bool {
  if @sampler is some(sampler) { return sampler.has_ended }
  @progress.bad_line is none and @source.ends_by(@progress.offset)
}

// Returns none if there's nothing more to plan. Times are counted from `now`, to keep them precise.
pub fn Feed.outlook(self, heap: Size, now: Int) -> Outlook? {
  if @sampler is not none { return none }
  if @progress.bad_line is not none or @source.ends_by(@planned_to) { return none }
  density = @progress.bytes_per_millisecond
  time = F64(@progress.last_time - now) + F64(@planned_to - @progress.offset) / density
  Outlook { heap, time, bytes_per_millisecond: density }
}

pub fn Feed.next_piece(edit self, input: Input, bytes: Size) -> Piece {
  var piece = Piece {
    from: @planned_to,
    to: @planned_to + bytes,
    backlog_count: @progress.backlog.count(),
    lines: none,
  }

  if @source.size() is some(size) { piece.to = min(piece.to, size) }
  @planned_to = piece.to
  if @source is :stream(_) {
    var lines = Lines()
    @source.forget_before(piece.from)
    @source.read_lines(input, edit lines, piece.from, piece.to)
    piece.lines = lines
  }

  piece
}
