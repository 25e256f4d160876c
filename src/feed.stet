// How far one trace has been read, and its events that are waiting to be played.
import ./batch { Batch }
import ./input { Input, Stream }
import ./lines { Lines }
import ./run { Run }
import ./schedule { Outlook }
import ./trace { BadLine, Event, Parser }

// The start of a trace is read in pieces of this size.
const opening_piece_bytes = 32 * 1024

pub data BadTrace { message: Text }

// What's known once the pieces up to some offset have been put together.
pub type Progress {
  pub run: Run,
  pub readonly offset: Size,
  pub readonly bad_line: BadLine? = none,  // which comes right after the run's last event
  line_count: Int,
  bytes_per_millisecond: F64 = 1.0,
}

// Adds the next piece, which ends at this offset. Its events may stay in the batch (`Run.join`).
pub fn Progress.add(edit self, edit batch: Batch, offset: Size) {
  if @bad_line is not none {
    batch.run.clear()
    return
  }

  previous = Event { time: @run.last_time(), usage: @run.usage(@run.last) }
  @bad_line = batch.follow(previous).map(bad => BadLine { ..bad, number: @line_count + bad.number })
  @line_count += batch.line_count()
  @bytes_per_millisecond =
    F64(offset - @offset) / F64(max(batch.run.last_time() - previous.time, 1))
  @offset = offset
  @run.join(edit batch.run)
}

// A range of a trace's bytes. A stream's lines come with it, since it can only be read in order.
pub data Piece { from: Size, to: Size, lines: Lines? }

pub type Feed {
  pub readonly parser: Parser = Parser(),  // of the lines up to the first event
  pub progress: Progress,
  planned_to: Size = 0,
  size: Size?,  // none until a stream has ended
  stream: Stream?,
}

pub fn Feed.new(input: Input) -> Feed {
  var stream = if input.size is none { some(Stream()) } else { none }
  if edit stream is some(opened) { opened.fill(input, 1) }
  Feed { progress: Progress { run: Run(), offset: 0, line_count: 0 }, size: input.size, stream }
}

pub fn bad_trace(input: Input, bad: BadLine) -> BadTrace {
  BadTrace { message: "{input.name}:{bad.number}: {bad.problem.message}" }
}

// Reads as far as the first event, if there is one, so that the settings are known.
pub fn Feed.read_settings(edit self, input: Input) {
  var lines = Lines()
  while not @ends_by(@planned_to) {
    if edit @stream is some(stream) { stream.forget_before(@planned_to) }
    @read_lines(input, edit lines, @planned_to, @planned_to + 4096)
    var rest = lines.text()
    while not rest.is_empty() {
      (line, after) = rest.cut('\n')
      rest = after else rest[rest.size..]
      @planned_to += line.size + 1
      found = @parser.parse_line(line) catch bad { fail bad_trace(input, bad) }
      if found is some(event) {
        @progress = Progress { run: Run(), offset: @planned_to, line_count: @parser.line_count }
        @progress.run.push(event)
        return
      }
    }
  }
}

// Looks for a bad line before this offset, and learns how dense the trace is. It keeps no events.
pub fn Feed.look_ahead(edit self, input: Input, end: Size) {
  var trial = copy @progress, lines = Lines(), batch = Batch()
  while trial.offset < end and not @ends_by(trial.offset) {
    to = min(trial.offset + opening_piece_bytes, end)
    @read_lines(input, edit lines, trial.offset, to)
    batch.parse(lines)
    trial.add(edit batch, to)
    if trial.bad_line is some(bad) { fail bad_trace(input, bad) }
    trial.run.split(edit batch.run, latest_time: Int.max_value())
  }

  @progress.bytes_per_millisecond = F64(max(trial.offset - @progress.offset, 1))
    / F64(max(trial.run.last_time() - @progress.run.last_time(), 1))
}

fn Feed.read_lines(edit self, input: Input, edit lines: Lines, from: Size, to: Size) {
  if edit @stream is some(stream) {
    stream.read_lines(input, edit lines, from, to)
    @size = stream.size()
  } else {
    input.read_lines(edit lines, from, to)
  }
}

fn Feed.ends_by(self, offset: Size) -> Bool { @size is some(size) and size <= offset }

// Whether all of its events have been parsed.
pub fn Feed.has_ended(self) -> Bool { @progress.bad_line is none and @ends_by(@progress.offset) }

// Returns none if there's nothing more to plan. Times are counted from `now`, to keep them precise.
pub fn Feed.outlook(self, heap: Size, now: Int) -> Outlook? {
  if @progress.bad_line is not none or @ends_by(@planned_to) { return none }
  density = @progress.bytes_per_millisecond
  time = F64(@progress.run.last_time() - now) + F64(@planned_to - @progress.offset) / density
  Outlook { heap, time, bytes_per_millisecond: density }
}

pub fn Feed.next_piece(edit self, input: Input, bytes: Size) -> Piece {
  var piece = Piece { from: @planned_to, to: @planned_to + bytes, lines: none }
  if @size is some(size) { piece.to = min(piece.to, size) }
  @planned_to = piece.to
  if edit @stream is some(stream) {
    stream.forget_before(piece.from)
    var lines = Lines()
    @read_lines(input, edit lines, piece.from, piece.to)
    piece.lines = lines
  }

  piece
}
