// What every trace has while it's read: its source, and its events that are waiting to be played.
//
// Its first event says which kind of trace it is. From there on, a `Splitter` reads `alloc` and
// `free` lines into the feed, or a `Sampler` reads samples.
import ./backlog { Backlog }
import ./input { Input, Source }
import ./lines { Lines }
import ./trace { BadLine, Event, Parser }
import ./units { Memory, Time }

// The start of a trace is checked for bad lines in pieces of this size.
pub const opening_piece_bytes = 16 * 1024

pub data BadTrace { message: Text }

pub fn bad_trace(input: Input, bad: BadLine) -> BadTrace {
  BadTrace { message: "{input.name}:{bad.number}: {bad.problem.message}" }
}

// A trace's first event, the parser that has just read it, and the offset where its line ends.
pub data Opening { first: Event, parser: Parser, offset: Size }

// Returns none if the trace has no events.
pub fn Opening.read(input: Input, edit source: Source) -> Opening? {
  var parser = Parser(), lines = Lines(), offset: Size = 0
  while not source.ends_by(offset) {
    source.forget_before(offset)
    source.read_lines(input, edit lines, offset, offset + 4096)
    var at: Size = 0
    found = parser.next_event(lines.text(), edit at) catch bad { fail bad_trace(input, bad) }
    offset += at
    if found is some(first) { return Opening { first, parser, offset } }
  }

  none
}

pub data Progress {
  backlog: Backlog,
  last_time: Time,
  bad_line: BadLine? = none,  // which comes right after the backlog's last event
  has_ended: Bool = false,    // whether all of the trace's events have been read
}

pub fn Progress.new(first: Event) -> Progress {
  Progress { backlog: Backlog(first), last_time: first.time }
}

pub type Feed {
  pub readonly reserve: Memory?,  // if the trace sets one
  pub readonly initial_live: Memory,
  pub source: Source,
  pub progress: Progress,
}

pub fn Feed.new(opening: Opening, take source: Source) -> Feed {
  initial_live = if opening.parser.is_sampled() { opening.first.usage.live } else { 0 }
  Feed { reserve: opening.parser.reserve, initial_live, source, progress: Progress(opening.first) }
}
