// Streams the trace files, and merges their events in order of time. Memory use doesn't depend on
// how long the traces are.
import cli
import io
import ./run { Run }
import ./trace { Event, Parser }
import ./units { Memory, Time }
import ./window { Turn, Window }

// This is more than the longest line, so a block always has a whole one.
const block_bytes = 8 * trace.max_line_bytes

// When one feed runs out, all that have fewer events than this are topped up with it, so that
// there's parsing for several cores.
const low_event_count = 16_384

pub data BadTrace { message: Text }

// One trace's events that are parsed and not yet played.
type Feed {
  file_name: Text,
  parser: Parser = Parser(),
  run: Run = Run(),
  is_parsed: Bool = false,  // to the end of the file
  bytes_used: Size = 0,     // of the reader's buffer
}

fn Feed.is_low(self) -> Bool { not @is_parsed and @run.waiting_count() < low_event_count }

fn Feed.parse(edit self, block: [u8]) {
  var events = List<Event>()
  @is_parsed = block.size < block_bytes
  @bytes_used = @parser.parse(block, @is_parsed, edit events) catch bad {
    fail BadTrace { message: "{@file_name}:{bad.number}: {bad.problem.message}" }
  }

  @run.keep_waiting_of(copy @run)
  for event in events { @run.push(event) }
}

// The name that the trace gives, or else its file's, without the folder or the extension.
fn Feed.name(self) -> Text {
  if @parser.name is some(name) { return name }
  file = @file_name.cut_last('/').1 else @file_name[..]
  stem = file.cut_last('.').0
  if stem.is_empty() { file } else { stem }
}

pub type Feeds { feeds: List<Feed>, readers: List<io.Reader> }

// Reads each file as far as its first event, so that its settings are known.
pub fn Feeds.open(files: [cli.File]) -> Feeds {
  var opened = Feeds {
    feeds: files.map(file => Feed { file_name: file.text() }),
    readers: files.map(file => io.reader(file.path())),
  }

  opened.refill()
  var names = Set<Text>()
  for feed in opened.feeds {
    if feed.run.waiting_count() == 0 {
      fail BadTrace { message: "{feed.file_name}: the trace has no events" }
    }

    name = feed.name()
    if names.has(name) {
      fail BadTrace { message: "{feed.file_name}: another trace is also named {name}" }
    }

    names.add(name)
  }

  opened
}

// Reads on until every feed has an event to play, or has ended.
fn Feeds.refill(edit self) {
  while @feeds.any(feed => feed.run.waiting_count() == 0 and not feed.is_parsed) {
    for i, edit feed in @feeds {
      if feed.is_low() {
        @readers[i].skip(feed.bytes_used)
        _ = @readers[i].fill(block_bytes)
      }
    }

    blocks = @readers.map(reader => reader.buffered())
    @feeds.parallel_each((i, edit feed) => if feed.is_low() { feed.parse(blocks[i]) })
  }
}

pub fn Feeds.names(self) -> List<Text> { @feeds.map(feed => feed.name()) }

pub fn Feeds.reserves(self, fallback: Memory) -> List<Memory> {
  @feeds.map(feed => feed.parser.reserve else fallback)
}

pub fn Feeds.start(self) -> Time {
  @feeds.map(feed => feed.run.next_time()).min() else panic("there's at least one trace")
}

// Passes on the events a stretch at a time, as a window for each file.
pub fn Feeds.for_each_stretch<E>(take self, handle: fn([Window]) fails E) {
  while @feeds.any(feed => feed.run.waiting_count() > 0) {
    // An event that's still unread can't come before the last one that was read from its file.
    var horizon = Turn { time: Int.max_value(), heap: 0 }
    for heap, feed in @feeds {
      time = feed.run.last_time()
      if not feed.is_parsed and time < horizon.time { horizon = Turn { time, heap } }
    }

    windows =
      List.filled_by(@feeds.size, heap => @feeds[heap].run.window(horizon.latest_time(heap)))
    handle(windows)
    for heap, count in windows.map(window => window.last_row()) {
      @feeds[heap].run.mark_played(count)
    }

    @refill()
  }
}
