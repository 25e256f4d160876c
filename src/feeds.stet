// Streams the trace files, and merges their events in order of time. Memory use doesn't depend on
// how long the traces are.
import cli
import io
import ./trace { Event, Parser }
import ./units { Memory, Time }

// This is more than the longest line, so a block always has a whole one.
const block_bytes = 2 * trace.max_line_bytes

pub data BadTrace { message: Text }

type Feed {
  file_name: Text,
  reader: io.Reader,
  is_read: Bool = false,
  parser: Parser = Parser(),
  events: List<Event> = [],
  next: Size = 0,
}

// Reads on until there's an event to play, or the file ends.
fn Feed.refill(edit self) {
  @events.clear()
  @next = 0
  while @events.is_empty() and not @is_read {
    @is_read = @reader.fill(block_bytes) < block_bytes
    used = @parser.parse(@reader.buffered(), @is_read, edit @events) catch bad {
      fail BadTrace { message: "{@file_name}:{bad.number}: {bad.problem.message}" }
    }

    @reader.skip(used)
  }
}

// The name that the trace gives, or else its file's, without the folder or the extension.
fn Feed.name(self) -> Text {
  if @parser.name is some(name) { return name }
  file = @file_name.cut_last('/').1 else @file_name[..]
  stem = file.cut_last('.').0
  if stem.is_empty() { file } else { stem }
}

pub type Feeds { feeds: List<Feed> }

// Reads each file as far as its first event, so that its settings are known.
pub fn Feeds.open(files: [cli.File]) -> Feeds {
  var feeds = List<Feed>(), names = Set<Text>()
  for file in files {
    var feed = Feed { file_name: file.text(), reader: io.reader(file.path()) }
    feed.refill()
    if feed.events.is_empty() {
      fail BadTrace { message: "{file.text()}: the trace has no events" }
    }

    name = feed.name()
    if names.has(name) {
      fail BadTrace { message: "{file.text()}: another trace is also named {name}" }
    }

    names.add(name)
    feeds.push(feed)
  }

  Feeds { feeds }
}

pub fn Feeds.names(self) -> List<Text> { @feeds.map(feed => feed.name()) }

pub fn Feeds.reserves(self, fallback: Memory) -> List<Memory> {
  @feeds.map(feed => feed.parser.reserve else fallback)
}

pub fn Feeds.start(self) -> Time {
  @feeds.map(feed => feed.events[0].time).min() else panic("there's at least one trace")
}

// Passes each event on with the position of its file. Of events at the same time, the earlier
// file's go first.
pub fn Feeds.for_each_event<E>(take self, handle: fn(Size, Event) fails E) {
  var feeds = take @feeds
  ended = Int.max_value()
  var next_times: List<Int> = feeds.map(feed => Int(feed.events[0].time))
  while next_times.find_min_by(time => time) is some(heap) and next_times[heap] != ended {
    edit feed = feeds[heap]
    handle(heap, feed.events[feed.next])
    feed.next += 1
    if feed.next == feed.events.size { feed.refill() }
    next_times[heap] = feed.events.get(feed.next)?.time else ended
  }
}
