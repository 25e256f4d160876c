// Streams the traces a job at a time, and lines their events up by time. Memory use doesn't depend
// on how long the traces are.
import ./feed { BadTrace, Feed, bad_trace }
import ./input { Input }
import ./job { Job }
import ./schedule { Outlook }
import ./units { Memory, Time }
import ./window { Turn }

// How many bytes are read at once. No answer depends on the first two.
pub data Sizes {
  job: Size = 256 * 1024,
  least_piece: Size = 4096,

  // A bad line this near the start of a trace is reported before anything is played.
  checked_first: Size = 512 * 1024,
}

// A trace isn't read any further while more than a job's worth of its events are waiting.
const bytes_per_event = 16

pub type Feeds { feeds: List<Feed>, pub readonly names: List<Text>, sizes: Sizes }

pub fn Feeds.open(inputs: [Input], sizes: Sizes) -> Feeds {
  var feeds = inputs.map(input => Feed(input))
  for heap, edit feed in feeds {
    feed.read_settings(inputs[heap])
    if feed.progress.run.waiting_count() > 0 { feed.look_ahead(inputs[heap], sizes.checked_first) }
  }

  var names = Set<Text>()
  for heap, feed in feeds {
    file_name = inputs[heap].name
    if feed.progress.run.waiting_count() == 0 {
      fail BadTrace { message: "{file_name}: the trace has no events" }
    }

    name = feed.parser.name else stem_of(file_name)
    if names.has(name) {
      fail BadTrace { message: "{file_name}: another trace is also named {name}" }
    }

    names.add(name)
  }

  Feeds { feeds, names: names.keys(), sizes }
}

// A file's name, without the folder or the extension.
fn stem_of(file_name: Str) -> Text {
  file = file_name.cut_last('/').1 else file_name
  stem = file.cut_last('.').0
  if stem.is_empty() { file } else { stem }
}

pub fn Feeds.reserves(self, fallback: Memory) -> List<Memory> {
  @feeds.map(feed => feed.parser.reserve else fallback)
}

// The time of the first event. Nothing may have been played yet.
pub fn Feeds.start(self) -> Time {
  @feeds.map(feed => feed.progress.run.next_time()).min() else panic("there's at least one trace")
}

// Gives the job the next piece of each trace that's due.
pub fn Feeds.plan(edit self, inputs: [Input], edit job: Job) {
  now = @feeds.map(feed => feed.progress.run.last_time()).min() else return
  var outlooks = List<Outlook>()
  for heap, feed in @feeds {
    if feed.progress.run.waiting_count() > max(@sizes.job / bytes_per_event, 1) { continue }
    if feed.outlook(heap, now) is some(outlook) { outlooks.push(outlook) }
  }

  for share in schedule.shares(outlooks, @sizes.job, @sizes.least_piece) {
    job.pieces[share.heap] = @feeds[share.heap].next_piece(inputs[share.heap], share.bytes)
  }
}

// Whether more events follow those of a job.
pub type Sequel = more | end | bad_line(BadTrace)

// Takes the job's events, and gives it back all that no unread one could come before. Jobs have to
// come in the order that they were planned.
pub fn Feeds.line_up(edit self, inputs: [Input], edit job: Job) -> Sequel {
  var horizon = Turn { time: Int.max_value(), heap: 0 }
  for heap, edit feed in @feeds {
    edit batch = job.batches[heap]
    if job.pieces[heap].take() is some(piece) {
      feed.progress.add(edit batch, piece.to)
    } else {
      batch.run.clear()
    }

    time = if batch.run.waiting_count() > 0 {
      batch.run.last_time()
    } else {
      feed.progress.run.last_time()
    }

    if not feed.has_ended() and time < horizon.time { horizon = Turn { time, heap } }
  }

  for heap, edit feed in @feeds {
    feed.progress.run.split(edit job.batches[heap].run, horizon.latest_time(heap))
  }

  if horizon.time == Int.max_value() { return :end }
  bad = @feeds[horizon.heap].progress.bad_line else return :more
  :bad_line(bad_trace(inputs[horizon.heap], bad))
}
