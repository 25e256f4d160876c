// Streams the traces a job at a time, and lines their events up by time. Memory use doesn't depend
// on how long the traces are.
import ./feed { BadTrace, Feed, bad_trace }
import ./input { Input }
import ./job { Job }
import ./run { Run }
import ./schedule { Outlook }
import ./units { Memory, Time }
import ./window { Turn, Window }

// How many bytes are read at once. No answer depends on the first two.
pub data Sizes {
  job: Size = 256 * 1024,
  least_piece: Size = 4096,

  // A bad line this near the start of a trace is reported before anything is played.
  checked_first: Size = 512 * 1024,
}

// A trace isn't read any further while more than a job's worth of its events are waiting.
const bytes_per_event = 16

pub type Feeds { feeds: List<Feed>, pub readonly names: List<Text>, sizes: Sizes }

pub fn Feeds.open(inputs: [Input], sizes: Sizes) -> Feeds {
  var feeds = inputs.map(input => Feed(input))
  for heap, edit feed in feeds {
    feed.read_settings(inputs[heap])
    if feed.progress.run.waiting_count() > 0 { feed.look_ahead(inputs[heap], sizes.checked_first) }
  }

  var names = Set<Text>()
  for heap, feed in feeds {
    file_name = inputs[heap].name
    if feed.progress.run.waiting_count() == 0 {
      fail BadTrace { message: "{file_name}: the trace has no events" }
    }

    name = feed.parser.name else stem_of(file_name)
    if names.has(name) {
      fail BadTrace { message: "{file_name}: another trace is also named {name}" }
    }

    names.add(name)
  }

  Feeds { feeds, names: names.keys(), sizes }
}

// A file's name, without the folder or the extension.
fn stem_of(file_name: Str) -> Text {
  file = file_name.cut_last('/').1 else file_name
  stem = file.cut_last('.').0
  if stem.is_empty() { file } else { stem }
}

pub fn Feeds.reserves(self, fallback: Memory) -> List<Memory> {
  @feeds.map(feed => feed.parser.reserve else fallback)
}

// The time of the first event. Nothing may have been played yet.
pub fn Feeds.start(self) -> Time {
  @feeds.map(feed => feed.progress.run.next_time()).min() else panic("there's at least one trace")
}

// Gives the job the next piece of each trace that's due.
pub fn Feeds.plan(edit self, inputs: [Input], edit job: Job) {
  now = @feeds.map(feed => feed.progress.run.last_time()).min() else return
  var outlooks = List<Outlook>()
  for heap, feed in @feeds {
    if feed.progress.run.waiting_count() > max(@sizes.job / bytes_per_event, 1) { continue }
    if feed.outlook(heap, now) is some(outlook) { outlooks.push(outlook) }
  }

  for share in schedule.shares(outlooks, @sizes.job, @sizes.least_piece) {
    job.pieces[share.heap] = @feeds[share.heap].next_piece(inputs[share.heap], share.bytes)
  }
}

// Takes the job's events, and passes on all that no unread one could come before, as a window for
// each trace. Jobs have to come in the order that they were planned. Returns false after the last
// event, and fails after the last one before a bad line.
pub fn Feeds.play<E>(
  edit self,
  inputs: [Input],
  edit job: Job,
  handle: fn([Window]) fails E,
) -> Bool {
  for heap, edit feed in @feeds {
    if job.pieces[heap].take() is some(piece) {
      feed.progress.add(edit job.batches[heap], piece.to)
    }
  }

  var horizon = Turn { time: Int.max_value(), heap: 0 }
  for heap, feed in @feeds {
    time = @run_of(heap, job).last_time()
    if not feed.has_ended() and time < horizon.time { horizon = Turn { time, heap } }
  }

  windows =
    List.filled_by(@feeds.size, heap => @run_of(heap, job).window(horizon.latest_time(heap)))
  handle(windows)

  for heap, count in windows.map(window => window.last_row()) {
    edit batch = job.batches[heap].run
    edit waiting = @feeds[heap].progress.run
    if batch.waiting_count() == 0 {
      waiting.mark_played(count)
    } else {
      batch.mark_played(count)
      waiting.keep_waiting_of(batch)
      batch.mark_played(batch.waiting_count())
    }
  }

  if horizon.time == Int.max_value() { return false }
  if @feeds[horizon.heap].progress.bad_line is some(bad) {
    fail bad_trace(inputs[horizon.heap], bad)
  }

  true
}

// Wherever `Run.join` left the heap's waiting events.
fn Feeds.run_of(self, heap: Size, job: Job) -> read Run {
  if job.batches[heap].run.waiting_count() > 0 {
    job.batches[heap].run
  } else {
    @feeds[heap].progress.run
  }
}
