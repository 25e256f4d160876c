// Streams the traces a job at a time, and lines their events up by time. Memory use doesn't depend
// on how long the traces are.
import ./feed { BadTrace, Feed, Opening, bad_trace }
import ./heap_names { HeapNames }
import ./input { Input, Source }
import ./job { Job }
import ./sampler { Sampler, Sampling }
import ./schedule { Outlook }
import ./settings { Settings }
import ./splitter { Splitter }
import ./units { Memory, Time }
import ./window { Place }

// How many bytes are read at once. No answer depends on the first two.
pub data Sizes {
  job: Size = 384 * 1024,
  least_piece: Size = 4096,

  // A bad line this near the start of a trace is reported before anything is played.
  checked_first: Size = 512 * 1024,
}

// A trace isn't read any further while its backlog is over a job's worth, or over an even share of
// this many jobs.
const jobs_in_backlogs = 8
const usual_line_bytes = 24

// How dense the traces are is only a guess at first, so jobs begin small. Each is this part of all
// that was read before it, until they reach their full size.
const bytes_read_per_job = 16

// Each heap has a feed, and either a splitter or a sampler to fill it.
pub type Feeds {
  feeds: List<Feed>,
  splitters: Map<Size, Splitter>,
  samplers: Map<Size, Sampler>,
  pub readonly names: List<Text>,  // as they're printed, and all different
  pub readonly sizes: Sizes,
  bytes_planned: Size = 0,
}

pub fn Feeds.open(inputs: [Input], sizes: Sizes) -> Feeds {
  var sources = inputs.map(input => Source(input)), openings = List<Opening?>()
  var splitters = Map<Size, Splitter>(), samplers = Map<Size, Sampler>()
  for heap, edit source in sources {
    openings.push(Opening.read(inputs[heap], edit source))
    opening = openings[heap] else continue
    if opening.parser.is_sampled() {
      samplers[heap] = Sampler.open(opening, inputs[heap], edit source, sizes.checked_first)
    } else {
      splitters[heap] = Splitter.open(opening, inputs[heap], edit source, sizes.checked_first)
    }
  }

  // A bad line near the start of any trace is reported ahead of these errors.
  var feeds = List<Feed>(), names = HeapNames()
  for heap, source in take sources {
    file_name = inputs[heap].name
    opening = openings[heap] else fail BadTrace { message: "{file_name}: the trace has no events" }
    names.add(file_name, opening.parser.name)
    feeds.push(Feed(opening, source))
  }

  Feeds { feeds, splitters, samplers, names: names.list(), sizes }
}

// What the traces say of their heaps. None is pinned.
pub fn Feeds.settings(self, default_reserve: Memory) -> List<Settings> {
  @feeds.map(feed => Settings {
    reserve: feed.reserve else default_reserve,
    initial_live: feed.initial_live,
  })
}

// What the report has to know of a trace, apart from its events.
pub data TraceFacts { name: Text, sampling: Sampling? }

// Each trace's, as far as it has been read.
pub fn Feeds.facts(self) -> List<TraceFacts> {
  List.filled_by(@names.size, heap => {
    TraceFacts { name: @names[heap], sampling: @samplers.get(heap)?.sampling }
  })
}

// The time of the first event. No job may have been lined up yet.
pub fn Feeds.start(self) -> Time { @time_reached() }

// How far the trace that's furthest behind has been read.
fn Feeds.time_reached(self) -> Time {
  @feeds.map(feed => feed.progress.last_time).min() else panic("there's at least one trace")
}

// Gives the job the next piece of each trace that's due.
pub fn Feeds.plan(edit self, inputs: [Input], edit job: Job) {
  now = @time_reached()
  backlog_bytes =
    max(jobs_in_backlogs * @sizes.job / max(@feeds.size, jobs_in_backlogs), 2 * @sizes.least_piece)
  most_waiting = backlog_bytes / usual_line_bytes
  var outlooks = List<Outlook>()
  for heap, splitter in @splitters {
    feed = @feeds[heap]
    if feed.progress.backlog.count() > most_waiting { continue }
    if splitter.outlook(feed, heap, now) is some(outlook) { outlooks.push(outlook) }
  }

  bytes = max(min(@bytes_planned / bytes_read_per_job, @sizes.job), @sizes.least_piece)
  @bytes_planned += bytes
  for share in schedule.shares(outlooks, bytes, @sizes.least_piece) {
    heap = share.heap
    job.pieces[heap] = @splitters[heap].next_piece(inputs[heap], edit @feeds[heap], share.bytes)
  }
}

// Whether more events follow those of a job.
pub type Sequel = more | end | bad_line(BadTrace)

// Takes the job's events, and gives it back all that no unread one could come before. Jobs have to
// come in the order that they were planned. A sampled trace's steps are made here, about as many at
// a time as its share of a job would have lines.
pub fn Feeds.line_up(edit self, inputs: [Input], edit job: Job) -> Sequel {
  step_count = max(@sizes.job / @feeds.size, @sizes.least_piece).ceil_div(usual_line_bytes)
  for heap, edit sampler in @samplers {
    sampler.top_up(inputs[heap], edit @feeds[heap], step_count, @sizes.least_piece)
    job.batches[heap].run.clear()
  }

  for heap, edit splitter in @splitters {
    parsed = job.pieces[heap].take()
    splitter.advance(edit @feeds[heap], parsed, edit job.batches[heap], job.columns)
  }

  var horizon = Place { time: Int.max_value(), heap: 0 }
  for heap, feed in @feeds {
    time = feed.progress.last_time
    if not feed.progress.has_ended and time < horizon.time { horizon = Place { time, heap } }
  }

  job.make_room(@feeds.map(feed => feed.progress.backlog.count()))
  for heap, edit feed in @feeds {
    edit due = job.batches[heap].run
    feed.progress.backlog.exchange(
      edit due,
      edit job.columns,
      job.free_row,
      horizon.latest_time(heap),
    )
    job.free_row = max(job.free_row, due.last + 1)
  }

  if horizon.time == Int.max_value() { return :end }
  bad = @feeds[horizon.heap].progress.bad_line else return :more
  :bad_line(bad_trace(inputs[horizon.heap], bad))
}
