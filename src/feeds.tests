import io
import random
import system { FakeDisk }
import ./collector { Usage }
import ./counters { Sample }
import ./course { Course }
import ./fake_input { inputs_of }
import ./plain
import ./random_traces
import ./sampler { Falls }
import ./stepping
import ./trace { BadLine, Event, Problem, max_line_bytes }

with Fs, Disk, FileInfo, FileControl = FakeDisk.new()

data Reading {
  events: List<(Size, Event)> = [],
  error: Text? = none,
  most_waiting: Size = 0,
  facts: List<TraceFacts> = [],
  peaks: List<Usage> = [],
}

// Keeps several jobs planned ahead, as several cores would.
fn read_all(texts: [Text], sizes: Sizes, job_count: Size, piped: [Int] = []) -> Reading {
  inputs = inputs_of(texts, piped)
  var feeds = Feeds.open(inputs, sizes), jobs = List.filled(job_count, Job(inputs.size, sizes.job))
  var reading = Reading {}, course = Course(0, feeds.settings(default_reserve: 0), feeds.start())
  loop {
    for edit job in jobs {
      sequel = feeds.line_up(inputs, edit job)
      reading.events.append(plain.merged(job.windows().map(stepping.events_in)))
      _ = course.play(job.windows())
      if sequel is :bad_line(bad) { reading.error = bad.message }
      if sequel is not :more {
        return Reading { ..reading, facts: feeds.facts(), peaks: course.peaks }
      }

      waiting = feeds.feeds.sum(feed => feed.progress.backlog.count())
      reading.most_waiting = max(reading.most_waiting, waiting)
      feeds.plan(inputs, edit job)
      job.parse(inputs)
    }
  }
}

fn random_sizes(edit rng: random.Rng) -> Sizes {
  Sizes { job: 64 << rng.below(9), least_piece: 1 + rng.below(64), checked_first: rng.below(9000) }
}

// The size of a job changes nothing that's read.

test "events come in order, whatever the size of a job" (seed: u64) {
  var rng = random.new(seed)
  traces =
    List.filled_by(1 + rng.below(5), _ => random_traces.random_events(edit rng, 0, 1000, most: 300))
  texts = traces.map(
    events => "# start\n".repeat(rng.below(3) * 400) + random_traces.text_of(edit rng, events)
  )
  sizes = Sizes {
    job: 16 << rng.below(11),
    least_piece: 1 + rng.below(16),
    checked_first: rng.below(9000),
  }

  job_count = 1 + rng.below(4)
  reading = read_all(texts, sizes, job_count)
  expect reading.error is none and reading.events == plain.merged(traces)

  piped = List.filled_by(3, _ => Int(rng.below(texts.size)))
  mixed = read_all(texts, sizes, job_count, piped)
  expect mixed.error is none and mixed.events == reading.events
}

test "steps come in order among other events, whatever the size of a job" (seed: u64) {
  var rng = random.new(seed)
  traces =
    List.filled_by(1 + rng.below(5), _ => random_traces.random_trace(edit rng, 1000, most: 300))
  texts = traces.map(each => "# start\n".repeat(rng.below(3) * 400) + each.text)
  piped = List.filled_by(rng.below(3), _ => Int(rng.below(texts.size)))
  reading = read_all(texts, random_sizes(edit rng), job_count: 1 + rng.below(4), piped)
  expect reading.error is none and reading.events == plain.merged(traces.map(each => each.events))
}

// Its live size comes back to its highest many times, with different objects.
fn trace_with_equal_peaks(edit rng: random.Rng) -> random_traces.Trace {
  if rng.below(3) == 0 {
    return random_traces.sampled_trace(
      counters.random_samples(edit rng, 0, 2, longest_gap: 90, most: 60)
    )
  }

  var events = List<Event>(), usage = Usage {}, time = 0, ceiling = 2
  for _ in 0..=rng.below(1500) {
    time += rng.below(3)
    if rng.below(300) == 0 { ceiling += 1 }
    live = 100_000 * (1 + rng.below(ceiling))
    usage = Usage {
      live,
      objects: max(usage.objects + (live - usage.live).sign() * rng.below(10), 0),
      allocated: usage.allocated + max(live - usage.live, 0),
    }

    events.push(Event { time, usage })
  }

  random_traces.Trace { text: random_traces.text_of(edit rng, events), events }
}

test "a heap's peak is the first of its highest, whatever the size of a job" (seed: u64) {
  var rng = random.new(seed)
  traces = List.filled_by(1 + rng.below(3), _ => trace_with_equal_peaks(edit rng))
  piped = List.filled_by(rng.below(2), _ => Int(rng.below(traces.size)))
  reading = read_all(traces.map(each => each.text), random_sizes(edit rng), 1 + rng.below(4), piped)
  for heap, trace in traces {
    highest = trace.events.map(event => event.usage.live).max()
    first = trace.events.first_where(event => event.usage.live == highest)
    expect reading.peaks[heap].live == highest
      and reading.peaks[heap].objects == first?.usage.objects
  }
}

test "each fall of a counter is counted once, whatever the size of a job" (seed: u64) {
  var rng = random.new(seed)
  found = counters.random_samples(edit rng, 0, 1 << rng.below(40), longest_gap: 30, most: 300)
  piped = List.filled(each(0, 1), 0)
  reading = read_all([counters.text_of(found)], random_sizes(edit rng), job_count: 2, piped)
  times = counters.fall_times(found)
  expect reading.facts[0].sampling?.falls
    == times.first().map(first_time => Falls { count: times.size, first_time })
}

// Little is held in memory at once.

test "a trace that has to wait for another isn't read far ahead" {
  text = "7 alloc 1\n".repeat(20_000)
  reading = read_all([text, text], Sizes { job: 1000, least_piece: 100, checked_first: 0 }, 4)
  expect reading.events.size == 40_000 and reading.most_waiting < 500
}

test "few steps wait at once, however long a gap is and however dense the other traces are" {
  long = random_traces.sampled_trace(List.filled_by(3, at => {
    Sample { time: 200_000 * at, live: 5, counter: 99 * at, objects: 0 }
  }))

  line = each("sample 1 1", "alloc 1")
  dense = List.filled_by(3000, time => "{time} {line}\n").join("")
  sizes = Sizes { job: 1000, least_piece: 100, checked_first: 0 }
  reading = read_all([long.text, dense], sizes, job_count: 4)
  expect reading.events.size == 23_001 and reading.most_waiting < 500
}

// A file or a pipe gives what reading it line by line does.

// Expects the same events as reading line by line gives, or else the same bad line, from a file and
// from a pipe. Returns that line.
fn expect_same_as_line_by_line(text: Text, sizes: Sizes) -> BadLine? {
  (events, bad) = plain.parse(text)
  error = bad.map(line => "0:{line.number}: {line.problem.message}")
  for is_piped in [false, true] {
    piped: List<Int> = if is_piped { [0] } else { [] }
    reading = read_all([text], sizes, job_count: 2, piped) catch BadTrace(early) {
      expect early.message == (error else "0: the trace has no events")
      expect error is not none or events.is_empty()
      continue
    }

    expect reading.error == error and reading.events == plain.merged([events])
  }

  bad
}

test "a pipe may end anywhere" {
  text = "name a\n1 alloc 100\r\n# note\n\n2 alloc 25 2\n3 free 120 3\n"
  sizes = Sizes { job: 64, least_piece: each(1, 7, 64), checked_first: each(0, 100) }
  for size in 0..=text.size { _ = expect_same_as_line_by_line(text[..size], sizes) }
}

test "a sampled trace may end anywhere" {
  text = "name a\n1 sample 100 7\r\n# note\n\n25 sample 25 200 2\n90 sample 120 3\n"
  sizes = Sizes { job: 64, least_piece: each(1, 7, 64), checked_first: each(0, 100) }
  for size in 0..=text.size { _ = expect_same_as_line_by_line(text[..size], sizes) }
}

// A stream's end is only seen by reading past it, so it may fall at any point of a read.
test "a pipe's last line counts, whichever read it ends in" {
  sizes = Sizes { job: 64, least_piece: 64, checked_first: 0 }
  (start, ending) = ("1 alloc 1\n".repeat(each(1, 410)), each("", "\n"))
  for padding in 0..200 {
    text = start + "2 free{" ".repeat(1 + padding)}1{ending}"
    expect expect_same_as_line_by_line(text, sizes)?.problem
      == if ending == "" { some(Problem.cut_short) } else { none }
  }
}

test "a pipe takes the longest line, and refuses one that's longer" {
  (count, after) = (each(0, 1, 600), each("", "\n7 free 1\n"))
  size = each(max_line_bytes, max_line_bytes + 1, 3 * max_line_bytes)
  text = "5 alloc 1\n".repeat(count) + "6 alloc".pad_end(size - 1) + "1" + after
  sizes = Sizes { job: 9000, least_piece: 1000, checked_first: each(0, 512 * 1024) }
  problem: Problem = if size > max_line_bytes { :line_too_long } else { :cut_short }
  expected = BadLine { number: count + 1, problem }
  expect expect_same_as_line_by_line(text, sizes)
    == if size > max_line_bytes or after == "" { some(expected) } else { none }
}

test "a sample's line may be as long as any other" {
  size = each(max_line_bytes, max_line_bytes + 1)
  text = "5 sample 1 1\n" + "6 sample 1".pad_end(size - 1) + "1\n7 sample 1 1\n"
  sizes = Sizes { job: 9000, least_piece: 1000, checked_first: each(0, 512 * 1024) }
  expect (expect_same_as_line_by_line(text, sizes) is none) == (size == max_line_bytes)
}

test "a pipe names a bad line wherever it is, even as a last line with no line break" {
  line = each("6 alloc", "4 alloc 1", "6 free 9999", "reserve 1M")
  (count, after) = (each(1, 409, 410, 1500), each("", "\n", "\n7 alloc 1\nwrong\n"))
  sizes = Sizes { job: 1000, least_piece: 100, checked_first: each(0, 4100) }
  bad = expect_same_as_line_by_line("5 alloc 1\n".repeat(count) + line + after, sizes)
  expect bad?.number == count + 1
}

// Changes one byte, and may cut the text short too.
fn damaged(edit rng: random.Rng, whole: Str) -> Text {
  var text = copy whole.bytes
  text[rng.below(text.size)] = "0 \n\r#x9".bytes[rng.below(7)]
  if rng.below(2) == 0 { text.truncate(rng.below(text.size)) }
  text.utf8_lossy()
}

test "a damaged trace reads the same through a pipe" (seed: u64) {
  var rng = random.new(seed)
  whole = random_traces.random_text(edit rng)
  text = damaged(edit rng, whole)
  _ = expect_same_as_line_by_line(text, random_sizes(edit rng))
}

test "damaged samples read as they do line by line, from a file or a pipe" (seed: u64) {
  var rng = random.new(seed)
  found = counters.random_samples(edit rng, 0, 1 << rng.below(40), longest_gap: 30, most: 300)
  text = damaged(edit rng, counters.text_of(found))
  _ = expect_same_as_line_by_line(text, random_sizes(edit rng))
}

// Bad input gets the right error.

// The message that ends the reading of one trace, whether that comes early or late.
fn error_in(text: Text, sizes: Sizes, is_piped: Bool) -> Text? {
  piped: List<Int> = if is_piped { [0] } else { [] }
  reading = read_all([text], sizes, job_count: 2, piped) catch BadTrace(bad) { return bad.message }
  reading.error
}

test "a trace that stops in the middle of a line gets an error that names it" (seed: u64) {
  var rng = random.new(seed)
  text = "name a\n# start\nreserve 1M\n".repeat(rng.below(2)) + random_traces.random_text(edit rng)
  (sizes, is_piped) = (random_sizes(edit rng), each(false, true))
  expect error_in(text, sizes, is_piped) is none

  // Some cuts come ahead of the first event, which is read in its own way.
  cut = text.first_bytes(1 + rng.below(if rng.below(4) == 0 { 40 } else { text.size }))
  if cut.ends_with("\n") { return }
  expect error_in(cut, sizes, is_piped) is some(error)
    and error.starts_with("0:{cut.count("\n") + 1}: ")
    and error.contains("cut short")
}

// The bytes stay just at or above the objects, except perhaps after one line, which the next makes
// up for. The lines are all of the kind that's parsed sixteen at a time.
test "a trace is refused exactly where it first has more objects alive than bytes" (seed: u64) {
  var rng = random.new(seed), text = "", live = 0, objects = 0
  (count, scale) = (1 + rng.below(1500), 1 << rng.below(20))
  bad_number = 1 + rng.below(2 * count)
  for number in 1..=count {
    surplus = if number == bad_number { -1 } else { rng.below(3) }
    step = 3 + rng.below(scale)
    is_free = objects > step and rng.below(2) == 0
    objects += if is_free { -step } else { step }
    bytes = (objects + surplus - live).abs()
    text.add("1 {if is_free { "free" } else { "alloc" }} {bytes} {step}\n")
    live = objects + surplus
  }

  error = error_in(text, random_sizes(edit rng), is_piped: each(false, true))
  expect (error is not none) == (bad_number <= count)
  if error is some(message) {
    expect message.starts_with("0:{bad_number}: this leaves more objects alive than bytes")
  }
}

test "the bad line that's reported is the first that the replay comes to" {
  texts: List<Text> = [
    "1 alloc 1\n".repeat(20) + "9 alloc 1\nwrong\n",
    "1 alloc 1\n5 alloc 1\n5 free 3\n",
    "1 alloc 1\n5 alloc 1\n",
  ]

  reading =
    read_all(texts, Sizes { job: each(1, 30, 1000), least_piece: 1, checked_first: 0 }, each(1, 3))
  expect reading.error == "1:3: this frees more bytes or objects than are alive"
  expect reading.events.size == 23
}

// Up to 500 ms, the first has 51 events, and so has the second. The third's at 500 comes after.
test "a bad sample is come to right after the last good one" {
  texts: List<Text> = [
    "0 sample 1 1\n900 sample 1 1\nwrong\n",
    "0 sample 1 1\n500 sample 1 1\n600 alloc 1\n",
    "1 alloc 1\n500 alloc 1\n",
  ]

  reading =
    read_all(texts, Sizes { job: each(1, 300, 9000), least_piece: 1, checked_first: 0 }, each(1, 3))
  expect reading.error == "1:3: {Problem.mixed_kinds.message}" and reading.events.size == 103
}

test "near the start, it's the first file's, even ahead of an empty file or a repeated name" {
  inputs = inputs_of(["", "name a\n9 alloc 1\nwrong\n", "name a\n1 free 1\n"])
  expect Feeds.open(inputs, Sizes {}) fails BadTrace { .. }
  _ = Feeds.open(inputs, Sizes {}) catch BadTrace(bad) {
    expect bad.message.starts_with("1:3: expected")
    return
  }
}

test "a file that shrinks is an error, and one that grows is read as it was" {
  inputs = inputs_of(["1 alloc 1\n2 alloc 1\n"])
  var feeds = Feeds.open(inputs, Sizes {}), job = Job(1, 100)
  feeds.plan(inputs, edit job)

  Fs.files["./0"] = copy "1 alloc 1\n2 alloc 1\n3 alloc 1\n".bytes
  job.parse(inputs)
  expect job.batches[0].line_count() == 1

  Fs.files["./0"] = copy "1 alloc 1\n".bytes
  expect job.parse(inputs) fails io.Error { reason: :busy, .. }
}
