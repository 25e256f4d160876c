import io
import random
import system { FakeDisk }
import ./plain
import ./samples
import ./stepping
import ./trace { Event }

with Fs, Disk, FileInfo, FileControl = FakeDisk.new()

fn inputs_of(texts: [Text]) -> List<Input> {
  List.filled_by(texts.size, heap => {
    Fs.files["./{heap}"] = copy texts[heap].bytes
    Input.open("{heap}", "./{heap}")
  })
}

data Reading { events: List<(Size, Event)> = [], error: Text? = none, most_waiting: Size = 0 }

// Keeps several jobs planned ahead, as several cores would.
fn read_all(texts: [Text], sizes: Sizes, job_count: Size) -> Reading {
  inputs = inputs_of(texts)
  var feeds = Feeds.open(inputs, sizes), jobs = List.filled(job_count, Job(inputs.size, sizes.job))
  var reading = Reading {}
  loop {
    for edit job in jobs {
      sequel = feeds.line_up(inputs, edit job)
      reading.events.append(plain.merged(job.windows().map(stepping.events_in)))
      if sequel is :bad_line(bad) { reading.error = bad.message }
      if sequel is not :more { return reading }

      waiting = feeds.feeds.sum(feed => feed.progress.backlog.count())
      reading.most_waiting = max(reading.most_waiting, waiting)
      feeds.plan(inputs, edit job)
      job.parse(inputs)
    }
  }
}

test "events come in order, whatever the size of a job" (seed: u64) {
  var rng = random.new(seed)
  traces =
    List.filled_by(1 + rng.below(5), _ => samples.random_events(edit rng, 0, 1000, most: 300))
  texts =
    traces.map(events => "# start\n".repeat(rng.below(3) * 400) + samples.text_of(edit rng, events))
  sizes = Sizes {
    job: 16 << rng.below(11),
    least_piece: 1 + rng.below(16),
    checked_first: rng.below(9000),
  }

  reading = read_all(texts, sizes, job_count: 1 + rng.below(4))
  expect reading.error is none and reading.events == plain.merged(traces)
}

test "the bad line that's reported is the first that the replay comes to" {
  texts: List<Text> = [
    "1 alloc 1\n".repeat(20) + "9 alloc 1\nwrong\n",
    "1 alloc 1\n5 alloc 1\n5 free 3\n",
    "1 alloc 1\n5 alloc 1\n",
  ]

  reading =
    read_all(texts, Sizes { job: each(1, 30, 1000), least_piece: 1, checked_first: 0 }, each(1, 3))
  expect reading.error == "1:3: this frees more bytes or objects than are alive"
  expect reading.events.size == 23
}

test "near the start, it's the first file's, even ahead of an empty file or a repeated name" {
  inputs = inputs_of(["", "name a\n9 alloc 1\nwrong\n", "name a\n1 free 1\n"])
  expect Feeds.open(inputs, Sizes {}) fails BadTrace { .. }
  _ = Feeds.open(inputs, Sizes {}) catch BadTrace(bad) {
    expect bad.message.starts_with("1:3: expected")
    return
  }
}

test "a trace that has to wait for another isn't read far ahead" {
  text = "7 alloc 1\n".repeat(20_000)
  reading = read_all([text, text], Sizes { job: 1000, least_piece: 100, checked_first: 0 }, 4)
  expect reading.events.size == 40_000 and reading.most_waiting < 500
}

test "a file that shrinks is an error, and one that grows is read as it was" {
  inputs = inputs_of(["1 alloc 1\n2 alloc 1\n"])
  var feeds = Feeds.open(inputs, Sizes {}), job = Job(1, 100)
  feeds.plan(inputs, edit job)

  Fs.files["./0"] = copy "1 alloc 1\n2 alloc 1\n3 alloc 1\n".bytes
  job.parse(inputs)
  expect job.batches[0].line_count() == 1

  Fs.files["./0"] = copy "1 alloc 1\n".bytes
  expect job.parse(inputs) fails io.Error { reason: :busy, .. }
}
