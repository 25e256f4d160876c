import random
import ./backlog { Backlog }
import ./collector { Usage }
import ./fake_input
import ./plain
import ./random_traces
import ./stepping
import ./window { Window }

// Reads the text in pieces, after a first event, and plays only some of what's waiting after each.
// Returns the events, and the bad line that ended them.
fn read_in_pieces(text: [u8], first: Event, piece_bytes: Size) -> (List<Event>, BadLine?) {
  var backlog = Backlog(first), batch = Batch(), lines = Lines(), line_count = 0
  var columns = Columns {}, scratch = Scratch()
  var events = List<Event>(), bad: BadLine? = none, peak = Usage {}
  for from in 0..text.size by piece_bytes {
    fake_input.read_lines(edit lines, text, from, from + piece_bytes)
    batch.parse(lines, edit columns, free_row: backlog.count() + from % 11, edit scratch)
    previous = backlog.last_event()
    found = batch.follow(columns, previous)
    bad = found.map(line => BadLine { ..line, number: line_count + line.number })
    line_count += batch.line_count()

    latest_time = max(previous.time, columns.times[batch.run.last] - from % 5)
    backlog.exchange(edit batch.run, edit columns, free_row: 3, latest_time)
    record(batch.run.window(columns), edit events, edit peak)
    if bad is not none { break }
  }

  batch.run.clear()
  backlog.exchange(edit batch.run, edit columns, free_row: 0, latest_time: 1 << 48)
  record(batch.run.window(columns), edit events, edit peak)
  expect peak == ([Usage {}] + events.map(event => event.usage)).max_by(usage => usage.live)
  (events, bad)
}

fn record(window: Window, edit events: List<Event>, edit peak: Usage) {
  events.append(stepping.events_in(window))
  if window.peak.live > peak.live { peak = window.peak }
}

fn expect_same_as_line_by_line(first_line: Str, text: [u8], piece_bytes: Size = 1 << 20) {
  (expected, bad) = plain.parse(concat([first_line, "\n", text]))
  expect read_in_pieces(text, expected[0], min(piece_bytes, text.size + 1))
    == (expected, bad.map(line => BadLine { ..line, number: line.number - 1 }))
}

test "a piece may end anywhere" {
  text = "5 alloc 100\n# note\n\n 5\talloc 60 3 \r\n9 free 20 2\n9 free 141 3\n9 free 0 0"
    + each("", "\n")
  expect_same_as_line_by_line(each("0 alloc 0 0", "0 alloc 1"), text, each(1..=text.size))
}

test "each problem is found, even if it depends on an earlier piece" {
  line = each(
    "1 alloc",
    "6 sample 7",
    "6 sample 7 7",
    "name api",
    "reserve 1M",
    "4 alloc 5",
    "5 free 8",
    "5 free 1 3",
    "5 free 6 0",
    "5 alloc 281474976710650",
    "5 alloc 1 281474976710655",
    "#".repeat(trace.max_line_bytes + 1),
  )

  text = "# one\n5 alloc 2\n\n{line}\n# two\n6 alloc 1\nwrong\n"
  expect plain.parse("5 alloc 5\n" + text).1?.number == 5
  expect_same_as_line_by_line("5 alloc 5", text, each(8, 17, 1000))
}

test "totals that could overflow are refused at the right line" {
  most = "281474976710656"
  line = each("1 alloc {most}\n1 free {most}\n", "1 alloc {most}\n", "1 free {most} {most}\n")
  expect_same_as_line_by_line("0 alloc 0 0", line.repeat(33_000), each(100_000, 2_000_000))
}

test "stale bytes after the last line don't continue it" {
  expect_same_as_line_by_line("0 alloc 0 0", "1 alloc 11111\n1 alloc 2", piece_bytes: 15)
  expect_same_as_line_by_line("0 alloc 0 0", "1 alloc 1\n1 alloc 11\n1 alloc 2", piece_bytes: 10)
}

test "random traces read as they do line by line" (seed: u64, is_damaged: Bool) {
  var rng = random.new(seed)
  var text = random_traces.random_text(edit rng).into_bytes()
  if is_damaged {
    text[rng.below(text.size)] = "0 \n\r#x9/:".bytes[rng.below(9)]
  }

  expect_same_as_line_by_line("0 alloc 0 0", text, 1 + rng.below(1 << (4 + rng.below(13))))
}

test "the fast path agrees with the plain one, whichever byte of a line is changed or dropped" {
  first_line = "5 alloc 99999999999 999"
  for line in ["12345678 alloc 4096\n", "7 free 123456789 12\r\n"] {
    after = "99999999 free 1\n99999999 alloc 1\n"
    for at in 0..line.size {
      expect_same_as_line_by_line(first_line, concat([line[..at], line[at + 1..], after]))
      for byte in 0..256 {
        expect_same_as_line_by_line(first_line, concat([
          line[..at],
          [u8(byte)],
          line[at + 1..],
          after,
        ]))
      }
    }
  }
}

test "the fast path agrees with the plain one on numbers of every length" {
  numbers = List.filled_by(18, count => "2".repeat(count)) + ["281474976710656", "281474976710657"]

  // The second leaves room for more objects than a line has bytes.
  first_line = each("0 alloc 0 0", "0 alloc 222222222222222 0")
  for time in numbers {
    for bytes in numbers {
      for objects in numbers {
        change = "{bytes} {objects}\r\n"
        expect_same_as_line_by_line(first_line, "{time} alloc {change}{time} free {change}")
      }
    }
  }
}
