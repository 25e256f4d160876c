fn events_of(text: [u8]) -> List<Event> {
  var parser = Parser(), events = List<Event>()
  used = parser.parse(text, is_last: true, edit events)
  expect used == text.size
  events
}

fn expect_problem(text: Str, number: Int, problem: Problem) {
  expect events_of(text) fails BadLine { .. }
  _ = events_of(text) catch bad { expect bad == BadLine { number, problem } }
}

const sample =
  "\u{feff}# A trace\nname api\r\nreserve 2K\n\n5 alloc 100\n 5\talloc 60 3 \r\n9 free 20 2"

test "events hold running totals" {
  var parser = Parser(), events = List<Event>()
  _ = parser.parse(sample, is_last: true, edit events)
  expect parser.name == "api" and parser.reserve == 2048
  expect events == [
    Event { time: 5, usage: Usage { live: 100, objects: 1, allocated: 100 } },
    Event { time: 5, usage: Usage { live: 160, objects: 4, allocated: 160 } },
    Event { time: 9, usage: Usage { live: 140, objects: 2, allocated: 160 } },
  ]
}

test "a block may end anywhere" {
  var parser = Parser(), events = List<Event>()
  used = parser.parse(sample.bytes[..each(0..=sample.size)], is_last: false, edit events)
  _ = parser.parse(sample.bytes[used..], is_last: true, edit events)
  expect events == events_of(sample) and parser.name == "api"
}

test "a malformed event is refused" {
  line = each(
    "1 alloc",
    "1 grow 5",
    "-1 alloc 5",
    "1 alloc -5",
    "1.5 alloc 5",
    "1 alloc 5 1 1",
    "1 alloc 5K",
    "1 alloc 281474976710657",
    "1 alloc 5 99999999999999999999",
    "nmae api",
  )
  expect_problem("# first\n{line}\n", 2, :bad_event)
}

test "each other problem names its line" {
  expect_problem("name two words", 1, :bad_name)
  expect_problem("reserve plenty", 1, :bad_reserve)
  expect_problem("name a\nname b", 2, :late_setting)
  expect_problem("1 alloc 5\nreserve 1M", 2, :late_setting)
  expect_problem("2 alloc 5\n1 alloc 5", 2, :time_goes_back)
  expect_problem("1 alloc 5\n1 free 6", 2, :frees_too_much)
  expect_problem("1 alloc 5\n1 free 5 2", 2, :frees_too_much)
  expect_problem("1 alloc 281474976710656\n1 alloc 1", 2, :too_much_alive)
  expect_problem("#".repeat(max_line_bytes + 1), 1, :line_too_long)

  churn = "1 alloc 281474976710656\n1 free 281474976710656\n".repeat(1 << 14)
  expect_problem(churn + "1 alloc 1", (1 << 15) + 1, :too_much_traffic)
}

test "an endless line is refused before its end arrives" {
  var parser = Parser(), events = List<Event>()
  expect parser.parse("0".repeat(max_line_bytes), is_last: false, edit events) == 0
  expect parser.parse("0".repeat(max_line_bytes + 1), is_last: false, edit events) fails BadLine {
    problem: :line_too_long,
    ..,
  }
}

// Long enough that the fast path can take the line before it.
const padding = "# ".repeat(usual_line_lookahead)

fn expect_same_as_line_by_line(text: [u8]) {
  var plain = Parser(), expected = List<Event>()
  for line in text.split('\n') {
    plain.line_count += 1
    plain.parse_line(line, edit expected) catch problem {
      expect events_of(text) fails BadLine { .. }
      _ = events_of(text) catch bad { expect bad == BadLine { number: plain.line_count, problem } }
      return
    }
  }

  expect events_of(text) == expected
}

test "the fast path agrees with the plain one, whichever byte of a line is changed or dropped" {
  before = "5 alloc 99999999999 999\n"
  for line in ["12345678 alloc 4096\n", "7 free 123456789 12\r\n"] {
    after = "99999999 free 1\n99999999 alloc 1\n" + padding
    for at in 0..line.size {
      expect_same_as_line_by_line(concat([before, line[..at], line[at + 1..], after]))
      for byte in 0..256 {
        expect_same_as_line_by_line(concat([before, line[..at], [u8(byte)], line[at + 1..], after]))
      }
    }
  }
}

test "the fast path agrees with the plain one on numbers of every length" {
  numbers = List.filled_by(18, count => "2".repeat(count)) + ["281474976710656", "281474976710657"]
  for time in numbers {
    for bytes in numbers {
      for objects in numbers {
        change = "{bytes} {objects}\r\n"
        expect_same_as_line_by_line(
          "0 alloc 0 0\n{time} alloc {change}{time} free {change}{padding}"
        )
      }
    }
  }
}

test "usual lines do take the fast path" {
  var parser = Parser(), events = List<Event>()
  _ = parser.parse("0 alloc 1\n", is_last: false, edit events)
  lines = "1700000000000 alloc 4096\n1700000000001 free 4096 1\r\n"
  expect parser.parse_usual_lines(lines + padding, 0, edit events) == lines.size
}
