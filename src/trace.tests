fn events_of(text: [u8]) -> List<Event> {
  var parser = Parser()
  text.split('\n').filter_map(line => parser.parse_line(line, has_break: true))
}

fn expect_problem(text: Str, number: Int, problem: Problem) {
  expect events_of(text) fails BadLine { .. }
  _ = events_of(text) catch bad { expect bad == BadLine { number, problem } }
}

const sample =
  "\u{feff}# A trace\nname api\r\nreserve 2K\n\n5 alloc 100\n 5\talloc 60 3 \r\n9 free 20 2"

test "events hold running totals" {
  var parser = Parser()
  events = sample.split('\n').filter_map(line => parser.parse_line(line, has_break: true))
  expect parser.name == "api" and parser.reserve == 2048
  expect events == [
    Event { time: 5, usage: Usage { live: 100, objects: 1, allocated: 100 } },
    Event { time: 5, usage: Usage { live: 160, objects: 4, allocated: 160 } },
    Event { time: 9, usage: Usage { live: 140, objects: 2, allocated: 160 } },
  ]
}

test "a malformed event is refused" {
  line = each(
    "1 alloc",
    "1 grow 5",
    "-1 alloc 5",
    "1 alloc -5",
    "1.5 alloc 5",
    "1 alloc 5 1 1",
    "1 alloc 5K",
    "1 alloc 281474976710657",
    "1 alloc 5 99999999999999999999",
    "nmae api",
  )
  expect_problem("# first\n{line}\n", 2, :bad_event)
}

test "each other problem names its line" {
  expect_problem("name two words", 1, :bad_name)
  expect_problem("reserve plenty", 1, :bad_reserve)
  expect_problem("name a\nname b", 2, :late_setting)
  expect_problem("1 alloc 5\nreserve 1M", 2, :late_setting)
  expect_problem("2 alloc 5\n1 alloc 5", 2, :time_goes_back)
  expect_problem("1 alloc 5\n1 free 6", 2, :frees_too_much)
  expect_problem("1 alloc 5\n1 free 5 2", 2, :frees_too_many)
  expect_problem("1 alloc 5 5\n1 free 2", 2, :empty_objects)
  expect_problem("1 alloc 281474976710656\n1 alloc 1", 2, :too_much_alive)
  expect_problem("#".repeat(max_line_bytes + 1), 1, :line_too_long)

  churn = "1 alloc 281474976710656\n1 free 281474976710656\n".repeat(1 << 14)
  expect_problem(churn + "1 alloc 1", (1 << 15) + 1, :too_much_traffic)
}

test "usual lines do take the fast path" {
  line = each("1700000000000 alloc 4096\n", "1700000000001 free 4096 1\r\n")
  expect usual_change(line.pad_end(usual_line_lookahead))?.1 == line.size
}

test "a line that leaves too many objects keeps any other error that it has" {
  expect_problem("2 alloc 5\n1 alloc 0 9", 2, :time_goes_back)
  expect_problem("1 alloc 5 5\n1 free 6 0", 2, :frees_too_much)
  expect_problem("1 alloc 5\n1 alloc 0 281474976710656", 2, :too_much_alive)

  churn = "1 alloc 281474976710656\n1 free 281474976710656\n".repeat(1 << 14)
  expect_problem(churn + "1 alloc 1 2", (1 << 15) + 1, :too_much_traffic)
}

test "a sample holds running totals too, which begin with its first live size" {
  text = "\u{feff}5 sample 100 7000 3\n# note\n 9\tsample 60  7500 \r\n"
  expect events_of(text) == [
    Event { time: 5, usage: Usage { live: 100, objects: 3, allocated: 100 } },
    Event { time: 9, usage: Usage { live: 60, objects: 0, allocated: 600 } },
  ]
}

fn allocated_by(later: Str) -> Int {
  events_of("0 sample 500 9000\n1 sample {later}")[1].usage.allocated - 500
}

test "a sample allocates its counter's rise, or its value after a restart, or else its growth" {
  expect allocated_by("500 9600") == 600 and allocated_by("400 9000") == 0
  expect allocated_by("100 8999") == 8999 and allocated_by("100 0") == 0
  expect allocated_by("900 9100") == 400 and allocated_by("900 100") == 400
}

test "a malformed sample is refused, wherever it is" {
  line = each(
    "1 sample",
    "1 sample 5",
    "sample 5 5",
    "1 sample 5 5 1 1",
    "1 sample 5K 5",
    "1 sample 5 -5",
    "1 sample 5 1e3",
    "281474976710657 sample 5 5",
    "1 sample 281474976710657 5",
    "1 sample 5 4611686018427387905",
    "1 sample 5 99999999999999999999",
    "1 sample 5 5 281474976710657",
  )
  expect_problem("{each("# first", "0 sample 5 5", "0 alloc 5")}\n{line}\n", 2, :bad_sample)
}

test "each other problem with a sample names its line" {
  expect_problem("1 sample 5 5\n2 smaple 5 5", 2, :bad_sample)
  expect_problem("1 sample 5 5\n2 {each("alloc", "free")} 5", 2, :mixed_kinds)
  expect_problem("1 alloc 5\n2 sample 5 5", 2, :mixed_kinds)
  expect_problem("1 sample 5 5\nreserve 1M", 2, :late_setting)
  expect_problem("1 sample 5 5\n1 sample 5 5", 2, :early_sample)
  expect_problem("1 sample 5 5\n0 sample 5 5 6", 2, :early_sample)
  expect_problem("1 sample 5 5 6", 1, :empty_in_sample)
  expect_problem("1 sample 5 5 5\n2 sample 0 5 1", 2, :empty_in_sample)
}

test "samples may allocate 2^62 bytes, counting the first live size" {
  most = units.max_traffic
  expect events_of("0 sample 5 5\n1 sample 5 {most}")[1].usage.allocated == most
  expect events_of("0 sample 5 {most}\n1 sample 5 {most}")[1].usage.allocated == 5
  expect_problem("0 sample 5 4\n1 sample 5 {most} {each(0, 6)}", 2, :too_much_traffic)
  expect_problem(
    "0 sample 0 0\n1 sample 0 {most}\n2 sample 0 0\n3 sample 0 {most}",
    4,
    :too_much_traffic,
  )
}
