// Reads one service's allocation trace, a line at a time.
//
//   name checkout        optional, and only before the first event
//   reserve 32M          the same
//   0 alloc 4096         at 0 ms, one object of 4,096 bytes is allocated
//   7 alloc 64000 1000   at 7 ms, 1,000 objects that add up to 64,000 bytes
//   9 free 4096          at 9 ms, an object becomes garbage
//
// In place of `alloc` and `free` lines, a trace may have samples:
//
//   0 sample 4096 90000 2   at 0 ms, 2 objects of 4,096 bytes in all, and a counter of 90,000
//
// Blank lines, and lines that begin with #, are ignored. Every line has to end with a line break.
import ./collector { Usage }
import ./digits { read_number }
import ./units { Memory, Time, Traffic }

pub const max_line_bytes = 65_536

// An event holds the running totals after its line, so that the replay has nothing left to check.
pub data Event { time: Time = 0, usage: Usage = Usage {} }

const objects_hint =
  "OBJECTS is 1 if it's left out, so write 0 on every line if objects aren't counted"

const sample_form = "TIME sample LIVE ALLOCATED [OBJECTS]"

pub table Problem  | message: Str {
  bad_event        | "expected TIME alloc|free BYTES [OBJECTS], in whole numbers up to 2^48"
  bad_sample       | "expected {sample_form}, in whole numbers up to 2^48, or 2^62 for ALLOCATED"
  mixed_kinds      | "a trace has either `sample` lines or `alloc` and `free` lines, and not both"
  bad_name         | "expected one word after `name`"
  bad_reserve      | "expected one size after `reserve`, such as 32M"
  late_setting     | "`name` and `reserve` may each come once, before the first event"
  time_goes_back   | "the time is earlier than the last event's"
  early_sample     | "the time is no later than the last sample's"
  frees_too_much   | "this frees more bytes or objects than are alive"
  frees_too_many   | "this frees more bytes or objects than are alive. {objects_hint}"
  empty_objects    | "this leaves more objects alive than bytes. {objects_hint}"
  empty_in_sample  | "this has more OBJECTS than LIVE bytes. The form is {sample_form}"
  too_much_alive   | "more than 2^48 bytes or objects are alive"
  too_much_traffic | "the trace allocates more than 2^62 bytes in all"
  line_too_long    | "the line is longer than 65,536 bytes"
  cut_short        | "the last line has no line break, so the trace may have been cut short"
}

pub data BadLine { number: Int, problem: Problem }

pub type Parser {
  pub readonly name: Text? = none,
  pub readonly reserve: Memory? = none,
  last: Event? = none,
  last_sample: Sample? = none,
  pub readonly is_at_fall: Bool = false,  // whether that has a lower counter than the one before
  pub readonly line_count: Int = 0,
}

pub fn Parser.new() -> Parser { Parser {} }

pub fn Parser.is_sampled(self) -> Bool { @last_sample is not none }

// Reads the text's lines from `at` on, as far as the next event, and moves `at` past them.
pub fn Parser.next_event(edit self, text: [u8], edit at: Size) -> Event? {
  while at < text.size {
    (line, after) = text[at..].cut('\n')
    at += line.size + 1
    if @parse_line(line, has_break: after is not none) is some(event) { return event }
  }

  none
}

// Reads the next line, and returns its event if it has one.
pub fn Parser.parse_line(edit self, line: [u8], has_break: Bool) -> Event? {
  @line_count += 1
  @read(line, has_break) catch problem { fail BadLine { number: @line_count, problem } }
}

// A line that's too long may have been read only in part, so its line break says nothing.
fn check_whole(line: [u8], has_break: Bool) {
  if line.size > max_line_bytes { fail Problem.line_too_long }
  if not has_break { fail Problem.cut_short }
}

fn Parser.read(edit self, line: [u8], has_break: Bool) -> Event? {
  check_whole(line, has_break)
  text = if @line_count == 1 { line.strip_prefix("\u{feff}") else line } else { line }
  words = text.words().list()
  first = try words.first()
  if first.starts_with("#") { return none }

  if first == "name" {
    if @name is not none or @last is not none { fail Problem.late_setting }
    [_, word] = words[..] else fail Problem.bad_name
    @name = word.utf8() else fail Problem.bad_name
    return none
  }

  if first == "reserve" {
    if @reserve is not none or @last is not none { fail Problem.late_setting }
    [_, word] = words[..] else fail Problem.bad_reserve
    @reserve = units.parse_size(word.utf8_lossy()) else fail Problem.bad_reserve
    return none
  }

  if @is_sampled() or (@last is none and is_meant_as_sample(words)) {
    sample = expect_sample(words)
    @last = (@last else Event {}).after_sample(sample, previous: @last_sample)
    @is_at_fall = @last_sample is some(earlier) and sample.has_fallen_from(earlier)
    @last_sample = sample
  } else {
    @last = (@last else Event {}).after(expect_change(words))
  }

  @last
}

fn is_meant_as_sample(words: [[u8]]) -> Bool { words.first_items(2).any(word => word == "sample") }

fn expect_change(words: [[u8]]) -> Change {
  if parse_change(words) is some(change) { return change }
  if parse_sample(words) is not none { fail Problem.mixed_kinds }
  fail if is_meant_as_sample(words) { Problem.bad_sample } else { Problem.bad_event }
}

fn expect_sample(words: [[u8]]) -> Sample {
  if parse_sample(words) is some(sample) { return sample }
  fail if parse_change(words) is none { Problem.bad_sample } else { Problem.mixed_kinds }
}

// This has room for three numbers and what's between them.
pub const usual_line_lookahead = 64

// " alloc " and " free ", as little-endian words.
pub const alloc_word: u64 = " alloc \0".bytes.load_le64(0)
pub const free_word: u64 = " free \0\0".bytes.load_le64(0)

// Returns the change that the text begins with, and the size of its line, if it's valid and written
// with single spaces. `parse_later_line` takes every other line, and so words all the errors.
pub inline fn usual_change(text: [u8]) -> (Change, Size)? {
  require text.size == usual_line_lookahead

  (time, time_end) = try read_number(text, 0)
  word = text.load_le64(time_end)
  is_free = (word & 0xffff_ffff_ffff) == free_word
  if not is_free and (word & 0xff_ffff_ffff_ffff) != alloc_word { return none }

  (bytes, bytes_end) = try read_number(text, time_end + 7 - Int(is_free))
  (objects, end) = if text[bytes_end] == ' ' {
    try read_number(text, bytes_end + 1)
  } else {
    (1, bytes_end)
  }

  line_break = end + Int(text[end] == '\r')
  if text[line_break] != '\n' { return none }

  change = Change {
    time: try Time.of(time),
    is_free,
    bytes: try Memory.of(bytes),
    objects: try Memory.of(objects),
  }

  (change, line_break + 1)
}

// Reads a line that comes after a first `alloc` or `free`. Returns none if it's blank or a comment.
pub fn parse_later_line(line: [u8], has_break: Bool) -> Change? {
  check_whole(line, has_break)
  words = line.words().list()
  first = try words.first()
  if first.starts_with("#") { return none }
  if first == "name" or first == "reserve" { fail Problem.late_setting }
  expect_change(words)
}

// What one event's line says.
pub data Change { time: Time, is_free: Bool, bytes: Memory, objects: Memory }

fn parse_change(words: [[u8]]) -> Change? {
  if not 3 <= words.size <= 4 { return none }
  is_free = words[1] == "free"
  if not is_free and words[1] != "alloc" { return none }

  Change {
    time: try Time.of(try words[0].parse_digits(10)),
    is_free,
    bytes: try Memory.of(try words[2].parse_digits(10)),
    objects: if words.size == 4 { try Memory.of(try words[3].parse_digits(10)) } else { 1 },
  }
}

pub inline fn Event.after(self, change: Change) -> Event {
  // It fails for exactly the changes that are impossible, or too large to count.
  spec sign = if change.is_free { -1 } else { 1 }
  spec live = @usage.live + sign * change.bytes
  spec objects = @usage.objects + sign * change.objects
  spec allocated = @usage.allocated + max(sign * change.bytes, 0)
  claim succeeds
    == (change.time >= @time
      and 0 <= objects <= live <= units.max_bytes
      and allocated <= units.max_traffic)
  claim if succeeds {
    result.time == change.time
      and result.usage.live == live
      and result.usage.objects == objects
      and result.usage.allocated == allocated
  }

  if change.time < @time { fail Problem.time_goes_back }

  usage = if change.is_free {
    Usage {
      live: Memory.of(@usage.live - change.bytes) else fail Problem.frees_too_much,
      objects: Memory.of(@usage.objects - change.objects) else fail Problem.frees_too_many,
      allocated: @usage.allocated,
    }
  } else {
    Usage {
      live: Memory.of(@usage.live + change.bytes) else fail Problem.too_much_alive,
      objects: Memory.of(@usage.objects + change.objects) else fail Problem.too_much_alive,
      allocated: Traffic.of(@usage.allocated + change.bytes) else fail Problem.too_much_traffic,
    }
  }

  if usage.objects > usage.live { fail Problem.empty_objects }
  Event { time: change.time, usage }
}

// What one sample's line says.
data Sample { time: Time, live: Memory, counter: Traffic, objects: Memory }

fn Sample.has_fallen_from(self, earlier: Sample) -> Bool { @counter < earlier.counter }

fn parse_sample(words: [[u8]]) -> Sample? {
  if not 4 <= words.size <= 5 or words[1] != "sample" { return none }

  Sample {
    time: try Time.of(try words[0].parse_digits(10)),
    live: try Memory.of(try words[2].parse_digits(10)),
    counter: try Traffic.of(try words[3].parse_digits(10)),
    objects: if words.size == 5 { try Memory.of(try words[4].parse_digits(10)) } else { 0 },
  }
}

// The totals at a sample, if these are the ones at the previous sample, or all 0 before the first.
fn Event.after_sample(self, sample: Sample, previous: Sample?) -> Event {
  // It fails for exactly the samples that are impossible, or too large to count.
  spec allocated = @usage.allocated + allocation(previous, sample)
  claim succeeds
    == (sample.time > (previous?.time else -1)
      and sample.objects <= sample.live
      and allocated <= units.max_traffic)
  claim if succeeds {
    result.time == sample.time
      and result.usage.live == sample.live
      and result.usage.objects == sample.objects
      and result.usage.allocated == allocated
  }

  var bytes: Traffic = sample.live
  if previous is some(earlier) {
    if sample.time <= earlier.time { fail Problem.early_sample }

    // A counter falls when its service restarts, and a runtime may report its live size late.
    restarted = sample.has_fallen_from(earlier)
    counted = if restarted { sample.counter } else { sample.counter - earlier.counter }
    bytes = max(counted, sample.live - earlier.live)
  }

  if bytes > units.max_traffic - @usage.allocated { fail Problem.too_much_traffic }
  if sample.objects > sample.live { fail Problem.empty_in_sample }
  Event {
    time: sample.time,
    usage: Usage {
      live: sample.live,
      objects: sample.objects,
      allocated: @usage.allocated + bytes,
    },
  }
}

// The bytes that a sample adds to its heap, alive or not.
spec fn allocation(previous: Sample?, sample: Sample) -> Int {
  earlier = previous else return sample.live
  rise = sample.counter - earlier.counter
  max(if rise >= 0 { rise } else { sample.counter }, sample.live - earlier.live)
}
