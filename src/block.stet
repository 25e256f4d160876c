// Parses blocks of event lines, sixteen side by side, if all in a block have the same shape.
//
// They have to be written with single spaces, have times of one length and the same line ending,
// and have at most 8 digits of bytes and 7 of objects. Any other block is left to the scalar
// parser.
//
// Each line is read from both ends. Its head is the end of the time and the word after it, and its
// tail is the one or two numbers before the line break. Those can't overlap, as the word has no
// digits. So if their sizes add up to the block's, there's nothing else in any line.
import masks
import ./columns { Columns, Extremes }
import ./digits { each_byte }
import ./lanes { Numbers, Words }
import ./starts { Scan, Starts, view_bytes }
import ./trace { alloc_word, free_word }
import ./units

pub const max_text_bytes = starts.max_text_bytes

// Text is read through a window that begins this far before it, and has a fixed size.
pub const lead_bytes = 32
pub const window_bytes = lead_bytes + view_bytes + 64

// The first block is small, so that little is lost if it's refused. Each is twice the one before.
const first_block_lines = 64
const max_lines = 256

const zeros = each_byte * '0'
const eight_digits = 100_000_000

// What's worked out for each line on the way. A change is negative if it's a `free`.
pub type Scratch {
  times: [i32; max_lines + 16] = [0; max_lines + 16],  // their last 8 digits, from index 16 on
  byte_changes: [i32; max_lines] = [0; max_lines],
  object_changes: [i32; max_lines] = [0; max_lines],
  starts: Starts = [0; 8192],
}

pub fn Scratch.new() -> Scratch { Scratch {} }

// What a block's lines have in common, going by its first.
data Shape { time_digits: TimeDigits, time_base: Int, has_returns: Bool }

type TimeDigits = Int where 1 <= it <= 15

// Parses whole lines from the first `size` bytes of the text, in groups of sixteen, into the rows
// after `last`. It stops at the first block that it refuses, and returns how many lines and bytes
// came before that.
pub simd fn parse(
  window: [u8],
  size: Size,
  edit scratch: Scratch,
  edit columns: Columns,
  last: Size,
  edit extremes: Extremes,
) -> (Size, Size) {
  require window.size == window_bytes, size <= max_text_bytes

  var scan = Scan(size), line: Size = 0, block_lines = first_block_lines
  loop {
    found = scan.reach(window[lead_bytes..][..view_bytes], edit scratch.starts, line + block_lines)
    count = min(found - line, block_lines) / 16 * 16
    if count == 0 { break }
    shape = shape_of(window, scratch.starts[line..=line + count]) else break
    if not read_fields(window, shape, line, count, edit scan, edit scratch) { break }

    columns.reserve(last + line + count + 1)
    add_up(scratch, count, shape.time_base, edit columns, last + line, edit extremes)
    line += count
    block_lines = min(2 * block_lines, max_lines)
  }

  (line, scratch.starts[line])
}

// Also checks that all lines end alike, and that their times differ only in the last 8 digits.
inline fn shape_of(window: [u8], starts: [u16]) -> Shape? {
  require window.size == window_bytes, starts.size > 1

  first_start = lead_bytes + starts[0]
  (time, time_end) = try digits.read_number(window, first_start)
  shape = Shape {
    time_digits: try TimeDigits.of(time_end - first_start),
    time_base: time - time % eight_digits,
    has_returns: window[lead_bytes + starts[1] - 2] == '\r',
  }

  if shape.time_base + eight_digits > units.max_time { return none }
  var differences: u64 = 0
  if shape.time_digits > 8 {
    first = window.load_le64(first_start)
    for start in starts[..starts.size - 1] {
      differences |= window.load_le64(lead_bytes + start) ^ first
    }

    differences = differences <<% (8 * (16 - shape.time_digits))
  }

  if shape.has_returns {
    for start in starts[1..] { differences |= window[lead_bytes + start - 2] ^ '\r' }
  }

  if differences == 0 { shape } else { none }
}

// Evidence against a block, which is gathered in lanes and only looked at when it's all been read.
data Faults {
  highest_digit: [u8; 64] = [0; 64],
  separators: Words = [0; 8],  // the top 5 bits should stay 0
  words: Numbers = [0; 16],    // should stay 0
  least_run: Numbers = [64; 16],
}

inline fn Faults.note_digits(edit self, words: Words) {
  bytes = lanes.bytes_of(words)
  for k in 0..64 { @highest_digit[k] = max(@highest_digit[k], bytes[k]) }
}

inline fn Faults.are_absent(self) -> Bool {
  masks.bitmask_x64(k => @highest_digit[k] > 9) == 0
    and masks.bitmask_x16(k => (@words[k] != 0) | (@least_run[k] == empty_run)) == 0
    and @separators.all(bits => bits >> 59 == 0)
}

// Eight lines' fields, with a digit's value in each byte. See `run_of` for the runs.
data Fields {
  time: Words,
  word: Words,
  first_number: Words,  // 0 if the line has only one
  first_run: Words,
  last_number: Words,
  last_run: Words,
}

// Fills in the times and the changes, and returns whether the lines all have the shape.
inline fn read_fields(
  window: [u8],
  shape: Shape,
  first_line: Size,
  line_count: Size,
  edit scan: Scan,
  edit scratch: Scratch,
) -> Bool {
  require window.size == window_bytes, line_count <= max_lines, first_line + line_count < 8192

  view = window[lead_bytes..][..view_bytes]
  ending_bytes = 1 + Int(shape.has_returns)
  heads = window[lead_bytes + shape.time_digits - 8..][..view_bytes + 32]
  tails = window[lead_bytes - ending_bytes - 16..][..view_bytes + 32]
  time_mask = u64.max_value() <<% (8 * max(8 - shape.time_digits, 0))

  var faults = Faults {}, sizes = [i32(0); 16]
  for group in 0..line_count / 16 {
    at = 16 * group
    line = first_line + at

    // Scanning ahead takes scalar instructions, which can run beside the vector ones.
    scan.advance(view, edit scratch.starts, chunk_count: 4)
    low = fields_of(heads, tails, scratch.starts[line..line + 15], time_mask, edit faults)
    high = fields_of(heads, tails, scratch.starts[line + 2..line + 17], time_mask, edit faults)
    scan.advance(view, edit scratch.starts, chunk_count: 3)
    times = lanes.decimal_values(low.time, high.time)
    first_numbers = lanes.decimal_values(low.first_number, high.first_number)
    last_numbers = lanes.decimal_values(low.last_number, high.last_number)
    first_runs = lanes.low_halves(low.first_run, high.first_run)
    last_runs = lanes.low_halves(low.last_run, high.last_run)
    word_starts = lanes.low_halves(low.word, high.word)
    word_ends = lanes.high_halves(low.word, high.word)

    var byte_changes = [i32(0); 16], object_changes = [i32(0); 16]
    for k in 0..16 {
      is_free = word_starts[k] == i32.wrap(free_word)
      unless_alloc = faults.words[k] | (word_starts[k] ^ i32.wrap(alloc_word))
      with_start = if is_free { faults.words[k] } else { unless_alloc }
      wrong_end = if is_free {
        (word_ends[k] ^ i32(free_word >> 32)) & 0xffff
      } else {
        (word_ends[k] ^ i32(alloc_word >> 32)) & 0xff_ffff
      }

      faults.words[k] = with_start | wrong_end
      faults.least_run[k] = min(faults.least_run[k], last_runs[k])

      has_objects = first_runs[k] != empty_run
      sizes[k] = sizes[k] +% ((first_runs[k] +% last_runs[k]) >> 3)
      sizes[k] = if is_free { sizes[k] -% 1 } else { sizes[k] }
      sizes[k] = if has_objects { sizes[k] +% 1 } else { sizes[k] }

      bytes = if has_objects { first_numbers[k] } else { last_numbers[k] }
      objects: i32 = if has_objects { last_numbers[k] } else { 1 }
      byte_changes[k] = if is_free { 0 -% bytes } else { bytes }
      object_changes[k] = if is_free { 0 -% objects } else { objects }
    }

    for k in 0..16 { scratch.times[16 + at + k] = times[k] }
    for k in 0..16 { scratch.byte_changes[at + k] = byte_changes[k] }
    for k in 0..16 { scratch.object_changes[at + k] = object_changes[k] }
  }

  var size = line_count * (shape.time_digits + " alloc ".size + ending_bytes)
  for each in sizes { size += each }
  faults.are_absent()
    and size == scratch.starts[first_line + line_count] - scratch.starts[first_line]
}

inline fn fields_of(
  heads: [u8],
  tails: [u8],
  starts: [u16],
  time_mask: u64,
  edit faults: Faults,
) -> Fields {
  require heads.size == view_bytes + 32, tails.size == view_bytes + 32, starts.size == 15

  (time_text, word) = load_pairs(heads, starts[..14])
  (before_last, last_text) = load_pairs(tails, starts[1..])
  var time = [u64(0); 8]
  for k in 0..8 { time[k] = (time_text[k] ^ zeros) & time_mask }
  last_run = run_of(last_text)
  last_number = digits_in(last_text, last_run)

  // Shifts out the last number and the byte before it, which is a space if none of its bits is
  // left.
  var rest = [u64(0); 8], first_text = [u64(0); 8]
  for k in 0..8 {
    rest[k] = if last_run[k] < 64 { last_text[k] <<% Int(last_run[k]) } else { 0 }
  }

  for k in 0..8 { faults.separators[k] |= rest[k] }
  for k in 0..8 {
    first_text[k] = (rest[k] <<% 5) | shift_right(before_last[k], 59 -% last_run[k])
  }

  first_run = run_of(first_text)
  var first_number = digits_in(first_text, first_run)
  for k in 0..8 {
    first_number[k] = if first_run[k] == empty_run { 0 } else { first_number[k] }
  }

  faults.note_digits(time)
  faults.note_digits(first_number)
  faults.note_digits(last_number)
  Fields { time, word, first_number, first_run, last_number, last_run }
}

// Loads 16 bytes from each of the places 0, 1, 4, 5, 8, 9, 12 and 13, as their first words and
// their second words.
inline fn load_pairs(text: [u8], places: [u16]) -> (Words, Words) {
  require text.size == view_bytes + 32, places.size == 14

  var low = [u64(0); 8], high = [u64(0); 8], firsts = [u64(0); 8], seconds = [u64(0); 8]
  for k in 0..8 {
    low[k] = text.load_le64(Int(places[k / 2 * 4]) + 8 * (k % 2))
  }

  for k in 0..8 {
    high[k] = text.load_le64(Int(places[k / 2 * 4 + 1]) + 8 * (k % 2))
  }

  for k in 0..8 {
    firsts[k] = if k % 2 == 0 { low[k] } else { high[k - 1] }
  }

  for k in 0..8 {
    seconds[k] = if k % 2 == 0 { low[k + 1] } else { high[k] }
  }

  (firsts, seconds)
}

const empty_run = 3

// Every digit has the bit 0x10, and a space doesn't. A word's *run* is the number of bits above the
// last byte's that lacks it: 8 for each digit at the word's end and 3 more, or 64 for eight digits.
inline fn run_of(words: Words) -> Words {
  var runs = [u64(0); 8]
  for k in 0..8 {
    runs[k] = u64((~words[k] & (each_byte * 0x10)).leading_zeros())
  }

  runs
}

// Clears all but the run. Its 3 extra bits are the same in a space as in a digit, so they become 0.
inline fn digits_in(words: Words, runs: Words) -> Words {
  var kept = [u64(0); 8]
  for k in 0..8 {
    kept[k] = (words[k] ^ zeros) & ~shift_right(u64.max_value(), runs[k])
  }

  kept
}

inline fn shift_right(word: u64, count: u64) -> u64 {
  if count < 64 { word >> Int(count) } else { 0 }
}

// A running total in every lane, with its extremes so far.
data Total { now: [Int; 8], lowest: [Int; 8], highest: [Int; 8] }

inline fn Total.new(start: Int) -> Total {
  Total { now: [start; 8], lowest: [start; 8], highest: [start; 8] }
}

// The caller keeps the totals under 2^62 + 2^48, and the text adds less than 2^40, so none wraps.
inline fn Total.add(edit self, changes: Numbers, edit out: [Int]) {
  require out.size == 16

  sums = lanes.running_sums(changes)
  var low = [0; 8], high = [0; 8]
  for k in 0..8 { low[k] = @now[k] +% Int(sums[k]) }
  for k in 0..8 { high[k] = @now[k] +% Int(sums[8 + k]) }
  for k in 0..8 { out[k] = low[k] }
  for k in 0..8 { out[8 + k] = high[k] }
  for k in 0..8 { @lowest[k] = min(@lowest[k], min(low[k], high[k])) }
  for k in 0..8 { @highest[k] = max(@highest[k], max(low[k], high[k])) }
  for k in 0..8 { @now[k] = high[7] }
}

inline fn add_up(
  scratch: Scratch,
  line_count: Size,
  time_base: Int,
  edit columns: Columns,
  last: Size,
  edit extremes: Extremes,
) {
  require line_count <= max_lines

  before = columns.get(last)
  edit times = columns.times[last + 1..][..line_count]
  edit lives = columns.lives[last + 1..][..line_count]
  edit objects = columns.objects[last + 1..][..line_count]
  edit allocated = columns.allocated[last + 1..][..line_count]

  var live_total = Total(before.live), object_total = Total(before.objects)
  var allocated_total = Total(before.allocated), time_steps = [i32(0); 16]
  var lowest_surplus = [extremes.lowest_surplus; 8]
  for group in 0..line_count / 16 {
    at = 16 * group
    var byte_changes = [i32(0); 16], object_changes = [i32(0); 16], allocations = [i32(0); 16]
    for k in 0..16 { byte_changes[k] = scratch.byte_changes[at + k] }
    for k in 0..16 { object_changes[k] = scratch.object_changes[at + k] }
    for k in 0..16 { allocations[k] = max(byte_changes[k], 0) }
    for k in 0..16 {
      time_steps[k] |= scratch.times[16 + at + k] -% scratch.times[15 + at + k]
    }

    for k in 0..8 { times[at + k] = time_base +% Int(scratch.times[16 + at + k]) }
    for k in 0..8 {
      times[at + 8 + k] = time_base +% Int(scratch.times[24 + at + k])
    }

    live_total.add(byte_changes, edit lives[at..at + 16])
    object_total.add(object_changes, edit objects[at..at + 16])
    allocated_total.add(allocations, edit allocated[at..at + 16])
    for k in 0..8 {
      low = lives[at + k] -% objects[at + k]
      high = lives[at + 8 + k] -% objects[at + 8 + k]
      lowest_surplus[k] = min(lowest_surplus[k], min(low, high))
    }
  }

  highest_before = extremes.highest_live
  for k in 0..8 {
    extremes.lowest_objects = min(extremes.lowest_objects, object_total.lowest[k])
    extremes.lowest_surplus = min(extremes.lowest_surplus, lowest_surplus[k])
    extremes.highest_live = max(extremes.highest_live, live_total.highest[k])
  }

  if extremes.highest_live > highest_before { extremes.peak_is_from = last }
  if times[0] < before.time or masks.bitmask_x16(k => time_steps[k] < 0) != 0 {
    extremes.is_in_order = false
  }
}
