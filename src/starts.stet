// Finds where lines start, 64 bytes at a time.
import masks

// The most text that one `Scan` covers. It may look some way past its end.
pub const max_text_bytes = 63 * 1024

// A Scan is given this many bytes, from the start of its text.
pub const view_bytes = 1 << 16

const chunk_bytes = 64

// An event's line has at least 9 bytes, so no more than this many of them end in one chunk. Any
// more line breaks are passed over, which makes one line of several.
const lines_per_chunk = 8

// The offset of each line, and of the end of the last.
pub type Starts = [u16; view_bytes / chunk_bytes * lines_per_chunk]

pub type Scan { size: Size, at: Size = 0, count: Size = 0 } where size <= max_text_bytes

pub inline fn Scan.new(size: Size) -> Scan {
  require size <= max_text_bytes

  Scan { size }
}

// Scans this many more chunks, unless the text has ended.
pub inline fn Scan.advance(edit self, view: [u8], edit starts: Starts, chunk_count: Size) {
  require view.size == view_bytes, chunk_count <= 8

  at = @at
  if at >= @size { return }
  edit found = starts[@count + 1..][..chunk_count * lines_per_chunk]
  var count: Size = 0
  for chunk in 0..chunk_count {
    count += scan_chunk(view, at + chunk * chunk_bytes, edit found[count..][..lines_per_chunk])
  }

  (@at, @count) = (at + chunk_count * chunk_bytes, @count + count)
}

// Returns the number of whole lines so far, which is less than `wanted` only if there are no more.
pub inline fn Scan.reach(edit self, view: [u8], edit starts: Starts, wanted: Size) -> Size {
  require view.size == view_bytes

  while @count < wanted and @at < @size { @advance(view, edit starts, chunk_count: 2) }
  while starts[@count] > @size { @count -= 1 }
  @count
}

inline fn scan_chunk(view: [u8], at: Size, edit found: [u16]) -> Size {
  require view.size == view_bytes, at + 2 * chunk_bytes < view_bytes, found.size == lines_per_chunk
  claim result <= lines_per_chunk

  var breaks = masks.bitmask_x64(k => view[at + k] == '\n')
  count = breaks.count_ones()

  // A fixed number of starts is stored, to spare a branch. The false ones are overwritten.
  for k in 0..3 { found[k] = next_start(at, edit breaks) }
  if count <= 3 { return count }
  found[3] = next_start(at, edit breaks)
  if count == 4 { return count }
  for k in 4..lines_per_chunk { found[k] = next_start(at, edit breaks) }
  min(count, lines_per_chunk)
}

inline fn next_start(at: Size, edit breaks: u64) -> u16 {
  require at + 2 * chunk_bytes < view_bytes

  start = at + breaks.trailing_zeros() + 1
  breaks = masks.clear_first_set_bit(breaks)
  u16(start)
}

test "every line of 9 bytes or more is found, and none past the end" (extra_sizes: List<u8>) {
  var text = "", expected: List<Int> = [0]
  for extra in extra_sizes.first_items(200) {
    text.add("x".repeat(8 + Int(extra) % 100) + "\n")
    expected.push(text.size)
  }

  view = concat([text, "y\n".repeat(view_bytes / 2)])
  var scan = Scan(text.size + 1), starts: Starts = [0; 8192]
  scan.advance(view[..view_bytes], edit starts, chunk_count: 7)
  count = scan.reach(view[..view_bytes], edit starts, wanted: 1000)
  expect starts[..=count].map(start => Int(start)) == expected
}
