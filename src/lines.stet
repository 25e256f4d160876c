// Reads the lines that begin in a range of a trace's bytes. Each line begins in just one range, so
// a trace can be cut anywhere, and its pieces read in any order.
import ./block
import ./trace { max_line_bytes }

// Enough to finish a range's last line without another read, unless that's an unusual one.
const usual_overhang = 128

// A parser may load this many bytes around the text, whatever they hold.
const margin_before = 64
const margin_after = block.window_bytes

pub type Lines {
  pub readonly buffer: List<u8> = [],
  pub readonly start: Size = 0,
  pub readonly end: Size = 0,
}

pub fn Lines.new() -> Lines { Lines {} }

// Bytes that are never used take up no memory.
pub fn Lines.with_capacity(bytes: Size) -> Lines {
  var lines = Lines {}
  lines.buffer.reserve(margin_before + bytes + usual_overhang + margin_after)
  lines
}

pub fn Lines.text(self) -> [u8] { @buffer[@start..@end] }

// Replaces the text with the lines that begin from `from` up to `to`. One that's too long may be
// cut off, but is still too long. `read_at` has to fill its slice, unless the trace ends first.
pub fn Lines.read<E>(
  edit self,
  from: Size,
  to: Size,
  read_at: fn(Size, edit [u8]) -> Size fails E,
) {
  require from < to

  // The byte before the range says whether a line begins with it.
  offset = max(from - 1, 0)
  last = margin_before + to - 1 - offset
  (@start, @end) = (margin_before, margin_before)
  @read_up_to(last + usual_overhang, offset, read_at)

  if from > 0 {
    line_break = @buffer[margin_before..min(last, @end)].find('\n') else {
      @start = @end
      return
    }

    @start += line_break + 1
  }

  if @end == last + usual_overhang and not @buffer[last..@end].has('\n') {
    @read_up_to(last + max_line_bytes + 1, offset, read_at)
  }

  if last < @end and @buffer[last..@end].find('\n') is some(at) { @end = last + at + 1 }
}

fn Lines.read_up_to<E>(
  edit self,
  end: Size,
  offset: Size,
  read_at: fn(Size, edit [u8]) -> Size fails E,
) {
  @buffer.grow_to(end + margin_after, 0)
  @end += read_at(offset + @end - margin_before, edit @buffer[@end..end])
}
