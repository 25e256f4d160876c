// Reads pieces of a trace from a regular file, or from a stream such as a pipe.
import io
import system { Disk }
import ./lines { Lines }

// A regular file is read as far as the size that it had when it was opened. A stream has no size.
pub type Input { pub readonly name: Text, file: io.File, pub readonly size: Size? }

pub fn Input.open(name: Str, path: Path) -> Input {
  file = io.open(path)
  stat = file.stat()

  // A file that the system makes up as it's read, as in /proc, says that it's empty.
  has_size = stat.kind is :file and stat.size > 0
  Input { name, file, size: if has_size { Size(stat.size) } else { none } }
}

// Any core may read any piece of a regular file.
pub fn Input.read_lines(self, edit lines: Lines, from: Size, to: Size) {
  size = @size else panic("a stream is read through its Source")
  lines.read(from, to, (at, edit into) => {
    wanted = min(into.size, max(size - at, 0))

    // This core has no other task to run meanwhile, so the read may as well block it.
    match Disk.read_at(@file.handle, at, edit into[..wanted]) {
      :ok(count) => if count < wanted { fail @file.error(:busy) }
      :failed(reason) => fail @file.error(reason)
    }

    wanted
  })
}

// Reads an Input in order, whichever kind it is.
pub type Source = file(size: Size) | stream(Stream)

// The part of a stream that has been read, and may be asked for again.
pub type Stream { offset: Size = 0, bytes: List<u8> = [], has_ended: Bool = false }

// Fails at once if the input can't be read at all, as a folder can't.
pub fn Source.new(input: Input) -> Source {
  if input.size is some(size) { return :file(size) }
  var stream = Stream {}
  stream.fill(input, 1)
  :stream(stream)
}

// Returns none until a stream has been seen to end.
pub fn Source.size(self) -> Size? {
  match self {
    :file(size) => size
    :stream(stream) => if stream.has_ended { stream.offset + stream.bytes.size } else { none }
  }
}

pub fn Source.ends_by(self, offset: Size) -> Bool { @size() is some(size) and size <= offset }

pub fn Source.read_lines(edit self, input: Input, edit lines: Lines, from: Size, to: Size) {
  if edit self is :stream(stream) {
    stream.read_lines(input, edit lines, from, to)
  } else {
    input.read_lines(edit lines, from, to)
  }
}

// Says that no lines will be asked for that begin before this offset.
pub fn Source.forget_before(edit self, offset: Size) {
  if edit self is :stream(stream) { stream.forget_before(offset) }
}

fn Stream.read_lines(edit self, input: Input, edit lines: Lines, from: Size, to: Size) {
  lines.read(from, to, (at, edit into) => {
    @fill(input, at + into.size)
    part = @bytes[min(at - @offset, @bytes.size)..].first_items(into.size)
    into[..part.size].copy_from(part)
    part.size
  })
}

fn Stream.fill(edit self, input: Input, end: Size) {
  held = @bytes.size
  if @has_ended or @offset + held >= end { return }
  @bytes.grow_to(end - @offset, 0)
  count = input.file.read_at(@offset + held, edit @bytes[held..])
  @has_ended = held + count < @bytes.size
  @bytes.truncate(held + count)
}

fn Stream.forget_before(edit self, offset: Size) {
  count = min(offset - 1 - @offset, @bytes.size)
  if count < max(@bytes.size / 2, 1) { return }
  @bytes.remove_range(0, count)
  @offset += count
}
