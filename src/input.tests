import system { FakeDisk }

with Fs, Disk, FileInfo, FileControl = FakeDisk.new()

// A real pipe can't go back or skip ahead, though the fake disk's devices can.
test "a stream reads each byte once, in order, and lets go of the old ones" {
  text = "1 alloc 1\n".repeat(2000) + "#".repeat(each(0, 500))
  piece_bytes = each(33, 1000)
  Fs.files["/dev/pipe"] = copy text.bytes
  input = Input.open("pipe", "/dev/pipe")
  var source = Source(input), lines = Lines(), seen = List<u8>(), from: Size = 0
  while not source.ends_by(from) {
    source.forget_before(from)
    source.read_lines(input, edit lines, from, from + piece_bytes)
    seen.extend(lines.text())
    from += piece_bytes
    expect source is :stream(stream) and stream.bytes.size < 3000
  }

  expect seen == text.bytes and source.size() == text.size

  var offset = 0
  for call in Disk.read_at_yielding.calls {
    expect call.args.at == offset
    if call.result is :ok(count) { offset += count }
  }

  expect offset == text.size
}

test "a stream that fails is an error, and not the end of the trace" {
  Fs.files["/dev/pipe"] = copy "1 alloc 1\n2 alloc 1\n".bytes
  input = Input.open("pipe", "/dev/pipe")
  var source = Source(input), lines = Lines()
  Disk.read_at_yielding.answer_next(:failed(:denied))
  expect source.read_lines(input, edit lines, 0, 100) fails io.Error { reason: :denied, .. }
}
