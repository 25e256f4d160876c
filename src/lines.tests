import ./fake_input

fn pieces_of(text: Str, piece_bytes: Size) -> List<Text> {
  var lines = Lines(), pieces = List<Text>()
  for from in 0..text.size + piece_bytes by piece_bytes {
    fake_input.read_lines(edit lines, text, from, from + piece_bytes)
    if not lines.text().is_empty() { pieces.push(lines.text().utf8_lossy()) }
  }

  pieces
}

expect pieces_of("ab\ncd\n\ne", 3) == ["ab\n", "cd\n", "\ne"]
expect pieces_of("ab\ncd\n\ne", 4) == ["ab\ncd\n", "\ne"]

test "every line is in one piece, and whole" (
  line_sizes: List<u8>,
  piece_bytes: u8,
  is_ended: Bool,
) {
  set_time_limit(120s)
  text = line_sizes.map(size => "x".repeat(size)).join("\n") + (if is_ended { "\n" } else { "" })
  pieces = pieces_of(text, 1 + Int(piece_bytes))
  expect pieces.join("") == text
  expect pieces[..max(pieces.size - 1, 0)].all(piece => piece.ends_with("\n"))
}

test "the longest line is read whole, and an endless one only until it's too long" {
  longest = "x".repeat(max_line_bytes) + "\n"
  expect pieces_of("\n" + longest + "y\n", 2)[0] == "\n" + longest
  expect pieces_of("\n" + "x".repeat(2 * max_line_bytes), 2)
    == ["\n" + "x".repeat(max_line_bytes + 1)]
}
