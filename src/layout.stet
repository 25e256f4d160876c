import unicode

// A table whose first column has names, and whose others have numbers.
pub fn columns(rows: [List<Text>]) -> Text {
  alignments = List.filled_by(rows[0].size, i => if i == 0 { unicode.Align.left } else { :right })
  unicode.format_table(rows, alignments).lines().map(line => "  {line}\n").join("")
}
