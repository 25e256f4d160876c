// How the report's sections write tables, times and sizes.
import unicode
import ./units { Time, rough_size }

// A table whose first column has names, and whose others have numbers.
pub fn columns(rows: [List<Text>]) -> Text {
  alignments = List.filled_by(rows[0].size, i => if i == 0 { unicode.Align.left } else { :right })
  unicode.format_table(rows, alignments).lines().map(line => "  {line}\n").join("")
}

pub fn moment(time: Time, start: Time) -> Text {
  "time {time} ({units.clock_text(time - start)} in)"
}

pub fn size_in_full(bytes: i128) -> Text {
  if bytes < units.kibibyte { return rough_size(bytes) }
  "{rough_size(bytes)} ({bytes.text().with_commas()} bytes)"
}
