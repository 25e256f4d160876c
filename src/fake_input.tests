// Gives a test's texts to the code that reads traces.
import system { FakeDisk }
import ./input { Input }
import ./lines { Lines }

with Fs, Disk, FileInfo, FileControl = FakeDisk.new()

// The heaps in `piped` come through pipes, and the others from files. The fake disk has no pipes,
// but a file that's empty when it's opened is read in the same way.
pub fn inputs_of(texts: [Text], piped: [Int] = []) -> List<Input> {
  List.filled_by(texts.size, heap => {
    Fs.files["./{heap}"] = if piped.has(heap) { [] } else { copy texts[heap].bytes }
    input = Input.open("{heap}", "./{heap}")
    Fs.files["./{heap}"] = copy texts[heap].bytes
    if piped.has(heap) { expect input.size is none }
    input
  })
}

pub fn read_lines(edit lines: Lines, text: [u8], from: Size, to: Size) {
  lines.read(from, to, (at, edit into) => {
    part = text[min(at, text.size)..].first_items(into.size)
    into[..part.size].copy_from(part)
    part.size
  })
}
