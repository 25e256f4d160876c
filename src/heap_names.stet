// The rules for a heap's name. All of it has to be visible, and no two may be printed the same.
import printf
import unicode
import ./feed { BadTrace }

// The names so far, as they're printed.
pub type HeapNames { taken: Set<Text> = Set() }

pub fn HeapNames.new() -> HeapNames { HeapNames {} }

// Names the next heap by its trace's `name` line, or else by its file.
pub fn HeapNames.add(edit self, file_name: Str, given: Text?) {
  name = printf.replace_control_chars(given else stem_of(file_name))
  if invisible_part(name) is some(part) {
    fail BadTrace { message: "{file_name}: the heap's name has an invisible {part}" }
  }

  if @taken.has(name) {
    fail BadTrace { message: "{file_name}: another trace is also named {name}" }
  }

  @taken.add(name)
}

pub fn HeapNames.list(self) -> List<Text> { @taken.keys() }

// A file's name, without the folder or the extension.
fn stem_of(file_name: Str) -> Text {
  file = file_name.cut_last('/').1 else file_name
  stem = file.cut_last('.').0
  if stem.is_empty() { file } else { stem }
}

// Describes what a reader of the report couldn't see in this name, or would take for a space.
fn invisible_part(name: Str) -> Text? {
  if name.starts_with(" ") or name.ends_with(" ") { return "space at its start or end" }
  found = try name.chars.first_where(char => {
    (char.is_space() and char != ' ') or unicode.is_default_ignorable(char)
  })

  "character, U+{Int(found).hex(4).upper_ascii()}"
}
