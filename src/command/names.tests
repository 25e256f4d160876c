// What a heap may be called.
import random
import server/scenarios { run_command, write_file }
import ../main { refused, with_tool }

test "two files with the same name in different folders are refused" with scenarios {
  with_tool(() => {
    write_file("monday/web.trace", "0 alloc 4096\n")
    write_file("tuesday/web.trace", "0 alloc 8192\n")
    expect run_command("-m 1G monday/web.trace tuesday/web.trace")
      == refused("tuesday/web.trace: another trace is also named web")
  })
}

test "two names that would be printed alike are refused" with scenarios {
  with_tool(() => {
    write_file("one", "name a\u{1}\n0 alloc 1\n")
    write_file("two", "name a\u{2}\n0 alloc 100\n")
    expect run_command("-m 1G one two") == refused("two: another trace is also named a\u{fffd}")
  })
}

test "a name that ends in a space is refused" with scenarios {
  with_tool(() => {
    write_file("web.trace", "0 alloc 1000000\n")
    write_file("web .trace", "0 alloc 90000000\n")
    expect run_command("-m 1G web.trace 'web .trace'")
      == refused("web .trace: the heap's name has an invisible space at its start or end")
  })
}

test "a name that ends in a zero-width space is refused" with scenarios {
  with_tool(() => {
    write_file("pasted.trace", "name web\u{200b}\n0 alloc 1000000\n")
    expect run_command("-m 1G pasted.trace")
      == refused("pasted.trace: the heap's name has an invisible character, U+200B")
  })
}

// White space and default-ignorable characters are invisible, unless they're printed as U+FFFD.
const visible_chars = "ab.é漢\u{fffd}"
const replaced_chars = "\u{1}\u{b}\u{85}\u{61c}\u{200e}\u{2028}\u{202e}\u{2066}"

const invisible_chars = "\u{a0}\u{ad}\u{34f}\u{115f}\u{1680}\u{180e}\u{2003}\u{200b}\u{200d}"
  + "\u{202f}\u{2060}\u{3000}\u{3164}\u{fe0f}\u{feff}\u{ffa0}\u{1d173}\u{e0041}\u{e0fff}"

test "a heap is refused unless all of its name can be seen, and is pinned by what's seen" (
  seed: u64,
) with scenarios {
  is_from_file = each(true, false)
  var rng = random.new(seed), name = "", printed = "", has_invisible = false
  for _ in 0..=rng.below(5) {
    space = if is_from_file { " " } else { "a" }
    kind = [visible_chars, visible_chars, space, replaced_chars, invisible_chars][rng.below(5)]
    char = kind.char_list()[rng.below(kind.char_count())]
    name.push_char(char)
    printed.push_char(if kind == replaced_chars { '\u{fffd}' } else { char })
    if kind == invisible_chars { has_invisible = true }
  }

  // Only the name counts, and not the rest of the path.
  file = if is_from_file { "\u{a0}/{name}.\u{200b}" } else { "\u{200b} .trace" }
  with_tool(() => {
    write_file(file, if is_from_file { "0 alloc 1\n" } else { "name {name}\n0 alloc 1\n" })
    result = run_command("-m 1G --moves --pin '{printed}=20M' '{file}'")
    if has_invisible or name.trim() != name {
      expect result.exit_code == 2 and result.stdout == "" and result.stderr.contains("invisible")
    } else {
      expect result.exit_code == 0 and result.stdout.contains("\n  {printed}  ")
    }
  })
}
