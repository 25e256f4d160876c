// Traces that get an error in place of a report.
import server/scenarios { run_command, write_file }
import ../plain
import ../main { api, refused, with_tool }

test "bad input gets an error and no report" with scenarios {
  with_tool(() => {
    write_file("empty", "# nothing\n")
    write_file("late", "# filler\n".repeat(70_000) + "1 alloc 5\n".repeat(70_000) + "0 free 5\n")
    expect run_command("-m 1G x") == refused("\"x\": no such file or folder")
    expect run_command("-m 1G b empty") == refused("empty: the trace has no events")
    expect run_command("-m 1G b b") == refused("b: another trace is also named cache")

    // The damage comes long after a shortfall, and several blocks into the file.
    expect run_command("-m 1K b late")
      == refused("late:140001: the time is earlier than the last event's")
  })
}

// Changes one byte of a valid trace, or cuts it there.
test "a damaged trace gets a report or an error" (position: u16, new_byte: u8?) with scenarios {
  var damaged = copy api.bytes
  index = Int(position) % damaged.size
  if new_byte is some(byte) { damaged[index] = byte } else { damaged.truncate(index) }
  with_tool(() => {
    write_file("damaged", damaged)
    result = run_command("-m 7000 damaged b")
    expect result.exit_code <= 2
    expect (result.exit_code == 2) == result.stdout.is_empty()
    expect (result.exit_code == 2) == result.stderr.starts_with("heap-budget: damaged:")

    (events, bad) = plain.parse(damaged)
    if bad is some(line) {
      expect result == refused("damaged:{line.number}: {line.problem.message}")
    } else {
      expect (result.exit_code == 2) == events.is_empty()
    }
  })
}

const cut_short = "the last line has no line break, so the trace may have been cut short"

test "a last line with no line break is refused, whatever it holds" with scenarios {
  last_line = each("5 alloc 40", "5 alloc 40\r", "# the second ho", " ", "5 all", "5 free 9999")
  with_tool(() => {
    write_file("web.trace", "0 alloc 4096\n{last_line}")
    expect run_command("-m 1G web.trace") == refused("web.trace:2: {cut_short}")

    write_file("web.trace", last_line)
    expect run_command("-m 1G web.trace") == refused("web.trace:1: {cut_short}")
  })
}

const objects_hint =
  "OBJECTS is 1 if it's left out, so write 0 on every line if objects aren't counted"

test "a line that leaves more objects alive than bytes is refused" with scenarios {
  problem = "this leaves more objects alive than bytes. {objects_hint}"
  with_tool(() => {
    write_file("worker.trace", "0 alloc 4096000 1000\n1 free 4096000\n2 alloc 4096000 1000\n")
    expect run_command("-m 1G worker.trace") == refused("worker.trace:2: {problem}")

    write_file("first", each("0 alloc 0\n", "0 alloc 8 9\n"))
    expect run_command("-m 1G first") == refused("first:1: {problem}")
  })
}

test "freeing too many objects explains OBJECTS, unless the bytes are wrong too" with scenarios {
  problem = "this frees more bytes or objects than are alive"
  with_tool(() => {
    write_file("bytes.trace", "0 alloc 100\n1 free 50\n2 free 50\n")
    expect run_command("-m 1G bytes.trace") == refused("bytes.trace:3: {problem}. {objects_hint}")

    write_file("both", "0 alloc 100 100\n1 free 101 {each(0, 101)}\n")
    expect run_command("-m 1G both") == refused("both:2: {problem}")
  })
}

test "as many objects as bytes are accepted, and so are bytes in no objects" with scenarios {
  with_tool(() => {
    write_file("a.trace", "0 alloc 8 8\n1000 free 3 3\n")
    write_file("b.trace", "0 alloc 100 0\n500 free 50 0\n1000 free 50 0\n")
    result = run_command("-m 1000 --reserve 100 a.trace b.trace")
    expect result.exit_code == 0 and result.stdout.contains("""
      Suggested limits, safe for the whole trace
        heap   limit
        a        260
        b        739
      """)
  })
}

test "a bad sample gets an error and no report" with scenarios {
  form = "TIME sample LIVE ALLOCATED [OBJECTS]"
  mixed = "a trace has either `sample` lines or `alloc` and `free` lines, and not both"
  (text, error) = each(
    ("# counters\n0 sample 100 100\n10 alloc 5\n", "3: {mixed}"),
    ("0 alloc 5\n10 sample 100 100\n", "2: {mixed}"),
    (
      "0 sample 100 100\n60000 sample 100 900\n60000 sample 100 900\n",
      "3: the time is no later than the last sample's",
    ),
    (
      "0 sample 4096 8192 64\n10000 sample 4096 64 9000\n",
      "2: this has more OBJECTS than LIVE bytes. The form is {form}",
    ),
    ("0 sample 4096\n", "1: expected {form}, in whole numbers up to 2^48, or 2^62 for ALLOCATED"),
    ("0 sample 1 0\n1 sample 1 {1 << 62}\n", "2: the trace allocates more than 2^62 bytes in all"),
    ("0 sample 1 0\n1 sample 1 5", "2: {cut_short}"),
  )

  with_tool(() => {
    write_file("bad", text)
    expect run_command("-m 1G --moves bad") == refused("bad:{error}")
  })
}

test "a setting after the first sample is refused" with scenarios {
  with_tool(() => {
    write_file(
      "late.trace",
      "0 sample 4096 0\n# changed at noon\nreserve 32M\n60000 sample 4096 100\n",
    )
    expect run_command("-m 1G late.trace")
      == refused("late.trace:3: `name` and `reserve` may each come once, before the first event")
  })
}

// The bad line begins at the last byte of the first 512 KiB, or at the next.
test "moves are printed ahead of a bad line only if it's past the start, and a report never is"
    with scenarios {
  offset = each(512 * 1024 - 1, 512 * 1024)
  (first, last) = each(("1 alloc 1", "2 alloc 70"), ("1 sample 1 1", "2 sample 1 70"))
  start = "{first}\n" + ("#".repeat(999) + "\n").repeat(524)
  with_tool(() => {
    write_file("late", start + last.pad_end(offset - start.size - 1) + "\nwrong\n")
    result = run_command("-m 100 --reserve 0 --moves late")
    expect result.exit_code == 2 and result.stderr.starts_with("heap-budget: late:527: expected")
    expect result.stdout
      == if offset < 512 * 1024 { "" } else { "time limit total heap\n1 100 100 late\n" }
  })
}
