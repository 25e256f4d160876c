// These tests run the real main on a simulated machine.
import server/scenarios { CommandResult, run_command, start_command, write_file }
import ./audit
import ./plain

// api keeps 1,000 bytes alive and churns through more. cache grows from 2,000 bytes to 5,000.
const api = """
  reserve 100
  1000 alloc 1000 10
  2000 alloc 900
  2000 free 900
  3000 alloc 900
  3000 free 900
  4000 alloc 900
  4000 free 900
  5000 alloc 900
  5000 free 900

  """

const cache = """
  name cache
  reserve 200
  1500 alloc 2000
  3000 alloc 1000
  6000 alloc 2000

  """

fn with_tool(scene: fn()) {
  scenarios.run(main, autostart: false, files: [("logs/api.trace", api), ("b", cache)], scene)
}

fn refused(message: Str) -> CommandResult {
  CommandResult { exit_code: 2, stderr: "heap-budget: {message}\n" }
}

test "a shortfall has its moment and its size" with scenarios {
  with_tool(() => {
    result = run_command("-m 5000 logs/api.trace b")
    expect result.exit_code == 1
    expect result.stdout.starts_with("""
      Replayed 12 events of 2 heaps over 00:00:05.000, on a machine of 4.9 KiB.
      Live sizes plus reserves peak at 6.2 KiB (6,300 bytes), at time 6000 (00:00:05.000 in).

      SHORTFALL of 200 B at time 4000 (00:00:03.000 in)
      When api next needed room, the minimums didn't fit, so balancing stopped there.
        heap      live  reserve  minimum
        api    1.9 KiB    100 B  2.0 KiB
        cache  2.9 KiB    200 B  3.1 KiB
      With 1.3 KiB (1,300 bytes) more memory, the whole trace would fit.
      """)
  })
}

test "a machine as large as the peak is enough" with scenarios {
  with_tool(() => {
    expect run_command("-m 6300 logs/api.trace b").exit_code == 0
  })
}

// The peaks and reserves take 7,200 bytes, and the other 800 go as √4,600 to √5,000.
test "a machine with room gets limits and measurements" with scenarios {
  with_tool(() => {
    result = run_command("-m 8000 logs/api.trace b")
    expect result.exit_code == 0
    expect result.stdout.contains("""
      Suggested limits, safe for the whole trace
        heap   limit
        api     2391
        cache   5608
        total   7999

      Measurements
        heap   peak live  reserve  allocation rate  collection speed
        api      1.9 KiB    100 B          920 B/s         1.8 MiB/s
        cache    4.9 KiB    200 B         1000 B/s         3.8 MiB/s
      """)
  })
}

test "heaps that peak at different times get a warning with their limits" with scenarios {
  with_tool(() => {
    result = run_command("-m 7199 logs/api.trace b")
    expect result.exit_code == 0
    expect result.stdout.contains("Suggested limits, for the end of the trace ONLY")
    expect result.stdout.contains("Limits that never move would need 1 B more memory.")
  })
}

// Neither fills its first 500 bytes, so neither is ever measured. In the end their minimums are 100
// and 590, and the other 310 bytes go almost evenly.
test "a heap that has grown since it was measured is suggested its whole reserve" with scenarios {
  with_tool(() => {
    write_file("early", "0 alloc 490\n1 free 490\n")
    write_file("late", "2 alloc 490\n")
    expect run_command("-m 1000 --reserve 100 early late").stdout.contains("""
      Suggested limits, for the end of the trace ONLY
        heap   limit
        early    254
        late     745
      """)
  })
}

// The minimums are 110 and 590. The other 300 bytes go as √10 to √490, since early's first 490
// bytes were allocated over a minute before the end.
test "limits that are worked out afresh go by what was allocated lately" with scenarios {
  with_tool(() => {
    write_file("early.trace", "0 alloc 490\n1 free 490\n90000 alloc 10\n")
    write_file("late.trace", "90000 alloc 490\n")
    expect run_command("-m 1000 --reserve 100 early.trace late.trace").stdout.contains("""
      Suggested limits, for the end of the trace ONLY
        heap   limit
        early    147
        late     852
      """)
  })
}

// At 2x, api's limit ends at 3,800 bytes and cache's at 10,000.
test "the work is compared with the user's multiple and the best that fits" with scenarios {
  with_tool(() => {
    expect run_command("-m 8000 logs/api.trace b").stdout.ends_with("""
      Collection work, with the limits moving as the trace plays
        heap         square root  fixed 2x  fixed 1x
        api              0.001 s   0.002 s   0.005 s
        cache            0.002 s   0.002 s   0.003 s
        total            0.003 s   0.004 s   0.008 s
        collections            3         4         8
      Against fixed 2x, which goes 5.7 KiB OVER the machine: 25.0% less work.
      Against fixed 1x, the best that fits, which uses up to 7.0 KiB: 62.5% less work.

      """)
  })
}

test "the report admits it when a fixed multiple does less work" with scenarios {
  with_tool(() => {
    expect run_command("-m 6300 --multiple 2.05 logs/api.trace b").stdout.ends_with("""
      Against fixed 2.05x, which goes 7.7 KiB OVER the machine: 25.0% more work.
      No fixed multiple that was tried fits this machine.

      """)
  })
}

test "the list of moves shows memory being given up before it's taken" with scenarios {
  with_tool(() => {
    write_file("idle", "0 alloc 0 0\n")
    write_file("busy", "name \u{1b}busy\n7 alloc 60\n")
    expect run_command("-m 100 --reserve 10 --moves busy idle").stdout.starts_with("""
      time limit total heap
      0 50 50 \u{fffd}busy
      0 50 100 idle
      7 10 60 idle
      7 90 100 \u{fffd}busy

      Replayed 2 events
      """)
  })
}

test "events at the same time follow the order of the files" with scenarios {
  with_tool(() => {
    write_file("leaving", "0 alloc 80\n5 free 80\n")
    write_file("coming", "5 alloc 80\n")
    expect run_command("-m 100 --reserve 0 leaving coming").exit_code == 0
    expect run_command("-m 100 --reserve 0 coming leaving").exit_code == 1
  })
}

// The two take turns with all the memory, so one event out of order would be a shortfall.
test "long traces of different densities are merged in order" with scenarios {
  var dense = "", sparse = ""
  for turn in 0..20_000 {
    time = turn * 4
    dense.add("{time} alloc 50\n{time} alloc 50\n{time + 1} free 50\n{time + 1} free 50\n")
    sparse.add("{time + 2} alloc 100\n{time + 3} free 100\n")
  }

  with_tool(() => {
    write_file("dense", dense)
    write_file("sparse", sparse)
    result = run_command("-m 100 --reserve 0 sparse dense")
    expect result.exit_code == 0
    expect result.stdout.starts_with("Replayed 120,000 events of 2 heaps over 00:01:19.999,")
  })
}

fn run_case(case: audit.Case) -> CommandResult {
  names = List.filled_by(case.reserves.size, heap => "{heap}")
  for heap, name in names { write_file(name, case.trace(heap)) }
  run_command("-m {case.machine} --moves {names.join(" ")}")
}

fn run_audited(seed: u64) -> audit.Verdict {
  case = audit.random_case(seed)
  result = run_case(case)
  case.check(result.exit_code, result.stdout)
}

test "what's printed keeps the rules, going by the traces alone" (seed: u64) with scenarios {
  with_tool(() => { _ = run_audited(seed) })
}

test "the audited runs reach each kind of report" with scenarios {
  with_tool(() => {
    verdicts = List.filled_by(150, seed => run_audited(u64(seed)))
    for kind in audit.Verdict.all { expect verdicts.count(each => each == kind) >= 5 }
  })
}

fn work_table(case: audit.Case) -> Text {
  output = run_case(case).stdout
  section = output.cut_text("Collection work").1 else panic("every report has it")
  section.lines().filter(line => line.starts_with(" ")).join("\n")
}

test "the work up to a shortfall is that of the events that fit, under every policy" (seed: u64)
    with scenarios {
  case = audit.random_case(seed)
  with_tool(() => {
    expect work_table(case) == work_table(case.stopping_before_shortfall())
  })
}

test "the default reserve is 16M" with scenarios {
  with_tool(() => {
    write_file("plain", "0 alloc 1\n")
    expect run_command("-m 15M plain").stdout.contains(
      "SHORTFALL of 1.0 MiB (1,048,576 bytes) at time 0 (00:00:00.000 in)\nThe reserves alone"
    )
  })
}

test "bad input gets an error and no report" with scenarios {
  with_tool(() => {
    write_file("empty", "# nothing\n")
    write_file("late", "# filler\n".repeat(70_000) + "1 alloc 5\n".repeat(70_000) + "0 free 5\n")
    expect run_command("-m 1G x") == refused("\"x\": no such file or folder")
    expect run_command("-m 1G b empty") == refused("empty: the trace has no events")
    expect run_command("-m 1G b b") == refused("b: another trace is also named cache")

    // The damage comes long after a shortfall, and several blocks into the file.
    expect run_command("-m 1K b late")
      == refused("late:140001: the time is earlier than the last event's")
  })
}

// The bad line begins at the last byte of the first 512 KiB, or at the next.
test "moves are printed ahead of a bad line only if it's past the start, and a report never is"
    with scenarios {
  offset = each(512 * 1024 - 1, 512 * 1024)
  start = "1 alloc 1\n" + ("#".repeat(999) + "\n").repeat(524)
  with_tool(() => {
    write_file("late", start + "2 alloc 70".pad_end(offset - start.size - 1) + "\nwrong\n")
    result = run_command("-m 100 --reserve 0 --moves late")
    expect result.exit_code == 2 and result.stderr.starts_with("heap-budget: late:527: expected")
    expect result.stdout
      == if offset < 512 * 1024 { "" } else { "time limit total heap\n1 100 100 late\n" }
  })
}

test "bad options are refused" with scenarios {
  with_tool(() => {
    result = run_command(
      each("b", "-m 1G", "-m lots b", "-m 257T b", "-m 1G --reserve=-1 b", "-m 1G --multiple 0.9 b")
    )
    expect result.exit_code == 2 and result.stdout == ""
  })
}

// Changes one byte of a valid trace, or cuts it there.
test "a damaged trace gets a report or an error" (position: u16, new_byte: u8?) with scenarios {
  var damaged = copy api.bytes
  index = Int(position) % damaged.size
  if new_byte is some(byte) { damaged[index] = byte } else { damaged.truncate(index) }
  with_tool(() => {
    write_file("damaged", damaged)
    result = run_command("-m 7000 damaged b")
    expect result.exit_code <= 2
    expect (result.exit_code == 2) == result.stdout.is_empty()
    expect (result.exit_code == 2) == result.stderr.starts_with("heap-budget: damaged:")

    (events, bad) = plain.parse(damaged)
    if bad is some(line) {
      expect result == refused("damaged:{line.number}: {line.problem.message}")
    } else {
      expect (result.exit_code == 2) == events.is_empty()
    }
  })
}

test "a reader that goes away ends the tool with 141" with scenarios {
  with_tool(() => {
    process = start_command("-m 1G b")
    process.close_output()
    expect process.wait_for_exit(1m) == 141
  })
}

// At 1x the limit stays at 95 bytes through the shortfall, but the trace goes on to need 1,105.
test "after a shortfall, no fixed multiple is said to fit the whole trace" with scenarios {
  with_tool(() => {
    write_file("growing", "0 alloc 85\n1 alloc 10\n2 alloc 1000\n")
    expect run_command("-m 100 --reserve 10 --multiple 1.1 growing").stdout.ends_with("""
      Against fixed 1.1x, which uses up to 95 B until the shortfall: 100.0% less work.
      Against fixed 1x, the best that fits until the shortfall, which uses up to 95 B: 100.0% less work.

      """)
  })
}

test "the event that doesn't fit is no work for the fixed multiples either" with scenarios {
  with_tool(() => {
    write_file("large", "0 alloc 200\n")
    output = run_command("-m 100 --reserve 0 large").stdout
    expect output.contains("the same work") and not output.contains("less work")
  })
}

test "two names that would be printed alike are refused" with scenarios {
  with_tool(() => {
    write_file("one", "name a\u{1}\n0 alloc 1\n")
    write_file("two", "name a\u{2}\n0 alloc 100\n")
    expect run_command("-m 1G one two") == refused("two: another trace is also named a\u{fffd}")
  })
}

const cut_short = "the last line has no line break, so the trace may have been cut short"

test "a last line with no line break is refused, whatever it holds" with scenarios {
  last_line = each("5 alloc 40", "5 alloc 40\r", "# the second ho", " ", "5 all", "5 free 9999")
  with_tool(() => {
    write_file("web.trace", "0 alloc 4096\n{last_line}")
    expect run_command("-m 1G web.trace") == refused("web.trace:2: {cut_short}")

    write_file("web.trace", last_line)
    expect run_command("-m 1G web.trace") == refused("web.trace:1: {cut_short}")
  })
}

const objects_hint =
  "OBJECTS is 1 if it's left out, so write 0 on every line if objects aren't counted"

test "a line that leaves more objects alive than bytes is refused" with scenarios {
  problem = "this leaves more objects alive than bytes. {objects_hint}"
  with_tool(() => {
    write_file("worker.trace", "0 alloc 4096000 1000\n1 free 4096000\n2 alloc 4096000 1000\n")
    expect run_command("-m 1G worker.trace") == refused("worker.trace:2: {problem}")

    write_file("first", each("0 alloc 0\n", "0 alloc 8 9\n"))
    expect run_command("-m 1G first") == refused("first:1: {problem}")
  })
}

test "freeing too many objects explains OBJECTS, unless the bytes are wrong too" with scenarios {
  problem = "this frees more bytes or objects than are alive"
  with_tool(() => {
    write_file("bytes.trace", "0 alloc 100\n1 free 50\n2 free 50\n")
    expect run_command("-m 1G bytes.trace") == refused("bytes.trace:3: {problem}. {objects_hint}")

    write_file("both", "0 alloc 100 100\n1 free 101 {each(0, 101)}\n")
    expect run_command("-m 1G both") == refused("both:2: {problem}")
  })
}

test "as many objects as bytes are accepted, and so are bytes in no objects" with scenarios {
  with_tool(() => {
    write_file("a.trace", "0 alloc 8 8\n1000 free 3 3\n")
    write_file("b.trace", "0 alloc 100 0\n500 free 50 0\n1000 free 50 0\n")
    result = run_command("-m 1000 --reserve 100 a.trace b.trace")
    expect result.exit_code == 0 and result.stdout.contains("""
      Suggested limits, safe for the whole trace
        heap   limit
        a        260
        b        739
      """)
  })
}

test "a shortfall at a line that allocates more than its reserve gets a hint" with scenarios {
  with_tool(() => {
    write_file("api.trace", "reserve 700M\n0 alloc 104857600 1000\n")
    write_file(
      "web.trace",
      """
        0 alloc 104857600 1000
        10000 alloc 209715200 2000
        10000 free 209715200 2000

        """,
    )
    result = run_command("-m 1G --reserve 64M api.trace web.trace")
    expect result.exit_code == 1 and result.stdout.contains("""
      With 140.0 MiB (146,800,640 bytes) more memory, the whole trace would fit.
      The line that didn't fit allocates 200.0 MiB at once. If it's a sample, the real need may be lower.

      Measurements
      """)
  })
}

test "there's no hint if the line allocates just its reserve, or the reserves alone don't fit"
    with scenarios {
  with_tool(() => {
    write_file("web.trace", "0 alloc 850 10\n10 alloc 100 10\n20 alloc 5000 10\n")
    result = run_command("-m {each(1000, 99)} --reserve 100 web.trace")
    expect result.exit_code == 1
    expect result.stdout.contains("more memory, the whole trace would fit.\n\nMeasurements")
  })
}
