// These tests run the real main on a simulated machine.
import server/scenarios { CommandResult, run_command, start_command, write_file }
import ./audit

// api keeps 1,000 bytes alive and churns through more. cache grows from 2,000 bytes to 5,000.
pub const api = """
  reserve 100
  1000 alloc 1000 10
  2000 alloc 900
  2000 free 900
  3000 alloc 900
  3000 free 900
  4000 alloc 900
  4000 free 900
  5000 alloc 900
  5000 free 900

  """

const cache = """
  name cache
  reserve 200
  1500 alloc 2000
  3000 alloc 1000
  6000 alloc 2000

  """

pub fn with_tool(scene: fn()) {
  scenarios.run(main, autostart: false, files: [("logs/api.trace", api), ("b", cache)], scene)
}

pub fn refused(message: Str) -> CommandResult {
  CommandResult { exit_code: 2, stderr: "heap-budget: {message}\n" }
}

// The peaks and reserves take 7,200 bytes, and the other 800 go as √4,600 to √5,000.
test "a machine with room gets limits and measurements" with scenarios {
  with_tool(() => {
    result = run_command("-m 8000 logs/api.trace b")
    expect result.exit_code == 0
    expect result.stdout.contains("""
      Suggested limits, safe for the whole trace
        heap   limit
        api     2391
        cache   5608
        total   7999

      Measurements
        heap   peak live  reserve  allocation rate  collection speed
        api      1.9 KiB    100 B          920 B/s         1.8 MiB/s
        cache    4.9 KiB    200 B         1000 B/s         3.8 MiB/s
      """)
  })
}

test "heaps that peak at different times get a warning with their limits" with scenarios {
  with_tool(() => {
    result = run_command("-m 7199 logs/api.trace b")
    expect result.exit_code == 0
    expect result.stdout.contains("Suggested limits, for the end of the trace ONLY")
    expect result.stdout.contains("Limits that never move would need 1 B more memory.")
  })
}

// Neither fills its first 500 bytes, so neither is ever measured. In the end their minimums are 100
// and 590, and the other 310 bytes go almost evenly.
test "a heap that has grown since it was measured is suggested its whole reserve" with scenarios {
  with_tool(() => {
    write_file("early", "0 alloc 490\n1 free 490\n")
    write_file("late", "2 alloc 490\n")
    expect run_command("-m 1000 --reserve 100 early late").stdout.contains("""
      Suggested limits, for the end of the trace ONLY
        heap   limit
        early    254
        late     745
      """)
  })
}

// The minimums are 110 and 590. The other 300 bytes go as √10 to √490, since early's first 490
// bytes were allocated over a minute before the end.
test "limits that are worked out afresh go by what was allocated lately" with scenarios {
  with_tool(() => {
    write_file("early.trace", "0 alloc 490\n1 free 490\n90000 alloc 10\n")
    write_file("late.trace", "90000 alloc 490\n")
    expect run_command("-m 1000 --reserve 100 early.trace late.trace").stdout.contains("""
      Suggested limits, for the end of the trace ONLY
        heap   limit
        early    147
        late     852
      """)
  })
}

// At 2x, api's limit ends at 3,800 bytes and cache's at 10,000.
test "the work is compared with the user's multiple and the best that fits" with scenarios {
  with_tool(() => {
    expect run_command("-m 8000 logs/api.trace b").stdout.ends_with("""
      Collection work, with the limits moving as the trace plays
        heap         square root  fixed 2x  fixed 1x
        api              0.001 s   0.002 s   0.005 s
        cache            0.002 s   0.002 s   0.003 s
        total            0.003 s   0.004 s   0.008 s
        collections            3         4         8
      Against fixed 2x, which goes 5.7 KiB OVER the machine: 25.0% less work.
      Against fixed 1x, the best that fits, which uses up to 7.0 KiB: 62.5% less work.
      That work is for moving limits. To cost the suggested ones, run again with each as a --pin.

      """)
  })
}

test "the report admits it when a fixed multiple does less work" with scenarios {
  with_tool(() => {
    expect run_command("-m 6300 --multiple 2.05 logs/api.trace b").stdout.ends_with("""
      Against fixed 2.05x, which goes 7.7 KiB OVER the machine: 25.0% more work.
      No fixed multiple that was tried fits this machine.

      """)
  })
}

test "the list of moves shows memory being given up before it's taken" with scenarios {
  with_tool(() => {
    write_file("idle", "0 alloc 0 0\n")
    write_file("busy", "name \u{1b}busy\n7 alloc 60\n")
    expect run_command("-m 100 --reserve 10 --moves busy idle").stdout.starts_with("""
      time limit total heap
      0 50 50 \u{fffd}busy
      0 50 100 idle
      7 10 60 idle
      7 90 100 \u{fffd}busy

      Replayed 2 events
      """)
  })
}

test "events at the same time follow the order of the files" with scenarios {
  with_tool(() => {
    write_file("leaving", "0 alloc 80\n5 free 80\n")
    write_file("coming", "5 alloc 80\n")
    expect run_command("-m 100 --reserve 0 leaving coming").exit_code == 0
    expect run_command("-m 100 --reserve 0 coming leaving").exit_code == 1
  })
}

// The two take turns with all the memory, so one event out of order would be a shortfall.
test "long traces of different densities are merged in order" with scenarios {
  var dense = "", sparse = ""
  for turn in 0..20_000 {
    time = turn * 4
    dense.add("{time} alloc 50\n{time} alloc 50\n{time + 1} free 50\n{time + 1} free 50\n")
    sparse.add("{time + 2} alloc 100\n{time + 3} free 100\n")
  }

  with_tool(() => {
    write_file("dense", dense)
    write_file("sparse", sparse)
    result = run_command("-m 100 --reserve 0 sparse dense")
    expect result.exit_code == 0
    expect result.stdout.starts_with("Replayed 120,000 events of 2 heaps over 00:01:19.999,")
  })
}

fn run_case(case: audit.Case) -> CommandResult {
  names = List.filled_by(case.reserves.size, heap => "{heap}")
  for heap, name in names { write_file(name, case.trace(heap)) }
  pins = case.pins.map((heap, size) => "--pin {heap}={size} ").join("")
  run_command("-m {case.machine} --moves {pins}{names.join(" ")}")
}

fn run_audited(case: audit.Case) -> audit.Verdict {
  result = run_case(case)
  case.check(result.exit_code, result.stdout)
}

test "what's printed keeps the rules, going by the traces alone" (seed: u64) with scenarios {
  with_tool(() => { _ = run_audited(audit.random_case(seed)) })
}

test "the audited runs reach each kind of report" with scenarios {
  with_tool(() => {
    verdicts = List.filled_by(150, seed => run_audited(audit.random_case(u64(seed))))
    for kind in audit.Verdict.all { expect verdicts.count(each => each == kind) >= 5 }
  })
}

test "what's printed for sampled traces keeps the same rules" (seed: u64) with scenarios {
  with_tool(() => { _ = run_audited(audit.random_sampled_case(seed)) })
}

test "the audited runs of sampled traces reach each kind of report" with scenarios {
  with_tool(() => {
    verdicts = List.filled_by(300, seed => run_audited(audit.random_sampled_case(u64(seed))))
    for kind in audit.Verdict.all { expect verdicts.count(each => each == kind) >= 5 }
  })
}

test "what's printed with pins keeps the same rules" (seed: u64) with scenarios {
  with_tool(() => { _ = run_audited(audit.random_pinned_case(seed)) })
}

test "the audited runs with pins reach each kind of report" with scenarios {
  with_tool(() => {
    verdicts = List.filled_by(600, seed => run_audited(audit.random_pinned_case(u64(seed))))
    for kind in audit.Verdict.all { expect verdicts.count(each => each == kind) >= 5 }
  })
}

test "what's printed keeps the same rules whenever the traces start" (seed: u64) with scenarios {
  case = each(audit.random_case(seed), audit.random_sampled_case(seed))
  with_tool(() => { _ = run_audited(audit.with_new_starts(case, seed)) })
}

fn safe_limits(case: audit.Case) -> List<Int>? {
  output = run_case(case).stdout
  if output.contains("safe for the whole trace") { case.suggested_limits(output) } else { none }
}

test "limits that are safe for the whole trace don't depend on when a trace starts" (seed: u64)
    with scenarios {
  case = each(audit.random_case(seed), audit.random_pinned_case(seed))
  with_tool(() => {
    expect safe_limits(audit.with_new_starts(case, seed)) == safe_limits(case)
  })
}

// The work table's columns after the balancer's, and what's said of each multiple's memory.
fn fixed_multiples(output: Str) -> List<Text> {
  section = output.cut_text("Collection work").1 else panic("every report has it")
  section.lines()[1..].filter(line => line != audit.moving_note).map(line => {
    if not line.starts_with(" ") { return Text(line.cut(':').0) }
    line.trim()
      .split_text("  ")
      .filter(cell => not cell.is_blank())[2..]
      .map(cell => cell.trim())
      .join("|")
  })
}

test "pins that can be kept change nothing about the fixed multiples" (seed: u64) with scenarios {
  case = audit.random_pinned_case(seed)
  with_tool(() => {
    (pinned, free) = (run_case(case), run_case(audit.Case { ..case, pins: Map() }))
    if pinned.exit_code == 0 {
      expect fixed_multiples(pinned.stdout) == fixed_multiples(free.stdout)
    }
  })
}

fn work_table(case: audit.Case) -> Text {
  output = run_case(case).stdout
  section = output.cut_text("Collection work").1 else panic("every report has it")
  section.lines().filter(line => line.starts_with(" ")).join("\n")
}

test "the work up to a shortfall is that of the events that fit, under every policy" (seed: u64)
    with scenarios {
  unpinned = audit.random_case(seed)
  case = if each(false, true) { audit.with_pins(unpinned, seed) } else { unpinned }
  with_tool(() => {
    expect work_table(case) == work_table(case.stopping_before_shortfall())
  })
}

test "the default reserve is 16M" with scenarios {
  with_tool(() => {
    write_file("plain", "0 alloc 1\n")
    expect run_command("-m 15M plain").stdout.contains(
      "SHORTFALL of 1.0 MiB (1,048,576 bytes) at time 0 (00:00:00.000 in)\nThe reserves alone"
    )
  })
}

test "bad options are refused" with scenarios {
  with_tool(() => {
    result = run_command(
      each("b", "-m 1G", "-m lots b", "-m 257T b", "-m 1G --reserve=-1 b", "-m 1G --multiple 0.9 b")
    )
    expect result.exit_code == 2 and result.stdout == ""
  })
}

test "a reader that goes away ends the tool with 141" with scenarios {
  with_tool(() => {
    process = start_command("-m 1G b")
    process.close_output()
    expect process.wait_for_exit(1m) == 141
  })
}

// At 1x the limit stays at 95 bytes through the shortfall, but the trace goes on to need 1,105.
test "after a shortfall, no fixed multiple is said to fit the whole trace" with scenarios {
  with_tool(() => {
    write_file("growing", "0 alloc 85\n1 alloc 10\n2 alloc 1000\n")
    expect run_command("-m 100 --reserve 10 --multiple 1.1 growing").stdout.ends_with("""
      Against fixed 1.1x, which uses up to 95 B until the shortfall: 100.0% less work.
      Against fixed 1x, the best that fits until the shortfall, which uses up to 95 B: 100.0% less work.

      """)
  })
}

test "the event that doesn't fit is no work for the fixed multiples either" with scenarios {
  with_tool(() => {
    write_file("large", "0 alloc 200\n")
    output = run_command("-m 100 --reserve 0 large").stdout
    expect output.contains("the same work") and not output.contains("less work")
  })
}

// Keeps some MiB alive, and ten times allocates some more and frees it 50 ms later.
fn churning_trace(kept: Int, objects: Int, start: Int, churned: Int) -> Text {
  var text = "0 alloc {kept << 20} {objects}\n"
  for time in start..start + 1000 by 100 {
    text.add("{time} alloc {churned << 20} 100\n{time + 50} free {churned << 20} 100\n")
  }

  text
}

pub fn write_churning_traces() {
  write_file("web.trace", churning_trace(kept: 40, objects: 1000, start: 100, churned: 60))
  write_file("api.trace", churning_trace(kept: 100, objects: 5000, start: 120, churned: 20))
  write_file(
    "svc.trace",
    "name billing\n" + churning_trace(kept: 120, objects: 2000, start: 140, churned: 30),
  )
}

test "with one heap unpinned, the work is for limits that never move" with scenarios {
  with_tool(() => {
    write_file("my web.trace", "0 sample 104857600 0\n10000 sample 146800640 2097152000\n")
    write_file(
      "vendor .trace",
      "name vendor\n0 sample 62914560 0\n10000 sample 62914560 419430400\n",
    )
    result = run_command("-m 1G --pin vendor=256M 'my web.trace' 'vendor .trace'")
    expect result.exit_code == 0 and result.stdout == """
      Replayed 4 events of 2 heaps over 00:00:10.000, on a machine of 1.0 GiB.
      Live sizes plus reserves peak at 232.0 MiB (243,269,632 bytes), at time 10000 (00:00:10.000 in).
      Peaks between samples can't be seen. The longest gap is 00:00:10.000, in my web.

      Suggested limits, safe for the whole trace
        heap    limit
        my web   768M
        vendor   256M
        total   1024M

      Measurements
        heap    peak live   reserve  allocation rate  collection speed
        my web  140.0 MiB  16.0 MiB      200.0 MiB/s         3.6 GiB/s
        vendor   60.0 MiB  16.0 MiB       40.0 MiB/s         3.5 GiB/s

      Collection work, with limits that never move
        heap         square root  fixed 2x  fixed 4.5x
        my web           0.102 s   0.543 s     0.156 s
        vendor           0.033 s   0.117 s     0.033 s
        total            0.136 s   0.660 s     0.189 s
        collections            5        24           7
      Against fixed 2x, which uses up to 395.5 MiB: 79.4% less work.
      Against fixed 4.5x, the best that fits, which uses up to 860.4 MiB: 28.2% less work.

      """
  })
}

test "the saving isn't left to read as that of the suggested limits" with scenarios {
  with_tool(() => {
    write_churning_traces()
    output = run_command("-m 700M web.trace api.trace svc.trace").stdout
    expect output.contains("safe for the whole trace")
    expect output.ends_with(" less work.\n{audit.moving_note}\n")
  })
}

test "limits that are called safe can always be costed as pins" (seed: u64) with scenarios {
  var case = audit.random_pinned_case(seed)
  if each(false, true) { case.pins = Map() }
  with_tool(() => {
    output = run_case(case).stdout
    if not output.contains("safe for the whole trace") { return }
    for heap, limit in case.suggested_limits(output) { case.pins[heap] = limit }
    expect run_audited(case) is :steady
  })
}

// For 250 s it allocates 100 MB a second, in objects of 100 bytes. From 20 s on it frees as much.
fn job_trace(start: Int, interval: Int) -> Text {
  var text = ""
  for time in 0..250_000 by interval {
    batch = "{100_000 * interval} {1000 * interval}"
    text.add("{start + time} alloc {batch}\n")
    if time >= 20_000 { text.add("{start + time} free {batch}\n") }
  }

  text
}

fn write_jobs_an_hour_apart(interval: Int) {
  write_file("a.trace", job_trace(start: 0, interval))
  write_file("b.trace", job_trace(start: 3_600_000, interval))
}

test "the same job, run an hour later, is suggested the same limit" with scenarios {
  with_tool(() => {
    write_jobs_an_hour_apart(interval: 100)
    expect run_command("-m 32G a.trace b.trace").stdout.contains("""
      Suggested limits, safe for the whole trace
        heap    limit
        a      16384M
        b      16384M
      """)
  })
}

test "two jobs get the same limit, though the replay collected them differently" with scenarios {
  with_tool(() => {
    write_jobs_an_hour_apart(interval: 10_000)
    result = run_command("-m 32G a.trace b.trace")
    expect result.exit_code == 0 and result.stdout == """
      Replayed 96 events of 2 heaps over 01:04:00.000, on a machine of 32.0 GiB.
      Live sizes plus reserves peak at 4.7 GiB (5,033,554,432 bytes), at time 3620000 (01:00:20.000 in).
      The trace of a ends 01:00:00.000 early. After that, its heap counts as unchanged.
      The trace of b starts 01:00:00.000 late. Until then, its heap counts as empty.

      Suggested limits, safe for the whole trace
        heap    limit
        a      16384M
        b      16384M
        total  32768M

      Measurements
        heap  peak live   reserve  allocation rate  collection speed
        a       2.8 GiB  16.0 MiB        6.2 MiB/s         1.9 GiB/s
        b       2.8 GiB  16.0 MiB        6.2 MiB/s         1.9 GiB/s

      Collection work, with the limits moving as the trace plays
        heap         square root  fixed 2x  fixed 4.5x
        a                2.502 s   9.507 s     3.503 s
        b                0.501 s   9.507 s     3.503 s
        total            3.003 s  19.014 s     7.006 s
        collections            3        14           6
      Against fixed 2x, which uses up to 11.2 GiB: 84.2% less work.
      Against fixed 4.5x, the best that fits, which uses up to 25.1 GiB: 57.1% less work.
      That work is for moving limits. To cost the suggested ones, run again with each as a --pin.

      """
  })
}

test "of two equal peaks, the first one's objects give the cost" with scenarios {
  with_tool(() => {
    write_file(
      "few.trace",
      "0 alloc 100000000 0\n10 free 100000000 0\n20 alloc 100000000 3120000\n",
    )
    write_file(
      "many.trace",
      "0 alloc 100000000 3120000\n10 free 100000000 3120000\n20 alloc 100000000 0\n",
    )
    result = run_command("-m 1G --reserve 0 few.trace many.trace")
    expect result.exit_code == 0 and result.stdout == """
      Replayed 6 events of 2 heaps over 00:00:00.020, on a machine of 1.0 GiB.
      Live sizes plus reserves peak at 190.7 MiB (200,000,000 bytes), at time 0 (00:00:00.000 in).

      Suggested limits, safe for the whole trace
        heap   limit
        few     373M
        many    650M
        total  1023M

      Measurements
        heap  peak live  reserve  allocation rate  collection speed
        few    95.4 MiB      0 B        9.3 GiB/s         3.6 GiB/s
        many   95.4 MiB      0 B        9.3 GiB/s       917.0 MiB/s

      Collection work, with the limits moving as the trace plays
        heap         square root  fixed 2x
        few              0.000 s   0.026 s
        many             0.000 s   0.104 s
        total            0.000 s   0.130 s
        collections            0         2
      Against fixed 2x, the best that fits, which uses up to 381.5 MiB: 100.0% less work.
      That work is for moving limits. To cost the suggested ones, run again with each as a --pin.

      """
  })
}
