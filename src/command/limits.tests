// The limits that the report suggests, for the whole trace or for its end.
import server/scenarios { run_command, write_file }
import ../audit
import ../main { run_audited, run_case, with_tool }

// The peaks and reserves take 7,200 bytes, and the other 800 go as √4,600 to √5,000.
test "a machine with room gets limits and measurements" with scenarios {
  with_tool(() => {
    result = run_command("-m 8000 logs/api.trace b")
    expect result.exit_code == 0
    expect result.stdout.contains("""
      Suggested limits, safe for the whole trace
        heap   limit
        api     2391
        cache   5608
        total   7999

      Measurements
        heap   peak live  reserve  allocation rate  collection speed
        api      1.9 KiB    100 B          920 B/s         1.8 MiB/s
        cache    4.9 KiB    200 B         1000 B/s         3.8 MiB/s
      """)
  })
}

// For 250 s it allocates 100 MB a second, in objects of 100 bytes. From 20 s on it frees as much.
fn job_trace(start: Int, interval: Int) -> Text {
  var text = ""
  for time in 0..250_000 by interval {
    batch = "{100_000 * interval} {1000 * interval}"
    text.add("{start + time} alloc {batch}\n")
    if time >= 20_000 { text.add("{start + time} free {batch}\n") }
  }

  text
}

fn write_jobs_an_hour_apart(interval: Int) {
  write_file("a.trace", job_trace(start: 0, interval))
  write_file("b.trace", job_trace(start: 3_600_000, interval))
}

test "the same job, run an hour later, is suggested the same limit" with scenarios {
  with_tool(() => {
    write_jobs_an_hour_apart(interval: 100)
    expect run_command("-m 32G a.trace b.trace").stdout.contains("""
      Suggested limits, safe for the whole trace
        heap    limit
        a      16384M
        b      16384M
      """)
  })
}

test "two jobs get the same limit, though the replay collected them differently" with scenarios {
  with_tool(() => {
    write_jobs_an_hour_apart(interval: 10_000)
    result = run_command("-m 32G a.trace b.trace")
    expect result.exit_code == 0 and result.stdout == """
      Replayed 96 events of 2 heaps over 01:04:00.000, on a machine of 32.0 GiB.
      Live sizes plus reserves peak at 4.7 GiB (5,033,554,432 bytes), at time 3620000 (01:00:20.000 in).
      The trace of a ends 01:00:00.000 early. After that, its heap counts as unchanged.
      The trace of b starts 01:00:00.000 late. Until then, its heap counts as empty.

      Suggested limits, safe for the whole trace
        heap    limit
        a      16384M
        b      16384M
        total  32768M

      Measurements
        heap  peak live   reserve  allocation rate  collection speed
        a       2.8 GiB  16.0 MiB        6.2 MiB/s         1.9 GiB/s
        b       2.8 GiB  16.0 MiB        6.2 MiB/s         1.9 GiB/s

      Collection work, with the limits moving as the trace plays
        heap         square root  fixed 2x  fixed 4.5x
        a                2.502 s   9.507 s     3.503 s
        b                0.501 s   9.507 s     3.503 s
        total            3.003 s  19.014 s     7.006 s
        collections            3        14           6
      Against fixed 2x, which uses up to 11.2 GiB: 84.2% less work.
      Against fixed 4.5x, the best that fits, which uses up to 25.1 GiB: 57.1% less work.
      That work is for moving limits. To cost the suggested ones, run again with each as a --pin.

      """
  })
}

test "of two equal peaks, the first one's objects give the cost" with scenarios {
  with_tool(() => {
    write_file(
      "few.trace",
      "0 alloc 100000000 0\n10 free 100000000 0\n20 alloc 100000000 3120000\n",
    )
    write_file(
      "many.trace",
      "0 alloc 100000000 3120000\n10 free 100000000 3120000\n20 alloc 100000000 0\n",
    )
    result = run_command("-m 1G --reserve 0 few.trace many.trace")
    expect result.exit_code == 0 and result.stdout == """
      Replayed 6 events of 2 heaps over 00:00:00.020, on a machine of 1.0 GiB.
      Live sizes plus reserves peak at 190.7 MiB (200,000,000 bytes), at time 0 (00:00:00.000 in).

      Suggested limits, safe for the whole trace
        heap   limit
        few     373M
        many    650M
        total  1023M

      Measurements
        heap  peak live  reserve  allocation rate  collection speed
        few    95.4 MiB      0 B        9.3 GiB/s         3.6 GiB/s
        many   95.4 MiB      0 B        9.3 GiB/s       917.0 MiB/s

      Collection work, with the limits moving as the trace plays
        heap         square root  fixed 2x
        few              0.000 s   0.026 s
        many             0.000 s   0.104 s
        total            0.000 s   0.130 s
        collections            0         2
      Against fixed 2x, the best that fits, which uses up to 381.5 MiB: 100.0% less work.
      That work is for moving limits. To cost the suggested ones, run again with each as a --pin.

      """
  })
}

fn safe_limits(case: audit.Case) -> List<Int>? {
  output = run_case(case).stdout
  if output.contains("safe for the whole trace") { case.suggested_limits(output) } else { none }
}

test "limits that are safe for the whole trace don't depend on when a trace starts" (seed: u64)
    with scenarios {
  case = each(audit.random_case(seed), audit.random_pinned_case(seed))
  with_tool(() => {
    expect safe_limits(audit.with_new_starts(case, seed)) == safe_limits(case)
  })
}

test "limits that are called safe can always be costed as pins" (seed: u64) with scenarios {
  var case = audit.random_pinned_case(seed)
  if each(false, true) { case.pins = Map() }
  with_tool(() => {
    output = run_case(case).stdout
    if not output.contains("safe for the whole trace") { return }
    for heap, limit in case.suggested_limits(output) { case.pins[heap] = limit }
    expect run_audited(case) is :steady
  })
}

test "heaps that peak at different times get a warning with their limits" with scenarios {
  with_tool(() => {
    result = run_command("-m 7199 logs/api.trace b")
    expect result.exit_code == 0
    expect result.stdout.contains("Suggested limits, for the end of the trace ONLY")
    expect result.stdout.contains("Limits that never move would need 1 B more memory.")
  })
}

// Neither fills its first 500 bytes, so neither is ever measured. In the end their minimums are 100
// and 590, and the other 310 bytes go almost evenly.
test "a heap that has grown since it was measured is suggested its whole reserve" with scenarios {
  with_tool(() => {
    write_file("early", "0 alloc 490\n1 free 490\n")
    write_file("late", "2 alloc 490\n")
    expect run_command("-m 1000 --reserve 100 early late").stdout.contains("""
      Suggested limits, for the end of the trace ONLY
        heap   limit
        early    254
        late     745
      """)
  })
}

// The minimums are 110 and 590. The other 300 bytes go as √10 to √490, since early's first 490
// bytes were allocated over a minute before the end.
test "limits that are worked out afresh go by what was allocated lately" with scenarios {
  with_tool(() => {
    write_file("early.trace", "0 alloc 490\n1 free 490\n90000 alloc 10\n")
    write_file("late.trace", "90000 alloc 490\n")
    expect run_command("-m 1000 --reserve 100 early.trace late.trace").stdout.contains("""
      Suggested limits, for the end of the trace ONLY
        heap   limit
        early    147
        late     852
      """)
  })
}
