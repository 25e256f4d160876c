// How the report compares the balancer's work with the fixed multiples'.
import server/scenarios { run_command, write_file }
import ../audit
import ../main { run_case, with_tool, write_churning_traces }

// At 2x, api's limit ends at 3,800 bytes and cache's at 10,000.
test "the work is compared with the user's multiple and the best that fits" with scenarios {
  with_tool(() => {
    expect run_command("-m 8000 logs/api.trace b").stdout.ends_with("""
      Collection work, with the limits moving as the trace plays
        heap         square root  fixed 2x  fixed 1x
        api              0.001 s   0.002 s   0.005 s
        cache            0.002 s   0.002 s   0.003 s
        total            0.003 s   0.004 s   0.008 s
        collections            3         4         8
      Against fixed 2x, which goes 5.7 KiB OVER the machine: 25.0% less work.
      Against fixed 1x, the best that fits, which uses up to 7.0 KiB: 62.5% less work.
      That work is for moving limits. To cost the suggested ones, run again with each as a --pin.

      """)
  })
}

test "the report admits it when a fixed multiple does less work" with scenarios {
  with_tool(() => {
    expect run_command("-m 6300 --multiple 2.05 logs/api.trace b").stdout.ends_with("""
      Against fixed 2.05x, which goes 7.7 KiB OVER the machine: 25.0% more work.
      No fixed multiple that was tried fits this machine.

      """)
  })
}

test "any multiple is compared, on a trace with tabs, padding and CR LF" with scenarios {
  with_tool(() => {
    var text = "# exported\r\nreserve 8M\r\n\r\n0\talloc\t83886080\t800\r\n"
    for time in 200..3000 by 200 {
      text.add("  {time} alloc 31457280  300 \r\n{time + 100} free 31457280 300\r\n")
    }

    write_file("logs/api.v2.trace", text)
    write_file("cache.trace", "0 sample 314572800 0\n3000 sample 346030080 94371840\n")
    result = run_command("-m 1G --multiple 1.25 logs/api.v2.trace cache.trace")
    expect result.exit_code == 0 and result.stdout == """
      Replayed 31 events of 2 heaps over 00:00:03.000, on a machine of 1.0 GiB.
      Live sizes plus reserves peak at 462.9 MiB (485,385,831 bytes), at time 2890 (00:00:02.890 in).
      Peaks between samples can't be seen. The longest gap is 00:00:03.000, in cache.

      Suggested limits, safe for the whole trace
        heap    limit
        api.v2   442M
        cache    581M
        total   1023M

      Measurements
        heap    peak live   reserve  allocation rate  collection speed
        api.v2  110.0 MiB   8.0 MiB      166.7 MiB/s         3.6 GiB/s
        cache   330.0 MiB  16.0 MiB       30.0 MiB/s         3.7 GiB/s

      Collection work, with the limits moving as the trace plays
        heap         square root  fixed 1.25x  fixed 2.4x
        api.v2           0.000 s      0.440 s     0.082 s
        cache            0.000 s      0.166 s     0.080 s
        total            0.000 s      0.606 s     0.161 s
        collections            0           17           4
      Against fixed 1.25x, which uses up to 543.9 MiB: 100.0% less work.
      Against fixed 2.4x, the best that fits, which uses up to 984.0 MiB: 100.0% less work.
      That work is for moving limits. To cost the suggested ones, run again with each as a --pin.

      """
  })
}

test "measuring a quiet heap again counts as work" with scenarios {
  with_tool(() => {
    write_file("quiet.trace", "0 alloc 900\n1 free 900\n")
    busy = List.filled_by(200, at => "{60_000 + at} alloc 50\n{60_000 + at} free 50\n")
    write_file("busy.trace", busy.join(""))
    result = run_command("-m 1000 --reserve 10 quiet.trace busy.trace")
    expect result.exit_code == 0 and result.stdout == """
      Replayed 402 events of 2 heaps over 00:01:00.199, on a machine of 1000 B.
      Live sizes plus reserves peak at 920 B, at time 0 (00:00:00.000 in).

      Suggested limits, safe for the whole trace
        heap   limit
        quiet    916
        busy      83
        total    999

      Measurements
        heap   peak live  reserve  allocation rate  collection speed
        quiet      900 B     10 B           14 B/s       439.4 KiB/s
        busy        50 B     10 B          166 B/s        48.8 KiB/s

      Collection work, with the limits moving as the trace plays
        heap         square root  fixed 2x  fixed 1x
        quiet            0.002 s   0.001 s   0.001 s
        busy             0.073 s   0.100 s   0.200 s
        total            0.075 s   0.101 s   0.201 s
        collections           75       101       201
      Against fixed 2x, which goes 900 B OVER the machine: 25.7% less work.
      Against fixed 1x, the best that fits, which uses up to 970 B: 62.7% less work.
      That work is for moving limits. To cost the suggested ones, run again with each as a --pin.

      """
  })
}

test "the saving isn't left to read as that of the suggested limits" with scenarios {
  with_tool(() => {
    write_churning_traces()
    output = run_command("-m 700M web.trace api.trace svc.trace").stdout
    expect output.contains("safe for the whole trace")
    expect output.ends_with(" less work.\n{audit.moving_note}\n")
  })
}

test "with one heap unpinned, the work is for limits that never move" with scenarios {
  with_tool(() => {
    write_file("my web.trace", "0 sample 104857600 0\n10000 sample 146800640 2097152000\n")
    write_file(
      "vendor .trace",
      "name vendor\n0 sample 62914560 0\n10000 sample 62914560 419430400\n",
    )
    result = run_command("-m 1G --pin vendor=256M 'my web.trace' 'vendor .trace'")
    expect result.exit_code == 0 and result.stdout == """
      Replayed 4 events of 2 heaps over 00:00:10.000, on a machine of 1.0 GiB.
      Live sizes plus reserves peak at 232.0 MiB (243,269,632 bytes), at time 10000 (00:00:10.000 in).
      Peaks between samples can't be seen. The longest gap is 00:00:10.000, in my web.

      Suggested limits, safe for the whole trace
        heap    limit
        my web   768M
        vendor   256M
        total   1024M

      Measurements
        heap    peak live   reserve  allocation rate  collection speed
        my web  140.0 MiB  16.0 MiB      200.0 MiB/s         3.6 GiB/s
        vendor   60.0 MiB  16.0 MiB       40.0 MiB/s         3.5 GiB/s

      Collection work, with limits that never move
        heap         square root  fixed 2x  fixed 4.5x
        my web           0.102 s   0.543 s     0.156 s
        vendor           0.033 s   0.117 s     0.033 s
        total            0.136 s   0.660 s     0.189 s
        collections            5        24           7
      Against fixed 2x, which uses up to 395.5 MiB: 79.4% less work.
      Against fixed 4.5x, the best that fits, which uses up to 860.4 MiB: 28.2% less work.

      """
  })
}

// The work section, after its heading.
fn work_lines(output: Str) -> List<Text> {
  section = output.cut_text("Collection work").1 else panic("every report has it")
  section.lines()[1..].map(line => Text(line))
}

// The work table's columns after the balancer's, and what's said of each multiple's memory.
fn fixed_multiples(output: Str) -> List<Text> {
  work_lines(output).filter(line => line != audit.moving_note).map(line => {
    if not line.starts_with(" ") { return Text(line.cut(':').0) }
    line.trim()
      .split_text("  ")
      .filter(cell => not cell.is_blank())[2..]
      .map(cell => cell.trim())
      .join("|")
  })
}

test "pins that can be kept change nothing about the fixed multiples" (seed: u64) with scenarios {
  case = audit.random_pinned_case(seed)
  with_tool(() => {
    (pinned, free) = (run_case(case), run_case(audit.Case { ..case, pins: Map() }))
    if pinned.exit_code == 0 {
      expect fixed_multiples(pinned.stdout) == fixed_multiples(free.stdout)
    }
  })
}

// At 1x the limit stays at 95 bytes through the shortfall, but the trace goes on to need 1,105.
test "after a shortfall, no fixed multiple is said to fit the whole trace" with scenarios {
  with_tool(() => {
    write_file("growing", "0 alloc 85\n1 alloc 10\n2 alloc 1000\n")
    expect run_command("-m 100 --reserve 10 --multiple 1.1 growing").stdout.ends_with("""
      Against fixed 1.1x, which uses up to 95 B until the shortfall: 100.0% less work.
      Against fixed 1x, the best that fits until the shortfall, which uses up to 95 B: 100.0% less work.

      """)
  })
}

test "the event that doesn't fit is no work for the fixed multiples either" with scenarios {
  with_tool(() => {
    write_file("large", "0 alloc 200\n")
    output = run_command("-m 100 --reserve 0 large").stdout
    expect output.contains("the same work") and not output.contains("less work")
  })
}

fn work_table(case: audit.Case) -> Text {
  work_lines(run_case(case).stdout).filter(line => line.starts_with(" ")).join("\n")
}

test "the work up to a shortfall is that of the events that fit, under every policy" (seed: u64)
    with scenarios {
  unpinned = audit.random_case(seed)
  case = if each(false, true) { audit.with_pins(unpinned, seed) } else { unpinned }
  with_tool(() => {
    expect work_table(case) == work_table(case.stopping_before_shortfall())
  })
}
