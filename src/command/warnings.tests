// What the report's first paragraph warns of.
import server/scenarios { run_command, write_file }
import ../main { with_tool }

test "the longest gap is the first file's in a tie, and counts even after a shortfall"
    with scenarios {
  with_tool(() => {
    write_file("early", "0 sample 50 0\n700 sample 50 0\n710 sample 50 0\n")
    write_file("late", "0 sample 50 0\n10 sample 50 0\n710 sample 50 0\n")
    (first, second) = each(("early", "late"), ("late", "early"))
    expect run_command("-m {each("1G", "1")} b {first} {second}").stdout.lines()[2]
      == "Peaks between samples can't be seen. The longest gap is 00:00:00.700, in {first}."
  })
}

test "a trace that's over five minutes late or early is named, and one at just five isn't"
    with scenarios {
  with_tool(() => {
    write_file("cut.trace", "300001 alloc 52428800 1000\n599999 alloc 1048576 10\n# nothing more\n")
    write_file("whole.trace", "0 alloc 104857600 1000\n900000 free 1048576 10\n")
    write_file("edge.trace", "300000 sample 31457280 0\n600000 sample 31457280 104857600\n")
    result = run_command("-m 1G cut.trace whole.trace edge.trace")
    expect result.exit_code == 0 and result.stdout == """
      Replayed 6 events of 3 heaps over 00:15:00.000, on a machine of 1.0 GiB.
      Live sizes plus reserves peak at 229.0 MiB (240,123,904 bytes), at time 599999 (00:09:59.999 in).
      Peaks between samples can't be seen. The longest gap is 00:05:00.000, in edge.
      The trace of cut starts 00:05:00.001 late. Until then, its heap counts as empty.
      The trace of cut ends 00:05:00.001 early. After that, its heap counts as unchanged.

      Suggested limits, safe for the whole trace
        heap   limit
        cut     264M
        whole   496M
        edge    263M
        total  1023M

      Measurements
        heap   peak live   reserve  allocation rate  collection speed
        cut     51.0 MiB  16.0 MiB       58.0 KiB/s         3.5 GiB/s
        whole  100.0 MiB  16.0 MiB      113.8 KiB/s         3.6 GiB/s
        edge    30.0 MiB  16.0 MiB      113.8 KiB/s         3.3 GiB/s

      Collection work, with the limits moving as the trace plays
        heap         square root  fixed 2x  fixed 4.5x
        cut              0.000 s   0.014 s     0.014 s
        whole            0.000 s   0.027 s     0.027 s
        edge             0.000 s   0.035 s     0.009 s
        total            0.000 s   0.077 s     0.050 s
        collections            0         6           3
      Against fixed 2x, which uses up to 360.0 MiB: 100.0% less work.
      Against fixed 4.5x, the best that fits, which uses up to 810.0 MiB: 100.0% less work.
      That work is for moving limits. To cost the suggested ones, run again with each as a --pin.

      """
  })
}

test "traces on different clocks are named, since they may hide a shortfall" with scenarios {
  with_tool(() => {
    write_file("zero", "0 alloc 700000000\n1000 free 700000000\n")
    write_file("unix", "1798761600000 alloc 700000000\n1798761601000 free 700000000\n")
    result = run_command("-m 1G unix zero")
    expect result.exit_code == 0 and result.stdout.contains("""
      in).
      The trace of unix starts 499656:00:00.000 late. Until then, its heap counts as empty.
      The trace of zero ends 499656:00:00.000 early. After that, its heap counts as unchanged.

      Suggested limits
      """)
  })
}

test "a counter that dips by one byte is named" with scenarios {
  with_tool(() => {
    write_file(
      "api.trace",
      "1798761600000 sample 419430400 0 4000000\n1798761660000 sample 419430400 6291456000 4000000\n",
    )
    write_file(
      "dip.trace",
      "1798761600000 sample 209715200 329853488332800\n1798761660000 sample 209715200 329853488332799\n",
    )
    result = run_command("-m 8G api.trace dip.trace")
    expect result.exit_code == 0 and result.stdout == """
      Replayed 4 events of 2 heaps over 00:01:00.000, on a machine of 8.0 GiB.
      Live sizes plus reserves peak at 632.0 MiB (662,700,032 bytes), at time 1798761600000 (00:00:00.000 in).
      Peaks between samples can't be seen. The longest gap is 00:01:00.000, in api.
      The counter of dip fell 1 time, first at time 1798761660000 (00:01:00.000 in). Each fall counts as a restart.

      Suggested limits, safe for the whole trace
        heap   limit
        api     480M
        dip    7711M
        total  8191M

      Measurements
        heap  peak live   reserve  allocation rate  collection speed
        api   400.0 MiB  16.0 MiB      100.0 MiB/s         1.9 GiB/s
        dip   200.0 MiB  16.0 MiB        5.0 TiB/s         3.7 GiB/s

      Collection work, with the limits moving as the trace plays
        heap         square root   fixed 2x  fixed 10x
        api             15.439 s    3.088 s    0.412 s
        dip            320.573 s  320.626 s  320.626 s
        total          336.012 s  323.714 s  321.038 s
        collections        6,075      6,016      6,003
      Against fixed 2x, which uses up to 1.2 GiB: 3.8% more work.
      Against fixed 10x, the best that fits, which uses up to 5.9 GiB: 4.7% more work.
      That work is for moving limits. To cost the suggested ones, run again with each as a --pin.

      """
  })
}

// The falls are on both sides of the 512 KiB that are read twice.
test "each fall of a long trace's counter is counted once, with commas" with scenarios {
  with_tool(() => {
    write_file("web", List.filled_by(40_000, at => "{7 + at} sample 5 {at % 10}\n").join(""))
    expect run_command("-m {each("1G", "1")} web").stdout.lines()[3]
      == "The counter of web fell 3,999 times, first at time 17 (00:00:00.010 in). "
        + "Each fall counts as a restart."
  })
}

test "the warnings come heap by heap, and cover what follows a shortfall" with scenarios {
  with_tool(() => {
    write_file("old.trace", "0 sample 700000000 0\n60000 sample 700000000 1000\n")
    write_file(
      "new.trace",
      "3600000 sample 700000000 5000\n3660000 sample 700000000 5000\n3720000 sample 700000000 40\n3780000 sample 700000000 0\n",
    )
    result = run_command("-m 1G old.trace new.trace")
    expect result.exit_code == 1 and result.stdout == """
      Replayed 6 events of 2 heaps over 01:03:00.000, on a machine of 1.0 GiB.
      Live sizes plus reserves peak at 1.3 GiB (1,433,554,432 bytes), at time 3600000 (01:00:00.000 in).
      Peaks between samples can't be seen. The longest gap is 00:01:00.000, in old.
      The trace of old ends 01:02:00.000 early. After that, its heap counts as unchanged.
      The trace of new starts 01:00:00.000 late. Until then, its heap counts as empty.
      The counter of new fell 2 times, first at time 3720000 (01:02:00.000 in). Each fall counts as a restart.

      SHORTFALL of 343.1 MiB (359,812,608 bytes) at time 3600000 (01:00:00.000 in)
      When new next needed room, the minimums didn't fit, so balancing stopped there.
        heap       live   reserve    minimum
        old   667.6 MiB  16.0 MiB  683.6 MiB
        new   667.6 MiB  16.0 MiB  683.6 MiB
      With 343.1 MiB (359,812,608 bytes) more memory, the whole trace would fit.

      Measurements
        heap  peak live   reserve  allocation rate  collection speed
        old   667.6 MiB  16.0 MiB            0 B/s         3.7 GiB/s
        new   667.6 MiB  16.0 MiB            0 B/s         3.7 GiB/s

      Collection work, up to the shortfall
        heap         square root  fixed 2x  fixed 1x
        old              0.176 s   0.176 s   0.176 s
        new              0.000 s   0.000 s   0.000 s
        total            0.176 s   0.176 s   0.176 s
        collections            1         1         1
      Against fixed 2x, which goes 327.1 MiB OVER the machine: the same work.
      Against fixed 1x, the best that fits until the shortfall, which uses up to 699.6 MiB: the same work.

      """
  })
}
