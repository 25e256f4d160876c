// The order in which events are played and limits are moved.
import server/scenarios { run_command, write_file }
import ../main { with_tool }

test "events at the same time follow the order of the files" with scenarios {
  with_tool(() => {
    write_file("leaving", "0 alloc 80\n5 free 80\n")
    write_file("coming", "5 alloc 80\n")
    expect run_command("-m 100 --reserve 0 leaving coming").exit_code == 0
    expect run_command("-m 100 --reserve 0 coming leaving").exit_code == 1
  })
}

test "a later file's free at the same time doesn't prevent a shortfall" with scenarios {
  with_tool(() => {
    write_file("coming.trace", "5 alloc 83886080\n")
    write_file("leaving.trace", "0 alloc 83886080\n5 free 83886080\n")
    result = run_command("-m 100M --reserve 0 coming.trace leaving.trace")
    expect result.exit_code == 1 and result.stdout == """
      Replayed 3 events of 2 heaps over 00:00:00.005, on a machine of 100.0 MiB.
      Live sizes plus reserves peak at 160.0 MiB (167,772,160 bytes), at time 5 (00:00:00.005 in).

      SHORTFALL of 60.0 MiB (62,914,560 bytes) at time 5 (00:00:00.005 in)
      When coming next needed room, the minimums didn't fit, so balancing stopped there.
        heap         live  reserve   minimum
        coming   80.0 MiB      0 B  80.0 MiB
        leaving  80.0 MiB      0 B  80.0 MiB
      With 60.0 MiB (62,914,560 bytes) more memory, the whole trace would fit.
      The line that didn't fit allocates 80.0 MiB at once. If it's a sample, the real need may be lower.

      Measurements
        heap     peak live  reserve  allocation rate  collection speed
        coming    80.0 MiB      0 B       15.6 GiB/s         3.6 GiB/s
        leaving   80.0 MiB      0 B       15.6 GiB/s         3.6 GiB/s

      Collection work, up to the shortfall
        heap         square root  fixed 2x  fixed 1x
        coming           0.000 s   0.000 s   0.000 s
        leaving          0.022 s   0.022 s   0.022 s
        total            0.022 s   0.022 s   0.022 s
        collections            1         1         1
      Against fixed 2x, which goes 60.0 MiB OVER the machine: the same work.
      Against fixed 1x, the best that fits until the shortfall, which uses up to 80.0 MiB: the same work.

      """
  })
}

// The two take turns with all the memory, so one event out of order would be a shortfall.
test "long traces of different densities are merged in order" with scenarios {
  var dense = "", sparse = ""
  for turn in 0..20_000 {
    time = turn * 4
    dense.add("{time} alloc 50\n{time} alloc 50\n{time + 1} free 50\n{time + 1} free 50\n")
    sparse.add("{time + 2} alloc 100\n{time + 3} free 100\n")
  }

  with_tool(() => {
    write_file("dense", dense)
    write_file("sparse", sparse)
    result = run_command("-m 100 --reserve 0 sparse dense")
    expect result.exit_code == 0
    expect result.stdout.starts_with("Replayed 120,000 events of 2 heaps over 00:01:19.999,")
  })
}

test "the list of moves shows memory being given up before it's taken" with scenarios {
  with_tool(() => {
    write_file("idle", "0 alloc 0 0\n")
    write_file("busy", "name \u{1b}busy\n7 alloc 60\n")
    expect run_command("-m 100 --reserve 10 --moves busy idle").stdout.starts_with("""
      time limit total heap
      0 50 50 \u{fffd}busy
      0 50 100 idle
      7 10 60 idle
      7 90 100 \u{fffd}busy

      Replayed 2 events
      """)
  })
}
