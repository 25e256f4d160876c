// What the report says when the minimums don't fit.
import server/scenarios { run_command, write_file }
import ../main { with_tool }

test "a shortfall has its moment and its size" with scenarios {
  with_tool(() => {
    result = run_command("-m 5000 logs/api.trace b")
    expect result.exit_code == 1
    expect result.stdout.starts_with("""
      Replayed 12 events of 2 heaps over 00:00:05.000, on a machine of 4.9 KiB.
      Live sizes plus reserves peak at 6.2 KiB (6,300 bytes), at time 6000 (00:00:05.000 in).

      SHORTFALL of 200 B at time 4000 (00:00:03.000 in)
      When api next needed room, the minimums didn't fit, so balancing stopped there.
        heap      live  reserve  minimum
        api    1.9 KiB    100 B  2.0 KiB
        cache  2.9 KiB    200 B  3.1 KiB
      With 1.3 KiB (1,300 bytes) more memory, the whole trace would fit.
      """)
  })
}

test "a machine as large as the peak is enough" with scenarios {
  with_tool(() => {
    expect run_command("-m 6300 logs/api.trace b").exit_code == 0
  })
}

test "a shortfall may come at a step" with scenarios {
  with_tool(() => {
    write_file("leak.trace", "0 sample 104857600 0\n3600000 sample 1153433600 2147483648\n")
    write_file("idle.trace", "0 alloc 209715200 0\n")
    result = run_command("-m 1G --reserve 0 leak.trace idle.trace")
    expect result.exit_code == 1 and result.stdout == """
      Replayed 3 events of 2 heaps over 01:00:00.000, on a machine of 1.0 GiB.
      Live sizes plus reserves peak at 1.3 GiB (1,363,148,800 bytes), at time 3600000 (01:00:00.000 in).
      Peaks between samples can't be seen. The longest gap is 01:00:00.000, in leak.
      The trace of idle ends 01:00:00.000 early. After that, its heap counts as unchanged.

      SHORTFALL of 102.4 KiB (104,858 bytes) at time 2606760 (00:43:26.760 in)
      When leak next needed room, the minimums didn't fit, so balancing stopped there.
        heap       live  reserve    minimum
        leak  824.1 MiB      0 B  824.1 MiB
        idle  200.0 MiB      0 B  200.0 MiB
      With 276.0 MiB (289,406,976 bytes) more memory, the whole trace would fit.

      Measurements
        heap  peak live  reserve  allocation rate  collection speed
        leak    1.1 GiB      0 B      582.5 KiB/s         3.7 GiB/s
        idle  200.0 MiB      0 B       56.9 KiB/s         3.7 GiB/s

      Collection work, up to the shortfall
        heap         square root  fixed 2x   fixed 1x
        leak             2.758 s   0.536 s  884.202 s
        idle             0.053 s   0.053 s    0.053 s
        total            2.811 s   0.590 s  884.256 s
        collections           15         7      7,242
      Against fixed 2x, which goes 838.2 MiB OVER the machine: 376.7% more work.
      Against fixed 1x, the best that fits until the shortfall, which uses up to 1.0 GiB: 99.7% less work.

      """
  })
}

test "a shortfall may come at a first sample" with scenarios {
  with_tool(() => {
    write_file("one.trace", "5 sample 950 123456 7\n")
    result = run_command("-m 1000 --reserve 100 one.trace")
    expect result.exit_code == 1 and result.stdout == """
      Replayed 1 event of 1 heap over 00:00:00.000, on a machine of 1000 B.
      Live sizes plus reserves peak at 1.0 KiB (1,050 bytes), at time 5 (00:00:00.000 in).

      SHORTFALL of 50 B at time 5 (00:00:00.000 in)
      When one next needed room, the minimums didn't fit, so balancing stopped there.
        heap   live  reserve  minimum
        one   950 B    100 B  1.0 KiB
      With 50 B more memory, the whole trace would fit.

      Measurements
        heap  peak live  reserve  allocation rate  collection speed
        one       950 B    100 B                -       927.4 KiB/s

      Collection work, up to the shortfall
        heap         square root  fixed 2x  fixed 1x
        one              0.000 s   0.000 s   0.000 s
        total            0.000 s   0.000 s   0.000 s
        collections            0         0         0
      Against fixed 2x, which uses up to 100 B until the shortfall: the same work.
      Against fixed 1x, the best that fits until the shortfall, which uses up to 100 B: the same work.

      """
  })
}

test "a pin that's too small is a shortfall, and a larger one may need more memory" with scenarios {
  with_tool(() => {
    result = run_command("-m 6500 --pin api=1000 --pin cache=5000 logs/api.trace b")
    expect result.exit_code == 1 and result.stdout.contains("""
      SHORTFALL of 100 B at time 1000 (00:00:00.000 in)
      When api next needed room, its minimum didn't fit its pin, so balancing stopped there.
        heap     live  reserve  minimum      pin
        api    1000 B    100 B  1.1 KiB   1000 B
        cache     0 B    200 B    200 B  4.9 KiB
      With api pinned at 2.0 KiB (2,000 bytes) and cache pinned at 5.1 KiB (5,200 bytes) and 700 B more memory, the whole trace would fit.
      """)

    expect run_command("-m 7200 --pin api=2000 --pin cache=5200 logs/api.trace b").exit_code == 0
  })
}

// web goes from 100 MiB to 160, back to 100 and then to 250. cache grows from 300 MiB to 330.
fn write_growing_traces() {
  write_file(
    "web.trace",
    """
      0 alloc 104857600 1000
      1000 alloc 62914560 600
      2000 free 62914560 600
      3000 alloc 157286400 1500

      """,
  )
  write_file("cache.trace", "0 sample 314572800 0\n3000 sample 346030080 94371840\n")
}

test "the pin that's asked for covers a peak after the shortfall" with scenarios {
  with_tool(() => {
    write_growing_traces()
    result = run_command("-m 550M --pin web=170M web.trace cache.trace")
    expect result.exit_code == 1 and result.stdout == """
      Replayed 6 events of 2 heaps over 00:00:03.000, on a machine of 550.0 MiB.
      Live sizes plus reserves peak at 612.0 MiB (641,728,512 bytes), at time 3000 (00:00:03.000 in).
      Peaks between samples can't be seen. The longest gap is 00:00:03.000, in cache.

      SHORTFALL of 6.0 MiB (6,291,456 bytes) at time 1000 (00:00:01.000 in)
      When web next needed room, its minimum didn't fit its pin, so balancing stopped there.
        heap        live   reserve    minimum        pin
        web    160.0 MiB  16.0 MiB  176.0 MiB  170.0 MiB
        cache  309.9 MiB  16.0 MiB  325.9 MiB          -
      With web pinned at 266.0 MiB (278,921,216 bytes) and 62.0 MiB (65,011,712 bytes) more memory, the whole trace would fit.
      The line that didn't fit allocates 60.0 MiB at once. If it's a sample, the real need may be lower.

      Measurements
        heap   peak live   reserve  allocation rate  collection speed
        web    250.0 MiB  16.0 MiB      103.3 MiB/s         3.7 GiB/s
        cache  330.0 MiB  16.0 MiB       30.0 MiB/s         3.7 GiB/s

      Collection work, up to the shortfall
        heap         square root  fixed 2x  fixed 1.1x
        web              0.000 s   0.027 s     0.027 s
        cache            0.000 s   0.080 s     0.080 s
        total            0.000 s   0.107 s     0.107 s
        collections            0         2           2
      Against fixed 2x, which goes 250.0 MiB OVER the machine: 100.0% less work.
      Against fixed 1.1x, the best that fits until the shortfall, which uses up to 446.0 MiB: 100.0% less work.

      """
  })
}

test "a pin that leaves another heap too little is a shortfall" with scenarios {
  with_tool(() => {
    write_growing_traces()
    result = run_command("-m 700M --pin cache=500M web.trace cache.trace")
    expect result.exit_code == 1 and result.stdout == """
      Replayed 6 events of 2 heaps over 00:00:03.000, on a machine of 700.0 MiB.
      Live sizes plus reserves peak at 612.0 MiB (641,728,512 bytes), at time 3000 (00:00:03.000 in).
      Peaks between samples can't be seen. The longest gap is 00:00:03.000, in cache.

      SHORTFALL of 66.0 MiB (69,206,016 bytes) at time 3000 (00:00:03.000 in)
      When web next needed room, the minimums didn't fit beside the pins, so balancing stopped there.
        heap        live   reserve    minimum        pin
        web    250.0 MiB  16.0 MiB  266.0 MiB          -
        cache  329.9 MiB  16.0 MiB  345.9 MiB  500.0 MiB
      With 66.0 MiB (69,206,016 bytes) more memory, the whole trace would fit.
      The line that didn't fit allocates 150.0 MiB at once. If it's a sample, the real need may be lower.

      Measurements
        heap   peak live   reserve  allocation rate  collection speed
        web    250.0 MiB  16.0 MiB      103.3 MiB/s         3.7 GiB/s
        cache  330.0 MiB  16.0 MiB       30.0 MiB/s         3.7 GiB/s

      Collection work, up to the shortfall
        heap         square root  fixed 2x  fixed 1.6x
        web              0.000 s   0.027 s     0.027 s
        cache            0.000 s   0.080 s     0.080 s
        total            0.000 s   0.107 s     0.107 s
        collections            0         2           2
      Against fixed 2x, which goes 100.0 MiB OVER the machine: 100.0% less work.
      Against fixed 1.6x, the best that fits until the shortfall, which uses up to 640.0 MiB: 100.0% less work.

      """
  })
}

test "at the start, what's over a pin and what's over the machine add up" with scenarios {
  with_tool(() => {
    write_growing_traces()
    result = run_command("-m 100M --moves --reserve 64M --pin web=40M web.trace cache.trace")
    expect result.exit_code == 1 and result.stdout == """
      time limit total heap

      Replayed 6 events of 2 heaps over 00:00:03.000, on a machine of 100.0 MiB.
      Live sizes plus reserves peak at 708.0 MiB (742,391,808 bytes), at time 3000 (00:00:03.000 in).
      Peaks between samples can't be seen. The longest gap is 00:00:03.000, in cache.

      SHORTFALL of 28.0 MiB (29,360,128 bytes) at time 0 (00:00:00.000 in)
      The reserves and pins alone don't fit, so balancing stopped there.
        heap   live   reserve   minimum       pin
        web     0 B  64.0 MiB  64.0 MiB  40.0 MiB
        cache   0 B  64.0 MiB  64.0 MiB         -
      With web pinned at 314.0 MiB (329,252,864 bytes) and 608.0 MiB (637,534,208 bytes) more memory, the whole trace would fit.

      Measurements
        heap   peak live   reserve  allocation rate  collection speed
        web    250.0 MiB  64.0 MiB      103.3 MiB/s         3.7 GiB/s
        cache  330.0 MiB  64.0 MiB       30.0 MiB/s         3.7 GiB/s

      Collection work, up to the shortfall
        heap         square root  fixed 2x
        web              0.000 s   0.000 s
        cache            0.000 s   0.000 s
        total            0.000 s   0.000 s
        collections            0         0
      Against fixed 2x, which goes 28.0 MiB OVER the machine: the same work.
      No fixed multiple that was tried fits this machine.

      """
  })
}

test "a shortfall at a line that allocates more than its reserve gets a hint" with scenarios {
  with_tool(() => {
    write_file("api.trace", "reserve 700M\n0 alloc 104857600 1000\n")
    write_file(
      "web.trace",
      """
        0 alloc 104857600 1000
        10000 alloc 209715200 2000
        10000 free 209715200 2000

        """,
    )
    result = run_command("-m 1G --reserve 64M api.trace web.trace")
    expect result.exit_code == 1 and result.stdout.contains("""
      With 140.0 MiB (146,800,640 bytes) more memory, the whole trace would fit.
      The line that didn't fit allocates 200.0 MiB at once. If it's a sample, the real need may be lower.

      Measurements
      """)
  })
}

test "there's no hint if the line allocates just its reserve, or the reserves alone don't fit"
    with scenarios {
  with_tool(() => {
    write_file("web.trace", "0 alloc 850 10\n10 alloc 100 10\n20 alloc 5000 10\n")
    result = run_command("-m {each(1000, 99)} --reserve 100 web.trace")
    expect result.exit_code == 1
    expect result.stdout.contains("more memory, the whole trace would fit.\n\nMeasurements")
  })
}

test "an ordinary line still gets its hint beside a sampled trace" with scenarios {
  with_tool(() => {
    write_file("sampled", "0 sample 500 0\n100 sample 500 0\n")
    write_file("large", "50 alloc 600\n")
    expect run_command("-m 1000 --reserve 10 sampled large").stdout.contains("If it's a sample")
  })
}
