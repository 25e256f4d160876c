// Heaps that --pin holds at one limit. A pin that can't be kept is in shortfalls.tests.
import server/scenarios { run_command, write_file }
import ../main { refused, with_tool, write_churning_traces }

test "a pinned heap's limit is set once, and its work is counted" with scenarios {
  with_tool(() => {
    write_churning_traces()
    result = run_command("-m 700M --moves --pin billing=200M web.trace api.trace svc.trace")
    expect result.exit_code == 0 and result.stdout == """
      time limit total heap
      0 262144000 262144000 web
      0 262144000 524288000 api
      0 209715200 734003200 billing
      340 242650676 714509876 api
      340 281637323 734003199 web
      400 281551443 733917319 web
      400 242736556 734003199 api
      540 280551631 733003387 web
      540 243736368 734003199 api
      700 236645221 726912052 api
      700 287642778 734003199 web
      740 284675717 731036138 web
      740 239612282 734003199 api
      940 236963334 731354251 api
      940 287324665 734003199 web
      1000 233631822 730671687 api
      1000 290656177 734003199 web
      1020 270335933 713682955 web
      1020 253952066 734003199 api

      Replayed 63 events of 3 heaps over 00:00:01.090, on a machine of 700.0 MiB.
      Live sizes plus reserves peak at 418.0 MiB (438,304,768 bytes), at time 140 (00:00:00.140 in).

      Suggested limits, safe for the whole trace
        heap     limit
        web       257M
        api       242M
        billing   200M
        total     699M

      Measurements
        heap     peak live   reserve  allocation rate  collection speed
        web      100.0 MiB  16.0 MiB      587.2 MiB/s         3.6 GiB/s
        api      120.0 MiB  16.0 MiB      275.2 MiB/s         3.6 GiB/s
        billing  150.0 MiB  16.0 MiB      385.3 MiB/s         3.6 GiB/s

      Collection work, with the limits moving as the trace plays
        heap         square root  fixed 2x  fixed 1.6x
        web              0.082 s   0.148 s     0.148 s
        api              0.060 s   0.060 s     0.093 s
        billing          0.161 s   0.073 s     0.113 s
        total            0.303 s   0.281 s     0.353 s
        collections            9        10          12
      Against fixed 2x, which goes 40.0 MiB OVER the machine: 8.1% more work.
      Against fixed 1.6x, the best that fits, which uses up to 592.0 MiB: 14.2% less work.
      That work is for moving limits. To cost the suggested ones, run again with each as a --pin.

      """
  })
}

test "idle heaps share evenly what a pin leaves, and the pin isn't rounded" with scenarios {
  with_tool(() => {
    write_file("a.trace", "0 sample 104857600 0\n")
    write_file("b.trace", "0 sample 31457280 0\n")
    write_file("c.trace", "0 sample 52428800 0\n")
    result = run_command("-m 1G --moves --pin b=200.5M a.trace b.trace c.trace")
    expect result.exit_code == 0 and result.stdout == """
      time limit total heap
      0 431751168 431751168 a
      0 210239488 641990656 b
      0 431751168 1073741824 c

      Replayed 3 events of 3 heaps over 00:00:00.000, on a machine of 1.0 GiB.
      Live sizes plus reserves peak at 228.0 MiB (239,075,328 bytes), at time 0 (00:00:00.000 in).

      Suggested limits, safe for the whole trace
        heap      limit
        a          436M
        b       205312K
        c          386M
        total  1047040K

      Measurements
        heap  peak live   reserve  allocation rate  collection speed
        a     100.0 MiB  16.0 MiB                -         3.6 GiB/s
        b      30.0 MiB  16.0 MiB                -         3.3 GiB/s
        c      50.0 MiB  16.0 MiB                -         3.5 GiB/s

      Collection work, with the limits moving as the trace plays
        heap         square root  fixed 2x  fixed 1x
        a                0.000 s   0.027 s   0.027 s
        b                0.000 s   0.009 s   0.009 s
        c                0.000 s   0.014 s   0.014 s
        total            0.000 s   0.050 s   0.050 s
        collections            0         3         3
      Against fixed 2x, which uses up to 360.0 MiB: 100.0% less work.
      Against fixed 1x, the best that fits, which uses up to 228.0 MiB: 100.0% less work.
      That work is for moving limits. To cost the suggested ones, run again with each as a --pin.

      """
  })
}

test "every heap may be pinned" with scenarios {
  with_tool(() => {
    write_file(
      "web.trace",
      "0 sample 104857600 0\n10000 sample 146800640 2097152000\n20000 sample 104857600 4194304000\n",
    )
    write_file(
      "cache.trace",
      "reserve 32M\n0 sample 314572800 0\n20000 sample 314572800 419430400\n",
    )
    result = run_command("-m 1G --pin web=256M --pin cache=400M web.trace cache.trace")
    expect result.exit_code == 0 and result.stdout == """
      Replayed 5 events of 2 heaps over 00:00:20.000, on a machine of 1.0 GiB.
      Live sizes plus reserves peak at 488.0 MiB (511,705,088 bytes), at time 10000 (00:00:10.000 in).
      Peaks between samples can't be seen. The longest gap is 00:00:20.000, in cache.

      Suggested limits, safe for the whole trace
        heap   limit
        web     256M
        cache   400M
        total   656M

      Measurements
        heap   peak live   reserve  allocation rate  collection speed
        web    140.0 MiB  16.0 MiB      200.0 MiB/s         3.6 GiB/s
        cache  300.0 MiB  32.0 MiB       20.0 MiB/s         3.7 GiB/s

      Collection work, with limits that never move
        heap         square root  fixed 2x  fixed 2.2x
        web              0.951 s   1.091 s     0.900 s
        cache            0.319 s   0.159 s     0.159 s
        total            1.269 s   1.250 s     1.059 s
        collections           33        36          30
      Against fixed 2x, which uses up to 879.0 MiB: 1.6% more work.
      Against fixed 2.2x, the best that fits, which uses up to 967.4 MiB: 19.9% more work.

      """
  })
}

test "a pin counts in the limits for the end, and in what steady ones would need" with scenarios {
  with_tool(() => {
    write_file(
      "day.trace",
      "0 sample 314572800 0\n1000 sample 52428800 209715200\n2000 sample 52428800 419430400\n",
    )
    write_file(
      "night.trace",
      "0 sample 52428800 0\n1000 sample 52428800 104857600\n2000 sample 314572800 524288000\n",
    )
    write_file("vendor.trace", "0 sample 62914560 0\n2000 sample 62914560 104857600\n")
    result = run_command("-m 700M --pin vendor=128M day.trace night.trace vendor.trace")
    expect result.exit_code == 0 and result.stdout == """
      Replayed 8 events of 3 heaps over 00:00:02.000, on a machine of 700.0 MiB.
      Live sizes plus reserves peak at 458.0 MiB (480,247,808 bytes), at time 0 (00:00:00.000 in).
      Peaks between samples can't be seen. The longest gap is 00:00:02.000, in vendor.

      Suggested limits, for the end of the trace ONLY
        heap    limit
        day      130M
        night    441M
        vendor   128M
        total    699M
      The heaps peak at different times, so their limits have to keep moving.
      Limits that never move would need 60.0 MiB (62,914,560 bytes) more memory.

      Measurements
        heap    peak live   reserve  allocation rate  collection speed
        day     300.0 MiB  16.0 MiB      200.0 MiB/s         3.6 GiB/s
        night   300.0 MiB  16.0 MiB      250.0 MiB/s         3.6 GiB/s
        vendor   60.0 MiB  16.0 MiB       50.0 MiB/s         3.5 GiB/s

      Collection work, with the limits moving as the trace plays
        heap         square root  fixed 2x  fixed 1.6x
        day              0.142 s   0.108 s     0.184 s
        night            0.115 s   0.167 s     0.242 s
        vendor           0.017 s   0.033 s     0.050 s
        total            0.274 s   0.309 s     0.477 s
        collections            8        11          20
      Against fixed 2x, which goes 305.0 MiB OVER the machine: 11.2% less work.
      Against fixed 1.6x, the best that fits, which uses up to 656.0 MiB: 42.5% less work.

      """
  })
}

test "a pin for no heap, or a second for one, is refused before anything is printed"
    with scenarios {
  (pins, error) = each(
    ("--pin svc=200M", "no heap is named svc"),
    ("--pin web=256M --pin web=256M", "web is pinned twice"),
    ("--pin web=0 --pin api=1G --pin web=1G", "web is pinned twice"),
  )

  with_tool(() => {
    write_churning_traces()
    expect run_command("-m 1G {each("", "--moves ")}{pins} web.trace api.trace svc.trace")
      == refused("--pin: {error}")
  })
}

test "a pin needs a name, an = and a size" with scenarios {
  value =
    each("web=lots", "cache", "1G", "=1G", "=", "cache=", "cache=257T", "cache=-1", "cache=1G=")
  with_tool(() => {
    result = run_command("-m 1G --moves --pin {value} b")
    expect result.exit_code == 2 and result.stdout == "" and result.stderr.contains("--pin must be")
  })
}

test "a pin's name is the one in the report, and ends at the last =" with scenarios {
  (written, printed) = each(("env=prod,a", "env=prod,a"), ("a\u{1}", "a\u{fffd}"), ("=", "="))
  with_tool(() => {
    write_file("odd", "name {written}\n0 alloc 1\n")
    expect run_command("-m 1G --reserve 0 --moves --pin {printed}=1.5K odd").stdout
      .starts_with("time limit total heap\n0 1536 1536 {printed}\n\n")
  })
}
