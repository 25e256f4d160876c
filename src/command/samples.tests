// Traces that have samples of a counter.
import server/scenarios { run_command, write_file }
import ../main { with_tool }

test "two services' counters get a whole report" with scenarios {
  web = """
    reserve 64M
    1798761600000 sample 209715200 329853488332800 3000000
    1798761660000 sample 272629760 329866373234688 4000000
    1798761720000 sample 230686720 329876036911104 3500000

    """

  steady = """
    reserve 128M
    1798761607000 sample 1073741824 53687091200
    1798761667000 sample 1094713344 53812920320

    """

  with_tool(() => {
    write_file("web.trace", web)
    write_file("cache.trace", steady)
    result = run_command("-m 2G web.trace cache.trace")
    expect result.exit_code == 0 and result.stdout == """
      Replayed 5 events of 2 heaps over 00:02:00.000, on a machine of 2.0 GiB.
      Live sizes plus reserves peak at 1.5 GiB (1,566,223,019 bytes), at time 1798761660000 (00:01:00.000 in).
      Peaks between samples can't be seen. The longest gap is 00:01:00.000, in web.

      Suggested limits, safe for the whole trace
        heap   limit
        web     828M
        cache  1219M
        total  2047M

      Measurements
        heap   peak live    reserve  allocation rate  collection speed
        web    260.0 MiB   64.0 MiB      179.2 MiB/s         1.5 GiB/s
        cache    1.0 GiB  128.0 MiB        1.0 MiB/s         3.7 GiB/s

      Collection work, with the limits moving as the trace plays
        heap         square root  fixed 2x  fixed 1.5x
        web              5.370 s  13.960 s    27.926 s
        cache            0.269 s   0.269 s     0.269 s
        total            5.640 s  14.230 s    28.195 s
        collections           36        93         185
      Against fixed 2x, which goes 519.1 MiB OVER the machine: 60.4% less work.
      Against fixed 1.5x, the best that fits, which uses up to 1.9 GiB: 80.0% less work.
      That work is for moving limits. To cost the suggested ones, run again with each as a --pin.

      """
  })
}

test "steps and ordinary lines share a run" with scenarios {
  with_tool(() => {
    write_file("a.trace", "0 sample 100 5000 10\n25 sample 200 6000 20\n")
    write_file("b.trace", "0 alloc 200\n16 alloc 50\n")
    result = run_command("-m 1000 --reserve 100 --moves a.trace b.trace")
    expect result.exit_code == 0 and result.stdout == """
      time limit total heap
      0 500 500 a
      0 500 1000 b
      16 324 824 b
      16 675 999 a

      Replayed 4 events of 2 heaps over 00:00:00.025, on a machine of 1000 B.
      Live sizes plus reserves peak at 650 B, at time 25 (00:00:00.025 in).
      Peaks between samples can't be seen. The longest gap is 00:00:00.025, in a.

      Suggested limits, safe for the whole trace
        heap   limit
        a        533
        b        466
        total    999

      Measurements
        heap  peak live  reserve  allocation rate  collection speed
        a         200 B    100 B       39.1 KiB/s       162.0 KiB/s
        b         250 B    100 B        9.8 KiB/s       244.1 KiB/s

      Collection work, with the limits moving as the trace plays
        heap         square root  fixed 2x  fixed 1x
        a                0.001 s   0.003 s   0.003 s
        b                0.000 s   0.001 s   0.001 s
        total            0.001 s   0.004 s   0.004 s
        collections            1         4         4
      Against fixed 2x, which uses up to 800 B: 75.0% less work.
      Against fixed 1x, the best that fits, which uses up to 600 B: 75.0% less work.
      That work is for moving limits. To cost the suggested ones, run again with each as a --pin.

      """
  })
}

test "a restart and a late live size both count as allocation" with scenarios {
  with_tool(() => {
    write_file("restart.trace", "0 sample 500 9000\n1000 sample 500 9600\n2000 sample 100 300\n")
    write_file("lag.trace", "0 sample 200 700\n1000 sample 900 800\n2000 sample 900 800\n")
    result = run_command("-m 10000 --reserve 100 restart.trace lag.trace")
    expect result.exit_code == 0 and result.stdout == """
      Replayed 6 events of 2 heaps over 00:00:02.000, on a machine of 9.8 KiB.
      Live sizes plus reserves peak at 1.6 KiB (1,600 bytes), at time 1000 (00:00:01.000 in).
      Peaks between samples can't be seen. The longest gap is 00:00:01.000, in restart.
      The counter of restart fell 1 time, first at time 2000 (00:00:02.000 in). Each fall counts as a restart.

      Suggested limits, safe for the whole trace
        heap     limit
        restart   5063
        lag       4936
        total     9999

      Measurements
        heap     peak live  reserve  allocation rate  collection speed
        restart      500 B    100 B          450 B/s       488.2 KiB/s
        lag          900 B    100 B          350 B/s       878.7 KiB/s

      Collection work, with the limits moving as the trace plays
        heap         square root  fixed 2x  fixed 4.5x
        restart          0.000 s   0.002 s     0.001 s
        lag              0.000 s   0.003 s     0.001 s
        total            0.000 s   0.005 s     0.002 s
        collections            0         5           2
      Against fixed 2x, which uses up to 2.6 KiB: 100.0% less work.
      Against fixed 4.5x, the best that fits, which uses up to 3.1 KiB: 100.0% less work.
      That work is for moving limits. To cost the suggested ones, run again with each as a --pin.

      """
  })
}
