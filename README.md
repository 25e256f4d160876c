# Heap Budget Balancer

`heap-budget` helps you choose heap limits for several garbage-collected services that share one machine.
You give it a *trace* for each service, which is a text file that says how much the service allocated over
time and how much of that stayed alive.

It replays the traces on simulated collectors. As they play, it keeps moving spare memory among the heaps,
in proportion to the square root of each one's allocation rate times its collection cost. It then suggests
a limit for each heap, and compares the collection work with giving every heap a fixed multiple of its live
size. If the machine is too small, it says when and by how much.

## Try it
These commands build the program, make up a day of traces for six services (280 MB), and replay them on a
machine with 8 GiB.

    stet release -o out/heap-budget
    demo/make-day.sh tmp/day
    out/heap-budget --memory 8G tmp/day/*.trace

```text
Replayed 10,368,000 events of 6 heaps over 23:59:59.900, on a machine of 8.0 GiB.
Live sizes plus reserves peak at 5.3 GiB (5,700,547,904 bytes), at time 55775400 (15:29:35.400 in).

Suggested limits, safe for the whole trace
  heap     limit
  api      1250M
  cache    2626M
  reports  1099M
  search   1910M
  web       993M
  worker    312M
  total    8190M

Measurements
  heap     peak live    reserve  allocation rate  collection speed
  api      724.0 MiB   64.0 MiB       95.0 MiB/s         1.8 GiB/s
  cache      2.3 GiB  128.0 MiB        2.5 MiB/s         3.5 GiB/s
  reports  913.5 MiB   32.0 MiB        7.5 MiB/s         1.6 GiB/s
  search     1.5 GiB  128.0 MiB       24.0 MiB/s         2.7 GiB/s
  web      360.0 MiB   64.0 MiB      230.0 MiB/s         1.4 GiB/s
  worker   138.0 MiB   32.0 MiB       53.3 MiB/s         2.0 GiB/s

Collection work, with the limits moving as the trace plays
  heap         square root     fixed 2x   fixed 1.6x
  api           2679.812 s   4361.536 s   7220.598 s
  cache          396.823 s     59.489 s     99.241 s
  reports        269.860 s    383.922 s    635.988 s
  search        1409.896 s    756.811 s   1260.188 s
  web           3159.176 s  12722.259 s  20491.762 s
  worker         634.846 s   2120.374 s   3320.125 s
  total         8550.413 s  20404.391 s  33027.901 s
  collections       47,519      145,998      231,164
Against fixed 2x, which goes 1.8 GiB OVER the machine: 58.1% less work.
Against fixed 1.6x, the best that fits, which uses up to 7.9 GiB: 74.1% less work.
That work is for moving limits. To cost the suggested ones, run again with each as a --pin.
```

The **suggested limits** are the ones to copy into your services' settings. Each covers the most that its heap
ever had alive, plus a *reserve*, which is the room that the heap always keeps above its live size. The live
size plus the reserve is the heap's *minimum*.

The **collection work** is how long the simulated collectors ran, under the square-root rule and under fixed
multiples. The first column is for limits that keep moving, and limits that stay put usually save less. To see
what the suggested ones would cost, [pin](#pins) them.

## Run it on your own services
Write one file for each service, and name them all on the command line. A pipe will do in place of a file.
There are two kinds of trace, and both can share a run.

If your monitoring records a service's live size and a counter of the bytes that it has allocated, write those
readings as they are, as `TIME sample LIVE ALLOCATED [OBJECTS]`:

    reserve 64M
    1798761600000 sample 209715200 329853488332800 3000000
    1798761660000 sample 272629760 329866373234688 4000000

If you have a log of its allocations, write each event as `TIME alloc|free BYTES [OBJECTS]`:

    # Both settings are optional. The name is otherwise the file's.
    name checkout
    reserve 32M
    0 alloc 4096
    7 alloc 64000 1000
    9 free 4096

Times are in milliseconds and never go back. They may start anywhere, as Unix time does, but all the traces
have to share one clock. End every line with a line break. [Traces](#traces) and [Samples](#samples) have the
details.

| Option | Meaning |
|-|-|
| `-m`, `--memory SIZE` | What all the heaps may use together. Leave out what the system needs. |
| `--reserve SIZE` | The room that a heap always keeps above its measured live size, unless its trace sets one. 16M by default. |
| `--pin NAME=SIZE` | Keep this heap's limit at SIZE. It may be given for several heaps. See [Pins](#pins). |
| `--multiple N` | The fixed multiple to compare with, from 1 to 100. 2 by default. |
| `--moves` | Ahead of the report, list each change of a limit: the time, the new limit, the new total and the heap. |

Sizes are in powers of 1,024, up to 256T. The exit code is 0 if everything fits, 1 for a shortfall, 2
for a bad option or trace, and 3 if output was lost.

## When the machine is too small
If the heaps' minimums don't all fit at some moment, that's a *shortfall*, and the balancing stops there. The
rest of the traces is still read, to say how large a machine would do. With `--memory 5G`, the demo's report
says this in place of the limits:

```text
SHORTFALL of 48.7 KiB (49,888 bytes) at time 8794000 (02:26:34.000 in)
When reports next needed room, the minimums didn't fit, so balancing stopped there.
  heap          live    reserve    minimum
  api      351.9 MiB   64.0 MiB  415.9 MiB
  cache      2.0 GiB  128.0 MiB    2.1 GiB
  reports  754.8 MiB   32.0 MiB  786.8 MiB
  search     1.4 GiB  128.0 MiB    1.5 GiB
  web      120.6 MiB   64.0 MiB  184.6 MiB
  worker    40.0 MiB   32.0 MiB   72.0 MiB
With 316.5 MiB (331,838,784 bytes) more memory, the whole trace would fit.
```

If the balancing stopped at an `alloc` line that allocates more than its heap's reserve, the report adds:

```text
The line that didn't fit allocates 3.5 GiB at once. If it's a sample, the real need may be lower.
```

That's only a hint. The line may be a real spike, and a shortfall without the hint may still come from
counters that were written as `alloc` and `free` lines. Write those as [samples](#samples).

With `--memory 6G` every moment fits, but not all the peaks at once. No limits are then safe all day,
so the report warns of that, and gives limits for the end of the trace.

## What's proved, and what's tested
These are proved for every input, once its events have been read:
- The balancer's limits never add up to more than the machine has, even while memory is changing hands.
- Until there's a shortfall, each heap's limit covers its measured live size plus its reserve, and all that it occupies.
- A shortfall is found exactly when the minimums don't fit, at the first such moment and with the exact amount.
- The suggested limits fit the machine, and those that are called safe cover every heap's peak and reserve.

Reading the traces, measuring the rates and the work, playing on several cores and printing the report are
only tested. [Proofs and tests in detail](#proofs-and-tests-in-detail) has the full lists.

## Pins
If a service has to run at one heap size, pin it. To see what the limits that you run today cost, pin them all.

    out/heap-budget --memory 8G --pin search=1700M tmp/day/*.trace

NAME is the heap's name in the report, and ends at the last `=`. SIZE is written as for `--memory`. A name
that no heap has, or that's pinned twice, is a bad option.

- A pinned heap gets SIZE at the start, and keeps it. It's collected as any other is, starts a
  rebalance when it fills, and its work counts in the "square root" column.
- The others divide the rest of the machine, by the usual rule. If every heap is pinned, the rest goes unused.
- With fewer than two heaps unpinned, no limit ever moves. Unless there's a shortfall, the work's heading says so.
  With two or more unpinned, a report whose limits are safe for the whole trace ends by advising you to pin them.
- Both kinds of suggested limits show SIZE unrounded, and "Limits that never move would need…" counts it.
- The fixed multiples and the "Live sizes plus reserves peak" line ignore pins.

**A pin that can't be kept is a shortfall,** even on a machine that would do without it. SIZE has to cover
the heap's live size plus its reserve at every moment, and the pins have to leave the others their minimums.
The replay stops there, for the fixed multiples too, and the report says what would fit. With
`--pin search=1500M`:

```text
SHORTFALL of 3.2 MiB (3,337,728 bytes) at time 43200 (00:00:43.200 in)
When search next needed room, its minimum didn't fit its pin, so balancing stopped there.
  heap          live    reserve    minimum      pin
  api      400.9 MiB   64.0 MiB  464.9 MiB        -
  cache     74.5 MiB  128.0 MiB  202.5 MiB        -
  reports    2.2 MiB   32.0 MiB   34.2 MiB        -
  search     1.3 GiB  128.0 MiB    1.5 GiB  1.5 GiB
  web      131.9 MiB   64.0 MiB  195.9 MiB        -
  worker    40.0 MiB   32.0 MiB   72.0 MiB        -
With search pinned at 1.6 GiB (1,713,368,576 bytes), the whole trace would fit.
```

If the service really runs with less room than its reserve, give its trace a smaller `reserve`.

## Traces
An `alloc` or `free` line may stand for a batch of objects, whose sizes add up to `BYTES`. `free` means that the
objects became garbage. Blank lines, and lines that begin with `#`, are ignored. `name` and `reserve` may each come
once, before the first event.

- **If you have counters, write [samples](#samples),** and not these lines. All that a line allocates is
  alive until a later line frees it, so coarse lines overstate the peaks, and can show a shortfall that
  the real services wouldn't have. They also distort the work comparison, since a line collects its heap
  at most once, however much it allocates.
- `OBJECTS` is 1 if it's left out. If you only count bytes, write 0 on every line. A line that leaves
  more objects alive than bytes is refused.
- **End every line with a line break.** A last line that has none is refused, since the trace may have
  been cut short, as by a full disk. A cut exactly between lines looks like a shorter trace, and gets
  limits that are only safe for that part.
- **A heap's name has to be visible.** It's refused if it begins or ends with a space, or holds any other white
  space or a default-ignorable Unicode character, such as U+200B. A file's name may have inner spaces, and a file
  with a `name` line may be called anything. Control characters, line and paragraph separators and direction
  marks aren't refused, but printed as U+FFFD. Lookalike letters, such as a Latin and a Cyrillic a, aren't caught.
- Give each pipe its own writer. If one program writes several, the replay can hang, so use files.

**A trace that covers only part of the run is named.** It may have been cut, or be on another clock, or its service
may have stopped. If its first event is more than five minutes after the run's first, or its last is more than five
minutes before the run's last, the report's first paragraph says so:

```text
The trace of web starts 01:00:00.000 late. Until then, its heap counts as empty.
The trace of web ends 00:05:00.001 early. After that, its heap counts as unchanged.
```

That changes no number or exit code. Traces that were all cut at about the same time get no warning.

## Samples
A sample's `LIVE` and `OBJECTS` are what's alive, and `OBJECTS` is 0 if it's left out. It can't be more than
`LIVE`. `ALLOCATED` is the running counter of bytes. It may reach 2^62, and so may all that the trace
allocates, counting the first `LIVE`. The other numbers go up to 2^48. Each sample has to be later than
the one before. A trace has either samples or `alloc` and `free` lines, and never both.
Settings, comments, line breaks and pipes are the same for either kind.

    demo/make-day.sh --samples tmp/sampled        # the same six services, once a minute, 400 KB
    out/heap-budget --memory 8G tmp/sampled/*.trace

```text
Replayed 8,640 events of 6 heaps over 23:59:00.000, on a machine of 8.0 GiB.
Live sizes plus reserves peak at 5.3 GiB (5,639,674,888 bytes), at time 55860010 (15:31:00.010 in).
Peaks between samples can't be seen. The longest gap is 00:01:00.000, in api.

Suggested limits, safe for the whole trace
  heap     limit
  api      1272M
  cache    2637M
  reports  1102M
  search   1935M
  web       943M
  worker    300M
  total    8189M
```

The measurements and the work follow, as above.

**Spikes between samples are left to the reserve.** The replay can't see them, so the peaks and the limits
that it calls safe leave them out. Give each service a reserve that covers how far it may rise above its
samples.

**Samples that are hours apart distort the work comparison.** A gap plays as at most 10,000 steps, and a step
collects its heap at most once, however much it allocates. Take a heap on a machine of 1G that has 100 MiB alive
in a million objects, and allocates 500 MiB a second for a day. It shows 88.6% less work than fixed 2x when it's
sampled each minute, and 0.0% when it's sampled every six hours.

**A counter that dips looks like a restart,** so a fall of one byte replays all of its value as allocated. The
report's first paragraph names each counter that fell, with the first sample that was lower than the one before:

```text
The counter of web fell 2 times, first at time 60000 (00:01:00.000 in). Each fall counts as a restart.
```

A restart is missed if the new counter has already reached the old one by the next sample. Only the difference
then counts, and there's no warning.

1. The first sample gives the heap its live size and objects. Those bytes take room, but count in no
   allocation rate. The counter's first value is only a starting point.
2. Between two samples, the heap allocates A bytes, which is the counter's rise. If the counter fell, the
   service restarted, and A is the new value. If `LIVE` grew by more than that, A is the growth, since
   runtimes report live size late. The heap frees F bytes, which is whatever brings it to the new `LIVE`.
3. The gap plays as N steps: its milliseconds divided by 10, rounded up, and at most 10,000. Step k comes
   gap × k / N after the earlier sample. By then A × k / N bytes have been allocated, and F × k / N freed.
   The objects are (earlier × (N − k) + later × k) / N, but no more than the live bytes. Each of these is
   rounded down.
4. A step is one event, which allocates and frees at once, and its live size counts as the real one. The
   report counts the samples, and not the steps. After its last sample, a heap stays as it is.

## How it decides
- **Collectors.** Garbage stays in a heap until the heap goes over its limit. A collection then
  measures the live size, and costs 1 ms, plus 25 ns for each live object and 1 ns for every 4 live
  bytes. That's a model, so trust the comparison more than the seconds.
- **Limits.** Each time a heap fills, every heap gets its minimum, which is its measured live size
  plus its reserve. The rest goes by √(bytes allocated lately × the cost of its last collection).
  "Lately" is the current half minute and the one before, counted from the first event. A pinned
  heap gets its pin, and none of the rest. If no other heap has allocated lately, they share it evenly.
- **Handovers** take the heaps from one set of limits to the next.
  A heap is collected before it gives up memory that it occupies, and all are measured
  again if their old minimums don't fit. Heaps shrink before any grows. A heap that never fills is
  measured again after the machine has worked 32 × the number of heaps × its last cost. All of these
  collections count as the balancer's work.
- **Suggested limits** apply the same rule once, to the whole trace: each heap's real peak plus its
  reserve, and the rest by √(all its allocation × the cost of one collection at its peak). The peak is the
  first moment when its live size is highest, with the objects alive then. A first sample isn't allocation.
  So these limits don't depend on when a trace starts, or on when the replay happened to collect.
- **Fixed multiples** set a limit to N × the live size after each collection, or to the minimum if
  that's more. They aren't held to the machine's size, and the report says if they go over it. It also
  shows the best that fits, out of 25 multiples from 1 to 16.

## Speed
Traces are streamed. On four cores with AVX-512, a day of 104 million events (2.6 GB) takes about half
a second and 7 MB of memory, once the files are in the system's cache. It takes about 0.8 s with only
AVX2, and 1.4 s on one core.

The demo's day, sampled every 10 s, is 52 million steps. It takes under a second and 6 MB. The time goes by the
steps and the collections, so six services that each allocate 1 GiB a second with only 65 MiB alive take about 3 s.

A run that mixes both kinds of trace takes more memory, though that doesn't grow with their length. The demo's day
beside its sampled day takes about 46 MB.

- **Reading.** Each core reads a piece of every trace, for about the same stretch of time. Lines with
  single spaces, and up to 8 digits of bytes and 7 of objects, are parsed sixteen at a time. Other lines
  take several times as long, and a pipe is read by one core at a time. So are samples, whose steps are
  made a few thousand at a time.
- **Replaying.** The few events that fill a heap or make a peak are searched for, and the rest are never
  visited. The cores take turns at this, in order, so the report is the same on any number of them.
- **Checking.** Between its turns, each core checks what the searches rely on, in about 5% of the time.
- **On a busy machine,** a core that has to share its processor would slow them all. So cores drop out
  while turns are being delayed, down to one, and come back once there's room. At worst, a run takes as
  long as on one core, plus what trying the others costs: about 30 ms with one core free, and 0.1 s with
  every core overloaded. `STET_CORES` sets the most that are used.

## Proofs and tests in detail
The proofs cover the replay and the arithmetic of samples. They start from the events and settings as they
were read, and end at the numbers behind the report. Reading and printing are only tested. A live size here
is the trace's, so nothing is proved about a spike between samples. It's proved that each rebalance ends, but
not that the whole replay does, or that any part of it can't crash.

### Proved of the balancer
- **The total.** The balancer's limits never add up to more than the machine has, even halfway through a
  handover. Each limit goes straight to its new size, and each change is recorded with the real total.
- **Each heap.** After every event before a shortfall, each heap's limit covers its measured live size plus
  its reserve, and all the memory that it occupies.
- **The square-root rule.** Each handover divides the spare memory by that rule, rounding down, or evenly if
  no unpinned heap has allocated lately. That the rates and costs are measured rightly is only tested.
- **Pins.** A pinned heap's limit is exactly its pin, after every handover and in both kinds of suggested
  limits. It takes no share of the spare memory, and the others divide what's left by the same rule.
- **Collections.** A rebalance only changes a heap's measurement by collecting it. It does that at most once,
  and only if the heap has changed since it was measured. If it finds a shortfall, it changes nothing.

### Proved of shortfalls and peaks
- **Shortfalls.** There's a shortfall exactly when the real live sizes plus reserves don't fit, at the start
  or after some event. A pinned heap has to fit its pin, and the others have to fit what the pins leave. It's
  found at the first such moment, with the exact amount, the live sizes and what that event allocates.
- **The peak** of the live sizes plus reserves is the highest that they reach, at the first time that they do.

### Proved of the suggested limits
- **The limits that are called safe for the whole trace** fit the machine, and cover each heap's live size
  plus its reserve after every event. Each is at most 1% below what the square-root rule gives for the peaks
  and rates that were found, with the cost of one collection at each peak. Finding the peak's objects is only
  tested.
- **The limits for the end of the trace** fit the machine, and cover each heap's final live size plus its
  reserve. If the balancer's last limits do that, these are at most 1% below them, and still cover all that
  "Each heap" lists. Otherwise they're at most 1% below what the square-root rule would give after collecting
  every heap.

### Proved of samples
The steps between two samples have exactly the numbers that [Samples](#samples) gives. So the
live size stays between the two, and the last step is exactly the later sample, with all of A allocated.
A sample's numbers are refused just when it's no later than the one before, has more objects than bytes,
or takes the trace past 2^62 bytes allocated.

### Checked on every run
The proofs rely on these. A failure would be a bug in this program, and ends it with exit code 101 and no report.
- A heap's time and allocated bytes never go down, and its live size is never above the peak that was found
  in reading.
- Each batch of events begins at the totals where the last one ended, and at no earlier time.
- Between two samples, time goes forward, and at least the growth in live size is allocated.
- The parts of the replay agree on the machine, each heap's settings and whether there has been a shortfall.
- If there has been no shortfall, each pin covers its heap's peak plus its reserve.
- If the limits for the end of the trace are worked out afresh, the last live sizes and reserves fit.

### Only tested
Reading:
- **The events are the ones in the traces, and every bad line is refused.** The fast parsers are compared with a
  plain one, on files and pipes, wherever a trace is cut into pieces. Two parts are proved: which changes the plain
  parser finds impossible, such as freeing too much, and the arithmetic that reads eight digits of one line at once.
- **A sample's numbers are read rightly, and each of its steps is played once, in order.** They're compared with a
  plain version of the rules in [Samples](#samples).
- **A name with something invisible in it is refused,** and no two heaps get the same name.
- **Sizes are read rightly,** each reserve and each `--pin` goes to the right heap, and bad ones are refused.

Replaying:
- **The rates, the costs, the work and the fixed multiples** are compared with a plain model that marks and sweeps
  lists of objects, and with a plain replay of every event. That also tests the formula for what a heap occupies,
  that a first sample counts in no rate, and that rebalances come in order and only when a heap fills.
- **A heap's peak is no higher than it really was,** so safe limits are offered whenever there are any. Its objects
  are those of the first moment at that size, and the safe limits stay the same when the traces' starts are moved.
- **Several cores give the plain replay's answer,** however they drop out and come back.
- **No input overflows the arithmetic, or fails one of the checks above.** Numbers are range-checked as they're
  read, and sums are checked at run time.

Reporting:
- **The report's text, the list of moves and the exit code** are checked against the rules on generated traces, by
  code that shares nothing with the program.
- **The pins and the extra memory that a shortfall asks for** would do, and are the least that would.

### Running the checks
`stet prove --thorough` proves the claims, and `stet test --thorough --scripts` runs the tests. A module's tests are
beside it in src/, those of the whole command are in src/command/ by subject, and the scripts in test/ run the built
program. The two scripts in slow/ time a sampled day and a busy machine, and are run by hand.
