# Reviews

## 2027-01-08, at 239ce5b

No wrong number, panic or lost output was found. There's one small bug, in the names.

### Bug: two heaps can be printed with the same name
    echo '0 alloc 1000000' > web.trace
    echo '0 alloc 90000000' > 'web .trace'
    heap-budget -m 1G web.trace 'web .trace'

- **Right answer:** an error and exit code 2, since NOTES.md says that two traces "whose names are printed
  alike" are refused.
- **What it did:** exit code 0, with the rows `web 39360K` and `web 985M`. A `name web` line that ends in a
  zero-width space (U+200B) gets through too. And with `'web .trace'` alone, the report shows `web`, but
  `--pin web=200M` says "no heap is named web".

### For the owner to decide
These are as README.md or NOTES.md describes, but could hurt a user. "The day" is `demo/make-day.sh`'s, at 8G.
1. **A trace that's cut between lines gets limits that are called safe.** With web.trace cut to its first
   400,001 lines, it ends at 05:33 and the others at 23:59. The report says "over 23:59:59.900", and suggests
   413M for web as "safe for the whole trace", where the full trace needs 424M. Should it say when a trace
   ends long before the others?
2. **Traces on different clocks can hide a shortfall.** Two heaps each hold 700,000,000 bytes for a second,
   on 1G. With both from time 0, that's a shortfall of 343.1 MiB. With one in Unix time, the exit code is 0,
   and the only sign is a span of 499656 hours. Should traces that don't overlap get a warning?
3. **A counter that dips is taken for a restart.** Beside the sampled day's api, take a heap with two samples
   of 200 MiB, a minute apart, whose counter is 329853488332800 in both. It's suggested 216M, and api 7976M.
   If the second counter is one byte lower, it's replayed as allocating 300 TiB, and gets 5399M to api's 2792M,
   with no warning. Should the report name the restarts that it assumed?
4. **A pin that holds the live size, but not the reserve, ends the replay** (the open question in NOTES.md).
   On the day, search peaks at 1506M. `--pin search=1600M` stops at 16:47 with exit code 1, so it doesn't show
   what that limit costs for a day. The fixed multiples stop there too, though the ticket says that they ignore pins.
5. **A pinned heap's work depends on its neighbors,** since it's also collected when it's overdue, or when all
   heaps are measured again. That can't change its limit. On the day, reports at 1023M costs 1327 s alone, and
   1386 s with all six pinned at their suggested limits. So "what my limits cost today" comes out a little high.
6. **One program writing two pipes hangs,** with no message. Both `cat a > p; cat b > q` and `tee p > q` did,
   with the day's traces, until they were stopped.
7. **Spikes between samples can't be seen,** and the heading still says "safe for the whole trace". The report
   does warn of this on the line before.

### What was tried
- **A separate model,** written for this review, on 11,000 random runs of up to 200,000 lines. They mixed
  samples, pins, pipes, ties, CRLF, comments and times near 2^48. Every move, limit, peak, shortfall, remedy and
  total of work agreed.
- **26,000 traces with damaged bytes,** against a plain parser. They agreed on the bad line, or on the count and
  the peak, except that the program refuses a vertical tab, which is fair.
- **Edges:** sizes of 0 and 256T, 2^62 bytes allocated, lines of 65,536 bytes, odd sizes, names and pins, and
  output that's closed or full.
- **Files** that were cut, replaced, removed or added to during a run, links, slow pipes, and the report as a
  trace. A file that shrinks is refused, though the error only says "it's busy".
- **Speed,** on four cores: the 104 million event day took 0.45 s, and the day sampled every 10 s took 0.7 s.
  Beside other work, the large day took within a tenth of one core's time, and the sampled day up to 14% more.
  The slowest was a sampled day beside 300 one-line traces, at 11 s. One to four cores gave the same output.

## 2027-01-08, second review, at 02fb99b

One bug was found, in the suggested limits. No panic, lost output or unsafe limit was found.

### Bug: the same job, run an hour later, is suggested a sixth of the memory
Each trace is a four-minute job that allocates 25 GB and keeps 2 GB alive. They differ only in their times.

    job() { awk -v t=$1 'BEGIN { for (i = 0; i < 2500; i++) { print t + 100 * i, "alloc 10000000 100000"
      if (i >= 200) print t + 100 * i, "free 10000000 100000" } }'; }
    job 0 > a.trace; job 3600000 > b.trace
    heap-budget -m 32G a.trace b.trace

- **Right answer:** about 16G each. The heaps allocate as much and cost as much to collect, so the square-root
  rule gives them equal shares. The report itself shows the same peak and rate, and speeds of 1.9 and 1.7 GiB/s.
- **What it did:** `a 28095M` and `b 4672M`, with exit code 0 and no warning.
- **The harm:** pinned at those limits, the jobs cost 8.043 s, against 2.012 s at 16G each. That's also over twice
  the 3.578 s of fixed 8x, against which the report shows "43.6% less work". The limits are still safe.
- **It goes by the machine's size:** b gets 10544M of 24G, 4672M of 32G, 6030M of 46G and 24064M of 47G.
- README.md's words, "its average cost", allow this answer. It's counted as a bug because no owner would want it.

### For the owner to decide
These go on from the list above, and are also as the documents describe.

8. **The saving that's reported isn't that of the suggested limits.** It's for moving limits, as the table's
   heading says. On the day at 6.5G, the report ends "73.4% less work", but with its own limits pinned, that's
   26.1%. At 8G it's 74.1% and 57.1%. Should the report also give the work of the limits that it suggests?
9. **A sampled service that has stopped still takes room.** One heap has samples of 700,000,000 bytes at 0 and
   60000, and its replacement has them at 3600000 and 3660000. On 1G that's a shortfall of 343.1 MiB, and nothing
   says that the first was last seen 59 minutes before. The "longest gap" is given as one minute.
10. **Samples that are far apart distort the comparison.** Take one heap on 1G for a day, with 100 MiB alive in a
    million objects, that allocates 500 MiB a second. Against fixed 2x it shows 88.6% less work if it's sampled
    each minute, 83.3% if each hour, and 0.0% if every six hours. README.md warns of this only for `alloc` lines.
11. **The order of the files can decide a shortfall.** Over one minute, blue's samples go from 0 to 1 GiB and
    green's from 1 GiB to 0. On 1056M, `green blue` fits, and `blue green` is 174.8 KiB short, which is one step.
12. **Limits that overcommit the machine can't be costed,** though services that each guess may well have them.
    Pins that add up to 9G stop the day at time 0, and the report ends "the same work", having replayed none.

### What was tried
- **Whether the advice is good,** by pinning the suggested limits, and by changing only the machine's size, a
  trace's start, the time between samples or the order of the files. That found all of the above.
- **2,444 random runs, compared across builds,** with up to 70 heaps, sizes up to 2^48, times that gain a digit, long
  ties and long runs of comments. The release with `STET_CORES=8` agreed with the plain build on one core, given
  tabs for spaces. Those with no pins agreed with the program from before the ticket. 242 were also run under
  Valgrind, which has no AVX-512, and agreed.
- **Large inputs:** 4.4 billion events through a pipe (11 MB of memory), and a file of 5.2 GB. A bad last line got
  the right number in both. Also 60 million events in one millisecond, and 300 million blank lines.
- **Memory** was the same for 1, 7 and 30 sampled days beside the day, at 46 MB. README.md says "about 40 MB".
- **Many heaps,** copied from the day's, with 1000M for each: 30 took 3 s, and 100 took 23 to 29 s. So the time
  grows about as the square of their number.
- **Pipes and signals:** a writer or a reader that stalls for five minutes, nonblocking output, stopping and
  continuing, SIGINT, SIGTERM and too few file handles. A bad line's error can wait on another, stalled pipe.
- **Odd input:** forms of sizes and multiples, file names that aren't UTF-8, and traces that were gzipped, in UTF-16
  or written twice over.
