# Reviews

## 2027-01-08, at 239ce5b

No wrong number, panic or lost output was found. There's one small bug, in the names.

### Bug: two heaps can be printed with the same name
    echo '0 alloc 1000000' > web.trace
    echo '0 alloc 90000000' > 'web .trace'
    heap-budget -m 1G web.trace 'web .trace'

- **Right answer:** an error and exit code 2, since NOTES.md says that two traces "whose names are printed
  alike" are refused.
- **What it did:** exit code 0, with the rows `web 39360K` and `web 985M`. A `name web` line that ends in a
  zero-width space (U+200B) gets through too. And with `'web .trace'` alone, the report shows `web`, but
  `--pin web=200M` says "no heap is named web".

### For the owner to decide
These are as README.md or NOTES.md describes, but could hurt a user. "The day" is `demo/make-day.sh`'s, at 8G.
1. **A trace that's cut between lines gets limits that are called safe.** With web.trace cut to its first
   400,001 lines, it ends at 05:33 and the others at 23:59. The report says "over 23:59:59.900", and suggests
   413M for web as "safe for the whole trace", where the full trace needs 424M. Should it say when a trace
   ends long before the others?
2. **Traces on different clocks can hide a shortfall.** Two heaps each hold 700,000,000 bytes for a second,
   on 1G. With both from time 0, that's a shortfall of 343.1 MiB. With one in Unix time, the exit code is 0,
   and the only sign is a span of 499656 hours. Should traces that don't overlap get a warning?
3. **A counter that dips is taken for a restart.** Beside the sampled day's api, take a heap with two samples
   of 200 MiB, a minute apart, whose counter is 329853488332800 in both. It's suggested 216M, and api 7976M.
   If the second counter is one byte lower, it's replayed as allocating 300 TiB, and gets 5399M to api's 2792M,
   with no warning. Should the report name the restarts that it assumed?
4. **A pin that holds the live size, but not the reserve, ends the replay** (the open question in NOTES.md).
   On the day, search peaks at 1506M. `--pin search=1600M` stops at 16:47 with exit code 1, so it doesn't show
   what that limit costs for a day. The fixed multiples stop there too, though the ticket says that they ignore pins.
5. **A pinned heap's work depends on its neighbors,** since it's also collected when it's overdue, or when all
   heaps are measured again. That can't change its limit. On the day, reports at 1023M costs 1327 s alone, and
   1386 s with all six pinned at their suggested limits. So "what my limits cost today" comes out a little high.
6. **One program writing two pipes hangs,** with no message. Both `cat a > p; cat b > q` and `tee p > q` did,
   with the day's traces, until they were stopped.
7. **Spikes between samples can't be seen,** and the heading still says "safe for the whole trace". The report
   does warn of this on the line before.

### What was tried
- **A separate model,** written for this review, on 11,000 random runs of up to 200,000 lines. They mixed
  samples, pins, pipes, ties, CRLF, comments and times near 2^48. Every move, limit, peak, shortfall, remedy and
  total of work agreed.
- **26,000 traces with damaged bytes,** against a plain parser. They agreed on the bad line, or on the count and
  the peak, except that the program refuses a vertical tab, which is fair.
- **Edges:** sizes of 0 and 256T, 2^62 bytes allocated, lines of 65,536 bytes, odd sizes, names and pins, and
  output that's closed or full.
- **Files** that were cut, replaced, removed or added to during a run, links, slow pipes, and the report as a
  trace. A file that shrinks is refused, though the error only says "it's busy".
- **Speed,** on four cores: the 104 million event day took 0.45 s, and the day sampled every 10 s took 0.7 s.
  Beside other work, the large day took within a tenth of one core's time, and the sampled day up to 14% more.
  The slowest was a sampled day beside 300 one-line traces, at 11 s. One to four cores gave the same output.
