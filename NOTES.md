# Notes

## Rules that must always hold
1. My limits never add up to more than my machine has, even halfway through a handover.
2. No heap is squeezed below its measured live size plus its reserve.
3. Memory is never taken from a heap that's still occupying it.
4. When the minimums can't all fit, I'm told when and by how much, and it's never a false alarm. A pinned
   heap's minimum has to fit its pin, and the others' have to fit what the pins leave.
5. Spare memory goes out in proportion to the square root of allocation rate times collection cost. A pinned
   heap takes no share of it, and its limit is its pin from the first handover on.
6. The limits that I'm told are safe for the whole trace fit my machine and cover every heap's peak.
   They don't depend on when a trace starts, or on when the replay happened to collect.
7. A malformed or impossible line in a trace gets an error that names it, and never a report. That
   includes a line that the trace stops in the middle of, and one that leaves more objects alive than
   bytes.
8. My report is the same on any number of cores, busy or idle.
9. Sampling invents no memory and loses none. At each sample a heap has exactly that live size and those
   objects, between two its live size stays between theirs, and the steps allocate exactly what the two
   samples say was allocated.

Rules 1 to 8 hold for sampled traces too, whose steps give the real live sizes.

## Other rules
These are the ones that neither SPEC.md nor README.md gives.

### Reading and replaying
- A file is read as far as the size that it had when it was opened. If it shrinks, that's an error. A pipe
  gets the same report or error as a file with the same name and bytes.
- Events at the same time are played in the order of the files on the command line, and are never netted.
  A line is played whole, and what it allocates counts as alive in the collection that it causes.

### The report
- A shortfall's amount is what the pins and the other heaps' minimums go over the machine by, plus what any
  pinned heap's minimum goes over its pin by. The report names each pin that's too small for the whole trace,
  with the least that would do, and the memory that it asks for counts the pins at those sizes.
- After a shortfall, the work, the collection speeds and whether a fixed multiple fits cover the events before
  the one that didn't fit. The peaks, the allocation rates and the warnings cover the whole traces.
- Every heap's allocation rate is over the whole replay. A heap that was never collected gets its collection
  speed from a trial collection at its peak.
- The longest gap is given if any trace has two samples, and a tie goes to the first on the command line. The
  other warnings follow it, heap by heap in that order: a late start, an early end, and then a counter's falls.
- A suggested limit is rounded down to a whole M or K if that takes under 1% and keeps rules 2 and 3. It's
  printed exactly. Working it out adds nothing to the work or to the list of moves.

### Errors
- A trace with no events, two whose names are printed as the same characters, a `name` line that hasn't just
  one word, and a line over 65,536 bytes are refused.
- Of several errors in a run, the first in this list is reported. The first three come before anything is
  printed, and within each of them the first on the command line goes first.
  1. A bad line that begins in the first 512 KiB of a trace.
  2. A trace with no events, an invisible character in its name or a repeated name.
  3. A `--pin` for a name that no heap has, or that's already pinned.
  4. The first bad line that the replay comes to, which in a sampled trace is right after the last good
     sample. `--moves` has by then printed the moves before it.
- Of several faults in a line, the first of these is reported: it's too long, it has no line break, it's
  malformed, it mixes the two kinds of trace, its time is out of order, it frees too much or takes a total
  past its limit, or it leaves more objects alive than bytes.
- A malformed event is shown the sample's form if `sample` is its first or second word, or if it follows a
  sample. An `alloc` or `free` line that leaves too many objects, or frees too many objects but not too many
  bytes, is told that OBJECTS is 1 if it's left out.

### Speed
- With no setting, a run on a busy machine is no slower than with `STET_CORES=1`, within timing noise.
  That's taken to be a tenth, on average, for the day of 104 million events.
- A day of six services like the demo's, sampled every 10 s, takes two seconds at most. Memory doesn't grow
  with the length of a trace or of its gaps.
