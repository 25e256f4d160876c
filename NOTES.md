# Notes

## Open questions about the spec
None.

## Rules that must always hold
1. My limits never add up to more than my machine has, even halfway through a handover.
2. No heap is squeezed below its measured live size plus its reserve.
3. Memory is never taken from a heap that's still occupying it.
4. When the minimums can't all fit, I'm told when and by how much, and it's never a false alarm. A pinned
   heap's minimum has to fit its pin, and the others' have to fit what the pins leave.
5. Spare memory goes out in proportion to the square root of allocation rate times collection cost. A pinned
   heap takes no share of it, and its limit is its pin from the first handover on.
6. The limits that I'm told are safe for the whole trace fit my machine and cover every heap's peak.
   They don't depend on when a trace starts, or on when the replay happened to collect.
7. A malformed or impossible line in a trace gets an error that names it, and never a report. That
   includes a line that the trace stops in the middle of, and one that leaves more objects alive than
   bytes.
8. My report is the same on any number of cores, busy or idle.
9. Sampling invents no memory and loses none. At each sample a heap has exactly that live size and those
   objects, between two its live size stays between theirs, and the steps allocate exactly what the two
   samples say was allocated.

Rules 1 to 8 hold for sampled traces too, whose steps give the real live sizes.

## Other rules
- A trace has the format that README.md defines, and its samples play in the steps that it gives.
- The replay stops at the first shortfall, since no limits can then keep rules 1 and 2 together. The
  rest of the traces is still read, to say how large a machine would do.
- A shortfall is found from the real live sizes, whether or not a collection happened to measure it.
- A pin that can't be kept is a shortfall, with exit code 1, even on a machine that would do without the pins.
- A shortfall's amount is what the pins and the other heaps' minimums go over the machine by, plus what any
  pinned heap's minimum goes over its pin by. Both can only happen together at the start.
- After a shortfall, the report names each pin that's too small for the whole trace, with the least that
  would do. The memory that it asks for counts the pins, at those sizes.
- The fixed multiples ignore pins, but stop at a shortfall that a pin causes, so that all the work that's
  compared is for the same events.
- A pinned heap is also collected when all heaps are measured again, and when it's overdue.
- A `--pin` is matched with the names once the traces are open, so a bad line near the start of one is
  reported first. Of several bad names, the first on the command line is reported.
- The work is compared with the user's fixed multiple, 2 by default, and with the best of a range of
  multiples that stays inside the same machine.
- The suggestion is one limit for each heap that's safe for the whole trace. If the heaps' peaks can't
  all fit at once, the report says so, and gives limits for the end of the trace.
- Events at the same time are played in the order of the files on the command line.
- A line is played whole, and what it allocates counts as alive in the collection that it causes. Lines
  at one time are never netted.
- A shortfall's hint about samples goes by the first line that didn't fit, and not by the peak's. It
  never appears when the reserves alone don't fit, or at a step or a first sample.
- A heap has nothing alive before its first sample. That sample's bytes take room, but count in no
  allocation rate. A sampled heap's measured rate is over the whole replay, as any other's is.
- The report counts each sample as one event, and no steps. If a trace has two samples or more, it names
  the heap with the longest gap, or the first on the command line in a tie.
- The warnings about traces end the report's first paragraph, heap by heap in command-line order: a late
  start, an early end, and then a counter's falls. They cover the whole traces, even after a shortfall, and
  change no number or exit code.
- A sample is refused if it's malformed, is no later than the one before, takes the trace past 2^62
  bytes allocated, or has more objects than live bytes. The first of those is the error that it gets.
- A line with `sample` as its first or second word gets the sample's form if it's malformed, and so does
  any malformed event after a first sample. Only a well-formed event is refused for mixing the two kinds.
- If no heap has allocated lately, as at the start, spare memory is divided evenly. Pinned heaps don't count.
- A trace with no events, two whose names are printed as the same characters, and a line over 65,536 bytes
  are refused.
- An invisible character in a name is reported after any bad line in the first 512 KiB of a trace, and before
  a bad `--pin`. Of the files with such a name, a repeated name or no events, the first is reported.
- A `name` line takes one word, so only a name that comes from a file's can have inner spaces.
- A last line with no line break is said to be cut short whatever it holds, unless it's too long.
- As many objects as bytes may be alive, and so may bytes in no objects. A line that leaves too many
  objects gets that error only if it has no other. Unless the line is a sample, it explains that OBJECTS
  is 1 if it's left out, and so does the error for freeing too many objects but not too many bytes.
- After a shortfall, the work and the collection speeds cover the events before the one that didn't fit.
  So does whether a fixed multiple fits. Peaks and allocation rates cover the whole trace.
- A heap that was never collected gets its collection speed from a trial collection at its peak.
- A suggested limit is rounded down to a whole M or K if that takes under 1% and leaves its minimum.
  It's printed exactly.
- A bad line that begins in the first 512 KiB of a trace is reported before anything is printed, and
  the earliest such file on the command line goes first. Otherwise the one that's reported is the first
  that the replay comes to, and `--moves` has by then printed the moves before it. In a sampled trace,
  the replay comes to it right after the last good sample.
- The limits for the end of the trace are the balancer's last ones, and keep rules 1 to 3 even when
  they're rounded. But if a heap has by then grown into its reserve, they're the ones that would follow
  a collection of every heap. Those collections aren't counted as work or listed as moves.
- A pipe gets the same report or error as a file with the same name and bytes.
- One program writing several of the pipes is unsupported. It and the replay can wait for each other
  forever, and README.md warns of that.
- A file is read as far as the size that it had when it was opened. If it shrinks, that's an error.
- With no setting, a run on a busy machine is no slower than with `STET_CORES=1`, within timing noise.
  That's taken to be a tenth, on average, for the day of 104 million events.
- A day of six services, sampled every 10 s, takes two seconds at most, for services like the demo's. Heaps
  that are collected almost all the time may take 3 s. Memory doesn't grow with the length of a trace or of
  its gaps.
