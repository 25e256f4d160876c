# Notes

## Open questions about the spec
- **What happens after a shortfall?** No limits can then keep rules 1 and 2 together, so the replay
  stops at the first one. The rest of the traces is still read, to say how large a machine would do.
- **Is it a shortfall if no collection happened to measure it?** Yes. It's found from the trace's
  real live sizes, so the answer doesn't depend on when heaps happen to be collected.
- **Which fixed multiple is the fair one to compare with?** The report shows the user's (2 by
  default), and the best of a range of multiples that stays inside the same machine.
- **What is a suggested limit, when limits move all day?** It's one limit for each heap that's safe
  for the whole trace. If the heaps' peaks can't all fit at once, there's no such set, and the report
  says so and gives the balancer's last limits.
- **What does a trace look like?** The spec gives no format, so README.md defines one.

## Rules that must always hold
1. My limits never add up to more than my machine has, even halfway through a handover.
2. No heap is squeezed below its measured live size plus its reserve.
3. Memory is never taken from a heap that's still occupying it.
4. When the minimums can't all fit, I'm told when and by how much, and it's never a false alarm.
5. Spare memory goes out in proportion to the square root of allocation rate times collection cost.
6. The limits that I'm told are safe for the whole trace fit my machine and cover every heap's peak.
7. A damaged trace gets an error that names the line, and never a report that looks complete.
