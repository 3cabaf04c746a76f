# Notes

## Open questions
- **How many sizes are "enough"?** SPEC.md doesn't say. A verdict needs five clearly different sizes
  of at least 4 cells, and the largest has to be at least four times the smallest.
- **How steep is "much faster"?** A routine is flagged from size^1.5 up, which lies between a good
  sort and a quadratic one. `--threshold` changes that.
- **How large is the machine?** It has 2^26 cells, so that runaway recursion ends with a message
  and doesn't use up the computer's memory. `--memory` changes that.

## Rules that must always hold
1. A call's input size is the number of distinct cells that it, or a call inside it, read before
   it had written them.
2. Rereading a cell never increases a call's input size.
3. Reading its own earlier writes never increases a call's input size.
4. A caller's cost includes its callees exactly once, even in recursion.
5. No growth verdict is given without enough different input sizes.
6. A routine that's plainly quadratic is flagged, and one that's linear or sorts well isn't.
7. A mistake in the measured program is reported with its line, and never crashes the detector.
