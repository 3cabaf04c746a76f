# Notes

## Open questions
- **How many sizes are "enough"?** SPEC.md doesn't say. A verdict needs five clearly different sizes
  of at least 4 cells, and the largest has to be at least four times the smallest.
- **How steep is "much faster"?** A routine is flagged from size^1.5 up, which lies between a good
  sort and a quadratic one. `--threshold` changes that.
- **How large is the machine?** It has 2^26 cells, so that runaway recursion ends with a message
  and doesn't use up the computer's memory. `--memory` changes that.

## Rules that must always hold
1. A call's input size is the number of distinct cells that it, or a call inside it, read before
   it had written them.
2. Rereading a cell never increases a call's input size.
3. Reading its own earlier writes never increases a call's input size.
4. A caller's cost includes its callees exactly once, even in recursion.
5. No growth verdict is given without enough different input sizes.
6. A routine that's plainly quadratic is flagged, and one that's linear or sorts well isn't.
7. A mistake in the measured program is reported with its line, and never crashes the detector.
8. Batches and narrow cells only save time and memory. Every result, count and fault is the same as
   if the machine took one instruction at a time, on 64-bit cells.

## Other rules
- Large but cheap calls don't hide how the costly ones grow. There's a second fit of only the sizes
  that cost more than every smaller one, and the steeper fit counts.
- The exponent is rounded to hundredths before it's compared with the threshold.
- The report lists steep routines first, and then goes by own steps. A routine with a single size
  has no plot.
- A call that hadn't finished when the program was stopped counts for nothing, even in own steps.
- Without `--max-steps` the limit is 2^63 - 1 steps. An endless loop that only counts reaches that at
  once, and is stopped with the step limit's message.
- A stopped program exits with 3 even if a routine was flagged.
- The `call` instruction is the caller's step, and the `return` is the callee's.
- An open call takes 8 cells of the machine's memory, and one for each of its routine's registers
  and different numbers.
- A program is refused if a routine reads a register that none of its lines sets, or if a name is one
  of the words that the statements use.
- If `--memory` is more than the computer has and a program fills it, the command ends with 102 and
  no report.
