# Notes

## Rules that must always hold
1. A call's input size is the number of distinct cells that it, or a call inside it, read before
   it had written them.
2. Rereading a cell never increases a call's input size.
3. Reading its own earlier writes never increases a call's input size.
4. A caller's cost includes its callees exactly once, even in recursion.
5. No routine gets a verdict without five sizes that are spread: each is 4 cells or more and a tenth
   or more below the next, and they span a factor of four, and of two without the smallest, and
   without the largest.
6. A routine that's plainly quadratic is flagged, and one that's linear or sorts well isn't, within
   the rules and limits that README.md gives for a verdict.
7. A mistake in the measured program is reported with its line, and never crashes the detector.
8. Batches and narrow cells only save time and memory. Every result, count and fault is the same as
   if the machine took one instruction at a time, on 64-bit cells.
9. A routine whose records are steep up to a jump is flagged, whatever its calls beyond the jump cost.
10. A routine with five sizes that are spread, two of them 32 or more, always gets a verdict,
    whatever other sizes it had.
11. The rows of an `--explain` block add up to exactly the cost of the call that it shows, with each
    step in one row, even in recursion.
12. If anything is steep, `--explain` names something to mend. Only steep routines are named, and one
    whose calls never lead to another steep routine always is.
13. `--explain` only adds to the report. The rest of it, the exit code and what the measured program
    prints are the same as without it.
14. `--explain` works on any run that works without it, however deep its calls, in a few times as
    long. A run without it pays nothing for it.
15. `--totals` only adds its two columns. The rest of the report, the exit code and what the measured
    program prints are the same as without it.
16. A routine's total steps are never fewer than its own steps, even in a stopped program, and are the
    same if it calls nothing.
17. A routine's total steps count no step twice, so its share is never above 100%.
18. `--totals` works on any run that works without it, in a few times as long. A run without it pays
    nothing for it.
19. No call within the deciding fit's range costs more than the one that its block shows.
20. Repeated calls aren't slowed by numbers that they never use, or by how many steps came before them.
    That is, their time doesn't grow with either, beyond the small fixed amounts in README.md's "Speed".

## Other rules
- A fit takes merged sizes from the largest down until five of them are spread, and uses all that it
  took. Only if they run out does it use a size that was merged away: the largest that's at most half
  of the first, or the smallest of all, or both.
- Jumps are found before close sizes are merged. So 100 isn't a jump if 1,599 and 1,700 come next.
- A plot's curve is the deciding fit's, and covers only its sizes. For a jump's fit, that may be too
  narrow to show.
- `--explain` fits a routine's new costs afresh, at all of its sizes, so another of its fits may
  decide. If none counts, it only inherits. A new cost above 2^63 - 1 is taken as that.
- The exponent is rounded to hundredths before it's compared with the threshold.
- The report lists steep routines first, and then goes by own steps. A routine with a single size
  has no plot.
- A call that hadn't finished when the program was stopped counts for nothing, even in own steps.
  The calls that finished inside it still count, and add to their own routines' total steps.
- Without `--max-steps` the limit is 2^63 - 1 steps. An endless loop that only counts, and can be
  batched, reaches that at once, and is stopped with the step limit's message.
- A stopped program exits with 3 even if a routine was flagged.
- The `call` instruction is the caller's step, and the `return` is the callee's.
- An open call takes 8 cells of the machine's memory, and one for each of its routine's registers
  and different numbers.
- A program is refused if a routine reads a register that none of its lines sets, if a name is one of
  the words that the statements use, or if it isn't UTF-8, even in a comment.
