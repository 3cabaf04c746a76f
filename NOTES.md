# Notes

## Rules that must always hold
1. A call's input size is the number of distinct cells that it, or a call inside it, read before it
   had written them. So rereading a cell never increases it, and nor does reading its own writes.
2. A caller's cost includes its callees exactly once, even in recursion.
3. No routine gets a verdict without five sizes that are spread. Each is 4 cells or more and a tenth
   or more below the next, and they span a factor of four, and of two without the smallest, and
   without the largest. If two of them are 32 or more, it always gets one, whatever other sizes it had.
4. A routine that's plainly quadratic is flagged, and one that's linear or sorts well isn't, within
   the rules and limits that README.md gives for a verdict.
5. A routine whose records are steep up to a jump is flagged, whatever its calls beyond the jump cost.
6. A mistake in the measured program is reported with its line, and never crashes the detector.
7. Batches and narrow cells only save time and memory. Every result, count and fault is the same as
   if the machine took one instruction at a time, on 64-bit cells.
8. Repeated calls aren't slowed by numbers that they never use, or by how many steps came before them.
   That is, their time doesn't grow with either, beyond the small fixed amounts in README.md's "Speed".
9. `--explain` only adds its part to the report, and `--totals` only its two columns. The rest of the
   report, the exit code and what the measured program prints are the same as without them.
10. `--explain` and `--totals` each work on any run that works without them, however deep its calls,
    in a few times as long. A run pays nothing for one that it doesn't use.
11. If anything is steep, `--explain` names something to mend. Only steep routines are named, and one
    whose calls never lead to another steep routine always is.
12. No call within the deciding fit's range costs more than the one that an `--explain` block shows.
    The block's rows add up to exactly that call's cost, with each step in one row, even in recursion.
13. A routine's total steps are never fewer than its own steps, even in a stopped program, and are the
    same if it calls nothing. They count no step twice, so its share is never above 100%.

## Other rules
- A fit takes merged sizes from the largest down until five of them are spread, and uses all that it
  took. Only if they run out does it use a size that was merged away: the largest that's at most half
  of the first, or the smallest of all, or both.
- Jumps are found before close sizes are merged. So 100 isn't a jump if 1,599 and 1,700 come next.
- A plot's curve is the deciding fit's, and covers only its sizes. For a jump's fit, that may be too
  narrow to show.
- `--explain` fits a routine's new costs afresh, at all of its sizes, so another of its fits may
  decide. If none counts, it only inherits. A new cost above 2^63 - 1 is taken as that.
- A call that hadn't finished when the program was stopped counts for nothing, even in own steps.
  The calls that finished inside it still count, and add to their own routines' total steps.
- Without `--max-steps` the limit is 2^63 - 1 steps. An endless loop that only counts, and can be
  batched, reaches that at once, and is stopped with the step limit's message.
- An open call takes 8 cells of the machine's memory, and one for each of its routine's registers
  and different numbers.
- A program is refused if a routine reads a register that none of its lines sets, if a name is one of
  the words that the statements use, or if it isn't UTF-8, even in a comment.
