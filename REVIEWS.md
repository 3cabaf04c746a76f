# Reviews

## 2027-01-08, at a1a153b
No bug found.

### What was tried
- About 12,000 random programs, against a separate model that keeps the whole tree of calls. They
  had direct and mutual recursion and several thresholds, and about a fifth were stopped. The table,
  `--totals`, `--explain`, the prints and the exit code all agreed.
- 5,000 damaged copies of the examples, of which about 660 still ran. None crashed the detector.
- Odd text and numbers, bad options, a file that's cut short, linked or piped in, and an output
  that's full or closed.
- Runs just under and over 2^63 steps, 4.4 million nested calls, a runaway recursion, and a memory
  that's filled a cell at a time. The slowest took 3 s, and the largest 920 MB.
- Three sorts and a quickselect, on up to 300 shuffles each and at several lengths. Also hard lists
  followed by easy ones, and a fit's edge at 31 and 32 cells.

### For the owner to decide
Each of these follows the written rules, but could mislead a user. The worst comes first.

1. **A square that builds its own data passes.** Have `build(n)` append n nodes to a new list, by a
   helper that walks to its end, for n = 8, 16 … 8,192. `build` takes 99% of 134 million steps, but
   has size 0. The report ends "Nothing is steep in the 1 routine that could be judged", with exit
   code 0. Should it warn when a routine that couldn't be judged takes most of the run?
2. **A linear routine that also reads a fixed table can be flagged.** Have it read a table of 1,000
   cells once, and then spend 104 steps on each of n items, for n = 8, 16 … 4,096. Its last three
   costs just double, from 109,497 to 215,993 to 428,985. It gets `n^1.91 STEEP`, "twice the input
   costs about 3.8 times as much" and exit code 1, since the table is part of every size. It's
   `n^1.49 fine` up to 8,192, and `n^1.07` up to 65,536. Should README.md give this among its limits?
3. **An unlucky shuffle can get a good routine flagged.** Take `shuffled` and `quicksort` from
   examples/sorts.asm, begin `shuffled` with `seed = 276`, and sort shuffled lists of 8, 16 … 256.
   That's `n^1.51 STEEP`, and with 512 too it's `n^1.09 fine`. Under 1% of shuffles did this, and none
   from 512 up. A quickselect was still flagged once in 300 runs up to 8,192. Should README.md advise
   several inputs of each size?
4. **In a stopped run, a caller's share can be far below its helper's.** With `--totals --max-steps
   130000000`, the program in 1 gives the helper 99%, and `build`, its only caller, 25%. The last
   call of `build` hadn't finished, so its share understates what mending it would save. The ticket
   asks for finished calls, and the report's first line says so. Is that enough?

The limits that README.md gives for easy inputs are real. With easy calls on 500,000 and 1,000,000
cells, a square is `n^0.72 fine` if its hard sizes double from 6 to 96, and `n^0.48 fine` if they
double from 64 to 512. The owner has accepted such limits.

One slow case takes a contrived program, so it isn't counted as a bug. With a million cells, after a
counting loop of 2 × 10^13 steps, ten million calls from a depth of exactly 65,534 hadn't finished in
a minute. One level deeper, or after only 10^10 steps, they take 0.3 s.
