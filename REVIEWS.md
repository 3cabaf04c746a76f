# Reviews

## 2027-01-08, at a1a153b
No bug found.

### What was tried
- About 12,000 random programs, against a separate model that keeps the whole tree of calls. They
  had direct and mutual recursion and several thresholds, and about a fifth were stopped. The table,
  `--totals`, `--explain`, the prints and the exit code all agreed.
- 5,000 damaged copies of the examples, of which about 660 still ran. None crashed the detector.
- Odd text and numbers, bad options, a file that's cut short, linked or piped in, and an output
  that's full or closed.
- Runs just under and over 2^63 steps, 4.4 million nested calls, a runaway recursion, and a memory
  that's filled a cell at a time. The slowest took 3 s, and the largest 920 MB.
- Three sorts and a quickselect, on up to 300 shuffles each and at several lengths. Also hard lists
  followed by easy ones, and a fit's edge at 31 and 32 cells.

### For the owner to decide
Each of these follows the written rules, but could mislead a user. The worst comes first.

1. **A square that builds its own data passes.** Have `build(n)` append n nodes to a new list, by a
   helper that walks to its end, for n = 8, 16 … 8,192. `build` takes 99% of 134 million steps, but
   has size 0. The report ends "Nothing is steep in the 1 routine that could be judged", with exit
   code 0. Should it warn when a routine that couldn't be judged takes most of the run?
2. **A linear routine that also reads a fixed table can be flagged.** Have it read a table of 1,000
   cells once, and then spend 104 steps on each of n items, for n = 8, 16 … 4,096. Its last three
   costs just double, from 109,497 to 215,993 to 428,985. It gets `n^1.91 STEEP`, "twice the input
   costs about 3.8 times as much" and exit code 1, since the table is part of every size. It's
   `n^1.49 fine` up to 8,192, and `n^1.07` up to 65,536. Should README.md give this among its limits?
3. **An unlucky shuffle can get a good routine flagged.** Take `shuffled` and `quicksort` from
   examples/sorts.asm, begin `shuffled` with `seed = 276`, and sort shuffled lists of 8, 16 … 256.
   That's `n^1.51 STEEP`, and with 512 too it's `n^1.09 fine`. Under 1% of shuffles did this, and none
   from 512 up. A quickselect was still flagged once in 300 runs up to 8,192. Should README.md advise
   several inputs of each size?
4. **In a stopped run, a caller's share can be far below its helper's.** With `--totals --max-steps
   130000000`, the program in 1 gives the helper 99%, and `build`, its only caller, 25%. The last
   call of `build` hadn't finished, so its share understates what mending it would save. The ticket
   asks for finished calls, and the report's first line says so. Is that enough?

The limits that README.md gives for easy inputs are real. With easy calls on 500,000 and 1,000,000
cells, a square is `n^0.72 fine` if its hard sizes double from 6 to 96, and `n^0.48 fine` if they
double from 64 to 512. The owner has accepted such limits.

One slow case takes a contrived program, so it isn't counted as a bug. With a million cells, after a
counting loop of 2 × 10^13 steps, ten million calls from a depth of exactly 65,534 hadn't finished in
a minute. One level deeper, or after only 10^10 steps, they take 0.3 s.

## 2027-01-08, at 720e1c8
One bug, of speed. No crash, and no answer that breaks a written rule.

### The bug
**A routine that holds a large table of numbers takes minutes to call many times, however few steps
its calls take.** The language has no statement for data, so a table has to be written out in a
routine. This `get` fills one of 65,536 numbers on its first call, and takes four steps after that.

```sh
cat > table.asm <<EOF
routine main(n)
  table = alloc 65537
next:
  k = i % 65536
  x = call get(table, k)
  i = i + 1
  if i < n goto next
end
routine get(table, k)
  filled = [table + 65536]
  if filled == 1 goto ready
$(seq 0 65535 | awk '{ print "  [table + " $1 "] = " $1 * 7919 }')
  [table + 65536] = 1
ready:
  x = [table + k]
  return x
end
EOF
tmp/quadratic table.asm 3000000
```

- **It should** take a second or so. That's 24 million steps, and README.md gives a few hundred
  million a second. Of a routine with over 255 numbers, it says only that its loops run a step at a
  time. With the stores moved to a helper, the run has two more steps and takes 0.1 s.
- **It took** over two minutes, and then gave the right report.

A lookup that's written as a balanced tree of `if`s, each leaf returning its own number, is slow too.
Five million calls take 0.3 s with 100 cases (59 million steps), 1.8 s with 1,000 (75 million) and
39 s with 20,000 (97 million). So it mostly hurts programs that were generated.

### For the owner to decide
Both follow the written rules, but could mislead a user. The worse comes first.

1. **One easy call can make `--explain` point at the wrong line.** Have `tidy(list, n, rounds)` call
   a linear `scan` once on line 12, and `rounds` more times on line 15. Call it with rounds = n = 8,
   16 … 4,096. Its block rightly gives line 15 99% of 50,364,420 steps. Now add one call with
   n = 5,000 and no rounds. `tidy` is still `n^2.00 STEEP`, but its block shows only that easy call,
   of 15,004 steps. The harmless line 12 gets 99%, and line 15 isn't listed. The fit shrugs off the
   odd point, but still rests on it, so that's the call that's shown. A sort that first checks
   `is_sorted`, and is also given one sorted list of twice the length, did the same at two lengths
   out of six. Should a block show the costliest call at any size that the deciding fit rests on?
2. **Binary searches in a fixed table get their caller flagged.** This is a commoner case of the last
   review's point 2, and it needs no heavy work for each item. Look up n random keys in a sorted table
   of 1,000 cells, for n = 8, 16 and so on. The cost is linear in n, but the size grows more slowly as
   the table is used up. It's `STEEP`, at up to n^1.62, if the run ends anywhere from 512 to 4,096.
   With a table of 100,000 it's `fine` up to 32,768, and then `STEEP` from 65,536 to 524,288. So
   README.md's advice to keep doubling can bring on the false alarm. Should its limits say so?

### What was tried
- About 63,000 random programs of the loops that get batched, against a separate model. They had many
  strides, overlapping cells, numbers at the edge of each cell width, and routines with about 255
  registers. A quarter were stopped, and 376 ran out of timestamps. The CSV, the prints and the line
  of each fault all agreed. Another 119,000, with `--explain --totals`, didn't crash it.
- 42,000 plots, with costs up to 2^54 and exponents from -20 to 25. The measured points and the axes'
  labels were all right. The fitted curves weren't checked.
- About 30 textbook routines, on graphs, strings, growing arrays, lists, heaps and matrices, with
  memoized recursion and hybrid sorts. Each ran on four ranges of sizes. Only the one in 2 was
  wrongly flagged. Every square was flagged, though filling an array that grows by 16 was still
  `n^1.46 fine` up to 256.
- Sources of up to 80 MB, and routines with 300,000 labels, registers, parameters or calls. Also a
  routine with 3 million sizes. None took over 3 s.
- A reader or a writer that waits 100 s, pipes that don't block, a standard error that's closed
  partway, and signals during a run. No report was cut short, and a signal ends the run at once.
- 67 million cells that are widened, with their timestamps, took 16 bytes each, as README.md says.
  When the computer refuses memory, it says so and exits with 102, which can't pass for a verdict.
