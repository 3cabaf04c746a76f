# quadratic

Code that feels quick on a short list may crawl on a long one. `quadratic` finds such code. It runs a
program on an invented machine, measures how much data each call reads and how much work it does, and
flags the routines whose work grows much faster than their input. The program is written in the
machine's own small assembly language, and needs no annotations.

## A first run

Save this program as `repeats.asm`.

```asm
# Counts the repeats in lists of 8, 16, 32 and more items, up to the longest.
routine main(longest)
  n = 8
again:
  list = call make_list(n)
  call count_repeats(list, n)
  n = n * 2
  if n <= longest goto again
end

routine make_list(n)
  list = alloc n
next:
  [list + i] = i
  i = i + 1
  if i < n goto next
  return list
end

# This has only one loop. The other is hidden in the call.
routine count_repeats(list, n)
next:
  item = [list + i]
  seen = call contains(list, i, item)
  repeats = repeats + seen
  i = i + 1
  if i < n goto next
  return repeats
end

routine contains(list, n, wanted)
next:
  if i >= n goto missing
  item = [list + i]
  i = i + 1
  if item != wanted goto next
  return 1
missing:
  return 0
end
```

Then build the command and run it. The numbers after the file's name go to the program's `main`.

    stet build -o tmp/quadratic
    tmp/quadratic repeats.asm 1024 --no-plots

```report
main returned 0 after 2,814,578 steps.

routine        calls  own steps  sizes  largest   its cost  growth  verdict
count_repeats      8     10,208      8    1,024  2,102,273  n^1.99  STEEP
contains       2,040  2,796,160  1,024    1,023      4,094  n^1.00  fine
make_list          8      8,176      1        0      4,098  -       too few sizes
main               1         34      1        0  2,814,578  -       too few sizes

count_repeats (line 21) is steep: twice the input costs about 4.0 times as much.
```

`contains` takes the most steps, but its cost only doubles when its list does. The routine to mend is
`count_repeats`, whose cost goes up fourfold. There are longer programs in examples/, which you can
try with 4096.

## Reading the report

- A **step** is the unit of work. Each instruction is one step, and `alloc` takes one more for each
  cell of memory that it makes.
- A call's **cost** is the steps that it takes, with those of the calls inside it. Its **own steps**
  leave those out. A `call` is the caller's step, and a `return` is the callee's.
- A call's **size** is the number of distinct cells that it or its callees read before any of them
  wrote there. `alloc` counts as writing, so `make_list` has size 0. Registers aren't cells, so a
  routine that only works on its arguments has size 0 too.
- A routine's **growth** says how its worst cost rises with size. `n^1.00` is linear, and `n^2.00` is
  a square. It's found by fitting a curve, cost = scale × size^exponent, to the routine's calls.
- Its **verdict** is `STEEP` if that exponent, rounded to hundredths, reaches the threshold, and
  otherwise `fine`. The threshold is 1.5 unless you set it. A routine has `too few sizes` for a verdict
  unless its calls had at least five that are well spread. "How a verdict is reached" has the rules.

The table has a row for each routine. Steep ones come first, and then those with the most own steps.
`calls` and `own steps` add up all of its calls, and `sizes` counts the different sizes that they had.
`largest` is the largest of those, and `its cost` is the worst cost at that size.

Without `--no-plots`, the report ends with a plot for each routine that had more than one size. Here
is the first.

```text
Worst cost in steps, by input size in cells: * is measured and . is fitted.

count_repeats: n^1.99, steep
2,102,273 +                                                           .*
          |                                                         ..
          |                                                      ...
          |                                                   ...
          |                                                ...
          |                                             ...
1,051,136 +                                         ....
          |                                     ....
          |                                 ....
          |                            ..*..
          |                      ......
          |             ..*......
        0 +*** *...*....
           +-----------------------------+-----------------------------+
           0                           512                         1,024
```

A verdict only describes the inputs that were run, and a poor choice of them can make it wrong. So
have `main` keep doubling the size until it's well past the small ones, and include hard inputs at
the largest sizes. Build the data outside the routine that you want judged, since what a routine
writes itself isn't its input. Even so, a linear routine can be flagged, as "Limits" explains.

## Writing a program

A program is a list of routines, with one statement on each line, and it starts at `main`. Each call
has its own variables, called registers, which start at 0 and are named with ASCII letters, digits and
underscores. All calls share the memory, which is a row of cells. Registers and cells hold signed
64-bit numbers, which wrap. Below, `a` and `b` are registers or decimal numbers.

| Statement | What it does |
|-|-|
| `routine f(p, q)` … `end` | Defines a routine. Reaching `end` returns 0. |
| `x = a` | Copies a value. |
| `x = a + b` | Computes, with `+ - * / % & \| ^ << >>`. `/` rounds toward 0, and `>>` keeps the sign. |
| `x = alloc a` | Makes `a` new cells that hold 0, and gives the first one's address. They're never freed. |
| `x = [a]`, `x = [a + b]` | Reads a cell. |
| `[a] = x`, `[a + b] = x` | Writes a register or a number to a cell. |
| `again:`, `goto again` | Names a place in this routine, and jumps to it. |
| `if a < b goto again` | Jumps if a comparison holds: `== != < <= > >=`. |
| `call f(a, b)`, `x = call f(a, b)` | Calls a routine. |
| `return`, `return a` | Returns 0, or a value. |
| `print a` | Prints a number on standard error. |
| `# words` | Is a comment. |

Addresses begin at 1, so 0 can end a list. A program is stopped if it uses an address that it hasn't
allocated, divides by 0, shifts by a count outside 0 to 63, or runs out of memory. It still gets a
report, of the calls that had finished.

## Options and exit codes

| Option | What it does |
|-|-|
| `--threshold EXPONENT` | Flags growth from size^EXPONENT up. The default is 1.5. |
| `--max-steps N` | Stops the program after N steps, and reports the calls that had finished. |
| `--memory CELLS` | Sets the machine's size. The default is 67,108,864 cells. An allocated one takes 3 to 16 bytes. |
| `--no-plots` | Leaves out the plots. |
| `--explain` | Says which steep routines to mend, and where their steps go. It can't be used with `--csv`. |
| `--totals` | Adds each routine's total steps and share of the run to the table. It can't be used with `--csv`. |
| `--csv` | Prints each routine's calls and costs for each size, in place of the report. |

The command exits with 0 if nothing was flagged, even if nothing could be judged, and with 1 if
something was. It exits with 2 for a bad command line or program, with 3 if the program was stopped,
even if something was flagged, and with 4 if the report couldn't be written.

## How a verdict is reached

- **A fit** is a power law that's fitted to a routine's worst cost at each size. Sizes below 4 are
  ignored, and those within a tenth of a larger one are merged with it.
- **A fit needs five sizes that are spread.** They're a tenth apart and span a factor of four. They
  also span a factor of two without the smallest, and without the largest. Any five will do, however
  they were merged, and the fit rests on the largest sizes that are enough.
- **A routine has several fits,** since easy inputs can hide how the hard ones grow. The first is of
  all its sizes. The second is of its *records*, the sizes that cost more than every smaller one of 4
  or more. A *jump* is a record of 100 cells or more whose next is at least 16 times as large. At
  each jump, the records up to and including it are also fitted by themselves.
- **A fit counts** only if two of its five sizes are 32 or more, or its rounded exponent is 2.5 or
  more, whatever `--threshold` is. So a good sort isn't judged on tiny lists, but an exponential
  routine is. A routine has a verdict just when one of its fits counts.
- **The steepest fit that counts decides.** If rounded exponents tie, the first two fits come first,
  and then the highest jump. Where a jump's fit decides a steep verdict, the routine's sentence ends
  with that size, as in "up to 512 cells".

## Costly routines that couldn't be judged

A square that builds its own data has size 0, so it gets no verdict. A routine with `too few sizes`
is pointed out if it has five or more finished calls, and the costliest took more than half of the
steps in the report's first line.

```text
Nothing is steep in the 1 routine that could be judged.
build (line 8) couldn't be judged, but one of its calls took 74% of the run.
```

The percentage is rounded down. These lines are in the table's order, before any blocks and plots, and
a stopped program gets them too. They're no verdict, and change neither the exit code nor the CSV.

## What to mend

A steep routine's callers are often steep too. `--explain` tells them apart, and finds the costly
line. It adds a block for each steep routine, after their sentences and before the plots.

    tmp/quadratic examples/mailing_list.asm 2000 --explain

```text
dedupe (line 39) is steep: twice the input costs about 3.9 times as much.

dedupe is a culprit. It took 4,007,644 steps on 1,531 cells:
line  callee     calls  largest      steps  share
  44  contains   1,531    1,352  3,995,928    99%
   -  own steps      -        -     11,716     0%

To mend: dedupe.
```

- **A culprit** would still be steep if the other steep routines were linear. Each of its calls is
  costed again: a step counts only if the innermost open call of a steep routine is one of its own,
  and a counted step that calls another steep routine adds that call's input size. Those costs are
  judged by the usual rules. Any other steep routine "only inherits its growth", and comes after the
  culprits. If that leaves no culprit, they all are.
- **A block shows one call:** the costliest within the deciding fit's range. That's from the smallest
  size that the fit rests on, or less than a tenth below that, up to the largest. On a tie it's the
  first to finish. A call outside that range is never shown, however costly.
- **Each step of that call is in one row.** It goes to the routine's innermost open call, so recursion
  is folded in: to `own steps` if that call is running, and otherwise to the line where it waits.
  `calls` counts a line's calls, `largest` is their largest input size, and `share` is rounded down.
  Most steps come first. Ties go by line, with `own steps` last.

A stopped program is explained from its finished calls. If nothing is steep, nothing is added.
Otherwise the program is run twice more, without its prints, which takes three or four times as long
in all.

## How much of the run a routine accounts for

A routine that leaves its work to a helper has few steps of its own. `--totals` adds two columns that
include its callees.

    tmp/quadratic examples/linked_list.asm 1024 --totals

```text
main returned 0 after 2,837,090 steps.

routine       calls  own steps  total steps  share  sizes  largest   its cost  growth  verdict
sum_by_index      8     12,264    2,816,600    99%      8    2,048  2,107,397  n^1.98  STEEP
node_at       2,048  2,804,336    2,804,336    98%  1,025    1,024      4,098  n^1.00  fine
sum           2,048     12,256       12,256     0%  1,025    2,048      6,146  n^1.00  fine
main              1      8,234    2,837,090   100%      1        0  2,837,090  -       too few sizes
```

- **`total steps`** adds up the cost of the routine's finished calls. Each step counts once, so in a
  recursion, a call inside another finished call of the same routine isn't added again.
- **`share`** is that as a percentage of the steps in the first line, rounded down. A callee's steps
  are in its callers' shares too, so the column can add up to more than 100%.

A routine with no finished calls has `-` in both. A stopped program gets them from its finished calls.
The program is run once more, without its prints, which takes about twice as long in all.

## Limits

- Easy inputs can still hide a square where there's no jump, as when one small call costs most of
  all. They can also hide one that has too few records up to its jump for a fit.
- **A fixed table can get a linear routine flagged.** A cell only counts once, so as the table is used
  up, the size grows more slowly than the work. Looking up n keys by binary search in 1,000 cells is
  `STEEP` at about n^1.6, for n = 8, 16 … 4,096. Counting n drawn numbers into 256 cells is `STEEP` at
  about n^2.
  - To recognize it, read the routine's rows in `--csv`. Each time n doubles, the cost only doubles,
    but the size doesn't, and may stop at the table's.
  - If the n items are read from cells too, the flag goes once n is many times the table's size. If
    they aren't, as with the drawn numbers, doubling further doesn't help.
- **So can a switch to a dearer method.** A scan whose items cost six times as much once n reaches 2,000
  is `STEEP` at about n^1.8, up to 8,192.
  - To recognize it, divide each cost in `--csv` by its size. That steps up once and is then level,
    where a square's keeps doubling.
  - The flag goes if you double a few more times, so that the fit rests on sizes past the switch.
- A square that builds its own data still passes silently if its costliest call takes half of the run
  or less, or if it has fewer than five finished calls.
- `--explain` can name a thin wrapper inside a recursion. If a square `ping` recurses through a `pong`
  that only calls it, `pong` is charged the size of each of those calls. They add up to a square, so
  both are culprits.
- A `print` that's lost, as when standard error is full or closed, doesn't stop the run or change the
  exit code.
- A program that fills a `--memory` above the computer's own ends with no report.

## Speed

The machine runs a few hundred million steps a second, or fewer while it waits for memory. Simple
loops run at over ten billion, because it takes many of their passes at once, with vector
instructions. Those are loops that search, fill or copy evenly spaced cells, or follow a list whose
nodes are evenly spaced, for as long as they keep taking the same branches. A loop that makes a call,
computes with what it has read or takes over 48 steps a pass runs a step at a time, and so does any
in a routine with over 255 registers. The results are the same either way.

A routine can hold a large table of numbers. The first few hundred make its calls and single steps
take up to about twice as long, and more add nothing. But a call does have to clear all of its
routine's registers, so one with thousands of those is slow to call.

To measure sizes, the machine keeps a timestamp for each cell and a stack of the open calls, so a read
takes at most one binary search however many calls are open. Cells start at one byte and timestamps at
two, and all of them are widened when a number doesn't fit. Timestamps are renumbered instead while
that's a small part of the run's time. However many steps came before a series of calls, they add at
most a moment of renumbering to it.

| Run | Steps | Time | Memory |
|-|-|-|-|
| `mailing_list.asm 50000` | 4.7 billion | 0.22 s | 6 MB |
| `sorts.asm 32768` | 7.9 billion | 0.27 s | 9 MB |
| `linked_list.asm 32768` | 2.9 billion | 0.23 s | 8 MB |
| `search_tree.asm 1048576` | 0.9 billion | 7.2 s | 84 MB |
| `join.asm 8000` | 0.3 billion | 0.04 s | 129 MB |

Those were timed together on a busy server with AVX-512, whose speed varies twofold. With only AVX2,
the first three take 1.3 to 2.3 times as long.

## What's proved

`quadratic` is written in Stet, whose compiler can prove that code keeps a rule for every input. A
test only tries some inputs. The proofs below cover programs that are stopped, as well as those that
return. They share two gaps:
- They don't rule out a crash or a hang in the detector itself.
- The machine and the code that sums up its calls are proved separately, and the link between them
  is only tested. That is, it isn't proved that the machine is started with your numbers and limits,
  or that its prints, calls and ending are passed on unchanged. The same goes for the extra runs of
  `--explain` and `--totals`.

**The machine's shortcuts change no answer.** It's proved against a model, which takes one instruction
at a time on 64-bit cells. For every program that's accepted, with any numbers and limits, the machine
ends as the model does: with the same result, or the same fault at the same line, after the same number
of steps. It prints the same numbers, begins the same calls at the same lines and steps, and finishes
them in the same order, each with the same size, cost and own steps. That covers the shortcuts in
"Speed", such as taking many passes of a loop at once, and widening or renumbering.

**Sizes and costs mean what this page says,** at any depth of calls.
- A call's size is the number of distinct cells that it or its callees read before any of them wrote
  there. Rereading a cell never increases it, and neither does reading its own earlier writes.
- Each step is added once to the cost of every open call, and to the own steps of just the
  innermost.

**A program that's accepted is well formed.** No instruction names a register that its routine hasn't
got, and no jump leaves its routine.

**A routine's calls are summed up exactly.** Each input size, however large, has one entry, with the
number of calls of that size and their least and worst cost. The routine's own steps are the sum of
its calls' own steps.

**A verdict needs enough sizes.**
- A routine is only called `STEEP` or `fine` in its row of the report if its calls had five sizes of
  at least 4 cells that are spread as above.
- If two of any such five are 32 or more, it always gets a verdict, whatever other sizes it had.
  Otherwise it only gets one at an exponent of 2.5 or more.
- Calls of fewer than 4 cells have no say in its fit, whatever they cost.
- It's steep just when its fit's exponent reaches the threshold.

**Calls beyond a jump can't overrule a fit up to it.** If the records up to a jump give a fit that
counts, the routine's exponent is at least that fit's, whatever the calls beyond the jump cost.

**The right routines are picked for "couldn't be judged".** One is picked just when it has no verdict,
five or more finished calls, and one of over half of the run's steps. The cost that's picked is its
highest. Writing the lines from those, and their percentages, is only tested.

**The command ends as its measurements say.** It ends as "flagged" or "nothing flagged" just when
they show that the program ran to its end, and the output was written. It's then "flagged" just when
some routine is steep by your threshold.

**`--explain` adds up, and names something to mend.**
- A block's rows add up to exactly the cost of the call that it shows.
- Of the calls that are compared for a block, the one that's chosen is within the deciding fit's
  range, and none within that range costs more. That they're all of the routine's finished calls, and
  that the block then shows the chosen one, is only tested.
- If anything is steep, there's a culprit, and every culprit is steep.
- When a call is costed again to find the culprits, its new cost follows the rule in "What to mend",
  up to 2^63 - 1. A call that never leads to another steep routine keeps its whole cost.
- Its two extra runs can't print anything, and the command still ends as the first run's measurements
  say.

**`--totals` stays within two bounds.** The proof takes it as given that calls finish innermost first,
and that each costs its own steps and those of the calls inside it. The exact totals and the shares are
only tested.
- A routine's total is never below the own steps of its finished calls, and is the same if it has
  called nothing.
- It's never above the steps that all the finished calls took between them, even in recursion.

**`--totals` leaves each routine's other figures alone.**
- Adding the totals gives each routine's row two more columns, and the row keeps its other columns
  and its place.
- The extra run only happens if you ask for it, and can't print anything. The command still ends as
  the first run's measurements say.

## What's only tested

- **Reading your input.** Tests check that the command line is read rightly, that a valid program is
  accepted, and that each line becomes the right instruction with the right line number. They also
  check the count of a routine's registers and different numbers, which decides how much memory an
  open call takes.
- **The link between the machine and the report.** The machine's proof ends where it hands over a print
  or a call. Random programs test that each call is then counted for its own routine.
- **The exponent.** So it's only tested that a square is flagged and a good sort isn't.
- **The choice of fit.** Tests check that a fit rests on the largest sizes, that one of tiny sizes does
  count from 2.5 up, that the first fit wins when it's the steepest, and which fit wins a tie.
- **The rest of `--explain`.** Random programs are compared with a slow and simple version of it. That
  tests that the right calls are costed again and judged, and so which routines are culprits, even one
  that never leads to another. It also tests which call wins a tie, which row each step goes to, the
  other columns and the order. Examples test the text, and that the rest of the report stays the same.
- **The rest of `--totals`.** Random programs are compared with a slow and simple version of this too.
  That tests that the machine's calls reach the right totals, and that a total is exactly the steps
  within the routine's finished calls. Examples test the shares, that each total is in its routine's
  row, and that the rest of the report stays the same.
- **The output.** Examples test which exit code stands for which ending, the table's layout and its
  other columns, the report's sentences, the plots and the CSV.
- **Crashes and hangs.** Tests check that a damaged program doesn't crash the detector, and that a run
  ends. Indexes and sums are checked as it runs.
- **Speed and scale.** A machine that took no shortcuts would meet the proofs, so a test has a counting
  loop that only ends if they're taken. Others run a million nested calls, a full memory and 100,000
  routines, and check that calls stay quick in routines with many numbers, and after long loops.

The tests also compare the machine with a second, plain one, which guards against
a mistake that the model shares. They use the examples, overlapping loops, short random programs that
often fault, and long recursive ones whose timestamps run out.

## Changing the code

`stet prove --thorough` checks the proofs, and `stet test --thorough --scripts` runs all the tests.
NOTES.md has the rules that must always hold, and a few details that this page leaves out.

- src/main.stet is the command, and is the place to start reading.
- The model is src/model.stet, with src/core.stet, src/first_use.stet and src/cost.stet. Only proofs
  use it, and a change to what an instruction does has to be made there too. The tests' plain machine
  is src/plain.tests.
- src/meter.stet explains how the timestamps and the stack measure sizes.
- A module's tests are beside it. Those of the whole command are in src/command/, with a file for each
  subject, and the scripts in test/ try the built program.
