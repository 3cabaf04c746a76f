# quadratic

Finds accidentally quadratic code. It runs a program on an invented machine, measures each call's
input as the distinct memory cells that it reads before writing them, and flags the routines whose
cost grows much faster than that input. The program needs no annotations.

    stet build -o tmp/quadratic
    tmp/quadratic examples/mailing_list.asm 2000

```text
main returned 0 after 7,354,581 steps.

routine        calls  own steps  sizes  largest   its cost  growth  verdict
dedupe            14     35,145     14    1,531  4,007,644  n^1.97  STEEP
contains       4,582  7,183,347  1,353    1,352      5,410  n^1.00  fine
make_list         14     50,458      1        0     16,845  -       too few sizes
dedupe_hashed     14     44,337     14    1,531     27,073  n^0.99  fine
set_add        4,582     36,598      9       13         79  -       too few sizes
main               1      4,696      1        0  7,354,581  -       too few sizes

dedupe (line 39) is steep: twice the input costs about 3.9 times as much.

Worst cost in steps, by input size in cells: * is measured and . is fitted.

dedupe: n^1.97, steep
4,007,644 +                                                            *
          |                                                         ...
          |                                                      ...
          |                                                   ...
          |                                                ...
          |                                             ...
2,003,822 +                                         ....
          |                                     ...*
          |                                 ....
          |                            .....
          |                      .....*
          |             .....*...
        0 +*** **  *   *
           +-----------------------------+-----------------------------+
           0                           765                         1,531
```

The other routines' plots follow. `sizes` counts the different input sizes that a routine had, and
`its cost` is the worst cost at the largest of them. `own steps` leaves out callees. Here `contains`
takes the most steps, but it's linear, and the routine to mend is `dedupe`.

Try the other programs in examples/ too, each with 4096. The numbers after the file go to the
program's `main`.

| Option | What it does |
|-|-|
| `--threshold EXPONENT` | Flags growth from size^EXPONENT up. The default is 1.5. |
| `--max-steps N` | Stops the program after N steps, and reports the calls that had finished. |
| `--memory CELLS` | Sets the machine's size. The default is 67,108,864 cells. An allocated one takes 3 to 16 bytes. |
| `--no-plots` | Leaves out the plots. |
| `--csv` | Prints each routine's calls and costs for each size, in place of the report. |

It exits with 0 if nothing was flagged (even if nothing could be judged), 1 if something was, 2 for a
bad command line or program, 3 if the program was stopped, and 4 if the report couldn't be written.

## The machine

A program is a list of routines, with one statement on each line, and it starts at `main`. Each call
has its own registers, which have any names that you like and start at 0. Registers and cells hold
signed 64-bit numbers, which wrap. Below, `a` and `b` are registers or decimal numbers.

| Statement | What it does |
|-|-|
| `routine f(p, q)` … `end` | Defines a routine. Reaching `end` returns 0. |
| `x = a` | Copies a value. |
| `x = a + b` | Computes, with `+ - * / % & \| ^ << >>`. `/` rounds toward 0, and `>>` keeps the sign. |
| `x = alloc a` | Makes `a` new cells that hold 0, and gives the first one's address. They're never freed. |
| `x = [a]`, `x = [a + b]` | Reads a cell. |
| `[a] = x`, `[a + b] = x` | Writes a register or a number to a cell. |
| `again:`, `goto again` | Names a place in this routine, and jumps to it. |
| `if a < b goto again` | Jumps if a comparison holds: `== != < <= > >=`. |
| `call f(a, b)`, `x = call f(a, b)` | Calls a routine. |
| `return`, `return a` | Returns 0, or a value. |
| `print a` | Prints a number on standard error. |
| `# words` | Is a comment. |

Addresses begin at 1, so 0 can end a list. A program is stopped if it uses an address that it hasn't
allocated, divides by 0, shifts by a count outside 0 to 63, or runs out of memory.

## How it measures

- **Cost** is the steps that a call takes, with its callees'. Each instruction is one step, and
  `alloc` takes one more for each cell.
- **Input size** is the distinct cells that a call or its callees read before any of them wrote
  there. `alloc` counts as writing. Registers aren't cells, so a routine that only works on its
  arguments has size 0, and gets no verdict. src/meter.stet explains the timestamps and the shadow
  stack, with which a read takes at most one binary search however many calls are open.
- **Growth** is the exponent of a power law that's fitted to the worst cost at each size. Sizes below
  4 are ignored, and those within a tenth of a larger one are merged with it. A verdict needs five
  of the sizes that are left, spanning a factor of four, and rests on the largest such sizes.

A verdict only describes the inputs that were run, so have `main` try a range of sizes, and go well
past the small ones. Build the data outside the routine that you want judged, since what a routine
writes itself isn't its input.

## Speed

The machine runs a few hundred million steps a second, or fewer while it waits for memory. Simple
loops run at over ten billion, because it takes many of their passes at once, with vector
instructions. Those are loops that search, fill or copy evenly spaced cells, or follow a list whose
nodes are evenly spaced, for as long as they keep taking the same branches. A loop that makes a call,
or computes with what it has read, runs a step at a time. The results are the same either way.

Cells start at one byte and timestamps at two, and all of them are widened when a number doesn't fit.

| Run | Steps | Time | Memory | Before tuning |
|-|-|-|-|-|
| `mailing_list.asm 50000` | 4.7 billion | 0.22 s | 6 MB | 16 s, 10 MB |
| `sorts.asm 32768` | 7.9 billion | 0.27 s | 9 MB | 27 s, 12 MB |
| `linked_list.asm 32768` | 2.9 billion | 0.23 s | 8 MB | 8.9 s, 10 MB |
| `search_tree.asm 1048576` | 0.9 billion | 7.2 s | 84 MB | 10 s, 165 MB |
| `join.asm 8000` | 0.3 billion | 0.04 s | 129 MB | 1.6 s, 672 MB |

Those were timed together on a busy server with AVX-512, whose speed varies twofold. With only AVX2,
the first three take 1.3 to 2.3 times as long.

## What's proved

These are about the meter in src/meter.stet, at any depth of calls.
- A call starts with size 0, having touched no cell. A single read adds 1 to just those open calls
  that hadn't read or written that cell, and a single write, an allocation, a call or a return
  changes no open call's size. So rereading a cell never increases a call's size, and neither does
  reading its own earlier writes. That a batch of reads or writes does the same is only tested.
- Renumbering or widening the timestamps changes no call's size, nor which cells it has touched.
- A call's cost is the step count at its end less the count at its start, so it has its callees'
  steps exactly once.

And of src/growth.stet:
- There's no fit, and so no verdict, without five clearly different sizes among the samples, of at
  least 4 cells and spanning a factor of four.

## What's only tested

- That the machine counts its steps and tells the meter of every call and access. Generated programs
  are compared with a model that keeps a full trace.
- That the inner loop and the batches give the same results, sizes, costs and faults as taking one
  instruction at a time. The examples, random programs and overlapping loops are compared with the
  plain machine in src/plain.tests.
- The assembler, the instructions, own steps, the grouping of calls into samples, and the report and
  plots.
- That enough sizes do get a verdict, and the exponent itself.
- That a damaged program doesn't crash the detector. Its indexes and sums are checked as it runs.
- A million nested calls, a full memory and 100,000 routines, in test/large.sh.
