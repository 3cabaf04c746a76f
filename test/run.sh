#!/bin/sh
# Tests the output and exit codes of the built program, $PROGRAM.
. "$(dirname "$0")/checks.sh"

# Prints the block of README.md that's marked with this word.
readme_block() {
  awk -v start="\`\`\`$1" '/^```/ { is_inside = $0 == start; next } is_inside' "$examples/../README.md"
}

# README.md's first program gives the report that it shows.
readme_block asm > repeats.asm
run 1 repeats.asm 1024 --no-plots
readme_block report | diff - out || fail "the report isn't the one in README.md"

run 1 "$examples/mailing_list.asm" 5000
expect out 'main returned 0'
expect_steep dedupe

# This is README.md's example of --explain.
run 1 "$examples/mailing_list.asm" 2000 --explain
expect out '  44  contains   1,531    1,352  3,995,928    99%'
expect out 'To mend: dedupe.'

run 1 "$examples/sorts.asm" 4096
expect out 'main returned 0'
expect_steep 'insertion_sort quicksort'

run 1 "$examples/linked_list.asm" 4096
expect out 'main returned 0'
expect_steep sum_by_index

# This is README.md's example of --totals.
run 1 "$examples/linked_list.asm" 1024 --totals
expect out 'sum_by_index      8     12,264    2,816,600    99%'

run 0 "$examples/search_tree.asm" 65536
expect out 'main returned 0'
expect_steep ''

run 1 "$examples/join.asm" 2000
expect out 'main returned 0'
expect_steep join

run 2 missing
expect err 'no such file or folder'

run 0 --help
expect out usage

if [ -w /dev/full ]; then
  # A report that can't be written has its own exit code, even though a routine was flagged.
  stdout=/dev/full stderr=err
  run 4 "$examples/join.asm" 2000
  expect err 'the output is incomplete'

  # A print that's lost doesn't stop the run or change the exit code.
  printf 'routine main()\n  print 1\n  return 7\nend\n' > prints
  stdout=out stderr=/dev/full
  run 0 prints
  expect out 'main returned 7'
fi
