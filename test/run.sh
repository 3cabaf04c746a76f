#!/bin/sh
# Tests the output and exit codes of the built program, $PROGRAM. It runs in an empty folder.
set -eu
examples=$(dirname "$0")/../examples

# Runs the program, saves what it prints in the files out and err, and checks its exit code.
expect_exit() {
  expected_code=$1
  shift
  code=0
  "$PROGRAM" "$@" > out 2> err || code=$?
  if [ "$code" != "$expected_code" ]; then
    echo "$*: expected exit code $expected_code, but got $code: $(cat err)"
    exit 1
  fi
}

expect_text() {
  grep -qF -- "$2" "$1" || { echo "expected '$2' in $1, but got: $(cat "$1")"; exit 1; }
}

# Checks that exactly these routines were flagged.
expect_steep() {
  steep=$(awk '$NF == "STEEP" && $2 ~ /^[0-9]/ { print $1 }' out | sort | paste -sd ' ' -)
  [ "$steep" = "$1" ] || { echo "expected '$1' to be steep, but got '$steep'"; exit 1; }
}

expect_exit 1 "$examples/mailing_list.asm" 5000
expect_text out 'main returned 0'
expect_steep dedupe

# This is the example in README.md.
expect_exit 1 "$examples/mailing_list.asm" 2000 --explain
expect_text out '  44  contains   1,531    1,352  3,995,928    99%'
expect_text out 'To mend: dedupe.'

expect_exit 1 "$examples/sorts.asm" 4096
expect_text out 'main returned 0'
expect_steep 'insertion_sort quicksort'

expect_exit 1 "$examples/linked_list.asm" 4096
expect_text out 'main returned 0'
expect_steep sum_by_index

# This is README.md's example of totals.
expect_exit 1 "$examples/linked_list.asm" 1024 --totals
expect_text out 'sum_by_index      8     12,264    2,816,600    99%'

expect_exit 0 "$examples/search_tree.asm" 65536
expect_text out 'main returned 0'
expect_steep ''

expect_exit 1 "$examples/join.asm" 2000
expect_text out 'main returned 0'
expect_steep join

expect_exit 2 missing
expect_text err 'no such file or folder'

expect_exit 0 --help
expect_text out usage

# A report that can't be written has its own exit code, even though a routine was flagged.
if [ -w /dev/full ]; then
  code=0
  "$PROGRAM" "$examples/join.asm" 2000 > /dev/full 2> err || code=$?
  [ "$code" = 4 ] || { echo "expected exit code 4 for a full disk, but got $code"; exit 1; }
  expect_text err 'the output is incomplete'
fi

# A print that's lost doesn't stop the run or change the exit code.
if [ -w /dev/full ]; then
  printf 'routine main()\n  print 1\n  return 7\nend\n' > prints
  "$PROGRAM" prints > out 2> /dev/full || { echo "a lost print gave exit code $?"; exit 1; }
  expect_text out 'main returned 7'
fi
