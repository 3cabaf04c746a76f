#!/bin/sh
# Checks that the built program, $PROGRAM, makes millions of calls quickly. Each run here should take
# a second or so.
. "$(dirname "$0")/checks.sh"
cpu_limit=10

# Writes a routine with this name, which fills a table of 65,536 numbers on its first call.
getter() {
  printf 'routine %s(table, k)\nfilled = [table + 65536]\nif filled == 1 goto ready\n' "$1"
  awk 'BEGIN { for (i = 0; i < 65536; i++) printf "[table + %d] = %d\n", i, i * 7919 }'
  printf '[table + 65536] = 1\nready:\nx = [table + k]\nreturn x\nend\n'
}

# Writes a routine with this name, which is a balanced tree of ifs with 20,000 cases.
tree() {
  awk -v name="$1" '
    function cases(from, to,    middle) {
      if (to - from == 1) { printf "return %d\n", from * 7919; return }
      middle = int((from + to) / 2)
      printf "if k >= %d goto from%d\n", middle, middle
      cases(from, middle)
      printf "from%d:\n", middle
      cases(middle, to)
    }
    BEGIN { printf "routine %s(table, k)\n", name; cases(0, 20000); print "end" }'
}

# Writes a main(n) that calls each of these routines in turn, n times, and adds up their results.
main_calling() {
  printf 'routine main(n)\ntable = alloc 65537\nnext:\nk = i %% 20000\n'
  printf 'x = call %s(table, k)\nsum = sum + x\n' "$@"
  printf 'i = i + 1\nif i < n goto next\nreturn sum\nend\n'
}

{ main_calling get; getter get; } > table
run 0 table 3000000
expect out 'main returned 237558121500000 '

{ main_calling pick; tree pick; } > cases
run 0 cases 5000000
expect out 'main returned 395930202500000 '

{ main_calling get pick; getter get; tree pick; } > alternating
run 0 alternating 2000000
expect out 'main returned 316744162000000 '

# Every level of this recursion holds the numbers, and runs a loop that only ends if it's batched.
{
  main_calling down
  printf 'routine down(table, k)\nif k == 0 goto spin\nk = k - 1\nx = call down(table, k)\nreturn x\n'
  printf 'spin:\nk = k + 1\nif k < 1000000000000 goto spin\nreturn k\n'
  awk 'BEGIN { for (i = 0; i < 20000; i++) printf "print %d\n", i; print "end" }'
} > recursive
run 0 recursive 3000
expect out 'main returned 3000000000000000 '

cat > counting <<'END'
routine main(count, cells, depth, calls)
  p = alloc cells
spin:
  i = i + 1
  if i < count goto spin
  call down(depth, calls)
end
routine down(depth, calls)
  if depth <= 1 goto bottom
  depth = depth - 1
  call down(depth, calls)
  return
bottom:
  call leaf()
  i = i + 1
  if i < calls goto bottom
end
routine leaf()
end
END
run 0 counting 10000000000000 1000000 65533 1000000
expect out 'after 20,000,005,262,133 steps'
run 0 counting 10000000000000 1000000 65000 10000000
expect out 'leaf     10,000,000'
run 0 counting 10000000000000 60000000 1 30000000
expect out 'leaf     30,000,000'
