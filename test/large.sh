#!/bin/sh
# Runs the built program, $PROGRAM, on programs that fill the machine or are very long.
. "$(dirname "$0")/checks.sh"

# Each read here is new input for every open call. A meter that visited them all would take hours.
cat > deep <<'END'
routine sum(p, n)
  if n == 0 goto done
  n = n - 1
  x = [p + n]
  call sum(p, n)
done:
end
routine main(n)
  p = alloc n
  call sum(p, n)
end
END
run 0 deep 1000000 --csv
expect out 'sum,1000000,1,5000002,5000002'
run 0 deep 1000000 --totals
expect out 'sum      1,000,001  5,000,002    5,000,002    83%'

# This reads nearly all of the default memory twice.
cat > wide <<'END'
routine scan(p, n)
next:
  x = [p + i]
  x = [p + i]
  i = i + 1
  if i < n goto next
end
routine main(n)
  p = alloc n
  call scan(p, n)
end
END
run 0 wide 67108800 --csv
expect out 'scan,67108800,1,268435201,268435201'
run 3 wide 67108864
expect err 'wide:9: the machine has no room for this allocation'

printf 'routine main()\n  call main()\nend\n' > runaway
run 3 runaway
expect err 'runaway:2: the machine has no room for another call'
run 3 runaway --totals
expect out 'main         0          -            -      -'

awk 'BEGIN {
  for (i = 0; i < 100000; i++) printf "routine r%d()\nend\n", i
  print "routine main()"
  for (i = 0; i < 100000; i++) printf "l%d:\nx%d = call r%d()\ny = %d\n", i, i, i, i
  print "end"
}' > long
run 0 long
expect out 'main returned 0 after 300,001 steps.'
run 0 long --totals
expect out 'main         1    200,001      300,001   100%'

# Two steep routines call each other a million deep, and every call has a size of its own.
cat > mutual <<'END'
routine ping(p, n)
  if n == 0 goto done
  n = n - 1
  x = [p + n]
spin:
  i = i + 1
  if i < n goto spin
  call pong(p, n)
done:
end
routine pong(p, n)
  call ping(p, n)
end
routine main(n)
  p = alloc n
  call ping(p, n)
end
END
run 1 mutual 500000 --explain
expect out '   8  pong       500,000  499,999        1,000,000     0%'

# The sizes of pong's calls of ping add up to a square, so it's a culprit too.
expect out 'To mend: ping, pong.'

# 100,000 steep routines are open over a million calls. To visit them all for each would take hours.
awk 'BEGIN {
  for (i = 0; i < 100000; i++) printf "routine r%d(p, n)\ncall r%d(p, n)\nend\n", i, i + 1
  print "routine r100000(p, n)\nm = n * n\nnext:\nj = i % n\ncall get(p, j)\ni = i + 1"
  print "if i < m goto next\nend\nroutine get(p, i)\nx = [p + i]\nend"
  print "routine main()\np = alloc 2048"
  for (n = 128; n <= 2048; n *= 2) printf "call r0(p, %d)\n", n
  print "end"
}' > chain
run 1 chain --explain --no-plots
expect out 'To mend: r100000.'
run 1 chain --totals --no-plots
expect out 'r0               5          10   34,521,674    99%'

# These take up to billions of steps, mostly in batches. Each line is what the machine gave when it
# took one instruction at a time.
run 1 "$examples/mailing_list.asm" 50000 --csv
expect out 'dedupe,39226,1,2621523566,2621523566'
run 1 "$examples/sorts.asm" 32768 --csv
expect out 'insertion_sort,32768,1,1608672314,1608672314'
expect out 'quicksort,32768,1,4295557100,4295557100'
run 1 "$examples/linked_list.asm" 32768 --csv
expect out 'sum_by_index,65536,1,2147811333,2147811333'
run 0 "$examples/search_tree.asm" 1048576 --csv
expect out 'merge_sort,1048576,1,237029351,237029351'
run 1 "$examples/join.asm" 8000 --csv
expect out 'append,7999,1,48002,48002'
