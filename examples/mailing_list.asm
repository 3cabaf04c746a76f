# Two ways to drop the repeats from a mailing list. Both feel quick on a short one.
# An address is a number above 0. Each routine returns how many addresses it kept.

routine main(longest)
  n = 8
next_list:
  list = call make_list(n)
  out = alloc n
  slow = call dedupe(list, n, out)
  fast = call dedupe_hashed(list, n, out)
  if slow != fast goto disagree
  more = n / 2
  n = n + more
  if n <= longest goto next_list
  return 0
disagree:
  return 1
end

routine make_list(n)
  list = alloc n
  range = n * 4
next:
  if i >= n goto done
  seed = seed * 6364136223846793005
  seed = seed + 1442695040888963407
  address = seed >> 33
  address = address & 2147483647
  address = address % range
  address = address + 1
  [list + i] = address
  i = i + 1
  goto next
done:
  return list
end

# There's only one loop here. The other is hidden in the call of contains.
routine dedupe(list, n, out)
next:
  if i >= n goto done
  address = [list + i]
  i = i + 1
  seen = call contains(out, kept, address)
  if seen == 1 goto next
  [out + kept] = address
  kept = kept + 1
  goto next
done:
  return kept
end

routine contains(list, n, wanted)
next:
  if i >= n goto missing
  item = [list + i]
  i = i + 1
  if item != wanted goto next
  return 1
missing:
  return 0
end

routine dedupe_hashed(list, n, out)
  slots = n * 2
  table = alloc slots
next:
  if i >= n goto done
  address = [list + i]
  i = i + 1
  is_new = call set_add(table, slots, address)
  if is_new == 0 goto next
  [out + kept] = address
  kept = kept + 1
  goto next
done:
  return kept
end

# Returns 1 if the table didn't have the address yet.
routine set_add(table, slots, address)
  at = address * 2654435761
probe:
  at = at % slots
  found = [table + at]
  if found == address goto present
  if found == 0 goto free
  at = at + 1
  goto probe
free:
  [table + at] = address
  return 1
present:
  return 0
end
