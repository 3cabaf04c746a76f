# Three sorts on shuffled lists, and then a quicksort that's given lists which are already sorted.
# main returns 1 if any of them leaves a list out of order.

routine main(longest)
  n = 8
next_list:
  list = call shuffled(n)
  call insertion_sort(list, n)
  ok = call is_sorted(list, n)
  if ok == 0 goto wrong

  list = call shuffled(n)
  spare = alloc n
  call merge_sort(list, n, spare)
  ok = call is_sorted(list, n)
  if ok == 0 goto wrong

  call quicksort(list, n)
  ok = call is_sorted(list, n)
  if ok == 0 goto wrong

  n = n * 2
  if n <= longest goto next_list
  return 0
wrong:
  return 1
end

routine shuffled(n)
  list = alloc n
next:
  if i >= n goto done
  seed = seed * 6364136223846793005
  seed = seed + 1442695040888963407
  item = seed >> 33
  [list + i] = item
  i = i + 1
  goto next
done:
  return list
end

routine is_sorted(list, n)
  before = [list]
next:
  i = i + 1
  if i >= n goto yes
  item = [list + i]
  if item < before goto no
  before = item
  goto next
yes:
  return 1
no:
  return 0
end

routine insertion_sort(list, n)
next:
  i = i + 1
  if i >= n goto done
  item = [list + i]
  hole = list + i
shift:
  if hole == list goto place
  before = [hole + -1]
  if before <= item goto place
  [hole] = before
  hole = hole - 1
  goto shift
place:
  [hole] = item
  goto next
done:
end

routine merge_sort(list, n, spare)
  if n < 2 goto done
  half = n / 2
  middle = list + half
  rest = n - half
  call merge_sort(list, half, spare)
  call merge_sort(middle, rest, spare)
  call merge(list, half, n, spare)
done:
end

# Merges the sorted runs before and after half. The first is copied to spare to make room.
routine merge(list, half, n, spare)
save:
  item = [list + i]
  [spare + i] = item
  i = i + 1
  if i < half goto save
  right = half
next:
  if left >= half goto done
  a = [spare + left]
  if right >= n goto take_left
  b = [list + right]
  if a <= b goto take_left
  [list + to] = b
  right = right + 1
  to = to + 1
  goto next
take_left:
  [list + to] = a
  left = left + 1
  to = to + 1
  goto next
done:
end

# The pivot is the last item, which is the worst choice for a sorted list.
routine quicksort(list, n)
  if n < 2 goto done
  below = call partition(list, n)
  call quicksort(list, below)
  below = below + 1
  list = list + below
  n = n - below
  call quicksort(list, n)
done:
end

# Returns where the pivot ends up.
routine partition(list, n)
  last = n - 1
  pivot = [list + last]
next:
  item = [list + i]
  if item > pivot goto skip
  other = [list + kept]
  [list + kept] = item
  [list + i] = other
  kept = kept + 1
skip:
  i = i + 1
  if i < n goto next
  kept = kept - 1
  return kept
end
