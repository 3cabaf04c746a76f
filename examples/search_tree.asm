# A merge sort, and a search tree that's built and walked by recursion, on shuffled lists. Nothing
# here is steep. A node is three cells: an item, and the left and right subtrees or 0.
# main returns 1 if the tree and the sort disagree.

routine main(longest)
  n = 8
next_list:
  list = call shuffled(n)
  tree = call build(list, n)
  spare = alloc n
  call merge_sort(list, n, spare)
  call walk(tree, spare)
  same = call are_equal(list, spare, n)
  if same == 0 goto disagree
  n = n * 2
  if n <= longest goto next_list
  return 0
disagree:
  return 1
end

routine shuffled(n)
  list = alloc n
next:
  if i >= n goto done
  seed = seed * 6364136223846793005
  seed = seed + 1442695040888963407
  item = seed >> 33
  [list + i] = item
  i = i + 1
  goto next
done:
  return list
end

routine build(list, n)
next:
  if i >= n goto done
  item = [list + i]
  tree = call insert(tree, item)
  i = i + 1
  goto next
done:
  return tree
end

# Returns the tree, which is a new one if it was empty.
routine insert(node, item)
  if node == 0 goto new
  key = [node]
  if item < key goto left
  child = [node + 2]
  child = call insert(child, item)
  [node + 2] = child
  return node
left:
  child = [node + 1]
  child = call insert(child, item)
  [node + 1] = child
  return node
new:
  node = alloc 3
  [node] = item
  return node
end

# Writes the tree's items in order, and returns the address after the last.
routine walk(node, out)
  if node == 0 goto done
  child = [node + 1]
  out = call walk(child, out)
  key = [node]
  [out] = key
  out = out + 1
  child = [node + 2]
  out = call walk(child, out)
done:
  return out
end

routine are_equal(first, second, n)
next:
  if i >= n goto yes
  a = [first + i]
  b = [second + i]
  i = i + 1
  if a == b goto next
  return 0
yes:
  return 1
end

routine merge_sort(list, n, spare)
  if n < 2 goto done
  half = n / 2
  middle = list + half
  rest = n - half
  call merge_sort(list, half, spare)
  call merge_sort(middle, rest, spare)
  call merge(list, half, n, spare)
done:
end

# Merges the sorted runs before and after half. The first is copied to spare to make room.
routine merge(list, half, n, spare)
save:
  item = [list + i]
  [spare + i] = item
  i = i + 1
  if i < half goto save
  right = half
next:
  if left >= half goto done
  a = [spare + left]
  if right >= n goto take_left
  b = [list + right]
  if a <= b goto take_left
  [list + to] = b
  right = right + 1
  to = to + 1
  goto next
take_left:
  [list + to] = a
  left = left + 1
  to = to + 1
  goto next
done:
end
