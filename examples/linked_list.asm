# Two ways to add up a linked list. A node is two cells: a number, and the next node or 0.
# main returns 1 if they disagree.

routine main(longest)
  goal = 8
grow:
  node = alloc 2
  [node] = n
  [node + 1] = list
  list = node
  n = n + 1
  if n < goal goto grow

  slow = call sum_by_index(list)
  fast = call sum(list)
  if slow != fast goto disagree
  goal = goal * 2
  if goal <= longest goto grow
  return 0
disagree:
  return 1
end

routine sum(node)
  if node == 0 goto done
  total = [node]
  next = [node + 1]
  rest = call sum(next)
  total = total + rest
done:
  return total
end

# This walks from the head again for every item.
routine sum_by_index(list)
next:
  node = call node_at(list, i)
  if node == 0 goto done
  item = [node]
  total = total + item
  i = i + 1
  goto next
done:
  return total
end

routine node_at(node, index)
next:
  if index == 0 goto done
  node = [node + 1]
  index = index - 1
  goto next
done:
  return node
end
