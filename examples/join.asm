# Builds a string one cell at a time, by copying it to a new allocation each time.
# main returns 1 if the result differs from its parts.

routine main(longest)
  n = longest >> 6
next_string:
  parts = call letters(n)
  string = call join(parts, n)
  same = call are_equal(parts, string, n)
  if same == 0 goto wrong
  n = n * 2
  if n == 0 goto done
  if n <= longest goto next_string
done:
  return 0
wrong:
  return 1
end

routine letters(n)
  parts = alloc n
next:
  if i >= n goto done
  letter = i % 26
  letter = letter + 97
  [parts + i] = letter
  i = i + 1
  goto next
done:
  return parts
end

# There's only one loop here. The other is hidden in the call of append.
routine join(parts, n)
next:
  if i >= n goto done
  letter = [parts + i]
  string = call append(string, i, letter)
  i = i + 1
  goto next
done:
  return string
end

routine append(string, n, letter)
  size = n + 1
  longer = alloc size
  call copy(string, longer, n)
  [longer + n] = letter
  return longer
end

routine copy(from, to, n)
next:
  if i >= n goto done
  cell = [from + i]
  [to + i] = cell
  i = i + 1
  goto next
done:
end

routine are_equal(first, second, n)
next:
  if i >= n goto yes
  a = [first + i]
  b = [second + i]
  i = i + 1
  if a == b goto next
  return 0
yes:
  return 1
end
