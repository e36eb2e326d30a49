import ./tree/checks { edge_sizes, expect_balanced, numbers }

fn expect_holds(vector: Vector<Int>, items: [Int]) {
  expect vector.size() == items.size and vector.is_empty() == items.is_empty()
  expect vector.list() == items
  for at, item in items { expect vector.get(at) == item }
  expect vector.first() == items.first() and vector.last() == items.last()
  expect_balanced(vector.root)
  expect vector.tail.size <= 32
}

test "a vector holds the items that it was made of" {
  items = numbers(0, each(edge_sizes + [32_768, 32_769]))
  expect_holds(Vector.of(items), items)
}

test "a new vector is empty" { expect_holds(Vector<Int>.new(), []) }

test "there's no item at a position that's out of range" {
  size = each(0, 5, 100)
  at = each(Int.min_value(), -1, size, size + 1, Int.max_value())
  expect Vector.of(numbers(0, size)).get(at) is none
}
