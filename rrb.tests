import ./tree/checks { edge_sizes, expect_balanced, numbers }

fn expect_holds(vector: Vector<Int>, items: [Int]) {
  expect vector.size() == items.size and vector.is_empty() == items.is_empty()
  expect vector.list() == items
  for at, item in items { expect vector.get(at) == item }
  expect vector.first() == items.first() and vector.last() == items.last()
  expect_balanced(vector.root)
  expect vector.tail.size <= 32
}

test "a vector holds the items that it was made of" {
  items = numbers(0, each(edge_sizes + [32_768, 32_769]))
  expect_holds(Vector.of(items), items)
}

test "a new vector is empty" { expect_holds(Vector<Int>.new(), []) }

test "there's no item at a position that's out of range" {
  size = each(0, 5, 100)
  at = each(Int.min_value(), -1, size, size + 1, Int.max_value())
  expect Vector.of(numbers(0, size)).get(at) is none
}

test "joining two vectors gives the items of one and then the other" {
  sizes = edge_sizes + [33_000]
  left = numbers(0, each(sizes))
  right = numbers(left.size, each(sizes))
  joined = Vector.of(left).concat(Vector.of(right))
  expect joined.list() == left + right
  expect_balanced(joined.root)
}

test "many small joins at either end keep the tree balanced" {
  piece_size = each(1, 17, 33)
  is_at_front = each(false, true)
  var vector = Vector<Int>.new(), items = List<Int>()
  while items.size < 2000 {
    piece = numbers(items.size, piece_size)
    vector = if is_at_front {
      Vector.of(piece).concat(vector)
    } else {
      vector.concat(Vector.of(piece))
    }

    items = if is_at_front { piece + items } else { items + piece }
  }

  expect_holds(vector, items)
}

// Doubles a vector until it has max_size items. They repeat the numbers below 64.
fn longest() -> Vector<Int> {
  var vector = Vector.of(numbers(0, 64))
  for _ in 0..42 { vector = vector.concat(vector) }
  vector
}

test "the longest vector can be indexed, but can't be joined to more" {
  vector = longest()
  expect vector.size() == 1 << 48
  at = each(0, 123_456_789_012_345, max_size - 1)
  expect vector.get(at) == at % 64
  expect vector.concat(Vector.new()).size() == max_size
  expect vector.concat(Vector.of([1])) fails TooLong {}
}
