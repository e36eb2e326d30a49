import random
import ../checks { Stop, is_small, numbers }

test "sorting orders the items, and keeps ties as they were" {
  var rng = random.new(7)
  items = List.filled_by(each(0, 1, 33, 2500), at => (rng.below(10), -at))
  vector = Vector.of(items[..items.size / 3]).concat(Vector.of(items[items.size / 3..]))
  by_key = numbers(0, 10).map(key => items.filter(item => item.0 == key))
  expect vector.sorted_by(item => item.0).list() == by_key.flatten()
  expect vector.sorted_with((a, b) => a.0 > b.0).list() == by_key.reversed().flatten()
  expect vector.sorted().list() == by_key.flat_map(ties => ties.reversed())
  expect vector.list() == items
}

// Under `<`, the only items that tie and can still be told apart are the two zeros.
test "sorting by the items' own order keeps ties as they were" {
  var rng = random.new(8)
  items = List.filled_by(each(2, 33, 2500), at => if at < 2 {
    [0.0, -0.0][at]
  } else {
    [1.0, 0.0, -0.0, -1.0][rng.below(4)]
  })

  expected = [-1.0, 0.0, 1.0].flat_map(value => items.filter(item => item == value))
  expect Vector.of(items).sorted().list().map(item => item.bits())
    == expected.map(item => item.bits())
}

test "a NaN is sorted last, as it is in a list" {
  nan = 0.0 / 0.0
  vector = Vector.of([2.0, nan, 1.0])
  for sorted in [vector.sorted(), vector.sorted_by(item => item)] {
    expect sorted.slice(0, 2).list() == [1.0, 2.0] and (try sorted.last()).is_nan()
  }
}

test "a sort passes on a failure of the user's function" {
  vector = Vector.of([3, 40, 1])
  expect vector.sorted_by(is_small) fails Stop { item: 40 }
  expect vector.sorted_with((a, b) => is_small(a) and is_small(b)) fails Stop { item: 40 }
}
