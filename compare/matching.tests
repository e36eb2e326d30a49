import ../checks { numbers, tree_with_leaves_of }

test "a count stops at the first difference, from either end and wherever the leaves end" {
  items = numbers(0, 2400)
  at = each(5, 6, 31, 32, 1000, 2047, 2048, 2392)
  trees = Trees {
    left: tree_with_leaves_of(32, items),
    right: tree_with_leaves_of(each(16, 32, 75, 2400), items[..at] + [-1] + items[at + 1..]),
  }

  ranges = Ranges { left_at: 5, left_size: 2388, right_at: 5, right_size: 2388 }
  expect trees.common(ranges, :forward) == at - 5 and trees.common(ranges, :backward) == 2392 - at
  expect trees.trimmed(ranges) == Ranges { left_at: at, left_size: 1, right_at: at, right_size: 1 }
}

test "the common end is taken from what the common start leaves" {
  trees = Trees {
    left: tree_with_leaves_of(32, List.filled(64, 7)),
    right: tree_with_leaves_of(20, List.filled(100, 7)),
  }

  ranges = Ranges { left_at: 0, left_size: 64, right_at: 0, right_size: 100 }
  expect trees.trimmed(ranges) == Ranges { left_at: 64, left_size: 0, right_at: 64, right_size: 36 }
}
