import ./checks { numbers }
import ./node { leaf_of }
import ./pack

fn tree_of(items: [Int], leaf_width: Int) -> Node<Int> {
  pack.tree_of(items.chunks(leaf_width).map(run => leaf_of(copy run)))
}

test "a count stops at the first difference, from either end and wherever the leaves end" {
  items = numbers(0, 2400)
  at = each(5, 6, 31, 32, 1000, 2047, 2048, 2392)
  trees = Trees {
    left: tree_of(items, 32),
    right: tree_of(items[..at] + [-1] + items[at + 1..], each(16, 32, 75, 2400)),
  }

  ranges = Ranges { left_at: 5, left_size: 2388, right_at: 5, right_size: 2388 }
  expect trees.common(ranges, :forward) == at - 5 and trees.common(ranges, :backward) == 2392 - at
  expect trees.trimmed(ranges) == Ranges { left_at: at, left_size: 1, right_at: at, right_size: 1 }
}

test "the common end is taken from what the common start leaves" {
  trees = Trees { left: tree_of(List.filled(64, 7), 32), right: tree_of(List.filled(100, 7), 20) }
  ranges = Ranges { left_at: 0, left_size: 64, right_at: 0, right_size: 100 }
  expect trees.trimmed(ranges) == Ranges { left_at: 64, left_size: 0, right_at: 64, right_size: 36 }
}
