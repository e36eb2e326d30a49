// Rebalances the siblings that an edit has changed, or that a cut or a join has brought together.
import ./node { Node, branch_of, leaf_of, min_width }
import ./row { Row }

// Which neighbors are merged. A join also merges the leaves around its seam where two fit in one,
// or cutting and joining would leave ever smaller leaves.
internal type Merging = if_thin | whole_seam

// Splits the child in a slot if it's too wide, or merges it with a neighbor if it's too thin.
internal fn mend<T: Owned + Copy>(edit row: Row<T>, slot: Int, leaf_width: Int) {
  child = row.children[slot]
  if child.width() > child.room(leaf_width) {
    split_wide(edit row, slot, leaf_width)
  } else if child.width() < min_width and row.width() > 1 {
    mend_pair(edit row, max(slot - 1, 0), :if_thin, leaf_width)
  }
}

// Rebalances the child in a slot and the one after it.
internal fn mend_pair<T: Owned + Copy>(
  edit row: Row<T>,
  slot: Int,
  merging: Merging,
  leaf_width: Int,
) {
  (left_width, right_width) = (row.children[slot].width(), row.children[slot + 1].width())
  is_thin = left_width < min_width or right_width < min_width
  is_on_seam = merging is :whole_seam and (row.level > 0 or left_width + right_width <= leaf_width)
  if not is_thin and not is_on_seam { return }

  right = row.remove(slot + 1)
  left = row.remove(slot)
  row.insert(slot, merged(left, right, merging, leaf_width))
  split_wide(edit row, slot, leaf_width)
}

// Returns one node with the entries of two, which may be too wide.
fn merged<T: Owned + Copy>(
  take left: Node<T>,
  take right: Node<T>,
  merging: Merging,
  leaf_width: Int,
) -> Node<T> {
  if left.height() == 0 {
    var items = left.into_items()
    items.reserve_exact(right.width())
    items.append(right.into_items())
    return leaf_of(items)
  }

  var row = left.into_row()
  seam = row.width() - 1
  row.append(right.into_row())

  // allow(may-not-terminate): it goes one level down the tree each time, and a tree has at most 12.
  mend_pair(edit row, seam, merging, leaf_width)
  if merging is :whole_seam and row.level == 0 { merge_leaves_around(edit row, seam, leaf_width) }
  branch_of(row)
}

// Merges the leaves at a seam with their other neighbors too, since a cut may have left them small.
// It leaves enough of them that their parent doesn't become thin.
fn merge_leaves_around<T: Owned + Copy>(edit row: Row<T>, seam: Int, leaf_width: Int) {
  for slot in reverse max(seam - 1, 0)..seam + 2 {
    if row.width() > max(slot + 1, min_width) { mend_pair(edit row, slot, :whole_seam, leaf_width) }
  }
}

// Halves a child until its parts aren't too wide.
internal fn split_wide<T: Owned + Copy>(edit row: Row<T>, slot: Int, leaf_width: Int) {
  if row.children[slot].width() <= row.children[slot].room(leaf_width) { return }

  (left, right) = halves(row.remove(slot))
  row.insert(slot, left)
  row.insert(slot + 1, right)
  split_wide(edit row, slot + 1, leaf_width)
  split_wide(edit row, slot, leaf_width)
}

fn halves<T: Owned + Copy>(take node: Node<T>) -> (Node<T>, Node<T>) {
  middle = node.width() / 2
  if node.height() == 0 {
    var items = node.into_items()
    rest = items.split_off(middle)
    items.shrink_to_fit()
    return (leaf_of(items), leaf_of(rest))
  }

  var row = node.into_row()
  rest = row.split_off(middle)
  (branch_of(row), branch_of(rest))
}

// Makes a root of a node that may be too wide, or have an only child.
internal fn root_of<T: Owned + Copy>(take node: Node<T>, leaf_width: Int) -> Node<T> {
  var root = node
  while root.width() > root.room(leaf_width) {
    var row = Row<T>.new(root.height(), 2)
    row.push(root)
    split_wide(edit row, 0, leaf_width)
    root = branch_of(row)
  }

  while root.height() > 0 and root.width() == 1 {
    var row = root.into_row()
    root = row.remove(0)
  }

  root
}
