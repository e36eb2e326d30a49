// Rebalances the siblings that an edit has changed, or that a cut or a join has brought together.
import ./node {
  Node, are_well_sized_outside, are_mended, all_leaves_fit, all_leaves_fit_but, branch_of,
  is_leaf_width, is_low, is_root, leaf_of, max_items, min_width, pair_merged,
}
import ./row { Row }

// Which neighbors are merged. A join also merges the leaves around its seam where two fit in one,
// or cutting and joining would leave ever smaller leaves.
internal type Merging = if_needed | whole_seam

// Splits the child in a slot if it's too wide, or merges it with a neighbor if it's too thin.
internal fn mend<T: Owned + Copy>(edit row: Row<T>, slot: Int, leaf_width: Int) {
  proved require 0 <= slot < row.children.size, are_well_sized_outside(row.children, slot, slot + 1)
  proved require is_leaf_width(leaf_width)
  claim row.height == old row.height and identical(row.items(), (old row).items())
  claim row.children.size >= 1 and are_mended(row.children)
  claim every limit: Int {
    if limit >= leaf_width and all_leaves_fit_but(old row.children, slot, limit) {
      all_leaves_fit(row.children, limit)
    }
  }

  child = row.children[slot]
  if child.width() > child.room(leaf_width) {
    split_wide(edit row, slot, leaf_width)
  } else if child.width() < min_width and row.width() > 1 {
    mend_pair(edit row, max(slot - 1, 0), :if_needed, leaf_width)
  }
}

// Rebalances the child in a slot and the one after it.
internal fn mend_pair<T: Owned + Copy>(
  edit row: Row<T>,
  slot: Int,
  merging: Merging,
  leaf_width: Int,
) {
  proved require 0 <= slot < row.children.size - 1,
    are_well_sized_outside(row.children, slot, slot + 2)
  proved require is_leaf_width(leaf_width)
  decreases (row.height, 0)
  claim terminates
  claim row.height == old row.height and identical(row.items(), (old row).items())
  claim row.children.size >= old row.children.size - 1
    and are_well_sized_outside(row.children, slot, slot + 1)
  claim row.children[slot].is_narrow()
  claim every limit: Int {
    if limit >= leaf_width and all_leaves_fit(old row.children, limit) {
      all_leaves_fit(row.children, limit)
    }
  }

  claim every limit: Int {
    if limit >= leaf_width and all_leaves_fit_but(old row.children, slot, limit) {
      all_leaves_fit_but(row.children, slot, limit)
    }
  }

  // A child is left thin only if it was made of two thin ones.
  claim if row.children[slot].width() < min_width {
    row.children.size == old row.children.size - 1
      and (old row.children)[slot].width() < min_width
      and (old row.children)[slot + 1].width() < min_width
  }

  first = row.children[slot]
  second = row.children[slot + 1]
  is_on_seam =
    merging is :whole_seam and (row.height > 1 or first.width() + second.width() <= leaf_width)
  if first.is_well_sized() and second.is_well_sized() and not is_on_seam { return }

  right = row.remove(slot + 1)
  left = row.remove(slot)
  row.insert(slot, merged(left, right, merging, leaf_width))
  proof pair_merged(old row.children, row.children, slot)
  split_wide(edit row, slot, leaf_width)
}

// Returns one node with the entries of two, which may be too wide.
fn merged<T: Owned + Copy>(
  take left: Node<T>,
  take right: Node<T>,
  merging: Merging,
  leaf_width: Int,
) -> Node<T> {
  proved require left.height() == right.height(), is_leaf_width(leaf_width)
  proved require left.items().size + right.items().size <= max_items
  decreases (left.height(), 2)
  claim result.height() == left.height() and identical(result.items(), left.items() + right.items())
  claim result.width() >= min(max(left.width(), right.width()), min_width)
  claim every limit: Int {
    if limit >= leaf_width and left.leaves_fit_below(limit) and right.leaves_fit_below(limit) {
      result.leaves_fit_below(limit)
    }
  }

  if left.height() == 0 {
    var items = left.into_items()
    items.reserve_exact(right.width())
    items.append(right.into_items())
    return leaf_of(items)
  }

  var row = left.into_row()
  seam = row.width() - 1
  row.append(right.into_row())

  // allow(deep-input): it goes one level down the tree each time, and a tree has at most 12.
  mend_pair(edit row, seam, merging, leaf_width)
  if merging is :whole_seam and row.height == 1 { merge_leaves_around(edit row, seam, leaf_width) }
  branch_of(row)
}

// Merges the leaves at a seam with their other neighbors too, since a cut may have left them small.
// It leaves enough of them that their parent doesn't become thin.
fn merge_leaves_around<T: Owned + Copy>(edit row: Row<T>, seam: Size, leaf_width: Int) {
  proved require are_mended(row.children), is_leaf_width(leaf_width)
  decreases (row.height, 1)
  claim row.height == old row.height and identical(row.items(), (old row).items())
  claim are_mended(row.children) and row.children.size >= min(old row.children.size, min_width)
  claim every limit: Int {
    if limit >= leaf_width and all_leaves_fit(old row.children, limit) {
      all_leaves_fit(row.children, limit)
    }
  }

  for slot in reverse max(seam - 1, 0)..seam + 2 {
    if row.width() > max(slot + 1, min_width) { mend_pair(edit row, slot, :whole_seam, leaf_width) }
  }
}

// Splits siblings off a child until it isn't too wide.
fn split_wide<T: Owned + Copy>(edit row: Row<T>, slot: Int, leaf_width: Int) {
  proved require 0 <= slot < row.children.size, are_well_sized_outside(row.children, slot, slot + 1)
  proved require is_leaf_width(leaf_width)
  claim row.height == old row.height and identical(row.items(), (old row).items())
  claim row.children.size >= old row.children.size
    and are_well_sized_outside(row.children, slot, slot + 1)
  claim row.children[slot].is_narrow()
  claim row.children[slot].width() >= min_width or identical(row, old row)
  claim every limit: Int {
    if limit >= leaf_width and all_leaves_fit_but(old row.children, slot, limit) {
      all_leaves_fit(row.children, limit)
    }
  }

  claim (row.children.size - old row.children.size) * min_width <= (old row.children)[slot].width()

  room = row.children[slot].room(leaf_width)
  while row.children[slot].width() > room {
    invariant row.children[slot].room(leaf_width) == room
    invariant every limit: Int {
      if limit >= leaf_width and all_leaves_fit_but(old row.children, slot, limit) {
        all_leaves_fit_but(row.children, slot, limit)
      }
    }

    invariant (row.children.size - old row.children.size) * min_width + row.children[slot].width()
      <= (old row.children)[slot].width()

    spec before = row.children
    (left, right) = split_end(row.remove(slot), room)
    row.insert(slot, left)
    row.insert(slot + 1, right)
    proof pair_merged(row.children, before, slot)
  }
}

// Moves half of a node's entries to a new one, or as many as that has room for.
fn split_end<T: Owned + Copy>(take node: Node<T>, room: Int) -> (Node<T>, Node<T>) {
  proved require 2 * min_width <= room < node.width()
  claim result.0.height() == node.height() and result.1.height() == node.height()
  claim identical(result.0.items() + result.1.items(), node.items())
  claim min_width <= result.0.width() <= node.width() - min_width
    and min_width <= result.1.width() <= room
  claim every limit: Int {
    if node.leaves_fit_below(limit) {
      result.0.leaves_fit_below(limit) and result.1.leaves_fit_below(limit)
    }
  }

  kept = max(node.width() / 2, node.width() - room)
  if node.height() == 0 {
    var items = node.into_items()
    rest = items.split_off(kept)
    if kept <= room { items.shrink_to_fit() }
    return (leaf_of(items), leaf_of(rest))
  }

  var row = node.into_row()
  rest = row.split_off(kept)
  (branch_of(row), branch_of(rest))
}

// Makes a root of a node that may be too wide, or have an only child.
internal fn root_of<T: Owned + Copy>(take node: Node<T>, leaf_width: Int) -> Node<T> {
  proved require is_leaf_width(leaf_width)
  claim identical(result.items(), node.items()) and is_root(result)
  claim every limit: Int {
    if limit >= leaf_width and node.leaves_fit_below(limit) { result.leaves_fit(limit) }
  }

  var root = node
  while root.width() > root.room(leaf_width) {
    invariant identical(root.items(), (old node).items())
    invariant every limit: Int {
      if limit >= leaf_width and (old node).leaves_fit_below(limit) { root.leaves_fit_below(limit) }
    }

    decreases root.width()

    proof is_low(root)
    var row = Row<T>.new(root.height() + 1, 2)
    row.push(root)
    split_wide(edit row, 0, leaf_width)
    root = branch_of(row)
  }

  while root.height() > 0 and root.width() == 1 {
    invariant identical(root.items(), (old node).items()) and root.is_narrow()
    invariant every limit: Int {
      if limit >= leaf_width and (old node).leaves_fit_below(limit) { root.leaves_fit(limit) }
    }

    var row = root.into_row()
    root = row.remove(0)
  }

  root
}
