// Cuts trees, joins them and replaces parts of them. Each of those changes only the nodes along one
// or two seams, and does so in place unless another version shares the node.
//
// A function that doesn't say that it returns a root keeps the height, and may return a node that's
// too wide or too thin. Its caller mends that.
import ./balance { mend, mend_pair, root_of }
import ./node {
  Node, are_mended, all_leaves_fit, branch_of, edit_row, full_leaf, is_leaf_width, is_low, is_root,
  items_around, items_of, leaf_of, leaf_width_for, max_items,
}
import ./row { Row, child_replaced, starts_add_up }

// Returns the root of a tree in which the items from `start` up to `end` are replaced.
internal fn replace_range<T: Owned + Copy>(
  take root: Node<T>,
  start: Int,
  end: Int,
  take items: List<T>,
) -> Node<T> {
  proved require 0 <= start <= end <= root.items().size
  proved require root.items().size - (end - start) + items.size <= max_items
  claim identical(result.items(), root.items()[..start] + items + root.items()[end..])
  claim is_root(result)
  claim every limit: Int {
    if limit >= full_leaf(result.items().size) and root.leaves_fit(limit) {
      result.leaves_fit(limit)
    }
  }

  leaf_width = leaf_width_for(root.size() - (end - start) + items.size)
  var node = root
  replace_in(edit node, start, end, items, leaf_width)
  root_of(node, leaf_width)
}

internal fn replace_in<T: Owned + Copy>(
  edit node: Node<T>,
  start: Int,
  end: Int,
  take items: List<T>,
  leaf_width: Int,
) {
  proved require 0 <= start <= end <= node.items().size, is_leaf_width(leaf_width)
  proved require node.items().size - (end - start) + items.size <= max_items
  decreases (node.height(), 2)
  claim terminates
  claim identical(node.items(), (old node).items()[..start] + items + (old node).items()[end..])
  claim node.height() == (old node).height()
  claim every limit: Int {
    if limit >= leaf_width and (old node).leaves_fit(limit) { node.leaves_fit_below(limit) }
  }

  match edit node {
    :leaf(leaf) => if start == 0 and end == leaf.size {
      leaf = Frozen.of(items)
    } else {
      leaf.edit_value(all => replace_items(edit all, start, end, items.take()))
    }
    :branch(branch) => {
      (first, from) = branch.locate_gap(start)
      if end <= branch.row.starts[first + 1] {
        to = from + (end - start)
        return edit_row(edit branch, row => {
          spec before = row

          // allow(deep-input): it goes one level down the tree each time, and a tree has at most 12.
          row.replace_in(first, from, to, items.take(), leaf_width)
          proof child_replaced(before, row, first)
          mend(edit row, first, leaf_width)
        })
      }

      (last, last_removed) = branch.locate(end - 1)
      to = last_removed + 1
      proof items_around(branch.row.children, first)
      edit_row(edit branch, row => {
        replace_across(edit row, first, from, last, to, items.take(), leaf_width)
      })
    }
  }
}

fn replace_items<T: Owned + Copy>(edit all: List<T>, start: Int, end: Int, take items: List<T>) {
  proved require 0 <= start <= end <= all.size

  all.replace_range(start, end, items)

  // A small removal leaves its room for the next insert.
  if end - start > all.size / 4 { all.shrink_to_fit() }
}

// Replaces the items from a position in one child up to a position in a later one.
fn replace_across<T: Owned + Copy>(
  edit row: Row<T>,
  first: Int,
  from: Int,
  last: Int,
  to: Int,
  take items: List<T>,
  leaf_width: Int,
) {
  proved require 0 <= first < last < row.children.size, are_mended(row.children)
  proved require 0 <= from <= row.children[first].items().size
  proved require 0 <= to <= row.children[last].items().size, is_leaf_width(leaf_width)
  proved require row.total() - (row.starts[last] + to - row.starts[first] - from) + items.size
    <= max_items
  decreases (row.height, 1)
  spec children = old row.children
  spec before = items_of(children[..first]) + children[first].items()[..from]
  spec after = children[last].items()[to..] + items_of(children[last + 1..])
  claim identical(row.items(), before + items + after)
  claim row.height == old row.height and row.children.size >= 1 and are_mended(row.children)
  claim every limit: Int {
    if limit >= leaf_width and all_leaves_fit(children, limit) {
      all_leaves_fit(row.children, limit)
    }
  }

  // A child that the range covers is dropped whole. So the range forks only once on its way down,
  // and each side of it then follows one path, as a cut does.
  if to == row.children[last].size() {
    row.remove_range(first + 1, last + 1)
    row.replace_in(first, from, row.children[first].size(), items, leaf_width)
    prove identical(row.children[..first], children[..first])
    proof items_around(row.children, first)
  } else if from == 0 {
    row.remove_range(first, last)
    row.replace_in(first, 0, to, items, leaf_width)
    prove identical(row.children[first + 1..], children[last + 1..])
    proof items_around(row.children, first)
  } else {
    row.remove_range(first + 1, last)
    row.replace_in(first + 1, 0, to, [], leaf_width)

    // Taking items out can't make a leaf too wide. The proof is slow to find without this.
    prove every limit: Int {
      if limit >= leaf_width and all_leaves_fit(children, limit) {
        all_leaves_fit(row.children, limit)
      }
    }

    row.replace_in(first, from, row.children[first].size(), items, leaf_width)
    prove identical(row.children[..first], children[..first])
    proof items_around(row.children, first + 1)
    mend_pair(edit row, first, :whole_seam, leaf_width)
  }

  mend(edit row, first, leaf_width)
}

// Returns the roots of a tree of the items before a position, and of one of the rest.
internal fn split<T: Owned + Copy>(take root: Node<T>, at: Int) -> (Node<T>, Node<T>) {
  proved require 0 <= at <= root.items().size
  claim identical(result.0.items(), root.items()[..at]) and is_root(result.0)
  claim identical(result.1.items(), root.items()[at..]) and is_root(result.1)
  claim every limit: Int {
    if limit >= full_leaf(root.items().size) and root.leaves_fit(limit) {
      result.0.leaves_fit(limit) and result.1.leaves_fit(limit)
    }
  }

  leaf_width = leaf_width_for(root.size())
  (left, right) = cut(root, at, leaf_width)
  (root_of(left, leaf_width), root_of(right, leaf_width))
}

fn cut<T: Owned + Copy>(take node: Node<T>, at: Int, leaf_width: Int) -> (Node<T>, Node<T>) {
  proved require 0 <= at <= node.items().size, is_leaf_width(leaf_width)
  decreases node.height()
  claim terminates
  claim identical(result.0.items(), node.items()[..at]) and result.0.height() == node.height()
  claim identical(result.1.items(), node.items()[at..]) and result.1.height() == node.height()
  claim every limit: Int {
    if limit >= leaf_width and node.leaves_fit(limit) {
      result.0.leaves_fit(limit) and result.1.leaves_fit(limit)
    }
  }

  :branch(branch) = node else {
    var items = node.into_items()
    rest = items.split_off(at)
    items.shrink_to_fit()
    return (leaf_of(items), leaf_of(rest))
  }

  (slot, within) = branch.locate_gap(at)
  spec children = branch.row.children
  var left = node.into_row(), right = left.split_off(slot)

  // allow(deep-input): it goes one level down the tree each time, and a tree has at most 12.
  (before, after) = cut(right.remove(0), within, leaf_width)
  left.push(before)
  right.insert(0, after)

  // Without the steps from here on, the proof fails for some types of item.
  proof items_around(children, slot)
  prove identical(left.items(), items_of(children[..slot]) + children[slot].items()[..within])
  prove identical(right.items(), children[slot].items()[within..] + items_of(children[slot + 1..]))
  prove identical(left.items(), (old node).items()[..at])
    and identical(right.items(), (old node).items()[at..])
  mend(edit left, slot, leaf_width)
  mend(edit right, 0, leaf_width)
  (branch_of(left), branch_of(right))
}

// Returns the root of a tree of the items from `start` up to `end`.
internal fn slice<T: Owned + Copy>(root: Node<T>, start: Int, end: Int) -> Node<T> {
  proved require 0 <= start <= end <= root.items().size
  claim identical(result.items(), root.items()[start..end]) and is_root(result)
  claim every limit: Int {
    if limit >= full_leaf(root.items().size) and root.leaves_fit(limit) { result.leaves_fit(limit) }
  }

  if start == end { return leaf_of([]) }
  slice_in(root, start, end, leaf_width_for(root.size()))
}

fn slice_in<T: Owned + Copy>(node: Node<T>, start: Int, end: Int, leaf_width: Int) -> Node<T> {
  proved require 0 <= start < end <= node.items().size, is_leaf_width(leaf_width)
  claim identical(result.items(), node.items()[start..end]) and is_root(result)
  claim every limit: Int {
    if limit >= leaf_width and node.leaves_fit(limit) { result.leaves_fit(limit) }
  }

  if node is :branch(branch) {
    (slot, from) = branch.locate(start)
    if end <= branch.row.starts[slot + 1] {
      return slice_in(branch.row.children[slot], from, from + end - start, leaf_width)
    }
  }

  root_of(part_of(node, start, end, leaf_width), leaf_width)
}

fn part_of<T: Owned + Copy>(node: Node<T>, start: Int, end: Int, leaf_width: Int) -> Node<T> {
  proved require 0 <= start < end <= node.items().size, is_leaf_width(leaf_width)
  claim identical(result.items(), node.items()[start..end]) and result.height() == node.height()
  claim every limit: Int {
    if limit >= leaf_width and node.leaves_fit(limit) { result.leaves_fit(limit) }
  }

  if start == 0 and end == node.size() { return node }

  match node {
    :leaf(items) => leaf_of(copy items[start..end])
    :branch(branch) => {
      (first, from) = branch.locate(start)
      (last, to) = branch.locate(end - 1)
      children = branch.row.children

      // Without the steps from here on, the proof fails for some types of item.
      proof items_around(children, first)
      proof items_around(children, last)
      spec before_last = items_of(children[..last])
      var row = Row<T>.new(branch.row.height, last - first + 1)
      if first == last {
        row.push(part_of(children[first], from, to + 1, leaf_width))
        mend(edit row, 0, leaf_width)
      } else {
        row.push(part_of(children[first], from, children[first].size(), leaf_width))
        row.extend(branch.row, first + 1, last)
        prove identical(
          before_last,
          items_of(children[..first + 1]) + items_of(children[first + 1..last]),
        )
        prove identical(row.items(), before_last[start..])
        mend(edit row, 0, leaf_width)
        proof starts_add_up(row, row.children.size)
        prove row.total() == branch.row.starts[last] - start
        row.push(part_of(children[last], 0, to + 1, leaf_width))
        prove identical(row.items(), before_last[start..] + children[last].items()[..to + 1])
        mend_pair(edit row, row.width() - 2, :if_needed, leaf_width)
      }

      branch_of(row)
    }
  }
}

// Returns the root of a tree of all of left's items and then all of right's.
internal fn join<T: Owned + Copy>(take left: Node<T>, take right: Node<T>) -> Node<T> {
  proved require is_root(left), is_root(right), left.items().size + right.items().size <= max_items
  claim identical(result.items(), left.items() + right.items()) and is_root(result)
  claim every limit: Int {
    if limit >= full_leaf(result.items().size)
        and left.leaves_fit(limit)
        and right.leaves_fit(limit) {
      result.leaves_fit(limit)
    }
  }

  if left.width() == 0 { return right }
  if right.width() == 0 { return left }

  proof is_low(left)
  proof is_low(right)
  height = max(left.height(), right.height())
  leaf_width = leaf_width_for(left.size() + right.size())
  var row = Row<T>.new(height + 1, 2)
  row.push(raised(left, height))
  row.push(raised(right, height))
  mend_pair(edit row, 0, :whole_seam, leaf_width)
  root_of(branch_of(row), leaf_width)
}

// Returns the root of a tree with more items at its end. They start a new leaf unless they fit in
// the last one, so a tree that only grows this way has full leaves.
internal fn append<T: Owned + Copy>(take root: Node<T>, take items: Frozen<List<T>>) -> Node<T> {
  proved require is_root(root), root.items().size + items.size <= max_items
  claim identical(result.items(), root.items() + items.value) and is_root(result)
  claim every limit: Int {
    if limit >= full_leaf(result.items().size) and root.leaves_fit(limit) {
      result.leaves_fit(limit)
    }
  }

  size = root.size()
  leaf_width = leaf_width_for(size)
  if size == 0 or root.last_leaf().size + items.size > leaf_width {
    return join(root, root_of(:leaf(items), leaf_width))
  }

  replace_range(root, size, size, items.into_owned())
}

// Makes a node an only child, as many times as it takes to reach a height.
fn raised<T: Owned + Copy>(take node: Node<T>, height: Int) -> Node<T> {
  proved require node.height() <= height, node.is_narrow()
  claim identical(result.items(), node.items()) and result.height() == height
  claim every limit: Int {
    if node.leaves_fit(limit) { result.leaves_fit(limit) }
  }

  var top = node
  while top.height() < height {
    var row = Row<T>.new(top.height() + 1, 1)
    row.push(top)
    top = branch_of(row)
  }

  top
}
