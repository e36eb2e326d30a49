// Sews the start of one tree to the end of another, with some items in between. Every change of a
// tree's length is a case of this. It rebuilds the nodes along the seam, and shares the rest.
import ./balance
import ./node { Node, are_level, are_mended, branch_of, is_root, items_around, items_of, max_width }
import ./pack

// How many more children a node on a join's seam may have than its grandchildren need. Fewer would
// shorten the scan in `Branch.locate`, but a join would copy more nodes and share fewer.
const join_tolerance = 2

// An edit within one tree never compacts. That would refill the leaves that the last insert split,
// only for the next one to split them again.
const edit_tolerance = max_width

// Returns a tree in which the items from `start` up to `end` are replaced.
internal fn replace_range<T: Owned + Copy>(
  root: Node<T>,
  start: Int,
  end: Int,
  items: [T],
) -> Node<T> {
  proved require is_root(root), 0 <= start <= end <= root.items().size
  claim identical(result.items(), root.items()[..start] + items + root.items()[end..])
    and is_root(result)

  pack.root_of(sew(root, start, items, root, end, edit_tolerance))
}

// Returns a tree with more items at its end. It tolerates no extra nodes, so that a tree which only
// grows this way is dense, apart from its right edge.
internal fn append<T: Owned + Copy>(root: Node<T>, items: [T]) -> Node<T> {
  proved require is_root(root)
  claim identical(result.items(), root.items() + items) and is_root(result)

  pack.root_of(sew(root, root.size(), items, root, root.size(), 0))
}

// Returns a tree of all of left's items, then the middle ones, and then all of right's.
internal fn join<T: Owned + Copy>(left: Node<T>, middle: [T], right: Node<T>) -> Node<T> {
  proved require is_root(left), is_root(right)
  claim identical(result.items(), left.items() + middle + right.items()) and is_root(result)

  height = max(left.height(), right.height())
  pack.root_of(
    sew(raised(left, height), left.size(), middle, raised(right, height), 0, join_tolerance)
  )
}

// Makes a node an only child, as many times as it takes to reach a height.
fn raised<T: Owned + Copy>(take node: Node<T>, height: Int) -> Node<T> {
  proved require node.height() <= height, node.width() <= max_width
  claim identical(result.items(), node.items()) and result.height() == height

  var top = node
  while top.height() < height { top = branch_of([top]) }

  top
}

// Returns siblings that hold left's items before `left_end`, the middle ones, and right's from
// `right_start` on. Left and right have the same height, and so do the siblings.
fn sew<T: Owned + Copy>(
  left: Node<T>,
  left_end: Int,
  middle: [T],
  right: Node<T>,
  right_start: Int,
  tolerance: Int,
) -> List<Node<T>> {
  proved require left.height() == right.height(), tolerance >= 0
  proved require 0 <= left_end <= left.items().size, 0 <= right_start <= right.items().size
  claim identical(
    items_of(result),
    left.items()[..left_end] + middle + right.items()[right_start..],
  )
  claim are_level(result, left.height()) and are_mended(result)

  if left is :leaf(before) and right is :leaf(after) {
    return pack.leaves_of(joined(before[..left_end], middle, after[right_start..]))
  }

  :branch(before) = left else panic("the two sides have the same height")
  :branch(after) = right else panic("the two sides have the same height")
  (left_slot, left_cut) = before.locate_gap(left_end)
  (right_slot, right_cut) = after.locate_gap(right_start)
  seam = sew(
    before.children[left_slot],
    left_cut,
    middle,
    after.children[right_slot],
    right_cut,
    tolerance,
  )

  var children = joined(before.children[..left_slot], seam, after.children[right_slot + 1..])
  proof {
    items_around(before.children, left_slot)
    items_around(after.children, right_slot)
  }

  balance.mend(edit children)
  balance.compact(edit children, tolerance)
  pack.parents_of(children)
}

// The same as `before + middle + after`, in one allocation with no room to spare.
internal fn joined<E: Owned + Copy>(before: [E], middle: [E], after: [E]) -> List<E> {
  claim identical(result, before + middle + after)

  var all = List<E>()
  all.reserve_exact(before.size + middle.size + after.size)
  all.extend(before)
  all.extend(middle)
  all.extend(after)
  all
}
