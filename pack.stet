// Packs items into leaves, and nodes into branches, as densely as the rule on siblings allows.
import ./node {
  Node, are_mended, all_leaves_fit, branch_of, full_leaf, is_low, is_root, items_around, items_of,
  leaf_of, leaf_width_for, max_items, max_width, min_width,
}
import ./row { Row, starts_add_up }

spec fn are_level<T: Owned + Copy>(nodes: [Node<T>], height: Int) -> Bool {
  every node in nodes { node.height() == height }
}

// How many of `count` entries go in the last node. It gets what's left when the others are full, or
// borrows enough from the one before it not to be thin.
fn last_width(count: Size, width: Int) -> Int {
  proved require width > 0

  max((count - 1) % width + 1, min_width)
}

// It works from the end, where entries can be moved out of the list without copying them.
fn groups<E: Owned + Copy>(take entries: List<E>, width: Int) -> List<List<E>> {
  proved require width >= 2 * min_width
  claim identical(result.flat_map(group => group), entries)
  claim result.size == entries.size.ceil_div(width)
  claim every group in result {
    1 <= group.size <= width and (result.size == 1 or group.size >= min_width)
  }

  if entries.is_empty() { return [] }

  var groups = List<List<E>>(), rest = entries
  while rest.size > width {
    invariant identical(rest + groups.reversed().flat_map(group => group), old entries)
    invariant groups.size + rest.size.ceil_div(width) == (old entries).size.ceil_div(width)
    invariant every group in groups { min_width <= group.size <= width }

    groups.push(rest.split_off(rest.size - last_width(rest.size, width)))
  }

  rest.shrink_to_fit()
  groups.push(rest)
  groups.reverse()
  groups
}

internal fn leaves_of<T: Owned + Copy>(take items: List<T>) -> List<Node<T>> {
  claim identical(items_of(result), items)
  claim are_level(result, 0) and are_mended(result)
  claim all_leaves_fit(result, full_leaf(items.size))
  claim result.size == items.size.ceil_div(full_leaf(items.size))

  var leaves = List<Node<T>>()
  width = leaf_width_for(items.size)
  runs = groups(items, width)
  for run in take runs { leaves.push(leaf_of(run)) }

  leaves
}

fn parents_of<T: Owned + Copy>(take nodes: List<Node<T>>) -> List<Node<T>> {
  proved require nodes.size >= 2, are_level(nodes, nodes[0].height()), are_mended(nodes)
  proved require items_of(nodes).size <= max_items
  claim identical(items_of(result), items_of(nodes))
  claim are_level(result, nodes[0].height() + 1) and are_mended(result)
  claim result.size != 1 or result[0].width() == nodes.size
  claim result.size == nodes.size.ceil_div(max_width)
  claim every limit: Int {
    if all_leaves_fit(nodes, limit) { all_leaves_fit(result, limit) }
  }

  proof is_low(nodes[0])
  var parents = List<Node<T>>()
  runs = groups(nodes, max_width)
  spec all = runs
  for done, run in take runs {
    invariant parents.size == done
      and identical(items_of(parents), items_of(all[..done].flat_map(group => group)))
    invariant every i, parent in parents {
      parent.height() == (old nodes)[0].height() + 1 and parent.width() == all[i].size
    }

    proof group_is_part(all, done)
    parents.push(branch_of(row_of(run)))
  }

  parents
}

fn row_of<T: Owned + Copy>(take children: List<Node<T>>) -> Row<T> {
  proved require children.size >= 1, are_level(children, children[0].height())
  proved require children[0].height() <= 11, items_of(children).size <= max_items
  claim result.height == children[0].height() + 1 and identical(result.children, children)

  var row = Row<T>.new(children[0].height() + 1, children.size)
  spec all = children
  for done, child in take children {
    // The proof takes over a minute without these steps.
    invariant row.height == all[0].height() + 1 and identical(row.children, all[..done])

    proof starts_add_up(row, done)
    proof items_around(all, done)
    prove row.total() + child.items().size <= max_items
    row.push(child)
  }

  row
}

// Puts leaves under one root, with no more levels than they need.
internal fn tree_of<T: Owned + Copy>(take leaves: List<Node<T>>) -> Node<T> {
  proved require are_level(leaves, 0), are_mended(leaves), items_of(leaves).size <= max_items
  claim identical(result.items(), items_of(leaves)) and is_root(result)
  claim every limit: Int {
    if limit >= 0 and all_leaves_fit(leaves, limit) { result.leaves_fit(limit) }
  }

  var level = leaves
  while level.size > 1 { level = parents_of(level) }

  level.pop() else leaf_of([])
}

proof fn group_is_part<E: Exact>(groups: [List<E>], at: Int) {
  require 0 <= at < groups.size

  spec all = groups.flat_map(group => group)
  spec before = groups[..at].flat_map(group => group)
  claim identical(groups[..at + 1].flat_map(group => group), before + groups[at])
  claim before.size + groups[at].size <= all.size
  claim every i, entry in groups[at] { identical(entry, all[before.size + i]) }
}
