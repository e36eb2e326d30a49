// Packs items into leaves, and nodes into branches, as densely as the rule on siblings allows.
import ./node {
  Node, are_half_full, are_mended, branch_of, items_of, leaf_of, leaf_width_for, max_width,
  min_width,
}
import ./row { Row }

// How many of `count` entries go in the last node. It gets what's left when the others are full, or
// borrows enough from the one before it to be half full.
fn last_width(count: Int, width: Int) -> Int { max((count - 1) % width + 1, min_width) }

// It works from the end, where entries can be moved out of the list without copying them.
fn groups<E: Owned + Copy>(take entries: List<E>, width: Int) -> List<List<E>> {
  claim identical(result.flat_map(group => group), entries)
  claim result.size == entries.size.ceil_div(width)
  claim every group in result {
    1 <= group.size <= width and (result.size == 1 or group.size >= min_width)
  }

  if entries.is_empty() { return [] }

  var groups = List<List<E>>(), rest = entries
  while rest.size > width {
    invariant identical(rest + groups.reversed().flat_map(group => group), old entries)
    invariant groups.size + rest.size.ceil_div(width) == (old entries).size.ceil_div(width)
    invariant every group in groups { min_width <= group.size <= width }

    groups.push(rest.split_off(rest.size - last_width(rest.size, width)))
  }

  rest.shrink_to_fit()
  groups.push(rest)
  groups.reverse()
  groups
}

internal fn leaves_of<T: Owned + Copy>(take items: List<T>) -> List<Node<T>> {
  claim identical(items_of(result), items)
  claim are_mended(result)
  claim if items.size >= min_width { are_half_full(result) }

  var leaves = List<Node<T>>()
  width = leaf_width_for(items.size)
  runs = groups(items, width)
  spec all = runs
  for done, run in take runs {
    invariant leaves.size == done
      and identical(items_of(leaves), all[..done].flat_map(group => group))

    leaves.push(leaf_of(run))
  }

  leaves
}

fn parents_of<T: Owned + Copy>(take nodes: List<Node<T>>) -> List<Node<T>> {
  var parents = List<Node<T>>()
  for group in take groups(nodes, max_width) {
    var row = Row<T>.new(group[0].height(), group.size)
    for child in take group { row.push(child) }
    parents.push(branch_of(row))
  }

  parents
}

// Puts leaves under one root, with no more levels than they need.
internal fn tree_of<T: Owned + Copy>(take leaves: List<Node<T>>) -> Node<T> {
  var level = leaves
  while level.size > 1 { level = parents_of(level) }

  level.pop() else leaf_of([])
}
