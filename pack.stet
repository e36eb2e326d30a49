// Packs items into leaves, and nodes into branches, as densely as the rule on siblings allows.
import ./node {
  Node, are_half_full, are_level, are_mended, branch_of, is_root, is_row, items_of, leaf_of,
  max_width, min_width,
}

// How many of `count` entries go in the last node. It gets what's left when the others are full, or
// borrows enough from the one before it to be half full.
fn last_width(count: Int) -> Int { max((count - 1) % max_width + 1, min_width) }

// It works from the end, where entries can be moved out of the list without copying them.
fn groups<E: Owned + Copy>(take entries: List<E>) -> List<List<E>> {
  claim identical(result.flat_map(group => group), entries)
  claim result.size == entries.size.ceil_div(max_width)
  claim every group in result {
    1 <= group.size <= max_width and (result.size == 1 or group.size >= min_width)
  }

  if entries.is_empty() { return [] }

  var groups = List<List<E>>(), rest = entries
  while rest.size > max_width {
    invariant identical(rest + groups.reversed().flat_map(group => group), old entries)
    invariant groups.size + rest.size.ceil_div(max_width) == (old entries).size.ceil_div(max_width)
    invariant every group in groups { min_width <= group.size <= max_width }

    groups.push(rest.split_off(rest.size - last_width(rest.size)))
  }

  rest.shrink_to_fit()
  groups.push(rest)
  groups.reverse()
  groups
}

internal fn leaves_of<T: Owned + Copy>(take items: List<T>) -> List<Node<T>> {
  claim identical(items_of(result), items) and result.size == items.size.ceil_div(max_width)
  claim are_level(result, 0) and are_mended(result)
  claim if items.size >= min_width { are_half_full(result) }

  var leaves = List<Node<T>>()
  runs = groups(items)
  spec all = runs
  for done, run in take runs {
    invariant leaves.size == done
      and identical(items_of(leaves), all[..done].flat_map(group => group))

    leaves.push(leaf_of(run))
  }

  leaves
}

internal fn parents_of<T: Owned + Copy>(take nodes: List<Node<T>>) -> List<Node<T>> {
  proved require is_row(nodes), are_mended(nodes)
  claim identical(items_of(result), items_of(nodes))
    and result.size == nodes.size.ceil_div(max_width)
  claim nodes.size == 0 or are_level(result, nodes[0].height() + 1), are_mended(result)
  claim if nodes.size >= min_width { are_half_full(result) }

  var parents = List<Node<T>>()
  runs = groups(nodes)
  spec all = runs
  for done, run in take runs {
    invariant parents.size == done
      and identical(items_of(parents), items_of(all[..done].flat_map(group => group)))
    invariant every i, parent in parents {
      parent.height() == (old nodes)[0].height() + 1 and parent.width() == all[i].size
    }

    proof group_is_part(all, done)
    parents.push(branch_of(run))
  }

  parents
}

// Puts siblings under one root, with no more levels than they need.
internal fn root_of<T: Owned + Copy>(take nodes: List<Node<T>>) -> Node<T> {
  proved require is_row(nodes), are_mended(nodes)
  claim identical(result.items(), items_of(nodes)) and is_root(result)

  var level = nodes
  while level.size > 1 { level = parents_of(level) }

  without_lone_levels(level.pop() else leaf_of([]))
}

fn without_lone_levels<T: Owned + Copy>(node: Node<T>) -> Node<T> {
  proved require node.width() <= max_width
  claim identical(result.items(), node.items()) and is_root(result)

  if node is :branch(branch) and branch.children.size == 1 {
    without_lone_levels(branch.children[0])
  } else {
    node
  }
}

proof fn group_is_part<E: Exact>(groups: [List<E>], at: Int) {
  require 0 <= at < groups.size

  spec all = groups.flat_map(group => group)
  spec before = groups[..at].flat_map(group => group)
  claim identical(groups[..at + 1].flat_map(group => group), before + groups[at])
  claim before.size + groups[at].size <= all.size
  claim every i, entry in groups[at] { identical(entry, all[before.size + i]) }
}
