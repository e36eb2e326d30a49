// Packs items into leaves, and nodes into branches, as densely as the rule on siblings allows.
import ./node { Node, branch_of, leaf_of, max_width, min_width }

// How many of `count` entries go in the last node. It gets what's left when the others are full, or
// borrows enough from the one before it to be half full.
fn last_width(count: Int) -> Int { max((count - 1) % max_width + 1, min_width) }

// It works from the end, where entries can be moved out of the list without copying them.
fn groups<E: Owned + Copy>(take entries: List<E>) -> List<List<E>> {
  if entries.is_empty() { return [] }

  var groups = List<List<E>>(), rest = entries
  while rest.size > max_width {
    groups.push(rest.split_off(rest.size - last_width(rest.size)))
  }

  rest.shrink_to_fit()
  groups.push(rest)
  groups.reverse()
  groups
}

pub fn leaves_of<T: Owned + Copy>(take items: List<T>) -> List<Node<T>> {
  var leaves = List<Node<T>>()
  for group in take groups(items) { leaves.push(leaf_of(group)) }
  leaves
}

pub fn parents_of<T: Owned + Copy>(take nodes: List<Node<T>>) -> List<Node<T>> {
  var parents = List<Node<T>>()
  for group in take groups(nodes) { parents.push(branch_of(group)) }
  parents
}

// Puts siblings under one root, with no more levels than they need.
pub fn root_of<T: Owned + Copy>(take nodes: List<Node<T>>) -> Node<T> {
  var level = nodes
  while level.size > 1 { level = parents_of(level) }
  without_lone_levels(level.pop() else leaf_of([]))
}

fn without_lone_levels<T: Owned + Copy>(node: Node<T>) -> Node<T> {
  if node is :branch(branch) and branch.children.size == 1 {
    without_lone_levels(branch.children[0])
  } else {
    node
  }
}
