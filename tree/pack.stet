// Packs items into leaves, and nodes into branches, as densely as the rule on siblings allows.
import ./node { Node, branch_of, leaf_of, max_width, min_width }

// How many of the entries that are left go in the next node. It's filled, unless that would leave
// too few for the one after it.
fn next_width(left: Int) -> Int {
  if left <= max_width { left } else { min(max_width, left - min_width) }
}

fn groups<E: Owned + Copy>(take entries: List<E>) -> List<List<E>> {
  if entries.is_empty() { return [] }
  if entries.size <= max_width { return [entries] }

  var groups = List<List<E>>(), done = 0
  while done < entries.size {
    end = done + next_width(entries.size - done)
    groups.push(copy entries[done..end])
    done = end
  }

  groups
}

pub fn leaves_of<T: Owned + Copy>(take items: List<T>) -> List<Node<T>> {
  var leaves = List<Node<T>>()
  for group in take groups(items) { leaves.push(leaf_of(group)) }
  leaves
}

pub fn parents_of<T: Owned + Copy>(take nodes: List<Node<T>>) -> List<Node<T>> {
  var parents = List<Node<T>>()
  for group in take groups(nodes) { parents.push(branch_of(group)) }
  parents
}

// Puts siblings under one root, with no more levels than they need.
pub fn root_of<T: Owned + Copy>(take nodes: List<Node<T>>) -> Node<T> {
  var level = nodes
  while level.size > 1 { level = parents_of(level) }
  without_lone_levels(level.pop() else leaf_of([]))
}

fn without_lone_levels<T: Owned + Copy>(node: Node<T>) -> Node<T> {
  if node is :branch(branch) and branch.children.size == 1 {
    without_lone_levels(branch.children[0])
  } else {
    node
  }
}
