// Rebalances the siblings that a cut or a join has brought together.
import ./node { Node, max_width, min_width }
import ./pack

// Merges each node that's under half full with a neighbor, unless it has none.
pub fn mend<T: Owned + Copy>(edit nodes: List<Node<T>>) {
  while nodes.size > 1 {
    thin = nodes.find_where(node => node.width() < min_width) else return
    start = max(thin - 1, 0)
    nodes.replace_range(start, start + 2, repacked(nodes[start..start + 2]))
  }
}

// Repacks one run of the nodes, so that there are at most `tolerance` more of them than their
// entries need. The others stay shared with the versions that they came from.
pub fn compact<T: Owned + Copy>(edit nodes: List<Node<T>>, tolerance: Int) {
  excess = nodes.sum(node => max_width - node.width()) / max_width - tolerance
  if excess <= 0 { return }

  start = nodes.find_where(node => node.width() < max_width) else panic("some node has room")
  var end = start, room = 0
  while room < excess * max_width {
    room += max_width - nodes[end].width()
    end += 1
  }

  nodes.replace_range(start, end, repacked(nodes[start..end]))
}

// Moves the entries of some siblings into as few nodes as will hold them.
fn repacked<T: Owned + Copy>(nodes: [Node<T>]) -> List<Node<T>> {
  var items = List<T>(), children = List<Node<T>>()
  for node in nodes {
    match node {
      :leaf(leaf) => items.extend(leaf.value)
      :branch(branch) => children.extend(branch.children)
    }
  }

  if children.is_empty() { return pack.leaves_of(items) }

  // An only child may be thin, and now it has siblings.
  mend(edit children)
  pack.parents_of(children)
}
