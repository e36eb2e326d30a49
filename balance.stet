// Rebalances the siblings that a cut or a join has brought together.
import ./node { Node, are_half_full, are_level, are_mended, is_row, items_of, max_width, min_width }
import ./pack

// Merges each node that's under half full with a neighbor, unless it has none.
internal fn mend<T: Owned + Copy>(edit nodes: List<Node<T>>) {
  proved require is_row(nodes)
  claim terminates
  decreases (if nodes.size == 0 { 0 } else { nodes[0].height() }, 1)
  claim identical(items_of(nodes), items_of(old nodes)) and nodes.size <= (old nodes).size
  claim (old nodes).size == 0 or are_level(nodes, (old nodes)[0].height()), are_mended(nodes)
  claim if are_half_full(old nodes) { identical(nodes, old nodes) }

  while nodes.size > 1 {
    decreases (nodes.size, nodes.count(node => node.width() < min_width))
    invariant identical(items_of(nodes), items_of(old nodes)) and nodes.size <= (old nodes).size
    invariant (old nodes).size == 0 or are_level(nodes, (old nodes)[0].height())

    thin = nodes.find_where(node => node.width() < min_width) else return
    start = max(thin - 1, 0)

    // allow(deep-input): it goes one level down the tree each time, and a tree has at most 12.
    merged = repacked(nodes[start..start + 2])
    proof run_replaced(nodes, start, start + 2, merged)
    nodes.replace_range(start, start + 2, merged)
  }
}

// Repacks one run of the nodes, so that there are at most `tolerance` more of them than their
// entries need. The others stay shared with the versions that they came from.
internal fn compact<T: Owned + Copy>(edit nodes: List<Node<T>>, tolerance: Int) {
  proved require is_row(nodes), are_mended(nodes), tolerance >= 0
  claim identical(items_of(nodes), items_of(old nodes)) and nodes.size <= (old nodes).size
  claim (old nodes).size == 0 or are_level(nodes, (old nodes)[0].height()), are_mended(nodes)

  excess = nodes.sum(node => max_width - node.width()) / max_width - tolerance
  if excess <= 0 { return }

  start = nodes.find_where(node => node.width() < max_width) else panic("some node has room")
  var end = start, room = 0
  while room < excess * max_width {
    room += max_width - nodes[end].width()
    end += 1
  }

  fewer = repacked(nodes[start..end])
  proof run_replaced(nodes, start, end, fewer)
  nodes.replace_range(start, end, fewer)
}

// Moves the entries of some siblings into as few nodes as will hold them.
fn repacked<T: Owned + Copy>(nodes: [Node<T>]) -> List<Node<T>> {
  proved require nodes.size >= 1 and is_row(nodes)
  decreases (nodes[0].height(), 0)
  claim identical(items_of(result), items_of(nodes)) and result.size <= nodes.size
  claim are_level(result, nodes[0].height()) and are_mended(result)
  claim if are_half_full(nodes) { are_half_full(result) }

  var items = List<T>(), children = List<Node<T>>()
  for done, node in nodes {
    invariant identical(items + items_of(children), items_of(nodes[..done]))
    invariant if nodes[0].height() == 0 { children.size == 0 } else { items.size == 0 }
    invariant are_level(children, nodes[0].height() - 1)
    invariant items.size + children.size <= done * max_width
    invariant if are_half_full(nodes) {
      are_half_full(children) and items.size + children.size >= done * min_width
    }

    match node {
      :leaf(leaf) => items.extend(leaf.value)
      :branch(branch) => children.extend(branch.children)
    }
  }

  if children.is_empty() { return pack.leaves_of(items) }

  // An only child may be thin, and now it has siblings.
  mend(edit children)
  pack.parents_of(children)
}

proof fn run_replaced<T: Owned + Copy>(nodes: [Node<T>], start: Int, end: Int, run: [Node<T>]) {
  require 0 <= start <= end <= nodes.size, identical(items_of(run), items_of(nodes[start..end]))
  claim identical(items_of(nodes[..start] + run + nodes[end..]), items_of(nodes))
}
