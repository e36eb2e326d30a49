part of node

internal proof fn items_around<T: Owned + Copy>(nodes: [Node<T>], slot: Int) {
  require 0 <= slot < nodes.size
  claim identical(items_of(nodes[..slot + 1]), items_of(nodes[..slot]) + nodes[slot].items())
  claim identical(
    items_of(nodes),
    items_of(nodes[..slot]) + nodes[slot].items() + items_of(nodes[slot + 1..]),
  )
}

proof fn items_at_least<T: Owned + Copy>(nodes: [Node<T>], least: Int) {
  require every node in nodes { node.items().size >= least }
  claim items_of(nodes).size >= nodes.size * least

  if nodes.size > 0 { items_at_least(nodes[..nodes.size - 1], least) }
}

// Each level below a node that has several entries multiplies its size by at least 16.
internal proof fn size_grows_with_height<T: Owned + Copy>(node: Node<T>) {
  require node.width() >= 2
  claim node.items().size >= node.width() * (1 << (4 * node.height()))

  if node is :branch(branch) {
    prove every child in branch.row.children { child.items().size >= 1 << (4 * node.height()) } by {
      size_grows_with_height(child)
    }

    items_at_least(branch.row.children, 1 << (4 * node.height()))
  }
}
