part of node

internal proof fn items_around<T: Owned + Copy>(nodes: [Node<T>], slot: Int) {
  require 0 <= slot < nodes.size
  claim identical(items_of(nodes[..slot + 1]), items_of(nodes[..slot]) + nodes[slot].items())
  claim identical(
    items_of(nodes),
    items_of(nodes[..slot]) + nodes[slot].items() + items_of(nodes[slot + 1..]),
  )
}

// Merging two neighbors doesn't change the items.
internal proof fn pair_merged<T: Owned + Copy>(apart: [Node<T>], merged: [Node<T>], slot: Int) {
  require 0 <= slot < merged.size, apart.size == merged.size + 1
  require identical(apart[..slot], merged[..slot]), identical(apart[slot + 2..], merged[slot + 1..])
  require identical(apart[slot].items() + apart[slot + 1].items(), merged[slot].items())
  claim identical(items_of(apart), items_of(merged))

  items_around(merged, slot)
  items_around(apart, slot)
}

internal proof fn ends_with_last_items<T: Owned + Copy>(node: Node<T>) {
  spec kept = node.items().size - node.last_items().size
  claim kept >= 0 and identical(node.items(), node.items()[..kept] + node.last_items())
  claim if is_root(node) and node.items().size > 0 { node.last_items().size > 0 }
  claim if node.width() >= min_width { node.last_items().size > 0 }

  if node is :branch(branch) {
    ends_with_last_items(branch.row.children[branch.row.children.size - 1])
  }
}

proof fn items_at_least<T: Owned + Copy>(nodes: [Node<T>], least: Int) {
  require every node in nodes { node.items().size >= least }
  claim items_of(nodes).size >= nodes.size * least

  if nodes.size > 0 { items_at_least(nodes[..nodes.size - 1], least) }
}

// Each level below a node that has several entries multiplies its size by at least 16.
internal proof fn size_grows_with_height<T: Owned + Copy>(node: Node<T>) {
  require node.width() >= 2
  claim node.items().size >= node.width() * (1 << (4 * node.height()))

  if node is :branch(branch) {
    prove every child in branch.row.children { child.items().size >= 1 << (4 * node.height()) } by {
      size_grows_with_height(child)
    }

    items_at_least(branch.row.children, 1 << (4 * node.height()))
  }
}

// A tree has at most 12 levels, counting its leaves.
internal proof fn is_low<T: Owned + Copy>(node: Node<T>) {
  claim if node.width() >= 2 { node.height() <= 11 }

  if node.width() >= 2 { size_grows_with_height(node) }
}
