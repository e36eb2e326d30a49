part of node

internal proof fn items_around<T: Owned + Copy>(nodes: [Node<T>], slot: Int) {
  require 0 <= slot < nodes.size
  claim identical(items_of(nodes[..slot + 1]), items_of(nodes[..slot]) + nodes[slot].items())
  claim identical(
    items_of(nodes),
    items_of(nodes[..slot]) + nodes[slot].items() + items_of(nodes[slot + 1..]),
  )
}

proof fn child_replaced<T: Owned + Copy>(before: [Node<T>], after: [Node<T>], slot: Int) {
  require 0 <= slot < before.size, after.size == before.size
  require identical(after, before.with_item_at(slot, after[slot]))

  spec left = items_of(before[..slot])
  spec right = items_of(before[slot + 1..])
  spec growth = after[slot].items().size - before[slot].items().size
  claim identical(items_of(before), left + before[slot].items() + right)
  claim identical(items_of(after), left + after[slot].items() + right)
  claim every end in 0..=before.size {
    items_of(after[..end]).size
      == items_of(before[..end]).size + if end > slot { growth } else { 0 }
  }

  items_around(before, slot)
  items_around(after, slot)
}

proof fn child_added<T: Owned + Copy>(before: [Node<T>], after: [Node<T>]) {
  require after.size == before.size + 1, identical(after[..before.size], before)
  claim identical(items_of(after), items_of(before) + after[before.size].items())
  claim every end in 0..=before.size { items_of(after[..end]).size == items_of(before[..end]).size }

  items_around(after, before.size)
}

internal proof fn ends_with_last_items<T: Owned + Copy>(node: Node<T>) {
  require node.width() <= max_width

  spec kept = node.items().size - node.last_items().size
  claim node.last_items().size <= max_width and kept >= 0
  claim identical(node.items(), node.items()[..kept] + node.last_items())
  claim if is_root(node) and node.items().size > 0 { node.last_items().size > 0 }
  claim if node.width() >= min_width { node.last_items().size > 0 }

  if node is :branch(branch) {
    ends_with_last_items(branch.children[branch.children.size - 1])
  }
}

proof fn items_at_least<T: Owned + Copy>(nodes: [Node<T>], least: Int) {
  require every node in nodes { node.items().size >= least }
  claim items_of(nodes).size >= nodes.size * least

  if nodes.size > 0 { items_at_least(nodes[..nodes.size - 1], least) }
}

// Each level below a node that has several entries multiplies its size by at least 16.
internal proof fn size_grows_with_height<T: Owned + Copy>(node: Node<T>) {
  require node.width() >= 2
  claim node.items().size >= node.width() * (1 << (4 * node.height()))

  if node is :branch(branch) {
    prove every child in branch.children { child.items().size >= 1 << (4 * branch.height) } by {
      size_grows_with_height(child)
    }

    items_at_least(branch.children, 1 << (4 * branch.height))
  }
}
