// The nodes of a relaxed radix balanced tree, and how a position is found in one.
//
// All leaves are at the same depth, and a node that has a sibling is at least half full. An only
// child may be thinner. That lets a cut or a join pass a few items up through any number of levels,
// until there's a sibling to merge them with or they become the root.
//
// Keep the functions of this module, and of those built on it, `internal`. A `proved require` on a
// `pub` function would be proved again in the release of every program that uses the package.

part proofs/node

// The most items in a leaf, and the most children of a branch.
internal const max_width = 32
internal const min_width = max_width / 2

internal type Node<T: Owned + Copy> = leaf(Frozen<List<T>>) | branch(Frozen<Branch<T>>)

internal type Branch<T: Owned + Copy> {
  internal readonly height: Int,
  internal readonly size: Int,
  internal readonly children: List<Node<T>>,

  // How many items there are up to the end of each child.
  ends: List<Int>,

  // The radix is the mean size of the children before the last, and this is 2^64 divided by it. It
  // only says where a search of `ends` starts, so no answer depends on it.
  inverse_radix: u64,
}
  claim 1 <= @children.size <= max_width and @height >= 1
  claim are_level(@children, @height - 1) and are_mended(@children)
  claim @size == items_of(@children).size
  claim @ends.size == @children.size
  claim every slot, end in @ends { end == items_of(@children[..slot + 1]).size }

// The items below a node, in order. Every claim about contents comes down to this.
internal spec fn Node.items(self) -> [T] {
  match self {
    :leaf(items) => items.value
    :branch(branch) => branch.children.flat_map(child => child.items())
  }
}

internal spec fn items_of<T: Owned + Copy>(nodes: [Node<T>]) -> [T] {
  nodes.flat_map(node => node.items())
}

// The nodes all have one height, and none is too wide.
internal spec fn are_level<T: Owned + Copy>(nodes: [Node<T>], height: Int) -> Bool {
  every node in nodes { node.height() == height and node.width() <= max_width }
}

// The nodes are level with the first of them.
internal spec fn is_row<T: Owned + Copy>(nodes: [Node<T>]) -> Bool {
  nodes.size == 0 or are_level(nodes, nodes[0].height())
}

internal spec fn are_half_full<T: Owned + Copy>(nodes: [Node<T>]) -> Bool {
  every node in nodes { node.width() >= min_width }
}

// Each node is at least half full, unless it's alone.
internal spec fn are_mended<T: Owned + Copy>(nodes: [Node<T>]) -> Bool {
  nodes.size <= 1 or are_half_full(nodes)
}

// A root can be thin, but it doesn't waste a level on an only child.
internal spec fn is_root<T: Owned + Copy>(node: Node<T>) -> Bool {
  node.width() <= max_width and (node.height() == 0 or node.width() >= 2)
}

// A change of width leaves a node within each limit that it was within before.
internal spec fn is_still_fit(width: Int, old_width: Int) -> Bool {
  min(old_width, min_width) <= width <= max(old_width, max_width)
}

// The items of the last leaf below a node.
internal spec fn Node.last_items(self) -> [T] {
  match self {
    :leaf(items) => items.value
    :branch(branch) => branch.children[branch.children.size - 1].last_items()
  }
}

internal fn leaf_of<T: Owned + Copy>(take items: List<T>) -> Node<T> { :leaf(Frozen.of(items)) }

internal fn branch_of<T: Owned + Copy>(take children: List<Node<T>>) -> Node<T> {
  proved require 1 <= children.size <= max_width
  proved require is_row(children) and are_mended(children)
  claim result is :branch(branch) and identical(branch.children, children)

  height = children[0].height() + 1
  var ends = List<Int>(), size = 0
  ends.reserve_exact(children.size)
  for slot, child in children {
    invariant size == items_of(children[..slot]).size and ends.size == slot

    size += child.size()
    ends.push(size)
  }

  :branch(Frozen.of(Branch { height, size, children, inverse_radix: inverse_radix(ends), ends }))
}

fn inverse_radix(ends: [Int]) -> u64 {
  if ends.size < 2 { return 0 }
  u64.max_value() / u64(max(ends[ends.size - 2] / (ends.size - 1), 1))
}

// The number of items below this node.
internal fn Node.size(self) -> Int {
  claim result == @items().size

  match self {
    :leaf(items) => items.size
    :branch(branch) => branch.size
  }
}

// The number of levels below this node.
internal fn Node.height(self) -> Int {
  match self {
    :leaf(_) => 0
    :branch(branch) => branch.height
  }
}

// The number of a leaf's items, or of a branch's children.
internal fn Node.width(self) -> Int {
  match self {
    :leaf(items) => items.size
    :branch(branch) => branch.children.size
  }
}

// Returns the slot of the child that has a position, and the position within that child.
internal fn Branch.locate(self, at: Int) -> (Int, Int) {
  proved require 0 <= at < @size
  claim 0 <= result.0 < @children.size and 0 <= result.1 < @children[result.0].items().size
  claim at == items_of(@children[..result.0]).size + result.1

  var slot = @likely_slot(at)
  while @ends[slot] <= at { slot += 1 }

  while slot > 0 and @ends[slot - 1] > at { slot -= 1 }

  (slot, at - @start_of(slot))
}

// Divides a position by the radix. That's the right slot if the children before the last have one
// size, and is usually next to it if they don't.
internal fn Branch.likely_slot(self, at: Int) -> Int {
  min(Int(u64(at + 1).mul_high(@inverse_radix)), @ends.size - 1)
}

// The number of items before a child.
internal fn Branch.start_of(self, slot: Int) -> Int {
  if slot == 0 { 0 } else { @ends[slot - 1] }
}

// Like `locate`, but for the gap before a position, which may also be the end of the branch.
internal fn Branch.locate_gap(self, at: Int) -> (Int, Int) {
  proved require 0 <= at <= @size
  claim 0 <= result.0 < @children.size and 0 <= result.1 <= @children[result.0].items().size
  claim at == items_of(@children[..result.0]).size + result.1

  last = @children.size - 1
  if at == @size { (last, @children[last].size()) } else { @locate(at) }
}

internal fn Node.get(self, at: Int) -> read T {
  proved require 0 <= at < @items().size
  claim identical(result, @items()[at])

  match self {
    :leaf(items) => items[at]
    :branch(branch) => {
      (slot, within) = branch.locate(at)
      branch.children[slot].get(within)
    }
  }
}

// The three edits below work in place, and copy only those nodes on their way that another version
// shares.

// Exchanges an item with the one at a position.
internal fn Node.exchange(edit self, at: Int, edit item: T) {
  proved require 0 <= at < @items().size
  claim identical(@items(), (old self).items().with_item_at(at, old item))
  claim @height() == (old self).height() and @width() == (old self).width()

  match edit self {
    :leaf(leaf) => leaf.edit_value(items => swap(edit items[at], edit item))
    :branch(branch) => {
      (slot, within) = branch.locate(at)
      branch.edit_value(it => {
        spec before = it.children
        it.children[slot].exchange(within, edit item)
        proof child_replaced(before, it.children, slot)
      })
    }
  }
}

// Adds a full leaf at the end, or returns false if that would take any rebalancing.
internal fn Node.try_push_leaf(edit self, leaf: Frozen<List<T>>) -> Bool {
  proved require leaf.size == max_width
  claim identical(
    @items(),
    if result { (old self).items() + leaf.value } else { (old self).items() },
  )
  claim @height() == (old self).height() and is_still_fit(@width(), (old self).width())

  :branch(shared) = edit self else return false
  shared.edit_value(branch => {
    last = branch.children.size - 1
    if branch.height > 1 {
      is_pushed = branch.children[last].try_push_leaf(leaf)
      if not is_pushed { return false }
      branch.ends[last] += max_width
    } else {
      if last + 1 == max_width or branch.children[last].width() < max_width { return false }
      branch.children.push(:leaf(leaf))
      branch.ends.push(branch.size + max_width)
    }

    branch.size += max_width
    true
  })
}

// Removes the last leaf, which has `count` items, or returns false if that would take any
// rebalancing.
internal fn Node.try_pop_leaf(edit self, count: Int) -> Bool {
  proved require count == @last_items().size
  claim identical(
    (old self).items(),
    if result { @items() + (old self).last_items() } else { @items() },
  )
  claim @height() == (old self).height() and is_still_fit(@width(), (old self).width())

  :branch(shared) = edit self else return false
  shared.edit_value(branch => {
    spec before = branch.children
    last = branch.children.size - 1
    if branch.height > 1 {
      is_popped = branch.children[last].try_pop_leaf(count)
      proof child_replaced(before, branch.children, last)
      if not is_popped { return false }
      branch.ends[last] -= count
    } else {
      if last < min_width { return false }
      branch.children.pop()
      proof child_added(branch.children, before)
      branch.ends.pop()
    }

    branch.size -= count
    true
  })
}

internal fn Node.last_leaf(self) -> Frozen<List<T>> {
  claim identical(result.value, @last_items())

  match self {
    :leaf(items) => items
    :branch(branch) => branch.children[branch.children.size - 1].last_leaf()
  }
}

internal fn Node.add_items_to(self, edit out: List<T>) {
  claim identical(out, old out + @items())

  match self {
    :leaf(items) => out.extend(items.value)
    :branch(branch) => for slot, child in branch.children {
      invariant identical(out, old out + items_of(branch.children[..slot]))

      child.add_items_to(edit out)
    }
  }
}
