// The nodes of a relaxed radix balanced tree, and how a position is found in one.
//
// All leaves are at the same depth, and a node that has a sibling is at least half full. An only
// child may be thinner. That lets a cut or a join pass a few items up through any number of levels,
// until there's a sibling to merge them with or they become the root.

const bits = 5

// The most items in a leaf, and the most children of a branch.
pub const max_width = 1 << bits
pub const min_width = max_width / 2

pub type Node<T: Owned + Copy> = leaf(Frozen<List<T>>) | branch(Frozen<Branch<T>>)

pub type Branch<T: Owned + Copy> {
  pub readonly height: Int,
  pub readonly size: Int,
  pub readonly children: List<Node<T>>,

  // How many items there are up to the end of each child. This is left empty if every child but the
  // last is full, since a position's bits then say which child has it.
  ends: List<Int>,
}

pub fn leaf_of<T: Owned + Copy>(take items: List<T>) -> Node<T> { :leaf(Frozen.of(items)) }

pub fn branch_of<T: Owned + Copy>(take children: List<Node<T>>) -> Node<T> {
  height = children[0].height() + 1
  var ends = List<Int>(), size = 0, is_dense = true
  ends.reserve_exact(children.size)
  for slot, child in children {
    if size != slot << (bits * height) { is_dense = false }
    size += child.size()
    ends.push(size)
  }

  if is_dense { ends = [] }
  :branch(Frozen.of(Branch { height, size, children, ends }))
}

// The number of items below this node.
pub fn Node.size(self) -> Int {
  match self {
    :leaf(items) => items.size
    :branch(branch) => branch.size
  }
}

// The number of levels below this node.
pub fn Node.height(self) -> Int {
  match self {
    :leaf(_) => 0
    :branch(branch) => branch.height
  }
}

// The number of a leaf's items, or of a branch's children.
pub fn Node.width(self) -> Int {
  match self {
    :leaf(items) => items.size
    :branch(branch) => branch.children.size
  }
}

// Returns the slot of the child that has a position, and the position within that child.
pub fn Branch.locate(self, at: Int) -> (Int, Int) {
  shift = bits * @height
  var slot = at >> shift
  if @ends.is_empty() { return (slot, at - (slot << shift)) }

  // No child holds more than a full one does, so the radix never overshoots.
  while @ends[slot] <= at { slot += 1 }
  (slot, if slot == 0 { at } else { at - @ends[slot - 1] })
}

// Like `locate`, but for the gap before a position, which may also be the end of the branch.
pub fn Branch.locate_gap(self, at: Int) -> (Int, Int) {
  last = @children.size - 1
  if at == @size { (last, @children[last].size()) } else { @locate(at) }
}

pub fn Node.get(self, at: Int) -> read T {
  match self {
    :leaf(items) => items[at]
    :branch(branch) => {
      (slot, within) = branch.locate(at)
      branch.children[slot].get(within)
    }
  }
}

// The three edits below work in place, and copy only those nodes on their way that another version
// shares.

// Exchanges an item with the one at a position.
pub fn Node.exchange(edit self, at: Int, edit item: T) {
  match edit self {
    :leaf(leaf) => leaf.edit_value(items => swap(edit items[at], edit item))
    :branch(branch) => {
      (slot, within) = branch.locate(at)
      branch.edit_value(it => it.children[slot].exchange(within, edit item))
    }
  }
}

// Adds a full leaf at the end, or returns false if that would take any rebalancing.
pub fn Node.try_push_leaf(edit self, leaf: Frozen<List<T>>) -> Bool {
  :branch(shared) = edit self else return false
  shared.edit_value(branch => {
    last = branch.children.size - 1
    if branch.height > 1 {
      if not branch.children[last].try_push_leaf(leaf) { return false }
      if not branch.ends.is_empty() { branch.ends[last] += max_width }
    } else {
      if last + 1 == max_width or branch.children[last].width() < max_width { return false }
      branch.children.push(:leaf(leaf))
      if not branch.ends.is_empty() { branch.ends.push(branch.size + max_width) }
    }

    branch.size += max_width
    true
  })
}

// Removes the last leaf, which has `count` items, or returns false if that would take any
// rebalancing.
pub fn Node.try_pop_leaf(edit self, count: Int) -> Bool {
  :branch(shared) = edit self else return false
  shared.edit_value(branch => {
    last = branch.children.size - 1
    if branch.height > 1 {
      if not branch.children[last].try_pop_leaf(count) { return false }
      if not branch.ends.is_empty() { branch.ends[last] -= count }
    } else {
      if last < min_width { return false }
      branch.children.pop()
      if not branch.ends.is_empty() { branch.ends.pop() }
    }

    branch.size -= count
    true
  })
}

pub fn Node.last_leaf(self) -> Frozen<List<T>> {
  match self {
    :leaf(items) => items
    :branch(branch) => branch.children[branch.children.size - 1].last_leaf()
  }
}

pub fn Node.add_items_to(self, edit out: List<T>) {
  match self {
    :leaf(items) => out.extend(items.value)
    :branch(branch) => for child in branch.children { child.add_items_to(edit out) }
  }
}
