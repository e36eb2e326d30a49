part of rrb

// Assembles a vector from first item to last, in linear time. It fills each leaf once, and builds
// the branches only at the end.
pub type Builder<T: Owned + Copy> { full_leaves: List<Node<T>>, pending: List<T> }
  claim every leaf in @full_leaves { leaf.height() == 0 and leaf.width() == max_width }
  claim @pending.size <= max_width

// The items that have been added so far.
pub spec fn Builder.items(self) -> [T] { items_of(@full_leaves) + @pending }

pub fn Builder.new() -> Builder<T> {
  claim result.items().size == 0

  Builder { full_leaves: [], pending: [] }
}

pub fn Builder.size(self) -> Int {
  claim result == @items().size

  proof full_leaves_hold(@full_leaves)
  @full_leaves.size * max_width + @pending.size
}

pub fn Builder.push(edit self, take item: T) {
  claim identical(@items(), (old self).items() + [item])

  if @pending.size == max_width {
    @full_leaves.push(leaf_of(@pending.take()))
    @pending.reserve_exact(max_width)
  }

  @pending.push(item)
}

pub fn Builder.extend(edit self, items: [T]) {
  claim identical(@items(), (old self).items() + items)

  for item in items { @push(item) }
}

// Returns the items so far. A builder that's used again carries on from where it was.
pub fn Builder.finish(take self) -> Vector<T> {
  claim identical(result.items(), @items())

  Vector { root: pack.tree_of(@full_leaves), tail: Frozen.of(@pending) }
}

proof fn full_leaves_hold<T: Owned + Copy>(leaves: [Node<T>]) {
  require every leaf in leaves { leaf.height() == 0 and leaf.width() == max_width }
  claim items_of(leaves).size == leaves.size * max_width

  if leaves.size > 0 { full_leaves_hold(leaves[..leaves.size - 1]) }
}
