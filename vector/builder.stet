part of rrb

// Assembles a vector from first item to last, in linear time. It fills each leaf once, and builds
// the branches only at the end.
pub type Builder<T: Owned + Copy> {
  full_leaves: List<Node<T>> = [],
  size_of_full: Int = 0,

  // The leaf that's being filled, and how many items it will have.
  pending: List<T> = [],
  leaf_width: Int = min_leaf_width,
}
  claim every leaf in @full_leaves {
    leaf.height() == 0 and min_leaf_width <= leaf.width() <= @leaf_width
  }
  claim @size_of_full == items_of(@full_leaves).size <= max_size - @leaf_width
  claim @pending.size <= @leaf_width and @leaf_width == full_leaf(@size_of_full)

// The items that have been added so far.
pub spec fn Builder.items(self) -> [T] { items_of(@full_leaves) + @pending }

pub fn Builder.new() -> Builder<T> {
  claim result.items().size == 0

  Builder {}
}

pub fn Builder.size(self) -> Int {
  claim result == @items().size

  @size_of_full + @pending.size
}

pub fn Builder.push(edit self, take item: T) {
  claim identical(@items(), (old self).items() + [item])

  if @pending.size == @leaf_width { @start_leaf() }
  @pending.push(item)
}

pub fn Builder.extend(edit self, items: [T]) {
  claim identical(@items(), (old self).items() + items)

  var done = 0
  while done < items.size {
    if @pending.size == @leaf_width { @start_leaf() }
    end = min(done + @leaf_width - @pending.size, items.size)
    @pending.extend(items[done..end])
    done = end
  }
}

fn Builder.start_leaf(edit self) {
  proved require @pending.size == @leaf_width
  claim identical(@items(), (old self).items()) and @pending.size == 0

  @size_of_full += @pending.size
  @full_leaves.push(leaf_of(@pending.take()))
  @leaf_width = leaf_width_for(@size_of_full)
  if @size_of_full > max_size - @leaf_width { panic("a builder can't hold more than 2^48 items") }
  @pending.reserve_exact(@leaf_width)
}

// Returns the items so far. A builder that's used again carries on from where it was.
pub fn Builder.finish(take self) -> Vector<T> {
  claim identical(result.items(), @items())
  claim result.fits(@items().size)

  var last = @pending
  last.shrink_to_fit()
  vector_of(seam.join(pack.tree_of(@full_leaves), leaf_of(last)))
}
