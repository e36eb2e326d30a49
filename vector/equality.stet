part of rrb

// Two vectors are equal if their items are, wherever their leaves happen to end.
Vector<T: Equal> is Equal {
  fn equals(self, other: Self) -> Bool {
    claim result == (@items() == other.items())

    @size == other.size and are_equal(@into_tree(), 0, other.into_tree(), 0, @size)
  }
}

// A branch of this height may have too many leaves to visit, so it's worth trying to skip it whole.
// A try that fails has compared items that will be compared again, which in vectors of vectors
// would double the time at each level. So lower branches aren't tried.
const min_skipped_height = 4

// Compares `count` items of two nodes, from a position in each.
fn are_equal<T: Owned + Copy + Equal>(
  left: Node<T>,
  left_at: Int,
  right: Node<T>,
  right_at: Int,
  count: Int,
) -> Bool {
  proved require count >= 0, 0 <= left_at <= left.items().size - count
  proved require 0 <= right_at <= right.items().size - count
  claim result
    == (left.items()[left_at..left_at + count] == right.items()[right_at..right_at + count])

  if left is :leaf(ours) and right is :leaf(theirs) {
    if count == ours.size == theirs.size { return ours == theirs }
    return ours[left_at..left_at + count] == theirs[right_at..right_at + count]
  }

  // The nodes' own `==` can skip what they share, but it compares their shapes too. So its false is
  // only an answer if the leaves line up.
  if left is :branch(ours) and right is :branch(theirs) and count == ours.size == theirs.size {
    if ours.row.height == theirs.row.height == 1 and ours.row.starts == theirs.row.starts {
      return are_leaves_equal(ours.row.children, theirs.row.children)
    }

    if ours.row.height >= min_skipped_height and ours == theirs { return true }
  }

  is_left_taller = left.height() >= right.height()
  :branch(taller) = (if is_left_taller { left } else { right }) else never
  var done = 0
  while done < count {
    // The prover finds this by itself, but it says why the answer is right.
    invariant 0 <= done <= count
      and left.items()[left_at..left_at + done] == right.items()[right_at..right_at + done]

    (slot, within) = taller.locate(done + if is_left_taller { left_at } else { right_at })
    child = taller.row.children[slot]
    proof items_around(taller.row.children, slot)
    step = min(child.size() - within, count - done)
    is_equal = if is_left_taller {
      are_equal(child, within, right, right_at + done, step)
    } else {
      are_equal(left, left_at + done, child, within, step)
    }

    if not is_equal { return false }
    done += step
  }

  true
}

fn are_leaves_equal<T: Owned + Copy + Equal>(ours: [Node<T>], theirs: [Node<T>]) -> Bool {
  proved require ours.size == theirs.size
  proved require every slot, leaf in ours {
    leaf.height() == theirs[slot].height() == 0 and leaf.items().size == theirs[slot].items().size
  }

  claim result == (items_of(ours) == items_of(theirs))

  for slot, leaf in ours {
    proof items_around(ours, slot)
    proof items_around(theirs, slot)
    if leaf != theirs[slot] { return false }
  }

  true
}
