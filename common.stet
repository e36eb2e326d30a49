// Counts the items that ranges of two trees have in common, at their start or at their end.
import ./node { Node }

internal type Direction = forward | backward

// A range of the left tree's items and one of the right's.
internal data Ranges { left_at: Int, left_size: Int, right_at: Int, right_size: Int }

internal fn Ranges.left_end(self) -> Int { @left_at + @left_size }
internal fn Ranges.right_end(self) -> Int { @right_at + @right_size }
internal fn Ranges.total(self) -> Int { @left_size + @right_size }
internal fn Ranges.shorter(self) -> Int { min(@left_size, @right_size) }

// What's left after passing some items of each range.
internal fn Ranges.past(self, direction: Direction, left: Int, right: Int) -> Ranges {
  Ranges {
    left_at: if direction is :forward { @left_at + left } else { @left_at },
    left_size: @left_size - left,
    right_at: if direction is :forward { @right_at + right } else { @right_at },
    right_size: @right_size - right,
  }
}

internal data Trees<T: Owned + Copy + Equal> { left: Node<T>, right: Node<T> }

// Returns how many items match, going from one end of the ranges.
internal fn Trees.common(self, ranges: Ranges, direction: Direction) -> Int {
  count = ranges.shorter()
  if count == 0 { return 0 }

  left_at = ranges.left_at + offset(direction, 0, count, ranges.left_size)
  right_at = ranges.right_at + offset(direction, 0, count, ranges.right_size)

  // Most of a search's calls end here.
  first = offset(direction, 0, 1, count)
  if @left.get(left_at + first) != @right.get(right_at + first) { return 0 }
  common_in_nodes(@left, left_at, @right, right_at, count, direction)
}

// Sets aside the longest common start, and then the longest common end.
internal fn Trees.trimmed(self, ranges: Ranges) -> Ranges {
  at_start = @common(ranges, :forward)
  rest = ranges.past(:forward, at_start, at_start)
  at_end = @common(rest, :backward)
  rest.past(:backward, at_end, at_end)
}

// Where the next `step` items start, once a walk has passed `done` of `count`.
fn offset(direction: Direction, done: Int, step: Int, count: Int) -> Int {
  if direction is :forward { done } else { count - done - step }
}

// Compares `count` items of two nodes, which start at a position in each.
fn common_in_nodes<T: Owned + Copy + Equal>(
  left: Node<T>,
  left_at: Int,
  right: Node<T>,
  right_at: Int,
  count: Int,
  direction: Direction,
) -> Int {
  // The nodes' own `==` skips what they share. Unlike a vector's `==`, this can try it at any
  // height, since items that are vectors don't come back here to multiply the cost of a try that
  // fails.
  if count == left.size() == right.size() and left == right { return count }
  if left is :leaf(ours) and right is :leaf(theirs) {
    return common_in_runs(
      ours[left_at..left_at + count],
      theirs[right_at..right_at + count],
      direction,
    )
  }

  is_left_taller = left.height() >= right.height()
  :branch(taller) = (if is_left_taller { left } else { right }) else never
  taller_at = if is_left_taller { left_at } else { right_at }
  var done = 0
  while done < count {
    (slot, within) = taller.locate(taller_at + offset(direction, done, 1, count))
    child = taller.row.children[slot]
    step = min(if direction is :forward { child.size() - within } else { within + 1 }, count - done)
    start = offset(direction, done, step, count)
    child_at = taller_at + start - taller.row.starts[slot]
    matched = if is_left_taller {
      common_in_nodes(child, child_at, right, right_at + start, step, direction)
    } else {
      common_in_nodes(left, left_at + start, child, child_at, step, direction)
    }

    if matched < step { return done + matched }
    done += step
  }

  count
}

fn common_in_runs<T: Owned + Copy + Equal>(ours: [T], theirs: [T], direction: Direction) -> Int {
  for done in 0..ours.size {
    at = offset(direction, done, 1, ours.size)
    if ours[at] != theirs[at] { return done }
  }

  ours.size
}
