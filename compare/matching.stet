// Matches the items of two trees, wherever their leaves end.
//
// There are two walks, which go down the trees in the same way. `common_in_nodes` counts the items
// that match, for a comparison, and `are_equal` says whether all of them do, for a vector's `==`.
// Each skips what the trees share by trying the nodes' own `==`, and a try that fails has compared
// items that the walk will compare again. The two can't afford the same number of tries:
// - `common_in_nodes` tries at every height. A search passes the same stretches many times, so it
//   has to skip all that it can. It never calls itself through an item, so it pays for that once.
// - `are_equal` does call itself through items that are vectors, so comparing an item twice would
//   double its time at each level of nesting. It tries only branches that are too tall to visit,
//   and leaves that line up, where a try that fails is the answer. It also needs no count, so it
//   compares a leaf's items in bulk, about three times as fast.

part of compare

// Returns how many items match, going from one end of the ranges.
internal fn Trees.common(self, ranges: Ranges, direction: Direction) -> Int {
  proved require @has(ranges)
  claim @lists().is_common(ranges.area(), direction, result)

  count = ranges.shorter()
  if count == 0 { return 0 }

  left_at = ranges.left_at + offset(direction, 0, count, ranges.left_size)
  right_at = ranges.right_at + offset(direction, 0, count, ranges.right_size)

  // Most of a search's calls end here.
  first = offset(direction, 0, 1, count)
  if @left.get(left_at + first) != @right.get(right_at + first) { return 0 }
  common_in_nodes(@left, left_at, @right, right_at, count, direction)
}

// Sets aside the longest common start, and then the longest common end.
internal fn Trees.trimmed(self, ranges: Ranges) -> Ranges {
  proved require @has(ranges)
  spec lists = @lists()
  spec area = ranges.area()
  claim result.area() == lists.trimmed(area) and result.area().is_in(area)
  claim lists.start_alike(area, result.area()) and lists.end_alike(area, result.area())
  claim lists.trimmed(result.area()) == result.area()
  claim lists.fewest(result.area()) == lists.fewest(area)
  claim result.area().shorter() == 0 or lists.fewest(area) >= 2

  at_start = @common(ranges, :forward)
  rest = ranges.past(:forward, at_start, at_start)
  at_end = @common(rest, :backward)
  proof common_is_unique(lists, area, :forward, at_start, 0)
  proof common_is_unique(lists, rest.area(), :backward, at_end, 0)
  proof common_is_kept(lists, area, :forward, at_start, at_start)
  proof common_is_kept(lists, rest.area(), :backward, at_end, at_end)
  proof ends_cost_two(lists, rest.area().past(:backward, at_end, at_end))
  rest.past(:backward, at_end, at_end)
}

// Where the next `step` items start, once a walk has passed `done` of `count`.
fn offset(direction: Direction, done: Int, step: Int, count: Int) -> Int {
  proved require done >= 0, step >= 0, done + step <= count

  if direction is :forward { done } else { count - done - step }
}

// The lists match from `start` up to `end`, counting from a position in each.
spec fn agree<T: Owned + Copy + Equal>(
  left: [T],
  left_at: Int,
  right: [T],
  right_at: Int,
  start: Int,
  end: Int,
) -> Bool {
  left[left_at + start..left_at + end] == right[right_at + start..right_at + end]
}

// Returns how many of `count` items of two nodes match, going from one end. The items start at a
// position in each node.
fn common_in_nodes<T: Owned + Copy + Equal>(
  left: Node<T>,
  left_at: Int,
  right: Node<T>,
  right_at: Int,
  count: Int,
  direction: Direction,
) -> Int {
  proved require count >= 0, 0 <= left_at <= left.items().size - count
  proved require 0 <= right_at <= right.items().size - count
  decreases left.height() + right.height()
  spec lefts = left.items()
  spec rights = right.items()
  claim 0 <= result <= count
  claim if direction is :forward {
    agree(lefts, left_at, rights, right_at, 0, result)
      and (result == count or lefts[left_at + result] != rights[right_at + result])
  } else {
    agree(lefts, left_at, rights, right_at, count - result, count)
      and (result == count
        or lefts[left_at + count - 1 - result] != rights[right_at + count - 1 - result])
  }

  if count == left.size() == right.size() and left == right { return count }
  if left is :leaf(ours) and right is :leaf(theirs) {
    return common_in_runs(
      ours[left_at..left_at + count],
      theirs[right_at..right_at + count],
      direction,
    )
  }

  is_left_taller = left.height() >= right.height()
  :branch(taller) = (if is_left_taller { left } else { right }) else never
  taller_at = if is_left_taller { left_at } else { right_at }
  var done = 0
  while done < count {
    invariant 0 <= done <= count
    invariant if direction is :forward {
      agree(lefts, left_at, rights, right_at, 0, done)
    } else {
      agree(lefts, left_at, rights, right_at, count - done, count)
    }

    (slot, within) = taller.locate(taller_at + offset(direction, done, 1, count))
    child = taller.row.children[slot]
    proof items_around(taller.row.children, slot)
    step = min(if direction is :forward { child.size() - within } else { within + 1 }, count - done)
    start = offset(direction, done, step, count)
    child_at = taller_at + start - taller.row.starts[slot]
    matched = if is_left_taller {
      common_in_nodes(child, child_at, right, right_at + start, step, direction)
    } else {
      common_in_nodes(left, left_at + start, child, child_at, step, direction)
    }

    if matched < step { return done + matched }
    done += step
  }

  count
}

fn common_in_runs<T: Owned + Copy + Equal>(ours: [T], theirs: [T], direction: Direction) -> Int {
  proved require ours.size == theirs.size
  claim 0 <= result <= ours.size
  claim if direction is :forward {
    ours[..result] == theirs[..result] and (result == ours.size or ours[result] != theirs[result])
  } else {
    ours[ours.size - result..] == theirs[ours.size - result..]
      and (result == ours.size or ours[ours.size - 1 - result] != theirs[ours.size - 1 - result])
  }

  for done in 0..ours.size {
    invariant if direction is :forward {
      ours[..done] == theirs[..done]
    } else {
      ours[ours.size - done..] == theirs[ours.size - done..]
    }

    at = offset(direction, done, 1, ours.size)
    if ours[at] != theirs[at] { return done }
  }

  ours.size
}

// A branch of this height may have too many leaves to visit, so `are_equal` tries to skip it.
const min_skipped_height = 4

// Returns whether `count` items of two nodes match, from a position in each.
internal fn are_equal<T: Owned + Copy + Equal>(
  left: Node<T>,
  left_at: Int,
  right: Node<T>,
  right_at: Int,
  count: Int,
) -> Bool {
  proved require count >= 0, 0 <= left_at <= left.items().size - count
  proved require 0 <= right_at <= right.items().size - count
  claim result
    == (left.items()[left_at..left_at + count] == right.items()[right_at..right_at + count])

  if left is :leaf(ours) and right is :leaf(theirs) {
    if count == ours.size == theirs.size { return ours == theirs }
    return ours[left_at..left_at + count] == theirs[right_at..right_at + count]
  }

  // The nodes' own `==` compares their shapes too, so its false is only an answer if the leaves
  // line up.
  if left is :branch(ours) and right is :branch(theirs) and count == ours.size == theirs.size {
    if ours.row.height == theirs.row.height == 1 and ours.row.starts == theirs.row.starts {
      return are_leaves_equal(ours.row.children, theirs.row.children)
    }

    if ours.row.height >= min_skipped_height and ours == theirs { return true }
  }

  is_left_taller = left.height() >= right.height()
  :branch(taller) = (if is_left_taller { left } else { right }) else never
  var done = 0
  while done < count {
    // The prover finds this by itself, but it says why the answer is right.
    invariant 0 <= done <= count
      and left.items()[left_at..left_at + done] == right.items()[right_at..right_at + done]

    (slot, within) = taller.locate(done + if is_left_taller { left_at } else { right_at })
    child = taller.row.children[slot]
    proof items_around(taller.row.children, slot)
    step = min(child.size() - within, count - done)
    is_equal = if is_left_taller {
      are_equal(child, within, right, right_at + done, step)
    } else {
      are_equal(left, left_at + done, child, within, step)
    }

    if not is_equal { return false }
    done += step
  }

  true
}

fn are_leaves_equal<T: Owned + Copy + Equal>(ours: [Node<T>], theirs: [Node<T>]) -> Bool {
  proved require ours.size == theirs.size
  proved require every slot, leaf in ours {
    leaf.height() == theirs[slot].height() == 0 and leaf.items().size == theirs[slot].items().size
  }

  claim result == (items_of(ours) == items_of(theirs))

  for slot, leaf in ours {
    proof items_around(ours, slot)
    proof items_around(theirs, slot)
    if leaf != theirs[slot] { return false }
  }

  true
}
