// Finds the fewest removals and insertions that turn one range into another.
//
// This is Myers's algorithm in linear space. It searches from both ends until they meet, which
// splits the cost in half, and then solves each half. It learns of the items only by
// `Trees.common`, so its answer can't depend on a tree's shape.
import ./common { Direction, Ranges, Trees }

// Returns the ranges that differ, in order, or none if they'd have more than `limit` items in all.
internal fn differences<T: Owned + Copy + Equal>(
  trees: Trees<T>,
  ranges: Ranges,
  limit: Int,
) -> List<Ranges>? {
  // A search that can afford little more than the difference in size has few choices. So this
  // starts with a low limit, or a long paste would take the square of its size.
  var extra = 2
  loop {
    budget = min((ranges.left_size - ranges.right_size).abs() + extra, limit)
    found = differences_within(trees, ranges, budget)
    if found is not none or budget == limit { return found }
    extra *= 4
  }
}

fn differences_within<T: Owned + Copy + Equal>(
  trees: Trees<T>,
  ranges: Ranges,
  limit: Int,
) -> List<Ranges>? {
  rest = trees.trimmed(ranges)
  if rest.total() == 0 { return [] }
  if rest.shorter() == 0 {
    return if rest.total() <= limit { [rest] } else { none }
  }

  middle = try middle_of(trees, rest, min(limit, rest.total()))
  first = Ranges { ..rest, left_size: middle.left, right_size: middle.right }
  second = rest.past(:forward, middle.left, middle.right)

  // allow(deep-input): each level halves the cost, which starts at no more than 2^49.
  before = try differences_within(trees, first, middle.cost - middle.cost / 2)
  joined(before, try differences_within(trees, second, middle.cost / 2))
}

// Joins two lists of differences, and merges the two at the seam if they touch.
fn joined(take before: List<Ranges>, after: [Ranges]) -> List<Ranges> {
  if before.last() is some(last)
      and after.first() is some(next)
      and last.left_end() == next.left_at {
    merged = Ranges {
      ..last,
      left_size: last.left_size + next.left_size,
      right_size: last.right_size + next.right_size,
    }

    return before[..before.size - 1] + [merged] + after[1..]
  }

  before + after
}

// The cheapest way through two ranges has spent half of its cost after this many items of each.
data Middle { left: Int, right: Int, cost: Int }

fn middle_of<T: Owned + Copy + Equal>(trees: Trees<T>, ranges: Ranges, limit: Int) -> Middle? {
  least_kept = (ranges.total() - limit + 1) / 2
  var forward = Frontier { direction: :forward, least_kept }
  var backward = Frontier { direction: :backward, least_kept }
  for kept in reverse least_kept..ranges.shorter() + 1 {
    (removals, insertions) = (ranges.left_size - kept, ranges.right_size - kept)
    cost = removals + insertions
    half = cost - cost / 2
    while forward.cost < half { forward.advance(trees, ranges) }
    while backward.cost < cost - half { backward.advance(trees, ranges) }

    for removed in max(half - insertions, 0)..min(half, removals) + 1 {
      ahead = forward.kept[removed]
      if ahead + backward.kept[removals - removed] >= kept {
        return Middle { left: removed + ahead, right: half - removed + ahead, cost }
      }
    }
  }

  none
}

// How far a search from one end can get for a cost, which is its removals plus its insertions.
type Frontier {
  direction: Direction,
  cost: Int = -1,

  // The most items that it can keep on the way, for each number of removals.
  kept: List<Int> = [],

  // It leaves out the ways that remove or insert too many items to keep this many.
  least_kept: Int,
}

// Allows one more removal or insertion.
fn Frontier.advance<T: Owned + Copy + Equal>(edit self, trees: Trees<T>, ranges: Ranges) {
  @cost += 1
  if @cost <= ranges.left_size - @least_kept { @kept.push(0) }
  for removed in reverse max(@cost - (ranges.right_size - @least_kept), 0)..@kept.size {
    rest = ranges.past(@direction, removed, @cost - removed)
    known = min(max(@kept[removed], @kept[max(removed - 1, 0)]), rest.shorter())
    @kept[removed] = known + trees.common(rest.past(@direction, known, known), @direction)
  }
}
